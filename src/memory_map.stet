// A diagram with its missing numbers filled in.
import ./amounts { Amount }
import ./diagram { Diagram }
import ./directions { Course, find_courses }
import ./facts { Evidence, Points, Reason, Source, gather, zero }
import ./labels { Note }
import ./meaning { Bytes, LaidOut, first_point, point_count }
import ./readings { Direction }
import ./solution { Solution, solve }
import ./solver { Conflict, Fact, all_hold }
import ./views { View }

// A number that's known, and whether the diagram gives it outright.
pub data Known { value: Amount, is_written: Bool }

// `end` is one past the last byte, and it counts as written only if the last byte is.
pub data Region { name: Text, is_gap: Bool, start: Known?, end: Known?, size: Known? }

// A tower with its numbers filled in. Its regions are in the order that they're drawn, and `points`
// are the solver's points for its borders, from the lowest address.
pub data SolvedTower {
  row: Int,
  course: Course,
  enlarges: List<Text>,
  regions: List<Region>,
  points: List<Size>,
}
  where regions.size > 0 and points.size == regions.size + 1 and every box in 1..regions.size {
    if course.direction == :upward {
      regions[box].end?.value == regions[box - 1].start?.value
    } else {
      regions[box - 1].end?.value == regions[box].start?.value
    }
  }

pub fn SolvedTower.is_view(self) -> Bool { not @enlarges.is_empty() }

// Ranks count a tower's regions and borders from the lowest address.
pub spec fn SolvedTower.region(self, rank: Int) -> Region {
  inside = max(0, min(rank, @regions.size - 1))
  @regions[if @course.direction == :upward { @regions.size - 1 - inside } else { inside }]
}

pub spec fn SolvedTower.border(self, rank: Int) -> Amount? {
  claim if 0 <= rank < @regions.size { result == @region(rank).start?.value }

  if rank <= 0 { @region(0).start?.value } else { @region(rank - 1).end?.value }
}

// Where the region with a rank is drawn, counting from the top of the page.
pub fn SolvedTower.position_of(self, rank: Int) -> Int {
  claim if 0 <= rank < @regions.size { @regions.get(result) == @region(rank) }
  claim rank == if @course.direction == :upward { @regions.size - 1 - result } else { result }

  if @course.direction == :upward { @regions.size - 1 - rank } else { rank }
}

pub fn SolvedTower.ascending(self) -> List<Region> {
  claim result.size == @regions.size and every rank, region in result { region == @region(rank) }

  if @course.direction == :upward { @regions.reversed() } else { @regions }
}

// The address of each border that has a known one, from the lowest.
pub fn SolvedTower.borders(self) -> List<Amount?> {
  claim result.size == @regions.size + 1
    and every rank, border in result { border == @border(rank) }

  regions = @ascending()
  [regions[0].start?.value] + regions.map(region => region.end?.value)
}

// `set_aside` can't hold beside `others`, since it's out by `excess` bytes. If all of them are
// exact numbers and not limits, so is the mistake.
pub data Contradiction {
  set_aside: Reason,
  others: List<Reason>,
  is_too_large: Bool,
  excess: i128,
  is_exact: Bool,
}

pub data MemoryMap {
  towers: List<SolvedTower>,
  views: List<View>,
  contradictions: List<Contradiction>,
  notes: List<Note>,
  readings: List<Reason>,  // How each written number was understood.
  address_digits: Int,     // How many hex digits the highest address needs.
  point_count: Size,
  kept: List<Fact>,  // These also limit the borders that aren't known.
}

// Whether a tower is a view of a box, or a view of such a view.
pub fn MemoryMap.enlarges(self, view: Size, tower: Size, box: Int) -> Bool {
  var pending = List.filled(1, view), seen = Set.of([view])
  while pending.pop() is some(inner) {
    for link in @views {
      if link.view != inner { continue }
      if link.parent == tower and link.top <= box < link.bottom { return true }
      if seen.add(link.parent) { pending.push(link.parent) }
    }
  }

  false
}

fn digits_for(towers: [SolvedTower]) -> Int {
  var digits = 4
  for tower in towers {
    for region in tower.regions {
      for address in [region.start?.value else 0, (region.end?.value else 0) - 1] {
        while address >> (4 * digits) > 0 { digits += 4 }
      }
    }
  }

  digits
}

fn explain(conflict: Conflict, evidence: Evidence) -> Contradiction {
  Contradiction {
    set_aside: evidence.reasons[conflict.set_aside()],
    others: conflict.steps[1..]
      .map(step => evidence.reasons[step.fact])
      .sorted_by(reason => reason.row),
    is_too_large: conflict.steps[0].is_forward,
    excess: conflict.excess(),
    is_exact: conflict.steps.all(step => step.is_exact),
  }
}

type Numbers { solution: Solution, written: Set<(Size, Size, Source)> }

fn Numbers.between(self, from: Size, to: Size, source: Source) -> Known? {
  distance = try @solution.distance(from, to)
  value = Amount.of(distance) else panic("borders are in order, and within the address space")
  Known { value, is_written: @written.has((from, to, source)) }
}

// Each number that a region shows is true of these bytes.
spec fn Region.agrees_with(self, bytes: Bytes) -> Bool {
  (if @start is some(start) { start.value == bytes.start })
    and (if @end is some(end) { end.value == bytes.end })
    and (if @size is some(size) { size.value == bytes.size() })
}

// It has a region for each box of the tower that's drawn, and a point for each border.
spec fn SolvedTower.is_of(self, diagram: Diagram, tower: Int) -> Bool {
  boxes = diagram.boxes.get(tower) else return false
  @regions.size == boxes.size
    and (every box, region in @regions {
      region.name == boxes[box].name and region.is_gap == boxes[box].is_gap
    })
    and @points.size == boxes.size + 1
    and every rank, point in @points {
      point
        == first_point(diagram, tower)
          + if @course.direction == :upward { boxes.size - rank } else { rank }
    }
}

spec fn SolvedTower.agrees_with(self, laid_out: LaidOut, tower: Int) -> Bool {
  every box, region in @regions { region.agrees_with(laid_out.box(tower, box)) }
}

fn Numbers.solve_tower(
  self,
  diagram: Diagram,
  points: Points,
  tower: Size,
  course: Course,
) -> SolvedTower {
  proved require points.are_of(diagram)
  claim result.course == course and result.is_of(diagram, tower)
  claim every layout: [i128] {
    every directions: [Direction] {
      if layout.size == points.count
          and all_hold(@solution.facts, layout)
          and directions.get(tower) == course.direction {
        result.agrees_with(LaidOut { diagram, directions, layout }, tower)
      }
    }
  }

  var regions = List<Region>()
  for index, box in diagram.boxes[tower] {
    (low, high) = points.ends(tower, index, index + 1, course.direction)
    regions.push(Region {
      name: box.name,
      is_gap: box.is_gap,
      start: @between(zero, low, :address(:first)),
      end: @between(zero, high, :address(:last)),
      size: @between(low, high, :size),
    })
  }

  enlarges =
    diagram.views.filter(view => view.view == tower).map(view => diagram.enlarged_name(view))
  borders = List.filled_by(regions.size + 1, border => points.of_border(tower, border))
  SolvedTower {
    row: diagram.towers[tower].top(),
    course,
    enlarges,
    regions,
    points: if course.direction == :upward { borders.reversed() } else { borders },
  }
}

spec fn MemoryMap.laid_out(self, diagram: Diagram, layout: [i128]) -> LaidOut {
  LaidOut { diagram, directions: @towers.map(solved => solved.course.direction), layout }
}

spec fn shown_total(regions: [Region]) -> Int { regions.sum(region => region.size?.value else 0) }

// If all their sizes are shown, a view's parts add up to the boxes that it enlarges.
spec fn adds_up(view: View, towers: [SolvedTower]) -> Bool {
  parts = towers.get(view.view)?.regions else return false
  parent = towers.get(view.parent)?.regions else return false
  if view.bottom > parent.size { return false }
  enlarged = parent[view.top..view.bottom]
  if (every part in parts { part.size is not none })
      and (every box in enlarged { box.size is not none }) {
    shown_total(parts) == shown_total(enlarged)
  } else {
    true
  }
}

proof fn boxes_add_up(solved: SolvedTower, laid_out: LaidOut, tower: Int, top: Int, bottom: Int) {
  require solved.agrees_with(laid_out, tower) and 0 <= top <= bottom <= solved.regions.size
  claim if every region in solved.regions[top..bottom] { region.size is not none } {
    shown_total(solved.regions[top..bottom]) == laid_out.between(tower, top, bottom).size()
  }

  decreases bottom - top

  if top < bottom { boxes_add_up(solved, laid_out, tower, top, bottom - 1) }
}

proof fn view_adds_up(view: View, towers: [SolvedTower], laid_out: LaidOut) {
  require laid_out.diagram.views.has(view) and laid_out.agrees_with_view(view)
  require towers.size == laid_out.diagram.towers.size
  require every tower, solved in towers {
    solved.is_of(laid_out.diagram, tower) and solved.agrees_with(laid_out, tower)
  }

  claim adds_up(view, towers)

  // Each total is the distance between the same two addresses.
  boxes_add_up(towers[view.view], laid_out, view.view, 0, towers[view.view].regions.size)
  boxes_add_up(towers[view.parent], laid_out, view.parent, view.top, view.bottom)
}

pub fn deduce(diagram: Diagram, preferred: Direction?) -> MemoryMap {
  claim if succeeds {
    result.point_count == point_count(diagram)
      and result.towers.size == diagram.towers.size
      and every tower, solved in result.towers { solved.is_of(diagram, tower) }
  }

  // No number is invented: each is true wherever the kept facts let the borders be.
  claim every layout: [i128] {
    if succeeds and layout.size == result.point_count and all_hold(result.kept, layout) {
      every tower, solved in result.towers {
        solved.agrees_with(result.laid_out(diagram, layout), tower)
      }
    }
  }

  // With no contradiction, the kept facts are just what the diagram says.
  claim every layout: [i128] {
    if succeeds and result.contradictions.is_empty() {
      result.laid_out(diagram, layout).is_valid()
        == (layout.size == result.point_count and all_hold(result.kept, layout))
    }
  }

  // There's no contradiction just when all that the diagram says can be true at once.
  claim if succeeds {
    result.contradictions.is_empty()
      == any layout: [i128] { result.laid_out(diagram, layout).is_valid() }
  }

  claim every view in diagram.views {
    if succeeds and result.contradictions.is_empty() { adds_up(view, result.towers) }
  }

  points = Points(diagram)
  courses = find_courses(diagram, points, preferred)
  directions = courses.map(course => course.direction)
  evidence = gather(diagram, points, directions)
  sifted = evidence.sifted(points)

  set_aside = Set.of(sifted.conflicts.map(conflict => conflict.set_aside()))
  var numbers = Numbers { solution: solve(sifted), written: Set() }
  for index, fact in evidence.facts {
    if fact.is_exact() and not set_aside.has(index) {
      numbers.written.add((fact.from, fact.to, evidence.reasons[index].source))
    }
  }

  var towers = List<SolvedTower>()
  for tower, course in courses {
    towers.push(numbers.solve_tower(diagram, points, tower, course))
  }

  prove towers.map(solved => solved.course.direction) == directions
  spec laid_out = LaidOut { diagram, directions, layout: sifted.positions }

  // With no conflict, the solver's own positions show that the diagram can be true.
  prove if sifted.conflicts.is_empty() { laid_out.is_valid() }
  prove every view in diagram.views {
    if sifted.conflicts.is_empty() { adds_up(view, towers) }
  } by {
    view_adds_up(view, towers, laid_out)
  }

  MemoryMap {
    address_digits: digits_for(towers),
    point_count: points.count,
    kept: sifted.kept,
    towers,
    views: diagram.views,
    contradictions: sifted.conflicts
      .map(conflict => explain(conflict, evidence))
      .sorted_by(found => found.set_aside.row),
    notes: (diagram.notes + evidence.notes).sorted_by(note => note.row),
    readings: evidence.reasons
      .filter(reason => reason.source is not :shape)
      .sorted_by(reason => reason.row),
  }
}
