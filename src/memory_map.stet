// A diagram with its missing numbers filled in.
import ./amounts { Amount }
import ./diagram { Diagram }
import ./directions { Course, find_courses }
import ./facts { Evidence, Points, Reason, Source, gather, zero }
import ./labels { Note }
import ./readings { Direction }
import ./solution { Solution, solve }
import ./solver { Conflict, Fact }

// A number that's known, and whether the diagram gives it outright.
pub data Known { value: Amount, is_written: Bool }

// `end` is one past the last byte, and it counts as written only if the last byte is.
pub data Region { name: Text, is_gap: Bool, start: Known?, end: Known?, size: Known? }

// A tower, with its regions in the order that they're drawn. `points` are the solver's points for
// its borders, from the lowest address.
pub data Stack {
  row: Int,
  course: Course,
  enlarges: List<Text>,
  regions: List<Region>,
  points: List<Size>,
}

pub fn Stack.ascending(self) -> List<Region> {
  if @course.direction == :upward { @regions.reversed() } else { @regions }
}

// `set_aside` can't hold beside `others`, since it's out by `excess` bytes. If all of them are
// exact numbers and not limits, so is the mistake.
pub data Contradiction {
  set_aside: Reason,
  others: List<Reason>,
  is_too_large: Bool,
  excess: i128,
  is_exact: Bool,
}

pub data MemoryMap {
  stacks: List<Stack>,
  contradictions: List<Contradiction>,
  notes: List<Note>,
  readings: List<Reason>,  // How each written number was understood.
  address_digits: Int,     // How many hex digits the highest address needs.
  point_count: Size,
  kept: List<Fact>,  // These also limit the borders that aren't known.
}

fn digits_for(stacks: [Stack]) -> Int {
  var digits = 4
  for stack in stacks {
    for region in stack.regions {
      for address in [region.start?.value else 0, (region.end?.value else 0) - 1] {
        while address >> (4 * digits) > 0 { digits += 4 }
      }
    }
  }

  digits
}

fn explain(conflict: Conflict, evidence: Evidence) -> Contradiction {
  Contradiction {
    set_aside: evidence.reasons[conflict.set_aside()],
    others: conflict.steps[1..]
      .map(step => evidence.reasons[step.fact])
      .sorted_by(reason => reason.row),
    is_too_large: conflict.steps[0].is_forward,
    excess: conflict.excess(),
    is_exact: conflict.steps.all(step => evidence.facts[step.fact].is_exact()),
  }
}

type Numbers { solution: Solution, written: Set<(Size, Size, Source)> }

fn Numbers.between(self, from: Size, to: Size, source: Source) -> Known? {
  distance = try @solution.distance(from, to)
  value = Amount.of(distance) else panic("borders are in order, and within the address space")
  Known { value, is_written: @written.has((from, to, source)) }
}

pub fn deduce(diagram: Diagram, preferred: Direction?) -> MemoryMap {
  points = Points(diagram)
  courses = find_courses(diagram, points, preferred)
  directions = courses.map(course => course.direction)
  evidence = gather(diagram, points, directions)
  sifted = evidence.sifted(points)

  set_aside = Set.of(sifted.conflicts.map(conflict => conflict.set_aside()))
  var numbers = Numbers { solution: solve(sifted), written: Set() }
  for index, fact in evidence.facts {
    if fact.is_exact() and not set_aside.has(index) {
      numbers.written.add((fact.from, fact.to, evidence.reasons[index].source))
    }
  }

  var stacks = List<Stack>()
  for tower, course in courses {
    var regions = List<Region>()
    for index, box in diagram.boxes[tower] {
      (low, high) = points.ends(tower, index, index + 1, course.direction)
      regions.push(Region {
        name: box.name,
        is_gap: box.is_gap,
        start: numbers.between(zero, low, :address(:first)),
        end: numbers.between(zero, high, :address(:last)),
        size: numbers.between(low, high, :size),
      })
    }

    enlarges =
      diagram.views.filter(view => view.view == tower).map(view => diagram.enlarged_name(view))
    borders = List.filled_by(regions.size + 1, border => points.of_border(tower, border))
    stacks.push(Stack {
      row: diagram.towers[tower].top(),
      course,
      enlarges,
      regions,
      points: if course.direction == :upward { borders.reversed() } else { borders },
    })
  }

  MemoryMap {
    address_digits: digits_for(stacks),
    point_count: points.count,
    kept: sifted.kept,
    stacks,
    contradictions: sifted.conflicts
      .map(conflict => explain(conflict, evidence))
      .sorted_by(found => found.set_aside.row),
    notes: (diagram.notes + evidence.notes).sorted_by(note => note.row),
    readings: evidence.reasons
      .filter(reason => reason.source is not :shape)
      .sorted_by(reason => reason.row),
  }
}
