// Judges generated builds against generated families of towers, by the rules in README.md and
// NOTES.md.
import ./amounts { size_text }
import ./breakdown { find_breakdowns }
import ./helpers { comparison_of, map_of }
import ./memory_map { MemoryMap }
import ./report { render }
import ./requests { Request }
import ./room { Shortfall, find_room }
import ./sketches { Bounds, Family, Few, Part, Scene, Sketch }

type Choice = Int where 0 <= it <= 15
type Nudge = Int where -2 <= it <= 4

// A section that starts `nudge` bytes above a box. It's called .sn, or else has that box's name.
data Listed { box: Choice, nudge: Nudge, extra: Few, name: Few?, load_box: Choice? }

// A section or a load image. `run` is where the section runs.
data Piece { name: Text, start: Int, end: Int, run: Int }

// The boxes of a tower from one known border to the next, or to a view's unknown end.
data Stretch { tower: Int, from: Int, to: Int, start: Int, end: Int, is_open: Bool = false }

fn Stretch.has(self, address: Int) -> Bool { @start <= address < @end }
fn Stretch.boxes(self) -> List<Int> { List.filled_by(@to - @from, step => @from + step) }

type Model { scene: Scene, bounds: Bounds }

fn Model.known_borders(self, index: Int) -> List<Int> {
  tower = @scene.towers[index]
  List
    .filled_by(tower.borders.size, border => Int(border))
    .filter(border => @bounds.distance(0, tower.point(border)) is not none)
}

fn Model.stretches(self) -> List<Stretch> {
  var stretches = List<Stretch>()
  for tower in @scene.reading_order() {
    (known, borders) = (@known_borders(tower), @scene.towers[tower].borders)
    for at in 1..known.size {
      (from, to) = (known[at - 1], known[at])
      stretches.push(Stretch { tower, from, to, start: borders[from], end: borders[to] })
    }
  }

  stretches
}

// Besides the stretches, a view's boxes past its known borders name sections, if they're in the
// map.
fn Model.naming_stretches(self) -> List<Stretch> {
  closed = @stretches()
  var stretches = copy closed
  for index, tower in @scene.towers {
    if tower.link is none { continue }
    cuts = Set.of([0] + @known_borders(index) + [tower.parts.size]).keys()
    for at in 1..cuts.size {
      (from, to) = (cuts[at - 1], cuts[at])
      (start, end) = (@bounds.lowest(tower.point(from)), @bounds.highest(tower.point(to)))
      if not closed.any(other => other.tower == index and other.from == from)
          and [start, end - 1].all(byte => closed.any(other => other.start <= byte < other.end)) {
        stretches.push(Stretch {
          tower: index,
          from,
          to,
          start: Int(start),
          end: Int(end),
          is_open: true,
        })
      }
    }
  }

  stretches
}

fn Model.crosses_a_border(self, piece: Piece) -> Bool {
  @scene.reading_order().any(tower => {
    @known_borders(tower)
      .any(border => piece.start < @scene.towers[tower].borders[border] < piece.end)
  })
}

// The points at the ends of each gap.
fn Model.gaps(self) -> List<(Int, Int)> {
  var gaps = List<(Int, Int)>()
  for index, tower in @scene.towers {
    for box in 0..tower.parts.size {
      if @scene.is_gap(index, box) { gaps.push((tower.point(box), tower.point(box + 1))) }
    }
  }

  gaps
}

// Tries each gap empty, and in each hole that the pieces leave.
fn can_place(gaps: [(Int, Int)], pieces: [Piece], bounds: Bounds) -> Bool {
  if not bounds.can_hold { return false }
  (low, high) = gaps.first() else return true
  var empty = copy bounds
  empty.limit(low, high, 0)
  if can_place(gaps[1..], pieces, empty) { return true }
  ([0] + pieces.map(piece => piece.end)).any(start => {
    var placed = copy bounds
    placed.limit(low, 0, -start)
    placed.limit(high, low, -1)
    for piece in pieces {
      if piece.end > start { placed.limit(0, high, piece.start) }
    }

    can_place(gaps[1..], pieces, placed)
  })
}

fn Model.namers(self, stretch: Stretch, piece: Piece) -> List<Int> {
  stretch.boxes().filter(box => @scene.towers[stretch.tower].name(box) == piece.name)
}

// Whether a tower is a view of a box, or of part of such a view.
fn Model.enlarges(self, view: Int, tower: Int, box: Int) -> Bool {
  link = @scene.towers[view].link else return false
  if link.parent == tower { link.from <= box < link.to } else { @enlarges(link.parent, tower, box) }
}

// A box leaves a section to a view of it that names the section too.
fn Model.homes(self, piece: Piece) -> List<Stretch> {
  naming = @naming_stretches().filter(stretch => not @namers(stretch, piece).is_empty())
  naming.filter(outer => {
    overlapping = naming.filter(inner => max(inner.start, outer.start) < min(inner.end, outer.end))
    @namers(outer, piece)
      .any(box => not overlapping.any(inner => @enlarges(inner.tower, outer.tower, box)))
  })
}

// Whether a box names sections from past its tower's known borders. A root with none may be a
// legend, and so may its views if none of them has one.
fn Model.is_outlying(self, tower: Int, box: Int) -> Bool {
  known = @known_borders(tower)
  if known.is_empty() {
    return tower != 0 and @scene.reading_order().any(other => not @known_borders(other).is_empty())
  }

  box < known[0] or box >= known[known.size - 1]
}

fn Model.reach(self, tower: Int, box: Int) -> (i128, i128) {
  drawn = @scene.towers[tower]
  (@bounds.lowest(drawn.point(box)), @bounds.highest(drawn.point(box + 1)))
}

// Those boxes that name a piece, by their towers. One leaves it to a view of it that names it too.
fn Model.outlying_namers(self, piece: Piece) -> List<(Int, Int)> {
  var namers = List<(Int, Int)>()
  for index, tower in @scene.towers {
    for box in 0..tower.parts.size {
      if tower.name(box) == piece.name and @is_outlying(index, box) { namers.push((index, box)) }
    }
  }

  namers.filter(((tower, box)) => not namers.any(((view, part)) => {
    (outer, inner) = (@reach(tower, box), @reach(view, part))
    @enlarges(view, tower, box) and max(outer.0, inner.0) < min(outer.1, inner.1)
  }))
}

fn Model.can_start_in(self, tower: Int, box: Int, piece: Piece) -> Bool {
  var bounds = copy @bounds
  bounds.limit(0, @scene.towers[tower].point(box), piece.start)
  bounds.limit(@scene.towers[tower].point(box + 1), 0, -piece.start - 1)
  bounds.can_hold
}

fn Model.is_away_from_home(self, piece: Piece, pieces: [Piece]) -> Bool {
  copies = pieces.filter(other => other.name == piece.name)
  homes = @homes(piece)
  if not homes.is_empty() {
    return not copies.any(one => homes.any(home => home.has(one.start)))
  }

  boxes = @outlying_namers(piece)
  not boxes.is_empty()
    and not copies.any(one => boxes.any(((tower, box)) => @can_start_in(tower, box, one)))
}

// Whether a piece may start in another box that names it, which isn't a view or a parent of this
// one.
fn Model.has_rival(self, tower: Int, box: Int, piece: Piece) -> Bool {
  @naming_stretches().any(other => {
    other.tower != tower
      and other.has(piece.start)
      and not @enlarges(other.tower, tower, box)
      and @namers(other, piece).any(rival => not @enlarges(tower, other.tower, rival))
  })
}

// What the numbers allow, with the held pieces in their boxes.
fn Model.holding(self, pieces: [Piece]) -> Bounds {
  var bounds = copy @bounds
  for stretch in @naming_stretches() {
    for piece in pieces {
      [box] = @namers(stretch, piece) else continue
      if not stretch.has(piece.start) or (piece.start != piece.run and stretch.has(piece.run)) {
        continue
      }

      if stretch.is_open and @has_rival(stretch.tower, box, piece) { continue }
      bounds.limit(0, @scene.towers[stretch.tower].point(box), piece.start)
      bounds.limit(@scene.towers[stretch.tower].point(box + 1), 0, -piece.end)
    }
  }

  bounds
}

// Where each piece starts that can't miss the gaps, beside those below it that can.
fn Model.squeezers(self, pieces: [Piece]) -> List<i128> {
  bounds = @holding(pieces)
  var accepted = List<Piece>(), refused = List<i128>()
  for piece in pieces.sorted_by(piece => piece.start) {
    if can_place(@gaps(), accepted + [piece], bounds) {
      accepted.push(piece)
    } else {
      refused.push(piece.start)
    }
  }

  refused
}

fn owner_count(byte: Int, pieces: [Piece]) -> Int {
  pieces.count(piece => piece.start <= byte < piece.end)
}

// The bytes used, and the room left.
fn Model.usage(self, stretch: Stretch, pieces: [Piece]) -> (i128, i128) {
  tower = @scene.towers[stretch.tower]
  var used: i128 = 0, room: i128 = stretch.end - stretch.start
  for byte in stretch.start..stretch.end {
    if owner_count(byte, pieces) > 0 { used += 1 }
  }

  for box in stretch.boxes() {
    if @scene.is_gap(stretch.tower, box) {
      room -= @bounds.distance(tower.point(box), tower.point(box + 1)) else 0
    }
  }

  (used, room - used)
}

fn Model.passes(self, pieces: [Piece]) -> Bool {
  stretches = @stretches()
  for piece in pieces {
    if not stretches.any(stretch => stretch.has(piece.start)) { return false }
    if @crosses_a_border(piece) { return false }
    if owner_count(piece.start, pieces) > 1 or @is_away_from_home(piece, pieces) { return false }
  }

  can_place(@gaps(), pieces, @holding(pieces))
    and stretches.all(stretch => @usage(stretch, pieces).1 >= 0)
}

fn Model.follows(self, later: Piece, earlier: Piece) -> Bool {
  0 <= later.start - earlier.end < 64 and not @scene.reading_order().any(tower => {
    @known_borders(tower)
      .any(border => earlier.end <= @scene.towers[tower].borders[border] <= later.start)
  })
}

// The bytes that are added to each section, by where it runs in the list as given.
type Growths = Map<Int, Int>

fn Model.grown(self, pieces: [Piece], growths: Growths) -> List<Piece> {
  var pushes = Map<Int, Int>()
  for piece in pieces.sorted_by(piece => piece.start) {
    leaders = pieces.filter(other => @follows(piece, other))
    pushes[piece.start] =
      leaders.map(leader => pushes[leader.start] + (growths.get(leader.run) else 0)).max() else 0
  }

  pieces.map(piece => Piece {
    name: piece.name,
    start: piece.start + pushes[piece.start],
    end: piece.end + pushes[piece.start] + (growths.get(piece.run) else 0),
    run: piece.run + pushes[piece.run],
  })
}

// Adds one byte after another to the section that runs at `run`, until the build fails.
fn Model.can_grow(self, pieces: [Piece], run: Int, others: Growths) -> Int {
  var growths = copy others
  loop {
    growths.increment(run)
    if not @passes(@grown(pieces, growths)) { return growths[run] - 1 }
  }
}

// Each section that has a name of its own is asked for its size again, less a byte.
fn Model.expect_room(self, map: MemoryMap, pieces: [Piece], lines: Str) {
  rows = pieces.filter(piece => piece.start == piece.run)
  var requests = List<Request>(), shortfalls = List<Shortfall>(), accepted = Map<Int, Int>()
  for Piece { name, start, end, run } in rows {
    if rows.count(other => other.name == name) > 1 { continue }
    (asked, possible) = (end - start - 1, @can_grow(pieces, run, accepted))
    requests.push(Request { name, size: asked })
    if asked <= possible {
      accepted[run] = asked
    } else {
      shortfalls.push(Shortfall { name, asked, possible })
    }
  }

  room = find_room(map, comparison_of(map, lines), true, requests)
  expect room.figures.map(figure => figure.growth)
    == rows.map(row => i128(@can_grow(pieces, row.run, Map())))
  expect room.shortfalls == shortfalls
}

// Whether some layout gives a box one of a piece's bytes.
fn Model.may_share(self, low: Int, high: Int, piece: Piece, pieces: [Piece]) -> Bool {
  var bounds = @holding(pieces)
  bounds.limit(high, low, -1)
  bounds.limit(0, low, piece.end - 1)
  bounds.limit(high, 0, -piece.start - 1)
  can_place(@gaps(), pieces, bounds)
}

fn Model.box_cells(self, stretch: Stretch, box: Int, pieces: [Piece]) -> Text {
  tower = @scene.towers[stretch.tower]
  (low, high) = (tower.point(box), tower.point(box + 1))
  held = pieces.filter(piece => {
    @namers(stretch, piece) == [box]
      and stretch.has(piece.start)
      and (piece.start == piece.run or not stretch.has(piece.run))
  })

  used = i128(held.sum(piece => piece.end - piece.start))
  has_other = pieces.any(piece => not held.has(piece) and @may_share(low, high, piece, pieces))
  left = @bounds.distance(low, high).map(size => size_text(size - used)) else "?"
  " {size_text(used)} {if has_other { "?" } else { left }}"
}

fn single_spaced(report: Str) -> List<Text> {
  report.lines().map(line => line.words().list().join(" "))
}

// The report is as it is without --by-box, but for two more cells in the rows of some boxes.
fn Model.expect_breakdowns(self, map: MemoryMap, pieces: [Piece], lines: Str) {
  comparison = comparison_of(map, lines)
  breakdowns = find_breakdowns(map, comparison)
  expect breakdowns.all(found => found.boxes.sum(box => box.used) <= found.shared.used)

  var tables = render(map, comparison, false).split_text("\n\n").map(text => single_spaced(text))
  for stretch in @stretches().filter(stretch => stretch.boxes().size > 1) {
    table = @scene.reading_order().find(stretch.tower) else panic("every tower is read")
    count = @scene.towers[stretch.tower].parts.size
    for box in stretch.boxes().filter(box => not @scene.is_gap(stretch.tower, box)) {
      row = if @scene.family.direction == :upward { count - 1 - box } else { box }
      tables[table][2 + row].add(@box_cells(stretch, box, pieces))
    }
  }

  report = render(map, comparison, false, breakdowns: breakdowns)
  expect report.split_text("\n\n").map(text => single_spaced(text)) == tables
}

// Lists each section in turn, and keeps it if the build still passes. Then it grows those that
// were kept. Sizes are multiples of `unit`.
fn expect_verdicts(scene: Scene, sections: [Listed], unit: Int = 1) {
  model = Model { scene, bounds: scene.bounds() }
  map = map_of(scene.drawing(), scene.family.direction)
  boxes = scene.towers.flat_map(tower => {
    List.filled_by(
      tower.parts.size,
      box => (tower.name(box).words().list().join("_"), tower.borders[box]),
    )
  })

  var accepted = List<Piece>(), accepted_lines = ""
  for listed in sections {
    (box_name, base) = boxes[listed.box % boxes.size]
    name = if listed.name is some(number) { ".s{number}" } else { box_name }
    (run, size) = (base + listed.nudge, (listed.extra + 1) * unit)
    load = boxes[(listed.load_box else listed.box) % boxes.size].1 + listed.nudge
    lines = "{accepted_lines}{name} {run} {size} {load}\n"
    pieces =
      accepted + Set.of([run, load]).map(start => Piece { name, start, end: start + size, run })

    comparison = comparison_of(map, lines)
    expect comparison.problems.is_empty() == model.passes(pieces)
    expect comparison.usages.map(usage => (usage.used, usage.left))
      == model.stretches().map(stretch => model.usage(stretch, pieces))
    if comparison.problems.is_empty() {
      model.expect_breakdowns(map, pieces, lines)
      accepted = pieces
      accepted_lines = lines
    } else if comparison.problems.all(problem => problem.message.contains("has to reach a gap")) {
      expect comparison.problems.filter_map(problem => problem.section.map(one => i128(one.start)))
        == model.squeezers(pieces)
    }
  }

  if not accepted.is_empty() { model.expect_room(map, accepted, accepted_lines) }
}

// Its boxes have just a few bytes each, so that the model can try every one.
fn small_scene(family: Family) -> Scene { Scene(family, 2, 1) }

// A small scene whose root has all four of its boxes.
fn four_box_scene(family: Family) -> Scene {
  small_scene(Family { ..family, root: Sketch { ..family.root, left_out: 0 } })
}

fn erase_addresses(edit scene: Scene) {
  for edit tower in scene.towers {
    for edit part in tower.parts { part.marked = none }
  }
}

test "a build passes just when the rules allow, with views, gaps and unknown ends" (
  family: Family,
  sections: [Listed; 8],
) {
  expect_verdicts(small_scene(family), sections)
}

// With every box named and every border known, a parent and its view often name the same section.
test "a build passes just when the rules allow, where views name what their parents do" (
  family: Family,
  sections: [Listed; 8],
) {
  var scene = small_scene(family)
  for edit tower in scene.towers {
    for edit part in tower.parts {
      part.name = (part.name else part.height) % 2
      part.marked = :range
    }
  }

  expect_verdicts(scene, sections)
}

test "a build passes just when the rules allow, where only the ends of the root are written" (
  family: Family,
  sections: [Listed; 8],
) {
  var scene = small_scene(family)
  erase_addresses(edit scene)

  // A lone box needs a range, since it has just one address.
  edit root = scene.towers[0].parts
  root[0].marked = :first_on_border
  root[root.size - 1].marked = if root.size == 1 { :range } else { :next_on_border }
  expect_verdicts(scene, sections)
}

test "a build passes just when the rules allow, around a gap that may be anywhere" (
  family: Family,
  sections: [Listed; 8],
) {
  var scene = four_box_scene(family)
  for edit tower in scene.towers {
    for box, edit part in tower.parts {
      part = Part {
        ..part,
        name: if box == 1 or (box == 2 and part.height < 2) { 3 } else { none },
        marked: none,
      }

      if part.name is none { part.sized = :nothing }
    }
  }

  scene.towers[0].parts[0].marked = :first_on_border
  scene.towers[0].parts[3].marked = :next_on_border
  expect_verdicts(scene, sections, unit: 4)
}

// A view with known borders lets a section pass that's beyond the root's.
test "a build passes just when the rules allow, where the root's ends are unknown" (
  family: Family,
  sections: [Listed; 8],
) {
  var scene = four_box_scene(family)
  for box, edit part in scene.towers[0].parts {
    part.name = part.name else part.height
    part.marked = if box == 1 { :range } else { none }
  }

  expect_verdicts(scene, sections)
}

test "a build passes just when the rules allow, where only views name the root's unknown ends" (
  family: Family,
  sections: [Listed; 8],
) {
  var scene = four_box_scene(family)
  for index, edit tower in scene.towers {
    for box, edit part in tower.parts {
      part.name = if index == 0 { none } else { (part.name else part.height) % 3 }
      part.marked = if index == 0 and box == 1 { :range } else { none }
      if index == 0 { part.sized = :nothing }
    }
  }

  expect_verdicts(scene, sections)
}

test "a box's figures are as the rules say, where sized boxes float between unsized ones" (
  family: Family,
  sections: [Listed; 8],
) {
  var scene = four_box_scene(family)
  erase_addresses(edit scene)

  edit root = scene.towers[0].parts
  root[0] = Part { ..root[0], sized: :nothing, marked: :first_on_border }
  root[1].sized = :exactly
  root[3] = Part { ..root[3], sized: :nothing, marked: :next_on_border }
  expect_verdicts(scene, sections)
}
