// Turns a diagram into facts about the distances between its borders, each with its reason.
import ./amounts { Amount, address_space, size_text }
import ./diagram { Diagram }
import ./grid { unreadable_at }
import ./labels { Address, Byte, Extent, Label, Note }
import ./readings { Direction, border_position, read_address }
import ./solver { Fact, Sifted, sift }
import ./towers { Level }
import ./views { View }

// The solver's points are address zero, and then the borders of each tower in turn.
pub const zero: Size = 0

pub type Points { pub readonly count: Size, firsts: List<Size> }

pub fn Points.new(diagram: Diagram) -> Points {
  var firsts = List<Size>(), count = 1
  for tower in diagram.towers {
    firsts.push(count)
    count += tower.borders.size
  }

  Points { count, firsts }
}

pub fn Points.of_border(self, tower: Size, border: Size) -> Size { @firsts[tower] + border }

// The points at the low end and the high end of what's between two borders.
pub fn Points.ends(
  self,
  tower: Size,
  top: Size,
  bottom: Size,
  direction: Direction,
) -> (Size, Size) {
  (low, high) = direction.ends_of(top, bottom)
  (@of_border(tower, low), @of_border(tower, high))
}

// A fact comes from the shape of the drawing, or from a number that's written in it.
pub type Source = shape | address(Byte) | size

pub data Reason { source: Source, row: Int, text: Text }

// `reasons` has one item for each fact.
pub data Evidence { facts: List<Fact> = [], reasons: List<Reason> = [], notes: List<Note> = [] }

// Sets aside the written numbers that can't hold. A size gives way to an address.
pub fn Evidence.sifted(self, points: Points) -> Sifted {
  sift(points.count, @facts, @reasons.count(reason => reason.source is :shape))
}

type Gatherer {
  diagram: read Diagram,
  points: read Points,
  directions: read Map<Size, Direction>,
  evidence: Evidence = Evidence {},
}

fn Gatherer.add(edit self, fact: Fact, source: Source, row: Int, text: Str) {
  @evidence.facts.push(fact)
  @evidence.reasons.push(Reason { source, row, text })
}

fn Gatherer.ends(self, tower: Size, top: Size, bottom: Size) -> (Size, Size) {
  @points.ends(tower, top, bottom, @directions[tower])
}

fn Gatherer.outer_ends(self, tower: Size) -> (Size, Size) {
  @ends(tower, 0, @diagram.towers[tower].box_count())
}

// Boxes follow each other in order, within the address space. A region has at least one byte unless
// it's said to have none, while a gap may turn out to be empty.
fn Gatherer.add_order(edit self, index: Size, empty_boxes: Set<(Size, Size)>) {
  tower = @diagram.towers[index]
  (low, high) = @outer_ends(index)
  @add(
    Fact { from: zero, to: low, least: 0, most: address_space },
    :shape,
    tower.top(),
    "no address is below 0",
  )
  boxes = List.filled_by(tower.box_count(), box => Size(box))
  for box in if @directions[index] == :upward { boxes.reversed() } else { boxes } {
    (from, to) = @ends(index, box, box + 1)
    drawn = @diagram.boxes[index][box]
    may_be_empty = drawn.is_gap or empty_boxes.has((index, box))
    fact = Fact { from, to, least: if may_be_empty { 0 } else { 1 }, most: address_space }
    limit = if may_be_empty { "can't end before it starts" } else { "needs at least one byte" }
    @add(fact, :shape, tower.rows_of(box).0, "{drawn.name} {limit}")
  }

  @add(
    Fact { from: zero, to: high, least: 0, most: address_space },
    :shape,
    tower.top(),
    "addresses have at most 64 bits",
  )
}

// The two facts that give a view the same ends as its parent.
pub fn view_facts(view: (Size, Size), parent: (Size, Size)) -> [Fact; 2] {
  [
    Fact { from: parent.0, to: view.0, least: 0, most: 0 },
    Fact { from: parent.1, to: view.1, least: 0, most: 0 },
  ]
}

fn Gatherer.add_view(edit self, view: View) {
  tower = @diagram.towers[view.view]
  name = @diagram.enlarged_name(view)
  (low, high) = @directions[view.view].ends_of(0, tower.box_count())
  facts = view_facts(@outer_ends(view.view), @ends(view.parent, view.top, view.bottom))
  @add(facts[0], :shape, tower.borders[low].top, "{name} and its view start together")
  @add(facts[1], :shape, tower.borders[high].top, "{name} and its view end together")
}

// Says which byte is at a border, by the box that it's in if there is one.
fn Gatherer.describe_byte(self, tower: Size, border: Size, byte: Byte) -> Text {
  boxes = @diagram.boxes[tower]
  is_above = (byte == :first) == (@directions[tower] == :upward)
  (inside, outside) = if is_above { (border - 1, Int(border)) } else { (Int(border), border - 1) }
  if boxes.get(inside) is some(box) { return "the {byte.name} byte of {box.name}" }
  "the {byte.name} byte {if byte == :first { "after" } else { "before" }} {boxes[outside].name}"
}

fn Gatherer.add_address(edit self, label: Label, address: Address, neighbors: [Amount]) {
  tower = @diagram.towers[label.tower]
  reading = read_address(address, label.row, neighbors, tower, @directions[label.tower])
  position = border_position(address.value, reading.byte)
    else fail unreadable_at(label.row, "{label.text} is past the last 64-bit address")
  from = if address.is_offset { @outer_ends(label.tower).0 } else { zero }
  to = @points.of_border(label.tower, reading.border)
  subject = if address.is_offset { "the offset {label.text}" } else { label.text }
  byte = @describe_byte(label.tower, reading.border, reading.byte)
  @add(
    Fact { from, to, least: position, most: position },
    :address(reading.byte),
    label.row,
    "{subject} is {byte}",
  )
  if reading.is_doubtful {
    message =
      "{subject} is read as {byte}. If it's the first byte past the box, put it on the border"
    @evidence.notes.push(Note { row: label.row, message })
  }
}

fn Gatherer.add_size(edit self, label: Label, extent: Extent) {
  (from, to) = @ends(label.tower, extent.box, extent.box + 1)
  (least, most, limit) = match extent.bound {
    :exactly => (extent.bytes, extent.bytes, "")
    :at_least => (extent.bytes, address_space, "at least ")
    :at_most => (0, extent.bytes, "at most ")
  }

  name = @diagram.boxes[label.tower][extent.box].name
  @add(
    Fact { from, to, least, most },
    :size,
    label.row,
    "{name} is {limit}{size_text(extent.bytes)}",
  )
}

// Gathers the facts about the towers in `directions`, which has every tower that's linked to them.
pub fn gather(diagram: Diagram, points: Points, directions: Map<Size, Direction>) -> Evidence {
  labels = diagram.labels.filter(label => directions.has(label.tower))
  var empty_boxes = Set<(Size, Size)>(), neighbors = Map<(Size, Level, Bool), List<Amount>>()
  for label in labels {
    match label.meaning {
      :size(extent) => if extent.bytes == 0 { empty_boxes.add((label.tower, extent.box)) }
      :address(address) => neighbors.get_or_insert(
        (label.tower, address.level, address.is_offset),
        [],
      ).push(address.value)
    }
  }

  var gatherer = Gatherer { diagram, points, directions }
  for tower, _ in directions { gatherer.add_order(tower, empty_boxes) }
  for view in diagram.views {
    if directions.has(view.view) { gatherer.add_view(view) }
  }

  for label in labels {
    :address(address) = label.meaning else continue
    gatherer.add_address(label, address, neighbors[(label.tower, address.level, address.is_offset)])
  }

  for label in labels {
    if label.meaning is :size(extent) { gatherer.add_size(label, extent) }
  }

  gatherer.evidence
}
