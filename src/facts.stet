// Turns a diagram into facts about the distances between its borders, each with its reason.
import ./amounts { Amount, address_space, size_text }
import ./diagram { Box, Diagram }
import ./grid { unreadable_at }
import ./labels { Address, Byte, Extent, Label, Note }
import ./meaning { LaidOut, first_point, is_said_to_be_empty, neighbors_of, point_count }
import ./readings { Direction, border_position, read_address }
import ./solver { Fact, Sifted, all_hold, sift }
import ./towers { Level }
import ./views { View }

// The solver's points are address zero, and then the borders of each tower in turn.
pub const zero: Size = 0

pub type Points { pub readonly count: Size, firsts: List<Size> }

// Each border has its own point, where a layout has it.
pub spec fn Points.are_of(self, diagram: Diagram) -> Bool {
  @count == point_count(diagram)
    and @firsts.size == diagram.towers.size
    and every tower, first in @firsts {
      first == first_point(diagram, tower) and first + diagram.towers[tower].borders.size <= @count
    }
}

pub fn Points.new(diagram: Diagram) -> Points {
  claim result.are_of(diagram)

  var firsts = List<Size>(), count = 1
  for tower in diagram.towers {
    firsts.push(count)
    count += tower.borders.size
  }

  Points { count, firsts }
}

pub fn Points.of_border(self, tower: Size, border: Size) -> Size { @firsts[tower] + border }

// The points at the low end and the high end of what's between two borders.
pub fn Points.ends(
  self,
  tower: Size,
  top: Size,
  bottom: Size,
  direction: Direction,
) -> (Size, Size) {
  (low, high) = direction.ends_of(top, bottom)
  (@of_border(tower, low), @of_border(tower, high))
}

// A fact comes from the shape of the drawing, or from a number that's written in it.
pub type Source = shape | address(Byte) | size

pub data Reason { source: Source, row: Int, text: Text }

// `reasons` has one item for each fact.
pub data Evidence { facts: List<Fact> = [], reasons: List<Reason> = [], notes: List<Note> = [] }

// Sets aside the written numbers that can't hold. A size gives way to an address.
pub fn Evidence.sifted(self, points: Points) -> Sifted {
  sift(points.count, @facts, @reasons.count(reason => reason.source is :shape))
}

type Gatherer {
  diagram: read Diagram,
  points: read Points,
  directions: [Direction],
  evidence: Evidence = Evidence {},
}

spec fn Gatherer.laid_out(self, layout: [i128]) -> LaidOut {
  LaidOut { diagram: @diagram, directions: @directions, layout }
}

spec fn Gatherer.is_sized_for(self, layout: [i128]) -> Bool {
  @points.are_of(@diagram) and layout.size == @points.count
}

spec fn Gatherer.allows(self, layout: [i128]) -> Bool { all_hold(@evidence.facts, layout) }

fn Gatherer.add(edit self, fact: Fact, source: Source, row: Int, text: Str) {
  @evidence.facts.push(fact)
  @evidence.reasons.push(Reason { source, row, text })
}

fn Gatherer.ends(self, tower: Size, top: Size, bottom: Size) -> (Size, Size) {
  @points.ends(tower, top, bottom, @directions[tower])
}

fn Gatherer.outer_ends(self, tower: Size) -> (Size, Size) {
  @ends(tower, 0, @diagram.towers[tower].box_count())
}

// Boxes follow each other in order, within the address space. A region has at least one byte unless
// it's said to have none, while a gap may turn out to be empty.
fn Gatherer.add_order(edit self, index: Size, empty_boxes: Set<(Size, Size)>) {
  proved require are_the_empty_boxes(empty_boxes, @diagram.labels)
  claim every layout: [i128] {
    if @is_sized_for(layout) {
      @allows(layout) == ((old self).allows(layout) and @laid_out(layout).is_in_order(index))
    }
  }

  tower = @diagram.towers[index]
  (low, high) = @outer_ends(index)
  @add(
    Fact { from: zero, to: low, least: 0, most: address_space },
    :shape,
    tower.top(),
    "no address is below 0",
  )
  spec before = self
  for done in 0..tower.box_count() {
    invariant every layout: [i128] {
      if @is_sized_for(layout) {
        @allows(layout)
          == (before.allows(layout) and every box in 0..tower.box_count() {
            if (if @directions[index] == :upward { tower.box_count() - 1 - box } else { box })
                < done {
              @laid_out(layout).has_room_for(index, box)
            }
          })
      }
    }

    box = if @directions[index] == :upward { tower.box_count() - 1 - done } else { done }
    (from, to) = @ends(index, box, box + 1)
    drawn = @diagram.boxes[index][box]
    may_be_empty = drawn.is_gap or empty_boxes.has((index, box))
    fact = Fact { from, to, least: if may_be_empty { 0 } else { 1 }, most: address_space }
    limit = if may_be_empty { "can't end before it starts" } else { "needs at least one byte" }
    @add(fact, :shape, tower.rows_of(box).0, "{drawn.name} {limit}")
  }

  @add(
    Fact { from: zero, to: high, least: 0, most: address_space },
    :shape,
    tower.top(),
    "addresses have at most 64 bits",
  )
}

// The two facts that give a view the same ends as its parent.
pub fn view_facts(view: (Size, Size), parent: (Size, Size)) -> [Fact; 2] {
  [
    Fact { from: parent.0, to: view.0, least: 0, most: 0 },
    Fact { from: parent.1, to: view.1, least: 0, most: 0 },
  ]
}

fn Gatherer.add_view(edit self, view: View) {
  proved require @diagram.views.has(view)
  claim every layout: [i128] {
    if @is_sized_for(layout) {
      @allows(layout) == ((old self).allows(layout) and @laid_out(layout).agrees_with_view(view))
    }
  }

  tower = @diagram.towers[view.view]
  name = @diagram.enlarged_name(view)
  (low, high) = @directions[view.view].ends_of(0, tower.box_count())
  facts = view_facts(@outer_ends(view.view), @ends(view.parent, view.top, view.bottom))
  @add(facts[0], :shape, tower.borders[low].top, "{name} and its view start together")
  @add(facts[1], :shape, tower.borders[high].top, "{name} and its view end together")
  spec with_ends = self
  for at, join in view.joins {
    invariant every layout: [i128] {
      if @is_sized_for(layout) {
        @allows(layout)
          == (with_ends.allows(layout)
            and every done in view.joins[..at] { @laid_out(layout).agrees_with_join(view, done) })
      }
    }

    from = @points.of_border(view.parent, join.outer)
    to = @points.of_border(view.view, join.inner)
    inner = @describe_border(view.view, join.inner)
    outer = @describe_border(view.parent, join.outer)
    @add(Fact { from, to, least: 0, most: 0 }, :shape, join.row, "a line joins {inner} to {outer}")
  }
}

// The box that has a border's first byte, which starts there, or its last byte, which ends there.
// There's none past the end of the tower.
fn Gatherer.box_with(self, byte: Byte, tower: Size, border: Size) -> read Box? {
  is_drawn_above = (byte == :first) == (@directions[tower] == :upward)
  @diagram.boxes[tower].get(if is_drawn_above { border - 1 } else { Int(border) })
}

// Names a border by the box that ends there, if there is one.
fn Gatherer.describe_border(self, tower: Size, border: Size) -> Text {
  if @box_with(:last, tower, border) is some(box) { return "the end of {box.name}" }
  box = @box_with(:first, tower, border) else panic("a border has a box beside it")
  "the start of {box.name}"
}

// Says which byte is at a border, by the box that it's in if there is one.
fn Gatherer.describe_byte(self, tower: Size, border: Size, byte: Byte) -> Text {
  if @box_with(byte, tower, border) is some(box) { return "the {byte.name} byte of {box.name}" }
  (other, side) = if byte == :first { (Byte.last, "after") } else { (Byte.first, "before") }
  box = @box_with(other, tower, border) else panic("a border has a box beside it")
  "the {byte.name} byte {side} {box.name}"
}

fn Gatherer.add_address(edit self, label: Label, address: Address, neighbors: [Amount]) {
  proved require @diagram.labels.has(label) and label.meaning == :address(address)
  proved require neighbors == neighbors_of(@diagram.labels, label.tower, address)
  claim every layout: [i128] {
    if succeeds and @is_sized_for(layout) {
      @allows(layout)
        == ((old self).allows(layout) and @laid_out(layout).agrees_with_address(label, address))
    }
  }

  tower = @diagram.towers[label.tower]
  reading = read_address(address, label.row, neighbors, tower, @directions[label.tower])
  position = border_position(address.value, reading.byte)
    else fail unreadable_at(label.row, "{label.text} is past the last 64-bit address")
  from = if address.is_offset { @outer_ends(label.tower).0 } else { zero }
  to = @points.of_border(label.tower, reading.border)
  subject = if address.is_offset { "the offset {label.text}" } else { label.text }
  byte = @describe_byte(label.tower, reading.border, reading.byte)
  @add(
    Fact { from, to, least: position, most: position },
    :address(reading.byte),
    label.row,
    "{subject} is {byte}",
  )
  if reading.is_doubtful {
    message =
      "{subject} is read as {byte}. If it's the first byte past the box, put it on the border"
    @evidence.notes.push(Note { row: label.row, message })
  }
}

fn Gatherer.add_size(edit self, label: Label, extent: Extent) {
  proved require @diagram.labels.has(label) and label.meaning == :size(extent)
  claim every layout: [i128] {
    if @is_sized_for(layout) {
      @allows(layout)
        == ((old self).allows(layout) and @laid_out(layout).agrees_with_size(label, extent))
    }
  }

  (from, to) = @ends(label.tower, extent.box, extent.box + 1)
  (least, most, limit) = match extent.bound {
    :exactly => (extent.bytes, extent.bytes, "")
    :at_least => (extent.bytes, address_space, "at least ")
    :at_most => (0, extent.bytes, "at most ")
  }

  name = @diagram.boxes[label.tower][extent.box].name
  @add(
    Fact { from, to, least, most },
    :size,
    label.row,
    "{name} is {limit}{size_text(extent.bytes)}",
  )
}

spec fn are_the_empty_boxes(boxes: Set<(Size, Size)>, labels: [Label]) -> Bool {
  every key: (Size, Size) { boxes.has(key) == is_said_to_be_empty(labels, key.0, key.1) }
}

fn find_empty_boxes(labels: [Label]) -> Set<(Size, Size)> {
  claim are_the_empty_boxes(result, labels)

  var boxes = Set<(Size, Size)>()
  for label in labels {
    if label.meaning is :size(extent) and extent.bytes == 0 { boxes.add((label.tower, extent.box)) }
  }

  boxes
}

// The addresses at each level of each tower. Offsets are kept apart.
fn find_neighbors(labels: [Label]) -> Map<(Size, Level, Bool), List<Amount>> {
  claim every tower: Size {
    every address: Address {
      (result.get((tower, address.level, address.is_offset)) else [])
        == neighbors_of(labels, tower, address)
    }
  }

  var neighbors = Map<(Size, Level, Bool), List<Amount>>()
  for done, label in labels {
    invariant every tower: Size {
      every address: Address {
        (neighbors.get((tower, address.level, address.is_offset)) else [])
          == neighbors_of(labels[..done], tower, address)
      }
    }

    :address(address) = label.meaning else continue
    neighbors.get_or_insert((label.tower, address.level, address.is_offset), []).push(address.value)
  }

  neighbors
}

fn is_wanted(tower: Size, family: Set<Size>?) -> Bool {
  family is not some(towers) or towers.has(tower)
}

// Gathers the facts about all the towers, or about one `family` of those that are linked.
pub fn gather(
  diagram: Diagram,
  points: Points,
  directions: [Direction],
  family: Set<Size>? = none,
) -> Evidence {
  // The facts about all the towers say just what the diagram does, no more and no less.
  spec is_whole = points.are_of(diagram) and family is none
  claim every layout: [i128] {
    if succeeds and is_whole and layout.size == points.count {
      all_hold(result.facts, layout) == LaidOut { diagram, directions, layout }.is_valid()
    }
  }

  empty_boxes = find_empty_boxes(diagram.labels)
  neighbors = find_neighbors(diagram.labels)
  var gatherer = Gatherer { diagram, points, directions }
  for tower in 0..diagram.towers.size {
    invariant every layout: [i128] {
      if is_whole and layout.size == points.count {
        gatherer.allows(layout)
          == every done in 0..tower { gatherer.laid_out(layout).is_in_order(done) }
      }
    }

    if is_wanted(tower, family) { gatherer.add_order(tower, empty_boxes) }
  }

  spec with_order = gatherer
  for at, view in diagram.views {
    invariant every layout: [i128] {
      if is_whole and layout.size == points.count {
        gatherer.allows(layout)
          == (with_order.allows(layout) and every done in diagram.views[..at] {
            gatherer.laid_out(layout).agrees_with_view(done)
          })
      }
    }

    if is_wanted(view.view, family) { gatherer.add_view(view) }
  }

  spec with_views = gatherer
  for at, label in diagram.labels {
    invariant every layout: [i128] {
      if is_whole and layout.size == points.count {
        gatherer.allows(layout)
          == (with_views.allows(layout) and every done in diagram.labels[..at] {
            if done.meaning is :address(address) {
              gatherer.laid_out(layout).agrees_with_address(done, address)
            }
          })
      }
    }

    if is_wanted(label.tower, family) and label.meaning is :address(address) {
      gatherer.add_address(
        label,
        address,
        neighbors[(label.tower, address.level, address.is_offset)],
      )
    }
  }

  spec with_addresses = gatherer
  for at, label in diagram.labels {
    invariant every layout: [i128] {
      if is_whole and layout.size == points.count {
        gatherer.allows(layout)
          == (with_addresses.allows(layout) and every done in diagram.labels[..at] {
            if done.meaning is :size(extent) {
              gatherer.laid_out(layout).agrees_with_size(done, extent)
            }
          })
      }
    }

    if is_wanted(label.tower, family) and label.meaning is :size(extent) {
      gatherer.add_size(label, extent)
    }
  }

  gatherer.evidence
}
