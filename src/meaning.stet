// What a diagram says about addresses. Only claims use this, and it shares no code with what they
// check. A layout gives a position to address zero, and then to the borders of each tower in turn.
import ./amounts { Amount, address_space }
import ./diagram { Diagram }
import ./labels { Address, Extent, Label }
import ./readings { Direction, byte_named }
import ./views { Join, View }

// Where a tower's top border comes in a layout.
pub spec fn first_point(diagram: Diagram, tower: Int) -> Int {
  claim result >= 1

  1 + diagram.towers[..max(0, min(tower, diagram.towers.size))].sum(other => other.borders.size)
}

pub spec fn point_count(diagram: Diagram) -> Int { first_point(diagram, diagram.towers.size) }

// The address that a layout gives to a point.
pub spec fn address_at(layout: [i128], point: Int) -> Int {
  (layout.get(point) else 0) - (layout.get(0) else 0)
}

// `end` is one past the last byte.
pub spec data Bytes { start: Int, end: Int }

pub spec fn Bytes.size(self) -> Int { @end - @start }

// A diagram with a direction for each tower, and a layout of its borders.
pub spec data LaidOut { diagram: Diagram, directions: [Direction], layout: [i128] }

// The address of the first byte above a border.
pub spec fn LaidOut.border(self, tower: Int, border: Int) -> Int {
  address_at(@layout, first_point(@diagram, tower) + border)
}

pub spec fn LaidOut.between(self, tower: Int, top: Int, bottom: Int) -> Bytes {
  if @directions.get(tower) == Direction.upward {
    Bytes { start: @border(tower, bottom), end: @border(tower, top) }
  } else {
    Bytes { start: @border(tower, top), end: @border(tower, bottom) }
  }
}

pub spec fn LaidOut.box(self, tower: Int, box: Int) -> Bytes { @between(tower, box, box + 1) }

pub spec fn LaidOut.whole(self, tower: Int) -> Bytes {
  @between(tower, 0, (@diagram.boxes.get(tower)?.size else 0))
}

pub spec fn is_said_to_be_empty(labels: [Label], tower: Int, box: Int) -> Bool {
  any label in labels {
    label.tower == tower
      and label.meaning is :size(extent)
      and extent.box == box
      and extent.bytes == 0
  }
}

// A box has a byte, unless it's a gap or its size says 0.
pub spec fn LaidOut.has_room_for(self, tower: Int, box: Int) -> Bool {
  may_be_empty = @diagram.boxes.get(tower)?.get(box)?.is_gap == true
    or is_said_to_be_empty(@diagram.labels, tower, box)
  (if may_be_empty { 0 } else { 1 }) <= @box(tower, box).size() <= address_space
}

// A tower's boxes follow each other within the address space.
pub spec fn LaidOut.is_in_order(self, tower: Int) -> Bool {
  0 <= @whole(tower).start <= address_space
    and 0 <= @whole(tower).end <= address_space
    and every box in 0..(@diagram.boxes.get(tower)?.size else 0) { @has_room_for(tower, box) }
}

// The borders that a line joins have one address.
pub spec fn LaidOut.agrees_with_join(self, view: View, join: Join) -> Bool {
  @border(view.view, join.inner) == @border(view.parent, join.outer)
}

// A view has just the bytes of what it enlarges, divided where its inner lines say.
pub spec fn LaidOut.agrees_with_view(self, view: View) -> Bool {
  @whole(view.view) == @between(view.parent, view.top, view.bottom)
    and every join in view.joins { @agrees_with_join(view, join) }
}

// The addresses at the same level of a tower as this one, which is among them.
pub spec fn neighbors_of(labels: [Label], tower: Int, address: Address) -> [Amount] {
  labels.filter_map(label => {
    if label.tower == tower
        and label.meaning is :address(other)
        and other.level == address.level
        and other.is_offset == address.is_offset {
      some(other.value)
    } else {
      none
    }
  })
}

// A last byte is one below its border, and a first byte is at it.
pub spec fn LaidOut.agrees_with_address(self, label: Label, address: Address) -> Bool {
  tower = @diagram.towers.get(label.tower) else return false
  direction = @directions.get(label.tower) else return false
  neighbors = neighbors_of(@diagram.labels, label.tower, address)
  named = address.value + if address.is_offset { @whole(label.tower).start } else { 0 }
  match (address.level, byte_named(address, label.row, neighbors, tower, direction)) {
    (:border(border), :first) => named == @border(label.tower, border)
    (:border(border), :last) => named == @border(label.tower, border) - 1
    (:box(box), :first) => named == @box(label.tower, box).start
    (:box(box), :last) => named == @box(label.tower, box).end - 1
  }
}

pub spec fn LaidOut.agrees_with_size(self, label: Label, extent: Extent) -> Bool {
  size = @box(label.tower, extent.box).size()
  match extent.bound {
    :exactly => size == extent.bytes
    :at_least => extent.bytes <= size <= address_space
    :at_most => 0 <= size <= extent.bytes
  }
}

// All that the diagram says is true of this layout.
pub spec fn LaidOut.is_valid(self) -> Bool {
  @layout.size == point_count(@diagram)
    and (every tower in 0..@diagram.towers.size { @is_in_order(tower) })
    and (every view in @diagram.views { @agrees_with_view(view) })
    and every label in @diagram.labels {
      match label.meaning {
        :address(address) => @agrees_with_address(label, address)
        :size(extent) => @agrees_with_size(label, extent)
      }
    }
}
