// Decides which byte each address names, and so which border it fixes.
import ./amounts { Amount }
import ./labels { Address, Byte }
import ./towers { Tower }

// Which way addresses grow on the page.
pub type Direction = upward | downward

// The borders of a box, with the one at the lower address first.
pub fn Direction.ends_of(self, top: Size, bottom: Size) -> (Size, Size) {
  match self {
    :upward => (bottom, top)
    :downward => (top, bottom)
  }
}

// Regions almost always begin on a multiple of 16.
pub fn suggested_byte(value: Amount) -> Byte? {
  if value % 16 == 15 { :last } else if value % 16 == 0 { :first } else { none }
}

// The byte that's drawn at a row of a box, if the row is nearer to one end.
fn byte_at_row(tower: Tower, box: Size, row: Int, direction: Direction) -> Byte? {
  (first, last) = tower.rows_of(box)
  if row * 2 == first + last { return none }
  if (row * 2 < first + last) == (direction == :upward) { :last } else { :first }
}

// An address once it's understood. It's doubtful if its digits and its place suggest different
// bytes.
pub data Reading { border: Size, byte: Byte, is_doubtful: Bool }

// The rules for which byte an address names, from the strongest. `row` only counts beside a box.
pub spec fn byte_named(
  address: Address,
  row: Int,
  neighbors: [Amount],
  tower: Tower,
  direction: Direction,
) -> Byte {
  if address.byte is some(marked) { return marked }
  value = address.value
  :box(box) = address.level else {
    if any other in neighbors { other == value + 1 } { return :last }
    if any other in neighbors { other == value - 1 } { return :first }
    return if value % 16 == 15 { :last } else { :first }
  }

  if any other in neighbors { other < value } { return :last }
  if any other in neighbors { other > value } { return :first }
  if value % 16 == 15 { return :last }
  if value % 16 == 0 or box + 1 >= tower.borders.size { return :first }
  (to_top, to_bottom) = (row - tower.borders[box].bottom, tower.borders[box + 1].top - row)
  is_nearer_high_end = if direction == :upward { to_top < to_bottom } else { to_bottom < to_top }
  if is_nearer_high_end { :last } else { :first }
}

// `neighbors` are the values of all the addresses at the same level of the tower.
pub fn read_address(
  address: Address,
  row: Int,
  neighbors: [Amount],
  tower: Tower,
  direction: Direction,
) -> Reading {
  claim result.byte == byte_named(address, row, neighbors, tower, direction)

  // Beside a box, a first byte fixes its low border and a last byte its high one.
  claim match address.level {
    :border(border) => result.border == border
    :box(box) => result.border
      == if (result.byte == :last) == (direction == :upward) { Int(box) } else { box + 1 }
  }

  suggested = suggested_byte(address.value)
  match address.level {
    :border(border) => {
      byte = address.byte else side_among(address.value, neighbors) else suggested else :first
      Reading { border, byte, is_doubtful: false }
    }
    :box(box) => {
      placed = address.byte else rank_among(address.value, neighbors)
      drawn = byte_at_row(tower, box, row, direction)
      byte = placed else suggested else drawn else :first
      (low, high) = direction.ends_of(box, box + 1)
      is_doubtful = if placed is none {
        drawn is some(other) and other != byte
      } else {
        byte == :last and suggested == Byte.first
      }

      Reading { border: if byte == :first { low } else { high }, byte, is_doubtful }
    }
  }
}

// Two addresses in a row on one border are the bytes on each side of it.
fn side_among(value: Amount, neighbors: [Amount]) -> Byte? {
  if neighbors.any(other => other == value + 1) { return :last }
  if neighbors.any(other => other == value - 1) { :first } else { none }
}

// Of two addresses beside one box, the lower is its first byte and the higher its last.
fn rank_among(value: Amount, neighbors: [Amount]) -> Byte? {
  if neighbors.any(other => other < value) { return :last }
  if neighbors.any(other => other > value) { :first } else { none }
}

// A border's position is the first byte above it, which is one past the last byte below it.
pub fn border_position(value: Amount, byte: Byte) -> Amount? {
  Amount.of(if byte == :last { value + 1 } else { value })
}
