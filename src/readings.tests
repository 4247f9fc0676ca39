import ./towers { Border, Level }

// One box, on rows 1 to 3.
const tower = Tower {
  left: 0,
  right: 4,
  borders: [Border { top: 0, bottom: 0 }, Border { top: 4, bottom: 4 }],
}

fn read(
  value: Amount,
  level: Level,
  row: Int,
  direction: Direction,
  others: [Amount] = [],
) -> Reading {
  read_address(Address { value, level, byte: none }, row, others, tower, direction)
}

fn sure(border: Size, byte: Byte) -> Reading { Reading { border, byte, is_doubtful: false } }

test "on a border, an address is a first byte unless it ends in F or comes before its neighbor" {
  direction = each(Direction.all)
  expect read(0x100, :border(0), 0, direction) == sure(0, :first)
  expect read(0x103, :border(0), 0, direction) == sure(0, :first)
  expect read(0x0FF, :border(0), 0, direction) == sure(0, :last)
  expect read(0x103, :border(0), 0, direction, [0x104]) == sure(0, :last)
}

test "the higher of two addresses in a row on a border is a first byte, even if it ends in F" {
  expect read(0x10E, :border(0), 0, :upward, [0x10E, 0x10F]) == sure(0, :last)
  expect read(0x10F, :border(0), 0, :upward, [0x10E, 0x10F]) == sure(0, :first)
}

test "a marker overrides the digits" {
  first = Address { value: 0xF, level: :border(1), byte: :first }
  expect read_address(first, 4, [], tower, :upward) == sure(1, :first)
}

test "beside a box, the row decides what the digits don't" {
  expect read(0x103, :box(0), 1, :upward) == sure(0, :last)
  expect read(0x103, :box(0), 1, :downward) == sure(0, :first)
  expect read(0x103, :box(0), 3, :downward) == sure(1, :last)
  expect read(0x103, :box(0), 2, :upward) == sure(1, :first)
  expect read(0x1FF, :box(0), 2, :upward) == sure(0, :last)
}

test "a round address at the high end of a box is doubtful" {
  expect read(0x100, :box(0), 1, :upward) == Reading { border: 1, byte: :first, is_doubtful: true }
  expect read(0x100, :box(0), 1, :upward, [0])
    == Reading { border: 0, byte: :last, is_doubtful: true }
}

expect border_position(0xFF, :last) == border_position(0x100, :first)
