import ./grid { Unreadable }
import ./towers { find_towers }

fn attached(text: Str) -> Attached {
  grid = Grid(text)
  drawing = find_towers(grid)
  attach_numbers(find_margins(grid, drawing), grid, drawing)
}

// The tower, the place and the value of each address.
fn addresses(text: Str) -> List<(Int, Level, i128)> {
  attached(text).labels.filter_map(label => {
    :address(address) = label.meaning else return none
    (Int(label.tower), address.level, i128(address.value))
  })
}

test "a number goes to the nearer tower, unless an arrow says otherwise" {
  text = """
    top of RAM = 0x30 +---+ 0x31       0x32 +---+
                      | A | <------- 0x21   | C |
                      +---+       0x20      +---+ 0x22 (an alias of 0x99)
                 0x10 | B |
                    0 +---+
    """
  expect addresses(text) == [
    (0, :border(0), 0x30),
    (0, :border(0), 0x31),
    (1, :border(0), 0x32),
    (0, :box(0), 0x21),
    (1, :border(1), 0x20),
    (1, :border(1), 0x22),
    (0, :box(1), 0x10),
    (0, :border(2), 0),
  ]
  expect attached(text).notes.map(note => note.row) == [2]
}

test "halfway between two towers" {
  text = """
    +---+ 0x30 +---+
    | A | 0x21 | B |
    |   | 0x20 +---+
    +---+
    """
  expect addresses(text) == [(0, :border(0), 0x30), (1, :border(0), 0x30), (1, :border(1), 0x20)]
}

test "numbers in comments and sums are left out, with a note for each" {
  text = """
    +---+ BASE + 0x100
    | A | vectors at 0x4
    |   | 0x8
    |   | \} 64K
    |   |                 0x50
    +---+ 0x200 - 1            +---+
                               | B |
                               +---+
    """
  expect attached(text).labels.is_empty()
  expect attached(text).notes.map(note => note.row) == [0, 1, 2, 3, 4, 5]
}

test "bare digits are hex only where the drawing shows it" {
  expect addresses("+---+ 8000\n| A |\n+---+ 0000").map(address => address.2) == [0x8000, 0]
  expect addresses("+---+ 2048\n| A |\n+---+ 1024").is_empty()
  expect attached("+---+ 2048\n| A |\n+---+ 1024").notes.size == 2
  expect addresses("+---+\n| A |\n+---+ ADC1 0x40").map(address => address.2) == [0x40]
}

test "a size is an address on a border, and a size beside a box" {
  expect attached("+---+ 640K\n| A | 1K\n+---+ +0x7 (last)").labels.map(label => label.meaning) == [
    :address(Address { value: 655_360, level: :border(0), byte: none }),
    :size(Extent { box: 0, bytes: 1024, bound: :exactly }),
    :address(Address { value: 7, level: :border(1), byte: :last, is_offset: true }),
  ]
}

test "a rough size beside a box isn't taken for an exact one" {
  found =
    attached("+---+\n| A | {each("~4K", ">= 4K", "4x16K", "max 4K", "4K (max)", "4K × 8")}\n+---+")
  expect found.labels.is_empty() and found.notes.size == 1
}

test "a count of pieces belongs to the tower that the whole phrase is nearer" {
  found = attached("""
    +---+                    +---+
    | A | 2 pages of 2K      | B |
    +---+                    +---+
    """)
  expect found.labels.map(label => (label.tower, label.meaning))
    == [(0, :size(Extent { box: 0, bytes: 4096, bound: :exactly }))]
}

test "a count of pieces isn't a size on a border, or in a comment" {
  found = attached(
    each("+---+ 2 pages of 2K\n| A |\n+---+", "+---+\n| A | erased in 2 pages of 2K\n+---+")
  )
  expect found.labels.is_empty() and found.notes.size == 1
}

test "a count is told apart from an address with no prefix" {
  counted = attached("+---+ C000\n| A | 1024 blocks of 16B\n+---+")
  expect counted.labels[1].meaning == :size(Extent { box: 0, bytes: 16_384, bound: :exactly })
  expect counted.labels.size == 2 and counted.notes.is_empty()

  text =
    each("+---+ C000\n| A | 8000   pages of 2K\n+---+", "+---+ C000\n| A |\n+---+ 8000 pages of 2K")
  expect addresses(text).map(address => address.2) == [0xC000, 0x8000]
  expect attached(text).labels.size == 2
}

expect attached("+---+\n| A | 99999999 banks of 9 TB\n+---+") fails Unreadable { .. }

test "a number just below a tower doesn't belong to one that's farther away" {
  text = """
    +---+            +---+
    | A |            | B |
    +---+            |   |
          0x50       +---+
    """
  expect attached(text).labels.is_empty() and attached(text).notes.size == 1
}

test "a peripheral's name that could be the rest of an address gets a note" {
  name = "{each("ADC", "DAC")}{each("0", "1", "A")}"
  expect addresses("+---+ 0x4000 {name}\n| A |\n+---+") == [(0, :border(0), 0x4000)]
  expect attached("+---+ 0x4000 {name}\n| A |\n+---+").notes.map(note => note.message)
    == ["{name} is read as a name. If it's the rest of the address, join them with _"]
  expect attached("+---+ {each("0x4000_0000", "0x4000 ")} {name}\n| A |\n+---+").notes.is_empty()
}
