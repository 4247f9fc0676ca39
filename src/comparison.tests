import ./helpers { comparison_of, map_of }

const board = `
  +-----------+
  | Devices   |
  +-----------+ 0x3000
  | Stack     |
  +-----------+
  | ... 1K    |
  +-----------+
  | .bss 256B |
  +-----------+
  | Heap      |
  +-----------+ 0x2000
  | reserved  |
  +-----------+ 0x1000
  | .text     |
  +-----------+ 0x0400
  | Boot      |
  +-----------+ 0x0100
  `

pub fn compared(list: Str, drawing: Str = board) -> Comparison {
  comparison_of(map_of(drawing), list)
}

pub fn problems(list: Str, drawing: Str = board) -> List<Text> {
  compared(list, drawing).problems.map(problem => "{problem.kind.name}: {problem.message}")
}

test "sections may fill a region to its last byte" {
  comparison = compared("boot 0x100 0x300\n.text 0x400 0x100\n.data 0x2000 0x10 0x500")
  expect comparison.problems.is_empty()
  expect comparison.usages.map(usage => (usage.area.name(), usage.used, usage.left)) == [
    ("Boot", 0x300, 0),
    (".text", 0x110, 0xAF0),
    ("reserved", 0, 0),
    ("Heap + .bss + (gap) + Stack", 0x10, 0xBF0),
  ]
}

test "each way of not fitting" {
  expect problems("a 0x100 0x301")
    == ["overrun: a at 0x0100 to 0x0400 runs 1 B past the end of Boot"]
  expect problems("a 0x2000 8 0xFFC")
    == ["overrun: a (load image) at 0x0FFC to 0x1003 runs 4 B past the end of .text"]
  expect problems("a 0xF0 0x20") == ["overrun: a at 0x00F0 to 0x010F starts 16 B before Boot"]
  expect problems("a 0x1000 1")
    == ["misplaced: a at 0x1000 to 0x1000 starts in a gap, which is drawn as reserved"]
  expect problems("a 0 1") == ["misplaced: a at 0x0000 to 0x0000 is outside the map"]
  expect problems("a 0x3000 1")
    == ["unchecked: a at 0x3000 to 0x3000 isn't between two borders that the diagram fixes"]
  expect problems("a 0x2000 0xC01")
    == ["overrun: the sections in Heap + .bss + (gap) + Stack need 1 B more than its gaps leave"]
}

test "shared bytes are reported, and counted once" {
  list = "b 0x110 0x20\na 0x100 0x18"
  expect problems(list) == ["overlap: b at 0x0110 to 0x012F shares 8 B with a"]
  expect compared(list).usages[0].used == 0x30
}

test "only what's past a tower's unknown end is unchecked" {
  drawing = "+---+ 0x300\n| C |\n+---+ 0x200\n| B |\n+---+"
  expect problems("a 0x1FF 1\nb 0x300 1", drawing) == [
    "unchecked: a at 0x01FF to 0x01FF isn't between two borders that the diagram fixes",
    "misplaced: b at 0x0300 to 0x0300 is outside the map",
    "misplaced: b at 0x0300 to 0x0300 isn't in the box named B",
  ]
}

test "a section that's too large for a box with known borders is reported once" {
  expect problems("boot 0x100 0x301")
    == ["overrun: boot at 0x0100 to 0x0400 runs 1 B past the end of Boot"]
}
