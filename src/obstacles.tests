import ./comparison { compared, problems }

const one_border = `
  0x8000 +-------+
         | Stack |
         +-------+-----+------+
         | Data  |     | Heap |
         |       |     +------+ 0x4000
         |       |     | Log  |
         +-------+-----+------+
         | Low   |
  0x0000 +-------+
  `

test "a section can't cross the only known border of a view" {
  expect problems("a 0x3F00 0x100\nb 0x4000 1", one_border).is_empty()
  expect problems("a 0x3F00 0x101", one_border)
    == ["overrun: a at 0x3F00 to 0x4000 runs 1 B past the end of Log"]
}

test "a section can't cross the only known border of a tower that overlaps another" {
  drawing = "+-----+ 0x200\n| RAM |\n+-----+ 0x0\n\n+-----+\n| DMA |\n+-----+ 0x100"
  expect problems("a 0xFF 1\nb 0x100 1", drawing).is_empty()
  expect problems("a 0xFF 2", drawing) == ["overrun: a at 0x00FF to 0x0100 starts 1 B before DMA"]
}

const loose_gap = `
  0x8000 +-------------+
         | Data max 4K |
         +-------------+
         | reserved    |
         +-------------+
         | App max 4K  |
  0x0000 +-------------+
  `

test "a section can't have a byte that's in a gap wherever the borders are" {
  expect problems("a 0 0x1000\nb 0x7000 0x1000", loose_gap).is_empty()
  expect problems("a 0 0x1001\nb 0x6FFF 2", loose_gap) == [
    "misplaced: a at 0x0000 to 0x1000 has to reach a gap, which is drawn as reserved",
    "misplaced: b at 0x6FFF to 0x7000 has to reach a gap, which is drawn as reserved",
  ]
}

test "neighboring gaps count as one" {
  drawing = """
    0x8000 +-------------+
           | Data max 4K |
           +-------------+
           | unused      |
           +-------------+
           | reserved    |
           +-------------+
           | App max 4K  |
    0x0000 +-------------+
    """
  expect problems("a 0x4000 1", drawing)
    == ["misplaced: a at 0x4000 to 0x4000 has to reach a gap, which is drawn as unused"]
}

test "a section that overruns its box into a gap keeps just that line" {
  expect problems("app 0 0x1001", loose_gap)
    == ["overrun: app at 0x0000 to 0x1000 runs at least 1 B past the end of App"]
}

test "a gap with one known border has at least its least size" {
  drawing =
    "+-------------+ 0x2000\n| App         |\n+-------------+\n| gap, min 1K |\n+-------------+ 0x0"
  expect problems("a 0x400 1", drawing).is_empty()
  expect problems("a 0x3FF 1", drawing)
    == ["misplaced: a at 0x03FF to 0x03FF has to reach a gap, which is drawn as gap"]
}

test "a section has to leave room for a gap on one side of it" {
  drawing = """
    0x2000 +------------+
           | Data       |
           +------------+
           | gap min 1K |
           +------------+
           | App        |
    0x0000 +------------+
    """
  expect problems(each("a 0 0x1BFF", "a 0x401 0x1BFF"), drawing).is_empty()
  expect problems("a 0 0x2000", drawing)
    == ["misplaced: a at 0x0000 to 0x1FFF has to reach a gap, which is drawn as gap"]
  expect problems("a 0x400 0x1800", drawing.replace("min", "   ")).size == 1
  expect problems("a 0 0x2000", drawing.replace("min 1K", "      ")).is_empty()
}

const guarded = `
  0x4000 +------------+
         | .stack     |
         +------------+
         | gap min 4K |
         +------------+
         | .bss       |
  0x0000 +------------+
  `

test "a section that squeezes out a gap doesn't limit those after it, and marks no row" {
  list = "d 0x3000 0x100\nc 0x2000 0x100\nb 0x1800 0x1800\na 0 0x1000"
  expect problems(list, guarded) == [
    "overlap: c at 0x2000 to 0x20FF shares 256 B with b",
    "misplaced: b at 0x1800 to 0x2FFF has to reach a gap, which is drawn as gap",
  ]
  expect compared(list, guarded).usages.map(usage => usage.is_overrun) == [false]
}

test "a gap has to miss the sections while the held ones lie in their boxes" {
  expect problems("a 0x800 1\nb 0x1800 1", guarded).is_empty()
  expect problems("a 0x800 1\n.stack 0x1800 1", guarded)
    == ["misplaced: a at 0x0800 to 0x0800 has to reach a gap, which is drawn as gap"]
}

test "the gap that's named is in the way, and isn't one that could be empty" {
  drawing = """
    0x4000 +------------+
           | Top        |
           +------------+
           | gap min 4K |
           +------------+
           | Middle     |
           +------------+
           | reserved   |
           +------------+
           | Low        |
    0x0000 +------------+
    """
  expect problems("a 0 0x2000\nb 0x2800 0x1000", drawing)
    == ["misplaced: b at 0x2800 to 0x37FF has to reach a gap, which is drawn as gap"]
}
