import ./comparison { compared, problems }

test "a section with an overrun keeps just that line, and limits no other section" {
  expect problems(".bss 0x2000 257\nheap 0x2101 1")
    == ["overrun: .bss at 0x2000 to 0x2100 is 1 B larger than .bss"]
  expect problems("heap 0x2FFF 2")
    == ["overrun: heap at 0x2FFF to 0x3000 runs 1 B past the end of Heap + .bss + (gap) + Stack"]
}

test "a section that overlaps another is still held to its box" {
  expect problems("heap 0x2000 0x20\n.bss 0x2010 4") == [
    "overlap: .bss at 0x2010 to 0x2013 shares 4 B with heap",
    "misplaced: .bss at 0x2010 to 0x2013 isn't in the box named .bss",
  ]
}

test "a section has to leave room for a gap of known size" {
  expect problems("heap 0x2000 0xAFF").is_empty()
  expect problems("heap 0x2000 0xB00")
    == ["overrun: heap at 0x2000 to 0x2AFF runs at least 1 B past the end of Heap"]
}

test "a number that's set aside limits no section" {
  drawing = "+----------+ 0x1000\n| Stack    |\n+----------+\n| Heap 8K  |\n+----------+\n| .bss     |\n+----------+ 0x0"
  expect problems(".bss 0 0xFFE", drawing).is_empty()
}

const viewed = `
  0x8000 +---------+-----+---------+
         | Stack   |     | Guard   |
         +---------+     +---------+
         | .bss    |     | Heap 8K |
         | .data   |     +---------+
         +---------+     | .bss    |
         | Vectors |     +---------+
         | min 1K  |     | Low     |
  0x0000 +---------+-----+---------+
  `

test "a section that's named in a tower and in its view is held to both, and reported once" {
  expect problems(".bss 0x400 0x5BFF", viewed).is_empty()
  expect problems(".bss 0x3FF 1", viewed)
    == ["misplaced: .bss at 0x03FF to 0x03FF isn't in the box named .bss .data"]
  expect problems(".bss 0x400 0x7C00", viewed)
    == ["overrun: .bss at 0x0400 to 0x7FFF runs at least 8,193 B past the end of .bss"]
}

test "the numbers in a view limit its parent's borders" {
  drawing = """
    0x8000 +-------+-----+---------+
           | Free  |     | Stack   |
           |       |     +---------+
           |       |     | Heap 8K |
           +-------+-----+---------+
           | .bss  |
    0x0000 +-------+
    """
  expect problems(".bss 0 0x6000", drawing)
    == ["overrun: .bss at 0x0000 to 0x5FFF runs at least 1 B past the end of .bss"]
}

const open_view = `
  0x8000 +-------+
         | Stack |
         +-------+-----+---------+
         | Data  |     | Heap 8K |
         |       |     +---------+
         |       |     | .bss    |
         +-------+-----+---------+
         | Low   |
  0x0000 +-------+
  `

test "a section is held to its box in a view whose ends are unknown" {
  expect problems(".bss 0x10 0x5FEF", open_view).is_empty()
  expect problems(".bss 0x10 0x7C00", open_view)
    == ["overrun: .bss at 0x0010 to 0x7C0F runs at least 7,185 B past the end of .bss"]
  expect compared(".bss 0x10 0x7C00", open_view).usages.map(usage => usage.is_overrun) == [true]
  expect problems(".bss 0 4", open_view)
    == ["misplaced: .bss at 0x0000 to 0x0003 isn't in the box named .bss"]
}

test "a section isn't held to such a box if it could be in another that names it" {
  expect problems(".bss 0x10 4", open_view.replace("Low ", ".bss")).is_empty()
}
