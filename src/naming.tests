import ./comparison { problems }

test "a section has to be in the box that names it" {
  expect problems(".text 0x100 4")
    == ["misplaced: .text at 0x0100 to 0x0103 isn't in the box named .text"]
  expect problems(".text 0x2000 4 0x400").is_empty()
  expect problems(".bss 0x2000 257")
    == ["overrun: .bss at 0x2000 to 0x2100 is 1 B larger than .bss"]
}

test "a box may name a section that begins with a dot and an underscore" {
  drawing = """
    0x200 +-------------------+
          | ._user_heap_stack |
    0x100 +-------------------+
          | Data              |
    0x000 +-------------------+
    """
  expect problems("._user_heap_stack 0 4", drawing)
    == ["misplaced: ._user_heap_stack at 0x0000 to 0x0003 isn't in the box named ._user_heap_stack"]
}

test "of several sections with one name, only one has to be in a box that names it" {
  expect problems(".text 0x400 4\n.text 0x100 4").is_empty()
}

test "a section has to be in the right part of a view, though the parent names it too" {
  drawing = """
    0x200 +---------+-----+---------+
          | .text   |     | .rodata |
          | .rodata |     +---------+ 0x100
          |         |     | .text   |
    0x000 +---------+-----+---------+
    """
  expect problems(".text 0xFC 4", drawing).is_empty()
  expect problems(".text 0x100 4", drawing)
    == ["misplaced: .text at 0x0100 to 0x0103 isn't in the box named .text"]
}

const open_top = `
  +--------------+
  | .bss         |
  +--------------+
  | .data max 1K |
  +--------------+ 0x2000
  | Flash        |
  +--------------+ 0x0000

  +-----+ 0x8000
  | RAM |
  +-----+ 0x2000
  `

test "a section has to be able to start in its box, if that's past the known borders" {
  expect problems(".data 0x23FF 0x10 0x100\n.bss 0x2001 1", open_top).is_empty()
  expect problems(".data 0x2400 1 0x100\n.bss 0x2000 1", open_top) == [
    "misplaced: .data at 0x2400 to 0x2400 isn't in the box named .data",
    "misplaced: .bss at 0x2000 to 0x2000 isn't in the box named .bss",
  ]
}

test "it's enough that a load image, or another line of that name, can start there" {
  expect problems(each(".data 0x100 4 0x2000", ".data 0x100 4\n.data 0x2000 4"), open_top)
    .is_empty()
}

test "no section starts in an empty box, wherever that is" {
  drawing = open_top.replace(".bss   ", ".bss 0B")
  expect problems(".bss 0x2100 1", drawing)
    == ["misplaced: .bss at 0x2100 to 0x2100 isn't in the box named .bss"]
}

test "a box between known borders outranks one that's past them" {
  drawing = open_top.replace("Flash", ".bss ")
  expect problems(".bss 0x100 4", drawing).is_empty()
  expect problems(".bss 0x3000 4", drawing).size == 1
}

test "a tower with no known border names nothing" {
  legend = "+------+\n| .bss |\n+------+\n| A 4K |\n+------+"
  expect problems(".bss 0 4", "+-----+ 0x8000\n| RAM |\n+-----+ 0x0\n\n{legend}").is_empty()
}

test "a view of a tower with no known border names nothing" {
  legend =
    "+---+---+------+\n| X |   | .bss |\n|   |   +------+\n|   |   | A 4K |\n+---+---+------+"
  expect problems(".bss 0 4", "+-----+ 0x8000\n| RAM |\n+-----+ 0x0\n\n{legend}").is_empty()
}

test "past the known borders too, a box leaves a section to a view of it" {
  drawing = `
    +------------+-----+----------+
    | .data .bss |     | .bss     |
    |            |     +----------+
    |            |     | .data 1K |
    +------------+-----+----------+ 0x2000
    | Flash      |
    +------------+ 0x0

    +-----+ 0x8000
    | RAM |
    +-----+ 0x2000
    `
  expect problems(".bss 0x2400 4", drawing).is_empty()
  expect problems(".bss 0x23FF 1", drawing)
    == ["misplaced: .bss at 0x23FF to 0x23FF isn't in the box named .bss"]
  expect problems(".bss 0x100 1", drawing)
    == ["misplaced: .bss at 0x0100 to 0x0100 isn't in the box named .data .bss"]
}
