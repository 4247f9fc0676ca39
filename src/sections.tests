const code = Section { name: ".text", start: 0, end: 0x20 }
const variables = Section { name: ".data", start: 0x2000, end: 0x2010 }
const image = Section { name: ".data", start: 0x20, end: 0x30, runs_at: 0x2000 }
const zeros = Section { name: ".bss", start: 0x2010, end: 0x2018 }

test "a plain list" {
  text = """
    # name  start   size  load
    .text   0       0x20  0
    .empty  0x20    0

    .data   0x20_00 16    32  # copied at reset
    """
  expect read_build(text).sections == [code, variables, image]
}

test "objdump -h, narrow or wide" {
  text = """
    a.elf:     file format elf32-littlearm

    Sections:
    Idx Name          Size      VMA       LMA       File off  Algn
      0 .text         00000020  00000000  00000000  00001000  2**0
                      CONTENTS, ALLOC, LOAD, READONLY, CODE
      1 .data         00000010  00002000  00000020  00002000  2**5
                      CONTENTS, ALLOC, LOAD, DATA
      2 .tbss         00000004  00002010  00000030  00002010  2**2
                      ALLOC, THREAD_LOCAL
      3 .bss          00000008  00002010  00000030  00002010  2**5
                      ALLOC
      4 .comment      00000027  00000000  00000000  000023e5  2**0
                      CONTENTS, READONLY
    """
  wide = text.replace("\n                  ", "  ")
  expect read_build(each(text, wide)).sections == [code, variables, image, zeros]
  expect read_build(text.cut_last('\n').0) fails Unreadable { line: some(13), .. }
}

test "size -A" {
  text = """
    a.elf  :
    section      size   addr
    .text          32      0
    .bss            8   8208
    .debug_info   226      0
    .gnu_debugaltlink   73   0
    .gnu_debuglink   52   0
    .gdb_index     90      0
    Total         266
    """
  expect read_build(text) == Build { sections: [code, zeros], lacks_load_addresses: true }
}

test "a list that's empty, unclear or out of range is refused" {
  expect read_build("# nothing\n") fails Unreadable { line: none, .. }
  line = each("a 1", "a 08000000 4", "a 0x 4", "a -1 4", "a 0xFFFFFFFFFFFFFFFF 2", "a 1 2 3 4")
  expect read_build("ok 0 1\n{line}") fails Unreadable { line: some(2), .. }
}

test "a row that's cut short is refused, and not skipped" {
  text = each("section size addr\n.text 32 0\n.bss 8", "Idx Name Size VMA LMA\n\n0 .text 20 0 0")
  expect read_build(text) fails Unreadable { line: some(3), .. }
}

test "a list in any format is read just if some section takes memory" {
  (code_size, zeros_size) = (each(0, 8), each(0, 8))
  text = each(
    ".text 0 {code_size} 0x40\n.bss 0x20 {zeros_size}",
    "section size addr\n.text {code_size} 0\n.bss {zeros_size} 32\n.comment 39 0",
    """
      Idx Name Size VMA LMA
      0 .text {code_size} 0 0 0 2**0 ALLOC, LOAD
      1 .bss {zeros_size} 20 20 0 2**0 ALLOC
      2 .comment 27 0 0 0 2**0 CONTENTS
      """,
  )
  if code_size + zeros_size == 0 {
    expect read_build(text) fails Unreadable { line: none, message: "its sections are all empty" }
  } else {
    expect read_build(text) succeeds
  }
}
