const code = Section { name: ".text", start: 0, end: 0x20 }
const variables = Section { name: ".data", start: 0x2000, end: 0x2010 }
const image = Section { name: ".data", start: 0x20, end: 0x30, runs_at: 0x2000 }
const zeros = Section { name: ".bss", start: 0x2010, end: 0x2018 }

test "a plain list" {
  text = """
    # name  start   size  load
    .text   0       0x20  0
    .empty  0x20    0

    .data   0x20_00 16    32  # copied at reset
    """
  expect read_build(text).sections == [code, variables, image]
}

test "objdump -h, narrow or wide" {
  text = """
    a.elf:     file format elf32-littlearm

    Sections:
    Idx Name          Size      VMA       LMA       File off  Algn
      0 .text         00000020  00000000  00000000  00001000  2**0
                      CONTENTS, ALLOC, LOAD, READONLY, CODE
      1 .data         00000010  00002000  00000020  00002000  2**5
                      CONTENTS, ALLOC, LOAD, DATA
      2 .tbss         00000004  00002010  00000030  00002010  2**2
                      ALLOC, THREAD_LOCAL
      3 .bss          00000008  00002010  00000030  00002010  2**5
                      ALLOC
      4 .comment      00000027  00000000  00000000  000023e5  2**0
                      CONTENTS, READONLY
    """
  wide = text.replace("\n                  ", "  ")
  expect read_build(each(text, wide)).sections == [code, variables, image, zeros]
  expect read_build(text.cut_last('\n').0) fails Unreadable { line: some(13), .. }
}

test "size -A" {
  text = """
    a.elf  :
    section      size   addr
    .text          32      0
    .bss            8   8208
    .debug_info   226      0
    .gnu_debugaltlink   73   0
    .gnu_debuglink   52   0
    .gdb_index     90      0
    Total         266
    """
  expect read_build(text) == Build { sections: [code, zeros], lacks_load_addresses: true }
}

test "a list that's empty, unclear or out of range is refused" {
  expect read_build("# nothing\n") fails Unreadable { line: none, .. }
  line = each("a 1", "a 08000000 4", "a 0x 4", "a -1 4", "a 0xFFFFFFFFFFFFFFFF 2", "a 1 2 3 4")
  expect read_build("ok 0 1\n{line}") fails Unreadable { line: some(2), .. }
}

test "a row that's cut short is refused, and not skipped" {
  text = each("section size addr\n.text 32 0\n.bss 8", "Idx Name Size VMA LMA\n\n0 .text 20 0 0")
  expect read_build(text) fails Unreadable { line: some(3), .. }
}

test "a list in any format is read just if some section takes memory" {
  (code_size, zeros_size) = (each(0, 8), each(0, 8))
  text = each(
    ".text 0 {code_size} 0x40\n.bss 0x20 {zeros_size}",
    "section size addr\n.text {code_size} 0\n.bss {zeros_size} 32\n.comment 39 0",
    """
      Idx Name Size VMA LMA
      0 .text {code_size} 0 0 0 2**0 ALLOC, LOAD
      1 .bss {zeros_size} 20 20 0 2**0 ALLOC
      2 .comment 27 0 0 0 2**0 CONTENTS
      """,
  )
  if code_size + zeros_size == 0 {
    expect read_build(text) fails Unreadable { line: none, message: "its sections are all empty" }
  } else {
    expect read_build(text) succeeds
  }
}

// The rest adds a row to what a tool prints for several files.
table Tool {
  objdump
  wide_objdump
  objdump_with_headers
  size
  size_of_archive
}

// What objdump -x prints before its table.
const other_headers = """
  architecture: armv7e-m, flags 0x00000112:
  EXEC_P, D_PAGED
  start address 0x00000001

  Program Header:
      LOAD off    0x00010000 vaddr 0x00000000 paddr 0x00000000 align 2**16
           filesz 0x00000020 memsz 0x00000020 flags r-x
  EH_FRAME off    0x00010010 vaddr 0x00000010 paddr 0x00000010 align 2**2

  Dynamic Section:
    INIT                 0x00000000

  Version References:
    required from libc.so.6:
      0x09691a75 0x00 03 GLIBC_2.2.5
  private flags = 0x5000400: [Version5 EABI]
  """

// Each line comes with whether a row that's put before it is in a table of size -A.
fn output_for(tool: Tool, file: Str) -> List<(Text, Bool)> {
  if tool is :size | :size_of_archive {
    return [
      (if tool == :size { "{file}  :" } else { "{file}   (ex lib.a):" }, false),
      ("section size addr", false),
      (".text     32    0", true),
      ("Total     32", true),
      ("", false),
      ("", false),
    ]
  }

  text = """
    In archive lib.a:

    {file}:     file format elf32-littlearm
    {if tool == :objdump_with_headers { other_headers } else { "" }}
    Sections:
    Idx Name  Size      VMA       LMA       File off  Algn
      0 .text 00000020  00000000  00000000  00001000  2**0
              CONTENTS, ALLOC, LOAD, READONLY, CODE
    """
  (if tool == :wide_objdump { text.replace("2**0\n", "2**0") } else { text }).lines()
    .map(line => (Text(line), false))
}

fn output_of(tool: Tool) -> List<(Text, Bool)> {
  ["a.elf", "./fw 2 0x10"].flat_map(file => output_for(tool, file))
}

test "a tool's own output is read whole, with any comments that are added to objdump's" {
  tool = each(Tool.all)
  comment = if tool is :size | :size_of_archive { "" } else { "# .old 0x100 0x20" }
  lines = output_of(tool).map(line => line.0) + [comment]
  expect read_build(lines.join("\n")).sections == [code, code]
}

fn refusal_of(list: Str) -> Unreadable? {
  _ = read_build(list) catch e { return e }
  none
}

test "a row that's added to a tool's output is never dropped, however it's written" {
  output = output_of(each(Tool.all))
  row = each(
    ".log 0x100 0x20",
    "  Log\t256 32 0x4_000",
    "Total 0x100 0x20",
    "7 256 32 # it has a number for a name",
    "log: 0x100 0x20 # see below:",
    ".log 0100 8K",
    ".log 256",
    ".log 0x100 8 KiB",
    "my log 0x100 0x20",
    "  .log 0x100 0x20 // note: it's erased at reset",
  )
  for at in 0..=output.size {
    var lines = output.map(line => line.0)
    lines.insert(at, row)
    list = lines.join("\n")
    if output.get(at)?.1 == true {
      // There it's a row of the table, in the table's own order.
      count = read_build(list).sections.size catch _ { continue }
      expect count == 3
    } else {
      expect refusal_of(list)
        == Unreadable { line: at + 1, message: "a plain row can't be mixed with a tool's output" }
    }
  }
}

test "a table of size -A ends at its total, or at a blank line if it has none" {
  table = "section size addr\n.text 32 0\n\n.bss 8 8208"
  expect read_build("{table}\nTotal 40").sections == [code, zeros]
  rest = each("", "\nb.elf  :\n{table}\nTotal 40")
  expect refusal_of(table + rest)?.line == 4
}
