// Runs the whole command on lists of sections in each format, and on those that it has to refuse.
import server/scenarios { CommandResult, run_command }
import ../main { board, with_tool }

test "a bad list of sections is refused" with scenarios {
  with_tool(board, () => {
    expect run_command("map -", input: "")
      == CommandResult { exit_code: 2, stderr: "memmap: standard input: it lists no sections\n" }
    expect run_command("- -", input: "").exit_code == 2
  })
}

test "a list whose sections are all empty is refused" with scenarios {
  list = ".text 0x20000000 0\n.bss 0x20000000 0"
  with_tool(board, () => {
    expect run_command("map -", input: list) == CommandResult {
      exit_code: 2,
      stderr: "memmap: standard input: its sections are all empty\n",
    }
  })
}

test "a plain row beside a tool's output is refused" with scenarios {
  drawing = "0x0801_0000 +-------+\n            | Flash |\n0x0800_0000 +-------+\n"
  after_objdump = """

    fw.elf:     file format elf32-littlearm

    Sections:
    Idx Name          Size      VMA       LMA       File off  Algn
      0 .text         00000400  08000000  08000000  00010000  2**2
                      CONTENTS, ALLOC, LOAD, READONLY, CODE
    .settings 0x0800F000 0x2000
    """
  before_size = """
    .settings 0x0800F000 0x2000
    fw.elf  :
    section   size        addr
    .text     1024   134217728
    Total     1024
    """
  (list, line) = each((after_objdump, 8), (before_size, 1))
  stderr = "memmap: standard input:{line}: a plain row can't be mixed with a tool's output\n"
  with_tool(drawing, () => {
    expect run_command("map -", input: list) == CommandResult { exit_code: 2, stderr }
  })
}

test "a section's name can't send codes to the terminal" with scenarios {
  with_tool(board, () => {
    run = run_command("map -", input: "\u{1b}[2J 0 1")
    expect run.exit_code == 1 and not run.stdout.contains("\u{1b}")
  })
}

test "size -A is read with a note, and its sections may overlap" with scenarios {
  drawing = `
    ┌─────────┐
    │ ROM 16K │
    ├─────────┤ $8000
    │ RAM 8K  │
    └─────────┘
    `
  list = `
    fw.elf  :
    section    size    addr
    .text      1024   16384
    .data       256   32768
    .bss        256   32896
    .comment     39       0
    Total      1575
    `
  expected = """
    The tower at line 1 runs downward, by --direction.
      region   first     last     size    used     left
      ROM     0x4000*  0x7FFF*  16 KiB   1 KiB   15 KiB
      RAM     0x8000   0x9FFF*   8 KiB   384 B  7,808 B

    * deduced

    note: size -A has no load addresses, so load images aren't counted. objdump -h has them

    overlap: .bss at 0x8080 to 0x817F shares 128 B with .data

    The diagram adds up.
    The build has 1 problem.

    """
  with_tool(drawing, () => {
    expect run_command("map - --direction downward", input: list)
      == CommandResult { exit_code: 1, stdout: expected }
  })
}
