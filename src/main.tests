// These tests run the real main on a simulated machine.
import server/scenarios { CommandResult, run_command, start_command }

const board_file: [u8] = embed "../examples/board.txt"
const sections_file: [u8] = embed "../examples/sections.txt"
const board: Text = board_file.utf8_lossy()
const board_sections: Text = sections_file.utf8_lossy()

// Runs a scene on a machine that has the tool, and a drawing in a file called map.
fn with_tool(map: Str = "", scene: fn()) {
  scenarios.run(main, autostart: false, files: [("map", map)], scene)
}

test "prints the map with its deduced numbers" with scenarios {
  expected = """
    The tower at line 1 runs upward, by its addresses.
      region          first          last          size
      SRAM      0x2000_0000*  0x2001_FFFF       128 KiB
      reserved  0x0808_0000*  0x1FFF_FFFF*  392,704 KiB*
      Flash     0x0800_0000   0x0807_FFFF*      512 KiB

    The view of Flash at line 2 runs upward, like the tower that it's linked to.
      region             first          last      size
      Settings     0x0807_E000*  0x0807_FFFF*    8 KiB
      (gap)        0x0807_0000   0x0807_DFFF*   56 KiB*
      Application  0x0800_8000*  0x0806_FFFF*  416 KiB*
      Bootloader   0x0800_0000*  0x0800_7FFF*   32 KiB

    * deduced

    The diagram adds up.

    """
  with_tool(board, () => {
    expect run_command("map") == CommandResult { stdout: expected }
    expect run_command("map --explain").stdout
      .starts_with("line 1: 0x2001_FFFF is the last byte of SRAM\n")
  })
}

test "a contradiction lists the numbers behind it" with scenarios {
  input = "+----+ 0x0400 (last)\n| 1K |\n+----+ 0x0000"
  expected = """
    contradiction: line 2: (unnamed) is 1 KiB, which is 1 B too small, given that
        line 1: 0x0400 is the last byte of (unnamed)
        line 3: 0x0000 is the first byte of (unnamed)
      A last byte may be mixed up with a first.
    """
  with_tool(() => {
    run = run_command("-", input: input)
    expect run.exit_code == 1 and run.stdout.contains(expected)
  })
}

test "--direction settles a tower that could run either way" with scenarios {
  input = "+------+\n| A 1K |\n+------+ 0x8000\n| B    |\n+------+"
  with_tool(() => {
    expect run_command("-", input: input) == CommandResult {
      exit_code: 2,
      stderr: "memmap: standard input:1: this tower could run either way: write a second address, or pass --direction\n",
    }

    run = run_command("- --direction downward", input: input)
    expect run.exit_code == 0 and run.stdout.contains("0x7C00*  0x7FFF*")
    expect run.stdout.ends_with("doesn't fix the numbers marked ?.\n")
  })
}

test "a missing file, and help" with scenarios {
  with_tool(() => {
    expect run_command("x")
      == CommandResult { exit_code: 2, stderr: "memmap: x: no such file or folder\n" }
    expect run_command("--help").stdout.contains("usage")
  })
}

test "a reader that goes away ends the tool with 141" with scenarios {
  with_tool(board, () => {
    process = start_command("map")
    process.close_output()
    expect process.wait_for_exit(1m) == 141
  })
}

test "a build's overrun is reported, with the room left in each region" with scenarios {
  expected = """
      region             first          last      size      used   left
      Settings     0x0807_E000*  0x0807_FFFF*    8 KiB       0 B  8 KiB
      (gap)        0x0807_0000   0x0807_DFFF*   56 KiB*    1 KiB
      Application  0x0800_8000*  0x0806_FFFF*  416 KiB*  416 KiB    0 B  overrun
      Bootloader   0x0800_0000*  0x0800_7FFF*   32 KiB    24 KiB  8 KiB

    * deduced

    overrun: .data (load image) at 0x0806_FC00 to 0x0807_03FF runs 1 KiB past the end of Application

    The diagram adds up.
    The build has 1 problem.

    """
  with_tool(board, () => {
    run = run_command("map -", input: board_sections)
    expect run.exit_code == 1 and run.stdout.ends_with(expected)

    smaller = run_command("map -", input: board_sections.replace("0x800 ", "0x400 "))
    expect smaller.exit_code == 0 and smaller.stdout.ends_with("The build fits.\n")
  })
}

test "a bad list of sections is refused" with scenarios {
  with_tool(board, () => {
    expect run_command("map -", input: "")
      == CommandResult { exit_code: 2, stderr: "memmap: standard input: it lists no sections\n" }
    expect run_command("- -", input: "").exit_code == 2
  })
}

test "a section's name can't send codes to the terminal" with scenarios {
  with_tool(board, () => {
    run = run_command("map -", input: "\u{1b}[2J 0 1")
    expect run.exit_code == 1 and not run.stdout.contains("\u{1b}")
  })
}

const fixed_heap = `
  0x2000_8000 +---------+
              | Stack   |
              +---------+
              | Heap 8K |
              +---------+
              | .bss    |
  0x2000_0000 +---------+
  `

test "a .bss that leaves no room for the heap fails" with scenarios {
  expected = """
    The tower at line 1 runs upward, by its addresses.
      region                     first          last     size     used   left
      Stack                          ?   0x2000_7FFF*       ?
      Heap                           ?             ?    8 KiB
      .bss                 0x2000_0000             ?        ?
      .bss + Heap + Stack  0x2000_0000   0x2000_7FFF*  32 KiB*  31 KiB  1 KiB  overrun

    * deduced

    note: the borders within .bss + Heap + Stack aren't known, so it's checked as a whole

    overrun: .bss at 0x2000_0000 to 0x2000_7BFF runs at least 7,169 B past the end of .bss

    The diagram adds up, but doesn't fix the numbers marked ?.
    The build has 1 problem.

    """
  with_tool(fixed_heap, () => {
    expect run_command("map -", input: ".bss 0x20000000 0x7C00")
      == CommandResult { exit_code: 1, stdout: expected }
  })
}

test "a section that no box names may span boxes that are checked as one" with scenarios {
  expected = """
    The tower at line 1 runs upward, by its addresses.
      region                     first          last     size     used  left
      Stack                          ?   0x2000_7FFF*       ?
      Heap                           ?             ?    8 KiB
      .bss                 0x2000_0000             ?        ?
      .bss + Heap + Stack  0x2000_0000   0x2000_7FFF*  32 KiB*  32 KiB   0 B

    * deduced

    note: the borders within .bss + Heap + Stack aren't known, so it's checked as a whole

    The diagram adds up, but doesn't fix the numbers marked ?.
    The build fits.

    """
  list = ".bss 0x20000000 0x4000\n._user_heap_stack 0x20004000 0x4000"
  with_tool(fixed_heap, () => {
    expect run_command("map -", input: list) == CommandResult { stdout: expected }
  })
}

const least_heap = `
  0x2000_8000 +-------------+
              | Stack 4K    |
              +-------------+
              | Heap min 8K |
              +-------------+
              | .bss        |
              +-------------+
              | .data       |
  0x2000_0000 +-------------+
  `

test "a .bss may leave the heap just its least size" with scenarios {
  expected = """
    The tower at line 1 runs upward, by its addresses.
      region                     first          last     size     used   left
      Stack                0x2000_7000*  0x2000_7FFF*   4 KiB      0 B  4 KiB
      Heap                           ?   0x2000_6FFF*       ?
      .bss                           ?             ?        ?
      .data                0x2000_0000             ?        ?
      .data + .bss + Heap  0x2000_0000   0x2000_6FFF*  28 KiB*  20 KiB  8 KiB

    * deduced

    note: the borders within .data + .bss + Heap aren't known, so it's checked as a whole

    The diagram adds up, but doesn't fix the numbers marked ?.
    The build fits.

    """
  list = ".data 0x20000000 0x400\n.bss 0x20000400 0x4C00"
  with_tool(least_heap, () => {
    expect run_command("map -", input: list) == CommandResult { stdout: expected }
  })
}

test "a .bss that takes one byte of the heap fails" with scenarios {
  expected = """
    The tower at line 1 runs upward, by its addresses.
      region                     first          last     size       used     left
      Stack                0x2000_7000*  0x2000_7FFF*   4 KiB        0 B    4 KiB
      Heap                           ?   0x2000_6FFF*       ?
      .bss                           ?             ?        ?
      .data                0x2000_0000             ?        ?
      .data + .bss + Heap  0x2000_0000   0x2000_6FFF*  28 KiB*  20,481 B  8,191 B  overrun

    * deduced

    note: the borders within .data + .bss + Heap aren't known, so it's checked as a whole

    overrun: .bss at 0x2000_0400 to 0x2000_5000 runs at least 1 B past the end of .bss

    The diagram adds up, but doesn't fix the numbers marked ?.
    The build has 1 problem.

    """
  list = ".data 0x20000000 0x400\n.bss 0x20000400 0x4C01"
  with_tool(least_heap, () => {
    expect run_command("map -", input: list) == CommandResult { exit_code: 1, stdout: expected }
  })
}

const bss_over_data = `
  0x2000_8000 +-------+
              | .bss  |
              +-------+
              | .data |
  0x2000_0000 +-------+
  `

test "a section that leaves no room for the box below it is misplaced" with scenarios {
  expected = """
    The tower at line 1 runs upward, by its addresses.
      region              first          last     size    used    left
      .bss                    ?   0x2000_7FFF*       ?
      .data         0x2000_0000             ?        ?
      .data + .bss  0x2000_0000   0x2000_7FFF*  32 KiB*  2 KiB  30 KiB

    * deduced

    note: the borders within .data + .bss aren't known, so it's checked as a whole

    misplaced: .bss at 0x2000_0000 to 0x2000_03FF isn't in the box named .bss

    The diagram adds up, but doesn't fix the numbers marked ?.
    The build has 1 problem.

    """
  list = ".bss 0x20000000 0x400\n.data 0x20001000 0x400"
  with_tool(bss_over_data, () => {
    expect run_command("map -", input: list) == CommandResult { exit_code: 1, stdout: expected }
  })
}

test "of two sections in the wrong order, the higher is misplaced" with scenarios {
  expected = """
    The tower at line 1 runs upward, by its addresses.
      region              first          last     size    used    left
      .bss                    ?   0x2000_7FFF*       ?
      .data         0x2000_0000             ?        ?
      .data + .bss  0x2000_0000   0x2000_7FFF*  32 KiB*  2 KiB  30 KiB

    * deduced

    note: the borders within .data + .bss aren't known, so it's checked as a whole

    misplaced: .data at 0x2000_1000 to 0x2000_13FF isn't in the box named .data

    The diagram adds up, but doesn't fix the numbers marked ?.
    The build has 1 problem.

    """
  list = ".data 0x20001000 0x400\n.bss 0x20000100 0x400"
  with_tool(bss_over_data, () => {
    expect run_command("map -", input: list) == CommandResult { exit_code: 1, stdout: expected }
  })
}

test "a count of pages or sectors is multiplied by their size" with scenarios {
  drawing = """
    0x0801_0000 +--------------------------+
                | EEPROM (2 pages of 2 KB) |
                +--------------------------+
                | App                      |
                +--------------------------+
                | Boot 2 sectors x 8K      |
    0x0800_0000 +--------------------------+
    """
  expected = """
    The tower at line 1 runs upward, by its addresses.
      region        first          last     size
      EEPROM  0x0800_F000*  0x0800_FFFF*   4 KiB
      App     0x0800_4000*  0x0800_EFFF*  44 KiB*
      Boot    0x0800_0000   0x0800_3FFF*  16 KiB

    * deduced

    The diagram adds up.

    """
  with_tool(drawing, () => {
    expect run_command("map") == CommandResult { stdout: expected }
  })
}

test "a page's size, or a size in words, isn't the box's size" with scenarios {
  drawing = """
    0x0801_0000 +------------------+
                | Log, pages of 2K |
                +------------------+
                | App 32K          |
                +------------------+
                | Boot 4K words    |
    0x0800_0000 +------------------+
    """
  expected = """
    The tower at line 1 runs upward, by its addresses.
      region                 first          last     size
      Log pages of 2K            ?   0x0800_FFFF*       ?
      App                        ?             ?   32 KiB
      Boot 4K words    0x0800_0000             ?        ?

    * deduced

    The diagram adds up, but doesn't fix the numbers marked ?.

    """
  with_tool(drawing, () => {
    expect run_command("map") == CommandResult { stdout: expected }
  })
}

test "a contradiction is out by what all the kept numbers leave" with scenarios {
  drawing = """
    0x0808_0000 +-------------+
                | Settings 8K |
                +-------------+
                | App 512K    |
                +-------------+
                | Boot 32K    |
    0x0800_0000 +-------------+
    """
  expected = """
    The tower at line 1 runs upward, by its addresses.
      region          first          last      size
      Settings  0x0807_E000*  0x0807_FFFF*    8 KiB
      App       0x0800_8000*  0x0807_DFFF*  472 KiB*
      Boot      0x0800_0000   0x0800_7FFF*   32 KiB

    * deduced

    contradiction: line 4: App is 512 KiB, which is 40 KiB too large, given that
        line 1: 0x0808_0000 is the first byte after Settings
        line 2: Settings is 8 KiB
        line 6: Boot is 32 KiB
        line 7: 0x0800_0000 is the first byte of Boot

    The diagram has 1 contradiction. The tables leave out the number that each begins with.

    """
  with_tool(drawing, () => {
    expect run_command("map") == CommandResult { exit_code: 1, stdout: expected }
  })
}

const least_gap = `
  0x2000_8000 +--------------+
              | Stack        |
              +--------------+
              | gap min 4K   |
              +--------------+
              | Variables    |
  0x2000_0000 +--------------+
  `

test "a list whose sections are all empty is refused" with scenarios {
  list = ".text 0x20000000 0\n.bss 0x20000000 0"
  with_tool(least_gap, () => {
    expect run_command("map -", input: list) == CommandResult {
      exit_code: 2,
      stderr: "memmap: standard input: its sections are all empty\n",
    }
  })
}

test "a gap is still one if a view enlarges it with its neighbors" with scenarios {
  drawing = """
    0x0801_0000 +-------------+-----+---------+
                | reserved 4K |     | Data    |
                +-------------+     +---------+
                | App 44K     |     | Code 8K |
                +-------------+-----+---------+
                | Boot 16K    |
    0x0800_0000 +-------------+
    """
  expected = """
    The tower at line 1 runs upward, by its addresses.
      region          first          last     size    used    left
      reserved  0x0800_F000*  0x0800_FFFF*   4 KiB   256 B
      App       0x0800_4000*  0x0800_EFFF*  44 KiB     0 B  44 KiB
      Boot      0x0800_0000   0x0800_3FFF*  16 KiB     0 B  16 KiB

    The view of reserved + App at line 1 runs upward, like the tower that it's linked to.
      region        first          last     size    used      left
      Data    0x0800_6000*  0x0800_FFFF*  40 KiB*  256 B  40,704 B
      Code    0x0800_4000*  0x0800_5FFF*   8 KiB     0 B     8 KiB

    * deduced

    misplaced: .log at 0x0800_F000 to 0x0800_F0FF starts in a gap, which is drawn as reserved

    The diagram adds up.
    The build has 1 problem.

    """
  with_tool(drawing, () => {
    expect run_command("map -", input: ".log 0x0800F000 0x100")
      == CommandResult { exit_code: 1, stdout: expected }
  })
}

test "a .bss in Flash fails if its box is above the last known border" with scenarios {
  drawing = """
                +---------+
                | .bss    |
    0x2000_0000 +---------+
                :   ...   :
    0x0801_0000 +---------+
                | Flash   |
    0x0800_0000 +---------+
    """
  expected = """
    The tower at line 1 runs upward, by its addresses.
      region        first          last          size    used      left
      .bss    0x2000_0000             ?             ?
      (gap)   0x0801_0000   0x1FFF_FFFF*  393,152 KiB*
      Flash   0x0800_0000   0x0800_FFFF*       64 KiB*  256 B  65,280 B

    * deduced

    misplaced: .bss at 0x0800_0000 to 0x0800_00FF isn't in the box named .bss

    The diagram adds up, but doesn't fix the numbers marked ?.
    The build has 1 problem.

    """
  with_tool(drawing, () => {
    expect run_command("map -", input: ".bss 0x08000000 0x100")
      == CommandResult { exit_code: 1, stdout: expected }
  })
}

test "sections that squeeze out a gap fail" with scenarios {
  expected = """
    The tower at line 1 runs upward, by its addresses.
      region                         first          last     size     used   left
      Stack                              ?   0x2000_7FFF*       ?
      gap                                ?             ?        ?
      Variables                0x2000_0000             ?        ?
      Variables + gap + Stack  0x2000_0000   0x2000_7FFF*  32 KiB*  29 KiB  3 KiB

    * deduced

    note: the borders within Variables + gap + Stack aren't known, so it's checked as a whole

    misplaced: .stack at 0x2000_7000 to 0x2000_7FFF has to reach a gap, which is drawn as gap

    The diagram adds up, but doesn't fix the numbers marked ?.
    The build has 1 problem.

    """
  list = ".data 0x20000000 0x2000\n.bss 0x20002000 0x4400\n.stack 0x20007000 0x1000"
  with_tool(least_gap, () => {
    expect run_command("map -", input: list) == CommandResult { exit_code: 1, stdout: expected }
  })
}

test "sections may leave a gap just its least size" with scenarios {
  expected = """
    The tower at line 1 runs upward, by its addresses.
      region                         first          last     size     used   left
      Stack                              ?   0x2000_7FFF*       ?
      gap                                ?             ?        ?
      Variables                0x2000_0000             ?        ?
      Variables + gap + Stack  0x2000_0000   0x2000_7FFF*  32 KiB*  28 KiB  4 KiB

    * deduced

    note: the borders within Variables + gap + Stack aren't known, so it's checked as a whole

    The diagram adds up, but doesn't fix the numbers marked ?.
    The build fits.

    """
  list = ".data 0x20000000 0x2000\n.bss 0x20002000 0x4000\n.stack 0x20007000 0x1000"
  with_tool(least_gap, () => {
    expect run_command("map -", input: list) == CommandResult { stdout: expected }
  })
}

test "part of a number isn't taken for an exact size" with scenarios {
  drawing = """
    0x2001_0000 +-------------+
                | Stack min   |
                | 2K          |
                +-------------+
                | Heap 4-8K   |
                +-------------+
                | Log         | 8K+
                +-------------+
                | Trace .5K   |
                +-------------+
                | Slot 0 - 8K |
    0x2000_0000 +-------------+
    """
  expected = """
    The tower at line 1 runs upward, by its addresses.
      region           first          last    size
      Stack min            ?   0x2000_FFFF*      ?
      Heap                 ?             ?       ?
      Log                  ?             ?       ?
      Trace      0x2000_2000*            ?       ?
      Slot 0     0x2000_0000   0x2000_1FFF*  8 KiB

    * deduced

    note: line 3: 2K isn't used, since it may not be this box's exact size
    note: line 5: 4-8K isn't used, since it may not be this box's exact size
    note: line 7: 8K+ isn't used, since it may not be this box's exact size
    note: line 9: .5K isn't used, since it may not be this box's exact size

    The diagram adds up, but doesn't fix the numbers marked ?.

    """
  with_tool(drawing, () => {
    expect run_command("map") == CommandResult { stdout: expected }
  })
}

test "a size that spans several boxes isn't that of one" with scenarios {
  drawing = """
    0x2001_0000 +---------+  ^
                | Stack   |  |
                +---------+  |
                | Heap    |  | 64K
                +---------+  |
                | Vars 8K |  |
    0x2000_0000 +---------+  v
    """
  expected = """
    The tower at line 1 runs upward, by its addresses.
      region        first          last    size
      Stack             ?   0x2000_FFFF*      ?
      Heap    0x2000_2000*            ?       ?
      Vars    0x2000_0000   0x2000_1FFF*  8 KiB

    * deduced

    note: line 4: 64K isn't used, since it may not be this box's exact size

    The diagram adds up, but doesn't fix the numbers marked ?.

    """
  with_tool(drawing, () => {
    expect run_command("map") == CommandResult { stdout: expected }
  })
}

const ram_and_flash = `
  0x2000_8000 +--------------+
              | Stack min 2K |
              +--------------+
              | Heap 8K      |
              +--------------+
              | .bss         |
              +--------------+
              | .data        |
  0x2000_0000 +--------------+

  0x0801_0000 +--------------+
              | Settings 4K  |
              +--------------+
              | App          |
              +--------------+
              | Boot 16K     |
  0x0800_0000 +--------------+
  `

test "--room gives how far each section can grow" with scenarios {
  list = """
    fw.elf:     file format elf32-littlearm

    Sections:
    Idx Name          Size      VMA       LMA       File off  Algn
      0 .isr_vector   00000188  08004000  08004000  00004000  2**0
                      CONTENTS, ALLOC, LOAD, READONLY, DATA
      1 .text         0000a7f0  08004190  08004190  00004190  2**4
                      CONTENTS, ALLOC, LOAD, READONLY, CODE
      2 .data         00000080  20000000  0800e980  00010000  2**2
                      CONTENTS, ALLOC, LOAD, DATA
      3 .bss          00004e20  20000080  0800ea00  00010080  2**2
                      ALLOC
      4 .comment      00000043  00000000  00000000  00010080  2**0
                      CONTENTS, READONLY
    """
  expected = """
    The tower at line 1 runs upward, by its addresses.
      region                             first          last     size       used      left
      Stack                                  ?   0x2000_7FFF*       ?
      Heap                                   ?             ?    8 KiB
      .bss                                   ?             ?        ?
      .data                        0x2000_0000             ?        ?
      .data + .bss + Heap + Stack  0x2000_0000   0x2000_7FFF*  32 KiB*  20,128 B  12,640 B

    The tower at line 11 runs upward, by its addresses.
      region          first          last     size       used     left
      Settings  0x0800_F000*  0x0800_FFFF*   4 KiB        0 B    4 KiB
      App       0x0800_4000*  0x0800_EFFF*  44 KiB*  43,512 B  1,544 B
      Boot      0x0800_0000   0x0800_3FFF*  16 KiB        0 B   16 KiB

    * deduced

    Room to grow, one section at a time:
      section          size  can grow  with one byte more
      .isr_vector     392 B   1,536 B  .data (load image) at 0x0800_EF81 to 0x0800_F000 runs 1 B past the end of App
      .text        42,992 B   1,536 B  .data (load image) at 0x0800_EF81 to 0x0800_F000 runs 1 B past the end of App
      .data           128 B   1,536 B  .data (load image) at 0x0800_E980 to 0x0800_F000 runs 1 B past the end of App
      .bss         20,000 B   2,400 B  .bss at 0x2000_0080 to 0x2000_5800 runs at least 1 B past the end of .bss

    note: the borders within .data + .bss + Heap + Stack aren't known, so it's checked as a whole

    The diagram adds up, but doesn't fix the numbers marked ?.
    The build fits.

    """
  with_tool(ram_and_flash, () => {
    expect run_command("map - --room", input: list) == CommandResult { stdout: expected }
  })
}

test "--room has a row for each line, and pushes just what follows closely" with scenarios {
  drawing = `
    0x1000 +---------+
           | Low     |
    0x1400 +---------+
           | Middle  |
    0x1800 +---------+
           | High    |
    0x1C00 +---------+
    `
  list = """
    .crc 0x1A20 4
    .a 0x1000 256
    .b 0x113F 65
    .c 0x11C0 560
    .none 0x1400 0
    .d 0x1400 256
    .d 0x1520 4
    .e 0x1900 256
    """
  expected = """
    The tower at line 1 runs downward, by its addresses.
      region   first     last    size    used   left
      Low     0x1000   0x13FF*  1 KiB*  881 B  143 B
      Middle  0x1400   0x17FF*  1 KiB*  260 B  764 B
      High    0x1800   0x1BFF*  1 KiB*  260 B  764 B

    * deduced

    Room to grow, one section at a time:
      section   size  can grow  with one byte more
      .crc       4 B     476 B  .crc at 0x1A20 to 0x1C00 runs 1 B past the end of High
      .a       256 B      64 B  .c at 0x11C0 to 0x13EF shares 1 B with .b
      .b        65 B      64 B  .c at 0x11C0 to 0x13EF shares 1 B with .b
      .c       560 B      16 B  .c at 0x11C0 to 0x1400 runs 1 B past the end of Low
      .d       256 B     732 B  .d at 0x17FD to 0x1800 runs 1 B past the end of Middle
      .d         4 B     732 B  .d at 0x1520 to 0x1800 runs 1 B past the end of Middle
      .e       256 B     476 B  .crc at 0x1BFD to 0x1C00 runs 1 B past the end of High

    The diagram adds up.
    The build fits.

    """
  with_tool(drawing, () => {
    expect run_command("map - --room", input: list) == CommandResult { stdout: expected }
  })
}

test "--room leaves a gap its least size, and counts a load image's push" with scenarios {
  drawing = `
    0x2000_8000 +------------+-----+------------+
                |            |     | .stack     |
                |            |     +------------+
                | SRAM       |     | gap min 4K |
                |            |     +------------+
                |            |     | Variables  |
    0x2000_0000 +------------+-----+------------+
    `
  list = """
    .ramfunc 0x20000000 1024 0x20000400
    .bss 0x20000800 20480
    .stack 0x20007000 3840
    """
  expected = """
    The tower at line 1 runs upward, by its addresses.
      region        first          last     size       used     left
      SRAM    0x2000_0000   0x2000_7FFF*  32 KiB*  26,368 B  6,400 B

    The view of SRAM at line 1 runs upward, like the tower that it's linked to.
      region                          first          last     size       used     left
      .stack                              ?   0x2000_7FFF*       ?
      gap                                 ?             ?        ?
      Variables                 0x2000_0000*            ?        ?
      Variables + gap + .stack  0x2000_0000*  0x2000_7FFF*  32 KiB*  26,368 B  6,400 B

    * deduced

    Room to grow, one section at a time:
      section      size  can grow  with one byte more
      .ramfunc    1 KiB     1 KiB  .bss at 0x2000_1002 to 0x2000_6001 has to reach a gap, which is drawn as gap
      .bss       20 KiB     2 KiB  .bss at 0x2000_0800 to 0x2000_6000 has to reach a gap, which is drawn as gap
      .stack    3,840 B     256 B  .stack at 0x2000_7000 to 0x2000_8000 runs 1 B past the end of Variables + gap + .stack

    note: the borders within Variables + gap + .stack aren't known, so it's checked as a whole

    The diagram adds up, but doesn't fix the numbers marked ?.
    The build fits.

    """
  with_tool(drawing, () => {
    expect run_command("map - --room", input: list) == CommandResult { stdout: expected }
  })
}

test "--room, --spare and --by-box need a list of sections" with scenarios {
  (option, value) = each(("--room", ""), ("--spare", ".bss=1K"), ("--by-box", ""))
  stderr = "memmap: {option} needs a list of sections\n"
  with_tool(ram_and_flash, () => {
    expect run_command("map {option} {value}") == CommandResult { exit_code: 2, stderr }
  })
}

test "--room gives no figures beside a contradiction" with scenarios {
  drawing = "+----+ 0x0800\n| 1K |\n+----+ 0x0000"
  note = "note: the room to grow isn't worked out, since the diagram or the build has a problem"
  with_tool(drawing, () => {
    plain = run_command("map -", input: "a 0 1")
    expect plain.exit_code == 1
    expect run_command("map - --room", input: "a 0 1") == CommandResult {
      ..plain,
      stdout: plain.stdout.replace("* deduced\n", "* deduced\n\n{note}\n"),
    }
  })
}

const firmware = `
  .isr_vector 0x8004000 392
  .text 0x8004190 42992
  .data 0x20000000 128 0x800E980
  .bss 0x20000080 20000
  `

test "requests that are met leave the report as it is" with scenarios {
  expected = """
    The tower at line 1 runs upward, by its addresses.
      region                             first          last     size       used      left
      Stack                                  ?   0x2000_7FFF*       ?
      Heap                                   ?             ?    8 KiB
      .bss                                   ?             ?        ?
      .data                        0x2000_0000             ?        ?
      .data + .bss + Heap + Stack  0x2000_0000   0x2000_7FFF*  32 KiB*  20,128 B  12,640 B

    The tower at line 11 runs upward, by its addresses.
      region          first          last     size       used     left
      Settings  0x0800_F000*  0x0800_FFFF*   4 KiB        0 B    4 KiB
      App       0x0800_4000*  0x0800_EFFF*  44 KiB*  43,512 B  1,544 B
      Boot      0x0800_0000   0x0800_3FFF*  16 KiB        0 B   16 KiB

    * deduced

    note: the borders within .data + .bss + Heap + Stack aren't known, so it's checked as a whole

    The diagram adds up, but doesn't fix the numbers marked ?.
    The build fits.

    """
  options = "--spare .TEXT=1K --spare .bss=0x960"
  with_tool(ram_and_flash, () => {
    expect run_command("map - {options}", input: firmware) == CommandResult { stdout: expected }
  })
}

test "requests share their room, and one that's refused limits no other" with scenarios {
  expected = """
    The tower at line 1 runs upward, by its addresses.
      region                             first          last     size       used      left
      Stack                                  ?   0x2000_7FFF*       ?
      Heap                                   ?             ?    8 KiB
      .bss                                   ?             ?        ?
      .data                        0x2000_0000             ?        ?
      .data + .bss + Heap + Stack  0x2000_0000   0x2000_7FFF*  32 KiB*  20,128 B  12,640 B

    The tower at line 11 runs upward, by its addresses.
      region          first          last     size       used     left
      Settings  0x0800_F000*  0x0800_FFFF*   4 KiB        0 B    4 KiB
      App       0x0800_4000*  0x0800_EFFF*  44 KiB*  43,512 B  1,544 B
      Boot      0x0800_0000   0x0800_3FFF*  16 KiB        0 B   16 KiB

    * deduced

    Room to grow, one section at a time:
      section          size  can grow  with one byte more
      .isr_vector     392 B   1,536 B  .data (load image) at 0x0800_EF81 to 0x0800_F000 runs 1 B past the end of App
      .text        42,992 B   1,536 B  .data (load image) at 0x0800_EF81 to 0x0800_F000 runs 1 B past the end of App
      .data           128 B   1,536 B  .data (load image) at 0x0800_E980 to 0x0800_F000 runs 1 B past the end of App
      .bss         20,000 B   2,400 B  .bss at 0x2000_0080 to 0x2000_5800 runs at least 1 B past the end of .bss

    note: the borders within .data + .bss + Heap + Stack aren't known, so it's checked as a whole

    tight: .bss can grow by only 1,376 B of the 2 KiB asked
    tight: .text can grow by only 512 B of the 513 B asked

    The diagram adds up, but doesn't fix the numbers marked ?.
    The build has 2 problems.

    """
  options = "--room --spare .data=1K --spare .BSS=2K --spare .text=513 --spare .isr_vector=512"
  with_tool(ram_and_flash, () => {
    expect run_command("map - {options}", input: firmware)
      == CommandResult { exit_code: 1, stdout: expected }
  })
}

test "a build that has a problem gets no figures and no tight lines" with scenarios {
  expected = """
    The tower at line 1 runs upward, by its addresses.
      region                             first          last     size       used      left
      Stack                                  ?   0x2000_7FFF*       ?
      Heap                                   ?             ?    8 KiB
      .bss                                   ?             ?        ?
      .data                        0x2000_0000             ?        ?
      .data + .bss + Heap + Stack  0x2000_0000   0x2000_7FFF*  32 KiB*  22,529 B  10,239 B  overrun

    The tower at line 11 runs upward, by its addresses.
      region          first          last     size       used     left
      Settings  0x0800_F000*  0x0800_FFFF*   4 KiB        0 B    4 KiB
      App       0x0800_4000*  0x0800_EFFF*  44 KiB*  43,512 B  1,544 B
      Boot      0x0800_0000   0x0800_3FFF*  16 KiB        0 B   16 KiB

    * deduced

    note: the borders within .data + .bss + Heap + Stack aren't known, so it's checked as a whole
    note: the room to grow isn't worked out, since the diagram or the build has a problem

    overrun: .bss at 0x2000_0080 to 0x2000_5800 runs at least 1 B past the end of .bss

    The diagram adds up, but doesn't fix the numbers marked ?.
    The build has 1 problem.

    """
  options = "--room --spare .text=8K"
  list = firmware.replace("20000080 20000", "20000080 22401")
  with_tool(ram_and_flash, () => {
    expect run_command("map - {options}", input: list)
      == CommandResult { exit_code: 1, stdout: expected }
  })
}

test "a bad request is refused with no report, whether or not the build fits" with scenarios {
  (options, message) = each(
    ("--spare .bs=1K", "no single section is named .bs"),
    ("--spare .bss=1 --spare .BSS=2", "--spare asks for .BSS twice"),
    ("--spare .bss", "--spare .bss isn't NAME=SIZE, as in .bss=2K"),
  )
  list = each(firmware, ".bss 0 1")
  with_tool(ram_and_flash, () => {
    expect run_command("map - {options}", input: list)
      == CommandResult { exit_code: 2, stderr: "memmap: {message}\n" }
  })
}

const named_heap = `
  0x2000_8000 +--------------+
              | Stack min 2K |
              +--------------+
              | .heap 8K     |
              +--------------+
              | .bss         |
              +--------------+
              | .data        |
  0x2000_0000 +--------------+
  `

test "--by-box fills in used and left for each box that shares a row" with scenarios {
  list = `
    .data 0x20000000 128
    .bss 0x20000080 20000
    .heap 0x20004EA0 6144
    `
  expected = """
    The tower at line 1 runs upward, by its addresses.
      region                              first          last     size       used     left
      Stack                                   ?   0x2000_7FFF*       ?        0 B        ?
      .heap                                   ?             ?    8 KiB      6 KiB    2 KiB
      .bss                                    ?             ?        ?   20,000 B        ?
      .data                         0x2000_0000             ?        ?      128 B        ?
      .data + .bss + .heap + Stack  0x2000_0000   0x2000_7FFF*  32 KiB*  26,272 B  6,496 B

    * deduced

    note: the borders within .data + .bss + .heap + Stack aren't known, so it's checked as a whole

    The diagram adds up, but doesn't fix the numbers marked ?.
    The build fits.

    """
  with_tool(named_heap, () => {
    expect run_command("map - --by-box", input: list) == CommandResult { stdout: expected }
  })
}

test "--by-box counts a load image, and every section that a box lists" with scenarios {
  drawing = `
    0x0801_0000 +-----------------+
                | Settings 4K     |
                +-----------------+
                | Images          |
                +-----------------+
                | .data 1K        |
                +-----------------+
                | .text .rodata   |
    0x0800_0000 +-----------------+

    0x2000_2000 +-----------------+
                | SRAM            |
    0x2000_0000 +-----------------+
    `
  list = `
    fw.elf:     file format elf32-littlearm

    Sections:
    Idx Name          Size      VMA       LMA       File off  Algn
      0 .text         00005000  08000000  08000000  00001000  2**4
                      CONTENTS, ALLOC, LOAD, READONLY, CODE
      1 .rodata       00000400  08005010  08005010  00006010  2**4
                      CONTENTS, ALLOC, LOAD, READONLY, DATA
      2 .data         00000080  20000000  08005410  00007000  2**2
                      CONTENTS, ALLOC, LOAD, DATA
      3 .bss          00000800  20000080  08005490  00007080  2**2
                      ALLOC
    `
  expected = """
    The tower at line 1 runs upward, by its addresses.
      region                                first          last     size       used      left
      Settings                        0x0800_F000*  0x0800_FFFF*   4 KiB        0 B     4 KiB
      Images                                    ?   0x0800_EFFF*       ?        0 B         ?
      .data                                     ?             ?    1 KiB      128 B     896 B
      .text .rodata                   0x0800_0000             ?        ?     21 KiB         ?
      .text .rodata + .data + Images  0x0800_0000   0x0800_EFFF*  60 KiB*  21,632 B  39,808 B

    The tower at line 11 runs upward, by its addresses.
      region        first          last    size      used     left
      SRAM    0x2000_0000   0x2000_1FFF*  8 KiB*  2,176 B  6,016 B

    * deduced

    note: the borders within .text .rodata + .data + Images aren't known, so it's checked as a whole

    The diagram adds up, but doesn't fix the numbers marked ?.
    The build fits.

    """
  with_tool(drawing, () => {
    expect run_command("map - --by-box", input: list) == CommandResult { stdout: expected }
  })
}

test "--by-box works in a view that runs downward, and leaves a gap blank" with scenarios {
  drawing = `
    0x2000_0000 +------------+-----+---------------+
                |            |     | Vars max 16K  |
                |            |     +---------------+
                | SRAM       |     | gap min 1K    |
                |            |     +---------------+
                |            |     | Log 2K        |
                |            |     +---------------+
                |            |     | Pool 4K       |
                |            |     +---------------+
                |            |     | Stack         |
    0x2000_8000 +------------+-----+---------------+
    `
  list = `
    vars 0x20000000 1000
    vars 0x20000400 24
    LOG 0x20004000 2048
    .none 0x20005000 0
    `
  expected = """
    The tower at line 1 runs downward, by its addresses.
      region        first          last     size    used    left
      SRAM    0x2000_0000   0x2000_7FFF*  32 KiB*  3 KiB  29 KiB

    The view of SRAM at line 1 runs downward, like the tower that it's linked to.
      region                                 first          last     size    used    left
      Vars                             0x2000_0000*            ?        ?   1 KiB       ?
      gap                                        ?             ?        ?
      Log                                        ?             ?    2 KiB   2 KiB     0 B
      Pool                                       ?             ?    4 KiB     0 B   4 KiB
      Stack                                      ?   0x2000_7FFF*       ?     0 B       ?
      Vars + gap + Log + Pool + Stack  0x2000_0000*  0x2000_7FFF*  32 KiB*  3 KiB  29 KiB

    * deduced

    note: the borders within Vars + gap + Log + Pool + Stack aren't known, so it's checked as a whole

    The diagram adds up, but doesn't fix the numbers marked ?.
    The build fits.

    """
  with_tool(drawing, () => {
    expect run_command("map - --by-box", input: list) == CommandResult { stdout: expected }
  })
}

test "--by-box takes a deduced size, and leaves boxes past the known borders blank" with scenarios {
  drawing = `
    0x8000 +-----------+
           | Free      |
           +-----------+-----+-----------+
           |           |     | Rx 1K     |
           | Buffers   |     +-----------+
           |           |     | Tx 512 B  |
           +-----------+-----+-----------+
           | Code      |
    0x1000 +-----------+
           | Monitor   |
           +-----------+
    `
  list = `
    code 0x1000 4096
    `
  expected = """
    The tower at line 1 runs upward, by its addresses.
      region                  first     last      size    used     left
      Free                        ?   0x7FFF*        ?     0 B        ?
      Buffers                     ?        ?   1,536 B*    0 B  1,536 B
      Code                   0x1000        ?         ?   4 KiB        ?
      Monitor                     ?   0x0FFF*        ?
      Code + Buffers + Free  0x1000   0x7FFF*   28 KiB*  4 KiB   24 KiB

    The view of Buffers at line 3 runs upward, like the tower that it's linked to.
      region  first   last    size   used  left
      Rx          ?      ?   1 KiB
      Tx          ?      ?   512 B

    * deduced

    note: the borders within Code + Buffers + Free aren't known, so it's checked as a whole

    The diagram adds up, but doesn't fix the numbers marked ?.
    The build fits.

    """
  with_tool(drawing, () => {
    expect run_command("map - --by-box", input: list) == CommandResult { stdout: expected }
  })
}

test "--by-box shows the build as given beside --room and a tight request" with scenarios {
  list = `
    .data 0x20000000 128
    .bss 0x20000080 20000
    .heap 0x20004EA0 6144
    `
  expected = """
    The tower at line 1 runs upward, by its addresses.
      region                              first          last     size       used     left
      Stack                                   ?   0x2000_7FFF*       ?        0 B        ?
      .heap                                   ?             ?    8 KiB      6 KiB    2 KiB
      .bss                                    ?             ?        ?   20,000 B        ?
      .data                         0x2000_0000             ?        ?      128 B        ?
      .data + .bss + .heap + Stack  0x2000_0000   0x2000_7FFF*  32 KiB*  26,272 B  6,496 B

    * deduced

    Room to grow, one section at a time:
      section      size  can grow  with one byte more
      .data       128 B   2,400 B  .bss at 0x2000_09E1 to 0x2000_5800 runs at least 1 B past the end of .bss
      .bss     20,000 B   2,400 B  .bss at 0x2000_0080 to 0x2000_5800 runs at least 1 B past the end of .bss
      .heap       6 KiB     2 KiB  .heap at 0x2000_4EA0 to 0x2000_6EA0 is 1 B larger than .heap

    note: the borders within .data + .bss + .heap + Stack aren't known, so it's checked as a whole

    tight: .bss can grow by only 1,376 B of the 2 KiB asked

    The diagram adds up, but doesn't fix the numbers marked ?.
    The build has 1 problem.

    """
  options = "--by-box --room --spare .data=1K --spare .bss=2K"
  with_tool(named_heap, () => {
    expect run_command("map - {options}", input: list)
      == CommandResult { exit_code: 1, stdout: expected }
  })
}

test "--by-box changes nothing if the build has a problem" with scenarios {
  list = `
    .data 0x20000000 128
    .bss 0x20000080 23000
    `
  expected = """
    The tower at line 1 runs upward, by its addresses.
      region                              first          last     size       used     left
      Stack                                   ?   0x2000_7FFF*       ?
      .heap                                   ?             ?    8 KiB
      .bss                                    ?             ?        ?
      .data                         0x2000_0000             ?        ?
      .data + .bss + .heap + Stack  0x2000_0000   0x2000_7FFF*  32 KiB*  23,128 B  9,640 B  overrun

    * deduced

    note: the borders within .data + .bss + .heap + Stack aren't known, so it's checked as a whole

    overrun: .bss at 0x2000_0080 to 0x2000_5A57 runs at least 600 B past the end of .bss

    The diagram adds up, but doesn't fix the numbers marked ?.
    The build has 1 problem.

    """
  with_tool(named_heap, () => {
    expect run_command("map - --by-box", input: list)
      == CommandResult { exit_code: 1, stdout: expected }
  })
}

test "--by-box doesn't call a box's bytes free if another section may have them" with scenarios {
  list = `
    .data 0x20000000 128
    .bss 0x20000080 20000
    .heap 0x20004EA0 6144
    .noinit 0x200066A0 1024
    `
  expected = """
    The tower at line 1 runs upward, by its addresses.
      region                              first          last     size       used     left
      Stack                                   ?   0x2000_7FFF*       ?        0 B        ?
      .heap                                   ?             ?    8 KiB      6 KiB        ?
      .bss                                    ?             ?        ?   20,000 B        ?
      .data                         0x2000_0000             ?        ?      128 B        ?
      .data + .bss + .heap + Stack  0x2000_0000   0x2000_7FFF*  32 KiB*  27,296 B  5,472 B

    * deduced

    note: the borders within .data + .bss + .heap + Stack aren't known, so it's checked as a whole

    The diagram adds up, but doesn't fix the numbers marked ?.
    The build fits.

    """
  with_tool(named_heap, () => {
    expect run_command("map - --by-box", input: list) == CommandResult { stdout: expected }
  })
}

test "--by-box changes nothing beside a contradiction" with scenarios {
  drawing = named_heap.replace(".heap 8K ", ".heap 80K")
  with_tool(drawing, () => {
    plain = run_command("map -", input: ".data 0x20000000 128")
    expect plain.exit_code == 1 and plain.stdout.contains("The build fits the numbers")
    expect run_command("map - --by-box", input: ".data 0x20000000 128") == plain
  })
}

test "a plain row beside a tool's output is refused" with scenarios {
  drawing = "0x0801_0000 +-------+\n            | Flash |\n0x0800_0000 +-------+\n"
  after_objdump = """

    fw.elf:     file format elf32-littlearm

    Sections:
    Idx Name          Size      VMA       LMA       File off  Algn
      0 .text         00000400  08000000  08000000  00010000  2**2
                      CONTENTS, ALLOC, LOAD, READONLY, CODE
    .settings 0x0800F000 0x2000
    """
  before_size = """
    .settings 0x0800F000 0x2000
    fw.elf  :
    section   size        addr
    .text     1024   134217728
    Total     1024
    """
  (list, line) = each((after_objdump, 8), (before_size, 1))
  stderr = "memmap: standard input:{line}: a plain row can't be mixed with a tool's output\n"
  with_tool(drawing, () => {
    expect run_command("map -", input: list) == CommandResult { exit_code: 2, stderr }
  })
}

test "a view's lines may be arrows" with scenarios {
  drawing = `
    0x1_0000 +-----------+ ------> +----------+
             |           |         | App 60K  |
             | Flash 64K |         +----------+
             |           |         | Boot 8K  |
    0x0_0000 +-----------+ <=====> +----------+
    `
  expected = """
    The tower at line 1 runs upward, by its addresses.
      region   first     last     size     used    left
      Flash   0x0000   0xFFFF*  64 KiB   12 KiB  52 KiB

    The view of Flash at line 1 runs upward, like the tower that it's linked to.
      region   first     last     size    used    left
      App     0x1000*  0xFFFF*  60 KiB   8 KiB  52 KiB
      Boot    0x0000*  0x0FFF*   4 KiB*  4 KiB     0 B  overrun

    * deduced

    contradiction: line 4: Boot is 8 KiB, which is 4 KiB too large, given that
        line 1: Flash and its view end together
        line 2: App is 60 KiB
        line 3: Flash is 64 KiB
        line 5: Flash and its view start together
    overrun: Boot at 0x0000 to 0x2FFF runs 8 KiB past the end of Boot

    The diagram has 1 contradiction. The tables leave out the number that each begins with.
    The build has 1 problem.

    """
  with_tool(drawing, () => {
    expect run_command("map -", input: "Boot 0 0x3000")
      == CommandResult { exit_code: 1, stdout: expected }
  })
}

test "a line between two touching views fixes the border that it leads to" with scenarios {
  drawing = `
    0x3_0000 +-------+ ----- +----------+
             | RAM   |       | Data     |
    0x2_0000 +-------+ ----- +----------+
             |       |       | App      |
             | Flash |       +----------+
             |       |       | Boot 8K  |
    0x1_0000 +-------+ ----- +----------+
    `
  expected = """
    The tower at line 1 runs upward, by its addresses.
      region        first          last     size     used    left
      RAM     0x0002_0000   0x0002_FFFF*  64 KiB*     0 B  64 KiB
      Flash   0x0001_0000   0x0001_FFFF*  64 KiB*  48 KiB  16 KiB

    The view of RAM + Flash at line 1 runs upward, like the tower that it's linked to.
      region        first          last     size     used    left
      Data    0x0002_0000*  0x0002_FFFF*  64 KiB*     0 B  64 KiB
      App     0x0001_2000*  0x0001_FFFF*  56 KiB*  48 KiB   8 KiB
      Boot    0x0001_0000*  0x0001_1FFF*   8 KiB      0 B   8 KiB

    * deduced

    The diagram adds up.
    The build fits.

    """
  with_tool(drawing, () => {
    expect run_command("map -", input: "App 0x12000 0xC000") == CommandResult { stdout: expected }
  })
}

test "parts that overflow the line between two touching views are a contradiction" with scenarios {
  drawing = `
    0x3_0000 +-------+ ----- +---------+
             | RAM   |       | Data    |
    0x2_0000 +-------+ ----- +---------+
             |       |       | App 60K |
             | Flash |       +---------+
             |       |       | Boot 8K |
    0x1_0000 +-------+ ----- +---------+
    `
  expected = """
    contradiction: line 6: Boot is 8 KiB, which is 4 KiB too large, given that
        line 3: a line joins the end of App to the end of Flash
        line 3: 0x2_0000 is the first byte of RAM
        line 4: App is 60 KiB
        line 7: 0x1_0000 is the first byte of Flash
        line 7: RAM + Flash and its view start together
    """
  with_tool(() => {
    run = run_command("-", input: drawing)
    expect run.exit_code == 1 and run.stdout.contains(expected)
    expect run.stdout.contains("The view of RAM + Flash at line 1 ")
  })
}

test "one term of a sum isn't a border's address" with scenarios {
  drawing = `
    +-------+ 0x2000_8000
    | Stack |
    +-------+ 0x2000_8000 - STACK_SIZE
    | Heap  |
    +-------+ 0x2000_1000 + BSS_SIZE
    | .bss  |
    +-------+ 0x2000_0000
    `
  expected = """
    The tower at line 1 runs upward, by its addresses.
      region                     first          last     size    used    left
      Stack                          ?   0x2000_7FFF*       ?
      Heap                           ?             ?        ?
      .bss                 0x2000_0000             ?        ?
      .bss + Heap + Stack  0x2000_0000   0x2000_7FFF*  32 KiB*  5 KiB  27 KiB

    * deduced

    note: line 3: 0x2000_8000 isn't used, since it doesn't clearly belong to a border or a box
    note: line 5: 0x2000_1000 isn't used, since it doesn't clearly belong to a border or a box
    note: the borders within .bss + Heap + Stack aren't known, so it's checked as a whole

    The diagram adds up, but doesn't fix the numbers marked ?.
    The build fits.

    """
  with_tool(drawing, () => {
    expect run_command("map -", input: ".bss 0x20000000 0x1400")
      == CommandResult { stdout: expected }
  })
}

test "one term of a sum isn't a box's size" with scenarios {
  drawing = `
    0x0801_0000 +-----------------------+
                | Settings 2 * 1K       |
                +-----------------------+
                | Log N * 4K            |
                +-----------------------+
                | App 64K - BOOT_SIZE   |
                +-----------------------+
                | Boot 16K - main image |
    0x0800_0000 +-----------------------+
    `
  expected = """
    The tower at line 1 runs upward, by its addresses.
      region                 first          last     size
      Settings         0x0800_F800*  0x0800_FFFF*   2 KiB
      Log N                      ?   0x0800_F7FF*       ?
      App BOOT_SIZE    0x0800_4000*            ?        ?
      Boot main image  0x0800_0000   0x0800_3FFF*  16 KiB

    * deduced

    note: line 4: 4K isn't used, since it may not be this box's exact size
    note: line 6: 64K isn't used, since it may not be this box's exact size

    The diagram adds up, but doesn't fix the numbers marked ?.

    """
  with_tool(drawing, () => {
    expect run_command("map") == CommandResult { stdout: expected }
  })
}

test "a remark on which way a stack grows doesn't turn its tower over" with scenarios {
  drawing = `
                +----------+
                | Stack 4K | grows toward lower addresses
                +----------+
                | .bss 28K |
    0x2000_0000 +----------+
    `
  expected = """
    The tower at line 1 runs upward, assuming that its lone address is its base.
      region        first          last     size    used      left
      Stack   0x2000_7000*  0x2000_7FFF*   4 KiB     0 B     4 KiB
      .bss    0x2000_0000   0x2000_6FFF*  28 KiB   256 B  28,416 B

    * deduced

    The diagram adds up.
    The build fits.

    """
  with_tool(drawing, () => {
    expect run_command("map -", input: ".bss 0x20000000 0x100")
      == CommandResult { stdout: expected }
  })
}

test "a .bss in Flash fails if its box is in a view of a RAM with no known end" with scenarios {
  drawing = `
                +----------+ ----- +----------+
                |          |       | .bss     |
                | RAM      |       +----------+
                |          |       | .data 1K |
    0x2000_0000 +----------+ ----- +----------+
                | reserved |
    0x0801_0000 +----------+
                | Flash    |
    0x0800_0000 +----------+
    `
  expected = """
    The tower at line 1 runs upward, by its addresses.
      region          first          last          size    used      left
      RAM       0x2000_0000             ?             ?
      reserved  0x0801_0000   0x1FFF_FFFF*  393,152 KiB*
      Flash     0x0800_0000   0x0800_FFFF*       64 KiB*  256 B  65,280 B

    The view of RAM at line 1 runs upward, like the tower that it's linked to.
      region        first          last    size    used   left
      .bss    0x2000_0400*            ?       ?
      .data   0x2000_0000*  0x2000_03FF*  1 KiB   128 B  896 B

    * deduced

    misplaced: .bss at 0x0800_1000 to 0x0800_10FF isn't in the box named .bss

    The diagram adds up, but doesn't fix the numbers marked ?.
    The build has 1 problem.

    """
  list = ".data 0x20000000 128\n.bss 0x08001000 256"
  with_tool(drawing, () => {
    expect run_command("map -", input: list) == CommandResult { exit_code: 1, stdout: expected }
  })
}

const damage: List<Text> = [
  " ",
  "+",
  "-",
  "|",
  "/",
  "\\",
  ".",
  "\n",
  "0",
  "F",
  "K",
  "x",
  "闪",
  "\t",
  "(last)",
  " 0x0 ",
  " 0 B ",
  "$",
  "@",
  "0xFFFFFFFFFFFFFFFF ",
  "+---+",
]

fn damaged(text: Str, edits: [(u16, u8, Bool)]) -> Text {
  var pieces = text.char_list().map(c => "{c}")
  for (position, choice, is_inserted) in edits.first_items(6) {
    edit piece = pieces[Int(position) * 7919 % pieces.size]
    piece = damage[Int(choice) % damage.size] + if is_inserted { piece } else { "" }
  }

  pieces.join("")
}

fn report_on(drawing: Str, list: Str) -> Text {
  map = deduce(read_diagram(drawing), none)
  found = compare(map, read_build(list))
  report.render(map, found, true, breakdowns: find_breakdowns(map, found))
}

test "damaged input is reported on or refused, with no panic" (
  edits: List<(u16, u8, Bool)>,
  is_list: Bool,
) {
  (drawing, list) = (board, board_sections)
  output = (if is_list {
    report_on(drawing, damaged(list, edits))
  } else {
    report_on(damaged(drawing, edits), list)
  }) catch e {
    e.message
  }

  expect not output.is_empty()
}
