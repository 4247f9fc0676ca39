// Runs the whole command with --room and --spare.
import server/scenarios { CommandResult, run_command }
import ../main { with_tool }

const ram_and_flash = `
  0x2000_8000 +--------------+
              | Stack min 2K |
              +--------------+
              | Heap 8K      |
              +--------------+
              | .bss         |
              +--------------+
              | .data        |
  0x2000_0000 +--------------+

  0x0801_0000 +--------------+
              | Settings 4K  |
              +--------------+
              | App          |
              +--------------+
              | Boot 16K     |
  0x0800_0000 +--------------+
  `

test "--room gives how far each section can grow" with scenarios {
  list = """
    fw.elf:     file format elf32-littlearm

    Sections:
    Idx Name          Size      VMA       LMA       File off  Algn
      0 .isr_vector   00000188  08004000  08004000  00004000  2**0
                      CONTENTS, ALLOC, LOAD, READONLY, DATA
      1 .text         0000a7f0  08004190  08004190  00004190  2**4
                      CONTENTS, ALLOC, LOAD, READONLY, CODE
      2 .data         00000080  20000000  0800e980  00010000  2**2
                      CONTENTS, ALLOC, LOAD, DATA
      3 .bss          00004e20  20000080  0800ea00  00010080  2**2
                      ALLOC
      4 .comment      00000043  00000000  00000000  00010080  2**0
                      CONTENTS, READONLY
    """
  expected = """
    The tower at line 1 runs upward, by its addresses.
      region                             first          last     size       used      left
      Stack                                  ?   0x2000_7FFF*       ?
      Heap                                   ?             ?    8 KiB
      .bss                                   ?             ?        ?
      .data                        0x2000_0000             ?        ?
      .data + .bss + Heap + Stack  0x2000_0000   0x2000_7FFF*  32 KiB*  20,128 B  12,640 B

    The tower at line 11 runs upward, by its addresses.
      region          first          last     size       used     left
      Settings  0x0800_F000*  0x0800_FFFF*   4 KiB        0 B    4 KiB
      App       0x0800_4000*  0x0800_EFFF*  44 KiB*  43,512 B  1,544 B
      Boot      0x0800_0000   0x0800_3FFF*  16 KiB        0 B   16 KiB

    * deduced

    Room to grow, one section at a time:
      section          size  can grow  with one byte more
      .isr_vector     392 B   1,536 B  .data (load image) at 0x0800_EF81 to 0x0800_F000 runs 1 B past the end of App
      .text        42,992 B   1,536 B  .data (load image) at 0x0800_EF81 to 0x0800_F000 runs 1 B past the end of App
      .data           128 B   1,536 B  .data (load image) at 0x0800_E980 to 0x0800_F000 runs 1 B past the end of App
      .bss         20,000 B   2,400 B  .bss at 0x2000_0080 to 0x2000_5800 runs at least 1 B past the end of .bss

    note: the borders within .data + .bss + Heap + Stack aren't known, so it's checked as a whole

    The diagram adds up, but doesn't fix the numbers marked ?.
    The build fits.

    """
  with_tool(ram_and_flash, () => {
    expect run_command("map - --room", input: list) == CommandResult { stdout: expected }
  })
}

test "--room has a row for each line, and pushes just what follows closely" with scenarios {
  drawing = `
    0x1000 +---------+
           | Low     |
    0x1400 +---------+
           | Middle  |
    0x1800 +---------+
           | High    |
    0x1C00 +---------+
    `
  list = """
    .crc 0x1A20 4
    .a 0x1000 256
    .b 0x113F 65
    .c 0x11C0 560
    .none 0x1400 0
    .d 0x1400 256
    .d 0x1520 4
    .e 0x1900 256
    """
  expected = """
    The tower at line 1 runs downward, by its addresses.
      region   first     last    size    used   left
      Low     0x1000   0x13FF*  1 KiB*  881 B  143 B
      Middle  0x1400   0x17FF*  1 KiB*  260 B  764 B
      High    0x1800   0x1BFF*  1 KiB*  260 B  764 B

    * deduced

    Room to grow, one section at a time:
      section   size  can grow  with one byte more
      .crc       4 B     476 B  .crc at 0x1A20 to 0x1C00 runs 1 B past the end of High
      .a       256 B      64 B  .c at 0x11C0 to 0x13EF shares 1 B with .b
      .b        65 B      64 B  .c at 0x11C0 to 0x13EF shares 1 B with .b
      .c       560 B      16 B  .c at 0x11C0 to 0x1400 runs 1 B past the end of Low
      .d       256 B     732 B  .d at 0x17FD to 0x1800 runs 1 B past the end of Middle
      .d         4 B     732 B  .d at 0x1520 to 0x1800 runs 1 B past the end of Middle
      .e       256 B     476 B  .crc at 0x1BFD to 0x1C00 runs 1 B past the end of High

    The diagram adds up.
    The build fits.

    """
  with_tool(drawing, () => {
    expect run_command("map - --room", input: list) == CommandResult { stdout: expected }
  })
}

test "--room leaves a gap its least size, and counts a load image's push" with scenarios {
  drawing = `
    0x2000_8000 +------------+-----+------------+
                |            |     | .stack     |
                |            |     +------------+
                | SRAM       |     | gap min 4K |
                |            |     +------------+
                |            |     | Variables  |
    0x2000_0000 +------------+-----+------------+
    `
  list = """
    .ramfunc 0x20000000 1024 0x20000400
    .bss 0x20000800 20480
    .stack 0x20007000 3840
    """
  expected = """
    The tower at line 1 runs upward, by its addresses.
      region        first          last     size       used     left
      SRAM    0x2000_0000   0x2000_7FFF*  32 KiB*  26,368 B  6,400 B

    The view of SRAM at line 1 runs upward, like the tower that it's linked to.
      region                          first          last     size       used     left
      .stack                              ?   0x2000_7FFF*       ?
      gap                                 ?             ?        ?
      Variables                 0x2000_0000*            ?        ?
      Variables + gap + .stack  0x2000_0000*  0x2000_7FFF*  32 KiB*  26,368 B  6,400 B

    * deduced

    Room to grow, one section at a time:
      section      size  can grow  with one byte more
      .ramfunc    1 KiB     1 KiB  .bss at 0x2000_1002 to 0x2000_6001 has to reach a gap, which is drawn as gap
      .bss       20 KiB     2 KiB  .bss at 0x2000_0800 to 0x2000_6000 has to reach a gap, which is drawn as gap
      .stack    3,840 B     256 B  .stack at 0x2000_7000 to 0x2000_8000 runs 1 B past the end of Variables + gap + .stack

    note: the borders within Variables + gap + .stack aren't known, so it's checked as a whole

    The diagram adds up, but doesn't fix the numbers marked ?.
    The build fits.

    """
  with_tool(drawing, () => {
    expect run_command("map - --room", input: list) == CommandResult { stdout: expected }
  })
}

test "--room gives no figures beside a contradiction" with scenarios {
  drawing = "+----+ 0x0800\n| 1K |\n+----+ 0x0000"
  note = "note: the room to grow isn't worked out, since the diagram or the build has a problem"
  with_tool(drawing, () => {
    plain = run_command("map -", input: "a 0 1")
    expect plain.exit_code == 1
    expect run_command("map - --room", input: "a 0 1") == CommandResult {
      ..plain,
      stdout: plain.stdout.replace("* deduced\n", "* deduced\n\n{note}\n"),
    }
  })
}

const firmware = `
  .isr_vector 0x8004000 392
  .text 0x8004190 42992
  .data 0x20000000 128 0x800E980
  .bss 0x20000080 20000
  `

test "requests that are met leave the report as it is" with scenarios {
  expected = """
    The tower at line 1 runs upward, by its addresses.
      region                             first          last     size       used      left
      Stack                                  ?   0x2000_7FFF*       ?
      Heap                                   ?             ?    8 KiB
      .bss                                   ?             ?        ?
      .data                        0x2000_0000             ?        ?
      .data + .bss + Heap + Stack  0x2000_0000   0x2000_7FFF*  32 KiB*  20,128 B  12,640 B

    The tower at line 11 runs upward, by its addresses.
      region          first          last     size       used     left
      Settings  0x0800_F000*  0x0800_FFFF*   4 KiB        0 B    4 KiB
      App       0x0800_4000*  0x0800_EFFF*  44 KiB*  43,512 B  1,544 B
      Boot      0x0800_0000   0x0800_3FFF*  16 KiB        0 B   16 KiB

    * deduced

    note: the borders within .data + .bss + Heap + Stack aren't known, so it's checked as a whole

    The diagram adds up, but doesn't fix the numbers marked ?.
    The build fits.

    """
  options = "--spare .TEXT=1K --spare .bss=0x960"
  with_tool(ram_and_flash, () => {
    expect run_command("map - {options}", input: firmware) == CommandResult { stdout: expected }
  })
}

test "requests share their room, and one that's refused limits no other" with scenarios {
  expected = """
    The tower at line 1 runs upward, by its addresses.
      region                             first          last     size       used      left
      Stack                                  ?   0x2000_7FFF*       ?
      Heap                                   ?             ?    8 KiB
      .bss                                   ?             ?        ?
      .data                        0x2000_0000             ?        ?
      .data + .bss + Heap + Stack  0x2000_0000   0x2000_7FFF*  32 KiB*  20,128 B  12,640 B

    The tower at line 11 runs upward, by its addresses.
      region          first          last     size       used     left
      Settings  0x0800_F000*  0x0800_FFFF*   4 KiB        0 B    4 KiB
      App       0x0800_4000*  0x0800_EFFF*  44 KiB*  43,512 B  1,544 B
      Boot      0x0800_0000   0x0800_3FFF*  16 KiB        0 B   16 KiB

    * deduced

    Room to grow, one section at a time:
      section          size  can grow  with one byte more
      .isr_vector     392 B   1,536 B  .data (load image) at 0x0800_EF81 to 0x0800_F000 runs 1 B past the end of App
      .text        42,992 B   1,536 B  .data (load image) at 0x0800_EF81 to 0x0800_F000 runs 1 B past the end of App
      .data           128 B   1,536 B  .data (load image) at 0x0800_E980 to 0x0800_F000 runs 1 B past the end of App
      .bss         20,000 B   2,400 B  .bss at 0x2000_0080 to 0x2000_5800 runs at least 1 B past the end of .bss

    note: the borders within .data + .bss + Heap + Stack aren't known, so it's checked as a whole

    tight: .bss can grow by only 1,376 B of the 2 KiB asked
    tight: .text can grow by only 512 B of the 513 B asked

    The diagram adds up, but doesn't fix the numbers marked ?.
    The build has 2 problems.

    """
  options = "--room --spare .data=1K --spare .BSS=2K --spare .text=513 --spare .isr_vector=512"
  with_tool(ram_and_flash, () => {
    expect run_command("map - {options}", input: firmware)
      == CommandResult { exit_code: 1, stdout: expected }
  })
}

test "a build that has a problem gets no figures and no tight lines" with scenarios {
  expected = """
    The tower at line 1 runs upward, by its addresses.
      region                             first          last     size       used      left
      Stack                                  ?   0x2000_7FFF*       ?
      Heap                                   ?             ?    8 KiB
      .bss                                   ?             ?        ?
      .data                        0x2000_0000             ?        ?
      .data + .bss + Heap + Stack  0x2000_0000   0x2000_7FFF*  32 KiB*  22,529 B  10,239 B  overrun

    The tower at line 11 runs upward, by its addresses.
      region          first          last     size       used     left
      Settings  0x0800_F000*  0x0800_FFFF*   4 KiB        0 B    4 KiB
      App       0x0800_4000*  0x0800_EFFF*  44 KiB*  43,512 B  1,544 B
      Boot      0x0800_0000   0x0800_3FFF*  16 KiB        0 B   16 KiB

    * deduced

    note: the borders within .data + .bss + Heap + Stack aren't known, so it's checked as a whole
    note: the room to grow isn't worked out, since the diagram or the build has a problem

    overrun: .bss at 0x2000_0080 to 0x2000_5800 runs at least 1 B past the end of .bss

    The diagram adds up, but doesn't fix the numbers marked ?.
    The build has 1 problem.

    """
  options = "--room --spare .text=8K"
  list = firmware.replace("20000080 20000", "20000080 22401")
  with_tool(ram_and_flash, () => {
    expect run_command("map - {options}", input: list)
      == CommandResult { exit_code: 1, stdout: expected }
  })
}

test "a bad request is refused with no report, whether or not the build fits" with scenarios {
  (options, message) = each(
    ("--spare .bs=1K", "no single section is named .bs"),
    ("--spare .bss=1 --spare .BSS=2", "--spare asks for .BSS twice"),
    ("--spare .bss", "--spare .bss isn't NAME=SIZE, as in .bss=2K"),
  )
  list = each(firmware, ".bss 0 1")
  with_tool(ram_and_flash, () => {
    expect run_command("map - {options}", input: list)
      == CommandResult { exit_code: 2, stderr: "memmap: {message}\n" }
  })
}
