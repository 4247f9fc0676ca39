// Runs the whole command with --by-box.
import server/scenarios { CommandResult, run_command }
import ../main { with_tool }

const named_heap = `
  0x2000_8000 +--------------+
              | Stack min 2K |
              +--------------+
              | .heap 8K     |
              +--------------+
              | .bss         |
              +--------------+
              | .data        |
  0x2000_0000 +--------------+
  `

test "--by-box fills in used and left for each box that shares a row" with scenarios {
  list = `
    .data 0x20000000 128
    .bss 0x20000080 20000
    .heap 0x20004EA0 6144
    `
  expected = """
    The tower at line 1 runs upward, by its addresses.
      region                              first          last     size       used     left
      Stack                                   ?   0x2000_7FFF*       ?        0 B        ?
      .heap                                   ?             ?    8 KiB      6 KiB    2 KiB
      .bss                                    ?             ?        ?   20,000 B        ?
      .data                         0x2000_0000             ?        ?      128 B        ?
      .data + .bss + .heap + Stack  0x2000_0000   0x2000_7FFF*  32 KiB*  26,272 B  6,496 B

    * deduced

    note: the borders within .data + .bss + .heap + Stack aren't known, so it's checked as a whole

    The diagram adds up, but doesn't fix the numbers marked ?.
    The build fits.

    """
  with_tool(named_heap, () => {
    expect run_command("map - --by-box", input: list) == CommandResult { stdout: expected }
  })
}

test "--by-box counts a load image, and every section that a box lists" with scenarios {
  drawing = `
    0x0801_0000 +-----------------+
                | Settings 4K     |
                +-----------------+
                | Images          |
                +-----------------+
                | .data 1K        |
                +-----------------+
                | .text .rodata   |
    0x0800_0000 +-----------------+

    0x2000_2000 +-----------------+
                | SRAM            |
    0x2000_0000 +-----------------+
    `
  list = `
    fw.elf:     file format elf32-littlearm

    Sections:
    Idx Name          Size      VMA       LMA       File off  Algn
      0 .text         00005000  08000000  08000000  00001000  2**4
                      CONTENTS, ALLOC, LOAD, READONLY, CODE
      1 .rodata       00000400  08005010  08005010  00006010  2**4
                      CONTENTS, ALLOC, LOAD, READONLY, DATA
      2 .data         00000080  20000000  08005410  00007000  2**2
                      CONTENTS, ALLOC, LOAD, DATA
      3 .bss          00000800  20000080  08005490  00007080  2**2
                      ALLOC
    `
  expected = """
    The tower at line 1 runs upward, by its addresses.
      region                                first          last     size       used      left
      Settings                        0x0800_F000*  0x0800_FFFF*   4 KiB        0 B     4 KiB
      Images                                    ?   0x0800_EFFF*       ?        0 B         ?
      .data                                     ?             ?    1 KiB      128 B     896 B
      .text .rodata                   0x0800_0000             ?        ?     21 KiB         ?
      .text .rodata + .data + Images  0x0800_0000   0x0800_EFFF*  60 KiB*  21,632 B  39,808 B

    The tower at line 11 runs upward, by its addresses.
      region        first          last    size      used     left
      SRAM    0x2000_0000   0x2000_1FFF*  8 KiB*  2,176 B  6,016 B

    * deduced

    note: the borders within .text .rodata + .data + Images aren't known, so it's checked as a whole

    The diagram adds up, but doesn't fix the numbers marked ?.
    The build fits.

    """
  with_tool(drawing, () => {
    expect run_command("map - --by-box", input: list) == CommandResult { stdout: expected }
  })
}

test "--by-box works in a view that runs downward, and leaves a gap blank" with scenarios {
  drawing = `
    0x2000_0000 +------------+-----+---------------+
                |            |     | Vars max 16K  |
                |            |     +---------------+
                | SRAM       |     | gap min 1K    |
                |            |     +---------------+
                |            |     | Log 2K        |
                |            |     +---------------+
                |            |     | Pool 4K       |
                |            |     +---------------+
                |            |     | Stack         |
    0x2000_8000 +------------+-----+---------------+
    `
  list = `
    vars 0x20000000 1000
    vars 0x20000400 24
    LOG 0x20004000 2048
    .none 0x20005000 0
    `
  expected = """
    The tower at line 1 runs downward, by its addresses.
      region        first          last     size    used    left
      SRAM    0x2000_0000   0x2000_7FFF*  32 KiB*  3 KiB  29 KiB

    The view of SRAM at line 1 runs downward, like the tower that it's linked to.
      region                                 first          last     size    used    left
      Vars                             0x2000_0000*            ?        ?   1 KiB       ?
      gap                                        ?             ?        ?
      Log                                        ?             ?    2 KiB   2 KiB     0 B
      Pool                                       ?             ?    4 KiB     0 B   4 KiB
      Stack                                      ?   0x2000_7FFF*       ?     0 B       ?
      Vars + gap + Log + Pool + Stack  0x2000_0000*  0x2000_7FFF*  32 KiB*  3 KiB  29 KiB

    * deduced

    note: the borders within Vars + gap + Log + Pool + Stack aren't known, so it's checked as a whole

    The diagram adds up, but doesn't fix the numbers marked ?.
    The build fits.

    """
  with_tool(drawing, () => {
    expect run_command("map - --by-box", input: list) == CommandResult { stdout: expected }
  })
}

test "--by-box takes a deduced size, and leaves boxes past the known borders blank" with scenarios {
  drawing = `
    0x8000 +-----------+
           | Free      |
           +-----------+-----+-----------+
           |           |     | Rx 1K     |
           | Buffers   |     +-----------+
           |           |     | Tx 512 B  |
           +-----------+-----+-----------+
           | Code      |
    0x1000 +-----------+
           | Monitor   |
           +-----------+
    `
  list = `
    code 0x1000 4096
    `
  expected = """
    The tower at line 1 runs upward, by its addresses.
      region                  first     last      size    used     left
      Free                        ?   0x7FFF*        ?     0 B        ?
      Buffers                     ?        ?   1,536 B*    0 B  1,536 B
      Code                   0x1000        ?         ?   4 KiB        ?
      Monitor                     ?   0x0FFF*        ?
      Code + Buffers + Free  0x1000   0x7FFF*   28 KiB*  4 KiB   24 KiB

    The view of Buffers at line 3 runs upward, like the tower that it's linked to.
      region  first   last    size   used  left
      Rx          ?      ?   1 KiB
      Tx          ?      ?   512 B

    * deduced

    note: the borders within Code + Buffers + Free aren't known, so it's checked as a whole

    The diagram adds up, but doesn't fix the numbers marked ?.
    The build fits.

    """
  with_tool(drawing, () => {
    expect run_command("map - --by-box", input: list) == CommandResult { stdout: expected }
  })
}

test "--by-box doesn't call a box's bytes free if another section may have them" with scenarios {
  list = `
    .data 0x20000000 128
    .bss 0x20000080 20000
    .heap 0x20004EA0 6144
    .noinit 0x200066A0 1024
    `
  expected = """
    The tower at line 1 runs upward, by its addresses.
      region                              first          last     size       used     left
      Stack                                   ?   0x2000_7FFF*       ?        0 B        ?
      .heap                                   ?             ?    8 KiB      6 KiB        ?
      .bss                                    ?             ?        ?   20,000 B        ?
      .data                         0x2000_0000             ?        ?      128 B        ?
      .data + .bss + .heap + Stack  0x2000_0000   0x2000_7FFF*  32 KiB*  27,296 B  5,472 B

    * deduced

    note: the borders within .data + .bss + .heap + Stack aren't known, so it's checked as a whole

    The diagram adds up, but doesn't fix the numbers marked ?.
    The build fits.

    """
  with_tool(named_heap, () => {
    expect run_command("map - --by-box", input: list) == CommandResult { stdout: expected }
  })
}

test "--by-box shows the build as given beside --room and a tight request" with scenarios {
  list = `
    .data 0x20000000 128
    .bss 0x20000080 20000
    .heap 0x20004EA0 6144
    `
  expected = """
    The tower at line 1 runs upward, by its addresses.
      region                              first          last     size       used     left
      Stack                                   ?   0x2000_7FFF*       ?        0 B        ?
      .heap                                   ?             ?    8 KiB      6 KiB    2 KiB
      .bss                                    ?             ?        ?   20,000 B        ?
      .data                         0x2000_0000             ?        ?      128 B        ?
      .data + .bss + .heap + Stack  0x2000_0000   0x2000_7FFF*  32 KiB*  26,272 B  6,496 B

    * deduced

    Room to grow, one section at a time:
      section      size  can grow  with one byte more
      .data       128 B   2,400 B  .bss at 0x2000_09E1 to 0x2000_5800 runs at least 1 B past the end of .bss
      .bss     20,000 B   2,400 B  .bss at 0x2000_0080 to 0x2000_5800 runs at least 1 B past the end of .bss
      .heap       6 KiB     2 KiB  .heap at 0x2000_4EA0 to 0x2000_6EA0 is 1 B larger than .heap

    note: the borders within .data + .bss + .heap + Stack aren't known, so it's checked as a whole

    tight: .bss can grow by only 1,376 B of the 2 KiB asked

    The diagram adds up, but doesn't fix the numbers marked ?.
    The build has 1 problem.

    """
  options = "--by-box --room --spare .data=1K --spare .bss=2K"
  with_tool(named_heap, () => {
    expect run_command("map - {options}", input: list)
      == CommandResult { exit_code: 1, stdout: expected }
  })
}

test "--by-box changes nothing if the build has a problem" with scenarios {
  list = `
    .data 0x20000000 128
    .bss 0x20000080 23000
    `
  expected = """
    The tower at line 1 runs upward, by its addresses.
      region                              first          last     size       used     left
      Stack                                   ?   0x2000_7FFF*       ?
      .heap                                   ?             ?    8 KiB
      .bss                                    ?             ?        ?
      .data                         0x2000_0000             ?        ?
      .data + .bss + .heap + Stack  0x2000_0000   0x2000_7FFF*  32 KiB*  23,128 B  9,640 B  overrun

    * deduced

    note: the borders within .data + .bss + .heap + Stack aren't known, so it's checked as a whole

    overrun: .bss at 0x2000_0080 to 0x2000_5A57 runs at least 600 B past the end of .bss

    The diagram adds up, but doesn't fix the numbers marked ?.
    The build has 1 problem.

    """
  with_tool(named_heap, () => {
    expect run_command("map - --by-box", input: list)
      == CommandResult { exit_code: 1, stdout: expected }
  })
}

test "--by-box changes nothing beside a contradiction" with scenarios {
  drawing = named_heap.replace(".heap 8K ", ".heap 80K")
  with_tool(drawing, () => {
    plain = run_command("map -", input: ".data 0x20000000 128")
    expect plain.exit_code == 1 and plain.stdout.contains("The build fits the numbers")
    expect run_command("map - --by-box", input: ".data 0x20000000 128") == plain
  })
}
