// Runs the whole command on builds whose sections have to stay in their boxes and out of gaps.
import server/scenarios { CommandResult, run_command }
import ../main { board, board_sections, with_tool }

test "a build's overrun is reported, with the room left in each region" with scenarios {
  expected = """
      region             first          last      size      used   left
      Settings     0x0807_E000*  0x0807_FFFF*    8 KiB       0 B  8 KiB
      (gap)        0x0807_0000   0x0807_DFFF*   56 KiB*    1 KiB
      Application  0x0800_8000*  0x0806_FFFF*  416 KiB*  416 KiB    0 B  overrun
      Bootloader   0x0800_0000*  0x0800_7FFF*   32 KiB    24 KiB  8 KiB

    * deduced

    overrun: .data (load image) at 0x0806_FC00 to 0x0807_03FF runs 1 KiB past the end of Application

    The diagram adds up.
    The build has 1 problem.

    """
  with_tool(board, () => {
    run = run_command("map -", input: board_sections)
    expect run.exit_code == 1 and run.stdout.ends_with(expected)

    smaller = run_command("map -", input: board_sections.replace("0x800 ", "0x400 "))
    expect smaller.exit_code == 0 and smaller.stdout.ends_with("The build fits.\n")
  })
}

const fixed_heap = `
  0x2000_8000 +---------+
              | Stack   |
              +---------+
              | Heap 8K |
              +---------+
              | .bss    |
  0x2000_0000 +---------+
  `

test "a .bss that leaves no room for the heap fails" with scenarios {
  expected = """
    The tower at line 1 runs upward, by its addresses.
      region                     first          last     size     used   left
      Stack                          ?   0x2000_7FFF*       ?
      Heap                           ?             ?    8 KiB
      .bss                 0x2000_0000             ?        ?
      .bss + Heap + Stack  0x2000_0000   0x2000_7FFF*  32 KiB*  31 KiB  1 KiB  overrun

    * deduced

    note: the borders within .bss + Heap + Stack aren't known, so it's checked as a whole

    overrun: .bss at 0x2000_0000 to 0x2000_7BFF runs at least 7,169 B past the end of .bss

    The diagram adds up, but doesn't fix the numbers marked ?.
    The build has 1 problem.

    """
  with_tool(fixed_heap, () => {
    expect run_command("map -", input: ".bss 0x20000000 0x7C00")
      == CommandResult { exit_code: 1, stdout: expected }
  })
}

test "a section that no box names may span boxes that are checked as one" with scenarios {
  expected = """
    The tower at line 1 runs upward, by its addresses.
      region                     first          last     size     used  left
      Stack                          ?   0x2000_7FFF*       ?
      Heap                           ?             ?    8 KiB
      .bss                 0x2000_0000             ?        ?
      .bss + Heap + Stack  0x2000_0000   0x2000_7FFF*  32 KiB*  32 KiB   0 B

    * deduced

    note: the borders within .bss + Heap + Stack aren't known, so it's checked as a whole

    The diagram adds up, but doesn't fix the numbers marked ?.
    The build fits.

    """
  list = ".bss 0x20000000 0x4000\n._user_heap_stack 0x20004000 0x4000"
  with_tool(fixed_heap, () => {
    expect run_command("map -", input: list) == CommandResult { stdout: expected }
  })
}

const least_heap = `
  0x2000_8000 +-------------+
              | Stack 4K    |
              +-------------+
              | Heap min 8K |
              +-------------+
              | .bss        |
              +-------------+
              | .data       |
  0x2000_0000 +-------------+
  `

test "a .bss may leave the heap just its least size" with scenarios {
  expected = """
    The tower at line 1 runs upward, by its addresses.
      region                     first          last     size     used   left
      Stack                0x2000_7000*  0x2000_7FFF*   4 KiB      0 B  4 KiB
      Heap                           ?   0x2000_6FFF*       ?
      .bss                           ?             ?        ?
      .data                0x2000_0000             ?        ?
      .data + .bss + Heap  0x2000_0000   0x2000_6FFF*  28 KiB*  20 KiB  8 KiB

    * deduced

    note: the borders within .data + .bss + Heap aren't known, so it's checked as a whole

    The diagram adds up, but doesn't fix the numbers marked ?.
    The build fits.

    """
  list = ".data 0x20000000 0x400\n.bss 0x20000400 0x4C00"
  with_tool(least_heap, () => {
    expect run_command("map -", input: list) == CommandResult { stdout: expected }
  })
}

test "a .bss that takes one byte of the heap fails" with scenarios {
  expected = """
    The tower at line 1 runs upward, by its addresses.
      region                     first          last     size       used     left
      Stack                0x2000_7000*  0x2000_7FFF*   4 KiB        0 B    4 KiB
      Heap                           ?   0x2000_6FFF*       ?
      .bss                           ?             ?        ?
      .data                0x2000_0000             ?        ?
      .data + .bss + Heap  0x2000_0000   0x2000_6FFF*  28 KiB*  20,481 B  8,191 B  overrun

    * deduced

    note: the borders within .data + .bss + Heap aren't known, so it's checked as a whole

    overrun: .bss at 0x2000_0400 to 0x2000_5000 runs at least 1 B past the end of .bss

    The diagram adds up, but doesn't fix the numbers marked ?.
    The build has 1 problem.

    """
  list = ".data 0x20000000 0x400\n.bss 0x20000400 0x4C01"
  with_tool(least_heap, () => {
    expect run_command("map -", input: list) == CommandResult { exit_code: 1, stdout: expected }
  })
}

const bss_over_data = `
  0x2000_8000 +-------+
              | .bss  |
              +-------+
              | .data |
  0x2000_0000 +-------+
  `

test "a section that leaves no room for the box below it is misplaced" with scenarios {
  expected = """
    The tower at line 1 runs upward, by its addresses.
      region              first          last     size    used    left
      .bss                    ?   0x2000_7FFF*       ?
      .data         0x2000_0000             ?        ?
      .data + .bss  0x2000_0000   0x2000_7FFF*  32 KiB*  2 KiB  30 KiB

    * deduced

    note: the borders within .data + .bss aren't known, so it's checked as a whole

    misplaced: .bss at 0x2000_0000 to 0x2000_03FF isn't in the box named .bss

    The diagram adds up, but doesn't fix the numbers marked ?.
    The build has 1 problem.

    """
  list = ".bss 0x20000000 0x400\n.data 0x20001000 0x400"
  with_tool(bss_over_data, () => {
    expect run_command("map -", input: list) == CommandResult { exit_code: 1, stdout: expected }
  })
}

test "of two sections in the wrong order, the higher is misplaced" with scenarios {
  expected = """
    The tower at line 1 runs upward, by its addresses.
      region              first          last     size    used    left
      .bss                    ?   0x2000_7FFF*       ?
      .data         0x2000_0000             ?        ?
      .data + .bss  0x2000_0000   0x2000_7FFF*  32 KiB*  2 KiB  30 KiB

    * deduced

    note: the borders within .data + .bss aren't known, so it's checked as a whole

    misplaced: .data at 0x2000_1000 to 0x2000_13FF isn't in the box named .data

    The diagram adds up, but doesn't fix the numbers marked ?.
    The build has 1 problem.

    """
  list = ".data 0x20001000 0x400\n.bss 0x20000100 0x400"
  with_tool(bss_over_data, () => {
    expect run_command("map -", input: list) == CommandResult { exit_code: 1, stdout: expected }
  })
}

test "a .bss in Flash fails if its box is above the last known border" with scenarios {
  drawing = """
                +---------+
                | .bss    |
    0x2000_0000 +---------+
                :   ...   :
    0x0801_0000 +---------+
                | Flash   |
    0x0800_0000 +---------+
    """
  expected = """
    The tower at line 1 runs upward, by its addresses.
      region        first          last          size    used      left
      .bss    0x2000_0000             ?             ?
      (gap)   0x0801_0000   0x1FFF_FFFF*  393,152 KiB*
      Flash   0x0800_0000   0x0800_FFFF*       64 KiB*  256 B  65,280 B

    * deduced

    misplaced: .bss at 0x0800_0000 to 0x0800_00FF isn't in the box named .bss

    The diagram adds up, but doesn't fix the numbers marked ?.
    The build has 1 problem.

    """
  with_tool(drawing, () => {
    expect run_command("map -", input: ".bss 0x08000000 0x100")
      == CommandResult { exit_code: 1, stdout: expected }
  })
}

test "a .bss in Flash fails if its box is in a view of a RAM with no known end" with scenarios {
  drawing = `
                +----------+ ----- +----------+
                |          |       | .bss     |
                | RAM      |       +----------+
                |          |       | .data 1K |
    0x2000_0000 +----------+ ----- +----------+
                | reserved |
    0x0801_0000 +----------+
                | Flash    |
    0x0800_0000 +----------+
    `
  expected = """
    The tower at line 1 runs upward, by its addresses.
      region          first          last          size    used      left
      RAM       0x2000_0000             ?             ?
      reserved  0x0801_0000   0x1FFF_FFFF*  393,152 KiB*
      Flash     0x0800_0000   0x0800_FFFF*       64 KiB*  256 B  65,280 B

    The view of RAM at line 1 runs upward, like the tower that it's linked to.
      region        first          last    size    used   left
      .bss    0x2000_0400*            ?       ?
      .data   0x2000_0000*  0x2000_03FF*  1 KiB   128 B  896 B

    * deduced

    misplaced: .bss at 0x0800_1000 to 0x0800_10FF isn't in the box named .bss

    The diagram adds up, but doesn't fix the numbers marked ?.
    The build has 1 problem.

    """
  list = ".data 0x20000000 128\n.bss 0x08001000 256"
  with_tool(drawing, () => {
    expect run_command("map -", input: list) == CommandResult { exit_code: 1, stdout: expected }
  })
}

const least_gap = `
  0x2000_8000 +--------------+
              | Stack        |
              +--------------+
              | gap min 4K   |
              +--------------+
              | Variables    |
  0x2000_0000 +--------------+
  `

test "sections that squeeze out a gap fail" with scenarios {
  expected = """
    The tower at line 1 runs upward, by its addresses.
      region                         first          last     size     used   left
      Stack                              ?   0x2000_7FFF*       ?
      gap                                ?             ?        ?
      Variables                0x2000_0000             ?        ?
      Variables + gap + Stack  0x2000_0000   0x2000_7FFF*  32 KiB*  29 KiB  3 KiB

    * deduced

    note: the borders within Variables + gap + Stack aren't known, so it's checked as a whole

    misplaced: .stack at 0x2000_7000 to 0x2000_7FFF has to reach a gap, which is drawn as gap

    The diagram adds up, but doesn't fix the numbers marked ?.
    The build has 1 problem.

    """
  list = ".data 0x20000000 0x2000\n.bss 0x20002000 0x4400\n.stack 0x20007000 0x1000"
  with_tool(least_gap, () => {
    expect run_command("map -", input: list) == CommandResult { exit_code: 1, stdout: expected }
  })
}

test "sections may leave a gap just its least size" with scenarios {
  expected = """
    The tower at line 1 runs upward, by its addresses.
      region                         first          last     size     used   left
      Stack                              ?   0x2000_7FFF*       ?
      gap                                ?             ?        ?
      Variables                0x2000_0000             ?        ?
      Variables + gap + Stack  0x2000_0000   0x2000_7FFF*  32 KiB*  28 KiB  4 KiB

    * deduced

    note: the borders within Variables + gap + Stack aren't known, so it's checked as a whole

    The diagram adds up, but doesn't fix the numbers marked ?.
    The build fits.

    """
  list = ".data 0x20000000 0x2000\n.bss 0x20002000 0x4000\n.stack 0x20007000 0x1000"
  with_tool(least_gap, () => {
    expect run_command("map -", input: list) == CommandResult { stdout: expected }
  })
}

test "a section may be outside the map, start before it, or lie past its known borders"
    with scenarios {
  drawing = `
    low addresses
    +---------+
    | Boot 4K |
    +---------+ 2000h
    | App 8K  |
    +---------+
    | Free    |
    +---------+
    `
  list = ".c 0x4000 16\n.b 0xFF0 32\n.a 0x100 16"
  expected = """
    The tower at line 2 runs downward, by the words beside it.
      region   first     last    size   used     left
      Boot    0x1000*  0x1FFF*  4 KiB   16 B  4,080 B
      App     0x2000   0x3FFF*  8 KiB    0 B    8 KiB
      Free    0x4000*       ?       ?

    * deduced

    misplaced: .a at 0x0100 to 0x010F is outside the map
    overrun: .b at 0x0FF0 to 0x100F starts 16 B before Boot
    unchecked: .c at 0x4000 to 0x400F isn't between two borders that the diagram fixes

    The diagram adds up, but doesn't fix the numbers marked ?.
    The build has 3 problems.

    """
  with_tool(drawing, () => {
    expect run_command("map -", input: list) == CommandResult { exit_code: 1, stdout: expected }
  })
}
