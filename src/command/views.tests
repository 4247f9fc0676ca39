// Runs the whole command on drawings that have enlarged views.
import server/scenarios { CommandResult, run_command }
import ../main { with_tool }

test "a view's lines may be arrows" with scenarios {
  drawing = `
    0x1_0000 +-----------+ ------> +----------+
             |           |         | App 60K  |
             | Flash 64K |         +----------+
             |           |         | Boot 8K  |
    0x0_0000 +-----------+ <=====> +----------+
    `
  expected = """
    The tower at line 1 runs upward, by its addresses.
      region   first     last     size     used    left
      Flash   0x0000   0xFFFF*  64 KiB   12 KiB  52 KiB

    The view of Flash at line 1 runs upward, like the tower that it's linked to.
      region   first     last     size    used    left
      App     0x1000*  0xFFFF*  60 KiB   8 KiB  52 KiB
      Boot    0x0000*  0x0FFF*   4 KiB*  4 KiB     0 B  overrun

    * deduced

    contradiction: line 4: Boot is 8 KiB, which is 4 KiB too large, given that
        line 1: Flash and its view end together
        line 2: App is 60 KiB
        line 3: Flash is 64 KiB
        line 5: Flash and its view start together
    overrun: Boot at 0x0000 to 0x2FFF runs 8 KiB past the end of Boot

    The diagram has 1 contradiction. The tables leave out the number that each begins with.
    The build has 1 problem.

    """
  with_tool(drawing, () => {
    expect run_command("map -", input: "Boot 0 0x3000")
      == CommandResult { exit_code: 1, stdout: expected }
  })
}

test "a line between two touching views fixes the border that it leads to" with scenarios {
  drawing = `
    0x3_0000 +-------+ ----- +----------+
             | RAM   |       | Data     |
    0x2_0000 +-------+ ----- +----------+
             |       |       | App      |
             | Flash |       +----------+
             |       |       | Boot 8K  |
    0x1_0000 +-------+ ----- +----------+
    `
  expected = """
    The tower at line 1 runs upward, by its addresses.
      region        first          last     size     used    left
      RAM     0x0002_0000   0x0002_FFFF*  64 KiB*     0 B  64 KiB
      Flash   0x0001_0000   0x0001_FFFF*  64 KiB*  48 KiB  16 KiB

    The view of RAM + Flash at line 1 runs upward, like the tower that it's linked to.
      region        first          last     size     used    left
      Data    0x0002_0000*  0x0002_FFFF*  64 KiB*     0 B  64 KiB
      App     0x0001_2000*  0x0001_FFFF*  56 KiB*  48 KiB   8 KiB
      Boot    0x0001_0000*  0x0001_1FFF*   8 KiB      0 B   8 KiB

    * deduced

    The diagram adds up.
    The build fits.

    """
  with_tool(drawing, () => {
    expect run_command("map -", input: "App 0x12000 0xC000") == CommandResult { stdout: expected }
  })
}

test "parts that overflow the line between two touching views are a contradiction" with scenarios {
  drawing = `
    0x3_0000 +-------+ ----- +---------+
             | RAM   |       | Data    |
    0x2_0000 +-------+ ----- +---------+
             |       |       | App 60K |
             | Flash |       +---------+
             |       |       | Boot 8K |
    0x1_0000 +-------+ ----- +---------+
    `
  expected = """
    contradiction: line 6: Boot is 8 KiB, which is 4 KiB too large, given that
        line 3: a line joins the end of App to the end of Flash
        line 3: 0x2_0000 is the first byte of RAM
        line 4: App is 60 KiB
        line 7: 0x1_0000 is the first byte of Flash
        line 7: RAM + Flash and its view start together
    """
  with_tool(() => {
    run = run_command("-", input: drawing)
    expect run.exit_code == 1 and run.stdout.contains(expected)
    expect run.stdout.contains("The view of RAM + Flash at line 1 ")
  })
}

test "a gap is still one if a view enlarges it with its neighbors" with scenarios {
  drawing = """
    0x0801_0000 +-------------+-----+---------+
                | reserved 4K |     | Data    |
                +-------------+     +---------+
                | App 44K     |     | Code 8K |
                +-------------+-----+---------+
                | Boot 16K    |
    0x0800_0000 +-------------+
    """
  expected = """
    The tower at line 1 runs upward, by its addresses.
      region          first          last     size    used    left
      reserved  0x0800_F000*  0x0800_FFFF*   4 KiB   256 B
      App       0x0800_4000*  0x0800_EFFF*  44 KiB     0 B  44 KiB
      Boot      0x0800_0000   0x0800_3FFF*  16 KiB     0 B  16 KiB

    The view of reserved + App at line 1 runs upward, like the tower that it's linked to.
      region        first          last     size    used      left
      Data    0x0800_6000*  0x0800_FFFF*  40 KiB*  256 B  40,704 B
      Code    0x0800_4000*  0x0800_5FFF*   8 KiB     0 B     8 KiB

    * deduced

    misplaced: .log at 0x0800_F000 to 0x0800_F0FF starts in a gap, which is drawn as reserved

    The diagram adds up.
    The build has 1 problem.

    """
  with_tool(drawing, () => {
    expect run_command("map -", input: ".log 0x0800F000 0x100")
      == CommandResult { exit_code: 1, stdout: expected }
  })
}

test "a section has to be in the innermost view that names it" with scenarios {
  drawing = `
    +------------+---+--------+---+-----------+ 0x1_0000
    | .rodata 8K |   | .text  |   |           |
    +------------+   |        |   |           |
    | .text      |   |        |   | Flash     |
    +------------+---+--------+   |           |
                     | Boot   |   |           |
                     | 16K    |   |           |
                     +--------+---+-----------+ 0x0_0000
    `
  list = ".text 0xE000 256"
  expected = """
    The view of .text at line 1 runs upward, like the tower that it's linked to.
      region    first     last     size    used     left
      .rodata  0xE000*  0xFFFF*   8 KiB   256 B  7,936 B
      .text    0x4000*  0xDFFF*  40 KiB*    0 B   40 KiB

    The view of Flash at line 1 runs upward, like the tower that it's linked to.
      region   first     last     size    used      left
      .text   0x4000*  0xFFFF*  48 KiB*  256 B  48,896 B
      Boot    0x0000*  0x3FFF*  16 KiB     0 B    16 KiB

    The tower at line 1 runs upward, by its addresses.
      region   first     last     size    used      left
      Flash   0x0000   0xFFFF*  64 KiB*  256 B  65,280 B

    * deduced

    misplaced: .text at 0xE000 to 0xE0FF isn't in the box named .text

    The diagram adds up.
    The build has 1 problem.

    """
  with_tool(drawing, () => {
    expect run_command("map -", input: list) == CommandResult { exit_code: 1, stdout: expected }
  })
}

test "a box leaves a section to a view of it, past the known borders too" with scenarios {
  drawing = `
    +------------+-----+----------+
    | .data .bss |     | .bss     |
    |            |     +----------+
    |            |     | .data 1K |
    +------------+-----+----------+ 0x2000
    | Flash      |
    +------------+ 0x0000

    +-----+ 0x8000
    | RAM |
    +-----+ 0x2000
    `
  list = ".data 0x2000 128\n.bss 0x2080 16"
  expected = """
    The tower at line 1 runs upward, since its numbers add up better that way.
      region       first     last    size   used   left
      .data .bss  0x2000*       ?       ?
      Flash       0x0000   0x1FFF*  8 KiB*   0 B  8 KiB

    The view of .data .bss at line 1 runs upward, since its numbers add up better that way.
      region   first     last    size    used   left
      .bss    0x2400*       ?       ?
      .data   0x2000   0x23FF*  1 KiB   144 B  880 B

    The tower at line 9 runs upward, by its addresses.
      region   first     last     size    used      left
      RAM     0x2000   0x7FFF*  24 KiB*  144 B  24,432 B

    * deduced

    misplaced: .bss at 0x2080 to 0x208F isn't in the box named .bss

    The diagram adds up, but doesn't fix the numbers marked ?.
    The build has 1 problem.

    """
  with_tool(drawing, () => {
    expect run_command("map -", input: list) == CommandResult { exit_code: 1, stdout: expected }
  })
}
