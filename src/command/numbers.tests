// Runs the whole command on drawings, to see how their numbers are read and which way their towers
// run.
import server/scenarios { CommandResult, run_command }
import ../main { with_tool }

test "a count of pages or sectors is multiplied by their size" with scenarios {
  drawing = """
    0x0801_0000 +--------------------------+
                | EEPROM (2 pages of 2 KB) |
                +--------------------------+
                | App                      |
                +--------------------------+
                | Boot 2 sectors x 8K      |
    0x0800_0000 +--------------------------+
    """
  expected = """
    The tower at line 1 runs upward, by its addresses.
      region        first          last     size
      EEPROM  0x0800_F000*  0x0800_FFFF*   4 KiB
      App     0x0800_4000*  0x0800_EFFF*  44 KiB*
      Boot    0x0800_0000   0x0800_3FFF*  16 KiB

    * deduced

    The diagram adds up.

    """
  with_tool(drawing, () => {
    expect run_command("map") == CommandResult { stdout: expected }
  })
}

test "a page's size, or a size in words, isn't the box's size" with scenarios {
  drawing = """
    0x0801_0000 +------------------+
                | Log, pages of 2K |
                +------------------+
                | App 32K          |
                +------------------+
                | Boot 4K words    |
    0x0800_0000 +------------------+
    """
  expected = """
    The tower at line 1 runs upward, by its addresses.
      region                 first          last     size
      Log pages of 2K            ?   0x0800_FFFF*       ?
      App                        ?             ?   32 KiB
      Boot 4K words    0x0800_0000             ?        ?

    * deduced

    The diagram adds up, but doesn't fix the numbers marked ?.

    """
  with_tool(drawing, () => {
    expect run_command("map") == CommandResult { stdout: expected }
  })
}

test "part of a number isn't taken for an exact size" with scenarios {
  drawing = """
    0x2001_0000 +-------------+
                | Stack min   |
                | 2K          |
                +-------------+
                | Heap 4-8K   |
                +-------------+
                | Log         | 8K+
                +-------------+
                | Trace .5K   |
                +-------------+
                | Slot 0 - 8K |
    0x2000_0000 +-------------+
    """
  expected = """
    The tower at line 1 runs upward, by its addresses.
      region           first          last    size
      Stack min            ?   0x2000_FFFF*      ?
      Heap                 ?             ?       ?
      Log                  ?             ?       ?
      Trace      0x2000_2000*            ?       ?
      Slot 0     0x2000_0000   0x2000_1FFF*  8 KiB

    * deduced

    note: line 3: 2K isn't used, since it may not be this box's exact size
    note: line 5: 4-8K isn't used, since it may not be this box's exact size
    note: line 7: 8K+ isn't used, since it may not be this box's exact size
    note: line 9: .5K isn't used, since it may not be this box's exact size

    The diagram adds up, but doesn't fix the numbers marked ?.

    """
  with_tool(drawing, () => {
    expect run_command("map") == CommandResult { stdout: expected }
  })
}

test "a size that spans several boxes isn't that of one" with scenarios {
  drawing = """
    0x2001_0000 +---------+  ^
                | Stack   |  |
                +---------+  |
                | Heap    |  | 64K
                +---------+  |
                | Vars 8K |  |
    0x2000_0000 +---------+  v
    """
  expected = """
    The tower at line 1 runs upward, by its addresses.
      region        first          last    size
      Stack             ?   0x2000_FFFF*      ?
      Heap    0x2000_2000*            ?       ?
      Vars    0x2000_0000   0x2000_1FFF*  8 KiB

    * deduced

    note: line 4: 64K isn't used, since it may not be this box's exact size

    The diagram adds up, but doesn't fix the numbers marked ?.

    """
  with_tool(drawing, () => {
    expect run_command("map") == CommandResult { stdout: expected }
  })
}

test "one term of a sum isn't a border's address" with scenarios {
  drawing = `
    +-------+ 0x2000_8000
    | Stack |
    +-------+ 0x2000_8000 - STACK_SIZE
    | Heap  |
    +-------+ 0x2000_1000 + BSS_SIZE
    | .bss  |
    +-------+ 0x2000_0000
    `
  expected = """
    The tower at line 1 runs upward, by its addresses.
      region                     first          last     size    used    left
      Stack                          ?   0x2000_7FFF*       ?
      Heap                           ?             ?        ?
      .bss                 0x2000_0000             ?        ?
      .bss + Heap + Stack  0x2000_0000   0x2000_7FFF*  32 KiB*  5 KiB  27 KiB

    * deduced

    note: line 3: 0x2000_8000 isn't used, since it doesn't clearly belong to a border or a box
    note: line 5: 0x2000_1000 isn't used, since it doesn't clearly belong to a border or a box
    note: the borders within .bss + Heap + Stack aren't known, so it's checked as a whole

    The diagram adds up, but doesn't fix the numbers marked ?.
    The build fits.

    """
  with_tool(drawing, () => {
    expect run_command("map -", input: ".bss 0x20000000 0x1400")
      == CommandResult { stdout: expected }
  })
}

test "one term of a sum isn't a box's size" with scenarios {
  drawing = `
    0x0801_0000 +-----------------------+
                | Settings 2 * 1K       |
                +-----------------------+
                | Log N * 4K            |
                +-----------------------+
                | App 64K - BOOT_SIZE   |
                +-----------------------+
                | Boot 16K - main image |
    0x0800_0000 +-----------------------+
    `
  expected = """
    The tower at line 1 runs upward, by its addresses.
      region                 first          last     size
      Settings         0x0800_F800*  0x0800_FFFF*   2 KiB
      Log N                      ?   0x0800_F7FF*       ?
      App BOOT_SIZE    0x0800_4000*            ?        ?
      Boot main image  0x0800_0000   0x0800_3FFF*  16 KiB

    * deduced

    note: line 4: 4K isn't used, since it may not be this box's exact size
    note: line 6: 64K isn't used, since it may not be this box's exact size

    The diagram adds up, but doesn't fix the numbers marked ?.

    """
  with_tool(drawing, () => {
    expect run_command("map") == CommandResult { stdout: expected }
  })
}

test "--direction settles a tower that could run either way" with scenarios {
  input = "+------+\n| A 1K |\n+------+ 0x8000\n| B    |\n+------+"
  with_tool(() => {
    expect run_command("-", input: input) == CommandResult {
      exit_code: 2,
      stderr: "memmap: standard input:1: this tower could run either way: write a second address, or pass --direction\n",
    }

    run = run_command("- --direction downward", input: input)
    expect run.exit_code == 0 and run.stdout.contains("0x7C00*  0x7FFF*")
    expect run.stdout.ends_with("doesn't fix the numbers marked ?.\n")
  })
}

test "a remark on which way a stack grows doesn't turn its tower over" with scenarios {
  drawing = `
                +----------+
                | Stack 4K | grows toward lower addresses
                +----------+
                | .bss 28K |
    0x2000_0000 +----------+
    `
  expected = """
    The tower at line 1 runs upward, assuming that its lone address is its base.
      region        first          last     size    used      left
      Stack   0x2000_7000*  0x2000_7FFF*   4 KiB     0 B     4 KiB
      .bss    0x2000_0000   0x2000_6FFF*  28 KiB   256 B  28,416 B

    * deduced

    The diagram adds up.
    The build fits.

    """
  with_tool(drawing, () => {
    expect run_command("map -", input: ".bss 0x20000000 0x100")
      == CommandResult { stdout: expected }
  })
}

test "--explain shows which numbers are offsets, and which are part of something larger"
    with scenarios {
  drawing = `
    0x0800_8000 +------------------+
                | App BASE + 0x400 |
                +------------------+ 0x0800_2000 - 1
                | Log 4-8K         |
                +------------------+ +0x1000
                | Boot 4K          |
    0x0800_0000 +------------------+
    `
  expected = """
    line 1: 0x0800_8000 is the first byte after App BASE 0x400
    line 5: the offset 0x1000 is the first byte of Log
    line 6: Boot is 4 KiB
    line 7: 0x0800_0000 is the first byte of Boot

    The tower at line 1 runs upward, by its addresses.
      region                first          last    size
      App BASE 0x400            ?   0x0800_7FFF*      ?
      Log             0x0800_1000*            ?       ?
      Boot            0x0800_0000   0x0800_0FFF*  4 KiB

    * deduced

    note: line 3: 0x0800_2000 isn't used, since it doesn't clearly belong to a border or a box
    note: line 4: 4-8K isn't used, since it may not be this box's exact size

    The diagram adds up, but doesn't fix the numbers marked ?.

    """
  with_tool(drawing, () => {
    expect run_command("map --explain") == CommandResult { stdout: expected }
  })
}
