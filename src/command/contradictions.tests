// Runs the whole command on drawings whose numbers can't all hold.
import server/scenarios { CommandResult, run_command }
import ../main { with_tool }

test "a contradiction lists the numbers behind it" with scenarios {
  input = "+----+ 0x0400 (last)\n| 1K |\n+----+ 0x0000"
  expected = """
    contradiction: line 2: (unnamed) is 1 KiB, which is 1 B too small, given that
        line 1: 0x0400 is the last byte of (unnamed)
        line 3: 0x0000 is the first byte of (unnamed)
      A last byte may be mixed up with a first.
    """
  with_tool(() => {
    run = run_command("-", input: input)
    expect run.exit_code == 1 and run.stdout.contains(expected)
  })
}

test "a contradiction is out by what all the kept numbers leave" with scenarios {
  drawing = """
    0x0808_0000 +-------------+
                | Settings 8K |
                +-------------+
                | App 512K    |
                +-------------+
                | Boot 32K    |
    0x0800_0000 +-------------+
    """
  expected = """
    The tower at line 1 runs upward, by its addresses.
      region          first          last      size
      Settings  0x0807_E000*  0x0807_FFFF*    8 KiB
      App       0x0800_8000*  0x0807_DFFF*  472 KiB*
      Boot      0x0800_0000   0x0800_7FFF*   32 KiB

    * deduced

    contradiction: line 4: App is 512 KiB, which is 40 KiB too large, given that
        line 1: 0x0808_0000 is the first byte after Settings
        line 2: Settings is 8 KiB
        line 6: Boot is 32 KiB
        line 7: 0x0800_0000 is the first byte of Boot

    The diagram has 1 contradiction. The tables leave out the number that each begins with.

    """
  with_tool(drawing, () => {
    expect run_command("map") == CommandResult { exit_code: 1, stdout: expected }
  })
}

test "a last byte that should be a first is blamed on the size, with a hint" with scenarios {
  drawing = `
    +-----------+ 0x1_0000 (last)
    | Flash 64K |
    +-----------+ 0x0_0000
    `
  expected = """
    The tower at line 1 runs upward, by its addresses.
      region        first          last       size
      Flash   0x0000_0000   0x0001_0000   65,537 B*

    * deduced

    contradiction: line 2: Flash is 64 KiB, which is 1 B too small, given that
        line 1: 0x1_0000 is the last byte of Flash
        line 3: 0x0_0000 is the first byte of Flash
      A last byte may be mixed up with a first. Write (last) or (first) after an address to say which.

    The diagram has 1 contradiction. The tables leave out the number that each begins with.

    """
  with_tool(drawing, () => {
    expect run_command("map") == CommandResult { exit_code: 1, stdout: expected }
  })
}
