// These tests run the real main on a simulated machine. Those here are about the command line and
// damaged input, and command/ has a file for each other subject.
import server/scenarios { CommandResult, run_command, start_command }
import ./helpers { comparison_of, map_of }

const board_file: [u8] = embed "../examples/board.txt"
const sections_file: [u8] = embed "../examples/sections.txt"
pub const board: Text = board_file.utf8_lossy()
pub const board_sections: Text = sections_file.utf8_lossy()

// Runs a scene on a machine that has the tool, and a drawing in a file called map.
pub fn with_tool(map: Str = "", scene: fn()) {
  scenarios.run(main, autostart: false, files: [("map", map)], scene)
}

test "prints the map with its deduced numbers" with scenarios {
  expected = """
    The tower at line 1 runs upward, by its addresses.
      region          first          last          size
      SRAM      0x2000_0000*  0x2001_FFFF       128 KiB
      reserved  0x0808_0000*  0x1FFF_FFFF*  392,704 KiB*
      Flash     0x0800_0000   0x0807_FFFF*      512 KiB

    The view of Flash at line 2 runs upward, like the tower that it's linked to.
      region             first          last      size
      Settings     0x0807_E000*  0x0807_FFFF*    8 KiB
      (gap)        0x0807_0000   0x0807_DFFF*   56 KiB*
      Application  0x0800_8000*  0x0806_FFFF*  416 KiB*
      Bootloader   0x0800_0000*  0x0800_7FFF*   32 KiB

    * deduced

    The diagram adds up.

    """
  with_tool(board, () => {
    expect run_command("map") == CommandResult { stdout: expected }
    expect run_command("map --explain").stdout
      .starts_with("line 1: 0x2001_FFFF is the last byte of SRAM\n")
  })
}

test "a missing file, and help" with scenarios {
  with_tool(() => {
    expect run_command("x")
      == CommandResult { exit_code: 2, stderr: "memmap: x: no such file or folder\n" }
    expect run_command("--help").stdout.contains("usage")
  })
}

test "a drawing that can't be read is refused, with its file and line" with scenarios {
  drawing = `
    0x2000 +--------+
           | App    |
           +--------+
           | Boot 4K |
    0x0000 +--------+
    `
  stderr = "memmap: map:4: this box isn't closed, or its walls and corners don't line up\n"
  with_tool(drawing, () => {
    expect run_command("map") == CommandResult { exit_code: 2, stderr }
  })
}

test "--room, --spare and --by-box need a list of sections" with scenarios {
  (option, value) = each(("--room", ""), ("--spare", ".bss=1K"), ("--by-box", ""))
  stderr = "memmap: {option} needs a list of sections\n"
  with_tool(board, () => {
    expect run_command("map {option} {value}") == CommandResult { exit_code: 2, stderr }
  })
}

test "of the options that need a list of sections, the refusal names one" with scenarios {
  (options, named) =
    each(("--by-box --spare .bss=1K --room", "--room"), ("--by-box --spare .bss=1K", "--spare"))
  with_tool(board, () => {
    expect run_command("map {options}")
      == CommandResult { exit_code: 2, stderr: "memmap: {named} needs a list of sections\n" }
  })
}

test "a reader that goes away ends the tool with 141" with scenarios {
  with_tool(board, () => {
    process = start_command("map")
    process.close_output()
    expect process.wait_for_exit(1m) == 141
  })
}

const damage: List<Text> = [
  " ",
  "+",
  "-",
  "|",
  "/",
  "\\",
  ".",
  "\n",
  "0",
  "F",
  "K",
  "x",
  "闪",
  "\t",
  "(last)",
  " 0x0 ",
  " 0 B ",
  "$",
  "@",
  "0xFFFFFFFFFFFFFFFF ",
  "+---+",
]

fn damaged(text: Str, edits: [(u16, u8, Bool)]) -> Text {
  var pieces = text.char_list().map(c => "{c}")
  for (position, choice, is_inserted) in edits.first_items(6) {
    edit piece = pieces[Int(position) * 7919 % pieces.size]
    piece = damage[Int(choice) % damage.size] + if is_inserted { piece } else { "" }
  }

  pieces.join("")
}

fn report_on(drawing: Str, list: Str) -> Text {
  map = map_of(drawing)
  found = comparison_of(map, list)
  report.render(map, found, true, breakdowns: find_breakdowns(map, found))
}

test "damaged input is reported on or refused, with no panic" (
  edits: List<(u16, u8, Bool)>,
  is_list: Bool,
) {
  (drawing, list) = (board, board_sections)
  output = (if is_list {
    report_on(drawing, damaged(list, edits))
  } else {
    report_on(damaged(drawing, edits), list)
  }) catch e {
    e.message
  }

  expect not output.is_empty()
}
