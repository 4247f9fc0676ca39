// memmap DIAGRAM
//
// Exits with 0 if all is well, 1 if it found a problem, 2 for input that it can't read, and 3 if
// its output was lost.
import cli
import io
import system
import ./diagram { read_diagram }
import ./grid { Unreadable }
import ./memory_map { deduce }
import ./readings { Direction }
import ./report

// Reads a memory map that's drawn as towers of boxes, and deduces its missing numbers.
data Options {
  diagram: cli.FileOrDash,  // the drawing, as text
  direction: Direction?,    // which way addresses grow, where the drawing doesn't say
  explain: Bool,            // list how each number in the drawing was read
}

Options is cli.Cli { diagram as "DIAGRAM", direction as "--direction" }

type BadInput { message: Text }

// Reads a file, and names it in any complaint about what it holds.
fn load<T: Owned>(file: cli.FileOrDash, parse: fn(Str) -> T fails Unreadable) -> T {
  name = if file.file() is none { "standard input" } else { file.text() }
  bytes = io.reader_or_stdin(file.path()).read_all() catch e {
    fail BadInput { message: "{e.unquoted()}" }
  }

  text = bytes.utf8() else fail BadInput { message: "{name}: it isn't UTF-8 text" }
  parse(text) catch e {
    place = if e.line is some(line) { "{name}:{line}" } else { "{name}" }
    fail BadInput { message: "{place}: {e.message}" }
  }
}

fn run(options: Options) -> u8 {
  map = load(options.diagram, text => deduce(read_diagram(text), options.direction))
  io.with_stdout(add => add(report.render(map, options.explain))) catch e {
    return io.report(3, "memmap: the output is incomplete: {e}")
  }

  if map.contradictions.is_empty() { 0 } else { 1 }
}

fn main() -> u8 {
  options = cli.read<Options>("memmap") catch e { return cli.report(e) }
  run(options) catch e { io.report(2, "memmap: {system.unquoted_line(e.message)}") }
}
