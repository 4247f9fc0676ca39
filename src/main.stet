// memmap DIAGRAM [SECTIONS] [--by-box] [--room] [--spare NAME=SIZE]...
//
// Exits with 0 if all is well, 1 if it found a problem, 2 for input that it can't read, and 3 if
// its output was lost.
import cli
import io
import printf
import system
import ./breakdown { find_breakdowns }
import ./comparison { Comparison, compare }
import ./diagram { read_diagram }
import ./grid { Unreadable }
import ./memory_map { MemoryMap, deduce }
import ./readings { Direction }
import ./report
import ./requests { read_requests }
import ./room { Room, find_room }
import ./sections { Build, read_build }

// Reads a memory map that's drawn as towers of boxes, deduces its missing numbers, and checks a
// build's sections against it.
data Options {
  diagram: cli.FileOrDash,  // the drawing, as text
  // lines of NAME START SIZE [LOAD], or what objdump -h or size -A prints
  sections: cli.FileOrDash?,
  direction: Direction?,  // which way addresses grow, where the drawing doesn't say
  explain: Bool,          // list how each number in the drawing was read
  by_box: Bool,           // fill in used and left for each box that shares a row
  room: Bool,             // list how far each section can grow
  spare: List<Text>,      // fail unless the section NAME can grow by SIZE, as in .bss=2K
}

Options is cli.Cli {
  diagram as "DIAGRAM",
  sections as "SECTIONS",
  direction as "--direction",
  spare as "--spare NAME=SIZE"
}

// The first of the options given that are about a build.
fn Options.first_needing_sections(self) -> Text? {
  if @room { return "--room" }
  if not @spare.is_empty() { return "--spare" }
  if @by_box { "--by-box" } else { none }
}

type BadInput { message: Text }

// Reads a file, and names it in any complaint about what it holds.
fn load<T: Owned>(file: cli.FileOrDash, parse: fn(Str) -> T fails Unreadable) -> T {
  name = if file.file() is none { "standard input" } else { file.text() }
  bytes = io.reader_or_stdin(file.path()).read_all() catch e {
    fail BadInput { message: "{e.unquoted()}" }
  }

  text = bytes.utf8() else fail BadInput { message: "{name}: it isn't UTF-8 text" }
  parse(text) catch e {
    location = if e.line is some(line) { "{name}:{line}" } else { "{name}" }
    fail BadInput { message: "{location}: {e.message}" }
  }
}

// The claims tell the build as given from the grown ones by this name.
fn compare_given(map: MemoryMap, build: Build) -> Comparison {
  claim identical(result, compare(map, build))

  compare(map, build)
}

spec fn found_nothing_wrong() -> Bool {
  (every deduce(_, _) returned map { map.contradictions.is_empty() })
    and (every compare_given(_, _) returned found { found.problems.is_empty() })
    and every find_room(_, _, _, _) returned room { room.shortfalls.is_empty() }
}

fn run(options: Options) -> u8 {
  // It exits with 0 or 1 only once the map is worked out, and any build is compared with it.
  claim before deduce(diagram, _) {
    any read_diagram(_) returned read { identical(read, diagram) }
  }

  claim before compare_given(map, build) {
    (any deduce(_, _) returned deduced { identical(deduced, map) })
      and any read_build(_) returned read { identical(read, build) }
  }

  claim before find_room(map, given, wants_figures, requests) {
    (any deduce(_, _) returned deduced { identical(deduced, map) })
      and (any compare_given(_, _) returned found { identical(found, given) })
      and wants_figures == options.room
      and any read_requests(texts) returned read { texts == options.spare and read == requests }
  }

  claim if succeeds {
    deduce returned _
      and (compare_given returned _) == (options.sections is not none)
      and (find_room returned _) == (options.sections is not none)
  }

  // The report is of what was found.
  claim before report.render(map, comparison, _, room, _) {
    (every deduce(_, _) returned deduced { identical(deduced, map) })
      and (every compare_given(_, _) returned found { identical(some(found), comparison) })
      and every find_room(_, _, _, _) returned found { identical(found, room) }
  }

  // It exits with 0 only if there's no contradiction and no problem, and with 1 only if there is.
  // So --room and --spare can't make a build pass, and --by-box has no say.
  claim if succeeds {
    result == 3 or result == if found_nothing_wrong() { 0 } else { 1 }
  }

  if options.diagram.file() is none and options.sections is some(file) and file.file() is none {
    fail BadInput { message: "only one of DIAGRAM and SECTIONS can be standard input" }
  }

  if options.sections is none and options.first_needing_sections() is some(option) {
    fail BadInput { message: "{option} needs a list of sections" }
  }

  requests = read_requests(options.spare) catch e { fail BadInput { message: e.message } }
  map = load(options.diagram, text => deduce(read_diagram(text), options.direction))
  comparison = if options.sections is some(file) {
    some(compare_given(map, load(file, text => read_build(text))))
  } else {
    none
  }

  room = if comparison is some(found) {
    find_room(map, found, options.room, requests) catch e { fail BadInput { message: e.message } }
  } else {
    Room {}
  }

  breakdowns = if options.by_box and comparison is some(found) {
    find_breakdowns(map, found)
  } else {
    []
  }

  // A section's name could hold anything.
  output = report.render(map, comparison, options.explain, room, breakdowns)
    .lines()
    .map(line => "{printf.replace_control_chars(line)}\n")
    .join("")
  io.with_stdout(add => add(output)) catch e {
    return io.report(3, "memmap: the output is incomplete: {e}")
  }

  has_problems = comparison is some(found) and not found.problems.is_empty()
  if has_problems or not room.shortfalls.is_empty() or not map.contradictions.is_empty() {
    1
  } else {
    0
  }
}

fn main() -> u8 {
  claim run called or cli.read failed _
  claim every run(_) returned code { result == code }
  claim if run failed _ { result == 2 }

  options = cli.read<Options>("memmap") catch e { return cli.report(e) }
  run(options) catch e { io.report(2, "memmap: {system.unquoted_line(e.message)}") }
}
