// What the tests of several modules share.
import ./amounts { Amount }
import ./comparison { Comparison, compare }
import ./diagram { Diagram, read_diagram }
import ./memory_map { MemoryMap, deduce }
import ./readings { Direction }
import ./sections { Section, read_build }
import ./solver { Fact }

pub fn sized(from: Size, to: Size, least: Amount, most: Amount) -> Fact {
  Fact { from, to, least, most }
}

pub fn section(start: Amount, end: Amount) -> Section { Section { name: "s", start, end } }

pub fn map_of(drawing: Str, preferred: Direction? = none) -> MemoryMap {
  deduce(read_diagram(drawing), preferred)
}

pub fn comparison_of(map: MemoryMap, list: Str) -> Comparison { compare(map, read_build(list)) }

// Draws one box around some lines of text. `left` and `right` go beside the first line.
pub fn draw_box(inside: Str, left: Str = "", right: Str = "") -> Text {
  (indent, width) = (" ".repeat(left.char_count()), inside.char_count() + 1)
  rule = "{indent} +{"-".repeat(width)}+"
  var rows: List<Text> = [rule]
  for at, line in inside.split('\n').list() {
    walled = "|{line.pad_end(width)}|"
    rows.push(if at == 0 { "{left} {walled} {right}" } else { "{indent} {walled}" })
  }

  (rows + [rule]).join("\n")
}

pub fn box_of(inside: Str) -> Diagram { read_diagram(draw_box(inside)) }

pub type Spot = inside | left | right

// A box called Log, with some text in or beside it.
pub fn log_with(text: Str, spot: Spot) -> Diagram {
  read_diagram(match spot {
    :inside => draw_box(" Log {text}")
    :left => draw_box(" Log", left: text)
    :right => draw_box(" Log", right: text)
  })
}

pub fn messages(diagram: Diagram) -> List<Text> { diagram.notes.map(note => note.message) }

pub fn inexact_message(text: Str) -> Text {
  "{text} isn't used, since it may not be this box's exact size"
}
