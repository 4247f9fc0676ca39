// Words the results for a terminal.
import unicode
import ./amounts { address_text, size_text }
import ./facts { Reason }
import ./memory_map { Contradiction, Known, MemoryMap, Region, Stack }

// A cell of a table. A star follows a number that was deduced.
fn cell(known: Known?, text: fn(i128) -> Text) -> Text {
  number = known else return "? "
  text(number.value) + if number.is_written { " " } else { "*" }
}

// All addresses are as wide as the highest.
fn address_digits(map: MemoryMap) -> Int {
  var digits = 4
  for stack in map.stacks {
    for region in stack.regions {
      for address in [region.start?.value else 0, (region.end?.value else 0) - 1] {
        while address >> (4 * digits) > 0 { digits += 4 }
      }
    }
  }

  digits
}

fn region_cells(region: Region, digits: Int) -> List<Text> {
  size = cell(region.size, bytes => size_text(bytes))
  is_empty = region.size?.value == 0
  if is_empty { return ["  {region.name}", "- ", "- ", size] }
  [
    "  {region.name}",
    cell(region.start, start => address_text(start, digits)),
    cell(region.end, end => if end == 0 { "-" } else { address_text(end - 1, digits) }),
    size,
  ]
}

fn heading(stack: Stack) -> Text {
  subject = if stack.enlarges.is_empty() {
    "The tower"
  } else {
    "The view of {stack.enlarges.join(" and ")}"
  }

  "{subject} at line {stack.row + 1} runs {stack.course.direction.name}, {stack.course.basis.text}.\n"
}

fn table_of(rows: [List<Text>]) -> Text {
  table = unicode.format_table(rows, [:left, :right, :right, :right, :right, :right])
  table.lines().map(line => "{line.trim_end()}\n").join("")
}

fn reason_line(reason: Reason) -> Text { "line {reason.row + 1}: {reason.text}" }

fn contradiction_text(found: Contradiction) -> Text {
  is_size = found.set_aside.source is :size
  how = if found.is_too_large {
    if is_size { "too large" } else { "too high" }
  } else {
    if is_size { "too small" } else { "too low" }
  }

  var text =
    "contradiction: {reason_line(found.set_aside)}, which is {size_text(found.excess)} {how}"
  text.add(if found.others.is_empty() { "\n" } else { ", given that\n" })
  for reason in found.others { text.add("    {reason_line(reason)}\n") }
  has_address = (found.others + [found.set_aside]).any(reason => reason.source is :address(_))
  if found.excess == 1 and found.is_exact and has_address {
    text.add(
      "  A last byte may be mixed up with a first. Write (last) or (first) after an address to say which.\n"
    )
  }

  text
}

fn verdict(map: MemoryMap) -> Text {
  if not map.contradictions.is_empty() {
    count = map.contradictions.size.with_noun("contradiction", "contradictions")
    return "The diagram has {count}. The tables leave out the number that each begins with.\n"
  }

  is_complete = map.stacks.all(stack => {
    stack.regions.all(region => region.start is not none and region.end is not none)
  })

  if is_complete {
    "The diagram adds up.\n"
  } else {
    "The diagram adds up, but doesn't fix the numbers marked ?.\n"
  }
}

pub fn render(map: MemoryMap, explains: Bool) -> Text {
  digits = address_digits(map)
  var paragraphs = List<Text>()
  if explains {
    paragraphs.push(map.readings.map(reason => "{reason_line(reason)}\n").join(""))
  }

  for stack in map.stacks {
    var rows: List<List<Text>> = [["  region", "first ", "last ", "size "]]
    for region in stack.regions { rows.push(region_cells(region, digits)) }
    paragraphs.push(heading(stack) + table_of(rows))
  }

  paragraphs.push("* deduced\n")
  paragraphs.push(map.notes.map(note => "note: line {note.row + 1}: {note.message}\n").join(""))
  paragraphs.push(map.contradictions.map(found => contradiction_text(found)).join(""))
  paragraphs.push(verdict(map))
  paragraphs.filter(paragraph => not paragraph.is_empty()).join("\n")
}
