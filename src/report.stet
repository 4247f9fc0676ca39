// Words the results for a terminal.
import unicode
import ./amounts { address_text, size_text }
import ./breakdown { BoxUsage, Breakdown }
import ./comparison { Comparison }
import ./facts { Reason }
import ./fit { Span }
import ./memory_map { Contradiction, Known, MemoryMap, Region, SolvedTower }
import ./room { Figure, Room, Shortfall }
import ./usage { Usage }

// A cell of a table. A star follows a number that was deduced.
fn cell(known: Known?, text: fn(i128) -> Text) -> Text {
  number = known else return "? "
  text(number.value) + if number.is_written { " " } else { "*" }
}

fn region_cells(region: Region, digits: Int) -> List<Text> {
  size = cell(region.size, bytes => size_text(bytes))
  is_empty = region.size?.value == 0
  if is_empty { return ["  {region.name}", "- ", "- ", size] }
  [
    "  {region.name}",
    cell(region.start, start => address_text(start, digits)),
    cell(region.end, end => if end == 0 { "-" } else { address_text(end - 1, digits) }),
    size,
  ]
}

fn heading(tower: SolvedTower) -> Text {
  subject = if tower.is_view() { "The view of {tower.enlarges.join(" and ")}" } else { "The tower" }

  "{subject} at line {tower.row + 1} runs {tower.course.direction.name}, {tower.course.basis.text}.\n"
}

fn table_of(rows: [List<Text>]) -> Text {
  table = unicode.format_table(rows, [:left, :right, :right, :right, :right, :right, :left])
  table.lines().map(line => "{line.trim_end()}\n").join("")
}

fn usage_cells(usage: Usage) -> List<Text> {
  if usage.area.span.is_gap {
    return if usage.used == 0 { [] } else { [size_text(usage.used)] }
  }

  [size_text(usage.used), size_text(usage.left), if usage.is_overrun { "overrun" } else { "" }]
}

fn box_cells(box: BoxUsage) -> List<Text> {
  [size_text(box.used), box.left.map(left => size_text(left)) else "?"]
}

// Regions with no known border between them have a row of their own, for the room that they share.
fn shared_row(usage: Usage, digits: Int) -> List<Text> {
  Span { start, end, is_gap } = usage.area.span
  region = Region {
    name: usage.area.name(),
    is_gap,
    start: Known { value: start, is_written: usage.area.regions[0].start?.is_written == true },
    end: Known { value: end, is_written: usage.area.regions.last()?.end?.is_written == true },
    size: Known { value: end - start, is_written: false },
  }

  region_cells(region, digits) + usage_cells(usage)
}

// `usages` and `breakdowns` are those of this tower. There are no usages without a build.
fn tower_text(tower: SolvedTower, usages: [Usage]?, breakdowns: [Breakdown], digits: Int) -> Text {
  var titles: List<Text> = ["  region", "first ", "last ", "size "]
  if usages is not none { titles += ["used", "left"] }
  var rows = tower.regions.map(region => region_cells(region, digits))
  for usage in usages else [] {
    if usage.area.regions.size == 1 {
      rows[tower.position_of(usage.area.first_rank)].append(usage_cells(usage))
    } else {
      rows.push(shared_row(usage, digits))
    }
  }

  for Breakdown { shared, boxes } in breakdowns {
    for member, box in boxes {
      if shared.area.regions[member].is_gap { continue }
      rows[tower.position_of(shared.area.first_rank + member)].append(box_cells(box))
    }
  }

  heading(tower) + table_of([titles] + rows)
}

fn figures_text(figures: [Figure]) -> Text {
  if figures.is_empty() { return "" }
  var rows: List<List<Text>> = [["  section", "size", "can grow", "with one byte more"]]
  for Figure { section, growth, problem } in figures {
    rows.push([
      "  {section.name}",
      size_text(section.end - section.start),
      size_text(growth),
      problem,
    ])
  }

  "Room to grow, one section at a time:\n"
    + unicode.format_table(rows, [:left, :right, :right, :left])
}

fn shortfall_line(shortfall: Shortfall) -> Text {
  Shortfall { name, asked, possible } = shortfall
  "tight: {name} can grow by only {size_text(possible)} of the {size_text(asked)} asked\n"
}

fn reason_line(reason: Reason) -> Text { "line {reason.row + 1}: {reason.text}" }

fn contradiction_text(found: Contradiction) -> Text {
  is_size = found.set_aside.source is :size
  how = if found.is_too_large {
    if is_size { "too large" } else { "too high" }
  } else {
    if is_size { "too small" } else { "too low" }
  }

  var text =
    "contradiction: {reason_line(found.set_aside)}, which is {size_text(found.excess)} {how}"
  text.add(if found.others.is_empty() { "\n" } else { ", given that\n" })
  for reason in found.others { text.add("    {reason_line(reason)}\n") }
  has_address = (found.others + [found.set_aside]).any(reason => reason.source is :address(_))
  if found.excess == 1 and found.is_exact and has_address {
    text.add(
      "  A last byte may be mixed up with a first. Write (last) or (first) after an address to say which.\n"
    )
  }

  text
}

fn verdict(map: MemoryMap) -> Text {
  claim result.starts_with("The diagram adds up") == map.contradictions.is_empty()

  if not map.contradictions.is_empty() {
    count = map.contradictions.size.with_noun("contradiction", "contradictions")
    return "The diagram has {count}. The tables leave out the number that each begins with.\n"
  }

  is_complete = map.towers.all(tower => {
    tower.regions.all(region => region.start is not none and region.end is not none)
  })

  if is_complete {
    "The diagram adds up.\n"
  } else {
    "The diagram adds up, but doesn't fix the numbers marked ?.\n"
  }
}

fn build_notes(comparison: Comparison) -> Text {
  var text = ""
  for usage in comparison.usages {
    if usage.area.regions.size > 1 and usage.used > 0 {
      text.add(
        "note: the borders within {usage.area.name()} aren't known, so it's checked as a whole\n"
      )
    }
  }

  if comparison.build.lacks_load_addresses {
    text.add(
      "note: size -A has no load addresses, so load images aren't counted. objdump -h has them\n"
    )
  }

  text
}

fn build_verdict(comparison: Comparison, room: Room, map: MemoryMap) -> Text {
  spec has_no_problem = comparison.problems.is_empty() and room.shortfalls.is_empty()
  claim result.starts_with("The build fits") == has_no_problem
  claim (result == "The build fits.\n") == (has_no_problem and map.contradictions.is_empty())

  count = comparison.problems.size + room.shortfalls.size
  if count > 0 {
    return "The build has {count.with_noun("problem", "problems")}.\n"
  }

  if map.contradictions.is_empty() {
    "The build fits.\n"
  } else {
    "The build fits the numbers that are left.\n"
  }
}

pub fn render(
  map: MemoryMap,
  comparison: Comparison?,
  explains: Bool,
  room: Room = Room {},
  breakdowns: [Breakdown] = [],
) -> Text {
  // The report ends with the verdicts.
  claim result.ends_with(
    verdict(map) + if comparison is some(found) { build_verdict(found, room, map) } else { "" }
  )

  var paragraphs = List<Text>()
  if explains {
    paragraphs.push(map.readings.map(reason => "{reason_line(reason)}\n").join(""))
  }

  for index, tower in map.towers {
    usages = comparison.map(found => found.usages.filter(usage => usage.area.tower == index))
    by_box = breakdowns.filter(breakdown => breakdown.shared.area.tower == index)
    paragraphs.push(tower_text(tower, usages, by_box, map.address_digits))
  }

  var notes = map.notes.map(note => "note: line {note.row + 1}: {note.message}\n").join("")
  var problems = map.contradictions.map(found => contradiction_text(found)).join("")
  var verdicts = verdict(map)
  if comparison is some(found) {
    notes.add(build_notes(found))
    for problem in found.problems { problems.add("{problem.kind.name}: {problem.message}\n") }
    for shortfall in room.shortfalls { problems.add(shortfall_line(shortfall)) }
    verdicts.add(build_verdict(found, room, map))
  }

  if room.is_withheld {
    notes.add(
      "note: the room to grow isn't worked out, since the diagram or the build has a problem\n"
    )
  }

  paragraphs += ["* deduced\n", figures_text(room.figures), notes, problems, verdicts]
  paragraphs.filter(paragraph => not paragraph.is_empty()).join("\n")
}
