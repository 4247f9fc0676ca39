import ./amounts { Amount }
import ./helpers { section, sized }
import ./leeway { find_extremes }
import ./solver { sift }

fn gap(low: Size, high: Size) -> Obstacle {
  Obstacle { name: "gap", part: :gap(Ends { low, high }) }
}

fn hits(facts: [Fact], gaps: [Obstacle], sections: [Section]) -> List<Size?> {
  find_hits(find_extremes(5, facts), facts, gaps, sections).hits
}

const far: Amount = 1 << 60

// A gap, a box of 8 bytes and another gap, which have 9 bytes together and end by `far`.
const linked = [
  sized(1, 2, 0, far),
  sized(2, 3, 8, 8),
  sized(3, 4, 0, far),
  sized(1, 4, 9, 9),
  sized(0, 4, 0, far),
]

test "gaps that can't both be empty get past a huge section without a step for each byte" {
  gaps = [gap(1, 2), gap(3, 4)]
  expect hits(linked, gaps, [section(0, far - 1)]) == [none]
  expect hits(linked, gaps, [section(0, far)]) == [1]
}

// The next tests draw two gaps among four points, and try every layout of those.
type Point = Int where 0 <= it <= 4
type Small = Int where 0 <= it <= 6
type Extra = Int where 0 <= it <= 2
data Drawn { from: Point, to: Point, least: Extra, slack: Small }
data Listed { start: Small, extra: Extra }

// The `firm` facts are kept whatever is drawn.
fn small_facts(drawn: [Drawn], firm: [Fact] = []) -> List<Fact> {
  within = List.filled_by(4, point => sized(0, point + 1, 0, 6)) + firm
  written = drawn.map(fact => sized(fact.from, fact.to, fact.least, fact.least + fact.slack))
  sift(5, within + [sized(1, 2, 0, 6), sized(3, 4, 0, 6)] + written, 6 + firm.size).kept
}

fn layouts_of(facts: [Fact]) -> List<[Int; 5]> {
  List
    .filled_by(2401, code => [0, code % 7, code / 7 % 7, code / 49 % 7, code / 343])
    .filter(
      layout => facts.all(fact => fact.least <= layout[fact.to] - layout[fact.from] <= fact.most)
    )
}

// The layouts in which the gap that starts at a point misses a section.
fn clear_of(one: Section, low: Int, layouts: [[Int; 5]]) -> List<[Int; 5]> {
  var clear = copy layouts
  for byte in one.start..one.end {
    clear.retain(layout => not (layout[low] <= byte < layout[low + 1]))
  }

  clear
}

fn first_hit(one: Section, layouts: [[Int; 5]]) -> Size? {
  clear = clear_of(one, 1, layouts)
  if clear.is_empty() { 0 } else if clear_of(one, 3, clear).is_empty() { 1 } else { none }
}

test "a section hits the first gap that no layout keeps from it, alone or beside those accepted" (
  drawn: [Drawn; 4],
  listed: [Listed; 4],
) {
  facts = small_facts(drawn)
  sections =
    listed.map(one => section(one.start, one.start + one.extra + 1)).sorted_by(one => one.start)
  all = layouts_of(facts)
  var layouts = copy all, expected = List<Size?>()
  for one in sections {
    hit = first_hit(one, all) else first_hit(one, layouts)
    if hit is none { layouts = clear_of(one, 3, clear_of(one, 1, layouts)) }
    expected.push(hit)
  }

  expect hits(facts, [gap(1, 2), gap(3, 4)], sections) == expected
}

test "a box between two gaps may share a section's bytes just when some layout gives it one" (
  drawn: [Drawn; 3],
  listed: [Listed; 3],
) {
  facts = small_facts(drawn, [sized(2, 3, 1, 6)])
  var layouts = layouts_of(facts), sections = List<Section>()
  for Listed { start, extra } in listed.sorted_by(one => one.start) {
    one = section(start, start + extra + 1)
    clear = clear_of(one, 3, clear_of(one, 1, layouts))
    if clear.is_empty() { continue }
    layouts = clear
    sections.push(one)
  }

  if sections.is_empty() { return }
  gaps = [gap(1, 2), gap(3, 4)]
  found = ClearLayouts(find_extremes(5, facts), facts, gaps, sections)
  for first in 0..=sections.size {
    expect found.may_share(Ends { low: 2, high: 3 }, sections[first..])
      == sections[first..].any(one => clear_of(one, 2, layouts).size < layouts.size)
  }
}

test "a box that its gaps push past one section may still share the next" {
  facts = [sized(0, 1, 0, 40), sized(1, 2, 1, 1), sized(2, 3, 4, 4), sized(3, 4, 1, 1)]
  (gaps, box) = ([gap(1, 2), gap(3, 4)], Ends { low: 2, high: 3 })
  size = each(4, 5)
  sections = [section(10, 20), section(30, 30 + size)]
  found = ClearLayouts(find_extremes(5, facts), facts, gaps, sections)
  expect found.may_share(box, sections) == (size == 4)
}

// Four gaps whose ends are tied to each other, to within a few bytes, at huge addresses.
type GapEnd = Int where 1 <= it <= 8
data Tie { from: GapEnd, to: GapEnd, units: Extra, least: Extra, slack: Extra? }

fn expect_search_to_end(ties: [Tie], listed: [Listed]) {
  unit = far / 16
  gaps = [1, 3, 5, 7].map(low => gap(low, low + 1))
  var drawn = List.filled_by(8, point => sized(0, point + 1, 0, 8 * unit))
  for low in [1, 3, 5, 7] { drawn.push(sized(low, low + 1, 0, far)) }
  for tie in ties {
    least = tie.units / 2 * unit + tie.least
    drawn.push(
      sized(tie.from, tie.to, least, least + (tie.slack.map(bytes => i128(bytes)) else far))
    )
  }

  facts = sift(9, drawn, 12).kept
  sections = listed
    .map(one => section(one.start * unit + one.extra, (one.start + one.extra + 1) * unit))
    .sorted_by(one => one.start)

  // The answer is checked as it's found.
  expect find_hits(find_extremes(9, facts), facts, gaps, sections).hits.size == listed.size
}

test "the search ends soon however the gaps are tied" (ties: [Tie; 8], listed: [Listed; 4]) {
  expect_search_to_end(ties, listed)
}

test "the search ends soon where each of two gaps is raised by the other's loop" {
  ties = [
    Tie { from: 8, to: 4, units: 1, least: 1, slack: 0 },
    Tie { from: 7, to: 4, units: 1, least: 2, slack: none },
    Tie { from: 3, to: 8, units: 0, least: 1, slack: 0 },
    Tie { from: 5, to: 4, units: 2, least: 1, slack: 0 },
    Tie { from: 7, to: 2, units: 0, least: 1, slack: none },
  ]
  listed = [(3, 2), (3, 1), (0, 2), (5, 1)].map(((start, extra)) => Listed { start, extra })
  expect_search_to_end(ties, listed)
}
