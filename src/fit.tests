import ./helpers { section }

fn region(start: Amount, end: Amount) -> Span { Span { start, end, is_gap: false } }

// A region, and a view of it with two parts and a gap.
const nested = [
  region(16, 64),
  region(16, 32),
  Span { start: 32, end: 40, is_gap: true },
  region(40, 64),
]

expect misfit(section(16, 32), nested) is none
expect misfit(section(16, 33), nested) == :runs_past(1)
expect misfit(section(39, 41), nested) == :in_gap(2)
expect misfit(section(63, 65), nested) == :runs_past(3)
expect misfit(section(15, 17), nested) == :starts_before(0)
expect misfit(section(64, 65), nested) == :outside

type Small = Int where 0 <= it <= 12

test "use and overlaps agree with counting byte by byte" (
  drawn: List<(Small, Small)>,
  start: Small,
  size: Small,
) {
  sections = drawn.map(((first, extra)) => section(first, first + 1 + extra / 3))
  owners = List.filled_by(32, byte => sections.count(item => item.start <= byte < item.end))
  sorted = SortedSections(sections)
  expect sorted.used(region(start, start + size))
    == owners[start..start + size].count(count => count > 0)
  expect sorted.overlaps().is_empty() == owners.all(count => count <= 1)
}
