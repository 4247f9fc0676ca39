import ./solution { solve }

fn exactly(from: Size, to: Size, distance: Amount) -> Fact {
  Fact { from, to, least: distance, most: distance }
}

test "facts that agree are all kept" {
  sifted = sift(3, [exactly(0, 1, 4), exactly(1, 2, 6), exactly(0, 2, 10)], 0)
  expect sifted.conflicts.is_empty()
  expect sifted.positions == [0, 4, 10]
}

test "the later fact is set aside, with the facts that it contradicts" {
  sifted = sift(3, [exactly(0, 1, 4), exactly(1, 2, 6), exactly(0, 2, 13)], 0)
  [conflict] = sifted.conflicts else panic("expected one conflict")
  expect conflict.steps.map(step => step.fact) == [2, 1, 0]
  expect conflict.excess() == 3
}

test "one wrong fact is blamed in place of the two that it contradicts" {
  facts = [
    exactly(0, 1, 10),
    exactly(0, 2, 99),
    exactly(0, 3, 30),
    exactly(1, 2, 10),
    exactly(2, 3, 10),
  ]
  expect sift(4, facts, 0).conflicts.map(conflict => conflict.set_aside()) == [1]
  expect sift(4, facts, 3).conflicts.map(conflict => conflict.set_aside()) == [3, 4]
}

type Point = Int where 0 <= it <= 3
type Small = Int where 0 <= it <= 3
data Drawn { from: Point, to: Point, least: Small, slack: Small }

// The first facts keep every point within 4 of point 0, so that all layouts can be listed.
fn small_facts(drawn: [Drawn]) -> List<Fact> {
  var facts = List.filled_by(3, point => Fact { from: 0, to: point + 1, least: 0, most: 4 })
  for fact in drawn.first_items(8) {
    facts.push(Fact {
      from: fact.from,
      to: fact.to,
      least: fact.least,
      most: fact.least + fact.slack / 2,
    })
  }

  facts
}

fn layouts_of(facts: [Fact]) -> List<[Int; 4]> {
  List.filled_by(125, code => [0, code % 5, code / 5 % 5, code / 25]).filter(layout => {
    facts.all(fact => fact.least <= layout[fact.to] - layout[fact.from] <= fact.most)
  })
}

test "finds a conflict exactly when no layout fits" (drawn: List<Drawn>) {
  facts = small_facts(drawn)
  sifted = sift(4, facts, 3)
  expect sifted.conflicts.is_empty() == not layouts_of(facts).is_empty()
  expect sifted.kept.size + sifted.conflicts.size == facts.size
  expect not layouts_of(sifted.kept).is_empty()
  for conflict in sifted.conflicts {
    expect layouts_of(conflict.steps.map(step => facts[step.fact])).is_empty()
    expect layouts_of(sifted.kept + [facts[conflict.set_aside()]]).is_empty()
  }
}

test "a conflict is out by the least amount that the kept facts allow, as those it cites show" (
  drawn: List<Drawn>,
) {
  facts = small_facts(drawn)
  sifted = sift(4, facts, 3)
  for conflict in sifted.conflicts {
    Fact { from, to, least, most } = facts[conflict.set_aside()]
    for given in [conflict.steps[1..].map(step => facts[step.fact]), sifted.kept] {
      misses = layouts_of(given).map(layout => {
        distance = layout[to] - layout[from]
        if conflict.steps[0].is_forward { least - distance } else { distance - most }
      })

      expect misses.min() == conflict.excess()
    }
  }
}

test "a conflict cites no limit where exact facts alone show as much" (drawn: List<Drawn>) {
  kept = sift(4, small_facts(drawn), 3).kept
  for distance in 0..=5 {
    for (from, to) in [(0, 1), (1, 2), (2, 0), (3, 1)] {
      wrong = exactly(Size(from), Size(to), distance)
      [plain] = sift(4, kept.filter(fact => fact.is_exact()) + [wrong], 0).conflicts else continue
      facts = kept + [wrong]
      [conflict] = sift(4, facts, 0).conflicts else panic("expected one conflict")
      expect conflict.excess() == plain.excess()
      expect conflict.steps.all(step => facts[step.fact].is_exact())
    }
  }
}

test "a distance is known exactly when all layouts agree on it" (drawn: List<Drawn>) {
  sifted = sift(4, small_facts(drawn), 3)
  layouts = layouts_of(sifted.kept)
  solution = solve(sifted)
  for from in 0..4 {
    for to in 0..4 {
      distances = Set.of(layouts.map(layout => i128(layout[to] - layout[from]))).keys()
      expect solution.distance(from, to) == if distances is [only] { some(only) } else { none }
    }
  }
}

test "two gaps with no room between them are both empty" {
  gaps = [Fact { from: 0, to: 1, least: 0, most: 99 }, Fact { from: 2, to: 3, least: 0, most: 99 }]
  expect solve(sift(4, gaps + [exactly(1, 2, 8), exactly(0, 3, 8)], 0)).distance(2, 3) == 0
  expect solve(sift(4, gaps + [exactly(1, 2, 8), exactly(0, 3, 9)], 0)).distance(2, 3) is none
}

test "a conflict keeps the facts that it first cited, unless later ones show more" {
  facts = [exactly(0, 1, 4), exactly(1, 2, 6), exactly(0, 2, 13), exactly(0, 2, 10)]
  expect sift(3, facts, 3).conflicts.map(conflict => conflict.steps.map(step => step.fact))
    == [[2, 1, 0]]
}
