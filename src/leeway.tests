import ./helpers { sized }

// Points 1 to 4 are the borders of a tower from 0 to 32, whose middle box has 8 bytes.
const tower = [
  sized(zero, 1, 0, 0),
  sized(1, 2, 1, address_space),
  sized(2, 3, 8, 8),
  sized(3, 4, 1, address_space),
  sized(zero, 4, 32, 32),
]

const bottom = Ends { low: 1, high: 2 }
const middle = Ends { low: 2, high: 3 }
const top = Ends { low: 3, high: 4 }

fn held(start: Amount, end: Amount, boxes: [Ends]) -> Held { Held { start, end, boxes } }
fn refusals(sections: [Held]) -> List<Refusal?> { hold_in_order(5, tower, sections).refusals }

test "a section has to leave room for the boxes on each side" {
  expect refusals([held(0, 23, [bottom]), held(31, 32, [top])]) == [none, none]
  expect refusals([held(0, 24, [bottom])]) == [:overrun(0, 1)]
  expect refusals([held(23, 24, [bottom])]) == [:misplaced(0)]
  expect refusals([held(8, 9, [top])]) == [:misplaced(0)]
}

test "an overrun is measured from the highest end that goes with the first byte" {
  expect refusals([held(4, 20, [middle])]) == [:overrun(0, 8)]
}

test "an accepted section limits the later ones, and a refused one doesn't" {
  expect refusals([held(0, 10, [bottom]), held(17, 18, [top])]) == [none, :misplaced(0)]
  expect refusals([held(4, 20, [middle]), held(5, 20, [bottom])]) == [:overrun(0, 8), none]
}

test "a section has to lie in all its boxes at once" {
  lower_two = Ends { low: 1, high: 3 }
  expect refusals([held(0, 25, [lower_two, bottom])]) == [:overrun(1, 2)]
  expect refusals([held(10, 11, [bottom, middle])]) == [:misplaced(1)]
}

expect find_extremes(5, tower) == Limits { lowest: [0, 0, 1, 9, 32], highest: [0, 0, 23, 31, 32] }
