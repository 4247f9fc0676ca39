import ./facts { zero }
import ./helpers { sized }

fn pin(point: Size, address: Amount, rate: Rate) -> Pin {
  Pin { point, edge: Edge { address, rate } }
}

// Points 1 and 2 are the ends of a box of 8 bytes, which ends by 100.
fn most_growth(floors: [Pin], ceilings: [Pin]) -> Amount {
  facts = [sized(1, 2, 8, 8), sized(zero, 2, 0, 100)]
  Demands { point_count: 3, facts, floors, ceilings }.most_growth()
}

test "a box is pushed up until it meets a fact, or a ceiling that's slower" {
  expect most_growth([pin(1, 10, 1)], []) == 82
  expect most_growth([pin(1, 10, 1)], [pin(2, 20, 0)]) == 2
  expect most_growth([pin(1, 10, 1)], [pin(2, 20, 1)]) == 82
  expect most_growth([pin(1, 10, 2)], [pin(2, 21, 0)]) == 1
  expect most_growth([pin(1, 10, 2)], [pin(2, 21, 1)]) == 3
  expect most_growth([pin(1, 10, 0)], [pin(2, 18, 0)]) == address_space
}

type Small = Int where 0 <= it <= 4
type Point = Int where 1 <= it <= 3

// A pin or a fact that has this much slack in the first layout.
data Loose { point: Point, slack: Small, rate: Rate }
data Tie { from: Point, to: Point, below: Small, above: Small }

const top = 12

fn is_met(demands: Demands, layout: [i128], growth: i128) -> Bool {
  demands.facts.all(fact => fact.least <= layout[fact.to] - layout[fact.from] <= fact.most)
    and demands.floors.all(one => one.edge.address + growth * one.edge.rate <= layout[one.point])
    and demands.ceilings.all(one => layout[one.point] <= one.edge.address + growth * one.edge.rate)
}

fn can_be_met(demands: Demands, growth: i128) -> Bool {
  for a in 0..=top {
    for b in 0..=top {
      for c in 0..=top {
        if is_met(demands, [0, a, b, c], growth) { return true }
      }
    }
  }

  false
}

test "the most growth is what trying every layout finds" (
  addresses: [Small; 3],
  ties: [Tie; 2],
  floors: [Loose; 2],
  ceilings: [Loose; 2],
) {
  first: List<i128> = [0] + addresses.map(address => i128(address))
  var facts = List.filled_by(3, point => sized(zero, point + 1, 0, top))
  for tie in ties {
    distance = first[tie.to] - first[tie.from]
    if distance < 0 { continue }
    facts.push(sized(tie.from, tie.to, max(distance - tie.below, 0), distance + tie.above))
  }

  demands = Demands {
    point_count: 4,
    facts,
    floors: floors.map(one => pin(one.point, max(first[one.point] - one.slack, 0), one.rate)),
    ceilings: ceilings.map(one => pin(one.point, first[one.point] + one.slack, one.rate)),
  }

  most = demands.most_growth()
  for growth in 0..=top + 1 { expect can_be_met(demands, growth) == (growth <= most) }
}
