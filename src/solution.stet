// Works out which distances a set of facts leaves only one answer for.
import graph
import ./solver { Fact, Sifted, all_hold }

// In `positions`, a fact is at its limit, so `to` would have to rise if `from` did.
data Push { from: Size, to: Size }

// How far a layout has moved a point from where `positions` has it.
spec fn shift(layout: [i128], positions: [i128], point: Int) -> Int {
  if 0 <= point < min(layout.size, positions.size) { layout[point] - positions[point] } else { 0 }
}

spec fn all_push(pushes: [Push], layout: [i128], positions: [i128]) -> Bool {
  every push in pushes {
    shift(layout, positions, push.from) <= shift(layout, positions, push.to)
  }
}

fn find_pushes(facts: [Fact], positions: [i128]) -> List<Push> {
  claim every layout: [i128] {
    if all_hold(facts, layout) { all_push(result, layout, positions) }
  }

  var pushes = List<Push>()
  for fact in facts {
    distance = positions[fact.to] - positions[fact.from]
    if distance == fact.least { pushes.push(Push { from: fact.from, to: fact.to }) }
    if distance == fact.most { pushes.push(Push { from: fact.to, to: fact.from }) }
  }

  pushes
}

// For each point, the indexes of the pushes that it's at either end of.
fn index_by_point(pushes: [Push], point_count: Size) -> List<List<Size>> {
  var touching = List.filled(point_count, List<Size>())
  for index, push in pushes {
    touching[push.from].push(index)
    touching[push.to].push(index)
  }

  touching
}

// Gives each point a leader, which it shares with the points that it both pushes and is pushed by.
fn find_leaders(pushes: [Push], point_count: Size) -> List<Size> {
  edges = pushes.map(push => (Int(push.from), Int(push.to)))
  network = graph.Graph.from_edges(point_count, edges) else panic("pushes are between points")
  components = network.strongly_connected_components()
  List.filled_by(point_count, point => Size(components.root_of(point)))
}

// A point has moved at least as far as its leader, or if `is_forward` is false, at most as far.
spec fn keeps_up(
  point: Int,
  leader: Int,
  is_forward: Bool,
  layout: [i128],
  positions: [i128],
) -> Bool {
  lead = shift(layout, positions, point) - shift(layout, positions, leader)
  if is_forward { lead >= 0 } else { lead <= 0 }
}

// Marks the points that their leader pushes, or if `is_forward` is false, that push their leader.
fn reached_from_leaders(
  pushes: [Push],
  leaders: [Size],
  is_forward: Bool,
  positions: [i128],
) -> List<Bool> {
  claim result.size == leaders.size
  claim every layout: [i128] {
    if all_push(pushes, layout, positions) {
      marked_keep_up(result, leaders, is_forward, layout, positions)
    }
  }

  touching = index_by_point(pushes, leaders.size)
  var is_reached = List.filled_by(leaders.size, point => leaders[point] == point)
  var pending = List<Size>()
  for point, leader in leaders {
    if leader == point { pending.extend(touching[point]) }
  }

  while pending.pop() is some(index) {
    push = pushes[index]
    (known, next) = if is_forward { (push.from, push.to) } else { (push.to, push.from) }
    if is_reached[known] and not is_reached[next] and leaders[known] == leaders[next] {
      is_reached[next] = true
      pending.extend(touching[next])
    }
  }

  is_reached
}

spec fn marked_keep_up(
  marks: [Bool],
  leaders: [Size],
  is_forward: Bool,
  layout: [i128],
  positions: [i128],
) -> Bool {
  every point in 0..min(marks.size, leaders.size) {
    if marks[point] {
      keeps_up(point, leaders[point], is_forward, layout, positions)
    }
  }
}

// Points with one leader can only move together, so the distances between them are known.
pub type Solution { pub readonly facts: List<Fact>, positions: List<i128>, leaders: List<Size> }
  claim every layout: [i128] {
    if all_hold(@facts, layout) {
      every point, leader in @leaders {
        shift(layout, @positions, point) == shift(layout, @positions, leader)
      }
    }
  }

// Going by pushes also finds a distance that's only fixed because the limits around it leave no
// slack. The library's grouping isn't proved, so it's checked.
pub fn solve(sifted: Sifted) -> Solution {
  claim result.facts == sifted.kept

  positions = sifted.positions
  pushes = find_pushes(sifted.kept, positions)
  leaders = find_leaders(pushes, positions.size)
  is_pushed = reached_from_leaders(pushes, leaders, true, positions)
  is_pushing = reached_from_leaders(pushes, leaders, false, positions)
  if is_pushed.has(false) or is_pushing.has(false) { panic("a point can move without its leader") }
  Solution { facts: sifted.kept, positions, leaders }
}

// Returns how far `to` is above `from`, if the facts leave only one answer.
pub fn Solution.distance(self, from: Size, to: Size) -> i128? {
  // No number is invented: every layout that satisfies the facts has this distance.
  claim if result is some(distance) {
    every layout: [i128] {
      if all_hold(@facts, layout) and from < layout.size and to < layout.size {
        layout[to] - layout[from] == distance
      }
    }
  }

  if @leaders[from] != @leaders[to] { return none }
  @positions[to] - @positions[from]
}
