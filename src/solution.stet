// Works out which distances a set of facts leaves only one answer for.
import graph
import ./solver { Fact, Sifted, all_hold }

// In `positions`, a fact is at its limit, so `to` would have to rise if `from` did.
data Drag { from: Size, to: Size }

// How far a layout has moved a point from where `positions` has it.
spec fn shift(layout: [i128], positions: [i128], point: Int) -> Int {
  if 0 <= point < min(layout.size, positions.size) { layout[point] - positions[point] } else { 0 }
}

spec fn all_drag(drags: [Drag], layout: [i128], positions: [i128]) -> Bool {
  every drag in drags {
    shift(layout, positions, drag.from) <= shift(layout, positions, drag.to)
  }
}

fn find_drags(facts: [Fact], positions: [i128]) -> List<Drag> {
  claim every layout: [i128] {
    if all_hold(facts, layout) { all_drag(result, layout, positions) }
  }

  var drags = List<Drag>()
  for fact in facts {
    distance = positions[fact.to] - positions[fact.from]
    if distance == fact.least { drags.push(Drag { from: fact.from, to: fact.to }) }
    if distance == fact.most { drags.push(Drag { from: fact.to, to: fact.from }) }
  }

  drags
}

// For each point, the indexes of the drags that it's at either end of.
fn index_by_point(drags: [Drag], point_count: Size) -> List<List<Size>> {
  var touching = List.filled(point_count, List<Size>())
  for index, drag in drags {
    touching[drag.from].push(index)
    touching[drag.to].push(index)
  }

  touching
}

// Gives each point a leader, which it shares with the points that it both drags and is dragged by.
fn find_leaders(drags: [Drag], point_count: Size) -> List<Size> {
  edges = drags.map(drag => (Int(drag.from), Int(drag.to)))
  network = graph.Graph.from_edges(point_count, edges) else panic("drags are between points")
  components = network.strongly_connected_components()
  List.filled_by(point_count, point => Size(components.root_of(point)))
}

// A point has moved at least as far as its leader, or if `is_forward` is false, at most as far.
spec fn keeps_up(
  point: Int,
  leader: Int,
  is_forward: Bool,
  layout: [i128],
  positions: [i128],
) -> Bool {
  lead = shift(layout, positions, point) - shift(layout, positions, leader)
  if is_forward { lead >= 0 } else { lead <= 0 }
}

// Marks the points that their leader drags, or if `is_forward` is false, that drag their leader.
fn reached_from_leaders(
  drags: [Drag],
  leaders: [Size],
  is_forward: Bool,
  positions: [i128],
) -> List<Bool> {
  claim result.size == leaders.size
  claim every layout: [i128] {
    if all_drag(drags, layout, positions) {
      marked_keep_up(result, leaders, is_forward, layout, positions)
    }
  }

  touching = index_by_point(drags, leaders.size)
  var is_reached = List.filled_by(leaders.size, point => leaders[point] == point)
  var pending = List<Size>()
  for point, leader in leaders {
    if leader == point { pending.extend(touching[point]) }
  }

  while pending.pop() is some(index) {
    drag = drags[index]
    (known, next) = if is_forward { (drag.from, drag.to) } else { (drag.to, drag.from) }
    if is_reached[known] and not is_reached[next] and leaders[known] == leaders[next] {
      is_reached[next] = true
      pending.extend(touching[next])
    }
  }

  is_reached
}

spec fn marked_keep_up(
  marks: [Bool],
  leaders: [Size],
  is_forward: Bool,
  layout: [i128],
  positions: [i128],
) -> Bool {
  every point in 0..min(marks.size, leaders.size) {
    if marks[point] {
      keeps_up(point, leaders[point], is_forward, layout, positions)
    }
  }
}

// Points with one leader can only move together, so the distances between them are known.
pub type Solution { pub readonly facts: List<Fact>, positions: List<i128>, leaders: List<Size> }
  claim every layout: [i128] {
    if all_hold(@facts, layout) {
      every point, leader in @leaders {
        shift(layout, @positions, point) == shift(layout, @positions, leader)
      }
    }
  }

// Going by drags also finds a distance that's only fixed because the limits around it leave no
// slack. The library's grouping isn't proved, so it's checked.
pub fn solve(sifted: Sifted) -> Solution {
  claim result.facts == sifted.kept

  positions = sifted.positions
  drags = find_drags(sifted.kept, positions)
  leaders = find_leaders(drags, positions.size)
  is_dragged = reached_from_leaders(drags, leaders, true, positions)
  is_dragging = reached_from_leaders(drags, leaders, false, positions)
  if is_dragged.has(false) or is_dragging.has(false) {
    panic("a point can move without its leader")
  }

  Solution { facts: sifted.kept, positions, leaders }
}

// Returns how far `to` is above `from`, if the facts leave only one answer.
pub fn Solution.distance(self, from: Size, to: Size) -> i128? {
  // No number is invented: every layout that satisfies the facts has this distance.
  claim if result is some(distance) {
    every layout: [i128] {
      if all_hold(@facts, layout) and from < layout.size and to < layout.size {
        layout[to] - layout[from] == distance
      }
    }
  }

  if @leaders[from] != @leaders[to] { return none }
  @positions[to] - @positions[from]
}
