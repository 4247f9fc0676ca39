// Works out which facts about the distances between points can't hold together.
// It knows nothing of the drawing, so the height of a box can't affect it.
import ./amounts { Amount }

// The point `to` is between `least` and `most` bytes above the point `from`.
pub data Fact { from: Size, to: Size, least: Amount, most: Amount } where least <= most

pub fn Fact.is_exact(self) -> Bool { @least == @most }

// A layout gives each point a position.
pub spec fn holds(fact: Fact, layout: [i128]) -> Bool {
  fact.from < layout.size
    and fact.to < layout.size
    and fact.least <= layout[fact.to] - layout[fact.from] <= fact.most
}

pub spec fn all_hold(facts: [Fact], layout: [i128]) -> Bool {
  every fact in facts { holds(fact, layout) }
}

// Half of a fact, which says that `to` is at least `rise` above `from`. A fact's lower limit is a
// step forward, and its upper limit is a step back with a negative rise.
pub data Step { fact: Size, is_forward: Bool, from: Size, to: Size, rise: i128, is_exact: Bool }

fn step_of(facts: [Fact], index: Size, is_forward: Bool) -> Step {
  Fact { from, to, least, most } = facts[index]
  is_exact = least == most
  if is_forward {
    Step { fact: index, is_forward, from, to, rise: least, is_exact }
  } else {
    Step { fact: index, is_forward, from: to, to: from, rise: -most, is_exact }
  }
}

// A loop of steps that ends higher than it began. The first is from the fact that was set aside.
pub data Conflict { steps: List<Step> } where steps.size > 0

pub fn Conflict.set_aside(self) -> Size { @steps[0].fact }

// By how many bytes the facts miss each other.
pub fn Conflict.excess(self) -> i128 {
  claim result == total_rise(@steps)

  @steps.sum(step => step.rise)
}

spec fn total_rise(steps: [Step]) -> Int { steps.sum(step => step.rise) }

// No layout satisfies all the facts that a conflict cites.
spec fn is_real(conflict: Conflict, facts: [Fact]) -> Bool {
  every layout: [i128] { not cited_hold(conflict.steps, facts, layout) }
}

spec fn cited_hold(steps: [Step], facts: [Fact], layout: [i128]) -> Bool {
  every step in steps { step.fact < facts.size and holds(facts[step.fact], layout) }
}

// How much the number that a conflict sets aside would have to change, to hold in this layout.
spec fn Conflict.change_for(self, facts: [Fact], layout: [i128]) -> Int? {
  fact = try facts.get(@set_aside())
  distance = (try layout.get(fact.to)) - (try layout.get(fact.from))
  if @steps[0].is_forward { fact.least - distance } else { distance - fact.most }
}

// The other facts that a conflict cites call for all of its excess.
spec fn needs_excess(conflict: Conflict, facts: [Fact]) -> Bool {
  every layout: [i128] {
    if cited_hold(conflict.steps[1..], facts, layout)
        and conflict.change_for(facts, layout) is some(change) {
      change >= total_rise(conflict.steps)
    }
  }
}

// Checks that the steps come from the facts, join up into a loop, and rise.
fn Conflict.is_rising_loop(self, facts: [Fact]) -> Bool {
  claim if result { is_real(self, facts) and needs_excess(self, facts) }

  start = @steps[0].from
  var point = start, rise: i128 = 0
  for index, step in @steps {
    invariant rise == total_rise(@steps[..index])
    invariant if index > 0 {
      @steps[0] == step_of(facts, @set_aside(), @steps[0].is_forward)
    }

    invariant every layout: [i128] {
      if index > 0 and cited_hold(@steps[1..], facts, layout) and @steps[0].to < layout.size {
        point < layout.size and layout[point] - layout[@steps[0].to] >= rise - @steps[0].rise
      }
    }

    if step.from != point or step != step_of(facts, step.fact, step.is_forward) { return false }
    point = step.to
    rise += step.rise
  }

  point == start and rise > 0
}

// The steps accepted so far, listed by the point that they leave, and positions that satisfy them.
type Network { leaving: List<List<Step>>, positions: List<i128> }

// Where a point is pushed to, by which step, and how many of the steps that led there are limits.
data Raised { position: i128, step: Step, limit_count: Int }

// Adds a step and raises the points that it pushes up. If that would raise the step's own start, it
// changes nothing and returns the loop that rises most, and of those, the one with the fewest
// limits.
fn Network.add(edit self, added: Step) -> Conflict? {
  var raised = Map<Size, Raised>(), pending = Deque<Step>()
  pending.push_back(added)
  while pending.pop_front() is some(step) {
    (start, earlier_limits) = if step == added {
      (@positions[step.from], 0)
    } else {
      (raised[step.from].position, raised[step.from].limit_count)
    }

    position = start + step.rise
    limit_count = earlier_limits + if step.is_exact { 0 } else { 1 }
    is_better = match raised.get(step.to) {
      some(best) => (position, -limit_count) > (best.position, -best.limit_count)
      none => position > @positions[step.to]
    }

    if not is_better { continue }
    raised[step.to] = Raised { position, step, limit_count }
    if step.to == added.from { continue }
    for next in @leaving[step.to] { pending.push_back(next) }
  }

  if raised.has(added.from) {
    var steps: List<Step> = [raised[added.from].step], point = raised[added.from].step.from
    while point != added.from {
      steps.push(raised[point].step)
      point = raised[point].step.from
    }

    return Conflict { steps: steps.reversed() }
  }

  for point, found in raised { @positions[point] = found.position }
  @leaving[added.from].push(added)
  none
}

fn Network.add_fact(edit self, facts: [Fact], index: Size) -> Conflict? {
  if @add(step_of(facts, index, true)) is some(conflict) { return conflict }
  conflict = try @add(step_of(facts, index, false))
  _ = @leaving[facts[index].from].pop()
  conflict
}

// The facts that were added after a conflict may show that it's out by more.
fn Network.widest(edit self, conflict: Conflict) -> Conflict {
  again = @add(conflict.steps[0]) else panic("more facts can't settle a conflict")
  if again.excess() > conflict.excess() { again } else { conflict }
}

// Moves the points to where a conflict's first step would hold, if it rose less by the excess.
fn Network.move_to_suit(edit self, conflict: Conflict) {
  eased = Step { ..conflict.steps[0], rise: conflict.steps[0].rise - conflict.excess() }
  if @add(eased) is none { _ = @leaving[eased.from].pop() }
}

data Attempt { conflicts: List<Conflict>, network: Network }

// Takes the facts in the given order, and sets aside each that contradicts those before it.
fn sift_in_order(point_count: Size, facts: [Fact], order: [Size]) -> Attempt {
  var network = Network {
    leaving: List.filled(point_count, List<Step>()),
    positions: List.filled(point_count, i128(0)),
  }

  var conflicts = List<Conflict>()
  for index in order {
    if network.add_fact(facts, index) is some(conflict) { conflicts.push(conflict) }
  }

  Attempt { conflicts, network }
}

// Returns the kept fact that the most conflicts rest on, if several do.
fn prime_suspect(conflicts: [Conflict], trusted_count: Size) -> Size? {
  var mentions = Map<Size, Int>()
  for conflict in conflicts {
    for step in conflict.steps[1..] {
      if step.fact >= trusted_count { mentions.increment(step.fact) }
    }
  }

  most = try mentions.entry_list().max_by(entry => entry.value)
  if most.value > 1 { most.key } else { none }
}

// Sets aside facts until the rest can all hold. Earlier facts win, except that one mistyped number
// is blamed in place of the several that it contradicts. The first `trusted_count` are never blamed
// in that way.
fn best_attempt(point_count: Size, facts: [Fact], trusted_count: Size) -> Attempt {
  var order = List.filled_by(facts.size, index => Size(index))
  var best = sift_in_order(point_count, facts, order)
  while prime_suspect(best.conflicts, trusted_count) is some(suspect) {
    order.retain(index => index != suspect)
    order.push(suspect)
    retried = sift_in_order(point_count, facts, order)
    if retried.conflicts.size >= best.conflicts.size { break }
    best = retried
  }

  best
}

// `positions` is one of the layouts that satisfy the kept facts.
pub data Sifted { kept: List<Fact>, conflicts: List<Conflict>, positions: List<i128> }

pub fn Fact.is_met_by(self, positions: [i128]) -> Bool {
  claim result == holds(self, positions)

  @least <= positions[@to] - positions[@from] <= @most
}

// Whether some positions meet the kept facts, and miss the one set aside by just the excess.
fn Conflict.is_settled_at(self, facts: [Fact], kept: [Fact], positions: [i128]) -> Bool {
  claim if result {
    all_hold(kept, positions) and @change_for(facts, positions) == total_rise(@steps)
  }

  Step { from, to, rise, .. } = step_of(facts, @set_aside(), @steps[0].is_forward)
  positions[to] - positions[from] == rise - @excess()
    and kept.all(fact => fact.is_met_by(positions))
}

// Marks the facts that the conflicts set aside. The search isn't proved, so they're checked.
fn mark_set_aside(conflicts: [Conflict], facts: [Fact]) -> List<Bool> {
  claim result.size == facts.size and result.count(mark => mark) == conflicts.size
  claim every conflict in conflicts {
    is_real(conflict, facts)
      and needs_excess(conflict, facts)
      and rests_on_unmarked(conflict, result)
  }

  claim every index, mark in result {
    mark == any conflict in conflicts { conflict.set_aside() == index }
  }

  var marks = List.filled(facts.size, false)
  for conflict in conflicts {
    if not conflict.is_rising_loop(facts) { panic("the search reported a conflict that isn't one") }
    if marks[conflict.set_aside()] { panic("the search set a fact aside twice") }
    marks[conflict.set_aside()] = true
  }

  for conflict in conflicts {
    for at in 1..conflict.steps.size {
      if marks[conflict.steps[at].fact] { panic("a conflict rests on a fact that was set aside") }
    }
  }

  marks
}

// Apart from the fact that it sets aside, a conflict cites only those that aren't marked.
spec fn rests_on_unmarked(conflict: Conflict, marks: [Bool]) -> Bool {
  every at in 1..conflict.steps.size { marks.get(conflict.steps[at].fact) == false }
}

// Splits the facts into those that can all hold and those that are set aside.
pub fn sift(point_count: Size, facts: [Fact], trusted_count: Size) -> Sifted {
  claim result.positions.size == point_count and all_hold(result.kept, result.positions)
  claim every conflict in result.conflicts { is_real(conflict, facts) }
  claim every fact in result.kept { facts.has(fact) }
  claim if result.conflicts.is_empty() { result.kept == facts }
  claim every layout: [i128] {
    if all_hold(facts, layout) { result.conflicts.is_empty() }
  }

  // Each fact is either kept, or is the one that a conflict sets aside.
  claim result.kept.size + result.conflicts.size == facts.size
  claim every index, fact in facts {
    result.kept.has(fact) or any conflict in result.conflicts { conflict.set_aside() == index }
  }

  // No fact is dropped that could have held beside the kept ones.
  claim every fact in facts {
    result.kept.has(fact)
      or every layout: [i128] { not (all_hold(result.kept, layout) and holds(fact, layout)) }
  }

  // A number that's changed by its excess can hold beside the kept facts. No smaller change will
  // do, as the facts that are cited show, and those are all kept.
  claim every conflict in result.conflicts {
    any layout: [i128] {
      all_hold(result.kept, layout)
        and conflict.change_for(facts, layout) == total_rise(conflict.steps)
    }
  }

  claim every conflict in result.conflicts {
    needs_excess(conflict, facts) and every step in conflict.steps[1..] {
      facts.get(step.fact) is some(fact) and result.kept.has(fact)
    }
  }

  attempt = best_attempt(point_count, facts, trusted_count)
  var network = attempt.network
  positions = copy network.positions
  conflicts = attempt.conflicts.map(conflict => network.widest(conflict))
  is_set_aside = mark_set_aside(conflicts, facts)

  var kept = List<Fact>()
  for index, fact in facts {
    invariant every at in 0..index { is_set_aside[at] or kept.has(facts[at]) }
    invariant kept.size + is_set_aside[..index].count(mark => mark) == index

    if is_set_aside[index] { continue }
    if not fact.is_met_by(positions) { panic("the search kept a fact that its layout breaks") }
    kept.push(fact)
  }

  prove every conflict in conflicts {
    every step in conflict.steps[1..] { facts.get(step.fact) is some(fact) and kept.has(fact) }
  }

  for conflict in conflicts {
    network.move_to_suit(conflict)
    if not conflict.is_settled_at(facts, kept, network.positions) {
      panic("the search found a conflict's excess too small")
    }
  }

  Sifted { kept, conflicts, positions }
}
