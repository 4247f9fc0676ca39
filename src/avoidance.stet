// Works out whether the unknown borders can be placed so that sections miss all obstacles at once.
//
// Each border starts as low as it can be, and rises only as far as it must. A gap that a section
// hits can't go below it, so it has to start after it or else be empty. No choice is ever undone.
import ./amounts { address_space }
import ./fit { are_ascending }
import ./leeway { Ends, Limits, allows }
import ./obstacles { Obstacle, misses, misses_all, shares_no_byte }
import ./sections { Section }
import ./solver { Fact }

// The point `to` is at least `rise` above the point `from`, unless it has reached `cap`.
data Push { from: Size, to: Size, rise: i128, cap: i128 }

spec fn Push.is_true_of(self, layout: [i128]) -> Bool {
  @from < layout.size and @to < layout.size and layout[@to] >= min(@cap, layout[@from] + @rise)
}

// What a fact does to its other point, when this one rises.
fn fact_push(fact: Fact, point: Size) -> Push {
  cap = address_space + 1  // No point can reach this.
  if point == fact.from {
    Push { from: fact.from, to: fact.to, rise: fact.least, cap }
  } else {
    Push { from: fact.to, to: fact.from, rise: -fact.most, cap }
  }
}

// The push that last raised each point.
type Causes = Map<Size, Push>

spec fn are_true_of(causes: Causes, layout: [i128]) -> Bool {
  every point, push in causes { push.to == point and push.is_true_of(layout) }
}

// Follows the causes back from a point, and returns the first point that it comes to twice.
fn point_on_loop(start: Size, causes: Causes) -> Size? {
  var seen = Set<Size>(), point = start
  while seen.add(point) { point = try causes.get(point)?.from }
  point
}

// A point that's raised by its own rise would go on until some gap had left its section, which
// could take a step for each byte. Returns where that would bring it.
fn end_of_loop(point: Size, causes: Causes) -> i128? {
  claim every layout: [i128] {
    if result is some(address) and are_true_of(causes, layout) {
      point < layout.size and layout[point] >= address
    }
  }

  var path = try causes.get(point)
  for _ in 0..causes.size {
    invariant every layout: [i128] {
      if are_true_of(causes, layout) { path.to == point and path.is_true_of(layout) }
    }

    if path.from == point {
      return if path.rise > 0 { path.cap } else { none }
    }

    earlier = try causes.get(path.from)
    cap = min(path.cap, earlier.cap + path.rise)
    path = Push { from: earlier.from, to: point, rise: earlier.rise + path.rise, cap }
  }

  none
}

// `facts_at` has the indexes of the facts about each point, and `gap_below` that of the gap that
// ends there. `accepted` leaves out a section that's inside another, so its ends are in order too.
type Search {
  facts: [Fact],
  obstacles: [Obstacle],
  facts_at: List<List<Size>>,
  gap_below: List<Size?>,
  accepted: List<Section> = [],
}

fn Search.new(point_count: Size, facts: [Fact], obstacles: [Obstacle]) -> Search {
  var facts_at = List.filled(point_count, List<Size>())
  for index, fact in facts {
    facts_at[fact.from].push(index)
    facts_at[fact.to].push(index)
  }

  var gap_below: List<Size?> = List.filled(point_count, none)
  for index, obstacle in obstacles {
    if obstacle.part is :gap(ends) { gap_below[ends.high] = index }
  }

  Search { facts, obstacles, facts_at, gap_below }
}

fn Search.accept(edit self, section: Section) {
  if section.end > (@accepted.last()?.end else 0) { @accepted.push(section) }
}

// A new section, which the first `count` obstacles have to miss. With no goal, they only have to
// miss the accepted sections.
data Goal { section: read Section, count: Size }

spec fn Search.is_met(self, goal: Goal?, layout: [i128]) -> Bool {
  (every section in @accepted { misses_all(section, @obstacles, layout) })
    and if goal is some(Goal { section, count }) {
      every index in 0..min(count, @obstacles.size) { misses(section, @obstacles[index], layout) }
    }
}

// The gap that ends at a point is empty, or starts after each section that starts below that point.
fn Search.gap_push(self, point: Size, goal: Goal?, limits: Limits) -> Push? {
  claim every layout: [i128] {
    if result is some(push) and allows(limits, @facts, layout) and @is_met(goal, layout) {
      push.is_true_of(layout)
    }
  }

  index = try @gap_below[point]
  :gap(Ends { low, high }) = @obstacles[index].part else panic("only gaps are listed")
  end = limits.lowest[high]
  var cap = limits.lowest[low]
  if goal is some(Goal { section, count }) and index < count and section.start < end {
    cap = max(cap, section.end)
  }

  below = @accepted.partition_point(section => section.start < end)
  if @accepted.get(below - 1) is some(section) and section.start < end {
    cap = max(cap, section.end)
  }

  Push { from: high, to: low, rise: 0, cap }
}

// Raises the points until the gap that ends at `start` is out of the way, and all that follows from
// that is done. Returns false if one would have to pass its highest address.
fn Search.make_way(self, edit limits: Limits, start: Size, goal: Goal?) -> Bool {
  claim every layout: [i128] {
    if allows(old limits, @facts, layout) and @is_met(goal, layout) {
      result and allows(limits, @facts, layout)
    }
  }

  var causes = Map<Size, Push>(), pending = Deque.of([start])
  while pending.pop_front() is some(point) {
    invariant every layout: [i128] {
      if allows(old limits, @facts, layout) and @is_met(goal, layout) {
        allows(limits, @facts, layout) and are_true_of(causes, layout)
      }
    }

    if limits.lowest[point] > limits.highest[point] { return false }
    of_gap = @gap_push(point, goal, limits)
    var pushes = @facts_at[point].map(index => fact_push(@facts[index], point))
    if of_gap is some(push) { pushes.push(push) }
    for push in pushes {
      address = min(push.cap, limits.lowest[push.from] + push.rise)
      if address <= limits.lowest[push.to] { continue }
      limits.lowest[push.to] = address
      causes[push.to] = push

      // A gap climbs past all its sections first, so that the boxes above it only move once.
      if push == of_gap or @gap_below[push.to] is not none {
        pending.push_front(push.to)
      } else {
        pending.push_back(push.to)
      }

      // The facts agree with each other, so every loop that rises has a gap in it.
      if push == of_gap
          and point_on_loop(push.to, causes) is some(looping)
          and end_of_loop(looping, causes) is some(end)
          and end > limits.lowest[looping] {
        limits.lowest[looping] = end
        pending.push_front(looping)
      }
    }
  }

  true
}

// Moves each obstacle in turn out of a section's way. Returns the index of the first that can't be,
// and then changes nothing.
fn Search.clear_for(self, edit limits: Limits, section: Section) -> Size? {
  claim if result is some(index) { index < @obstacles.size and limits == old limits }
  claim every layout: [i128] {
    if allows(old limits, @facts, layout)
        and @is_met(Goal { section, count: (result else @obstacles.size) + 1 }, layout) {
      result is none and allows(limits, @facts, layout)
    }
  }

  first = try @obstacles.find_where(obstacle => obstacle.is_hit_by(section, limits.lowest))
  var trial = copy limits
  for index in first..@obstacles.size {
    invariant every layout: [i128] {
      if allows(limits, @facts, layout) and @is_met(Goal { section, count: index }, layout) {
        allows(trial, @facts, layout)
      }
    }

    if not @obstacles[index].is_hit_by(section, trial.lowest) { continue }
    :gap(ends) = @obstacles[index].part else return index
    if not @make_way(edit trial, ends.high, Goal { section, count: index + 1 }) { return index }
  }

  limits = trial
  none
}

fn is_hit(section: Section, obstacles: [Obstacle], layout: [i128]) -> Bool {
  claim result == not misses_all(section, obstacles, layout)

  obstacles.any(obstacle => obstacle.is_hit_by(section, layout))
}

// Those of the first `count` sections that hit nothing miss every obstacle.
spec fn clears_accepted(
  sections: [Section],
  hits: [Size?],
  count: Int,
  obstacles: [Obstacle],
  layout: [i128],
) -> Bool {
  every index in 0..min(count, min(sections.size, hits.size)) {
    if hits[index] is none { misses_all(sections[index], obstacles, layout) }
  }
}

fn are_accepted_clear(
  sections: [Section],
  hits: [Size?],
  obstacles: [Obstacle],
  layout: [i128],
) -> Bool {
  claim if result {
    clears_accepted(sections, hits, sections.size, obstacles, layout)
  }

  for index, section in sections {
    if hits[index] is none and is_hit(section, obstacles, layout) { return false }
  }

  true
}

// No section that hits something can miss every obstacle, beside the sections accepted before it.
spec fn are_real(
  hits: [Size?],
  limits: Limits,
  facts: [Fact],
  obstacles: [Obstacle],
  sections: [Section],
) -> Bool {
  every index in 0..min(sections.size, hits.size) {
    every layout: [i128] {
      if hits[index] is not none
          and allows(limits, facts, layout)
          and clears_accepted(sections, hits, index, obstacles, layout) {
        not misses_all(sections[index], obstacles, layout)
      }
    }
  }
}

// `layout` places the borders around the sections that hit nothing.
pub data Avoidance { hits: List<Size?>, layout: List<i128> }

// For each section that can't miss the obstacles, given the sections that were accepted before it,
// finds the index of one in its way, and if it can, one that would be with no other section. The
// sections are in order of address.
pub fn find_hits(
  limits: Limits,
  facts: [Fact],
  obstacles: [Obstacle],
  sections: [Section],
) -> Avoidance {
  proved require allows(limits, facts, limits.highest)
  claim result.hits.size == sections.size

  // Nothing is hit just when one layout suits all the sections.
  claim (every hit in result.hits { hit is none }) == any layout: [i128] {
    allows(limits, facts, layout)
      and every section in sections { misses_all(section, obstacles, layout) }
  }

  claim are_real(result.hits, limits, facts, obstacles, sections)
  claim allows(limits, facts, result.layout)
    and clears_accepted(sections, result.hits, sections.size, obstacles, result.layout)

  // Moving the gaps for one section at a time is slow, so it waits for the first that's in doubt.
  doubted = sections.find_where(section => is_hit(section, obstacles, limits.highest))
    else return Avoidance { hits: List.filled(sections.size, none), layout: limits.highest }
  alone = Search(limits.lowest.size, facts, obstacles)
  clear = ClearLayouts(limits, facts, obstacles, sections[..doubted])
  var search = clear.search, raised = clear.limits
  var hits: List<Size?> = List.filled(doubted, none)
  for done in doubted..sections.size {
    invariant hits.size == done and are_real(hits, limits, facts, obstacles, sections)
    invariant every layout: [i128] {
      if allows(limits, facts, layout)
          and clears_accepted(sections, hits, done, obstacles, layout) {
        allows(raised, facts, layout)
          and every one in search.accepted { misses_all(one, obstacles, layout) }
      }
    }

    section = sections[done]
    if search.clear_for(edit raised, section) is some(hit) {
      var untouched = copy limits
      hits.push(alone.clear_for(edit untouched, section) else hit)
    } else {
      search.accept(section)
      hits.push(none)
    }
  }

  // That the search leaves nothing undone isn't proved, so it's checked.
  if not limits.admits(facts, raised.lowest) { panic("the search broke a fact to move a gap") }
  if not are_accepted_clear(sections, hits, obstacles, raised.lowest) {
    panic("the search left an obstacle in a section's way")
  }

  Avoidance { hits, layout: raised.lowest }
}

// The layouts that keep a build's sections clear of the obstacles.
pub type ClearLayouts { search: Search, limits: Limits }

pub spec fn ClearLayouts.has(self, layout: [i128]) -> Bool {
  allows(@limits, @search.facts, layout)
    and every section in @search.accepted { misses_all(section, @search.obstacles, layout) }
}

// There has to be such a layout. The sections are in order of address.
pub fn ClearLayouts.new(
  limits: Limits,
  facts: [Fact],
  obstacles: [Obstacle],
  sections: [Section],
) -> ClearLayouts {
  claim result.search.facts == facts and result.search.obstacles == obstacles
  claim every layout: [i128] {
    if allows(limits, facts, layout)
        and every section in sections { misses_all(section, obstacles, layout) } {
      result.has(layout)
    }
  }

  var search = Search(limits.lowest.size, facts, obstacles), raised = copy limits
  for section in sections { search.accept(section) }
  for obstacle in obstacles {
    :gap(ends) = obstacle.part else continue
    if not search.make_way(edit raised, ends.high, none) { panic("some layout suits the sections") }
  }

  ClearLayouts { search, limits: raised }
}

// Whether some layout gives a box a byte of one of these sections. The box mustn't be one that can
// be empty.
pub fn ClearLayouts.may_share(self, box: Ends, sections: [Section]) -> Bool {
  proved require are_ascending(sections)
  claim every layout: [i128] {
    if not result and @has(layout) {
      every section in sections { shares_no_byte(section, box.low, box.high, layout) }
    }
  }

  var raised = copy @limits
  for done, section in sections {
    // No layout is lost in which the box has a byte of some section.
    invariant every layout: [i128] {
      every at in 0..sections.size {
        if @has(layout) and not shares_no_byte(sections[at], box.low, box.high, layout) {
          at >= done and allows(raised, @search.facts, layout)
        }
      }
    }

    if section.end <= raised.lowest[box.low] { continue }

    // The box rises just far enough to reach the section, but a gap below it may push it past.
    raised.lowest[box.high] = max(raised.lowest[box.high], section.start + 1)
    if not @search.make_way(edit raised, box.high, none) { return false }
    if raised.lowest[box.low] < section.end { return true }
  }

  false
}
