// Works out whether the unknown borders can be placed so that sections lie in their boxes.
import ./amounts { Amount, address_space }
import ./facts { zero }
import ./solver { Fact, all_hold }

// The points at the low end and the high end of a box.
pub data Ends { low: Size, high: Size }

// A range of bytes that has to lie in each of some boxes, which are in different towers.
pub data Held { start: Amount, end: Amount, boxes: List<Ends> } where start < end

// `box` is an index into a section's boxes.
pub type Refusal = misplaced(box: Size) | overrun(box: Size, excess: i128)

pub fn Refusal.box(self) -> Size {
  match self {
    :misplaced(box) | :overrun(box, _) => box
  }
}

pub spec fn lies_in(start: Int, end: Int, box: Ends, layout: [i128]) -> Bool {
  box.low < layout.size
    and box.high < layout.size
    and layout[box.low] <= start
    and end <= layout[box.high]
}

spec fn has_first_byte(section: Held, layout: [i128]) -> Bool {
  every box in section.boxes { lies_in(section.start, section.start + 1, box, layout) }
}

pub spec fn has_all(section: Held, layout: [i128]) -> Bool {
  every box in section.boxes { lies_in(section.start, section.end, box, layout) }
}

// What a refusal tells the user is true of this layout.
spec fn is_true_of(refusal: Refusal, section: Held, layout: [i128]) -> Bool {
  match refusal {
    :misplaced(_) => not has_first_byte(section, layout)
    :overrun(box, excess) => excess > 0
      and box < section.boxes.size
      and if has_first_byte(section, layout) {
        not lies_in(section.start, section.end - excess + 1, section.boxes[box], layout)
      }
  }
}

// The addresses that each point has to stay between.
pub data Limits { lowest: List<i128>, highest: List<i128> } where lowest.size == highest.size

pub spec fn allows(limits: Limits, facts: [Fact], layout: [i128]) -> Bool {
  all_hold(facts, layout) and layout.size == limits.highest.size and every point in 0..layout.size {
    limits.lowest[point] <= layout[point] <= limits.highest[point]
  }
}

pub fn Limits.admits(self, facts: [Fact], layout: [i128]) -> Bool {
  claim result == allows(self, facts, layout)

  if layout.size != @highest.size { return false }
  for point, address in layout {
    if not (@lowest[point] <= address <= @highest[point]) { return false }
  }

  facts.all(fact => fact.is_met_by(layout))
}

// Lowers whichever of a fact's points is too high for the other.
fn Limits.lower_for(edit self, fact: Fact) {
  @highest[fact.from] = min(@highest[fact.from], @highest[fact.to] - fact.least)
  @highest[fact.to] = min(@highest[fact.to], @highest[fact.from] + fact.most)
}

// Lowers the highest addresses until they're a layout themselves. Returns false if there's none.
fn Limits.settle(edit self, facts: [Fact]) -> Bool {
  claim every layout: [i128] {
    allows(self, facts, layout) == allows(old self, facts, layout)
  }

  claim if result { allows(self, facts, @highest) }
  claim every layout: [i128] {
    if not result { not allows(self, facts, layout) }
  }

  loop {
    for point, lowest in @lowest {
      if @highest[point] < lowest { return false }
    }

    if facts.all(fact => fact.is_met_by(@highest)) { return true }
    for fact in facts { @lower_for(fact) }
    for fact in reverse facts { @lower_for(fact) }
  }
}

// Raises whichever of a fact's points is too low for the other.
fn Limits.raise_for(edit self, fact: Fact) {
  @lowest[fact.to] = max(@lowest[fact.to], @lowest[fact.from] + fact.least)
  @lowest[fact.from] = max(@lowest[fact.from], @lowest[fact.to] - fact.most)
}

// Raises the lowest addresses until they're a layout too. They can't pass the highest, so it ends.
fn Limits.lift(edit self, facts: [Fact]) {
  proved require allows(self, facts, @highest)
  claim every layout: [i128] {
    allows(self, facts, layout) == allows(old self, facts, layout)
  }

  claim allows(self, facts, @highest) and allows(self, facts, @lowest)

  while not facts.all(fact => fact.is_met_by(@lowest)) {
    for fact in facts { @raise_for(fact) }
    for fact in reverse facts { @raise_for(fact) }
  }
}

// Keeps just the layouts in which a box has all of a range. Returns false if there's none.
fn Limits.confine(edit self, facts: [Fact], start: Amount, end: i128, box: Ends) -> Bool {
  proved require allows(self, facts, @highest)
  claim every layout: [i128] {
    allows(self, facts, layout)
      == (allows(old self, facts, layout) and lies_in(start, end, box, layout))
  }

  claim if result { allows(self, facts, @highest) }
  claim every layout: [i128] {
    if not result { not allows(self, facts, layout) }
  }

  @lowest[box.high] = max(@lowest[box.high], end)
  if @highest[box.low] <= start { return end <= @highest[box.high] }
  @highest[box.low] = start
  @settle(facts)
}

// Keeps just the layouts in which a section lies in its boxes, or else changes nothing.
fn Limits.hold(edit self, facts: [Fact], section: Held) -> Refusal? {
  proved require allows(self, facts, @highest)
  claim allows(self, facts, @highest)
  claim if result is not none { self == old self }
  claim every layout: [i128] {
    if result is some(refusal) {
      if allows(self, facts, layout) { is_true_of(refusal, section, layout) }
    } else {
      allows(self, facts, layout) == (allows(old self, facts, layout) and has_all(section, layout))
    }
  }

  var trial = copy self
  for index, box in section.boxes {
    invariant every layout: [i128] {
      allows(trial, facts, layout)
        == (allows(self, facts, layout) and every done in section.boxes[..index] {
          lies_in(section.start, section.start + 1, done, layout)
        })
    }

    if not trial.confine(facts, section.start, section.start + 1, box) { return :misplaced(index) }
  }

  tightest = try section.boxes.find_min_by(box => trial.highest[box.high])
  excess = section.end - trial.highest[section.boxes[tightest].high]
  if excess > 0 { return :overrun(tightest, excess) }
  for box in section.boxes {
    trial.lowest[box.high] = max(trial.lowest[box.high], section.end)
  }

  self = trial
  none
}

// A layout gives each point an address, and satisfies every fact.
pub spec fn is_layout(point_count: Int, facts: [Fact], layout: [i128]) -> Bool {
  all_hold(facts, layout) and layout.size == point_count and every point in 0..layout.size {
    0 <= layout[point] <= if point == zero { 0 } else { address_space }
  }
}

// With the facts in the order of their borders, one sweep carries a limit along a whole tower.
fn in_sweep_order(facts: [Fact]) -> List<Fact> { facts.sorted_by(fact => fact.to) }

// Allows every layout. The facts have to agree with each other.
fn Limits.new(point_count: Size, facts: [Fact]) -> Limits {
  claim allows(result, facts, result.highest)
  claim every layout: [i128] {
    allows(result, facts, layout) == is_layout(point_count, facts, layout)
  }

  var limits = Limits {
    lowest: List.filled(point_count, i128(0)),
    highest: List.filled(point_count, address_space),
  }

  limits.highest[zero] = 0
  if not limits.settle(facts) { panic("the facts that were kept agree with each other") }
  limits
}

// The lowest and the highest address that each point can have.
pub fn find_extremes(point_count: Size, facts: [Fact]) -> Limits {
  claim is_layout(point_count, facts, result.lowest)
    and is_layout(point_count, facts, result.highest)
  claim every layout: [i128] {
    if is_layout(point_count, facts, layout) {
      every point in 0..point_count {
        result.lowest[point] <= layout[point] <= result.highest[point]
      }
    }
  }

  ordered = in_sweep_order(facts)
  var limits = Limits(point_count, ordered)
  limits.lift(ordered)
  limits
}

pub spec fn is_under(ceilings: [(Size, Amount)], layout: [i128]) -> Bool {
  every ceiling in ceilings { ceiling.0 < layout.size and layout[ceiling.0] <= ceiling.1 }
}

// The highest layout in which some points are at or below some addresses. There has to be one.
pub fn highest_under(point_count: Size, facts: [Fact], ceilings: [(Size, Amount)]) -> List<i128> {
  claim is_layout(point_count, facts, result) and is_under(ceilings, result)
  claim every layout: [i128] {
    if is_layout(point_count, facts, layout) and is_under(ceilings, layout) {
      every point in 0..point_count { layout[point] <= result[point] }
    }
  }

  ordered = in_sweep_order(facts)
  var limits = Limits(point_count, ordered)
  for done, (point, address) in ceilings {
    invariant every layout: [i128] {
      allows(limits, ordered, layout)
        == (is_layout(point_count, facts, layout) and is_under(ceilings[..done], layout))
    }

    limits.highest[point] = min(limits.highest[point], address)
  }

  if not limits.settle(ordered) { panic("some layout is under the ceilings") }
  limits.highest
}

// The first `count` sections lie in their boxes, apart from those that were refused.
spec fn has_accepted(sections: [Held], refusals: [Refusal?], count: Int, layout: [i128]) -> Bool {
  every index in 0..min(count, min(sections.size, refusals.size)) {
    if refusals[index] is none { has_all(sections[index], layout) }
  }
}

// Each refusal is true wherever the borders are placed around the sections accepted before it.
spec fn are_true(point_count: Int, facts: [Fact], sections: [Held], refusals: [Refusal?]) -> Bool {
  every index in 0..min(sections.size, refusals.size) {
    every layout: [i128] {
      if refusals[index] is some(refusal)
          and is_layout(point_count, facts, layout)
          and has_accepted(sections, refusals, index, layout) {
        is_true_of(refusal, sections[index], layout)
      }
    }
  }
}

// `limits` allow just the layouts in which the accepted sections lie in their boxes.
pub data Leeway { refusals: List<Refusal?>, limits: Limits }

// Refuses each section that can't lie in its boxes, given the facts and the sections that were
// accepted before it. The facts have to agree with each other.
pub fn hold_in_order(point_count: Size, facts: [Fact], sections: [Held]) -> Leeway {
  claim result.refusals.size == sections.size

  // Nothing is refused just when the borders can be placed around all the sections at once.
  claim (every refusal in result.refusals { refusal is none }) == any layout: [i128] {
    is_layout(point_count, facts, layout) and every section in sections { has_all(section, layout) }
  }

  claim are_true(point_count, facts, sections, result.refusals)
  claim allows(result.limits, facts, result.limits.lowest)
    and allows(result.limits, facts, result.limits.highest)
  claim every layout: [i128] {
    allows(result.limits, facts, layout)
      == (is_layout(point_count, facts, layout)
        and has_accepted(sections, result.refusals, sections.size, layout))
  }

  ordered = in_sweep_order(facts)
  var limits = Limits(point_count, ordered), refusals = List<Refusal?>()
  for done, section in sections {
    invariant refusals.size == done and allows(limits, ordered, limits.highest)
    invariant every layout: [i128] {
      allows(limits, ordered, layout)
        == (is_layout(point_count, facts, layout)
          and has_accepted(sections, refusals, done, layout))
    }

    invariant are_true(point_count, facts, sections, refusals)

    refusals.push(limits.hold(ordered, section))
  }

  limits.lift(ordered)
  Leeway { refusals, limits }
}
