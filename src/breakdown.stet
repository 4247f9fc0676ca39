// Breaks the figures of a shared row down by box.
import ./avoidance { ClearLayouts }
import ./comparison { Comparison }
import ./fit {
  SortedSections, Span, are_apart, are_ascending, count_over_section, covered_count,
  order_is_not_counted,
}
import ./leeway { Ends }
import ./memory_map { MemoryMap }
import ./naming { Naming }
import ./obstacles { find_obstacles, shares_no_byte }
import ./sections { Section }
import ./usage { Usage }

// `used` counts just what's held to the box. `left` is none if it isn't known.
pub data BoxUsage { used: i128, left: i128? }

// There's a box for each region of the shared row's area, from the lowest.
pub data Breakdown { shared: Usage, boxes: List<BoxUsage> }

// The bytes that are held to each box of an area, and its sections that are held to none of them.
data Tally { used: List<i128>, strays: List<Section> }

spec fn none_runs_past(sections: [Section], span: Span) -> Bool {
  every section in sections {
    if span.has(section.start) { section.end <= span.end }
  }
}

// `index` is that of the area.
fn tally(shared: Usage, index: Size, sorted: SortedSections, naming: Naming) -> Tally {
  spec span = shared.area.span
  proved require are_apart(sorted.sections) and none_runs_past(sorted.sections, span)
  claim result.used.size == shared.area.regions.size
  claim result.used.sum() <= covered_count(sorted.sections, span.start, span.end)
  claim are_ascending(result.strays)
  claim every section in sorted.sections {
    if span.has(section.start) and naming.holder_in(index, section) is none {
      result.strays.has(section)
    }
  }

  var used = List.filled(shared.area.regions.size, i128(0)), strays = List<Section>()
  spec var reached: Int = span.start
  for done, section in sorted.sections {
    invariant span.start <= reached <= span.end
      and used.sum() <= covered_count(sorted.sections, span.start, reached)
    invariant every later in sorted.sections[done..] {
      if span.has(later.start) { reached <= later.start }
    }

    if not shared.area.span.has(section.start) { continue }
    if naming.holder_in(index, section) is some(member) {
      proof count_over_section(sorted.sections, done, span.start, section.start, section.end)
      spec reached = section.end
      used[member] += section.end - section.start
    } else {
      strays.push(section)
    }
  }

  Tally { used, strays }
}

// If a stray may be in a box, its size less what's held to it could be more than is free.
fn room_left(shared: Usage, member: Size, found: Tally, layouts: ClearLayouts) -> i128? {
  proved require are_ascending(found.strays)
  claim if result is some(left) {
    shared.area.regions[member].size?.value == found.used[member] + left
  }

  // Room is never shown in a box that may have a byte of a stray.
  claim every layout: [i128] {
    if result is some(left) and found.used[member] + left > 0 and layouts.has(layout) {
      every stray in found.strays {
        shares_no_byte(stray, shared.area.points[member], shared.area.points[member + 1], layout)
      }
    }
  }

  region = shared.area.regions[member]
  size = try region.size?.value
  box = Ends { low: shared.area.points[member], high: shared.area.points[member + 1] }
  if region.is_gap or (size > 0 and layouts.may_share(box, found.strays)) { return none }
  size - found.used[member]
}

fn boxes_of(shared: Usage, found: Tally, layouts: ClearLayouts) -> List<BoxUsage> {
  proved require are_ascending(found.strays)
  claim result.map(box => box.used) == found.used
  claim every member, box in result { box.left == room_left(shared, member, found, layouts) }

  List.filled_by(found.used.size, member => BoxUsage {
    used: found.used[member],
    left: room_left(shared, member, found, layouts),
  })
}

// What `compare` claims of a build that has no problem.
spec fn is_in_order(given: Comparison) -> Bool {
  are_apart(given.build.sections) and every usage in given.usages {
    usage.used == covered_count(given.build.sections, usage.area.span.start, usage.area.span.end)
      and none_runs_past(given.build.sections, usage.area.span)
  }
}

// There are none if the diagram or the build has a problem.
pub fn find_breakdowns(map: MemoryMap, given: Comparison) -> List<Breakdown> {
  spec has_passed = map.contradictions.is_empty() and given.problems.is_empty()
  proved require if has_passed { is_in_order(given) }
  claim result.map(breakdown => breakdown.shared)
    == if has_passed { given.usages.filter(usage => usage.area.regions.size != 1) } else { [] }

  // The boxes never use more than their shared row does.
  claim every breakdown in result {
    breakdown.boxes.sum(box => box.used) <= breakdown.shared.used
  }

  if not map.contradictions.is_empty() or not given.problems.is_empty() { return [] }
  naming = Naming(map)
  sorted = SortedSections(given.build.sections)
  obstacles = find_obstacles(map.towers)
  layouts = ClearLayouts(given.limits, map.kept, obstacles, sorted.sections)

  var breakdowns = List<Breakdown>()
  for index, shared in given.usages {
    if shared.area.regions.size == 1 { continue }
    spec span = shared.area.span
    proof order_is_not_counted(sorted.sections, given.build.sections, span.start, span.end)
    found = tally(shared, index, sorted, naming)
    breakdowns.push(Breakdown { shared, boxes: boxes_of(shared, found, layouts) })
  }

  breakdowns
}
