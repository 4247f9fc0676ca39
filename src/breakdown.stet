// Breaks the figures of a shared row down by box.
import ./avoidance { Placings }
import ./comparison { Comparison, Naming, Usage }
import ./fit { Placement }
import ./leeway { Ends }
import ./memory_map { MemoryMap }
import ./obstacles { find_obstacles }
import ./sections { Section }

// `used` counts just what's held to the box. `left` is none if it isn't known.
pub data BoxUsage { used: i128, left: i128? }

// There's a box for each region of the shared row's area, from the lowest.
pub data Breakdown { shared: Usage, boxes: List<BoxUsage> }

// The bytes that are held to each box of an area, and its sections that are held to none of them.
data Tally { used: List<i128>, strays: List<Section> }

// `index` is that of the area.
fn tally(
  shared: Usage,
  index: Size,
  placement: Placement,
  naming: Naming,
  map: MemoryMap,
) -> Tally {
  var used = List.filled(shared.area.regions.size, i128(0)), strays = List<Section>()
  for section in placement.sections {
    if not shared.area.span.has(section.start) { continue }
    if naming.holder_in(index, section, map) is some(member) {
      used[member] += section.end - section.start
    } else {
      strays.push(section)
    }
  }

  Tally { used, strays }
}

// If a stray may be in a box, its size less what's held to it could be more than is free.
fn room_left(shared: Usage, member: Size, found: Tally, placings: Placings) -> i128? {
  region = shared.area.regions[member]
  size = try region.size?.value
  box = Ends { low: shared.area.points[member], high: shared.area.points[member + 1] }
  if region.is_gap or (size > 0 and placings.may_share(box, found.strays)) { return none }
  size - found.used[member]
}

// There are none if the diagram or the build has a problem.
pub fn find_breakdowns(map: MemoryMap, given: Comparison) -> List<Breakdown> {
  if not map.contradictions.is_empty() or not given.problems.is_empty() { return [] }
  naming = Naming(map)
  placement = Placement(given.build.sections)
  obstacles = find_obstacles(map.stacks)
  placings = Placings(given.limits, map.kept, obstacles, placement.sections)

  var breakdowns = List<Breakdown>()
  for index, shared in given.usages {
    if shared.area.regions.size == 1 { continue }
    found = tally(shared, index, placement, naming, map)
    boxes = List.filled_by(found.used.size, member => BoxUsage {
      used: found.used[member],
      left: room_left(shared, member, found, placings),
    })

    breakdowns.push(Breakdown { shared, boxes })
  }

  breakdowns
}
