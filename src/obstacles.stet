// Finds what a section has to stay clear of, besides the stretches between known borders.
import ./amounts { Amount, address_space }
import ./leeway { Limits, find_extremes, is_layout }
import ./memory_map { MemoryMap, Region, Stack }
import ./sections { Section }

// Which part of the region `name` is in the way.
pub type Part = start | end | gap

// `end` is one past its last byte. A border has no bytes, so it starts where it ends.
pub data Obstacle { name: Text, part: Part, start: Amount, end: Amount }

pub fn Obstacle.is_hit_by(self, section: Section) -> Bool {
  section.start < @end and @start < section.end
}

spec fn is_lone(stack: Stack, rank: Int) -> Bool {
  every other in 0..stack.regions.size + 1 { (stack.border(other) is not none) == (other == rank) }
}

// A tower's only known border is at the end of no stretch.
fn lone_border(stack: Stack) -> Obstacle? {
  claim every rank in 0..stack.regions.size + 1 {
    if is_lone(stack, rank) {
      result is some(found) and stack.border(rank) == found.start and found.start == found.end
    }
  }

  borders = stack.borders()
  rank = try borders.find_where(border => border is not none)
  if borders[rank + 1..].any(border => border is not none) { return none }
  address = try borders[rank]
  (region, part) = if rank == 0 { (0, Part.start) } else { (rank - 1, Part.end) }
  Obstacle { name: stack.ascending()[region].name, part, start: address, end: address }
}

spec fn position(stack: Stack, rank: Int, layout: [i128]) -> Int {
  layout.get(stack.points.get(rank) else 0) else 0
}

spec fn is_loose_gap(region: Region) -> Bool {
  region.is_gap and (region.start is none or region.end is none)
}

// If a gap with an unknown border has bytes that are always in it, they're in an obstacle.
spec fn includes_gap(obstacles: [Obstacle], stack: Stack, rank: Int, extremes: Limits) -> Bool {
  start = extremes.highest.get(stack.points.get(rank) else 0) else 0
  end = extremes.lowest.get(stack.points.get(rank + 1) else 0) else 0
  if is_loose_gap(stack.region(rank)) and start < end {
    any obstacle in obstacles { obstacle.start <= start and end <= obstacle.end }
  } else {
    true
  }
}

// The bytes that are in a gap wherever its unknown borders are. A byte that's always in one or
// another of some neighboring gaps counts too.
fn sure_gaps(stack: Stack, extremes: Limits) -> List<Obstacle> {
  claim every rank in 0..stack.regions.size { includes_gap(result, stack, rank, extremes) }

  var gaps = List<Obstacle>(), start = address_space
  for rank, region in stack.ascending() {
    if not region.is_gap or (region.start is not none and region.end is not none) {
      start = address_space
      continue
    }

    start = min(start, extremes.highest[stack.points[rank]])
    end = extremes.lowest[stack.points[rank + 1]]
    if start < end {
      gaps.push(Obstacle { name: region.name, part: :gap, start, end })
    }
  }

  gaps
}

pub spec fn misses_all(section: Section, obstacles: [Obstacle]) -> Bool {
  every obstacle in obstacles {
    section.end <= obstacle.start or obstacle.end <= section.start
  }
}

// The borders can be placed so that a region has no byte of a section.
pub spec fn can_avoid(section: Section, stack: Stack, rank: Int, map: MemoryMap) -> Bool {
  any layout: [i128] {
    is_layout(map.point_count, map.kept, layout)
      and min(section.end, position(stack, rank + 1, layout)) <= max(section.start, position(stack, rank, layout))
  }
}

pub spec fn is_unobstructed(section: Section, stack: Stack, map: MemoryMap) -> Bool {
  (every rank in 0..stack.regions.size + 1 {
    if is_lone(stack, rank) and stack.border(rank) is some(border) {
      not (section.start < border < section.end)
    }
  })
    and every rank in 0..stack.regions.size {
      if is_loose_gap(stack.region(rank)) {
        can_avoid(section, stack, rank, map)
      }
    }
}

pub fn find_obstacles(map: MemoryMap) -> List<Obstacle> {
  claim any layout: [i128] { is_layout(map.point_count, map.kept, layout) }
  claim every section: Section {
    if misses_all(section, result) {
      every stack in map.stacks { is_unobstructed(section, stack, map) }
    }
  }

  extremes = find_extremes(map.point_count, map.kept)
  var obstacles = List<Obstacle>()
  for done, stack in map.stacks {
    invariant every section: Section {
      if misses_all(section, obstacles) {
        every earlier in map.stacks[..done] { is_unobstructed(section, earlier, map) }
      }
    }

    if lone_border(stack) is some(border) { obstacles.push(border) }
    obstacles.append(sure_gaps(stack, extremes))
  }

  obstacles
}
