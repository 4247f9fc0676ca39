// Finds what a section has to stay clear of, besides the stretches between known borders.
import ./amounts { Amount, address_space }
import ./leeway { Limits, can_meet, find_extremes, in_sweep_order, is_layout }
import ./memory_map { MemoryMap, Region, Stack }
import ./sections { Section }
import ./solver { Fact }

// Which part of the region `name` is in the way.
pub type Part = start | end | gap

// A section has to end by `start`, or else begin at `end` or later. So a border starts where it
// ends, and a gap that can move farther than its own size starts above its end.
pub data Obstacle { name: Text, part: Part, start: Amount, end: Amount }

pub fn Obstacle.is_hit_by(self, section: Section) -> Bool {
  section.start < @end and @start < section.end
}

spec fn is_lone(stack: Stack, rank: Int) -> Bool {
  every other in 0..stack.regions.size + 1 { (stack.border(other) is not none) == (other == rank) }
}

// A tower's only known border is at the end of no stretch.
fn lone_border(stack: Stack) -> Obstacle? {
  claim every rank in 0..stack.regions.size + 1 {
    if is_lone(stack, rank) {
      result is some(found) and stack.border(rank) == found.start and found.start == found.end
    }
  }

  borders = stack.borders()
  rank = try borders.find_where(border => border is not none)
  if borders[rank + 1..].any(border => border is not none) { return none }
  address = try borders[rank]
  (region, part) = if rank == 0 { (0, Part.start) } else { (rank - 1, Part.end) }
  Obstacle { name: stack.ascending()[region].name, part, start: address, end: address }
}

spec fn position(stack: Stack, rank: Int, layout: [i128]) -> Int {
  layout.get(stack.points.get(rank) else 0) else 0
}

spec fn is_loose_gap(region: Region) -> Bool {
  region.is_gap and (region.start is none or region.end is none)
}

spec fn can_be_empty(stack: Stack, rank: Int, point_count: Int, facts: [Fact]) -> Bool {
  any layout: [i128] {
    is_layout(point_count, facts, layout)
      and position(stack, rank, layout) == position(stack, rank + 1, layout)
  }
}

// An obstacle reaches from the highest start that a region can have to its lowest end.
spec fn includes(obstacles: [Obstacle], stack: Stack, rank: Int, extremes: Limits) -> Bool {
  any obstacle in obstacles {
    obstacle.start <= position(stack, rank, extremes.highest)
      and position(stack, rank + 1, extremes.lowest) <= obstacle.end
  }
}

// A gap that can't be empty has to lie on one side of a section. Neighboring gaps count as one.
fn loose_gaps(stack: Stack, point_count: Size, facts: [Fact], extremes: Limits) -> List<Obstacle> {
  proved require is_layout(point_count, facts, extremes.lowest)
    and is_layout(point_count, facts, extremes.highest)
  claim every rank in 0..stack.regions.size {
    if is_loose_gap(stack.region(rank)) {
      can_be_empty(stack, rank, point_count, facts) or includes(result, stack, rank, extremes)
    }
  }

  var gaps = List<Obstacle>(), first = 0, start = address_space
  for rank, region in stack.ascending() {
    if not region.is_gap or (region.start is not none and region.end is not none) {
      first = rank + 1
      start = address_space
      continue
    }

    start = min(start, extremes.highest[stack.points[rank]])
    if not can_meet(point_count, facts, extremes, stack.points[first..rank + 2]) {
      end = extremes.lowest[stack.points[rank + 1]]
      gaps.push(Obstacle { name: region.name, part: :gap, start, end })
    }
  }

  gaps
}

pub spec fn misses_all(section: Section, obstacles: [Obstacle]) -> Bool {
  every obstacle in obstacles {
    section.end <= obstacle.start or obstacle.end <= section.start
  }
}

// The borders can be placed so that a region has no byte of a section.
pub spec fn can_avoid(section: Section, stack: Stack, rank: Int, map: MemoryMap) -> Bool {
  any layout: [i128] {
    is_layout(map.point_count, map.kept, layout)
      and min(section.end, position(stack, rank + 1, layout))
        <= max(section.start, position(stack, rank, layout))
  }
}

// With the borders placed like this, no gap of any tower has a byte of a section.
pub spec fn misses_gaps(section: Section, stacks: [Stack], layout: [i128]) -> Bool {
  every stack in stacks {
    every rank in 0..stack.regions.size {
      if stack.region(rank).is_gap {
        min(section.end, position(stack, rank + 1, layout))
          <= max(section.start, position(stack, rank, layout))
      }
    }
  }
}

pub spec fn is_unobstructed(section: Section, stack: Stack, map: MemoryMap) -> Bool {
  (every rank in 0..stack.regions.size + 1 {
    if is_lone(stack, rank) and stack.border(rank) is some(border) {
      not (section.start < border < section.end)
    }
  })
    and every rank in 0..stack.regions.size {
      if is_loose_gap(stack.region(rank)) { can_avoid(section, stack, rank, map) }
    }
}

pub fn find_obstacles(map: MemoryMap) -> List<Obstacle> {
  claim any layout: [i128] { is_layout(map.point_count, map.kept, layout) }
  claim every section: Section {
    if misses_all(section, result) {
      every stack in map.stacks { is_unobstructed(section, stack, map) }
    }
  }

  extremes = find_extremes(map.point_count, map.kept)
  facts = in_sweep_order(map.kept)
  var obstacles = List<Obstacle>()
  for stack in map.stacks {
    if lone_border(stack) is some(border) { obstacles.push(border) }
    obstacles.append(loose_gaps(stack, map.point_count, facts, extremes))
  }

  obstacles
}
