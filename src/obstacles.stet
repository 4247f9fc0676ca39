// Finds what a section has to stay clear of, besides the stretches between known borders.
import ./amounts { Amount, address_space }
import ./leeway { Limits, find_extremes }
import ./memory_map { MemoryMap, Stack }
import ./sections { Section }

// Which part of the region `name` is in the way.
pub type Part = start | end | gap

// `end` is one past its last byte. A border has no bytes, so it starts where it ends.
pub data Obstacle { name: Text, part: Part, start: Amount, end: Amount }

pub fn Obstacle.is_hit_by(self, section: Section) -> Bool {
  section.start < @end and @start < section.end
}

// A tower's only known border is at the end of no stretch.
fn lone_border(stack: Stack) -> Obstacle? {
  borders = stack.borders()
  rank = try borders.find_where(border => border is not none)
  if borders[rank + 1..].any(border => border is not none) { return none }
  address = try borders[rank]
  (region, part) = if rank == 0 { (0, Part.start) } else { (rank - 1, Part.end) }
  Obstacle { name: stack.ascending()[region].name, part, start: address, end: address }
}

// The bytes that are in a gap wherever its unknown borders are. A byte that's always in one or
// another of some neighboring gaps counts too.
fn sure_gaps(stack: Stack, extremes: Limits) -> List<Obstacle> {
  var gaps = List<Obstacle>(), start = address_space
  for rank, region in stack.ascending() {
    if not region.is_gap or (region.start is not none and region.end is not none) {
      start = address_space
      continue
    }

    start = min(start, extremes.highest[stack.points[rank]])
    end = extremes.lowest[stack.points[rank + 1]]
    if start < end {
      gaps.push(Obstacle { name: region.name, part: :gap, start, end })
    }
  }

  gaps
}

pub fn find_obstacles(map: MemoryMap) -> List<Obstacle> {
  extremes = find_extremes(map.point_count, map.kept)
  map.stacks.filter_map(stack => lone_border(stack))
    + map.stacks.flat_map(stack => sure_gaps(stack, extremes))
}
