// Finds what a section has to stay clear of, besides the stretches between known borders.
import ./amounts { Amount }
import ./memory_map { MemoryMap, Stack }
import ./sections { Section }

// Which part of the region `name` is in the way.
pub type Part = start | end

// `end` is one past its last byte. A border has no bytes, so it starts where it ends.
pub data Obstacle { name: Text, part: Part, start: Amount, end: Amount }

pub fn Obstacle.is_hit_by(self, section: Section) -> Bool {
  section.start < @end and @start < section.end
}

// A tower's only known border is at the end of no stretch.
fn lone_border(stack: Stack) -> Obstacle? {
  borders = stack.borders()
  rank = try borders.find_where(border => border is not none)
  if borders[rank + 1..].any(border => border is not none) { return none }
  address = try borders[rank]
  (region, part) = if rank == 0 { (0, Part.start) } else { (rank - 1, Part.end) }
  Obstacle { name: stack.ascending()[region].name, part, start: address, end: address }
}

pub fn find_obstacles(map: MemoryMap) -> List<Obstacle> {
  map.stacks.filter_map(stack => lone_border(stack))
}
