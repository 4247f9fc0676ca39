// Divides a map's towers at the borders whose addresses are known.
import graph
import ./amounts { Amount }
import ./fit { Span }
import ./leeway { Limits, find_extremes }
import ./memory_map { MemoryMap, Region, Stack }
import ./sections { Section }

// The regions of a tower between two borders whose addresses are known, in ascending order. There
// are several if the borders between them aren't known, as with a heap that grows toward a stack.
// `position` is where the lowest is drawn in its stack, and `points` are the solver's for its
// borders.
pub data Area { stack: Size, position: Size, regions: List<Region>, points: List<Size>, span: Span }

pub fn Area.name(self) -> Text { @regions.map(region => region.name).join(" + ") }

// Where one of its regions is drawn in its stack.
pub fn Area.position_of(self, member: Size, stack: Stack) -> Int {
  @position + if stack.course.direction == :upward { -member } else { Int(member) }
}

// Gaps of known size are no use to a build, even if it isn't known where they lie.
pub fn Area.capacity(self) -> i128 {
  gaps = @regions.filter(region => region.is_gap).sum(region => i128(region.size?.value else 0))
  @span.end - @span.start - gaps
}

// The rank of its lowest region.
spec fn Area.rank(self, stack: Stack) -> Int {
  if stack.course.direction == :upward {
    stack.regions.size - 1 - @position
  } else {
    Int(@position)
  }
}

// An area is all that lies between two known borders of a tower, with no known border inside it.
pub spec fn Area.is_of(self, stack: Stack) -> Bool {
  (first, last) = (@rank(stack), @rank(stack) + @regions.size)
  0 <= first < last <= stack.regions.size
    and (every member, region in @regions { region == stack.region(first + member) })
    and @points == stack.points[first..last + 1]
    and stack.border(first) == @span.start
    and stack.border(last) == @span.end
    and (every inner in first + 1..last { stack.border(inner) is none })
    and @span.is_gap == every region in @regions { region.is_gap }
}

pub spec fn Area.has_rank(self, stack: Stack, rank: Int) -> Bool {
  @is_of(stack) and @rank(stack) <= rank < @rank(stack) + @regions.size
}

// Every region that's between two known borders is in one of the areas.
pub spec fn cover(areas: [Area], stack: Stack) -> Bool {
  every rank in 0..stack.regions.size {
    if (any low in 0..rank + 1 { stack.border(low) is not none })
        and (any high in rank + 1..stack.regions.size + 1 { stack.border(high) is not none }) {
      any area in areas { area.has_rank(stack, rank) }
    }
  }
}

fn areas_of(stack: Stack, index: Size) -> List<Area> {
  claim every area in result { area.stack == index and area.is_of(stack) }
  claim cover(result, stack)

  var areas = List<Area>(), first = 0
  regions = stack.ascending()
  for at, region in regions {
    invariant 0 <= first <= at and (first == 0 or stack.border(first) is not none)
    invariant every inner in first + 1..at + 1 { stack.border(inner) is none }
    invariant every area in areas { area.stack == index and area.is_of(stack) }
    invariant every rank in 0..first {
      if any low in 0..rank + 1 { stack.border(low) is not none } {
        any area in areas { area.has_rank(stack, rank) }
      }
    }

    end = region.end else continue
    if regions[first].start is some(start) {
      members = regions[first..at + 1]
      areas.push(Area {
        stack: index,
        position: if stack.course.direction == :upward { regions.size - 1 - first } else { first },
        regions: members,
        points: stack.points[first..at + 2],
        span: Span {
          start: start.value,
          end: end.value,
          is_gap: members.all(member => member.is_gap),
        },
      })
    }

    first = at + 1
  }

  areas
}

pub spec fn are_areas_of(areas: [Area], stacks: [Stack]) -> Bool {
  (every area in areas { stacks.get(area.stack) is some(stack) and area.is_of(stack) })
    and every stack in stacks { cover(areas, stack) }
}

pub fn find_areas(map: MemoryMap) -> List<Area> {
  claim are_areas_of(result, map.stacks)

  var areas = List<Area>()
  for index, stack in map.stacks {
    invariant are_areas_of(areas, map.stacks[..index])

    areas.append(areas_of(stack, index))
  }

  areas
}

// Whether it's one of the open ends, and not between known borders.
pub fn Area.is_open(self) -> Bool {
  @regions.first()?.start is none or @regions.last()?.end is none
}

// The regions that are past a tower's known borders. Each span has all the bytes that they may
// have.
fn open_ends_of(stack: Stack, index: Size, extremes: Limits) -> List<Area> {
  (borders, count) = (stack.borders(), stack.regions.size)
  lowest_known = borders.find_where(border => border is not none) else count
  highest_known = borders.find_last_where(border => border is not none) else count
  [(0, lowest_known), (highest_known, count)].filter_map(((first, last)) => {
    if first == last { return none }
    regions = copy stack.ascending()[first..last]
    span = Span {
      start: extremes.lowest[stack.points[first]],
      end: extremes.highest[stack.points[last]],
      is_gap: regions.all(region => region.is_gap),
    }

    position = if stack.course.direction == :upward { count - 1 - first } else { first }
    Area { stack: index, position, regions, points: stack.points[first..last + 1], span }
  })
}

// The areas, and after them the open ends of views, where those can't reach outside the areas.
pub fn with_open_ends(areas: [Area], map: MemoryMap) -> List<Area> {
  extremes = find_extremes(map.point_count, map.kept)
  var all = copy areas
  for index, stack in map.stacks {
    if stack.enlarges.is_empty() { continue }
    for open in open_ends_of(stack, index, extremes) {
      ends: [i128; 2] = [open.span.start, open.span.end - 1]
      if ends.all(byte => areas.any(area => area.span.start <= byte < area.span.end)) {
        all.push(open)
      }
    }
  }

  all
}

// A box that's past its tower's known borders, with its lowest start and its highest end.
// `position` is where it's drawn in its stack.
pub data Outlier { stack: Size, position: Int, region: Region, start: Amount, end: Amount }

pub fn Outlier.may_have(self, address: Amount) -> Bool {
  @start <= address < @end and @region.size?.value != 0
}

pub fn Outlier.may_have_any(self, sections: [Section]) -> Bool {
  sections.any(section => @may_have(section.start))
}

// Whether this box is in a view of the other, and may have some of its bytes.
pub fn Outlier.refines(self, outer: Outlier, map: MemoryMap) -> Bool {
  @stack != outer.stack
    and @start < outer.end
    and outer.start < @end
    and map.enlarges(@stack, outer.stack, outer.position)
}

// The towers that have a known border, and after them the views that have one or are linked to a
// tower that does. Any other may be just a legend.
fn anchored_stacks(map: MemoryMap) -> List<Size> {
  var families = graph.UnionFind()
  for view in map.views { _ = families.union(view.view, view.parent) }
  all = List.filled_by(map.stacks.size, index => Size(index))
  known = all.filter(index => map.stacks[index].borders().any(border => border is not none))
  anchored = Set.of(known.map(index => families.find(index)))
  known.filter(index => map.stacks[index].enlarges.is_empty()) + all.filter(index => {
    not map.stacks[index].enlarges.is_empty() and anchored.has(families.find(index))
  })
}

pub fn find_outliers(map: MemoryMap) -> List<Outlier> {
  extremes = find_extremes(map.point_count, map.kept)
  var outliers = List<Outlier>()
  for index in anchored_stacks(map) {
    stack = map.stacks[index]
    for open in open_ends_of(stack, index, extremes) {
      for member, region in open.regions {
        outliers.push(Outlier {
          stack: index,
          position: open.position_of(member, stack),
          region,
          start: extremes.lowest[open.points[member]],
          end: extremes.highest[open.points[member + 1]],
        })
      }
    }
  }

  outliers
}
