// Divides a map's towers at the borders whose addresses are known.
import ./fit { Span }
import ./leeway { Limits }
import ./memory_map { MemoryMap, Region, SolvedTower }
import ./views { families }

// Some neighboring regions of a tower, in ascending order, with no known border between them. There
// may be several, as with a heap that grows toward a stack. `points` are the solver's for their
// borders. An area lies between two known borders, unless it's an open end, which is past them all.
// Then its span has every byte that it may have.
pub data Area {
  tower: Size,
  first_rank: Size,
  regions: List<Region>,
  points: List<Size>,
  span: Span,
}

pub fn Area.name(self) -> Text { @regions.map(region => region.name).join(" + ") }

// Gaps of known size are no use to a build, even if it isn't known where they lie.
pub fn Area.capacity(self) -> i128 {
  gaps = @regions.filter(region => region.is_gap).sum(region => i128(region.size?.value else 0))
  @span.end - @span.start - gaps
}

// It's all that lies between two known borders of a tower, with no known border inside it.
pub spec fn Area.is_of(self, tower: SolvedTower) -> Bool {
  (first, last) = (@first_rank, @first_rank + @regions.size)
  0 <= first < last <= tower.regions.size
    and (every member, region in @regions { region == tower.region(first + member) })
    and @points == tower.points[first..last + 1]
    and tower.border(first) == @span.start
    and tower.border(last) == @span.end
    and (every inner in first + 1..last { tower.border(inner) is none })
    and @span.is_gap == every region in @regions { region.is_gap }
}

pub spec fn Area.has_rank(self, tower: SolvedTower, rank: Int) -> Bool {
  @is_of(tower) and @first_rank <= rank < @first_rank + @regions.size
}

// Every region that's between two known borders is in one of the areas.
pub spec fn cover(areas: [Area], tower: SolvedTower) -> Bool {
  every rank in 0..tower.regions.size {
    if (any low in 0..rank + 1 { tower.border(low) is not none })
        and (any high in rank + 1..tower.regions.size + 1 { tower.border(high) is not none }) {
      any area in areas { area.has_rank(tower, rank) }
    }
  }
}

fn areas_of(tower: SolvedTower, index: Size) -> List<Area> {
  claim every area in result { area.tower == index and area.is_of(tower) }
  claim cover(result, tower)

  var areas = List<Area>(), first = 0
  regions = tower.ascending()
  for at, region in regions {
    invariant 0 <= first <= at and (first == 0 or tower.border(first) is not none)
    invariant every inner in first + 1..at + 1 { tower.border(inner) is none }
    invariant every rank in 0..first {
      if any low in 0..rank + 1 { tower.border(low) is not none } {
        any area in areas { area.has_rank(tower, rank) }
      }
    }

    end = region.end else continue
    if regions[first].start is some(start) {
      members = regions[first..at + 1]
      areas.push(Area {
        tower: index,
        first_rank: first,
        regions: members,
        points: tower.points[first..at + 2],
        span: Span {
          start: start.value,
          end: end.value,
          is_gap: members.all(member => member.is_gap),
        },
      })
    }

    first = at + 1
  }

  areas
}

pub spec fn are_areas_of(areas: [Area], towers: [SolvedTower]) -> Bool {
  (every area in areas { towers.get(area.tower) is some(tower) and area.is_of(tower) })
    and every tower in towers { cover(areas, tower) }
}

pub fn find_areas(map: MemoryMap) -> List<Area> {
  claim are_areas_of(result, map.towers)

  var areas = List<Area>()
  for index, tower in map.towers {
    invariant are_areas_of(areas, map.towers[..index])

    areas.append(areas_of(tower, index))
  }

  areas
}

// The regions that are past a tower's known borders, at its low end and at its high end.
fn open_ends_of(tower: SolvedTower, index: Size, extremes: Limits) -> List<Area> {
  (borders, count) = (tower.borders(), tower.regions.size)
  lowest_known = borders.find_where(border => border is not none) else count
  highest_known = borders.find_last_where(border => border is not none) else count
  [(0, lowest_known), (highest_known, count)].filter_map(((first, last)) => {
    if first == last { return none }
    regions = copy tower.ascending()[first..last]
    span = Span {
      start: extremes.lowest[tower.points[first]],
      end: extremes.highest[tower.points[last]],
      is_gap: regions.all(region => region.is_gap),
    }

    Area { tower: index, first_rank: first, regions, points: tower.points[first..last + 1], span }
  })
}

// The open ends of views, where those can't reach outside the map's areas.
pub fn find_open_ends(map: MemoryMap, areas: [Area], extremes: Limits) -> List<Area> {
  var inside = List<Area>()
  for index, tower in map.towers {
    if not tower.is_view() { continue }
    for open in open_ends_of(tower, index, extremes) {
      ends: [i128; 2] = [open.span.start, open.span.end - 1]
      if ends.all(byte => areas.any(area => area.span.start <= byte < area.span.end)) {
        inside.push(open)
      }
    }
  }

  inside
}

// The towers that have a known border, and after them the views that have one or are linked to a
// tower that does. Any other may be just a legend.
fn anchored_towers(map: MemoryMap) -> List<Size> {
  known = List
    .filled_by(map.towers.size, index => Size(index))
    .filter(index => map.towers[index].borders().any(border => border is not none))
  is_known = Set.of(known)
  linked = families(map.towers.size, map.views)
    .filter(family => family.any(index => is_known.has(index)))
    .flat_map(family => family.filter(index => map.towers[index].is_view()))
  known.filter(index => not map.towers[index].is_view()) + linked.sorted()
}

// The open ends of all those towers, wherever they may reach.
pub fn find_outlying_ends(map: MemoryMap, extremes: Limits) -> List<Area> {
  anchored_towers(map).flat_map(index => open_ends_of(map.towers[index], index, extremes))
}
