// Compares a build's sections with a memory map.
import ./amounts { Amount, address_space }
import ./areas { Area, Outlier, find_areas, find_outliers, with_open_ends }
import ./avoidance { Avoidance, find_hits }
import ./clearance { is_clear, what_fits_is_clear }
import ./fit { SortedSections, are_apart, fits, misfit, order_is_not_counted }
import ./leeway { Ends, Held, Leeway, Limits, allows, has_all, hold_in_order, is_layout, lies_in }
import ./memory_map { MemoryMap, Region }
import ./obstacles { find_obstacles, is_unobstructed }
import ./problems {
  Problem, crowding_problem, misfit_problem, misplaced_problem, obstacle_problem, overlap_problem,
  oversize_problem, refusal_problem,
}
import ./sections { Build, Section }
import ./usage { Usage, count_usages }

// If there's no problem, `layout` places the borders to suit the build, and `limits`
// are what its held sections leave to the borders.
pub data Comparison {
  usages: List<Usage>,
  problems: List<Problem>,
  build: Build,
  layout: List<i128>,
  limits: Limits,
}

// `layout` places the borders around the sections that have none of these problems.
data Obstructions { problems: List<Problem>, layout: List<i128> }

// The sections are in order of address.
fn find_obstructions(sections: [Section], limits: Limits, map: MemoryMap) -> Obstructions {
  proved require allows(limits, map.kept, limits.highest)
  claim result.problems.is_empty() == any layout: [i128] {
    allows(limits, map.kept, layout)
      and every section in sections { is_unobstructed(section, map.towers, layout) }
  }

  claim if result.problems.is_empty() {
    allows(limits, map.kept, result.layout)
      and every section in sections { is_unobstructed(section, map.towers, result.layout) }
  }

  obstacles = find_obstacles(map.towers)
  Avoidance { hits, layout: placed } = find_hits(limits, map.kept, obstacles, sections)
  var problems = List<Problem>()
  for index, hit in hits {
    invariant problems.is_empty() == every earlier in hits[..index] { earlier is none }

    if hit is some(obstacle) {
      problems.push(obstacle_problem(obstacles[obstacle], sections[index], map.address_digits))
    }
  }

  Obstructions { problems, layout: placed }
}

// A box is meant for a section if it has the section's name, or lists it as in ".text + .rodata".
fn names_in(region: Region) -> Set<Text> {
  name = region.name.lower_ascii()
  Set.of(name.words().filter(word => word.starts_with(".")).map(word => Text(word)) + [name])
}

// A box, by the index of its area and its place among that area's regions.
data Home { area: Size, member: Size }

// The boxes that have each name, in the order of their areas.
type Homes = Map<Text, List<Home>>

fn find_homes(areas: [Area]) -> Homes {
  var homes = Map<Text, List<Home>>()
  for index, area in areas {
    for member, region in area.regions {
      for name in names_in(region) {
        homes.get_or_insert(name, []).push(Home { area: index, member })
      }
    }
  }

  homes
}

fn Home.region(self, areas: [Area]) -> read Region { areas[@area].regions[@member] }

fn Home.ends(self, areas: [Area]) -> Ends {
  Ends { low: areas[@area].points[@member], high: areas[@area].points[@member + 1] }
}

// Whether this box is in a view of the other, and may have some of its bytes.
fn Home.refines(self, outer: Home, areas: [Area], map: MemoryMap) -> Bool {
  inner_area = areas[@area]
  outer_area = areas[outer.area]
  box = map.towers[outer_area.tower].position_of(outer_area.first_rank + outer.member)
  inner_area.tower != outer_area.tower
    and inner_area.span.start < outer_area.span.end
    and outer_area.span.start < inner_area.span.end
    and map.enlarges(inner_area.tower, outer_area.tower, box)
}

// A box leaves a section to any view of it that names the section too. If views enlarge each other
// in a ring, none is innermost.
fn innermost(boxes: [Home], areas: [Area], map: MemoryMap) -> List<Home> {
  inner = boxes.filter(box => not boxes.any(other => other.refines(box, areas, map)))
  if inner.is_empty() { copy boxes } else { inner }
}

fn innermost_outliers(boxes: [Outlier], map: MemoryMap) -> List<Outlier> {
  in_views = boxes.filter(box => map.towers[box.tower].is_view())
  inner = boxes.filter(box => not in_views.any(other => other.refines(box, map)))
  if inner.is_empty() { copy boxes } else { inner }
}

fn outliers_by_name(map: MemoryMap) -> Map<Text, List<Outlier>> {
  var named = Map<Text, List<Outlier>>()
  for outlier in find_outliers(map) {
    for name in names_in(outlier.region) { named.get_or_insert(name, []).push(outlier) }
  }

  named
}

// A section that the diagram names has to be in a box with that name, either where it runs or as
// its load image. If only outliers name it, it has to be able to start in one.
fn named_problems(
  sections: [Section],
  areas: [Area],
  homes: Homes,
  map: MemoryMap,
) -> List<Problem> {
  digits = map.address_digits
  outliers = outliers_by_name(map)
  var problems = List<Problem>()
  for name, copies in sections.group_by(section => section.name.lower_ascii()) {
    boxes = homes.get(name) else {
      namers = outliers.get(name) else continue
      if not innermost_outliers(namers, map).any(box => box.may_have_any(copies)) {
        missed =
          namers.first_where(box => not box.may_have_any(copies)) else panic("one is innermost")
        problems.push(misplaced_problem(copies[0], missed.region, digits))
      }

      continue
    }

    for section in copies {
      // A box's size may be known although its place isn't, and then no border would catch this.
      [home] = boxes.filter(
        box => areas[box.area].span.has(section.start) and not areas[box.area].is_open()
      ) else continue
      region = home.region(areas)
      size = region.size else continue
      excess = section.end - section.start - size.value
      if areas[home.area].regions.size > 1 and excess > 0 {
        problems.push(oversize_problem(section, region, excess, digits))
      }
    }

    inner = innermost(boxes, areas, map)
    if not copies.any(section => inner.any(box => areas[box.area].span.has(section.start))) {
      problems.push(misplaced_problem(copies[0], inner[0].region(areas), digits))
    }
  }

  problems
}

// Whether a section may start in another box that names it, which isn't in a view or a parent of
// this one.
fn Home.has_rival(self, section: Section, boxes: [Home], areas: [Area], map: MemoryMap) -> Bool {
  boxes.any(other => {
    other != self
      and areas[other.area].span.has(section.start)
      and not @refines(other, areas, map)
      and not other.refines(self, areas, map)
  })
}

// The boxes with an unknown border that a section is held to, from the innermost. Each is the only
// one of its area to name the section. A load image isn't held in the area where its section runs.
fn holders_of(section: Section, areas: [Area], homes: Homes, map: MemoryMap) -> List<Home> {
  boxes = homes.get(section.name.lower_ascii()) else return []
  var holders = List<Home>()
  for namers in boxes.chunks_by(home => home.area) {
    [home] = namers else continue
    area = areas[home.area]
    runs_here = section.runs_at is some(start) and area.span.has(start)
    if not area.span.has(section.start) or runs_here { continue }
    is_held = if area.is_open() {
      not home.has_rival(section, boxes, areas, map)
    } else {
      area.regions.size > 1
    }

    if is_held { holders.push(home) }
  }

  holders.sorted_by(home => areas[home.area].span.end - areas[home.area].span.start)
}

// The boxes that name sections, for asking which hold one, and what would change if it moved.
pub type Naming { places: List<Area>, homes: Homes, outliers: Map<Text, List<Outlier>> }

pub fn Naming.new(map: MemoryMap) -> Naming {
  places = with_open_ends(find_areas(map), map)
  Naming { homes: find_homes(places), places, outliers: outliers_by_name(map) }
}

pub fn Naming.boxes_holding(self, section: Section, map: MemoryMap) -> List<Ends> {
  holders_of(section, @places, @homes, map).map(home => home.ends(@places))
}

// The box that a section is held to in one of the map's areas, by its place among the regions.
pub fn Naming.holder_in(self, area: Size, section: Section, map: MemoryMap) -> Size? {
  holders_of(section, @places, @homes, map).first_where(home => home.area == area)?.member
}

// A section's start can rise to this address without changing which boxes hold it or its load
// image, and without leaving the boxes that name it.
pub fn Naming.last_like_start(self, section: Section, map: MemoryMap) -> Amount {
  name = section.name.lower_ascii()
  change = if @homes.get(name) is some(boxes) {
    boxes
      .flat_map(box => [@places[box.area].span.start, @places[box.area].span.end])
      .filter(address => address > section.start)
      .min()
  } else if @outliers.get(name) is some(boxes) {
    innermost_outliers(boxes, map)
      .filter(box => box.may_have(section.start))
      .map(box => box.end)
      .max()
  } else {
    none
  }

  (change else address_space) - 1
}

spec fn lies_in_all(section: Section, boxes: [Home], areas: [Area], layout: [i128]) -> Bool {
  every box in boxes {
    areas.get(box.area) is some(area)
      and area.points.get(box.member) is some(low)
      and area.points.get(box.member + 1) is some(high)
      and lies_in(section.start, section.end, Ends { low, high }, layout)
  }
}

// The area whose row is marked for a section's overrun of a box. An open end has no row of its own.
fn Home.marked_area(self, section: Section, areas: [Area]) -> Size {
  if not areas[@area].is_open() { return @area }
  areas.find_min_by(
    area => (area.is_open(), not area.span.has(section.start), area.span.end - area.span.start)
  ) else panic("a box is in one of the areas")
}

// The kept numbers hold, and each section lies in the boxes that it's held to.
spec fn holds_all(
  sections: [Section],
  areas: [Area],
  homes: Homes,
  map: MemoryMap,
  layout: [i128],
) -> Bool {
  is_layout(map.point_count, map.kept, layout) and every section in sections {
    lies_in_all(section, holders_of(section, areas, homes, map), areas, layout)
  }
}

// `limits` are what the sections that have none of these problems leave to the borders.
data Holding { problems: List<Problem>, limits: Limits }

// Finds the sections that can't lie in their boxes however the unknown borders are placed. The
// sections are in order of address.
fn hold_sections(sections: [Section], areas: [Area], homes: Homes, map: MemoryMap) -> Holding {
  claim allows(result.limits, map.kept, result.limits.highest)
  claim result.problems.is_empty()
    == any layout: [i128] { holds_all(sections, areas, homes, map, layout) }
  claim every layout: [i128] {
    if result.problems.is_empty() {
      allows(result.limits, map.kept, layout) == holds_all(sections, areas, homes, map, layout)
    }
  }

  var named = List<(Section, List<Home>)>(), held = List<Held>()
  for done, section in sections {
    invariant every layout: [i128] {
      (every one in held { has_all(one, layout) }) == every earlier in sections[..done] {
        lies_in_all(earlier, holders_of(earlier, areas, homes, map), areas, layout)
      }
    }

    holders = holders_of(section, areas, homes, map)
    if holders.is_empty() { continue }
    held.push(Held {
      start: section.start,
      end: section.end,
      boxes: holders.map(home => home.ends(areas)),
    })

    named.push((section, holders))
  }

  var problems = List<Problem>()
  Leeway { refusals, limits } = hold_in_order(map.point_count, map.kept, held)
  for index, refusal in refusals {
    invariant problems.is_empty() == every earlier in refusals[..index] { earlier is none }

    refused = refusal else continue
    (section, holders) = named[index]
    box = holders[refused.box()]
    area = box.marked_area(section, areas)
    problems.push(refusal_problem(refused, section, box.region(areas), area, map.address_digits))
  }

  Holding { problems, limits }
}

// The sections that cross a known border, start in a gap or are outside the map.
fn find_misfits(sections: [Section], areas: [Area], map: MemoryMap) -> List<Problem> {
  claim result.is_empty()
    == every section in sections { fits(section, areas.map(area => area.span)) }

  spans = areas.map(area => area.span)
  var problems = List<Problem>()
  for done, section in sections {
    invariant problems.is_empty() == every earlier in sections[..done] { fits(earlier, spans) }

    found = misfit(section, spans) else continue
    problems.push(misfit_problem(found, section, areas, map))
  }

  problems
}

fn find_overlaps(sorted: SortedSections, digits: Int) -> List<Problem> {
  claim result.is_empty() == are_apart(sorted.sections)

  sorted.overlaps().map(((earlier, later)) => {
    overlap_problem(sorted.sections[earlier], sorted.sections[later], digits)
  })
}

fn unreported(sections: [Section], problems: [Problem]) -> List<Section> {
  claim if problems.is_empty() { result == sections }

  reported = Set.of(problems.filter_map(problem => problem.section))
  sections.filter(section => not reported.has(section))
}

pub fn compare(map: MemoryMap, build: Build) -> Comparison {
  // No build passes with a section that crosses a known border, is in a gap or outside the map, or
  // shares a byte with another.
  claim if result.problems.is_empty() {
    are_apart(build.sections) and every section in build.sections { is_clear(section, map) }
  }

  claim result.build == build

  spec all_areas = find_areas(map)
  spec all_places = with_open_ends(all_areas, map)
  spec all_homes = find_homes(all_places)
  claim result.usages.size == all_areas.size
    and every index, usage in result.usages { usage.is_of(all_areas[index], build.sections) }

  // A build passes just when it breaks none of the rules. The last is that one layout of the
  // borders keeps every number, every held section in its boxes and every section out of every gap.
  claim result.problems.is_empty()
    == (are_apart(build.sections)
      and (every section in build.sections { fits(section, all_areas.map(area => area.span)) })
      and (every usage in result.usages { usage.left >= 0 or usage.area.span.is_gap })
      and named_problems(build.sections, all_places, all_homes, map).is_empty()
      and any layout: [i128] {
        holds_all(build.sections, all_places, all_homes, map, layout)
          and every section in build.sections { is_unobstructed(section, map.towers, layout) }
      })

  claim if result.problems.is_empty() {
    holds_all(build.sections, all_places, all_homes, map, result.layout)
      and every section in build.sections { is_unobstructed(section, map.towers, result.layout) }
  }

  claim every layout: [i128] {
    if result.problems.is_empty() {
      allows(result.limits, map.kept, layout)
        == holds_all(build.sections, all_places, all_homes, map, layout)
    }
  }

  areas = find_areas(map)
  spec spans = areas.map(area => area.span)
  sorted = SortedSections(build.sections)
  var problems = find_misfits(sorted.sections, areas, map)
  problems.append(find_overlaps(sorted, map.address_digits))
  places = with_open_ends(areas, map)
  homes = find_homes(places)
  problems.append(named_problems(build.sections, places, homes, map))
  spec placed = problems.is_empty()
  prove placed
    == (are_apart(build.sections)
      and (every section in build.sections { fits(section, spans) })
      and named_problems(build.sections, places, homes, map).is_empty())
  holding = hold_sections(unreported(sorted.sections, problems), places, homes, map)
  problems.extend(holding.problems)
  spec held = problems.is_empty()
  prove held
    == (placed and any layout: [i128] { holds_all(build.sections, places, homes, map, layout) })
  prove every layout: [i128] {
    if held {
      allows(holding.limits, map.kept, layout)
        == holds_all(build.sections, places, homes, map, layout)
    }
  }

  marked = Set.of(problems.filter_map(problem => problem.marked_area))
  usages = count_usages(areas, sorted, marked)
  prove every index, usage in usages { usage.is_of(areas[index], build.sections) } by {
    order_is_not_counted(
      sorted.sections, build.sections, usage.area.span.start, usage.area.span.end,
    )
  }

  crowded = usages.filter(usage => usage.is_crowded())
  problems.append(crowded.map(usage => crowding_problem(usage.area, -usage.left)))

  // The sections of a crowded area can't miss its gaps, which has been said.
  rest = unreported(sorted.sections, problems)
    .filter(section => not crowded.any(usage => usage.area.span.has(section.start)))
  spec has_room = problems.is_empty()
  prove if has_room { rest == sorted.sections }
  obstructions = find_obstructions(rest, holding.limits, map)
  problems.append(obstructions.problems)

  spec passed = problems.is_empty()
  prove passed
    == (has_room and any layout: [i128] {
      holds_all(build.sections, places, homes, map, layout)
        and every section in build.sections { is_unobstructed(section, map.towers, layout) }
    })

  prove every section in build.sections {
    if passed { is_clear(section, map) }
  } by {
    what_fits_is_clear(section, areas, map)
  }

  Comparison { usages, problems, build, layout: obstructions.layout, limits: holding.limits }
}
