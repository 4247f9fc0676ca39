// Compares a build's sections with a memory map.
import ./areas { Area, find_areas }
import ./avoidance { Avoidance, find_hits }
import ./clearance { is_clear, what_fits_is_clear }
import ./fit { SortedSections, are_apart, fits, misfit, order_is_not_counted }
import ./holding { hold_sections, holds_all }
import ./leeway { Limits, allows }
import ./memory_map { MemoryMap }
import ./naming { Naming }
import ./obstacles { find_obstacles, is_unobstructed }
import ./problems { Problem, crowding_problem, misfit_problem, obstacle_problem, overlap_problem }
import ./sections { Build, Section }
import ./usage { Usage, count_usages }

// If there's no problem, `layout` places the borders to suit the build, and `limits` are what its
// held sections leave to the borders.
pub data Comparison {
  usages: List<Usage>,
  problems: List<Problem>,
  build: Build,
  layout: List<i128>,
  limits: Limits,
}

// The sections that cross a known border, start in a gap or are outside the map.
fn find_misfits(sections: [Section], areas: [Area], map: MemoryMap) -> List<Problem> {
  claim result.is_empty()
    == every section in sections { fits(section, areas.map(area => area.span)) }

  spans = areas.map(area => area.span)
  var problems = List<Problem>()
  for section in sections {
    found = misfit(section, spans) else continue
    problems.push(misfit_problem(found, section, areas, map))
  }

  problems
}

fn find_overlaps(sorted: SortedSections, digits: Int) -> List<Problem> {
  claim result.is_empty() == are_apart(sorted.sections)

  sorted.overlaps().map(((earlier, later)) => {
    overlap_problem(sorted.sections[earlier], sorted.sections[later], digits)
  })
}

// `layout` places the borders around the sections that have none of these problems.
data Obstructions { problems: List<Problem>, layout: List<i128> }

// The sections are in order of address.
fn find_obstructions(sections: [Section], limits: Limits, map: MemoryMap) -> Obstructions {
  proved require allows(limits, map.kept, limits.highest)
  claim result.problems.is_empty() == any layout: [i128] {
    allows(limits, map.kept, layout)
      and every section in sections { is_unobstructed(section, map.towers, layout) }
  }

  claim if result.problems.is_empty() {
    allows(limits, map.kept, result.layout)
      and every section in sections { is_unobstructed(section, map.towers, result.layout) }
  }

  obstacles = find_obstacles(map.towers)
  Avoidance { hits, layout: placed } = find_hits(limits, map.kept, obstacles, sections)
  var problems = List<Problem>()
  for index, hit in hits {
    invariant problems.is_empty() == every earlier in hits[..index] { earlier is none }

    if hit is some(obstacle) {
      problems.push(obstacle_problem(obstacles[obstacle], sections[index], map.address_digits))
    }
  }

  Obstructions { problems, layout: placed }
}

fn unreported(sections: [Section], problems: [Problem]) -> List<Section> {
  claim if problems.is_empty() { result == sections }

  reported = Set.of(problems.filter_map(problem => problem.section))
  sections.filter(section => not reported.has(section))
}

pub fn compare(map: MemoryMap, build: Build) -> Comparison {
  // No build passes with a section that crosses a known border, is in a gap or outside the map, or
  // shares a byte with another.
  claim if result.problems.is_empty() {
    are_apart(build.sections) and every section in build.sections { is_clear(section, map) }
  }

  claim result.build == build

  spec all_areas = find_areas(map)
  spec named = Naming(map)
  claim result.usages.size == all_areas.size
    and every index, usage in result.usages { usage.is_of(all_areas[index], build.sections) }

  // A build passes just when it breaks none of the rules. The last is that one layout of the
  // borders keeps every number, every held section in its boxes and every section out of every gap.
  claim result.problems.is_empty()
    == (are_apart(build.sections)
      and (every section in build.sections { fits(section, all_areas.map(area => area.span)) })
      and (every usage in result.usages { usage.left >= 0 or usage.area.span.is_gap })
      and named.problems(build.sections).is_empty()
      and any layout: [i128] {
        holds_all(build.sections, named, layout)
          and every section in build.sections { is_unobstructed(section, map.towers, layout) }
      })

  claim if result.problems.is_empty() {
    holds_all(build.sections, named, result.layout)
      and every section in build.sections { is_unobstructed(section, map.towers, result.layout) }
  }

  claim every layout: [i128] {
    if result.problems.is_empty() {
      allows(result.limits, map.kept, layout) == holds_all(build.sections, named, layout)
    }
  }

  naming = Naming(map)
  areas = naming.areas
  spec spans = areas.map(area => area.span)
  sorted = SortedSections(build.sections)
  var problems = find_misfits(sorted.sections, areas, map)
  problems.append(find_overlaps(sorted, map.address_digits))
  problems.append(naming.problems(build.sections))
  spec placed = problems.is_empty()
  prove placed
    == (are_apart(build.sections)
      and (every section in build.sections { fits(section, spans) })
      and naming.problems(build.sections).is_empty())
  holding = hold_sections(unreported(sorted.sections, problems), naming)
  problems.extend(holding.problems)
  spec held = problems.is_empty()
  prove held == (placed and any layout: [i128] { holds_all(build.sections, naming, layout) })
  prove every layout: [i128] {
    if held {
      allows(holding.limits, map.kept, layout) == holds_all(build.sections, naming, layout)
    }
  }

  marked = Set.of(problems.filter_map(problem => problem.marked_area))
  usages = count_usages(areas, sorted, marked)
  prove every index, usage in usages { usage.is_of(areas[index], build.sections) } by {
    order_is_not_counted(
      sorted.sections, build.sections, usage.area.span.start, usage.area.span.end,
    )
  }

  crowded = usages.filter(usage => usage.is_crowded())
  problems.append(crowded.map(usage => crowding_problem(usage.area, -usage.left)))

  // The sections of a crowded area can't miss its gaps, which has been said.
  rest = unreported(sorted.sections, problems)
    .filter(section => not crowded.any(usage => usage.area.span.has(section.start)))
  spec has_room = problems.is_empty()
  prove if has_room { rest == sorted.sections }
  obstructions = find_obstructions(rest, holding.limits, map)
  problems.append(obstructions.problems)

  spec passed = problems.is_empty()
  prove passed
    == (has_room and any layout: [i128] {
      holds_all(build.sections, naming, layout)
        and every section in build.sections { is_unobstructed(section, map.towers, layout) }
    })

  prove every section in build.sections {
    if passed { is_clear(section, map) }
  } by {
    what_fits_is_clear(section, areas, map)
  }

  Comparison { usages, problems, build, layout: obstructions.layout, limits: holding.limits }
}
