// Where a section may be, in terms of the numbers that the tables show. Only claims use this.
import ./areas { Area, are_areas_of, cover }
import ./fit { fits }
import ./memory_map { MemoryMap, Stack }
import ./obstacles { crosses_no_lone_border }
import ./sections { Section }

// The section is between two known borders of some tower.
spec fn is_in_map(section: Section, map: MemoryMap) -> Bool {
  any stack in map.stacks {
    any low in 0..stack.regions.size {
      any high in low + 1..stack.regions.size + 1 {
        stack.border(low) is some(start)
          and start <= section.start
          and stack.border(high) is some(end)
          and section.end <= end
      }
    }
  }
}

spec fn crosses_no_border(section: Section, stack: Stack) -> Bool {
  every rank in 0..stack.regions.size + 1 {
    if stack.border(rank) is some(border) { not (section.start < border < section.end) }
  }
}

// None of its bytes is in a gap whose borders are known.
spec fn is_in_no_gap(section: Section, stack: Stack) -> Bool {
  every rank in 0..stack.regions.size {
    if stack.region(rank).is_gap
        and stack.border(rank) is some(start)
        and stack.border(rank + 1) is some(end) {
      section.end <= start or end <= section.start
    }
  }
}

pub spec fn is_clear(section: Section, map: MemoryMap) -> Bool {
  is_in_map(section, map) and every stack in map.stacks {
    crosses_no_border(section, stack) and is_in_no_gap(section, stack)
  }
}

spec fn respects(section: Section, areas: [Area]) -> Bool {
  every area in areas {
    not (section.start < area.span.start < section.end)
      and not (section.start < area.span.end < section.end)
      and (if area.span.is_gap {
        area.span.end <= section.start or section.end <= area.span.start
      })
  }
}

proof fn tower_is_respected(section: Section, areas: [Area], stack: Stack) {
  require cover(areas, stack)
    and respects(section, areas)
    and crosses_no_lone_border(section, stack)
  claim crosses_no_border(section, stack) and is_in_no_gap(section, stack)

  // A known border is at one end of an area, unless it's its tower's only one.
  prove every rank in 0..stack.regions.size + 1 {
    every other in 0..stack.regions.size + 1 {
      if other != rank and stack.border(other) is not none and stack.border(rank) is some(border) {
        not (section.start < border < section.end)
      }
    }
  }
}

pub proof fn what_fits_is_clear(section: Section, areas: [Area], map: MemoryMap) {
  require are_areas_of(areas, map.stacks) and fits(section, areas.map(area => area.span))
  require every stack in map.stacks { crosses_no_lone_border(section, stack) }
  claim is_clear(section, map)

  prove every stack in map.stacks {
    crosses_no_border(section, stack) and is_in_no_gap(section, stack)
  } by {
    tower_is_respected(section, areas, stack)
  }
}
