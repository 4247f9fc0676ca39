// Where a section may be, in terms of the numbers that the tables show. Only claims use this.
import ./areas { Area, are_areas_of, cover }
import ./fit { fits }
import ./memory_map { MemoryMap, SolvedTower }
import ./obstacles { crosses_no_lone_border }
import ./sections { Section }

// The section is between two known borders of some tower.
spec fn is_in_map(section: Section, map: MemoryMap) -> Bool {
  any tower in map.towers {
    any low in 0..tower.regions.size {
      any high in low + 1..tower.regions.size + 1 {
        tower.border(low) is some(start)
          and start <= section.start
          and tower.border(high) is some(end)
          and section.end <= end
      }
    }
  }
}

spec fn crosses_no_border(section: Section, tower: SolvedTower) -> Bool {
  every rank in 0..tower.regions.size + 1 {
    if tower.border(rank) is some(border) { not (section.start < border < section.end) }
  }
}

// None of its bytes is in a gap whose borders are known.
spec fn is_in_no_gap(section: Section, tower: SolvedTower) -> Bool {
  every rank in 0..tower.regions.size {
    if tower.region(rank).is_gap
        and tower.border(rank) is some(start)
        and tower.border(rank + 1) is some(end) {
      section.end <= start or end <= section.start
    }
  }
}

pub spec fn is_clear(section: Section, map: MemoryMap) -> Bool {
  is_in_map(section, map) and every tower in map.towers {
    crosses_no_border(section, tower) and is_in_no_gap(section, tower)
  }
}

spec fn respects(section: Section, areas: [Area]) -> Bool {
  every area in areas {
    not (section.start < area.span.start < section.end)
      and not (section.start < area.span.end < section.end)
      and (if area.span.is_gap {
        area.span.end <= section.start or section.end <= area.span.start
      })
  }
}

proof fn tower_is_respected(section: Section, areas: [Area], tower: SolvedTower) {
  require cover(areas, tower)
    and respects(section, areas)
    and crosses_no_lone_border(section, tower)
  claim crosses_no_border(section, tower) and is_in_no_gap(section, tower)

  // A known border is at one end of an area, unless it's its tower's only one.
  prove every rank in 0..tower.regions.size + 1 {
    every other in 0..tower.regions.size + 1 {
      if other != rank and tower.border(other) is not none and tower.border(rank) is some(border) {
        not (section.start < border < section.end)
      }
    }
  }
}

pub proof fn what_fits_is_clear(section: Section, areas: [Area], map: MemoryMap) {
  require are_areas_of(areas, map.towers) and fits(section, areas.map(area => area.span))
  require every tower in map.towers { crosses_no_lone_border(section, tower) }
  claim is_clear(section, map)

  prove every tower in map.towers {
    crosses_no_border(section, tower) and is_in_no_gap(section, tower)
  } by {
    tower_is_respected(section, areas, tower)
  }
}
