// Holds sections to the boxes that name them, which narrows where the unknown borders can be.
import ./leeway { Ends, Held, Leeway, Limits, allows, has_all, hold_in_order, is_layout, lies_in }
import ./memory_map { MemoryMap }
import ./naming { Namer, Naming }
import ./problems { Problem, refusal_problem }
import ./sections { Section }

spec fn lies_in_all(section: Section, boxes: [Namer], map: MemoryMap, layout: [i128]) -> Bool {
  every box in boxes {
    map.towers.get(box.tower) is some(tower)
      and tower.points.get(box.rank) is some(low)
      and tower.points.get(box.rank + 1) is some(high)
      and lies_in(section.start, section.end, Ends { low, high }, layout)
  }
}

// The kept numbers hold, and each section lies in the boxes that it's held to.
pub spec fn holds_all(sections: [Section], naming: Naming, layout: [i128]) -> Bool {
  is_layout(naming.map.point_count, naming.map.kept, layout) and every section in sections {
    lies_in_all(section, naming.holders_of(section), naming.map, layout)
  }
}

// The area whose row is marked for a section's overrun of a box. An open end has no row of its own,
// so it's the narrowest that the section starts in.
fn marked_area(box: Namer, section: Section, naming: Naming) -> Size {
  if box.footing == :shared { return box.area }
  naming.areas.find_min_by(
    area => (not area.span.has(section.start), area.span.end - area.span.start)
  ) else panic("an open end that holds a section is in the map")
}

// `limits` are what the sections that have none of these problems leave to the borders.
pub data Holding { problems: List<Problem>, limits: Limits }

// Finds the sections that can't lie in their boxes in any layout. They're in order of address.
pub fn hold_sections(sections: [Section], naming: Naming) -> Holding {
  claim allows(result.limits, naming.map.kept, result.limits.highest)
  claim result.problems.is_empty() == any layout: [i128] { holds_all(sections, naming, layout) }
  claim every layout: [i128] {
    if result.problems.is_empty() {
      allows(result.limits, naming.map.kept, layout) == holds_all(sections, naming, layout)
    }
  }

  map = naming.map
  var held = List<Held>(), indexes = List<Size>()  // The index of each held one among the sections.
  for done, section in sections {
    invariant every layout: [i128] {
      (every one in held { has_all(one, layout) }) == every earlier in sections[..done] {
        lies_in_all(earlier, naming.holders_of(earlier), map, layout)
      }
    }

    holders = naming.holders_of(section)
    if holders.is_empty() { continue }
    boxes = holders.map(box => box.ends(map))
    held.push(Held { start: section.start, end: section.end, boxes })
    indexes.push(done)
  }

  var problems = List<Problem>()
  Leeway { refusals, limits } = hold_in_order(map.point_count, map.kept, held)
  for index, refusal in refusals {
    invariant problems.is_empty() == every earlier in refusals[..index] { earlier is none }

    refused = refusal else continue
    section = sections[indexes[index]]
    box = naming.holders_of(section)[refused.box()]
    area = marked_area(box, section, naming)
    problems.push(refusal_problem(refused, section, box.region(map), area, map.address_digits))
  }

  Holding { problems, limits }
}
