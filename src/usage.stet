// Counts the bytes that a build uses in each area, and the room that it leaves.
import ./areas { Area }
import ./fit { SortedSections, covered_count }
import ./sections { Section }

// `left` is negative if an area's sections can't all fit beside its gaps.
pub data Usage { area: Area, used: i128, left: i128, is_overrun: Bool }

// The room left is the size, less the gaps of known size, less each byte that's covered.
pub spec fn Usage.is_of(self, area: Area, sections: [Section]) -> Bool {
  gaps = area.regions.filter(region => region.is_gap).sum(gap => gap.size?.value else 0)
  @area == area
    and @used == covered_count(sections, area.span.start, area.span.end)
    and @left == area.span.end - area.span.start - gaps - @used
}

// An area of nothing but gaps has no room to run out of.
pub fn Usage.is_crowded(self) -> Bool { @left < 0 and not @area.span.is_gap }

// `marked` has the indexes of the areas that a section is already known to overrun.
pub fn count_usages(areas: [Area], sorted: SortedSections, marked: Set<Size>) -> List<Usage> {
  claim result.size == areas.size
    and every index, usage in result { usage.is_of(areas[index], sorted.sections) }

  var usages = List<Usage>()
  for index, area in areas {
    used = sorted.used(area.span)
    var usage = Usage { area, used, left: area.capacity() - used, is_overrun: marked.has(index) }
    if usage.is_crowded() { usage.is_overrun = true }
    usages.push(usage)
  }

  usages
}
