// Compares a build's sections with a memory map.
import ./amounts { address_text, size_text }
import ./fit { Misfit, Placement, Span, misfit }
import ./memory_map { MemoryMap, Region, Stack }
import ./sections { Build, Section }

// The regions of a tower between two borders whose addresses are known, in ascending order. There
// are several if the borders between them aren't known, as with a heap that grows toward a stack.
// `position` is where the lowest is drawn in its stack.
pub data Area { stack: Size, position: Size, regions: List<Region>, span: Span }

pub fn Area.name(self) -> Text { @regions.map(region => region.name).join(" + ") }

// Gaps of known size are no use to a build, even if it isn't known where they lie.
fn Area.capacity(self) -> i128 {
  gaps = @regions.filter(region => region.is_gap).sum(region => i128(region.size?.value else 0))
  @span.end - @span.start - gaps
}

fn areas_of(stack: Stack, index: Size) -> List<Area> {
  var areas = List<Area>(), first = 0
  regions = stack.ascending()
  for at, region in regions {
    end = region.end else continue
    if regions[first].start is some(start) {
      members = regions[first..at + 1]
      areas.push(Area {
        stack: index,
        position: if stack.course.direction == :upward { regions.size - 1 - first } else { first },
        regions: members,
        span: Span {
          start: start.value,
          end: end.value,
          is_gap: members.all(member => member.is_gap),
        },
      })
    }

    first = at + 1
  }

  areas
}

pub type Kind = overrun | overlap | misplaced | unchecked
pub data Problem { kind: Kind, message: Text }

// `left` is negative if an area's sections can't all fit beside its gaps.
pub data Usage { area: Area, used: i128, left: i128, is_overrun: Bool }

pub data Comparison { usages: List<Usage>, problems: List<Problem>, build: Build }

fn describe(section: Section, digits: Int) -> Text {
  "{section.title()} at {address_text(section.start, digits)} to {address_text(section.end - 1, digits)}"
}

// Whether an address may be in a region at the end of a tower, past its last known border.
fn is_past_known_borders(stack: Stack, address: i128) -> Bool {
  regions = stack.ascending()
  borders = regions.flat_map(region => [region.start, region.end].filter_map(known => known?.value))
  (regions[0].start is none and borders.all(border => address < border))
    or (regions[regions.size - 1].end is none and borders.all(border => border <= address))
}

fn misfit_problem(found: Misfit, section: Section, areas: [Area], map: MemoryMap) -> Problem {
  subject = describe(section, map.address_digits)
  (kind, what): (Kind, Text) = match found {
    :in_gap(index) => (:misplaced, "starts in a gap, which is drawn as {areas[index].name()}")
    :runs_past(index) => (
      :overrun,
      "runs {size_text(section.end - areas[index].span.end)} past the end of {areas[index].name()}",
    )
    :starts_before(index) => (
      :overrun,
      "starts {size_text(areas[index].span.start - section.start)} before {areas[index].name()}",
    )
    :outside => if map.stacks.any(stack => is_past_known_borders(stack, section.start)) {
      (:unchecked, "isn't between two borders that the diagram fixes")
    } else {
      (:misplaced, "is outside the map")
    }
  }

  Problem { kind, message: "{subject} {what}" }
}

// A box is meant for a section if it has the section's name, or lists it as in ".text + .rodata".
fn names_in(region: Region) -> Set<Text> {
  name = region.name.lower_ascii()
  Set.of(name.words().filter(word => word.starts_with(".")).map(word => Text(word)) + [name])
}

// A section that the diagram names has to be in a box with that name, either where it runs or as
// its load image.
fn named_problems(sections: [Section], areas: [Area], digits: Int) -> List<Problem> {
  var homes = Map<Text, List<(Size, Region)>>()
  for index, area in areas {
    for region in area.regions {
      for name in names_in(region) { homes.get_or_insert(name, []).push((index, region)) }
    }
  }

  var problems = List<Problem>()
  for name, copies in sections.group_by(section => section.name.lower_ascii()) {
    boxes = homes.get(name) else continue
    var is_home = false
    for section in copies {
      here = boxes.filter(((index, _)) => areas[index].span.has(section.start))
      if here.is_empty() { continue }
      is_home = true

      // A box's size may be known although its place isn't, and then no border would catch this.
      [(index, region)] = here else continue
      size = region.size else continue
      excess = section.end - section.start - size.value
      if areas[index].regions.size > 1 and excess > 0 {
        message = "{describe(section, digits)} is {size_text(excess)} larger than {region.name}"
        problems.push(Problem { kind: :overrun, message })
      }
    }

    if not is_home {
      message = "{describe(copies[0], digits)} isn't in the box named {boxes[0].1.name}"
      problems.push(Problem { kind: :misplaced, message })
    }
  }

  problems
}

pub fn compare(map: MemoryMap, build: Build) -> Comparison {
  var areas = List<Area>()
  for index, stack in map.stacks { areas.append(areas_of(stack, index)) }
  spans = areas.map(area => area.span)
  placement = Placement(build.sections)
  digits = map.address_digits

  var problems = List<Problem>(), overrun = Set<Size>()
  for section in placement.sections {
    found = misfit(section, spans) else continue
    if found is :runs_past(index) { overrun.add(index) }
    problems.push(misfit_problem(found, section, areas, map))
  }

  for (earlier, later) in placement.overlaps() {
    (one, other) = (placement.sections[earlier], placement.sections[later])
    shared = size_text(min(one.end, other.end) - other.start)
    problems.push(Problem {
      kind: :overlap,
      message: "{describe(other, digits)} shares {shared} with {one.title()}",
    })
  }

  problems.append(named_problems(build.sections, areas, digits))
  var usages = List<Usage>()
  for index, area in areas {
    used = placement.used(area.span)
    left = area.capacity() - used
    is_crowded = left < 0 and not area.span.is_gap
    if is_crowded {
      message = "the sections in {area.name()} need {size_text(-left)} more than its gaps leave"
      problems.push(Problem { kind: :overrun, message })
    }

    usages.push(Usage { area, used, left, is_overrun: is_crowded or overrun.has(index) })
  }

  Comparison { usages, problems, build }
}
