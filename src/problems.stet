// Words what's wrong with a build. `digits` is how many hex digits an address is printed with.
import ./amounts { address_text, size_text }
import ./areas { Area }
import ./fit { Misfit }
import ./leeway { Refusal }
import ./memory_map { MemoryMap, Region, SolvedTower }
import ./obstacles { Obstacle }
import ./sections { Section }

pub type ProblemKind = overrun | overlap | misplaced | unchecked

// `section` is the one section or load image that's at fault, if there is one. `marked_area` is the
// index of the area whose row is marked for an overrun.
pub data Problem {
  kind: ProblemKind,
  message: Text,
  section: Section? = none,
  marked_area: Size? = none,
}

fn describe(section: Section, digits: Int) -> Text {
  "{section.title()} at {address_text(section.start, digits)} to {address_text(section.end - 1, digits)}"
}

// Whether an address may be in a region at the end of a tower, past its last known border.
fn is_past_known_borders(tower: SolvedTower, address: i128) -> Bool {
  borders = tower.borders()
  known = borders.filter_map(border => border)
  (borders[0] is none and known.all(border => address < border))
    or (borders[borders.size - 1] is none and known.all(border => border <= address))
}

pub fn misfit_problem(found: Misfit, section: Section, areas: [Area], map: MemoryMap) -> Problem {
  subject = describe(section, map.address_digits)
  (kind, what): (ProblemKind, Text) = match found {
    :in_gap(index) => (:misplaced, "starts in a gap, which is drawn as {areas[index].name()}")
    :runs_past(index) => (
      :overrun,
      "runs {size_text(section.end - areas[index].span.end)} past the end of {areas[index].name()}",
    )
    :starts_before(index) => (
      :overrun,
      "starts {size_text(areas[index].span.start - section.start)} before {areas[index].name()}",
    )
    :outside => if map.towers.any(tower => is_past_known_borders(tower, section.start)) {
      (:unchecked, "isn't between two borders that the diagram fixes")
    } else {
      (:misplaced, "is outside the map")
    }
  }

  marked_area: Size? = if found is :runs_past(index) { index } else { none }
  Problem { kind, message: "{subject} {what}", section, marked_area }
}

pub fn obstacle_problem(obstacle: Obstacle, section: Section, digits: Int) -> Problem {
  (kind, what): (ProblemKind, Text) = match obstacle.part {
    :start(border) =>
      (:overrun, "starts {size_text(border - section.start)} before {obstacle.name}")
    :end(border) =>
      (:overrun, "runs {size_text(section.end - border)} past the end of {obstacle.name}")
    :gap(_) => (:misplaced, "has to reach a gap, which is drawn as {obstacle.name}")
  }

  Problem { kind, message: "{describe(section, digits)} {what}", section }
}

pub fn overlap_problem(earlier: Section, later: Section, digits: Int) -> Problem {
  shared = size_text(min(earlier.end, later.end) - later.start)
  message = "{describe(later, digits)} shares {shared} with {earlier.title()}"
  Problem { kind: :overlap, message }
}

pub fn misplaced_problem(section: Section, box: Region, digits: Int) -> Problem {
  message = "{describe(section, digits)} isn't in the box named {box.name}"
  Problem { kind: :misplaced, message, section }
}

pub fn oversize_problem(section: Section, box: Region, excess: i128, digits: Int) -> Problem {
  message = "{describe(section, digits)} is {size_text(excess)} larger than {box.name}"
  Problem { kind: :overrun, message, section }
}

// A section that's held to a box can't lie in it. An overrun marks the row of `area`.
pub fn refusal_problem(
  refusal: Refusal,
  section: Section,
  box: Region,
  area: Size,
  digits: Int,
) -> Problem {
  :overrun(_, excess) = refusal else return misplaced_problem(section, box, digits)
  subject = describe(section, digits)
  message = "{subject} runs at least {size_text(excess)} past the end of {box.name}"
  Problem { kind: :overrun, message, section, marked_area: area }
}

pub fn crowding_problem(area: Area, excess: i128) -> Problem {
  message = "the sections in {area.name()} need {size_text(excess)} more than its gaps leave"
  Problem { kind: :overrun, message }
}
