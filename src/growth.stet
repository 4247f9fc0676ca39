// Grows a section of a build, and pushes up what follows it, as a linker would.
import ./amounts { Amount, address_space }
import ./memory_map { MemoryMap }
import ./sections { Build, Section }

// A section follows another if there are at most this many bytes between them.
const max_padding = 63

// The known borders of all towers, from the lowest.
pub fn known_borders(map: MemoryMap) -> List<Amount> {
  map.towers.flat_map(tower => tower.borders().filter_map(border => border)).sorted()
}

fn follows(later: Section, earlier: Section, borders: [Amount]) -> Bool {
  next_border = borders.get(borders.partition_point(border => border < earlier.end))
  later.start - earlier.end <= max_padding
    and (next_border is not some(border) or later.start < border)
}

// The indexes of some sections, in order of address.
pub fn by_address(sections: [Section]) -> List<Size> {
  claim every index in 0..sections.size { result.has(index) }

  List.filled_by(sections.size, index => Size(index)).sorted_by(index => sections[index].start)
}

// How far an address rises for each byte of growth. That's 2 bytes if it's pushed by both the
// growing section and its load image.
pub type Rate = Int where 0 <= it <= 2

pub data Speed { start: Rate = 0, end: Rate = 0 }

// The speed of each section when the one at `growing` grows. They mustn't overlap, so one that
// follows any other also follows its neighbor.
pub fn find_speeds(sections: [Section], growing: Size, map: MemoryMap) -> List<Speed> {
  // That section and its load image gain a byte for each of growth, and no other changes its size.
  claim result.size == sections.size and every index, speed in result {
    grows = index == growing or sections[index].runs_at == sections[growing].start
    speed.end - speed.start == if grows { 1 } else { 0 }
  }

  borders = known_borders(map)
  var speeds = List.filled(sections.size, Speed {}), below: Size? = none
  for index in by_address(sections) {
    section = sections[index]
    start = if below is some(neighbor) and follows(section, sections[neighbor], borders) {
      speeds[neighbor].end
    } else {
      0
    }

    grows = index == growing or section.runs_at == sections[growing].start
    speeds[index] = Speed { start, end: if grows { start + 1 } else { start } }
    below = index
  }

  speeds
}

// The named section, or its load image, would pass the last 64-bit address.
pub data OutOfAddresses { name: Text }

// Each section has kept its name, and its ends have risen at their speeds.
pub spec fn is_grown(after: [Section], before: [Section], speeds: [Speed], growth: Int) -> Bool {
  after.size == before.size and before.size <= speeds.size and every index, section in after {
    section.name == before[index].name
      and section.start == before[index].start + growth * speeds[index].start
      and section.end == before[index].end + growth * speeds[index].end
  }
}

pub fn grow(build: Build, speeds: [Speed], growth: i128) -> Build {
  require growth >= 0
  claim if succeeds { is_grown(result.sections, build.sections, speeds, growth) }
  claim fails == any index, section in build.sections {
    section.end + growth * (speeds.get(index)?.end else 0) > address_space
  }

  var sections = List<Section>()
  for index, section in build.sections {
    end = Amount.of(section.end + growth * speeds[index].end)
      else fail OutOfAddresses { name: section.name }
    sections.push(Section {
      name: section.name,
      start: section.start + growth * speeds[index].start,
      end,
      runs_at: if section.runs_at is none { none } else { sections[index - 1].start },
    })
  }

  Build { ..build, sections }
}
