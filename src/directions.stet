// Works out which way each tower runs.
import ./diagram { Diagram }
import ./facts { Points, gather }
import ./grid { unreadable_at }
import ./labels { Address, Byte }
import ./readings { Direction, suggested_byte }
import ./towers { Level }
import ./views { families }

// From the strongest to the weakest.
pub table Basis | text: Str {
  addresses     | "by its addresses"
  words         | "by the words beside it"
  link          | "like the tower that it's linked to"
  option        | "by --direction"
  arithmetic    | "since its numbers add up better that way"
  neighbors     | "like the other towers"
  base          | "assuming that its lone address is its base"
  irrelevant    | "though nothing depends on that"
}

pub data Course { direction: Direction, basis: Basis }

// An address of a tower, and the row that it's written on.
data WrittenAddress { row: Int, address: Address }

fn rank(level: Level) -> Int {
  match level {
    :border(border) => 2 * border
    :box(box) => 2 * box + 1
  }
}

// Each step from one value to the next down the page is a vote, so one mistyped address among
// several can't turn a tower over. The first and last values break a tie.
fn trend(values: [i128]) -> Direction? {
  var votes: i128 = 0
  for at in 1..values.size { votes += (values[at] - values[at - 1]).sign() }
  if votes == 0 { votes = try values.last() - try values.first() }
  if votes == 0 { none } else if votes > 0 { :downward } else { :upward }
}

// Addresses of different borders and boxes are compared first, since a box may list its start
// before its end whichever way the tower runs.
fn by_addresses(all: [WrittenAddress]) -> Direction? {
  for is_offset in [false, true] {
    written = all.filter(item => item.address.is_offset == is_offset)
    by_level = written.sorted_by(item => (rank(item.address.level), item.address.value))
    var lowest = by_level
    lowest.dedup_by(item => rank(item.address.level))
    if trend(lowest.map(item => i128(item.address.value))) is some(direction) { return direction }
  }

  beside = all.filter(item => item.address.level is :box(_) and item.address.byte is none)
  if beside is [upper, lower] and upper.row < lower.row {
    return trend([upper.address.value, lower.address.value])
  }

  none
}

fn only_direction(directions: [Direction]) -> Direction? {
  first = try directions.first()
  if directions.all(direction => direction == first) { first } else { none }
}

fn own_course(diagram: Diagram, tower: Size, written: [WrittenAddress]) -> Course? {
  if by_addresses(written) is some(direction) { return Course { direction, basis: :addresses } }
  hinted = diagram.hints
    .filter(hint => hint.tower == tower)
    .map(hint => if hint.is_high_at_top { Direction.upward } else { Direction.downward })
  Course { direction: try only_direction(hinted), basis: :words }
}

// Lines don't cross, so a view runs like its parent unless it says otherwise.
fn spread_along_links(diagram: Diagram, edit courses: List<Course?>) {
  var has_spread = true
  while has_spread {
    has_spread = false
    for view in diagram.views {
      for (from, to) in [(view.parent, view.view), (view.view, view.parent)] {
        if courses[from] is some(course) and courses[to] is none {
          courses[to] = Course { direction: course.direction, basis: :link }
          has_spread = true
        }
      }
    }
  }
}

fn by_arithmetic(diagram: Diagram, points: Points, family: [Size]) -> Direction? {
  counts = [Direction.upward, Direction.downward].map(direction => {
    gather(diagram, points, List.filled(diagram.towers.size, direction), Set.of(family))
      .sifted(points).conflicts.size
  })

  if counts[0] < counts[1] { :upward } else if counts[1] < counts[0] { :downward } else { none }
}

// The direction in which an address at one end of a tower is the tower's first byte, or for a last
// byte, its last.
fn as_base(address: Address, box_count: Size) -> Direction? {
  is_top = address.level == :border(0) or address.level == :box(0)
  is_bottom = address.level == :border(box_count) or address.level == :box(box_count - 1)
  if not is_top and not is_bottom { return none }
  is_last = (address.byte else suggested_byte(address.value)) == Byte.last
  if is_top == is_last { :upward } else { :downward }
}

// `preferred` is for the towers whose own addresses, words and links don't settle it.
pub fn find_courses(diagram: Diagram, points: Points, preferred: Direction?) -> List<Course> {
  claim if succeeds { result.size == diagram.towers.size }

  var written = List.filled(diagram.towers.size, List<WrittenAddress>())
  for label in diagram.labels {
    if label.meaning is :address(address) {
      written[label.tower].push(WrittenAddress { row: label.row, address })
    }
  }

  var courses = List.filled_by(written.size, tower => own_course(diagram, tower, written[tower]))
  spread_along_links(diagram, edit courses)
  usual = only_direction(courses.filter_map(course => course?.direction))
  for family in families(diagram.towers.size, diagram.views) {
    if courses[family[0]] is not none { continue }
    bases = family.flat_map(tower => {
      written[tower].map(item => as_base(item.address, diagram.towers[tower].box_count()))
    })

    course = if preferred is some(direction) {
      Course { direction, basis: :option }
    } else if by_arithmetic(diagram, points, family) is some(direction) {
      Course { direction, basis: :arithmetic }
    } else if usual is some(direction) {
      Course { direction, basis: :neighbors }
    } else if bases.is_empty() {
      Course { direction: :upward, basis: :irrelevant }
    } else if bases[0] is some(direction) and bases.all(base => base == direction) {
      Course { direction, basis: :base }
    } else {
      fail unreadable_at(
        diagram.towers[family[0]].top(),
        "this tower could run either way: write a second address, or pass --direction",
      )
    }

    for tower in family { courses[tower] = course }
  }

  courses.map(course => course else panic("every tower is in a family"))
}
