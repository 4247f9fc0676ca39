import ./diagram { read_diagram }
import ./grid { Unreadable }

fn courses(text: Str, preferred: Direction? = none) -> List<(Direction, Basis)> {
  diagram = read_diagram(text)
  find_courses(diagram, Points(diagram), preferred).map(course => (course.direction, course.basis))
}

// A tower of 4K boxes, with these labels on its borders.
fn tower(labels: [Text]) -> Text { labels.map(label => "+----+ {label}\n").join("| 4K |\n") }

test "addresses decide, even against the option or with one mistyped" {
  expect courses(tower(["0x3000", "", "0x1000"]), :downward) == [(:upward, :addresses)]
  expect courses(tower(["0x1000", "", "0x3000"])) == [(:downward, :addresses)]
  expect courses(tower(["0x400", "0x3000", "0x2000", "0x1000"])) == [(:upward, :addresses)]
  expect courses(tower(["0x3000", "0x200", "0x1000"])) == [(:upward, :addresses)]
  expect courses(tower(["+0x1000", "+0x0"])) == [(:upward, :addresses)]
}

test "a box may list its start before its end in an upward tower" {
  text = `
    +---+
    | A | 0x100
    |   | 0x1FF
    +---+
    | B | 0x000
    |   | 0x0FF
    +---+
    `
  expect courses(text) == [(:upward, :addresses)]
}

test "weaker evidence, in order" {
  lone = tower(["", "0x8000", ""])
  expect courses(tower(["low addresses", "0x8000", ""])) == [(:downward, :words)]
  expect courses(lone, :downward) == [(:downward, :option)]
  expect courses(tower(["", "0x1000", "", ""])) == [(:downward, :arithmetic)]
  expect courses(lone + "\n" + tower(["0x0", "0x1000"]))[0] == (:downward, :neighbors)
  expect courses(tower(["", "", "0x8000"])) == [(:upward, :base)]
  expect courses(tower(["0x8000", "", ""])) == [(:downward, :base)]
  expect courses(tower(["0x7FFF", "", ""])) == [(:upward, :base)]
  expect courses(tower(["", ""])) == [(:upward, :irrelevant)]
  expect courses(lone) fails Unreadable { line: some(1), .. }
}

test "a view runs like its parent" {
  text = `
    0x000 +---+---+---+
          | A |   | X |
    0x100 +---+-. +---+
          | B |  \| Y |
          +---+   +---+
    `
  expect courses(text) == [(:downward, :addresses), (:downward, :link)]
}

test "addresses decide before offsets do" {
  expect courses(tower(["0x3000  +0x0", "", "0x1000  +0x2000"])) == [(:upward, :addresses)]
}

test "an address beside a box is compared with the one on its border" {
  expect courses("+---+ 0x100\n| A | 0x1FF\n+---+") == [(:downward, :addresses)]
}

test "words count up to one row from an end of the tower" {
  (row, direction) = each(
    (0, Direction.upward),
    (1, :upward),
    (2, :upward),
    (4, :downward),
    (5, :downward),
    (6, :downward),
  )
  var rows: List<Text> = ["", "+---+", "| A |", "+---+ 0x100", "| B |", "+---+", ""]
  rows[row].add(" high addresses")
  expect courses(rows.join("\n")) == [(direction, :words)]
}

test "words or towers that disagree settle nothing" {
  expect courses(tower(["high addresses", "0x8000", "high addresses"])) fails Unreadable { .. }
  others = tower(["0x0", "0x1000"]) + "\n" + tower(["0x1000", "0x0"])
  expect courses(others + "\n" + tower(["", "0x8000", ""])) fails Unreadable { .. }
}

test "a lone address beside the bottom box is its base" {
  expect courses("+---+\n| A |\n+---+\n| B | 0x8000\n+---+") == [(:upward, :base)]
}

// A tower whose only address is in its middle, with some text on each side of one of its rows.
fn labeled(row: Int, left: Str, right: Str) -> Text {
  rows = ["+---+", "| A |", "+---+ 0x100", "| B |", "+---+"]
  List
    .filled_by(rows.size, at => {
      if at == row { "{left.pad_start(70)} {rows[at]} {right}" } else { " ".repeat(71) + rows[at] }
    })
    .join("\n")
}

test "a remark on growth never decides which way a tower runs" {
  words = "{each("lower", "Higher", "lowest")} {each("addresses", "memory")}"
  (row, preferred) = (each(0, 1, 3, 4), each(Direction.all))
  for lead in [
    "grows toward",
    "Grows towards",
    "grow to",
    "(growing down, into",
    "toward",
    "TOWARDS the",
    "stack grows -->",
    "grows  toward ",
  ] {
    remark = "{lead} {words}"
    for drawing in [labeled(row, remark, ""), labeled(row, "", remark)] {
      expect courses(drawing, preferred) == [(preferred, :option)]
    }
  }
}

test "words mark an end if a remark on growth comes after them, or is another label" {
  (left, right) = each(
    ("", "high addresses (stack grows toward lower addresses)"),
    ("", "grows down  high addresses"),
    ("grows toward      high addresses", ""),
    ("grows", "high addresses"),
    ("", "growth at high addresses"),
  )
  expect courses(labeled(1, left, right), :downward) == [(:upward, :words)]
}
