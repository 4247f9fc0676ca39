// Each tower's left column, and the first row of each of its borders.
fn outline(text: Str) -> List<(Int, List<Int>)> {
  find_towers(Grid(text)).towers.map(tower => (tower.left, tower.borders.map(border => border.top)))
}

test "finds borders in each style" {
  text = """
    Memory map
      +-----+  ┌─────┐
      | A   |  │ D   │
      |-----|  │     │
      : ... :  ├─────┤
      +- - -+  │ E   │
      ~ C   ~  └─────┘
      +=====+
    """
  expect outline(text) == [(2, [1, 3, 5, 7]), (11, [1, 4, 6])]
}

test "the space between two level lines isn't a box" {
  text = """
    +---+-----+---+
    | A |     | B |
    +---+-----+---+
    """
  expect outline(text) == [(0, [0, 2]), (10, [0, 2])]
}

test "boxes that touch share a border, and dots between boxes are a box" {
  text = """
    +-----+
    | A   |
    +-----+
    +-----+
    | B   |
    +-----+
      ...
    +-----+
    | C   |
    +-----+
      ...
    """
  expect outline(text) == [(0, [0, 2, 5, 7, 9])]
}

test "a crooked or open tower is refused" {
  expect outline("+---+\n| A |\n+---+\n| B  |\n+---+") fails Unreadable { line: some(4), .. }
  expect outline("+---+\n| A |\n+---+\n | B |\n+---+\n| C |\n+---+") fails Unreadable {
    line: some(4),
    ..,
  }

  expect outline("+---+\n| A  |\n+---+\n| B |\n+---+") fails Unreadable { line: some(2), .. }
  expect outline("+---+\n| A |\n+---+\n| B |") fails Unreadable { line: some(4), .. }
  expect outline("+---+\n| A |") fails Unreadable { line: some(2), .. }
  expect outline("no boxes") fails Unreadable { line: none, .. }
}

test "a top border may be dashed, or have a joint in it" {
  expect outline("{each("+- - -+", "+--+--+")}\n| A   |\n+-----+") == [(0, [0, 2])]
}

test "a piece of wall at either end of a tower is refused" {
  expect outline("| A |\n+---+\n| B |\n+---+") fails Unreadable { line: some(1), .. }
  expect outline("+---+\n| A |\n+---+\n     |") fails Unreadable { line: some(4), .. }
}

test "a row with corners and words isn't a border" {
  expect outline("+---+\n| A |\n+ B +\n| C |\n+---+") fails Unreadable { .. }
}

test "a crooked gap doesn't cut a tower in two" {
  text = """
    +----------+
    | B        |
    +----------+
    : reserved  :
    +----------+
    | A        |
    +----------+
    """
  expect outline(text) fails Unreadable { line: some(4), .. }
}

test "a tower with one row out of line is refused, whatever its walls" {
  wall = each("|", ":", "~", "⋮", "┊", "≈")
  (rule, box) = ("  +-------+", "  {wall} A     {wall}")
  var rows = List.filled_by(7, row => if row % 2 == 0 { Text(rule) } else { box })
  expect outline(rows.join("\n")) == [(2, [0, 2, 4, 6])]

  edit row = rows[each(0..7)]
  row = each(
    " {row}",
    Text(row[1..]),
    row.replace("A", "AA").replace("+-", "+--"),
    row.replace("A", "AAAAA").replace("+-", "+-----"),
    row.replace("A ", "A").replace("+-", "+"),
  )
  expect outline(rows.join("\n")) fails Unreadable { .. }
}

test "a title or a break between towers isn't a crooked box, and nor are walls that trail off" {
  tower = "+---+\n| A |\n+---+"
  expect outline("{tower}\n{each("Next:", "RAM:", "... more ...")}\n{tower}").size == 2
  expect outline(":   :\n{tower}\n:   :").size == 1
}
