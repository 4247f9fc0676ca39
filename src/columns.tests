import ./diagram { read_diagram }
import ./helpers { inexact_message, messages }

// Where a size is written, from a column of bars that's beside a tower.
type Stance = beyond | within | across | on_a_tick
type Row = Int where 0 <= it <= 9

test "a size beside a column of bars is a box's just if the column stays beside that box" (
  ends: [Row; 3],
  stance: Stance,
  has_heads: Bool,
  is_on_left: Bool,
) {
  [top, at, bottom] = ends.sorted() else panic("there are three")
  is_clear_of_ends =
    top + (if has_heads { 1 } else { 0 }) < at < bottom - (if has_heads { 1 } else { 0 })
  if at % 3 == 0 or not is_clear_of_ends { return }
  rows = List.filled_by(10, row => {
    bar = if row < top or row > bottom {
      " "
    } else if not has_heads or top < row < bottom {
      "|"
    } else if row == top {
      "^"
    } else {
      "v"
    }

    parts: List<Text> = match stance {
      _ if row != at => ["     ", bar, "      "]
      :beyond => ["     ", bar, " ", "64K", "  "]
      :within => [" ", "64K", " ", bar, "      "]
      :across => ["    ", "64K", "     "]
      :on_a_tick => ["     ", "+", "  ", "64K", " "]
    }

    tower = if row % 3 == 0 { "+---+" } else { "|   |" }
    if is_on_left { parts.reversed().join("") + tower } else { tower + parts.join("") }
  })

  diagram = read_diagram(rows.join("\n"))
  boxes = Set.of(
    List
      .filled_by(bottom + 1 - top, step => top + step)
      .filter(row => row % 3 != 0)
      .map(row => row / 3)
  )
  if boxes.size > 1 {
    expect diagram.labels.is_empty() and messages(diagram) == [inexact_message("64K")]
  } else {
    expect diagram.labels.size == 1 and diagram.notes.is_empty()
  }
}

test "another tower's wall, or a line far beyond a size, takes no size from a box" {
  drawing = each(
    "+---+     +---+\n| A | 8K  | C |\n+---+     |   |\n| B |     |   |\n+---+     +---+",
    "+---+         |\n| A | 8K      |\n+---+         |\n| B |         |\n+---+         |",
  )
  expect read_diagram(drawing).labels.map(label => label.text) == ["8K"]
}
