import ./grid { Grid, Unreadable }
import ./margins { find_margins }
import ./towers { find_towers }

data Seen { views: List<View>, notes: List<Note> }

fn found(text: Str) -> Seen {
  grid = Grid(text)
  drawing = find_towers(grid)
  linked = find_views(drawing, find_margins(grid, drawing))
  Seen { views: linked.views, notes: linked.notes }
}

const fan = `
            +---+
           /| X |
  +---+   / |   |
  | A |  /  +---+
  +---+-'   | Y |
  | B |     |   |
  +---+     |   |
  | C |\    |   |
  +---+ \___|   |
            +---+
  `

test "lines fan out from a region to its view" {
  expect found(fan) == Seen { views: [View { view: 0, parent: 1, top: 1, bottom: 2 }], notes: [] }
}

test "a view may be on the left" {
  mirrored = fan.lines().map(line => {
    var flipped = ""
    for c in line.pad_end(15).char_list().reversed() {
      flipped.push_char(if c == '/' { '\\' } else if c == '\\' { '/' } else { c })
    }

    flipped
  })

  expect found(mirrored.join("\n")).views == [View { view: 0, parent: 1, top: 1, bottom: 2 }]
}

test "lines may be dashed or steep, and pass behind addresses" {
  text = `
    +---+
    | A |
    +---+ 0x2000 - - - +---+
    | B |              | X |
    +---+ 0x1000 --.   |   |
                    \  +---+
                    \  | Y |
                     \ |   |
                      \+---+
    `
  expect found(text) == Seen { views: [View { view: 1, parent: 0, top: 1, bottom: 2 }], notes: [] }
}

test "two regions that share a border each have a view, and a view has one too" {
  text = `
            +---+---+---+
           /| X |   | P |
          / +---+   |   |
         /  | Y |\  |   |
    +---+ __+---+ \ |   |
    | A |/         \+---+
    +---+
    | B |\__
    +---+   +---+
         \  | Z |
          \ |   |
           \+---+
    `
  expect found(text).views == [
    View { view: 0, parent: 2, top: 0, bottom: 1 },
    View { view: 1, parent: 0, top: 0, bottom: 1 },
    View { view: 3, parent: 2, top: 1, bottom: 2 },
  ]
}

test "when both towers' ends are joined, the one with more boxes is the view" {
  text = `
    +---+---+---+
    | X |   | A |
    +---+   |   |
    | Y |   |   |
    +---+---+---+
    `
  expect found(text).views == [View { view: 0, parent: 1, top: 0, bottom: 1 }]
}

test "towers that only stand side by side aren't linked" {
  text = `
    +---+ <-- 0x10 --> +---+
    | A |              | B |
    +---+     0x00     +---+
    `
  expect found(text) == Seen { views: [], notes: [] }
}

test "half a view is refused, and lines that lead nowhere get a note" {
  expect found(fan.replace("\\___", "    ")) fails Unreadable { line: some(2), .. }
  broken = found(fan.replace("\\___", "    ").replace("-'", "  ").replace("/  +", "   +"))
  expect broken.views.is_empty()
  expect broken.notes.map(note => note.row) == [1, 7]
}

// A view of B or of the boxes around it, whose level lines end on these rows of the parent.
fn linked_at(upper: Int, lower: Int) -> List<View> {
  parent = ["+---+", "| A |", "+---+", "| B |", "|   |", "|   |", "+---+", "| C |", "+---+"]
  rows = List.filled_by(parent.size, row => {
    parent[row]
      + if row == upper or row == lower {
        "-----+---+"
      } else if upper < row < lower {
        "     | X |"
      } else {
        ""
      }
  })

  found(rows.join("\n")).views
}

test "a line may end on the side of the one box that's enlarged" {
  (upper, lower) = each((3, 5), (2, 5), (3, 6))
  expect linked_at(upper, lower) == [View { view: 1, parent: 0, top: 1, bottom: 2 }]
}

test "lines that end on the side of a box and past it are refused" {
  (upper, lower) = each((1, 4), (1, 6), (2, 7))
  expect linked_at(upper, lower) fails Unreadable { .. }
}

test "half a view is refused though its parent has a whole one" {
  text = `
    +---+-----+---+
    | A |     | X |
    +---+-----+---+
    | B |
    |   |     +---+
    |   |     | Y |
    +---+-----+---+
    `
  expect found(text) fails Unreadable { line: some(7), .. }
}

test "half a view of a view is refused" {
  text = `
    +---+-----+---+
    | A |     | X |
    |   |     +---+-----+---+
    |   |     | Y |     | Z |
    |   |     |   |     +---+
    |   |     |   |
    +---+-----+---+
    `
  expect found(text) fails Unreadable { line: some(3), .. }
}

test "lines to two different towers aren't a view" {
  text = `
    +---+
    | A |
    +---+-----+---+
              | X |
    +---+-----+---+
    | B |
    +---+
    `
  expect found(text) fails Unreadable { .. }
}

test "the dash in a label doesn't make one tower a view of another" {
  text = `
    +-------+ 0x2000 - end  +-----+ 0x9000
    | Flash |               | RAM |
    +-------+ 0x0000 - base +-----+ 0x8000
    `
  expect found(text) == Seen { views: [], notes: [] }
}

test "labels neither make a line between two towers nor break one" {
  label = each("0x2000 - end", "0x2000, end", "0x100-0x1FF", "0x100..0x1FF", "0x0 (reset) - base")
  (is_linked, row) = (each(false, true), each(0..3))
  var rows = List<Text>()
  for at, wall in ["+---+", "| A |", "+---+"] {
    fill = if is_linked and at != 1 { "-" } else { " " }
    middle = if at == row { Text(label) } else { fill.repeat(label.size) }
    rows.push("{wall}{fill}{fill}{middle}{fill}{fill}{wall}")
  }

  views: List<View> = if is_linked { [View { view: 1, parent: 0, top: 0, bottom: 1 }] } else { [] }
  expect found(rows.join("\n")) == Seen { views, notes: [] }
}
