import ./helpers { map_of }

// Each region's name, start and size.
fn layout(text: Str) -> List<(Text, i128?, i128?)> {
  map_of(text).towers.flat_map(tower => {
    tower.regions.map(
      region => (
        region.name,
        region.start.map(known => i128(known.value)),
        region.size.map(known => i128(known.value)),
      )
    )
  })
}

const flash = `
  .      +-------+-----+---------+
         | Flash |     | App     |
         | 64K   |     +---------+
  0x8000 +-------+-.   | ... 4K  |
                    \  +---------+
                     \ | Boot 8K |
                      \+---------+
  `

test "the parts of a view, with its gap, add up to the parent" {
  expect layout(flash) == [
    ("Flash", 0x8000, 0x1_0000),
    ("App", 0xB000, 0xD000),
    ("(gap)", 0xA000, 0x1000),
    ("Boot", 0x8000, 0x2000),
  ]
}

test "parts that are too small or too large for the parent are a contradiction" {
  (size, is_too_large) = each(("51K", false), ("53K", true))
  [found] = map_of(flash.replace("App    ", "App {size}")).contradictions else panic("expected one")
  expect found.excess == 1024 and found.is_too_large == is_too_large and found.is_exact
}

test "parts that leave no room for another are a contradiction" {
  expect map_of(flash.replace("Boot 8K ", "Boot 60K")).contradictions.map(found => found.excess)
    == [1]
}

test "sizes are deduced with no address at all" {
  expect layout(flash.replace("0x8000", "      "))[1] == ("App", none, 0xD000)
}

test "boxes of equal height aren't taken to be of equal size" {
  expect layout("+---+ 0x200\n| A |\n+---+\n| B |\n+---+ 0x0")
    == [("A", none, none), ("B", 0, none)]
}

test "a last byte and the next first byte fix the same border" {
  label = each("0x0FF", "0x100", "0x0FF 0x100")
  expect layout("+---+ 0x1FF\n| A |\n+---+ {label}\n| B |\n+---+ 0x0")
    == [("A", 0x100, 0x100), ("B", 0, 0x100)]
}

test "two addresses in a row on a border agree, whatever their last digits" {
  border = each(0x100..0x110)
  map = map_of("+---+ 0x1FF\n| A |\n+---+ {hex(border - 1)} {hex(border)}\n| B |\n+---+ 0x0")
  expect map.contradictions.is_empty() and map.towers[0].regions[0].start?.value == i128(border)
}

test "a first byte that's also called a last byte is a contradiction" {
  text = "+---+ 0x1FF\n| A |\n+---+ 0x100 (last) 0x100 (first)\n| B |\n+---+ 0x0"
  expect map_of(text).contradictions.map(found => found.excess) == [1]
}

test "the first byte of the last page isn't a last byte" {
  expect layout("+---+ 0x1000\n| A |\n+---+ 0x800 (last page)\n| B |\n+---+ 0x0")
    == [("A", 0x800, 0x800), ("B", 0, 0x800)]
}

test "an offset in a box counts from the start of the tower" {
  place = each("@ +0x400", "at +0x400", "+0x400 - 0xFFF")
  text = "+------------------+ 0x9000\n| A {place.pad_end(15)}|\n+------------------+\n| B                |\n+------------------+ 0x8000"
  expect map_of(text).contradictions.is_empty()
  expect layout(text) == [("A", 0x8400, 0xC00), ("B", 0x8000, 0x400)]
}

test "a map may fill all 64 bits, but no more" {
  expect layout("+---+ 0xFFFF_FFFF_FFFF_FFFF\n| A |\n+---+ 0x0")
    == [("A", 0, 0x1_0000_0000_0000_0000)]
  expect map_of(
    "+----+\n| 1K |\n+----+ 0xFFFF_FFFF_FFFF_FF00\n|    |\n+----+ 0x0"
  ).contradictions.size == 1
}

// The rest draws a known layout as a parent with a view, and checks what's read back.
type Units = Int where 1 <= it <= 40
type Height = Int where 1 <= it <= 4

// How the border above a part is labeled, in the order of addresses.
type Style = unlabeled | first_on_border | last_on_border | last_beside_box

data Part { units: Units, height: Height, shows_size: Bool, is_gap: Bool, style: Style }

const base = 0x800_0000

fn hex(address: Int) -> Text { "0x{address.hex(8)}" }

// The address of each border, from the lowest.
fn true_borders(parts: [Part]) -> List<Int> {
  List.filled_by(parts.size + 1, count => base + parts[..count].sum(part => part.units * 256))
}

// The rows of the view, from the lowest address.
fn view_rows(parts: [Part]) -> List<Text> {
  var rows: List<Text> = ["+------------+"]
  for index, part in parts {
    end = true_borders(parts)[index + 1]
    size = if part.shows_size { "{part.units * 256}B" } else { "" }
    rows.push("| {if part.is_gap { "..." } else { "App" }} {size.pad_end(6)} |")
    rows.grow_by(part.height - 1, "|            |")
    if part.style == :last_beside_box { rows[rows.size - 1].add(" {hex(end - 1)}") }
    rows.push(match part.style {
      :first_on_border => "+------------+ {hex(end)}"
      :last_on_border => "+------------+ {hex(end - 1)}"
      :unlabeled | :last_beside_box => "+------------+"
    })
  }

  rows
}

// The parent is level with the view's low end, and a slanted line leads to its high end.
fn drawing(parts: [Part], parent_size: Int, direction: Direction) -> Text {
  view = view_rows(parts)
  width = view.size
  slant = if direction == :upward { "/" } else { "\\" }
  var rows = List<Text>()
  for row, text in view {
    parent = match row {
      0 => "{hex(base)} +-----+{"-".repeat(width - 1)}"
      1 => "           | ROM |"
      2 => "{hex(base + parent_size)} +-----+{if view.size == 3 { "--" } else { "-" }}"
      else => "{" ".repeat(16 + row)}{slant}"
    }

    rows.push(parent.pad_end(17 + width) + text)
  }

  (if direction == :upward { rows.reversed() } else { rows }).join("\n")
}

// Whether each border follows from the labels, by spreading along the sizes that are shown.
fn fixed_borders(parts: [Part]) -> List<Bool> {
  var is_fixed = [true] + parts.map(part => part.style != :unlabeled)
  is_fixed[parts.size] = true
  for _ in 0..parts.size {
    for index, part in parts {
      if part.shows_size and (is_fixed[index] or is_fixed[index + 1]) {
        is_fixed[index] = true
        is_fixed[index + 1] = true
      }
    }
  }

  is_fixed
}

fn view_in(map: MemoryMap) -> SolvedTower {
  map.towers.first_where(tower => tower.enlarges == ["ROM"]) else panic("no view was found")
}

test "a drawn layout is read back, whatever its boxes' heights" (
  first: Part,
  rest: List<Part>,
  direction: Direction,
) {
  parts = [first] + rest.first_items(6)
  borders = true_borders(parts)
  is_fixed = fixed_borders(parts)
  map = map_of(drawing(parts, borders[parts.size] - base, direction))
  expect map.contradictions.is_empty() and map.notes.is_empty()
  expect map.towers.all(tower => tower.course.direction == direction)
  for index, region in view_in(map).ascending() {
    (start, end) = (i128(borders[index]), i128(borders[index + 1]))
    has_size = parts[index].shows_size or (is_fixed[index] and is_fixed[index + 1])
    expect region.is_gap == parts[index].is_gap
    expect region.start?.value == if is_fixed[index] { some(start) } else { none }
    expect region.end?.value == if is_fixed[index + 1] { some(end) } else { none }
    expect region.size?.value == if has_size { some(end - start) } else { none }
  }
}

test "a parent that's one byte larger than its parts is a contradiction" (
  first: Part,
  rest: List<Part>,
  direction: Direction,
) {
  parts = ([first] + rest.first_items(6)).map(part => Part { ..part, shows_size: true })
  total = true_borders(parts)[parts.size] - base
  found = map_of(drawing(parts, total + 1, direction)).contradictions
  expect not found.is_empty() and found.all(contradiction => contradiction.excess == 1)
}

// A tower of 64 KiB, with a size in each box that has one.
fn sized_tower(sizes: [Int?]) -> Text {
  boxes = sizes.map(size => "| {(size.map(bytes => "{bytes}B") else "").pad_end(8)} |")
  "+----------+ 0x10000\n{boxes.join("\n+----------+\n")}\n+----------+ 0x0"
}

test "a size that's changed as its contradiction says adds up, and not with a smaller change" (
  drawn: [Units?; 4],
) {
  var sizes = drawn.map(units => units.map(count => count * 1024))
  [found] = map_of(sized_tower(sizes)).contradictions else return
  box = found.set_aside.row / 2
  written = sizes[box] else panic("only a size can be blamed")
  for change in [found.excess - 1, found.excess] {
    sizes[box] = written + Int(if found.is_too_large { -change } else { change })
    expect map_of(sized_tower(sizes)).contradictions.is_empty() == (change == found.excess)
  }
}

// Whether the border below X, in a view of A + B, is known to be the one between those.
fn is_joined(drawing: Str) -> Bool {
  map = map_of(drawing)
  expect map.contradictions.is_empty()
  view =
    map.towers.first_where(tower => tower.enlarges == ["A + B"]) else panic("no view was found")
  start = view.regions.first_where(region => region.name == "X")?.start?.value
  expect start is none or start == 0x200
  start is not none
}

test "a line from inside a view counts only if it ends at a border on both sides" {
  (drawing, expected) = each(
    // It's an arrow, and leaves from the second row of a double border.
    (
      `
        0x300 +---+ ----- +---+
              | A |       | X |
              |   |       +---+
        0x200 +---+ ====> +---+
              | B |       | Y |
        0x100 +---+ ----- +---+
        `,
      true,
    ),
    // It ends on the side of a box.
    (
      `
        0x300 +---+ ----- +---+
              | A |       | X |
              |   | ----- +---+
        0x200 +---+ ----- | Y |
              | B |       +---+
              |   |       | Z |
        0x100 +---+ ----- +---+
        `,
      false,
    ),
    // The line from the view's end passes near.
    (
      `
                        +---+
                       /| X |
                      / +---+
        0x300 +---+--'  | Y |
              | A |     +---+
        0x200 +---+     | Z |
              | B |     |   |
        0x100 +---+-----+---+
        `,
      false,
    ),
    // The line to another border passes near, and a label with a tick reaches toward it.
    (
      `
        0x300 +---+-------------+---+
              | A |             | W |
              |   |             +---+
              |   |            /| V |
              |   |           / +---+
              |   |          /  | X |
              |   |         /  -+---+
        0x200 +---+--------'    | Y |
              | B |             |   |
        0x100 +---+-------------+---+
        `,
      false,
    ),
    // A steep line passes the border between A and B.
    (
      `
        0x300 +---+-----+---+
              | A |     | X |
              |   | .---+---+
              |   | /   | Y |
        0x200 +---+ /   +---+
              | B | /   | Z |
              |   |/    |   |
              |   |     |   |
        0x100 +---+-----+---+
        `,
      false,
    ),
  )
  expect is_joined(drawing) == expected
}

test "lines from two borders of a parent to one of its view are a contradiction" {
  found = map_of(`
    +---+-----+---+
    | A |     | X |
    +---+---. |   |
    | B |    \|   |
    +---+-----+---+
    | C |     | Y |
    |   |     +---+
    |   |     | Z |
    |   |     +---+
    |   |     | W |
    +---+-----+---+
    `).contradictions
  expect found.map(one => one.excess) == [1]
  expect found[0].set_aside.text.starts_with("a line joins")
}
