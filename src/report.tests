import ./helpers { map_of }
import ./sketches { Bounds, Family, Scene }

fn report_on(drawing: Str) -> Text { render(map_of(drawing), none, false) }

fn has_row(drawing: Str, row: Str) -> Bool {
  report_on(drawing).lines().any(line => line.words().list().join(" ") == row)
}

test "a number that's only a limit, or was set aside, has a star" {
  size = each("min 256B", "max 256B", "255B")
  expect has_row(
    "+------------+ 0x1FF\n| A {size.pad_end(8)} |\n+------------+ 0x100",
    "A 0x0100 0x01FF 256 B*",
  )
}

test "addresses have just the digits that the last byte needs" {
  expect has_row("+---+ 0xFFFF\n| A |\n+---+ 0x0", "A 0x0000 0xFFFF 64 KiB*")
}

test "only exact numbers with an address, one byte out, hint at a mixed-up last byte" {
  (top, size, has_hint) = each(
    ("0x200", "257B", true),
    ("0x200", "258B", false),
    ("0x200", "min 257B", false),
    ("", "1B, 2B", false),
  )
  output = report_on("+------------+ {top}\n| A {size.pad_end(8)} |\n+------------+ 0x100")
  expect output.contains("contradiction: ")
  expect output.contains("A last byte may be mixed up") == has_hint
}

test "a contradiction cites a written 0x0, and gives its hint" {
  output = report_on("+----+ 0x3FE (last)\n| 1K |\n+----+ 0x0")
  expect output.contains("line 3: 0x0 is the first byte")
  expect output.contains("A last byte may be mixed up")
}

test "the verdict says so if any tower has an unknown number" {
  expect report_on("+---+ 0xFF\n| A |\n+---+ 0x0\n\n+---+\n| B |\n+---+")
    .ends_with("doesn't fix the numbers marked ?.\n")
}

// The rest draws generated families of towers, and reads their tables back.
fn address_cell(address: i128?) -> Text {
  digits = Int(address else return "?").hex(8).upper_ascii()
  "0x{digits[..4]}_{digits[4..]}"
}

// A tower's rows from the lowest address, with no stars and single spaces.
fn expected_rows(scene: Scene, index: Int, bounds: Bounds) -> List<Text> {
  tower = scene.towers[index]
  List.filled_by(tower.parts.size, box => {
    (low, high) = (tower.point(box), tower.point(box + 1))
    first = address_cell(bounds.distance(0, low))
    last = address_cell(bounds.distance(0, high).map(end => end - 1))
    size = bounds.distance(low, high).map(size => size_text(size)) else "?"
    "{tower.name(box)} {if size == "0 B" { "- -" } else { "{first} {last}" }} {size}"
  })
}

fn expected_subject(scene: Scene, index: Int) -> Text {
  link = scene.towers[index].link else return "The tower"
  names =
    List.filled_by(link.to - link.from, step => scene.towers[link.parent].name(link.from + step))
  "The view of {(if scene.family.direction == :upward { names.reversed() } else { names }).join(" + ")}"
}

fn expect_tables(output: Str, scene: Scene, bounds: Bounds) {
  tables = output.split_text("\n\n").list()
  direction = scene.family.direction
  for at, index in scene.reading_order() {
    lines = tables[at].replace("*", "").lines().map(line => line.words().list().join(" "))
    expect lines[0].starts_with("{expected_subject(scene, index)} at line")
    expect lines[0].contains("runs {direction.name}")
    rows = expected_rows(scene, index, bounds)
    expect lines[2..] == if direction == :upward { rows.reversed() } else { rows }
  }

  expect tables[scene.towers.size] == "* deduced"
}

// A last byte beside a box gets a note if it ends in 0.
fn doubtful_count(scene: Scene) -> Int {
  var count = 0
  for tower in scene.towers {
    for box, part in tower.parts {
      if part.marked is some(:last_beside | :range) and tower.borders[box + 1] % 16 == 1 {
        count += 1
      }
    }
  }

  count
}

test "the tables of views on either side, of several boxes and of views show just what follows" (
  family: Family,
  is_round: Bool,
) {
  scene = Scene(family, 0x800_0000, if is_round { 256 } else { 1 })
  map = map_of(scene.drawing(), family.direction)
  expect map.contradictions.is_empty()
  expect map.notes.size == doubtful_count(scene)
  expect_tables(render(map, none, false), scene, scene.bounds())
}

test "a size that's one byte out is a contradiction just when the rest of the family shows it" (
  family: Family,
  choice: u8,
) {
  scene = Scene(family, 0x800_0000, 256)
  points = scene.towers.flat_map(tower => List.filled_by(tower.parts.size, box => tower.point(box)))
  mistaken = points[Int(choice) % points.size]
  (map, bounds) = (map_of(scene.drawing(mistaken), family.direction), scene.bounds(mistaken))
  output = render(map, none, false)
  expect output.contains("The diagram adds up") == bounds.can_hold
  expect output.contains("contradiction: ") == not bounds.can_hold
  expect map.contradictions.all(found => found.excess == 1)
  if bounds.can_hold { expect_tables(output, scene, bounds) }
}
