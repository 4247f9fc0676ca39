import ./helpers { comparison_of, map_of }
import ./requests { read_requests }

fn figures_of(drawing: Str, list: Str) -> List<Text> {
  map = map_of(drawing)
  given = comparison_of(map, list)
  expect given.problems.is_empty()
  find_figures(Survey(map), given).map(figure => "{figure.growth}: {figure.problem}")
}

fn passes(drawing: Str, list: Str) -> Bool {
  comparison_of(map_of(drawing), list).problems.is_empty()
}

const halves = `
  0x000 +------+
        | Low  |
  0x100 +------+
        | High |
  0x200 +------+
  `

test "growth stops where a pushed section meets a border, though it would pass beyond it" {
  expect figures_of(halves, "a 0 0x10\nb 0x40 4")[0]
    == "188: b at 0x00FD to 0x0100 runs 1 B past the end of Low"
  expect passes(halves, "a 0 0xD0\nb 0x100 4")
}

test "a section of one byte is pushed right over a border" {
  expect figures_of(halves, "a 0 0x10\nb 0x40 1")[0]
    == "240: a at 0x0000 to 0x0100 runs 1 B past the end of Low"
}

test "a section of two bytes may clear a border if it's pushed two at a time, but not the map's end" {
  expect figures_of(halves, "a 0 1 1\nb 0x40 2")[0]
    == "127: a (load image) at 0x0081 to 0x0101 runs 2 B past the end of Low"
  expect figures_of(halves, "a 0 1 1\nb 0x3F 2")[0]
    == "95: b at 0x00FF to 0x0100 runs 1 B past the end of Low"
  expect figures_of(halves, "a 0x100 1 0x101\nb 0x140 2")[0]
    == "95: b at 0x0200 to 0x0201 is outside the map"
}

test "a section that's pushed over a border has to stay in the box that names it" {
  expect figures_of(halves, "a 0 0x10\nlow 0x40 1")[0]
    == "191: low at 0x0100 to 0x0100 isn't in the box named Low"
}

// The gap is somewhere from 0x80 to 0x90.
const guarded = `
  0x000 +-----------------------+
        | Low min 128B max 136B |
        +-----------------------+
        | gap 8B                |
        +-----------------------+
        | High                  |
  0x200 +-----------------------+
  `

test "growth stops where a gap first has no place, though it has one in later padding" {
  expect figures_of(guarded, "a 0 0x10\nb 0x40 0x20")[0]
    == "40: b at 0x0069 to 0x0088 has to reach a gap, which is drawn as gap"
  expect passes(guarded, "a 0 0x70\nb 0xA0 0x20")
}

test "a gap moves into the padding, if it can get there before it's squeezed" {
  expect figures_of(guarded, "a 0 0x10\nb 0x40 1")[0]
    == "120: a at 0x0000 to 0x0088 has to reach a gap, which is drawn as gap"
}

test "held sections that are pushed together take their borders along" {
  drawing = "0x0 +----+\n    | .a |\n    +----+\n    | .b |\n    +----+\n    | .c |\n    +----+ 0x4000_0000_0000"
  expect figures_of(drawing, ".a 0 8\n.b 8 8")[0]
    == "{0x4000_0000_0000 - 17}: .b at 0x3FFF_FFFF_FFF8 to 0x3FFF_FFFF_FFFF runs at least 1 B past the end of .b"
}

test "a pushed section has to stay able to start in its box past the known borders" {
  drawing = `
    0x000 +-----+           0x000 +-------------+
          | All |                 | Low         |
    0x200 +-----+           0x010 +-------------+
                                  | .b max 112B |
                                  +-------------+
    `
  expect figures_of(drawing, "a 0x10 8\n.b 0x18 8")[0]
    == "103: .b at 0x0080 to 0x0087 isn't in the box named .b"
}

// The view starts at 0x80 or above, and is too small to hold both lines of .b.
test "a section is held to a view's box once it's pushed to where the view may be" {
  drawing = `
    0x000 +--------------+
          | Low min 128B |
          +--------------+------+-------------+
          | Middle       |      | .b max 32B  |
          +--------------+------+-------------+
          | High         |
    0x200 +--------------+
    `
  expect figures_of(drawing, "a 0 8\n.b 8 8\n.b 0x180 0x10")[0].starts_with("119: .b at 0x0180")
}

test "a section may grow to the last address of all" {
  drawing = "+-----+ 0xFFFF_FFFF_FFFF_FFFF\n| All |\n+-----+ 0x0"
  expect figures_of(drawing, "a 0 1")
    == ["18446744073709551615: a runs past the last 64-bit address"]
}

const crowded = `
  0x00 +-----------------+
       | Low             |
  0x28 +-----------------+
       | .a max 6B       |
       +-----------------+
       | gap 2B          |
       +-----------------+
       | .b max 9B       |
       +-----------------+
       | gap max 3B      |
  0x38 +-----------------+
       | High            |
  0x60 +-----------------+
  `

type Few = Int where 0 <= it <= 3

// A small section, with the padding before it and perhaps before its load image.
data Packed { name: Few, padding: Few, extra: Bool, load_padding: Few? }

// Small sections clear borders and leave the gaps room, and load images push them twice as fast.
test "a figure is what trying each byte finds, in a list that's closely packed" (
  list: [Packed; 5],
) {
  map = map_of(crowded)
  var lines = "first 0x18 1 0x19\n", end = 0x1A
  for packed in list {
    (start, size) = (end + 2 * packed.padding, if packed.extra { 2 } else { 1 })
    load = if packed.load_padding is some(padding) { start + size + padding } else { start }
    line = "{[".a", ".b", "c", "d"][packed.name]} {start} {size} {load}\n"
    if passes(crowded, lines + line) { lines += line }
    end = load + size
  }

  given = comparison_of(map, lines)
  for figure in find_figures(Survey(map), given) {
    index = given.build.sections.find(figure.section) else panic("a figure is of a section")
    speeds = find_speeds(given.build.sections, index, map)
    for growth in 0..=figure.growth {
      expect try_growth(map, given.build, speeds, growth) is :passed(_)
    }

    expect try_growth(map, given.build, speeds, figure.growth + 1) == :blocked(figure.problem)
  }
}

fn shortfalls_of(list: Str, requests: [Text]) -> List<Shortfall> {
  map = map_of(halves)
  find_room(map, comparison_of(map, list), false, read_requests(requests)).shortfalls
}

test "a section that has grown close to another doesn't begin to push it" {
  expect shortfalls_of("a 0 8\nb 8 8\nc 0x50 8", ["a=60", "b=5"])
    == [Shortfall { name: "b", asked: 5, possible: 4 }]
}

test "a request isn't met if a smaller growth would fail" {
  expect shortfalls_of("a 0 0x10\nb 0x40 4", ["a=0xC0"])
    == [Shortfall { name: "a", asked: 0xC0, possible: 188 }]
}

test "a request for nothing is met, and one for more than all memory is tight" {
  expect shortfalls_of("a 0 0x100\nb 0x100 1", ["a=0", "b=0x1_0000_0000_0000G"])
    == [Shortfall { name: "b", asked: 1 << 78, possible: 255 }]
}
