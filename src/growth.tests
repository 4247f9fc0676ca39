import ./helpers { map_of }
import ./sections { read_build }

// The second tower has just one known border.
const towers = `
  0x1000 +------+
         | Low  |
  0x1400 +------+          +---+
         | High |          | A |
  0x1800 +------+          +---+ 0x1600
                           | B |
                           +---+
  `

fn expect_growth(before: Str, growing: Size, growth: i128, after: Str) {
  build = read_build(before)
  speeds = find_speeds(build.sections, growing, map_of(towers, :downward))
  expect grow(build, speeds, growth) == read_build(after)
}

test "what starts less than 64 bytes after a section is pushed, and pushes in turn" {
  expect_growth(
    "d 0x11C0 1\na 0x1000 0x100\nc 0x1170 0x10\nb 0x113F 1",
    1,
    5,
    "d 0x11C0 1\na 0x1000 0x105\nc 0x1175 0x10\nb 0x1144 1",
  )
}

test "nothing is pushed across a known border, or from one" {
  (end, start) = each((0x1400, 0x1400), (0x13FF, 0x1400), (0x1400, 0x1401), (0x15F0, 0x1610))
  expect_growth("a {end - 8} 8\nb {start} 1", 0, 1, "a {end - 8} 9\nb {start} 1")
}

test "a border that's clear of the padding stops nothing" {
  expect_growth("a 0x1400 1\nb 0x1401 1", 0, 1, "a 0x1400 2\nb 0x1402 1")
}

test "a load image grows with its section, and each pushes what follows it" {
  expect_growth(
    "a 0x1400 8 0x1000\nb 0x1408 8 0x1100\nc 0x1008 8",
    0,
    2,
    "a 0x1400 10 0x1000\nb 0x140A 8 0x1100\nc 0x100A 8",
  )
}

test "what follows both a section and its load image is pushed twice as far" {
  expect_growth("a 0x1000 8 0x1008\nb 0x1010 8", 0, 2, "a 0x1000 10 0x100A\nb 0x1014 8")
}

test "what's below a section stays, and an empty section carries no push" {
  expect_growth(
    "a 0x1000 8\nb 0x1008 8\nempty 0x1030 0\nc 0x1050 8",
    1,
    1,
    "a 0x1000 8\nb 0x1008 9\nc 0x1050 8",
  )
}

test "a section can't grow past the last address" {
  build = read_build("top 0xFFFF_FFFF_FFFF_FFF0 8")
  expect grow(build, [Speed { end: 1 }], 8) == read_build("top 0xFFFF_FFFF_FFFF_FFF0 16")
  expect grow(build, [Speed { end: 1 }], 9) fails OutOfAddresses { name: "top" }
}
