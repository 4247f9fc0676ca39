import ./diagram { read_diagram }

fn map_of(text: Str) -> MemoryMap { deduce(read_diagram(text), none) }

// Each region's name, start and size.
fn layout(text: Str) -> List<(Text, i128?, i128?)> {
  map_of(text).stacks.flat_map(stack => {
    stack.regions.map(
      region => (
        region.name,
        region.start.map(known => i128(known.value)),
        region.size.map(known => i128(known.value)),
      )
    )
  })
}

const flash = `
  .      +-------+-----+---------+
         | Flash |     | App     |
         | 64K   |     +---------+
  0x8000 +-------+-.   | ... 4K  |
                    \  +---------+
                     \ | Boot 8K |
                      \+---------+
  `

test "the parts of a view, with its gap, add up to the parent" {
  expect layout(flash) == [
    ("Flash", 0x8000, 0x1_0000),
    ("App", 0xB000, 0xD000),
    ("(gap)", 0xA000, 0x1000),
    ("Boot", 0x8000, 0x2000),
  ]
}

test "parts that are too small or too large for the parent are a contradiction" {
  (size, is_too_large) = each(("51K", false), ("53K", true))
  [found] = map_of(flash.replace("App    ", "App {size}")).contradictions else panic("expected one")
  expect found.excess == 1024 and found.is_too_large == is_too_large and found.is_exact
}

test "parts that leave no room for another are a contradiction" {
  expect map_of(flash.replace("Boot 8K ", "Boot 60K")).contradictions.map(found => found.excess)
    == [1]
}

test "sizes are deduced with no address at all" {
  expect layout(flash.replace("0x8000", "      "))[1] == ("App", none, 0xD000)
}

test "boxes of equal height aren't taken to be of equal size" {
  expect layout("+---+ 0x200\n| A |\n+---+\n| B |\n+---+ 0x0")
    == [("A", none, none), ("B", 0, none)]
}

test "a last byte and the next first byte fix the same border" {
  label = each("0x0FF", "0x100", "0x0FF 0x100")
  expect layout("+---+ 0x1FF\n| A |\n+---+ {label}\n| B |\n+---+ 0x0")
    == [("A", 0x100, 0x100), ("B", 0, 0x100)]
}

test "a first byte that's also called a last byte is a contradiction" {
  text = "+---+ 0x1FF\n| A |\n+---+ 0x100 (last) 0x100 (first)\n| B |\n+---+ 0x0"
  expect map_of(text).contradictions.map(found => found.excess) == [1]
}

test "a map may fill all 64 bits, but no more" {
  expect layout("+---+ 0xFFFF_FFFF_FFFF_FFFF\n| A |\n+---+ 0x0")
    == [("A", 0, 0x1_0000_0000_0000_0000)]
  expect map_of(
    "+----+\n| 1K |\n+----+ 0xFFFF_FFFF_FFFF_FF00\n|    |\n+----+ 0x0"
  ).contradictions.size == 1
}
