import ./amounts { Amount }
import ./grid { Unreadable }
import ./helpers { draw_box }
import ./labels { Bound, Extent, Meaning, range_of }
import ./towers { find_towers }

fn contents(text: Str) -> Contents {
  grid = Grid(draw_box(text))
  read_box(grid, find_towers(grid).towers[0], 0, 0)
}

fn meanings(text: Str) -> List<Meaning> { contents(text).labels.map(label => label.meaning) }

fn size(bytes: Amount, bound: Bound) -> Meaning { :size(Extent { box: 0, bytes, bound }) }

test "a size is told apart from the name" {
  text = each("Bank 1 (64K)", "Bank 1\nsize: 0x10000", "Bank 1, 4 x 16 KB", "Bank 1 4x16K\n v")
  expect contents(text).name == "Bank 1"
  expect meanings(text) == [size(65_536, :exactly)]
}

test "a limit isn't an exact size" {
  expect meanings(each("Heap >= 1K", "Heap min 1K", "Heap 1K min", "Heap, at least 1K"))
    == [size(1024, :at_least)]
  expect meanings(each("Heap <= 1K", "Heap (max: 1K)", "Heap up to 1K")) == [size(1024, :at_most)]
  expect meanings(each("Heap ~1K", "Flash, 2K pages", "SRAM 32K x 8")) == []
}

test "a box may have both limits" {
  text = "Heap min 1K max 8K"
  expect contents(text).name == "Heap"
  expect meanings(text) == [size(1024, :at_least), size(8192, :at_most)]
}

test "a limit may be in brackets, spelled out, or beside a hex number" {
  text = each("Heap 1K (min)", "Heap 1K minimum", "Heap min size 1K", "Heap 0x400 min")
  expect contents(text).name == "Heap"
  expect meanings(text) == [size(1024, :at_least)]
}

test "a count of pieces is multiplied by their size" {
  text = each(
    "Bank 1 (32 pages of 2K)",
    "Bank 1 4 Sectors×16K",
    "Bank 1, 1 block of 0x10000",
    "Bank 1 size: 2 banks of 4x8K",
    "Bank 1 1,024 pages of 64 bytes",
  )
  expect contents(text).name == "Bank 1"
  expect meanings(text) == [size(65_536, :exactly)]
}

test "a piece's size is no size unless the pieces are counted" {
  text = each(
    "Bank 1, pages of 2K",
    "two pages of 2K",
    "1.5 pages of 2K",
    "0x10 pages of 2K",
    "4 flash pages of 2K",
    "2 banks of 2K pages",
    "2 pages of 2K per bank",
    "4x16K words",
    "0x1000 Words",
  )
  expect meanings(text) == []
}

expect meanings("2 pages of 2K each") == [size(4096, :exactly)]
expect meanings("2 pages of 2K max") == [size(4096, :at_most)]
expect meanings("64K, pages of 2K") == [size(65_536, :exactly)]
expect meanings("4K, word aligned") == [size(4096, :exactly)]
expect meanings("0000-1000 pages of 2K").all(meaning => meaning is :address(_))
expect contents("reserved, 2 pages of 2K").is_gap
expect contents("99999999 banks of 9 TB") fails Unreadable { .. }

test "addresses inside a box" {
  text = each(
    "App 0x100-0x1FF",
    "App 0x1FF..0x100",
    "App 0x100 (first)\n0x1FF (last)",
    "App @ 0x100\nend: 0x1FF",
    "App from 0x100 to 0x1FF",
  )
  expect contents(text).name == "App"
  expect meanings(text) == range_of(0, 0x100, 0x1FF).map(address => Meaning.address(address))
}

test "an end address is a last byte" {
  text = "App start address 0x100\nend address 0x1FF"
  expect meanings(text) == range_of(0, 0x100, 0x1FF).map(address => Meaning.address(address))
  expect contents(text).name == "App"
}

test "gaps are marked by a word or by hatching" {
  expect contents(each("...", "(Reserved)", "reserved 2\n4K", "////", "XXXX", "not used")).is_gap
  expect not contents(each(" ", "4K", "Free", "Reserved for the radio", "App ...")).is_gap
}

expect contents("App 0x08000000").notes.size == 1
expect contents("App size 0x00008000").notes.is_empty()
expect contents("99999999 x 9 TB") fails Unreadable { .. }

expect contents(each("reserved space", "Unused area", "reserved / unused", "XXX")).is_gap
expect contents("Boot v 2").name == "Boot v 2"

test "a section's name is kept whole, alone or in a list" {
  start = each("", ".", "_", "__", "._", ".__")
  name = "{start}ram{each("", "2")}{each(".", "_", "__", "._", ".__", "-")}code"
  expect contents("{name} 4K").name == name
  expect contents(".text{each(" + ", ", ", "+")}{name}").name == ".text {name}"
}

test "a gap is still one if its size is rough, and a number's own marks aren't hatching" {
  expect contents(each("Reserved ~4K", "<unused> 4K", "~~~ 4K ~~~")).is_gap
  expect not contents(each("size: 4K", "0x100..0x1FF")).is_gap
}

test "a piece's size is no size if its count is on another line, or can't be read" {
  expect meanings(each("EEPROM, 2 pages\nof 2K", "4 x\n16K", "N x 4K", "16K*2")) == []
}

expect meanings(
  each("Bank 1\n4 x 16K", "Bank X\n64K", "Region X 64K", "Boot* 64K*", "64K\npages of 2K")
) == [size(65_536, :exactly)]

expect meanings(each("Heap < 8K, > 1K", "Heap <8K >1K", "<Heap> > 1K")) == []
expect meanings(each("<App> 64K", "<Bank 1> 64K")) == [size(65_536, :exactly)]
