import ./grid { Unreadable }

fn kinds(text: Str) -> List<Kind> { tokens_in(Grid(text), 0, 0, 999).map(token => token.kind) }
fn texts(text: Str) -> List<Text> { tokens_in(Grid(text), 0, 0, 999).map(token => token.text) }

test "addresses in each spelling" {
  text = each(
    "0x0800C000",
    "0x0800_c000",
    "0x0800 C000",
    "0x0800'C000",
    "0X800C000UL",
    "$800C000",
    "800C000h",
  )
  expect kinds(text) == [:hex(0x800_C000)]
}

test "sizes in each spelling" {
  text = each("1.5K", "1.5 KiB", "1.5kB", "1,536 bytes", "1536B", "0x600 B", "1.50 Kbytes")
  expect kinds(text) == [:size(1536)]
}

expect kinds("0x1_0000_0000_0000_0000") == [:hex(0x1_0000_0000_0000_0000)]
expect kinds("FFFF 0800_0000") == [:bare(0xFFFF), :bare(0x800_0000)]
expect kinds("each face 24C02x 512 Kbit").all(kind => kind is :word)
expect kinds("<-- a --> -") == [:arrow(:left), :word, :arrow(:right), :mark]
expect texts("0x1000 4096 bytes") == ["0x1000", "4096 bytes"]
expect texts("0x1000 ADC1") == ["0x1000", "ADC1"]
expect texts("0x0F-0xFF C000-FFFF") == ["0x0F", "-", "0xFF", "C000", "-", "FFFF"]
expect texts("4x16K") == ["4", "x", "16K"]
expect texts("🔒 闪存") == ["🔒", "闪存"]

expect texts(".text,__stack R/W __0x10__")
  == [".text", ",", "__stack", "R/W", "_", "_", "0x10", "_", "_"]

test "a number that's mistyped, too large or not whole is refused" {
  text = each("0x08O0", "0x", "0x1_0000_0000_0000_0001", "1.3K", "1,5 KB", "99999999999 TB")
  expect kinds(text) fails Unreadable { line: some(1), .. }
}

test "any text is split or refused, with no panic" (text: Text) {
  tokens = tokens_in(Grid(text), 0, 0, 999) catch _ { return }
  expect tokens.all(token => token.start < token.end)
}

expect kinds("FFFFh 10h") == [:hex(0xFFFF), :hex(0x10)]
expect kinds(each("0xFFFF_FFFF_FFFF_FFFF KB", "99999999999999999999999 B")) fails Unreadable { .. }

test "an 8051's addresses, and a range that ends in letters" {
  expect kinds("FFh 80h") == [:hex(0xFF), :hex(0x80)]
  expect kinds("8000h-BFFFh") == [:hex(0x8000), :mark, :hex(0xBFFF)]
}

expect kinds("0X0800 0000") == [:hex(0x800_0000)]
expect kinds(each("0x0800 00O0", "0x0800 000", "0x2001 FFF")) fails Unreadable { .. }

// Eight digits are spelled in each way, and two in those that can't be a word.
fn spellings(value: u32) -> List<Text> {
  (lower, byte) = (Int(value).hex(8), Int(value % 256).hex(2).upper_ascii())
  upper = lower.upper_ascii()
  if value < 256 { return ["0x{byte}", "${byte}", "{byte}h", "{upper}H"] }

  // After a space, ADC1 is a peripheral, so it has to be joined on.
  joint = if upper[4..7] is "ADC" | "DAC" and upper[7] != 'F' { "_" } else { " " }
  [
    "0x{lower}",
    "0X{upper}",
    "${upper}",
    "{upper}h",
    "{upper}H",
    "0X{upper[..4]}{joint}{upper[4..]}",
  ]
}

test "an address reads back in every spelling, alone or in a range" (
  one: u32,
  other: u32,
  shift: u8,
) {
  (first, last) = (one >> (8 * (shift % 4)), ~other >> (8 * (shift / 4 % 4)))
  for start in spellings(first) {
    expect kinds(start) == [:hex(i128(first))]
    for end in spellings(last) {
      expect kinds("{start}-{end}") == [:hex(i128(first)), :mark, :hex(i128(last))]
    }
  }
}

expect kinds("ffffffff bfffh FFH") == [:bare(0xFFFF_FFFF), :hex(0xBFFF), :hex(0xFF)]
expect kinds("EACH Ah ADCH beh facade read-only Bach-data") == List.filled(7, Kind.word)
expect texts("0x10__end App...end") == ["0x10", "__end", "App", ".", ".", ".", "end"]
expect kinds("0x7A25 DACF") == [:hex(0x7A25_DACF)]
