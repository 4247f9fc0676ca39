// Addresses and sizes, and how they're printed.

// The number of bytes that 64-bit addresses can name.
pub const address_space: i128 = 0x1_0000_0000_0000_0000

// A size, or the position of a border. The border above the last byte of all is at 2^64.
pub type Amount = i128 where 0 <= it <= address_space

// Prints at least `digits` hex digits, in groups of four.
pub fn address_text(address: Amount, digits: Int = 4) -> Text {
  var groups = List<Text>(), rest: i128 = address
  while rest > 0 or groups.size * 4 < digits {
    groups.push(Int(rest % 0x1_0000).hex(4).upper_ascii())
    rest /= 0x1_0000
  }

  "0x{groups.reversed().join("_")}"
}

// Prints a size in the largest unit that divides it, so that nothing is rounded.
pub fn size_text(size: i128) -> Text {
  units = ["B", "KiB", "MiB", "GiB", "TiB", "PiB", "EiB"]
  var count = size, unit = 0
  while count != 0 and count % 1024 == 0 and unit < units.size - 1 {
    count /= 1024
    unit += 1
  }

  "{count.text().with_commas()} {units[unit]}"
}

expect address_text(0) == "0x0000"
expect address_text(0x800_FFFF) == "0x0800_FFFF"
expect address_text(0x10, digits: 8) == "0x0000_0010"
expect size_text(0) == "0 B"
expect size_text(1025) == "1,025 B"
expect size_text(1536 * 1024) == "1,536 KiB"
expect size_text(address_space) == "16 EiB"
