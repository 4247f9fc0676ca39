// Reads the list of a build's sections: a plain list, or what `objdump -h` or `size -A` prints.
import ./amounts { Amount }
import ./grid { Unreadable, unreadable_at }
import ./tokens { parse_digits }

// `end` is one past the last byte. A section that's stored in one place and runs in another, as
// .data does, takes room in both, so it's listed a second time as its load image. Only that
// has `runs_at`, which is where its section starts.
pub data Section { name: Text, start: Amount, end: Amount, runs_at: Amount? = none }
  where start < end

pub fn Section.title(self) -> Text {
  if @runs_at is none { @name } else { "{@name} (load image)" }
}

// A line of the list, in any of its formats.
data Entry { row: Int, name: Text, start: Amount, size: Amount, load_start: Amount? = none }

// Digits with a leading zero are refused, since they're more likely hex than decimal.
pub fn to_number(word: Str) -> Amount? {
  digits = word.replace("_", "").lower_ascii()
  if digits.strip_prefix("0x") is some(hex) {
    parse_digits(hex, 16)
  } else if digits.size > 1 and digits.starts_with("0") {
    none
  } else {
    parse_digits(digits, 10)
  }
}

fn parse_number(word: Str, row: Int) -> Amount {
  to_number(word)
    else fail unreadable_at(row, "{word} isn't a 64-bit number in decimal, or in hex with 0x")
}

fn plain_words(line: Str) -> List<Str> { line.cut('#').0.words().list() }

fn read_plain(lines: [Str]) -> List<Entry> {
  var entries = List<Entry>()
  for row, line in lines {
    words = plain_words(line)
    if words.is_empty() { continue }
    if words.size != 3 and words.size != 4 {
      fail unreadable_at(row, "expected a name, a start, a size and perhaps a load address")
    }

    entries.push(Entry {
      row,
      name: words[0],
      start: parse_number(words[1], row),
      size: parse_number(words[2], row),
      load_start: if words.size == 4 { parse_number(words[3], row) } else { none },
    })
  }

  entries
}

fn is_numeric(word: Str) -> Bool { word[0].is_digit() or to_number(word) is not none }

// A row of objdump's table has Idx, Name, Size, VMA, LMA, File off and Algn.
const objdump_columns = 7

fn is_objdump_row(words: [Str]) -> Bool { words.size >= objdump_columns and is_numeric(words[0]) }

// As in "fw.elf: file format elf32-littlearm", "In archive lib.a:", or the "fw.elf :" of size -A.
fn is_file_title(words: [Str]) -> Bool {
  words.join(" ").contains(": file format ") or words.last()?.ends_with(":") == true
}

// The headers that objdump -x adds: "start address 0x1", "private flags = 0x200", "LOAD off 0x100
// ...", and any that has a label of one or two words, as in "architecture: armv7e-m, flags 0x112".
fn is_objdump_header(words: [Str]) -> Bool {
  words is ["start", "address", _] | ["private", "flags", ..] | [_, "off", ..]
    or words.first_items(2).any(word => word.ends_with(":"))
}

// The tools' own lines that may have numbers.
fn is_from_tool(words: [Str]) -> Bool {
  is_objdump_row(words) or is_file_title(words) or is_objdump_header(words)
}

// Whether a line among a tool's output is meant as a plain row, even a mistyped one.
fn is_plain_row(line: Str) -> Bool {
  words = plain_words(line)
  [name, start, ..] = words else return false
  if words.size is 3 | 4 and words[1..].all(word => is_numeric(word)) { return true }
  if is_from_tool(words) { return false }

  // objdump indents other lines that have numbers, but none with two right after a name.
  if line[0].is_space() {
    return not is_numeric(name) and words.size > 2 and is_numeric(start) and is_numeric(words[2])
  }

  is_numeric(start) or words.any(word => word.starts_with("0x"))
}

fn mixed_at(row: Int) -> Unreadable {
  unreadable_at(row, "a plain row can't be mixed with a tool's output")
}

// `size -A` doesn't say which sections take no memory, so they have to be known by name.
fn takes_no_memory(name: Str, start: Amount) -> Bool {
  is_for_tools = [
    ".debug", ".zdebug", ".stab", ".comment", ".gnu.build", ".gnu_debug", ".gdb_index",
  ].any(prefix => name.starts_with(prefix)) or name.ends_with(".attributes")
  name == ".tbss" or (start == 0 and is_for_tools)
}

fn is_size_heading(line: Str) -> Bool { line.words().list() is ["section", "size", "addr"] }

fn is_total(line: Str) -> Bool { line.words().list() is ["Total", _] }

// How many of the lines after a heading are its rows. They end at the total, or at a blank line if
// that's missing.
fn row_count(lines: [Str]) -> Size {
  own = lines[..(lines.find_where(line => is_size_heading(line)) else lines.size)]
  own.find_where(line => is_total(line)) else own.find_where(line => line.is_blank()) else own.size
}

fn read_size_table(lines: [Str]) -> List<Entry> {
  var entries = List<Entry>(), table_end = 0
  for row, line in lines {
    if is_size_heading(line) {
      table_end = row + 1 + row_count(lines[row + 1..])
      continue
    }

    is_title = line.trim_end().ends_with(":") and not is_plain_row(line)
    if line.is_blank() or is_title or is_total(line) { continue }
    if row >= table_end and is_plain_row(line) { fail mixed_at(row) }
    match line.words().list() {
      [name, size, address] if row < table_end => {
        start = parse_number(address, row)
        if takes_no_memory(name, start) { continue }
        entries.push(Entry { row, name, start, size: parse_number(size, row) })
      }
      else => fail unreadable_at(row, "expected a name, a size and an address")
    }
  }

  entries
}

fn is_objdump_heading(line: Str) -> Bool {
  line.words().list() is ["Idx", "Name", "Size", "VMA", "LMA", ..]
}

fn read_objdump(lines: [Str]) -> List<Entry> {
  if lines.find_where(line => is_plain_row(line)) is some(row) { fail mixed_at(row) }
  var entries = List<Entry>()
  for row, line in lines {
    words = line.words().list()
    if words.first()?.to_int() is none { continue }
    [_, name, size, start, load_start, _, _, ..] =
      words else fail unreadable_at(row, "this row of objdump's table is incomplete")

    // The flags are on the next line, unless objdump was given -w.
    rest = words[objdump_columns..]
    flag_text = if rest.is_empty() { Text(lines.get(row + 1) else "") } else { rest.join(" ") }
    flags = flag_text.split(',').map(flag => Text(flag.trim()))
    if flags.any(flag => flag.is_empty() or not flag[0].is_letter()) {
      fail unreadable_at(row, "the flags of {name} are missing")
    }

    is_loaded = flags.has("LOAD")

    // Thread-local zeros are only a pattern for each thread, and take no room where they're listed.
    if not flags.has("ALLOC") or (flags.has("THREAD_LOCAL") and not is_loaded) { continue }
    entries.push(Entry {
      row,
      name,
      start: parse_number("0x{start}", row),
      size: parse_number("0x{size}", row),
      load_start: if is_loaded { parse_number("0x{load_start}", row) } else { none },
    })
  }

  entries
}

pub fn out_of_addresses(name: Str) -> Text { "{name} runs past the last 64-bit address" }

fn Entry.section_at(self, start: Amount, runs_at: Amount?) -> Section {
  require @size > 0

  end = Amount.of(start + @size) else fail unreadable_at(@row, out_of_addresses(@name))
  Section { name: @name, start, end, runs_at }
}

// The sections are in the list's order, with each load image right after its section.
// `lacks_load_addresses` says that the list's format has no way to give them.
pub data Build { sections: List<Section>, lacks_load_addresses: Bool }

pub fn read_build(text: Str) -> Build {
  claim if succeeds { not result.sections.is_empty() }

  lines = text.trim_prefix("\u{FEFF}").lines()
  is_size_table = lines.any(line => is_size_heading(line))
  entries = if is_size_table {
    read_size_table(lines)
  } else if lines.any(line => is_objdump_heading(line)) {
    read_objdump(lines)
  } else {
    read_plain(lines)
  }

  // A failed step earlier in a pipeline mustn't look like a build that fits.
  if entries.is_empty() {
    fail Unreadable { line: none, message: "it lists no sections" }
  }

  var sections = List<Section>()
  for entry in entries {
    if entry.size == 0 { continue }
    sections.push(entry.section_at(entry.start, none))
    if entry.load_start is some(start) and start != entry.start {
      sections.push(entry.section_at(start, entry.start))
    }
  }

  if sections.is_empty() {
    fail Unreadable { line: none, message: "its sections are all empty" }
  }

  Build { sections, lacks_load_addresses: is_size_table }
}
