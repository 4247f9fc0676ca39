// Splits the text inside and beside boxes into words, numbers and marks.
import unicode
import ./amounts { Amount }
import ./grid { Grid, filler, text_of, unreadable_at }

pub type Side = left | right

pub type Kind =
  | word
  | mark  // One character of punctuation, or of a line.
  | arrow(Side)
  | hex(Amount)   // 0x0800_0000, $C000 or C000h.
  | bare(Amount)  // Four or more hex digits with nothing to say so, which may be a word like ADC1.
  | size(Amount)  // A number with a unit.

// `start` and `end` are columns.
pub data Token { row: Int, start: Int, end: Int, text: Text, kind: Kind }

// Whether it's a word or a number.
pub fn Token.is_text(self) -> Bool { @kind is not :mark | :arrow(_) }

pub fn Token.is_mark(self, choices: Str) -> Bool { @kind is :mark and choices.contains(@text) }

pub fn Token.is_word(self, choices: [Text]) -> Bool {
  @kind is :word and choices.has(@text.lower_ascii())
}

pub fn blanks_between(one: Token, other: Token) -> Int {
  max(one.start - other.end, other.start - one.end)
}

// Whether a token follows the one before it with no space.
pub fn is_stuck(tokens: [Token], at: Int) -> Bool {
  tokens.get(at) is some(token)
    and tokens.get(at - 1) is some(before)
    and before.row == token.row
    and before.end == token.start
}

// Some tokens in a row, spaced as they're written.
pub fn as_written(tokens: [Token]) -> Text {
  var text = ""
  for at, token in tokens {
    if at > 0 { text.add(" ".repeat(token.start - tokens[at - 1].end)) }
    text.add(token.text)
  }

  text
}

// Some tokens with one space between each.
pub fn joined(tokens: [Token]) -> Text { tokens.map(token => token.text).join(" ") }

// Returns none if there's something other than digits, or the number is above 2^64.
pub fn parse_digits(digits: Str, radix: Int) -> Amount? {
  require 2 <= radix <= 16

  if digits.is_empty() { return none }
  var value: Amount = 0
  for digit in digits.bytes {
    value = try Amount.of(value * radix + try digit.to_digit(radix))
  }

  value
}

fn is_hex(text: Str) -> Bool {
  not text.is_empty() and text.bytes.all(c => c.to_digit(16) is not none)
}

fn is_all_digits(text: Str) -> Bool { not text.is_empty() and text.bytes.all(c => c.is_digit()) }

// The bytes in a unit. A small b alone, as in Kb, is taken for a careless B.
fn unit_size(unit: Str) -> i128? {
  if unit == "B" or unit.lower_ascii() is "byte" | "bytes" { return 1 }
  var size: i128 = 1
  for prefix in ["k", "m", "g", "t"] {
    size *= 1024
    if unit.lower_ascii().strip_prefix(prefix) is some("" | "b" | "ib" | "byte" | "bytes") {
      return size
    }
  }

  none
}

// `end` is the column past it, if it's more than one word.
type NotAnAmount { end: Int? = none }

// Reads a number such as 1,024 or 1.5, in a unit. Returns none if it isn't a number.
fn parse_scaled(number: Str, unit: i128) -> Amount? {
  (grouped, after_point) = number.cut('.')
  whole = grouped.replace(",", "").replace("_", "")
  fraction = after_point else "0"
  if not is_all_digits(whole) or not is_all_digits(fraction) { return none }

  // In 1,5 KB the comma is a decimal point, so it mustn't be dropped.
  if grouped.split(',').list()[1..].any(group => group.size != 3) { fail NotAnAmount {} }

  numerator = parse_digits(fraction, 10) else fail NotAnAmount {}
  denominator = parse_digits("1" + "0".repeat(fraction.size), 10) else fail NotAnAmount {}
  if numerator * unit % denominator != 0 { fail NotAnAmount {} }
  units = parse_digits(whole, 10) else fail NotAnAmount {}
  Amount.of(units * unit + numerator * unit / denominator) else fail NotAnAmount {}
}

// Reads a whole number in decimal, such as 4 or 1,024.
pub fn parse_count(word: Str) -> Amount? {
  parse_scaled(word, 1) catch _ { none }
}

fn parse_hex(digits: Str) -> Amount { parse_digits(digits, 16) else fail NotAnAmount {} }

fn classify(word: Str) -> Kind {
  digits = word.replace("_", "").replace("'", "").replace(" ", "")
  if digits.lower_ascii().strip_prefix("0x") is some(rest) {
    return :hex(parse_hex(rest.trim_suffix("l").trim_suffix("l").trim_suffix("u")))
  }

  if digits.strip_prefix("$") is some(rest) and is_hex(rest) { return :hex(parse_hex(rest)) }

  split = word.bytes.find_where(c => not c.is_digit() and c is not '.' | ',' | '_') else word.size
  if unit_size(word[split..]) is some(unit) and parse_scaled(word[..split], unit) is some(size) {
    return :size(size)
  }

  stem = digits.trim_suffix("h").trim_suffix("H")
  if word[0] == '_' or not is_hex(stem) { return :word }

  // Words such as "face", EACH and Ah are hex digits too, but FFH and ABh are no words.
  is_no_word =
    stem.bytes.any(c => c.is_digit()) or stem == "FF" or stem.lower_ascii().contains("fff")
  if not is_no_word and stem != stem.upper_ascii() { return :word }
  if stem != digits and (is_no_word or stem.size >= (if digits.ends_with("h") { 2 } else { 4 })) {
    return :hex(parse_hex(stem))
  }

  if stem.size >= 4 and parse_digits(stem, 16) is some(value) { :bare(value) } else { :word }
}

// A dash after this begins the rest of a range, and isn't a hyphen.
fn may_begin_range(word: Str) -> Bool {
  is_hex(word.replace("_", "")) or (classify(word) catch _ { Kind.word }) is :hex(_)
}

// These peripherals' names happen to be hex digits. One that ends in F is likelier a last byte.
pub fn is_converter_name(word: Str) -> Bool {
  (word.starts_with("ADC") or word.starts_with("DAC")) and not word.ends_with("F")
}

// Whether an address may go on after a space, as 0x0800 0000 does.
pub fn is_first_group(word: Str) -> Bool { word.size == 6 and word.lower_ascii().starts_with("0x") }

fn is_word_char(c: Char) -> Bool { c.is_digit() or unicode.is_letter(c) or c == filler }

const shafts = ['-', '=', '─']

type Scanner { cells: [Char] }

fn Scanner.at(self, column: Int) -> Char { @cells.get(column) else ' ' }

// Whether a name goes on at a column, with a dot, up to two underscores, or both, and then a
// letter.
fn Scanner.has_name_part(self, at: Int) -> Bool {
  first = if @at(at) == '.' { at + 1 } else { at }
  underscores = if @at(first) != '_' { 0 } else if @at(first + 1) != '_' { 1 } else { 2 }
  unicode.is_letter(@at(first + underscores))
}

// Names such as .text, __stack and $C000 begin with punctuation. A line of dots or underscores
// doesn't begin one.
fn Scanner.begins_word(self, at: Int) -> Bool {
  is_word_char(@at(at))
    or (@at(at) == '$' and is_word_char(@at(at + 1)))
    or (@at(at - 1) != @at(at) and @has_name_part(at))
}

fn Scanner.word_end(self, start: Int) -> Int {
  is_name = not @at(start).is_digit() and @at(start) != '$'
  var end = start + 1
  loop {
    (before, c, after) = (@at(end - 1), @at(end), @at(end + 1))
    is_times = c == 'x'
      and not unicode.is_letter(after)
      and @at(start) != '0'
      and @cells[start..end].all(digit => digit.is_digit())
    joins = match c {
      '_' | '.' => is_word_char(after) or (is_name and @has_name_part(end))
      '\'' => is_word_char(after)
      ',' => before.is_digit() and after.is_digit()
      '-' | '/' => unicode.is_letter(after) and not may_begin_range(text_of(@cells[start..end]))
      else => is_word_char(c) and not is_times
    }

    if not joins { return end }
    end += 1
  }
}

// The word that follows after one space, or nothing.
fn Scanner.word_after(self, end: Int) -> Text {
  if @at(end) != ' ' or not is_word_char(@at(end + 1)) { return "" }
  text_of(@cells[end + 1..@word_end(end + 1)])
}

// Reads a word or a number. A number may go on after a space, with its unit or, as in 0x0800 0000,
// with more digits.
fn Scanner.word(self, start: Int) -> (Int, Kind) {
  var end = @word_end(start)
  if is_first_group(text_of(@cells[start..end])) {
    loop {
      group = @word_after(end)
      is_group = group.size == 4 and is_hex(group) and not is_converter_name(group)
      is_mistyped =
        (group.starts_with("00") or group.starts_with("FFF")) and classify(group) == :word
      if is_mistyped { fail NotAnAmount { end: @word_end(end + 1) } }
      if not is_group or unit_size(@word_after(end + 5)) is not none { break }
      end += 5
    }
  }

  text = text_of(@cells[start..end])
  kind = classify(text)
  unit_name = @word_after(end)
  unit = unit_size(unit_name) else return (end, kind)
  size = if kind is :hex(count) {
    some(Amount.of(count * unit) else fail NotAnAmount {})
  } else {
    parse_scaled(text, unit)
  }

  if size is some(bytes) { (end + 1 + unit_name.size, :size(bytes)) } else { (end, kind) }
}

fn Scanner.shaft_end(self, start: Int) -> Int {
  var end = start
  while shafts.has(@at(end)) { end += 1 }
  end
}

fn Scanner.next(self, at: Int) -> (Int, Kind) {
  c = @at(at)
  if c == 'x' and @at(at - 1).is_digit() { return (at + 1, :mark) }
  if @begins_word(at) { return @word(at) }
  if c is '←' | '◄' | '◀' or (c == '<' and @at(at + 1) is '-' | '─') {
    return (@shaft_end(at + 1), :arrow(:left))
  }

  head = @shaft_end(at)
  if @at(head) is '→' | '►' | '▶' or (head > at and @at(head) == '>') {
    return (head + 1, :arrow(:right))
  }

  (at + 1, :mark)
}

// The tokens of a row, from column `start` up to `end`.
pub fn tokens_in(grid: Grid, row: Int, start: Size, end: Int) -> List<Token> {
  scanner = Scanner { cells: grid.cells(row, start, end) }
  var tokens = List<Token>(), at = 0
  while at < scanner.cells.size {
    if scanner.cells[at] == ' ' or scanner.cells[at] == filler {
      at += 1
      continue
    }

    (next, kind) = scanner.next(at) catch e {
      number = text_of(scanner.cells[at..(e.end else scanner.word_end(at))])
      fail unreadable_at(row, "{number} isn't a whole number of bytes from 0 to 2^64")
    }

    text = text_of(scanner.cells[at..next])
    tokens.push(Token { row, start: start + at, end: start + next, text, kind })
    at = next
  }

  tokens
}
