// Reads what's written inside a box: its name, its size and any addresses.
import ./amounts { Amount }
import ./bounds { bound_named, least_words, most_words, suffix_at }
import ./grid { Grid }
import ./labels {
  Address, Bound, Byte, Extent, Label, Meaning, Note, address_words, inexact_note, marker_at,
  range_at, range_of,
}
import ./phrases { Phrase, Role }
import ./pieces { Counts, counts_for, is_of_piece, is_unfinished, phrase_around }
import ./tokens { Token, as_written, tokens_in }
import ./towers { Tower }

pub data Contents { name: Text, is_gap: Bool, labels: List<Label>, notes: List<Note> }

const first_words: List<Text> = ["base", "start", "from", "first", "origin"]
const last_words: List<Text> = ["last", "end", "ends", "to"]
const size_words: List<Text> = ["size", "length", "len"]

const gap_words: List<Text> = ["gap", "hole", "reserved", "rsvd", "unused", "unmapped"]

// "Reserved 2" is a gap, but "Reserved for the radio" is a region that a build may use.
fn is_gap_name(name: Str) -> Bool {
  words = name.lower_ascii().replace("/", " ").words().map(word => Text(word))
  words == ["not", "used"]
    or (words is [first, ..]
      and gap_words.has(first)
      and words[1..].all(
        word => gap_words.has(word) or word is "space" | "area" or word.to_int() is not none
      ))
}

// A number or a range in a box. `first` and `end` count the tokens of all the box's rows.
data Number { row: Int, text: Text, meanings: List<Meaning>, first: Size, end: Size }

fn Number.is_size(self) -> Bool { @meanings is [:size(_)] }

// Reads one row of a box. `words` collects the box's name, which includes any size that isn't the
// box's own. `unread` has the columns of those words that are just about such a size.
type Reader {
  box: Size,
  row: Int,
  above: [Token],  // The tokens of the rows before.
  words: List<Token> = [],
  unread: Set<Int> = Set(),
  numbers: List<Number> = [],
  notes: List<Note> = [],
  has_size: Bool = false,  // Even one that isn't used.
  is_hatched: Bool = false,
}

fn joined(tokens: [Token]) -> Text { tokens.map(token => token.text).join(" ") }

fn Reader.add_number(edit self, text: Str, meanings: [Meaning], first: Size, end: Size) {
  @numbers.push(Number {
    row: @row,
    text,
    meanings,
    first: @above.size + first,
    end: @above.size + end,
  })
}

// Takes a word that introduces a number, such as "size", off the end of the name.
fn Reader.take_word(edit self, choices: [Text]) -> Bool {
  is_there = @words.last() is some(word) and choices.has(word.text.lower_ascii())
  if is_there { _ = @words.pop() }
  is_there
}

fn Reader.take_phrase(edit self, first: Str, second: Str) -> Bool {
  is_there = joined(@words.last_items(2)).lower_ascii() == "{first} {second}"
  if is_there { @words.truncate(@words.size - 2) }
  is_there
}

fn Reader.take_bound(edit self, before: [Token]) -> Bound? {
  signs =
    before.last_items(2).filter(token => token.kind is :mark).map(token => token.text).join("")
  if signs.ends_with(">=")
      or signs.ends_with("≥")
      or @take_word(least_words)
      or @take_phrase("at", "least") {
    return :at_least
  }

  if signs.ends_with("<=")
      or signs.ends_with("≤")
      or @take_word(most_words)
      or @take_phrase("at", "most")
      or @take_phrase("up", "to") {
    return :at_most
  }

  none
}

// Takes the words that make a number an address. "At" and "address" mean a first byte only if no
// word before them says otherwise.
fn Reader.take_byte(edit self, before: [Token]) -> Byte? {
  is_address = @take_word(address_words)
  is_place = before.last()?.is_mark("@") == true or @take_word(["at"])
  if @take_phrase("up", "to") or @take_phrase("last", "byte") or @take_word(last_words) {
    return :last
  }

  // In "Cold start @ 0x100", "start" is part of the name.
  is_first = @take_phrase("first", "byte")
    or @take_word(["starts"])
    or (not is_place and @take_word(first_words))
  if is_first or is_address or is_place { :first } else { none }
}

// Whether the tokens before a size end as in "~" or ">", though not as in "<App>".
fn is_rough(lead: [Token]) -> Bool {
  sign = lead.last() else return false
  closes_name = lead.last_items(2) is [word, _]
    and word.kind is :word
    and word.end == sign.start
    and lead.any(token => token.is_mark("<"))
  sign.is_mark("~≈<") or (sign.is_mark(">") and not closes_name)
}

// The counts before a size, unless it's rough or isn't that of the whole box.
fn Reader.whole_counts(self, before: [Token], after: [Token]) -> Counts? {
  counts = try counts_for(before, after)
  if counts.factors.is_empty() and is_of_piece(after) { return none }
  lead = before[..counts.first]
  if is_rough(lead) or is_unfinished(@above + lead) { none } else { counts }
}

// Takes the words that lead up to a size off the name. Its phrase begins at the token `first`.
fn Reader.take_lead(edit self, tokens: [Token], first: Size) -> Bound? {
  @words.retain(word => word.start < tokens[first].start)
  _ = @take_word(size_words)
  bound = @take_bound(tokens[..first])
  _ = @take_word(size_words)
  bound
}

// A size that isn't the box's own stays in the name, with any words around it.
fn Reader.leave_size(edit self, tokens: [Token], at: Size) {
  (first, end) = phrase_around(tokens, at)
  words = @words + [tokens[at]]
  _ = @take_lead(tokens, first)
  end_of_limit = end + (suffix_at(tokens[end..])?.length else 0)
  for word in words[@words.size..] + tokens[at + 1..end_of_limit] { @unread.add(word.start) }
  @words = words
}

// Quotes something like 4-8K in a note, and keeps it out of the name. The words around it are
// treated as they are around any size. Returns how many of the tokens after it were read too.
fn Reader.drop_size(edit self, tokens: [Token], first: Size, end: Size) -> Size {
  @notes.push(inexact_note(@row, as_written(tokens[first..end])))
  @words.retain(word => word.start < tokens[first].start)
  if @whole_counts(tokens[..first], tokens[end..]) is none {
    @leave_size(tokens[..first + 1] + tokens[end..], first)
    _ = @words.pop()
    return 0
  }

  _ = @take_lead(tokens, first)
  suffix_at(tokens[end..])?.length else 0
}

// Reads a size, and returns how many of the tokens after it were read too.
fn Reader.read_size(edit self, bytes: Amount, role: Role, tokens: [Token], at: Size) -> Size {
  @has_size = true
  if role is :fragment(first, end) { return end - at - 1 + @drop_size(tokens, first, end) }

  counts = @whole_counts(tokens[..at], tokens[at + 1..]) else {
    @leave_size(tokens, at)
    return 0
  }

  suffix = suffix_at(tokens[at + 1..])
  bound = @take_lead(tokens, counts.first) else suffix?.bound else :exactly
  extent = Extent { box: @box, bytes: counts.total(bytes, @row), bound }
  @add_number(as_written(tokens[counts.first..at + 1]), [:size(extent)], counts.first, at + 1)
  if suffix is some(found) and found.bound == bound { found.length } else { 0 }
}

// Reads a range, or else one hex number, and returns how many of the tokens after it were read too.
fn Reader.read_hex(edit self, value: Amount, role: Role, tokens: [Token], at: Size) -> Size {
  (before, token, after) = (tokens[..at], tokens[at], tokens[at + 1..])
  range = range_at(tokens[at..])
  extra = (range?.2 else 1) - 1
  text = if range is none { token.text } else { "{token.text} - {tokens[at + extra].text}" }
  if role == :in_name {
    @words.push(Token { ..token, text })
    return extra
  }

  is_offset = role == :offset
  lead = if is_offset { before[..at - 1] } else { before }
  if range is some((one, other, _)) {
    _ = @take_byte(lead)
    ends = range_of(@box, one, other, is_offset).map(end => Meaning.address(end))
    @add_number(text, ends, at, at + extra + 1)
    return extra
  }

  marker = marker_at(after)
  byte = marker?.byte else @take_byte(lead)
  if byte is none and not is_offset { return @read_size(value, role, tokens, at) }
  @add_number(text, [:address(Address { value, level: :box(@box), byte, is_offset })], at, at + 1)
  marker?.length else 0
}

fn Reader.read_row(edit self, tokens: [Token]) {
  phrase = Phrase { tokens, place: :in_box }
  var at = 0
  while at < tokens.size {
    token = tokens[at]
    if is_hatching(token) and not is_lone_mark(tokens, at) { @is_hatched = true }
    match token.kind {
      :hex(value) => at += @read_hex(value, phrase.role_at(at), tokens, at)
      :bare(value) if range_at(tokens[at..]) is not none =>
        at += @read_hex(value, phrase.role_at(at), tokens, at)
      :size(bytes) => at += @read_size(bytes, phrase.role_at(at), tokens, at)
      :word | :bare(_) => if not is_decoration(token, tokens) { @words.push(token) }
      :mark | :arrow(_) => {}
    }

    at += 1
  }
}

// Hatching, or the head of an arrow that shows which way a stack grows.
fn is_decoration(token: Token, row: [Token]) -> Bool {
  is_hatching(token) or (token.is_word(["v"]) and row.all(other => other.is_word(["v"])))
}

fn is_hatching(token: Token) -> Bool {
  token.is_mark("./\\#:~⋮…·░▒▓")
    or (token.text.size >= 3 and token.text.bytes.all(c => c is 'x' | 'X'))
}

// Whether a mark stands alone in a phrase, as in "size: 4K" or "~4K".
fn is_lone_mark(tokens: [Token], at: Size) -> Bool {
  (mark, previous, next) = (tokens[at], tokens.get(at - 1), tokens.get(at + 1))
  if not mark.is_mark(".:~/") or previous?.text == mark.text or next?.text == mark.text {
    return false
  }

  previous?.end == mark.start or (next is some(word) and word.kind is not :mark)
}

// A hex number alone in a box is a size, though one this long is often meant as an address.
fn looks_like_address(text: Str, row: [Token]) -> Bool {
  text.starts_with("0x")
    and text.bytes[2..].count(c => c.to_digit(16) is not none) >= 8
    and not row.any(token => token.is_word(size_words) or token.kind is :size(_))
}

pub fn read_box(grid: Grid, tower: Tower, tower_index: Size, box: Size) -> Contents {
  var words = List<Token>(), purpose = List<Token>(), notes = List<Note>()
  var numbers = List<Number>(), rows = List<List<Token>>()
  var is_marked = tower.is_broken(grid, box), has_stray_limit = false, above = List<Token>()
  (first_row, last_row) = tower.rows_of(box)
  for row in first_row..=last_row {
    tokens = tokens_in(grid, row, tower.left + 1, tower.right)
    var reader = Reader { box, row, above }
    reader.read_row(tokens)
    if reader.is_hatched { is_marked = true }
    if not reader.has_size and tokens.any(token => bound_named(token) is not none) {
      has_stray_limit = true
    }

    words.extend(reader.words)
    purpose.extend(reader.words.filter(word => not reader.unread.has(word.start)))
    notes.extend(reader.notes)
    numbers.extend(reader.numbers)
    above.extend(tokens)
    rows.push(tokens)
  }

  addresses = Set.of(numbers
    .filter(number => not number.is_size())
    .flat_map(number => [Int(number.first), number.end - 1]))
  phrase = Phrase { tokens: above, place: :in_box, addresses }
  var labels = List<Label>()
  for number in numbers {
    Number { row, text, meanings, first, end } = number

    // A "min" or "max" on a line with no size may be meant for any of them.
    if (has_stray_limit and number.is_size()) or phrase.is_term(first, end) {
      notes.push(inexact_note(row, text))
      continue
    }

    for meaning in meanings {
      labels.push(Label { tower: tower_index, row, text, meaning })
    }

    if number.is_size() and looks_like_address(text, rows[row - first_row]) {
      message = "{text} is read as a size. If it's an address, put @ before it"
      notes.push(Note { row, message })
    }
  }

  is_gap = is_gap_name(joined(purpose)) or (purpose.is_empty() and is_marked)
  Contents { name: joined(words), is_gap, labels, notes }
}
