// Reads one row of a box, and tells its numbers from the words of its name.
import ./amounts { Amount }
import ./bounds { bound_named, least_words, most_words, suffix_at }
import ./labels {
  Address, Bound, Byte, Extent, Meaning, Note, address_words, inexact_note, marker_at, range_at,
  range_of,
}
import ./phrases { Phrase, Role }
import ./pieces { Counts, counts_for, is_of_piece, is_unfinished, start_of_wording, trail_length }
import ./tokens { Token, as_written, joined }

const first_words: List<Text> = ["base", "start", "from", "first", "origin"]
const last_words: List<Text> = ["last", "end", "ends", "to"]
const size_words: List<Text> = ["size", "length", "len"]

// A number or a range in a box. `first` and `end` count the tokens of all the box's rows.
pub data BoxNumber {
  row: Int,
  text: Text,
  meanings: List<Meaning>,
  first: Size,
  end: Size,
  looks_like_address: Bool,
}

pub fn BoxNumber.is_size(self) -> Bool { @meanings is [:size(_)] }

// The indexes of its tokens that are addresses.
pub fn BoxNumber.address_tokens(self) -> List<Int> {
  if @is_size() { [] } else { [Int(@first), @end - 1] }
}

pub data BoxRow {
  words: List<Token>,    // Its part of the name, which includes any size that isn't the box's own.
  purpose: List<Token>,  // Those words, less the ones that are just about such a size.
  numbers: List<BoxNumber>,
  notes: List<Note>,
  has_stray_limit: Bool,  // It has a "min" or a "max", but no size.
  is_hatched: Bool,
}

type Reader {
  box: Size,
  above: [Token],  // The tokens of the rows before.
  tokens: [Token],
  words: List<Token> = [],
  unread: Set<Int> = Set(),  // The columns of the words that are no part of the purpose.
  numbers: List<BoxNumber> = [],
  notes: List<Note> = [],
  has_size: Bool = false,  // Even one that isn't used.
  is_hatched: Bool = false,
}

// A hex number alone in a box is a size, though one this long is often meant as an address.
fn looks_like_address(text: Str, row: [Token]) -> Bool {
  text.starts_with("0x")
    and text.bytes[2..].count(c => c.to_digit(16) is not none) >= 8
    and not row.any(token => token.is_word(size_words) or token.kind is :size(_))
}

fn Reader.add_number(edit self, text: Str, meanings: [Meaning], first: Size, end: Size) {
  @numbers.push(BoxNumber {
    row: @tokens[first].row,
    text,
    meanings,
    first: @above.size + first,
    end: @above.size + end,
    looks_like_address: meanings is [:size(_)] and looks_like_address(text, @tokens),
  })
}

// Takes a word that introduces a number, such as "size", off the end of the name.
fn Reader.take_word(edit self, choices: [Text]) -> Bool {
  is_there = @words.last() is some(word) and choices.has(word.text.lower_ascii())
  if is_there { _ = @words.pop() }
  is_there
}

fn Reader.take_phrase(edit self, first: Str, second: Str) -> Bool {
  is_there = joined(@words.last_items(2)).lower_ascii() == "{first} {second}"
  if is_there { @words.truncate(@words.size - 2) }
  is_there
}

fn Reader.take_bound(edit self, before: [Token]) -> Bound? {
  signs =
    before.last_items(2).filter(token => token.kind is :mark).map(token => token.text).join("")
  if signs.ends_with(">=")
      or signs.ends_with("≥")
      or @take_word(least_words)
      or @take_phrase("at", "least") {
    return :at_least
  }

  if signs.ends_with("<=")
      or signs.ends_with("≤")
      or @take_word(most_words)
      or @take_phrase("at", "most")
      or @take_phrase("up", "to") {
    return :at_most
  }

  none
}

// Takes the words that make a number an address. "At" and "address" mean a first byte only if no
// word before them says otherwise.
fn Reader.take_byte(edit self, before: [Token]) -> Byte? {
  is_address = @take_word(address_words)
  is_at = before.last()?.is_mark("@") == true or @take_word(["at"])
  if @take_phrase("up", "to") or @take_phrase("last", "byte") or @take_word(last_words) {
    return :last
  }

  // In "Cold start @ 0x100", "start" is part of the name.
  is_first = @take_phrase("first", "byte")
    or @take_word(["starts"])
    or (not is_at and @take_word(first_words))
  if is_first or is_address or is_at { :first } else { none }
}

// Whether the tokens before a size end as in "~" or ">", though not as in "<App>".
fn is_rough(lead: [Token]) -> Bool {
  sign = lead.last() else return false
  closes_name = lead.last_items(2) is [word, _]
    and word.kind is :word
    and word.end == sign.start
    and lead.any(token => token.is_mark("<"))
  sign.is_mark("~≈<") or (sign.is_mark(">") and not closes_name)
}

// The counts before the size from `first` up to `end`, unless it's rough or isn't the whole box's.
fn Reader.whole_counts(self, first: Size, end: Size) -> Counts? {
  counts = try counts_for(@tokens[..first], @tokens[end..])
  if counts.factors.is_empty() and is_of_piece(@tokens[end..]) { return none }
  lead = @tokens[..counts.first]
  if is_rough(lead) or is_unfinished(@above + lead) { none } else { counts }
}

// Takes the words from the token `first` on off the name.
fn Reader.cut_name(edit self, first: Size) {
  column = @tokens[first].start
  @words.retain(word => word.start < column)
}

// Takes a size's words off the name, with any that lead up to them. They begin at the token
// `first`.
fn Reader.take_lead(edit self, first: Size) -> Bound? {
  @cut_name(first)
  _ = @take_word(size_words)
  bound = @take_bound(@tokens[..first])
  _ = @take_word(size_words)
  bound
}

// The words about a size that isn't the box's own stay in the name, but don't give it a purpose.
// So "Reserved, pages of 2K" is still a gap.
fn Reader.mark_unread(edit self, first: Size, end: Size) {
  // The words that lead up to it are those that a size of the box's own would take.
  words = copy @words
  _ = @take_lead(start_of_wording(@tokens[..first]))
  trail_end = end + trail_length(@tokens[end..])
  limit_end = trail_end + (suffix_at(@tokens[trail_end..])?.length else 0)
  for word in words[@words.size..] + @tokens[end..limit_end] { @unread.add(word.start) }
  @words = words
}

// Quotes something like 4-8K in a note, and keeps it out of the name. The words around it are
// treated as they are around any size. Returns where the next token to read is.
fn Reader.read_fragment(edit self, first: Size, end: Size) -> Size {
  @notes.push(inexact_note(@tokens[first].row, as_written(@tokens[first..end])))
  @cut_name(first)  // The 4 of 4-8K has been taken for a word.
  if @whole_counts(first, end) is none {
    @mark_unread(first, end)
    return end
  }

  _ = @take_lead(first)
  end + (suffix_at(@tokens[end..])?.length else 0)
}

// Reads a size, and returns where the next token to read is.
fn Reader.read_size(edit self, at: Size, bytes: Amount, role: Role) -> Size {
  @has_size = true
  if role is :fragment(first, end) { return @read_fragment(first, end) }
  next = at + 1
  counts = @whole_counts(at, next) else {
    @words.push(@tokens[at])
    @mark_unread(at, next)
    return next
  }

  suffix = suffix_at(@tokens[next..])
  bound = @take_lead(counts.first) else suffix?.bound else :exactly
  extent = Extent { box: @box, bytes: counts.total(bytes, @tokens[at].row), bound }
  @add_number(as_written(@tokens[counts.first..next]), [:size(extent)], counts.first, next)
  if suffix is some(found) and found.bound == bound { next + found.length } else { next }
}

// Reads a range, or else one hex number, and returns where the next token to read is.
fn Reader.read_hex(edit self, at: Size, value: Amount, role: Role) -> Size {
  (token, range) = (@tokens[at], range_at(@tokens[at..]))
  next = at + (range?.2 else 1)
  text = if range is none { token.text } else { "{token.text} - {@tokens[next - 1].text}" }
  if role == :in_name {
    @words.push(Token { ..token, text })
    return next
  }

  is_offset = role == :offset
  lead = @tokens[..if is_offset { at - 1 } else { at }]
  if range is some((one, other, _)) {
    _ = @take_byte(lead)
    ends = range_of(@box, one, other, is_offset).map(end => Meaning.address(end))
    @add_number(text, ends, at, next)
    return next
  }

  marker = marker_at(@tokens[next..])
  byte = marker?.byte else @take_byte(lead)
  if byte is none and not is_offset { return @read_size(at, value, role) }
  @add_number(text, [:address(Address { value, level: :box(@box), byte, is_offset })], at, next)
  next + (marker?.length else 0)
}

// Reads what begins at a token, and returns where the next token to read is.
fn Reader.read_at(edit self, at: Size) -> Size {
  (token, phrase) = (@tokens[at], Phrase { tokens: @tokens, place: :in_box })
  if is_hatching(token) and not is_lone_mark(@tokens, at) { @is_hatched = true }
  match token.kind {
    :hex(value) => return @read_hex(at, value, phrase.role_at(at))
    :bare(value) if range_at(@tokens[at..]) is not none =>
      return @read_hex(at, value, phrase.role_at(at))
    :size(bytes) => return @read_size(at, bytes, phrase.role_at(at))
    :word | :bare(_) => if not is_decoration(token, @tokens) { @words.push(token) }
    :mark | :arrow(_) => {}
  }

  at + 1
}

// `above` has the tokens of the box's rows before this one.
pub fn read_row(tokens: [Token], above: [Token], box: Size) -> BoxRow {
  var reader = Reader { box, above, tokens }, at = 0
  while at < tokens.size { at = reader.read_at(at) }
  BoxRow {
    purpose: reader.words.filter(word => not reader.unread.has(word.start)),
    words: reader.words,
    numbers: reader.numbers,
    notes: reader.notes,
    has_stray_limit: not reader.has_size and tokens.any(token => bound_named(token) is not none),
    is_hatched: reader.is_hatched,
  }
}

// Hatching, or the head of an arrow that shows which way a stack grows.
fn is_decoration(token: Token, row: [Token]) -> Bool {
  is_hatching(token) or (token.is_word(["v"]) and row.all(other => other.is_word(["v"])))
}

fn is_hatching(token: Token) -> Bool {
  token.is_mark("./\\#:~⋮…·░▒▓")
    or (token.text.size >= 3 and token.text.bytes.all(c => c is 'x' | 'X'))
}

// Whether a mark stands alone in a phrase, as in "size: 4K" or "~4K".
fn is_lone_mark(tokens: [Token], at: Size) -> Bool {
  (mark, previous, next) = (tokens[at], tokens.get(at - 1), tokens.get(at + 1))
  if not mark.is_mark(".:~/") or previous?.text == mark.text or next?.text == mark.text {
    return false
  }

  previous?.end == mark.start or (next is some(word) and word.kind is not :mark)
}
