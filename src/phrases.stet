// Decides whether a number is part of something larger. The first of these rules that applies wins.
//
// 1. In a box, a hex number that's added to something, as in "BASE + 0x400", is part of the name.
// 2. A size with more stuck to it, as in "4-8K", is a fragment, and all of that is quoted in a
//    note.
// 3. One term of a sum, as in "0x1000 + BSS_SIZE" or "N * 4K", is quoted in a note by itself.
// 4. Any other address with a plus before it is an offset.
//
// `role_at` has the rules that look at one row. `is_term` has the third, and is asked afterward,
// since a sum may go on in a box's next row. Wherever a box and a margin differ, it's by `place`.
import ./bounds { suffix_at }
import ./labels { marker_at, range_at }
import ./pieces { ends_with_range, is_times, names_pieces, start_of_counts }
import ./tokens { Token, blanks_between, is_stuck }

pub type Place = in_box | beside_box | on_border

// What's written around a number: a margin, or one or more rows of a box. In a box, a hex number is
// a size unless its index is among the `addresses`.
pub data Phrase { tokens: [Token], place: Place, addresses: Set<Int> = Set() }

pub type Role =
  | in_name
  | fragment(first: Size, end: Size)  // The tokens of the whole.
  | offset
  | plain

// What the signs that touch it make of the number at a token.
pub fn Phrase.role_at(self, at: Size) -> Role {
  // On a border, even 640K is an address.
  if @tokens[at].kind is not :size(_) or @place == :on_border {
    match @plus_before(at) {
      :sum => return :in_name
      :sign | :sign_or_sum => return :offset
      :absent => {}
    }
  }

  if @may_be_size(at) and @whole_around(at) is some((first, end)) {
    :fragment(first, end)
  } else {
    :plain
  }
}

// Whether the number from `first` up to `end`, with any counts, is joined to another term.
pub fn Phrase.is_term(self, first: Size, end: Size) -> Bool {
  is_size = @is_size(end - 1)
  after = @tokens[end..]
  remark = marker_at(after)?.length else suffix_at(after)?.length else 0
  is_in_sum = [(first - 1, -1), (end + remark, 1)].any(((next, step)) => {
    @is_joined(next, step, is_size) or @is_named_term(next, step, is_size)
  })

  is_in_sum or (@place != :in_box and @is_near_sign(first, end))
}

// Offsets.

// What a plus does to the token after it.
type Plus =
  | absent
  | sign         // It begins an offset, and joins no terms, as in "App +0x400".
  | sign_or_sum  // It begins an offset, unless there turns out to be a term before it.
  | sum

fn Phrase.plus_before(self, at: Int) -> Plus {
  if @tokens.get(at - 1)?.is_mark("+") != true { return :absent }
  (touches_last, touches_next) = (is_stuck(@tokens, at - 1), is_stuck(@tokens, at))
  if touches_next and not touches_last and @looks_like_address(at) { return :sign }
  match @place {
    :beside_box | :on_border => :sign_or_sum
    // A box's name is full of words and pluses, so there an offset's has to touch just its number.
    :in_box => {
      follows_term = touches_last and @tokens[at - 2].kind is not :mark
      if touches_next and not follows_term { :sign_or_sum } else { :sum }
    }
  }
}

fn Phrase.looks_like_address(self, at: Int) -> Bool {
  match @tokens[at].kind {
    :hex(_) => true
    :bare(_) => @place != :in_box or @begins_range(at)
    :size(_) => @place == :on_border
    :word | :mark | :arrow(_) => false
  }
}

// Fragments.

fn Phrase.may_be_size(self, at: Size) -> Bool {
  match @tokens[at].kind {
    :size(_) => @place != :on_border
    :hex(_) => @place == :in_box and marker_at(@tokens[at + 1..]) is none
    :bare(_) | :word | :mark | :arrow(_) => false
  }
}

fn Phrase.is_joint(self, at: Int) -> Bool {
  is_stuck(@tokens, at) and is_stuck(@tokens, at + 1) and @tokens[at].is_mark("-/+")
}

fn Phrase.is_lone_dot(self, at: Int) -> Bool {
  is_stuck(@tokens, at + 1)
    and @tokens[at].is_mark(".")
    and not (is_stuck(@tokens, at) and @tokens[at - 1].is_mark("."))
}

fn is_unitless_number(token: Token) -> Bool {
  token.kind is :word | :bare(_) and token.text.bytes.all(c => c.is_digit() or c is '.' | ',' | '_')
}

// The end of the size or the unitless number that begins at a token.
fn Phrase.end_of_fragment(self, start: Size) -> Size? {
  first = if @is_lone_dot(start) { start + 1 } else { start }
  if range_at(@tokens[first..]) is not none { return none }
  for at in first..@tokens.size {
    if @may_be_size(at) and start_of_counts(@tokens, at) == first { return at + 1 }
  }

  if is_unitless_number(@tokens[first]) { first + 1 } else { none }
}

// If the size at a token is only part of what's written, as in .5K, 8K+ or 4-8K, returns where the
// whole of that begins and ends.
fn Phrase.whole_around(self, at: Size) -> (Size, Size)? {
  var first = start_of_counts(@tokens, at), end = at + 1
  plain = (first, end)
  loop {
    if @is_lone_dot(first - 1) { first -= 1 }
    if not @is_joint(first - 1) or ends_with_range(@tokens[..first - 1]) { break }
    earlier = @tokens[first - 2]
    if earlier.kind is not :size(_) and not is_unitless_number(earlier) { break }
    first = start_of_counts(@tokens, first - 2)
  }

  while @is_joint(end) and @end_of_fragment(end + 1) is some(next) { end = next }
  while is_stuck(@tokens, end) and @tokens[end].is_mark("+") { end += 1 }
  if (first, end) == plain { none } else { (first, end) }
}

// Sums. Below, `step` is 1 to look to the right, and -1 to look to the left.

fn Phrase.is_size(self, at: Int) -> Bool {
  kind = @tokens[at].kind
  kind is :size(_) or (kind is :hex(_) and @place == :in_box and not @addresses.has(at))
}

fn Phrase.begins_range(self, at: Int) -> Bool {
  (_, _, length) = range_at(@tokens[at..]) else return false
  not @is_size(at) and not @is_size(at + length - 1)
}

// A star that begins a row of a box multiplies nothing.
fn Phrase.is_bullet(self, at: Int) -> Bool {
  @place == :in_box and @tokens[at].is_mark("*") and @tokens.get(at - 1)?.row != @tokens[at].row
}

// Whether a word is or has a name such as BOOT_SIZE.
fn is_size_name(token: Token) -> Bool {
  word = token.text.lower_ascii().replace("/", "-")
  word.split('-').any(name => name.ends_with("_size") or name.ends_with("_len"))
}

// The first token from `from` on that isn't one of some marks.
fn Phrase.skip(self, from: Int, step: Int, marks: Str) -> Int {
  var at = from
  while @tokens.get(at)?.is_mark(marks) == true { at += step }
  at
}

// The word or number on one side of a sign, past any brackets.
fn Phrase.term_beside(self, sign: Int, step: Int) -> Int? {
  at = @skip(sign + step, step, if step > 0 { "([<$&~≈" } else { ")]>" })
  token = try @tokens.get(at)
  if token.is_text() or token.is_mark("?") { at } else { none }
}

// The indexes of a term and its other factors, as in "N * PAGE_SIZE". Of "2 pages of 2K", they're
// those of the 2 and the 2K.
fn Phrase.factors(self, term: Int, step: Int) -> List<Int> {
  var factors = List<Int>(), next: Int? = term
  while next is some(at) {
    factors.push(at)
    is_product = @tokens.get(at + step) is some(link)
      and (is_times(link) or link.is_mark("/"))
      and not @is_bullet(at + step)
    next = if is_product {
      @term_beside(at + step, step)
    } else if step > 0 and names_pieces(@tokens[at + 1..].first_items(2)) {
      @term_beside(at + 2, step)
    } else {
      none
    }
  }

  factors
}

// Whether a sign is part of what comes before it, as the star of a footnote is, or the plus of
// CM0+.
fn Phrase.is_trailing(self, sign: Int, other: Token) -> Bool {
  if not is_stuck(@tokens, sign) or is_stuck(@tokens, sign + 1) { return false }
  if @begins_range(sign + 1) { return true }
  if @tokens[sign].is_mark("+") {
    name = @tokens[sign - 1]
    return name.kind is :word
      and name.text[0].is_letter()
      and name.text[name.text.size - 1].is_digit()
  }

  other.kind is :word
    and other.text.size > 1
    and not other.text[0].is_digit()
    and not is_size_name(other)
}

// Whether there's a sign next to a number, with another term beyond it.
fn Phrase.is_joined(self, next: Int, step: Int, is_size: Bool) -> Bool {
  sign = @skip(next, step, if step > 0 { ")]" } else { "([" })
  term = @term_beside(sign, step) else return false
  match @tokens[sign].text {
    "+" => @plus_before(sign + 1) != :sign and not @is_trailing(sign, @tokens[term])
    "*" => not @is_bullet(sign) and not @is_trailing(sign, @tokens[term])
    "×" | "−" => true
    // Between two numbers, a long dash is likelier to be a range.
    "—" => @factors(term, step).any(factor => is_size_name(@tokens[factor]))
    "-" | "–" => @factors(term, step).any(factor => {
      is_size_name(@tokens[factor]) or (is_size and @is_size(factor))
    })
    else => false
  }
}

// The first token from `from` on that isn't a word of the same label.
fn Phrase.skip_words(self, from: Int, step: Int) -> Int {
  var at = from
  while @tokens.get(at) is some(word)
      and word.kind is :word
      and (@place == :in_box or blanks_between(word, @tokens[at - step]) <= 1) {
    at += step
  }

  at
}

// Whether a plus joins a number to another of its kind, though each has a name, as in
// "App 60K + Boot 4K".
fn Phrase.is_named_term(self, next: Int, step: Int, is_size: Bool) -> Bool {
  plus = @skip_words(@skip(next, step, if step > 0 { ")]" } else { "([" }), step)
  if @plus_before(plus + 1) is :absent | :sign { return false }
  other = @term_beside(@skip_words(plus + step, step) - step, step) else return false
  if @is_size(other) { is_size } else { not is_size and @tokens[other].kind is :hex(_) }
}

// In a margin, even a plus that may begin an offset, or a dash that may be no minus, leaves a
// number in doubt, as in "BASE +0x100" or "0x200 - 1".
fn Phrase.is_near_sign(self, first: Size, end: Size) -> Bool {
  (@is_close_sign(first - 1) and @tokens[first - 2].is_text())
    or (@is_close_sign(end) and @tokens[end + 1].text[0].is_digit())
}

// Whether a token is a plus or a dash, with another at most one blank away on each side.
fn Phrase.is_close_sign(self, at: Int) -> Bool {
  0 < at < @tokens.size - 1
    and @tokens[at].is_mark("+-")
    and [at - 1, at + 1].all(other => blanks_between(@tokens[at], @tokens[other]) <= 1)
}
