// Finds the numbers that are just one term of a sum, as in "0x1000 + BSS_SIZE" or "N * 4K".
import ./bounds { suffix_at }
import ./labels { marker_at, range_at }
import ./pieces { is_times, names_pieces }
import ./tokens { Token, blanks_between, is_stuck }

// Where a number stands decides whether a plus sign can make it an offset.
pub type Place = in_box | beside_box | on_border

// What's written around a number. A hex number that's a size has to have that kind here.
// Below, `step` is 1 to look to the right, and -1 to look to the left.
pub data Phrase { tokens: [Token], place: Place }

// Whether a word is or has a name such as BOOT_SIZE.
fn is_size_name(token: Token) -> Bool {
  word = token.text.lower_ascii().replace("/", "-")
  word.split('-').any(name => name.ends_with("_size") or name.ends_with("_len"))
}

// The first token from `from` on that isn't one of some marks.
fn Phrase.skip(self, from: Int, step: Int, marks: Str) -> Int {
  var at = from
  while @tokens.get(at)?.is_mark(marks) == true { at += step }
  at
}

// The word or number on one side of a sign, past any brackets.
fn Phrase.term_beside(self, sign: Int, step: Int) -> Int? {
  at = @skip(sign + step, step, if step > 0 { "([<$&~≈" } else { ")]>" })
  token = try @tokens.get(at)
  if token.kind is not :mark | :arrow(_) or token.is_mark("?") { at } else { none }
}

// A term with its other factors, as in "N * PAGE_SIZE". Of "2 pages of 2K", they're the 2 and the
// 2K.
fn Phrase.factors(self, term: Int, step: Int) -> List<Token> {
  var factors = List<Token>(), next: Int? = term
  while next is some(at) {
    factors.push(@tokens[at])
    next = if @tokens.get(at + step) is some(link) and (is_times(link) or link.is_mark("/")) {
      @term_beside(at + step, step)
    } else if step > 0 and names_pieces(@tokens[at + 1..].first_items(2)) {
      @term_beside(at + 2, step)
    } else {
      none
    }
  }

  factors
}

// As in "App +0x400", though not in "BASE+0x400".
fn Phrase.begins_offset(self, plus: Int) -> Bool {
  if is_stuck(@tokens, plus) or not is_stuck(@tokens, plus + 1) { return false }
  match @tokens[plus + 1].kind {
    :hex(_) => true
    :bare(_) => @place != :in_box or range_at(@tokens[plus + 1..]) is not none
    :size(_) => @place == :on_border
    :word | :mark | :arrow(_) => false
  }
}

// Whether a sign is part of what comes before it, as the star of a footnote is, or the plus of
// CM0+.
fn Phrase.is_trailing(self, sign: Int, other: Token) -> Bool {
  if not is_stuck(@tokens, sign) or is_stuck(@tokens, sign + 1) { return false }
  if range_at(@tokens[sign + 1..]) is not none { return true }
  if @tokens[sign].is_mark("+") {
    name = @tokens[sign - 1]
    return name.kind is :word
      and name.text[0].is_letter()
      and name.text[name.text.size - 1].is_digit()
  }

  other.kind is :word
    and other.text.size > 1
    and not other.text[0].is_digit()
    and not is_size_name(other)
}

// Whether there's a sign next to a number, with another term beyond it.
fn Phrase.is_joined(self, next: Int, step: Int, is_size: Bool) -> Bool {
  sign = @skip(next, step, if step > 0 { ")]" } else { "([" })
  term = @term_beside(sign, step) else return false
  match @tokens[sign].text {
    "+" => not @begins_offset(sign) and not @is_trailing(sign, @tokens[term])
    "*" => not @is_trailing(sign, @tokens[term])
    "×" | "−" => true
    // Between two numbers, a long dash is likelier to be a range.
    "—" => @factors(term, step).any(factor => is_size_name(factor))
    "-" | "–" => @factors(term, step).any(factor => {
      is_size_name(factor) or (is_size and factor.kind is :size(_))
    })
    else => false
  }
}

// The first token from `from` on that isn't a word of the same label.
fn Phrase.skip_words(self, from: Int, step: Int) -> Int {
  var at = from
  while @tokens.get(at) is some(word)
      and word.kind is :word
      and (@place == :in_box or blanks_between(word, @tokens[at - step]) <= 1) {
    at += step
  }

  at
}

// Whether a plus joins a number to another of its kind, though each has a name, as in
// "App 60K + Boot 4K".
fn Phrase.is_named_term(self, next: Int, step: Int, is_size: Bool) -> Bool {
  plus = @skip_words(@skip(next, step, if step > 0 { ")]" } else { "([" }), step)
  if @tokens.get(plus)?.is_mark("+") != true or @begins_offset(plus) { return false }
  other = @term_beside(@skip_words(plus + step, step) - step, step) else return false
  if is_size { @tokens[other].kind is :size(_) } else { @tokens[other].kind is :hex(_) }
}

// Whether the number from `first` up to `end`, with any counts, is joined to another term.
pub fn Phrase.is_term(self, first: Size, end: Size) -> Bool {
  is_size = @tokens[end - 1].kind is :size(_)
  after = @tokens[end..]
  remark = marker_at(after)?.length else suffix_at(after)?.length else 0
  [(first - 1, -1), (end + remark, 1)].any(((next, step)) => {
    @is_joined(next, step, is_size) or @is_named_term(next, step, is_size)
  })
}
