// Reads the words around a size that make it the size of a piece of a box, as in "2 pages of 2K".
import ./amounts { Amount }
import ./grid { unreadable_at }
import ./labels { range_at }
import ./tokens { Token, parse_count }

const plurals: List<Text> = ["pages", "sectors", "blocks", "banks"]
const nouns: List<Text> = plurals + ["page", "sector", "block", "bank"]

pub fn is_times(token: Token) -> Bool { token.is_mark("x×*") or token.is_word(["x"]) }

// Whether the tokens before a size end as in "pages of" or "bank x".
pub fn names_pieces(before: [Token]) -> Bool {
  [noun, link] = before.last_items(2) else return false
  noun.is_word(nouns) and (link.is_word(["of", "x"]) or link.is_mark("x×"))
}

// Whether the tokens after a size begin as in "2K pages", "2K per bank" or "32K x 8".
fn divides_further(after: [Token]) -> Bool {
  next = after.first() else return false
  next.is_word(plurals)
    or next.is_word(["per", "x"])
    or next.is_mark("x×")
    or (next.is_mark("*") and after.get(1) is some(count) and parse_count(count.text) is not none)
}

// Whether the tokens after a size make it that of something in the box.
pub fn is_of_piece(after: [Token]) -> Bool {
  divides_further(after) or after.first()?.is_word(["each", "aligned"]) == true
}

pub fn ends_with_range(tokens: [Token]) -> Bool {
  [3, 4].any(length => range_at(tokens.last_items(length))?.2 == length)
}

// The last token, if it's a count and isn't the end of a range such as 0000-1000.
fn final_count(tokens: [Token]) -> Amount? {
  if ends_with_range(tokens) { return none }
  parse_count(try tokens.last()?.text)
}

// What a size is multiplied by. Its phrase begins at the token `first`.
pub data Counts { factors: List<Amount>, first: Size }

// Reads the counts before a size, as in "4 x 16K" or "2 banks of 4 sectors of 16K". Returns none if
// the size doesn't say how many bytes a box has, as in "pages of 2K", "N x 2K" or "4K words".
pub fn counts_for(before: [Token], after: [Token]) -> Counts? {
  if after.first()?.is_word(["word", "words"]) == true { return none }
  if names_pieces(before) and divides_further(after) { return none }
  var factors = List<Amount>(), rest = before
  while rest.last() is some(link) {
    if names_pieces(rest) {
      factors.push(try final_count(rest[..rest.size - 2]))
      rest = rest[..rest.size - 3]
    } else if is_times(link) and final_count(rest[..rest.size - 1]) is some(count) {
      factors.push(count)
      rest = rest[..rest.size - 2]
    } else if link.text is "x" | "×" {
      return none
    } else {
      break
    }
  }

  Counts { factors, first: rest.size }
}

// Where the counts before a number begin, as in "2 pages of 2K".
pub fn start_of_counts(tokens: [Token], at: Size) -> Size {
  counts_for(tokens[..at], [])?.first else at
}

// Whether tokens end in the middle of a phrase, as in "pages of" or "4 x". "Bank X" is a name.
pub fn is_unfinished(tokens: [Token]) -> Bool {
  counts = counts_for(tokens, []) else return tokens.last()?.text != "X"
  not counts.factors.is_empty()
}

// Where the words that come before a size and are about it begin, even if they don't give that of
// the box.
pub fn start_of_wording(before: [Token]) -> Size {
  var first = before.size
  while first > 0 and (names_pieces(before[..first]) or is_times(before[first - 1])) {
    first -= if names_pieces(before[..first]) { 2 } else { 1 }
    if final_count(before[..first]) is not none { first -= 1 }
  }

  first
}

// How many of the tokens after a size are about it, as in "2K per bank".
pub fn trail_length(after: [Token]) -> Size {
  words = nouns + ["per", "each", "aligned", "word", "words"]
  after.find_where(token => {
    not token.is_word(words) and not is_times(token) and parse_count(token.text) is none
  }) else after.size
}

fn times(one: Amount, other: Amount) -> Amount? { Amount.of(try one.checked_mul(other)) }

pub fn Counts.total(self, piece: Amount, row: Int) -> Amount {
  var total = piece
  for factor in @factors {
    total = times(total, factor) else fail unreadable_at(row, "this size is above 2^64")
  }

  total
}
