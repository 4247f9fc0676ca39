// Reads the words that make a size a limit, as in "min 1K" or "8K (max)".
import ./labels { Bound }
import ./tokens { Token }

pub const least_words: List<Text> = ["min", "minimum"]
pub const most_words: List<Text> = ["max", "maximum"]

pub fn bound_named(token: Token) -> Bound? {
  if token.is_word(least_words) { return :at_least }
  if token.is_word(most_words) { :at_most } else { none }
}

pub fn has_limit_words(tokens: [Token]) -> Bool {
  for at, token in tokens {
    is_up_to = token.is_word(["up"]) and tokens.get(at + 1)?.is_word(["to"]) == true
    if is_up_to or token.is_word(["least", "most"]) or bound_named(token) is not none {
      return true
    }
  }

  false
}

// A limit that follows its size, and how many tokens it takes.
pub data Suffix { bound: Bound, length: Size }

// Reads "min" or "(min)" at the start of `tokens`.
fn limit_at(tokens: [Token]) -> Suffix? {
  [first, ..] = tokens else return none
  if not first.is_mark("(") { return Suffix { bound: try bound_named(first), length: 1 } }
  length = if tokens.get(2)?.is_mark(".") == true { 4 } else { 3 }
  if tokens.get(length - 1)?.is_mark(")") != true { return none }
  Suffix { bound: try bound_named(tokens[1]), length }
}

// Whether some tokens lead straight to a size that has no limit of its own.
fn leads_to_plain_size(tokens: [Token]) -> Bool {
  at = tokens.find_where(token => token.kind is :size(_) | :hex(_)) else return false
  not tokens[..at].any(token => token.is_mark(",;()<>≤≥"))
    and not has_limit_words(tokens[..at])
    and limit_at(tokens[at + 1..]) is none
}

// The limit in the tokens after a size, unless it's for the next size, as in "4K max 8K".
pub fn suffix_at(after: [Token]) -> Suffix? {
  suffix = try limit_at(after)
  if suffix.length == 1 and leads_to_plain_size(after[1..]) { none } else { suffix }
}
