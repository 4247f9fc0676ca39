// Tells the arrows and heavy lines that may join two towers from those that are part of a label.
import ./tokens { Side, Token, blanks_between }

// A line may be dashed, or stop short of a tower or a label, by this many blank columns.
pub const widest_break = 2

fn head_of(token: Token) -> Side? {
  if token.kind is :arrow(side) { return side }
  if token.is_mark("<") { :left } else if token.is_mark(">") { :right } else { none }
}

fn stands_for_dashes(token: Token) -> Bool { head_of(token) is not none or token.is_mark("=═━") }

// Whether a token is a head or a shaft. The brackets of <reset> are neither.
fn is_piece(tokens: [Token], at: Int) -> Bool {
  token = tokens[at]
  inside = tokens.get(if token.is_mark("<") { at + 1 } else { at - 1 })
  is_bracket = token.is_mark("<>")
    and inside is some(name)
    and name.is_text()
    and blanks_between(name, token) == 0
  not is_bracket and (stands_for_dashes(token) or token.is_mark("-─┄╌"))
}

// The tokens that go on from a word or a number on one side, up to a wide break or the next of
// those.
fn tokens_beside(tokens: [Token], from: Int, side: Side) -> List<Token> {
  step = if side == :left { -1 } else { 1 }
  var beside = List<Token>(), at = from + step
  while tokens.get(at) is some(token) and blanks_between(token, tokens[at - step]) <= widest_break {
    beside.push(token)
    if token.is_text() { break }
    at += step
  }

  beside
}

// How many of the pieces beside a label are an arrow that leads from it. One with a head that
// points back at the label doesn't.
fn arrow_length(run: [Token], side: Side) -> Size {
  back = run.find_where(token => head_of(token) is some(head) and head != side) else run.size
  run[..back].find_last_where(token => head_of(token) == side).map(head => head + 1) else 0
}

// How many of the pieces beside a label are a sign, as in "end = 0x100" or ">= 4K". At the edge of
// a label, == is a short line.
fn sign_length(run: [Token], is_at_edge: Bool) -> Size {
  var length = min(run.size, 1)
  while length < run.size and blanks_between(run[length - 1], run[length]) == 0 { length += 1 }
  sign = run[..length].sorted_by(token => token.start).map(token => token.text).join("")
  if sign is "=" | "<" | ">" | "<=" | ">=" or (sign == "==" and not is_at_edge) {
    length
  } else {
    0
  }
}

// A dash for each column of a head or a heavy shaft. Any other token stays as it is.
pub fn as_dashes(token: Token) -> List<Token> {
  if not stands_for_dashes(token) { return [token] }
  List.filled_by(token.end - token.start, step => {
    start = token.start + step
    Token { row: token.row, start, end: start + 1, text: "-", kind: :mark }
  })
}

// The tokens of a margin, with dashes for all that may be part of a view's line.
pub fn with_dashed_lines(tokens: [Token]) -> List<Token> {
  var pieces = Set<Int>(), of_labels = Set<Int>()  // Each has the columns where tokens start.
  for at, token in tokens {
    if is_piece(tokens, at) { pieces.add(token.start) }
  }

  for at, token in tokens {
    if not token.is_text() { continue }
    for side in Side.all {
      beside = tokens_beside(tokens, at, side)
      rest = beside[(beside.find_where(other => pieces.has(other.start)) else beside.size)..]
      run = rest[..(rest.find_where(other => not pieces.has(other.start)) else rest.size)]
      length = max(arrow_length(run, side), sign_length(run, is_at_edge: run.size == rest.size))
      for piece in run[..length] { of_labels.add(piece.start) }
    }
  }

  tokens.flat_map(token => {
    if pieces.has(token.start) and not of_labels.has(token.start) {
      as_dashes(token)
    } else {
      [token]
    }
  })
}
