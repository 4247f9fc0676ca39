// Reads what's written beside the towers, and attaches each number to a border or a box.
import ./amounts { Amount }
import ./bounds { has_limit_words }
import ./columns { Column }
import ./grid { Grid }
import ./labels {
  Address, Extent, Label, Meaning, Note, inexact_note, marker_at, range_at, range_of,
}
import ./phrases { Phrase }
import ./pieces { counts_for, is_of_piece, names_pieces, start_of_counts }
import ./tokens {
  Kind, Side, Token, as_written, blanks_between, is_converter_name, is_first_group, tokens_in,
}
import ./towers { Drawing, Level }

// The part of a row that's between two towers, or between one and the edge of the page.
pub data Margin { row: Int, left: Size?, right: Size?, tokens: List<Token> }

// What's written in it, as it's read for a box or a border.
fn Margin.phrase_at(self, level: Level) -> Phrase {
  Phrase { tokens: @tokens, place: if level is :border(_) { :on_border } else { :beside_box } }
}

// The margins of every row that has a tower on it or next to it.
pub fn find_margins(grid: Grid, drawing: Drawing) -> List<Margin> {
  var margins = List<Margin>()
  for row, cells in grid.rows {
    if [row - 1, row, row + 1].all(near => drawing.towers_on(near).is_empty()) { continue }
    var left: Size? = none, start = 0
    for right in drawing.towers_on(row) {
      tower = drawing.towers[right]
      margins.push(Margin { row, left, right, tokens: tokens_in(grid, row, start, tower.left) })
      left = right
      start = tower.right + 1
    }

    margins.push(Margin { row, left, right: none, tokens: tokens_in(grid, row, start, cells.size) })
  }

  margins
}

type Value = address(Amount) | range(Amount, Amount) | size(Amount)

// A number in a margin, with the tokens on each side of it.
type Number { value: Value, text: Text, start: Int, end: Int, before: [Token], after: [Token] }

// Hex digits with no prefix are addresses only in a drawing that never uses a prefix, and where
// some of them can't be decimal.
fn uses_bare_hex(margins: [Margin]) -> Bool {
  not margins.any(margin => margin.tokens.any(token => token.kind is :hex(_)))
    and margins.any(margin => margin.tokens.any(token => {
      token.kind is :bare(_) and (token.text[0] == '0' or token.text.bytes.any(c => c.is_letter()))
    }))
}

fn numbers_in(tokens: [Token], is_bare_hex: Bool) -> List<Number> {
  var numbers = List<Number>(), at = 0
  while at < tokens.size {
    token = tokens[at]
    var length = 1
    value: Value? = match token.kind {
      :bare(_) if not is_bare_hex => none
      :hex(one) | :bare(one) => if range_at(tokens[at..]) is some((_, other, count)) {
        length = count
        :range(one, other)
      } else {
        :address(one)
      }
      :size(bytes) => :size(bytes)
      :word if token.text == "0" and tokens.count(other => other.kind is :word) == 1 => :address(0)
      :word | :mark | :arrow(_) => none
    }

    last = tokens[at + length - 1]
    if value is some(found) {
      numbers.push(Number {
        value: found,
        text: if length == 1 { token.text } else { "{token.text} - {last.text}" },
        start: token.start,
        end: last.end,
        before: tokens[..at],
        after: tokens[at + length..],
      })
    }

    at += length
  }

  numbers
}

fn is_number(token: Token) -> Bool { token.kind is :hex(_) | :bare(_) | :size(_) }
fn is_prose(token: Token) -> Bool { token.kind is :word and not token.is_word(["first", "last"]) }

// The tokens from a number to the wall on one side of it.
fn Number.toward(self, side: Side) -> List<Token> {
  match side {
    :left => @before.reversed()
    :right => copy @after
  }
}

fn Number.has_arrow(self, side: Side) -> Bool {
  @toward(side).first_where(token => is_number(token) or token.kind is :arrow(_))?.kind
    == Kind.arrow(side)
}

fn Number.touches_prose(self) -> Bool {
  (@before.last() is some(word) and is_prose(word) and @start - word.end <= 1)
    or (@after.first() is some(word) and is_prose(word) and word.start - @end <= 1)
}

fn columns_between(drawing: Drawing, tower: Size, start: Int, end: Int) -> Int {
  max(0, max(drawing.towers[tower].left - end, start - drawing.towers[tower].right - 1))
}

// A tower that a number may belong to, and the side of the number that it's on.
data Owner { tower: Size, side: Side, level: Level, distance: Int }

// A number belongs to the tower that its arrow points at, or else to the nearer one. Halfway
// between, a border wins over a box, and two borders share it.
fn owners_of(number: Number, margin: Margin, drawing: Drawing) -> List<Owner> {
  var owners = List<Owner>()
  for (neighbor, side) in [(margin.left, Side.left), (margin.right, Side.right)] {
    tower = neighbor else continue
    level = drawing.towers[tower].level_at(margin.row) else panic("a margin is beside its towers")
    distance = columns_between(drawing, tower, number.start, number.end)
    owners.push(Owner { tower, side, level, distance })
  }

  if owners.any(owner => number.has_arrow(owner.side)) {
    return owners.filter(owner => number.has_arrow(owner.side))
  }

  nearest = owners.map(owner => owner.distance).min() else return []

  // A number just past the end of one tower doesn't belong to another that's farther away.
  for row in [margin.row - 1, margin.row + 1] {
    if drawing.towers_on(row)
        .any(tower => columns_between(drawing, tower, number.start, number.end) < nearest) {
      return []
    }
  }

  owners.retain(owner => owner.distance == nearest)
  if owners.size > 1 { owners.retain(owner => owner.level is :border(_)) }
  owners
}

// Whether a size is all of a box's, and not a limit, a piece's or a number of words.
fn Number.is_whole(self) -> Bool {
  counts_for(@before, @after) is some(counts)
    and counts.factors.is_empty()
    and not is_of_piece(@after)
    and not has_limit_words(@before)
    and not has_limit_words(@after)
}

// A size beside a box together with its count, as in "2 pages of 2K".
fn Number.counted(self, margin: Margin, drawing: Drawing) -> Number? {
  :size(bytes) = @value else return none
  if not names_pieces(@before) { return none }
  counts = try counts_for(@before, @after)
  phrase = Number { ..self, start: @before[counts.first].start, before: @before[..counts.first] }
  if owners_of(phrase, margin, drawing).any(owner => owner.level is :border(_)) { return none }
  Number { ..phrase, value: :size(counts.total(bytes, margin.row)) }
}

// Makes one number of each size and its count. Where addresses have no prefix, a count such as 1024
// looks like one, and it stays an address if it stands apart from the words after it.
fn join_counts(numbers: [Number], margin: Margin, drawing: Drawing) -> List<Number> {
  var joined = List<Number>()
  for number in numbers {
    if number.counted(margin, drawing) is some(whole)
        and joined.all(earlier => earlier.start < whole.start or earlier.touches_prose()) {
      joined.retain(earlier => earlier.start < whole.start)
      joined.push(whole)
    } else {
      joined.push(number)
    }
  }

  joined
}

// The columns that a number is beside: as far on each side as its wall is, or two blanks away, with
// no word or other number between.
fn Number.nearby_columns(self, owner: Owner) -> (Int, Int) {
  reach = max(owner.distance, 2) + 1
  before = @before.last_where(token => token.is_text())
  after = @after.first_where(token => token.is_text())
  (max(@start - reach, before?.end else 0), min(@end + reach, after?.start else @end + reach))
}

// If a size beside a box may not be its exact size, returns the tokens to quote.
fn Number.inexact_part(self, margin: Margin, grid: Grid, drawing: Drawing) -> (Size, Size)? {
  if @value is not :size(_) { return none }
  owner = try owners_of(self, margin, drawing).first_where(owner => owner.level is :box(_))
  at = margin.tokens.size - @after.size - 1
  if margin.phrase_at(owner.level).role_at(at) is :fragment(first, end) { return (first, end) }
  (from, to) = @nearby_columns(owner)
  for column in from..to {
    if (Column { grid, drawing, column }).spans_boxes(margin.row, owner.tower) {
      return (start_of_counts(margin.tokens, at), at + 1)
    }
  }

  none
}

// What a number says about its owner. It says nothing if it seems to be part of a comment.
fn meanings_of(number: Number, owner: Owner, drawing: Drawing, margin: Margin) -> List<Meaning> {
  between = number.toward(owner.side)
  phrase = margin.phrase_at(owner.level)
  (first, end) = (number.before.size, margin.tokens.size - number.after.size)
  if phrase.is_term(first, end) or between.any(token => token.is_mark(`{}`)) { return [] }

  // As in ~4K, >= 4K or 4x16K, the number isn't the whole story.
  if number.value is :size(_) and number.before.last()?.is_mark("~≈<>=≥≤x×*") == true { return [] }
  is_alone = not number.touches_prose() and not between.any(token => is_prose(token))
  address = Address {
    value: 0,
    level: owner.level,
    byte: marker_at(number.after)?.byte,
    is_offset: phrase.role_at(first) == :offset,
  }

  match (owner.level, number.value) {
    // Words around a border's address name it. Words between two addresses comment on the second.
    (:border(_), :address(value)) => {
      inner = between.find_where(token => token.kind is :hex(_))
      is_comment = inner is some(at) and between[..at].any(token => is_prose(token))
      if is_comment { [] } else { [:address(Address { ..address, value })] }
    }
    // As in a PC's map, where 640K is an address.
    (:border(_), :size(value))
      if is_alone
        and not number.before.any(token => is_number(token))
        and not number.after.any(token => is_number(token)) => [
          :address(Address { ..address, value }),
        ]
    (:box(box), :address(value))
      if is_alone and is_end_or_middle(drawing, owner.tower, box, margin.row) => [
        :address(Address { ..address, value }),
      ]
    (:box(box), :range(one, other)) if is_alone =>
      range_of(box, one, other, address.is_offset).map(byte => Meaning.address(byte))
    (:box(box), :size(bytes)) if is_alone and number.is_whole() => [
      :size(Extent { box, bytes, bound: :exactly }),
    ]
    else => []
  }
}

// An address beside any other row points at something inside the box.
fn is_end_or_middle(drawing: Drawing, tower: Size, box: Size, row: Int) -> Bool {
  (first, last) = drawing.towers[tower].rows_of(box)
  row == first or row == last or row * 2 == first + last
}

// Only the writer knows whether 0x4000 ADC0 is one address.
fn converter_notes(margin: Margin) -> List<Note> {
  var notes = List<Note>()
  for at in 1..margin.tokens.size {
    (group, name) = (margin.tokens[at - 1], margin.tokens[at])
    is_next = is_first_group(group.text) and name.start == group.end + 1
    if is_next and name.text.size == 4 and name.kind is :bare(_) and is_converter_name(name.text) {
      message = "{name.text} is read as a name. If it's the rest of the address, join them with _"
      notes.push(Note { row: margin.row, message })
    }
  }

  notes
}

// Where addresses have a prefix, digits without one aren't read, unless they're a size's count.
fn bare_digit_notes(margin: Margin, numbers: [Number], quoted: Set<Int>) -> List<Note> {
  var notes = List<Note>()
  for token in margin.tokens {
    if token.kind is not :bare(_) or not token.text[0].is_digit() { continue }
    is_count =
      numbers.any(number => number.value is :size(_) and number.start <= token.start < number.end)
    if not is_count and not quoted.has(token.start) {
      message = "{token.text} isn't used. If it's an address, put 0x before it"
      notes.push(Note { row: margin.row, message })
    }
  }

  notes
}

pub data Attached { labels: List<Label> = [], notes: List<Note> = [] }

// Quotes the sizes that may not be exact, and returns the columns of the tokens that it covered.
fn Attached.quote_inexact(
  edit self,
  numbers: [Number],
  margin: Margin,
  grid: Grid,
  drawing: Drawing,
) -> Set<Int> {
  var quoted = Set<Int>()
  for (first, end) in Set.of(numbers.filter_map(one => one.inexact_part(margin, grid, drawing))) {
    @notes.push(inexact_note(margin.row, as_written(margin.tokens[first..end])))
    for token in margin.tokens[first..end] { quoted.add(token.start) }
  }

  quoted
}

// Gives a number to each tower that it belongs to, or else notes that it isn't used.
fn Attached.attach(edit self, number: Number, margin: Margin, drawing: Drawing) {
  count_before = @labels.size
  for owner in owners_of(number, margin, drawing) {
    for meaning in meanings_of(number, owner, drawing, margin) {
      @labels.push(Label { tower: owner.tower, row: margin.row, text: number.text, meaning })
    }
  }

  if @labels.size == count_before {
    message = "{number.text} isn't used, since it doesn't clearly belong to a border or a box"
    @notes.push(Note { row: margin.row, message })
  }
}

pub fn attach_numbers(margins: [Margin], grid: Grid, drawing: Drawing) -> Attached {
  var attached = Attached {}
  is_bare_hex = uses_bare_hex(margins)
  for margin in margins {
    numbers = join_counts(numbers_in(margin.tokens, is_bare_hex), margin, drawing)
    quoted = attached.quote_inexact(numbers, margin, grid, drawing)
    for number in numbers {
      if not quoted.has(number.start) { attached.attach(number, margin, drawing) }
    }

    attached.notes.append(converter_notes(margin))
    if not is_bare_hex {
      attached.notes.append(bare_digit_notes(margin, numbers, quoted))
    }
  }

  attached
}

// Words such as "high addresses" near one end of a tower.
pub data Hint { tower: Size, is_high_at_top: Bool }

const growth_words: List<Text> = ["grow", "grows", "growing", "toward", "towards"]

// Whether a token follows a word such as "grows" in its label. Two blanks end a label, but not
// right after such a word.
fn follows_growth(tokens: [Token], at: Size) -> Bool {
  for earlier in reverse 0..at {
    blanks = blanks_between(tokens[earlier], tokens[earlier + 1])
    if tokens[earlier].is_word(growth_words) and blanks <= 2 { return true }
    if blanks > 1 { break }
  }

  false
}

pub fn find_hints(margins: [Margin], drawing: Drawing) -> List<Hint> {
  var hints = List<Hint>()
  for margin in margins {
    for at in 1..margin.tokens.size {
      (adjective, noun) = (margin.tokens[at - 1], margin.tokens[at])
      is_high = adjective.is_word(["high", "higher", "highest"])
      if not is_high and not adjective.is_word(["low", "lower", "lowest"]) { continue }
      if not noun.is_word(["address", "addresses", "addr", "memory"]) { continue }
      if follows_growth(margin.tokens, at - 1) { continue }
      near =
        [margin.row, margin.row - 1, margin.row + 1].flat_map(row => copy drawing.towers_on(row))
      index = near.min_by(tower => columns_between(drawing, tower, adjective.start, noun.end))
        else continue
      tower = drawing.towers[index]
      is_at_top = margin.row <= tower.top() + 1
      is_at_bottom = margin.row >= tower.bottom() - 1
      if is_at_top != is_at_bottom {
        hints.push(Hint { tower: index, is_high_at_top: is_high == is_at_top })
      }
    }
  }

  hints
}
