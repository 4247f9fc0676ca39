// Finds the sizes that may not be a box's exact size, such as 4-8K, or a 64K that spans a tower.
import ./grid { Grid }
import ./labels { Note, marker_at, range_at }
import ./pieces { counts_for, ends_with_range }
import ./tokens { Token, is_stuck }
import ./towers { Drawing, solid_walls }

pub fn inexact_note(row: Int, text: Str) -> Note {
  Note { row, message: "{text} isn't used, since it may not be this box's exact size" }
}

fn is_joint(tokens: [Token], at: Int) -> Bool {
  is_stuck(tokens, at) and is_stuck(tokens, at + 1) and tokens[at].is_mark("-/+")
}

fn is_lone_dot(tokens: [Token], at: Int) -> Bool {
  is_stuck(tokens, at + 1)
    and tokens[at].is_mark(".")
    and not (is_stuck(tokens, at) and tokens[at - 1].is_mark("."))
}

fn is_unitless_number(token: Token) -> Bool {
  token.kind is :word | :bare(_) and token.text.bytes.all(c => c.is_digit() or c is '.' | ',' | '_')
}

// Where the counts before a number begin, as in "2 pages of 2K".
pub fn start_of_counts(tokens: [Token], at: Size) -> Size {
  counts_for(tokens[..at], [])?.first else at
}

// The end of the size or the decimal number that begins at a token. A hex number is a size only in
// a box.
fn end_of_term(tokens: [Token], start: Size, is_in_box: Bool) -> Size? {
  first = if is_lone_dot(tokens, start) { start + 1 } else { start }
  if range_at(tokens[first..]) is not none { return none }
  for at in first..tokens.size {
    is_size = tokens[at].kind is :size(_)
      or (is_in_box and tokens[at].kind is :hex(_) and marker_at(tokens[at + 1..]) is none)
    if is_size and start_of_counts(tokens, at) == first { return at + 1 }
  }

  if is_unitless_number(tokens[first]) { first + 1 } else { none }
}

// If the size at a token is only part of what's written, as in .5K, 8K+ or 4-8K, returns where the
// whole of that begins and ends.
pub fn whole_around(tokens: [Token], at: Size, is_in_box: Bool) -> (Size, Size)? {
  var first = start_of_counts(tokens, at), end = at + 1
  plain = (first, end)
  loop {
    if is_lone_dot(tokens, first - 1) { first -= 1 }
    if not is_joint(tokens, first - 1) or ends_with_range(tokens[..first - 1]) { break }
    if tokens[first - 2].kind is not :size(_) and not is_unitless_number(tokens[first - 2]) {
      break
    }

    first = start_of_counts(tokens, first - 2)
  }

  while is_joint(tokens, end) and end_of_term(tokens, end + 1, is_in_box) is some(next) {
    end = next
  }

  while is_stuck(tokens, end) and tokens[end].is_mark("+") { end += 1 }
  if (first, end) == plain { none } else { (first, end) }
}

// What a column of bars may end in.
const tips = "^v▲▼↑↓+┌┐└┘╭╮╰╯┬┴".char_list()

// A column of the page, apart from where it's in a tower.
pub data Column { grid: read Grid, drawing: read Drawing, column: Int }

fn Column.has(self, row: Int, marks: [Char]) -> Bool {
  marks.has(@grid.at(row, @column)) and @drawing.tower_at(row, @column) is none
}

// Whether bars run from a row that's beside a box to another box of its tower. A label or a tick
// may stand in for the bar of that row.
pub fn Column.spans_boxes(self, row: Int, tower: Size) -> Bool {
  is_on_column = @has(row, solid_walls)
    or @has(row, tips)
    or (@has(row - 1, solid_walls) and @has(row + 1, solid_walls))
  if not is_on_column { return false }
  own = @drawing.towers[tower].level_at(row)
  for step in [-1, 1] {
    var near = row + step
    while @has(near, solid_walls) or (@has(near, tips) and @has(near - step, solid_walls)) {
      level = @drawing.towers[tower].level_at(near)
      if level is some(:box(_)) and level != own { return true }
      if not @has(near, solid_walls) { break }
      near += step
    }
  }

  false
}
