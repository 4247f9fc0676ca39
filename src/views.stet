// Follows the lines that lead from a region to an enlarged view of it.
import graph
import ./arrows { as_dashes, widest_break, with_dashed_lines }
import ./grid { unreadable_at }
import ./labels { Note }
import ./margins { Margin }
import ./tokens { Token }
import ./towers { Drawing, Level }

// A line from a border inside a view to a border of its parent. It leaves the view on `row`.
pub data Join { inner: Size, outer: Size, row: Int }

// The tower `view` enlarges what lies between two borders of the tower `parent`.
pub data View { view: Size, parent: Size, top: Size, bottom: Size, joins: List<Join> = [] }
  where top < bottom

// The sets of towers that are linked to each other. A tower with no links is a family of one.
pub fn families(tower_count: Size, views: [View]) -> List<List<Size>> {
  var sets = graph.UnionFind()
  for view in views { _ = sets.union(view.view, view.parent) }
  var members = Map<Size, List<Size>>()
  for tower in 0..tower_count { members.get_or_insert(sets.find(tower), []).push(tower) }
  members.values()
}

// Heights count half rows down the page, so row r has its middle at 2r and its edges at 2r - 1 and
// 2r + 1. A stroke's heights are given from its middle, at its left end and at its right.
data Stroke { left: Int, right: Int }

table stroke_of(glyph: Char) -> Stroke? {
  '/' or '\u{2571}'        => Stroke { left: 1, right: -1 }
  '\\' or '\u{2572}'       => Stroke { left: -1, right: 1 }
  '-' or '─' or '┄' or '╌' => Stroke { left: 0, right: 0 }
  '_' or '.' or ','        => Stroke { left: 1, right: 1 }
  '\'' or '`' or '‾'       => Stroke { left: -1, right: -1 }
  else                     => none
}

data Cell { row: Int, column: Int }

// The strokes in the margins, and the cells of the text that a line may pass behind.
type Page { drawing: read Drawing, strokes: Map<Cell, Stroke>, text: Set<Cell> }

// Whether a level stroke, or two dots, has the text of a label on both sides, as in "0x20 - end"
// or "0x10..0x1F".
fn is_inside_label(tokens: [Token], at: Size) -> Bool {
  is_dot = tokens[at].is_mark(".")
  first = if is_dot and tokens.get(at - 1)?.is_mark(".") == true { at - 1 } else { Int(at) }
  last = if is_dot and tokens.get(at + 1)?.is_mark(".") == true { at + 1 } else { Int(at) }
  (some(before), some(after)) = (tokens.get(first - 1), tokens.get(last + 1)) else return false
  tokens[at].is_mark("-.,'")
    and [before, after].all(token => token.kind is not :mark or token.is_mark("()"))
    and tokens[first].start - before.end <= 1
    and after.start - tokens[last].end <= 1
}

fn Page.new(drawing: Drawing, margins: [Margin]) -> Page {
  var strokes = Map<Cell, Stroke>(), text = Set<Cell>()
  for margin in margins {
    tokens = with_dashed_lines(margin.tokens)
    for at, token in tokens {
      if token.kind is :mark
          and not is_inside_label(tokens, at)
          and stroke_of(token.text.char_list()[0]) is some(stroke) {
        strokes[Cell { row: margin.row, column: token.start }] = stroke
      } else {
        for column in token.start..token.end { text.add(Cell { row: margin.row, column }) }
      }
    }
  }

  Page { drawing, strokes, text }
}

type Found = stroke(Cell) | wall(tower: Size, level: Level)

// Looks along a row for the next stroke or wall, and returns it with how many columns away it is.
// `heading` is 1 for rightward and -1 for leftward.
fn Page.look(self, from: Cell, heading: Int) -> (Found, Int)? {
  var cell = from, blanks = 0
  while blanks <= widest_break {
    cell.column += heading
    distance = (cell.column - from.column).abs()
    if @drawing.tower_at(cell.row, cell.column) is some(tower) {
      return (:wall(tower, try @drawing.towers[tower].level_at(cell.row)), distance)
    }

    if @strokes.has(cell) { return (:stroke(cell), distance) }
    blanks = if @text.has(cell) { 0 } else { blanks + 1 }
  }

  none
}

// Finds how a line goes on from a column, at a height. The nearest stroke or border wins, and then
// the best match. The side of a box is a last resort.
fn Page.continuation(self, column: Int, height: Int, stroke: Stroke?, heading: Int) -> Found? {
  var choices = List<((Bool, Int, Int, Bool), Found)>()
  for row in (height - 2).floor_div(2)..=(height + 2).floor_div(2) {
    (found, distance) = @look(Cell { row, column }, heading) else continue
    next = if found is :stroke(cell) { @strokes[cell] } else { Stroke { left: 0, right: 0 } }
    mismatch = (2 * row + (if heading > 0 { next.left } else { next.right }) - height).abs()
    is_box = found is :wall(_, :box(_))
    if mismatch <= 1 {
      choices.push(((is_box, distance, mismatch, stroke != next), found))
    }
  }

  choices.min_by(choice => choice.0)?.1
}

// Where a line ends, and the strokes on the way there.
data Line { tower: Size, level: Level, cells: List<Cell> }

fn Page.follow(self, corner: Cell, heading: Int) -> Line? {
  @follow_from(try @continuation(corner.column, 2 * corner.row, none, heading), heading)
}

fn Page.follow_from(self, first: Found, heading: Int) -> Line? {
  var cells = List<Cell>(), next: Found? = first
  while next is some(:stroke(cell)) {
    cells.push(cell)
    stroke = @strokes[cell]
    exit = if heading > 0 { stroke.right } else { stroke.left }

    // A steep line has strokes right above each other.
    stacked = Cell { row: cell.row + exit, column: cell.column }
    next = if stroke.left != stroke.right and @strokes.get(stacked) == stroke {
      :stroke(stacked)
    } else {
      @continuation(cell.column, 2 * cell.row + exit, stroke, heading)
    }
  }

  :wall(tower, level) = try next else return none
  if cells.is_empty() { none } else { Line { tower, level, cells } }
}

// The lines that begin at a tower's borders, each with its border. One that only passes near a
// border leads somewhere else when it's followed back.
fn Page.lines_from(self, index: Size) -> List<(Size, Line)> {
  tower = @drawing.towers[index]
  var lines = List<(Size, Line)>()
  for border, rows in tower.borders {
    for row in rows.top..=rows.bottom {
      for (column, heading) in [(tower.left, -1), (tower.right, 1)] {
        line = @follow(Cell { row, column }, heading) else continue
        back = @follow_from(:stroke(line.cells[line.cells.size - 1]), -heading) else continue
        if back.tower == index and back.level == :border(border) { lines.push((border, line)) }
      }
    }
  }

  lines
}

// Adds the lines between a view's inner borders and its parent's, and marks their strokes as used.
// Several may meet at a border, so they're followed from both towers, whose `lines` these are.
fn View.join(edit self, lines: [List<(Size, Line)>], drawing: Drawing, edit used: Set<Cell>) {
  for (from, to) in [(@view, @parent), (@parent, @view)] {
    for (start, line) in lines[from] {
      :border(end) = line.level else continue
      join = if from == @view {
        Join { inner: start, outer: end, row: line.cells[0].row }
      } else {
        Join { inner: end, outer: start, row: line.cells[line.cells.size - 1].row }
      }

      if line.tower != to or not (0 < join.inner < drawing.towers[@view].box_count()) { continue }
      @joins.push_unique(join)
      used.extend(line.cells)
    }
  }
}

// Two lines enlarge what's between the borders that they end on, or else the one box that they
// both touch.
fn view_between(view: Size, upper: Line, lower: Line) -> View? {
  if upper.tower != lower.tower { return none }
  (top, bottom) = match (upper.level, lower.level) {
    (:border(top), :border(bottom)) => (top, bottom)
    (:box(box), :box(other)) if other == box => (box, box + 1)
    (:box(box), :border(bottom)) if bottom == box + 1 => (box, bottom)
    (:border(top), :box(box)) if top == box => (top, box + 1)
    else => return none
  }

  if top < bottom { View { view, parent: upper.tower, top, bottom } } else { none }
}

// Two towers may each look like a view of the other. A part of a tower can only be a parent. If the
// lines join both towers' ends, the view has more boxes, or else is taller, or else is on the
// right.
fn likelihood(view: View, drawing: Drawing) -> (Bool, Int, Int, Int) {
  tower = drawing.towers[view.view]
  is_of_part = view.bottom - view.top < drawing.towers[view.parent].box_count()
  (is_of_part, tower.box_count(), tower.bottom() - tower.top(), tower.left)
}

// Of two towers that each look like a view of the other, keeps the likelier.
fn likeliest(views: [View], drawing: Drawing) -> List<View> {
  views.filter(view => {
    opposite = views.first_where(other => other.view == view.parent and other.parent == view.view)
      else return true
    likelihood(view, drawing) > likelihood(opposite, drawing)
  })
}

// The views that the lines from the towers' corners make, and the strokes of those lines. Each of
// the `unpaired` lines comes with the tower that it leaves.
data Pairing { views: List<View>, used: Set<Cell>, unpaired: List<(Size, Line)> }

// Any tower may be a view, so this follows the lines from the four outer corners of each.
fn Page.pair_lines(self) -> Pairing {
  var views = List<View>(), used = Set<Cell>(), unpaired = List<(Size, Line)>()
  for index, tower in @drawing.towers {
    for (column, heading) in [(tower.left, -1), (tower.right, 1)] {
      lines =
        [tower.top(), tower.bottom()].filter_map(row => @follow(Cell { row, column }, heading))
      if lines is [upper, lower] and view_between(index, upper, lower) is some(view) {
        views.push(view)
        used.extend(upper.cells + lower.cells)
      } else {
        for line in lines { unpaired.push((index, line)) }
      }
    }
  }

  Pairing { views, used, unpaired }
}

// An unpaired line is half a view, unless it's a whole one's. That may begin at its parent's own
// corner, or pass close to another tower's.
fn Pairing.refuse_half_views(self) {
  for (index, line) in @unpaired {
    is_to_view = @views.any(view => view.parent == index and view.view == line.tower)
    if not is_to_view and not line.cells.all(cell => @used.has(cell)) {
      fail unreadable_at(
        line.cells[0].row,
        "an enlarged view needs a line from each of its ends to a border of the same tower",
      )
    }
  }
}

// `lines` has the strokes of all the views' lines.
pub type Views { pub readonly views: List<View>, pub readonly notes: List<Note>, lines: Set<Cell> }

pub fn find_views(drawing: Drawing, margins: [Margin]) -> Views {
  page = Page(drawing, margins)
  pairing = page.pair_lines()
  pairing.refuse_half_views()
  var views = likeliest(pairing.views, drawing), lines = pairing.used
  from_borders = List.filled_by(drawing.towers.size, index => page.lines_from(index))
  for edit view in views { view.join(from_borders, drawing, edit lines) }
  Views { views, notes: page.stray_slants(lines), lines }
}

// A margin with the views' lines as dashes, so that their heads say nothing about the numbers near
// them.
pub fn Views.redraw(self, margin: Margin) -> Margin {
  tokens = margin.tokens.flat_map(token => {
    ends = [token.start, token.end - 1].map(column => Cell { row: margin.row, column })
    if ends.any(cell => @lines.has(cell)) { as_dashes(token) } else { [token] }
  })

  Margin { ..margin, tokens }
}

// A note for each run of slanted strokes that's among the towers but isn't part of a view's lines.
fn Page.stray_slants(self, used: Set<Cell>) -> List<Note> {
  left = @drawing.towers.map(tower => tower.right).min() else return []
  right = @drawing.towers.map(tower => tower.left).max() else return []
  var notes = List<Note>()
  for cell, stroke in @strokes {
    if stroke.left == stroke.right or used.has(cell) or not (left < cell.column < right) {
      continue
    }

    above = Cell { row: cell.row - 1, column: cell.column + stroke.left }
    if @strokes.get(above) != stroke or used.has(above) {
      notes.push(Note {
        row: cell.row,
        message: "this slanted line doesn't join a view to a region",
      })
    }
  }

  notes
}
