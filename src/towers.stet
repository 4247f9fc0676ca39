// Finds the towers of boxes in a drawing.
import ./grid { Grid, Unreadable, unreadable_at }

// The rows of a border. There are two where boxes that touch each have their own.
pub data Border { top: Int, bottom: Int }

// `left` and `right` are the columns of the walls. Borders and boxes count from the top of the
// page, so box n is between borders n and n + 1.
pub data Tower { left: Int, right: Int, borders: List<Border> } where borders.size >= 2

pub fn Tower.top(self) -> Int { @borders[0].top }
pub fn Tower.bottom(self) -> Int { @borders[@box_count()].bottom }
pub fn Tower.box_count(self) -> Size { @borders.size - 1 }

// The first and last rows inside a box.
pub fn Tower.rows_of(self, box: Size) -> (Int, Int) {
  (@borders[box].bottom + 1, @borders[box + 1].top - 1)
}

pub type Level = border(Size) | box(Size)

pub fn Tower.level_at(self, row: Int) -> Level? {
  if not (@top() <= row <= @bottom()) { return none }
  index = @borders.partition_point(border => border.top <= row) - 1
  if row <= @borders[index].bottom { :border(index) } else { :box(index) }
}

const corners = "+┌┐└┘├┤┬┴┼╭╮╰╯┏┓┗┛┣┫╔╗╚╝╠╣╟╢╞╡".char_list()
const rules = "-=~─━═┄┈╌".char_list()
pub const solid_walls = "|│┃║".char_list()
const broken_walls = ":.~/\\⋮┊┆╎≈".char_list()
const dots = ".:~⋮…·".char_list()

fn is_wall(c: Char) -> Bool { solid_walls.has(c) or broken_walls.has(c) }

// What a row holds between a tower's walls. An ellipsis is a row of dots with no walls.
type Row = border | walled | ellipsis | outside

fn classify(grid: Grid, row: Int, left: Int, right: Int) -> Row {
  ends = [grid.at(row, left), grid.at(row, right)]
  inside = grid.cells(row, left + 1, right)
  if ends.all(c => corners.has(c)) {
    is_ruled = inside.all(c => rules.has(c) or corners.has(c) or c is ' ' | '.')
    return if is_ruled { :border } else { :outside }
  }

  // Between plain walls, a broken or wavy rule is a mark inside a box.
  if ends.all(c => solid_walls.has(c) or corners.has(c))
      and inside.all(c => c != '~' and rules.has(c)) {
    return :border
  }

  if ends.all(c => is_wall(c)) { return :walled }

  span = grid.cells(row, left, right + 1)
  is_dotted = span.any(c => c != ' ') and span.all(c => c == ' ' or dots.has(c))
  if is_dotted { :ellipsis } else { :outside }
}

// Returns the column of the top right corner, if a box has its top left corner here.
fn top_right_corner(grid: Grid, row: Int, left: Int) -> Int? {
  if not corners.has(grid.at(row, left)) or not rules.has(grid.at(row, left + 1)) { return none }
  if not is_wall(grid.at(row + 1, left)) { return none }
  for column in left + 2..grid.rows[row].size {
    c = grid.at(row, column)
    if corners.has(c) and is_wall(grid.at(row + 1, column)) { return column }
    is_dash_gap = c == ' ' and grid.at(row, column - 1) != ' '
    if not (rules.has(c) or corners.has(c) or is_dash_gap) { return none }
  }

  none
}

fn read_tower(grid: Grid, top: Int, left: Int) -> Tower? {
  right = try top_right_corner(grid, top, left)
  var borders: List<Border> = [Border { top, bottom: top }]
  for row in top + 1..grid.rows.size {
    edit last = borders[borders.size - 1]
    match classify(grid, row, left, right) {
      :border if last.bottom == row - 1 => last.bottom = row
      :border => borders.push(Border { top: row, bottom: row })
      :walled | :ellipsis => {}
      :outside => break
    }
  }

  if borders.size < 2 { none } else { Tower { left, right, borders } }
}

// The towers, from the top of the page and then from the left, and which of them are on each row.
pub type Drawing { pub readonly towers: List<Tower>, on_row: List<List<Size>> }

// The towers on a row, from left to right.
pub fn Drawing.towers_on(self, row: Int) -> [Size] {
  if 0 <= row < @on_row.size { @on_row[row] } else { [] }
}

// The tower that covers a cell, counting its walls.
pub fn Drawing.tower_at(self, row: Int, column: Int) -> Size? {
  @towers_on(row).first_where(index => @towers[index].left <= column <= @towers[index].right)
}

fn Drawing.add(edit self, tower: Tower) {
  for row in tower.top()..=tower.bottom() {
    from_left = @on_row[row].count(index => @towers[index].left < tower.left)
    @on_row[row].insert(from_left, @towers.size)
  }

  @towers.push(tower)
}

fn crooked(row: Int) -> Unreadable {
  unreadable_at(row, "this box isn't closed, or its walls and corners don't line up")
}

// Whether a row has a broken wall in or next to the column of one of a tower's walls. A slant may
// be a view's line, and other marks may be part of a title or of a run of dots.
fn has_broken_wall(grid: Grid, row: Int, tower: Tower) -> Bool {
  for wall in [tower.left, tower.right] {
    for column in wall - 1..=wall + 1 {
      c = grid.at(row, column)
      is_alone = grid.at(row, column - 1) == ' ' and grid.at(row, column + 1) != c
      if broken_walls.has(c) and is_alone and (column == wall or c is not '/' | '\\') {
        return true
      }
    }
  }

  false
}

// Whether broken walls go on from a tower's end to another border. `step` is 1 for down the page.
fn is_cut_short(grid: Grid, tower: Tower, first_row: Int, step: Int) -> Bool {
  var row = first_row
  while has_broken_wall(grid, row, tower) { row += step }
  cells = grid.cells(row, tower.left, tower.right + 1)
  row != first_row and cells.any(c => corners.has(c)) and cells.any(c => rules.has(c))
}

// A wall that's out of line would cut a tower short, and its other boxes would be lost unnoticed.
// So a piece of wall that touches a tower's end is refused.
fn Drawing.check_ends(self, grid: Grid, tower: Tower) {
  for (row, step) in [(tower.top() - 1, -1), (tower.bottom() + 1, 1)] {
    if is_cut_short(grid, tower, row, step) { fail crooked(row) }
    for column in tower.left - 1..=tower.right + 1 {
      if solid_walls.has(grid.at(row, column)) and @tower_at(row, column) is none {
        fail crooked(row)
      }
    }
  }
}

pub fn find_towers(grid: Grid) -> Drawing {
  var drawing = Drawing { towers: [], on_row: List.filled(grid.rows.size, List<Size>()) }
  for row, cells in grid.rows {
    for left in 0..cells.size {
      // A wall belongs to one tower, so the space between two level lines isn't taken for a box.
      if not corners.has(cells[left]) or drawing.tower_at(row, left) is not none { continue }
      if read_tower(grid, row, left) is some(tower) and drawing.tower_at(row, tower.right) is none {
        drawing.add(tower)
      } else if rules.has(grid.at(row, left + 1)) and solid_walls.has(grid.at(row + 1, left)) {
        fail crooked(row + 1)
      }
    }
  }

  for tower in drawing.towers { drawing.check_ends(grid, tower) }
  if drawing.towers.is_empty() {
    fail Unreadable { line: none, message: "there's no tower of boxes in it" }
  }

  drawing
}

// Whether a box is drawn with a break in its walls.
pub fn Tower.is_broken(self, grid: Grid, box: Size) -> Bool {
  (first, last) = @rows_of(box)
  for row in first..=last {
    if not solid_walls.has(grid.at(row, @left)) { return true }
  }

  false
}
