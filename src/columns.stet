// Finds the columns of bars that bracket several boxes. A size beside one may be that of them all.
import ./grid { Grid }
import ./towers { Drawing, solid_walls }

// What a column of bars may end in.
const tips = "^v▲▼↑↓+┌┐└┘╭╮╰╯┬┴".char_list()

// A column of the page, apart from where it's in a tower.
pub data Column { grid: read Grid, drawing: read Drawing, column: Int }

fn Column.has(self, row: Int, marks: [Char]) -> Bool {
  marks.has(@grid.at(row, @column)) and @drawing.tower_at(row, @column) is none
}

// Whether bars run from a row that's beside a box to another box of its tower. A label or a tick
// may stand in for the bar of that row.
pub fn Column.spans_boxes(self, row: Int, tower: Size) -> Bool {
  is_on_column = @has(row, solid_walls)
    or @has(row, tips)
    or (@has(row - 1, solid_walls) and @has(row + 1, solid_walls))
  if not is_on_column { return false }
  own = @drawing.towers[tower].level_at(row)
  for step in [-1, 1] {
    var near = row + step
    while @has(near, solid_walls) or (@has(near, tips) and @has(near - step, solid_walls)) {
      level = @drawing.towers[tower].level_at(near)
      if level is some(:box(_)) and level != own { return true }
      if not @has(near, solid_walls) { break }
      near += step
    }
  }

  false
}
