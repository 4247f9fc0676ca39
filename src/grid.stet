// The diagram as cells, laid out as a terminal would show it.
import unicode

// Why an input can't be read. Lines count from 1.
pub data Unreadable { line: Int?, message: Text }

pub fn unreadable_at(row: Int, message: Str) -> Unreadable { Unreadable { line: row + 1, message } }

// Fills the second cell of a wide character.
pub const filler: Char = '\0'

const tab_width = 8

pub type Grid { pub readonly rows: List<List<Char>> }

// Characters that take no cell, including control characters, are left out.
pub fn Grid.new(text: Str) -> Grid {
  var rows = List<List<Char>>()
  for line in unicode.nfc(text).lines() {
    var cells = List<Char>()
    for c in line.chars {
      if c == '\t' {
        cells.grow_by(tab_width - cells.size % tab_width, ' ')
      } else if unicode.char_width(c) > 0 {
        cells.push(if c.is_space() { ' ' } else { c })
        if unicode.char_width(c) == 2 { cells.push(filler) }
      }
    }

    rows.push(cells)
  }

  Grid { rows }
}

// The page is blank all around the text.
pub fn Grid.at(self, row: Int, column: Int) -> Char { @rows.get(row)?.get(column) else ' ' }

// The written cells of a row from `start` up to `end`.
pub fn Grid.cells(self, row: Int, start: Int, end: Int) -> [Char] {
  cells = @rows.get(row) else return []
  cells[start.clamp(0, cells.size)..end.clamp(0, cells.size)]
}

pub fn text_of(cells: [Char]) -> Text {
  var text = ""
  for c in cells {
    if c != filler { text.push_char(c) }
  }

  text
}

expect Grid("a\tb").at(0, 8) == 'b'
expect Grid("闪存|").at(0, 4) == '|'
expect Grid("a\r\nb").at(0, 1) == ' '
expect text_of(Grid("闪\u{1b}存").cells(0, -1, 99)) == "闪存"
