// Generates families of towers for tests. It draws them, and works out what their numbers allow
// without any of the program's code.
import ./readings { Direction }

pub type Few = Int where 0 <= it <= 3
pub type Shift = Int where -4 <= it <= 2

pub type Sized = nothing | exactly | least | most

// The address that's written for a box. `next_on_border` is the first byte past it.
pub type Marked =
  | first_on_border
  | last_on_border
  | next_on_border
  | first_beside
  | last_beside
  | range
  | offset

// Boxes with a `name` are called .s0 to .s2, or else are gaps.
pub data Part { extra: Few, height: Few, name: Few?, sized: Sized, marked: Marked? }

// A view enlarges its parent's boxes from `first` on, and is drawn `shift` rows from them.
// If it `is_joined`, a line leads from each of its borders that its parent has too.
pub data Sketch {
  parts: [Part; 4],
  left_out: Few,
  first: Few,
  extra: Few,
  shift: Shift,
  is_joined: Bool,
}

// Each side of the root may have a view, and that may have a view of its own.
pub data Family {
  root: Sketch,
  left: [Sketch?; 2],
  right: [Sketch?; 2],
  direction: Direction,
  has_labels_on_left: Bool,
}

// A view of the tower `parent`, between two of its borders. Each of the `lines` leads from a border
// of the parent to one of the view.
pub data Link { parent: Int, from: Int, to: Int, lines: List<(Int, Int)> }

// Boxes and borders count from the lowest address, and so do `rows` until the page is turned over.
// `borders` are the true addresses, and `points` their numbers in a Bounds. The root is in
// column 0.
pub data Drawn {
  column: Int,
  link: Link?,
  parts: List<Part>,
  borders: List<Int>,
  rows: List<Int>,
  first_point: Int,
}

pub fn Drawn.point(self, border: Int) -> Int { @first_point + border }

pub fn Drawn.name(self, box: Int) -> Text {
  match @parts[box].name {
    none => "R{@point(box)}"
    some(3) => "reserved {@point(box)}"
    some(number) => ".s{number}"
  }
}

pub data Scene { towers: List<Drawn>, family: Family, unit: Int }

fn Scene.add(edit self, column: Int, link: Link?, parts: [Part], borders: [Int], row: Int) {
  rows =
    List.filled_by(borders.size, count => row + parts[..count].sum(part => 2 + part.height / 2))
  first_point = 1 + @towers.sum(tower => tower.borders.size)
  @towers.push(Drawn { column, link, parts, borders, rows, first_point })
}

// Returns false if the view would have all its parent's boxes and no more of its own, since then
// the two would be read the other way round.
fn Scene.add_view(edit self, parent: Int, column: Int, sketch: Sketch) -> Bool {
  Drawn { parts: enlarged, borders: outer, rows, .. } = copy @towers[parent]
  from = sketch.first % enlarged.size
  to = min(from + 1 + sketch.extra % 3, enlarged.size)
  var borders: List<Int> = [outer[from]]
  for part in sketch.parts[..3 - sketch.left_out % 3] {
    last = borders[borders.size - 1]
    border = if sketch.is_joined and part.extra % 2 == 0 {
      outer[outer.partition_point(other => other <= last)]
    } else {
      last + (1 + part.extra % 3) * @unit
    }

    if border < outer[to] { borders.push(border) }
  }

  if to - from == enlarged.size and borders.size <= enlarged.size { return false }
  parts = sketch.parts[..borders.size]
  borders.push(outer[to])
  var lines = List<(Int, Int)>()
  for inner, border in borders {
    if outer.find(border) is some(same) and (sketch.is_joined or same == from or same == to) {
      lines.push((same, inner))
    }
  }

  @add(column, Link { parent, from, to, lines }, parts, borders, rows[from] + sketch.shift)
  true
}

// Every border is a multiple of `unit` bytes above `base`.
pub fn Scene.new(family: Family, base: Int, unit: Int) -> Scene {
  var scene = Scene { towers: [], family, unit }
  parts = family.root.parts[family.root.left_out..]
  borders = List.filled_by(
    parts.size + 1,
    count => base + unit * parts[..count].sum(part => 3 + part.extra),
  )
  scene.add(0, none, parts, borders, 0)
  for (side, sketches) in [(-1, family.left), (1, family.right)] {
    var parent = 0
    for depth, sketch in sketches.filter_map(sketch => sketch) {
      if not scene.add_view(parent, side * (depth + 1), sketch) { break }
      parent = scene.towers.size - 1
    }
  }

  scene
}

// A box with a view of its own is never a gap.
pub fn Scene.is_gap(self, tower: Int, box: Int) -> Bool {
  @towers[tower].parts[box].name == 3
    and not @towers.any(
      view => view.link is some(link) and (link.parent, link.from, link.to) == (tower, box, box + 1)
    )
}

// The towers from the top of the page, and then from the left.
pub fn Scene.reading_order(self) -> List<Int> {
  List.filled_by(@towers.size, index => Int(index)).sorted_by(index => {
    Drawn { rows, column, .. } = @towers[index]
    (if @family.direction == :upward { -rows[rows.size - 1] } else { rows[0] }, column)
  })
}

// Where borders aren't round, each address has to say which byte it is.
fn Scene.address(self, value: Int, byte: Str) -> Text {
  "0x{value.hex(2)}{if @unit < 16 { " ({byte})" } else { "" }}"
}

// What's written beside a tower, by row.
fn Scene.labels(self, tower: Drawn) -> Map<Int, List<Text>> {
  var labels = Map<Int, List<Text>>()
  for box, part in tower.parts {
    (start, end) = (tower.borders[box], tower.borders[box + 1])
    (low, high) = (tower.rows[box], tower.rows[box + 1])
    marked = part.marked else continue
    (row, text) = match marked {
      :first_on_border => (low, @address(start, "first"))
      :last_on_border => (high, @address(end - 1, "last"))
      :next_on_border => (high, @address(end, "first"))
      :first_beside => (low + 1, @address(start, "first"))
      :last_beside => (high - 1, @address(end - 1, "last"))
      :range => (low + 1, "0x{start.hex(2)} - 0x{(end - 1).hex(2)}")
      :offset => (low, "+{@address(start - tower.borders[0], "first")}")
    }

    labels.get_or_insert(row, []).push(text)
  }

  labels
}

type Page { rows: Map<Int, List<u8>> = Map() }

fn Page.write(edit self, row: Int, column: Int, text: Str) {
  edit cells = @rows.get_or_insert(row, [])
  cells.grow_to(column + text.size, ' ')
  for at, c in text.bytes { cells[column + at] = c }
}

// A line leaves a parent's border level, and then slants to its view's corner.
fn Page.link(edit self, row: Int, wall: Int, view_row: Int, view_wall: Int, is_upward: Bool) {
  (heading, slope) = ((view_wall - wall).sign(), (view_row - row).sign())
  slant = if (heading == slope) == is_upward { "/" } else { "\\" }
  for back in 0..(view_wall - wall).abs() - 1 {
    column = view_wall - heading * (back + 1)
    if back < (view_row - row).abs() {
      @write(view_row - slope * back, column, slant)
    } else {
      @write(row, column, "-")
    }
  }
}

const box_width = 24

// The size that's written in a box. The box at the point `mistaken` says one byte too many.
fn Drawn.written_size(self, box: Int, mistaken: Int?) -> Int {
  @borders[box + 1] - @borders[box] + if mistaken == @point(box) { 1 } else { 0 }
}

pub fn Scene.drawing(self, mistaken: Int? = none) -> Text {
  labels = @towers.map(tower => @labels(tower))
  widest = labels.flat_map(rows => rows.map((_, texts) => texts.join("  ").size)).max() else 0
  margin = 2 * widest + 18
  leftmost = @towers.map(tower => tower.column).min() else 0
  lefts = @towers.map(tower => widest + 1 + (tower.column - leftmost) * (box_width + margin))
  is_upward = @family.direction == :upward

  var page = Page {}
  for index, view in @towers {
    link = view.link else continue
    (near, far) = if view.column > 0 { (box_width - 1, 0) } else { (0, box_width - 1) }
    rows = @towers[link.parent].rows
    for (outer, inner) in link.lines {
      page.link(
        rows[outer],
        lefts[link.parent] + near,
        view.rows[inner],
        lefts[index] + far,
        is_upward,
      )
    }
  }

  for index, tower in @towers {
    for row in tower.rows {
      page.write(row, lefts[index], "+{"-".repeat(box_width - 2)}+")
    }

    for box, part in tower.parts {
      size = match part.sized {
        :nothing => ""
        :exactly => "{tower.written_size(box, mistaken)}B"
        :least => "min {tower.written_size(box, mistaken)}B"
        :most => "max {tower.written_size(box, mistaken)}B"
      }

      for row in tower.rows[box] + 1..tower.rows[box + 1] {
        text = if row == tower.rows[box] + 1 { "{tower.name(box)} {size}" } else { "" }
        page.write(row, lefts[index], "|{text.pad_end(box_width - 2)}|")
      }
    }

    is_on_left = tower.column < 0 or (tower.column == 0 and @family.has_labels_on_left)
    for row, texts in labels[index] {
      text = texts.join("  ")
      if is_on_left {
        page.write(row, max(lefts[index] - text.size - 2, 0), " {text} ".last_bytes(lefts[index]))
      } else {
        page.write(row, lefts[index] + box_width, " {text} ")
      }
    }
  }

  rows = page.rows.keys().sorted_by(row => if is_upward { -row } else { row })
  rows.map(row => page.rows[row].utf8_lossy()).join("\n")
}

// `most[a][b]` is how far the point b can be above the point a. Point 0 is address zero.
pub type Bounds { most: List<List<i128>>, pub readonly can_hold: Bool = true }

const space: i128 = 0x1_0000_0000_0000_0000

// Adds that `to` is at most `limit` above `from`, and all that follows from it.
pub fn Bounds.limit(edit self, from: Int, to: Int, limit: i128) {
  if @most[to][from] + limit < 0 { @can_hold = false }
  if not @can_hold or limit >= @most[from][to] { return }
  for a in 0..@most.size {
    for b in 0..@most.size {
      @most[a][b] = min(@most[a][b], @most[a][from] + limit + @most[to][b])
    }
  }
}

fn Bounds.fix(edit self, from: Int, to: Int, distance: i128) {
  @limit(from, to, distance)
  @limit(to, from, -distance)
}

pub fn Bounds.lowest(self, point: Int) -> i128 { -@most[point][0] }
pub fn Bounds.highest(self, point: Int) -> i128 { @most[0][point] }

pub fn Bounds.distance(self, from: Int, to: Int) -> i128? {
  if @most[from][to] == -@most[to][from] { @most[from][to] } else { none }
}

pub fn Scene.bounds(self, mistaken: Int? = none) -> Bounds {
  count = 1 + @towers.sum(tower => tower.borders.size)
  var bounds = Bounds {
    most: List.filled_by(count, a => List.filled_by(count, b => if a == b or b == 0 {
      0
    } else {
      space
    })),
  }

  for index, tower in @towers {
    if tower.link is some(link) {
      for (outer, inner) in link.lines {
        bounds.fix(@towers[link.parent].point(outer), tower.point(inner), 0)
      }
    }

    for box, part in tower.parts {
      (low, high, size) =
        (tower.point(box), tower.point(box + 1), tower.written_size(box, mistaken))
      bounds.limit(high, low, if @is_gap(index, box) { 0 } else { -1 })
      if part.sized is :exactly | :least { bounds.limit(high, low, -size) }
      if part.sized is :exactly | :most { bounds.limit(low, high, size) }
      if part.marked is some(:first_on_border | :first_beside | :range) {
        bounds.fix(0, low, tower.borders[box])
      }

      if part.marked is some(:last_on_border | :next_on_border | :last_beside | :range) {
        bounds.fix(0, high, tower.borders[box + 1])
      }

      if part.marked is some(:offset) {
        bounds.fix(tower.point(0), low, tower.borders[box] - tower.borders[0])
      }
    }
  }

  bounds
}
