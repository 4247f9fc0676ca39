import ./helpers { comparison_of, map_of }
import ./readings { Direction }

const board = `
  +-----------+
  | Devices   |
  +-----------+ 0x3000
  | Stack     |
  +-----------+
  | ... 1K    |
  +-----------+
  | .bss 256B |
  +-----------+
  | Heap      |
  +-----------+ 0x2000
  | reserved  |
  +-----------+ 0x1000
  | .text     |
  +-----------+ 0x0400
  | Boot      |
  +-----------+ 0x0100
  `

fn compared(list: Str, drawing: Str = board) -> Comparison { comparison_of(map_of(drawing), list) }

fn problems(list: Str, drawing: Str = board) -> List<Text> {
  compared(list, drawing).problems.map(problem => "{problem.kind.name}: {problem.message}")
}

test "sections may fill a region to its last byte" {
  comparison = compared("boot 0x100 0x300\n.text 0x400 0x100\n.data 0x2000 0x10 0x500")
  expect comparison.problems.is_empty()
  expect comparison.usages.map(usage => (usage.area.name(), usage.used, usage.left)) == [
    ("Boot", 0x300, 0),
    (".text", 0x110, 0xAF0),
    ("reserved", 0, 0),
    ("Heap + .bss + (gap) + Stack", 0x10, 0xBF0),
  ]
}

test "each way of not fitting" {
  expect problems("a 0x100 0x301")
    == ["overrun: a at 0x0100 to 0x0400 runs 1 B past the end of Boot"]
  expect problems("a 0x2000 8 0xFFC")
    == ["overrun: a (load image) at 0x0FFC to 0x1003 runs 4 B past the end of .text"]
  expect problems("a 0xF0 0x20") == ["overrun: a at 0x00F0 to 0x010F starts 16 B before Boot"]
  expect problems("a 0x1000 1")
    == ["misplaced: a at 0x1000 to 0x1000 starts in a gap, which is drawn as reserved"]
  expect problems("a 0 1") == ["misplaced: a at 0x0000 to 0x0000 is outside the map"]
  expect problems("a 0x3000 1")
    == ["unchecked: a at 0x3000 to 0x3000 isn't between two borders that the diagram fixes"]
  expect problems("a 0x2000 0xC01")
    == ["overrun: the sections in Heap + .bss + (gap) + Stack need 1 B more than its gaps leave"]
}

test "shared bytes are reported, and counted once" {
  list = "b 0x110 0x20\na 0x100 0x18"
  expect problems(list) == ["overlap: b at 0x0110 to 0x012F shares 8 B with a"]
  expect compared(list).usages[0].used == 0x30
}

test "a section has to be in the box that names it" {
  expect problems(".text 0x100 4")
    == ["misplaced: .text at 0x0100 to 0x0103 isn't in the box named .text"]
  expect problems(".text 0x2000 4 0x400").is_empty()
  expect problems(".bss 0x2000 257")
    == ["overrun: .bss at 0x2000 to 0x2100 is 1 B larger than .bss"]
}

test "a box may name a section that begins with a dot and an underscore" {
  drawing = """
    0x200 +-------------------+
          | ._user_heap_stack |
    0x100 +-------------------+
          | Data              |
    0x000 +-------------------+
    """
  expect problems("._user_heap_stack 0 4", drawing)
    == ["misplaced: ._user_heap_stack at 0x0000 to 0x0003 isn't in the box named ._user_heap_stack"]
}

test "a section with an overrun keeps just that line, and limits no other section" {
  expect problems(".bss 0x2000 257\nheap 0x2101 1")
    == ["overrun: .bss at 0x2000 to 0x2100 is 1 B larger than .bss"]
  expect problems("heap 0x2FFF 2")
    == ["overrun: heap at 0x2FFF to 0x3000 runs 1 B past the end of Heap + .bss + (gap) + Stack"]
}

test "a section that overlaps another is still held to its box" {
  expect problems("heap 0x2000 0x20\n.bss 0x2010 4") == [
    "overlap: .bss at 0x2010 to 0x2013 shares 4 B with heap",
    "misplaced: .bss at 0x2010 to 0x2013 isn't in the box named .bss",
  ]
}

test "a section has to leave room for a gap of known size" {
  expect problems("heap 0x2000 0xAFF").is_empty()
  expect problems("heap 0x2000 0xB00")
    == ["overrun: heap at 0x2000 to 0x2AFF runs at least 1 B past the end of Heap"]
}

const viewed = `
  0x8000 +---------+-----+---------+
         | Stack   |     | Guard   |
         +---------+     +---------+
         | .bss    |     | Heap 8K |
         | .data   |     +---------+
         +---------+     | .bss    |
         | Vectors |     +---------+
         | min 1K  |     | Low     |
  0x0000 +---------+-----+---------+
  `

test "a section that's named in a tower and in its view is held to both, and reported once" {
  expect problems(".bss 0x400 0x5BFF", viewed).is_empty()
  expect problems(".bss 0x3FF 1", viewed)
    == ["misplaced: .bss at 0x03FF to 0x03FF isn't in the box named .bss .data"]
  expect problems(".bss 0x400 0x7C00", viewed)
    == ["overrun: .bss at 0x0400 to 0x7FFF runs at least 8,193 B past the end of .bss"]
}

test "the numbers in a view limit its parent's borders" {
  drawing = """
    0x8000 +-------+-----+---------+
           | Free  |     | Stack   |
           |       |     +---------+
           |       |     | Heap 8K |
           +-------+-----+---------+
           | .bss  |
    0x0000 +-------+
    """
  expect problems(".bss 0 0x6000", drawing)
    == ["overrun: .bss at 0x0000 to 0x5FFF runs at least 1 B past the end of .bss"]
}

const open_view = `
  0x8000 +-------+
         | Stack |
         +-------+-----+---------+
         | Data  |     | Heap 8K |
         |       |     +---------+
         |       |     | .bss    |
         +-------+-----+---------+
         | Low   |
  0x0000 +-------+
  `

test "a section is held to its box in a view whose ends are unknown" {
  expect problems(".bss 0x10 0x5FEF", open_view).is_empty()
  expect problems(".bss 0x10 0x7C00", open_view)
    == ["overrun: .bss at 0x0010 to 0x7C0F runs at least 7,185 B past the end of .bss"]
  expect compared(".bss 0x10 0x7C00", open_view).usages.map(usage => usage.is_overrun) == [true]
  expect problems(".bss 0 4", open_view)
    == ["misplaced: .bss at 0x0000 to 0x0003 isn't in the box named .bss"]
}

test "a section isn't held to such a box if it could be in another that names it" {
  expect problems(".bss 0x10 4", open_view.replace("Low ", ".bss")).is_empty()
}

test "a number that's set aside limits no section" {
  drawing = "+----------+ 0x1000\n| Stack    |\n+----------+\n| Heap 8K  |\n+----------+\n| .bss     |\n+----------+ 0x0"
  expect problems(".bss 0 0xFFE", drawing).is_empty()
}

const lone_border = `
  0x8000 +-------+
         | Stack |
         +-------+-----+------+
         | Data  |     | Heap |
         |       |     +------+ 0x4000
         |       |     | Log  |
         +-------+-----+------+
         | Low   |
  0x0000 +-------+
  `

test "a section can't cross the only known border of a view" {
  expect problems("a 0x3F00 0x100\nb 0x4000 1", lone_border).is_empty()
  expect problems("a 0x3F00 0x101", lone_border)
    == ["overrun: a at 0x3F00 to 0x4000 runs 1 B past the end of Log"]
}

test "a section can't cross the only known border of a tower that overlaps another" {
  drawing = "+-----+ 0x200\n| RAM |\n+-----+ 0x0\n\n+-----+\n| DMA |\n+-----+ 0x100"
  expect problems("a 0xFF 1\nb 0x100 1", drawing).is_empty()
  expect problems("a 0xFF 2", drawing) == ["overrun: a at 0x00FF to 0x0100 starts 1 B before DMA"]
}

const loose_gap = `
  0x8000 +-------------+
         | Data max 4K |
         +-------------+
         | reserved    |
         +-------------+
         | App max 4K  |
  0x0000 +-------------+
  `

test "a section can't have a byte that's in a gap wherever the borders are" {
  expect problems("a 0 0x1000\nb 0x7000 0x1000", loose_gap).is_empty()
  expect problems("a 0 0x1001\nb 0x6FFF 2", loose_gap) == [
    "misplaced: a at 0x0000 to 0x1000 has to reach a gap, which is drawn as reserved",
    "misplaced: b at 0x6FFF to 0x7000 has to reach a gap, which is drawn as reserved",
  ]
}

test "neighboring gaps count as one" {
  drawing = """
    0x8000 +-------------+
           | Data max 4K |
           +-------------+
           | unused      |
           +-------------+
           | reserved    |
           +-------------+
           | App max 4K  |
    0x0000 +-------------+
    """
  expect problems("a 0x4000 1", drawing)
    == ["misplaced: a at 0x4000 to 0x4000 has to reach a gap, which is drawn as unused"]
}

test "a section that overruns its box into a gap keeps just that line" {
  expect problems("app 0 0x1001", loose_gap)
    == ["overrun: app at 0x0000 to 0x1000 runs at least 1 B past the end of App"]
}

test "a gap with one known border has at least its least size" {
  drawing =
    "+-------------+ 0x2000\n| App         |\n+-------------+\n| gap, min 1K |\n+-------------+ 0x0"
  expect problems("a 0x400 1", drawing).is_empty()
  expect problems("a 0x3FF 1", drawing)
    == ["misplaced: a at 0x03FF to 0x03FF has to reach a gap, which is drawn as gap"]
}

test "a section has to leave room for a gap on one side of it" {
  drawing = """
    0x2000 +------------+
           | Data       |
           +------------+
           | gap min 1K |
           +------------+
           | App        |
    0x0000 +------------+
    """
  expect problems(each("a 0 0x1BFF", "a 0x401 0x1BFF"), drawing).is_empty()
  expect problems("a 0 0x2000", drawing)
    == ["misplaced: a at 0x0000 to 0x1FFF has to reach a gap, which is drawn as gap"]
  expect problems("a 0x400 0x1800", drawing.replace("min", "   ")).size == 1
  expect problems("a 0 0x2000", drawing.replace("min 1K", "      ")).is_empty()
}

const guarded = `
  0x4000 +------------+
         | .stack     |
         +------------+
         | gap min 4K |
         +------------+
         | .bss       |
  0x0000 +------------+
  `

test "a section that squeezes out a gap doesn't limit those after it, and marks no row" {
  list = "d 0x3000 0x100\nc 0x2000 0x100\nb 0x1800 0x1800\na 0 0x1000"
  expect problems(list, guarded) == [
    "overlap: c at 0x2000 to 0x20FF shares 256 B with b",
    "misplaced: b at 0x1800 to 0x2FFF has to reach a gap, which is drawn as gap",
  ]
  expect compared(list, guarded).usages.map(usage => usage.is_overrun) == [false]
}

test "a gap has to miss the sections while the held ones lie in their boxes" {
  expect problems("a 0x800 1\nb 0x1800 1", guarded).is_empty()
  expect problems("a 0x800 1\n.stack 0x1800 1", guarded)
    == ["misplaced: a at 0x0800 to 0x0800 has to reach a gap, which is drawn as gap"]
}

test "the gap that's named is in the way, and isn't one that could be empty" {
  drawing = """
    0x4000 +------------+
           | Top        |
           +------------+
           | gap min 4K |
           +------------+
           | Middle     |
           +------------+
           | reserved   |
           +------------+
           | Low        |
    0x0000 +------------+
    """
  expect problems("a 0 0x2000\nb 0x2800 0x1000", drawing)
    == ["misplaced: b at 0x2800 to 0x37FF has to reach a gap, which is drawn as gap"]
}

test "only what's past a tower's unknown end is unchecked" {
  drawing = "+---+ 0x300\n| C |\n+---+ 0x200\n| B |\n+---+"
  expect problems("a 0x1FF 1\nb 0x300 1", drawing) == [
    "unchecked: a at 0x01FF to 0x01FF isn't between two borders that the diagram fixes",
    "misplaced: b at 0x0300 to 0x0300 is outside the map",
    "misplaced: b at 0x0300 to 0x0300 isn't in the box named B",
  ]
}

test "a section that's too large for a box with known borders is reported once" {
  expect problems("boot 0x100 0x301")
    == ["overrun: boot at 0x0100 to 0x0400 runs 1 B past the end of Boot"]
}

const open_top = `
  +--------------+
  | .bss         |
  +--------------+
  | .data max 1K |
  +--------------+ 0x2000
  | Flash        |
  +--------------+ 0x0000

  +-----+ 0x8000
  | RAM |
  +-----+ 0x2000
  `

test "a section has to be able to start in its box, if that's past the known borders" {
  expect problems(".data 0x23FF 0x10 0x100\n.bss 0x2001 1", open_top).is_empty()
  expect problems(".data 0x2400 1 0x100\n.bss 0x2000 1", open_top) == [
    "misplaced: .data at 0x2400 to 0x2400 isn't in the box named .data",
    "misplaced: .bss at 0x2000 to 0x2000 isn't in the box named .bss",
  ]
}

test "it's enough that a load image, or another line of that name, can start there" {
  expect problems(each(".data 0x100 4 0x2000", ".data 0x100 4\n.data 0x2000 4"), open_top)
    .is_empty()
}

test "no section starts in an empty box, wherever that is" {
  drawing = open_top.replace(".bss   ", ".bss 0B")
  expect problems(".bss 0x2100 1", drawing)
    == ["misplaced: .bss at 0x2100 to 0x2100 isn't in the box named .bss"]
}

test "a box between known borders outranks one that's past them" {
  drawing = open_top.replace("Flash", ".bss ")
  expect problems(".bss 0x100 4", drawing).is_empty()
  expect problems(".bss 0x3000 4", drawing).size == 1
}

test "a tower with no known border names nothing" {
  legend = "+------+\n| .bss |\n+------+\n| A 4K |\n+------+"
  expect problems(".bss 0 4", "+-----+ 0x8000\n| RAM |\n+-----+ 0x0\n\n{legend}").is_empty()
}

test "a view of a tower with no known border names nothing" {
  legend =
    "+---+---+------+\n| X |   | .bss |\n|   |   +------+\n|   |   | A 4K |\n+---+---+------+"
  expect problems(".bss 0 4", "+-----+ 0x8000\n| RAM |\n+-----+ 0x0\n\n{legend}").is_empty()
}

test "past the known borders too, a box leaves a section to a view of it" {
  drawing = `
    +------------+-----+----------+
    | .data .bss |     | .bss     |
    |            |     +----------+
    |            |     | .data 1K |
    +------------+-----+----------+ 0x2000
    | Flash      |
    +------------+ 0x0

    +-----+ 0x8000
    | RAM |
    +-----+ 0x2000
    `
  expect problems(".bss 0x2400 4", drawing).is_empty()
  expect problems(".bss 0x23FF 1", drawing)
    == ["misplaced: .bss at 0x23FF to 0x23FF isn't in the box named .bss"]
  expect problems(".bss 0x100 1", drawing)
    == ["misplaced: .bss at 0x0100 to 0x0100 isn't in the box named .data .bss"]
}

test "of several sections with one name, only one has to be in a box that names it" {
  expect problems(".text 0x400 4\n.text 0x100 4").is_empty()
}

test "a section has to be in the right part of a view, though the parent names it too" {
  drawing = """
    0x200 +---------+-----+---------+
          | .text   |     | .rodata |
          | .rodata |     +---------+ 0x100
          |         |     | .text   |
    0x000 +---------+-----+---------+
    """
  expect problems(".text 0xFC 4", drawing).is_empty()
  expect problems(".text 0x100 4", drawing)
    == ["misplaced: .text at 0x0100 to 0x0103 isn't in the box named .text"]
}

// The rest draws small towers and builds, and judges them by trying every place for every border.
type Few = Int where 0 <= it <= 3
type Offset = Int where 0 <= it <= 11
type Written = nothing | least | most | size | address

// Box n is named .sn, and may list another section too. It has `extra` + 1 bytes in one layout,
// which its written number agrees with.
data Part { extra: Few, written: Written, also_names: Few? }

// A section .sn, which starts `shift` bytes above box n's start in that layout, wrapping around.
data Listed { name: Few, shift: Offset, extra: Few, load_shift: Offset? }

// A section or a load image. `run` is where the section runs.
data Piece { name: Int, start: Int, end: Int, run: Int }

fn drawn_borders(parts: [Part]) -> List<Int> {
  List.filled_by(parts.size + 1, count => parts[..count].sum(part => part.extra + 1))
}

fn box_name(parts: [Part], box: Int) -> Text {
  if parts[box].also_names is some(other) { ".s{box} .s{other}" } else { ".s{box}" }
}

fn hex(address: Int) -> Text { "0x{address.hex(4).upper_ascii()}" }

fn drawing(parts: [Part], direction: Direction) -> Text {
  rule = "+{"-".repeat(20)}+"
  var rows: List<Text> = ["{rule} 0x0000"]
  for box, part in parts {
    size = match part.written {
      :least => "min {part.extra + 1}B"
      :most => "max {part.extra + 1}B"
      :size => "{part.extra + 1}B"
      :nothing | :address => ""
    }

    rows.push("|{"{box_name(parts, box)} {size}".pad_end(20)}|")
    has_address = part.written == :address or box == parts.size - 1
    rows.push(
      if has_address { "{rule} {hex(drawn_borders(parts)[box + 1])} (first)" } else { rule }
    )
  }

  (if direction == :upward { rows.reversed() } else { rows }).join("\n")
}

// Every list of borders, from the lowest, that the drawing allows.
fn layouts_of(parts: [Part]) -> List<List<Int>> {
  drawn = drawn_borders(parts)
  var layouts: List<List<Int>> = [[0]]
  for box, part in parts {
    var longer = List<List<Int>>()
    for layout in layouts {
      for end in layout[box] + 1..=drawn[parts.size] {
        is_allowed = match part.written {
          :nothing => true
          :least => end - layout[box] >= part.extra + 1
          :most => end - layout[box] <= part.extra + 1
          :size => end - layout[box] == part.extra + 1
          :address => end == drawn[box + 1]
        }

        if is_allowed { longer.push(layout + [end]) }
      }
    }

    layouts = longer
  }

  layouts.filter(layout => layout[parts.size] == drawn[parts.size])
}

fn Piece.text(self) -> Text {
  ".s{@name}{if @start == @run { "" } else { " (load image)" }} at {hex(@start)} to {hex(@end - 1)}"
}

// The boxes between the two known borders that an address is between.
fn boxes_around(address: Int, layouts: [List<Int>]) -> List<Int> {
  first = layouts[0]
  known = List
    .filled_by(first.size, border => Int(border))
    .filter(border => layouts.all(layout => layout[border] == first[border]))
  above = known.partition_point(border => first[border] <= address)
  List.filled_by(known[above] - known[above - 1], step => known[above - 1] + step)
}

// `lines` are those about sections that can't lie in their boxes.
data Verdict { passes: Bool, lines: List<Text> }

fn judge(parts: [Part], pieces: [Piece]) -> Verdict {
  all = layouts_of(parts)
  var passes = true, lines = List<Text>(), layouts = copy all, at_home = Set<Int>()
  for piece in pieces.sorted_by(piece => piece.start) {
    around = boxes_around(piece.start, all)
    homes = around.filter(box => box == piece.name or parts[box].also_names == piece.name)
    if not homes.is_empty() { at_home.add(piece.name) }
    sizes = if homes is [box] { all.map(layout => layout[box + 1] - layout[box]) } else { [] }
    is_larger = sizes.max() is some(size) and sizes.min() == size and piece.end - piece.start > size
    if is_larger or piece.end > all[0][around[around.size - 1] + 1] {
      passes = false
      continue
    }

    [box] = homes else continue
    if piece.start != piece.run and boxes_around(piece.run, all) == around { continue }
    holding = layouts.filter(layout => layout[box] <= piece.start < layout[box + 1])
    name = box_name(parts, box)
    match holding.map(layout => layout[box + 1]).max() {
      none => lines.push("misplaced: {piece.text()} isn't in the box named {name}")
      some(end) if end < piece.end => lines.push(
        "overrun: {piece.text()} runs at least {piece.end - end} B past the end of {name}"
      )
      some(_) => layouts = holding.filter(layout => piece.end <= layout[box + 1])
    }
  }

  for name, copies in pieces.group_by(piece => piece.name) {
    if at_home.has(name) { continue }
    box = List
        .filled_by(parts.size, box => Int(box))
        .first_where(box => box == name or parts[box].also_names == name)
      else continue
    lines.push("misplaced: {copies[0].text()} isn't in the box named {box_name(parts, box)}")
  }

  shares_a_byte = pieces.any(one => pieces.count(other => other.start <= one.start < other.end) > 1)
  Verdict { passes: passes and lines.is_empty() and not shares_a_byte, lines }
}

test "a build passes just when the borders can be placed around its sections" (
  four: [Part; 4],
  left_out: Few,
  three: [Listed; 3],
  direction: Direction,
) {
  parts = four[left_out % 3..]
  borders = drawn_borders(parts)
  map = map_of(drawing(parts, direction))
  var list = "", pieces = List<Piece>()
  for listed in three {
    base = borders[min(listed.name, parts.size)]
    run = (base + listed.shift) % borders[parts.size]
    load = (base + (listed.load_shift else listed.shift)) % borders[parts.size]
    list.add(".s{listed.name} {run} {listed.extra + 1} {load}\n")
    for start in Set.of([run, load]) {
      pieces.push(Piece { name: listed.name, start, end: start + listed.extra + 1, run })
    }

    found = comparison_of(map, list).problems
    lines = found
      .map(problem => "{problem.kind.name}: {problem.message}")
      .filter(line => line.contains("runs at least") or line.contains("isn't in the box"))
    verdict = judge(parts, pieces)
    expect found.is_empty() == verdict.passes
    expect lines.sorted() == verdict.lines.sorted()
  }
}
