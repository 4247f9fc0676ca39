// Draws small towers and builds, and judges them by trying every place for every border.
import ./helpers { comparison_of, map_of }
import ./readings { Direction }

type Few = Int where 0 <= it <= 3
type Offset = Int where 0 <= it <= 11
type Written = nothing | least | most | size | address

// Box n is named .sn, and may list another section too. It has `extra` + 1 bytes in one layout,
// which its written number agrees with.
data Part { extra: Few, written: Written, also_names: Few? }

// A section .sn, which starts `shift` bytes above box n's start in that layout, wrapping around.
data Listed { name: Few, shift: Offset, extra: Few, load_shift: Offset? }

// A section or a load image. `run` is where the section runs.
data Piece { name: Int, start: Int, end: Int, run: Int }

fn drawn_borders(parts: [Part]) -> List<Int> {
  List.filled_by(parts.size + 1, count => parts[..count].sum(part => part.extra + 1))
}

fn box_name(parts: [Part], box: Int) -> Text {
  if parts[box].also_names is some(other) { ".s{box} .s{other}" } else { ".s{box}" }
}

fn hex(address: Int) -> Text { "0x{address.hex(4).upper_ascii()}" }

fn drawing(parts: [Part], direction: Direction) -> Text {
  rule = "+{"-".repeat(20)}+"
  var rows: List<Text> = ["{rule} 0x0000"]
  for box, part in parts {
    size = match part.written {
      :least => "min {part.extra + 1}B"
      :most => "max {part.extra + 1}B"
      :size => "{part.extra + 1}B"
      :nothing | :address => ""
    }

    rows.push("|{"{box_name(parts, box)} {size}".pad_end(20)}|")
    has_address = part.written == :address or box == parts.size - 1
    rows.push(
      if has_address { "{rule} {hex(drawn_borders(parts)[box + 1])} (first)" } else { rule }
    )
  }

  (if direction == :upward { rows.reversed() } else { rows }).join("\n")
}

// Every list of borders, from the lowest, that the drawing allows.
fn layouts_of(parts: [Part]) -> List<List<Int>> {
  drawn = drawn_borders(parts)
  var layouts: List<List<Int>> = [[0]]
  for box, part in parts {
    var longer = List<List<Int>>()
    for layout in layouts {
      for end in layout[box] + 1..=drawn[parts.size] {
        is_allowed = match part.written {
          :nothing => true
          :least => end - layout[box] >= part.extra + 1
          :most => end - layout[box] <= part.extra + 1
          :size => end - layout[box] == part.extra + 1
          :address => end == drawn[box + 1]
        }

        if is_allowed { longer.push(layout + [end]) }
      }
    }

    layouts = longer
  }

  layouts.filter(layout => layout[parts.size] == drawn[parts.size])
}

fn Piece.text(self) -> Text {
  ".s{@name}{if @start == @run { "" } else { " (load image)" }} at {hex(@start)} to {hex(@end - 1)}"
}

// The boxes between the two known borders that an address is between.
fn boxes_around(address: Int, layouts: [List<Int>]) -> List<Int> {
  first = layouts[0]
  known = List
    .filled_by(first.size, border => Int(border))
    .filter(border => layouts.all(layout => layout[border] == first[border]))
  above = known.partition_point(border => first[border] <= address)
  List.filled_by(known[above] - known[above - 1], step => known[above - 1] + step)
}

// `lines` are those about sections that can't lie in their boxes.
data Verdict { passes: Bool, lines: List<Text> }

fn judge(parts: [Part], pieces: [Piece]) -> Verdict {
  all = layouts_of(parts)
  var passes = true, lines = List<Text>(), layouts = copy all, at_home = Set<Int>()
  for piece in pieces.sorted_by(piece => piece.start) {
    around = boxes_around(piece.start, all)
    homes = around.filter(box => box == piece.name or parts[box].also_names == piece.name)
    if not homes.is_empty() { at_home.add(piece.name) }
    sizes = if homes is [box] { all.map(layout => layout[box + 1] - layout[box]) } else { [] }
    is_larger = sizes.max() is some(size) and sizes.min() == size and piece.end - piece.start > size
    if is_larger or piece.end > all[0][around[around.size - 1] + 1] {
      passes = false
      continue
    }

    [box] = homes else continue
    if piece.start != piece.run and boxes_around(piece.run, all) == around { continue }
    holding = layouts.filter(layout => layout[box] <= piece.start < layout[box + 1])
    name = box_name(parts, box)
    match holding.map(layout => layout[box + 1]).max() {
      none => lines.push("misplaced: {piece.text()} isn't in the box named {name}")
      some(end) if end < piece.end => lines.push(
        "overrun: {piece.text()} runs at least {piece.end - end} B past the end of {name}"
      )
      some(_) => layouts = holding.filter(layout => piece.end <= layout[box + 1])
    }
  }

  for name, copies in pieces.group_by(piece => piece.name) {
    if at_home.has(name) { continue }
    box = List
        .filled_by(parts.size, box => Int(box))
        .first_where(box => box == name or parts[box].also_names == name)
      else continue
    lines.push("misplaced: {copies[0].text()} isn't in the box named {box_name(parts, box)}")
  }

  shares_a_byte = pieces.any(one => pieces.count(other => other.start <= one.start < other.end) > 1)
  Verdict { passes: passes and lines.is_empty() and not shares_a_byte, lines }
}

test "a build passes just when the borders can be placed around its sections" (
  four: [Part; 4],
  left_out: Few,
  three: [Listed; 3],
  direction: Direction,
) {
  parts = four[left_out % 3..]
  borders = drawn_borders(parts)
  map = map_of(drawing(parts, direction))
  var list = "", pieces = List<Piece>()
  for listed in three {
    base = borders[min(listed.name, parts.size)]
    run = (base + listed.shift) % borders[parts.size]
    load = (base + (listed.load_shift else listed.shift)) % borders[parts.size]
    list.add(".s{listed.name} {run} {listed.extra + 1} {load}\n")
    for start in Set.of([run, load]) {
      pieces.push(Piece { name: listed.name, start, end: start + listed.extra + 1, run })
    }

    found = comparison_of(map, list).problems
    lines = found
      .map(problem => "{problem.kind.name}: {problem.message}")
      .filter(line => line.contains("runs at least") or line.contains("isn't in the box"))
    verdict = judge(parts, pieces)
    expect found.is_empty() == verdict.passes
    expect lines.sorted() == verdict.lines.sorted()
  }
}
