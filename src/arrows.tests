import ./diagram { Diagram, read_diagram }

// In these drawings, [ and ] are a line's ends, and * is its shaft.
const lined_views = [
  `
    +---+ [*****] +---+
    | A |         | X |
    |   |         +---+
    |   |         | Y |
    +---+ [*****] +---+
    `,
  `
    +---+[]+---+
    | X |  | A |
    +---+  |   |
    | Y |  |   |
    +---+[]+---+
    `,
  `
    +---+  [ * * ]  +---+
    | A |           | X |
    +---+ --------- +---+
    `,
  `
    +---+                  [*] +---+
    | A |                 /    | X |
    +---+ 0x2000 [*******'     |   |
    | B |                      +---+
    +---+ 0x1000 [*******.     | Y |
                          \    |   |
                           \ ] +---+
    `,
  `
    +---+ [**] 64K [**] +---+
    | A |               | X |
    +---+ [**] 32K **** +---+
    `,
  `
    +---+ [*****] +---+
    | A |         | X |
    +---+         +---+
    `,
]

fn outcome(text: Str) -> (Diagram?, Text) {
  (read_diagram(text) catch e { return (none, e.message) }, "")
}

fn drawn_with(text: Str, left: Str, shaft: Str, right: Str) -> Text {
  text.replace("[", left).replace("*", shaft).replace("]", right)
}

test "a view's line is read as dashes, whatever its shaft and its ends" {
  (text, shaft) = (each(lined_views), each("-", "─", "=", "═", "━"))
  dashed = outcome(drawn_with(text, "-", "-", "-"))
  expect dashed.0?.views.size == 1 or dashed.1.starts_with("an enlarged view needs a line")
  (lefts, rights): (List<Str>, List<Str>) = (["<", "◄", "←"], [">", "►", "→"])
  for left in [shaft] + lefts + rights {
    for right in [shaft] + lefts + rights {
      // These would be arrows that lead from a number.
      is_headed_alike =
        (lefts.has(left) and rights.has(right)) or (left == shaft and right == shaft)
      if text.contains("64K") and not is_headed_alike { continue }
      if text.contains("0x") and rights.has(left) { continue }
      expect outcome(drawn_with(text, left, shaft, right)) == dashed
    }
  }
}

test "an arrow that leads from a label, or a sign in one, is no view's line" {
  shaft = each("-", "─", "=", "═", "━")
  (left, right) = each(("<", ">"), ("◄", "►"), ("←", "→"))
  label = each("0x2000", "SP", "0x2000 (first)", "<reset>", "top:", "+0x400")
  for middle in [
    "# ***]", "[*** #", "#]", "[#", "[* # *]", "#  *]", "SP *] #", "end = #", "end  =  #",
    "end == #", "= #", ">= #", "<= #", "# <",
  ] {
    text = drawn_with(middle, left, shaft, right).replace("#", label)
    blank = " ".repeat(text.char_count())
    diagram = read_diagram("+---+ {text} +---+\n| A | {blank} | B |\n+---+ {text} +---+")
    expect diagram.views.is_empty()
  }
}

test "an arrow that leads from an address still gives it to a tower, though a line passes behind" {
  diagram = read_diagram(`
    +---+ === 0x2000 =======> +---+
    | A |                     | X |
    +---+ <------ 0x1000 ---- +---+
    `)
  expect diagram.views.size == 1
  expect diagram.labels.map(label => label.tower) == [1, 0]
}
