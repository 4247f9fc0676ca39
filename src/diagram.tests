import ./helpers { Spot, box_of, log_with }
import ./labels { Bound, Byte, Extent, Meaning }

test "gathers names, gaps, numbers, hints and views" {
  diagram = read_diagram(`
    high addresses
    +----------+-----+-------+
    | Reserved |     | A 1K  |
    +----------+--.  +-------+
    |          |   \ | ...   |
    +----------+    \+-------+ 0x400
    `)
  expect diagram.boxes == [
    [Box { name: "Reserved", is_gap: false }, Box { name: "(unnamed)", is_gap: false }],
    [Box { name: "A", is_gap: false }, Box { name: "(gap)", is_gap: true }],
  ]
  expect diagram.labels.map(label => label.text) == ["1K", "0x400"]
  expect diagram.hints == [Hint { tower: 0, is_high_at_top: true }]
  expect diagram.views.map(view => diagram.enlarged_name(view)) == ["Reserved"]
}

// The rest words a size in generated ways, and puts it in or beside a box.
type Count = Int where 1 <= it <= 2048
type Noun = page | pages | sector | sectors | block | blocks | bank | banks

table Link | text: Str {
  of       | "of"
  letter   | "x"
  sign     | "×"
}

table Prefix | text: Str | bound: Bound? {
  nothing    | ""        | :exactly
  least_word | "min "    | :at_least
  least_sign | ">= "     | :at_least
  most       | "up to "  | :at_most
  rough      | "~"       | none
}

// As in "2 pages of", "pages of" and "2 x".
type Group = counted(Count, Noun, Link) | uncounted(Noun, Link) | times(Count)

type Unit = word | words

data Wording {
  prefix: Prefix,
  outer: Group?,
  inner: Group?,
  kibibytes: Count,
  unit: Unit?,
  has_commas: Bool,
  is_spread: Bool,
}

fn Wording.groups(self) -> List<Group> { [@outer, @inner].filter_map(group => group) }

fn Wording.number(self, count: Count) -> Text {
  if @has_commas { count.with_commas() } else { "{count}" }
}

fn Wording.text(self) -> Text {
  var words = List<Text>()
  for group in @groups() {
    words += match group {
      :counted(count, noun, link) => [@number(count), noun.name, link.text]
      :uncounted(noun, link) => [noun.name, link.text]
      :times(count) => [@number(count), "x"]
    }
  }

  words.push("{@kibibytes} KB")
  if @unit is some(unit) { words.push(unit.name) }
  "{@prefix.text}{words.join(if @is_spread { "  " } else { " " })}"
}

// What the wording tells a person about the size of the whole box.
fn Wording.extent(self) -> Extent? {
  if @unit is not none { return none }
  var bytes: i128 = @kibibytes * 1024
  for group in @groups() {
    (:counted(count, _, _) | :times(count)) = group else return none
    bytes *= count
  }

  Extent { box: 0, bytes, bound: try @prefix.bound }
}

test "a box gets the size that its wording gives to the whole of it, or none" (
  wording: Wording,
  spot: Spot,
) {
  diagram = log_with(wording.text(), spot)

  // Limits, and counts with no noun, are only read inside a box.
  is_readable = spot == :inside
    or (wording.prefix == :nothing and wording.groups().last() is not some(:times(_)))
  sizes: List<Meaning> = if is_readable and wording.extent() is some(extent) {
    [:size(extent)]
  } else {
    []
  }

  expect diagram.labels.map(label => label.meaning) == sizes
  expect diagram.notes.is_empty() == (spot == :inside or not sizes.is_empty())

  // A name has no marks.
  unread = if sizes.is_empty() and spot == :inside { wording.text() } else { "" }
  words = "Log {unread}".replace("~", "").replace(">=", "").replace("×", "").words().list()
  expect diagram.boxes[0][0].name == words.join(" ")
}

// The ways to say that the size # is a least one.
const least_forms: List<Text> = [
  "min #", "Min. #", "minimum: #", "min size #", "size min #", "at least #", ">= #", "(min #)",
  "# min", "# minimum", "# (min)", "# (Min.)",
]

fn limit_forms(bound: Bound) -> List<Text> {
  match bound {
    :exactly => ["#"]
    :at_least => least_forms
    :at_most => least_forms.map(form => {
      form
        .replace("inimum", "aximum")
        .replace("in", "ax")
        .replace("least", "most")
        .replace(">", "<")
    }) + ["up to #"]
  }
}

test "each limit goes with its own size, and isn't part of the name" {
  (first, second) =
    each((Bound.at_least, Bound.at_most), (:at_most, :at_least), (:exactly, :at_most))
  one = each(limit_forms(first)).replace("#", "1K")
  other = each(limit_forms(second)).replace("#", each("8K", "0x2000", "4 x 2K"))
  if other == "up to 0x2000" { return }  // That's a last byte.
  diagram = log_with("{one}{each(" ", ", ")}{other}", :inside)
  expect diagram.boxes[0][0].name == "Log"
  expect diagram.labels.map(label => label.meaning) == [
    :size(Extent { box: 0, bytes: 1024, bound: first }),
    :size(Extent { box: 0, bytes: 8192, bound: second }),
  ]
}

test "a limit beside a box gets a note, and is never an exact size" {
  text = each(limit_forms(each(Bound.at_least, :at_most))).replace("#", "1K")
  diagram = log_with(text.replace(" ", each(" ", "  ")), each(Spot.left, :right))
  expect diagram.labels.is_empty() and diagram.notes.size == 1
}

// The byte that each address is marked as.
fn marked_bytes(diagram: Diagram) -> List<Byte?> {
  diagram.labels.map(label => {
    :address(address) = label.meaning else panic("expected an address")
    address.byte
  })
}

test "words that say which byte an address is are obeyed, and aren't part of the name" {
  (byte, end, ordinal) = each((Byte.first, "start", "first"), (:last, "End", "Last"))
  noun = each("byte", "address", "addr")
  text = each(
    "{end} #",
    "{end} address: #",
    "{end}s at #",
    "{end}s @ #",
    "{ordinal} {noun} #",
    "{if byte == :first { "from" } else { each("to", "up to") }} {each("", "address ")}#",
    "# ({ordinal})",
    "# ({ordinal} {noun})",
  )
  diagram = log_with(text.replace("#", "0x108"), :inside)
  expect marked_bytes(diagram) == [some(byte)]
  expect diagram.boxes[0][0].name == "Log"
}

test "first or last marks an address on a border only if it's said of a byte" {
  byte = each(Byte.all)
  noun = each("", " byte", " address", " page", " sector", " 4K", " half ends", " of the banks")
  diagram = read_diagram("+---+\n| A |\n+---+ 0x108 ({byte.name}{noun})")
  expect marked_bytes(diagram)
    == [if noun is "" | " byte" | " address" { some(byte) } else { none }]
}

test "an address is an offset just when it has a plus sign, wherever it's written" {
  (spot, sign) = (each(Spot.all), each("", "+"))
  (text, values): (Str, List<i128>) = each(
    ("#0x400 (first)", [0x400]),
    ("#0x400 - 0x7FF", [0x400, 0x7FF]),
    ("#0x400..#0x7FF", [0x400, 0x7FF]),
    ("@ #0x400", [0x400]),
  )
  found = log_with(text.replace("#", sign), spot).labels.map(label => {
    :address(address) = label.meaning else panic("expected an address")
    (i128(address.value), address.is_offset)
  })

  expect found == values.map(value => (value, sign == "+"))
}

test "a hex number that's added to something is neither an address nor a size" {
  expect log_with("{each("", "@ ", "at ")}BASE{each("+", " + ")}0x400", each(Spot.all)).labels
    .is_empty()
}

test "whether a box is a gap doesn't depend on how its numbers are written" (wording: Wording) {
  others = ["size: 4K", "max. 4K", "4K (min.)", "0x100 .. 0x1FF", "start: 0x100", "2K pages"]
  for (name, is_gap) in [
    ("Reserved", true),
    ("<unused>", true),
    ("reserved/unused", true),
    ("...", true),
    ("~~~", true),
    ("", false),
    ("Free", false),
    ("Reserved for the radio", false),
  ] {
    for numbers in [wording.text()] + others.map(text => Text(text)) {
      expect box_of("{name} {numbers}").boxes[0][0].is_gap == is_gap
    }
  }
}

test "a phrase that's split over lines never gives the size of a piece" (wording: Wording) {
  words = Wording { ..wording, prefix: :nothing, unit: none }.text().words().list()
  for split in 1..words.size - 1 {
    expect box_of("{words[..split].join(" ")}\n{words[split..].join(" ")}").labels.is_empty()
  }
}

test "a size that's multiplied by something unread is no size" {
  sign = each("x", "×")
  text = each("{each("N", "0x10", "1.5")} {sign} 4K", "4K {each(sign, "*")} 8")
  expect log_with(text, each(Spot.all)).labels.all(label => label.meaning is not :size(_))
}

// The rest writes sizes that may not be exact.
fn inexact_note(text: Str) -> Text {
  "{text} isn't used, since it may not be this box's exact size"
}

fn messages(diagram: Diagram) -> List<Text> { diagram.notes.map(note => note.message) }

table Joint | text: Str {
  dash      | "-"
  slash     | "/"
  plus      | "+"
}

// One of the numbers of something like 4-8K.
table Term | text: Str       | is_size: Bool {
  digit    | "4"             | false
  zero     | "0"             | false
  digits   | "1024"          | false
  grouped  | "1,024"         | false
  decimal  | "1.5"           | false
  short    | "8K"            | true
  spaced   | "1.5 MiB"       | true
  product  | "2x8K"          | true
  pages    | "2 pages of 2K" | true
}

data Chain { has_dot: Bool, first: Term, rest: [(Joint, Term)?; 2], has_plus: Bool }

test "a size with a dot, a plus or another number stuck to it is just quoted in a note" (
  chain: Chain,
  spot: Spot,
  is_bracketed: Bool,
) {
  rest = chain.rest.filter_map(link => link)
  if not chain.first.is_size and not rest.any(link => link.1.is_size) { return }
  if rest.is_empty() and not chain.has_dot and not chain.has_plus { return }
  var text = "{if chain.has_dot { "." } else { "" }}{chain.first.text}"
  for (joint, term) in rest { text.add("{joint.text}{term.text}") }
  if chain.has_plus { text.add("+") }
  if text.contains("1024-1024") { return }  // That's a range of addresses.
  diagram = log_with(if is_bracketed { "({text})" } else { text }, spot)
  expect diagram.labels.is_empty() and diagram.boxes[0][0].name == "Log"
  expect messages(diagram) == [inexact_note(text)]
}

test "in a box, a hex number may be such a size" {
  text = each("0x400+", "0x400/0x800", "4K-0x2000", "0x400+0x100", "1K-.5K")
  diagram = log_with(text, :inside)
  expect diagram.labels.is_empty() and messages(diagram) == [inexact_note(text)]
}

test "a size is still used if nothing is stuck to it" {
  text = each("0 - 8K", "Bank1-8K", "...8K", "8K.", "8K - guard", "0x0-0x1FFF/8K", "8K/0x0-0x1FFF")
  diagram = log_with(text, :inside)
  expect diagram.labels.filter(label => label.meaning is :size(_)).map(label => label.meaning)
    == [:size(Extent { box: 0, bytes: 8192, bound: :exactly })]
  expect diagram.notes.is_empty()
}

test "a size on a border is read as an address, or not, whatever is stuck to it" {
  diagram = read_diagram("+---+ 640K+\n| A |\n+---+ 4-8K")
  expect diagram.labels.map(label => label.text) == ["640K"]
  expect messages(diagram)
    == ["8K isn't used, since it doesn't clearly belong to a border or a box"]
}

test "a gap is still one if its size isn't exact" {
  words = each("#", "min #", "# (max)", "size: #", "~#", "# words", "pages of #")
  text = words.replace("#", each("4-8K", "8K+", ".5K", "32/64K"))
  expect box_of("{each("Reserved", "...")} {text}").boxes[0][0].is_gap
}

test "no size in a box is used if a limit's word is on a line with no size" {
  word = each("min", "Max.", "(minimum)", "max @ 0x100")
  size = each("2K", "2 KiB", "0x800", "2x1K", "2 pages of 1K")
  (limited, sized) = ("Log {word}", "{each("", "size ", "max ")}{size}")
  diagram = box_of(each("{limited}\n{sized}", "{sized}\n\n{limited}"))
  expect diagram.labels.all(label => label.meaning is :address(_))
  expect messages(diagram) == [inexact_note(size)]
  expect diagram.boxes[0][0].name == box_of(limited).boxes[0][0].name
}

test "a limit's word beside any size leaves the other lines alone" {
  diagram = box_of("Log 2K\n{each("min 1K", "max 0x1000", "max ~4K", "min 1-2K")}")
  expect diagram.labels.first()?.meaning == :size(Extent { box: 0, bytes: 2048, bound: :exactly })
}

// Where a size is written, from a column of bars that's beside a tower.
type Stance = beyond | within | across | on_a_tick
type Row = Int where 0 <= it <= 9

test "a size beside a column of bars is a box's just if the column stays beside that box" (
  ends: [Row; 3],
  stance: Stance,
  has_heads: Bool,
  is_on_left: Bool,
) {
  [top, at, bottom] = ends.sorted() else panic("there are three")
  is_clear_of_ends =
    top + (if has_heads { 1 } else { 0 }) < at < bottom - (if has_heads { 1 } else { 0 })
  if at % 3 == 0 or not is_clear_of_ends { return }
  rows = List.filled_by(10, row => {
    bar = if row < top or row > bottom {
      " "
    } else if not has_heads or top < row < bottom {
      "|"
    } else if row == top {
      "^"
    } else {
      "v"
    }

    parts: List<Text> = match stance {
      _ if row != at => ["     ", bar, "      "]
      :beyond => ["     ", bar, " ", "64K", "  "]
      :within => [" ", "64K", " ", bar, "      "]
      :across => ["    ", "64K", "     "]
      :on_a_tick => ["     ", "+", "  ", "64K", " "]
    }

    tower = if row % 3 == 0 { "+---+" } else { "|   |" }
    if is_on_left { parts.reversed().join("") + tower } else { tower + parts.join("") }
  })

  diagram = read_diagram(rows.join("\n"))
  boxes = Set.of(
    List
      .filled_by(bottom + 1 - top, step => top + step)
      .filter(row => row % 3 != 0)
      .map(row => row / 3)
  )
  if boxes.size > 1 {
    expect diagram.labels.is_empty() and messages(diagram) == [inexact_note("64K")]
  } else {
    expect diagram.labels.size == 1 and diagram.notes.is_empty()
  }
}

test "another tower's wall, or a line far beyond a size, takes no size from a box" {
  drawing = each(
    "+---+     +---+\n| A | 8K  | C |\n+---+     |   |\n| B |     |   |\n+---+     +---+",
    "+---+         |\n| A | 8K      |\n+---+         |\n| B |         |\n+---+         |",
  )
  expect read_diagram(drawing).labels.map(label => label.text) == ["8K"]
}

// The rest draws a view's lines in other ways. [ and ] are a line's ends, and * is its shaft.
const lined_views = [
  `
    +---+ [*****] +---+
    | A |         | X |
    |   |         +---+
    |   |         | Y |
    +---+ [*****] +---+
    `,
  `
    +---+[]+---+
    | X |  | A |
    +---+  |   |
    | Y |  |   |
    +---+[]+---+
    `,
  `
    +---+  [ * * ]  +---+
    | A |           | X |
    +---+ --------- +---+
    `,
  `
    +---+                  [*] +---+
    | A |                 /    | X |
    +---+ 0x2000 [*******'     |   |
    | B |                      +---+
    +---+ 0x1000 [*******.     | Y |
                          \    |   |
                           \ ] +---+
    `,
  `
    +---+ [**] 64K [**] +---+
    | A |               | X |
    +---+ [**] 32K **** +---+
    `,
  `
    +---+ [*****] +---+
    | A |         | X |
    +---+         +---+
    `,
]

fn outcome(text: Str) -> (Diagram?, Text) {
  (read_diagram(text) catch e { return (none, e.message) }, "")
}

fn drawn_with(text: Str, left: Str, shaft: Str, right: Str) -> Text {
  text.replace("[", left).replace("*", shaft).replace("]", right)
}

test "a view's line is read as dashes, whatever its shaft and its ends" {
  (text, shaft) = (each(lined_views), each("-", "─", "=", "═", "━"))
  dashed = outcome(drawn_with(text, "-", "-", "-"))
  expect dashed.0?.views.size == 1 or dashed.1.starts_with("an enlarged view needs a line")
  (lefts, rights): (List<Str>, List<Str>) = (["<", "◄", "←"], [">", "►", "→"])
  for left in [shaft] + lefts + rights {
    for right in [shaft] + lefts + rights {
      // These would be arrows that lead from a number.
      is_headed_alike =
        (lefts.has(left) and rights.has(right)) or (left == shaft and right == shaft)
      if text.contains("64K") and not is_headed_alike { continue }
      if text.contains("0x") and rights.has(left) { continue }
      expect outcome(drawn_with(text, left, shaft, right)) == dashed
    }
  }
}

test "an arrow that leads from a label, or a sign in one, is no view's line" {
  shaft = each("-", "─", "=", "═", "━")
  (left, right) = each(("<", ">"), ("◄", "►"), ("←", "→"))
  label = each("0x2000", "SP", "0x2000 (first)", "<reset>", "top:", "+0x400")
  for middle in [
    "# ***]", "[*** #", "#]", "[#", "[* # *]", "#  *]", "SP *] #", "end = #", "end  =  #",
    "end == #", "= #", ">= #", "<= #", "# <",
  ] {
    text = drawn_with(middle, left, shaft, right).replace("#", label)
    blank = " ".repeat(text.char_count())
    diagram = read_diagram("+---+ {text} +---+\n| A | {blank} | B |\n+---+ {text} +---+")
    expect diagram.views.is_empty()
  }
}

test "an arrow that leads from an address still gives it to a tower, though a line passes behind" {
  diagram = read_diagram(`
    +---+ === 0x2000 =======> +---+
    | A |                     | X |
    +---+ <------ 0x1000 ---- +---+
    `)
  expect diagram.views.size == 1
  expect diagram.labels.map(label => label.tower) == [1, 0]
}

// The rest writes sums, in a box, beside one and on a border.
table Operand | text: Str       | is_size: Bool | is_size_name: Bool {
  letter      | "N"             | false         | false
  name        | "guard"         | false         | false
  call        | "sizeof(log)"   | false         | false
  size_name   | "BOOT_SIZE"     | false         | true
  length_name | "__hdr_Len"     | false         | true
  product     | "N * ROW_SIZE"  | false         | true
  size        | "8K"            | true          | false
  pages       | "2 pages of 1K" | true          | false
}

type Spacing = stuck | single | double | bracketed

fn sum_of(left: Str, sign: Str, right: Str, spacing: Spacing) -> Text {
  match spacing {
    :stuck => "{left}{sign}{right}"
    :single => "{left} {sign} {right}"
    :double => "{left}  {sign}  {right}"
    :bracketed => "({left}) {sign} ({right})"
  }
}

fn beside_border(text: Str) -> Diagram {
  blank = " ".repeat(text.char_count())
  read_diagram("{text} +---+\n{blank} | A |\n{blank} +---+")
}

// What's read of some text, in each place where it may stand.
fn readings_of(text: Str) -> List<Diagram> {
  Spot.all.map(spot => log_with(text, spot))
    + [read_diagram("+---+ {text}\n| A |\n+---+"), beside_border(text)]
}

test "no address or size comes from one term of a sum" {
  (other, sign, spacing) = (each(Operand.all), each("+", "*", "-", "−"), each(Spacing.all))
  for number in ["64K", "1.5 MiB", "0x1000", "2 x 4K", "3 pages of 2K", "0x100..0x1FF"] {
    is_size = not number.starts_with("0x")
    if sign == "-" and not other.is_size_name and not (other.is_size and is_size) { continue }
    for text in [
      sum_of(number, sign, other.text, spacing),
      sum_of(other.text, sign, number, spacing),
    ] {
      for diagram in readings_of(text) {
        expect (text, diagram.labels) == (text, [])

        // A number that isn't quoted is left in a name, perhaps as part of a word.
        is_in_name = diagram.boxes[0][0].name.contains(number.last_bytes(2))
        expect not diagram.notes.is_empty() or is_in_name or spacing == :stuck
      }
    }
  }
}

test "a term is quoted in the note for its place, and the box keeps its name" {
  (text, name, quoted): (Str, Str, List<Str>) = each(
    ("0x400 + N", "Log N", ["0x400"]),
    ("FLASH_SIZE - 4K", "Log FLASH_SIZE", ["4K"]),
    ("4K + 4K", "Log", ["4K", "4K"]),
    ("64K - 0x400", "Log", ["64K", "0x400"]),
    ("8K + guard", "Log guard", ["8K"]),
    ("N+ 2 * 4K", "Log N", ["2 * 4K"]),
    ("N* 4K", "Log N", ["4K"]),
    ("4K (max) + N", "Log N", ["4K"]),
    ("@ 0x100 +N", "Log N", ["0x100"]),
    ("0x1FF (last) - PAD_LEN", "Log PAD_LEN", ["0x1FF"]),
    ("+0x400 + N", "Log N", ["0x400"]),
    ("0x100-0x1FF + N", "Log N", ["0x100 - 0x1FF"]),
  )
  diagram = log_with(text, :inside)
  expect diagram.labels.is_empty() and diagram.boxes[0][0].name == name
  expect messages(diagram) == quoted.map(number => inexact_note(number))
  expect messages(log_with("N + 4K", each(Spot.left, :right)))
    == ["4K isn't used, since it doesn't clearly belong to a border or a box"]
}

test "no term is used though each has a name" {
  (one, other) = each(("60K", "4K"), ("0x1000", "0x400"))
  forms = ["# app", "app #", "app (#)"]
  text = "{each(forms).replace("#", one)} + {each(forms).replace("#", other)}"
  for diagram in readings_of(text) { expect diagram.labels.is_empty() }
}

test "a sum that's split over a box's lines gives no size" {
  words = each("64K - BOOT_SIZE", "N + 64K", "64K + guard", "APP_LEN - 64K")
    .words()
    .map(word => Text(word))
  split = each(1, 2)
  diagram = box_of("{words[..split].join(" ")}\n{words[split..].join(" ")}")
  expect diagram.labels.is_empty() and messages(diagram) == [inexact_note("64K")]
}

test "a sign that joins no terms leaves a number in use" {
  for text in [
    "16K - main image",
    "16K - SIZE",
    "16K - 1 of 2",
    ".text + .rodata 16K",
    "C++ 16K",
    "CM0+ 16K",
    "16K* see below",
    "** 16K **",
    "4 * 4K",
    "16K +0x400",
    "@ 0x100 - 16K",
    "16K - 0x100-0x40FF",
    "16K\n* vectors",
    "0x100-0x40FF .text + .rodata 16K",
    "16K*\n0x100-0x40FF",
  ] {
    diagram = box_of(text)
    expect diagram.labels.any(label => label.meaning is :size(Extent { bytes: 16_384, .. }))
    expect diagram.notes.is_empty()
  }

  for text in [
    "0x100 - top of RAM",
    "0x100 STACK_SIZE",
    "0x100 --- STACK_SIZE",
    "0x100  +0x0",
    "SP  +4K",
    "/* 0x100 */",
    "0x100* at reset",
    "0x100 top of .data + .bss",
  ] {
    diagram = beside_border(text)
    expect not diagram.labels.is_empty() and diagram.notes.is_empty()
  }
}
