import ./labels { Bound, Byte, Extent, Meaning }

test "gathers names, gaps, numbers, hints and views" {
  diagram = read_diagram(`
    high addresses
    +----------+-----+-------+
    | Reserved |     | A 1K  |
    +----------+--.  +-------+
    |          |   \ | ...   |
    +----------+    \+-------+ 0x400
    `)
  expect diagram.boxes == [
    [Box { name: "Reserved", is_gap: false }, Box { name: "(unnamed)", is_gap: false }],
    [Box { name: "A", is_gap: false }, Box { name: "(gap)", is_gap: true }],
  ]
  expect diagram.labels.map(label => label.text) == ["1K", "0x400"]
  expect diagram.hints == [Hint { tower: 0, is_high_at_top: true }]
  expect diagram.views.map(view => diagram.enlarged_name(view)) == ["Reserved"]
}

// The rest words a size in generated ways, and puts it in or beside a box.
type Count = Int where 1 <= it <= 2048
type Noun = page | pages | sector | sectors | block | blocks | bank | banks
type Place = inside | left | right

table Link | text: Str {
  of       | "of"
  letter   | "x"
  sign     | "×"
}

table Prefix | text: Str | bound: Bound? {
  nothing    | ""        | :exactly
  least_word | "min "    | :at_least
  least_sign | ">= "     | :at_least
  most       | "up to "  | :at_most
  rough      | "~"       | none
}

// As in "2 pages of", "pages of" and "2 x".
type Group = counted(Count, Noun, Link) | uncounted(Noun, Link) | times(Count)

type Unit = word | words

data Wording {
  prefix: Prefix,
  outer: Group?,
  inner: Group?,
  kibibytes: Count,
  unit: Unit?,
  has_commas: Bool,
  is_spread: Bool,
}

fn Wording.groups(self) -> List<Group> { [@outer, @inner].filter_map(group => group) }

fn Wording.number(self, count: Count) -> Text {
  if @has_commas { count.with_commas() } else { "{count}" }
}

fn Wording.text(self) -> Text {
  var words = List<Text>()
  for group in @groups() {
    words += match group {
      :counted(count, noun, link) => [@number(count), noun.name, link.text]
      :uncounted(noun, link) => [noun.name, link.text]
      :times(count) => [@number(count), "x"]
    }
  }

  words.push("{@kibibytes} KB")
  if @unit is some(unit) { words.push(unit.name) }
  "{@prefix.text}{words.join(if @is_spread { "  " } else { " " })}"
}

// What the wording tells a person about the size of the whole box.
fn Wording.extent(self) -> Extent? {
  if @unit is not none { return none }
  var bytes: i128 = @kibibytes * 1024
  for group in @groups() {
    (:counted(count, _, _) | :times(count)) = group else return none
    bytes *= count
  }

  Extent { box: 0, bytes, bound: try @prefix.bound }
}

// A box called Log, with some text in or beside it.
fn box_with(text: Str, place: Place) -> Diagram {
  (left, inside, right) = match place {
    :left => (text, "", "")
    :inside => ("", text, "")
    :right => ("", "", text)
  }

  rule = "{" ".repeat(71)}+{"-".repeat(75)}+"
  read_diagram("{rule}\n{left.pad_start(70)} | Log {inside.pad_end(70)}| {right}\n{rule}")
}

test "a box gets the size that its wording gives to the whole of it, or none" (
  wording: Wording,
  place: Place,
) {
  diagram = box_with(wording.text(), place)

  // Limits, and counts with no noun, are only read inside a box.
  is_readable = place == :inside
    or (wording.prefix == :nothing and wording.groups().last() is not some(:times(_)))
  sizes: List<Meaning> = if is_readable and wording.extent() is some(extent) {
    [:size(extent)]
  } else {
    []
  }

  expect diagram.labels.map(label => label.meaning) == sizes
  expect diagram.notes.is_empty() == (place == :inside or not sizes.is_empty())

  // A name has no marks.
  unread = if sizes.is_empty() and place == :inside { wording.text() } else { "" }
  words = "Log {unread}".replace("~", "").replace(">=", "").replace("×", "").words().list()
  expect diagram.boxes[0][0].name == words.join(" ")
}

// The ways to say that the size # is a least one.
const least_forms: List<Text> = [
  "min #", "Min. #", "minimum: #", "min size #", "size min #", "at least #", ">= #", "(min #)",
  "# min", "# minimum", "# (min)", "# (Min.)",
]

fn limit_forms(bound: Bound) -> List<Text> {
  match bound {
    :exactly => ["#"]
    :at_least => least_forms
    :at_most => least_forms.map(form => {
      form
        .replace("inimum", "aximum")
        .replace("in", "ax")
        .replace("least", "most")
        .replace(">", "<")
    }) + ["up to #"]
  }
}

test "each limit goes with its own size, and isn't part of the name" {
  (first, second) =
    each((Bound.at_least, Bound.at_most), (:at_most, :at_least), (:exactly, :at_most))
  one = each(limit_forms(first)).replace("#", "1K")
  other = each(limit_forms(second)).replace("#", each("8K", "0x2000", "4 x 2K"))
  if other == "up to 0x2000" { return }  // That's a last byte.
  diagram = box_with("{one}{each(" ", ", ")}{other}", :inside)
  expect diagram.boxes[0][0].name == "Log"
  expect diagram.labels.map(label => label.meaning) == [
    :size(Extent { box: 0, bytes: 1024, bound: first }),
    :size(Extent { box: 0, bytes: 8192, bound: second }),
  ]
}

test "a limit beside a box gets a note, and is never an exact size" {
  text = each(limit_forms(each(Bound.at_least, :at_most))).replace("#", "1K")
  diagram = box_with(text.replace(" ", each(" ", "  ")), each(Place.left, :right))
  expect diagram.labels.is_empty() and diagram.notes.size == 1
}

// The byte that each address is marked as.
fn marked_bytes(diagram: Diagram) -> List<Byte?> {
  diagram.labels.map(label => {
    :address(address) = label.meaning else panic("expected an address")
    address.byte
  })
}

test "words that say which byte an address is are obeyed, and aren't part of the name" {
  (byte, end, ordinal) = each((Byte.first, "start", "first"), (:last, "End", "Last"))
  noun = each("byte", "address", "addr")
  text = each(
    "{end} #",
    "{end} address: #",
    "{end}s at #",
    "{end}s @ #",
    "{ordinal} {noun} #",
    "{if byte == :first { "from" } else { each("to", "up to") }} {each("", "address ")}#",
    "# ({ordinal})",
    "# ({ordinal} {noun})",
  )
  diagram = box_with(text.replace("#", "0x108"), :inside)
  expect marked_bytes(diagram) == [some(byte)]
  expect diagram.boxes[0][0].name == "Log"
}

test "first or last marks an address on a border only if it's said of a byte" {
  byte = each(Byte.all)
  noun = each("", " byte", " address", " page", " sector", " 4K", " half ends", " of the banks")
  diagram = read_diagram("+---+\n| A |\n+---+ 0x108 ({byte.name}{noun})")
  expect marked_bytes(diagram)
    == [if noun is "" | " byte" | " address" { some(byte) } else { none }]
}

test "an address is an offset just when it has a plus sign, wherever it's written" {
  (place, sign) = (each(Place.all), each("", "+"))
  (text, values): (Str, List<i128>) = each(
    ("#0x400 (first)", [0x400]),
    ("#0x400 - 0x7FF", [0x400, 0x7FF]),
    ("#0x400..#0x7FF", [0x400, 0x7FF]),
    ("@ #0x400", [0x400]),
  )
  found = box_with(text.replace("#", sign), place).labels.map(label => {
    :address(address) = label.meaning else panic("expected an address")
    (i128(address.value), address.is_offset)
  })

  expect found == values.map(value => (value, sign == "+"))
}

test "a hex number that's added to something is neither an address nor a size" {
  expect box_with("{each("", "@ ", "at ")}BASE{each("+", " + ")}0x400", each(Place.all)).labels
    .is_empty()
}

test "whether a box is a gap doesn't depend on how its numbers are written" (wording: Wording) {
  others = ["size: 4K", "max. 4K", "4K (min.)", "0x100 .. 0x1FF", "start: 0x100", "2K pages"]
  for (name, is_gap) in [
    ("Reserved", true),
    ("<unused>", true),
    ("reserved/unused", true),
    ("...", true),
    ("~~~", true),
    ("", false),
    ("Free", false),
    ("Reserved for the radio", false),
  ] {
    for numbers in [wording.text()] + others.map(text => Text(text)) {
      rule = "+{"-".repeat(100)}+"
      diagram = read_diagram("{rule}\n|{"{name} {numbers}".pad_end(100)}|\n{rule}")
      expect diagram.boxes[0][0].is_gap == is_gap
    }
  }
}

test "a phrase that's split over lines never gives the size of a piece" (wording: Wording) {
  words = Wording { ..wording, prefix: :nothing, unit: none }.text().words().list()
  rule = "+{"-".repeat(70)}+"
  for split in 1..words.size - 1 {
    rows = [words[..split], words[split..]].map(row => "|{row.join(" ").pad_end(70)}|")
    expect read_diagram("{rule}\n{rows.join("\n")}\n{rule}").labels.is_empty()
  }
}

test "a size that's multiplied by something unread is no size" {
  sign = each("x", "×")
  text = each("{each("N", "0x10", "1.5")} {sign} 4K", "4K {each(sign, "*")} 8")
  expect box_with(text, each(Place.all)).labels.all(label => label.meaning is not :size(_))
}
