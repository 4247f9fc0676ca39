// Words a size in generated ways, and puts it in or beside a box.
import ./helpers { Spot, box_of, log_with }
import ./labels { Bound, Extent, Meaning }

type Count = Int where 1 <= it <= 2048
type Noun = page | pages | sector | sectors | block | blocks | bank | banks

table Link | text: Str {
  of       | "of"
  letter   | "x"
  sign     | "×"
}

table Prefix | text: Str | bound: Bound? {
  nothing    | ""        | :exactly
  least_word | "min "    | :at_least
  least_sign | ">= "     | :at_least
  most       | "up to "  | :at_most
  rough      | "~"       | none
}

// As in "2 pages of", "pages of" and "2 x".
type Group = counted(Count, Noun, Link) | uncounted(Noun, Link) | times(Count)

type Unit = word | words

data Wording {
  prefix: Prefix,
  outer: Group?,
  inner: Group?,
  kibibytes: Count,
  unit: Unit?,
  has_commas: Bool,
  is_spread: Bool,
}

fn Wording.groups(self) -> List<Group> { [@outer, @inner].filter_map(group => group) }

fn Wording.number(self, count: Count) -> Text {
  if @has_commas { count.with_commas() } else { "{count}" }
}

fn Wording.text(self) -> Text {
  var words = List<Text>()
  for group in @groups() {
    words += match group {
      :counted(count, noun, link) => [@number(count), noun.name, link.text]
      :uncounted(noun, link) => [noun.name, link.text]
      :times(count) => [@number(count), "x"]
    }
  }

  words.push("{@kibibytes} KB")
  if @unit is some(unit) { words.push(unit.name) }
  "{@prefix.text}{words.join(if @is_spread { "  " } else { " " })}"
}

// What the wording tells a person about the size of the whole box.
fn Wording.extent(self) -> Extent? {
  if @unit is not none { return none }
  var bytes: i128 = @kibibytes * 1024
  for group in @groups() {
    (:counted(count, _, _) | :times(count)) = group else return none
    bytes *= count
  }

  Extent { box: 0, bytes, bound: try @prefix.bound }
}

test "a box gets the size that its wording gives to the whole of it, or none" (
  wording: Wording,
  spot: Spot,
) {
  diagram = log_with(wording.text(), spot)

  // Limits, and counts with no noun, are only read inside a box.
  is_readable = spot == :inside
    or (wording.prefix == :nothing and wording.groups().last() is not some(:times(_)))
  sizes: List<Meaning> = if is_readable and wording.extent() is some(extent) {
    [:size(extent)]
  } else {
    []
  }

  expect diagram.labels.map(label => label.meaning) == sizes
  expect diagram.notes.is_empty() == (spot == :inside or not sizes.is_empty())

  // A name has no marks.
  unread = if sizes.is_empty() and spot == :inside { wording.text() } else { "" }
  words = "Log {unread}".replace("~", "").replace(">=", "").replace("×", "").words().list()
  expect diagram.boxes[0][0].name == words.join(" ")
}

test "whether a box is a gap doesn't depend on how its numbers are written" (wording: Wording) {
  others = ["size: 4K", "max. 4K", "4K (min.)", "0x100 .. 0x1FF", "start: 0x100", "2K pages"]
  for (name, is_gap) in [
    ("Reserved", true),
    ("<unused>", true),
    ("reserved/unused", true),
    ("...", true),
    ("~~~", true),
    ("", false),
    ("Free", false),
    ("Reserved for the radio", false),
  ] {
    for numbers in [wording.text()] + others.map(text => Text(text)) {
      expect box_of("{name} {numbers}").boxes[0][0].is_gap == is_gap
    }
  }
}

test "a phrase that's split over lines never gives the size of a piece" (wording: Wording) {
  words = Wording { ..wording, prefix: :nothing, unit: none }.text().words().list()
  for split in 1..words.size - 1 {
    expect box_of("{words[..split].join(" ")}\n{words[split..].join(" ")}").labels.is_empty()
  }
}

test "a size that's multiplied by something unread is no size" {
  sign = each("x", "×")
  text = each("{each("N", "0x10", "1.5")} {sign} 4K", "4K {each(sign, "*")} 8")
  expect log_with(text, each(Spot.all)).labels.all(label => label.meaning is not :size(_))
}
