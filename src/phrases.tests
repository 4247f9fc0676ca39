import ./diagram { Diagram, read_diagram }
import ./helpers { Spot, box_of, inexact_message, log_with, messages }
import ./labels { Extent }

// Offsets.

test "an address is an offset just when it has a plus sign, wherever it's written" {
  (spot, sign) = (each(Spot.all), each("", "+"))
  (text, values): (Str, List<i128>) = each(
    ("#0x400 (first)", [0x400]),
    ("#0x400 - 0x7FF", [0x400, 0x7FF]),
    ("#0x400..#0x7FF", [0x400, 0x7FF]),
    ("@ #0x400", [0x400]),
  )
  found = log_with(text.replace("#", sign), spot).labels.map(label => {
    :address(address) = label.meaning else panic("expected an address")
    (i128(address.value), address.is_offset)
  })

  expect found == values.map(value => (value, sign == "+"))
}

test "a hex number that's added to something is neither an address nor a size" {
  expect log_with("{each("", "@ ", "at ")}BASE{each("+", " + ")}0x400", each(Spot.all)).labels
    .is_empty()
}

// Fragments.

table Joint | text: Str {
  dash      | "-"
  slash     | "/"
  plus      | "+"
}

// One of the numbers of something like 4-8K.
table Term | text: Str       | is_size: Bool {
  digit    | "4"             | false
  zero     | "0"             | false
  digits   | "1024"          | false
  grouped  | "1,024"         | false
  decimal  | "1.5"           | false
  short    | "8K"            | true
  spaced   | "1.5 MiB"       | true
  product  | "2x8K"          | true
  pages    | "2 pages of 2K" | true
}

data Chain { has_dot: Bool, first: Term, rest: [(Joint, Term)?; 2], has_plus: Bool }

test "a size with a dot, a plus or another number stuck to it is just quoted in a note" (
  chain: Chain,
  spot: Spot,
  is_bracketed: Bool,
) {
  rest = chain.rest.filter_map(link => link)
  if not chain.first.is_size and not rest.any(link => link.1.is_size) { return }
  if rest.is_empty() and not chain.has_dot and not chain.has_plus { return }
  var text = "{if chain.has_dot { "." } else { "" }}{chain.first.text}"
  for (joint, term) in rest { text.add("{joint.text}{term.text}") }
  if chain.has_plus { text.add("+") }
  if text.contains("1024-1024") { return }  // That's a range of addresses.
  diagram = log_with(if is_bracketed { "({text})" } else { text }, spot)
  expect diagram.labels.is_empty() and diagram.boxes[0][0].name == "Log"
  expect messages(diagram) == [inexact_message(text)]
}

test "in a box, a hex number may be such a size" {
  text = each("0x400+", "0x400/0x800", "4K-0x2000", "0x400+0x100", "1K-.5K")
  diagram = log_with(text, :inside)
  expect diagram.labels.is_empty() and messages(diagram) == [inexact_message(text)]
}

test "a size is still used if nothing is stuck to it" {
  text = each("0 - 8K", "Bank1-8K", "...8K", "8K.", "8K - guard", "0x0-0x1FFF/8K", "8K/0x0-0x1FFF")
  diagram = log_with(text, :inside)
  expect diagram.labels.filter(label => label.meaning is :size(_)).map(label => label.meaning)
    == [:size(Extent { box: 0, bytes: 8192, bound: :exactly })]
  expect diagram.notes.is_empty()
}

test "a size on a border is read as an address, or not, whatever is stuck to it" {
  diagram = read_diagram("+---+ 640K+\n| A |\n+---+ 4-8K")
  expect diagram.labels.map(label => label.text) == ["640K"]
  expect messages(diagram)
    == ["8K isn't used, since it doesn't clearly belong to a border or a box"]
}

test "a gap is still one if its size isn't exact" {
  words = each("#", "min #", "# (max)", "size: #", "~#", "# words", "pages of #")
  text = words.replace("#", each("4-8K", "8K+", ".5K", "32/64K"))
  expect box_of("{each("Reserved", "...")} {text}").boxes[0][0].is_gap
}

// Sums.

// The other term of a sum.
table Operand | text: Str       | is_size: Bool | is_size_name: Bool {
  letter      | "N"             | false         | false
  name        | "guard"         | false         | false
  call        | "sizeof(log)"   | false         | false
  size_name   | "BOOT_SIZE"     | false         | true
  length_name | "__hdr_Len"     | false         | true
  product     | "N * ROW_SIZE"  | false         | true
  size        | "8K"            | true          | false
  pages       | "2 pages of 1K" | true          | false
}

type Spacing = stuck | single | double | bracketed

fn sum_of(left: Str, sign: Str, right: Str, spacing: Spacing) -> Text {
  match spacing {
    :stuck => "{left}{sign}{right}"
    :single => "{left} {sign} {right}"
    :double => "{left}  {sign}  {right}"
    :bracketed => "({left}) {sign} ({right})"
  }
}

fn beside_border(text: Str) -> Diagram {
  blank = " ".repeat(text.char_count())
  read_diagram("{text} +---+\n{blank} | A |\n{blank} +---+")
}

// What's read of some text, in each place where it may stand.
fn readings_of(text: Str) -> List<Diagram> {
  Spot.all.map(spot => log_with(text, spot))
    + [read_diagram("+---+ {text}\n| A |\n+---+"), beside_border(text)]
}

test "no address or size comes from one term of a sum" {
  (other, sign, spacing) = (each(Operand.all), each("+", "*", "-", "−"), each(Spacing.all))
  for number in ["64K", "1.5 MiB", "0x1000", "2 x 4K", "3 pages of 2K", "0x100..0x1FF"] {
    is_size = not number.starts_with("0x")
    if sign == "-" and not other.is_size_name and not (other.is_size and is_size) { continue }
    for text in [
      sum_of(number, sign, other.text, spacing),
      sum_of(other.text, sign, number, spacing),
    ] {
      for diagram in readings_of(text) {
        expect (text, diagram.labels) == (text, [])

        // A number that isn't quoted is left in a name, perhaps as part of a word.
        is_in_name = diagram.boxes[0][0].name.contains(number.last_bytes(2))
        expect not diagram.notes.is_empty() or is_in_name or spacing == :stuck
      }
    }
  }
}

test "a term is quoted in the note for its place, and the box keeps its name" {
  (text, name, quoted): (Str, Str, List<Str>) = each(
    ("0x400 + N", "Log N", ["0x400"]),
    ("FLASH_SIZE - 4K", "Log FLASH_SIZE", ["4K"]),
    ("4K + 4K", "Log", ["4K", "4K"]),
    ("64K - 0x400", "Log", ["64K", "0x400"]),
    ("8K + guard", "Log guard", ["8K"]),
    ("N+ 2 * 4K", "Log N", ["2 * 4K"]),
    ("N* 4K", "Log N", ["4K"]),
    ("4K (max) + N", "Log N", ["4K"]),
    ("@ 0x100 +N", "Log N", ["0x100"]),
    ("0x1FF (last) - PAD_LEN", "Log PAD_LEN", ["0x1FF"]),
    ("+0x400 + N", "Log N", ["0x400"]),
    ("0x100-0x1FF + N", "Log N", ["0x100 - 0x1FF"]),
  )
  diagram = log_with(text, :inside)
  expect diagram.labels.is_empty() and diagram.boxes[0][0].name == name
  expect messages(diagram) == quoted.map(number => inexact_message(number))
  expect messages(log_with("N + 4K", each(Spot.left, :right)))
    == ["4K isn't used, since it doesn't clearly belong to a border or a box"]
}

test "no term is used though each has a name" {
  (one, other) = each(("60K", "4K"), ("0x1000", "0x400"))
  forms = ["# app", "app #", "app (#)"]
  text = "{each(forms).replace("#", one)} + {each(forms).replace("#", other)}"
  for diagram in readings_of(text) { expect diagram.labels.is_empty() }
}

test "a sum that's split over a box's lines gives no size" {
  words = each("64K - BOOT_SIZE", "N + 64K", "64K + guard", "APP_LEN - 64K")
    .words()
    .map(word => Text(word))
  split = each(1, 2)
  diagram = box_of("{words[..split].join(" ")}\n{words[split..].join(" ")}")
  expect diagram.labels.is_empty() and messages(diagram) == [inexact_message("64K")]
}

test "a sign that joins no terms leaves a number in use" {
  for text in [
    "16K - main image",
    "16K - SIZE",
    "16K - 1 of 2",
    ".text + .rodata 16K",
    "C++ 16K",
    "CM0+ 16K",
    "16K* see below",
    "** 16K **",
    "4 * 4K",
    "16K +0x400",
    "@ 0x100 - 16K",
    "16K - 0x100-0x40FF",
    "16K\n* vectors",
    "0x100-0x40FF .text + .rodata 16K",
    "16K*\n0x100-0x40FF",
  ] {
    diagram = box_of(text)
    expect diagram.labels.any(label => label.meaning is :size(Extent { bytes: 16_384, .. }))
    expect diagram.notes.is_empty()
  }

  for text in [
    "0x100 - top of RAM",
    "0x100 STACK_SIZE",
    "0x100 --- STACK_SIZE",
    "0x100  +0x0",
    "SP  +4K",
    "/* 0x100 */",
    "0x100* at reset",
    "0x100 top of .data + .bss",
  ] {
    diagram = beside_border(text)
    expect not diagram.labels.is_empty() and diagram.notes.is_empty()
  }
}
