// The numbers in a drawing, once each is attached to a border or a box.
import ./amounts { Amount }
import ./tokens { Token }
import ./towers { Level }

// Whether an address names the first byte of a region or the last.
pub type Byte = first | last

// `byte` is none unless the drawing says which. An offset counts from the start of its tower.
pub data Address { value: Amount, level: Level, byte: Byte?, is_offset: Bool = false }

pub type Bound = exactly | at_least | at_most
pub data Extent { box: Size, bytes: Amount, bound: Bound }

pub type Meaning = address(Address) | size(Extent)
pub data Label { tower: Size, row: Int, text: Text, meaning: Meaning }

// Something that the reader should know, but that isn't wrong.
pub data Note { row: Int, message: Text }

pub fn inexact_note(row: Int, text: Str) -> Note {
  Note { row, message: "{text} isn't used, since it may not be this box's exact size" }
}

// Two addresses of one box are its first and last bytes, in whichever order they're written.
pub fn range_of(box: Size, one: Amount, other: Amount, is_offset: Bool = false) -> List<Address> {
  [
    Address { value: min(one, other), level: :box(box), byte: :first, is_offset },
    Address { value: max(one, other), level: :box(box), byte: :last, is_offset },
  ]
}

// Reads a range such as 0x00 - 0xFF at the start of `tokens`, and returns how many tokens it takes.
pub fn range_at(tokens: [Token]) -> (Amount, Amount, Size)? {
  between = match tokens {
    [_, dash, _, ..] if dash.is_mark("-–…") or dash.is_word(["to"]) => 1
    [_, dot, next, _, ..] if dot.is_mark(".") and next.is_mark(".") => 2
    else => return none
  }

  (:hex(one) | :bare(one)) = tokens[0].kind else return none
  (:hex(other) | :bare(other)) = tokens[between + 1].kind else return none
  (one, other, between + 2)
}

pub const address_words: List<Text> = ["addr", "address"]

// Says which byte an address is. `length` counts its tokens, up to the closing bracket.
pub data Marker { byte: Byte, length: Size }

// Reads (first), (last) or (last byte) at the start of `tokens`. In (last page), it's the page
// that's last.
pub fn marker_at(tokens: [Token]) -> Marker? {
  [open, word, ..] = tokens else return none
  if not open.is_mark("(") { return none }
  byte = try Byte.from_name(word.text.lower_ascii())
  if tokens.get(2) is not some(next) or next.kind is :mark { return Marker { byte, length: 2 } }
  if tokens[2].is_word(address_words + ["byte"]) { Marker { byte, length: 3 } } else { none }
}
