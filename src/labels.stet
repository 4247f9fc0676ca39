// The numbers in a drawing, once each is attached to a border or a box.
import ./amounts { Amount }
import ./tokens { Token }
import ./towers { Level }

// Whether an address names the first byte of a region or the last.
pub type Byte = first | last

// `byte` is none unless the drawing says which. An offset counts from the start of its tower.
pub data Address { value: Amount, level: Level, byte: Byte?, is_offset: Bool = false }

pub type Bound = exactly | at_least | at_most
pub data Extent { box: Size, bytes: Amount, bound: Bound }

pub type Meaning = address(Address) | size(Extent)
pub data Label { tower: Size, row: Int, text: Text, meaning: Meaning }

// Something that the reader should know, but that isn't wrong.
pub data Note { row: Int, message: Text }

// Two addresses of one box are its first and last bytes, in whichever order they're written.
pub fn range_of(box: Size, one: Amount, other: Amount) -> List<Address> {
  [
    Address { value: min(one, other), level: :box(box), byte: :first },
    Address { value: max(one, other), level: :box(box), byte: :last },
  ]
}

// Reads a range such as 0x00 - 0xFF at the start of `tokens`, and returns how many tokens it takes.
pub fn range_at(tokens: [Token]) -> (Amount, Amount, Size)? {
  between = match tokens {
    [_, dash, _, ..] if dash.is_mark("-–…") or dash.is_word(["to"]) => 1
    [_, dot, next, _, ..] if dot.is_mark(".") and next.is_mark(".") => 2
    else => return none
  }

  (:hex(one) | :bare(one)) = tokens[0].kind else return none
  (:hex(other) | :bare(other)) = tokens[between + 1].kind else return none
  (one, other, between + 2)
}

// Reads (first) or (last) at the start of `tokens`.
pub fn marker_at(tokens: [Token]) -> Byte? {
  [open, word, ..] = tokens else return none
  if open.is_mark("(") { Byte.from_name(word.text.lower_ascii()) } else { none }
}
