import ./diagram { Diagram, read_diagram }
import ./helpers { log_with }

// The byte that each address is marked as.
fn marked_bytes(diagram: Diagram) -> List<Byte?> {
  diagram.labels.map(label => {
    :address(address) = label.meaning else panic("expected an address")
    address.byte
  })
}

test "words that say which byte an address is are obeyed, and aren't part of the name" {
  (byte, end, ordinal) = each((Byte.first, "start", "first"), (:last, "End", "Last"))
  noun = each("byte", "address", "addr")
  text = each(
    "{end} #",
    "{end} address: #",
    "{end}s at #",
    "{end}s @ #",
    "{ordinal} {noun} #",
    "{if byte == :first { "from" } else { each("to", "up to") }} {each("", "address ")}#",
    "# ({ordinal})",
    "# ({ordinal} {noun})",
  )
  diagram = log_with(text.replace("#", "0x108"), :inside)
  expect marked_bytes(diagram) == [some(byte)]
  expect diagram.boxes[0][0].name == "Log"
}

test "first or last marks an address on a border only if it's said of a byte" {
  byte = each(Byte.all)
  noun = each("", " byte", " address", " page", " sector", " 4K", " half ends", " of the banks")
  diagram = read_diagram("+---+\n| A |\n+---+ 0x108 ({byte.name}{noun})")
  expect marked_bytes(diagram)
    == [if noun is "" | " byte" | " address" { some(byte) } else { none }]
}
