import ./diagram { read_diagram }

fn evidence(text: Str, direction: Direction) -> Evidence {
  diagram = read_diagram(text)
  gather(diagram, Points(diagram), List.filled(diagram.towers.size, direction))
}

fn written(text: Str, direction: Direction) -> List<Text> {
  evidence(text, direction).reasons
    .filter(reason => reason.source is not :shape)
    .map(reason => reason.text)
}

const two_boxes = `
  +--------+ 0x2FF
  | A 256B |
  +--------+ 0x200
  | B      |
  +--------+ +0x0
  `

test "each number becomes a fact with a reason" {
  expect written(two_boxes, :upward) == [
    "0x2FF is the last byte of A",
    "0x200 is the first byte of A",
    "the offset 0x0 is the first byte of B",
    "A is 256 B",
  ]
  expect evidence(two_boxes, :upward).facts.last_items(4) == [
    Fact { from: zero, to: 1, least: 0x300, most: 0x300 },
    Fact { from: zero, to: 2, least: 0x200, most: 0x200 },
    Fact { from: 3, to: 3, least: 0, most: 0 },
    Fact { from: 2, to: 1, least: 256, most: 256 },
  ]
}

test "the direction decides which box an address is in" {
  expect written(two_boxes, :downward).first_items(3) == [
    "0x2FF is the last byte before A",
    "0x200 is the first byte of B",
    "the offset 0x0 is the first byte after B",
  ]
}
