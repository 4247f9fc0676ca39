import ./helpers { comparison_of, map_of }

// Each box of the shared rows as used/left, from the lowest.
fn figures(drawing: Str, list: Str) -> Text {
  map = map_of(drawing)
  find_breakdowns(map, comparison_of(map, list))
    .flat_map(breakdown => breakdown.boxes)
    .map(box => "{box.used}/{box.left.map(left => left.text()) else "?"}")
    .join(" ")
}

// A tower of 1,000 bytes from address 0, with its boxes from the lowest.
fn tower(boxes: [Str]) -> Text {
  border = "+--------------+"
  rows = boxes.map(box => "| {box.pad_end(12)} |").join("\n{border}\n")
  "{border} 0x0\n{rows}\n{border} 0x3E8"
}

test "a section that isn't held hides the room of just the boxes that it may be in" {
  drawing = tower(["low", "heap 100B", "log 10B", "top"])
  held = "low 0 50\nheap 200 60\n"
  expect figures(drawing, held) == "50/? 60/40 0/10 0/?"
  expect figures(drawing, held + "other 150 10") == "50/? 60/40 0/10 0/?"
  expect figures(drawing, held + "other 150 11") == "50/? 60/? 0/10 0/?"
  expect figures(drawing, held + "other 299 1") == "50/? 60/? 0/? 0/?"
  expect figures(drawing, held + "other 300 1") == "50/? 60/40 0/? 0/?"
  expect figures(drawing, held + "other 310 1") == "50/? 60/40 0/10 0/?"
}

test "a gap that has to miss a section can keep a box from it" {
  drawing = tower(["low", "gap min 1B", "log 10B", "gap min 1B", "top"])
  expect figures(drawing, "other 100 10") == "0/? 0/? 0/? 0/? 0/?"
  expect figures(drawing, "other 100 11") == "0/? 0/? 0/10 0/? 0/?"
}

test "a section that two boxes name is held to neither" {
  expect figures(tower(["low", ".a 10B", ".a 20B", "top"]), ".a 100 5") == "0/? 0/? 0/? 0/?"
}

test "a load image isn't counted where its section runs" {
  drawing = tower(["low", ".data 100B", "top"])
  expect figures(drawing, ".data 500 10 20") == "0/? 10/90 0/?"
  expect figures(drawing, ".data 500 10 520") == "0/? 10/? 0/?"
}

test "an empty box has nothing left, wherever it is" {
  expect figures(tower(["low", "mark 0B", "top"]), "other 0 1000") == "0/? 0/0 0/?"
}

test "a section that only a view names isn't free room in the parent" {
  drawing = `
    0x8000 +---------+
           | Free    |
           +---------+-----+----------+
           |         |     | Rx 1K    |
           | Buffers |     +----------+
           |         |     | Tx 512 B |
           +---------+-----+----------+
           | Code    |
    0x1000 +---------+
    `
  expect figures(drawing, "rx 0x4000 1024") == "0/? 0/? 0/?"
  expect figures(drawing.replace("Buffers", "Rx     "), "rx 0x4000 1024") == "0/? 1024/512 0/?"
}

test "there are no figures beside a contradiction or a problem" {
  expect figures(tower(["low", "heap 100B", "top"]), "heap 200 101") == ""
  expect figures(tower(["low", "heap 1B, 2B", "top"]), "heap 200 1") == ""
}
