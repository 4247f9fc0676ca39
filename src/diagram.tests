test "gathers names, gaps, numbers, hints and views" {
  diagram = read_diagram(`
    high addresses
    +----------+-----+-------+
    | Reserved |     | A 1K  |
    +----------+--.  +-------+
    |          |   \ | ...   |
    +----------+    \+-------+ 0x400
    `)
  expect diagram.boxes == [
    [Box { name: "Reserved", is_gap: false }, Box { name: "(unnamed)", is_gap: false }],
    [Box { name: "A", is_gap: false }, Box { name: "(gap)", is_gap: true }],
  ]
  expect diagram.labels.map(label => label.text) == ["1K", "0x400"]
  expect diagram.hints == [Hint { tower: 0, is_high_at_top: true }]
  expect diagram.views.map(view => diagram.enlarged_name(view)) == ["Reserved"]
}
