// All that a drawing says, before any arithmetic.
import ./boxes { read_box }
import ./grid { Grid }
import ./labels { Address, Extent, Label, Note }
import ./margins { Hint, attach_numbers, find_hints, find_margins }
import ./towers { Tower, find_towers }
import ./views { View, find_views }

pub data Box { name: Text, is_gap: Bool }

// `boxes` has a list for each tower.
pub data Diagram {
  towers: List<Tower>,
  boxes: List<List<Box>>,
  labels: List<Label>,
  hints: List<Hint>,
  views: List<View>,
  notes: List<Note>,
}
  where boxes.size == towers.size
    and (every index, tower in towers { boxes[index].size == tower.box_count() })
    and (every label in labels { is_on_a_tower(label, towers) })
    and every view in views { joins_towers(view, towers) }

fn is_on_a_tower(label: Label, towers: [Tower]) -> Bool {
  tower = towers.get(label.tower) else return false
  match label.meaning {
    :address(Address { level: :border(border), .. }) => border <= tower.box_count()
    :address(Address { level: :box(box), .. }) | :size(Extent { box, .. }) =>
      box < tower.box_count()
  }
}

fn joins_towers(view: View, towers: [Tower]) -> Bool {
  towers.get(view.view) is some(tower)
    and towers.get(view.parent) is some(parent)
    and view.bottom <= parent.box_count()
    and view.joins.all(join => join.inner <= tower.box_count() and join.outer <= parent.box_count())
}

pub fn read_diagram(text: Str) -> Diagram {
  grid = Grid(text)
  drawing = find_towers(grid)
  drawn_margins = find_margins(grid, drawing)
  linked = find_views(drawing, drawn_margins)
  margins = drawn_margins.map(margin => linked.redraw(margin))
  attached = attach_numbers(margins, grid, drawing)
  var labels = attached.labels, notes = attached.notes + linked.notes, boxes = List<List<Box>>()
  for index, tower in drawing.towers {
    var column = List<Box>()
    for box in 0..tower.box_count() {
      contents = read_box(grid, tower, index, box)
      labels.extend(contents.labels)
      notes.extend(contents.notes)
      unnamed = if contents.is_gap { "(gap)" } else { "(unnamed)" }
      name = if contents.name.is_empty() { unnamed } else { contents.name }
      column.push(Box { name, is_gap: contents.is_gap })
    }

    boxes.push(column)
  }

  // Whatever a box is called, a view of it alone says which parts of it are gaps.
  for view in linked.views {
    if view.bottom == view.top + 1 { boxes[view.parent][view.top].is_gap = false }
  }

  labels.sort_by(label => label.row)
  Diagram {
    towers: drawing.towers,
    boxes,
    labels,
    hints: find_hints(margins, drawing),
    views: linked.views,
    notes,
  }
}

// The name of what a view enlarges.
pub fn Diagram.enlarged_name(self, view: View) -> Text {
  @boxes[view.parent][view.top..view.bottom].map(box => box.name).join(" + ")
}
