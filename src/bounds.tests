import ./helpers { Spot, box_of, inexact_message, log_with, messages }
import ./labels { Extent }

// The ways to say that the size # is a least one.
const least_forms: List<Text> = [
  "min #", "Min. #", "minimum: #", "min size #", "size min #", "at least #", ">= #", "(min #)",
  "# min", "# minimum", "# (min)", "# (Min.)",
]

fn limit_forms(bound: Bound) -> List<Text> {
  match bound {
    :exactly => ["#"]
    :at_least => least_forms
    :at_most => least_forms.map(form => {
      form
        .replace("inimum", "aximum")
        .replace("in", "ax")
        .replace("least", "most")
        .replace(">", "<")
    }) + ["up to #"]
  }
}

test "each limit goes with its own size, and isn't part of the name" {
  (first, second) =
    each((Bound.at_least, Bound.at_most), (:at_most, :at_least), (:exactly, :at_most))
  one = each(limit_forms(first)).replace("#", "1K")
  other = each(limit_forms(second)).replace("#", each("8K", "0x2000", "4 x 2K"))
  if other == "up to 0x2000" { return }  // That's a last byte.
  diagram = log_with("{one}{each(" ", ", ")}{other}", :inside)
  expect diagram.boxes[0][0].name == "Log"
  expect diagram.labels.map(label => label.meaning) == [
    :size(Extent { box: 0, bytes: 1024, bound: first }),
    :size(Extent { box: 0, bytes: 8192, bound: second }),
  ]
}

test "a limit beside a box gets a note, and is never an exact size" {
  text = each(limit_forms(each(Bound.at_least, :at_most))).replace("#", "1K")
  diagram = log_with(text.replace(" ", each(" ", "  ")), each(Spot.left, :right))
  expect diagram.labels.is_empty() and diagram.notes.size == 1
}

test "no size in a box is used if a limit's word is on a line with no size" {
  word = each("min", "Max.", "(minimum)", "max @ 0x100")
  size = each("2K", "2 KiB", "0x800", "2x1K", "2 pages of 1K")
  (limited, sized) = ("Log {word}", "{each("", "size ", "max ")}{size}")
  diagram = box_of(each("{limited}\n{sized}", "{sized}\n\n{limited}"))
  expect diagram.labels.all(label => label.meaning is :address(_))
  expect messages(diagram) == [inexact_message(size)]
  expect diagram.boxes[0][0].name == box_of(limited).boxes[0][0].name
}

test "a limit's word beside any size leaves the other lines alone" {
  diagram = box_of("Log 2K\n{each("min 1K", "max 0x1000", "max ~4K", "min 1-2K")}")
  expect diagram.labels.first()?.meaning == :size(Extent { box: 0, bytes: 2048, bound: :exactly })
}
