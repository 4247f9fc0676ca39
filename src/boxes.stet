// Reads what's written inside a box: its name, its size and any addresses.
import ./grid { Grid }
import ./labels { Label, Note, inexact_note }
import ./phrases { Phrase }
import ./rows { BoxNumber, BoxRow, read_row }
import ./tokens { Token, joined, tokens_in }
import ./towers { Tower }

pub data Contents { name: Text, is_gap: Bool, labels: List<Label>, notes: List<Note> }

const gap_words: List<Text> = ["gap", "hole", "reserved", "rsvd", "unused", "unmapped"]

// "Reserved 2" is a gap, but "Reserved for the radio" is a region that a build may use.
fn is_gap_name(name: Str) -> Bool {
  words = name.lower_ascii().replace("/", " ").words().map(word => Text(word))
  words == ["not", "used"]
    or (words is [first, ..]
      and gap_words.has(first)
      and words[1..].all(
        word => gap_words.has(word) or word is "space" | "area" or word.to_int() is not none
      ))
}

// A box with no name is a gap if it's hatched, or its walls are broken.
fn is_gap(rows: [BoxRow], has_broken_walls: Bool) -> Bool {
  purpose = rows.flat_map(row => row.purpose)
  is_gap_name(joined(purpose))
    or (purpose.is_empty() and (has_broken_walls or rows.any(row => row.is_hatched)))
}

// A box's rows, and the tokens of them all.
data Writing { rows: List<BoxRow>, tokens: List<Token> }

fn read_rows(grid: Grid, tower: Tower, box: Size) -> Writing {
  var rows = List<BoxRow>(), above = List<Token>()
  (first, last) = tower.rows_of(box)
  for row in first..=last {
    tokens = tokens_in(grid, row, tower.left + 1, tower.right)
    rows.push(read_row(tokens, above, box))
    above.append(tokens)
  }

  Writing { rows, tokens: above }
}

// Makes labels of a box's numbers, apart from those that the whole of its text leaves in doubt.
fn label_numbers(writing: Writing, tower: Size, edit notes: List<Note>) -> List<Label> {
  Writing { rows, tokens } = writing
  addresses = rows.flat_map(row => row.numbers.flat_map(number => number.address_tokens()))
  phrase = Phrase { tokens, place: :in_box, addresses: Set.of(addresses) }

  // A "min" or "max" on a line with no size may be meant for any of them.
  has_stray_limit = rows.any(row => row.has_stray_limit)
  var labels = List<Label>()
  for found in rows {
    for number in found.numbers {
      BoxNumber { row, text, meanings, first, end, looks_like_address } = number
      if (has_stray_limit and number.is_size()) or phrase.is_term(first, end) {
        notes.push(inexact_note(row, text))
        continue
      }

      for meaning in meanings { labels.push(Label { tower, row, text, meaning }) }
      if looks_like_address {
        message = "{text} is read as a size. If it's an address, put @ before it"
        notes.push(Note { row, message })
      }
    }
  }

  labels
}

pub fn read_box(grid: Grid, tower: Tower, tower_index: Size, box: Size) -> Contents {
  writing = read_rows(grid, tower, box)
  rows = writing.rows
  var notes = rows.flat_map(row => row.notes)
  labels = label_numbers(writing, tower_index, edit notes)
  name = joined(rows.flat_map(row => row.words))
  Contents { name, is_gap: is_gap(rows, tower.is_broken(grid, box)), labels, notes }
}
