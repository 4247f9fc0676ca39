# Notes
README.md explains the terms, and gives the rules that aren't here.

## Open questions about the spec
None.

## Rules that must always hold
1. No number is invented. An address or a size is shown only if the written numbers force it, and
   how tall a box is drawn never counts. A build never fills in a `?`. The one exception is that a
   tower's lone address may be assumed to be its base, which its heading then says.
2. A region's last byte is never taken for the next region's first.
3. The parts of an enlarged view, with its gaps, add up to their parent exactly, or I'm told.
4. A diagram is called consistent only if all its numbers can hold at once, and every contradiction
   that's reported is real.
5. A build never passes with a section that crosses a known border, lies in a gap or outside the
   map, or shares a byte with another section.
6. The room left in a region is its size less the bytes that sections cover, each counted once.
7. A build passes only if one layout of the unknown borders keeps every written number, every held
   section in its box and every section out of every gap.
8. Neither holding sections to their boxes nor the test of gaps ever fails a build for which there's
   such a layout.
9. Changing a blamed number by the amount given lets it hold beside the kept numbers, and no smaller
   change does. The lines that are cited give that amount.
10. If I grow a section by its figure, or by any less, the build passes. With one byte more it
    fails.
11. The build passes with all the accepted requests grown at once, and a request is refused only if
    it can't be met beside those accepted before it.
12. A build that fails without `--room` and `--spare` never passes with them.
13. `--by-box` only fills cells that are blank without it. It never changes the exit code, another
    figure or a message.
14. The `used` figures of the boxes never add up to more than that of their shared row.
15. Every section that I list is checked, or the list is refused, unless it takes no memory.
16. Borders that a view's lines join have one address, or I'm told.
17. No address or size comes from just one term of a sum.

## Other rules

### Direction
- The direction comes from the first of these that settles it: the tower's addresses, words like
  "high addresses" at one end, a linked tower, `--direction`, the way with fewer contradictions, the
  other towers, and a lone base address. Otherwise the diagram is refused, unless the tower has no
  address at all. A lone stack top would be misread as a base, and needs `--direction`.
- For "grows toward lower addresses", a label ends at a tower or at two blanks. Two blanks right
  after a word such as `grows` don't end it.

### Addresses
- A lone address beside a box is its last byte if it ends in F, and its first if it ends in 0.
  Otherwise the nearer end of the box decides. Of two, the lower is the first byte. Two on one
  border that differ by one are a last byte and a first. The arithmetic never chooses, since that
  would hide the off-by-one mistakes that the command is meant to find.
- A size on a border, such as 640K, is an address. A hex number in a box is an address if it's in a
  range, is marked `(first)` or `(last)`, or follows `@` or words like "start", "end address" or "up
  to". `(last byte)` and `(last address)` mark one too, but `(last page)` doesn't. One with a `+`
  right before it is an offset.
- Hex digits with no prefix are addresses only if no margin has a prefixed one, and one of them has
  a letter or a leading zero. Letters alone before an `h`, as in `ABh`, have to be capitals, and
  before an `H` there have to be four, so that "each" and "EACH" are words. `FFH`, and anything with
  `fff`, is a number.
- In `0x4000 ADC1` or `0x4000 DAC0`, the last part is a name unless it ends in F. In a margin it
  gets a note.
- Addresses have at most 64 bits, and all towers share one address space. Towers with no lines
  between them may overlap, and a section has to fit each that it touches.

### Sizes and sums
- K, M, G and T are powers of 1,024 however they're spelled.
- A count is a whole number in decimal, such as 4 or 1,024. Counts multiply, as in `2 banks of 4 x
  8K`, and a limit or a `~` before them applies to the total. `2 banks of 2K pages` and `2 pages of
  2K per bank` give no size.
- A `min` or `max` between two sizes is for the second, unless that has a limit of its own or a
  comma or a bracket comes first. On a line with no size, `minimum` and `maximum` count as `min` and
  `max` do, but `at least` and `up to` don't.
- A size beside a box, with any counts, isn't used if it touches other words, or if its margin has a
  limit's word.
- A size that may not be exact is quoted with its counts, as in `2-4 pages of 2K`, and a word such
  as `size` or `min` on its line is left out of the name too. In a box, a hex number counts as a
  size for this, as in `0x400+`. The dot of `.5K` doesn't count if it follows another.
- A size is beside a column of bars if no word or number is between them, and the column is at most
  two blanks away or no farther than the box's wall. A size that interrupts the column counts too.
  The column runs past each box that it or its arrowhead is level with.
- A sum may have brackets and any spacing, and may go on in the next line of a box.
  - Its terms may be sizes, addresses, offsets or ranges, and may have names. So in
    `App 60K + Boot 4K` both sizes are terms, but in `.text + .rodata 64K` the size is the box's.
  - `×` and `−` are signs too. For a dash, a product such as `2 * BOOT_SIZE` is as good as its
    factors, and `—` is no minus between two sizes.
  - These join no terms: the plus of an offset, the plus of `CM0+`, a star that begins a line of a
    box, and a footnote's star, as in `Boot* 64K` or `64K* see below`.
  - In a margin, a number is also left out if a plus or a dash has it right after a word or a
    number, or right before a number.

### Boxes and views
- A region has at least one byte unless its size says 0. A gap may be empty, and one that can be is
  in no section's way.
- A box that a view enlarges alone is never a gap, and nor is one with a purpose, like "Reserved for
  the radio". A size that isn't read, as in `Reserved ~4K`, is no purpose, and a mark in a phrase,
  as in `size: 4K`, is no hatching.
- A view whose own addresses run the other way from its parent's is still matched low end to low
  end.
- Some marks are part of a label, and not of a view's line. They are one dash, comma or apostrophe,
  or one or two dots, between its words, a sign such as `=` or `>=` beside it, and an arrow that
  leads from it. An arrow does that if its tail is at most two blanks away, and has no head there. A
  line may pass behind all these. Any other arrow is as good as dashes, so just one from a tower's
  corner to another tower is refused. `◀` and `▶` are heads too.
- A line from inside a view may lead to any border of the parent, and doesn't count if it runs into
  another line. If the lines themselves can't all hold, a contradiction blames a line.

### Mistakes in a drawing
- A number beside a tower that can't be attached, and a slanted line that leads nowhere, get a note
  and don't change the exit code. A mistyped number, an open or crooked box, and a view with only
  one line are refused.
- In a contradiction a size gives way to an address, and a later line to an earlier one, except that
  one number is blamed if leaving it out settles several. The amount is for the number as it was
  read, so an address that's changed by it may need `(first)` or `(last)` to be read the same way.

### The list of sections
- Empty sections are ignored, and a list with no sections, or only empty ones, is refused.
- Beside a tool's output, even a mistyped plain row is refused. That's any line of my own with two
  numbers after a name, or, if it isn't indented, with one there or a `0x` number anywhere. A table
  of `size -A` ends at its `Total`, or at a blank line if it has none.

### Checking a build
- Sections that overlap are a problem, even if they're overlays.
- A section that's beyond a tower's last known border can't be checked, which fails the build unless
  it's between the known borders of another tower, such as a view's parent.
- A section or its load image has to start in a box that names it, if there is one. Lines of the
  list with the same name count as one section, so it's enough that one does. If a box and a view of
  it both name the section, it has to be in the view's box.
  - The boxes that count first are those between known borders, and those past a view's known
    borders that can't lie outside the map.
  - If none of those names it, the other boxes past the known borders count. It only has to be able
    to start in one, going by the diagram's numbers alone, and it isn't held there.
  - A tower that has no known border names nothing, unless it's a view and a tower that it's linked
    to has one.
- Sections and load images are held to their boxes in order of address, and then in the order
  they're listed.
  - One that's held in several towers, as in a parent and its view, is held to all those boxes at
    once. Its overrun names the one that has to end first.
  - The boxes past a view's known borders are checked as one. A section isn't held to one of them if
    it may start in another box that names it, other than in a parent or a view of that.
  - One is misplaced if its first byte can't be in its box. Otherwise its overrun is measured from
    the highest end that the box can have while it holds that byte. That marks the shared row, or
    past a view's known borders, the narrowest row that the section starts in.
  - One that can't lie in its box is reported once, and doesn't limit those after it. Nor does one
    that has another overrun or misplaced line, and it keeps just that. An overlap doesn't count.
- Crossing a tower's only known border, and reaching a gap that has an unknown one, are looked for
  last, in the sections that have no overrun or misplaced line, and don't start where the room left
  is negative. They mark no row.
  - The sections are taken in order of address, given the held sections and those accepted before.
    One that isn't held can pass although another layout would put a gap there. The bytes of one
    that's refused don't limit those after it, but if it's held, it still holds its box's borders.
  - Its line names the first border or gap that can't be kept clear of it along with the ones
    before, going through the towers in order and each from its lowest address. One that's in its
    way even with no other section, apart from the held ones, is named if there is one.

### `--room`, `--spare` and `--by-box`
- A section's end, for what follows it, is one past its last byte. One that follows several keeps
  its distance from the nearest, so what follows both a section and its load image is pushed by
  twice the growth. A section that's pushed leaves its load image where it is, unless that's pushed
  too, and the two are never merged if they meet.
- If one byte more would take a section past the last 64-bit address, that's the problem in its row.
- A request is cut at its last `=`. Its K, M or G may be in either case, and a SIZE of 0 is always
  met. A name that's asked for twice, in any case, is a bad request. A bad request is refused even
  if the diagram or the build has a problem.
- With `--by-box`, a section that's held to none of the boxes of a shared row counts only in that
  row's `used`, even if it's held to a box in a view of one. A box's `left` is `?` if such a section
  has a byte in it in some layout that rule 7 allows. That's so even if the section has to be in the
  box, as when only the box's view names it.
