# Notes

## Open questions about the spec
SPEC.md is a short brief, so these were decided here.

- **Which addresses on a border name a last byte?** Those that end in hex F, or say `(last)`. The
  arithmetic never chooses the reading, since that would hide the off-by-one mistakes that the
  command is meant to find.
- **May the direction be assumed?** If a tower's only address is at one end, and nothing else settles
  it, that address is taken as the base, and the tower's heading says so. A lone stack top would be
  misread, and needs `--direction`. This is the one exception to rule 1.
- **What if borders can't be deduced,** as between a heap and a stack? They're shown as `?`, which
  isn't an error, and the regions between two known borders are checked as one. So a section can pass
  there although it may reach a gap whose place is unknown. The report has a note for each such case.
- **What form do the inputs take?** The diagram is text art, and the sections are a plain list or
  the output of `objdump -h` or `size -A`.
- **Is a KB 1,000 bytes?** No. K, M, G and T are powers of 1,024 however they're spelled, as in
  firmware documents.

## Rules that must always hold
1. No number is invented. An address or a size is shown only if the written numbers force it, and
   how tall a box is drawn never counts.
2. A region's last byte is never taken for the next region's first.
3. The parts of an enlarged view, with its gaps, add up to their parent exactly, or I'm told.
4. A diagram is called consistent only if all its numbers can hold at once, and every contradiction
   that's reported is real.
5. A build never passes with a section that crosses a known border, lies in a gap or outside the
   map, or shares a byte with another section.
6. The room left in a region is its size less the bytes that sections cover, each counted once.

## Other rules
- The direction comes from the first of these that settles it: the tower's addresses, words like
  "high addresses" at one end, a linked tower, `--direction`, the way with fewer contradictions, the
  other towers, and a lone base address. Otherwise the diagram is refused, unless the tower has no
  address at all.
- A view whose own addresses run the other way from its parent's is still matched low end to low end.
- A lone address beside a box is its last byte if it ends in F, and its first if it ends in 0.
  Otherwise the nearer end of the box decides. Of two, the lower is the first byte.
- Two addresses on one border that differ by one are a last byte and a first.
- A size on a border, such as 640K, is an address. A hex number in a box is a size, unless it's in a
  range, is marked `(first)` or `(last)`, or follows `@` or a word like "start" or "end".
- Hex digits with no prefix are addresses only if no margin has a prefixed one, and one of them has
  a letter or a leading zero.
- A number beside a tower that can't be attached, and a slanted line that leads nowhere, get a note
  and don't change the exit code. A mistyped number, an open or crooked box, and a view with only one
  line are refused.
- A region has at least one byte unless its size says 0. A gap may be empty. A box with a view is
  never a gap, and nor is one with a purpose, like "Reserved for the radio".
- In a contradiction a size gives way to an address, and a later line to an earlier one, except that
  one number is blamed if leaving it out settles several.
- Addresses have at most 64 bits, and all towers share one address space. Towers with no lines
  between them may overlap, and a section has to fit each that it touches.
- A section that's beyond a tower's last known border can't be checked, which fails the build.
- A section has to be in a box that names it, if one does, where it runs or as its load image.
- Sections that overlap are a problem, even if they're overlays. Empty sections are ignored, and a
  list with no sections is refused.
- A parent's room includes the gaps in its view. Regions that are checked as one share their room,
  less their gaps of known size.
- The exit code is 3 if the output couldn't be written.
