# Notes

## Open questions about the spec
SPEC.md is a short brief, so these were decided here.

- **Which addresses on a border name a last byte?** Those that end in hex F, or say `(last)`. The
  arithmetic never chooses the reading, since that would hide the off-by-one mistakes that the
  command is meant to find.
- **What form do the inputs take?** The diagram is text art, and the sections are a plain list or
  the output of `objdump -h` or `size -A`.
- **Is a KB 1,000 bytes?** No. K, M, G and T are powers of 1,024 however they're spelled, as in
  firmware documents.

## Rules that must always hold
1. No number is invented. An address or a size is shown only if the written numbers force it, and
   how tall a box is drawn never counts.
2. A region's last byte is never taken for the next region's first.
3. The parts of an enlarged view, with its gaps, add up to their parent exactly, or I'm told.
4. A diagram is called consistent only if all its numbers can hold at once, and every contradiction
   that's reported is real.
5. A build never passes with a section that crosses a known border, lies in a gap or outside the
   map, or shares a byte with another section.
6. The room left in a region is its size less the bytes that sections cover, each counted once.
