# Reviews

## 2027-01-09, of 5de7d45

I tried about 300 wordings in boxes and margins, views with odd lines, nested and split boxes, real
`objdump` and `size` output (whole, doubled and cut short), the top of the 64-bit range, and large
lists. On over 25,000 generated builds that pass, `--room` and `--spare` agreed with growing the
list separately, and `--by-box` (on the small ones with no view) with trying every layout. Nothing
panicked. The bugs are all in reading the drawing.

### Bugs, worst first

**1. A view whose lines end in arrowheads is dropped with no note, and an overrun passes.**

    0x1_0000 +-----------+ ------> +----------+
             |           |         | App 60K  |
             | Flash 64K |         +----------+
             |           |         | Boot 8K  |
    0x0_0000 +-----------+ ------> +----------+

with the list `Boot 0 0x3000`.
- Right: the parts come to 68 KiB in a 64 KiB Flash, and Boot's 12 KiB overruns its box. Rule 3 says
  that a view adds up "or I'm told". With `-------` for `------>`, both are reported, with exit 1.
  A refusal would also do.
- Got: two unrelated towers, no note, "The diagram adds up, but doesn't fix the numbers marked ?",
  "The build fits" and exit 0. So it is with `<------` and `──────►`, and with lines of `=` or `━`,
  which README.md doesn't offer for views, but which are accepted as borders.

**2. One term of a sum is taken for the whole number, with no note.**

    +-------+ 0x2000_8000
    | Stack |
    +-------+ 0x2000_1000 + BSS_SIZE
    | .bss  |
    +-------+ 0x2000_0000

with the list `.bss 0x20000000 0x1400`.
- Right: the middle border is `?`, with a note, and the build fits, since no written number forces
  that border (rule 1). That's the answer for `BSS_SIZE + 0x2000_1000`.
- Got: Stack starts at 0x2000_1000, shown as written, and ".bss ... runs 1 KiB past the end of .bss",
  with exit 1. With `0x2000_8000 - STACK_SIZE` there, it reports a contradiction that isn't real
  (rule 4). `0x1000 + n*0x400` and `2 * 0x1000` on a border are both 0x1000.
- In a box it lets a build pass. `App 64K - BOOT_SIZE` is exactly 64 KiB, so 64 KiB of App fits.
  `0x400 + N` is 1 KiB, though NOTES.md says that a hex number in a sum is left in the name.
  `FLASH_SIZE - 4K` and `N * 4K` are 4 KiB, though `N x 4K` gives no size.

**3. Part of a number is taken for all of it, with no note.** Each breaks rule 1, and none is among
README.md's limits.

| Input | Right | Got |
|-|-|-|
| `Heap 4–8K` in a box, with an en dash | no size and a note, as for `4-8K` | exactly 8 KiB, named `Heap 4` |
| `App 2^16 bytes` in a box | 64 KiB, or no size | 16 B, named `App 2` |
| one box from `0x0` to `0x1 FFFF` | 128 KiB, or a note as for `0x00 8000` | 1 B, and "The diagram adds up" |

### For the owner to decide

These are documented or look deliberate, but could hurt.
1. **A section that no box names can eat the heap and the stack.** With examples/ram.txt, add
   `.noinit 0x20004ea0 12000` to examples/ram_sections.txt. The build fits, with 640 B left for a
   heap and a stack that need 10 KiB. The only hint is the usual "checked as a whole" note. `--room`
   gives the last section of RAM all that room too, if no box names it. Should such a build fail?
2. **A mention counts as naming.** Write `after .bss` in the `Heap 8K` box, and two boxes name .bss,
   so it's held to neither. A .bss of 32,000 B then fits in 32 KiB beside that heap.
3. **A list that's cut short passes.** `objdump -h` or `size -A` output that stops before the row of
   an overrunning .bss gives "The build fits". For `size -A`, the missing `Total` would show it.
4. **Boxes merge with no note.** A border drawn `|- - - -|` or `|_______|` is no border, so `Stack 2K`
   over `Heap` is one box of 2 KiB, and the box below gets the rest. `| A 16K | B 16K |` is one box
   of 16 KiB.
5. **More prose is misread with no note than README.md lists.** In a box, `8K (max size)`, `8K [max]`,
   `8K, min`, `8K or more`, `about 8K` and `4 to 8K` are exactly 8 KiB, and `64K bits` is 64 KiB. On
   a border, `~0x1000`, `<= 0x1000` and `0x1000 (max)` are exactly 0x1000.
6. **`Reserved region` isn't a gap,** though `Reserved area` is, so a section there passes.
7. **`size -A` can fail a good build.** A section for tools that it doesn't know by name, such as
   `.note.gnu.avr.deviceinfo` at 0, overlaps a .text at 0. (I wrote that list by hand.)
8. **The slow case of `--by-box`** that README.md names is real: 100 boxes of 2 B, each between two
   gaps, took 23 s with 5,000 sections. It needs a map that I wouldn't expect anyone to draw.
9. **The `?` of `--by-box`,** which is the open question in NOTES.md, is the safer answer. But one
   unnamed section of a few bytes can turn every `left` in RAM into `?`, and nothing names it.
