# Reviews

## 2027-01-09, of 5de7d45

I tried about 300 wordings in boxes and margins, views with odd lines, nested and split boxes, real
`objdump` and `size` output (whole, doubled and cut short), the top of the 64-bit range, and large
lists. On over 25,000 generated builds that pass, `--room` and `--spare` agreed with growing the
list separately, and `--by-box` (on the small ones with no view) with trying every layout. Nothing
panicked. The bugs are all in reading the drawing.

### Bugs, worst first

**1. A view whose lines end in arrowheads is dropped with no note, and an overrun passes.**

    0x1_0000 +-----------+ ------> +----------+
             |           |         | App 60K  |
             | Flash 64K |         +----------+
             |           |         | Boot 8K  |
    0x0_0000 +-----------+ ------> +----------+

with the list `Boot 0 0x3000`.
- Right: the parts come to 68 KiB in a 64 KiB Flash, and Boot's 12 KiB overruns its box. Rule 3 says
  that a view adds up "or I'm told". With `-------` for `------>`, both are reported, with exit 1.
  A refusal would also do.
- Got: two unrelated towers, no note, "The diagram adds up, but doesn't fix the numbers marked ?",
  "The build fits" and exit 0. So it is with `<------` and `──────►`, and with lines of `=` or `━`,
  which README.md doesn't offer for views, but which are accepted as borders.

**2. One term of a sum is taken for the whole number, with no note.**

    +-------+ 0x2000_8000
    | Stack |
    +-------+ 0x2000_1000 + BSS_SIZE
    | .bss  |
    +-------+ 0x2000_0000

with the list `.bss 0x20000000 0x1400`.
- Right: the middle border is `?`, with a note, and the build fits, since no written number forces
  that border (rule 1). That's the answer for `BSS_SIZE + 0x2000_1000`.
- Got: Stack starts at 0x2000_1000, shown as written, and ".bss ... runs 1 KiB past the end of .bss",
  with exit 1. With `0x2000_8000 - STACK_SIZE` there, it reports a contradiction that isn't real
  (rule 4). `0x1000 + n*0x400` and `2 * 0x1000` on a border are both 0x1000.
- In a box it lets a build pass. `App 64K - BOOT_SIZE` is exactly 64 KiB, so 64 KiB of App fits.
  `0x400 + N` is 1 KiB, though NOTES.md says that a hex number in a sum is left in the name.
  `FLASH_SIZE - 4K` and `N * 4K` are 4 KiB, though `N x 4K` gives no size.

**3. Part of a number is taken for all of it, with no note.** Each breaks rule 1, and none is among
README.md's limits.

| Input | Right | Got |
|-|-|-|
| `Heap 4–8K` in a box, with an en dash | no size and a note, as for `4-8K` | exactly 8 KiB, named `Heap 4` |
| `App 2^16 bytes` in a box | 64 KiB, or no size | 16 B, named `App 2` |
| one box from `0x0` to `0x1 FFFF` | 128 KiB, or a note as for `0x00 8000` | 1 B, and "The diagram adds up" |

### For the owner to decide

These are documented or look deliberate, but could hurt.
1. **A section that no box names can eat the heap and the stack.** With examples/ram.txt, add
   `.noinit 0x20004ea0 12000` to examples/ram_sections.txt. The build fits, with 640 B left for a
   heap and a stack that need 10 KiB. The only hint is the usual "checked as a whole" note. `--room`
   gives the last section of RAM all that room too, if no box names it. Should such a build fail?
2. **A mention counts as naming.** Write `after .bss` in the `Heap 8K` box, and two boxes name .bss,
   so it's held to neither. A .bss of 32,000 B then fits in 32 KiB beside that heap.
3. **A list that's cut short passes.** `objdump -h` or `size -A` output that stops before the row of
   an overrunning .bss gives "The build fits". For `size -A`, the missing `Total` would show it.
4. **Boxes merge with no note.** A border drawn `|- - - -|` or `|_______|` is no border, so `Stack 2K`
   over `Heap` is one box of 2 KiB, and the box below gets the rest. `| A 16K | B 16K |` is one box
   of 16 KiB.
5. **More prose is misread with no note than README.md lists.** In a box, `8K (max size)`, `8K [max]`,
   `8K, min`, `8K or more`, `about 8K` and `4 to 8K` are exactly 8 KiB, and `64K bits` is 64 KiB. On
   a border, `~0x1000`, `<= 0x1000` and `0x1000 (max)` are exactly 0x1000.
6. **`Reserved region` isn't a gap,** though `Reserved area` is, so a section there passes.
7. **`size -A` can fail a good build.** A section for tools that it doesn't know by name, such as
   `.note.gnu.avr.deviceinfo` at 0, overlaps a .text at 0. (I wrote that list by hand.)
8. **The slow case of `--by-box`** that README.md names is real: 100 boxes of 2 B, each between two
   gaps, took 23 s with 5,000 sections. It needs a map that I wouldn't expect anyone to draw.
9. **The `?` of `--by-box`,** which is the open question in NOTES.md, is the safer answer. But one
   unnamed section of a few bytes can turn every `left` in RAM into `?`, and nothing names it.

## 2027-01-09, second review, of 03b9ed0

The code is the same as above, so those bugs still stand. I looked where that review didn't: how the
direction is found, ordinary labels that resemble addresses, brackets, views that touch, drawings in
comments, beside tables and given twice, mixed lists, piping it into itself, and maps with up to
1,000 towers, views or contradictions. On 24,604 small generated maps with a view, the verdict agreed
with trying every layout, and so did `--by-box` on the 11,438 that pass. Nothing panicked.

### Bugs, worst first

**1. Plain rows beside `objdump -h` output are dropped with no note, and an overrun passes.** With

    0x0801_0000 +-------+
                | Flash |
    0x0800_0000 +-------+

and a small fw.elf whose .text is at 0x0800_0000, add a section that the ELF doesn't have:

    (objdump -h fw.elf; echo '.settings 0x0800F000 0x2000') | memmap map.txt -

- Right: .settings runs 4 KiB past the end of Flash, with exit 1, as when that row is given alone
  (rule 5). A refusal would also do.
- Got: "The build fits" and exit 0, with nothing about .settings. It's the same with the row first.

**2. Where the views of two neighboring regions touch, the line between them is ignored, with no
note.**

    0x3_0000 +-------+ ----- +---------+
             | RAM   |       | Data    |
    0x2_0000 +-------+ ----- +---------+
             |       |       | App 60K |
             | Flash |       +---------+
             |       |       | Boot 8K |
    0x1_0000 +-------+ ----- +---------+

- Right: Flash's parts come to 68 KiB in 64 KiB (rule 3). That's reported, with exit 1, if the Data
  box and its top line are left out. A refusal or a note on the middle line would also do.
- Got: one "view of RAM + Flash", in which Data starts at 0x2_1000 though its line leads to 0x2_0000,
  and App ends 4 KiB into RAM. "The diagram adds up", and exit 0.

**3. A decimal range in a box's name is read as hex addresses, with no note.**

           +-----------------+
           | Pages 1024-2047 |
           +-----------------+
           | Boot            |
    0x0000 +-----------------+

with the list `Boot 0 0x1000`.
- Right: those borders are `?`, and Boot can't be checked, with exit 1, as for `Pages 512-1023`.
  NOTES.md says that digits with no prefix are addresses only if no margin has a prefixed one, and
  one has a letter or a leading zero. Neither holds here.
- Got: Pages is 0x1024 to 0x2047, shown as written, Boot is 4,132 B, "The build fits" and exit 0.
  With 0x8000 on the top border there's a contradiction that isn't real (rule 4). `Logs 2024-2025`
  is misread in the same way.

**4. A remark on which way a stack grows turns the tower over, even against `--direction`.**

                +----------+
                | Stack 4K | grows toward lower addresses
                +----------+
                | .bss 28K |
    0x2000_0000 +----------+

with the list `.bss 0x20000000 0x100`.
- Right: it runs upward from 0x2000_0000 and the build fits, as with `grows down`. The remark doesn't
  say that its end is the low one, and README.md's limits give only a title that's misread so.
- Got: "runs downward, by the words beside it", with RAM at 0x1FFF_8000 to 0x1FFF_FFFF, and .bss
  "is outside the map", with exit 1. `--direction upward` changes nothing. With no list it gives
  those addresses and exit 0. So does `grows toward higher addresses` beside a heap at the bottom.

**5. Sector numbers beside the boxes put sector 0 at address 0, with no note.**

      +------+ 0x0800_8000
    1 | App  |
      +------+ 0x0800_4000
    0 | Boot |
      +------+

with the list `Boot 0 0x8000`.
- Right: the `0` is a label like the `1`, so Boot's start is `?` (rule 1), and the build can't be
  checked, with exit 1. That's the answer without the `0`. README.md offers no decimal addresses.
- Got: Boot starts at 0, shown as written, and has 131,088 KiB. "The build fits", and exit 0. With
  0x0800_0000 on the bottom border, that address is blamed as "128 MiB too high" (rule 4). `#0` is
  read as an address too.

**6. The corner of a bracket makes the address after it an offset.**

    +-------+ --+ 0x2000_8000
    | Stack |   |
    +-------+   | RAM
    | .bss  |   |
    +-------+ --+ 0x2000_0000

- Right: RAM is 0x2000_0000 to 0x2000_7FFF, with exit 0, as with `┐` and `┘` for the corners.
- Got: no addresses, and "the offset 0x2000_0000 is the first byte of .bss, which is 512 MiB too
  high", with exit 1. That contradiction isn't real (rule 4).

### For the owner to decide

1. **A bracket's size is an address if it's level with a border,** as it is when centered on two
   boxes of the same height. Here Boot gets all 64 KiB, so `Boot 0 0x10000` fits, with no note.

              +------+  ^
              | App  |  |
              +------+  | 64K
              | Boot |  |
       0x0000 +------+  v

   README.md says that a size beside such a column isn't used, but an earlier ticket kept sizes on
   borders as they were. I'd make it a note here too.
2. **A load image in the right box excuses a section in the wrong one.** With a `.data` box in Flash
   and another in RAM, a .data that runs in the Stack box fits, as NOTES.md allows.
3. **`size -A` fails a good build if only a Flash box names .data,** as in `.text + .data`. It's
   "misplaced", since that list has no load addresses. The usual note says that it has none.
4. **Any hex number in a remark is used, with no note.** On a border, `aligned to 0x200` and
   `offset 0x400` are absolute addresses. `size: 0x4000` to the left of a box is its first byte, and
   `Padding (fill 0xFF)` in one is 255 B.
5. **An address in groups is joined only after `0x` and four digits.** `0800 4000h` is 0x4000,
   `$00F0 0000` is 0xF0 and `0x00000000 80000000` is 0, with a note only on the other half.
   `0800 4000` and `F000:FFFF` are two addresses each, which contradict each other. But
   `0x1000 4096`, with its decimal beside it, is 0x1000_4096.
6. **In a box, most other ways to write a range give two sizes,** and so a false contradiction:
   `0x1000 — 0x1FFF`, `0x1000...0x1FFF` and `0x1000 -> 0x1FFF`. Beside a box, all three work.
7. **Hundreds of views with unknown ends are slow.** With one section in each, 400 took 13 s, and
   1,000 took 206 s with `--by-box`. 100 took 0.3 s, and I wouldn't expect anyone to draw more.
