# memmap

Reads a memory map that's drawn as towers of boxes, deduces its missing addresses and sizes, and
checks a build's sections against it. It reports contradictions, overruns and the room left.

    stet release -o out/memmap
    out/memmap examples/board.txt
    out/memmap examples/board.txt examples/sections.txt

Given this drawing, which is examples/board.txt,

    0x2001_FFFF +--------------+
                | SRAM 128 KiB |        +---------------+
                +--------------+       /| Settings  8K  |
                :   reserved   :      / +---------------+
                +--------------+-----'  |      ...      |
                |              |        +---------------+ 0x0807_0000
                | Flash        |        | Application   |
                | 512 KiB      |        +---------------+
    0x0800_0000 +--------------+-----.  | Bootloader    |
                                      \ | 32K           |
                                       \+---------------+

the last command prints

    The tower at line 1 runs upward, by its addresses.
      region          first          last          size      used     left
      SRAM      0x2000_0000*  0x2001_FFFF       128 KiB    16 KiB  112 KiB
      reserved  0x0808_0000*  0x1FFF_FFFF*  392,704 KiB*
      Flash     0x0800_0000   0x0807_FFFF*      512 KiB   441 KiB   71 KiB

    The view of Flash at line 2 runs upward, like the tower that it's linked to.
      region             first          last      size      used   left
      Settings     0x0807_E000*  0x0807_FFFF*    8 KiB       0 B  8 KiB
      (gap)        0x0807_0000   0x0807_DFFF*   56 KiB*    1 KiB
      Application  0x0800_8000*  0x0806_FFFF*  416 KiB*  416 KiB    0 B  overrun
      Bootloader   0x0800_0000*  0x0800_7FFF*   32 KiB    24 KiB  8 KiB

    * deduced

    overrun: .data (load image) at 0x0806_FC00 to 0x0807_03FF runs 1 KiB past the end of Application

    The diagram adds up.
    The build has 1 problem.

It exits with 0 if all is well, 1 for a contradiction or a problem with the build, and 2 for input
that it can't read. `--explain` lists how each number was read, and `--direction upward` or
`downward` settles a tower that could run either way.

## Drawings
- **Boxes** are drawn with `+-|` or Unicode lines. A box is a gap if it's called reserved, unused,
  unmapped, gap or hole, or has no name and has dots, hatching or broken walls.
- **Addresses** look like `0x0800_0000`, `0x0800 0000`, `$C000` or `C000h`, and `+0x400` is an offset
  from the start of its tower. One belongs to the nearer tower, unless an arrow points at another.
- **First and last bytes.** On a border, an address is the first byte of the higher region, but one
  that ends in F is the last byte of the lower. Beside a box, it's that box's first or last byte.
  Write `(first)` or `(last)` after one to be sure. A box may also have a range, `0x100 - 0x1FF`.
- **Sizes** go in or beside a box, as in `32K`, `1.5 MiB` or `256 bytes`. Inside a box you can also
  write `0x400`, `4 x 16K`, or limits such as `min 1K`, `8K (max)` and `min 1K max 8K`.
- **Pages, sectors, blocks and banks.** In or beside a box, a count, one of those words (singular or
  plural), then `of`, `x` or `×` and a size, means the count times the size. So `2 pages of 2 KB` is
  4 KiB, and `2 sectors x 8K` is 16 KiB. The phrase has to be on one line, and isn't part of the
  name.
- **What gives no size:** `pages of 2K` with no count, `N x 2K`, `2K pages`, `4K words` or `4K word`,
  and a phrase such as `2 pages of 2K` that's split over lines. Inside a box these stay in the name.
- **What may not be exact** isn't used. It's left out of the name, and quoted in a note. That's
  `.5K`, `8K+`, `4-8K`, `4K-8K` and `32/64K`, any size in a box that has `min` or `max` on a line
  with no size, and a size beside a column of `|` that runs past several boxes. `Slot 0 - 8K` is 8
  KiB.
- **Limits.** Other prose isn't understood, and these are misread with no note. `--explain` shows
  how each number was read, and a tower's heading gives its direction.
  - `page size 2K` in a box makes the box 2 KiB, and `1 024 bytes` is 24 bytes.
  - `4K` above `words`, and `8K` below `at least`, are exact sizes in bytes.
  - `| Stack min | 2K`, with the size beside the box, is exactly 2 KiB.
  - `0x100 ~ 0x1FF` in a box gives a size, and not a range.
  - `-0x400` is 0x400.
  - The title `Low memory map` marks the low end of a tower that it's next to.
- **An enlarged view** stands to the left or right, with a line of `/ \ - _` from each of its ends to
  a border of its parent. A view may have views of its own.

## Sections
Each line has a name, a start, a size and perhaps a load address, as in examples/sections.txt. The
output of `objdump -h` or `size -A` works too, and `-` is standard input, so a build can end with
`objdump -h firmware.elf | memmap map.txt -`. Prefer objdump, since only it shows the copy of .data
that's stored in flash.

A box names a section if it has the same name, in any case, or lists it as in `.text + .rodata`.
Regions with no known border between them are checked as one. If just one of them names a section
that starts there, the section is held to that box: it has to be able to lie wholly in it, given the
diagram's numbers and the sections below it. So a .bss fails if it leaves no room for a `Heap 8K`.
That goes for a view's boxes too, even if the view's ends are unknown. Where a section and its load
image start between the same known borders, only the place where it runs is held. A section that's
named only past a tower's known borders has to be able to start in such a box, so a .bss in Flash
fails even if RAM has no known end. Any section fails if it crosses a known border. All the gaps
have to be able to miss all the sections at once, so sections that leave only 3 KiB for `gap min 4K`
fail.

## Used and left, box by box
Boxes that are checked as one share a row for `used` and `left`. `--by-box` fills in their own rows
too:

    out/memmap examples/ram.txt examples/ram_sections.txt --by-box

      region                             first          last     size       used      left
      Stack                                  ?   0x2000_7FFF*       ?        0 B         ?
      Heap                                   ?             ?    8 KiB        0 B     8 KiB
      .bss                                   ?             ?        ?   20,000 B         ?
      .data                        0x2000_0000             ?        ?      128 B         ?
      .data + .bss + Heap + Stack  0x2000_0000   0x2000_7FFF*  32 KiB*  20,128 B  12,640 B

- **`used`** is the total size of the sections and load images that are held to the box.
- **`left`** is the box's size less that. It's `?` if the size isn't known, or if a section that
  isn't held to the box may be in it. Naming that section in the box where it belongs settles this.
- Gaps, and boxes past their tower's known borders, stay blank.
- It needs SECTIONS, and always shows the build as given. With a contradiction, or any problem but
  a `tight` request, it changes nothing.
- With 100,000 sections in 2,000 boxes it takes under a second. It can take minutes if hundreds of
  tiny boxes, each between two gaps, fit in the padding of thousands of sections that aren't held.

## Room to grow
A region's `left` may be more than a section can use, since other boxes need some of it. `--room`
gives the true figure for each section, and `--spare NAME=SIZE` fails a build in which that section
can't grow by SIZE. In examples/ram.txt, 12,640 B are left, but the heap and the stack need 10 KiB:

    out/memmap examples/ram.txt examples/ram_sections.txt --room --spare .data=1K --spare .bss=2K

adds these to the report, and exits with 1:

    Room to grow, one section at a time:
      section      size  can grow  with one byte more
      .data       128 B   2,400 B  .bss at 0x2000_09E1 to 0x2000_5800 runs at least 1 B past the end of .bss
      .bss     20,000 B   2,400 B  .bss at 0x2000_0080 to 0x2000_5800 runs at least 1 B past the end of .bss

    tight: .bss can grow by only 1,376 B of the 2 KiB asked

- **Growing** adds bytes to the end of a section and of its load image, and pushes up what follows.
  One follows another if it starts less than 64 bytes after that one's end, in the list as given,
  with no known border at either place or between them. It keeps its distance. A real link may
  change its padding, so leave a little more than you need.
- **A figure** is the most with which the build passes, and passes with every smaller growth too.
- **Requests** are taken in order, each with those accepted before it grown in full. One that's
  `tight` limits no other. NAME is that of exactly one row, in any case, and SIZE is a number as in
  a list, perhaps with K, M or G. The tables always show the build as given.
- Both options need SECTIONS. With a contradiction or any other problem, they give just a note.
- `--room` checks the whole build again for each section. With 200 sections in 50 boxes that takes
  from 0.05 to 1.5 s, and with 10,000 about a minute. It takes minutes if hundreds of one-byte lines
  share a name, and are pushed through dozens of boxes that have that name too.

## What's proved, and what's tested
The proofs start from what was read: the towers, their numbers, views and directions, and the list's
ranges. They stop at the numbers and verdicts that are handed to the report. They say nothing about
a run that panics.

Proved of a diagram, where src/meaning.stet says what it means for one to be true:
- Each address is taken for a first or a last byte by the rules above and in NOTES.md, and a last
  byte is one below its border. That's the only use of where a number is drawn within a box, and no
  size comes from a box's height.
- The facts that the solver is given say just what the diagram does: boxes follow each other, a view
  has the same bytes as its parent, and every address and size holds.
- Every address and size in the tables is the same wherever the kept facts let the borders be. With
  no contradiction, those are all the facts. That every such number is found is only tested.
- With no contradiction, a view's parts and gaps add up to the boxes that it enlarges, wherever
  their sizes are all shown.

Checked on every run, by checks that are themselves proved. A failed check stops the program, and
that none fails is only tested. The proofs above rest on these.
- There's no contradiction just when all that the diagram says can be true at once.
- The facts behind each contradiction can't all hold. Each contradiction sets one fact aside, which
  can't hold beside the kept ones, and no other fact is dropped.
- Changing that fact by the contradiction's amount lets it hold beside all the kept ones. No smaller
  change does, as the facts that it cites show. That the report gets this amount and those lines is
  only tested.
- Borders that are taken to move together really do.

Proved of a build:
- If it has no problem, each section is between two known borders of a tower, crosses no known
  border, shares no byte with another, and has none in a gap whose borders are known.
- It has no problem exactly when those tests pass, it passes the test of names, no stretch between
  known borders has less than no room left, and one placing of the borders keeps every kept number,
  every held section in its boxes and every section out of every gap. That the search's own placing
  does so is checked on every run, and that this check never stops the program is only tested. The
  test of names, which matches sections to boxes, and the choice of which are held, are only tested.
- A section that's refused for a gap or for a tower's only known border can't miss them all, given
  the held sections and those accepted before it. That's proved of the search. Which gap it names,
  and what it's given when the build has other problems, is only tested.
- Given the sections accepted before it, a held section that's refused can't start in its boxes, or
  overruns one by at least the amount found. That the amount is the largest that's true is only
  tested.
- Each overlap that's found is real.
- The bytes used in a stretch between known borders are exactly those that some section covers, each
  counted once. The room left is its size, less those and its gaps of known size.

Of `--by-box`, where finding the sections that are held to a box, and its `used`, is only tested:
- It's proved that the boxes' `used` figures never add up to more than their shared row's, and that
  there are no figures beside a contradiction or a problem other than a tight request.
- A figure under `left` is proved to be the box's size less `used`. If a section of the shared row
  is held to none of its boxes, it's proved that a box with a figure has none of that section's
  bytes, in any placing that the search is given. That it's given all that suit the build, and that
  `?` is shown only where it has to be, are only tested.
- That it only fills blank cells, and changes no other figure or message, is only tested.

Of growing, where which sections are pushed, and which one a request names, are only tested:
- It's proved that with one byte more than a figure the build fails, and that the row is given its
  first problem. A request is proved to be refused only if some growth up to its size fails, beside
  the requests accepted before it.
- That the build passes at each figure, and with all the accepted requests grown at once, is checked
  on every run. That this check never stops the program is only tested.
- That it passes with every smaller growth too is only tested, against a model that adds one byte at
  a time. One part is proved: the unknown borders can be placed at each growth that the search
  skips, given the limits that it takes from the held sections and the gaps.

Proved of the command: once its inputs are read, it exits with 0 if there's no contradiction and no
problem, and with 1 if there is, unless it exits with 3. A tight request counts as a problem, and
none of `--room`, `--spare` and `--by-box` takes one away. The report ends with verdicts that begin
"The diagram adds up" just when there's no contradiction, and "The build fits" just when there's no
problem. That the report is what's printed is only tested.

Only tested: reading the drawing and the list, including which boxes are gaps and which words mark a
limit, an offset or a last byte. So are following a view's lines, the direction, which number a
contradiction blames, and the report's tables, stars and messages. Tests draw generated families of
towers, with views on either side, views of several boxes, views of views, gaps and unknown ends.
They compare the printed tables, and the verdicts on generated builds, with a separate model. Others
compare the solver, the held sections and the gaps with trying every small layout.
