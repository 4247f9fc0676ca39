# memmap

Reads a memory map that's drawn as towers of boxes, deduces its missing addresses and sizes, and
checks a build's sections against it. It reports contradictions, overruns and the room left.

    stet release -o out/memmap
    out/memmap examples/board.txt
    out/memmap examples/board.txt examples/sections.txt

Given this drawing, which is examples/board.txt,

    0x2001_FFFF +--------------+
                | SRAM 128 KiB |        +---------------+
                +--------------+       /| Settings  8K  |
                :   reserved   :      / +---------------+
                +--------------+-----'  |      ...      |
                |              |        +---------------+ 0x0807_0000
                | Flash        |        | Application   |
                | 512 KiB      |        +---------------+
    0x0800_0000 +--------------+-----.  | Bootloader    |
                                      \ | 32K           |
                                       \+---------------+

the last command prints

    The tower at line 1 runs upward, by its addresses.
      region          first          last          size      used     left
      SRAM      0x2000_0000*  0x2001_FFFF       128 KiB    16 KiB  112 KiB
      reserved  0x0808_0000*  0x1FFF_FFFF*  392,704 KiB*
      Flash     0x0800_0000   0x0807_FFFF*      512 KiB   441 KiB   71 KiB

    The view of Flash at line 2 runs upward, like the tower that it's linked to.
      region             first          last      size      used   left
      Settings     0x0807_E000*  0x0807_FFFF*    8 KiB       0 B  8 KiB
      (gap)        0x0807_0000   0x0807_DFFF*   56 KiB*    1 KiB
      Application  0x0800_8000*  0x0806_FFFF*  416 KiB*  416 KiB    0 B  overrun
      Bootloader   0x0800_0000*  0x0800_7FFF*   32 KiB    24 KiB  8 KiB

    * deduced

    overrun: .data (load image) at 0x0806_FC00 to 0x0807_03FF runs 1 KiB past the end of Application

    The diagram adds up.
    The build has 1 problem.

It exits with 0 if all is well, 1 for a contradiction or a problem with the build, and 2 for input
that it can't read. `--explain` lists how each number was read, and `--direction upward` or
`downward` settles a tower that could run either way.

## Drawings
- **Boxes** are drawn with `+-|` or Unicode lines. A box is a gap if it's called reserved, unused,
  unmapped, gap or hole, or has no name and has dots, hatching or broken walls.
- **Addresses** look like `0x0800_0000`, `0x0800 0000`, `$C000` or `C000h`, and `+0x400` is an offset
  from the start of its tower. One belongs to the nearer tower, unless an arrow points at another.
- **First and last bytes.** On a border, an address is the first byte of the higher region, but one
  that ends in F is the last byte of the lower. Beside a box, it's that box's first or last byte.
  Write `(first)` or `(last)` after one to be sure. A box may also have a range, `0x100 - 0x1FF`.
- **Sizes** go in or beside a box, as in `32K`, `1.5 MiB` or `256 bytes`. Inside a box you can also
  write `0x400`, `4 x 16K`, `min 1K` or `max 8K`.
- **Pages, sectors, blocks and banks.** In or beside a box, a count, one of those words (singular or
  plural), then `of`, `x` or `×` and a size, means the count times the size. So `2 pages of 2 KB` is
  4 KiB, and `2 sectors x 8K` is 16 KiB. The phrase has to be on one line, and isn't part of the name.
- **What gives no size:** `pages of 2K` with no count, `2K pages`, and `4K words` or `4K word`. Inside
  a box these stay in the name. Other prose around a size isn't understood, so `page size 2K` in a box
  makes the box 2 KiB. `--explain` shows how each size was read.
- **An enlarged view** stands to the left or right, with a line of `/ \ - _` from each of its ends to
  a border of its parent. A view may have views of its own.

## Sections
Each line has a name, a start, a size and perhaps a load address, as in examples/sections.txt. The
output of `objdump -h` or `size -A` works too, and `-` is standard input, so a build can end with
`objdump -h firmware.elf | memmap map.txt -`. Prefer objdump, since only it shows the copy of .data
that's stored in flash.

A box names a section if it has the same name, in any case, or lists it as in `.text + .rodata`.
Regions with no known border between them are checked as one. If just one of them names a section
that starts there, the section is held to that box: it has to be able to lie wholly in it, given the
diagram's numbers and the sections below it. So a .bss fails if it leaves no room for a `Heap 8K`.
Where a section and its load image start between the same known borders, only the place where it
runs is held.

## What's proved, and what's tested
Proved, for the facts and ranges that were read from the inputs:
- Any address or size that the solver deduces is the same in every layout that satisfies the numbers
  it kept. That it finds all such numbers is only tested.
- A section passes the test of fit exactly when a stretch between known borders holds all of it, no
  known border cuts it, and none of it is in a stretch that's all gap.
- The sections that are held to boxes with unknown borders all pass that test exactly when the borders
  can be placed so that every kept number holds and each lies in its box, all at once. Given the
  sections accepted before it, one that's refused can't start in its boxes, or overruns one by at least
  the amount shown. That the amount is the largest that's true is only tested.
- Each overlap that's found is real, and if none is found, no two sections share a byte.
- The bytes used in a region are exactly those that some section covers, each counted once.

Checked on every run, by checks that are themselves proved: the facts behind each contradiction
can't all hold, and if there's no contradiction, some layout satisfies every fact. The grouping of
borders that deduction rests on is checked in the same way. A failed check stops the program.

Only tested: reading the drawing and the list, the direction, telling first bytes from last, turning
views and sizes into facts (so that a view's parts add up and heights don't count), finding the
stretches between known borders, matching sections to boxes by name, choosing which are held, and
the report. Tests draw generated layouts and read them back, and compare the solver and the verdicts
on builds with trying every small layout.
