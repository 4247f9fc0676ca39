# memmap

Firmware documents often show memory as a tower of boxes, drawn in plain text. memmap is a command
that reads such a drawing, works out the addresses and sizes that it leaves out, and tells you if
its numbers contradict each other. If you also give it the sections of a build, it tells you whether
they fit, and how much room is left in each region.

## Checking a build
This drawing is examples/board.txt. The tower on the right is an enlarged view of the Flash box.

    0x2001_FFFF +--------------+
                | SRAM 128 KiB |        +---------------+
                +--------------+       /| Settings  8K  |
                :   reserved   :      / +---------------+
                +--------------+-----'  |      ...      |
                |              |        +---------------+ 0x0807_0000
                | Flash        |        | Application   |
                | 512 KiB      |        +---------------+
    0x0800_0000 +--------------+-----.  | Bootloader    |
                                      \ | 32K           |
                                       \+---------------+

This list of a build's sections is examples/sections.txt. The output of `objdump -h` would do too.

    # name   start        size     load address
    .boot    0x0800_0000  0x6000
    .text    0x0800_8000  0x67C00
    .data    0x2000_0000  0x800    0x0806_FC00
    .bss     0x2000_0800  0x3800

From the top of the project, build the command and run it on those two files:

    stet build
    tmp/main examples/board.txt examples/sections.txt

It prints a table for each tower, with a star on each number that it worked out. Here it finds that
the copy of .data that's stored in flash doesn't fit:

    The tower at line 1 runs upward, by its addresses.
      region          first          last          size      used     left
      SRAM      0x2000_0000*  0x2001_FFFF       128 KiB    16 KiB  112 KiB
      reserved  0x0808_0000*  0x1FFF_FFFF*  392,704 KiB*
      Flash     0x0800_0000   0x0807_FFFF*      512 KiB   441 KiB   71 KiB

    The view of Flash at line 2 runs upward, like the tower that it's linked to.
      region             first          last      size      used   left
      Settings     0x0807_E000*  0x0807_FFFF*    8 KiB       0 B  8 KiB
      (gap)        0x0807_0000   0x0807_DFFF*   56 KiB*    1 KiB
      Application  0x0800_8000*  0x0806_FFFF*  416 KiB*  416 KiB    0 B  overrun
      Bootloader   0x0800_0000*  0x0800_7FFF*   32 KiB    24 KiB  8 KiB

    * deduced

    overrun: .data (load image) at 0x0806_FC00 to 0x0807_03FF runs 1 KiB past the end of Application

    The diagram adds up.
    The build has 1 problem.

The command exits with 0 if all is well, and with 1 for a contradiction or a problem with the build.
It exits with 2 for input that it can't read, and with 3 if it couldn't write its report. Leave out
the list to check the drawing alone. To make a copy to ship, run `stet release -o out/memmap`.

## What's proved, and what's only tested
The arithmetic between reading the inputs and printing the report is proved, for all inputs:
- Every address and size that's worked out follows from the numbers that were read. How tall a box
  is drawn never counts.
- The diagram is said to add up just when all its numbers can be true at once. Then the parts of a
  view add up to what it enlarges, if their sizes are all known.
- A build never passes with a section that's outside the map, crosses a border whose address is
  known, shares a byte with another section, or has to be in a gap.
- The exit code is 0 only if no contradiction and no problem was found.

Some of these rest on a check that the program makes of its own answer on every run. It stops if
that check fails.

Reading the drawing and the list is only tested. So are matching sections to boxes by name, printing
the report, and that the program never crashes. A misread drawing can therefore give a wrong answer,
so check a new one with `--explain`, and see that each view is headed "The view of".
[Limits](#limits) lists the known misreadings, and [The proofs in detail](#the-proofs-in-detail) has
the full account.

The rest of this page is for reference. NOTES.md has the finer rules.

## Options
    memmap DIAGRAM [SECTIONS] [OPTIONS]

- `--explain` lists how each number in the drawing was read.
- `--direction upward` or `--direction downward` settles a tower that could run either way.
- `--by-box` shows what's used and left in each box, where several share a row.
- `--room` lists how far each section can grow.
- `--spare NAME=SIZE` fails the build unless that section can grow by SIZE.

## Terms
- A **border** is the line between two boxes, or at the end of a tower. It's **known** if the
  drawing's numbers fix its address. An address or a size that they don't fix is shown as `?`, which
  isn't an error.
- A **region** is the memory that a box stands for, and a **gap** is one that no section may use.
- A **view** is a tower that enlarges one or more boxes of another, which is its **parent**.
- A contradiction **blames** one number, and leaves it out of the tables. The others are **kept**.
- A **layout** gives an address to every border, including those that aren't known.
- A **load image** is the stored copy of a section that runs somewhere else, as .data does.
- A section is **held** to a box if it has to lie wholly in it. [Sections](#sections) says when.

## Drawings
- **Boxes** are drawn with `+-|` or Unicode lines. A box is a gap if it's called reserved, unused,
  unmapped, gap or hole, or has no name and has dots, hatching or broken walls.
- **Addresses** look like `0x0800_0000`, `0x0800 0000`, `$C000` or `C000h`, and `+0x400` is an
  offset from the start of its tower. One belongs to the nearer tower, unless an arrow points at
  another.
- **First and last bytes.** On a border, an address is the first byte of the higher region, but one
  that ends in F is the last byte of the lower. Beside a box, it's that box's first or last byte.
  Write `(first)` or `(last)` after one to be sure. A box may also have a range, `0x100 - 0x1FF`.
- **Words** such as `high addresses` at one end of a tower say which way it runs, unless they follow
  `grow`, `grows`, `growing`, `toward` or `towards` in the same label on the same line.
- **Sizes** go in or beside a box, as in `32K`, `1.5 MiB` or `256 bytes`. Inside a box you can also
  write `0x400`, `4 x 16K`, or limits such as `min 1K`, `8K (max)` and `min 1K max 8K`.
- **Pages, sectors, blocks and banks.** In or beside a box, a count, one of those words (singular or
  plural), then `of`, `x` or `×` and a size, means the count times the size. So `2 pages of 2 KB` is
  4 KiB, and `2 sectors x 8K` is 16 KiB. The phrase has to be on one line, and isn't part of the
  name.
- **What gives no size:** `pages of 2K` with no count, `N x 2K`, `2K pages`, `4K words` or
  `4K word`, and a phrase such as `2 pages of 2K` that's split over lines. Inside a box these stay
  in the name.
- **What may not be exact** isn't used. It's left out of the name, and quoted in a note. That's
  `.5K`, `8K+`, `4-8K`, `4K-8K` and `32/64K`, any size in a box that has `min` or `max` on a line
  with no size, and a size beside a column of `|` that runs past several boxes. `Slot 0 - 8K` is 8
  KiB.
- **A term of a sum** isn't used either, and is quoted in a note. That's a number that `+`, `*` or a
  minus joins to another term, as in `0x1000 + BSS_SIZE` or `N * 4K`. A dash is a minus only between
  two sizes, or next to a name that ends in `_SIZE` or `_LEN`, so `Boot 16K - main image` is 16 KiB.
  In a box, the number in `BASE + 0x400` just stays in the name.
- **An enlarged view** stands to the left or right, with a line of `/ \ - _` from each of its ends
  to a border of its parent. A line may also be drawn with `= ═ ━`, and have any of `< > ◄ ► ← →` at
  either end. A line from a border inside the view to a border of its parent makes them one address.
  (A view with 200 such lines can take a second, and one with thousands takes minutes.) A view may
  have views of its own.

## Sections
Each line has a name, a start, a size and perhaps a load address, as in examples/sections.txt. The
output of `objdump -h` or `size -A` works too, and `-` is standard input, so a build can end with
`objdump -h firmware.elf | memmap map.txt -`. Prefer objdump, since only it shows the copy of .data
that's stored in flash. Either tool may list several files, but a plain row that's added to
objdump's output, or outside a table of `size -A`, is refused.

A box names a section if it has the same name, in any case, or lists it as in `.text + .rodata`.
Regions with no known border between them are checked as one, and a note says so. If just one of
them names a section that starts there, the section is held to that box: it has to be able to lie
wholly in it, given the diagram's numbers and the sections below it. So a .bss fails if it leaves no
room for a `Heap 8K`. That goes for a view's boxes too, even if the view's ends are unknown. Where a
section and its load image start between the same known borders, only the place where it runs is
held. A section that's named only past a tower's known borders has to be able to start in such a
box, so a .bss in Flash fails even if RAM has no known end, whether its box is in RAM's own tower or
in a view. Any section fails if it crosses a known border. All the gaps have to be able to miss all
the sections at once, so sections that leave only 3 KiB for `gap min 4K` fail.

## Used and left, box by box
Boxes that are checked as one share a row for `used` and `left`. `--by-box` fills in their own rows
too:

    tmp/main examples/ram.txt examples/ram_sections.txt --by-box

      region                             first          last     size       used      left
      Stack                                  ?   0x2000_7FFF*       ?        0 B         ?
      Heap                                   ?             ?    8 KiB        0 B     8 KiB
      .bss                                   ?             ?        ?   20,000 B         ?
      .data                        0x2000_0000             ?        ?      128 B         ?
      .data + .bss + Heap + Stack  0x2000_0000   0x2000_7FFF*  32 KiB*  20,128 B  12,640 B

- **`used`** is the total size of the sections and load images that are held to the box.
- **`left`** is the box's size less that. It's `?` if the size isn't known, or if a section that
  isn't held to the box may be in it. Naming that section in the box where it belongs settles this.
- Gaps, and boxes past their tower's known borders, stay blank.
- It needs SECTIONS, and always shows the build as given. With a contradiction, or any problem but
  a `tight` request, it changes nothing.
- With 100,000 sections in 2,000 boxes it takes under a second. It can take minutes if hundreds of
  tiny boxes, each between two gaps, fit in the padding of thousands of sections that aren't held.

## Room to grow
A region's `left` may be more than a section can use, since other boxes need some of it. `--room`
gives the true figure for each section, and `--spare NAME=SIZE` fails a build in which that section
can't grow by SIZE. In examples/ram.txt, 12,640 B are left, but the heap and the stack need 10 KiB:

    tmp/main examples/ram.txt examples/ram_sections.txt --room --spare .data=1K --spare .bss=2K

adds these to the report, and exits with 1:

    Room to grow, one section at a time:
      section      size  can grow  with one byte more
      .data       128 B   2,400 B  .bss at 0x2000_09E1 to 0x2000_5800 runs at least 1 B past the end of .bss
      .bss     20,000 B   2,400 B  .bss at 0x2000_0080 to 0x2000_5800 runs at least 1 B past the end of .bss

    tight: .bss can grow by only 1,376 B of the 2 KiB asked

- **Growing** adds bytes to the end of a section and of its load image, and pushes up what follows.
  One follows another if it starts less than 64 bytes after that one's end, in the list as given,
  with no known border at either place or between them. It keeps its distance. A real link may
  change its padding, so leave a little more than you need.
- **A figure** is the most with which the build passes, and passes with every smaller growth too.
- **Requests** are taken in order, each with those accepted before it grown in full. One that's
  `tight` limits no other. NAME is that of exactly one row, in any case, and SIZE is a number as in
  a list, perhaps with K, M or G. The tables always show the build as given.
- Both options need SECTIONS. With a contradiction or any other problem, they give just a note.
- `--room` checks the whole build again for each section. With 200 sections in 50 boxes that takes
  from 0.05 to 1.5 s, and with 10,000 about a minute. It takes minutes if hundreds of one-byte lines
  share a name, and are pushed through dozens of boxes that have that name too.

## Limits
Other prose isn't understood, and all of these can mislead with no note. `--explain` shows how each
number was read, and a tower's heading gives its direction and says whether it's a view.

**Sizes**
- `page size 2K` in a box makes the box 2 KiB, `64K bits` makes it 64 KiB, and `(fill 0xFF)` 255 B.
- `1 024 bytes` is 24 bytes, and `2^16 bytes` is 16.
- `4K` above `words`, and `8K` below `at least`, are exact sizes in bytes.
- `8K (max size)`, `8K [max]`, `8K, min`, `8K or more`, `about 8K`, `4 to 8K`, and `4–8K` with an en
  dash, are exactly 8 KiB. So is `| Stack min | 8K`, with the size beside the box.
- `64K - header`, `64K - 256` and `64K / 2` aren't taken for sums, and are 64 KiB.
- An address that leads a line in a box, as in `0x4000: App`, is the box's size. It gets a note only
  if it has eight digits or more. Write `App @ 0x4000` instead.
- In a box, a range with `~`, `—`, `...` or `->` gives sizes, and not addresses.

**Addresses**
- On a border, `~0x1000`, `<= 0x1000`, `0x1000 (max)`, `-0x1000`, `0x1000 - guard` and `2 x 0x1000`
  are all exactly 0x1000. In a box, `@ 0x1000 - 4K` is that address and a size.
- A hex number in a remark is an address, as in `aligned to 0x200` or `offset 0x400` on a border, or
  `size: 0x4000` to the left of a box.
- Groups of digits are joined only after `0x` and four digits. So `0x1 FFFF` is 1, and `0800 4000`
  and `F000:FFFF` are two addresses each. `0800 4000h` is 0x4000, with a note only on the other
  half. But `0x1000 4096` is 0x1000_4096.
- `Pages 1024-2047` in a box is the range from 0x1024 to 0x2047.
- A `0` or a `#0` beside a box, such as a sector's number, is address 0.
- A bracket's size that's level with a border is that border's address.
- A bracket's corner, as in `--+ 0x2000_0000`, makes the address an offset.

**Boxes and towers**
- `|- - - -|` and `|_______|` are no borders, so the boxes on each side are one. So are those of
  `| A 16K | B 16K |`.
- `Reserved region` isn't a gap, though `Reserved area` is.
- The title `Low memory map` marks the low end of a tower that it's next to. So does
  `lower addresses` on the line below `grows toward`.
- An arrow that leads from an address, as in `0x1_0000 ---->`, is no view's line. Two towers with
  only such arrows between them are unrelated.
- A level line from inside a view is ignored if it leads to the side of a box, or to a tower that
  is neither its parent nor a view of it.

**Sections**
- A section that no box names can take the room of a `Heap 8K` that it's checked as one with, and
  `--room` gives it that room too. The only hint is the note "checked as a whole".
- A mention counts as naming. With `after .bss` in the heap's box, two boxes name .bss, and it's
  held to neither.
- A load image in a box that names it excuses a section that runs in the wrong one.
- A tool's output that's cut short between two rows passes without the rest.
- A row that's added inside a table of `size -A` is read with its size before its address.
- `size -A` doesn't say which sections take no memory, so they're known by name. Another one, such
  as `.note.gnu.avr.deviceinfo` at 0, can fail a good build, and a real one at 0 whose name begins
  like `.debug` or `.stab` is left out.

## The proofs in detail
These are only tested:
- **Reading** the drawing, the list and the requests. That includes which numbers are used, which
  boxes are gaps, which towers are views, which borders their lines join, and which way each tower
  runs.
- **Matching:** which boxes name a section, which it's held to, which sections a growing one pushes,
  and which one a request names.
- **Reporting:** the printed tables, stars and messages, and which number a contradiction blames.
- **That the program never panics.** A rule marked *checked* is verified on every run, by a check
  that's itself proved, and the program stops if it fails. The other rules may rest on those checks.

The rest of this section is proved, except where it says otherwise.

**The diagram.** src/meaning.stet says what it means for one to be true.
- Each address is taken for a first or a last byte by the rules above and in NOTES.md, and a last
  byte is one below its border. No size comes from a box's height.
- Every address and size that's worked out is forced by the numbers that were read, leaving out any
  that a contradiction blames. That every forced number is found is only tested.
- With no contradiction, a view's parts and gaps add up to the boxes that it enlarges, wherever
  their sizes are all known.
- With no contradiction, two borders that a view's line joins have one address. Finding the lines
  is only tested.
- There's no contradiction just when all that the diagram says can be true at once (*checked*).
- Each contradiction is real, and leaves out one number that can't hold beside those that are kept.
  No other number is left out (*checked*).
- Changing that number by the contradiction's amount lets it hold beside the kept ones. No smaller
  change does, as the numbers that it cites show (*checked*).

**The build.**
- If it passes, each section is between two known borders of a tower, crosses no known border, and
  shares no byte with another.
- If it passes, there's a layout in which every kept number holds, every held section is in its
  boxes and no section is in a gap (*checked*). A section that isn't held may lie in any box but a
  gap, so it can take the room of a `Heap 8K` and still pass.
- It fails only if it breaks one of those two rules, a region has less than no room left, or a
  section doesn't suit the boxes that name it. The last of those is only tested.
- Each overlap that's found is real.
- A section that's refused for reaching a gap, or for crossing a tower's only known border, can't
  miss them all, given the held sections and those accepted before it. Which gap is named, and
  which sections are counted when the build has other problems too, is only tested.
- A held section that's refused can't start in its boxes, or overruns one by at least the amount
  found, given the sections accepted before it. That no larger amount is true is only tested.
- Between two known borders, `used` is the bytes that sections cover, each counted once. `left` is
  the size, less `used` and that tower's gaps of known size. So a `gap min 4K`, or a gap in a view
  of the region, still counts as room.

**`--by-box`.**
- The boxes' `used` figures never add up to more than their shared row's. That each is right is
  only tested.
- A figure under `left` is the box's size less `used`.
- There are no figures beside a contradiction, or any problem but a `tight` request.
- A box has no figure under `left` if a section that's held to none of the row's boxes may be in it.
  That's proved for the layouts that are considered. That those are all that suit the build, and
  that `?` is shown only where it has to be, are only tested.
- That it only fills blank cells, and changes no other figure or message, is only tested.

**`--room` and `--spare`.**
- The build passes at each figure, and with all the accepted requests grown at once (*checked*).
  That it passes with every smaller growth too is only tested.
- With one byte more than a figure the build fails, and the row has its first problem.
- A request is refused only if some growth up to its size fails, beside those accepted before it.

**The verdict.**
- Unless it refuses its input (2) or can't write its report (3), the command exits with 0 if there's
  no contradiction and no problem, and with 1 if there is. A `tight` request counts as a problem,
  and none of `--room`, `--spare` and `--by-box` takes one away.
- The report ends with verdicts that begin "The diagram adds up" just when there's no contradiction,
  and "The build fits" just when there's no problem.

**The tests** draw generated families of towers, with views on either side, views of several boxes,
views of views, lines to inner borders, gaps and unknown ends. They compare the printed tables, and
the verdicts on generated builds, with a separate model, which grows a section one byte at a time.
Others compare the arithmetic, the held sections and the gaps with trying every small layout.

## Finding your way in the code
src/main.stet runs these stages in turn. Each starts in the module in bold, which uses the others.

| Stage | Modules in src/ |
|-|-|
| Read the drawing | **diagram** finds the `towers` and `views`, and reads the `margins` and `boxes`. `phrases` decides whether a number is part of something larger. |
| Work out its numbers | **memory_map** finds the `directions`, states the `facts` and gives them to the `solver`. |
| Read the build | **sections** reads the list, and `requests` reads `--spare`. |
| Compare the two | **comparison** cuts the map into `areas`, and applies `fit`, `naming`, `holding` and `avoidance`. `usage` counts the room, and `problems` words what's wrong. |
| Answer the options | **room** is for `--room` and `--spare`, and **breakdown** is for `--by-box`. |
| Print | **report** words the tables and the verdicts. |

A module's tests are beside it, and share src/helpers.tests. Those in src/command/ run the whole
command, and the scripts in test/ run the built one on large inputs. Run them all with
`stet test --scripts`, and the proofs with `stet prove`.
