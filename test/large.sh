#!/bin/sh
# Checks 100,000 sections against a tower of 2,000 boxes, far more than any real map has.
set -eu

awk 'BEGIN {
  print "+----------+ 0x08000000"
  for (box = 0; box < 2000; box++) printf "| R%-4d 8K |\n+----------+\n", box
  print "high addresses"
}' > map
awk 'BEGIN { for (n = 0; n < 100000; n++) print "s" n, 134217728 + n * 128, 96 }' > sections

"$PROGRAM" map sections > out
grep -q '^  R0 .* 6 KiB  *2 KiB$' out
grep -q '^  R1999 *0x08F9_E000\*  0x08F9_FFFF\* .* 0 B  *8 KiB$' out
grep -q '^The build fits\.$' out

# The last two sections share the 4,128 bytes that are left in their box.
"$PROGRAM" map sections --spare s99999=4K --spare s99998=1K > out && exit 1
grep -q '^tight: s99998 can grow by only 32 B of the 1 KiB asked$' out
grep -q '^The build has 1 problem\.$' out

# The same sections, each named by its box, where no border but the tower's two ends is known.
awk 'BEGIN {
  print "+--------+ 0x08000000"
  for (box = 0; box < 2000; box++) printf "| .R%-4d |\n+--------+%s\n", box, box < 1999 ? "" : " 0x08FA0000"
}' > open
awk '{ print ".R" int((NR - 1) / 64), $2, $3 }' sections > named
"$PROGRAM" open named > out
grep -q '^The build fits\.$' out

# This leaves 32 bytes for the 436 boxes above it.
echo '.R1563 0x08F9FE00 480' >> named
"$PROGRAM" open named > out && exit 1
grep -q '^overrun: .R1563 .* runs at least 404 B past the end of .R1563$' out
grep -q '^The build has 1 problem\.$' out

# 1,000 gaps, each with one unknown border and 4 KiB that are always in it.
awk 'BEGIN {
  print "+--------------+ 0x08000000"
  for (pair = 1; pair <= 1000; pair++) {
    print "| App max 12K  |\n+--------------+\n| reserved     |"
    printf "+--------------+ 0x%08X\n", 134217728 + pair * 16384
  }
}' > gaps
awk '(NR - 1) % 128 < 96' sections > clear
"$PROGRAM" gaps clear > out
grep -q '^The build fits\.$' out

echo 'last 0x08F9EFFF 2' >> clear
"$PROGRAM" gaps clear > out && exit 1
grep -q '^misplaced: last .* has to reach a gap, which is drawn as reserved$' out
grep -q '^The build has 1 problem\.$' out

# The sections leave holes of 32 bytes, so 1,000 gaps of 1 KiB all have to go above them.
awk 'BEGIN {
  print "+------------+ 0x08000000"
  for (pair = 1; pair <= 1000; pair++) {
    print "| App        |\n+------------+\n| gap min 1K |"
    printf "+------------+%s\n", pair < 1000 ? "" : " 0x08FA0000"
  }
}' > adrift
"$PROGRAM" adrift sections > out
grep -q '^The build fits\.$' out

echo 'last 0x08C35000 0x300000' | cat sections - > crowding
"$PROGRAM" adrift crowding > out && exit 1
grep -q '^misplaced: last .* has to reach a gap, which is drawn as gap$' out
grep -q '^The build has 1 problem\.$' out

# Every other box has a size, and floats between two that have none.
awk 'BEGIN {
  print "+-----------+ 0x08000000"
  for (box = 0; box < 2000; box++) {
    printf "| .R%-4d %2s |\n", box, box % 2 ? "8K" : ""
    printf "+-----------+%s\n", box < 1999 ? "" : " 0x08FA0000"
  }
}' > floating
head -n 100000 named > held
"$PROGRAM" floating held --by-box > out
grep -q '^  \.R0 .* 6 KiB  *?$' out
test "$(grep -c ' 8 KiB  *6 KiB  *2 KiB$' out)" = 781
grep -q '^  \.R1999 .* 8 KiB  *0 B  *8 KiB$' out

# Sections that no box names could be in any of those but the last.
"$PROGRAM" floating sections --by-box > out
test "$(grep -c ' 8 KiB  *0 B  *?$' out)" = 999
grep -q '^  \.R1999 .* 8 KiB  *0 B  *8 KiB$' out

# 200 arrows join a view to the borders of its parent. The sections are as objdump lists them.
awk 'BEGIN {
  print "0x08000000 +-----+ <====> +-----+"
  for (box = 0; box < 200; box++) {
    print "           | 64K |        |     |\n           |     |        +-----+"
    print "           |     |        | 32K |\n           +-----+ -----> +-----+"
  }
}' > joined
awk 'BEGIN { print "Idx Name Size VMA LMA File off Algn" }
  { printf "%3d %s 60 %x %x 0 2**2\n    ALLOC\n", NR - 1, $1, $2, $2 }' sections > dumped
"$PROGRAM" joined dumped > out
test "$(grep -c ' 32 KiB\*  *24 KiB  *8 KiB$' out)" = 195
grep -q '^The build fits\.$' out

echo '.settings 0x08C7F000 0x2000' >> dumped
"$PROGRAM" joined dumped 2> err && exit 1
grep -q ":200002: a plain row can't be mixed with a tool's output$" err
