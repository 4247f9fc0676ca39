#!/bin/sh
# --room has to take a few seconds at most for 200 sections in 50 boxes, however far they can grow.
set -eu

# Draws the boxes on standard input as a tower from 0x10000 to 2^40.
tower() {
  awk 'BEGIN { border = "+----------------------------+"; print border " 0x10000" }
    NR > 1 { print border }
    { printf "| %-26s |\n", $0 }
    END { print border " 0x10000000000" }' > map
}

# Lists 200 sections of a size, which start a step apart, and expects how far the first can grow.
expect_room() {
  awk -v size="$1" -v step="$2" \
    'BEGIN { for (n = 0; n < 200; n++) print ".s" n, 65536 + n * step, size }' > sections
  timeout 20 "$PROGRAM" map sections --room > out
  test "$(grep -c '^  \.s[0-9]*  *[0-9]* B ' out)" = 200
  grep -q "^  \.s0  *$1 B  *$3 B  " out
}

# Every section is held to a box, and pushes all the borders above it.
awk 'BEGIN { for (n = 0; n < 200; n += 4) print ".s" n, ".s" n + 1, ".s" n + 2, ".s" n + 3 }' | tower
expect_room 96 128 1,099,511,536,672

# Each of 24 gaps has to move to the next padding whenever a section reaches it.
awk 'BEGIN {
  print "Low min 60000B max 60100B"
  for (n = 0; n < 24; n++) print "gap 8B\nApp min 40B max 200B"
  print "Top"
}' | tower
expect_room 16 64 60,084

# Sections of one byte are pushed over every border.
awk 'BEGIN { print "Low 60000B"; for (n = 0; n < 48; n++) print "R" n " 1B"; print "Top" }' | tower
expect_room 1 64 59,999
