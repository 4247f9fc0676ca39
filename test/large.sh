#!/bin/sh
# Checks 100,000 sections against a tower of 2,000 boxes, far more than any real map has.
set -eu

awk 'BEGIN {
  print "+----------+ 0x08000000"
  for (box = 0; box < 2000; box++) printf "| R%-4d 8K |\n+----------+\n", box
  print "high addresses"
}' > map
awk 'BEGIN { for (n = 0; n < 100000; n++) print "s" n, 134217728 + n * 128, 96 }' > sections

"$PROGRAM" map sections > out
grep -q '^  R0 .* 6 KiB  *2 KiB$' out
grep -q '^  R1999 *0x08F9_E000\*  0x08F9_FFFF\* .* 0 B  *8 KiB$' out
grep -q '^The build fits\.$' out
