#!/bin/sh
# Runs a design and a batch that are both far larger than real ones through the built program.
set -eu

# The converter is cat, so the result has to equal the design.
awk 'BEGIN {
  for (color = 0; color < 100; color++) {
    print "color thread " color
    for (i = 0; i < 50000; i++) print "stitch " i " " (-color)
  }
  print "end"
}' > huge
"$PROGRAM" -c cat -o out huge
cmp huge out/huge.stitches

mkdir designs
for n in $(seq 300); do printf 'color red\nstitch %s 0\nend\n' "$n" > "designs/-design $n"; done
"$PROGRAM" -c cat -o many designs/* > log
for n in $(seq 300); do cmp "designs/-design $n" "many/-design $n.stitches"; done

# Nothing is left to do, so this converter is never run.
"$PROGRAM" -c false -o many designs/* > log
grep -qx 'Done: 300 of 300.' log

# The large design's receipt has the digests that another program works out.
short() { sha256sum | cut -c 1-32; }
test -e "out/.nextcolor-receipt-$(printf huge | short)-$(short < huge)-$(short < huge)"

# One byte that differs near the end of either file is enough to have it converted again.
change_last_digit() {
  printf "$2" | dd of="$1" bs=1 seek=$(($(wc -c < "$1") - 6)) conv=notrunc status=none
  "$PROGRAM" -c cat -o out huge > log
  grep -qx '  saved huge.stitches' log
  cmp huge out/huge.stitches
}

change_last_digit huge 7
change_last_digit out/huge.stitches 6
