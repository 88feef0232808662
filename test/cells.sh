#!/bin/sh
# Runs README.md's command for keeping a file's cells, just as it's shown, on the built program,
# $PROGRAM. What it prints has to be right, and at 12 by 12 has to be found nine times in ten.
set -eu

keep_cells=$(grep '^    tmp/main sketch .* > cells$' "$(dirname "$0")/../README.md")
mkdir tmp
ln -s "$PROGRAM" tmp/main

# Prints the grid of prize.bin, with a ? for each boundary inside its border.
expected_cells() {
  "$PROGRAM" sketch prize.bin | grep '^#' > grid
  awk -v last="$(wc -l < grid)" '{
    for (x = 1; x <= length($0); x++) {
      is_inside = NR > 1 && NR < last && x > 1 && x < length($0)
      printf "%s", is_inside && (x + NR) % 2 == 1 ? "?" : substr($0, x, 1)
    }
    print ""
  }' grid
}

for size in '--width 7 --height 16' '--width 16 --height 7' '--width 8 --height 9'; do
  "$PROGRAM" make prize.bin $size --seed 1 > made
  eval "$keep_cells"
  expected_cells | cmp - cells
done

found=0
for seed in $(seq 1 100); do
  "$PROGRAM" make prize.bin --seed "$seed" > made
  eval "$keep_cells"
  expected_cells | cmp - cells
  if "$PROGRAM" make other.bin --sketch cells --seed 1 > made 2> err; then
    found=$((found + 1))
  else
    grep -q 'used up its budget' err
  fi
done

test "$found" -ge 90 || { echo "only $found sketches of 100 were found"; exit 1; }
