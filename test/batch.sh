#!/bin/sh
# Forges a puzzle maker's batch with the built program, $PROGRAM. The checksum is of all that the
# plain search wrote and printed for it, so it changes only if some seed's answer does.
set -eu

forge() {
  for seed in $(seq 1 "$2"); do
    "$PROGRAM" make prize --width "$1" --height "$1" --seed "$seed"
    cat prize
  done
}

forge 12 500 > all
forge 16 100 >> all
sum=$(cksum < all)
test "$sum" = "2282828163 3074074" || { echo "the batch's checksum is now $sum"; exit 1; }
