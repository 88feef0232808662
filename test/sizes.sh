#!/bin/sh
# Forges every size of maze with the built program, $PROGRAM, and holds it to the promised speed.
set -e

for width in $(seq 7 16); do
  for height in $(seq 7 16); do
    "$PROGRAM" make prize --width "$width" --height "$height" --seed "$width$height" > made
    grep -q "^A maze of $width by $height," made
    for reader in maze route jingle; do
      "$PROGRAM" "$reader" prize > shown
    done
  done
done

for seed in $(seq 1 50); do
  timeout 5 "$PROGRAM" make prize --seed "$seed" > made
done
