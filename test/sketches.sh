#!/bin/sh
# Forges from sketches with the built program, $PROGRAM: at every size and at the promised speed,
# with the largest sketch, and with other names for it.
set -eu
. "$(dirname "$0")/helpers.sh"

forge() { timeout 10 "$PROGRAM" make "$@"; }
forge_into_plan() { forge "$@" >> plan; }

# A file's own sketch is found whole, without its bars and without its grid.
for width in $(seq 7 16); do
  for height in $(seq 7 16); do
    forge first --width "$width" --height "$height" --seed "$width$height" > made
    "$PROGRAM" sketch first > whole
    for left_out in '^$' '^bar' '^#'; do
      grep -v "$left_out" whole > plan
      forge prize --sketch plan --width "$width" --height "$height" --seed 1 > made
      "$PROGRAM" sketch prize | grep -v "$left_out" | cmp - plan
    done
  done
done

# This route has 150 steps, which is more than is ever tried, so the whole budget is spent on it.
{
  echo '#################################'
  for row in $(seq 1 16); do
    echo '#???????????????????????????????#'
    case $row in
      1 | 3 | 5 | 7) echo '###############################?#' ;;
      2 | 4 | 6 | 8) echo '#?###############################' ;;
      16) echo '#################################' ;;
      *) echo '#?#?#?#?#?#?#?#?#?#?#?#?#?#?#?#?#' ;;
    esac
  done
} > winding
expect_refusal 1 'budget of 100000' forge unmade --sketch winding

# The largest whole mazes are judged with no search: one that winds through nearly every cell, and
# a forged one whose tune has been swapped for another's.
{
  echo '#################################'
  for row in $(seq 1 16); do
    echo '#?.?.?.?.?.?.?.?.?.?.?.?.?.?.?.?#'
    case $row in
      16) echo '#################################' ;;
      *[13579]) echo '###############################.#' ;;
      *) echo '#.###############################' ;;
    esac
  done
} > serpentine
expect_refusal 1 "grid's only route has 240 steps, and the file has room for 239" \
  forge unmade --sketch serpentine --budget 0
forge other --width 16 --height 16 --seed 1 > made
{ "$PROGRAM" sketch other | grep -v '^#'; grep '^#' whole; } > swapped
expect_refusal 1 "no file can meet the sketch: its tune" \
  forge unmade --sketch swapped --budget 0

# A sketch may have 1 MiB, and may come through a pipe.
{ cat whole; yes ''; } | head -c 1048576 > padded
forge prize --sketch whole --seed 1 > made
cat padded | forge prize --sketch /dev/stdin --seed 1 | cmp - made
echo >> padded
expect_refusal 2 'more than 1,048,576 bytes' forge unmade --sketch padded
yes '#' | head -c 1048576 > padded
expect_refusal 2 'line 1 ' forge unmade --sketch padded
test ! -e unmade

# Neither the file nor the report goes to the sketch, by any name.
cp whole plan
ln plan hard_link
ln -s plan soft_link
mkdir folder
for name in plan hard_link soft_link folder/../plan "$PWD/plan" /dev/stdin; do
  expect_refusal 2 "can't be the sketch" forge "$name" --sketch plan < plan
  expect_refusal 2 "can't be the sketch" forge plan --sketch "$name" < plan
  expect_refusal 2 "can't go to the sketch" forge_into_plan unmade --sketch "$name" < plan
done
cmp plan whole
test ! -e unmade

# If standard error goes to the sketch, a complaint is added to it, and nothing else is.
forge prize --sketch plan --seed 1 > made 2>> plan
cmp plan whole
run forge unmade --sketch plan --seed 1 --budget 0 2>> plan
expect_code 1
echo 'forge: seed 1 used up its budget of 0 choices, so nothing was written:' \
  'the sketch may have no file, or may be too hard for the search' | cat whole - | cmp - plan
