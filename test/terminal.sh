#!/bin/sh
# Runs the built program, $PROGRAM, on a terminal, which has a name of its own and also /dev/tty.
set -u
. "$(dirname "$0")/helpers.sh"

if ! script -qec true /dev/null < /dev/null > screen 2>&1; then
  echo "this needs util-linux's script command, and a terminal for it to open" > "$SKIP_FILE"
  exit 0
fi

"$PROGRAM" make good --seed 1 > report || exit 1
save_output_refusals

wrong=0

# Expects `make` to give an exit code, and to show just a file's contents on the terminal.
expect_screen() {
  script -qec "stty -opost; \"\$PROGRAM\" make --seed 1 $3" /dev/null < /dev/null > screen
  code=$?
  [ "$code" = "$1" ] && cmp -s "$2" screen && return
  echo "make $3: exit code $code, and $(wc -c < screen) bytes were shown"
  wrong=1
}

for name in '"$(tty)"' /dev/tty //dev/./tty; do
  expect_screen 2 to_output "$name"
  expect_screen 2 to_error "$name > out"
  expect_screen 0 good "$name > out 2> err"
done

expect_screen 2 to_output /dev/stderr
expect_screen 0 report prize
cmp good prize || wrong=1

exit $wrong
