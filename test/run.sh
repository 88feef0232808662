#!/bin/sh
# Tests the output and exit codes of the built program, $PROGRAM. It runs in an empty folder.
set -eu
. "$(dirname "$0")/helpers.sh"

expect_exit 0 "$PROGRAM" make prize
expect_text out 'A maze of 12 by 12'
for reader in maze route jingle show; do
  expect_exit 0 "$PROGRAM" "$reader" prize
done

expect_exit 1 "$PROGRAM" make unfinished --budget 10
expect_text err 'nothing was written'
test ! -e unfinished

# If the report is lost, the complaint has the seed of the file that replaced the old one.
expect_exit 2 sh -c '"$PROGRAM" make prize > /dev/full'
expect_text err 'output was lost'
expect_text err 'the file was written, with seed '
expect_exit 0 "$PROGRAM" make again --seed "$(sed 's/.* //' err)"
cmp prize again

# A pipe that nobody reads ends it quietly.
mkfifo pipe
expect_exit 141 sh -c 'exec 3<> pipe > pipe 3<&-; exec "$PROGRAM" make prize'
test ! -s err

# Only make has written anything.
expect_exit 2 sh -c '"$PROGRAM" show prize > /dev/full'
echo 'forge: output was lost: "standard output": the disk is full' | cmp - err

printf 'hello' > noise
expect_exit 1 "$PROGRAM" maze noise
expect_text err 'not a maze'

expect_exit 0 "$PROGRAM" --help
expect_text out usage
