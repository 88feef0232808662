#!/bin/sh
# Gives the built program, $PROGRAM, files that don't fit in memory.
set -eu

expect_too_large() {
  code=0
  "$PROGRAM" "$1" "$2" > out 2> err || code=$?
  if [ "$code" != 2 ] || [ -s out ] || ! grep -q 'more than 1,048,576 bytes' err; then
    echo "$1 $2: expected it to be refused as too large, but got exit code $code: $(cat err)"
    exit 1
  fi
}

# This takes no room on the disk. It goes first, since without a limit it fails at once, where an
# endless file would use up the machine's memory.
truncate -s 1T disk_image
for command in maze route jingle show; do
  expect_too_large "$command" disk_image
  expect_too_large "$command" /dev/zero
  yes | expect_too_large "$command" /dev/stdin
done
