#!/bin/sh
# Gives the built program, $PROGRAM, files that don't fit in memory, and the largest that it reads.
set -eu

expect_too_large() {
  code=0
  "$PROGRAM" "$1" "$2" > out 2> err || code=$?
  if [ "$code" != 2 ] || [ -s out ] || ! grep -q 'more than 1,048,576 bytes' err; then
    echo "$1 $2: expected it to be refused as too large, but got exit code $code: $(cat err)"
    exit 1
  fi
}

# This takes no room on the disk. It goes first, since without a limit it fails at once, where an
# endless file would use up the machine's memory.
truncate -s 1T disk_image
for command in maze route jingle show sketch; do
  expect_too_large "$command" disk_image
  expect_too_large "$command" /dev/zero
  yes | expect_too_large "$command" /dev/stdin
done

# This jingle has a bar on I and a bar on V, over and over, and then unread bytes up to the limit.
bars='0 4200 8882 2441 8882 4200 8882 2441 8882  3 4140 8882 6411 8882 4140 8882 6411 8882'
{
  echo 00
  yes "$bars" | head -n 15887
  echo 740
} | tr -d ' \n' | tr '0-8' '\000-\010' > symphony
truncate -s 1M symphony
"$PROGRAM" jingle symphony > score
test "$(grep -c '^ *lead |' score)" = 15888

printf x >> symphony
expect_too_large jingle symphony
