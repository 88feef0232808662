#!/bin/sh
# Gives the built program, $PROGRAM, files that don't fit in memory, and the largest that it reads.
set -eu
. "$(dirname "$0")/helpers.sh"

too_large='more than 1,048,576 bytes'

# This takes no room on the disk. It goes first, since without a limit it fails at once, where an
# endless file would use up the machine's memory.
truncate -s 1T disk_image
for command in maze route jingle show sketch; do
  expect_refusal 2 "$too_large" "$PROGRAM" "$command" disk_image
  expect_refusal 2 "$too_large" "$PROGRAM" "$command" /dev/zero
  yes | expect_refusal 2 "$too_large" "$PROGRAM" "$command" /dev/stdin
done

# This jingle has a bar on I and a bar on V, over and over, and then unread bytes up to the limit.
bars='0 4200 8882 2441 8882 4200 8882 2441 8882  3 4140 8882 6411 8882 4140 8882 6411 8882'
{
  echo 00
  yes "$bars" | head -n 15887
  echo 740
} | tr -d ' \n' | tr '0-8' '\000-\010' > symphony
truncate -s 1M symphony
"$PROGRAM" jingle symphony > score
test "$(grep -c '^ *lead |' score)" = 15888

printf x >> symphony
expect_refusal 2 "$too_large" "$PROGRAM" jingle symphony
