#!/bin/sh
# Has the built program, $PROGRAM, forge into places that aren't plain new files. Whatever the name,
# it has to deliver a good file, or else fail and deliver nothing.
set -u

wrong=0

# Judges what arrived in the file `got`, by the exit code that's in the file `code`.
judge() {
  if [ "$(cat code)" = 0 ]; then
    "$PROGRAM" show got > shown 2> err && return
  else
    [ -s got ] || return 0
  fi

  echo "$1: exit code $(cat code), and $(wc -c < got) bytes arrived"
  wrong=1
}

forge() {
  "$PROGRAM" make "$1" --seed 1
  echo $? > code
}

ln -s /dev/stdout link
ln -s /dev folder
names='- link folder/stdout /proc/self/fd/1'
for dev in /dev //dev /./dev /dev/. /dev/ /dev/../dev; do
  names="$names $dev/stdout $dev/fd/1 $dev/fd//1 $dev/fd/./1"
done

for name in $names; do
  forge "$name" > got 2> err
  judge "$name, to a file"
  forge "$name" 2> err | cat > got
  judge "$name, to a pipe"
done

forge got > got 2> err
judge "the file that the report goes to"
forge /dev/stderr > report 2> got
judge /dev/stderr
forge /dev/fd/3 > report 2> err 3> got
judge /dev/fd/3

exit $wrong
