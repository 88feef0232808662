#!/bin/sh
# Has the built program, $PROGRAM, forge into places that aren't plain new files. Whatever the name,
# it has to deliver a good file, or else fail and deliver nothing.
set -u

wrong=0

# Judges what arrived in the file `got`, by the exit code that's in the file `code`.
judge() {
  if [ "$(cat code)" = 0 ]; then
    "$PROGRAM" show got > shown 2> err && return
  else
    [ -s got ] || return 0
  fi

  echo "$1: exit code $(cat code), and $(wc -c < got) bytes arrived"
  wrong=1
}

forge() {
  "$PROGRAM" make "$1" --seed 1
  echo $? > code
}

ln -s /dev/stdout link
ln -s /dev folder
names='- link folder/stdout /proc/self/fd/1'
for dev in /dev //dev /./dev /dev/. /dev/ /dev/../dev; do
  names="$names $dev/stdout $dev/fd/1 $dev/fd//1 $dev/fd/./1"
done

for name in $names; do
  forge "$name" > got 2> err
  judge "$name, to a file"
  forge "$name" 2> err | cat > got
  judge "$name, to a pipe"
done

# Expects exit code 2, and that the files after the first two arguments hold just this refusal.
expect_refused() {
  what=$1 refusal=$2
  shift 2
  cat "$@" > arrived
  [ "$(cat code)" = 2 ] && echo "$refusal" | cmp -s - arrived && return
  echo "$what: expected a refusal, but got exit code $(cat code) and $(wc -c < arrived) bytes"
  wrong=1
}

to_output="forge: the file can't go to standard output, since the report is printed there"
to_error="forge: the file can't go to standard error, since complaints are printed there"

forge /dev/stderr > got 2>&1
expect_refused "/dev/stderr, joined to the report" "$to_output" got
forge /dev/fd/3 3>&1 2> err | cat > got
expect_refused "/dev/fd/3, in the report's pipe" "$to_output" got err
forge /dev/fd/3 3> got > got 2> err
expect_refused "/dev/fd/3, in the report's file" "$to_output" got err
forge /dev/stderr > /dev/full 2> got
expect_refused "/dev/stderr, with no room for the report" "$to_error" got
forge got > got 2> err
expect_refused "the file that the report goes to" "$to_output" got err
ln got hard_link
forge hard_link > got 2> err
expect_refused "a hard link to the report's file" "$to_output" hard_link err
forge /dev/stderr > report 2> got
expect_refused /dev/stderr "$to_error" report got
forge /dev/fd/3 > report 2> err 3> got
judge /dev/fd/3

# The system can't compare a file whose path is this long. That mustn't stop an ordinary make.
(
  top=$PWD long_name=$(printf '%0250d' 0)
  for _ in $(seq 17); do mkdir "$long_name" && cd -P "$long_name" || exit 1; done
  { cd "$top" && "$PROGRAM" make prize --seed 1 2> err; } > report && "$PROGRAM" show prize > shown
) || { echo "a report that can't be compared: $(cat err)"; wrong=1; }
rm -rf 0*

exit $wrong
