#!/bin/sh
# Has the built program, $PROGRAM, forge into places that aren't plain new files. Whatever the name,
# it has to deliver a good file, or else fail and deliver nothing.
set -u
. "$(dirname "$0")/helpers.sh"

wrong=0

# Judges what arrived in the file `got`, by the exit code that's in the file `code`.
judge() {
  if [ "$(cat code)" = 0 ]; then
    "$PROGRAM" show got > shown 2> err && return
  else
    [ -s got ] || return 0
  fi

  echo "$1: exit code $(cat code), and $(wc -c < got) bytes arrived"
  wrong=1
}

forge() { run "$PROGRAM" make "$1" --seed 1; }

ln -s /dev/stdout link
ln -s /dev folder
names='- link folder/stdout /proc/self/fd/1'
for dev in /dev //dev /./dev /dev/. /dev/ /dev/../dev; do
  names="$names $dev/stdout $dev/fd/1 $dev/fd//1 $dev/fd/./1"
done

for name in $names; do
  forge "$name" > got 2> err
  judge "$name, to a file"
  forge "$name" 2> err | cat > got
  judge "$name, to a pipe"
done

# Expects the last make to have exited with 2, and just this refusal to have arrived in these files.
expect_only() {
  expect_code 2
  refusal=$1
  shift
  cat "$@" | cmp -s - "$refusal" || fail "$(cat command): expected just $refusal in $*"
}

save_output_refusals

# The file would go to the report's file or pipe, by one name or another.
forge /dev/stderr > got 2>&1
expect_only to_output got
forge /dev/fd/3 3>&1 2> err | cat > got
expect_only to_output got err
forge /dev/fd/3 3> got > got 2> err
expect_only to_output got err
forge got > got 2> err
expect_only to_output got err
ln got hard_link
forge hard_link > got 2> err
expect_only to_output hard_link err

# It would go to standard error alone, whether or not there's room for the report.
forge /dev/stderr > /dev/full 2> got
expect_only to_error got
forge /dev/stderr > report 2> got
expect_only to_error report got

forge /dev/fd/3 > report 2> err 3> got
judge /dev/fd/3

# The system can't compare a file whose path is this long. That mustn't stop an ordinary make.
(
  top=$PWD long_name=$(printf '%0250d' 0)
  for _ in $(seq 17); do mkdir "$long_name" && cd -P "$long_name" || exit 1; done
  { cd "$top" && "$PROGRAM" make prize --seed 1 2> err; } > report && "$PROGRAM" show prize > shown
) || { echo "a report that can't be compared: $(cat err)"; wrong=1; }
rm -rf 0*

exit $wrong
