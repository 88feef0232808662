#!/bin/sh
# Sends descriptors 1, 2 and 3 of the built program, $PROGRAM, to every mix of places, and has it
# forge into each by several names. It has to refuse the places where it prints, and a pipe, which
# can't be saved to. Any other has to get the very bytes of the file.
set -u
. "$(dirname "$0")/helpers.sh"

"$PROGRAM" make good --seed 1 > report || exit 1
save_output_refusals
echo "forge: \"/dev/fd/3\": it's a pipe, a socket or a device that can't be used here" > to_pipe
lost='forge: output was lost: "standard output"' written='but the file was written, with seed 1'
echo "$lost: the disk is full, $written" > lost_full
echo "$lost: the system reported an error, $written" > lost_closed
ln -s prize soft_link
ln -s /dev/null null_link

# Prints the redirection that sends a descriptor to a place. Descriptor 4 is the pipe.
redirect() {
  case $2 in
    pipe) echo "$1>&4" ;;
    closed) echo "$1>&-" ;;
    null | full) echo "$1> /dev/$2" ;;
    *) echo "$1>> $2" ;;
  esac
}

# Notes that a file's contents should arrive at a place.
expect_at() {
  cat "$2" >> "expected_$1"
}

# Forges into a name for a place, while $redirections send the outputs to $output and $error.
try() {
  name=$1 place=$2
  for kept in prize other pipe; do
    : > "$kept"
    : > "expected_$kept"
  done

  # /dev/null is let off, unless it's asked for as one of the outputs.
  case $place:$name in
    null:/dev/stdout) refusal=to_output ;;
    null:/dev/stderr) refusal=to_error ;;
    null:*) refusal= ;;
    "$output":*) refusal=to_output ;;
    "$error":*) refusal=to_error ;;
    pipe:*) refusal=to_pipe ;;
    *) refusal= ;;
  esac

  expected_code=2
  if [ -n "$refusal" ]; then
    expect_at "$error" "$refusal"
  else
    expect_at "$place" good
    case $output in
      full | closed) expect_at "$error" "lost_$output" ;;
      *) expect_at "$output" report && expected_code=0 ;;
    esac
  fi

  {
    eval '"$PROGRAM" make "$name" --seed 1' "$redirections"
    echo $? > code
  } 4>&1 | cat > pipe

  [ "$(cat code)" = "$expected_code" ] || complain "exit code $(cat code)"
  for kept in prize other pipe; do
    cmp -s "$kept" "expected_$kept" || complain "$kept has the wrong $(wc -c < "$kept") bytes"
  done

  # However it ends, it says that it wrote the file just if it did, wherever that can be heard.
  case $(cat code):$place:$error in
    0:* | *:null:* | *:null | *:full | *:closed) return ;;
  esac

  cmp -s good "$place" && is_written=yes || is_written=no
  grep -q 'was written, with seed 1$' "$error" && says_so=yes || says_so=no
  [ $is_written = $says_so ] || complain "written: $is_written, and says so: $says_so"
}

complain() {
  echo "make $name $redirections: $1"
  wrong=1
}

wrong=0
for output in prize other pipe null full closed; do
  for error in prize other pipe null full closed; do
    outputs="$(redirect 1 "$output") $(redirect 2 "$error")"
    redirections=$outputs
    try /dev/stdout "$output"
    try /dev/stderr "$error"
    try prize prize
    try soft_link prize
    try /dev/null null
    try null_link null
    for third in prize pipe null; do
      # The build that `stet test` makes stands a read-only /dev/null in for a closed output, and
      # its io.save mistakes that for descriptor 3. The one from `stet build` doesn't.
      case $third:$output:$error in null:*closed*) continue ;; esac
      redirections="$outputs $(redirect 3 "$third")"
      try /dev/fd/3 "$third"
    done
  done
done

exit $wrong
