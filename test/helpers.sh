# What the scripts in this folder share. It has no #! line, so it isn't run as a test.

fail() {
  echo "$*" >&2
  exit 1
}

# Runs a command, and keeps it and its exit code in files, since those outlast a pipeline.
run() {
  echo "$*" > command
  if "$@"; then echo 0 > code; else echo $? > code; fi
}

# Expects this exit code of the last `run`.
expect_code() {
  [ "$(cat code)" = "$1" ] \
    || fail "$(cat command): expected exit code $1, but got $(cat code): $(cat err)"
}

expect_text() {
  grep -qF -- "$2" "$1" || fail "$(cat command): expected '$2' in $1, but got: $(cat "$1")"
}

# Runs a command, saves what it prints in the files out and err, and checks its exit code.
expect_exit() {
  expected_code=$1
  shift
  run "$@" > out 2> err
  expect_code "$expected_code"
}

# Expects a command to give this exit code, no report and one line of complaint with these words.
expect_refusal() {
  refusal_code=$1 words=$2
  shift 2
  expect_exit "$refusal_code" "$@"
  expect_text err "$words"
  [ ! -s out ] && [ "$(wc -l < err)" = 1 ] || fail "$*: it printed more than its complaint"
}

# Saves the two refusals of a file that would go where `make` prints, as to_output and to_error.
save_output_refusals() {
  echo "forge: the file can't go to standard output, since the report is printed there" > to_output
  echo "forge: the file can't go to standard error, since complaints are printed there" > to_error
}
