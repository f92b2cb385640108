#!/bin/sh
# Tests the output and exit codes of the built program, $PROGRAM. It runs in an empty folder.
set -eu

examples=$(dirname "$0")/../examples

# Runs a command, saves what it prints in the files out and err, and checks its exit code.
expect_exit() {
  expected_code=$1
  shift
  code=0
  "$@" > out 2> err || code=$?
  if [ "$code" != "$expected_code" ]; then
    echo "$*: expected exit code $expected_code, but got $code: $(cat err)"
    exit 1
  fi
}

expect_text() {
  grep -qF -- "$2" "$1" || { echo "expected '$2' in $1, but got: $(cat "$1")"; exit 1; }
}

expect_exit 0 "$PROGRAM" "$examples/pier-closure.json"
diff "$examples/pier-closure.txt" out

expect_exit 0 "$PROGRAM" "$examples/year-end.json"
diff "$examples/year-end.txt" out

expect_exit 0 "$PROGRAM" "$examples/backdated.json"
diff "$examples/backdated.txt" out

echo '{' > cut-short.json
expect_exit 1 "$PROGRAM" cut-short.json
expect_text err 'ends too soon'

expect_exit 2 "$PROGRAM" missing
expect_text err 'no such file or folder'

# Statements that are lost mustn't look as if they were delivered.
to_full_disk() { "$@" > /dev/full; }
to_closed_output() { "$@" >&-; }
for destination in to_full_disk to_closed_output; do
  for format in "" --json; do
    expect_exit 3 $destination "$PROGRAM" $format "$examples/pier-closure.json"
    expect_text err 'the output is incomplete'
  done
done

expect_exit 0 "$PROGRAM" --help
expect_text out usage
expect_exit 3 to_full_disk "$PROGRAM" --help
expect_text err 'the output is incomplete'
