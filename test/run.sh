#!/bin/sh
# Tests the output and exit codes of the built program, $PROGRAM. It runs in an empty folder.
set -eu

# Runs a command, saves what it prints in the files out and err, and checks its exit code.
expect_exit() {
  expected_code=$1
  shift
  code=0
  "$@" > out 2> err || code=$?
  if [ "$code" != "$expected_code" ]; then
    echo "$*: expected exit code $expected_code, but got $code: $(cat err)"
    exit 1
  fi
}

expect_text() {
  grep -qF -- "$2" "$1" || { echo "expected '$2' in $1, but got: $(cat "$1")"; exit 1; }
}

expect_exit 2 "$PROGRAM" --sides 4 --meet 4
expect_text err 'flat plane'

expect_exit 0 "$PROGRAM" --help
expect_text out usage
expect_text out '--plain FILE'

# The motif and the tracing are safe under any of their names.
echo '<svg><circle r="1"/></svg>' > motif.svg
cp motif.svg original.svg
ln -s motif.svg symbolic.svg
ln motif.svg hard.svg
for names in 'motif.svg symbolic.svg' 'symbolic.svg motif.svg' 'motif.svg hard.svg'; do
  set -- $names
  expect_exit 2 "$PROGRAM" "$1" --smallest 50 -o "$2"
  expect_text err 'would overwrite the motif'
  expect_exit 2 "$PROGRAM" --plain "$1" --smallest 50 -o "$2"
  expect_text err 'would overwrite the --plain file'
  cmp motif.svg original.svg
done
