#!/bin/sh
# Tests the output and exit codes of the built program, $PROGRAM. It runs in an empty folder.
set -eu

# Runs a command, saves what it prints in the files stdout and stderr, and checks its exit code.
expect_exit() {
  expected_code=$1
  shift
  code=0
  "$@" > stdout 2> stderr || code=$?
  if [ "$code" != "$expected_code" ]; then
    echo "$*: expected exit code $expected_code, but got $code: $(cat stderr)"
    exit 1
  fi
}

expect_text() {
  grep -qF -- "$2" "$1" || { echo "expected '$2' in $1, but got: $(cat "$1")"; exit 1; }
}

example=$(dirname "$0")/../example

for folder in new with-slash/; do
  expect_exit 0 "$PROGRAM" "$example/mapping.json" "$example/export.csv" "$folder"
  diff "$example/expected" "$folder"
done

# The second run in README.md.
second=$example/second-run
run_since() { "$PROGRAM" "$example/mapping.json" "$second/export.csv" second --since "$@"; }
expect_exit 4 run_since new
expect_text stderr 'GOV in P1:poll, reyes: lowered from 225 to 223, with no reason'
test ! -e second
expect_exit 0 run_since new/ --corrections "$second/corrections.csv"
expect_text stdout 'Since the earlier run: 3 new, 0 raised, 1 lowered, 0 withdrawn'
diff "$second/expected-changes.csv" second/changes.csv

# Its correction can't be used again, even if its changes.csv has become a broken link.
sed 's/REP,190/REP,19/' "$second/export.csv" > mistyped.csv
run_third() {
  "$PROGRAM" "$example/mapping.json" mistyped.csv third --since second \
    --corrections "$second/corrections.csv"
}
expect_exit 1 run_third
expect_text stderr 'corrections.csv: line 2: that reason was already used'
ln -sf nowhere second/changes.csv
expect_exit 2 run_third
expect_text stderr second/changes.csv
test ! -e third

expect_exit 1 "$PROGRAM" "$example/export.csv" "$example/mapping.json" swapped
test ! -e swapped

expect_exit 2 "$PROGRAM" "$example/mapping.json" missing out
expect_text stderr 'no such file or folder'

expect_exit 3 "$PROGRAM" "$example/mapping.json" "$example/export.csv" new
expect_text stderr 'already exists'

# Nor is a link replaced, a folder that has only someone else's hidden file, or an empty one, however
# it's named.
mkdir busy empty
echo kept > busy/.note
chmod 2770 empty
empty_before=$(ls -ldi empty)
ln -s nowhere link
ln -s empty link-to-empty
for target in busy link empty empty/ link-to-empty empty/. empty/.. .; do
  expect_exit 3 "$PROGRAM" "$example/mapping.json" "$example/export.csv" "$target"
  expect_text stderr 'already exists'
done
test "$(ls -ldi empty)" = "$empty_before"
test -z "$(ls -A empty)"
test "$(ls -A busy)" = .note
test "$(readlink link)" = nowhere

# The summary can't be printed, but the files are saved.
without_stdout() { "$@" >&-; }
expect_exit 0 without_stdout "$PROGRAM" "$example/mapping.json" "$example/export.csv" unprinted
expect_text stderr 'the files were saved'
diff "$example/expected" unprinted

expect_exit 0 "$PROGRAM" --help
expect_text stdout usage
