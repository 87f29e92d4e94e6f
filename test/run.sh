#!/bin/sh
# Tests the output and exit codes of the built program, $PROGRAM. It runs in an empty folder.
set -eu

# Runs a command, saves what it prints in the files out and err, and checks its exit code.
expect_exit() {
  expected_code=$1
  shift
  code=0
  "$@" > out 2> err || code=$?
  if [ "$code" != "$expected_code" ]; then
    echo "$*: expected exit code $expected_code, but got $code: $(cat err)"
    exit 1
  fi
}

expect_text() {
  grep -qF -- "$2" "$1" || { echo "expected '$2' in $1, but got: $(cat "$1")"; exit 1; }
}

cat > first <<'END'
frame 0            24           48
V1    [sh010 1001 ][sh020 2001 ]
END
expect_exit 0 "$PROGRAM" list first
expect_text out '48 frames seen'

sed 's/2001/2004/' first > second
expect_exit 0 "$PROGRAM" compare first second
expect_text out '3 frames of new work (0 seen), 3 no longer needed'

echo 'V2    [oops' | cat first - > broken
expect_exit 1 "$PROGRAM" list broken
expect_text err 'broken:3:7:'

printf 'done sh010 1001\n# end' > sheet
"$PROGRAM" todo first sheet --as-done >> sheet
expect_exit 0 "$PROGRAM" todo first sheet
expect_text out 'No new work'

expect_exit 2 "$PROGRAM" list missing
expect_text err 'no such file or folder'

if [ -c /dev/full ]; then
  expect_exit 3 sh -c '"$PROGRAM" list first > /dev/full'
  expect_text err 'the output is incomplete'

  # No warning is printed if the report couldn't be.
  expect_exit 3 sh -c '"$PROGRAM" todo first /dev/null > /dev/full'
  if grep 'has no' err; then exit 1; fi
fi

# A warning that can't be written changes neither the report nor the exit code.
expect_exit 0 "$PROGRAM" todo first /dev/null
expect_text err "visframes: /dev/null has no 'filmed' or 'done' lines"
mv out report
expect_exit 0 sh -c '"$PROGRAM" todo first /dev/null 2>&-'
cmp out report
if [ -c /dev/full ]; then
  expect_exit 0 sh -c '"$PROGRAM" todo first /dev/null 2> /dev/full'
  cmp out report
fi

expect_exit 0 "$PROGRAM" --help
expect_text out usage
