#!/bin/sh
# Tests the output and exit codes of the built program, $PROGRAM. It runs in an empty folder.
set -eu

# Runs a command, saves what it prints in the files out and err, and checks its exit code.
expect_exit() {
  expected_code=$1
  shift
  code=0
  "$@" > out 2> err || code=$?
  if [ "$code" != "$expected_code" ]; then
    echo "$*: expected exit code $expected_code, but got $code: $(cat err)"
    exit 1
  fi
}

expect_text() {
  grep -qF -- "$2" "$1" || { echo "expected '$2' in $1, but got: $(cat "$1")"; exit 1; }
}

cat > plan <<'END'
junction Gate
route Loop
  waves 09:00
  pace 10:00 to 20:00 per km
  pass Gate at 1 km
END
expect_exit 1 "$PROGRAM" plan
expect_text out 'Gate  09:10-09:20  Loop'
expect_text out 'Problems: 1 uncovered period.'

printf 'marshal Ann\n  shift Gate from 09:10 until clear\n' >> plan
expect_exit 0 "$PROGRAM" - < plan
expect_text out 'No problems found.'

expect_exit 0 "$PROGRAM" --sheets plan
expect_text out 'Gate  -         09:10  -       clear  09:20'

expect_exit 2 "$PROGRAM" missing
expect_text err 'no such file or folder'

expect_exit 0 "$PROGRAM" --help
expect_text out usage
