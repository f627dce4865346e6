#!/bin/sh
# Tests the output and exit codes of the built program, $PROGRAM. It runs in an empty folder.
set -eu

# Runs the program, saves what it prints in the files out and err, and checks its exit code.
expect_exit() {
  expected_code=$1
  shift
  code=0
  "$PROGRAM" "$@" > out 2> err || code=$?
  if [ "$code" != "$expected_code" ]; then
    echo "$*: expected exit code $expected_code, but got $code: $(cat err)"
    exit 1
  fi
}

expect_text() {
  grep -qF -- "$2" "$1" || { echo "expected '$2' in $1, but got: $(cat "$1")"; exit 1; }
}

printf 'Level 1\n PP\nI>>O\n' > sound.txt
expect_exit 0 sound.txt
expect_text out '1 level, 2 spaces'

printf 'Level 1\n PP\nI>>XO\n' > barred.txt
expect_exit 1 - < barred.txt
expect_text out 'columns 2-3: can be reached, but not left'

printf 'Level 1\n PP\nI>>X\n' > shut.txt
expect_exit 1 --usual sound.txt shut.txt
expect_text out 'Entrances to shut'

expect_exit 2 missing.txt
expect_text err 'no such file or folder'

expect_exit 0 --help
expect_text out usage

# Output that can't be written gives 3, whatever it would have said.
if [ -w /dev/full ]; then
  for arguments in sound.txt barred.txt '--usual sound.txt sound.txt' '--usual sound.txt shut.txt' \
      '--usual barred.txt barred.txt' --help -h; do
    code=0
    "$PROGRAM" $arguments > /dev/full 2> err || code=$?
    [ "$code" = 3 ] || { echo "$arguments: expected exit code 3 on a full disk, but got $code"; exit 1; }
    expect_text err 'the report is incomplete'
  done
fi
