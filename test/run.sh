#!/bin/sh
# Tests the output and exit codes of the built program, $PROGRAM. It runs in an empty folder.
set -eu

# Runs a command, saves what it prints in the files out and err, and checks its exit code.
expect_exit() {
  expected_code=$1
  shift
  code=0
  "$@" > out 2> err || code=$?
  if [ "$code" != "$expected_code" ]; then
    echo "$*: expected exit code $expected_code, but got $code: $(cat err)"
    exit 1
  fi
}

expect_text() {
  grep -qF -- "$2" "$1" || { echo "expected '$2' in $1, but got: $(cat "$1")"; exit 1; }
}

echo 'module A { x: u8 }' > one
expect_exit 0 "$PROGRAM" layout one
expect_text out 'x: u8 at slot 0, byte 0'

expect_exit 2 "$PROGRAM" layout missing
expect_text err 'no such file or folder'

# A report that was cut short mustn't pass for a whole one.
to_full_disk() { "$@" > /dev/full; }
echo '0 0 1' > writes
echo '9 0 1' > stray
if [ -w /dev/full ]; then
  for command in 'explain one writes' 'keys one stray' 'layout one' 'locate one A.x'; do
    expect_exit 3 to_full_disk "$PROGRAM" $command
    expect_text err 'the output is incomplete'
  done
fi

expect_exit 2 "$PROGRAM" explain one writes --reach -1

expect_exit 0 "$PROGRAM" --help
expect_text out usage
