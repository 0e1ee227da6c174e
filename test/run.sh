#!/bin/sh
# Tests the output and exit codes of the built program, $PROGRAM. It runs in an empty folder.
set -eu

# Runs a command, saves what it prints in the files out and err, and checks its exit code.
expect_exit() {
  expected_code=$1
  shift
  code=0
  "$@" > out 2> err || code=$?
  if [ "$code" != "$expected_code" ]; then
    echo "$*: expected exit code $expected_code, but got $code: $(cat err)"
    exit 1
  fi
}

expect_text() {
  grep -qF -- "$2" "$1" || { echo "expected '$2' in $1, but got: $(cat "$1")"; exit 1; }
}

mkdir -p cut/batches/first/A
printf 'frames 3\nlayer A\n1 for 2\nblank for 1\n' > cut/sheet.txt
echo 'first A 1' > cut/approved.txt
echo clear > cut/blank.png
expect_exit 1 "$PROGRAM" links cut
expect_text err 'layer A, frames 1-2: batches/first/A/1.png is missing or empty'

echo rough > cut/batches/first/A/1.png
expect_exit 0 "$PROGRAM" links cut
expect_text out 'frames/A/0002.png -> batches/first/A/1.png'

expect_exit 0 "$PROGRAM" --help
expect_text out usage
