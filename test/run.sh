#!/bin/sh
# Tests the output and exit codes of the built program, $PROGRAM. It runs in an empty folder.
set -eu

# Runs a command, saves what it prints in the files out and err, and checks its exit code.
expect_exit() {
  expected_code=$1
  shift
  code=0
  "$@" > out 2> err || code=$?
  if [ "$code" != "$expected_code" ]; then
    echo "$*: expected exit code $expected_code, but got $code: $(cat err)"
    exit 1
  fi
}

expect_text() {
  grep -qF -- "$2" "$1" || { echo "expected '$2' in $1, but got: $(cat "$1")"; exit 1; }
}

mkdir -p cut/batches/first/A
printf 'frames 3\nlayer A\n1 for 2\nblank for 1\n' > cut/sheet.txt
echo 'first A 1' > cut/approved.txt
echo clear > cut/blank.png
expect_exit 1 "$PROGRAM" links cut
expect_text err 'layer A, frames 1-2: batches/first/A/1.png is missing or empty'

echo rough > cut/batches/first/A/1.png
expect_exit 0 "$PROGRAM" links cut
expect_text out 'frames/A/0002.png -> batches/first/A/1.png'

expect_exit 0 "$PROGRAM" build cut
[ "$(echo $(cat cut/frames/A/*))" = 'rough rough clear' ]

# The links still work after the shot has moved.
mv cut 'カット 42'
expect_exit 0 "$PROGRAM" plan 'カット 42'
expect_text out 'Up to date.'
[ "$(echo $(cat 'カット 42'/frames/A/*))" = 'rough rough clear' ]
mv 'カット 42' cut

# A frames folder that a crash left aside is reported by plan, and put back by build.
mv cut/frames cut/.frames.old
expect_exit 0 "$PROGRAM" plan cut
printf 'frames is missing, and a build will put it back\nCombine: nothing\n' | cmp - out
[ ! -e cut/frames ]
expect_exit 0 "$PROGRAM" build cut
[ "$(echo $(cat cut/frames/A/*))" = 'rough rough clear' ]

# An edit is noticed even if the file keeps its size and time.
cp -p cut/batches/first/A/1.png stamp
echo clean > cut/batches/first/A/1.png
touch -r stamp cut/batches/first/A/1.png
expect_exit 0 "$PROGRAM" plan cut
expect_text out 'Combine: frames 1-2'

# Output to a full disk is trouble with the disk, and leaves the frames to the next build.
for command in plan links build; do
  expect_exit 2 sh -c '"$PROGRAM" "$1" cut > /dev/full' sh "$command"
done

# Of several builds at once, just one has anything to do.
for run in 1 2 3 4; do "$PROGRAM" build cut > "build$run" & done
wait
[ "$(cat build? | grep -c 'Made build 2')" = 1 ]
[ "$(cat build? | grep -c 'Up to date')" = 3 ]

# A report that can't be printed isn't recorded, and several at once all count.
expect_exit 2 sh -c '"$PROGRAM" done cut 2 all > /dev/full'
expect_exit 0 "$PROGRAM" todo cut
expect_text out 'Combine: frames 1-3'
for frame in 1 2 3; do "$PROGRAM" done cut 2 "$frame" > "done$frame" & done
wait
expect_exit 0 "$PROGRAM" todo cut
expect_text out 'Combine: nothing'

# A report doesn't lock other users out.
chmod 664 cut/frames/.build.json
expect_exit 0 sh -c 'umask 077; "$PROGRAM" done cut 2 all'
[ "$(ls -l cut/frames/.build.json | cut -c 1-10)" = -rw-rw-r-- ]

# A link or a pipe in a batch isn't read as a drawing.
rm cut/batches/first/A/1.png
ln -s ../../../../stamp cut/batches/first/A/1.png
expect_exit 2 "$PROGRAM" build cut
expect_text err 'cut/batches/first/A/1.png'
rm cut/batches/first/A/1.png
mkfifo cut/batches/first/A/1.png
expect_exit 2 "$PROGRAM" build cut
expect_text err 'cut/batches/first/A/1.png'

expect_exit 0 "$PROGRAM" --help
expect_text out usage
