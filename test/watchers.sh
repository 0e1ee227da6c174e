#!/bin/sh
# Builds and reports while six loops run todo and plan with no pause, so one is always under way.
set -eu

mkdir -p cut/batches/first/A
printf 'frames 2400\nlayer A\nrepeat for 2400\n1 for 2\n2 for 2\nend\n' > cut/sheet.txt
echo 'first A 1 2' > cut/approved.txt
seq 4000000 > cut/batches/first/A/1.png
echo small > cut/batches/first/A/2.png

touch watching
trap 'rm watching; wait' EXIT
for command in todo todo todo plan plan plan; do
  for run in $(seq 3000); do
    [ -e watching ] || break
    "$PROGRAM" "$command" cut >> seen 2>&1 || true
  done &
done
sleep 1

in_time() {
  timeout 30 "$PROGRAM" "$@" > out || { echo "$*: exit code $?"; exit 1; }
}

for build in 1 2 3; do
  in_time build cut
  grep -qx "Made build $build." out
  in_time done cut "$build" all
  grep -qx 'Recorded: frames 1-2400' out
  echo edited >> cut/batches/first/A/2.png
done

# No watcher saw a missing link, or anything else of a half-made build. On a slow disk, one may
# also say that it has waited 10 s for a build.
grep -v '^waiting for the lock' seen > answers
! grep -Ev '^(Build [123] ends|Combine: |Up to date|layer A, |retake: .* so build first$)' answers
