#!/bin/sh
# Swaps in retakes of a 20 MB picture: one that's the same, and one that differs in its last byte.
set -eu

mkdir -p batches/first/A batches/same/A batches/fix/A
seq 2700000 > ink
{ cat ink; printf a; } > batches/first/A/1.png
{ cat ink; printf a; } > batches/same/A/1.png
{ cat ink; printf b; } > batches/fix/A/1.png
echo small > batches/first/A/2.png
printf 'frames 3\nlayer A\n1 for 2\n2 for 1\n' > sheet.txt
echo 'first A 1 2' > approved.txt
"$PROGRAM" build . > out

echo 'same A 1' >> approved.txt
"$PROGRAM" build . > out
grep -qx 'Combine: nothing' out

echo 'fix A 1' >> approved.txt
"$PROGRAM" build . > out
grep -qx 'Combine: frames 1-2' out
cmp frames/A/0001.png batches/fix/A/1.png
