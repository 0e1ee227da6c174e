#!/bin/sh
# Builds a ten-minute shot of four layers, and then swaps in one retake, with reports before and after.
set -eu

echo 'frames 14400' > sheet.txt
for layer in A B C D; do
  mkdir -p "batches/first/$layer"
  echo "first $layer 1..2400" >> approved.txt
  printf 'layer %s\nrepeat 3 times\n' "$layer" >> sheet.txt
  for drawing in $(seq 2400); do
    echo "$layer $drawing" > "batches/first/$layer/$drawing.png"
    echo "$drawing for 2"
  done >> sheet.txt
  echo end >> sheet.txt
done

"$PROGRAM" build . > out
grep -qx 'Combine: frames 1-14400' out

"$PROGRAM" todo . --copy > out
grep -qx 'Copy frame 4799 to frames 4800, 9599-9600, 14399-14400' out
[ "$(grep -c '^Copy' out)" -eq 2400 ]
"$PROGRAM" todo . --copy $(seq 14400 -1 7201) > out
grep -qx 'Copy frame 9599 to frames 9600, 14399-14400' out
[ "$(grep -c '^Copy' out)" -eq 2400 ]
"$PROGRAM" done . 1 $(seq 14400 -1 1) > out
grep -qx 'Recorded: frames 1-14400' out

mkdir -p batches/fix/C
echo fixed > batches/fix/C/2400.png
echo 'fix C 2400' >> approved.txt
"$PROGRAM" build . > out
grep -qx 'Combine: frames 4799-4800, 9599-9600, 14399-14400' out

for layer in A B C D; do [ "$(ls "frames/$layer" | wc -l)" -eq 14400 ]; done
[ "$(cat frames/C/14400.png)" = fixed ]
[ "$(cat frames/C/0001.png)" = 'C 1' ]

"$PROGRAM" todo . --copy > out
cmp - out <<END
Build 2 ends at frame 14400.
Combine: frame 4799
Copy frame 4799 to frames 4800, 9599-9600, 14399-14400
END
"$PROGRAM" done . 1 all > out
grep -qx 'Changed since build 1: frames 4799-4800, 9599-9600, 14399-14400' out
