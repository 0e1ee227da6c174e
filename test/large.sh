#!/bin/sh
# Builds a ten-minute shot of four layers, and then swaps in one retake.
set -eu

echo 'frames 14400' > sheet.txt
for layer in A B C D; do
  mkdir -p "batches/first/$layer"
  echo "first $layer 1..2400" >> approved.txt
  printf 'layer %s\nrepeat 3 times\n' "$layer" >> sheet.txt
  for drawing in $(seq 2400); do
    echo "$layer $drawing" > "batches/first/$layer/$drawing.png"
    echo "$drawing for 2"
  done >> sheet.txt
  echo end >> sheet.txt
done

"$PROGRAM" build . > out
grep -qx 'Combine: frames 1-14400' out

mkdir -p batches/fix/C
echo fixed > batches/fix/C/2400.png
echo 'fix C 2400' >> approved.txt
"$PROGRAM" build . > out
grep -qx 'Combine: frames 4799-4800, 9599-9600, 14399-14400' out

for layer in A B C D; do [ "$(ls "frames/$layer" | wc -l)" -eq 14400 ]; done
[ "$(cat frames/C/14400.png)" = fixed ]
[ "$(cat frames/C/0001.png)" = 'C 1' ]
