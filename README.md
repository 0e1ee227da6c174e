# retake

Builds a numbered link for every frame of every layer of an animation shot, from its timing sheet
and its approved drawings. When a retake comes in, it says which frames have to be combined again.

    retake plan SHOT     # preview the changes from the last build, and the frames to combine
    retake build SHOT    # make those changes in SHOT/frames
    retake links SHOT    # list every link that a build would make

It exits with 0 if all is well, 1 if a missing drawing blocks the shot, and 2 for a mistake in a
file or the command line, or trouble with the disk. To build it, run `stet release -o out/retake`.

## Try it
These text files stand in for pictures, which the program never decodes.

```sh
mkdir -p cut42/batches/first/BG cut42/batches/first/A && cd cut42
for name in BG/sky A/1 A/2 A/3; do echo "$name" > "batches/first/$name.png"; done
echo clear > blank.png
cat > sheet.txt <<END
frames 24

layer BG
  sky for 24

layer A
  blank for 4
  repeat 3 times   # she talks
    1 for 2
    2 for 3
  end
  3 for 5
END
printf 'first BG sky\nfirst A 1..3\n' > approved.txt
retake build .

mkdir -p batches/fix1/A && echo better > batches/fix1/A/2.png
echo 'fix1 A 2' >> approved.txt
retake plan .
```

The last command prints:

    layer A, frames 7-9, 12-14, 17-19: batches/fix1/A/2.png replaces batches/first/A/2.png
    Combine: frames 7-9, 12-14, 17-19

## A shot's folder
| Path | What it is |
|-|-|
| `sheet.txt` | The timing sheet |
| `approved.txt` | Which batch each drawing comes from |
| `batches/BATCH/LAYER/DRAWING.png` | The drawings as they arrived. A batch may have any few of them |
| `blank.png` | A clear picture of the shot's size, if any frame is blank |
| `frames/LAYER/0001.png` | Built: a relative symbolic link for each frame |
| `frames/redo.txt` | Built: the frames to combine after each build |

Names are made of letters, digits, `_` and `-`, and may be in any script. In both text files, `#`
starts a comment, and indentation doesn't matter.

**sheet.txt** starts with `frames N`, and `format tga` or the like if the pictures aren't png. The
layers follow, from the bottom of the stack up, and each has to add up to exactly N frames.

| Line | Meaning |
|-|-|
| `layer NAME` | Starts a layer |
| `DRAWING for N` | Holds a drawing for N frames |
| `blank for N` | Shows nothing for N frames |
| `repeat N times` … `end` | Plays the lines between N times in all. Repeats can nest |
| `repeat for N` … `end` | Plays them for N frames, at least once through. The last pass may stop partway |

**approved.txt** has lines of `BATCH LAYER DRAWING...`, where `1..24` or `001..024` stands for a
range of drawings. The last line that names a drawing wins, so add a line to approve a retake, and
remove it to go back.

## What's proved, and what's tested
Proved, for every input:
- Every layer of a sheet or a plan has exactly the shot's frame count. A hold or a repeat adds just
  the frames that it should.
- A drawing comes from the last approval that covers it. A plan keeps the sheet's timing, and is
  refused exactly when a frame's drawing isn't approved, or its picture wasn't found.
- One more approval changes no link in the plan but those of frames that show its drawings.
- A frame in which a drawing was added, removed or changed is always among those to combine. A frame
  that the last build had isn't, if the layers, the blank picture and its own links and pictures are
  as they were. Pictures are compared by their SHA-256.
- `build` installs only the plan that it has just made, so never a blocked shot. `plan` and `links`
  write no files.

Only tested: reading the two text files, including which drawings a line covers; finding and
hashing the pictures; the frames to combine when layers are added, removed or reordered but no
drawing in the frame changes; the printed text; and making the links on the disk. Whole builds are
compared with a plain model, and run under simulated kills, power cuts, failing disks and other
builds, to check that the frames folder is the old one or the new one. The record of the last build,
and the links themselves, are checked on every `plan` and `build`.
