# retake

An animation studio receives a shot's drawings in separate layers, and later gets batches of
corrections, called retakes. A timing sheet says which drawing each layer shows in each frame.

`retake` reads that sheet, chooses the approved drawings, and builds a folder with a numbered link
for every frame of every layer. A compositor then combines each frame's layers into one picture,
using other software. When a retake comes in, `retake` says exactly which frames have to be combined
again. It can also keep track of the frames that have been combined so far.

## Try it
Run all of these examples in order, in one shell. First build the program from the top of this
project, which takes a few minutes, and put it on the PATH:

```sh
stet release -o out/retake
export PATH="$PWD/out:$PATH"
```

### Build a shot
A shot is a folder. Its drawings are in batches/, sheet.txt is its timing sheet, and approved.txt
says which batch each drawing comes from. This one has 24 frames, with a sky and a character who
talks. Text files stand in for the pictures, which the program never decodes.

```sh
cd "$(mktemp -d)"
mkdir -p batches/first/BG batches/first/A
for name in BG/sky A/1 A/2 A/3; do echo "$name" > "batches/first/$name.png"; done
echo clear > blank.png
cat > sheet.txt <<END
frames 24

layer BG
  sky for 24

layer A
  blank for 4
  repeat 3 times   # she talks
    1 for 2
    2 for 3
  end
  3 for 5
END
printf 'first BG sky\nfirst A 1..3\n' > approved.txt
```

Now build it. In the examples that follow, you type what comes after `$`, and the rest is printed.

```console
$ retake build .
layer BG, frames 1-24: add batches/first/BG/sky.png
layer A, frames 1-4: add blank.png
layer A, frames 5-6, 10-11, 15-16: add batches/first/A/1.png
layer A, frames 7-9, 12-14, 17-19: add batches/first/A/2.png
layer A, frames 20-24: add batches/first/A/3.png
Combine: frames 1-24
Made build 1.
$ readlink frames/A/0007.png
../../batches/first/A/2.png
```

### Report the work
Say that the compositor has combined frames 1-9 of build 1. `done` reports that, and `todo` lists
what's left:

```console
$ retake done . 1 1-9
Recorded: frames 1-9
$ retake todo .
Build 1 ends at frame 24.
Combine: frames 10-24
```

You can ask about just one stretch of the shot. If the camera doesn't move, add `--copy` to have
frames that look alike copied, and not combined again:

```console
$ retake todo . 13-21 --copy
Build 1 ends at frame 24.
Combine: frame 20
Copy frame 5 to frames 15-16
Copy frame 7 to frames 13-14, 17-19
Copy frame 20 to frame 21
```

### Swap in a retake
A better drawing 2 arrives in a new batch, and is approved. `plan` previews the change, and `build`
makes it:

```console
$ mkdir -p batches/fix1/A && echo better > batches/fix1/A/2.png
$ echo 'fix1 A 2' >> approved.txt
$ retake plan .
layer A, frames 7-9, 12-14, 17-19: batches/fix1/A/2.png replaces batches/first/A/2.png
Combine: frames 7-9, 12-14, 17-19
$ retake build .
layer A, frames 7-9, 12-14, 17-19: batches/fix1/A/2.png replaces batches/first/A/2.png
Combine: frames 7-9, 12-14, 17-19
Made build 2.
```

Meanwhile the compositor has finished the work that began at build 1. The frames that the retake
changed are turned away, and only those are left to do:

```console
$ retake done . 1 all
Recorded: frames 1-6, 10-11, 15-16, 20-24
Changed since build 1: frames 7-9, 12-14, 17-19
$ retake todo . --copy
Build 2 ends at frame 24.
Combine: frame 7
Copy frame 7 to frames 8-9, 12-14, 17-19
```

## Commands
| Command | What it does |
|-|-|
| `retake plan SHOT` | Previews the changes from the last build, and the frames to combine |
| `retake build SHOT` | Makes those changes in SHOT/frames |
| `retake links SHOT` | Lists every link that a build would make |
| `retake todo SHOT [FRAMES] [--copy]` | Lists the frames that are still to be combined |
| `retake done SHOT BUILD FRAMES` | Reports frames that were combined or copied |

Each exits with 0 if all is well, 1 if a missing drawing blocks the shot, and 2 for a mistake in a
file or the command line, or trouble with the disk.

## A shot's folder
| Path | What it is |
|-|-|
| `sheet.txt` | The timing sheet |
| `approved.txt` | Which batch each drawing comes from |
| `batches/BATCH/LAYER/DRAWING.png` | The drawings as they arrived. A batch may have any few of them |
| `blank.png` | A clear picture of the shot's size, if any frame is blank |
| `frames/LAYER/0001.png` | Built: a relative symbolic link for each frame |
| `frames/redo.txt` | Built: the frames to combine after each build |
| `frames/.build.json` | Built: the record, which holds the last build and what has been combined |

Names are made of letters, digits, `_` and `-`, and may be in any script. Punctuation outside ASCII
counts as part of a name, except for the wide `＃`. In both text files, the first `#` or `＃` on a
line starts a comment, even in the middle of a word, and indentation doesn't matter.

**sheet.txt** starts with `frames N`, and `format tga` or the like if the pictures aren't png. The
layers follow, from the bottom of the stack up, and each has to add up to exactly N frames.

| Line | Meaning |
|-|-|
| `layer NAME` | Starts a layer |
| `DRAWING for N` | Holds a drawing for N frames |
| `blank for N` | Shows nothing for N frames |
| `repeat N times` … `end` | Plays the lines between N times in all. Repeats can nest |
| `repeat for N` … `end` | Plays them for N frames, at least once through. The last pass may stop partway |

**approved.txt** has lines of `BATCH LAYER DRAWING...`, where `1..24` or `001..024` stands for a
range of drawings. The last line that names a drawing wins, so add a line to approve a retake, and
remove it to go back.

**Notes on retakes.** For a take of a drawing that the sheet uses in that layer, `plan` and `build`
print `Note: PATH isn't approved` if no line approves it. They print `Note: PATH is misnamed` if its
batch's name isn't legal, as in `batches/fix 2/A/2.png`, or if its ending differs from the sheet's
format in the case of ASCII letters, as in `2.PNG`. Neither blocks the shot.

**Strays in the frames folder.** A file named .DS_Store, Thumbs.db or desktop.ini, or whose name
starts with `._`, is litter. It stops nothing, and a build may drop it. Any other file whose name
starts with a dot, such as Vim's .redo.txt.swp, stops `plan` and `build`, but not `todo` or `done`.
Anything else that no build made stops all four, including a link or a folder of any name. Only
litter is ever deleted.

**Sharing a shot.** `done` leaves the record's mode as it was, whatever the umask. A build makes the
whole frames folder anew, and follows its user's umask. So build under a umask such as 002 if others
are to use the shot.

**After a crash** on a disk that can't swap folders, `frames` may be left as `.frames.old`. `plan`
then prints `frames is missing, and a build will put it back`, and compares with the build in
`.frames.old`. If nothing else differs, it ends with `Combine: nothing`. Don't make the folder again
yourself. If you do, every command but `links` exits with 2, and says
`the last build is in .frames.old, so remove frames and build again`. Doing that brings back the
build and its reports.

## Keeping track of what has been combined
`todo` prints the last build's number, and every frame that isn't right. Note that number, do the
work, and give it to `done` as BUILD. FRAMES is `all`, or numbers and ranges that are separated by
commas or spaces.

- `done` marks each frame that it accepts as combined, and as matching the last build.
- It turns a frame away if a build after BUILD listed it under `Combine` or `Discard`, or listed a
  frame that was alike to it just before. That frame is then no longer marked as combined. `done`
  still exits with 0.
- A frame is right if it's marked as combined, and the `Combine` line wouldn't list it between the
  build that it matches and the last one. So withdrawing a retake costs nothing where it was never
  combined. A build that discards a frame, or mends one of its links, removes that mark.
- `--copy` is for shots with no camera move. Frames are alike if each layer has a blank in both, or
  drawings with the same contents. They're copied from the lowest that's right, or else the lowest.
  Combine first, and then make the copies in any order.
- With FRAMES, which goes before or after any `--copy`, `todo` never asks for another frame to be
  combined or overwritten. A copy may come from outside FRAMES, but only from a frame that's right.
  If no alike frame is right yet, the lowest one in FRAMES is combined and copied from. So two
  people who share a shot may each combine the same picture.
- Both commands fail wherever `plan` would, except that they ignore a stray file whose name starts
  with a dot. If the shot isn't up to date, they exit with 2 and say `build first`.
- `todo` and `plan` can be left running in a loop. They wait for a build or a report that's under
  way, but only keep one waiting for the moment that it takes to fetch the record.

## Limits
### Drawings and approvals
- **A later range takes a retake out.** The last line that names a drawing wins, so `first A 1..4`
  below `fix1 A 2` brings back the first take of drawing 2, with no note about it.
- **`fix A 2 not 3` approves drawing 3.** Every word after the layer is taken for a drawing, and one
  that no frame uses, such as `not`, only gets a note. Put a remark in a comment, as in
  `fix A 2 # not 3`.
- **A picture that's cut short doesn't block the shot,** unless it's empty.
- **Some misnamed takes get no note,** such as `02.png` for `2.png`, `2.psd`, or one in a misspelled
  layer.

### Reports
**The program never sees the combined pictures, and trusts `done`.** If a report is wrong, or a
picture is changed or lost without one, `todo` can't tell.

Even if every report is true, a wrong picture can count as right in these ways:
- **A blank is taken to be clear.** Say that a frame loses its blank layer, the blank picture is
  edited, and the layer comes back. No build asks for that frame again, and work on it from before
  the edit is accepted. If the blank picture shows anything, combine such frames again yourself.
- **The program can't know of late work until it's reported.** Say that work from an old build
  overwrites a frame just before someone copies it. That frame goes back on the list once the late
  work is reported, but its copies don't. So have all work reported, and then run `todo` again,
  before anyone starts copying.
- **A change that's undone before the next build isn't noticed.** If a drawing is overwritten and
  then put back, work from in between is accepted. Combine those frames again yourself.
- **The reports go, and build numbers start again, if the frames folder is removed or moved away.**
  Work from before then can pass for new work, so don't report it.
- **A copy of a shot keeps its reports.** If you copy a finished shot to start a new one, `todo`
  says that there's nothing to combine. Remove the copy's frames folder, and build it again.

### Working with others
- **Commands on different machines may not wait for each other on NFS or SMB, so a report could be
  lost.** This hasn't been tried. Run a shot's commands on one machine.
- **A umask such as 077 can lock others out.** A build under it does. And if a crash under it leaves
  files in .frames.new, others' `done` and `build` fail until the files' owner runs either again.
- **An edit of frames/redo.txt that's saved during a build may be lost.**

### Size and older shots
- **Only memory limits a shot's length.** Running out ends the program with exit code 102.
- **Time may grow with the drawings times the lines of approved.txt.** With a line for each drawing,
  57,600 drawings take about half a minute.
- **A shot that was built before `done` existed has no frame marked as combined,** and only takes
  reports from its last build on. Releases from then can't open a shot once this one has built it or
  taken a report.
- **A name can no longer have a wide `＃`.** If a shot was built with one, change that name in the
  text files and the batches, and build again.

## What's proved, and what's tested
The proofs hold for every input. They take Stet's library as given, such as that a rename renames,
and they don't cover a crash or running out of memory. That a good shot on a sound disk does get
built is only tested. The numbers are those of the rules in NOTES.md. "The plan" is the picture
that's chosen for each frame of each layer, from the shot's files as they are now.

**Timing (1).** Proved: every layer of a sheet or a plan has exactly the shot's frame count. A hold
or a repeat adds just the frames that it should. Turning the lines of sheet.txt into those holds and
repeats is only tested, against writing out generated sheets in full.

**Approvals and retakes (2, 3, 4).** Proved:
- The plan is made from this shot's sheet.txt and approved.txt, and keeps the sheet's timing.
- A drawing comes from the last approval that covers it. A range stands for just its own numbers.
- Once the files have been read, the shot is blocked exactly when a frame's drawing isn't approved,
  or its picture is missing or empty.
- One more approval changes only the links of the drawings that it covers, if the other pictures are
  as they were.

Only tested: reading the lines of approved.txt, and that a line covers just the drawings that it
names, in the layer that it names.

**Links (1, 3).** Proved: `build` installs only the plan that it has just made, so never a blocked
shot. It makes a link for every frame of every layer, and no others. Each has its own name, with the
sheet's format, and leads to that frame's approved drawing, or to the blank picture. That's the same
file that's checked for changes. Only tested: that nothing left by a crashed build ends up among the
new links.

**Frames to combine (5, 9).** Proved:
- Pictures are compared by the SHA-256 of the whole file, if nobody changes it while it's read.
- A frame is listed if a drawing in it was added, removed or changed, if two swapped places in the
  stack, if it has or had a blank and the two builds use different blank pictures, if one of its
  links is broken, or if the last build didn't have it. No other frame is listed.
- The `Combine` line that `plan` and `build` print lists exactly those frames. They print
  `Up to date.` in its place only if the plan is the last build's.
- No command prints `Up to date.` unless it has read every one of the plan's links in the frames
  folder itself, and each led to the right picture.
- `build` prints the `Combine` line before it installs anything, so a build that's cut short can't
  lose it.
- If the shot got shorter, a `Discard` line is printed too, with exactly the frames that it lost.
- A build adds those lines to redo.txt, after all that it read there.

Only tested: that the record of the last build reads back as it was saved.

**Whole or not at all (6).** Proved: `plan`, `links` and `todo` write no files, and `build` swaps a
folder in only after making all of its links. That the frames folder is the old one or the new one
after a kill, a power cut, a failing disk or another build is only tested, by simulating those. On a
disk that can't swap folders, it can also be missing until the next `build`. Proved: if `plan` finds
it missing and .frames.old there, it says so, unless it fails.

**Nobody's drawing is changed or deleted (7).** Proved: the program writes and deletes only in
.frames.new, and renames only frames, .frames.old, .frames.new and what's in that. It may also
rename a new .build.json over the one in frames/. It deletes a folder only if it's empty. The only
files that it deletes are .build.json, redo.txt, litter and those named like its own unfinished
saves. Before it deletes an old link, it moves it to .frames.new/.dropped, and checks that it isn't
a file. So don't save a drawing under any of those names.

Only tested: that anything else in the frames folder stops a build before it starts, that a file
saved at any moment of a build is kept, whether in frames/ or in the old folder as it's cleared, and
that litter changes no answer.

**Comments (8).** That nothing in a comment is read is only tested, on generated lines.

**What's left to do (10, 11, 13).** Proved:
- `todo` and `done` go on only if the last build is the shot's present plan, with every link right.
- A frame stays marked as combined through a build, unless that discards it or mends one of its
  links. A build marks as changed just the frames that it lists, and those that were alike to one of
  them.
- A reported frame is turned away, and is no longer marked as combined, exactly if it was last
  marked as changed after BUILD. The rest are marked as matching the last build, and the `Recorded`
  line lists just those. No other frame's mark changes.
- A frame is right exactly if it's marked as combined, and the `Combine` line's rules wouldn't list
  it between the build that it matches and the last.
- The `Combine` and `Copy` lines of `todo` list exactly the frames that were asked about and
  aren't right, each with the source that's described above. With no FRAMES, every frame is asked
  about. So no frame that's right, or that wasn't asked about, is combined or overwritten. Each copy
  is from an alike frame that's right or combined, and that no copy overwrites.

Only tested:
- That what was saved about each frame is found again for that frame. The rules above rely on it.
- Reading BUILD and FRAMES, including `all`.
- The `Changed since` line, the first line of `todo`, and the order of its `Copy` lines.
- Shots that were built before `done` existed.
- That the pictures end up right after a whole history of builds and reports. This is tested against
  a model of one compositor, which leaves out the ways in which a wrong picture can count as right
  (see "Keeping track of what has been combined").

**Reports (12).** Proved: `done` leaves the last build's number and plan as they were, and prints
only after it has saved. The rest is only tested, by simulation. After a kill, a power cut or a disk
failure in `done` or `build`, a report is whole or absent, and earlier ones are kept. A `done` that
fails records nothing, two at once both count, and the record keeps its mode.

**The only copy of the record (12).** Proved: .frames.old is cleared away only if it has just been
seen to have no record, or frames to have one. A shot is taken to have no last build only if neither
has a record. That removing an empty frames folder brings the reports back is only tested.

**Taking turns (6).** Only tested: that `plan` and `todo` keep `done` and `build` waiting just
while they fetch the record, and that they never see half of a build or a report.

**Which fault is reported.** Proved: the look at the last build, which starts every command but
`links`, reports a stray, a damaged record or a build that's stuck in .frames.old only if the shot
itself was read without a fault. Which message is printed in the end is only tested.

**Odd input.** Proved: nothing in a shot's files can make the program's own code overflow a number
or index out of range.

**The rest** is only tested: the exit codes, the notes, the reasons for a block, the list of changes
and what `links` prints. Whole builds are also compared with a plain model of a studio. The record
of the last build, and the links themselves, are checked by every command but `links`.

## For the next programmer
SPEC.md is the owner's brief, and NOTES.md has the rules. A change has to pass
`stet prove --thorough`, and then `stet test --thorough --scripts`.

| In src/ | Job |
|-|-|
| main, commands, arguments | The command line, and the steps of each command |
| shot, sheet, approvals, timeline, plans | Reading a shot, and making its plan |
| layout | Every path in a shot's folder |
| builds | What's saved in the record |
| frames, strays | Reading the last build, and checking its folder |
| installer | Putting a new frames folder or record in place |
| leftovers | All that the program deletes |
| redo, progress | Which frames have to be combined, and which have been |
| report, changes, notes | What's printed |

A module's own tests are beside it. The tests of whole commands are in src/scenes/, with a file for
each subject, and the helpers that they share are in src/main.tests. The scripts in test/ run the
built program.
