# Notes

There's no open question about the spec.

## Rules that must always hold
1. Every layer has exactly the shot's frame count, including its blanks, and each frame shows what
   the timing sheet says.
2. A missing drawing blocks the shot. Neither the previous drawing nor an older take covers for it.
3. Only approved drawings are linked, and the latest approval wins.
4. A retake changes only the frames that use its drawings.
5. The frames listed for combining again are exactly those that may look different from the last
   build.
6. A build happens whole or not at all. `plan` and `todo` change nothing, and never answer from a
   half-made build or report. However often they're run, `done` and `build` get their turn.
7. Nobody's drawing or other file is ever changed or deleted. The exception is litter, which changes
   no answer.
8. Nothing in a comment, of either width, changes any answer.
9. `Up to date.` is printed only when every link is there, and right, in the frames folder itself.
10. Once all work so far has been reported, doing what `todo` says leaves every frame looking as the
    last build has it, with the copies made in any order after the combining. With FRAMES, that
    goes for every frame in them. README.md gives the ways in which a wrong picture can still count
    as right.
11. `todo` never asks for a frame that's right, or one outside FRAMES, to be combined or
    overwritten.
12. A report is recorded whole or not at all, and no crash in `done` or `build` loses an earlier
    one. No command deletes the only copy of a shot's record, or starts build numbers again while
    frames or .frames.old holds one.
13. `todo` prints the same with `all` as with no FRAMES.

## Other rules
These are the ones that neither SPEC.md nor README.md gives.

The owner has settled these:
- Only a line that names a drawing approves it, so a batch can't be approved as a whole.
- A drawing that's edited in place stays approved, and its frames are redone.
- A text file that isn't UTF-8 is refused with exit code 2, even for a comment.
- The `Combine` line compares with the last build, whether or not that one was combined.
- A fault in the shot is reported first, then someone's file in frames, and then a last build that
  can't be put back from .frames.old. A frames folder with only litter keeps that build out too. If
  it has only a hidden file, `plan` and `build` name the file, while `todo` and `done` say to remove
  frames. All four then exit with 2 and change nothing.
- A `done` or `todo` that fails prints nothing on standard output. If `plan` would fail for the same
  reason, the exit code is the same.
- `todo` refuses a bad FRAMES as `done` does. FRAMES doesn't change its first line, and a `Copy`
  line with no target in FRAMES is dropped.

The rest are the program's own choices.

Reading a shot:
- An empty picture file counts as missing. A link, a pipe or a folder in a picture's place is an
  error, with exit code 2.
- Only the pictures that the sheet uses have to be there.
- Names are compared exactly, so `a` isn't `A` and `07` isn't `7`. No drawing can be called `blank`
  or `repeat`.
- In the two text files, any of Unicode's line breaks ends a line, including a lone CR. A byte order
  mark at the start of any line is ignored.
- A folder gets no `is misnamed` note, but a link does. In that note's path, a control character is
  shown as an escape such as `\u{a}`. A blocked shot prints no notes.

Frames to combine:
- A drawing that's sent again unchanged is relinked, but its frames aren't redone.
- Adding, removing or reordering layers redoes only the frames whose stack of drawings changes.
  Editing the blank picture redoes the frames that have a blank.
- When a shot gets shorter, the frames past its end are listed under `Discard`.
- A link that was removed or pointed elsewhere is mended, and its frame is redone.

Building:
- Frame numbers have four digits, and more from 10000 on.
- A build prints its changes before it makes them, and `Made build N.` once all is done. If it can't
  print the changes, it builds nothing and exits with 2. Otherwise a closed pipe is a quiet 141.
- A frames/redo.txt that was removed starts again with the next build. It can be edited between
  builds.
- With no record in frames or .frames.old, the next build is a first one. A damaged record counts as
  a record, and if it's the last build's, it stops every command but `links`.
- A file that's saved among the links during a build may end up in .frames.new. The build then
  names it and exits with 2, though the new links are in place.
- A build makes every link anew, in .frames.new, and swaps that folder in. On a disk that can't
  swap folders, the frames folder is missing for a moment.
- While frames is missing and .frames.old is there, even empty, `plan` says so and exits with 0.
  `build` puts the folder back without a word, even if the shot is blocked. So it prints
  `Up to date.` if nothing else differs.

Reports:
- `done` and `todo` look at the shot before BUILD and FRAMES, so a blocked shot exits with 1
  whatever those say.
- FRAMES may be several arguments. Spare commas and leading zeros are ignored, and `all` has to
  stand alone.
- If `done` can't finish saving a report, or can't print its answer, it puts the earlier record
  back. If the disk fails for that too, the whole report may stay.
- `done` writes the new record in .frames.new, and first clears what a crashed build left. Someone's
  file there stops a build, but not a report.

Taking turns:
- Commands on the same shot wait for a build or a report that's under way, except for `links`. That
  includes one whose output is waiting for its reader.
- `plan` and `todo` may answer as things were before a report or a build that came in while they
  ran.
