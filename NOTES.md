# Notes

## Open questions about the spec
- **What should `todo` and `done` say if the last build is in .frames.old, and frames holds only a
  hidden file such as .redo.txt.swp?** Someone's file is to be reported first, but these two are to
  go on as if a hidden one weren't there. They do the latter, and say to remove frames. `plan` and
  `build` name the file. All four exit with 2 and change nothing.

## Rules that must always hold
1. Every layer has exactly the shot's frame count, including its blanks, and each frame shows what
   the timing sheet says.
2. A missing drawing blocks the shot. Neither the previous drawing nor an older take covers for it.
3. Only approved drawings are linked, and the latest approval wins.
4. A retake changes only the frames that use its drawings.
5. The frames listed for combining again are exactly those that may look different from the last
   build.
6. A build happens whole or not at all, and a preview changes nothing.
7. Nobody's drawing is ever changed or deleted.
8. Nothing in a comment, of either width, changes any answer.
9. `Up to date.` is printed only when every link is there, and right, in the frames folder itself.
10. Once all work so far has been reported, doing what `todo` says leaves every frame looking as the
    last build has it, with the copies made in any order after the combining. With FRAMES, that
    goes for every frame in them.
11. `todo` never asks for a frame that's right to be combined or overwritten.
12. A report is recorded whole or not at all, and no crash in `done` or `build` loses an earlier
    one.
13. With FRAMES, `todo` never asks for a frame outside them to be combined or overwritten.
14. `todo` prints the same whole report with `all` as with no FRAMES.
15. No command deletes the only copy of a shot's records, or starts build numbers again while frames
    or .frames.old holds one.
16. However often `plan` and `todo` are run, `done` and `build` get their turn. `plan` and `todo`
    change nothing, and never answer from a half-made build or report.
17. Litter changes no answer, and nobody's other files are ever deleted.

## Other rules
The owner has settled these:
- A blank frame links to the clear picture that the studio supplies.
- Only a line that names a drawing approves it, so a batch can't be approved as a whole.
- The `Combine` line compares with the last build, whether or not that one was combined.
- A stray word among a line's drawings gets a note and doesn't block, since it can't be told from a
  drawing that was cut.
- A drawing that's edited in place stays approved, and its frames are redone.
- Time may grow with the drawings times the lines of approved.txt. With a line for each drawing,
  57,600 take about half a minute.
- An edit of frames/redo.txt that's saved during a build may be lost, as that file is the program's.
- A text file that isn't UTF-8 is refused with exit code 2, even for a comment.
- A reported frame is turned away, and loses its record, if a build after BUILD listed it under
  `Combine` or `Discard`, or listed a frame that was alike to it just before that build.
- A frame is right if it has a record, and the rules of the `Combine` line wouldn't list it between
  the build that it matches and the last build. Discarding it or mending its link removes the
  record.
- `done` and `todo` fail wherever `plan` would, with its exit code, and say `build first` wherever
  else it wouldn't print `Up to date.` A failure prints nothing on standard output, and records
  nothing. But they ignore a stray file in frames whose name starts with a dot.
- Litter is a file named .DS_Store, Thumbs.db or desktop.ini, or whose name starts with `._`. It
  stops nothing, and a build may drop it from any folder of links.
- A shot that was built before there were records has none, and its last build counts as having
  listed every frame.
- Rule 10 takes a blank to be clear. If a frame loses its blank layer, the blank picture is edited
  and the layer comes back, no build lists that frame, and work from before all three is recorded.
- Rule 10 takes it that nobody overwrites a source while it's being copied from. If late work does,
  the source loses its record once that's reported, but the copy keeps its own.
- `todo` reads FRAMES as `done` does, and fails in the same way, with a fault in the shot first. It
  keeps its first line, and cuts the `Combine` line and each copy's targets down to FRAMES. A `Copy`
  line with no target left is dropped.
- With FRAMES and `--copy`, if no alike frame is right, the lowest one in FRAMES is combined and
  copied from. So two people who share a shot may each combine the same picture.
- If .frames.old holds a record, and frames is empty or holds only litter, every command but `links`
  changes nothing and exits with 2. A fault in the shot, or someone's file in frames, comes first.

These are the program's own choices:
- An empty picture file counts as missing. A link, a pipe or a folder in a picture's place is an
  error, with exit code 2.
- Only the pictures that the sheet uses have to be there.
- Names are compared exactly, so `a` isn't `A` and `07` isn't `7`. No drawing can be called `blank`
  or `repeat`.
- In the two text files, any of Unicode's line breaks ends a line, including a lone CR. A byte order
  mark at the start of any line is ignored.
- A take that isn't approved, or an approval that no frame uses, gets a note and doesn't block.
- A folder gets no `is misnamed` note, but a link does. In that note's path, a control character is
  shown as an escape such as `\u{a}`. A blocked shot prints no notes.
- A drawing that's sent again unchanged is relinked, but its frames aren't redone.
- A blank is taken to be clear. So adding, removing or reordering layers redoes only the frames
  whose stack of drawings changes. Editing the blank picture redoes the frames that have a blank.
- When a shot gets shorter, the frames past its end are listed under `Discard`.
- A link that was removed or pointed elsewhere is mended, and its frame is redone.
- Anything in the frames folder that no build made stops `plan` and `build`, except for litter. So
  does a damaged frames/.build.json. A stray link or folder stops `todo` and `done` too, whatever
  it's called.
- With no record in frames or .frames.old, the next build is a first one. A damaged record counts.
- A file that's saved among the links during a build may end up in .frames.new. The build then
  names it and exits with 2, though the new links are in place.
- A build prints its changes before it makes them, and `Made build N.` once all is done. If it can't
  print the changes, it builds nothing and exits with 2. Otherwise a closed pipe is a quiet 141.
- A frames/redo.txt that was removed starts again with the next build. It can be edited between
  builds.
- A build makes every link anew, in .frames.new, and swaps that folder in. On a disk that can't
  swap folders, the frames folder is missing for a moment, or after a crash until the next `build`,
  even a blocked one.
- While frames is missing and .frames.old is there, even empty, `plan` says so and exits with 0.
  `build` puts the folder back without a word, so it prints `Up to date.` if nothing else differs.
- Frame numbers have four digits, and more from 10000 on. There's no limit on a shot's length but
  memory, and running out ends the program with exit code 102.
- Commands on the same shot wait for a build or a report that's under way, except for `links`. That
  includes one whose output is waiting for its reader.
- `done` and `build` wait for `plan` or `todo` only while it fetches frames/.build.json. So those
  may answer as things were before a report or a build that came in while they ran.
- `done` looks at the shot before BUILD and FRAMES, so a blocked shot exits with 1 whatever they
  say.
- FRAMES may be several arguments. Spare commas and leading zeros are ignored, and `all` has to
  stand alone.
- If `done` can't finish saving a report, or can't print its answer, it puts the earlier records
  back. If the disk fails for that too, the whole report may stay.
- The records are in frames/.build.json. `done` writes the new one in .frames.new, and first clears
  what a crashed build left. Someone's file there stops a build, but not a report.
- .frames.new follows its maker's umask. If a crash leaves files there that others may not remove,
  their `done` and `build` fail until its maker runs either again.
- Build numbers start again when the frames folder is removed, so work from before then mustn't be
  reported.
