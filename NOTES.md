# Notes

## Open questions about the spec
- **What does a blank frame link to?** The spec wants a link for every frame, and names no picture
  format or size. So the studio supplies one clear picture with the shot, and blanks link to that.
- **What makes a drawing approved?** A line that names it in the shot's list of approvals. A whole
  batch can't be approved without naming its drawings, since a file that was lost from the batch
  would then bring back the old drawing unnoticed.
- **Redone since when?** Since the last build. The program can't tell which builds were combined, so
  frames/redo.txt keeps every build's list.
- **Should a stray word in approved.txt block the shot?** It only gets a note, since an approved
  drawing may have been cut from the sheet. So `fix A 2 not 3` approves drawing 3 as well.
- **Does a drawing that's edited in place need a new approval?** It stays approved and shows through
  its links at once, and its frames are redone. The alternative is to block the shot.
- **How many approvals can a shot have?** The spec gives no size, and time grows with the drawings
  times the lines of approved.txt. With a line for each drawing, 9,600 take under a second and 57,600
  half a minute. As ranges, those take a second. More would call for an index.

## Rules that must always hold
1. Every layer has exactly the shot's frame count, including its blanks, and each frame shows what
   the timing sheet says.
2. A missing drawing blocks the shot. Neither the previous drawing nor an older take covers for it.
3. Only approved drawings are linked, and the latest approval wins.
4. A retake changes only the frames that use its drawings.
5. The frames listed for combining again are exactly those that may look different from the last
   build.
6. A build happens whole or not at all, and a preview changes nothing.
7. Nobody's drawing is ever changed or deleted.
8. Nothing in a comment, of either width, changes any answer.
9. `Up to date.` is printed only when every link is there, and right, in the frames folder itself.

## Other rules
- An empty picture file counts as missing. A link, a pipe or a folder in a picture's place is an
  error, with exit code 2.
- Only the pictures that the sheet uses have to be there.
- Names are compared exactly, so `a` isn't `A` and `07` isn't `7`. No drawing can be called `blank`
  or `repeat`.
- In the two text files, any of Unicode's line breaks ends a line, including a lone CR. A byte order
  mark at the start of any line is ignored.
- A take that isn't approved, or an approval that no frame uses, gets a note and doesn't block.
- A drawing that's sent again unchanged is relinked, but its frames aren't redone.
- A blank is taken to be clear. So adding, removing or reordering layers redoes only the frames
  whose stack of drawings changes. Editing the blank picture redoes the frames that have a blank.
- When a shot gets shorter, the frames past its end are listed under `Discard`.
- A link that was removed or pointed elsewhere is mended, and its frame is redone.
- Anything in the frames folder that no build made stops `plan` and `build`, except for .DS_Store
  and Thumbs.db, which are dropped wherever they are. So does a damaged frames/.build.json. With no
  frames folder, the next build is a first one.
- A file that's saved among the links during a build may end up in .frames.new. The build then
  names it and exits with 2, though the new links are in place.
- A build prints its changes before it makes them, and `Made build N.` once all is done. If it can't
  print the changes, it builds nothing and exits with 2. Otherwise a closed pipe is a quiet 141.
- A frames/redo.txt that was removed starts again with the next build. It can be edited, but an edit
  that's saved during a build may be lost.
- A build makes every link anew, in .frames.new, and swaps that folder in. On a disk that can't
  swap folders, the frames folder is missing for a moment, or after a crash until the next `build`,
  even a blocked one.
- While frames is missing and .frames.old is there, even empty, `plan` says so and exits with 0.
  `build` puts the folder back without a word, so it prints `Up to date.` if nothing else differs.
- Frame numbers have four digits, and more from 10000 on. There's no limit on a shot's length but
  memory, and running out ends the program with exit code 102.
- Commands on the same shot wait for a build that's under way, except for `links`. That includes a
  build whose output is waiting for its reader.
