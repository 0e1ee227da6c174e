# Reviews

## 2027-01-08, at ddcdf8f
**No bug found.** Some gaps could still hurt a user, and are listed below for the owner.

### What was tried, on the built program
- 600 random histories against a new model: nested repeats, retakes and their withdrawal, edits in
  place, shots that shrink and grow, removed links, and several compositors with overlapping FRAMES
  and old lists. The links, the lists, the records and the finished pictures all agreed.
- Some 30 odd forms of FRAMES in both `todo` and `done`, with `--copy` in each place.
- A kill, and then a disk error, at each call that writes in `build` and `done` (352 runs). Each
  left the old state or the new one, and a retry finished the job. Power cuts weren't tried.
- 24 reports at once, full and closed output, `todo` fed to `done`, a record that was cut short, a
  shot inside a shot, file names that aren't UTF-8, and links in place of the shot and its folders.
- 14,400 frames of 20 layers, with 20,190 drawings: 5 to 13 s for a build, and about 2 s for `todo`
  or `done`. Repeats nested 200,000 deep work, and an absurd length exits with 102 as NOTES.md says.

### For the owner to decide
Each was seen on README.md's shot, unless it says otherwise. "The retake" is its `fix1 A 2`.

1. **A drawing that's overwritten and put back between builds leaves wrong frames counted as
   right.** Build, overwrite batches/first/A/2.png, and combine frames 7-9, whose links now show
   the new picture. `done . 1 7-9` says `build first`. Put the old file back: `build` says
   `Up to date.`, the same `done` says `Recorded: frames 7-9`, and `todo . 7-14 --copy` says
   `Copy frame 7 to frames 12-14`. That follows the settled rules for a report, but it's an
   exception to rule 10 that NOTES.md doesn't give.
2. **Old work is accepted once build numbers start again.** Build, and start work on build 1. Cut
   frames/.build.json short, and approve the retake. `build` says to move the folder away and build
   again, and doing so makes another build 1. `done . 1 all` then records frames 1-24, and `todo`
   says `Combine: nothing`, though the retake was never combined. NOTES.md forbids that report, but
   the message doesn't warn of it, and nor did README.md.
3. **Reporting late work before copying isn't enough, if the list is older than the report.** Build,
   build the retake, and run `done . 2 7`. `todo . 8-9 --copy` says `Copy frame 7 to frames 8-9`.
   Late work overwrites frame 7, and is reported by `done . 1 7`. Only then are the copies made,
   and `done . 2 8-9` records them. `todo . --copy` now says
   `Copy frame 8 to frames 7, 12-14, 17-19`, which spreads the old picture over the whole retake.
   The settled limit is that the program can't know of late work, but here it had been told.
4. **`todo FRAMES --copy` departs from the ticket,** as the open question in NOTES.md says. With
   nothing done, the ticket makes `todo . 15-16 --copy` print `Combine: nothing` and
   `Copy frame 5 to frames 15-16`. It prints `Combine: frame 15` and `Copy frame 15 to frame 16`.
   That's the safer answer, as frame 5 hasn't been combined, but two people may do the same work.
5. **`done` doesn't keep the record's permissions.** With frames/.build.json at mode 664, one `done`
   under umask 077 leaves it at 600. Every command but `links` has to read that file, so this
   matters where compositors share a shot. A second user wasn't tried.
6. **A picture that's cut short doesn't block the shot,** unless it's empty. With A/2.png cut to one
   byte, `build` says that it `was edited`, and exits with 0.
7. Two limits that are already settled behave as README.md says. `fix A 2 not 3` approves drawing 3,
   with only a note. And in a shot whose blank layer is removed, and comes back after an edit of
   blank.png, work from before the edit is recorded.

### What's called proved
Each of these slips was made in a scratch copy. All 163 claims were still proved, and tests failed.
So these three jobs are only tested:
- Matching an approval to its layer and drawings. `Approval.covers` compared only the lengths of the
  layers' names, so that `fix A 2` also approved drawing 2 of layer B.
- Finding what's stored about a frame. `Build.mark` returned the next frame's mark.
- Keeping a crashed build's leftovers out of frames/. `commands.build` didn't call `frames.tidy`.
