# Reviews

## 2027-01-08, at ddcdf8f
**No bug found.** Some gaps could still hurt a user, and are listed below for the owner.

### What was tried, on the built program
- 600 random histories against a new model: nested repeats, retakes and their withdrawal, edits in
  place, shots that shrink and grow, removed links, and several compositors with overlapping FRAMES
  and old lists. The links, the lists, the records and the finished pictures all agreed.
- Some 30 odd forms of FRAMES in both `todo` and `done`, with `--copy` in each place.
- A kill, and then a disk error, at each call that writes in `build` and `done` (352 runs). Each
  left the old state or the new one, and a retry finished the job. Power cuts weren't tried.
- 24 reports at once, full and closed output, `todo` fed to `done`, a record that was cut short, a
  shot inside a shot, file names that aren't UTF-8, and links in place of the shot and its folders.
- 14,400 frames of 20 layers, with 20,190 drawings: 5 to 13 s for a build, and about 2 s for `todo`
  or `done`. Repeats nested 200,000 deep work, and an absurd length exits with 102 as NOTES.md says.

### For the owner to decide
Each was seen on README.md's shot, unless it says otherwise. "The retake" is its `fix1 A 2`.

1. **A drawing that's overwritten and put back between builds leaves wrong frames counted as
   right.** Build, overwrite batches/first/A/2.png, and combine frames 7-9, whose links now show
   the new picture. `done . 1 7-9` says `build first`. Put the old file back: `build` says
   `Up to date.`, the same `done` says `Recorded: frames 7-9`, and `todo . 7-14 --copy` says
   `Copy frame 7 to frames 12-14`. That follows the settled rules for a report, but it's an
   exception to rule 10 that NOTES.md doesn't give.
2. **Old work is accepted once build numbers start again.** Build, and start work on build 1. Cut
   frames/.build.json short, and approve the retake. `build` says to move the folder away and build
   again, and doing so makes another build 1. `done . 1 all` then records frames 1-24, and `todo`
   says `Combine: nothing`, though the retake was never combined. NOTES.md forbids that report, but
   the message doesn't warn of it, and nor did README.md.
3. **Reporting late work before copying isn't enough, if the list is older than the report.** Build,
   build the retake, and run `done . 2 7`. `todo . 8-9 --copy` says `Copy frame 7 to frames 8-9`.
   Late work overwrites frame 7, and is reported by `done . 1 7`. Only then are the copies made,
   and `done . 2 8-9` records them. `todo . --copy` now says
   `Copy frame 8 to frames 7, 12-14, 17-19`, which spreads the old picture over the whole retake.
   The settled limit is that the program can't know of late work, but here it had been told.
4. **`todo FRAMES --copy` departs from the ticket,** as the open question in NOTES.md says. With
   nothing done, the ticket makes `todo . 15-16 --copy` print `Combine: nothing` and
   `Copy frame 5 to frames 15-16`. It prints `Combine: frame 15` and `Copy frame 15 to frame 16`.
   That's the safer answer, as frame 5 hasn't been combined, but two people may do the same work.
5. **`done` doesn't keep the record's permissions.** With frames/.build.json at mode 664, one `done`
   under umask 077 leaves it at 600. Every command but `links` has to read that file, so this
   matters where compositors share a shot. A second user wasn't tried.
6. **A picture that's cut short doesn't block the shot,** unless it's empty. With A/2.png cut to one
   byte, `build` says that it `was edited`, and exits with 0.
7. Two limits that are already settled behave as README.md says. `fix A 2 not 3` approves drawing 3,
   with only a note. And in a shot whose blank layer is removed, and comes back after an edit of
   blank.png, work from before the edit is recorded.

### What's called proved
Each of these slips was made in a scratch copy. All 163 claims were still proved, and tests failed.
So these three jobs are only tested:
- Matching an approval to its layer and drawings. `Approval.covers` compared only the lengths of the
  layers' names, so that `fix A 2` also approved drawing 2 of layer B.
- Finding what's stored about a frame. `Build.mark` returned the next frame's mark.
- Keeping a crashed build's leftovers out of frames/. `commands.build` didn't call `frames.tidy`.

## 2027-01-08, a second review, at 32be87c
**Two bugs found.** Neither shows with one user and no crash. The shot and the retake are as above.

### Bugs, worst first
1. **After a crash, an empty frames folder makes `build` delete every report, without a word.** It
   takes a disk that can't swap folders, and a person or script that makes the missing folder again.
   - Input: build, build the retake, and run `done . 2 1-6`. Run `mv frames .frames.old`, as the
     crash leaves it, and then `mkdir frames`. Run `build .`, report work from before the retake by
     `done . 1 all`, and run `todo .`. A real kill between a build's two renames does the same.
   - Right answer: keep build 2 and its report, or refuse to build. By rule 12 no crash loses a
     report, and nobody removed the folder or moved it away. By rule 10, `todo` has to list the
     retake. Without the `mkdir`, it does say `Combine: frames 7-9, 12-14, 17-19`.
   - What it did: `build` printed `Made build 1.`, exited with 0, and deleted .frames.old with the
     records and redo.txt. Neither it nor `plan` mentioned that folder. `done` then recorded frames
     1-24, and `todo` said `Combine: nothing`, though the retake was never combined.
2. **A few people who keep `todo` on screen hold up `done` and `build` for minutes.**
   - Input: a built shot of 240 frames, with 120 drawings of 33 MB (the size of a 4K TGA). Four
     loops each run `todo .` and then sleep for 2 s, as `watch` does. Meanwhile, run `done . 1 5`.
   - Right answer: finish in about 10 s. It takes 4 to 7 s alone, and each `todo` that's under way
     takes about 4 s. The documents make `todo` wait for a build, but nothing has a build or a
     report wait for a `todo` that starts after it.
   - What it did: `done` took 29, 114, 126 and 235 s in four tries, on four cores. With five loops,
     `build` took 153 s. With two loops that don't sleep, `build` didn't get in until they were
     stopped, after three minutes. After 10 s it prints `waiting for the lock on .`, with advice
     about WASI. There was no delay with a sleep of 20 s, or on README.md's shot.

### What else was tried, on the built program
- 478 runs on a disk that was made to refuse swaps: kills, a disk that fills and stays full, stale
  handles, and three kills in a row. A retry always gave just what an undisturbed build does.
- A failure of each read in `plan`, `todo` and `links`. None gave a wrong answer.
- A shot that the release before records really built, and building from inside frames/.
- Keywords, emoji and combining marks as names, and 15 mistyped approvals.
- 57,600 drawings in a layer, and 1,000 layers, also with every link removed: under 3 s a command.

### For the owner to decide
1. **The lock may not hold between machines** on NFS or SMB, says `stet doc io.lock`, and README.md
   doesn't warn of it. No such disk was tried. With the lock made to do nothing, `done . 1 1-4` and
   `done . 1 5-9` at once both printed `Recorded`, but the second was lost. A `done` during a build
   put build 1's record over build 2's.
2. **A later range takes a retake out, with no note.** Build the retake, and add `first A 1..4` to
   approved.txt. That build lists the swap back, and after it nothing mentions fix1. If the retake's
   line is put above `first A 1..3`, `build` just says `Up to date.` Both follow rule 3.
3. **A misnamed retake gets no note that it isn't approved.** With only batches/2027.01.08/A/2.png,
   `batches/fix 2/A/2.png` or batches/fix1/A/2.PNG added, `plan` just says `Up to date.`
4. **A build empties the folder that someone is working in,** even for a layer that didn't change.
   A shell in frames/BG sees 24 links before the retake is built, and none after.
5. **Other litter stops `todo` too.** It exits with 2 for a desktop.ini, ._redo.txt or .redo.txt.swp
   in frames/. Vim makes the last while redo.txt is open.
6. **A copy of a shot keeps its records.** After `cp -a` of a finished shot, as for a new cut that
   reuses its drawings, `todo` on the copy says `Combine: nothing`.
