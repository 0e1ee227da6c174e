// The commands. Each takes a shot's folder, and all but `links` begin with a survey of it.
//
// `plan` (`preview`) and `todo` (`outstanding`) only look. They hold the shot's lock for just a
// moment, and return the lines to print. `build` and `done` write. They hold the lock from start to
// end, and print for themselves.
import io
import ./arguments
import ./builds { Build, Inspection }
import ./frames
import ./installer
import ./leftovers
import ./outcome
import ./output
import ./plans { Plan }
import ./progress
import ./report
import ./shot
import ./strays { HiddenFiles, Strays }

const up_to_date = "Up to date."
const frames_missing = "frames is missing, and a build will put it back"

// A build stopped because it couldn't say what it was going to change.
pub data Unreported { error: io.Error }

// The frames folder isn't what a build would make now.
pub data NotBuilt {}

// The shot as it is now, and its last build.
data Survey { plan: Plan, notes: List<Text>, inspection: Inspection }

// For a command that only looks. A build may come in meanwhile, so the last build is inspected
// before the shot is read. Otherwise a plan from before that build would seem to undo it.
fn survey_unlocked(folder: io.Folder, hidden: HiddenFiles) -> Survey {
  claim if succeeds { was_surveyed(result) }
  claim if fails Strays(_) | frames.BadRecord(_) | frames.Stranded(_) { was_shot_sound() }

  peeked = outcome.of(() => frames.peek(folder, hidden))
  (plan, notes) = read_shot(folder)
  Survey { plan, notes, inspection: peeked.value_or_fail() }
}

// For a command that writes, and so already holds the shot's lock.
fn survey_locked(folder: io.Folder, hidden: HiddenFiles) -> Survey {
  claim if succeeds { was_surveyed(result) }
  claim if fails Strays(_) | frames.BadRecord(_) | frames.Stranded(_) { was_shot_sound() }

  (plan, notes) = read_shot(folder)
  Survey { plan, notes, inspection: frames.inspect(folder, frames.take_snapshot(folder), hidden) }
}

// Returns the plan and the notes. `todo` and `done` print no notes, but they fail as `plan` does if
// those can't be looked for.
fn read_shot(folder: io.Folder) -> (Plan, List<Text>) {
  claim never uses files except [files.read]

  current = shot.read(folder)
  notes = current.notes(folder)
  (current.plan, notes)
}

spec fn was_surveyed(survey: Survey) -> Bool {
  frames.was_inspected(survey.inspection)
    and last shot.read returned current
    and identical(current.plan, survey.plan)
    and last shot.Shot.notes returned notes
    and notes == survey.notes
    and not survey.notes.has("Up to date.")
}

// A fault in the shot wins, so one in the frames folder is only reported if this holds.
spec fn was_shot_sound() -> Bool { shot.read returned _ and shot.Shot.notes returned _ }

pub fn preview(path: Path) -> List<Text> {
  claim never uses files except [files.read, frames.peek]
  claim if succeeds { reports_the_work(result) }
  claim if succeeds { hides_no_bad_link(result) }

  // A missing frames folder is reported between the notes and the changes.
  claim if succeeds {
    last shot.Shot.notes returned notes
      and last frames.inspect returned found
      and ((result == notes + ["Up to date."] and not found.is_set_aside)
        or (last report.summary returned changes
          and result
            == if found.is_set_aside {
              notes + ["frames is missing, and a build will put it back"] + changes
            } else {
              notes + changes
            }))
  }

  folder = io.Folder.open_to_read(path)
  Survey { plan, notes, inspection } = survey_unlocked(folder, :refuse_hidden)
  if inspection.is_up_to_date(plan) { return notes + [up_to_date] }

  warnings: List<Text> = if inspection.is_set_aside { [frames_missing] } else { [] }
  notes + warnings + report.summary(inspection, plan)
}

pub fn build(path: Path) {
  // Nothing is installed but the plan that was just made, so a blocked shot is never built.
  claim before installer.install(_, made, _) {
    last shot.read returned read_shot and read_shot.plan == made.plan
  }

  // Its marks are carried over from the build that was found.
  claim before installer.install(_, made, _) {
    last progress.next_build returned next and next == made
  }

  claim before progress.next_build(from, _) { frames.was_inspected(from) }

  // The list loses nothing, and this build's entry starts a line of its own.
  claim before installer.install(_, made, saved) {
    last frames.inspect returned found
      and saved.starts_with(found.log)
      and last report.log_entry(_, from, to) returned entry
      and from == found
      and to == made.plan
      and (saved == entry or saved.ends_with("\n" + entry))
  }

  // It either installs the plan, or finds that the plan is already there.
  claim if succeeds {
    installer.install returned _
      or (last shot.read returned read_shot
        and last frames.inspect returned found
        and is_in_place(found, read_shot.plan))
  }

  claim if succeeds {
    any output.print(lines) returned _ { reports_the_work(lines) }
  }

  claim before output.print(lines) { hides_no_bad_link(lines) }

  // The only other thing that it prints is that the build is in.
  claim before output.print(lines) {
    reports_the_work(lines)
      or (installer.install returned _ and lines is [line] and line.starts_with("Made build "))
  }

  folder = io.Folder.open_to_edit(path)
  _lock = folder.lock()
  installer.restore(folder)
  Survey { plan, notes, inspection } = survey_locked(folder, :refuse_hidden)
  leftovers.tidy(folder)
  if inspection.is_up_to_date(plan) { return output.print(notes + [up_to_date]) }

  next = progress.next_build(inspection, plan)
  log = with_entry(inspection.log, report.log_entry(next.number, inspection, plan))
  output.print(notes + report.summary(inspection, plan)) catch error { fail Unreported { error } }
  installer.install(folder, next, log)
  output.print(["Made build {next.number}."])
}

fn with_entry(log: [u8], entry: Str) -> List<u8> {
  concat([log, if log.is_empty() or log.ends_with("\n") { "" } else { "\n" }, entry])
}

pub fn links(path: Path) -> List<Text> {
  claim never uses files except [files.read]

  report.links(shot.read(io.Folder.open_to_read(path)).plan)
}

pub fn outstanding(path: Path, frame_words: [Text], may_copy: Bool) -> List<Text> {
  claim never uses files except [files.read, frames.peek]
  claim before current_build(survey) { was_surveyed(survey) }
  claim if succeeds {
    last current_build returned found
      and last arguments.frames_or_all(words, _) returned is_asked
      and words == frame_words
      and report.says_what_is_left(result, found, is_asked, may_copy)
  }

  folder = io.Folder.open_to_read(path)
  last = current_build(survey_unlocked(folder, :ignore_hidden))
  report.outstanding(last, arguments.frames_or_all(frame_words, last.plan.frames), may_copy)
}

pub fn done(path: Path, build_word: Str, frame_words: [Text]) {
  claim before current_build(survey) { was_surveyed(survey) }

  // It saves the build that it found, with this report's marks or with those that it had.
  claim before installer.rewrite_record(_, saved) {
    last current_build returned found
      and saved.number == found.number
      and saved.plan == found.plan
      and (saved == found or (last progress.take_report returned taken and saved == taken.build))
  }

  claim before progress.take_report(from, began, named) {
    last current_build returned found
      and from == found
      and last arguments.build_number returned number
      and began == number
      and last arguments.frames returned is_named
      and named == is_named
  }

  // It only says what it has saved, and doesn't succeed without saying it.
  claim before output.print(lines) {
    last progress.take_report returned taken
      and last installer.rewrite_record(_, saved) returned _
      and saved == taken.build
      and report.says_what_was_recorded(lines, taken)
  }

  claim if succeeds {
    output.print returned _ and installer.rewrite_record.calls.size == 1
  }

  // The record is the only thing in the frames folder that it touches.
  claim never uses installer.install
  claim before io.Folder.rename(_, from, to) {
    from != "frames" and to is ".frames.new" | ".frames.new/.dropped" | "frames/.build.json"
  }

  folder = io.Folder.open_to_edit(path)
  _lock = folder.lock()
  last = current_build(survey_locked(folder, :ignore_hidden))
  began = arguments.build_number(build_word, last.number)
  receipt = progress.take_report(last, began, arguments.frames(frame_words, last.plan.frames))

  // If a build was cut short, a power cut could still undo it and take the report along. Someone's
  // file among its leftovers is for the next build to point out.
  leftovers.tidy(folder) catch Strays(_) {}

  // A failure records nothing, even if it comes after the new record is in place.
  {
    installer.rewrite_record(folder, receipt.build)
    output.print(report.receipt(receipt, began))
  } catch error {
    installer.rewrite_record(folder, last)
    fail error
  }
}

// Returns the last build, if the `plan` command would call it up to date.
fn current_build(take survey: Survey) -> Build {
  claim if succeeds {
    is_in_place(survey.inspection, survey.plan) and survey.inspection.last == result
  }

  if not survey.inspection.is_up_to_date(survey.plan) { fail NotBuilt {} }
  survey.inspection.last else fail NotBuilt {}
}

spec fn is_in_place(inspection: Inspection, plan: Plan) -> Bool {
  inspection.last is some(last)
    and last.plan == plan
    and inspection.broken.is_empty()
    and not inspection.is_set_aside
}

pub spec fn hides_no_bad_link(lines: [Text]) -> Bool {
  if lines.has("Up to date.") {
    last shot.read returned current and frames.has_every_link(current.plan)
  }
}

// The lines compare the shot that was read with the build that was found.
pub spec fn reports_the_work(lines: [Text]) -> Bool {
  last shot.read returned current
    and last frames.inspect returned inspection
    and if is_in_place(inspection, current.plan) {
      lines.last() == "Up to date."
    } else {
      (any line in lines { report.says_what_to_combine(line, inspection, current.plan) })
        and report.says_what_to_discard(lines, inspection, current.plan)
    }
}
