// Words what the command tells its user.
import ./approvals { Approval, approved_batch }
import ./builds { Build, Inspection }
import ./changes
import ./layout
import ./names { Name }
import ./plans { Delivery, Inventory, Plan }
import ./progress { Receipt }
import ./ranges { Frame, Ranges }
import ./redo
import ./sheet { Sheet }
import ./timeline { Cel }

// Returns a line for each thing that blocks the shot.
pub fn gaps(sheet: Sheet, approvals: [Approval], found: Inventory) -> List<Text> {
  var lines = List<Text>()
  for layer in sheet.layers {
    for cel, frames in ranges.group(layer.cels.size, at => layer.cels[at]) {
      if plans.is_missing(approvals, found, layer.name, cel) {
        reason = why_missing(approvals, layer.name, cel, sheet.format)
        lines.push("layer {layer.name}, {frames.describe()}: {reason}")
      }
    }
  }

  lines
}

fn why_missing(approvals: [Approval], layer: Name, cel: Cel, format: Name) -> Text {
  :drawing(drawing) = cel else return "{layout.blank_path(format)} is missing or empty"
  batch = approved_batch(approvals, layer, drawing) else return "drawing {drawing} isn't approved"
  "{layout.drawing_path(Delivery { batch, layer, drawing }, format)} is missing or empty"
}

pub fn links(plan: Plan) -> List<Text> {
  claim not result.has("Up to date.")

  var lines = List<Text>()
  for track in plan.tracks {
    for at in 0..plan.frames {
      name = layout.link_name(plan, track, at)
      lines.push("{layout.frames_folder}/{name} -> {layout.source_path(plan, track, at)}")
    }
  }

  lines
}

// The line starts with "Combine: ", and lists exactly the frames that may look different.
pub spec fn says_what_to_combine(line: [u8], inspection: Inspection, next: Plan) -> Bool {
  line.strip_prefix("Combine: ") is some(text) and every frame: Int {
    ranges.lists(text, frame)
      == redo.is_stale(inspection.last?.plan, next, frame, any link in inspection.broken {
        link.frame == frame
      })
  }
}

// If the shot got shorter, one of the lines lists exactly the frames that it no longer has.
pub spec fn says_what_to_discard(lines: [Text], inspection: Inspection, next: Plan) -> Bool {
  if inspection.last is some(last) and last.plan.frames > next.frames {
    any line in lines {
      line.bytes.strip_prefix("Discard: ") is some(text) and every frame: Int {
        ranges.lists(text, frame) == (next.frames < frame <= last.plan.frames)
      }
    }
  }
}

// What a build changes, and what's then to be done.
pub fn summary(inspection: Inspection, next: Plan) -> List<Text> {
  claim any line in result { says_what_to_combine(line, inspection, next) }
  claim says_what_to_discard(result, inspection, next)
  claim not result.has("Up to date.")

  mends = inspection.broken.map(
    link => "{layout.frames_folder}/{link.name} was removed or changed by hand"
  )
  changes.describe(inspection.last?.plan, next) + mends + work(inspection, next)
}

pub fn log_entry(number: Int, inspection: Inspection, next: Plan) -> Text {
  claim any work(from, to) returned lines {
    from == inspection and to == next and result.ends_with("\n  " + lines.join("\n  ") + "\n")
  }

  "Build {number}\n  {work(inspection, next).join("\n  ")}\n"
}

fn work(inspection: Inspection, next: Plan) -> List<Text> {
  claim result.first() is some(line) and says_what_to_combine(line, inspection, next)
  claim says_what_to_discard(result, inspection, next)
  claim result.size
    == if inspection.last is some(last) and last.plan.frames > next.frames { 2 } else { 1 }

  broken = Set.of(inspection.broken.map(link => link.frame))
  stale = redo.frames_to_redo(inspection.last?.plan, next, broken)
  var lines: List<Text> = ["Combine: {list(stale)}"]
  if inspection.last is some(last) and last.plan.frames > next.frames {
    lines.push("Discard: {ranges.describe_span(next.frames + 1, last.plan.frames)}")
  }

  lines
}

// The line starts with `lead`, and then lists exactly these frames.
spec fn says(line: [u8], lead: [u8], frames: Ranges) -> Bool {
  line.strip_prefix(lead) is some(text)
    and every frame: Int { ranges.lists(text, frame) == frames.has(frame) }
}

// The second line has the frames to combine, and the rest are the copies to make.
pub spec fn says_what_is_left(
  lines: [Text],
  build: Build,
  is_asked: [Bool],
  may_copy: Bool,
) -> Bool {
  last progress.jobs returned jobs
    and progress.are_jobs_for(jobs, build, is_asked, may_copy)
    and lines.size >= 2
    and says(lines[1], "Combine: ", jobs.combine)
    and says_what_to_copy(lines[2..], jobs.copies)
}

spec fn says_what_to_copy(lines: [Text], copies: [Ranges]) -> Bool {
  (every line in lines {
    any at, targets in copies { is_copy_line(line, at + 1, targets) }
  })
    and every at, targets in copies {
      targets.is_empty() or any line in lines { is_copy_line(line, at + 1, targets) }
    }
}

spec fn is_copy_line(line: [u8], source: Frame, targets: Ranges) -> Bool {
  opaque

  says(line, "Copy frame " + decimal(source) + " to ", targets)
}

pub fn outstanding(build: Build, is_asked: [Bool], may_copy: Bool) -> List<Text> {
  require is_asked.size == build.plan.frames

  claim says_what_is_left(result, build, is_asked, may_copy)
  claim not result.has("Up to date.")

  jobs = progress.jobs(build, is_asked, may_copy)
  lines: List<Text> = [
    "Build {build.number} ends at frame {build.plan.frames}.",
    "Combine: {list(jobs.combine)}",
  ]

  lines + copy_lines(jobs.copies)
}

fn copy_lines(copies: [Ranges]) -> List<Text> {
  claim says_what_to_copy(result, copies)
  claim not result.has("Up to date.")

  var lines = List<Text>()
  for at, targets in copies {
    if not targets.is_empty() { lines.push(copy_line(at + 1, targets)) }
  }

  lines
}

fn copy_line(source: Frame, targets: Ranges) -> Text {
  claim is_copy_line(result, source, targets)

  "Copy frame {source} to {targets.describe()}"
}

pub spec fn says_what_was_recorded(lines: [Text], taken: Receipt) -> Bool {
  lines.first() is some(line) and says(line, "Recorded: ", taken.recorded)
}

pub fn receipt(taken: Receipt, began: Int) -> List<Text> {
  claim says_what_was_recorded(result, taken)
  claim not result.has("Up to date.")

  var lines: List<Text> = ["Recorded: {list(taken.recorded)}"]
  if not taken.turned_away.is_empty() {
    lines.push("Changed since build {began}: {taken.turned_away.describe()}")
  }

  lines
}

fn list(frames: Ranges) -> Text {
  if frames.is_empty() { "nothing" } else { frames.describe() }
}
