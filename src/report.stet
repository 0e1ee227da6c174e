// Words what the command tells its user.
import ./approvals { Approval, approved_batch }
import ./changes
import ./frames { Build, Built }
import ./layout
import ./names { Name }
import ./plans { Delivery, Inventory, Plan }
import ./progress { Receipt }
import ./ranges { Ranges }
import ./redo
import ./sheet { Sheet }
import ./timeline { Cel }

// Returns a line for each thing that blocks the shot.
pub fn gaps(sheet: Sheet, approvals: [Approval], found: Inventory) -> List<Text> {
  var lines = List<Text>()
  for layer in sheet.layers {
    for cel, frames in ranges.group(layer.cels.size, at => layer.cels[at]) {
      if plans.is_missing(approvals, found, layer.name, cel) {
        reason = why_missing(approvals, layer.name, cel, sheet.format)
        lines.push("layer {layer.name}, {frames.describe()}: {reason}")
      }
    }
  }

  lines
}

fn why_missing(approvals: [Approval], layer: Name, cel: Cel, format: Name) -> Text {
  :drawing(drawing) = cel else return "{layout.blank_path(format)} is missing or empty"
  batch = approved_batch(approvals, layer, drawing) else return "drawing {drawing} isn't approved"
  "{layout.drawing_path(Delivery { batch, layer, drawing }, format)} is missing or empty"
}

pub fn links(plan: Plan) -> List<Text> {
  claim not result.has("Up to date.")

  var lines = List<Text>()
  for track in plan.tracks {
    for at in 0..plan.frames {
      name = layout.link_name(plan, track, at)
      lines.push("{layout.frames_folder}/{name} -> {layout.source_path(plan, track, at)}")
    }
  }

  lines
}

// The line starts with "Combine: ", and lists exactly the frames that may look different.
pub spec fn says_what_to_combine(line: [u8], built: Built, next: Plan) -> Bool {
  line.strip_prefix("Combine: ") is some(text) and every frame: Int {
    ranges.lists(text, frame)
      == redo.is_stale(built.last?.plan, next, frame, any link in built.broken {
        link.frame == frame
      })
  }
}

// If the shot got shorter, one of the lines lists exactly the frames that it no longer has.
pub spec fn says_what_to_discard(lines: [Text], built: Built, next: Plan) -> Bool {
  if built.last is some(last) and last.plan.frames > next.frames {
    any line in lines {
      line.bytes.strip_prefix("Discard: ") is some(text) and every frame: Int {
        ranges.lists(text, frame) == (next.frames < frame <= last.plan.frames)
      }
    }
  }
}

// What a build changes, and what's then to be done.
pub fn summary(built: Built, next: Plan) -> List<Text> {
  claim any line in result { says_what_to_combine(line, built, next) }
  claim says_what_to_discard(result, built, next)
  claim not result.has("Up to date.")

  mends =
    built.broken.map(link => "{layout.frames_folder}/{link.name} was removed or changed by hand")
  changes.describe(built.last?.plan, next) + mends + work(built, next)
}

pub fn log_entry(number: Int, built: Built, next: Plan) -> Text {
  claim any work(from, to) returned lines {
    from == built and to == next and result.ends_with("\n  " + lines.join("\n  ") + "\n")
  }

  "Build {number}\n  {work(built, next).join("\n  ")}\n"
}

fn work(built: Built, next: Plan) -> List<Text> {
  claim result.first() is some(line) and says_what_to_combine(line, built, next)
  claim says_what_to_discard(result, built, next)
  claim result.size
    == if built.last is some(last) and last.plan.frames > next.frames { 2 } else { 1 }

  broken = Set.of(built.broken.map(link => link.frame))
  stale = redo.frames_to_redo(built.last?.plan, next, broken)
  var lines: List<Text> = ["Combine: {list(stale)}"]
  if built.last is some(last) and last.plan.frames > next.frames {
    lines.push("Discard: {ranges.describe_span(next.frames + 1, last.plan.frames)}")
  }

  lines
}

pub fn outstanding(build: Build, may_copy: Bool) -> List<Text> {
  jobs = progress.jobs(build, may_copy)
  var lines: List<Text> = [
    "Build {build.number} ends at frame {build.plan.frames}.",
    "Combine: {list(jobs.combine)}",
  ]

  for at, targets in jobs.copies {
    if not targets.is_empty() { lines.push("Copy frame {at + 1} to {targets.describe()}") }
  }

  lines
}

pub fn receipt(taken: Receipt, began: Int) -> List<Text> {
  var lines: List<Text> = ["Recorded: {list(taken.recorded)}"]
  if not taken.turned_away.is_empty() {
    lines.push("Changed since build {began}: {taken.turned_away.describe()}")
  }

  lines
}

fn list(frames: Ranges) -> Text {
  if frames.is_empty() { "nothing" } else { frames.describe() }
}
