// Points out likely slips that don't block a shot, but could keep a retake out of it.
import error
import io
import system
import ./approvals { Approval }
import ./layout
import ./lines
import ./names { Name }
import ./plans { Plan }

// `delivered` has everything in the batches folder.
pub fn all(plan: Plan, approvals: [Approval], delivered: [io.Entry]) -> List<Text> {
  claim every line in result { line.starts_with("Note: ") }

  idle_approvals(plan, approvals) + overlooked_takes(plan, approvals, delivered)
}

// A mistyped layer or drawing approves nothing.
fn idle_approvals(plan: Plan, approvals: [Approval]) -> List<Text> {
  var notes = List<Text>()
  for approval in approvals {
    track = plan.tracks.first_where(track => track.name == approval.layer)
    for pick in approval.picks {
      if track is some(known) and known.takes.any((drawing, _) => pick.has(drawing)) { continue }
      place = "{layout.approvals_file}:{approval.line}"
      notes.push("Note: {place}: no frame uses {approval.layer} {pick.describe()}")
    }
  }

  notes
}

fn overlooked_takes(plan: Plan, approvals: [Approval], delivered: [io.Entry]) -> List<Text> {
  var notes = List<Text>()
  for entry in delivered {
    slip = slip_in(entry, plan, approvals) else continue
    path = error.printable("{layout.batches_folder}/{entry.name}", system.no_limit)
    notes.push("Note: {path} {slip}")
  }

  notes
}

// Returns none unless this is a take of a drawing that the sheet uses, and something keeps it out.
fn slip_in(entry: io.Entry, plan: Plan, approvals: [Approval]) -> Text? {
  file = try layout.parts_of(entry.name)
  (layer, drawing) = (try Name.of(file.layer), try Name.of(file.drawing))
  is_wanted = plan.tracks.any(track => track.name == layer and track.takes.has(drawing))
  if not is_wanted or not file.ending.equals_no_case_ascii(plan.format) { return none }

  if not lines.can_name(file.batch) or file.ending != plan.format {
    return if entry.stat.kind is :folder { none } else { "is misnamed" }
  }

  is_approved = approvals.any(approval => {
    approval.batch == file.batch and approval.covers(layer, drawing)
  })

  if is_approved { none } else { "isn't approved" }
}
