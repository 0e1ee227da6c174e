// Points out likely slips that don't block a shot, but could keep a retake out of it.
import ./approvals { Approval }
import ./layout
import ./plans { Plan }

// `delivered` has the path of everything in the batches.
pub fn all(plan: Plan, approvals: [Approval], delivered: [Text]) -> List<Text> {
  claim every line in result { line.starts_with("Note: ") }

  idle_approvals(plan, approvals) + unapproved_takes(plan, approvals, delivered)
}

// A mistyped layer or drawing approves nothing.
fn idle_approvals(plan: Plan, approvals: [Approval]) -> List<Text> {
  var notices = List<Text>()
  for approval in approvals {
    track = plan.tracks.first_where(track => track.name == approval.layer)
    for pick in approval.picks {
      if track is some(known) and known.takes.any((drawing, _) => pick.has(drawing)) { continue }
      place = "{layout.approvals_file}:{approval.line}"
      notices.push("Note: {place}: no frame uses {approval.layer} {pick.describe()}")
    }
  }

  notices
}

fn unapproved_takes(plan: Plan, approvals: [Approval], delivered: [Text]) -> List<Text> {
  var notices = List<Text>()
  for path in delivered {
    file = layout.delivery_at(path, plan.format) else continue
    is_wanted = plan.tracks.any(track => track.name == file.layer and track.takes.has(file.drawing))
    is_approved = approvals.any(approval => {
      approval.batch == file.batch and approval.covers(file.layer, file.drawing)
    })

    if is_wanted and not is_approved { notices.push("Note: {path} isn't approved") }
  }

  notices
}
