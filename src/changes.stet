// Describes how a plan differs from the last build.
import ./layout
import ./names { Name }
import ./plans { Digest, Plan, Track }
import ./ranges

// The file behind one link.
data Picture { path: Text, digest: Digest? }

// Returns a line for each change, with the frames that it touches.
pub fn describe(last: Plan?, next: Plan) -> List<Text> {
  (was, now) = (layer_names(last), layer_names(next))
  frame_count = max(last?.frames else 0, next.frames)
  var lines = List<Text>()
  for layer in now + was.filter(name => not now.has(name)) {
    changes = ranges.group(frame_count, at => {
      describe_change(picture(last, layer, at), picture(next, layer, at))
    })

    for change, frames in changes { lines.push("layer {layer}, {frames.describe()}: {change}") }
  }

  if was.filter(name => now.has(name)) != now.filter(name => was.has(name)) {
    lines.push("the layers are in a new order: {now.join(", ")}")
  }

  lines
}

fn layer_names(plan: read Plan?) -> List<Name> {
  if plan is some(known) { known.tracks.map(track => track.name) } else { [] }
}

fn picture(plan: read Plan?, layer: Name, at: Size) -> Picture? {
  known = try plan
  track = try known.tracks.first_where(track => track.name == layer)
  if at >= known.frames { return none }

  digest = if track.link(at) is :drawing(_, chosen) { some(chosen.digest) } else { known.blank }
  Picture { path: layout.source_path(known, track, at), digest }
}

fn describe_change(before: Picture?, after: Picture?) -> Text? {
  match (before, after) {
    (none, none) => none
    (none, some(now)) => "add {now.path}"
    (some(was), none) => "remove {was.path}"
    (some(was), some(now)) if was.path != now.path => "{now.path} replaces {was.path}"
    (some(was), some(now)) => if was.digest != now.digest { "{now.path} was edited" } else { none }
  }
}
