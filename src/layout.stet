// Where things are in a shot's folder.
import ./names { Name }
import ./plans { Delivery, Plan, Track }

pub const sheet_file = "sheet.txt"
pub const approvals_file = "approved.txt"
pub const batches_folder = "batches"
pub const frames_folder = "frames"

pub fn blank_path(format: Name) -> Text { "blank.{format}" }

pub fn drawing_path(delivery: Delivery, format: Name) -> Text {
  "{batches_folder}/{delivery.batch}/{delivery.layer}/{delivery.drawing}.{format}"
}

// The reverse of `drawing_path`.
pub fn delivery_at(path: Str, format: Name) -> Delivery? {
  inner = try (try path.strip_prefix("{batches_folder}/")).strip_suffix(".{format}")
  [batch, layer, drawing] = inner.split('/').list() else return none
  Delivery { batch: try Name.of(batch), layer: try Name.of(layer), drawing: try Name.of(drawing) }
}

// The name of a frame's link in the frames folder. `at` is 0 for frame 1.
pub fn link_name(plan: Plan, track: Track, at: Size) -> Text {
  "{track.name}/{(at + 1).zero_pad(4)}.{plan.format}"
}

// The picture that a frame's link leads to.
pub fn source_path(plan: Plan, track: Track, at: Size) -> Text {
  :drawing(drawing, chosen) = track.link(at) else return blank_path(plan.format)
  drawing_path(Delivery { batch: chosen.batch, layer: track.name, drawing }, plan.format)
}

// What a frame's link holds. It's relative, so that the shot can be moved.
pub fn link_target(plan: Plan, track: Track, at: Size) -> Text {
  "../../{source_path(plan, track, at)}"
}
