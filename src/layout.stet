// Where things are in a shot's folder.
import ./names { Name }
import ./plans { Delivery, Plan, Track }

pub const sheet_file = "sheet.txt"
pub const approvals_file = "approved.txt"
pub const batches_folder = "batches"
pub const frames_folder = "frames"

// The record, in a folder of links. It holds the build that made them, and the reports on it.
pub const record_file = ".build.json"

// Beside the record. Each build adds its frames to combine, so that the list outlives the terminal
// and the next build.
pub const log_file = "redo.txt"

// A new build is made here. It's beside the frames folder, so the same links work in both.
pub const staging_folder = ".frames.new"

// Where the last build waits between two renames, on a disk that can't swap folders.
pub const aside_folder = ".frames.old"

// Where an old link is checked before it's removed. Nobody saves under this name.
pub const dropped_link = ".frames.new/.dropped"

pub fn blank_path(format: Name) -> Text {
  claim result == blank_file(format)

  "blank.{format}"
}

pub fn drawing_path(delivery: Delivery, format: Name) -> Text {
  claim result == drawing_file(delivery.batch, delivery.layer, delivery.drawing, format)

  "{batches_folder}/{delivery.batch}/{delivery.layer}/{delivery.drawing}.{format}"
}

// The parts of a path that's shaped like a drawing's. They needn't be names.
pub data PathParts { batch: Str, layer: Str, drawing: Str, ending: Str }

// Splits BATCH/LAYER/DRAWING.ENDING, which is a path in the batches folder.
pub fn parts_of(path: Str) -> PathParts? {
  [batch, layer, file] = path.split('/').list() else return none
  (drawing, ending) = file.cut_last('.')
  PathParts { batch, layer, drawing, ending: try ending }
}

// The name of a frame's link in the frames folder. `at` is 0 for frame 1.
pub fn link_name(plan: Plan, track: Track, at: Size) -> Text {
  claim result == frame_file(track.name, at + 1, plan.format)

  "{track.name}/{(at + 1).zero_pad(4)}.{plan.format}"
}

// The picture that a frame's link leads to.
pub fn source_path(plan: Plan, track: Track, at: Size) -> Text {
  require at < track.cels.size

  claim result == picture_file(track, at, plan.format)

  :drawing(drawing, chosen) = track.link(at) else return blank_path(plan.format)
  drawing_path(Delivery { batch: chosen.batch, layer: track.name, drawing }, plan.format)
}

// What a frame's link holds. It's relative, so that the shot can be moved.
pub fn link_target(plan: Plan, track: Track, at: Size) -> Text {
  require at < track.cels.size

  claim result == "../../" + picture_file(track, at, plan.format)

  "../../{source_path(plan, track, at)}"
}

// The paths as README.md gives them, for claims.
pub spec fn blank_file(format: Name) -> [u8] { "blank." + format }

pub spec fn drawing_file(batch: Name, layer: Name, drawing: Name, format: Name) -> [u8] {
  "batches/" + batch + "/" + layer + "/" + drawing + "." + format
}

pub spec fn frame_file(layer: Name, frame: Int, format: Name) -> [u8] {
  layer + "/" + zero_padded(frame, 4) + "." + format
}

// The file of the take that a frame shows, or else the blank picture. It's empty for a frame that
// the track doesn't have.
pub spec fn picture_file(track: Track, at: Int, format: Name) -> [u8] {
  cel = track.cels.get(at) else return []
  :drawing(drawing) = cel else return blank_file(format)
  drawing_file(track.takes[drawing].batch, track.name, drawing, format)
}

// No frame's link takes the place of another's, however long the shot is.
pub proof fn no_two_frames_share_a_link(
  layer: Name,
  frame: Int,
  other_layer: Name,
  other_frame: Int,
  format: Name,
) {
  require frame_file(layer, frame, format) == frame_file(other_layer, other_frame, format)

  claim layer == other_layer and frame == other_frame
}

// A link to one take is never a link to another.
pub proof fn no_two_takes_share_a_file(one: Delivery, other: Delivery, format: Name) {
  require drawing_file(one.batch, one.layer, one.drawing, format)
    == drawing_file(other.batch, other.layer, other.drawing, format)

  claim one == other

  (file, other_file) = (one.drawing + "." + format, other.drawing + "." + format)
  names.ends_at_a_slash(
    one.batch,
    one.layer + "/" + file,
    other.batch,
    other.layer + "/" + other_file,
  )
  names.ends_at_a_slash(one.layer, file, other.layer, other_file)
}
