// Reads a shot's folder, and makes its plan. Nothing here writes.
import codec
import io
import printf
import sha256 { Sha256 }
import ./approvals { Approval, approved_batch }
import ./layout
import ./lines { Mistake }
import ./notices
import ./plans { Delivery, Digest, Inventory, Plan }
import ./report
import ./sheet { Sheet }

// A shot that isn't blocked.
pub data Shot { approvals: List<Approval>, plan: Plan }

pub data BadFile { path: Text, mistake: Mistake }
pub data Blocked { reasons: List<Text> }

pub fn read(folder: io.Folder) -> Shot {
  timing = sheet.parse(folder.read_text(layout.sheet_file)) catch Mistake(mistake) {
    fail BadFile { path: folder.name_of(layout.sheet_file), mistake }
  }

  approved = approvals.parse(folder.read_text(layout.approvals_file)) catch Mistake(mistake) {
    fail BadFile { path: folder.name_of(layout.approvals_file), mistake }
  }

  found = take_inventory(folder, timing, approved)
  plan = plans.plan(timing, approved, found)
    else fail Blocked { reasons: report.gaps(timing, approved, found) }
  Shot { approvals: approved, plan }
}

// A batch that can't be listed, perhaps because it's still arriving, only gets a notice too.
pub fn Shot.notices(self, folder: io.Folder) -> List<Text> {
  var unread = List<Text>()
  entries = folder.walk(
    layout.batches_folder,
    enter: below => below.count("/") < 2,
    on_failure: (_, error) => unread.push("Note: {error.unquoted()}"),
  ) catch io.Error { reason: :missing, .. } {
    []
  }

  delivered = entries.map(entry => "{layout.batches_folder}/{entry.name}")
  notices.all(@plan, @approvals, delivered) + unread.map(text => printf.replace_control_chars(text))
}

// Looks for just the pictures that the sheet uses, and reads each once.
fn take_inventory(folder: io.Folder, timing: Sheet, approved: [Approval]) -> Inventory {
  var drawings = Map<Delivery, Digest>()
  for layer in timing.layers {
    for cel in Set.of(layer.cels) {
      :drawing(drawing) = cel else continue
      batch = approved_batch(approved, layer.name, drawing) else continue
      delivery = Delivery { batch, layer: layer.name, drawing }
      if digest_of(folder, layout.drawing_path(delivery, timing.format)) is some(digest) {
        drawings[delivery] = digest
      }
    }
  }

  has_blanks = timing.layers.any(layer => layer.cels.has(:blank))
  blank = if has_blanks { digest_of(folder, layout.blank_path(timing.format)) } else { none }
  Inventory { drawings, blank }
}

// Returns none if the file is missing, or is empty, as a failed upload may leave it.
fn digest_of(folder: io.Folder, path: Str) -> Digest? {
  file = folder.open(path) catch io.Error { reason: :missing, .. } { return none }
  var hash = Sha256.new()
  file.read_with(chunk => hash.add(chunk))
  if hash.size() == 0 { none } else { codec.hex(hash.digest()) }
}
