// Reads a shot's folder, and makes its plan. Nothing here writes.
import codec
import io
import printf
import sha256 { Sha256 }
import system
import ./approvals { Approval, approved_batch }
import ./layout
import ./lines { Mistake }
import ./notices
import ./plans { Delivery, Digest, Inventory, Plan }
import ./report
import ./sheet { Sheet }

// A shot that isn't blocked.
pub data Shot { approvals: List<Approval>, plan: Plan }

pub data BadFile { path: Text, mistake: Mistake }
pub data Blocked { reasons: List<Text> }

pub fn read(folder: io.Folder) -> Shot {
  timing = sheet.parse(folder.read_text(layout.sheet_file)) catch Mistake(mistake) {
    fail BadFile { path: folder.name_of(layout.sheet_file), mistake }
  }

  approved = approvals.parse(folder.read_text(layout.approvals_file)) catch Mistake(mistake) {
    fail BadFile { path: folder.name_of(layout.approvals_file), mistake }
  }

  found = take_inventory(folder, timing, approved)
  plan = plans.plan(timing, approved, found)
    else fail Blocked { reasons: report.gaps(timing, approved, found) }
  Shot { approvals: approved, plan }
}

// A batch that can't be listed, perhaps because it's still arriving, only gets a notice too.
pub fn Shot.notices(self, folder: io.Folder) -> List<Text> {
  var unread = List<Text>()
  entries = folder.walk(
    layout.batches_folder,
    enter: below => below.count("/") < 2,
    on_failure: (_, error) => unread.push("Note: {error.unquoted()}"),
  ) catch io.Error { reason: :missing, .. } {
    []
  }

  delivered = entries.map(entry => "{layout.batches_folder}/{entry.name}")
  notices.all(@plan, @approvals, delivered) + unread.map(text => printf.replace_control_chars(text))
}

// Looks for just the pictures that the sheet uses, and reads each once.
fn take_inventory(folder: io.Folder, timing: Sheet, approved: [Approval]) -> Inventory {
  var drawings = Map<Delivery, Digest>()
  for layer in timing.layers {
    for cel in Set.of(layer.cels) {
      :drawing(drawing) = cel else continue
      batch = approved_batch(approved, layer.name, drawing) else continue
      delivery = Delivery { batch, layer: layer.name, drawing }
      if digest_of(folder, layout.drawing_path(delivery, timing.format)) is some(digest) {
        drawings[delivery] = digest
      }
    }
  }

  has_blanks = timing.layers.any(layer => layer.cels.has(:blank))
  blank = if has_blanks { digest_of(folder, layout.blank_path(timing.format)) } else { none }
  Inventory { drawings, blank }
}

// Returns none if the file is missing, or is empty, as a failed upload may leave it.
fn digest_of(folder: io.Folder, path: Str) -> Digest? {
  claim never uses files except [files.read]
  claim before io.Folder.open(top, opened) { top.name == folder.name and opened == path }

  // Every byte counts, as long as nobody changes the file while it's being read.
  claim every contents: List<u8> {
    if succeeds and io.holds(folder.name_of(path), contents) {
      match result {
        some(digest) =>
          not contents.is_empty() and digest == codec.hex_of(sha256.sha256_of(contents))
        none => contents.is_empty() or io.Folder.open failed io.Error { reason: :missing, .. }
      }
    }
  }

  file = folder.open(path) catch io.Error { reason: :missing, .. } { return none }
  var input = file.reader(), hash = Sha256.new()
  while input.fill(1) > 0 {
    invariant input.name == folder.name_of(path) and input.end == system.no_limit
    invariant every contents: List<u8> {
      if io.holds(folder.name_of(path), contents) {
        input.position() <= contents.size and hash.has_input(contents[..input.position()])
      }
    }

    spec was = hash
    hash.add(input.buffered())
    prove every contents: List<u8> {
      if io.holds(folder.name_of(path), contents) {
        hash.has_input(contents[..input.position()] + input.buffered())
      }
    } by {
      if io.holds(folder.name_of(path), contents) {
        hash.add_appends_input(was, contents[..input.position()], input.buffered())
      }
    }

    input.skip(input.buffered().size)
  }

  prove every contents: List<u8> {
    if hash.has_input(contents) { hash.digest_spec() == sha256.sha256_of(contents) }
  } by {
    if hash.has_input(contents) { hash.digest_matches_spec(contents) }
  }

  if input.position() == 0 { none } else { codec.hex(hash.digest()) }
}
