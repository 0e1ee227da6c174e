// Reads a shot's folder, and makes its plan. Nothing here writes.
import codec
import io
import sha256 { Sha256 }
import system
import ./approvals { Approval, approved_batch }
import ./layout
import ./lines { Mistake }
import ./names { Name }
import ./notes
import ./plans { Delivery, Digest, Inventory, Plan }
import ./report
import ./sheet { Sheet }
import ./timeline { Cel }

// A shot that isn't blocked.
pub data Shot { approvals: List<Approval>, plan: Plan }

pub data BadFile { path: Text, mistake: Mistake }
pub data Blocked { reasons: List<Text> }

pub fn read(folder: io.Folder) -> Shot {
  claim never uses files except [files.read]
  claim before io.Folder.read_text(top, _) { top.name == folder.name }
  claim before digest_of(top, _) { top.name == folder.name }

  // The plan is the one for this sheet, these approvals and the pictures that they lead to. The
  // shot is blocked only if there's none.
  claim if succeeds or fails Blocked(_) {
    last read_sheet returned for_sheet
      and last read_approvals returned for_approvals
      and last take_inventory(_, looked_for, looked_by) returned pictures
      and looked_for == for_sheet
      and looked_by == for_approvals
      and if plans.plan(for_sheet, for_approvals, pictures) is some(made) {
        succeeds and result.plan == made and result.approvals == for_approvals
      } else {
        fails Blocked(_)
      }
  }

  // No frame links to a file that wasn't found, and the plan has that very file's digest.
  claim if succeeds {
    every track in result.plan.tracks {
      every at in 0..result.plan.frames {
        digest = if track.link(at) is :drawing(_, chosen) {
          some(chosen.digest)
        } else {
          result.plan.blank
        }

        digest is not none
          and had_digest(layout.picture_file(track, at, result.plan.format), digest)
      }
    }
  }

  timing = read_sheet(folder)
  approved = read_approvals(folder)
  found = take_inventory(folder, timing, approved)
  plan = plans.plan(timing, approved, found)
    else fail Blocked { reasons: report.gaps(timing, approved, found) }
  Shot { approvals: approved, plan }
}

fn read_sheet(folder: io.Folder) -> Sheet {
  claim if succeeds {
    any io.Folder.read_text(_, path) returned text {
      path == "sheet.txt" and sheet.parse(text) returns parsed and parsed == result
    }
  }

  sheet.parse(folder.read_text(layout.sheet_file)) catch Mistake(mistake) {
    fail BadFile { path: folder.name_of(layout.sheet_file), mistake }
  }
}

fn read_approvals(folder: io.Folder) -> List<Approval> {
  claim if succeeds {
    any io.Folder.read_text(_, path) returned text {
      path == "approved.txt" and approvals.parse(text) returns parsed and parsed == result
    }
  }

  approvals.parse(folder.read_text(layout.approvals_file)) catch Mistake(mistake) {
    fail BadFile { path: folder.name_of(layout.approvals_file), mistake }
  }
}

// A batch that can't be listed, perhaps because it's still arriving, only gets a note too.
pub fn Shot.notes(self, folder: io.Folder) -> List<Text> {
  claim if succeeds {
    every line in result { line.starts_with("Note: ") }
  }

  var unread = List<Text>()
  delivered = folder.walk(
    layout.batches_folder,
    enter: below => below.count("/") < 2,
    on_failure: (_, error) => unread.push("Note: {error.unquoted()}"),
  ) catch io.Error { reason: :missing, .. } {
    []
  }

  notes.all(@plan, @approvals, delivered) + unread
}

// Looks for just the pictures that the sheet uses, and reads each once.
fn take_inventory(folder: io.Folder, timing: Sheet, approved: [Approval]) -> Inventory {
  claim if succeeds {
    every layer in timing.layers {
      every cel in layer.cels { is_listed(result, timing.format, approved, layer.name, cel) }
    }
  }

  var drawings = Map<Delivery, Digest>()
  for at, layer in timing.layers {
    invariant had_digests(drawings, timing.format)
    invariant every done in timing.layers[..at] {
      every cel in done.cels {
        was_sought(drawings, timing.format, approved, done.name, cel)
      }
    }

    cels = Set.of(layer.cels)
    for cel in cels {
      invariant had_digests(drawings, timing.format)
      invariant every done in timing.layers[..at] {
        every shown in done.cels {
          was_sought(drawings, timing.format, approved, done.name, shown)
        }
      }

      invariant every shown in layer.cels {
        _rest.has(shown) or was_sought(drawings, timing.format, approved, layer.name, shown)
      }

      :drawing(drawing) = cel else continue
      batch = approved_batch(approved, layer.name, drawing) else continue
      delivery = Delivery { batch, layer: layer.name, drawing }
      if digest_of(folder, layout.drawing_path(delivery, timing.format)) is some(digest) {
        drawings[delivery] = digest
      }
    }
  }

  has_blanks = timing.layers.any(layer => layer.cels.has(:blank))
  blank = if has_blanks { digest_of(folder, layout.blank_path(timing.format)) } else { none }
  Inventory { drawings, blank }
}

// The inventory has what was found at the path of this cel's picture, even if that was nothing.
spec fn is_listed(
  found: Inventory,
  format: Name,
  approved: [Approval],
  layer: Name,
  cel: Cel,
) -> Bool {
  match cel {
    :blank => had_digest(layout.blank_file(format), found.blank)
    :drawing(drawing) => if approved_batch(approved, layer, drawing) is some(batch) {
      had_digest(
        layout.drawing_file(batch, layer, drawing, format),
        found.drawings.get(Delivery { batch, layer, drawing }),
      )
    }
  }
}

spec fn had_digests(drawings: Map<Delivery, Digest>, format: Name) -> Bool {
  every file, digest in drawings {
    had_digest(layout.drawing_file(file.batch, file.layer, file.drawing, format), digest)
  }
}

spec fn was_sought(
  drawings: Map<Delivery, Digest>,
  format: Name,
  approved: [Approval],
  layer: Name,
  cel: Cel,
) -> Bool {
  if cel is :drawing(drawing) and approved_batch(approved, layer, drawing) is some(batch) {
    drawings.has(Delivery { batch, layer, drawing })
      or had_digest(layout.drawing_file(batch, layer, drawing, format), none)
  }
}

// The file at this path was looked for. A digest of none means that it was missing or empty.
spec fn had_digest(path: [u8], digest: Digest?) -> Bool {
  any digest_of(_, looked_at) returned got { looked_at == path and got == digest }
}

// Returns none if the file is missing, or is empty, as a failed upload may leave it.
fn digest_of(folder: io.Folder, path: Str) -> Digest? {
  claim never uses files except [files.read]
  claim before io.Folder.open(top, opened) { top.name == folder.name and opened == path }

  // Every byte counts, as long as nobody changes the file while it's being read.
  claim every contents: List<u8> {
    if succeeds and io.holds(folder.name_of(path), contents) {
      match result {
        some(digest) =>
          not contents.is_empty() and digest == codec.hex_of(sha256.sha256_of(contents))
        none => contents.is_empty() or io.Folder.open failed io.Error { reason: :missing, .. }
      }
    }
  }

  file = folder.open(path) catch io.Error { reason: :missing, .. } { return none }
  var input = file.reader(), hash = Sha256.new()
  while input.fill(1) > 0 {
    invariant input.name == folder.name_of(path) and input.end == system.no_limit
    invariant every contents: List<u8> {
      if io.holds(folder.name_of(path), contents) {
        input.position() <= contents.size and hash.has_input(contents[..input.position()])
      }
    }

    spec was = hash
    hash.add(input.buffered())
    prove every contents: List<u8> {
      if io.holds(folder.name_of(path), contents) {
        hash.has_input(contents[..input.position()] + input.buffered())
      }
    } by {
      if io.holds(folder.name_of(path), contents) {
        hash.add_appends_input(was, contents[..input.position()], input.buffered())
      }
    }

    input.skip(input.buffered().size)
  }

  prove every contents: List<u8> {
    if hash.has_input(contents) { hash.digest_spec() == sha256.sha256_of(contents) }
  } by {
    if hash.has_input(contents) { hash.digest_matches_spec(contents) }
  }

  if input.position() == 0 { none } else { codec.hex(hash.digest()) }
}
