// Decides which file each frame of each layer links to.
import json { Json }
import ./approvals { Approval, approved_batch }
import ./names { Name }
import ./sheet { Layer, Sheet }
import ./timeline { Cel, Count }

// The SHA-256 of a picture's file, in hex.
pub type Digest = Text

// One drawing's file in one batch.
pub data Delivery { batch: Name, layer: Name, drawing: Name }

// The pictures that were found on the disk.
pub data Inventory { drawings: Map<Delivery, Digest>, blank: Digest? }

// The version of a drawing that a plan uses.
pub data Take { batch: Name, digest: Digest }

// A layer of the sheet, with a take for each of its drawings.
pub type Track {
  pub readonly name: Name,
  pub readonly cels: List<Cel>,
  pub readonly takes: Map<Name, Take>,
}
  claim every cel in @cels {
    if cel is :drawing(drawing) { @takes.has(drawing) }
  }

pub type Plan {
  pub readonly frames: Count,
  pub readonly format: Name,
  pub readonly blank: Digest?,
  pub readonly tracks: List<Track>,
}
  claim not @tracks.is_empty()
  claim every track in @tracks { track.cels.size == @frames }
  // allow(slow-guard): a shot has few layers, and reading its sheet compares their names too.
  claim every at, track in @tracks {
    every lower in 0..at { @tracks[lower].name != track.name }
  }
  claim @blank is not none or every track in @tracks { not track.cels.has(:blank) }

pub Track is Json
pub Plan is Json

// What one frame of one layer links to.
pub type Link = blank | drawing(Name, Take)

// `at` is 0 for frame 1.
pub fn Track.link(self, at: Size) -> Link {
  require at < @cels.size

  claim match result {
    :blank => @cels[at] is :blank
    :drawing(drawing, chosen) => @cels[at] == :drawing(drawing) and @takes.get(drawing) == chosen
  }

  match @cels[at] {
    :blank => :blank
    :drawing(drawing) => :drawing(drawing, @takes[drawing])
  }
}

// Returns none if the drawing isn't approved, or if its latest approved take wasn't found.
fn usable_take(approvals: [Approval], found: Inventory, layer: Name, drawing: Name) -> Take? {
  claim match approved_batch(approvals, layer, drawing) {
    none => result is none
    some(batch) => result?.digest == found.drawings.get(Delivery { batch, layer, drawing })
      and (result is none or result?.batch == batch)
  }

  batch = try approved_batch(approvals, layer, drawing)
  Take { batch, digest: try found.drawings.get(Delivery { batch, layer, drawing }) }
}

pub fn is_missing(approvals: [Approval], found: Inventory, layer: Name, cel: Cel) -> Bool {
  match cel {
    :blank => found.blank is none
    :drawing(drawing) => usable_take(approvals, found, layer, drawing) is none
  }
}

// The track has the layer's own timing, and each of its drawings is the usable take.
spec fn follows(track: Track, layer: Layer, approvals: [Approval], found: Inventory) -> Bool {
  track.name == layer.name and track.cels == layer.cels and every cel in layer.cels {
    if cel is :drawing(drawing) {
      track.takes.get(drawing) == usable_take(approvals, found, layer.name, drawing)
    }
  }
}

// Returns none if the shot is blocked.
pub fn plan(sheet: Sheet, approvals: [Approval], found: Inventory) -> Plan? {
  claim (result is none) == any layer in sheet.layers {
    any cel in layer.cels { is_missing(approvals, found, layer.name, cel) }
  }

  claim if result is some(made) {
    made.frames == sheet.frames
      and made.format == sheet.format
      and made.blank == found.blank
      and made.tracks.size == sheet.layers.size
      and every at, track in made.tracks { follows(track, sheet.layers[at], approvals, found) }
  }

  var tracks = List<Track>()
  for layer in sheet.layers { tracks.push(try plan_track(layer, approvals, found)) }
  Plan { frames: sheet.frames, format: sheet.format, blank: found.blank, tracks }
}

fn plan_track(layer: Layer, approvals: [Approval], found: Inventory) -> Track? {
  claim (result is none) == any cel in layer.cels { is_missing(approvals, found, layer.name, cel) }
  claim if result is some(track) { follows(track, layer, approvals, found) }

  var takes = Map<Name, Take>()
  for at, cel in layer.cels {
    invariant every drawing, chosen in takes {
      usable_take(approvals, found, layer.name, drawing) == chosen
    }

    invariant every done in layer.cels[..at] {
      if done is :drawing(drawing) { takes.has(drawing) } else { found.blank is not none }
    }

    match cel {
      :blank => if found.blank is none { return none }
      :drawing(drawing) => if not takes.has(drawing) {
        takes[drawing] = try usable_take(approvals, found, layer.name, drawing)
      }
    }
  }

  Track { name: layer.name, cels: layer.cels, takes }
}

// A retake changes only the frames that use its drawings.
pub proof fn retake_leaves_other_frames_alone(
  sheet: Sheet,
  before: [Approval],
  found_before: Inventory,
  retake: Approval,
  after: [Approval],
  found_after: Inventory,
) {
  require after == before + [retake]

  // Each run looks only for the takes that it uses, so the two differ in the retake's drawings.
  require every file: Delivery {
    retake.covers(file.layer, file.drawing)
      or found_before.drawings.get(file) == found_after.drawings.get(file)
  }

  claim if plan(sheet, before, found_before) is some(was)
      and plan(sheet, after, found_after) is some(now) {
    every index, layer in sheet.layers {
      every at, cel in layer.cels {
        (cel is :drawing(drawing) and retake.covers(layer.name, drawing))
          or now.tracks[index].link(at) == was.tracks[index].link(at)
      }
    }
  }
}
