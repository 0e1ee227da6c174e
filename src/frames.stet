// Reads the last build from the frames folder, and checks its links. Nothing here writes.
import file_details
import io
import json
import system
import ./builds { BrokenLink, Build, Inspection }
import ./layout { aside_folder, frames_folder, log_file, record_file }
import ./names { Name }
import ./plans { Plan, Track }
import ./strays { HiddenFiles, Strays }

pub data BadRecord { path: Text, reason: Text }

// The only record is in .frames.old, and a frames folder that has none keeps it from being put
// back.
pub data Stranded {}

// The last build's folder and its record, as they were at one moment. No command changes a link in
// place, so the folder's links stay as they were for as long as it keeps its name.
pub type Snapshot { folder: io.Folder, stat: io.Stat, record: List<u8>?, is_set_aside: Bool }

// Returns none if there's no such folder. The caller has to hold the shot's lock.
pub fn take_snapshot(shot: io.Folder) -> Snapshot? {
  // `done` and `build` may be waiting, so it reads no link or picture.
  claim never uses files except [
    io.Folder.exists,
    io.Folder.subfolder,
    io.Folder.stat,
    io.Folder.read,
  ]
  claim before io.Folder.read(_, path) { path == ".build.json" }
  claim before io.Folder.subfolder(top, _) { top.name == shot.name }

  claim if succeeds {
    (result is none) == (was_absent("frames") and was_absent(".frames.old"))
  }

  claim if succeeds and result is some(snapshot) {
    snapshot.is_set_aside == was_absent("frames")
      and any io.Folder.subfolder(_, path) returned folder {
        folder.name == snapshot.folder.name
          and path == if snapshot.is_set_aside { ".frames.old" } else { "frames" }
      }
  }

  // A record that can't be read isn't taken for a missing one.
  claim if succeeds and result is some(snapshot) {
    match snapshot.record {
      some(record) => last io.Folder.read returned saved and saved == record
      none => was_missing(".build.json")
    }
  }

  is_set_aside = not shot.exists(frames_folder)
  if is_set_aside and not shot.exists(aside_folder) { return none }

  folder = shot.subfolder(build_folder(is_set_aside))
  stat = folder.stat() else fail folder.error("", :missing)
  record = some(folder.read(record_file)) catch io.Error { reason: :missing, .. } { none }
  Snapshot { folder, stat, record, is_set_aside }
}

fn build_folder(is_set_aside: Bool) -> Str {
  if is_set_aside { aside_folder } else { frames_folder }
}

// The snapshot keeps its folder open, so no newer one can pass for it.
fn was_replaced(shot: io.Folder, snapshot: Snapshot?) -> Bool {
  taken = snapshot else return false
  now = shot.stat(build_folder(taken.is_set_aside)) else return true
  not now.is_same_file(taken.stat)
}

// Inspects the last build for a caller that doesn't hold the shot's lock. Shared locks that overlap
// would keep `done` and `build` out forever, so this has one only while it takes a snapshot. If a
// build then replaces the folder, it starts again.
pub fn peek(shot: io.Folder, hidden: HiddenFiles) -> Inspection {
  claim never uses files except [files.read, io.Folder.lock]
  claim if succeeds { was_inspected(result) }

  loop {
    lock = shot.lock(shared: true)
    snapshot = take_snapshot(shot)
    _ = take lock

    inspection = inspect(shot, snapshot, hidden) catch trouble {
      if was_replaced(shot, snapshot) { continue }
      fail trouble
    }

    if not was_replaced(shot, snapshot) { return inspection }
  }
}

// It's what `inspect` last found, in a snapshot of the disk. So it has no build only if no record
// was there, and it's only up to date if its links are where a compositor looks for them.
pub spec fn was_inspected(inspection: Inspection) -> Bool {
  last inspect returned found
    and identical(found, inspection)
    and (any take_snapshot returned snapshot {
      inspection.is_set_aside == (snapshot is some(taken) and taken.is_set_aside)
    })
    and match inspection.last {
      some(build) => if inspection.is_up_to_date(build.plan) { has_every_link(build.plan) }
      none => (was_missing(".build.json") and was_absent(".frames.old/.build.json"))
        or (was_absent("frames") and was_absent(".frames.old"))
    }
}

pub fn inspect(shot: io.Folder, snapshot: Snapshot?, hidden: HiddenFiles) -> Inspection {
  claim never uses files except [files.read]

  // The last build is the one in the record, and its links have been checked.
  claim if succeeds and result.last is some(build) {
    last Snapshot.build returned recorded
      and recorded == build
      and build.number < Int.max_value()
      and last broken_links(_, checked) returned broken
      and checked == build.plan
      and broken == result.broken
  }

  claim if succeeds and result.last is some(build) and result.broken.is_empty() {
    snapshot is some(taken) and has_every_link_in(taken.folder, build.plan)
  }

  // A build is only taken for the first if neither folder has a record, or neither is there.
  claim if succeeds and result.last is none and snapshot is some(taken) {
    taken.record is none and was_absent(".frames.old/.build.json")
  }

  claim if succeeds {
    result.is_set_aside == (snapshot is some(taken) and taken.is_set_aside)
  }

  // The list of frames to combine only starts again if it's gone.
  claim if succeeds and result.last is not none {
    was_missing("redo.txt")
      or any io.Folder.read(_, path) returned text { path == "redo.txt" and text == result.log }
  }

  taken = snapshot else return Inspection { last: none }
  is_set_aside = taken.is_set_aside
  last = taken.build()
  refuse_strays(taken.folder, last, hidden)
  if last is none and has_record(shot, aside_folder) { fail Stranded {} }

  build = last else return Inspection { last: none, is_set_aside }
  log = taken.folder.read(log_file) catch io.Error { reason: :missing, .. } { [] }
  Inspection { last: build, broken: broken_links(taken.folder, build.plan), log, is_set_aside }
}

pub fn has_record(shot: io.Folder, name: Str) -> Bool { shot.exists("{name}/{record_file}") }

// Each of the plan's links was read in the frames folder itself, and led to the right picture.
pub spec fn has_every_link(plan: Plan) -> Bool {
  any io.Folder.subfolder(_, path) returned folder {
    path == "frames" and has_every_link_in(folder, plan)
  }
}

spec fn has_every_link_in(folder: io.Folder, plan: Plan) -> Bool {
  every track in plan.tracks {
    every at in 0..plan.frames { was_intact(folder, track, at, plan.format) }
  }
}

spec fn was_absent(name: Str) -> Bool {
  any io.Folder.exists(_, path) returned false { path == name }
}

spec fn was_missing(name: Str) -> Bool {
  any io.Folder.read(_, path) failed error { path == name and error.reason is :missing }
}

fn Snapshot.build(self) -> Build? {
  claim if succeeds and result is some(found) { 1 <= found.number < Int.max_value() }

  // A damaged record isn't taken for a missing one.
  claim if succeeds and result is none { @record is none }

  path = @folder.name_of(record_file)
  saved = try @record
  build = json.decode_saved<Build>(saved) catch e { fail BadRecord { path, reason: "{e}" } }
  if build.number < 1 or build.number == Int.max_value() {
    fail BadRecord { path, reason: "its number is {build.number}" }
  }

  has_every_mark = build.marks.is_empty() or build.marks.size == build.plan.frames
  if not has_every_mark or build.marks.any(mark => not (1 <= mark.changed_in <= build.number)) {
    fail BadRecord { path, reason: "its marks don't fit its frames and its number" }
  }

  build
}

fn refuse_strays(folder: io.Folder, last: Build?, hidden: HiddenFiles) {
  var made = Map<Text, system.FileKind>()
  if last is some(build) {
    made[record_file] = :file
    made[log_file] = :file
    for track in build.plan.tracks {
      made[track.name] = :folder
      for at in 0..build.plan.frames { made[layout.link_name(build.plan, track, at)] = :link }
    }
  }

  var paths = List<Text>()
  for entry in folder.walk(enter: name => made.get(name) == :folder) {
    if made.get(entry.name) != entry.stat.kind and not strays.is_ignored(entry, hidden) {
      paths.push(folder.name_of(entry.name))
    }
  }

  if not paths.is_empty() { fail Strays { paths } }
}

fn broken_links(folder: io.Folder, plan: Plan) -> List<BrokenLink> {
  // A frame is left out only if each of its links was read, and leads to the right picture.
  claim if succeeds {
    every track in plan.tracks {
      every at in 0..plan.frames {
        (any link in result { link.frame == at + 1 }) or was_intact(folder, track, at, plan.format)
      }
    }
  }

  // A frame is listed only if one of its links was missing, or led somewhere else.
  claim if succeeds {
    every link in result {
      any track in plan.tracks { was_broken(track, link.frame - 1, plan.format) }
    }
  }

  var broken = List<BrokenLink>()
  for track in plan.tracks {
    for at in 0..plan.frames {
      name = layout.link_name(plan, track, at)
      target = file_details.link_target_in(folder, name) catch io.Error { reason: :missing, .. } {
        []
      }

      if target != layout.link_target(plan, track, at).bytes {
        broken.push(BrokenLink { name, frame: at + 1 })
      }
    }
  }

  broken
}

spec fn was_intact(folder: io.Folder, track: Track, at: Int, format: Name) -> Bool {
  any file_details.link_target_in(top, name) returned target {
    top.name == folder.name
      and name == layout.frame_file(track.name, at + 1, format)
      and target == "../../" + layout.picture_file(track, at, format)
  }
}

spec fn was_broken(track: Track, at: Int, format: Name) -> Bool {
  link = layout.frame_file(track.name, at + 1, format)
  (any file_details.link_target_in(_, name) failed error {
    name == link and error.reason is :missing
  })
    or any file_details.link_target_in(_, name) returned target {
      name == link and target != "../../" + layout.picture_file(track, at, format)
    }
}
