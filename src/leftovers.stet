// Clears away what builds and reports leave behind. No other module removes anything, and this one
// removes only .frames.new and what's in it: links, empty folders, and files that `is_disposable`
// allows.
import file_trees
import io
import ./frames
import ./layout { aside_folder, dropped_link, frames_folder, record_file, staging_folder }
import ./strays { Strays, is_litter }

// Clears up after a build, even one that was cut short, and makes sure that the frames folder will
// survive a power cut. The caller has to hold the shot's lock.
pub fn tidy(shot: io.Folder) {
  shot.sync()
  clear_staging(shot)
  if not shot.exists(aside_folder) or not shot.exists(frames_folder) { return }
  if frames.has_record(shot, aside_folder) and not frames.has_record(shot, frames_folder) {
    fail frames.Stranded {}
  }

  // It's renamed first, so that a half-removed folder is never taken for the last build.
  shot.rename(aside_folder, staging_folder)
  clear_staging(shot)
}

// `tidy` leaves an old draft of the record, if someone's file is beside it.
pub fn remove_old_draft(shot: io.Folder) {
  shot.remove("{staging_folder}/{record_file}", durable: false)
}

pub fn remove_staging_if_empty(shot: io.Folder) {
  _ = shot.remove_folder_if_empty(staging_folder, durable: false)
}

// This may be the old frames folder. Someone may have saved a file in it since it was inspected,
// and a program that has it open still can.
fn clear_staging(shot: io.Folder) {
  // An empty one can go without being listed, which another user's umask may not allow.
  if not shot.exists(staging_folder) or shot.remove_folder_if_empty(staging_folder) { return }

  loop {
    remove_leftovers(shot)
    if shot.remove_folder_if_empty(staging_folder) { return }

    // This names any file that has just been saved. Fresh litter only takes another pass.
    remaining = list_leftovers(shot)
    if not remaining.any(is_litter) { fail shot.error(staging_folder, :not_empty) }
  }
}

fn remove_leftovers(shot: io.Folder) {
  // Backward, so that a folder comes after what's in it.
  for entry in reverse list_leftovers(shot) {
    path = "{staging_folder}/{entry.name}"

    // So the claim on removals sees the name that was found to be disposable.
    proof staged_name_reads_back(path, entry.name)
    match entry.stat.kind {
      :folder => _ = shot.remove_folder_if_empty(path, durable: false)
      :file => shot.remove(path, durable: false)
      else => drop_link(shot, path)
    }
  }
}

proof fn staged_name_reads_back(path: Str, name: Str) {
  require path == ".frames.new/" + name

  claim path.strip_prefix(".frames.new/") is some(rest) and rest == name
}

// A save can replace a link between any check and its removal, so it's moved before it's checked.
fn drop_link(shot: io.Folder, path: Str) {
  shot.rename(path, dropped_link, durable: false) catch io.Error { reason: :missing, .. } { return }
  moved = shot.stat(dropped_link) else return
  if moved.kind is :file {
    shot.rename_new(dropped_link, path)
  } else {
    shot.remove(dropped_link, durable: false)
  }
}

// Lists everything in .frames.new, and fails if any of it may be someone's work.
fn list_leftovers(shot: io.Folder) -> List<io.Entry> {
  claim before io.Folder.subfolder(parent, path) {
    parent.name == shot.name and path == ".frames.new"
  }

  claim if succeeds {
    any io.Folder.walk(walked, below) returned entries {
      below == ""
        and (any io.Folder.subfolder returned opened { opened.name == walked.name })
        and result == entries
    }
  }

  claim if succeeds {
    every entry in result { entry.stat.kind is not :file or is_disposable(entry.name) }
  }

  claim if fails Strays(_) {
    any io.Folder.walk returned entries { entries.any(may_be_work) }
  }

  folder = shot.subfolder(staging_folder)
  found = folder.walk(enter: _ => true)
  paths = found.filter(may_be_work).map(entry => folder.name_of(entry.name))
  if not paths.is_empty() { fail Strays { paths } }
  found
}

fn may_be_work(entry: io.Entry) -> Bool {
  claim result == (entry.stat.kind is :file and not is_disposable(entry.name))

  is_unfinished = file_trees.is_unfinished(entry.name) and not entry.name.has('/')
  is_ours = entry.name is layout.record_file | layout.log_file or is_unfinished
  entry.stat.kind is :file and not is_ours and not is_litter(entry)
}

// The only files that a build ever deletes.
pub spec fn is_disposable(path: Str) -> Bool {
  opaque

  // Someone's file may be under that name, after being taken for a link.
  claim if result { path != ".dropped" }

  path is ".build.json" | "redo.txt"
    or (file_trees.is_unfinished(path) and not path.has('/'))
    or (path.parts('/').last() is some(name)
      and (name == ".DS_Store"
        or name == "Thumbs.db"
        or name == "desktop.ini"
        or name.starts_with("._")))
}
