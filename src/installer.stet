// Puts a new frames folder or a new record in place, whole or not at all.
import file_details
import io
import json
import ./builds { Build }
import ./layout { aside_folder, frames_folder, log_file, record_file, staging_folder }
import ./leftovers
import ./names { Name }
import ./plans { Track }

// Replaces the frames folder, whole or not at all. The caller has to hold the shot's lock, and to
// have called `leftovers.tidy`.
pub fn install(shot: io.Folder, build: Build, log: [u8]) {
  claim before stage(_, staged, saved) { staged == build and saved == log }

  // Only a finished folder takes the place of the last build.
  claim before io.Folder.swap(_, _, _) { stage returned _ }
  claim before io.Folder.rename(_, from, _) { from != staging_folder or stage returned _ }

  claim if succeeds {
    (any io.Folder.swap(_, from, to) returned true {
      from == staging_folder and to == frames_folder
    })
      or any io.Folder.rename(_, from, to) returned _ {
        from == staging_folder and to == frames_folder
      }
  }

  stage(shot, build, log)
  if not shot.exists(frames_folder) {
    shot.rename(staging_folder, frames_folder)
  } else if not shot.swap(staging_folder, frames_folder) {
    swap_by_renames(shot) catch error {
      restore(shot)
      fail error
    }
  }

  leftovers.tidy(shot)
}

fn swap_by_renames(shot: io.Folder) {
  shot.rename(frames_folder, aside_folder)
  shot.rename(staging_folder, frames_folder)
}

// Puts the last build back, if it was set aside and nothing took its place. The caller has to hold
// the shot's lock.
pub fn restore(shot: io.Folder) {
  claim before io.Folder.rename(_, from, to) { from == aside_folder and to == frames_folder }

  if not shot.exists(frames_folder) and shot.exists(aside_folder) {
    shot.rename(aside_folder, frames_folder)
  }
}

fn stage(shot: io.Folder, build: Build, log: [u8]) {
  // It makes every frame's link, to that frame's own picture, and makes no other.
  claim if succeeds {
    every track in build.plan.tracks {
      every at in 0..build.plan.frames {
        any file_details.make_symlink_below(_, link, target) returned _ {
          is_link_for(track, at, build.plan.format, link, target)
        }
      }
    }
  }

  claim before file_details.make_symlink_below(_, link, target) {
    any track in build.plan.tracks {
      any at in 0..build.plan.frames { is_link_for(track, at, build.plan.format, link, target) }
    }
  }

  // The next build is compared with this one.
  claim if succeeds {
    any io.Folder.save(_, path, saved) returned _ {
      path == ".frames.new/.build.json" and json.spells(saved, build)
    }
  }

  claim if succeeds {
    any io.Folder.save(_, path, saved) returned _ {
      path == ".frames.new/redo.txt" and saved == log
    }
  }

  plan = build.plan
  for track in plan.tracks {
    shot.make_folders("{staging_folder}/{track.name}", durable: false)
    for at in 0..plan.frames {
      link = "{staging_folder}/{layout.link_name(plan, track, at)}"
      file_details.make_symlink_below(shot, link, layout.link_target(plan, track, at))
    }
  }

  shot.save("{staging_folder}/{record_file}", json.encode(build), durable: false)
  shot.save("{staging_folder}/{log_file}", log, durable: false)
  shot.sync_tree(staging_folder)
}

spec fn is_link_for(track: Track, at: Int, format: Name, link: Str, target: Str) -> Bool {
  link == ".frames.new/" + layout.frame_file(track.name, at + 1, format)
    and target == "../../" + layout.picture_file(track, at, format)
}

// Replaces the record of the build that's in place, whole or not at all. The caller has to hold the
// shot's lock, and to have called `leftovers.tidy`.
pub fn rewrite_record(shot: io.Folder, build: Build) {
  // The new record is made with the permissions of the one that it replaces.
  claim before io.Folder.rename(_, from, to) {
    last io.Folder.stage(_, replaced, saved, at) returned _
      and replaced == to
      and at == from
      and json.spells(saved, build)
  }

  claim if succeeds {
    any io.Folder.rename(_, _, to) returned _ { to == "frames/.build.json" }
  }

  // A save that's cut short leaves a file behind, which would be a stray in the frames folder.
  draft = "{staging_folder}/{record_file}"
  record = "{frames_folder}/{record_file}"
  shot.make_folders(staging_folder, durable: false)
  leftovers.remove_old_draft(shot)
  shot.stage(record, json.encode(build), at: draft, durable: false)

  // `io.Folder.stage` keeps the group, but may narrow the mode, as it does for a user outside that
  // group.
  mode = mode_of(shot, record)
  if mode_of(shot, draft) != mode { file_details.set_metadata(shot, draft, mode) }

  shot.rename(draft, record)
  leftovers.remove_staging_if_empty(shot)
}

fn mode_of(shot: io.Folder, path: Str) -> Int {
  details = file_details.metadata_in(shot, path) else fail shot.error(path, :missing)
  details.mode & 0o7777  // These are all the bits that chmod sets.
}
