// The command line, the messages and the exit codes.
must only panic explicitly

import cli
import file_details
import io
import ./arguments
import ./commands
import ./frames
import ./installer
import ./leftovers
import ./output
import ./shot
import ./strays

// Builds a numbered link for every frame of every layer of a shot, from its timing sheet and its
// approved drawings, and keeps track of the frames that have been combined.
type Command =
  | plan(shot: cli.File)   // preview the changes, and the frames to combine again
  | build(shot: cli.File)  // make or update the frames folder
  | links(shot: cli.File)  // list every link that a build would make
  // list the frames that are still to be combined, or just those in FRAMES
  | todo(shot: cli.File, frames: List<Text>, TodoOptions)
  // record frames as combined, such as 7-9, 12 or all
  | done(shot: cli.File, build: Text, frames: List<Text>)

data TodoOptions {
  may_copy: Bool,  // copy frames that are alike, in a shot with no camera move
}

Command is cli.Cli
TodoOptions is cli.Cli { may_copy as "--copy" }

// Nobody's drawing is ever changed or deleted. These are the only ways in which the program changes
// the disk, and each keeps to the build's own folders.
claim never uses files except [
  files.read,
  io.Folder.open_to_edit,
  io.Folder.lock,
  io.Folder.sync,
  io.Folder.sync_tree,
  io.Folder.make_folders,
  io.Folder.save,
  io.Folder.stage,
  file_details.set_metadata,
  file_details.make_symlink_below,
  io.Folder.rename,
  io.Folder.rename_new,
  io.Folder.swap,
  io.Folder.remove,
  io.Folder.remove_folder_if_empty,
]

claim before io.Folder.make_folders(top, path) {
  is_staged(top, path) or (is_shot(top) and path == ".frames.new")
}

claim before io.Folder.save(top, path) { is_staged(top, path) }
claim before io.Folder.stage(top, _, _, at, _, _, drafts) { is_staged(top, at) and drafts is none }
claim before file_details.set_metadata<io.Folder>(top, path) { is_staged(top, path) }
claim before file_details.make_symlink_below(top, link, _) { is_staged(top, link) }
claim before io.Folder.swap(top, from, to) { is_built(top, from) and is_built(top, to) }

claim before io.Folder.remove_folder_if_empty(top, path) {
  is_staged(top, path) or (is_shot(top) and path == ".frames.new")
}

claim before io.Folder.rename(top, from, to, _, into) {
  into is none
    and ((is_built(top, from) and is_built(top, to))
      or (is_staged(top, from) and to == ".frames.new/.dropped")
      or (is_shot(top) and from == ".frames.new/.build.json" and to == "frames/.build.json"))
}

// If a crash left someone's file under that name, it's found before anything is moved over it.
claim before io.Folder.rename(_, _, to) {
  to != ".frames.new/.dropped" or last leftovers.list_leftovers returned _
}

// The only copy of a shot's record is never cleared away. The folder that was set aside is put
// back, unless it has just been seen to have no record, or the frames folder to have one.
claim before io.Folder.rename(_, from, to) {
  if from == ".frames.old" and to != "frames" {
    last io.Folder.exists(_, path) returned is_there
      and path == if is_there { "frames/.build.json" } else { ".frames.old/.build.json" }
  }
}

claim before io.Folder.rename_new(top, from, to, _, into) {
  is_staged(top, from) and is_staged(top, to) and into is none
}

// Someone may save among the links at any moment, even over one. So a thing is only removed if its
// name makes it disposable, or if it has been moved to where nobody saves, and still isn't a file.
claim before io.Folder.remove(top, path) {
  is_shot(top)
    and if path == ".frames.new/.dropped" {
      (last io.Folder.stat(_, looked_at) returned some(found)
          and looked_at == path
          and found.kind is not :file)
        and after io.Folder.rename(_, _, _) returned _ { io.Folder.stat called }
    } else {
      path.strip_prefix(".frames.new/") is some(name) and leftovers.is_disposable(name)
    }
}

claim before leftovers.list_leftovers(top) { is_shot(top) }

// A build that's in is never reported again, so its frames to combine have to be out before then.
claim before installer.install(_, _, _) {
  any output.print(lines) returned _ { commands.reports_the_work(lines) }
}

// Nobody is told that there's nothing to build while a frame has no link, or the wrong one.
claim before output.print(lines) { commands.hides_no_bad_link(lines) }

// No command gets round the claims on `installer.install`.
claim never uses file_details.make_symlink_below except [installer.stage]
claim never uses installer.stage except [installer.install]
claim never uses io.Folder.swap except [installer.install]

claim never uses io.Folder.rename except [
  installer.install,
  installer.restore,
  leftovers.tidy,
  installer.rewrite_record,
]

spec fn is_shot(folder: io.Folder) -> Bool {
  any io.Folder.open_to_edit returned opened { opened.name == folder.name }
}

spec fn is_staged(top: io.Folder, path: Str) -> Bool {
  is_shot(top) and path.starts_with(".frames.new/")
}

spec fn is_built(top: io.Folder, path: Str) -> Bool {
  is_shot(top) and path is "frames" | ".frames.new" | ".frames.old"
}

const exit_blocked: u8 = 1
const exit_trouble: u8 = 2
const exit_closed_pipe: u8 = 141

fn run(command: Command) {
  // Only `build` and `done` change anything, and each command works on the shot that was named.
  claim never uses files except [
    commands.preview,
    commands.build,
    commands.links,
    commands.outstanding,
    commands.done,
  ]
  claim before commands.preview(path) { command is :plan(shot) and path == shot.path() }
  claim before commands.build(path) { command is :build(shot) and path == shot.path() }
  claim before commands.links(path) { command is :links(shot) and path == shot.path() }
  claim before commands.outstanding(path, named, may_copy) {
    command is :todo(shot, frames, options)
      and path == shot.path()
      and named == frames
      and may_copy == options.may_copy
  }

  claim before commands.done(path, began, named) {
    command is :done(shot, build, frames)
      and path == shot.path()
      and began == build
      and named == frames
  }

  claim never uses Console except [output.print]
  claim if succeeds {
    match command {
      :plan(_) => last commands.preview returned lines and io.printed() == output.page_of(lines)
      :build(_) => commands.build returned _
      :done(_, _, _) => commands.done returned _
      :links(_) => last commands.links returned lines and io.printed() == output.page_of(lines)
      :todo(_, _, _) =>
        last commands.outstanding returned lines and io.printed() == output.page_of(lines)
    }
  }

  match command {
    :plan(shot) => output.print(commands.preview(shot.path()))
    :build(shot) => commands.build(shot.path())
    :links(shot) => output.print(commands.links(shot.path()))
    :todo(shot, frames, options) =>
      output.print(commands.outstanding(shot.path(), frames, options.may_copy))
    :done(shot, build, frames) => commands.done(shot.path(), build, frames)
  }
}

fn complain(exit_code: u8, message: Str) -> u8 {
  io.print_error("retake: {message}")
  exit_code
}

fn main() -> u8 {
  command = cli.read<Command>("retake") catch e { return cli.report(e) }
  run(command) catch failure {
    return match failure {
      shot.Blocked(blocked) => {
        complain(exit_blocked, "the shot is blocked\n  {blocked.reasons.join("\n  ")}")
      }
      shot.BadFile(bad) => {
        place = if bad.mistake.line is some(line) { "{bad.path}:{line}" } else { bad.path }
        complain(exit_trouble, "{place}: {bad.mistake.message}")
      }
      strays.Strays(found) => complain(
        exit_trouble,
        "no build made these, so move them away first\n  {found.paths.join("\n  ")}",
      )
      frames.BadRecord(bad) => complain(
        exit_trouble,
        "{bad.path} is damaged ({bad.reason}). Move its folder away, and build again",
      )
      frames.Stranded(_) =>
        complain(exit_trouble, "the last build is in .frames.old, so remove frames and build again")
      commands.Unreported(unreported) => complain(
        exit_trouble,
        "nothing was built, since its changes couldn't be printed ({unreported.error.unquoted()})",
      )
      commands.NotBuilt(_) => complain(exit_trouble, "the shot isn't up to date, so build first")
      arguments.BadArgument(bad) => complain(exit_trouble, bad.message)
      io.Error(error) if error.reason is :closed => exit_closed_pipe
      io.Error(error) => complain(exit_trouble, error.unquoted())
    }
  }

  0
}
