// Someone's file, link or folder among the links stops a build, and is never lost.
import file_details
import io
import server/scenarios { main_host, read_file, remove_file, run_command, write_file }
import ../main {
  approve_retake, files_on_disk, interrupt_at_every_moment, printed, shot_on_disk, still_to_do,
  stopped_by, try_with_and_without_swaps, with_reports, with_shot,
}

test "a build doesn't destroy a file that someone saved among the links" with scenarios {
  with_shot(() => {
    expect run_command("build cut").exit_code == 0
    approve_retake()
    path = each("cut/frames/A/0002.png", "cut/frames/A/0006.png", "cut/frames/notes.txt")
    main_host().run_function(() => {
      folder = io.Folder.open_to_edit(".")
      folder.remove(path)
      folder.save(path, "painted")
    })

    expect run_command("build cut") == stopped_by(path)
    expect read_file(path) == "painted"
  })
}

test "a link that someone added after the last frame isn't dropped" with scenarios {
  with_shot(() => {
    expect run_command("build cut").exit_code == 0
    approve_retake()
    main_host().run_function(() => {
      file_details.make_symlink_below(
        io.Folder.open_to_edit("cut"),
        "frames/A/0006.png",
        "0005.png",
      )
    })

    expect run_command("build cut") == stopped_by("cut/frames/A/0006.png")
  })
}

test "a frames folder of someone else's isn't taken over, but litter is dropped" with scenarios {
  with_shot(() => {
    write_file("cut/frames/.DS_Store", "")
    write_file("cut/frames/mine.png", "painted")
    expect run_command("build cut") == stopped_by("cut/frames/mine.png")
    remove_file("cut/frames/mine.png")
    expect run_command("build cut").exit_code == 0
  })
}

type Stray = litter | hidden | other

const strays: List<(Text, Stray)> = [
  ("desktop.ini", :litter),
  ("._notes", :litter),
  (".redo.txt.swp", :hidden),
  (".desktop.ini", :hidden),
  (".._1.png", :hidden),
  (".dropped", :hidden),
  (".partial-tree-of-fix", :hidden),
  ("desktop.ini.png", :other),
  ("1._2.png", :other),
  ("_.png", :other),
]

test "a stray stops just the commands that it should, and only litter is deleted" with scenarios {
  with_shot(() => {
    expect run_command("build cut").exit_code == 0
    (name, as_file) = strays[each(0..strays.size)]
    path = "{each("frames", "frames/A")}/{name}"
    kind = each("file", "folder", "link")
    main_host().run_function(() => {
      cut = io.Folder.open_to_edit("cut")
      match kind {
        "file" => cut.save(path, "mine")
        "folder" => cut.make_folders(path)
        else => file_details.make_symlink_below(cut, path, "elsewhere")
      }
    })

    stray: Stray = if kind == "file" { as_file } else { :other }
    stopped = stopped_by("cut/{path}")
    for command in ["todo cut", "done cut 1 all"] {
      result = run_command(command)
      if stray is :other { expect result == stopped } else { expect result.exit_code == 0 }
    }

    approve_retake()
    for command in ["plan cut", "build cut"] {
      result = run_command(command)
      if stray is :litter { expect result.exit_code == 0 } else { expect result == stopped }
    }

    expect shot_on_disk().any(entry => entry.name == path) == (stray is not :litter)
  })
}

test "a build doesn't follow a link from one of its own folders into a batch" with scenarios {
  with_shot(() => {
    expect run_command("build cut").exit_code == 0
    approve_retake()
    (link, target) = each(
      ("frames", "batches/first"),
      ("frames/A", "../batches/first/A"),
      (".frames.new", "batches/first"),
      (".frames.old", "batches/first"),
    )

    main_host().run_function(() => {
      cut = io.Folder.open_to_edit("cut")
      cut.remove_tree(link)
      file_details.make_symlink_below(cut, link, target)
    })

    before = files_on_disk()
    expect run_command("build cut").exit_code == 2
    expect files_on_disk() == before
  })
}

test "a file that was saved in the old folder during a build isn't cleared away" with scenarios {
  with_shot(() => {
    expect run_command("build cut").exit_code == 0
    write_file("cut/{each(".frames.new", ".frames.old")}/A/0002.png", "painted")
    path = "cut/.frames.new/A/0002.png"
    expect run_command("build cut") == stopped_by(path)
    expect read_file(path) == "painted"
  })
}

test "a folder that's named like an unfinished save isn't cleared away" with scenarios {
  with_shot(() => {
    path = "cut/.frames.new/.partial-tree-of-fix/1.png"
    write_file(path, "painted")
    expect run_command("build cut") == stopped_by(path)
  })
}

test "someone's file in the staging folder is kept, and doesn't stop a report" with scenarios {
  with_reports(() => {
    path = "cut/.frames.new/{each("A/0002.png", ".dropped")}"
    write_file(path, "painted")
    expect run_command("done cut 2 3") == printed(["Recorded: frame 3"])
    expect still_to_do() == "Combine: nothing" and read_file(path) == "painted"
  })
}

test "a drawing that's saved among the links at any moment of a build is kept" with scenarios {
  with_shot(() => {
    try_with_and_without_swaps()
    write_file("cut/sheet.txt", "frames 1\nlayer A\n2 for 1")
    expect run_command("build cut").exit_code == 0
    approve_retake()

    (_, saved) = interrupt_at_every_moment(
      () => run_command("build cut"),
      () => write_file("cut/frames/A/0002.png", "painted"),
    )

    if saved is not none {
      expect run_command("build cut").exit_code == 2
      expect files_on_disk().any(file => file.held == "painted".bytes)
    }
  })
}

// A program that has the frames folder open follows it to .frames.new, and may save there.
test "a drawing that's saved in the old folder while it's being cleared is kept" with scenarios {
  with_shot(() => {
    write_file("cut/sheet.txt", "frames 1\nlayer A\n2 for 1")
    expect run_command("build cut").exit_code == 0
    approve_retake()

    path = "cut/.frames.new/{each("new.png", "A/new.png", "A/0001.png")}"
    (_, saved) = interrupt_at_every_moment(
      () => run_command("build cut"),
      () => {
        main_host().run_function(() => io.Folder.open_to_edit(".").remove(path))
        write_file(path, "painted")
      },
    )

    if saved is not none {
      expect run_command("build cut").exit_code == 2
      expect files_on_disk().any(file => file.held == "painted".bytes)
    }
  })
}
