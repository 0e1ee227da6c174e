// The last build is in .frames.old, as a crash leaves it on a disk that can't swap folders.
import server/scenarios { read_file, remove_file, run_command, start_command, write_file }
import ../main {
  Condition, approve_retake, files_on_disk, first_approvals, first_pictures, frames_missing,
  interrupt_at_every_moment, links_on_disk, make_build_folder, names_in_shot, pictures, printed,
  record_of, refused, remove_from_shot, set_frames_aside, shot_on_disk, still_to_do, stopped_by,
  stranded, with_reports, with_shot, with_talking_shot,
}

test "a plan says that the frames folder is missing, and leaves it to a build" with scenarios {
  with_shot(() => {
    expect run_command("build cut").exit_code == 0
    links = run_command("links cut")
    set_frames_aside()
    before = (names_in_shot(), files_on_disk(), links_on_disk())
    expect run_command("plan cut") == printed([frames_missing, "Combine: nothing"])
    expect run_command("links cut") == links
    expect (names_in_shot(), files_on_disk(), links_on_disk()) == before

    expect run_command("build cut") == printed(["Up to date."])
    expect pictures("A") == first_pictures
    expect run_command("plan cut") == printed(["Up to date."])
  })
}

test "a missing frames folder is reported after the notes, and before the changes" with scenarios {
  with_shot(() => {
    write_file("cut/sheet.txt", "frames 1\nlayer A\n1 for 1\n")
    write_file("cut/approved.txt", "first A 1 9\nfix A 1\n")
    write_file("cut/batches/first/A/1.png", "a1\n")
    write_file("cut/batches/fix/A/1.png", "b1\n")
    write_file("cut/.frames.old/.build.json", record_of("first", "A", "1"))
    expect run_command("plan cut") == printed([
      "Note: approved.txt:1: no frame uses A 9",
      frames_missing,
      "layer A, frame 1: batches/fix/A/1.png replaces batches/first/A/1.png",
      "frames/A/0001.png was removed or changed by hand",
      "Combine: frame 1",
    ])
  })
}

test "a missing frames folder doesn't hide frames to discard, a block or a mistake" with scenarios {
  with_shot(() => {
    write_file("cut/sheet.txt", "frames 3\nlayer A\n1 for 3")
    write_file("cut/approved.txt", "first A 1")
    expect run_command("build cut").exit_code == 0
    set_frames_aside()

    write_file("cut/sheet.txt", "frames 1\nlayer A\n1 for 1")
    expect run_command("plan cut") == printed([
      frames_missing,
      "layer A, frames 2-3: remove batches/first/A/1.png",
      "Combine: nothing",
      "Discard: frames 2-3",
    ])

    write_file("cut/approved.txt", "")
    expect run_command("plan cut")
      == refused(1, ["the shot is blocked", "  layer A, frame 1: drawing 1 isn't approved"])
    write_file("cut/sheet.txt", "frames 1")
    expect run_command("plan cut") == refused(2, ["cut/sheet.txt: the sheet has no layers"])
  })
}

test "a frames folder that a crash left aside is put back, even if the shot is blocked"
    with scenarios {
  with_shot(() => {
    expect run_command("build cut").exit_code == 0
    set_frames_aside()
    write_file("cut/approved.txt", "")
    expect run_command("build cut").exit_code == 1
    expect names_in_shot() == "approved.txt batches blank.png frames sheet.txt"
    expect pictures("A") == first_pictures
  })
}

test "whatever is set aside, only a whole frames folder is up to date" with scenarios {
  with_shot(() => {
    write_file("cut/sheet.txt", "frames 1\nlayer A\n1 for 1")
    write_file("cut/approved.txt", "first A 1")
    write_file("cut/batches/first/A/1.png", "a1\n")
    (in_place, aside) = (each(Condition.all), each(Condition.all))
    make_build_folder("frames", in_place)
    make_build_folder(".frames.old", aside)

    plan = run_command("plan cut")
    if in_place is :empty | :littered and aside.has_record() {
      expect plan == refused(2, [stranded]) and run_command("build cut") == plan
      return
    }

    expect plan.exit_code == 0
    expect plan.stdout.contains("Up to date.") == (in_place is :whole)
    expect plan.stdout.contains(frames_missing) == (in_place is :absent and aside is not :absent)

    build = run_command("build cut")
    expect build.exit_code == 0 and not build.stdout.contains(frames_missing)
    expect pictures("A") == "a1\n"
  })
}

test "whatever is set aside, no command loses the last record or numbers builds afresh"
    with scenarios {
  with_shot(() => {
    write_file("cut/sheet.txt", "frames 1\nlayer A\n1 for 1")
    write_file("cut/batches/first/A/1.png", each("a1\n", "edited"))
    (in_place, aside) = (each(Condition.all), each(Condition.all))
    make_build_folder("frames", in_place)
    make_build_folder(".frames.old", aside)

    result = run_command(each("build cut", "done cut 1 all"))
    if in_place.has_record() or aside.has_record() {
      expect not result.stdout.contains("Made build 1.")
      expect ["frames", ".frames.old"].any(name => read_file("cut/{name}/.build.json") is not none)
    }
  })
}

test "todo and done go on as if a hidden file weren't there, whatever is set aside" with scenarios {
  with_shot(() => {
    write_file("cut/sheet.txt", "frames 1\nlayer A\n1 for 1")
    write_file("cut/batches/first/A/1.png", "a1\n")
    make_build_folder("frames", each(Condition.all.filter(condition => condition is not :absent)))
    make_build_folder(".frames.old", each(Condition.all))
    command = each("todo cut", "done cut 1 all")
    expected = run_command(command)
    write_file("cut/frames/.redo.txt.swp", "unsaved")
    expect run_command(command) == expected
    expect read_file("cut/frames/.redo.txt.swp") == "unsaved"
  })
}

test "an empty frames folder doesn't cost the reports that a crash left aside" with scenarios {
  with_talking_shot(() => {
    write_file("cut/batches/fix1/A/2.png", "better")
    write_file("cut/approved.txt", "first BG sky\nfirst A 1..3\nfix1 A 2\n")
    expect run_command("build cut").exit_code == 0
    expect run_command("done cut 2 1-6").exit_code == 0
    log = read_file("cut/frames/redo.txt")
    set_frames_aside()
    make_build_folder("frames", :empty)
    if each(false, true) { write_file("cut/frames/.DS_Store", "x") }

    before = shot_on_disk()
    for command in ["build cut", "done cut 1 all", "todo cut", "plan cut"] {
      expect run_command(command) == refused(2, [stranded])
    }

    expect run_command("links cut").exit_code == 0
    expect shot_on_disk() == before

    remove_from_shot("frames")
    expect run_command("build cut") == printed(["Up to date."])
    expect run_command("todo cut") == printed(["Build 2 ends at frame 24.", "Combine: frames 7-24"])
    expect read_file("cut/frames/redo.txt") == log
  })
}

test "a fault in the shot, and then someone's file, is reported before a stranded build"
    with scenarios {
  with_shot(() => {
    expect run_command("build cut").exit_code == 0
    set_frames_aside()
    command = each("plan cut", "build cut", "todo cut", "done cut 1 all")
    write_file("cut/frames/mine.png", "painted")
    expect run_command(command) == stopped_by("cut/frames/mine.png")

    if each(false, true) { remove_file("cut/frames/mine.png") }
    remove_file("cut/blank.png")
    expect run_command(command)
      == refused(1, ["the shot is blocked", "  layer A, frame 5: blank.png is missing or empty"])
  })
}

test "beside a stranded build, only plan and build name a hidden file" with scenarios {
  with_shot(() => {
    expect run_command("build cut").exit_code == 0
    set_frames_aside()
    swap_file = "cut/frames/.redo.txt.swp"
    write_file(swap_file, "unsaved")

    before = shot_on_disk()
    expect run_command(each("plan cut", "build cut")) == stopped_by(swap_file)
    expect run_command(each("todo cut", "done cut 1 all")) == refused(2, [stranded])
    expect shot_on_disk() == before
  })
}

test "no report is lost if a killed build's frames folder is made again by hand" with scenarios {
  with_reports(() => {
    approve_retake()
    _ = interrupt_at_every_moment(
      () => start_command("build cut").wait_for_exit(1m),
      () => scenarios.kill(),
    )

    make_build_folder("frames", :empty)
    write_file("cut/approved.txt", first_approvals)
    if run_command("build cut") == refused(2, [stranded]) {
      remove_from_shot("frames")
      expect run_command("build cut").exit_code == 0
    }

    expect still_to_do() == "Combine: frame 3"
  })
}

test "a record that a crash left aside doesn't come back after a report" with scenarios {
  with_reports(() => {
    record = read_file("cut/frames/.build.json") else panic("it was just built")
    write_file("cut/.frames.old/.build.json", record)
    expect run_command("done cut 1 all").exit_code == 0
    remove_from_shot("frames")
    expect run_command("build cut").stdout.ends_with("Made build 1.\n")
  })
}
