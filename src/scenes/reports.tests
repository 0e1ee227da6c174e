// What `todo` lists and `done` records, on a sound disk.
import server/scenarios { remove_file, run_command, write_file }
import ../main {
  DiskEntry, approve_retake, build_first, make_build_folder, printed, record_of, refused,
  remove_from_shot, set_frames_aside, shot_on_disk, still_to_do, with_shot, with_talking_shot,
}

test "todo lists every frame of a new build, with no notes, and changes nothing" with scenarios {
  with_shot(() => {
    write_file("cut/batches/fix/A/2.png", "not approved")
    expect run_command("build cut").stdout.starts_with("Note: ")
    before = shot_on_disk()
    expect run_command("todo cut") == printed(["Build 1 ends at frame 5.", "Combine: frames 1-5"])
    expect shot_on_disk() == before
  })
}

test "todo is cut down to FRAMES" with scenarios {
  with_talking_shot(() => {
    heading = "Build 1 ends at frame 24."
    expect run_command("todo cut 24, 8-12 5-9") == printed([heading, "Combine: frames 5-12, 24"])
    expect run_command("todo cut --copy 1-8,13") == printed([
      heading,
      "Combine: frames 1, 5, 7",
      "Copy frame 1 to frames 2-4",
      "Copy frame 5 to frame 6",
      "Copy frame 7 to frames 8, 13",
    ])

    // Frame 5 isn't there to be copied yet.
    expect run_command("todo cut 15 --copy 16")
      == printed([heading, "Combine: frame 15", "Copy frame 15 to frame 16"])

    expect run_command("done cut 1 1-9") == printed(["Recorded: frames 1-9"])
    expect run_command("todo cut 13-21 --copy") == printed([
      heading,
      "Combine: frame 20",
      "Copy frame 5 to frames 15-16",
      "Copy frame 7 to frames 13-14, 17-19",
      "Copy frame 20 to frame 21",
    ])
    expect run_command("todo cut 2-9 --copy") == printed([heading, "Combine: nothing"])
    expect run_command("todo cut 20-25")
      == refused(2, ["'20-25' is outside the shot, which ends at frame 24"])
    expect run_command("todo cut all") == printed([heading, "Combine: frames 10-24"])
    expect run_command("todo cut all --copy") == run_command("todo cut --copy")
  })
}

fn all_but_the_record() -> List<DiskEntry> {
  shot_on_disk().filter(entry => entry.name != "frames/.build.json")
}

test "done takes frames off the list, and changes nothing but the record" with scenarios {
  with_shot(() => {
    write_file("cut/batches/fix/A/2.png", "not approved")
    expect run_command("build cut").exit_code == 0
    (before, plan) = (all_but_the_record(), run_command("plan cut"))
    expect run_command("done cut 1 '4, 1-2'") == printed(["Recorded: frames 1-2, 4"])
    expect still_to_do() == "Combine: frames 3, 5"
    expect run_command("done cut 1 5") == printed(["Recorded: frame 5"])
    expect still_to_do() == "Combine: frame 3"
    expect run_command("done cut 1 all") == printed(["Recorded: frames 1-5"])
    expect run_command("todo cut") == printed(["Build 1 ends at frame 5.", "Combine: nothing"])
    expect (all_but_the_record(), run_command("plan cut")) == (before, plan)
  })
}

test "a report from before a retake is turned away, and undoes an earlier one" with scenarios {
  with_shot(() => {
    expect run_command("build cut").exit_code == 0
    approve_retake()
    expect run_command("build cut").exit_code == 0
    expect run_command("done cut 2 all").exit_code == 0
    expect run_command("done cut 1 2")
      == printed(["Recorded: nothing", "Changed since build 1: frame 2"])
    expect still_to_do() == "Combine: frame 2"
  })
}

test "reports outlast a retake that's withdrawn, and holds can be copied" with scenarios {
  with_shot(() => {
    top = "frames 12\nlayer BG\nsky for 12\nlayer A\n"
    approved = "first BG sky\nfirst A 1..3\n"
    write_file("cut/sheet.txt", "{top}repeat 2 times\n1 for 2\n2 for 2\nend\n3 for 4\n")
    write_file("cut/approved.txt", approved)
    for drawing in 1..=3 {
      write_file("cut/batches/first/A/{drawing}.png", "a{drawing}\n")
    }

    expect run_command("build cut") == printed([
      "layer BG, frames 1-12: add batches/first/BG/sky.png",
      "layer A, frames 1-2, 5-6: add batches/first/A/1.png",
      "layer A, frames 3-4, 7-8: add batches/first/A/2.png",
      "layer A, frames 9-12: add batches/first/A/3.png",
      "Combine: frames 1-12",
      "Made build 1.",
    ])
    expect run_command("done cut 1 9-12, 2-4,3 7") == printed(["Recorded: frames 2-4, 7, 9-12"])

    write_file("cut/sheet.txt", "{top}repeat for 7\n1 for 2\n2 for 2\nend\n3 for 5\n")
    write_file("cut/approved.txt", "{approved}fix A 3\n")
    write_file("cut/batches/fix/A/3.png", "b3\n")
    expect run_command("build cut") == printed([
      "layer A, frame 8: batches/fix/A/3.png replaces batches/first/A/2.png",
      "layer A, frames 9-12: batches/fix/A/3.png replaces batches/first/A/3.png",
      "Combine: frames 8-12",
      "Made build 2.",
    ])
    expect run_command("done cut 1 5-8")
      == printed(["Recorded: frames 5-6", "Changed since build 1: frames 7-8"])
    expect run_command("todo cut --copy") == printed([
      "Build 2 ends at frame 12.",
      "Combine: frame 8",
      "Copy frame 2 to frame 1",
      "Copy frame 3 to frame 7",
      "Copy frame 8 to frames 9-12",
    ])

    write_file("cut/approved.txt", approved)
    expect run_command("done cut 2 all") == refused(2, [build_first])
    expect run_command("build cut") == printed([
      "Note: batches/fix/A/3.png isn't approved",
      "layer A, frames 8-12: batches/first/A/3.png replaces batches/fix/A/3.png",
      "Combine: frames 8-12",
      "Made build 3.",
    ])
    expect run_command("todo cut")
      == printed(["Build 3 ends at frame 12.", "Combine: frames 1, 7-8"])
  })
}

test "reports outlast a new order of layers, but not a cut that's then put back" with scenarios {
  with_shot(() => {
    mouth = "layer A\nblank for 1\nrepeat for 7\nrepeat 2 times\n01 for 1\nend\n02 for 1\nend\n"
    spark = "layer B\nblank for 6\nspark for 2\n"
    top = "frames 8\nformat tga\nlayer BG\nsky for 8\n"
    approved = "first BG sky\nfirst A 01..02\nfirst B spark\n"
    write_file("cut/sheet.txt", "{top}{mouth}{spark}")
    write_file("cut/approved.txt", approved)
    write_file("cut/blank.tga", "clear\n")
    write_file("cut/batches/first/BG/sky.tga", "sky\n")
    write_file("cut/batches/first/A/01.tga", "shut\n")
    write_file("cut/batches/first/A/02.tga", "open\n")
    write_file("cut/batches/first/B/spark.tga", "spark\n")
    expect run_command("build cut") == printed([
      "layer BG, frames 1-8: add batches/first/BG/sky.tga",
      "layer A, frame 1: add blank.tga",
      "layer A, frames 2-3, 5-6, 8: add batches/first/A/01.tga",
      "layer A, frames 4, 7: add batches/first/A/02.tga",
      "layer B, frames 1-6: add blank.tga",
      "layer B, frames 7-8: add batches/first/B/spark.tga",
      "Combine: frames 1-8",
      "Made build 1.",
    ])
    expect run_command("done cut 1 all") == printed(["Recorded: frames 1-8"])

    write_file("cut/sheet.txt", "{top}{spark}{mouth}")
    write_file("cut/approved.txt", "{approved}again A 02\n")
    write_file("cut/batches/again/A/02.tga", "open\n")
    expect run_command("build cut") == printed([
      "layer A, frames 4, 7: batches/again/A/02.tga replaces batches/first/A/02.tga",
      "the layers are in a new order: BG, B, A",
      "Combine: frames 7-8",
      "Made build 2.",
    ])

    write_file("cut/blank.tga", "wider\n")
    expect run_command("plan cut") == printed([
      "layer B, frames 1-6: blank.tga was edited",
      "layer A, frame 1: blank.tga was edited",
      "Combine: frames 1-6",
    ])

    write_file("cut/blank.tga", "clear\n")
    write_file("cut/sheet.txt", top.replace("8", "5") + mouth.replace("for 7", "for 4"))
    expect run_command("build cut") == printed([
      "Note: approved.txt:3: no frame uses B spark",
      "layer BG, frames 6-8: remove batches/first/BG/sky.tga",
      "layer A, frames 6, 8: remove batches/first/A/01.tga",
      "layer A, frame 7: remove batches/again/A/02.tga",
      "layer B, frames 1-6: remove blank.tga",
      "layer B, frames 7-8: remove batches/first/B/spark.tga",
      "Combine: nothing",
      "Discard: frames 6-8",
      "Made build 3.",
    ])

    write_file("cut/sheet.txt", "{top}{mouth}{spark}")
    expect run_command("build cut") == printed([
      "layer BG, frames 6-8: add batches/first/BG/sky.tga",
      "layer A, frames 6, 8: add batches/first/A/01.tga",
      "layer A, frame 7: add batches/again/A/02.tga",
      "layer B, frames 1-6: add blank.tga",
      "layer B, frames 7-8: add batches/first/B/spark.tga",
      "Combine: frames 6-8",
      "Made build 4.",
    ])
    expect run_command("todo cut --copy")
      == printed(["Build 4 ends at frame 8.", "Combine: frames 7-8", "Copy frame 2 to frame 6"])

    write_file("cut/batches/again/A/02.tga", "")
    expect run_command("todo cut") == refused(1, [
      "the shot is blocked",
      "  layer A, frames 4, 7: batches/again/A/02.tga is missing or empty",
    ])
  })
}

test "the reports don't depend on redo.txt, and go with the frames folder" with scenarios {
  with_shot(() => {
    expect run_command("build cut").exit_code == 0
    expect run_command("done cut 1 all").exit_code == 0
    approve_retake()
    expect run_command("build cut").exit_code == 0
    remove_file("cut/frames/redo.txt")
    expect run_command("done cut 1 3-4")
      == printed(["Recorded: frame 3", "Changed since build 1: frame 4"])
    expect still_to_do() == "Combine: frames 2, 4"

    remove_from_shot("frames")
    expect run_command("build cut").exit_code == 0
    expect run_command("todo cut") == printed(["Build 1 ends at frame 5.", "Combine: frames 1-5"])
  })
}

test "a shot that was built before there were marks takes reports on its last build"
    with scenarios {
  with_shot(() => {
    write_file("cut/sheet.txt", "frames 1\nlayer A\n1 for 1")
    write_file("cut/batches/first/A/1.png", "a1\n")
    make_build_folder("frames", :whole)
    record = record_of("first", "A", "1").replace(`"number":1`, `"number":3`)
    write_file("cut/frames/.build.json", record)
    expect run_command("todo cut") == printed(["Build 3 ends at frame 1.", "Combine: frame 1"])
    expect run_command("done cut 2 all")
      == printed(["Recorded: nothing", "Changed since build 2: frame 1"])
    expect run_command("done cut 3 all") == printed(["Recorded: frame 1"])
    expect still_to_do() == "Combine: nothing"
  })
}

type Drift = frames_removed | set_aside | link_removed | retake | sent_again | edited

test "todo and done say to build first if the shot isn't up to date" with scenarios {
  with_shot(() => {
    expect run_command("build cut").exit_code == 0
    match each(Drift.all) {
      :frames_removed => remove_from_shot("frames")
      :set_aside => set_frames_aside()
      :link_removed => remove_from_shot("frames/A/0003.png")
      :retake => approve_retake()
      :sent_again => {
        approve_retake()
        write_file("cut/batches/fix/A/2.png", "mouth open")
      }
      :edited => write_file("cut/blank.png", "wider")
    }

    before = shot_on_disk()
    expect run_command(each("todo cut", "todo cut 9", "done cut 1 all"))
      == refused(2, [build_first])
    expect shot_on_disk() == before
  })
}

test "todo and done fail as plan does on a faulty shot, a visible stray or a damaged record"
    with scenarios {
  with_shot(() => {
    write_file("cut/sheet.txt", "frames 1\nlayer A\nblank for 1")
    remove_from_shot("batches")
    expect run_command("build cut").exit_code == 0
    (path, exit_code) = each(
      ("blank.png", 1),
      ("sheet.txt", 2),
      ("batches", 2),
      ("frames/mine.png", 2),
      ("frames/.build.json", 2),
    )

    write_file("cut/{path}", "")
    (plan, before) = (run_command("plan cut"), shot_on_disk())
    expect plan.exit_code == exit_code and plan.stdout == ""
    expect run_command(each("todo cut", "done cut 1 all", "done cut x", "done cut 9 3-2")) == plan
    expect run_command("todo cut 3-2") == plan
    expect shot_on_disk() == before
  })
}

test "a bad BUILD or FRAMES records nothing" with scenarios {
  with_shot(() => {
    expect run_command("build cut").exit_code == 0
    before = shot_on_disk()
    rest = each("", "1", "1 ''", "0 all", "2 all", "-1 1", "1 1 x", "1 1 -2", "1 1 3-2", "1 1-6")
    result = run_command("done cut {rest}")
    expect result.exit_code == 2 and result.stdout == "" and result.stderr != ""
    expect shot_on_disk() == before
  })
}

test "todo refuses a bad FRAMES as done does" with scenarios {
  with_shot(() => {
    expect run_command("build cut").exit_code == 0
    for words in ["''", "' '", ",", "x", "-2", "1 3-2", "0", "1-6", "all 1"] {
      result = run_command("todo cut {words}")
      expect result.exit_code == 2 and result.stdout == ""
      expect result == run_command("done cut 1 {words}")
    }
  })
}
