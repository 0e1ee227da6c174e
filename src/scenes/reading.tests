// Reading a shot's files: its links, what blocks it, and mistakes.
import io
import server/scenarios { main_host, remove_file, run_command, write_file }
import ../main { printed, refused, remove_from_shot, with_shot }

test "there's a link for every frame of every layer" with scenarios {
  with_shot(() => {
    expect run_command("links cut") == printed([
      "frames/BG/0001.png -> batches/first/BG/sky.png",
      "frames/BG/0002.png -> batches/first/BG/sky.png",
      "frames/BG/0003.png -> batches/first/BG/sky.png",
      "frames/BG/0004.png -> batches/first/BG/sky.png",
      "frames/BG/0005.png -> batches/first/BG/sky.png",
      "frames/A/0001.png -> batches/first/A/1.png",
      "frames/A/0002.png -> batches/first/A/2.png",
      "frames/A/0003.png -> batches/first/A/1.png",
      "frames/A/0004.png -> batches/first/A/2.png",
      "frames/A/0005.png -> blank.png",
    ])
  })
}

test "a picture that's missing, empty or not approved blocks the shot" with scenarios {
  with_shot(() => {
    write_file("cut/approved.txt", "first A 1..2\nfix A 2")
    write_file("cut/batches/first/A/1.png", "")
    remove_file("cut/blank.png")
    expect run_command("links cut") == refused(1, [
      "the shot is blocked",
      "  layer BG, frames 1-5: drawing sky isn't approved",
      "  layer A, frames 1, 3: batches/first/A/1.png is missing or empty",
      "  layer A, frames 2, 4: batches/fix/A/2.png is missing or empty",
      "  layer A, frame 5: blank.png is missing or empty",
    ])
  })
}

test "a folder in a picture's place is an error, but only if the sheet uses it" with scenarios {
  with_shot(() => {
    path = each("cut/blank.png", "cut/batches/first/A/2.png")
    remove_file(path)
    write_file("{path}/inside", "ink")
    result = run_command("build cut")
    expect result.exit_code == 2 and result.stderr.starts_with("retake: {path}: ")

    write_file("cut/sheet.txt", "frames 1\nlayer A\n1 for 1")
    expect run_command("build cut").exit_code == 0
  })
}

test "a shot of blanks needs no batches" with scenarios {
  with_shot(() => {
    main_host().run_function(() => io.remove_tree("cut/batches"))
    write_file("cut/sheet.txt", "frames 2\nlayer A\nblank for 2")
    write_file("cut/approved.txt", "")
    expect run_command("build cut")
      == printed(["layer A, frames 1-2: add blank.png", "Combine: frames 1-2", "Made build 1."])
  })
}

test "a mistake is reported with its file and line" with scenarios {
  with_shot(() => {
    write_file("cut/approved.txt", "\nfirst A")
    expect run_command("links cut")
      == refused(2, ["cut/approved.txt:2: expected 'BATCH LAYER DRAWING...'"])
    write_file("cut/sheet.txt", "frames 5")
    expect run_command("links cut") == refused(2, ["cut/sheet.txt: the sheet has no layers"])
    expect run_command("links other") == refused(2, ["other: no such file or folder"])
    expect run_command("").exit_code == 2
  })
}

test "a fault in the shot is reported before one in the frames folder" with scenarios {
  with_shot(() => {
    write_file("cut/sheet.txt", "frames 1\nlayer A\nblank for 1")
    remove_from_shot("batches")
    expect run_command("build cut").exit_code == 0
    command = each("plan cut", "build cut", "todo cut", "done cut 1 all")
    at_fault = each("blank.png", "sheet.txt", "batches")
    write_file("cut/{at_fault}", "")
    alone = run_command(command)
    expect alone.exit_code != 0 and alone.stderr.contains(at_fault)

    write_file("cut/frames/{each("mine.png", ".build.json")}", "")
    expect run_command(command) == alone
  })
}
