// What `plan` and `build` say and make, on a sound disk.
import codec
import file_details
import io
import sha256
import server/scenarios { main_host, read_file, remove_file, run_command, write_file }
import ../main {
  approve_retake, first_pictures, names_in_shot, pictures, printed, refused, retake_pictures,
  try_with_and_without_swaps, with_shot,
}

test "a build links every frame, and the next swaps in a retake" with scenarios {
  with_shot(() => {
    try_with_and_without_swaps()
    expect run_command("build cut").exit_code == 0
    expect pictures("A") == first_pictures
    expect run_command("build cut") == printed(["Up to date."])

    approve_retake()
    expect run_command("build cut").exit_code == 0
    expect pictures("A") == retake_pictures
    expect pictures("BG") == "sky, sky, sky, sky, sky"
    expect read_file("cut/batches/first/A/2.png") == "mouth open"
    expect names_in_shot() == "approved.txt batches blank.png frames sheet.txt"
  })
}

test "a preview changes nothing, and says what the build then does" with scenarios {
  with_shot(() => {
    expect run_command("plan cut") == printed([
      "layer BG, frames 1-5: add batches/first/BG/sky.png",
      "layer A, frames 1, 3: add batches/first/A/1.png",
      "layer A, frames 2, 4: add batches/first/A/2.png",
      "layer A, frame 5: add blank.png",
      "Combine: frames 1-5",
    ])
    expect names_in_shot() == "approved.txt batches blank.png sheet.txt"
    expect run_command("build cut").exit_code == 0

    approve_retake()
    change = "layer A, frames 2, 4: batches/fix/A/2.png replaces batches/first/A/2.png"
    expect run_command("plan cut") == printed([change, "Combine: frames 2, 4"])
    expect pictures("A") == first_pictures
    expect run_command("build cut") == printed([change, "Combine: frames 2, 4", "Made build 2."])
    expect run_command("plan cut") == printed(["Up to date."])
  })
}

test "a blocked shot keeps its last build" with scenarios {
  with_shot(() => {
    expect run_command("build cut").exit_code == 0
    approve_retake()
    remove_file("cut/batches/fix/A/2.png")
    expect run_command("build cut").exit_code == 1
    expect pictures("A") == first_pictures
  })
}

fn names_in_layer(layer: Str) -> Text {
  main_host().run_function(() => io.list_names("cut/frames/{layer}").join(" "))
}

test "the sheet's format names every link and picture, and can change" with scenarios {
  with_shot(() => {
    expect run_command("build cut").exit_code == 0
    write_file("cut/sheet.txt", "format tga\nframes 2\nlayer A\n1 for 1\nblank for 1")
    write_file("cut/approved.txt", "first A 1")
    expect run_command("build cut") == refused(1, [
      "the shot is blocked",
      "  layer A, frame 1: batches/first/A/1.tga is missing or empty",
      "  layer A, frame 2: blank.tga is missing or empty",
    ])

    write_file("cut/batches/first/A/1.tga", "shut in tga")
    write_file("cut/blank.tga", "clear in tga")
    expect run_command("links cut")
      == printed(["frames/A/0001.tga -> batches/first/A/1.tga", "frames/A/0002.tga -> blank.tga"])
    expect run_command("build cut").stdout.contains("Combine: frames 1-2\n")
    expect names_in_layer("A") == "0001.tga 0002.tga"
    expect pictures("A") == "shut in tga, clear in tga"

    for extension in ["png", "tga"] { write_file("cut/batches/fix/A/1.{extension}", "new") }
    expect run_command("plan cut")
      == printed(["Note: batches/fix/A/1.tga isn't approved", "Up to date."])
  })
}

// A file is read in pieces of up to 64 KB, so this one takes several, and the last isn't full.
test "a change to any part of a large picture is noticed" with scenarios {
  with_shot(() => {
    var picture = List.filled(200_001, u8(7))
    (path, frames) = each(("batches/first/A/2.png", "frames 2, 4"), ("blank.png", "frame 5"))
    write_file("cut/{path}", picture)
    expect run_command("build cut").exit_code == 0

    picture[each(0, 65_536, 200_000)] = 8
    write_file("cut/{path}", picture)
    expect run_command("plan cut")
      == printed(["layer A, {frames}: {path} was edited", "Combine: {frames}"])
  })
}

test "a shorter shot leaves no links behind" with scenarios {
  with_shot(() => {
    expect run_command("build cut").exit_code == 0
    write_file("cut/sheet.txt", "frames 1\nlayer BG\nsky for 1\nlayer A\n1 for 1")
    expect run_command("build cut").stdout.contains("Combine: nothing\nDiscard: frames 2-5\n")
    expect pictures("A") == "mouth shut" and pictures("BG") == "sky"
  })
}

test "a link that was removed or pointed elsewhere is mended, and its frame redone" with scenarios {
  with_shot(() => {
    expect run_command("build cut").exit_code == 0
    main_host().run_function(() => {
      cut = io.Folder.open_to_edit("cut")
      cut.remove("frames/A/0001.png")
      cut.remove("frames/A/0004.png")
      file_details.make_symlink_below(cut, "frames/A/0004.png", "../../blank.png")
    })

    expect run_command("build cut") == printed([
      "frames/A/0001.png was removed or changed by hand",
      "frames/A/0004.png was removed or changed by hand",
      "Combine: frames 1, 4",
      "Made build 2.",
    ])
    expect pictures("A") == first_pictures
  })
}

test "a damaged record isn't trusted" with scenarios {
  with_shot(() => {
    expect run_command("build cut").exit_code == 0
    record = read_file("cut/frames/.build.json") else panic("it was just built")
    (was, now) = each(
      ("}", ""),
      (`"frames":5`, `"frames":6`),
      (`"number":1`, `"number":9223372036854775807`),
      (`"number":1`, `"number":-5`),
      (`"changed_in":1`, `"changed_in":2`),
      (`"changed_in":1`, `"changed_in":0`),
      (`"marks":[`, `"marks":[{"changed_in":1},`),
      (`"sky":`, `"sea":`),
      (`"BG"`, `".."`),
      (`"BG"`, `"A"`),
      ("\"blank\":\"{codec.hex(sha256.sha256("clear"))}\"", `"blank":null`),
    )

    write_file("cut/frames/.build.json", record.replace(was, now))
    if each(true, false) { approve_retake() }
    result = run_command("build cut")
    expect result.exit_code == 2 and result.stderr.contains(".build.json is damaged")
  })
}

test "each build's frames to combine are kept beside the links" with scenarios {
  with_shot(() => {
    expect run_command("build cut").exit_code == 0
    approve_retake()
    expect run_command("build cut").exit_code == 0
    expect run_command("build cut") == printed(["Up to date."])
    expect read_file("cut/frames/redo.txt")
      == "Build 1\n  Combine: frames 1-5\nBuild 2\n  Combine: frames 2, 4\n"
  })
}

test "the list starts again if it's removed, and keeps the frames to discard too" with scenarios {
  with_shot(() => {
    expect run_command("build cut").exit_code == 0
    approve_retake()
    expect run_command("build cut").exit_code == 0
    remove_file("cut/frames/redo.txt")
    write_file("cut/sheet.txt", "frames 2\nlayer BG\nsky for 2\nlayer A\n1 for 2")
    expect run_command("build cut").exit_code == 0
    expect read_file("cut/frames/redo.txt")
      == "Build 3\n  Combine: frame 2\n  Discard: frames 3-5\n"
  })
}

test "a list that was edited by hand gets the next build on a new line" with scenarios {
  with_shot(() => {
    expect run_command("build cut").exit_code == 0
    write_file("cut/frames/redo.txt", "Build 1\n  Combine: frames 4-5")
    approve_retake()
    expect run_command("build cut").exit_code == 0
    expect read_file("cut/frames/redo.txt")
      == "Build 1\n  Combine: frames 4-5\nBuild 2\n  Combine: frames 2, 4\n"
  })
}
