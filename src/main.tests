// These tests run the real main on a simulated machine.
import server/scenarios { CommandResult, remove_file, run_command, write_file }

const timing = """
  frames 5
  layer BG
    sky for 5
  layer A
    repeat for 4
      1 for 1
      2 for 1
    end
    blank for 1
  """

const first_approvals = "first BG sky\nfirst A 1..2\n"

// Runs a test on a machine with one shot, in the folder `cut`.
fn with_shot(scene: fn()) {
  files: [(Str, [u8])] = [
    ("cut/sheet.txt", timing),
    ("cut/approved.txt", first_approvals),
    ("cut/blank.png", "clear"),
    ("cut/batches/first/BG/sky.png", "sky"),
    ("cut/batches/first/A/1.png", "mouth shut"),
    ("cut/batches/first/A/2.png", "mouth open"),
  ]

  scenarios.run(main, autostart: false, files: files, scene)
}

fn printed(lines: [Str]) -> CommandResult { CommandResult { stdout: lines.join("\n") + "\n" } }

fn refused(exit_code: Int, lines: [Str]) -> CommandResult {
  CommandResult { exit_code, stderr: "retake: {lines.join("\n")}\n" }
}

test "there's a link for every frame of every layer" with scenarios {
  with_shot(() => {
    expect run_command("links cut") == printed([
      "frames/BG/0001.png -> batches/first/BG/sky.png",
      "frames/BG/0002.png -> batches/first/BG/sky.png",
      "frames/BG/0003.png -> batches/first/BG/sky.png",
      "frames/BG/0004.png -> batches/first/BG/sky.png",
      "frames/BG/0005.png -> batches/first/BG/sky.png",
      "frames/A/0001.png -> batches/first/A/1.png",
      "frames/A/0002.png -> batches/first/A/2.png",
      "frames/A/0003.png -> batches/first/A/1.png",
      "frames/A/0004.png -> batches/first/A/2.png",
      "frames/A/0005.png -> blank.png",
    ])
  })
}

test "a picture that's missing, empty or not approved blocks the shot" with scenarios {
  with_shot(() => {
    write_file("cut/approved.txt", "first A 1..2\nfix A 2")
    write_file("cut/batches/first/A/1.png", "")
    remove_file("cut/blank.png")
    expect run_command("links cut") == refused(1, [
      "the shot is blocked",
      "  layer BG, frames 1-5: drawing sky isn't approved",
      "  layer A, frames 1, 3: batches/first/A/1.png is missing or empty",
      "  layer A, frames 2, 4: batches/fix/A/2.png is missing or empty",
      "  layer A, frame 5: blank.png is missing or empty",
    ])
  })
}

test "a mistake is reported with its file and line" with scenarios {
  with_shot(() => {
    write_file("cut/approved.txt", "\nfirst A")
    expect run_command("links cut")
      == refused(2, ["cut/approved.txt:2: expected 'BATCH LAYER DRAWING...'"])
    write_file("cut/sheet.txt", "frames 5")
    expect run_command("links cut") == refused(2, ["cut/sheet.txt: the sheet has no layers"])
    expect run_command("links other") == refused(2, ["other: no such file or folder"])
    expect run_command("").exit_code == 2
  })
}
