// What file browsers leave behind stops nothing, and may be dropped.
import server/scenarios { CommandResult, read_file, run_command, write_file }
import ../main {
  approve_retake, first_approvals, interrupt_at_every_moment, names_in_shot, printed,
  remove_from_shot, stopped_by, try_with_and_without_swaps, with_shot, with_talking_shot,
}

test "litter is dropped from any folder of links" with scenarios {
  with_shot(() => {
    try_with_and_without_swaps()
    expect run_command("build cut").exit_code == 0
    path = "cut/{each("frames", "frames/A")}/{each(".DS_Store", "Thumbs.db")}"
    write_file(path, "icons")
    expect run_command("plan cut") == printed(["Up to date."])

    approve_retake()
    expect run_command("build cut").exit_code == 0
    expect read_file(path) is none
    expect names_in_shot() == "approved.txt batches blank.png frames sheet.txt"
  })
}

test "what only looks like litter stops a plan and a build" with scenarios {
  with_shot(() => {
    expect run_command("build cut").exit_code == 0
    approve_retake()
    (stranger, inside) =
      each(("A/old.DS_Store", ""), ("Thumbs.db.png", ""), ("Thumbs.db", "/1.png"))
    write_file("cut/frames/{stranger}{inside}", "painted")
    expect run_command("{each("plan", "build")} cut") == stopped_by("cut/frames/{stranger}")
    expect read_file("cut/frames/{stranger}{inside}") == "painted"
  })
}

test "browsing the frames folder doesn't stop the work" with scenarios {
  with_talking_shot(() => {
    for file in ["desktop.ini", "A/._0001.png", "._.DS_Store"] {
      write_file("cut/frames/{file}", "x")
    }

    expect run_command("plan cut") == printed(["Up to date."])
    write_file("cut/batches/fix1/A/3.png", "better")
    write_file("cut/approved.txt", "first BG sky\nfirst A 1..3\nfix1 A 3\n")
    expect run_command("build cut") == printed([
      "layer A, frames 20-24: batches/fix1/A/3.png replaces batches/first/A/3.png",
      "Combine: frames 20-24",
      "Made build 2.",
    ])

    swap_file = "cut/frames/.redo.txt.swp"
    write_file(swap_file, "unsaved")
    expect run_command("done cut 1 all")
      == printed(["Recorded: frames 1-19", "Changed since build 1: frames 20-24"])
    expect run_command("todo cut --copy") == printed([
      "Build 2 ends at frame 24.",
      "Combine: frame 20",
      "Copy frame 20 to frames 21-24",
    ])
    expect run_command("build cut") == stopped_by(swap_file)
    expect read_file(swap_file) == "unsaved"
  })
}

// What each command says as a retake is built and reported.
fn answers_through_a_retake() -> List<CommandResult> {
  var answers = ["plan cut", "done cut 1 1-2", "todo cut"].map(command => run_command(command))
  approve_retake()
  for command in ["plan cut", "build cut", "done cut 2 4", "todo cut"] {
    answers.push(run_command(command))
  }

  answers
}

test "litter changes no answer, wherever it is" with scenarios {
  with_shot(() => {
    expect run_command("build cut").exit_code == 0
    expected = answers_through_a_retake()

    for path in ["frames", "batches/fix"] { remove_from_shot(path) }
    write_file("cut/approved.txt", first_approvals)
    expect run_command("build cut").exit_code == 0
    folder = each("frames", "frames/A", ".frames.new", ".frames.old/A", "batches", "batches/fix/A")
    name = each(".DS_Store", "Thumbs.db", "desktop.ini", "._", "._2.png", "._.build.json")
    write_file("cut/{folder}/{name}", "icons")
    expect answers_through_a_retake() == expected
  })
}

// A file browser that has the frames folder open follows it to .frames.new.
test "litter that's left at any moment of a build doesn't stop it" with scenarios {
  with_shot(() => {
    write_file("cut/sheet.txt", "frames 1\nlayer A\n2 for 1")
    expect run_command("build cut").exit_code == 0
    approve_retake()

    path = "cut/{each("frames", ".frames.new", ".frames.new/A")}/Thumbs.db"
    (result, _) =
      interrupt_at_every_moment(() => run_command("build cut"), () => write_file(path, "icons"))
    expect (result.exit_code, result.stderr) == (0, "")
  })
}
