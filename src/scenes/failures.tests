// Kills, power cuts, failing disks and closed pipes.
import server/scenarios { check_all_or_nothing, main_host, run_command, start_command, write_file }
import ../main {
  approve_retake, first_approvals, main_with_compare, names_in_shot, pictures, printed,
  run_failing_every_call, still_to_do, try_with_and_without_swaps, with_reports, with_shot,
  with_shot_and_program,
}

// `plan` shows the state, since it reads the record and checks every link against it.
test "whatever fails, a first build is made whole or not at all" with scenarios {
  with_shot(() => check_all_or_nothing("build cut", reads: ["plan cut"]))
}

test "whatever fails, a retake is swapped in whole or not at all" with scenarios {
  with_shot(() => {
    main_host().edit_disk(disk => disk.supports_swaps = true)
    expect run_command("build cut").exit_code == 0
    approve_retake()
    check_all_or_nothing("build cut", reads: ["plan cut"])
  })
}

// Here a crash may leave the old build set aside, and it has to be whole there too.
test "whatever fails on a disk that can't swap, a retake goes in whole or not at all"
    with scenarios {
  with_shot_and_program(main_with_compare, () => {
    main_host().edit_disk(disk => disk.supports_swaps = false)
    expect run_command("build cut").exit_code == 0
    approve_retake()
    expect run_command("compare cut") == run_command("plan cut")
    check_all_or_nothing("build cut", reads: ["compare cut"])
  })
}

// This looks through the links, since `plan` also accepts a folder that has been set aside.
test "whichever call to the disk fails, a build leaves whole frames to combine" with scenarios {
  with_shot(() => {
    try_with_and_without_swaps()
    write_file("cut/sheet.txt", "frames 2\nlayer A\n2 for 2")
    expect run_command("build cut").exit_code == 0
    approve_retake()

    exit_code = run_failing_every_call("build cut").exit_code
    expect names_in_shot().words().has("frames")
    expect (exit_code, pictures("A")) is (0 | 2, "mouth wide, mouth wide")
      | (2, "mouth open, mouth open")
  })
}

test "whatever fails, a build or its retry says which frames to combine" with scenarios {
  with_shot(() => {
    write_file("cut/sheet.txt", "frames 1\nlayer A\n2 for 1")
    expect run_command("build cut").exit_code == 0
    approve_retake()
    attempt = simulate(() => run_command("build cut"))
    retry = run_command("build cut")
    expect retry.exit_code == 0
    expect (attempt.stdout + retry.stdout).contains("Combine: frame 1\n")
  })
}

test "a build whose reader has gone changes nothing, and says so" with scenarios {
  with_shot(() => {
    build = start_command("build cut")
    build.close_output()
    expect build.wait_for_exit(1m) == 2
    expect build.stderr().starts_with("retake: nothing was built")
    expect names_in_shot() == "approved.txt batches blank.png sheet.txt"
  })
}

test "the other commands end quietly if their reader has gone" with scenarios {
  with_shot(() => {
    command = start_command("{each("plan", "links")} cut")
    command.close_output()
    expect command.wait_for_exit(1m) == 141 and command.stderr() == ""
  })
}

test "whatever fails, a report is recorded whole or not at all" with scenarios {
  with_reports(() => {
    check_all_or_nothing(each("done cut 2 3", "done cut 1 2-3"), reads: ["todo cut", "plan cut"])
  })
}

test "whatever fails, a build loses no report" with scenarios {
  with_reports(() => {
    approve_retake()
    _ = simulate(() => run_command("build cut"))
    write_file("cut/approved.txt", first_approvals)
    expect run_command("build cut").exit_code == 0
    expect still_to_do() == "Combine: frame 3"
  })
}

test "whatever stops a report, the next build clears up after it" with scenarios {
  with_reports(() => {
    _ = simulate(() => run_command("done cut 2 3"))
    expect run_command("build cut") == printed(["Up to date."])
    expect names_in_shot() == "approved.txt batches blank.png frames sheet.txt"
  })
}

test "whichever call to the disk fails, done records and prints only if it succeeds"
    with scenarios {
  with_reports(() => {
    result = run_failing_every_call("done cut 2 3")
    if result.exit_code == 0 {
      expect (result.stdout, still_to_do()) == ("Recorded: frame 3\n", "Combine: nothing")
    } else {
      expect (result.exit_code, result.stdout, still_to_do()) == (2, "", "Combine: frame 3")
    }
  })
}

test "a report whose reader has gone records nothing" with scenarios {
  with_reports(() => {
    command = start_command("done cut 2 3")
    command.close_output()
    expect command.wait_for_exit(1m) == 141 and command.stderr() == ""
    expect still_to_do() == "Combine: frame 3"
  })
}

test "a report on a build that was cut short survives a power cut" with scenarios {
  with_reports(() => {
    approve_retake()
    _ = simulate(() => run_command("build cut"))
    if run_command("done cut 3 all").exit_code == 0 {
      scenarios.power_loss()
      expect still_to_do() == "Combine: nothing"
    }
  })
}
