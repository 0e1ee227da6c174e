// Commands that run at the same time on one shot.
import sim
import server/scenarios { check_concurrent, run_command, start_command, write_file }
import ../main {
  approve_retake, interrupt_at_every_moment, make_build_folder, remove_from_shot, set_frames_aside,
  with_reports, with_shot,
}

test "a build that overlaps plan or another build acts as if one ran after the other"
    with scenarios {
  with_shot(() => {
    expect run_command("build cut").exit_code == 0
    approve_retake()
    (first, second) = each(("build", "build"), ("build", "plan"), ("plan", "build"))
    check_concurrent("{first} cut", "{second} cut", reads: ["plan cut"])
  })
}

test "two reports at once both count" with scenarios {
  with_reports(() => check_concurrent("done cut 2 3", "done cut 1 2", reads: ["todo cut"]))
}

test "a build that overlaps todo or done acts as if one ran after the other" with scenarios {
  with_reports(() => {
    approve_retake()
    other = each("todo cut", "done cut 2 3")
    (first, second) = each(("build cut", other), (other, "build cut"))
    check_concurrent(first, second, reads: ["todo cut"])
  })
}

// Counts the file operations at which a paused `watcher` keeps `writer` waiting, in a shot with
// this many drawings.
fn moments_in_the_way(watcher: Str, writer: Str, drawings: Int) -> Int {
  holds = List.filled_by(drawings, at => "{at + 1} for 1\n").join("")
  write_file("cut/sheet.txt", "frames {drawings}\nlayer A\n{holds}")
  write_file("cut/approved.txt", "first A 1..{drawings}")
  for drawing in 1..=drawings { write_file("cut/batches/first/A/{drawing}.png", "ink") }
  expect run_command("build cut").exit_code == 0

  var count = 0, operation = 1
  loop {
    (answer, paused) = sim.pause_at_file_operation(
      operation,
      1m,
      () => run_command(watcher),
      _ => {
        started = start_command(writer)
        (started, started.wait_for_exit(2s) is none)
      },
    )

    (writing, had_to_wait) = paused else return count
    expect answer.exit_code == 0 and writing.wait_for_exit(1m) == 0
    if had_to_wait { count += 1 }
    operation += 1
  }
}

test "plan and todo are only in the way for a moment, however large the shot is" with scenarios {
  with_shot(() => {
    (watcher, writer) = (each("plan cut", "todo cut"), each("build cut", "done cut 1 all"))
    expect moments_in_the_way(watcher, writer, 3) == moments_in_the_way(watcher, writer, 2)
  })
}

test "plan and todo never answer from a half-made build, whatever it starts from" with scenarios {
  set_time_limit(120s)
  with_reports(() => {
    approve_retake()
    start = each("no frames", "empty frames", "set aside")
    if start == "set aside" { set_frames_aside() } else { remove_from_shot("frames") }
    if start == "empty frames" { make_build_folder("frames", :empty) }

    watcher = each("plan cut", "todo cut")
    (first, second) = each(("build cut", watcher), (watcher, "build cut"))
    check_concurrent(first, second, reads: ["todo cut"])
  })
}

test "todo sees all of a report or none" with scenarios {
  with_reports(() => {
    (first, second) = each(("todo cut", "done cut 1 2-3"), ("done cut 1 2-3", "todo cut"))
    check_concurrent(first, second, reads: ["todo cut"])
  })
}

test "todo never sees a report that's then taken back" with scenarios {
  with_reports(() => {
    (exit_code, watcher) = interrupt_at_every_moment(
      () => {
        command = start_command("done cut 2 3")
        command.close_output()
        command.wait_for_exit(1m)
      },
      () => {
        started = start_command("todo cut")
        _ = started.wait_for_exit(200ms)
        started
      },
    )

    expect exit_code == 141
    if watcher is some(asked) {
      expect asked.wait_for_exit(1m) == 0 and asked.stdout().ends_with("Combine: frame 3\n")
    }
  })
}
