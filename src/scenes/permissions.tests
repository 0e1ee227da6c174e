// Modes and umasks, for a shot that several users share.
import file_details
import server/scenarios { main_host, run_command, start_command, write_file }
import ../main { approve_retake, printed, with_reports }

fn record_mode() -> Int? {
  main_host().run_function(() => file_details.metadata("cut/frames/.build.json", false)?.mode)
}

fn set_record_mode(mode: Int) {
  main_host().run_function(() => file_details.chmod("cut/frames/.build.json", mode))
}

test "a report leaves the record's mode as it was, whatever the umask" with scenarios {
  with_reports(() => {
    mode = each(0o664, 0o600, 0o444, 0o2664)
    set_record_mode(mode)
    umask = each(0o077, 0)
    main_host().edit_disk(disk => disk.default_umask = umask)
    if each(false, true) { write_file("cut/.frames.new/.build.json", "left by a crash") }
    if each(false, true) { write_file("cut/.frames.new/mine.png", "painted") }

    is_taken_back = each(false, true)
    command = start_command("done cut 2 3")
    if is_taken_back { command.close_output() }
    expect command.wait_for_exit(1m) == if is_taken_back { 141 } else { 0 }
    expect record_mode() == mode
  })
}

test "a report keeps the mode even if its user isn't in the record's group" with scenarios {
  with_reports(() => {
    set_record_mode(0o664)
    main_host().edit_disk(disk => {
      disk.default_umask = 0o077
      disk.user = 1001
      disk.group = 1001
    })

    expect run_command("done cut 2 3") == printed(["Recorded: frame 3"])
    expect record_mode() == 0o664
  })
}

test "a report that fails on a full disk doesn't lock other users out" with scenarios {
  with_reports(() => {
    free_bytes = main_host().edit_disk(disk => replace(edit disk.free_bytes, 0))
    expect run_command("done cut 2 3").exit_code == 2
    main_host().edit_disk(disk => disk.free_bytes = free_bytes)

    // This is how the folder that it left looks to another user, if its umask was 077.
    main_host().run_function(() => file_details.chmod("cut/.frames.new", 0))
    expect run_command(each("done cut 2 3", "build cut")).exit_code == 0
  })
}

test "a build follows its user's umask" with scenarios {
  with_reports(() => {
    set_record_mode(0o664)
    approve_retake()
    main_host().edit_disk(disk => disk.default_umask = 0o027)
    expect run_command("build cut").exit_code == 0
    expect record_mode() == 0o640
  })
}
