// The notes on takes that are misnamed or aren't approved.
import file_details
import server/scenarios { main_host, run_command, write_file }
import ../main { first_approvals, printed, remove_from_shot, with_shot, with_talking_shot }

test "a retake that isn't approved, or is approved under the wrong name, is pointed out"
    with scenarios {
  with_shot(() => {
    expect run_command("build cut").exit_code == 0
    for file in ["A/2.png", "A/3.png", "A/2.txt", "C/2.png", "memo.txt"] {
      write_file("cut/batches/fix/{file}", "new")
    }

    write_file("cut/approved.txt", "{first_approvals}fix a 2\nfix A 01..02\n")
    expect run_command("{each("plan", "build")} cut") == printed([
      "Note: approved.txt:3: no frame uses a 2",
      "Note: approved.txt:4: no frame uses A 01..02",
      "Note: batches/fix/A/2.png isn't approved",
      "Up to date.",
    ])
  })
}

test "a misnamed retake gets a note, and blocks nothing" with scenarios {
  with_talking_shot(() => {
    remove_from_shot("frames")
    changes = run_command("plan cut").stdout
    write_file("cut/batches/fix1/A/2.PNG", "better")
    expect run_command("build cut")
      == printed(["Note: batches/fix1/A/2.PNG is misnamed", "{changes}Made build 1."])

    for file in ["2027.01.08/A/2.png", "2027.01.08/A/9.png", "fix 2/A/2.png"] {
      write_file("cut/batches/{file}", "better")
    }

    for file in ["1.png", "3.png", "02.png", "2.psd", "3.PNG/inside"] {
      write_file("cut/batches/fix1/A/{file}", "better")
    }

    expect run_command("plan cut") == printed([
      "Note: batches/2027.01.08/A/2.png is misnamed",
      "Note: batches/fix 2/A/2.png is misnamed",
      "Note: batches/fix1/A/1.png isn't approved",
      "Note: batches/fix1/A/2.PNG is misnamed",
      "Note: batches/fix1/A/3.png isn't approved",
      "Up to date.",
    ])
  })
}

// Delivers a take of a drawing that the sheet uses. It has to get one note, on one line, which
// calls it misnamed unless a line of approved.txt would swap it in.
fn expect_note_on_take(batch: Str, ending: Str) {
  expect run_command("build cut").exit_code == 0
  path = "batches/{batch}/A/2.{ending}"
  write_file("cut/{path}", "new")
  shown = run_command("plan cut").stdout
  (note, rest) = shown.cut('\n')
  expect rest == "Up to date.\n"
  expect not note.char_list().any(c => c.is_unsafe_to_print())

  // The line is indented, so that a byte order mark in the name isn't taken for the file's.
  write_file("cut/approved.txt", "{first_approvals} {batch} A 2\n")
  can_be_approved = run_command("links cut").stdout.contains("-> {path}\n")
  slip = if can_be_approved { "isn't approved" } else { "is misnamed" }
  if batch.char_list().any(c => c.is_unsafe_to_print()) {
    expect note.starts_with("Note: batches/") and note.ends_with("/A/2.{ending} {slip}")
  } else {
    expect note == "Note: {path} {slip}"
  }
}

test "no take goes unmentioned, whatever its batch is called" (word: Text) with scenarios {
  with_shot(() => {
    // A disk allows neither of these characters in a name, nor a very long one.
    name = word.first_bytes(40).replace("/", "").replace("\u{0}", "")
    expect_note_on_take("{name}2", "png")
  })
}

test "no take goes unmentioned for an odd character, or the case of its ending" with scenarios {
  with_shot(() => {
    mark = each("", "_", "リ", ".", " ", "\u{3000}", "#", "＃", "\\", "\n", "\u{1b}", "\u{2028}")
    expect_note_on_take(each("fix{mark}2", "{mark}fix"), each("png", "PNG", "pNg"))
  })
}

test "a batch that can't be listed doesn't stop a shot that doesn't need it" with scenarios {
  with_shot(() => {
    write_file("cut/batches/fix/A/2.png", "new")
    main_host().run_function(() => file_details.chmod("cut/batches/fix", 0))
    result = run_command("build cut")
    expect result.exit_code == 0
    expect result.stdout.starts_with("Note: cut/batches/fix: access is denied\n")
  })
}

test "a batch's name can't send commands to the terminal" with scenarios {
  with_shot(() => {
    mark = each("\u{1b}", "\r", "\u{9b}", "\u{202e}")
    write_file("cut/batches/fix{mark}c/A/2.png", "new")
    main_host().run_function(() => file_details.chmod("cut/batches/fix{mark}c", 0))
    shown = run_command("plan cut").stdout
    expect shown.starts_with("Note: cut/batches/fix") and not shown.contains(mark)
  })
}

test "a line break in a misnamed take's path is shown as an escape" with scenarios {
  with_shot(() => {
    write_file("cut/batches/fix\n2/A/2.png", "new")
    expect run_command("plan cut").stdout.lines()[0]
      == `Note: batches/fix\u{a}2/A/2.png is misnamed`
  })
}
