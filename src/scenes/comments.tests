// Comments that start with a wide ＃.
import file_details
import io
import server/scenarios { CommandResult, main_host, remove_file, run_command, write_file }
import ../main { pictures, printed, record_of, refused, with_shot }

// Batch `first` has drawings 1 to 3 of layer A, and batch `fix` has retakes of 2 and 3.
fn deliver_two_retakes() {
  write_file("cut/sheet.txt", "frames 6\nlayer A\n1 for 2\n2 for 2\n3 for 2\n")
  for drawing in 1..=3 {
    write_file("cut/batches/first/A/{drawing}.png", "a{drawing}\n")
  }

  for drawing in 2..=3 {
    write_file("cut/batches/fix/A/{drawing}.png", "b{drawing}\n")
  }
}

test "a wide ＃ starts a comment in both files, even in the middle of a word" with scenarios {
  with_shot(() => {
    deliver_two_retakes()
    write_file("cut/approved.txt", "first A 1..3\n")
    note = "Note: batches/fix/A/3.png isn't approved"
    expect run_command("build cut") == printed([
      "Note: batches/fix/A/2.png isn't approved",
      note,
      "layer A, frames 1-2: add batches/first/A/1.png",
      "layer A, frames 3-4: add batches/first/A/2.png",
      "layer A, frames 5-6: add batches/first/A/3.png",
      "Combine: frames 1-6",
      "Made build 1.",
    ])

    write_file("cut/approved.txt", "first A 1..3\nfix A 2\u{3000}＃\u{3000}3\u{3000}はまだ\n")
    change = "layer A, frames 3-4: batches/fix/A/2.png replaces batches/first/A/2.png"
    expect run_command("plan cut") == printed([note, change, "Combine: frames 3-4"])

    write_file(
      "cut/approved.txt",
      "＃リテイク\nfirst A 1..3＃初回\nfix A 2＃監督OK # 3\n＃fix A 3\n",
    )
    expect run_command("build cut")
      == printed([note, change, "Combine: frames 3-4", "Made build 2."])

    write_file(
      "cut/sheet.txt",
      """
        ＃カット42
        frames 4\u{3000}＃\u{3000}短縮
        layer A＃口
        repeat 2 times＃口パク
        2 for 1 # 開き ＃ 1
        ＃1 for 1
        3 for 1＃閉じ
        end\u{3000}＃
        """,
    )
    expect run_command("links cut") == printed([
      "frames/A/0001.png -> batches/fix/A/2.png",
      "frames/A/0002.png -> batches/first/A/3.png",
      "frames/A/0003.png -> batches/fix/A/2.png",
      "frames/A/0004.png -> batches/first/A/3.png",
    ])
  })
}

test "what follows a wide ＃ can't approve a drawing or finish a line" with scenarios {
  with_shot(() => {
    deliver_two_retakes()
    write_file("cut/approved.txt", "first A 1 2\u{3000}＃\u{3000}3\n")
    expect run_command("build cut")
      == refused(1, ["the shot is blocked", "  layer A, frames 5-6: drawing 3 isn't approved"])

    write_file("cut/approved.txt", "first A 1..3\nfix＃2 A 2\n")
    expect run_command("plan cut")
      == refused(2, ["cut/approved.txt:2: expected 'BATCH LAYER DRAWING...'"])
  })
}

test "a shot that was built with a wide ＃ in a name opens once that's renamed" with scenarios {
  with_shot(() => {
    (batch, layer, drawing) = each(("fix＃1", "A", "1"), ("fix1", "A＃", "1"), ("fix1", "A", "＃1"))
    was = "batches/{batch}/{layer}/{drawing}.png"
    link = "frames/{layer}/0001.png"
    write_file("cut/frames/.build.json", record_of(batch, layer, drawing))
    has_link = each(true, false)
    if has_link {
      main_host().run_function(() => {
        cut = io.Folder.open_to_edit("cut")
        cut.make_folders("frames/{layer}")
        file_details.make_symlink_below(cut, link, "../../{was}")
      })
    }

    write_file("cut/sheet.txt", "frames 1\nlayer A\n1 for 1\n")
    write_file("cut/approved.txt", "fix1 A 1\n")
    write_file("cut/batches/fix1/A/1.png", "a1\n")
    remove_file("cut/batches/first/A/1.png")
    changes = if layer == "A" {
      "layer A, frame 1: batches/fix1/A/1.png replaces {was}\n"
    } else {
      "layer A, frame 1: add batches/fix1/A/1.png\nlayer {layer}, frame 1: remove {was}\n"
    }

    mends = if has_link { "" } else { "{link} was removed or changed by hand\n" }
    stale = if has_link and layer == "A" { "nothing" } else { "frame 1" }
    expect run_command("build cut")
      == CommandResult { stdout: "{changes}{mends}Combine: {stale}\nMade build 2.\n" }
    expect pictures("A") == "a1\n"
    expect run_command("plan cut") == printed(["Up to date."])
  })
}
