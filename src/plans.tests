const timing = "frames 4\nlayer A\n1 for 2\n2 for 1\nblank for 1"

// An inventory of layer A, from words such as "first/1".
fn inventory(files: Str, blank: Digest? = "clear") -> Inventory {
  var drawings = Map<Delivery, Digest>()
  for file in files.words() {
    (batch, drawing) = file.cut('/')
    drawings[Delivery { batch, layer: "A", drawing: drawing else panic("no slash") }] = file
  }

  Inventory { drawings, blank }
}

fn links(approved: Str, found: Inventory) -> Text {
  made = plan(sheet.parse(timing), approvals.parse(approved), found) else return "blocked"
  words = List.filled_by(made.frames, at => match made.tracks[0].link(at) {
    :blank => "."
    :drawing(drawing, chosen) => "{chosen.batch}/{drawing}"
  })

  words.join(" ")
}

test "a retake is used once it's approved" {
  found = inventory("first/1 first/2 fix/2")
  expect links("first A 1 2", found) == "first/1 first/1 first/2 ."
  expect links("first A 1 2\nfix A 2", found) == "first/1 first/1 fix/2 ."
}

test "a missing drawing isn't covered by the one before it, or by an older take" {
  expect links("first A 1 2", inventory("first/1")) == "blocked"
  expect links("first A 1", inventory("first/1 first/2")) == "blocked"
  expect links("first A 1 2\nfix A 2", inventory("first/1 first/2")) == "blocked"
}

test "a take that has been replaced needn't be there" {
  expect links("first A 1 2\nfix A 2", inventory("first/1 fix/2")) == "first/1 first/1 fix/2 ."
}

test "a blank frame needs the blank picture" {
  expect links("first A 1 2", inventory("first/1 first/2", blank: none)) == "blocked"
}
