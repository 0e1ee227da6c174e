import ./arguments
import ./samples { plan_of }

test "every gap is listed once, with all of its frames" {
  timing = "frames 7\nlayer A\nrepeat 2 times\n1 for 1\n2 for 1\n3 for 1\nend\nblank for 1"
  drawings: Map<Delivery, Text> =
    Map.of_pairs([(Delivery { batch: "first", layer: "A", drawing: "1" }, "ink")])
  found = Inventory { drawings, blank: none }
  expect gaps(sheet.parse(timing), approvals.parse("first A 1..2"), found) == [
    "layer A, frames 2, 5: batches/first/A/2.png is missing or empty",
    "layer A, frames 3, 6: drawing 3 isn't approved",
    "layer A, frame 7: blank.png is missing or empty",
  ]
}

// The jobs that `todo FRAMES --copy` prints, when the frames that have an x in `combined` are
// right.
fn jobs_for(plan: Plan, combined: Str, asked: Str = "all") -> Text {
  build = progress.next_build(Inspection { last: none }, plan)
  reported = progress.take_report(build, 1, combined.bytes.map(sign => sign == 'x')).build
  outstanding(reported, arguments.frames([asked], plan.frames), true)[1..].join("; ")
}

fn copying(layers: Str, combined: Str) -> Text { jobs_for(plan_of(layers), combined) }

test copying {
  "A 1 1 1", "..."          => "Combine: frame 1; Copy frame 1 to frames 2-3"
  "A 1 1 1", "xxx"          => "Combine: nothing"
  "A 1 1 1 1", ".x.x"       => "Combine: nothing; Copy frame 2 to frames 1, 3"
  "A 1 2 2 1", "...x"       => "Combine: frame 2; Copy frame 2 to frame 3; Copy frame 4 to frame 1"
  "A . 1 .", "..."          => "Combine: frames 1-2; Copy frame 1 to frame 3"
  "A 1 1 1; B 1 2 .", "..." => "Combine: frames 1-3"
  "A 1 .; B . 1", ".."      => "Combine: frames 1-2"
}

fn copying_among(layers: Str, combined: Str, asked: Str) -> Text {
  jobs_for(plan_of(layers), combined, asked)
}

test copying_among {
  "A 1 1 1 1", "....", "1,3" => "Combine: frame 1; Copy frame 1 to frame 3"
  "A 1 1 1 1", "x...", "3-4" => "Combine: nothing; Copy frame 1 to frames 3-4"
  "A 1 1 1 1", "...x", "1-2" => "Combine: nothing; Copy frame 4 to frames 1-2"
  "A 1 1 1 1", "x.x.", "3-4" => "Combine: nothing; Copy frame 1 to frame 4"
  "A 1 1 2 2", "....", "3-4" => "Combine: frame 3; Copy frame 3 to frame 4"
  "A 1 1 2 2", "x...", "1"   => "Combine: nothing"
}

test "nothing is copied from a frame that isn't right, and that nobody is told to combine" {
  expect copying_among("A 1 1 1 1", "....", "3") == "Combine: frame 3"
  expect copying_among("A 1 1 1 1", "....", "2,4") == "Combine: frame 2; Copy frame 2 to frame 4"
  expect copying_among("A 1 2 1 2 1", ".x...", "3-5")
    == "Combine: frame 3; Copy frame 2 to frame 4; Copy frame 3 to frame 5"
}

test "drawings are alike by their contents, and no drawing is like a blank" {
  expect jobs_for(plan_of("A 1 2", "fix A 2", "1"), "..")
    == "Combine: frame 1; Copy frame 1 to frame 2"
  expect jobs_for(plan_of("A . 2", "fix A 2", "clear"), "..") == "Combine: frames 1-2"
}
