import ./builds { BrokenLink }
import ./samples { plan_of }

fn first_build(plan: Plan) -> Build { next_build(Inspection { last: none }, plan) }

fn Build.then(self, plan: Plan) -> Build { next_build(Inspection { last: self }, plan) }

fn Build.report_all(self, began: Int) -> Receipt {
  take_report(self, began, List.filled(@plan.frames, true))
}

fn Build.combined(self) -> Build { @report_all(@number).build }

// Shows each frame as x if it's right, and otherwise as a dot.
fn Build.rights(self) -> Text {
  List.filled_by(@plan.frames, at => if is_right(self, at) { "x" } else { "." }).join("")
}

// Makes each of the plans, which a | separates, after the first has been built and combined.
fn after_builds(plans: Str) -> Build {
  layers = plans.split('|').list()
  var build = first_build(plan_of(layers[0])).combined()
  for next in layers[1..] { build = build.then(plan_of(next)) }
  build
}

fn right_after(plans: Str) -> Text { after_builds(plans).rights() }

test right_after {
  "A 1 1 2"                     => "xxx"
  "A 1 1 2 | A 1 2 2"           => "x.x"
  "A 1 1 2 | A 1 2 2 | A 1 1 2" => "xxx"
  "A 1 1 2 | A 1 | A 1 1 2"     => "x.."
  "A 1 1 | A 1 1 1"             => "xx."
  "A 1 1 | A 1 1; B . 1"        => "x."
  "A 1 1; B . 1 | B . 1; A 1 1" => "x."
}

// The frames that are accepted from work that began at the first build.
fn accepted_after(plans: Str) -> Text { after_builds(plans).report_all(1).build.rights() }

test accepted_after {
  "A 1 2 3 | A 1 2 1"                   => "xx."
  "A 1 2 3 | A 1 2 1 | A 1 2 3"         => ".x."
  "A 1 2 2 | A 1 2 3"                   => "x.."
  "A 1 2 2 | A 1 2"                     => "x."
  "A 1 2 | A 1 2 2"                     => "xx."
  "A 1 2 | A 1 2 2 | A 1 2 3"           => "x.."
  "A 1 1 1; B 1 2 2 | A 1 1 3; B 1 2 2" => "x.."
  "A 1 . .; B . 1 . | A 2 . .; B . 1 ." => ".xx"
}

test "a frame that's accepted matches the last build, and not the one that its work began at" {
  build = first_build(plan_of("A 1 2")).then(plan_of("A 1 3"))
  receipt = build.report_all(1)
  expect receipt.recorded.describe() == "frame 1" and receipt.turned_away.describe() == "frame 2"
  expect receipt.build.then(plan_of("A 1 2")).rights() == "x."
  expect build.combined().then(plan_of("A 1 2")).rights() == "x."
}

test "a report leaves the other frames' marks alone" {
  build = after_builds("A 1 2 3 | A 1 4 5")
  expect take_report(build, 1, [false, true, false]).build.then(plan_of("A 1 2 3")).rights()
    == "x.x"
}

test "mending a link undoes its frame's report, and casts doubt on frames that were alike" {
  plan = plan_of("A 1 1 2")
  broken: List<BrokenLink> = [BrokenLink { name: "A/0001.png", frame: 1 }]
  mended = next_build(Inspection { last: first_build(plan).combined(), broken }, plan)
  expect mended.rights() == ".xx"
  expect mended.report_all(1).build.rights() == "..x"
}

test "a combined frame is compared with the last build's blank picture, whatever came between" {
  build = first_build(plan_of("A 1 1; B . 1")).combined()
  expect build.then(plan_of("A 1 1; B . 1", blank: "wider")).rights() == ".x"
  expect build.then(plan_of("A 1 1", blank: "wider")).then(build.plan).rights() == "xx"
}

test "a build from before there were marks has none, and counts as listing every frame" {
  older = Build { number: 4, plan: plan_of("A 1 2") }
  build = if each(true, false) { older } else { older.then(plan_of("A 1 2; B . .")) }
  expect build.rights() == ".."
  expect build.report_all(3).build.rights() == ".."
  expect build.report_all(4).build.rights() == "xx"
}
