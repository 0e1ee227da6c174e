import ./samples { plan_of }

fn listed(last: Plan?, next: Plan) -> Text {
  redo = frames_to_redo(last, next, Set())
  if redo.is_empty() { "none" } else { redo.describe() }
}

fn after_retiming(last: Str, next: Str) -> Text { listed(plan_of(last), plan_of(next)) }

test after_retiming {
  "A 1 1 2 2", "A 1 1 2 2"               => "none"
  "A 1 1 2 2", "A 1 2 2 2"               => "frame 2"
  "A 1 1 2 2", "A . 1 2 ."               => "frames 1, 4"
  "A 1 1", "A 1 1 1 ."                   => "frames 3-4"
  "A 1 1 2 2", "A 1 1"                   => "none"
  "A 1 1 1", "A 1 1 1; B . 1 ."          => "frame 2"
  "A 1 1 1; B . 1 1", "A 1 1 1"          => "frames 2-3"
  "A 1 1 .; B . 1 1", "B . 1 1; A 1 1 ." => "frame 2"
  "A 1 .; B . .", "A . .; B 1 ."         => "frame 1"
}

test "a first build needs every frame" { expect listed(none, plan_of("A 1 . 2")) == "frames 1-3" }

test "a retake counts only where it shows, and only if it differs" {
  layers = "A 1 2 2 1 2; B 2 2 2 2 2"
  expect listed(plan_of(layers), plan_of(layers, "fix A 2", "better")) == "frames 2-3, 5"
  expect listed(plan_of(layers), plan_of(layers, "fix A 2", "2")) == "none"
  expect listed(plan_of(layers), plan_of(layers, "first A 1", "edited")) == "frames 1, 4"
}

test "a new blank picture counts wherever there's a blank" {
  expect listed(plan_of("A 1 . 1"), plan_of("A 1 . 1", blank: "wider")) == "frame 2"
  expect listed(plan_of("A 1 1; B 1 ."), plan_of("A 1 1", blank: "wider")) == "frames 1-2"
  expect listed(plan_of("A 1"), plan_of("A 1; B .", blank: "wider")) == "frame 1"
}
