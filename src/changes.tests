import ./samples { plan_of }

test "a retake and an edit are told apart" {
  last = plan_of("A 1 2 2 . 2")
  expect describe(last, last) == []
  expect describe(last, plan_of("A 1 2 2 . 2", "fix A 2", "better"))
    == ["layer A, frames 2-3, 5: batches/fix/A/2.png replaces batches/first/A/2.png"]
  expect describe(last, plan_of("A 1 2 2 . 2", "first A 1", "better", blank: "wider")) == [
    "layer A, frame 1: batches/first/A/1.png was edited",
    "layer A, frame 4: blank.png was edited",
  ]
}

test "layers and frames come and go" {
  expect describe(plan_of("A 1 1; B 1 1"), plan_of("C . . .; A 1 1 1")) == [
    "layer C, frames 1-3: add blank.png",
    "layer A, frame 3: add batches/first/A/1.png",
    "layer B, frames 1-2: remove batches/first/B/1.png",
  ]
  expect describe(plan_of("A 1; B 1"), plan_of("B 1; A 1"))
    == ["the layers are in a new order: B, A"]
}
