test "every gap is listed once, with all of its frames" {
  timing = "frames 7\nlayer A\nrepeat 2 times\n1 for 1\n2 for 1\n3 for 1\nend\nblank for 1"
  drawings: Map<Delivery, Text> =
    Map.of_pairs([(Delivery { batch: "first", layer: "A", drawing: "1" }, "ink")])
  found = Inventory { drawings, blank: none }
  expect gaps(sheet.parse(timing), approvals.parse("first A 1..2"), found) == [
    "layer A, frames 2, 5: batches/first/A/2.png is missing or empty",
    "layer A, frames 3, 6: drawing 3 isn't approved",
    "layer A, frame 7: blank.png is missing or empty",
  ]
}
