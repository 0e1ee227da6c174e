import ./lines { Mistake }

// Returns the batch that a drawing of layer A comes from.
fn batch_of(approvals: Str, drawing: Name) -> Text {
  approved_batch(parse(approvals.replace(";", "\n")), "A", drawing) else "none"
}

test batch_of {
  "", "1"                               => "none"
  "first A 1 2a", "2a"                  => "first"
  "first A 1 2a", "2"                   => "none"
  "first A 2a", "2A"                    => "none"
  "first A 7", "07"                     => "none"
  "first B 1", "1"                      => "none"
  "first A 1; fix A 1", "1"             => "fix"
  "first A 1 2; fix A 1", "2"           => "first"
  "first A 1; fix A 1; first A 1", "1"  => "first"
  "first A 2..10", "1"                  => "none"
  "first A 2..10", "2"                  => "first"
  "first A 2..10", "10"                 => "first"
  "first A 2..10", "11"                 => "none"
  "first A 2..10", "02"                 => "none"
  "first A 2..10", "3a"                 => "none"
  "first A 01..100", "07"               => "first"
  "first A 01..100", "100"              => "first"
  "first A 01..100", "7"                => "none"
  "first A 0..9223372036854775807", "0" => "first"
}

test "a line that can't be understood is refused, with its number" {
  bad = each("fix", "fix A", "fix A 3..1", "fix A 1..", "fix A 01..9", "fix A 1,2", "../fix A 1")
  expect parse("# Tuesday\n{bad}") fails Mistake { line: some(2), .. }
}

test "an approval that was pasted in from another editor counts" {
  expect batch_of("fix A 2\rfirst A 3\r", "3") == "first"
  expect batch_of("fix A 2 3 # Tuesday\rfirst A 3\r", "3") == "first"
  expect batch_of("first A 2\r\n\u{feff}fix A 2\r\n", "2") == "fix"
}
