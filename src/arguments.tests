// Shows the frames of a shot of six as x or a dot. A | separates two arguments.
fn named(text: Str) -> Text {
  is_named = frames(text.split('|').map(part => Text(part)), 6) catch bad { return bad.message }
  is_named.map(has => if has { "x" } else { "." }).join("")
}

test named {
  "all"                    => "xxxxxx"
  "1-2, 6"                 => "xx...x"
  "6,|2-4,3|3"             => ".xxx.x"
  "1|2"                    => "xx...."
  "1-5 1-2 3-3"            => "xxxxx."
  " ,0002,,4, "            => ".x.x.."
  ""                       => "FRAMES is missing"
  ",| "                    => "FRAMES is missing"
  "all 3"                  => "'all' isn't a frame, or a range such as 7-9"
  "1 - 3"                  => "'-' isn't a frame, or a range such as 7-9"
  "-3"                     => "'-3' isn't a frame, or a range such as 7-9"
  "3-"                     => "'3-' isn't a frame, or a range such as 7-9"
  "+3"                     => "'+3' isn't a frame, or a range such as 7-9"
  "1-2-3"                  => "'1-2-3' isn't a frame, or a range such as 7-9"
  "1..3"                   => "'1..3' isn't a frame, or a range such as 7-9"
  "1-99999999999999999999" => "'1-99999999999999999999' isn't a frame, or a range such as 7-9"
  "1 4-3"                  => "'4-3' runs backward"
  "0-2"                    => "'0-2' is outside the shot, which ends at frame 6"
  "1 7"                    => "'7' is outside the shot, which ends at frame 6"
  "1-9223372036854775807"  => "'1-9223372036854775807' is outside the shot, which ends at frame 6"
}

type Frame = Int where 1 <= it <= 12
type Spans = List<(Frame, Frame)> where not it.is_empty()

test "a frame is named if any range has it, whatever their order and overlaps" (spans: Spans) {
  words: List<Text> = spans.map(((one, other)) => "{min(one, other)}-{max(one, other)}")
  wanted = List.filled_by(12, at => {
    spans.any(((one, other)) => min(one, other) <= at + 1 <= max(one, other))
  })

  expect frames(words, 12) == wanted
  expect frames([words.join(each(",", " ", ", "))], 12) == wanted
}

test "BUILD is from 1 to the last build's number" {
  expect build_number("1", 3) == 1 and build_number("3", 3) == 3
  expect build_number(each("0", "4", "-1", "+1", "", "all", "1-2"), 3) fails BadArgument { .. }
}
