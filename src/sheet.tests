// Shows a layer as a word for each frame.
fn spell(layer: Layer) -> Text {
  layer.cels.map(cel => if cel is :drawing(name) { "{name}" } else { "." }).join(" ")
}

// Expands a layer of a six-frame shot, or says what's wrong with it. Its body starts at line 3.
fn expand(body: Str) -> Text {
  sheet = parse("frames 6\nlayer A\n{body.replace(";", "\n")}") catch mistake {
    return "{mistake.line else 0}: {mistake.message}"
  }

  spell(sheet.layers[0])
}

test expand {
  "1 for 2; blank for 1; 2a for 3"        => "1 1 . 2a 2a 2a"
  "repeat 2 times; 1 for 2; 2 for 1; end" => "1 1 2 1 1 2"
  "blank for 1; repeat for 5; 1 for 1; 2 for 1; end" => ". 1 2 1 2 1"
  "repeat 2 times; repeat 2 times; 1 for 1; end; blank for 1; end" => "1 1 . 1 1 ."
  "repeat 1 times; 1 for 6; end"          => "1 1 1 1 1 1"
  "layer for 3; end for 3"                => "layer layer layer end end end"
  "1 for 5"                               => "2: layer A has 5 frames, but the shot has 6"
  ""                                      => "2: layer A has 0 frames, but the shot has 6"
  "1 for 5; 2 for 2"                      => "4: layer A runs past frame 6, the shot's last"
  "repeat 7 times; 1 for 1; end"          => "3: layer A runs past frame 6, the shot's last"
  "repeat 9223372036854775807 times; 1 for 2; end" => "3: layer A runs past frame 6, the shot's last"
  "repeat for 2; 1 for 3; end"            => "3: one pass of this repeat takes 3 frames"
  "repeat 2 times; end"                   => "3: this repeat is empty"
  "repeat 2 times; 1 for 6"               => "3: this repeat has no 'end'"
  "1 for 6; end"                          => "4: this 'end' has no repeat"
  "1 for 0"                               => "3: expected a whole number from 1 up, but found '0'"
  "../1 for 6"                            => "3: '../1' isn't a name: use letters, digits, _ and -"
  "1 for 6; layer a; 2 for 6"             => "1 1 1 1 1 1"
  "1 for 6; layer A; 1 for 6"             => "4: there's already a layer A"
}

test "layers keep their order, and the format is png unless it's given" {
  sheet = parse("format tga\nframes 2\nlayer BG\n sky for 2\nlayer A\n blank for 1\n 1 for 1\n")
  expect sheet.frames == 2 and sheet.format == "tga"
  expect sheet.layers.map(layer => "{layer.name}: {spell(layer)}") == ["BG: sky sky", "A: . 1"]
  expect parse("frames 1\nlayer A\n1 for 1").format == "png"
}

test "a sheet needs one frame count and a layer" {
  expect parse("") fails Mistake { line: none, message: "the sheet has to start with 'frames N'" }
  expect parse("frames 2") fails Mistake { line: none, message: "the sheet has no layers" }
  expect parse("frames 2\nframes 3") fails Mistake { message: "'frames' is given twice", .. }
  expect parse("frames 2\n1 for 2") fails Mistake { line: some(2), .. }
  expect parse("frames 2\nlayer A\nframes 2") fails Mistake { line: some(3), .. }
}

type Small = Int where 1 <= it <= 3
type Step = show(Small, Small) | gap(Small) | times(Small, Steps) | cut(Small, Steps)
type Steps = List<Step> where 1 <= it.size <= 3

// Returns the steps as a sheet's lines, and the frames that they stand for.
fn write_out(steps: [Step]) -> (Text, List<Text>) {
  var text = "", frames = List<Text>()
  for step in steps {
    match step {
      :show(drawing, length) => {
        text.add("{drawing} for {length}\n")
        for _ in 0..length { frames.push("{drawing}") }
      }
      :gap(length) => {
        text.add("blank for {length}\n")
        for _ in 0..length { frames.push(".") }
      }
      :times(count, inner) => {
        (body, pass) = write_out(inner)
        text.add("repeat {count} times\n{body}end\n")
        for _ in 0..count { frames.extend(pass) }
      }
      :cut(extra, inner) => {
        (body, pass) = write_out(inner)
        text.add("repeat for {pass.size + extra}\n{body}end\n")
        for at in 0..pass.size + extra { frames.push(pass[at % pass.size]) }
      }
    }
  }

  (text, frames)
}

test "any nest of holds and repeats matches writing it out, and fits no other length" (
  steps: Steps,
) {
  (body, frames) = write_out(steps)
  expect spell(parse("frames {frames.size}\nlayer A\n{body}").layers[0]) == frames.join(" ")
  expect parse("frames {frames.size + 1}\nlayer A\n{body}") fails Mistake { .. }
  expect parse("frames {frames.size - 1}\nlayer A\n{body}") fails Mistake { .. }
}
