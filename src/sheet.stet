// Reads a timing sheet, and expands it into what each layer shows at each frame.
import ./lines { Line, Mistake }
import ./names { Name }
import ./timeline { Cel, Count }

// `cels[0]` is frame 1.
pub data Layer { name: Name, cels: List<Cel> }

pub type Sheet {
  pub readonly frames: Count,
  pub readonly format: Name,         // the extension of every picture
  pub readonly layers: List<Layer>,  // from the bottom of the stack to the top
}
  claim not @layers.is_empty()
  claim every layer in @layers { layer.cels.size == @frames }
  claim every at, layer in @layers {
    every lower in 0..at { @layers[lower].name != layer.name }
  }

// A layer whose lines are still being read.
type Draft { name: Name, shot_frames: Count, cels: List<Cel> = [], open_repeats: List<Repeat> = [] }
  claim every repeat in @open_repeats { repeat.start <= @cels.size }

type Repeat { line: Line, start: Size, extent: Extent }
type Extent = times(Count) | frames(Count)

pub fn parse(text: Str) -> Sheet {
  all = lines.read(text)
  starts = all.filter(starts_layer)
  sections = all.split_where(starts_layer)  // The header, and then the body of each layer.
  (frames, format) = parse_header(sections[0])
  if starts.is_empty() {
    fail Mistake { line: none, message: "the sheet has no layers" }
  }

  var layers = List<Layer>()
  for at, start in starts {
    layer = parse_layer(start, sections[at + 1], frames)
    if layers.any(other => other.name == layer.name) {
      fail start.mistake("there's already a layer {layer.name}")
    }

    layers.push(layer)
  }

  Sheet { frames, format, layers }
}

fn starts_layer(line: Line) -> Bool { line.words is ["layer", _] }

fn parse_header(header: [Line]) -> (Count, Name) {
  var frames: Count? = none, format: Name? = none
  for line in header {
    match line.words {
      ["frames", count] if frames is none => frames = parse_count(line, count)
      ["format", extension] if format is none => format = line.name(extension)
      ["frames" | "format", _] => fail line.mistake("'{line.words[0]}' is given twice")
      else => fail line.mistake("expected 'frames N', 'format EXTENSION' or 'layer NAME'")
    }
  }

  count = frames else fail Mistake { line: none, message: "the sheet has to start with 'frames N'" }
  (count, format else "png")
}

fn parse_layer(start: Line, body: [Line], shot_frames: Count) -> Layer {
  require start.words.size == 2

  claim if succeeds { result.cels.size == shot_frames }

  var draft = Draft { name: start.name(start.words[1]), shot_frames }
  for line in body { draft.follow(line) }
  if draft.open_repeats.last() is some(open) { fail open.line.mistake("this repeat has no 'end'") }
  if draft.cels.size != shot_frames {
    length = draft.cels.size.with_noun("frame", "frames")
    fail start.mistake("layer {draft.name} has {length}, but the shot has {shot_frames}")
  }

  Layer { name: draft.name, cels: draft.cels }
}

fn Draft.follow(edit self, line: Line) {
  match line.words {
    ["repeat", count, "times"] => @open_repeat(line, :times(parse_count(line, count)))
    ["repeat", "for", count] => @open_repeat(line, :frames(parse_count(line, count)))
    ["end"] => @close_repeat(line)
    ["blank", "for", count] => @hold(line, :blank, parse_count(line, count))
    [drawing, "for", count] => @hold(line, :drawing(line.name(drawing)), parse_count(line, count))
    else => fail line.mistake(
      "expected 'DRAWING for N', 'blank for N', 'repeat N times', 'repeat for N' or 'end'"
    )
  }
}

fn Draft.hold(edit self, line: Line, cel: Cel, length: Count) {
  if length > @shot_frames - @cels.size { fail @overrun(line) }
  timeline.hold(edit @cels, cel, length)
}

fn Draft.open_repeat(edit self, line: Line, extent: Extent) {
  @open_repeats.push(Repeat { line, start: @cels.size, extent })
}

fn Draft.close_repeat(edit self, end: Line) {
  repeat = @open_repeats.pop() else fail end.mistake("this 'end' has no repeat")
  period = @cels.size - repeat.start
  if period == 0 { fail repeat.line.mistake("this repeat is empty") }

  length = match repeat.extent {
    :times(count) => period.checked_mul(count) else fail @overrun(repeat.line)
    :frames(count) => count
  }

  if length < period {
    fail repeat.line.mistake("one pass of this repeat takes {period} frames")
  }

  if length > @shot_frames - repeat.start { fail @overrun(repeat.line) }
  timeline.repeat(edit @cels, repeat.start, length)
}

fn Draft.overrun(self, line: Line) -> Mistake {
  line.mistake("layer {@name} runs past frame {@shot_frames}, the shot's last")
}

fn parse_count(line: Line, word: Str) -> Count {
  if word.bytes.parse_digits(10) is some(count) and count >= 1 { return count }
  fail line.mistake("expected a whole number from 1 up, but found '{word}'")
}
