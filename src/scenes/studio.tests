// A model of a studio, written from the spec, and the test that compares builds with it.
import server/scenarios { remove_file, run_command, write_file }
import ../main { files_on_disk, frames_after, links_on_disk, pictures, with_shot }

// The shot has two layers, whose drawings are 1 and 2, and 0 stands for a blank.
pub type Index = Int where 0 <= it <= 1
pub type Drawing = Int where 1 <= it <= 2
pub type Exposure = Int where 0 <= it <= 2
pub type Batch = first | fix
pub type Paint = red | blue

pub type Event =
  | deliver(Batch, Index, Drawing, Paint)
  | lose(Batch, Index, Drawing)
  | approve(Batch, Index, Drawing)
  | retime(Frames)
  | restack
  | edit_blank

pub type Frames = List<(Exposure, Exposure)> where 1 <= it.size <= 4
type Events = List<Event> where it.size <= 8

pub data Studio {
  frames: List<(Exposure, Exposure)> = [(1, 0), (2, 1), (1, 2)],
  order: List<Index> = [0, 1],
  approved: Map<(Int, Int), Batch> = Map(),
  approval_lines: Text = "",
  files: Map<Text, Text> = Map(),
  blank: Text = "clear",
}

fn file_of(batch: Batch, layer: Int, drawing: Int) -> Text {
  "cut/batches/{batch.name}/L{layer}/{drawing}.png"
}

fn Studio.exposures(self, layer: Int) -> List<Int> {
  @frames.map(frame => if layer == 0 { Int(frame.0) } else { Int(frame.1) })
}

// Applies an event to the model and to the disk.
pub fn Studio.apply(edit self, event: Event) {
  match event {
    :deliver(batch, layer, drawing, paint) => {
      @files[file_of(batch, layer, drawing)] = paint.name
      write_file(file_of(batch, layer, drawing), paint.name)
    }
    :lose(batch, layer, drawing) => if @files.swap_remove(file_of(batch, layer, drawing))
        is not none {
      remove_file(file_of(batch, layer, drawing))
    }
    :approve(batch, layer, drawing) => {
      @approved[(layer, drawing)] = batch
      @approval_lines.add("{batch.name} L{layer} {drawing}\n")
    }
    :retime(frames) => @frames = frames
    :restack => @order.reverse()
    :edit_blank => {
      @blank.add("+")
      write_file("cut/blank.png", @blank)
    }
  }

  var text = "frames {@frames.size}\n"
  for layer in @order {
    text.add("layer L{layer}\n")
    for shown in @exposures(layer) {
      text.add(if shown == 0 { "blank for 1\n" } else { "{shown} for 1\n" })
    }
  }

  write_file("cut/sheet.txt", text)
  write_file("cut/approved.txt", @approval_lines)
}

// What each layer should show in each frame, or none if a drawing is missing.
pub fn Studio.wanted(self) -> Map<Int, List<Text>>? {
  var layers = Map<Int, List<Text>>()
  for layer in @order {
    for shown in @exposures(layer) {
      paint = if shown == 0 {
        @blank
      } else {
        try @files.get(file_of(try @approved.get((layer, shown)), layer, shown))
      }

      layers.get_or_insert(layer, []).push(paint)
    }
  }

  layers
}

// A blank's place in the stack makes no difference, but what's in its picture does.
pub fn combine(layers: Map<Int, List<Text>>, at: Int) -> Text {
  var drawings = "", blanks = ""
  for layer, paints in layers {
    paint = paints[at]
    if paint.starts_with("clear") { blanks.add(paint) } else { drawings.add("{layer}{paint}") }
  }

  drawings + blanks
}

pub fn stocked_studio() -> Studio {
  var studio = Studio {}
  for layer in 0..2 {
    for drawing in 1..=2 {
      studio.apply(:deliver(:first, layer, drawing, :red))
      studio.apply(:deliver(:fix, layer, drawing, :blue))
      studio.apply(:approve(:first, layer, drawing))
    }
  }

  studio
}

test "a build after each event agrees with a model that combines every frame" (events: Events)
    with scenarios {
  with_shot(() => {
    var studio = stocked_studio(), film = List<Text>()
    for event in [Event.restack] + events {
      studio.apply(event)
      (links_before, files_before) = (links_on_disk(), files_on_disk())
      result = run_command("build cut")
      expect files_on_disk() == files_before
      if studio.wanted() is some(layers) {
        next = List.filled_by(studio.frames.size, at => combine(layers, at))
        numbers = List.filled_by(next.size, at => at + 1)
        expect result.exit_code == 0
        expect frames_after("Combine: ", result.stdout)
          == numbers.filter(n => film.get(n - 1) != next[n - 1])
        for layer, paints in layers { expect pictures("L{layer}") == paints.join(", ") }
        film = next
      } else {
        expect result.exit_code == 1
        expect links_on_disk() == links_before
      }
    }
  })
}
