// A model of the compositor's desk, and the tests that compare `todo` and `done` with it.
import server/scenarios { run_command }
import ../main { frames_after, remove_from_shot, with_shot }
import ./studio { Batch, Drawing, Event, Frames, Index, Studio, combine, stocked_studio }

data Version { pictures: List<Text>, listed: List<Int> }
type Job = combine(Int) | duplicate(Int, Int)

// It follows the rules that README.md gives for `todo` and `done`. It remembers every build in
// full, and has the combined pictures, which the program never sees.
data Desk {
  builds: List<Version> = [],
  matched: Map<Int, Int> = Map(),  // the build that each frame matches
  film: Map<Int, Text> = Map(),
  began: Int = 1,
  jobs: List<Job> = [],
  unreported: List<Int> = [],
}

fn Desk.picture(self, build: Int, frame: Int) -> Text? {
  @builds[build - 1].pictures.get(frame - 1)
}

fn Desk.wanted(self, frame: Int) -> Text? { @picture(@builds.size, frame) }

fn Desk.frames(self) -> List<Int> {
  List.filled_by(@builds[@builds.size - 1].pictures.size, at => at + 1)
}

fn Desk.is_right(self, frame: Int) -> Bool {
  @matched.get(frame) is some(build) and @picture(build, frame) == @wanted(frame)
}

fn Desk.build(edit self, studio: Studio, mended: Int? = none) {
  result = run_command("build cut")
  expect result.exit_code == 0
  if result.stdout.ends_with("Up to date.\n") { return }

  layers = studio.wanted() else panic("no drawing is ever lost")
  now = List.filled_by(studio.frames.size, at => combine(layers, at))
  was = @builds.last()?.pictures else []
  numbers = List.filled_by(max(was.size, now.size), at => at + 1)
  listed = numbers.filter(frame => frame == mended or was.get(frame - 1) != now.get(frame - 1))
  @matched.retain((frame, _) => frame != mended and frame <= now.size)
  @builds.push(Version { pictures: now, listed })
}

fn Desk.has_changed_since(self, began: Int, frame: Int) -> Bool {
  for build in began + 1..=@builds.size {
    for other in @builds[build - 1].listed {
      before = @picture(build - 1, frame)
      if other == frame or (before is not none and before == @picture(build - 1, other)) {
        return true
      }
    }
  }

  false
}

// Reports the work so far, apart from frames that the shot no longer has.
fn Desk.report(edit self) {
  reported = @frames().filter(frame => @unreported.has(frame))
  @unreported.clear()
  if reported.is_empty() { return }

  result = run_command("done cut {@began} {reported.map(frame => "{frame}").join(",")}")
  changed = reported.filter(frame => @has_changed_since(@began, frame))
  expect result.exit_code == 0
  expect frames_after("Recorded: ", result.stdout) == reported.filter(n => not changed.has(n))
  expect frames_after("Changed since build {@began}: ", result.stdout) == changed
  for frame in reported {
    if changed.has(frame) {
      _ = @matched.swap_remove(frame)
    } else {
      @matched[frame] = @builds.size
    }
  }
}

// This is the whole shot's source, unless that isn't right and nobody would be told to combine it.
fn Desk.source(self, frame: Int, asked: [Int]) -> Int {
  alike = @frames().filter(other => @wanted(other) == @wanted(frame))
  usual = alike.first_where(other => @is_right(other)) else alike[0]
  if @is_right(usual) or asked.has(usual) { usual } else { alike.filter(n => asked.has(n))[0] }
}

// Reports the work so far, and begins on what `todo` then says, with the copies in reverse. An
// empty `stretch` gives it no FRAMES.
fn Desk.begin(edit self, may_copy: Bool, stretch: [Int] = []) {
  @report()
  words = stretch.map(frame => " {frame}").join("")
  shown = run_command("todo cut{words}{if may_copy { " --copy" } else { "" }}").stdout
  expect shown.starts_with("Build {@builds.size} ends at frame {@frames().size}.\n")

  asked = @frames().filter(frame => stretch.is_empty() or stretch.has(frame))
  wrong = asked.filter(frame => not @is_right(frame))
  to_combine = frames_after("Combine: ", shown)
  expect to_combine == wrong.filter(frame => not may_copy or @source(frame, asked) == frame)

  var copies = List<Job>()
  for source in @frames() {
    targets = frames_after("Copy frame {source} to ", shown)
    expect targets == wrong.filter(n => may_copy and n != source and @source(n, asked) == source)
    for target in targets { copies.push(:duplicate(source, target)) }
  }

  @began = @builds.size
  @jobs = to_combine.map(frame => Job.combine(frame)) + copies.reversed()
}

// Does the next job, with whatever the links lead to by now.
fn Desk.work(edit self) {
  if @jobs.is_empty() { return }

  (frame, picture) = match @jobs.remove(0) {
    :combine(frame) => (frame, @wanted(frame))
    :duplicate(source, target) => (target, @film.get(source))
  }

  @film[frame] = picture else "nothing"
  @unreported.push(frame)
}

// Does all that `todo` says about these frames, which has to make them right and touch no other.
fn Desk.finish_stretch(edit self, may_copy: Bool, places: [Place]) {
  stretch = @frames().filter(frame => places.any(place => place == frame))
  if stretch.is_empty() { return }

  @begin(may_copy, stretch)
  while not @jobs.is_empty() { @work() }
  for frame in stretch { expect @film.get(frame) == @wanted(frame) }
  expect @unreported.all(frame => stretch.has(frame))
}

type Place = Int where 1 <= it <= 4

type Move =
  | approve(Batch, Index, Drawing)
  | retime(Frames)
  | restack
  | edit_blank
  | break_link(Place)
  | begin(Bool)
  | finish_stretch(Bool, Place, Place, Place)
  | work(Place)         // this many jobs
  | late(Place, Place)  // a frame comes in that was combined this many builds ago

type Moves = List<Move> where it.size <= 16

fn Desk.change(edit self, edit studio: Studio, event: Event) {
  studio.apply(event)
  @build(studio)
}

test "done and todo agree with a model, and doing what todo says makes the film right" (
  may_copy: Bool,
  moves: Moves,
) with scenarios {
  with_shot(() => {
    var studio = stocked_studio(), desk = Desk {}
    desk.change(edit studio, :retime([(1, 0), (2, 1), (1, 0), (1, 2)]))
    desk.begin(may_copy)
    for move in moves {
      match move {
        :approve(batch, layer, drawing) => desk.change(edit studio, :approve(batch, layer, drawing))
        :retime(frames) => desk.change(edit studio, :retime(frames))
        :restack => desk.change(edit studio, :restack)
        :edit_blank => desk.change(edit studio, :edit_blank)
        :break_link(frame) => if desk.frames().has(frame) {
          remove_from_shot("frames/L0/000{frame}.png")
          if desk.jobs.first() == :combine(frame) {
            desk.work()
            desk.film[frame] = "a layer is missing"
          }

          desk.build(studio, mended: frame)
        }
        :begin(copies) => desk.begin(copies)
        :finish_stretch(copies, one, two, three) => desk.finish_stretch(copies, [one, two, three])
        :work(count) => for _ in 0..count { desk.work() }
        :late(frame, age) => if age < desk.builds.size {
          desk.report()
          desk.began = desk.builds.size - age
          desk.film[frame] = desk.picture(desk.began, frame) else "nothing"
          desk.unreported.push(frame)
          desk.begin(may_copy)
        }
      }
    }

    desk.begin(may_copy)
    while not desk.jobs.is_empty() { desk.work() }
    for frame in desk.frames() { expect desk.film.get(frame) == desk.wanted(frame) }

    desk.begin(may_copy)
    expect desk.jobs.is_empty()
  })
}

// Random moves seldom leave a source both wrong and outside the stretch, so this tries each way.
test "with any one frame done or none, what todo says of any stretch makes it right"
    with scenarios {
  with_shot(() => {
    var studio = stocked_studio(), desk = Desk {}
    desk.change(edit studio, :retime([(1, 0), (2, 1), (1, 0), (1, 0)]))
    if each(true, false) {
      desk.jobs.push(:combine(each(1..=4)))
      desk.work()
    }

    var places = List<Place>()
    for place in 1..=4 {
      if each(true, false) { places.push(place) }
    }

    desk.finish_stretch(true, places)
  })
}
