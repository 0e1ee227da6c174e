// Keeps track of which frames have been combined, and of which reports can be trusted.
import ./frames { Build, Built, Mark }
import ./plans { Plan }
import ./ranges { Ranges }
import ./redo

// Whether the frame's combined picture will do for this build. `at` is 0 for frame 1.
pub fn is_right(build: Build, at: Size) -> Bool {
  require at < build.plan.frames

  build.mark(at).combined is some(look) and look.will_do_for(redo.look(build.plan, at))
}

// The build that follows the one that was found, with the records that are still of use.
pub fn next_build(built: Built, plan: Plan) -> Build {
  require if built.last is some(last) { last.number < Int.max_value() }

  last = built.last
    else return Build { number: 1, plan, marks: List.filled(plan.frames, Mark { changed_in: 1 }) }
  number = last.number + 1
  broken = Set.of(built.broken.map(link => link.frame))

  // Any frame that was alike to a listed one may be a copy of it.
  var changed = Set<List<redo.Ink>>()
  for at in 0..last.plan.frames {
    if at >= plan.frames or redo.must_redo(last.plan, plan, broken, at) {
      changed.add(redo.stack(last.plan, at))
    }
  }

  marks = List.filled_by(plan.frames, at => {
    if at >= last.plan.frames or broken.has(at + 1) { return Mark { changed_in: number } }

    mark = last.mark(at)
    if changed.has(redo.stack(last.plan, at)) { Mark { ..mark, changed_in: number } } else { mark }
  })

  Build { number, plan, marks }
}

// What came of a report, and the last build with its new records.
pub data Receipt { recorded: Ranges, turned_away: Ranges, build: Build }

// Takes a report of work that began at the build whose number is `began`.
pub fn record(last: Build, began: Int, is_reported: [Bool]) -> Receipt {
  require is_reported.size == last.plan.frames

  var recorded = Ranges.new(), turned_away = Ranges.new(), marks = List<Mark>()
  for at in 0..last.plan.frames {
    var mark = last.mark(at)
    if is_reported[at] and mark.changed_in > began {
      mark.combined = none
      turned_away.add(at + 1)
    } else if is_reported[at] {
      mark.combined = redo.look(last.plan, at)
      recorded.add(at + 1)
    }

    marks.push(mark)
  }

  Receipt { recorded, turned_away, build: Build { ..last, marks } }
}

// What's still to be done. For each frame, `copies` has the frames to copy it to.
pub data Jobs { combine: Ranges, copies: List<Ranges> }

pub fn jobs(build: Build, may_copy: Bool) -> Jobs {
  length = build.plan.frames
  right = List.filled_by(length, at => is_right(build, at))
  sources = if may_copy {
    find_sources(List.filled_by(length, at => redo.stack(build.plan, at)), right)
  } else {
    List.filled_by(length, at => Size(at))
  }

  var combine = Ranges.new(), copies = List.filled(length, Ranges.new())
  for at, source in sources {
    if right[at] { continue }
    if source == at { combine.add(at + 1) } else { copies[source].add(at + 1) }
  }

  Jobs { combine, copies }
}

// For each frame, finds the lowest alike frame that's right, or else the lowest alike frame.
fn find_sources(stacks: [List<redo.Ink>], right: [Bool]) -> List<Size> {
  require right.size == stacks.size

  var sources = Map<List<redo.Ink>, Size>()
  for at, stack in stacks {
    if sources.get(stack) is some(source) and (right[source] or not right[at]) { continue }
    sources[stack] = at
  }

  stacks.map(stack => sources[stack])
}
