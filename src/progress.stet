// Keeps track of which frames have been combined, and of which reports can be trusted.
import ./builds { Build, Inspection, Mark }
import ./plans { Plan }
import ./ranges { Ranges }
import ./redo

// Whether the frame's combined picture will do for this build. `at` is 0 for frame 1.
pub fn is_right(build: Build, at: Size) -> Bool {
  require at < build.plan.frames

  // It's marked as combined, and the `Combine` line wouldn't list it between the build that it
  // matches and this one.
  claim if result { build.mark(at).combined is not none }
  claim every matched: Plan {
    if build.mark(at).combined is some(look) and redo.is_look_of(look, matched, at) {
      result == not redo.is_stale(matched, build.plan, at + 1, false)
    }
  }

  build.mark(at).combined is some(look) and look.will_do_for(redo.look(build.plan, at))
}

// The build that follows the one that was found, with the marks that are still of use.
pub fn next_build(inspection: Inspection, plan: Plan) -> Build {
  require if inspection.last is some(last) { last.number < Int.max_value() }

  claim result.plan == plan and result.number == (inspection.last?.number else 0) + 1
  claim result.marks.size == plan.frames
  claim every at, mark in result.marks { is_carried_over(mark, inspection, plan, at) }

  last = inspection.last
    else return Build { number: 1, plan, marks: List.filled(plan.frames, Mark { changed_in: 1 }) }
  number = last.number + 1
  broken = Set.of(inspection.broken.map(link => link.frame))
  is_listed = List.filled_by(last.plan.frames, at => {
    at >= plan.frames or redo.must_redo(last.plan, plan, broken, at)
  })

  is_changed = with_alike_frames(last.plan, is_listed)
  marks = List.filled_by(plan.frames, at => {
    if at >= last.plan.frames or broken.has(at + 1) { return Mark { changed_in: number } }
    if is_changed[at] { Mark { ..last.mark(at), changed_in: number } } else { last.mark(at) }
  })

  Build { number, plan, marks }
}

// Widens a choice of frames to all that are alike to one of them, as any of those may be a copy.
fn with_alike_frames(plan: Plan, is_chosen: [Bool]) -> List<Bool> {
  require is_chosen.size == plan.frames

  claim result.size == plan.frames
  claim every at in 0..plan.frames {
    result[at]
      == any other in 0..plan.frames { is_chosen[other] and redo.are_alike(plan.tracks, at, other) }
  }

  stacks = redo.stacks(plan)
  var chosen = Set<List<redo.Ink>>()
  for at, stack in stacks {
    invariant every other in 0..at {
      if is_chosen[other] { chosen.has(stacks[other]) }
    }

    invariant every key in chosen {
      any other in 0..at { is_chosen[other] and stacks[other] == key }
    }

    if is_chosen[at] { chosen.add(stack) }
  }

  stacks.map(stack => chosen.has(stack))
}

// A frame stays marked as combined unless it's new or was mended. It counts as changed by this
// build if it's listed, or was alike to a frame that is.
spec fn is_carried_over(mark: Mark, inspection: Inspection, next: Plan, at: Size) -> Bool {
  last = inspection.last else return mark.combined is none and mark.changed_in == 1
  is_kept = at < last.plan.frames and not is_mended(inspection, at)
  is_changed = lists(inspection, next, at) or any other in 0..last.plan.frames {
    lists(inspection, next, other) and redo.are_alike(last.plan.tracks, at, other)
  }

  (if is_kept { mark.combined == last.mark(at).combined } else { mark.combined is none })
    and mark.changed_in == if is_changed { last.number + 1 } else { last.mark(at).changed_in }
}

spec fn is_mended(inspection: Inspection, at: Size) -> Bool {
  any link in inspection.broken { link.frame == at + 1 }
}

// Under `Discard` or `Combine`.
spec fn lists(inspection: Inspection, next: Plan, at: Size) -> Bool {
  at >= next.frames or redo.is_stale(inspection.last?.plan, next, at + 1, is_mended(inspection, at))
}

// What came of a report, and the last build with its new marks.
pub data Receipt { recorded: Ranges, turned_away: Ranges, build: Build }

// Takes a report of work that began at the build whose number is `began`.
pub fn take_report(last: Build, began: Int, is_reported: [Bool]) -> Receipt {
  require is_reported.size == last.plan.frames

  claim result.build.number == last.number and result.build.plan == last.plan
  claim result.build.marks.size == last.plan.frames
  claim every at, mark in result.build.marks { is_updated(mark, last, at, began, is_reported[at]) }
  claim every frame: Int {
    is_named = 1 <= frame <= is_reported.size and is_reported[frame - 1]
    result.recorded.has(frame) == (is_named and last.mark(frame - 1).changed_in <= began)
      and result.turned_away.has(frame) == (is_named and last.mark(frame - 1).changed_in > began)
  }

  var recorded = Ranges.new(), turned_away = Ranges.new(), marks = List<Mark>()
  for at in 0..last.plan.frames {
    var mark = last.mark(at)
    if is_reported[at] and mark.changed_in > began {
      mark.combined = none
      turned_away.add(at + 1)
    } else if is_reported[at] {
      mark.combined = redo.look(last.plan, at)
      recorded.add(at + 1)
    }

    marks.push(mark)
  }

  Receipt { recorded, turned_away, build: Build { ..last, marks } }
}

spec fn is_updated(mark: Mark, last: Build, at: Size, began: Int, is_reported: Bool) -> Bool {
  was = last.mark(at)
  mark.changed_in == was.changed_in
    and if not is_reported {
      mark.combined == was.combined
    } else if was.changed_in > began {
      mark.combined is none
    } else {
      mark.combined is some(look) and redo.is_look_of(look, last.plan, at)
    }
}

// What's still to be done. For each frame, `copies` has the frames to copy it to.
pub data Jobs { combine: Ranges, copies: List<Ranges> }

// Returns the jobs that make the frames that were asked about right.
pub fn jobs(build: Build, is_asked: [Bool], may_copy: Bool) -> Jobs {
  require is_asked.size == build.plan.frames

  claim are_jobs_for(result, build, is_asked, may_copy)
  claim spares_right_frames(result, build)
  claim keeps_to(result, is_asked)
  claim leaves_no_frame_wrong(result, build, is_asked)

  right = List.filled_by(build.plan.frames, at => is_right(build, at))
  sources = if may_copy {
    // A frame that isn't right has to be combined before it's copied, so it has to be asked about.
    ranks =
      List.filled_by(right.size, at => if right[at] { 0 } else if is_asked[at] { 1 } else { 2 })
    find_sources(redo.stacks(build.plan), ranks)
  } else {
    List.filled_by(right.size, at => Size(at))
  }

  prove every at, source in sources {
    if may_copy { is_source(build, is_asked, source, at) } else { source == at }
  }

  // A source is its own source, so nothing is copied over it.
  prove every source in sources { sources[source] == source }
  assign(sources, List.filled_by(right.size, at => is_asked[at] and not right[at]))
}

// Each frame that's due goes under `combine`, or among the copies of its source.
fn assign(sources: [Size], is_due: [Bool]) -> Jobs {
  require is_due.size == sources.size, every source in sources { source < sources.size }

  claim result.copies.size == sources.size
  claim every frame: Int {
    result.combine.has(frame)
      == (1 <= frame <= sources.size and is_due[frame - 1] and sources[frame - 1] == frame - 1)
  }

  claim every source, targets in result.copies {
    every frame: Int {
      targets.has(frame)
        == (1 <= frame <= sources.size
          and is_due[frame - 1]
          and sources[frame - 1] == source
          and source != frame - 1)
    }
  }

  var combine = Ranges.new(), copies = List.filled(sources.size, Ranges.new())
  for at, source in sources {
    if not is_due[at] { continue }
    if source == at { combine.add(at + 1) } else { copies[source].add(at + 1) }
  }

  Jobs { combine, copies }
}

spec fn is_overwritten(jobs: Jobs, at: Size) -> Bool {
  any targets in jobs.copies { targets.has(at + 1) }
}

spec fn spares_right_frames(jobs: Jobs, build: Build) -> Bool {
  every at in 0..build.plan.frames {
    if is_right(build, at) {
      not jobs.combine.has(at + 1) and not is_overwritten(jobs, at)
    }
  }
}

spec fn keeps_to(jobs: Jobs, is_asked: [Bool]) -> Bool {
  every at, was_asked in is_asked {
    was_asked or (not jobs.combine.has(at + 1) and not is_overwritten(jobs, at))
  }
}

// Every frame that was asked about is right, combined or copied. A copy is of an alike frame that's
// right or combined, and that no copy overwrites, so their order doesn't matter.
spec fn leaves_no_frame_wrong(jobs: Jobs, build: Build, is_asked: [Bool]) -> Bool {
  jobs.copies.size == build.plan.frames and every at in 0..build.plan.frames {
    (not is_asked[at]
        or is_right(build, at)
        or jobs.combine.has(at + 1)
        or is_overwritten(jobs, at))
      and every source, targets in jobs.copies {
        if targets.has(at + 1) {
          redo.are_alike(build.plan.tracks, at, source)
            and (is_right(build, source) or jobs.combine.has(source + 1))
            and not is_overwritten(jobs, source)
        }
      }
  }
}

// Each frame that was asked about and isn't right is combined if it's its own source, and is
// otherwise copied from that.
pub spec fn are_jobs_for(jobs: Jobs, build: Build, is_asked: [Bool], may_copy: Bool) -> Bool {
  jobs.copies.size == is_asked.size == build.plan.frames
    and (every frame: Int {
      jobs.combine.has(frame) == takes_from(build, is_asked, may_copy, frame, frame)
    })
    and every at, targets in jobs.copies {
      every frame: Int {
        targets.has(frame)
          == (frame != at + 1 and takes_from(build, is_asked, may_copy, frame, at + 1))
      }
    }
}

// The frame was asked about and isn't right, and this is its source.
spec fn takes_from(
  build: Build,
  is_asked: [Bool],
  may_copy: Bool,
  frame: Int,
  source: Int,
) -> Bool {
  1 <= frame <= build.plan.frames
    and 1 <= source <= build.plan.frames
    and is_asked[frame - 1]
    and not is_right(build, frame - 1)
    and if may_copy { is_source(build, is_asked, source - 1, frame - 1) } else { source == frame }
}

spec fn is_source(build: Build, is_asked: [Bool], source: Size, at: Size) -> Bool {
  source < build.plan.frames
    and redo.are_alike(build.plan.tracks, at, source)
    and every other in 0..build.plan.frames {
      if redo.are_alike(build.plan.tracks, at, other) {
        goes_first(source, rank_of(build, is_asked, source), other, rank_of(build, is_asked, other))
      }
    }
}

// The best source is a frame that's right, and the next best is one that was asked about.
spec fn rank_of(build: Build, is_asked: [Bool], at: Size) -> Int {
  if is_right(build, at) { 0 } else if is_asked[at] { 1 } else { 2 }
}

// The lower rank goes first, and otherwise the lower frame.
spec fn goes_first(at: Int, rank: Int, other: Int, other_rank: Int) -> Bool {
  if rank == other_rank { at <= other } else { rank < other_rank }
}

// For each frame, finds the lowest of the alike frames that have the lowest rank.
fn find_sources(stacks: [List<redo.Ink>], ranks: [Int]) -> List<Size> {
  require ranks.size == stacks.size

  claim result.size == stacks.size
  claim every at, source in result {
    source < stacks.size and stacks[source] == stacks[at] and every other in 0..stacks.size {
      if stacks[other] == stacks[at] { goes_first(source, ranks[source], other, ranks[other]) }
    }
  }

  var sources = Map<List<redo.Ink>, Size>()
  for at, stack in stacks {
    invariant every key, source in sources { source < at and stacks[source] == key }
    invariant every other in 0..at {
      sources.get(stacks[other]) is some(source)
        and goes_first(source, ranks[source], other, ranks[other])
    }

    if sources.get(stack) is some(source) and ranks[source] <= ranks[at] { continue }
    sources[stack] = at
  }

  stacks.map(stack => sources[stack])
}
