// Works out which frames have to be combined again. It compares what's in the pictures, so a
// drawing that was sent again unchanged costs nothing, and one that was edited in place is noticed.
import json { Json }
import ./names { Name }
import ./plans { Digest, Plan, Track }
import ./ranges { Ranges }
import ./timeline { Cel }

// A drawing as the compositor sees it.
pub data Ink { layer: Name, digest: Digest }

// All that it takes to compare one frame of a build with the same frame of another.
pub data Look {
  drawings: List<Ink>,
  has_blank: Bool,
  blank: Digest?,  // the build's blank picture, even if this frame doesn't show it
}

pub Look is Json

// `broken` has the frames with a link that's no longer as the last build left it. They may have
// been combined from the wrong picture.
pub fn frames_to_redo(last: Plan?, next: Plan, broken: Set<Int>) -> Ranges {
  claim every frame: Int {
    result.has(frame) == is_stale(last, next, frame, broken.has(frame))
  }

  var redo = Ranges.new()
  for at in 0..next.frames {
    if must_redo(last, next, broken, at) { redo.add(at + 1) }
  }

  redo
}

// `at` is 0 for frame 1.
pub fn must_redo(last: read Plan?, next: Plan, broken: Set<Int>, at: Size) -> Bool {
  require at < next.frames

  claim result == is_stale(last, next, at + 1, broken.has(at + 1))

  before = last else return true
  broken.has(at + 1) or at >= before.frames or not look(before, at).will_do_for(look(next, at))
}

pub fn look(plan: Plan, at: Size) -> Look {
  require at < plan.frames

  claim is_look_of(result, plan, at)

  Look { drawings: stack(plan, at), has_blank: has_blank(plan, at), blank: plan.blank }
}

// Whether a frame that was combined with this look can be kept.
pub fn Look.will_do_for(self, next: Look) -> Bool {
  blank_was_edited = @blank is some(was) and next.blank is some(now) and was != now
  @drawings == next.drawings and not (blank_was_edited and (@has_blank or next.has_blank))
}

// A key for each frame, which is the same for two frames exactly if they're alike.
pub fn stacks(plan: Plan) -> List<List<Ink>> {
  claim result.size == plan.frames
  claim every at in 0..plan.frames {
    every other in 0..plan.frames {
      (result[at] == result[other]) == are_alike(plan.tracks, at, other)
    }
  }

  prove every at in 0..plan.frames {
    every other in 0..plan.frames {
      are_alike(plan.tracks, at, other)
        == (drawings_in(plan.tracks, at) == drawings_in(plan.tracks, other))
    }
  } by {
    alike_frames_have_equal_stacks(plan.tracks, at, other)
  }

  List.filled_by(plan.frames, at => stack(plan, at))
}

// The drawings in a frame, from the bottom up. A blank adds nothing.
fn stack(plan: Plan, at: Size) -> List<Ink> {
  require at < plan.frames

  claim result == drawings_in(plan.tracks, at)

  plan.tracks.filter_map(track => ink(track, at))
}

fn ink(track: Track, at: Size) -> Ink? {
  require at < track.cels.size

  :drawing(_, chosen) = track.link(at) else return none
  Ink { layer: track.name, digest: chosen.digest }
}

fn has_blank(plan: Plan, at: Size) -> Bool {
  require at < plan.frames

  plan.tracks.any(track => track.cels[at] is :blank)
}

// Whether this frame of the next plan may look different from the last build's.
pub spec fn is_stale(last: Plan?, next: Plan, frame: Int, has_broken_link: Bool) -> Bool {
  if frame < 1 or frame > next.frames { return false }
  built = last else return true
  has_broken_link or frame > built.frames or not looks_the_same(built, next, frame - 1)
}

// The frame has the same drawings in the same order, and no blank whose picture was edited.
spec fn looks_the_same(last: Plan, next: Plan, at: Size) -> Bool {
  drawings_in(last.tracks, at) == drawings_in(next.tracks, at)
    and (last.blank is none
      or next.blank is none
      or last.blank == next.blank
      or not (shows_a_blank(last, at) or shows_a_blank(next, at)))
}

pub spec fn is_look_of(look: Look, plan: Plan, at: Size) -> Bool {
  at < plan.frames
    and look.drawings == drawings_in(plan.tracks, at)
    and look.has_blank == shows_a_blank(plan, at)
    and look.blank == plan.blank
}

spec fn drawings_in(tracks: [Track], at: Size) -> [Ink] {
  tracks.filter_map(track => drawing_in(track, at))
}

spec fn drawing_in(track: Track, at: Size) -> Ink? {
  :drawing(drawing) = try track.cels.get(at) else return none
  Ink { layer: track.name, digest: (try track.takes.get(drawing)).digest }
}

spec fn shows_a_blank(plan: Plan, at: Size) -> Bool {
  any track in plan.tracks { track.cels.get(at) == Cel.blank }
}

// Each drawing that `one` shows in this frame, `other` shows too, in the same layer.
spec fn shows_all_of(other: Plan, one: Plan, at: Size) -> Bool {
  every track in one.tracks {
    if track.link(at) is :drawing(_, chosen) {
      any twin in other.tracks {
        twin.name == track.name
          and twin.link(at) is :drawing(_, same)
          and same.digest == chosen.digest
      }
    }
  }
}

// No frame is left off the list if one of its drawings was added, removed or changed.
pub proof fn no_stale_frame_is_kept(last: Plan, next: Plan, broken: Set<Int>, at: Size) {
  require at < next.frames

  claim if frames_to_redo(last, next, broken) returns redo and not redo.has(at + 1) {
    at < last.frames and shows_all_of(last, next, at) and shows_all_of(next, last, at)
  }
}

spec fn lies_under(tracks: [Track], at: Size, lower: Ink, upper: Ink) -> Bool {
  any over in 0..tracks.size {
    drawing_in(tracks[over], at) == upper
      and any under in 0..over { drawing_in(tracks[under], at) == lower }
  }
}

// No frame is left off the list if two of its drawings have swapped places in the stack.
pub proof fn no_restacked_frame_is_kept(
  last: Plan,
  next: Plan,
  broken: Set<Int>,
  at: Size,
  lower: Ink,
  upper: Ink,
) {
  require at < next.frames

  claim if frames_to_redo(last, next, broken) returns redo and not redo.has(at + 1) {
    lies_under(last.tracks, at, lower, upper) == lies_under(next.tracks, at, lower, upper)
  }

  // In each plan, the order can be read from the list of drawings, and the two lists are equal.
  blanks_leave_the_order_alone(last.tracks, at, lower, upper)
  blanks_leave_the_order_alone(next.tracks, at, lower, upper)
}

spec fn comes_before(inks: [Ink], lower: Ink, upper: Ink) -> Bool {
  top = inks.last() else return false
  rest = inks[..inks.size - 1]
  (top == upper and rest.has(lower)) or comes_before(rest, lower, upper)
}

proof fn blanks_leave_the_order_alone(tracks: [Track], at: Size, lower: Ink, upper: Ink) {
  claim lies_under(tracks, at, lower, upper) == comes_before(drawings_in(tracks, at), lower, upper)

  if tracks.last() is some(top) {
    rest = tracks[..tracks.size - 1]
    blanks_leave_the_order_alone(rest, at, lower, upper)
    prove drawings_in(rest, at).has(lower)
      == any under in 0..rest.size { drawing_in(tracks[under], at) == lower }
  }
}

// Nor if it had a blank, and still has one, but the blank picture has changed.
pub proof fn no_stale_blank_is_kept(last: Plan, next: Plan, broken: Set<Int>, at: Size) {
  require at < next.frames, shows_a_blank(last, at), shows_a_blank(next, at)

  claim if frames_to_redo(last, next, broken) returns redo and not redo.has(at + 1) {
    last.blank is some(was) and next.blank == was
  }
}

// No frame is listed if all of its links and pictures are as they were.
pub proof fn no_untouched_frame_is_redone(last: Plan, next: Plan, broken: Set<Int>, at: Size) {
  require at < last.frames, at < next.frames, not broken.has(at + 1)
  require last.blank == next.blank, last.tracks.size == next.tracks.size
  require every index, track in next.tracks {
    track.name == last.tracks[index].name and track.link(at) == last.tracks[index].link(at)
  }

  claim if frames_to_redo(last, next, broken) returns redo { not redo.has(at + 1) }
}

// "Up to date" never hides a frame to combine.
pub proof fn the_same_plan_needs_nothing(last: Plan, next: Plan, frame: Int) {
  require last == next

  claim not is_stale(last, next, frame, false)
}

// Each layer has a blank in both frames, or drawings with the same contents.
pub spec fn are_alike(tracks: [Track], at: Size, other: Size) -> Bool {
  every track in tracks { drawing_in(track, at) == drawing_in(track, other) }
}

proof fn alike_frames_have_equal_stacks(tracks: [Track], at: Size, other: Size) {
  require every index, track in tracks {
    every lower in 0..index { tracks[lower].name != track.name }
  }

  claim are_alike(tracks, at, other) == (drawings_in(tracks, at) == drawings_in(tracks, other))

  if tracks.last() is some(top) {
    rest = tracks[..tracks.size - 1]
    alike_frames_have_equal_stacks(rest, at, other)

    // So a drawing in the top layer of one frame can't line up with a lower one in the other.
    prove every ink in drawings_in(rest, at) + drawings_in(rest, other) { ink.layer != top.name }
  }
}
