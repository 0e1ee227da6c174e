// What's known about a build: the part that's saved in frames/.build.json, and the part that's
// found by looking at its folder.
import json { Json }
import ./plans { Plan }
import ./redo { Look }

// There's a mark for each frame, unless the build was made before there were any.
pub data Build { number: Int, plan: Plan, marks: List<Mark> = [] }
Build is Json { is_saved = true }

// What's known about the combining of one frame.
pub data Mark {
  changed_in: Int,         // the latest build that listed it, or a frame that was alike to it
  combined: Look? = none,  // if it's marked as combined, how it looked in the build that it matches
}

// `at` is 0 for frame 1. A build with no marks counts as having listed every frame.
pub fn Build.mark(self, at: Size) -> Mark { @marks.get(at) else Mark { changed_in: @number } }

// A link that the last build made, and that has since been removed or pointed elsewhere.
pub data BrokenLink { name: Text, frame: Int }

// What was found in the frames folder.
pub data Inspection {
  last: Build?,
  broken: List<BrokenLink> = [],
  log: List<u8> = [],
  is_set_aside: Bool = false,  // the folder is missing, and this is what's in .frames.old
}

pub fn Inspection.is_up_to_date(self, plan: Plan) -> Bool {
  not @is_set_aside and @last?.plan == plan and @broken.is_empty()
}
