// The helpers for tests that run the real main on a simulated machine. Those tests are in scenes/,
// with a file for each subject.
import file_details
import io
import sim
import system
import server/scenarios { CommandResult, main_host, run_command, write_file }

// --- Shots to start from

const timing = """
  frames 5
  layer BG
    sky for 5
  layer A
    repeat for 4
      1 for 1
      2 for 1
    end
    blank for 1
  """

pub const first_approvals = "first BG sky\nfirst A 1..2\n"

pub const first_pictures = "mouth shut, mouth open, mouth shut, mouth open, clear"
pub const retake_pictures = "mouth shut, mouth wide, mouth shut, mouth wide, clear"

// Runs a test on a machine with one shot, in the folder `cut`.
pub fn with_shot(scene: fn()) { with_shot_and_program(main, scene) }

pub fn with_shot_and_program(program: concurrent fn() -> u8, scene: fn()) {
  files: [(Str, [u8])] = [
    ("cut/sheet.txt", timing),
    ("cut/approved.txt", first_approvals),
    ("cut/blank.png", "clear"),
    ("cut/batches/first/BG/sky.png", "sky"),
    ("cut/batches/first/A/1.png", "mouth shut"),
    ("cut/batches/first/A/2.png", "mouth open"),
  ]

  scenarios.run(program, autostart: false, files: files, scene)
}

// The program, with one more command. `compare` is `plan` without the line on a missing folder.
pub fn main_with_compare() -> u8 {
  [command, folder] = Env.args() else return main()
  if command != "compare" { return main() }

  lines = commands.preview("{folder}") catch _ { return exit_trouble }
  for line in lines {
    if line != frames_missing { Console.print(line) }
  }

  0
}

// Builds the shot in README.md.
pub fn with_talking_shot(scene: fn()) {
  with_shot(() => {
    mouth = "blank for 4\nrepeat 3 times\n1 for 2\n2 for 3\nend\n3 for 5\n"
    write_file("cut/sheet.txt", "frames 24\nlayer BG\nsky for 24\nlayer A\n{mouth}")
    write_file("cut/approved.txt", "first BG sky\nfirst A 1..3\n")
    write_file("cut/batches/first/A/3.png", "smile")
    expect run_command("build cut") == printed([
      "layer BG, frames 1-24: add batches/first/BG/sky.png",
      "layer A, frames 1-4: add blank.png",
      "layer A, frames 5-6, 10-11, 15-16: add batches/first/A/1.png",
      "layer A, frames 7-9, 12-14, 17-19: add batches/first/A/2.png",
      "layer A, frames 20-24: add batches/first/A/3.png",
      "Combine: frames 1-24",
      "Made build 1.",
    ])
    scene()
  })
}

// Makes build 2 of a shot of three frames. Only frame 2 has changed, and frames 1 and 2 are right.
pub fn with_reports(scene: fn()) {
  with_shot(() => {
    try_with_and_without_swaps()
    write_file("cut/approved.txt", "first A 1..2")
    write_file("cut/sheet.txt", "frames 3\nlayer A\n1 for 3")
    expect run_command("build cut").exit_code == 0
    write_file("cut/sheet.txt", "frames 3\nlayer A\n1 for 1\n2 for 1\n1 for 1")
    expect run_command("build cut").exit_code == 0
    expect run_command("done cut 2 1-2").exit_code == 0
    scene()
  })
}

// --- Changing the shot

pub fn approve_retake() {
  write_file("cut/batches/fix/A/2.png", "mouth wide")
  write_file("cut/approved.txt", "{first_approvals}fix A 2\n")
}

pub fn remove_from_shot(path: Str) {
  main_host().run_function(() => io.Folder.open_to_edit("cut").remove_tree(path))
}

// As a crash leaves it, on a disk that can't swap folders.
pub fn set_frames_aside() {
  main_host().run_function(() => io.rename("cut/frames", "cut/.frames.old"))
}

// The record of a first build with one frame, whose picture holds "a1\n".
pub fn record_of(batch: Str, layer: Str, drawing: Str) -> Text {
  digest = "0111f7554519f7126c570c154b894f1fbcddf4faa126f6d644b974dab6c77411"
  """
    \{"number":1,"plan":\{"frames":1,"format":"png","tracks":[\{"name":"{layer}",
    "cels":[\{"drawing":"{drawing}"}],
    "takes":\{"{drawing}":\{"batch":"{batch}","digest":"{digest}"}}}]}}
    """
}

pub type Condition = absent | empty | littered | whole | link_removed | link_redirected

pub fn Condition.has_record(self) -> Bool { self is :whole | :link_removed | :link_redirected }

// Makes a folder as the build of one frame left it, or as it was changed since.
pub fn make_build_folder(name: Str, condition: Condition) {
  if condition is :absent { return }

  main_host().run_function(() => {
    cut = io.Folder.open_to_edit("cut")
    cut.make_folders(name)
    if condition is :empty { return }
    if condition is :littered { return cut.save("{name}/Thumbs.db", "icons") }

    cut.save("{name}/.build.json", record_of("first", "A", "1"))
    cut.make_folders("{name}/A")
    if condition is :link_removed { return }

    picture = if condition is :whole { "batches/first/A/1.png" } else { "blank.png" }
    file_details.make_symlink_below(cut, "{name}/A/0001.png", "../../{picture}")
  })
}

// --- What the commands answer

pub fn printed(lines: [Str]) -> CommandResult { CommandResult { stdout: lines.join("\n") + "\n" } }

pub fn refused(exit_code: Int, lines: [Str]) -> CommandResult {
  CommandResult { exit_code, stderr: "retake: {lines.join("\n")}\n" }
}

// The answer of a command that this stray stops.
pub fn stopped_by(stray: Str) -> CommandResult {
  refused(2, ["no build made these, so move them away first", "  {stray}"])
}

pub const frames_missing = "frames is missing, and a build will put it back"
pub const build_first = "the shot isn't up to date, so build first"
pub const stranded = "the last build is in .frames.old, so remove frames and build again"

// The lines of `todo` after its first.
pub fn still_to_do() -> Text {
  result = run_command("todo cut")
  expect result.exit_code == 0
  result.stdout.lines()[1..].join("; ")
}

// The frames on the line that starts like this, which has the form "LEAD frames 1, 3-4".
pub fn frames_after(lead: Str, output: Str) -> List<Int> {
  line = output.lines().first_where(line => line.starts_with(lead)) else return []
  line.trim_prefix(lead).replace(",", "").words().list()[1..].flat_map(word => {
    ends = word.split('-').map(end => end.to_int() else panic("not a frame"))
    List.filled_by(ends[ends.size - 1] - ends[0] + 1, step => ends[0] + step)
  })
}

// --- What's on the disk

// What a compositor would see: the contents of each file in a layer's folder, through its link.
pub fn pictures(layer: Str) -> Text {
  main_host().run_function(() => {
    names = io.list_names("cut/frames/{layer}")
    paths = names.map(name => file_details.resolve_inside("cut", "frames/{layer}/{name}", :follow))
    paths.map(path => io.read_text(path)).join(", ")
  })
}

pub fn names_in_shot() -> Text {
  main_host().run_function(() => io.list_names("cut").join(" "))
}

// `held` is a file's contents or a link's target.
pub data DiskEntry { name: Text, kind: system.FileKind, held: List<u8> }

pub fn shot_on_disk() -> List<DiskEntry> {
  main_host().run_function(() => {
    cut = io.Folder.open_to_read("cut")
    cut.walk(enter: _ => true).map(entry => {
      held: List<u8> = match entry.stat.kind {
        :file => cut.read(entry.name)
        :link => file_details.link_target_in(cut, entry.name)
        else => []
      }

      DiskEntry { name: entry.name, kind: entry.stat.kind, held }
    })
  })
}

// Every file in the shot, apart from the build's own two.
pub fn files_on_disk() -> List<DiskEntry> {
  shot_on_disk().filter(entry => {
    entry.kind is :file and entry.name is not "frames/.build.json" | "frames/redo.txt"
  })
}

pub fn links_on_disk() -> List<DiskEntry> { shot_on_disk().filter(entry => entry.kind is :link) }

// --- Sweeps, which run the test that calls them once for each case

// Some disks can swap two folders in one step, and the rest need two renames.
pub fn try_with_and_without_swaps() {
  can_swap = each(true, false)
  main_host().edit_disk(disk => disk.supports_swaps = can_swap)
}

// This is more calls to the disk than any swept command makes, and each sweep checks that it is.
const sweep_limit = 400

// Pauses `work` at each of its file operations in turn, for `interruption` to run. Returns both
// results. The second is none in the cases where `work` ended first.
pub fn interrupt_at_every_moment<A, B>(
  work: concurrent fn() -> A,
  interruption: concurrent fn() -> B,
) -> (A, B?) {
  operation = each(1..=sweep_limit)
  (result, interrupted) = sim.pause_at_file_operation(operation, 1m, work, _ => interruption())
  if operation == sweep_limit { expect interrupted is none }  // So no moment was left out.
  (result, interrupted)
}

// Runs the command with each of its calls to the disk failing in turn, and with none failing.
pub fn run_failing_every_call(command: Str) -> CommandResult {
  call = each(0..=sweep_limit)
  main_host().edit_disk(disk => disk.failing_calls = [call])
  result = run_command(command)
  main_host().edit_disk(disk => {
    if call == sweep_limit { expect not disk.failing_calls.is_empty() }  // So none was left out.
    disk.failing_calls = []
  })

  result
}
