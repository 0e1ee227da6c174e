// The command line, the messages and the exit codes.
import cli
import io
import ./commands
import ./frames
import ./shot

// Builds a numbered link for every frame of every layer of a shot, from its timing sheet and its
// approved drawings.
type Command =
  | plan(shot: cli.File)   // preview the changes, and the frames to combine again
  | build(shot: cli.File)  // make or update the frames folder
  | links(shot: cli.File)  // list every link that a build would make

Command is cli.Cli

const exit_blocked: u8 = 1
const exit_trouble: u8 = 2

fn run(command: Command) {
  lines = match command {
    :plan(shot) => commands.preview(shot.path())
    :build(shot) => commands.build(shot.path())
    :links(shot) => commands.links(shot.path())
  }

  for line in lines { Console.print(line) }
}

fn complain(exit_code: u8, message: Str) -> u8 {
  io.print_error("retake: {message}")
  exit_code
}

fn main() -> u8 {
  command = cli.read<Command>("retake") catch e { return cli.report(e) }
  run(command) catch failure {
    return match failure {
      shot.Blocked(blocked) => {
        complain(exit_blocked, "the shot is blocked\n  {blocked.reasons.join("\n  ")}")
      }
      shot.BadFile(bad) => {
        place = if bad.mistake.line is some(line) { "{bad.path}:{line}" } else { bad.path }
        complain(exit_trouble, "{place}: {bad.mistake.message}")
      }
      frames.Strangers(strangers) => complain(
        exit_trouble,
        "no build made these, so move them away first\n  {strangers.paths.join("\n  ")}",
      )
      frames.BadRecord(bad) => complain(
        exit_trouble,
        "{bad.path} is damaged ({bad.reason}). Move its folder away, and build again",
      )
      io.Error(error) => complain(exit_trouble, error.unquoted())
    }
  }

  0
}
