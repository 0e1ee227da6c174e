// The command line, the messages and the exit codes.
import cli
import io
import ./report
import ./shot

// Builds a numbered link for every frame of every layer of a shot, from its timing sheet and its
// approved drawings.
type Command =
  | links(shot: cli.File)  // list every link that a build would make

Command is cli.Cli

const exit_blocked: u8 = 1
const exit_trouble: u8 = 2

fn links(path: Path) -> List<Text> {
  claim never uses files except [files.read]

  report.links(shot.read_plan(io.Folder.open_to_read(path)))
}

fn run(command: Command) {
  lines = match command {
    :links(shot) => links(shot.path())
  }

  for line in lines { Console.print(line) }
}

fn complain(exit_code: u8, message: Str) -> u8 {
  io.print_error("retake: {message}")
  exit_code
}

fn main() -> u8 {
  command = cli.read<Command>("retake") catch e { return cli.report(e) }
  run(command) catch failure {
    return match failure {
      shot.Blocked(blocked) => {
        complain(exit_blocked, "the shot is blocked\n  {blocked.reasons.join("\n  ")}")
      }
      shot.BadFile(bad) => {
        place = if bad.mistake.line is some(line) { "{bad.path}:{line}" } else { bad.path }
        complain(exit_trouble, "{place}: {bad.mistake.message}")
      }
      io.Error(error) => complain(exit_trouble, error.unquoted())
    }
  }

  0
}
