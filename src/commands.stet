// The commands. Each takes a shot's folder, and returns the lines to print.
import io
import ./frames { Build }
import ./report
import ./shot

const up_to_date = "Up to date."

pub fn preview(path: Path) -> List<Text> {
  claim never uses files except [files.read, io.Folder.lock]

  folder = io.Folder.open_to_read(path)
  _lock = folder.lock(shared: true)
  current = shot.read(folder)
  (plan, notices) = (current.plan, current.notices(folder))
  built = frames.inspect(folder)
  if built.is_up_to_date(plan) { return notices + [up_to_date] }

  notices + report.summary(built, plan)
}

pub fn build(path: Path) -> List<Text> {
  // Nothing is installed but the plan that was just made, so a blocked shot is never built.
  claim before frames.install(_, made, _) {
    last shot.read returned read_shot and read_shot.plan == made.plan
  }

  folder = io.Folder.open_to_edit(path)
  _lock = folder.lock()
  current = shot.read(folder)
  (plan, notices) = (current.plan, current.notices(folder))
  built = frames.inspect(folder)
  if built.is_up_to_date(plan) {
    frames.tidy(folder)
    return notices + [up_to_date]
  }

  number = (built.last?.number else 0) + 1
  log = concat([built.log, report.log_entry(number, built, plan)])
  frames.install(folder, Build { number, plan }, log)
  notices + report.summary(built, plan) + ["Made build {number}."]
}

pub fn links(path: Path) -> List<Text> {
  claim never uses files except [files.read]

  report.links(shot.read(io.Folder.open_to_read(path)).plan)
}
