// Standard output. A line that has been printed is out, and isn't waiting in a buffer.
import io

pub fn print(lines: [Text]) {
  claim if succeeds { io.printed() == page_of(lines) }
  claim never uses Console except [io.write_stdout]

  var page = List<u8>()
  for line in lines { page.extend("{line}\n") }
  io.write_stdout(page)
}

pub spec fn page_of(lines: [Text]) -> [u8] { lines.flat_map(line => "{line}\n".bytes) }
