// Reads the lines of the factory's list, and notices if its file changes meanwhile.
import io

// Describes `file`, or standard input if that's none. Returns none for a pipe or a terminal.
//
// `io.open_stdin` gives no file if some of it has been read already, or if it's open for writing
// too, but /dev/stdin still leads to it.
pub fn stat(file: io.File?) -> io.Stat? {
  found = if file is some(opened) { opened.stat() } else { try io.stat("/dev/stdin") }
  if found.kind is :file { found } else { none }
}

// `file` is none for standard input that isn't open as a file. `at_start` is none for a pipe or a
// terminal.
pub type ListFile { file: io.File?, at_start: io.Stat?, lines: io.Reader }

// The lines that were read may be from two different lists.
pub type Changed {}

// With no path, this reads standard input, for which `io.open_stdin` gave `redirected`.
pub fn ListFile.open(path: Path?, take redirected: io.File?) -> ListFile {
  file = if path is some(named) { io.open(named) } else { redirected }

  // This comes first, since a reader stops at the size that its file had when it was made.
  at_start = stat(file)
  lines = if file is some(opened) { opened.reader() } else { io.stdin() }
  ListFile { file, at_start, lines }
}

pub fn ListFile.read_line(edit self) -> List<u8>? {
  // A read fails if the file has become shorter.
  line = @lines.read_line() catch e {
    if @has_changed() { fail Changed {} }
    fail e
  }

  if line is none and @has_changed() { fail Changed {} }
  line
}

// This looks at the open file, and not at whatever has its name by now.
pub fn ListFile.has_changed(self) -> Bool {
  before = @at_start else return false
  not (stat(@file) is some(now) and now.size == before.size and now.modified == before.modified)
}
