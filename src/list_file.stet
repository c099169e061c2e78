// Knows which file the factory's list is in, reads its lines, and notices if it changes meanwhile.
import io

// Where the list is to come from. After `< file`, that file takes the place of standard input.
pub type Source = named(Path) | standard_input(io.File?)

pub fn Source.new(path: Path?) -> Source {
  if path is some(named) { :named(named) } else { :standard_input(io.open_stdin()) }
}

// Says whether `path` leads to the list's file. It can't see a file that's behind a pipe.
pub fn Source.is_at(self, path: Path) -> Bool {
  match self {
    :named(list) => io.is_same_file(path, list)
    :standard_input(redirected) => stat(redirected) is some(list)
      and io.stat(path) is some(existing)
      and existing.is_same_file(list)
  }
}

// Describes `file`, or standard input if that's none. Returns none for a pipe or a terminal.
//
// `io.open_stdin` gives no file if some of it has been read already, or if it's open for writing
// too, but /dev/stdin still leads to it.
fn stat(file: io.File?) -> io.Stat? {
  found = if file is some(opened) { opened.stat() } else { try io.stat("/dev/stdin") }
  if found.kind is :file { found } else { none }
}

// `file` is none for standard input that isn't open as a file. `at_start` is none for a pipe or a
// terminal.
pub type ListFile { file: io.File?, at_start: io.Stat?, lines: io.Reader }

// The lines that were read may be from two different lists.
pub type Changed {}

pub fn Source.open(take self) -> ListFile {
  file: io.File? = match take self {
    :named(path) => io.open(path)
    :standard_input(redirected) => redirected
  }

  // This comes first, since a reader stops at the size that its file had when it was made.
  at_start = stat(file)
  lines = if file is some(opened) { opened.reader() } else { io.stdin() }
  ListFile { file, at_start, lines }
}

pub fn ListFile.read_line(edit self) -> List<u8>? {
  // A read fails if the file has become shorter.
  line = @lines.read_line() catch e {
    if @has_changed() { fail Changed {} }
    fail e
  }

  if line is none and @has_changed() { fail Changed {} }
  line
}

// This looks at the open file, and not at whatever has its name by now.
pub fn ListFile.has_changed(self) -> Bool {
  before = @at_start else return false
  not (stat(@file) is some(now) and now.size == before.size and now.modified == before.modified)
}
