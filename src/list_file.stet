// The file that the factory's list is read from.
import io

// Describes `file`, or standard input if that's none. Returns none for a pipe or a terminal.
//
// `io.open_stdin` gives no file if some of it has been read already, or if it's open for writing
// too, but /dev/stdin still leads to it.
pub fn stat(file: io.File?) -> io.Stat? {
  found = if file is some(opened) { opened.stat() } else { try io.stat("/dev/stdin") }
  if found.kind is :file { found } else { none }
}
