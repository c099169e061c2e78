// Compares the files that the command line names, so that no output replaces an input or the other
// output.
import file_details
import io
import ./list_file { Source }

pub const costing_is_quote = "--costing is the quote's file"

// Says why the quote mustn't be saved as `out`, or the costing sheet as `costing`, if it mustn't.
pub fn find(out: Path, costing: Path?, buyer: Path, list: Source) -> Text? {
  if costing is some(path) {
    fault = costing_fault(path, out, buyer, list) catch e {
      return "can't tell whether --costing is one of the other files: {e}"
    }

    if fault is not none { return fault }
  }

  if is_input(out, buyer, list) { return "--out is one of the inputs" }
  none
}

fn costing_fault(costing: Path, out: Path, buyer: Path, list: Source) -> Text? {
  // A pipe or a device may lead to standard output, and couldn't be left as it was.
  if io.stat(costing) is some(existing) and existing.kind is not :file {
    return "--costing isn't a regular file"
  }

  place = destination(costing)
  if is_input(costing, buyer, list)
      or would_create(place, buyer)
      or (list is :named(path) and would_create(place, path)) {
    return "--costing is one of the inputs"
  }

  if io.is_same_file(costing, out)
      or (not io.exists(out) and would_create(place, destination(out))) {
    return costing_is_quote
  }

  none
}

fn is_input(path: Path, buyer: Path, list: Source) -> Bool {
  io.is_same_file(path, buyer) or list.is_at(path)
}

// Says whether there's no such file as `other` yet, but saving to `place` would create it.
fn would_create(place: Path, other: Path) -> Bool {
  not io.exists(other) and io.is_within(place, other) and io.is_within(other, place)
}

// The file that a save would replace or create, even through a link that leads to nothing yet.
pub fn destination(path: Path) -> Path { file_details.resolve_link(path) }
