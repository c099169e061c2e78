// Prints the quote or saves it, with a costing sheet if one was asked for.
import file_changes { Writer }
import io
import ./buyers { Buyer }
import ./clashes
import ./list_file { ListFile }
import ./quoting
import ./tell

// Without this, Excel garbles any name that isn't in ASCII.
const byte_order_mark = "\u{feff}"

// Returns how many products were left out. With no `out`, the quote is printed.
pub fn deliver(edit input: ListFile, buyer: Buyer, out: Path?, costing: Path?) -> Int {
  if out is some(quote_path) and costing is some(costing_path) {
    return save_both(edit input, buyer, quote_path, costing_path)
  }

  var outputs = Outputs { quote: out }
  outputs.write(edit input, buyer)
}

// Once `are_written` is true, the new quote may have replaced the old one.
type Outputs { quote: Path?, costing: Writer? = none, are_written: Bool = false }

// Writes each output in full, and puts the quote in place. Returns how many products were left out.
fn Outputs.write(edit self, edit input: ListFile, buyer: Buyer) -> Int {
  var left_out = 0
  io.save_or_print(@quote, add => {
    if @quote is not none { add(byte_order_mark) }
    if edit @costing is some(staff) { staff.add(byte_order_mark) }
    left_out = quoting.write_quote(edit input, buyer, add, edit @costing)

    // If the disk is full, that has to show before the old quote is replaced.
    if edit @costing is some(staff) { staff.sync() }
    @are_written = true
  })

  left_out
}

// Returns how many products were left out. Neither file is replaced until both are written.
fn save_both(edit input: ListFile, buyer: Buyer, out: Path, costing: Path) -> Int {
  var outputs = Outputs { quote: out }, left_out = 0
  file_changes.save_by_writer(costing, staff => {
    outputs.costing = staff.take()
    left_out = outputs.write(edit input, buyer)

    // The sheet is only saved if its writer is put back.
    staff = outputs.costing.take() else panic("writing leaves the writer in place")

    // On a disk that ignores case, two new names can't be seen to match until one of them exists.
    if io.is_same_file(costing, out) {
      io.remove(clashes.destination(out))
      fail SameFile {}
    }
  }) catch io.Error(e) {
    if outputs.are_written { tell.files_may_differ() }
    fail e
  }

  left_out
}

// The two files' names turned out to be one file's.
pub type SameFile {}

pub SameFile is Shown {
  fn text(self) -> Text { clashes.costing_is_quote }
}
