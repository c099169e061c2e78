// export-quote BUYER [PRICE_LIST] [-o FILE [--costing FILE]]
//
// Reads a factory's price list a product at a time, and prints a quote on the buyer's terms.
import cli
import file_changes
import file_details
import io
import ./buyers { Buyer }
import ./list_file { Changed, ListFile }
import ./price_list { Unreadable }
import ./quoting { write_quote }
import ./tell

// Apart from --help, the quote is all that goes to standard output, where a buyer may see it.
claim never uses Stdout except [io.save_or_print, cli.read, cli.report]

// Rewrites a factory's price list in yuan as a quote for one overseas buyer.
data Options {
  buyer: cli.File,        // the buyer's terms, as JSON
  price_list: cli.File?,  // the factory's list, as CSV, or else standard input
  out: cli.File?,         // save the quote here for Excel, only if it's finished
  costing: cli.File?,     // also save what each tier earns, for our staff only
} where costing is none or out is not none, "--costing needs -o"

Options is cli.Cli {
  buyer as "BUYER", price_list as "PRICE_LIST", out as "-o --out", costing as "--costing"
}

const products_left_out: u8 = 1
const no_usable_quote: u8 = 2

// Without this, Excel garbles any name that isn't in ASCII.
const byte_order_mark = "\u{feff}"

fn give_up(message: Str) -> u8 {
  tell.failure(message)
  no_usable_quote
}

fn is_input(file: cli.File, options: Options, redirected: io.File?) -> Bool {
  io.is_same_file(file.path(), options.buyer.path()) or match options.price_list {
    some(list) => io.is_same_file(file.path(), list.path())
    none => list_file.stat(redirected) is some(list)
      and io.stat(file.path()) is some(existing)
      and existing.is_same_file(list)
  }
}

// Says whether there's no such file as `other` yet, but saving to `place` would create it.
fn would_create(place: Path, other: Path) -> Bool {
  not io.exists(other) and io.is_within(place, other) and io.is_within(other, place)
}

// The file that a save would replace or create, even through a link that leads to nothing yet.
fn destination(file: cli.File) -> Path { file_details.resolve_link(file.path()) }

const costing_is_quote = "--costing is the quote's file"

// Says why the costing sheet mustn't be saved as `costing`, if it mustn't.
fn costing_fault(
  costing: cli.File,
  out: cli.File,
  options: Options,
  redirected: io.File?,
) -> Text? {
  // A pipe or a device may lead to standard output, and couldn't be left as it was.
  if io.stat(costing.path()) is some(existing) and existing.kind is not :file {
    return "--costing isn't a regular file"
  }

  place = destination(costing)
  if is_input(costing, options, redirected)
      or would_create(place, options.buyer.path())
      or (options.price_list is some(list) and would_create(place, list.path())) {
    return "--costing is one of the inputs"
  }

  if io.is_same_file(costing.path(), out.path())
      or (not io.exists(out.path()) and would_create(place, destination(out))) {
    return costing_is_quote
  }

  none
}

// The two files' names turned out to be one file's.
type SameFile {}

SameFile is Shown {
  fn text(self) -> Text { costing_is_quote }
}

// Returns how many products were left out. Neither file is replaced until both are written.
fn save_both(edit input: ListFile, buyer: Buyer, out: cli.File, costing: cli.File) -> Int {
  var left_out = 0, are_written = false
  file_changes.save_by_writer(costing.path(), staff => {
    io.save_or_print(out.path(), add => {
      add(byte_order_mark)
      staff.add(byte_order_mark)
      left_out = write_quote(edit input, buyer, add, true, text => staff.add(text))

      // If the disk is full, that has to show before the old quote is replaced.
      staff.sync()
      are_written = true
    })

    // On a disk that ignores case, two new names can't be seen to match until one of them exists.
    if io.is_same_file(costing.path(), out.path()) {
      io.remove(destination(out))
      fail SameFile {}
    }
  }) catch io.Error(e) {
    if are_written { tell.files_may_differ() }
    fail e
  }

  left_out
}

// Returns how many products were left out.
fn deliver(edit input: ListFile, buyer: Buyer, options: Options) -> Int {
  if options.out is some(out) and options.costing is some(costing) {
    return save_both(edit input, buyer, out, costing)
  }

  var left_out = 0
  io.save_or_print(options.out?.path(), add => {
    if options.out is not none { add(byte_order_mark) }
    left_out = write_quote(edit input, buyer, add, false, _ => {})
  })

  left_out
}

const list_changed = "the price list changed while it was being read"

fn run(options: Options) -> u8 {
  claim before write_quote(_, buyer, _) {
    last buyers.parse returned parsed and identical(parsed.buyer, buyer)
  }

  claim io.save_or_print.calls.size <= 1
  claim if succeeds and result == 0 { write_quote returned 0 }

  // After `< file`, this takes the place of standard input.
  redirected = if options.price_list is none { io.open_stdin() } else { none }
  if options.out is some(out) {
    if options.costing is some(costing) {
      fault = costing_fault(costing, out, options, redirected) catch e {
        return give_up("can't tell whether --costing is one of the other files: {e}")
      }

      if fault is some(reason) { return give_up(reason) }
    }

    if is_input(out, options, redirected) { return give_up("--out is one of the inputs") }
  }

  settings = io.read(options.buyer.path())
  parsed = buyers.parse(settings) catch e { return give_up("{options.buyer.text()}: {e}") }
  for setting in parsed.tiny_margins { tell.tiny_margin(setting) }

  var input = ListFile.open(options.price_list?.path(), redirected)
  left_out = deliver(edit input, parsed.buyer, options) catch e {
    reason: Text = match e {
      Changed(_) => list_changed

      // A change can break a line that's good in both the old list and the new.
      Unreadable(_) if input.has_changed() => list_changed
      Unreadable(fault) => "line {fault.line}: {fault.reason}"
      else => fail e
    }

    outcome = if options.out is none { "is unfinished, so don't send it" } else { "wasn't saved" }
    return give_up("{reason}. The quote {outcome}")
  }

  if left_out == 0 { return 0 }
  tell.total_left_out(left_out)
  products_left_out
}

fn main() -> u8 {
  claim if result == 0 { run returned 0 or cli.report returned 0 }

  options = cli.read<Options>("export-quote") catch e { return cli.report(e) }
  run(options) catch e { give_up("{e}") }
}
