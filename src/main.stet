// export-quote BUYER [PRICE_LIST] [-o FILE [--costing FILE]]
//
// Reads a factory's price list a product at a time, and prints a quote on the buyer's terms.
import cli
import io
import ./buyers
import ./clashes
import ./list_file { Changed, Source }
import ./price_list { Unreadable }
import ./quoting { write_quote }
import ./saving
import ./tell

// Apart from --help, the quote is all that goes to standard output, where a buyer may see it.
claim never uses Stdout except [io.save_or_print, cli.read, cli.report]

// Rewrites a factory's price list in yuan as a quote for one overseas buyer.
data Options {
  buyer: cli.File,        // the buyer's terms, as JSON
  price_list: cli.File?,  // the factory's list, as CSV, or else standard input
  out: cli.File?,         // save the quote here for Excel, only if it's finished
  costing: cli.File?,     // also save what each tier earns, for our staff only
} where costing is none or out is not none, "--costing needs -o"

Options is cli.Cli {
  buyer as "BUYER", price_list as "PRICE_LIST", out as "-o --out", costing as "--costing"
}

const products_left_out: u8 = 1
const no_usable_quote: u8 = 2

fn give_up(message: Str) -> u8 {
  tell.failure(message)
  no_usable_quote
}

const list_changed = "the price list changed while it was being read"

fn run(options: Options) -> u8 {
  claim before write_quote(_, buyer, _) {
    last buyers.parse returned parsed and identical(parsed.buyer, buyer)
  }

  claim io.save_or_print.calls.size <= 1
  claim if succeeds and result == 0 { write_quote returned 0 }

  list = Source.new(options.price_list?.path())
  out = options.out?.path()
  costing = options.costing?.path()
  if out is some(path) and clashes.find(path, costing, options.buyer.path(), list) is some(reason) {
    return give_up(reason)
  }

  settings = io.read(options.buyer.path())
  parsed = buyers.parse(settings) catch e { return give_up("{options.buyer.text()}: {e}") }
  for setting in parsed.tiny_margins { tell.tiny_margin(setting) }

  var input = list.open()
  left_out = saving.deliver(edit input, parsed.buyer, out, costing) catch e {
    reason: Text = match e {
      Changed(_) => list_changed

      // A change can break a line that's good in both the old list and the new.
      Unreadable(_) if input.has_changed() => list_changed
      Unreadable(fault) => "line {fault.line}: {fault.reason}"
      else => fail e
    }

    outcome = if out is none { "is unfinished, so don't send it" } else { "wasn't saved" }
    return give_up("{reason}. The quote {outcome}")
  }

  if left_out == 0 { return 0 }
  tell.total_left_out(left_out)
  products_left_out
}

fn main() -> u8 {
  claim if result == 0 { run returned 0 or cli.report returned 0 }

  options = cli.read<Options>("export-quote") catch e { return cli.report(e) }
  run(options) catch e { give_up("{e}") }
}
