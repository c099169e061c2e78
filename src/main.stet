// export-quote BUYER [PRICE_LIST] [-o FILE]
//
// Reads a factory's price list a product at a time, and prints a quote on the buyer's terms.
import cli
import io
import system
import ./buyers { Buyer }
import ./price_list { Listing, Unreadable }
import ./pricing
import ./products { Refusal }
import ./rules
import ./sheet { Offer, Sheet }

// Apart from --help, the quote is all that goes to standard output, where a buyer may see it.
claim never uses Stdout except [io.save_or_print, cli.read, cli.report]

// Rewrites a factory's price list in yuan as a quote for one overseas buyer.
data Options {
  buyer: cli.File,        // the buyer's terms, as JSON
  price_list: cli.File?,  // the factory's list, as CSV, or else standard input
  out: cli.File?,         // save the quote here for Excel, only if it's finished
}

Options is cli.Cli {
  buyer as "BUYER", price_list as "PRICE_LIST", out as "-o --out"
}

const products_left_out: u8 = 1
const no_usable_quote: u8 = 2

fn offer_for(listing: Listing, buyer: Buyer) -> Offer {
  claim if succeeds { rules.keeps_rules(result, listing, buyer) }

  first = listing.rows[0]
  product = products.parse(listing, buyer.cartons.get(listing.sku()), buyer.terms.route.vat)
  tiers = pricing.quote(product, buyer.terms)
    else fail Refusal { line: first.line, reason: "its price would be above 100 trillion" }
  proof rules.quote_never_loses(listing, product, buyer.terms)
  if product.first_rise() is some(quantity) {
    tell(
      "line {first.line}: warning: the cost of \"{listing.sku()}\" rises at {quantity} units, which may raise the price of smaller orders too"
    )
  }

  Offer { sku: listing.sku(), name: first.cell(:name), carton_units: product.carton.units, tiers }
}

// Returns how many products were left out.
fn write_quote(edit input: io.Reader, buyer: Buyer, add: fn([u8]) fails io.Error) -> Int {
  // After the header, all that's printed is the offer for the product that was just read.
  claim before print(text, _) {
    text == sheet.header
      or (last next_listing returned some(listing)
        and last offer_for(listing, _) returned offer
        and last Sheet.rows(page, offer) returned text
        and page.currency == buyer.currency)
  }

  claim before offer_for(_, terms) { identical(terms, buyer) }

  // Each product, to the end of the list, is printed or else named and counted.
  claim if succeeds {
    after next_listing returned some(listing) {
      offer_for(listing, _) returned _ or tell_left_out(listing, _) called
    }
  }

  claim if succeeds {
    after offer_for returned offer { Sheet.rows(_, offer) called }
  }

  claim if succeeds {
    after Sheet.rows returned text { print(text, _) returned _ }
  }

  claim if succeeds {
    last next_listing returned none and result == tell_left_out.calls.size
  }

  page = Sheet.new(buyer.currency, buyer.terms.bands)
  var reader = price_list.Reader.new(), left_out = 0
  print(sheet.header, add)
  while next_listing(edit input, edit reader) is some(listing) {
    offer = offer_for(listing, buyer) catch refusal {
      tell_left_out(listing, refusal)
      left_out += 1
      continue
    }

    print(page.rows(offer), add)
  }

  // If a SKU is misspelled in the buyer's file, its product was quoted in the factory's carton.
  for sku, _ in buyer.cartons {
    if not reader.has_seen(sku) {
      tell("warning: the buyer has a carton for \"{sku}\", which isn't in the list")
    }
  }

  left_out
}

// A claim can't name the calls of `add` itself, so the quote has to be printed through this.
fn print(text: Text, add: fn([u8]) fails io.Error) { add(text) }

fn tell_left_out(listing: Listing, refusal: Refusal) {
  tell("line {refusal.line}: {refusal.reason}, so \"{listing.sku()}\" is left out")
}

fn tell_doubtful(line: Int) {
  tell(
    "line {line}: warning: a cell in this row has a line break and a comma. Check that it doesn't hold other rows before you send the quote"
  )
}

fn next_listing(edit input: io.Reader, edit reader: price_list.Reader) -> Listing? {
  // No line is skipped, and no product that the reader finishes is dropped.
  claim if succeeds {
    after io.Reader.read_line returned some(line) { price_list.Reader.add_line(_, line) returned _ }
  }

  claim if succeeds {
    every price_list.Reader.add_line returned finished { finished is none or finished == result }
  }

  // Each row that the reader marks gets its warning.
  claim if succeeds {
    after price_list.Reader.add_line(state, _) returned _ {
      if state.doubtful_line is some(start) { tell_doubtful(start) called }
    }
  }

  claim before price_list.Reader.finish(_) { last io.Reader.read_line returned none }
  claim if succeeds {
    (result is not none and last price_list.Reader.add_line returned result)
      or last price_list.Reader.finish returned result
  }

  while input.read_line() is some(line) {
    finished = reader.add_line(line)
    if reader.take_doubtful_line() is some(start) { tell_doubtful(start) }
    if finished is some(listing) { return listing }
  }

  reader.finish()
}

fn tell(message: Str) { Log.line("export-quote: {system.unquoted_line(message)}") }

fn give_up(message: Str) -> u8 {
  tell(message)
  no_usable_quote
}

fn overwrites_input(options: Options, redirected: io.File?) -> Bool {
  out = options.out else return false
  io.is_same_file(out.path(), options.buyer.path())
    or (options.price_list is some(list) and io.is_same_file(out.path(), list.path()))
    or (redirected is some(file)
      and io.stat(out.path()) is some(existing)
      and existing.is_same_file(file.stat()))
}

fn run(options: Options) -> u8 {
  claim before write_quote(_, buyer, _) {
    last buyers.parse returned parsed and identical(parsed, buyer)
  }

  claim io.save_or_print.calls.size <= 1
  claim if succeeds and result == 0 { write_quote returned 0 }

  // After `< file`, this takes the place of standard input.
  redirected = if options.price_list is none { io.open_stdin() } else { none }
  if overwrites_input(options, redirected) { return give_up("--out is one of the inputs") }

  settings = io.read(options.buyer.path())
  buyer = buyers.parse(settings) catch e { return give_up("{options.buyer.text()}: {e}") }

  var input = if redirected is some(file) {
    file.reader()
  } else {
    io.reader_or_stdin(options.price_list?.path())
  }

  var left_out = 0
  io.save_or_print(options.out?.path(), add => {
    // Without this byte-order mark, Excel garbles any name that isn't in ASCII.
    if options.out is not none { add("\u{feff}") }
    left_out = write_quote(edit input, buyer, add)
  }) catch Unreadable(e) {
    outcome = if options.out is none { "is unfinished, so don't send it" } else { "wasn't saved" }
    return give_up("line {e.line}: {e.reason}. The quote {outcome}")
  }

  if left_out == 0 { return 0 }
  tell("the quote lacks {left_out.with_noun("product", "products")}")
  products_left_out
}

fn main() -> u8 {
  claim if result == 0 { run returned 0 or cli.report returned 0 }

  options = cli.read<Options>("export-quote") catch e { return cli.report(e) }
  run(options) catch e { give_up("{e}") }
}
