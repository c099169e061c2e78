// export-quote BUYER [PRICE_LIST] [-o FILE [--costing FILE]]
//
// Reads a factory's price list a product at a time, and prints a quote on the buyer's terms.
import cli
import file_changes
import file_details
import io
import ./buyers { Buyer }
import ./costing_sheet
import ./list_file { Changed, ListFile }
import ./price_list { Listing, Unreadable }
import ./pricing { Product }
import ./products { Refusal }
import ./promises
import ./rules
import ./sheet { Offer, Sheet }
import ./tell

// Apart from --help, the quote is all that goes to standard output, where a buyer may see it.
claim never uses Stdout except [io.save_or_print, cli.read, cli.report]

// Rewrites a factory's price list in yuan as a quote for one overseas buyer.
data Options {
  buyer: cli.File,        // the buyer's terms, as JSON
  price_list: cli.File?,  // the factory's list, as CSV, or else standard input
  out: cli.File?,         // save the quote here for Excel, only if it's finished
  costing: cli.File?,     // also save what each tier earns, for our staff only
} where costing is none or out is not none, "--costing needs -o"

Options is cli.Cli {
  buyer as "BUYER", price_list as "PRICE_LIST", out as "-o --out", costing as "--costing"
}

const products_left_out: u8 = 1
const no_usable_quote: u8 = 2

// Without this, Excel garbles any name that isn't in ASCII.
const byte_order_mark = "\u{feff}"

// `product` has the costs behind the offer, so only the costing sheet is given it.
data Priced { offer: Offer, product: Product }

fn offer_for(listing: Listing, buyer: Buyer) -> Priced {
  claim if succeeds { rules.keeps_rules(result.offer, listing, buyer) }
  claim if succeeds { rules.lists_product(listing, buyer, result.product) }
  claim if succeeds {
    pricing.quote(result.product, buyer.terms) is some(usual)
      and rules.follows_promise(result.offer, usual, result.product, buyer)
  }

  // There's one warning if any tier is above the promise, and otherwise none.
  claim if succeeds {
    is_above = buyer.promised_prices.get(listing.sku()) is some(promised)
      and any tier in result.offer.tiers { tier.price > promised }
    tell.above_promise.calls.size == if is_above { 1 } else { 0 }
  }

  // There's one warning if it's quoted in a carton that's below 3 cm all round, and otherwise none.
  claim if succeeds {
    carton = result.product.carton
    is_tiny = carton.length_cm < 3 and carton.width_cm < 3 and carton.height_cm < 3
    tell.tiny_carton.calls.size == if is_tiny { 1 } else { 0 }
  }

  claim if fails { tell.tiny_carton never called }

  first = listing.rows[0]
  product = products.parse(listing, buyer.cartons.get(listing.sku()), buyer.terms.route.vat)
  var tiers = pricing.quote(product, buyer.terms)
    else fail Refusal { line: first.line, reason: "its price would be above 100 trillion" }
  if product.carton.seems_in_metres() { tell.tiny_carton(listing) }
  if product.first_rise() is some(quantity) { tell.rising_cost(listing, quantity) }

  if buyer.promised_prices.get(listing.sku()) is some(promised) {
    tiers = promises.apply(promised, tiers, product, buyer.terms)
    if tiers[0].price > promised { tell.above_promise(listing) }
  }

  proof rules.quote_never_loses(tiers, listing, product, buyer.terms)
  offer = Offer {
    sku: listing.sku(),
    name: first.cell(:name),
    carton_units: product.carton.units,
    tiers,
  }

  Priced { offer, product }
}

// Returns how many products were left out. `add` takes the quote, and `add_costing` the costing
// sheet if there is one.
fn write_quote(
  edit input: ListFile,
  buyer: Buyer,
  add: fn([u8]) fails io.Error,
  has_costing: Bool,
  add_costing: fn([u8]) fails io.Error,
) -> Int {
  // After the header, all that's printed is the offer for the product that was just read.
  claim before print(text, _) {
    text == sheet.header
      or (last next_listing returned some(listing)
        and last offer_for(listing, _) returned priced
        and last Sheet.rows(page, priced.offer) returned text
        and page.currency == buyer.currency)
  }

  // After its header, the costing sheet only gets the rows for the offer that was just printed.
  claim before record(text, _) {
    text == costing_sheet.header
      or (last offer_for returned priced
        and last Sheet.rows(page, priced.offer) returned _
        and last costing_sheet.rows(
          page, priced.offer, priced.product, buyer.terms.route,
        ) returned text)
  }

  claim before offer_for(_, terms) { identical(terms, buyer) }

  // Each product, to the end of the list, is printed or else named and counted.
  claim if succeeds {
    after next_listing returned some(listing) {
      offer_for(listing, _) returned _ or tell.left_out(listing, _) called
    }
  }

  claim if succeeds {
    after offer_for returned priced { Sheet.rows(_, priced.offer) called }
  }

  claim if succeeds {
    after Sheet.rows returned text { print(text, _) returned _ }
  }

  claim if succeeds and has_costing {
    after offer_for returned priced { costing_sheet.rows(_, priced.offer) called }
  }

  claim if succeeds {
    after costing_sheet.rows returned text { record(text, _) returned _ }
  }

  claim if succeeds {
    last next_listing returned none and result == tell.left_out.calls.size
  }

  page = Sheet.new(buyer.currency, buyer.terms.bands)
  var reader = price_list.Reader.new(), left_out = 0
  print(sheet.header, add)
  if has_costing { record(costing_sheet.header, add_costing) }
  while next_listing(edit input, edit reader) is some(listing) {
    priced = offer_for(listing, buyer) catch refusal {
      tell.left_out(listing, refusal)
      if buyer.promised_prices.has(listing.sku()) { tell.promise_left_out(listing.sku()) }

      left_out += 1
      continue
    }

    print(page.rows(priced.offer), add)
    if has_costing {
      record(costing_sheet.rows(page, priced.offer, priced.product, buyer.terms.route), add_costing)
    }
  }

  // If a SKU is misspelled in the buyer's file, its product was quoted in the factory's carton.
  for sku, _ in buyer.cartons {
    if not reader.has_seen(sku) { tell.unused_carton(sku) }
  }

  for sku, _ in buyer.promised_prices {
    if not reader.has_seen(sku) { tell.unused_promise(sku) }
  }

  left_out
}

// A claim can't name the calls of `add` itself, so the quote has to be printed through this.
fn print(text: Text, add: fn([u8]) fails io.Error) { add(text) }

// The same goes for the costing sheet.
fn record(text: Text, add_costing: fn([u8]) fails io.Error) { add_costing(text) }

fn next_listing(edit input: ListFile, edit reader: price_list.Reader) -> Listing? {
  // No line is skipped, and no product that the reader finishes is dropped.
  claim if succeeds {
    after io.Reader.read_line returned some(line) { price_list.Reader.add_line(_, line) returned _ }
  }

  claim if succeeds {
    every price_list.Reader.add_line returned outcome {
      outcome.finished is none or outcome.finished == result
    }
  }

  // Each row that the reader marks gets its warning.
  claim if succeeds {
    after price_list.Reader.add_line returned outcome {
      if outcome.doubtful_line is some(start) { tell.doubtful_row(start) called }
    }
  }

  // The list only ends once its file has been found unchanged, after the last read.
  claim if succeeds {
    after io.Reader.read_line returned none { ListFile.has_changed returned false }
  }

  claim before price_list.Reader.finish(_) { last io.Reader.read_line returned none }
  claim if succeeds {
    (result is not none
        and last price_list.Reader.add_line returned outcome
        and outcome.finished == result)
      or last price_list.Reader.finish returned result
  }

  while input.read_line() is some(line) {
    invariant every price_list.Reader.add_line returned earlier { earlier.finished is none }

    outcome = reader.add_line(line)
    if outcome.doubtful_line is some(start) { tell.doubtful_row(start) }
    if outcome.ignored_rebate is some(position) { tell.ignored_rebate(position) }
    if outcome.finished is not none { return outcome.finished }
  }

  reader.finish()
}

fn give_up(message: Str) -> u8 {
  tell.failure(message)
  no_usable_quote
}

fn is_input(file: cli.File, options: Options, redirected: io.File?) -> Bool {
  io.is_same_file(file.path(), options.buyer.path()) or match options.price_list {
    some(list) => io.is_same_file(file.path(), list.path())
    none => list_file.stat(redirected) is some(list)
      and io.stat(file.path()) is some(existing)
      and existing.is_same_file(list)
  }
}

// Says whether there's no such file as `other` yet, but saving to `place` would create it.
fn would_create(place: Path, other: Path) -> Bool {
  not io.exists(other) and io.is_within(place, other) and io.is_within(other, place)
}

// The file that a save would replace or create, even through a link that leads to nothing yet.
fn destination(file: cli.File) -> Path { file_details.resolve_link(file.path()) }

const costing_is_quote = "--costing is the quote's file"

// Says why the costing sheet mustn't be saved as `costing`, if it mustn't.
fn costing_fault(
  costing: cli.File,
  out: cli.File,
  options: Options,
  redirected: io.File?,
) -> Text? {
  // A pipe or a device may lead to standard output, and couldn't be left as it was.
  if io.stat(costing.path()) is some(existing) and existing.kind is not :file {
    return "--costing isn't a regular file"
  }

  place = destination(costing)
  if is_input(costing, options, redirected)
      or would_create(place, options.buyer.path())
      or (options.price_list is some(list) and would_create(place, list.path())) {
    return "--costing is one of the inputs"
  }

  if io.is_same_file(costing.path(), out.path())
      or (not io.exists(out.path()) and would_create(place, destination(out))) {
    return costing_is_quote
  }

  none
}

// The two files' names turned out to be one file's.
type SameFile {}

SameFile is Shown {
  fn text(self) -> Text { costing_is_quote }
}

// Returns how many products were left out. Neither file is replaced until both are written.
fn save_both(edit input: ListFile, buyer: Buyer, out: cli.File, costing: cli.File) -> Int {
  var left_out = 0, are_written = false
  file_changes.save_by_writer(costing.path(), staff => {
    io.save_or_print(out.path(), add => {
      add(byte_order_mark)
      staff.add(byte_order_mark)
      left_out = write_quote(edit input, buyer, add, true, text => staff.add(text))

      // If the disk is full, that has to show before the old quote is replaced.
      staff.sync()
      are_written = true
    })

    // On a disk that ignores case, two new names can't be seen to match until one of them exists.
    if io.is_same_file(costing.path(), out.path()) {
      io.remove(destination(out))
      fail SameFile {}
    }
  }) catch io.Error(e) {
    if are_written { tell.files_may_differ() }
    fail e
  }

  left_out
}

// Returns how many products were left out.
fn deliver(edit input: ListFile, buyer: Buyer, options: Options) -> Int {
  if options.out is some(out) and options.costing is some(costing) {
    return save_both(edit input, buyer, out, costing)
  }

  var left_out = 0
  io.save_or_print(options.out?.path(), add => {
    if options.out is not none { add(byte_order_mark) }
    left_out = write_quote(edit input, buyer, add, false, _ => {})
  })

  left_out
}

const list_changed = "the price list changed while it was being read"

fn run(options: Options) -> u8 {
  claim before write_quote(_, buyer, _) {
    last buyers.parse returned parsed and identical(parsed.buyer, buyer)
  }

  claim io.save_or_print.calls.size <= 1
  claim if succeeds and result == 0 { write_quote returned 0 }

  // After `< file`, this takes the place of standard input.
  redirected = if options.price_list is none { io.open_stdin() } else { none }
  if options.out is some(out) {
    if options.costing is some(costing) {
      fault = costing_fault(costing, out, options, redirected) catch e {
        return give_up("can't tell whether --costing is one of the other files: {e}")
      }

      if fault is some(reason) { return give_up(reason) }
    }

    if is_input(out, options, redirected) { return give_up("--out is one of the inputs") }
  }

  settings = io.read(options.buyer.path())
  parsed = buyers.parse(settings) catch e { return give_up("{options.buyer.text()}: {e}") }
  for setting in parsed.tiny_margins { tell.tiny_margin(setting) }

  var input = ListFile.open(options.price_list?.path(), redirected)
  left_out = deliver(edit input, parsed.buyer, options) catch e {
    reason: Text = match e {
      Changed(_) => list_changed

      // A change can break a line that's good in both the old list and the new.
      Unreadable(_) if input.has_changed() => list_changed
      Unreadable(fault) => "line {fault.line}: {fault.reason}"
      else => fail e
    }

    outcome = if options.out is none { "is unfinished, so don't send it" } else { "wasn't saved" }
    return give_up("{reason}. The quote {outcome}")
  }

  if left_out == 0 { return 0 }
  tell.total_left_out(left_out)
  products_left_out
}

fn main() -> u8 {
  claim if result == 0 { run returned 0 or cli.report returned 0 }

  options = cli.read<Options>("export-quote") catch e { return cli.report(e) }
  run(options) catch e { give_up("{e}") }
}
