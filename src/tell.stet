// Words what a run tells our staff on standard error. Each warning has a function here.
import system
import ./price_list { Listing }
import ./products { Refusal }

pub fn tiny_margin(setting: Str) {
  warn("{setting} is less than one percent. For 15%, write 15 and not 0.15")
}

pub fn unused_carton(sku: Str) {
  warn("the buyer has a carton for \"{sku}\", which isn't in the list")
}

pub fn unused_promise(sku: Str) {
  warn("the buyer has a promised price for \"{sku}\", which isn't in the list")
}

pub fn promise_left_out(sku: Str) {
  warn("the buyer has a promised price for \"{sku}\", which can't be quoted")
}

pub fn ignored_rebate(position: Int) {
  warn(
    "column {position + 1} is ignored, though its heading mentions a rebate. If it holds the rebate, call it rebate_percent"
  )
}

pub fn doubtful_row(line: Int) {
  warn_at(
    line,
    "a cell in this row has a line break and a comma. Check that it doesn't hold other rows before you send the quote",
  )
}

pub fn tiny_carton(listing: Listing) {
  warn_at(
    listing.line(),
    "the carton that \"{listing.sku()}\" ships in is under 3 cm on every side. If its sizes are in metres, its price may be too low",
  )
}

pub fn rising_cost(listing: Listing, quantity: Int) {
  warn_at(
    listing.line(),
    "the cost of \"{listing.sku()}\" rises at {quantity} units, which may raise the price of smaller orders too",
  )
}

pub fn above_promise(listing: Listing) {
  warn_at(
    listing.line(),
    "\"{listing.sku()}\" has a tier above its promised price, since no customary price that low keeps the minimum margin",
  )
}

pub fn left_out(listing: Listing, refusal: Refusal) {
  say("line {refusal.line}: {refusal.reason}, so \"{listing.sku()}\" is left out")
}

pub fn total_left_out(count: Int) {
  say("the quote lacks {count.with_noun("product", "products")}")
}

pub fn files_may_differ() {
  say("the quote and the costing sheet may not match, so save them again")
}

// Says why there's no quote to send.
pub fn failure(reason: Str) { say(reason) }

fn warn(message: Str) { say("warning: {message}") }

fn warn_at(line: Int, message: Str) { say("line {line}: warning: {message}") }

fn say(message: Str) { Log.line("export-quote: {system.unquoted_line(message)}") }
