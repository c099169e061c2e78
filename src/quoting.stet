// Goes through the list a product at a time, and writes each one's rows or says why it's left out.
import file_changes { Writer }
import io
import ./buyers { Buyer }
import ./costing_sheet
import ./list_file { ListFile }
import ./offers { offer_for }
import ./price_list { Listing }
import ./sheet { Sheet }
import ./tell

// Returns how many products were left out. `add` takes the quote, and `costing` the costing sheet
// if there is one.
pub fn write_quote(
  edit input: ListFile,
  buyer: Buyer,
  add: fn([u8]) fails io.Error,
  edit costing: Writer?,
) -> Int {
  // After the header, all that's printed is the offer for the product that was just read.
  claim before print(text, _) {
    text == sheet.header
      or (last next_listing returned some(listing)
        and last offer_for(listing, _) returned priced
        and last Sheet.rows(page, priced.offer) returned text
        and page.currency == buyer.currency)
  }

  // After its header, the costing sheet only gets the rows for the offer that was just printed.
  claim before record(text, _) {
    text == costing_sheet.header
      or (last offer_for returned priced
        and last Sheet.rows(page, priced.offer) returned _
        and last costing_sheet.rows(
          page, priced.offer, priced.product, buyer.terms.route,
        ) returned text)
  }

  claim before offer_for(_, terms) { identical(terms, buyer) }

  // Each product, to the end of the list, is printed or else named and counted.
  claim if succeeds {
    after next_listing returned some(listing) {
      offer_for(listing, _) returned _ or tell.left_out(listing, _) called
    }
  }

  claim if succeeds {
    after offer_for returned priced { Sheet.rows(_, priced.offer) called }
  }

  claim if succeeds {
    after Sheet.rows returned text { print(text, _) returned _ }
  }

  claim if succeeds and old costing is not none {
    after offer_for returned priced { costing_sheet.rows(_, priced.offer) called }
  }

  claim if succeeds {
    after costing_sheet.rows returned text { record(text, _) returned _ }
  }

  claim if succeeds {
    last next_listing returned none and result == tell.left_out.calls.size
  }

  page = Sheet.new(buyer.currency, buyer.terms.bands)
  var reader = price_list.Reader.new(), left_out = 0
  print(sheet.header, add)
  if edit costing is some(staff) { record(costing_sheet.header, edit staff) }
  while next_listing(edit input, edit reader) is some(listing) {
    priced = offer_for(listing, buyer) catch refusal {
      tell.left_out(listing, refusal)
      if buyer.promised_prices.has(listing.sku()) { tell.promise_left_out(listing.sku()) }

      left_out += 1
      continue
    }

    print(page.rows(priced.offer), add)
    if edit costing is some(staff) {
      record(costing_sheet.rows(page, priced.offer, priced.product, buyer.terms.route), edit staff)
    }
  }

  // If a SKU is misspelled in the buyer's file, its product was quoted in the factory's carton.
  for sku, _ in buyer.cartons {
    if not reader.has_seen(sku) { tell.unused_carton(sku) }
  }

  for sku, _ in buyer.promised_prices {
    if not reader.has_seen(sku) { tell.unused_promise(sku) }
  }

  left_out
}

// A claim can't name the calls of `add` itself, so the quote has to be printed through this.
fn print(text: Text, add: fn([u8]) fails io.Error) { add(text) }

// This lets a claim tell the costing sheet's writes from those of any other Writer.
fn record(text: Text, edit costing: Writer) { costing.add(text) }

fn next_listing(edit input: ListFile, edit reader: price_list.Reader) -> Listing? {
  // No line is skipped, and no product that the reader finishes is dropped.
  claim if succeeds {
    after io.Reader.read_line returned some(line) { price_list.Reader.add_line(_, line) returned _ }
  }

  claim if succeeds {
    every price_list.Reader.add_line returned outcome {
      outcome.finished is none or outcome.finished == result
    }
  }

  // Each row that the reader marks gets its warning.
  claim if succeeds {
    after price_list.Reader.add_line returned outcome {
      if outcome.doubtful_line is some(start) { tell.doubtful_row(start) called }
    }
  }

  // The list only ends once its file has been found unchanged, after the last read.
  claim if succeeds {
    after io.Reader.read_line returned none { ListFile.has_changed returned false }
  }

  claim before price_list.Reader.finish(_) { last io.Reader.read_line returned none }
  claim if succeeds {
    (result is not none
        and last price_list.Reader.add_line returned outcome
        and outcome.finished == result)
      or last price_list.Reader.finish returned result
  }

  while input.read_line() is some(line) {
    invariant every price_list.Reader.add_line returned earlier { earlier.finished is none }

    outcome = reader.add_line(line)
    if outcome.doubtful_line is some(start) { tell.doubtful_row(start) }
    if outcome.ignored_rebate is some(position) { tell.ignored_rebate(position) }
    if outcome.finished is not none { return outcome.finished }
  }

  reader.finish()
}
