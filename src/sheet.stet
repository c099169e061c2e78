// Writes the CSV that the buyer gets. It's given no costs or margins, so it can't print them.
import csv
import system
import ./costing { Count, Money, Price }
import ./rounding { Bands }
import ./tiers { Tier }

// All that a buyer may know about a product.
pub data Offer { sku: Text, name: Text, carton_units: Count, tiers: List<Tier> }

// `places` is how many decimal places every price is written with.
pub type Sheet { pub readonly currency: Text, places: Int }

pub fn Sheet.new(currency: Str, bands: Bands) -> Sheet {
  claim result.currency == currency

  Sheet { currency, places: places_for(bands) }
}

pub const header = "sku,name,carton_units,from_cartons,from_units,unit_price,currency\n"

// Says whether `text` is CSV with a row for each of the offer's tiers, and nothing else.
pub spec fn Sheet.shows(self, text: [u8], offer: Offer) -> Bool {
  rows = csv.table_of(text, ',')
  csv.is_table(text, ',', system.no_limit)
    and rows.size == offer.tiers.size
    and every at in 0..rows.size { @shows_tier(rows[at], offer, offer.tiers[at]) }
}

spec fn Sheet.shows_tier(self, cells: [List<u8>], offer: Offer, tier: Tier) -> Bool {
  price = price_text(tier.price, @places)
  cells.size == 7
    and reads_as(cells[0], offer.sku)
    and reads_as(cells[1], offer.name)
    and reads_as(cells[2], "{offer.carton_units}")
    and reads_as(cells[3], "{tier.cartons}")
    and reads_as(cells[4], "{i128(tier.cartons) * offer.carton_units}")
    and reads_as(cells[5], price)
    and spells(price, tier.price)
    and reads_as(cells[6], @currency)
}

// That is, apart from any ' that stops a spreadsheet from running the cell or changing it.
spec fn reads_as(cell: [u8], text: Str) -> Bool { csv.reads_back_as(cell, text, true) }

pub fn Sheet.rows(self, offer: Offer) -> Text {
  claim @shows(result, offer)

  formats = [format_for(offer.sku), format_for(offer.name)]
  var writer = csv.Writer.for_people(',', formats, line_ending: :lf)
  rows = offer.tiers.map(tier => cells_for(offer, tier, @currency, @places))
  for at, row in rows {
    invariant writer.escapes_formulas() and writer.separator_byte() == ','
    invariant csv.is_written_table(writer.pending_text(), rows[..at], ',', true)

    spec before = writer.pending_text()
    writer.write_row(row)
    proof csv.written_table_grows(writer.pending_text(), before, rows, at, writer)
  }

  proof csv.written_table_reads_back(writer.pending_text(), rows, ',', true)
  writer.take_text()
}

const months = [
  "january", "february", "march", "april", "may", "june",
  "july", "august", "september", "october", "november", "december",
]

const around_a_month = ascii_set("0123456789 -/.,")

// :words doesn't mark a date such as DEC-10, and :codes marks any cell with a digit, even CB-100.
fn format_for(cell: Str) -> csv.ColumnFormat {
  word = cell.trim_chars(around_a_month).lower_ascii()
  if word.size >= 3 and months.any(month => month.starts_with(word)) { :codes } else { :words }
}

fn cells_for(offer: Offer, tier: Tier, currency: Str, places: Int) -> List<Text> {
  [
    offer.sku,
    offer.name,
    "{offer.carton_units}",
    "{tier.cartons}",
    "{i128(tier.cartons) * offer.carton_units}",
    price_text(tier.price, places),
    currency,
  ]
}

// Enough places for every customary price. Money isn't written with just one, as in 4.5.
fn places_for(bands: Bands) -> Int {
  amounts = bands.flat_map(band => band.endings + [band.step])
  if amounts.all(amount => amount % 1 == 0) { return 0 }
  if amounts.all(amount => amount % 0.01 == 0) { return 2 }
  if amounts.all(amount => amount % 0.001 == 0) { 3 } else { 4 }
}

type Whole = Decimal(0)
type Hundredths = Decimal(2)
type Thousandths = Decimal(3)

// Says whether `text` is exactly `price`, to however many places.
spec fn spells(text: Str, price: Price) -> Bool {
  (Whole.read(text) is some(whole) and whole.units * 10_000 == price.units)
    or (Hundredths.read(text) is some(cents) and cents.units * 100 == price.units)
    or (Thousandths.read(text) is some(mills) and mills.units * 10 == price.units)
    or Money.read(text) == price
}

// This uses more than `places` sooner than change a price.
fn price_text(price: Price, places: Int) -> Text {
  claim spells(result, price)

  if places <= 0 and price.units % 10_000 == 0 { return Whole.units(price.units / 10_000).text() }
  if places <= 2 and price.units % 100 == 0 { return Hundredths.units(price.units / 100).text() }
  if places <= 3 and price.units % 10 == 0 { return Thousandths.units(price.units / 10).text() }
  price.text()
}
