// Writes the CSV that the buyer gets. It's given no costs or margins, so it can't print them.
import csv
import system
import ./numbers { Count, Money, Price }
import ./rounding { Bands }
import ./tiers { Tier }

// All that a buyer may know about a product.
pub data Offer { sku: Text, name: Text, carton_units: Count, tiers: List<Tier> }

// `places` is how many decimal places every price is written with.
pub type Sheet { pub readonly currency: Text, places: Int }

pub fn Sheet.new(currency: Str, bands: Bands) -> Sheet {
  claim result.currency == currency

  Sheet { currency, places: places_for(bands) }
}

pub const header = "sku,name,carton_units,from_cartons,from_units,unit_price,currency\n"

// Says whether `text` is CSV with a row for each of the offer's tiers, and nothing else.
pub spec fn Sheet.shows(self, text: [u8], offer: Offer) -> Bool {
  rows = csv.table_of(text, ',')
  csv.is_table(text, ',', system.no_limit)
    and rows.size == offer.tiers.size
    and every at in 0..rows.size { @shows_tier(rows[at], offer, offer.tiers[at]) }
}

spec fn Sheet.shows_tier(self, cells: [List<u8>], offer: Offer, tier: Tier) -> Bool {
  cells.size == 7
    and reads_as(cells[2], "{offer.carton_units}")
    and @names_tier(cells, 3, offer, tier)
}

// Says whether `cells` begin with the product, and have the tier's start and price from `at` on.
pub spec fn Sheet.names_tier(self, cells: [List<u8>], at: Int, offer: Offer, tier: Tier) -> Bool {
  price = price_text(tier.price, @places)
  2 <= at <= cells.size - 4
    and reads_as(cells[0], offer.sku)
    and reads_as(cells[1], offer.name)
    and reads_as(cells[at], "{tier.cartons}")
    and reads_as(cells[at + 1], "{i128(tier.cartons) * offer.carton_units}")
    and reads_as(cells[at + 2], price)
    and spells(price, tier.price)
    and reads_as(cells[at + 3], @currency)
}

// That is, apart from any ' that stops a spreadsheet from running the cell or changing it.
pub spec fn reads_as(cell: [u8], text: Str) -> Bool { csv.reads_back_as(cell, text, true) }

pub fn Sheet.rows(self, offer: Offer) -> Text {
  claim @shows(result, offer)

  to_csv(offer, offer.tiers.map(tier => @cells(offer, tier)))
}

// Writes rows that begin with the offer's SKU and name.
pub fn to_csv(offer: Offer, rows: [List<Text>]) -> Text {
  proved require every row in rows { row.size == rows[0].size and row.size >= 2 }
  claim csv.is_table(result, ',', system.no_limit)
  claim csv.table_of(result, ',').size == rows.size and every at in 0..rows.size {
    found = csv.table_of(result, ',')[at]
    found.size == rows[at].size
      and every column in 0..rows[at].size { reads_as(found[column], rows[at][column]) }
  }

  formats = [format_for(offer.sku), format_for(offer.name)]
  var writer = csv.Writer.for_people(',', formats, line_ending: :lf)
  for at, row in rows {
    // What's been written so far reads back as the rows so far.
    invariant csv.is_written_table(writer.pending_text(), rows[..at], ',', true)

    spec before = writer.pending_text()
    writer.write_row(row)
    proof csv.written_table_grows(writer.pending_text(), before, rows, at, writer)
  }

  proof csv.written_table_reads_back(writer.pending_text(), rows, ',', true)
  writer.take_text()
}

const months = [
  "january", "february", "march", "april", "may", "june",
  "july", "august", "september", "october", "november", "december",
]

const around_a_month = ascii_set("0123456789 -/.,")

// :words doesn't mark a date such as DEC-10, and :codes marks any cell with a digit, even CB-100.
fn format_for(cell: Str) -> csv.ColumnFormat {
  word = cell.trim_chars(around_a_month).lower_ascii()
  if word.size >= 3 and months.any(month => month.starts_with(word)) { :codes } else { :words }
}

pub fn Sheet.cells(self, offer: Offer, tier: Tier) -> List<Text> {
  [
    offer.sku,
    offer.name,
    "{offer.carton_units}",
    "{tier.cartons}",
    "{i128(tier.cartons) * offer.carton_units}",
    price_text(tier.price, @places),
    @currency,
  ]
}

// Enough places for every customary price. Money isn't written with just one, as in 4.5.
fn places_for(bands: Bands) -> Int {
  amounts = bands.flat_map(band => band.endings + [band.step])
  if amounts.all(amount => amount % 1 == 0) { return 0 }
  if amounts.all(amount => amount % 0.01 == 0) { return 2 }
  if amounts.all(amount => amount % 0.001 == 0) { 3 } else { 4 }
}

type Whole = Decimal(0)
type Hundredths = Decimal(2)
type Thousandths = Decimal(3)

// Says whether `text` is exactly `price`, to however many places.
spec fn spells(text: Str, price: Price) -> Bool {
  (Whole.read(text) is some(whole) and whole.units * 10_000 == price.units)
    or (Hundredths.read(text) is some(cents) and cents.units * 100 == price.units)
    or (Thousandths.read(text) is some(mills) and mills.units * 10 == price.units)
    or Money.read(text) == price
}

// This uses more than `places` sooner than change a price.
fn price_text(price: Price, places: Int) -> Text {
  claim spells(result, price)

  if places <= 0 and price.units % 10_000 == 0 { return Whole.units(price.units / 10_000).text() }
  if places <= 2 and price.units % 100 == 0 { return Hundredths.units(price.units / 100).text() }
  if places <= 3 and price.units % 10 == 0 { return Thousandths.units(price.units / 10).text() }
  price.text()
}
