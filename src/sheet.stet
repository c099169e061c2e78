// Writes the CSV that the buyer gets. It's given no costs or margins, so it can't print them.
import csv
import ./costing { Count, Money, Price }
import ./rounding { Bands }
import ./tiers { Tier }

// All that a buyer may know about a product.
pub data Offer { sku: Text, name: Text, carton_units: Count, tiers: List<Tier> }

// `places` is how many decimal places every price is written with.
pub type Sheet { currency: Text, places: Int, writer: csv.Writer }

pub fn Sheet.new(currency: Str, bands: Bands) -> Sheet {
  writer = csv.Writer.for_people(',', [:words, :words], line_ending: :lf)
  Sheet { currency, places: places_for(bands), writer }
}

pub fn Sheet.header(edit self) -> Text {
  @writer.write_row([
    "sku", "name", "carton_units", "from_cartons", "from_units", "unit_price", "currency",
  ])
  @writer.take_text()
}

pub fn Sheet.rows(edit self, offer: Offer) -> Text {
  for tier in offer.tiers {
    @writer.write_row([
      offer.sku,
      offer.name,
      "{offer.carton_units}",
      "{tier.cartons}",
      "{i128(tier.cartons) * offer.carton_units}",
      price_text(tier.price, @places),
      @currency,
    ])
  }

  @writer.take_text()
}

// Enough places for every customary price. Money isn't written with just one, as in 4.5.
fn places_for(bands: Bands) -> Int {
  amounts = bands.flat_map(band => band.endings + [band.step])
  if amounts.all(amount => amount % 1 == 0) { return 0 }
  if amounts.all(amount => amount % 0.01 == 0) { return 2 }
  if amounts.all(amount => amount % 0.001 == 0) { 3 } else { 4 }
}

// This only drops zeros, so it can't change a price.
fn price_text(price: Price, places: Int) -> Text {
  var text = price.text()
  for _ in places..Money.places {
    if text.ends_with("0") { _ = text.pop() }
  }

  text.trim_suffix(".")
}
