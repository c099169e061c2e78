// Reads the JSON file that holds one buyer's terms.
import json { Json, RawJson }
import unicode
import ./numbers { Charge, Count, Margin, Percent, Positive, Price }
import ./outlays { Carton, Route }
import ./pricing { Terms }
import ./rounding { Band, Bands }

pub type Currency = Text
  where it.size == 3 and it.bytes.all(letter => letter is 'A'..='Z'),
    "must be three capital letters, such as USD"

// Both maps are by SKU. `cartons` has the products that this buyer doesn't take in the factory's
// carton, and `promised_prices` has the most that we said a unit would cost.
pub data Buyer {
  currency: Currency,
  terms: Terms,
  cartons: Map<Text, Carton>,
  promised_prices: Map<Text, Price> = Map(),
}

// What came of reading a file: the buyer, and anything to warn of. `tiny_margins` names the
// settings that seem to give a margin as a fraction, such as 0.2 for 20%.
pub data Outcome { buyer: Buyer, tiny_margins: List<Text> }

// The rates and the margin have no default, so that a forgotten line can't lower every price.
data BuyerFile {
  currency: Currency,
  currency_in_yuan: Positive,
  freight_per_kg: Charge,
  freight_per_cbm: Charge,
  min_freight: Charge = 0,
  shipment_cny: Charge = 0,
  vat_percent: Percent = 13,
  margin_percent: Margin,
  min_margin_percent: Margin?,
  rounding: Bands = [Band { step: 0.01 }],
  extra_tiers: List<Count> = [],
  cartons: Map<Text, Carton> = Map(),
  promised_prices: Map<Text, RawJson> = Map(),
}
  where (min_margin_percent else margin_percent) <= margin_percent,
    "min_margin_percent can't be above margin_percent"

BuyerFile is Json

// Two entries of a setting have SKUs that differ only in the spaces around them.
pub data RepeatedSku { setting: Text, sku: Text }

pub RepeatedSku is Shown {
  fn text(self) -> Text { "\"{@setting}\": has \"{@sku}\" twice" }
}

pub data BadPromise { sku: Text }

pub BadPromise is Shown {
  fn text(self) -> Text {
    "\"promised_prices\": the price of \"{@sku}\" must be a number above 0 and up to 100 trillion, with at most 4 places"
  }
}

spec fn has_settings(buyer: Buyer, file: BuyerFile) -> Bool {
  terms = buyer.terms
  buyer.currency == file.currency
    and terms.route.exchange_rate == file.currency_in_yuan
    and terms.route.per_kg == file.freight_per_kg
    and terms.route.per_cbm == file.freight_per_cbm
    and terms.route.min_freight == file.min_freight
    and terms.route.shipment_cny == file.shipment_cny
    and terms.route.vat == file.vat_percent
    and terms.margin == file.margin_percent
    and terms.min_margin == (file.min_margin_percent else file.margin_percent)
    and terms.bands == file.rounding
    and (every count: Count { terms.extra_tiers.has(count) == file.extra_tiers.has(count) })
    and has_entries(buyer.cartons, file.cartons)
    and has_promises(buyer.promised_prices, file.promised_prices)
}

// Says whether each price that's `written`, and no other, is under its SKU and is above 0.
spec fn has_promises(by_sku: Map<Text, Price>, written: Map<Text, RawJson>) -> Bool {
  (every sku, value in written {
    by_sku.get(unicode.trim(sku)) is some(price) and price > 0 and promise_in(value) == price
  }) and has_no_other_sku(by_sku, written)
}

// Says whether each entry that's `written`, and no other, is under its SKU as the list's reader
// would give it.
spec fn has_entries<T: Equal>(by_sku: Map<Text, T>, written: Map<Text, T>) -> Bool {
  (every sku, entry in written { by_sku.get(unicode.trim(sku)) == entry })
    and has_no_other_sku(by_sku, written)
}

spec fn has_no_other_sku<T, W>(by_sku: Map<Text, T>, written: Map<Text, W>) -> Bool {
  every sku: Text {
    if by_sku.has(sku) {
      any spelling, _ in written { unicode.trim(spelling) == sku }
    }
  }
}

pub fn parse(source: [u8]) -> Outcome {
  claim if succeeds {
    json.decode_strict<BuyerFile>(source) returns file and has_settings(result.buyer, file)
  }

  file = json.decode_strict<BuyerFile>(source)
  route = Route {
    exchange_rate: file.currency_in_yuan,
    per_kg: file.freight_per_kg,
    per_cbm: file.freight_per_cbm,
    min_freight: file.min_freight,
    shipment_cny: file.shipment_cny,
    vat: file.vat_percent,
  }

  var extra_tiers = file.extra_tiers.sorted()
  extra_tiers.dedup()
  terms = Terms {
    route,
    margin: file.margin_percent,
    min_margin: file.min_margin_percent else file.margin_percent,
    bands: file.rounding,
    extra_tiers,
  }

  buyer = Buyer {
    currency: file.currency,
    terms,
    cartons: trim_skus("cartons", file.cartons),
    promised_prices: trim_skus("promised_prices", read_promises(file.promised_prices)),
  }

  Outcome { buyer, tiny_margins: tiny_margins(file) }
}

fn tiny_margins(file: BuyerFile) -> List<Text> {
  var names = List<Text>()
  if 0 < file.margin_percent < 1 { names.push("margin_percent") }
  if file.min_margin_percent is some(least) and 0 < least < 1 { names.push("min_margin_percent") }
  names
}

fn read_promises(written: Map<Text, RawJson>) -> Map<Text, Price> {
  claim if succeeds {
    (every sku: Text { result.has(sku) == written.has(sku) }) and every sku, value in written {
      result.get(sku) is some(price) and price > 0 and promise_in(value) == price
    }
  }

  var prices = Map<Text, Price>()
  for sku, value in written { prices[sku] = promise_in(value) else fail BadPromise { sku } }
  prices
}

// Decoding alone would also take a text such as "7.70".
fn promise_in(value: RawJson) -> Price? {
  number = try json.Number.of(value.text())
  price = try json.try_decode<Price>(number.source)
  if price > 0 { price } else { none }
}

fn trim_skus<T: Copy + Equal>(setting: Str, written: Map<Text, T>) -> Map<Text, T> {
  claim if succeeds { has_entries(result, written) }

  var by_sku = Map<Text, T>()
  for spelling, entry in written {
    sku = unicode.trim(spelling)
    if by_sku.has(sku) { fail RepeatedSku { setting, sku } }
    by_sku[sku] = entry
  }

  by_sku
}
