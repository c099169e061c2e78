// Reads the JSON file that holds one buyer's terms.
import json { Json }
import unicode
import ./costing { Carton, Charge, Count, Margin, Percent, Positive, Route }
import ./pricing { Terms }
import ./rounding { Band, Bands }

pub type Currency = Text
  where it.size == 3 and it.bytes.all(letter => letter is 'A'..='Z'),
    "must be three capital letters, such as USD"

// `cartons` has the products that this buyer doesn't take in the factory's carton, by SKU.
pub data Buyer { currency: Currency, terms: Terms, cartons: Map<Text, Carton> }

// The rates and the margin have no default, so that a forgotten line can't lower every price.
data BuyerFile {
  currency: Currency,
  currency_in_yuan: Positive,
  freight_per_kg: Charge,
  freight_per_cbm: Charge,
  min_freight: Charge = 0,
  shipment_cny: Charge = 0,
  vat_percent: Percent = 13,
  margin_percent: Margin,
  min_margin_percent: Margin?,
  rounding: Bands = [Band { step: 0.01 }],
  extra_tiers: List<Count> = [],
  cartons: Map<Text, Carton> = Map(),
}
  where (min_margin_percent else margin_percent) <= margin_percent,
    "min_margin_percent can't be above margin_percent"

BuyerFile is Json

// Two of the buyer's cartons have SKUs that differ only in the spaces around them.
pub data RepeatedSku { sku: Text }

pub RepeatedSku is Shown {
  fn text(self) -> Text { "\"cartons\": has \"{@sku}\" twice" }
}

spec fn has_settings(buyer: Buyer, file: BuyerFile) -> Bool {
  terms = buyer.terms
  buyer.currency == file.currency
    and terms.route.exchange_rate == file.currency_in_yuan
    and terms.route.per_kg == file.freight_per_kg
    and terms.route.per_cbm == file.freight_per_cbm
    and terms.route.min_freight == file.min_freight
    and terms.route.shipment_cny == file.shipment_cny
    and terms.route.vat == file.vat_percent
    and terms.margin == file.margin_percent
    and terms.min_margin == (file.min_margin_percent else file.margin_percent)
    and terms.bands == file.rounding
    and (every count: Count { terms.extra_tiers.has(count) == file.extra_tiers.has(count) })
    and has_cartons(buyer.cartons, file.cartons)
}

// Says whether each carton that's `written`, and no other, is under its SKU as the list's reader
// would give it.
spec fn has_cartons(by_sku: Map<Text, Carton>, written: Map<Text, Carton>) -> Bool {
  (every sku, carton in written { by_sku.get(unicode.trim(sku)) == carton }) and every sku: Text {
    if by_sku.has(sku) {
      any spelling, _ in written { unicode.trim(spelling) == sku }
    }
  }
}

pub fn parse(source: [u8]) -> Buyer {
  claim if succeeds {
    json.decode_strict<BuyerFile>(source) returns file and has_settings(result, file)
  }

  file = json.decode_strict<BuyerFile>(source)
  route = Route {
    exchange_rate: file.currency_in_yuan,
    per_kg: file.freight_per_kg,
    per_cbm: file.freight_per_cbm,
    min_freight: file.min_freight,
    shipment_cny: file.shipment_cny,
    vat: file.vat_percent,
  }

  var extra_tiers = file.extra_tiers.sorted()
  extra_tiers.dedup()
  terms = Terms {
    route,
    margin: file.margin_percent,
    min_margin: file.min_margin_percent else file.margin_percent,
    bands: file.rounding,
    extra_tiers,
  }

  Buyer { currency: file.currency, terms, cartons: trim_skus(file.cartons) }
}

fn trim_skus(written: Map<Text, Carton>) -> Map<Text, Carton> {
  claim if succeeds { has_cartons(result, written) }

  var by_sku = Map<Text, Carton>()
  for spelling, carton in written {
    sku = unicode.trim(spelling)
    if by_sku.has(sku) { fail RepeatedSku { sku } }
    by_sku[sku] = carton
  }

  by_sku
}
