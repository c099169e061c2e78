// Writes the CSV that shows our staff what each tier of a quote earns. It's never for the buyer.
import big { Integer }
import csv
import system
import ./outlays { Order, Route }
import ./earnings { Earnings }
import ./pricing { Product, is_charged }
import ./sheet { Offer, Sheet, reads_as }
import ./tiers { Tier }

pub const header = "sku,name,from_cartons,from_units,unit_price,currency,sales,goods,rebate,freight,shipment,profit,margin_percent\n"

// Says whether `cells` have the tier as the quote does, and then what its smallest order earns.
spec fn shows_tier(
  cells: [List<u8>],
  page: Sheet,
  offer: Offer,
  tier: Tier,
  product: Product,
  route: Route,
) -> Bool {
  cells.size == 13 and page.names_tier(cells, 2, offer, tier) and any earned: Earnings {
    is_earned(earned, tier, product, route)
      and reads_as(cells[6], amount_text(earned.sales))
      and reads_as(cells[7], amount_text(earned.goods))
      and reads_as(cells[8], amount_text(earned.rebate))
      and reads_as(cells[9], amount_text(earned.freight))
      and reads_as(cells[10], amount_text(earned.shipment))
      and reads_as(cells[11], amount_text(earned.profit))
      and reads_as(cells[12], amount_text(earned.margin))
  }
}

// The order pays the factory's cost for its own quantity, even if a later tier set its price.
spec fn is_earned(earned: Earnings, tier: Tier, product: Product, route: Route) -> Bool {
  any at in 0..product.breaks.size {
    cost = product.breaks[at].cost
    order = Order { cartons: tier.cartons, carton: product.carton, cost, rebate: product.rebate }
    is_charged(product.breaks, at, tier.cartons * product.carton.units)
      and earned.describe(tier.price, order, route)
  }
}

// `offer` is what the buyer was quoted for `product`.
pub fn rows(page: Sheet, offer: Offer, product: Product, route: Route) -> Text {
  claim csv.is_table(result, ',', system.no_limit)
  claim csv.table_of(result, ',').size == offer.tiers.size and every at, tier in offer.tiers {
    shows_tier(csv.table_of(result, ',')[at], page, offer, tier, product, route)
  }

  sheet.to_csv(offer, offer.tiers.map(tier => {
    cells_for(page.cells(offer, tier), earnings_at(tier, product, route))
  }))
}

fn earnings_at(tier: Tier, product: Product, route: Route) -> Earnings {
  claim is_earned(result, tier, product, route)

  earnings.of(tier.price, product.order(tier.cartons, product.break_for(tier.cartons)), route)
}

fn cells_for(quoted: [Text], earned: Earnings) -> List<Text> {
  [sku, name, _carton_units, cartons, units, price, currency] =
    quoted else panic("a quote has seven columns")
  [
    sku,
    name,
    cartons,
    units,
    price,
    currency,
    amount_text(earned.sales),
    amount_text(earned.goods),
    amount_text(earned.rebate),
    amount_text(earned.freight),
    amount_text(earned.shipment),
    amount_text(earned.profit),
    amount_text(earned.margin),
  ]
}

// Writes a count of hundredths with two places. It may be too large for a Decimal.
fn amount_text(hundredths: Integer) -> Text {
  digits = hundredths.abs().decimal().pad_start(3, '0')
  sign = if hundredths.negative { "-" } else { "" }
  "{sign}{digits[..digits.size - 2]}.{digits[digits.size - 2..]}"
}
