// The routes, the carton and the helpers that the tests of several modules share.
import ./numbers { Count, Positive }
import ./outlays { Carton, Route }
import ./pricing { Break, Product, Terms }
import ./tiers { Tier }

// With no freight and no fees, an order costs us just what the factory charges.
pub const free_in_yuan = Route {
  exchange_rate: 1,
  per_kg: 0,
  per_cbm: 0,
  min_freight: 0,
  shipment_cny: 0,
  vat: 13,
}

pub const by_sea = Route {
  exchange_rate: 7,
  per_kg: 0.5,
  per_cbm: 100,
  min_freight: 50,
  shipment_cny: 700,
  vat: 13,
}

pub const lamp_carton = Carton { units: 10, kg: 5, length_cm: 40, width_cm: 30, height_cm: 20 }

// `costs` has a quantity and a cost for each break.
pub fn product_with(costs: [(Count, Positive)], carton: Carton, min_order: Count = 1) -> Product {
  breaks = costs.map(((quantity, cost)) => Break { quantity, cost })
  Product { min_order, breaks, carton, rebate: 0 }
}

pub fn usual_tiers(product: Product, terms: Terms) -> List<Tier> {
  pricing.quote(product, terms) else panic("too large")
}

// Each tier's start in cartons and its price, as in "5 at 8.1".
pub fn outline(quoted: [Tier]) -> List<Text> {
  quoted.map(tier => "{tier.cartons} at {tier.price.text().without_trailing_zeros()}")
}
