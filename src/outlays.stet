// Works out what an order costs us, and the lowest unit price that pays for that and a margin. The
// sums are done in integers of any size, and the only rounding is the last one, which is upward.
//
// Two small units keep every amount whole:
// - A grain is 10^-42 of the buyer's currency. A charge by volume needs that, since it multiplies
//   four Figures of 9 places, and a cubic centimetre is 10^-6 of a cubic metre.
// - A part is a grain divided by the exchange rate and by 100 + the VAT, each counted in
//   billionths. For an amount in yuan the rate cancels out, so a billionth of a yuan is
//   10^42 * (100 + the VAT) parts.
import big { Integer }
import json { Json }
import ./numbers { Charge, Count, Figure, Margin, Money, Percent, Positive, Price, max_price }

part proofs/outlays

// `kg` is the gross weight of a full carton, and the sizes are its outside ones.
pub data Carton {
  units: Count,
  kg: Positive,
  length_cm: Positive,
  width_cm: Positive,
  height_cm: Positive,
}

pub Carton is Json

// Hardly any carton is as small as 3 cm all round, or has a side as long as 3 m.
pub fn Carton.seems_in_metres(self) -> Bool { max(@length_cm, max(@width_cm, @height_cm)) < 3 }

// What it takes to get goods to a buyer. The freight charges are in the buyer's currency, and
// `exchange_rate` is the yuan that one unit of that currency buys. Each order pays at least
// `min_freight`, and pays `shipment_cny` once. The factory's costs include `vat`.
pub data Route {
  exchange_rate: Positive,
  per_kg: Charge,
  per_cbm: Charge,
  min_freight: Charge,
  shipment_cny: Charge,
  vat: Percent,
}

// Whole cartons of one product, which ship alone. `cost` is a unit's at that quantity, in yuan, and
// `rebate` is what we get back of that cost before VAT.
pub data Order { cartons: Count, carton: Carton, cost: Positive, rebate: Percent }

// An order's exact amounts, in parts. `takings_per_step` is what each ten-thousandth on the unit
// price brings in.
pub data Costs {
  goods: Integer,
  rebate: Integer,
  freight: Integer,
  shipment: Integer,
  total: Integer,
  takings_per_step: Integer,
}

// The definitions from here to `are_costs_of` are for the claims. They have their own scales, so
// that a slip in one of the code's is caught.

// How many grains make 1 in this decimal place of an amount.
spec fn grains_at(place: Int) -> Int { Int(10).power(42 - place) }

// 100%, in the billionths that a Percent counts.
spec fn full_share() -> Int { 100 * 1_000_000_000 }

// Says whether selling the order at `price` a unit, in ten-thousandths, leaves at least `margin`.
pub spec fn keeps_margin(price: Int, order: Order, route: Route, margin: Margin) -> Bool {
  leaves_margin(takings(price, order, route), outlay(order, route), margin)
}

spec fn leaves_margin(sales: Int, paid: Int, margin: Margin) -> Bool {
  sales * (full_share() - margin.units) >= paid * full_share()
}

// How many parts make a grain of the buyer's currency.
spec fn fineness(route: Route) -> Int {
  claim result > 0

  route.exchange_rate.units * with_vat(route)
}

// 100 + the VAT, in billionths.
spec fn with_vat(route: Route) -> Int { full_share() + route.vat.units }

// This and the amounts below are in parts, unless they say otherwise.
pub spec fn cent(route: Route) -> Int { grains_at(2) * fineness(route) }

pub spec fn takings(price: Int, order: Order, route: Route) -> Int {
  price * order.cartons * order.carton.units * grains_at(4) * fineness(route)
}

pub spec fn outlay(order: Order, route: Route) -> Int {
  claim result > 0 by {
    mul_monotonic(order.rebate.units + 1, with_vat(route), invoiced(order))
  }

  goods_cost(order, route) - rebate_due(order) + freight_charge(order, route) + shipment_fee(route)
}

pub spec fn goods_cost(order: Order, route: Route) -> Int { invoiced(order) * with_vat(route) }

pub spec fn rebate_due(order: Order) -> Int { invoiced(order) * order.rebate.units }

// What the factory charges for the order, in parts but for the factor `with_vat`.
spec fn invoiced(order: Order) -> Int {
  claim result > 0

  order.cartons * order.carton.units * order.cost.units * grains_at(0)
}

pub spec fn freight_charge(order: Order, route: Route) -> Int {
  claim result >= 0

  each_carton = max(charge_by_weight(order.carton, route), charge_by_volume(order.carton, route))
  max(order.cartons * each_carton, least_charge(route)) * fineness(route)
}

pub spec fn shipment_fee(route: Route) -> Int {
  claim result >= 0

  route.shipment_cny.units * grains_at(0) * with_vat(route)
}

// The forwarder's three charges are in grains.
spec fn least_charge(route: Route) -> Int { route.min_freight.units * grains_at(9) }

spec fn charge_by_weight(carton: Carton, route: Route) -> Int {
  claim result >= 0

  carton.kg.units * route.per_kg.units * grains_at(9 + 9)
}

spec fn charge_by_volume(carton: Carton, route: Route) -> Int {
  carton.length_cm.units * carton.width_cm.units * carton.height_cm.units * route.per_cbm.units
}

pub spec fn are_costs_of(costs: Costs, order: Order, route: Route) -> Bool {
  costs.goods.value() == goods_cost(order, route)
    and costs.rebate.value() == rebate_due(order)
    and costs.freight.value() == freight_charge(order, route)
    and costs.shipment.value() == shipment_fee(route)
    and costs.total.value() == outlay(order, route)
    and costs.takings_per_step.value() == takings(1, order, route)
}

// The code's scales. A weight times a rate, both in billionths, has 18 places.
const hundred_percent = Figure(100).units
const grains_per_one = ten_to(42)
const grains_per_cent = ten_to(42 - 2)
const grains_per_step = ten_to(42 - 4)
const grains_per_billionth = ten_to(42 - 9)
const grains_per_18th_place = ten_to(42 - 18)

fn ten_to(power: Size) -> Integer { Integer.from_int(10).pow(power) }

// How many parts make a hundredth of the buyer's currency.
pub fn Route.parts_per_cent(self) -> Integer {
  claim result.value() == cent(self)

  grains_per_cent.mul_int(@exchange_rate.units).mul_int(hundred_percent + @vat.units)
}

pub fn Order.costs(self, route: Route) -> Costs {
  claim are_costs_of(result, self, route)
  claim result.total.value() > 0 and result.takings_per_step.value() > 0
  claim every price: Int {
    every margin: Margin {
      result.are_covered(price, margin) == keeps_margin(price, self, route, margin)
    }
  }

  units = Integer.from_int(@cartons).mul_int(@carton.units)
  invoice = units.mul_int(@cost.units).mul(grains_per_one)
  gross = hundred_percent + route.vat.units
  parts_per_grain = billionths(route.exchange_rate).mul_int(gross)
  by_carton = carton_freight(@carton, route).mul_int(@cartons)
  least = grains_per_billionth.mul_int(route.min_freight.units)
  goods = invoice.mul_int(gross)
  rebate = invoice.mul_int(@rebate.units)
  freight = larger(by_carton, least).mul(parts_per_grain)
  shipment = grains_per_one.mul_int(route.shipment_cny.units).mul_int(gross)
  total = goods.sub(rebate).add(freight).add(shipment)
  takings_per_step = units.mul(parts_per_grain).mul(grains_per_step)
  Costs { goods, rebate, freight, shipment, total, takings_per_step }
}

// This is `keeps_margin`, once the order's amounts have been worked out.
pub spec fn Costs.are_covered(self, price: Int, margin: Margin) -> Bool {
  leaves_margin(price * @takings_per_step.value(), @total.value(), margin)
}

// Says whether selling at `price` a unit leaves at least `margin`.
pub fn Costs.allows(self, price: Price, margin: Margin) -> Bool {
  claim result == @are_covered(price.units, margin)

  income = @takings_per_step.mul_int(price.units).mul_int((100 - margin).units)
  income.compare(@total.mul_int(hundred_percent)) >= 0
}

// Returns the lowest unit price that leaves `margin`, or none if that's too large for a Price.
pub fn Costs.lowest_price(self, margin: Margin) -> Price? {
  proved require @total.value() > 0 and @takings_per_step.value() > 0
  claim if result is some(price) {
    @are_covered(price.units, margin) and not @are_covered(price.units - 1, margin)
  }

  claim if result is some(price) {
    every higher: Price {
      if higher >= price { @are_covered(higher.units, margin) }
    }
  }

  claim if result is none { not @are_covered(max_price.units, margin) }

  price_to_cover(@total.mul_int(hundred_percent), @takings_per_step.mul_int((100 - margin).units))
}

// Returns the lowest price that brings in `needed`, if each ten-thousandth brings in `income`.
fn price_to_cover(needed: Integer, income: Integer) -> Price? {
  proved require needed.value() > 0 and income.value() > 0
  claim match result {
    some(price) =>
      (price.units - 1) * income.value() < needed.value() <= price.units * income.value()
    none => max_price.units * income.value() < needed.value()
  }

  units = needed.div_rounded(income, :ceiling) else panic("the income is above 0")
  Price.of(Money.units(try units.to_int()))
}

// The charge by weight or by volume, whichever is more, in grains.
fn carton_freight(carton: Carton, route: Route) -> Integer {
  claim result.value() == max(charge_by_weight(carton, route), charge_by_volume(carton, route))

  by_weight = grains_per_18th_place.mul_int(carton.kg.units).mul_int(route.per_kg.units)
  base = billionths(carton.length_cm).mul_int(carton.width_cm.units)
  by_volume = base.mul_int(carton.height_cm.units).mul_int(route.per_cbm.units)
  larger(by_weight, by_volume)
}

fn larger(take one: Integer, take other: Integer) -> Integer {
  if one.compare(other) >= 0 { one } else { other }
}

fn billionths(figure: Figure) -> Integer { Integer.from_int(figure.units) }
