// Works out what an order costs us, and the lowest unit price that pays for that and a margin. The
// sums are done in integers of any size, and the only rounding is the last one, which is upward.
import big { Integer }
import json { Json }
import ./numbers { Charge, Count, Figure, Margin, Money, Percent, Positive, Price, max_price }

part proofs/outlays

// `kg` is the gross weight of a full carton, and the sizes are its outside ones.
pub data Carton {
  units: Count,
  kg: Positive,
  length_cm: Positive,
  width_cm: Positive,
  height_cm: Positive,
}

pub Carton is Json

// Hardly any carton is as small as 3 cm all round, or has a side as long as 3 m.
pub fn Carton.seems_in_metres(self) -> Bool { max(@length_cm, max(@width_cm, @height_cm)) < 3 }

// What it takes to get goods to a buyer. The freight charges are in the buyer's currency, and
// `exchange_rate` is the yuan that one unit of that currency buys. Each order pays at least
// `min_freight`, and pays `shipment_cny` once. The factory's costs include `vat`.
pub data Route {
  exchange_rate: Positive,
  per_kg: Charge,
  per_cbm: Charge,
  min_freight: Charge,
  shipment_cny: Charge,
  vat: Percent,
}

// Whole cartons of one product, which ship alone. `cost` is a unit's at that quantity, in yuan, and
// `rebate` is what we get back of that cost before VAT.
pub data Order { cartons: Count, carton: Carton, cost: Positive, rebate: Percent }

// An order's exact amounts. They're counted in parts, which are small enough to make each one
// whole. `takings_per_step` is what each ten-thousandth on the unit price brings in.
pub data Costs {
  goods: Integer,
  rebate: Integer,
  freight: Integer,
  shipment: Integer,
  total: Integer,
  takings_per_step: Integer,
}

const figure_scale = 1_000_000_000
const two_scales = figure_scale * figure_scale
const cm3_per_cbm = 1_000_000

// Says whether selling the order at `price` a unit, in ten-thousandths, leaves at least `margin`.
pub spec fn keeps_margin(price: Int, order: Order, route: Route, margin: Margin) -> Bool {
  all = 100_000_000_000
  takings(price, order, route) * (all - margin.units) >= outlay(order, route) * all
}

// The amounts below are in parts, and one of the buyer's currency has 10^42 times this many.
spec fn fineness(route: Route) -> Int {
  claim result > 0

  route.exchange_rate.units * with_vat(route)
}

// 100 + the VAT, in billionths.
spec fn with_vat(route: Route) -> Int { 100_000_000_000 + route.vat.units }

pub spec fn cent(route: Route) -> Int {
  e9 = 1_000_000_000
  fineness(route) * e9 * e9 * e9 * e9 * 10_000
}

pub spec fn takings(price: Int, order: Order, route: Route) -> Int {
  e9 = 1_000_000_000
  price * order.cartons * order.carton.units * fineness(route) * e9 * e9 * e9 * e9 * 100
}

pub spec fn outlay(order: Order, route: Route) -> Int {
  claim result > 0 by {
    mul_monotonic(order.rebate.units + 1, with_vat(route), invoiced(order))
  }

  goods_cost(order, route) - rebate_due(order) + freight_charge(order, route) + shipment_fee(route)
}

pub spec fn goods_cost(order: Order, route: Route) -> Int { invoiced(order) * with_vat(route) }

pub spec fn rebate_due(order: Order) -> Int { invoiced(order) * order.rebate.units }

// What the factory charges for the order, in 10^-51 yuan.
spec fn invoiced(order: Order) -> Int {
  claim result > 0

  e9 = 1_000_000_000
  order.cartons * order.carton.units * order.cost.units * e9 * e9 * e9 * e9 * 1_000_000
}

pub spec fn freight_charge(order: Order, route: Route) -> Int {
  claim result >= 0

  e9 = 1_000_000_000
  each_carton = max(charge_by_weight(order.carton, route), charge_by_volume(order.carton, route))
  least = route.min_freight.units * e9 * e9 * e9 * 1_000_000
  max(order.cartons * each_carton, least) * fineness(route)
}

pub spec fn shipment_fee(route: Route) -> Int {
  claim result >= 0

  e9 = 1_000_000_000
  route.shipment_cny.units * e9 * e9 * e9 * e9 * 1_000_000 * with_vat(route)
}

// In 10^-42 of the buyer's currency.
spec fn charge_by_weight(carton: Carton, route: Route) -> Int {
  claim result >= 0

  e9 = 1_000_000_000
  carton.kg.units * route.per_kg.units * e9 * e9 * 1_000_000
}

// In 10^-42 of the buyer's currency.
spec fn charge_by_volume(carton: Carton, route: Route) -> Int {
  carton.length_cm.units * carton.width_cm.units * carton.height_cm.units * route.per_cbm.units
}

pub spec fn are_costs_of(costs: Costs, order: Order, route: Route) -> Bool {
  costs.goods.value() == goods_cost(order, route)
    and costs.rebate.value() == rebate_due(order)
    and costs.freight.value() == freight_charge(order, route)
    and costs.shipment.value() == shipment_fee(route)
    and costs.total.value() == outlay(order, route)
    and costs.takings_per_step.value() == takings(1, order, route)
}

// How many parts make a hundredth of the buyer's currency.
pub fn Route.parts_per_cent(self) -> Integer {
  claim result.value() == cent(self)

  scale = whole(@exchange_rate).mul_int(100 * figure_scale + @vat.units)
  scale.mul_int(two_scales).mul_int(two_scales).mul_int(10_000)
}

pub fn Order.costs(self, route: Route) -> Costs {
  claim are_costs_of(result, self, route)
  claim result.total.value() > 0 and result.takings_per_step.value() > 0
  claim every price: Int {
    every margin: Margin {
      result.are_covered(price, margin) == keeps_margin(price, self, route, margin)
    }
  }

  units = Integer.from_int(@cartons).mul_int(@carton.units)
  invoice = times_e42(units.mul_int(@cost.units))
  gross = 100 * figure_scale + route.vat.units
  scale = whole(route.exchange_rate).mul_int(gross)
  by_carton = carton_freight(@carton, route).mul_int(@cartons)
  least = whole(route.min_freight).mul_int(two_scales).mul_int(figure_scale * cm3_per_cbm)
  goods = invoice.mul_int(gross)
  rebate = invoice.mul_int(@rebate.units)
  freight = larger(by_carton, least).mul(scale)
  shipment = times_e42(whole(route.shipment_cny)).mul_int(gross)
  total = goods.sub(rebate).add(freight).add(shipment)
  takings_per_step = units.mul(scale).mul_int(two_scales).mul_int(two_scales).mul_int(100)
  Costs { goods, rebate, freight, shipment, total, takings_per_step }
}

// This is `keeps_margin`, once the order's amounts have been worked out.
pub spec fn Costs.are_covered(self, price: Int, margin: Margin) -> Bool {
  all = 100_000_000_000
  price * @takings_per_step.value() * (all - margin.units) >= @total.value() * all
}

// Says whether selling at `price` a unit leaves at least `margin`.
pub fn Costs.allows(self, price: Price, margin: Margin) -> Bool {
  claim result == @are_covered(price.units, margin)

  income = @takings_per_step.mul_int(price.units).mul_int((100 - margin).units)
  income.compare(@total.mul_int(100 * figure_scale)) >= 0
}

// Returns the lowest unit price that leaves `margin`, or none if that's too large for a Price.
pub fn Costs.lowest_price(self, margin: Margin) -> Price? {
  proved require @total.value() > 0 and @takings_per_step.value() > 0
  claim if result is some(price) {
    @are_covered(price.units, margin) and not @are_covered(price.units - 1, margin)
  }

  claim if result is some(price) {
    every higher: Price {
      if higher >= price { @are_covered(higher.units, margin) }
    }
  }

  claim if result is none { not @are_covered(max_price.units, margin) }

  price_to_cover(
    @total.mul_int(100 * figure_scale),
    @takings_per_step.mul_int((100 - margin).units),
  )
}

// Returns the lowest price that brings in `needed`, if each ten-thousandth brings in `income`.
fn price_to_cover(needed: Integer, income: Integer) -> Price? {
  proved require needed.value() > 0 and income.value() > 0
  claim match result {
    some(price) =>
      (price.units - 1) * income.value() < needed.value() <= price.units * income.value()
    none => max_price.units * income.value() < needed.value()
  }

  units = needed.div_rounded(income, :ceiling) else panic("the income is above 0")
  Price.of(Money.units(try units.to_int()))
}

// The charge by weight or by volume, whichever is more, in 10^-42 of the buyer's currency.
fn carton_freight(carton: Carton, route: Route) -> Integer {
  claim result.value() == max(charge_by_weight(carton, route), charge_by_volume(carton, route))

  weight = whole(carton.kg).mul_int(two_scales).mul_int(cm3_per_cbm)
  volume = whole(carton.length_cm).mul_int(carton.width_cm.units).mul_int(carton.height_cm.units)
  larger(weight.mul_int(route.per_kg.units), volume.mul_int(route.per_cbm.units))
}

fn larger(take one: Integer, take other: Integer) -> Integer {
  if one.compare(other) >= 0 { one } else { other }
}

fn times_e42(number: Integer) -> Integer {
  number.mul_int(two_scales).mul_int(two_scales).mul_int(1_000_000)
}

// The figure in billionths.
fn whole(figure: Figure) -> Integer { Integer.from_int(figure.units) }
