// Works out the lowest unit price that pays for the goods, the freight and a margin. The sums are
// done in integers of any size, and the only rounding is the last one, which is upward.
import big { Integer }
import json { Json }

// A cost, a rate or a measurement, with as many places as a spreadsheet exports.
pub type Figure = Decimal(9)
pub type Positive = Figure where it > 0, "must be above 0"
pub type FreightRate = Figure where it >= 0, "can't be negative"

// A percentage of the selling price.
pub type Margin = Figure where 0 <= it < 100, "must be at least 0 and less than 100"

// An amount of the buyer's currency. The limit leaves room in an Int to round a price up.
pub type Money = Decimal(4)
pub const max_price: Money = 100_000_000_000_000
pub type Price = Money where 0 <= it <= max_price

pub type Count = Int where it >= 1, "must be at least 1"

// `kg` is the gross weight of a full carton, and the sizes are its outside ones.
pub data Carton {
  units: Count,
  kg: Positive,
  length_cm: Positive,
  width_cm: Positive,
  height_cm: Positive,
}

pub Carton is Json

// What it takes to get goods to a buyer. The freight rates are in the buyer's currency, and
// `exchange_rate` is the yuan that one unit of that currency buys.
pub data Route { exchange_rate: Positive, per_kg: FreightRate, per_cbm: FreightRate }

const figure_scale = 1_000_000_000
const two_scales = figure_scale * figure_scale
const cm3_per_cbm = 1_000_000

// Says whether selling a carton at `price` a unit leaves at least `margin`, whether the freight is
// charged by weight or by volume. `price` is in ten-thousandths, and `cost` is a unit's, in yuan.
pub spec fn keeps_margin(
  price: Int,
  cost: Positive,
  carton: Carton,
  route: Route,
  margin: Margin,
) -> Bool {
  takings = price * takings_per_step(carton, route, margin)
  goods = goods_cost(cost, carton)
  rate = route.exchange_rate.units
  takings >= goods + charge_by_weight(carton, route) * rate
    and takings >= goods + charge_by_volume(carton, route) * rate
}

// What each ten-thousandth on the unit price brings in for a carton, after the margin is set aside,
// in 10^-51 yuan.
spec fn takings_per_step(carton: Carton, route: Route, margin: Margin) -> Int {
  claim result > 0

  e9 = 1_000_000_000
  (100 * e9 - margin.units) * carton.units * route.exchange_rate.units * e9 * e9 * e9
}

// In 10^-51 yuan.
spec fn goods_cost(cost: Positive, carton: Carton) -> Int {
  claim result > 0

  e9 = 1_000_000_000
  cost.units * carton.units * e9 * e9 * e9 * e9 * 1_000_000
}

// In 10^-42 of the buyer's currency.
spec fn charge_by_weight(carton: Carton, route: Route) -> Int {
  claim result >= 0

  e9 = 1_000_000_000
  carton.kg.units * route.per_kg.units * e9 * e9 * 1_000_000
}

// In 10^-42 of the buyer's currency.
spec fn charge_by_volume(carton: Carton, route: Route) -> Int {
  carton.length_cm.units * carton.width_cm.units * carton.height_cm.units * route.per_cbm.units
}

// Returns the lowest unit price that leaves `margin`, or none if that's too large for a Price.
pub fn lowest_price(cost: Positive, carton: Carton, route: Route, margin: Margin) -> Price? {
  claim if result is some(price) {
    keeps_margin(price.units, cost, carton, route, margin)
      and not keeps_margin(price.units - 1, cost, carton, route, margin)
  }

  claim if result is none {
    not keeps_margin(max_price.units, cost, carton, route, margin)
  }

  // What a carton costs us, in 10^-51 yuan.
  rate = route.exchange_rate.units
  goods =
    whole(cost).mul_int(carton.units).mul_int(cm3_per_cbm).mul_int(two_scales).mul_int(two_scales)
  outlay = goods.add(carton_freight(carton, route).mul_int(rate))

  // What each ten-thousandth on the unit price brings in after the margin, on the same scale.
  share = whole(100 - margin)
  income = share.mul_int(carton.units).mul_int(rate).mul_int(two_scales).mul_int(figure_scale)

  // These are the amounts that `keeps_margin` compares.
  prove goods.value() == goods_cost(cost, carton)
  prove income.value() == takings_per_step(carton, route, margin)
  prove outlay.value()
    == goods.value()
      + max(charge_by_weight(carton, route) * rate, charge_by_volume(carton, route) * rate)

  // So the whole rule comes down to one division.
  prove every price: Int {
    keeps_margin(price, cost, carton, route, margin) == (price * income.value() >= outlay.value())
  }

  price_to_cover(outlay, income)
}

// Returns the lowest price that brings in `outlay`, if each ten-thousandth brings in `income`.
fn price_to_cover(outlay: Integer, income: Integer) -> Price? {
  proved require outlay.value() > 0 and income.value() > 0
  claim match result {
    some(price) =>
      (price.units - 1) * income.value() < outlay.value() <= price.units * income.value()
    none => max_price.units * income.value() < outlay.value()
  }

  units = outlay.div_rounded(income, :ceiling) else panic("the income is above 0")
  Price.of(Money.units(try units.to_int()))
}

// The charge by weight or by volume, whichever is more, in 10^-42 of the buyer's currency.
fn carton_freight(carton: Carton, route: Route) -> Integer {
  claim result.value() == max(charge_by_weight(carton, route), charge_by_volume(carton, route))

  weight = whole(carton.kg).mul_int(two_scales).mul_int(cm3_per_cbm)
  volume = whole(carton.length_cm).mul_int(carton.width_cm.units).mul_int(carton.height_cm.units)
  by_weight = weight.mul_int(route.per_kg.units)
  by_volume = volume.mul_int(route.per_cbm.units)
  if by_weight.compare(by_volume) >= 0 { by_weight } else { by_volume }
}

// The figure in billionths.
fn whole(figure: Figure) -> Integer { Integer.from_int(figure.units) }
