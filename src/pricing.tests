import ./numbers { Figure, Money }
import ./promises
import ./rounding { Band }
import ./samples { free_in_yuan, outline, product_with, usual_tiers }

const box = Carton { units: 48, kg: 12, length_cm: 50, width_cm: 40, height_cm: 30 }

// With these, a price is the cost, rounded up to a tenth.
const at_cost = Terms { route: free_in_yuan, margin: 0, min_margin: 0, bands: [Band { step: 0.1 }] }

fn quoted(min_order: Count, costs: [(Count, Positive)], terms: Terms = at_cost) -> List<Text> {
  outline(usual_tiers(product_with(costs, box, min_order), terms))
}

test "a break moves up to the next full carton" {
  expect quoted(1, [(1, 9), (96, 8), (145, 7)]) == ["1 at 9", "2 at 8", "4 at 7"]
}

test "nothing is offered below the minimum order, or below the first break" {
  expect quoted(200, [(10, 9), (100, 8), (500, 7)]) == ["5 at 8", "11 at 7"]
  expect quoted(1, [(100, 8)]) == ["3 at 8"]
  expect quoted(9_000, [(10, 9), (100, 8)]) == ["188 at 8"]
}

test "tiers that round to one price are merged" {
  expect quoted(1, [(48, 8.09), (96, 8.01), (480, 8)]) == ["1 at 8.1", "10 at 8"]
}

test "rounding may give up some margin, but not the minimum" {
  terms = Terms { ..at_cost, margin: 20, bands: [Band { step: 1, endings: [0.99] }] }
  expect quoted(1, [(1, 8)], Terms { ..terms, min_margin: 19 }) == ["1 at 9.99"]
  expect quoted(1, [(1, 8)], Terms { ..terms, min_margin: 20 }) == ["1 at 10.99"]
}

test "each start bears the whole shipment, so breaks with one cost get different prices" {
  terms = Terms { ..at_cost, route: Route { ..at_cost.route, shipment_cny: 96 } }
  expect quoted(1, [(48, 8), (96, 8), (960, 8.5)], terms) == ["1 at 10", "2 at 9", "20 at 8.6"]
}

test "an extra tier starts above the smallest order, and only if it's cheaper" {
  route = Route { ..at_cost.route, shipment_cny: 96 }
  terms = Terms { ..at_cost, route, extra_tiers: [1, 2, 4, 10, 20, 21, Int.max_value()] }
  expect quoted(96, [(1, 8), (480, 7)], terms) == ["2 at 9", "4 at 8.5", "10 at 7.2", "20 at 7.1"]
}

test "an extra tier is raised to the price of a dearer break after it" {
  terms = Terms { ..at_cost, route: Route { ..at_cost.route, shipment_cny: 96 }, extra_tiers: [4] }
  expect quoted(1, [(48, 8), (480, 9)], terms) == ["1 at 10", "4 at 9.2"]
}

test "an order is charged the largest break that it reaches" {
  breaks = [
    Break { quantity: 1, cost: 9 },
    Break { quantity: 96, cost: 8 },
    Break { quantity: 97, cost: 7 },
  ]
  product = Product { min_order: 1, breaks, carton: box, rebate: 0 }
  (cartons, at) = each((1, 0), (2, 1), (3, 2), (Int.max_value(), 2))
  expect product.break_for(cartons) == breaks[at]
}

test "the largest quantity doesn't overflow" {
  expect quoted(Int.max_value(), [(1, 8)]) == ["192153584101141163 at 8"]
}

// A small world in whole numbers, for a model that tries every price for every order.
type Few = Int where 1 <= it <= 12
type Some = Int where 0 <= it <= 40
type Cartons = Int where 1 <= it <= 61
data Rise { units: Few, yuan: Few }

data World {
  min_order: Few,
  first: Rise,
  others: [Rise?; 4],
  extra_tiers: [Cartons?; 4],
  per_carton: Few,
  kg: Few,
  cbm: Few,
  per_kg: Some,
  per_cbm: Some,
  min_freight: Some,
  shipment: Some,
  rebate: Some,
  unrefunded_vat: Some,
  rate: Few,
  min_margin: Some,
  extra_margin: Some,
  coarse_from: Few,
}

// Pairs of a quantity and a cost in yuan. The costs go up as often as down.
fn World.costs(self) -> List<(Int, Int)> {
  var costs = List<(Int, Int)>(), quantity = 0
  for rise in [@first] + @others.filter_map(other => other) {
    quantity += rise.units
    costs.push((quantity, rise.yuan))
  }

  costs
}

// Ten-thousandths of the currency that cover a unit's share of the order's outlay, and the margin.
fn World.needed(self, cartons: Int, yuan: Int, margin: Int) -> Int {
  units = cartons * @per_carton
  freight = max(cartons * max(@kg * @per_kg, @cbm * @per_cbm), 20 * @min_freight)
  gross = 100 + @rebate + @unrefunded_vat
  paid_in_yuan = yuan * units + freight * @rate + @shipment
  outlay = paid_in_yuan * gross - yuan * units * @rebate
  (outlay * 1_000_000).ceil_div(gross * units * @rate * (100 - margin))
}

// Prices are multiples of 0.25 below `coarse_from`, and then end in .49 or .99.
fn World.is_usual(self, cents: Int) -> Bool {
  if cents < @coarse_from * 100 { cents % 25 == 0 } else { cents % 50 == 49 }
}

fn World.price_for(self, cartons: Int, yuan: Int) -> Int {
  target = @needed(cartons, yuan, @min_margin + @extra_margin)
  floor = @needed(cartons, yuan, @min_margin)
  var best: Int? = none
  for cents in max(target / 100 - 100, 0)..target / 100 + 100 {
    price = cents * 100
    if not @is_usual(cents) or price < floor { continue }
    if best is some(other) and (other - target).abs() < (price - target).abs() { continue }
    best = price
  }

  best else panic("every 100 cents have an ending")
}

// The quantity and the cost that the factory goes by, if it accepts the order.
fn World.cost_for(self, cartons: Int) -> (Int, Int)? {
  units = cartons * @per_carton
  if units < @min_order { return none }
  costs = @costs()
  costs.last_where(pair => pair.0 <= units)
}

// Prices each order that may start a tier, raises it to the dearest larger one, and lists the
// changes.
fn World.expected(self) -> List<(Int, Int)> {
  var orders = List<(Int, Int)>()
  for cartons in 1..=61 {
    cost = @cost_for(cartons) else continue
    if @cost_for(cartons - 1) != cost or @extra_tiers.any(extra => extra == cartons) {
      orders.push((cartons, @price_for(cartons, cost.1)))
    }
  }

  var changes = List<(Int, Int)>()
  for at, order in orders {
    price = orders[at..].map(larger => larger.1).max() else panic("it has this order")
    if changes.last() is some(last) and last.1 == price { continue }
    changes.push((order.0, price))
  }

  changes
}

fn World.product(self) -> Product {
  Product {
    min_order: @min_order,
    breaks: @costs().map(((quantity, yuan)) => Break { quantity, cost: Figure(yuan) }),
    carton: Carton {
      units: @per_carton,
      kg: Figure(@kg),
      length_cm: Figure(100 * @cbm),
      width_cm: 200,
      height_cm: 50,
    },
    rebate: Figure(@rebate),
  }
}

fn World.terms(self) -> Terms {
  Terms {
    route: Route {
      exchange_rate: Figure(@rate),
      per_kg: Figure(@per_kg),
      per_cbm: Figure(@per_cbm),
      min_freight: Figure(20 * @min_freight),
      shipment_cny: Figure(@shipment),
      vat: Figure(@rebate + @unrefunded_vat),
    },
    margin: Figure(@min_margin + @extra_margin),
    min_margin: Figure(@min_margin),
    bands: [
      Band { step: 0.25 },
      Band { from: Money(@coarse_from), step: 1, endings: [0.49, 0.99] },
    ],
    extra_tiers: @extra_tiers.filter_map(extra => Count.of(try extra)).sorted(),
  }
}

test "a quote matches a model that prices every order" (world: World) {
  found = quote(world.product(), world.terms()) else panic("these prices are small")
  expect found.map(tier => (Int(tier.cartons), tier.price.units)) == world.expected()

  // Every order pays for itself, and not just those at which a tier may start.
  for cartons in 1..=70 {
    cost = world.cost_for(cartons) else continue
    tier = found.last_where(tier => tier.cartons <= cartons) else panic("this order has no price")
    expect tier.price.units >= world.needed(cartons, cost.1, world.min_margin)
  }
}

// Lowers each of the usual tiers that's above the promise, unless some order would then lose.
fn World.expected_after(self, promised: Int) -> List<(Int, Int)> {
  var cents = promised / 100
  while not @is_usual(cents) { cents -= 1 }

  var last_loss = 0
  for cartons in 1..=70 {
    cost = @cost_for(cartons) else continue
    if cents * 100 < @needed(cartons, cost.1, @min_margin) { last_loss = cartons }
  }

  var changes = @expected().map(((cartons, price)) => {
    (cartons, if price > promised and cartons > last_loss { cents * 100 } else { price })
  })

  changes.dedup_by(change => change.1)
  changes
}

test "a promise matches a model that tries it on every order" (world: World, offset: Some) {
  (product, terms) = (world.product(), world.terms())
  usual = quote(product, terms) else panic("these prices are small")
  for tier in usual {
    // These run from below the minimum margin to above the usual price.
    for percent in [30, 55, 70, 80, 90, 100] {
      promised = Price(Money.units(tier.price.units * percent / 100 + offset * 100))
      found = promises.apply(promised, usual, product, terms)
      expect found.map(it => (Int(it.cartons), it.price.units))
        == world.expected_after(promised.units)
    }
  }
}
