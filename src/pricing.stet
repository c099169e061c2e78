// Turns one product's factory costs into the tiers that a buyer is quoted.
import ./numbers { Count, Margin, Percent, Positive, Price }
import ./outlays { Carton, Order, Route, keeps_margin }
import ./rounding { Bands, is_customary }
import ./tiers { Tier, gets_cheaper }

part proofs/pricing

// The factory's cost in yuan for each unit of an order of `quantity` units or more.
pub data Break { quantity: Count, cost: Positive }

// This is tested for each product, and comparing every pair would be slow for a long one.
pub type Breaks = List<Break>
  where it.size > 0, every i in 1..it.size { it[i - 1].quantity < it[i].quantity }

// `min_order` is in units.
pub data Product { min_order: Count, breaks: Breaks, carton: Carton, rebate: Percent }

pub fn Product.order(self, cartons: Count, factory: Break) -> Order {
  Order { cartons, carton: @carton, cost: factory.cost, rebate: @rebate }
}

// The break that the factory charges for an order.
pub fn Product.break_for(self, cartons: Count) -> Break {
  require i128(cartons) * @carton.units >= @breaks[0].quantity
  claim any at in 0..@breaks.size {
    @breaks[at] == result and is_charged(@breaks, at, cartons * @carton.units)
  }

  units = i128(cartons) * @carton.units
  @breaks[@breaks.partition_point(factory => factory.quantity <= units) - 1]
}

// The first quantity at which the factory's cost goes up, if there is one.
pub fn Product.first_rise(self) -> Count? {
  for at in 1..@breaks.size {
    if @breaks[at].cost > @breaks[at - 1].cost { return @breaks[at].quantity }
  }

  none
}

// A price aims at `margin`, and rounding may take it down as far as `min_margin`. A tier may
// start at each of the carton counts in `extra_tiers`, as well as at the factory's breaks.
pub data Terms {
  route: Route,
  margin: Margin,
  min_margin: Margin,
  bands: Bands,
  extra_tiers: List<Count> = [],
} where min_margin <= margin, extra_tiers.is_sorted()

// Says whether the factory charges `breaks[at]` for an order of this many units.
pub spec fn is_charged(breaks: Breaks, at: Int, units: Int) -> Bool {
  0 <= at < breaks.size
    and breaks[at].quantity <= units
    and (at + 1 == breaks.size or units < breaks[at + 1].quantity)
}

// Rule 1 of NOTES.md. Says whether `price` leaves the minimum margin on every order of whole
// cartons from `start` up.
pub spec fn pays_from(price: Price, start: Count, product: Product, terms: Terms) -> Bool {
  every cartons: Count {
    if cartons >= start { pays_at(price, cartons, product, terms) }
  }
}

// The same, for an order of just this many cartons.
pub spec fn pays_at(price: Price, cartons: Count, product: Product, terms: Terms) -> Bool {
  every at in 0..product.breaks.size { pays_if_charged(price, cartons, at, product, terms) }
}

// The same, if `breaks[at]` is what the factory charges for that order.
pub spec fn pays_if_charged(
  price: Price,
  cartons: Count,
  at: Int,
  product: Product,
  terms: Terms,
) -> Bool {
  if not is_charged(product.breaks, at, cartons * product.carton.units) { return true }
  order = product.order(cartons, product.breaks[at])
  keeps_margin(price.units, order, terms.route, terms.min_margin)
}

// The smallest order that the factory accepts and gives a cost for, in units.
spec fn smallest_order(product: Product) -> Int {
  max(product.min_order, product.breaks[0].quantity)
}

// Returns none if a price would be too large to write.
pub fn quote(product: Product, terms: Terms) -> List<Tier>? {
  claim if result is some(quoted) {
    every tier in quoted { pays_from(tier.price, tier.cartons, product, terms) }
  }

  claim if result is some(quoted) { gets_cheaper(quoted) }
  claim if result is some(quoted) {
    every tier in quoted {
      tier.cartons * product.carton.units >= smallest_order(product)
    }
  }

  // The first tier starts as early as it can.
  claim if result is some(quoted) {
    quoted.size > 0 and (quoted[0].cartons - 1) * product.carton.units < smallest_order(product)
  }

  claim if result is some(quoted) {
    every tier in quoted { is_customary(tier.price, terms.bands) }
  }

  orders = starts(product, terms.extra_tiers)
  drafts = try draft_tiers(orders, terms)
  merged = tiers.merge(drafts)
  prove every tier in merged { tier.cartons >= orders[0].cartons }

  // An order is no dearer by the unit than the start below it, and merging didn't go below that
  // start's draft.
  prove every tier in merged {
    every cartons: Count {
      every at in 0..product.breaks.size {
        if cartons >= tier.cartons { pays_if_charged(tier.price, cartons, at, product, terms) }
      }
    }
  } by {
    below = start_below(orders, cartons)

    // That start's draft is one of those that merging kept this tier's price up to.
    prove tiers.applies_from(drafts, below, tier.cartons)
    has_same_cost(orders, below, product, cartons, at)
    outlays.margin_is_kept(
      drafts[below].price.units,
      orders[below],
      tier.price.units,
      cartons,
      terms.route,
      terms.min_margin,
    )
  }

  merged
}

// The orders at which a tier may start, from the smallest up. Each break has one, even if the next
// lands on the same carton.
fn starts(product: Product, extra_tiers: [Count]) -> List<Order> {
  proved require extra_tiers.is_sorted()
  claim result.size > 0 and result[0].cartons == first_of(product, 0)
  claim are_in_order(result)
  claim every i in 0..result.size { stands_for(result, i, product) }

  var orders = List<Order>(), next_extra = 0
  for at, factory in product.breaks {
    invariant (orders.size == 0) == (at == 0) and are_starts(orders, product)
    invariant if orders.last() is some(last) {
      is_from(last, product, at - 1)
        and (at == product.breaks.size or last.cartons <= first_of(product, at))
    }

    first = product.first_carton(at)
    orders.push(product.order(first, factory))
    while extra_tiers.get(next_extra) is some(cartons)
        and (at + 1 == product.breaks.size or cartons < product.first_carton(at + 1)) {
      invariant orders.last() is some(last)
        and is_from(last, product, at)
        and (at + 1 == product.breaks.size or last.cartons <= first_of(product, at + 1))
        and (last.cartons == first
          or (next_extra > 0 and last.cartons == extra_tiers[next_extra - 1]))

      if cartons > first { orders.push(product.order(cartons, factory)) }
      next_extra += 1
    }
  }

  orders
}

// Gives each start a tier of its own.
fn draft_tiers(orders: [Order], terms: Terms) -> List<Tier>? {
  claim if result is some(drafts) {
    drafts.size == orders.size
      and every at in 0..drafts.size { is_draft(drafts[at], orders[at], terms) }
  }

  var drafts = List<Tier>()
  for order in orders {
    drafts.push(Tier { cartons: order.cartons, price: try unit_price(order, terms) })
  }

  drafts
}

spec fn is_draft(draft: Tier, order: Order, terms: Terms) -> Bool {
  draft.cartons == order.cartons
    and keeps_margin(draft.price.units, order, terms.route, terms.min_margin)
    and is_customary(draft.price, terms.bands)
}

// The fewest cartons that reach both `breaks[at]` and the minimum order.
fn Product.first_carton(self, at: Int) -> Count {
  claim result == first_of(self, at)

  cartons_for(max(@breaks[at].quantity, @min_order), @carton)
}

// The fewest cartons that hold `quantity` units.
pub fn cartons_for(quantity: Count, carton: Carton) -> Count {
  claim (result - 1) * carton.units < quantity <= result * carton.units

  quantity.ceil_div(carton.units)
}

fn unit_price(order: Order, terms: Terms) -> Price? {
  claim if result is some(price) {
    keeps_margin(price.units, order, terms.route, terms.min_margin)
      and is_customary(price, terms.bands)
  }

  costs = order.costs(terms.route)
  target = try costs.lowest_price(terms.margin)
  floor = try costs.lowest_price(terms.min_margin)
  rounding.tidy(target, floor, terms.bands)
}
