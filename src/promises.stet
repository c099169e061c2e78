// Lowers a product's tiers to a price that we promised the buyer, where the minimum margin allows.
import ./costing { Count, Price }
import ./pricing { Product, Terms }
import ./rounding
import ./tiers { Tier }

// `usual` is the product's quote without the promise. A tier keeps its price if any order from its
// start up would otherwise lose the minimum margin.
pub fn apply(promised: Price, usual: [Tier], product: Product, terms: Terms) -> List<Tier> {
  price = rounding.round_down(promised, terms.bands) else return copy usual

  // An order only gets dearer by the unit at a break, so the orders in between needn't be tried.
  last_loss = last_losing_break(price, product, terms)
  tiers.merge(usual.map(tier => {
    if tier.price > promised
        and tier.cartons > last_loss
        and can_afford(price, tier.cartons, product, terms) {
      Tier { ..tier, price }
    } else {
      tier
    }
  }))
}

// The most cartons at which a break begins and `price` is too low, or 0 if there's no such break.
fn last_losing_break(price: Price, product: Product, terms: Terms) -> Int {
  for factory in reverse product.breaks {
    cartons = pricing.cartons_for(factory.quantity, product.carton)
    if not can_afford(price, cartons, product, terms) { return cartons }
  }

  0
}

// Says whether `price` leaves the minimum margin on an order of exactly this many cartons.
fn can_afford(price: Price, cartons: Count, product: Product, terms: Terms) -> Bool {
  costs = product.order(cartons, product.break_for(cartons)).costs(terms.route)
  costs.lowest_price(terms.min_margin) is some(floor) and price >= floor
}
