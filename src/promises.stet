// Lowers a product's tiers to a price that we promised the buyer, where the minimum margin allows.
import ./numbers { Count, Price }
import ./outlays
import ./pricing { Product, Terms, is_charged, pays_at, pays_from, pays_if_charged }
import ./rounding { Bands, is_customary }
import ./tiers { Tier, gets_cheaper, is_paid }

part proofs/promises

// What has to be true of a product's tiers, with a promise or without.
spec fn are_sound(quoted: [Tier], product: Product, terms: Terms) -> Bool {
  quoted.size > 0 and gets_cheaper(quoted) and every tier in quoted {
    tier.cartons * product.carton.units >= product.breaks[0].quantity
      and is_customary(tier.price, terms.bands)
      and pays_from(tier.price, tier.cartons, product, terms)
  }
}

// Says whether `price` is the highest customary price that isn't above the promise.
spec fn stands_in(price: Price, promised: Price, bands: Bands) -> Bool {
  price <= promised and is_customary(price, bands) and every other: Price {
    if price < other <= promised { not is_customary(other, bands) }
  }
}

// Says whether `price` is what the promise makes of this tier's.
spec fn becomes(tier: Tier, price: Price, promised: Price, product: Product, terms: Terms) -> Bool {
  can_lower = tier.price > promised and any lower: Price {
    stands_in(lower, promised, terms.bands) and pays_from(lower, tier.cartons, product, terms)
  }

  if can_lower { stands_in(price, promised, terms.bands) } else { price == tier.price }
}

// Says whether each order pays what the promise makes of its usual tier, and never more than usual.
pub spec fn is_applied(
  quoted: [Tier],
  promised: Price,
  usual: [Tier],
  product: Product,
  terms: Terms,
) -> Bool {
  every cartons: Count {
    every was in 0..usual.size {
      every now in 0..quoted.size {
        if is_paid(usual, was, cartons) and is_paid(quoted, now, cartons) {
          quoted[now].price <= usual[was].price
            and becomes(usual[was], quoted[now].price, promised, product, terms)
        }
      }
    }
  }
}

// `usual` is the product's quote without the promise. A tier keeps its price if any order from its
// start up would otherwise lose the minimum margin.
pub fn apply(promised: Price, usual: [Tier], product: Product, terms: Terms) -> List<Tier> {
  proved require are_sound(usual, product, terms)
  claim are_sound(result, product, terms) and result[0].cartons == usual[0].cartons
  claim is_applied(result, promised, usual, product, terms)

  price = rounding.round_down(promised, terms.bands) else return copy usual

  // An order only gets dearer by the unit at a break, so the orders in between needn't be tried.
  last_loss = last_losing_break(price, product, terms)
  drafts = usual.map(tier => {
    if tier.price > promised
        and tier.cartons > last_loss
        and can_afford(price, tier.cartons, product, terms) {
      Tier { ..tier, price }
    } else {
      tier
    }
  })

  proof drafts_follow_promise(drafts, usual, promised, price, last_loss, product, terms)
  merged = tiers.merge(drafts)
  proof merging_keeps_prices(drafts, merged)
  merged
}

// The most cartons at which a break begins and `price` is too low, or 0 if there's no such break.
fn last_losing_break(price: Price, product: Product, terms: Terms) -> Int {
  claim is_last_loss(result, price, product, terms)

  for at, factory in reverse product.breaks {
    invariant every later in at..product.breaks.size {
      pays_at(price, start_of(product.breaks[later], product), product, terms)
    }

    cartons = pricing.cartons_for(factory.quantity, product.carton)
    if not can_afford(price, cartons, product, terms) { return cartons }
  }

  0
}

// Says whether `price` leaves the minimum margin on an order of exactly this many cartons.
fn can_afford(price: Price, cartons: Count, product: Product, terms: Terms) -> Bool {
  claim result == pays_at(price, cartons, product, terms)

  factory = product.break_for(cartons)
  proof only_one_is_charged(product.breaks, cartons * product.carton.units)
  product.order(cartons, factory).costs(terms.route).allows(price, terms.min_margin)
}
