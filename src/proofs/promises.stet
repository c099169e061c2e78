// Why it's enough to try a price at a tier's start and at the breaks above it.
part of promises

// The fewest cartons that reach the break.
spec fn start_of(factory: pricing.Break, product: Product) -> Count {
  claim (result - 1) * product.carton.units < factory.quantity <= result * product.carton.units

  factory.quantity.ceil_div(product.carton.units)
}

// Says whether `price` is too low at `cartons`, unless that's 0, and pays at every break above.
spec fn is_last_loss(cartons: Int, price: Price, product: Product, terms: Terms) -> Bool {
  (cartons == 0
      or (1 <= cartons <= Int.max_value() and not pays_at(price, cartons, product, terms)))
    and every factory in product.breaks {
      start = start_of(factory, product)
      start <= cartons or pays_at(price, start, product, terms)
    }
}

proof fn breaks_decide(price: Price, start: Count, last_loss: Int, product: Product, terms: Terms) {
  require is_last_loss(last_loss, price, product, terms)
  claim pays_from(price, start, product, terms)
    == (start > last_loss and pays_at(price, start, product, terms))

  if start > last_loss and pays_at(price, start, product, terms) {
    prove every cartons: Count {
      every at in 0..product.breaks.size {
        if cartons >= start { pays_if_charged(price, cartons, at, product, terms) }
      }
    } by {
      // This order has the same cost, and is one of those that were tried.
      tried = max(start, start_of(product.breaks[at], product))
      order = product.order(tried, product.breaks[at])
      outlays.margin_is_kept(
        price.units, order, price.units, cartons, terms.route, terms.min_margin,
      )
    }
  }
}

// A tier that can come down is followed only by others that can, so the prices still never rise.
proof fn drafts_follow_promise(
  drafts: [Tier],
  usual: [Tier],
  promised: Price,
  price: Price,
  last_loss: Int,
  product: Product,
  terms: Terms,
) {
  require are_sound(usual, product, terms), stands_in(price, promised, terms.bands)
  require is_last_loss(last_loss, price, product, terms)
  require drafts.size == usual.size and every at, tier in usual {
    is_lowered = tier.price > promised
      and tier.cartons > last_loss
      and pays_at(price, tier.cartons, product, terms)
    drafts[at].cartons == tier.cartons
      and drafts[at].price == if is_lowered { price } else { tier.price }
  }

  claim tiers.never_rises(drafts)
  claim every at, draft in drafts {
    pays_from(draft.price, draft.cartons, product, terms)
      and becomes(usual[at], draft.price, promised, product, terms)
  }

  prove every tier in usual {
    pays_from(price, tier.cartons, product, terms)
      == (tier.cartons > last_loss and pays_at(price, tier.cartons, product, terms))
  } by {
    breaks_decide(price, tier.cartons, last_loss, product, terms)
  }
}

proof fn merging_keeps_prices(drafts: [Tier], merged: [Tier]) {
  require tiers.never_rises(drafts), gets_cheaper(merged)
  require every tier in merged {
    any draft in drafts { draft == tier }
  }

  require every draft in drafts {
    any tier in merged { tier.cartons <= draft.cartons and tier.price == draft.price }
  }

  claim every cartons: Count {
    every was in 0..drafts.size {
      every now in 0..merged.size {
        if is_paid(drafts, was, cartons) and is_paid(merged, now, cartons) {
          merged[now].price == drafts[was].price
        }
      }
    }
  }
}

proof fn only_one_is_charged(breaks: pricing.Breaks, units: Int) {
  claim every one in 0..breaks.size {
    every other in 0..breaks.size {
      if is_charged(breaks, one, units) and is_charged(breaks, other, units) { one == other }
    }
  }
}
