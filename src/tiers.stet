// Merges a product's tiers into a list in which each is cheaper than the one before.
import ./numbers { Count, Price }

// The unit price for an order of `cartons` cartons or more, up to the next tier.
pub data Tier { cartons: Count, price: Price }

// Each tier starts at more cartons than those before it, and is cheaper.
pub spec fn gets_cheaper(tiers: [Tier]) -> Bool {
  every i in 0..tiers.size {
    every j in i + 1..tiers.size {
      tiers[i].cartons < tiers[j].cartons and tiers[i].price > tiers[j].price
    }
  }
}

// Each tier starts at more cartons than those before it, and is no dearer.
pub spec fn never_rises(tiers: [Tier]) -> Bool {
  every i in 0..tiers.size {
    every j in i + 1..tiers.size {
      tiers[i].cartons < tiers[j].cartons and tiers[i].price >= tiers[j].price
    }
  }
}

// Says whether an order of this many cartons pays the price of `tiers[at]`.
pub spec fn is_paid(tiers: [Tier], at: Int, cartons: Int) -> Bool {
  0 <= at < tiers.size
    and tiers[at].cartons <= cartons
    and (at + 1 == tiers.size or cartons < tiers[at + 1].cartons)
}

// Says whether `tiers[at]` sets the price of some order of `cartons` cartons or more.
pub spec fn applies_from(tiers: [Tier], at: Int, cartons: Int) -> Bool {
  0 <= at < tiers.size
    and (at + 1 == tiers.size or max(cartons, tiers[at].cartons) < tiers[at + 1].cartons)
}

// Where several drafts start at the same carton, the last one counts. A draft that's no dearer than
// the tier after it takes that tier's price and joins it, so no order's price is ever lowered.
pub fn merge(drafts: [Tier]) -> List<Tier> {
  proved require every i in 0..drafts.size {
    every j in i + 1..drafts.size { drafts[i].cartons <= drafts[j].cartons }
  }

  claim gets_cheaper(result)
  claim if drafts.size > 0 { result.size > 0 and result[0].cartons == drafts[0].cartons }
  claim every tier in result {
    any draft in drafts { draft.price == tier.price }
  }

  claim every tier in result {
    every at in 0..drafts.size {
      if applies_from(drafts, at, tier.cartons) { tier.price >= drafts[at].price }
    }
  }

  // If no draft has to be raised, merging only drops those that repeat a price.
  claim if never_rises(drafts) {
    (every tier in result {
      any draft in drafts { draft == tier }
    })
      and every draft in drafts {
        any tier in result { tier.cartons <= draft.cartons and tier.price == draft.price }
      }
  }

  var largest_first = List<Tier>()
  for i, draft in reverse drafts {
    invariant (largest_first.size == 0) == (i == drafts.size)
    invariant if largest_first.last() is some(next) { next.cartons == drafts[i].cartons }
    invariant every a in 0..largest_first.size {
      every b in a + 1..largest_first.size {
        largest_first[a].cartons > largest_first[b].cartons
          and largest_first[a].price < largest_first[b].price
      }
    }

    // No tier so far is cheaper than a draft that applies to one of its orders.
    invariant every tier in largest_first {
      every at in i..drafts.size {
        if applies_from(drafts, at, tier.cartons) { tier.price >= drafts[at].price }
      }
    }

    invariant if never_rises(drafts) {
      (if largest_first.last() is some(next) { next == drafts[i] })
        and (every tier in largest_first {
          any draft in drafts { draft == tier }
        })
        and every at in i..drafts.size {
          any tier in largest_first {
            tier.cartons <= drafts[at].cartons and tier.price == drafts[at].price
          }
        }
    }

    if edit largest_first.last() is some(next)
        and (draft.cartons == next.cartons or draft.price <= next.price) {
      next.cartons = draft.cartons
    } else {
      largest_first.push(draft)
    }
  }

  largest_first.reversed()
}
