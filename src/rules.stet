// Rules 1 to 4 of NOTES.md, said of the cells in the factory's list and not of what the code made
// of them, and what a promise may do to a price, as in rule 9. Nothing here runs.
import ./buyers { Buyer }
import ./numbers { Count, Percent }
import ./outlays { Carton, Order, keeps_margin }
import ./price_list { Column, Listing }
import ./pricing { Break, Breaks, Product, Terms, is_charged, pays_from }
import ./products { agrees, has_break, has_count, lists_breaks, lists_rebate, ships_in }
import ./promises
import ./rounding { is_customary }
import ./sheet { Offer }
import ./tiers { Tier, gets_cheaper }

pub spec fn keeps_rules(offer: Offer, listing: Listing, buyer: Buyer) -> Bool {
  offer.sku == listing.sku()
    and offer.name == listing.rows[0].cell(:name)
    and is_one_product(listing)
    and offer.tiers.size > 0
    and gets_cheaper(offer.tiers)
    and (every tier in offer.tiers { is_customary(tier.price, buyer.terms.bands) })
    and (every tier in offer.tiers { can_order(listing, tier.cartons * offer.carton_units) })
    and not can_order(listing, (offer.tiers[0].cartons - 1) * offer.carton_units)
    and any carton: Carton {
      ships_in(listing, buyer.cartons.get(listing.sku()), carton)
        and carton.units == offer.carton_units
        and any rebate: Percent {
          lists_rebate(listing, rebate) and every tier in offer.tiers {
            never_loses(tier, listing, carton, rebate, buyer.terms)
          }
        }
    }
}

// Says whether the offer is the `usual` one, apart from any price that was promised for its SKU.
pub spec fn follows_promise(offer: Offer, usual: [Tier], product: Product, buyer: Buyer) -> Bool {
  match buyer.promised_prices.get(offer.sku) {
    none => offer.tiers == usual
    some(promised) => promises.is_applied(offer.tiers, promised, usual, product, buyer.terms)
  }
}

// Says whether `product` has the listing's costs and rebate, and the carton that it ships in.
pub spec fn lists_product(listing: Listing, buyer: Buyer, product: Product) -> Bool {
  lists_breaks(listing, product.breaks)
    and lists_rebate(listing, product.rebate)
    and ships_in(listing, buyer.cartons.get(listing.sku()), product.carton)
}

// Says whether the rows differ in nothing but their breaks, so that none is another product's.
// The reader has already compared their SKUs.
pub spec fn is_one_product(listing: Listing) -> Bool {
  every column: Column {
    column is :sku | :from_units | :cost_cny or agrees(listing, column)
  }
}

// Says whether an order reaches the minimum on every row, and some row gives a cost for it.
pub spec fn can_order(listing: Listing, units: Int) -> Bool {
  (every row in listing.rows {
    every least: Count {
      if row.cell(:moq) != "" and has_count(row, :moq, least) { least <= units }
    }
  })
    and any row in listing.rows {
      any factory: Break { has_break(row, factory) and factory.quantity <= units }
    }
}

// Says whether `factory` is on the row with the largest quantity that the order reaches.
pub spec fn is_listed_for(listing: Listing, factory: Break, units: Int) -> Bool {
  factory.quantity <= units
    and (any row in listing.rows { has_break(row, factory) })
    and every row in listing.rows {
      every other: Count {
        if has_count(row, :from_units, other) { other <= factory.quantity or other > units }
      }
    }
}

// No order of whole cartons, from the tier's start up, loses the minimum margin at its price.
pub spec fn never_loses(
  tier: Tier,
  listing: Listing,
  carton: Carton,
  rebate: Percent,
  terms: Terms,
) -> Bool {
  every cartons: Count {
    every factory: Break {
      if cartons >= tier.cartons and is_listed_for(listing, factory, cartons * carton.units) {
        order = Order { cartons, carton, cost: factory.cost, rebate }
        keeps_margin(tier.price.units, order, terms.route, terms.min_margin)
      }
    }
  }
}

// Carries what's claimed about a product's breaks over to the rows that they came from.
pub proof fn quote_never_loses(quoted: [Tier], listing: Listing, product: Product, terms: Terms) {
  require lists_breaks(listing, product.breaks)
  require every tier in quoted { pays_from(tier.price, tier.cartons, product, terms) }
  claim every tier in quoted {
    never_loses(tier, listing, product.carton, product.rebate, terms)
  }

  breaks = product.breaks
  size = product.carton.units
  prove every cartons: Count {
    every factory: Break {
      if is_listed_for(listing, factory, cartons * size) {
        any at in 0..breaks.size {
          breaks[at] == factory and is_charged(breaks, at, cartons * size)
        }
      }
    }
  } by {
    listed_is_charged(listing, breaks, factory, cartons * size)
  }
}

// The break that the rows give for an order is the one that `pricing.quote` allows for.
proof fn listed_is_charged(listing: Listing, breaks: Breaks, factory: Break, units: Int) {
  require lists_breaks(listing, breaks)
  claim if is_listed_for(listing, factory, units) {
    any at in 0..breaks.size { breaks[at] == factory and is_charged(breaks, at, units) }
  }
}
