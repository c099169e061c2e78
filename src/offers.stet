// Prices one product of the list for a buyer, and warns of whatever is odd about it.
import ./buyers { Buyer }
import ./price_list { Listing }
import ./pricing { Product }
import ./products { Refusal }
import ./promises
import ./rules
import ./sheet { Offer }
import ./tell

// `product` has the costs behind the offer, so only the costing sheet is given it.
pub data Priced { offer: Offer, product: Product }

pub fn offer_for(listing: Listing, buyer: Buyer) -> Priced {
  claim if succeeds { rules.keeps_rules(result.offer, listing, buyer) }
  claim if succeeds { rules.lists_product(listing, buyer, result.product) }
  claim if succeeds {
    pricing.quote(result.product, buyer.terms) is some(usual)
      and rules.follows_promise(result.offer, usual, result.product, buyer)
  }

  // There's one warning if any tier is above the promise, and otherwise none.
  claim if succeeds {
    is_above = buyer.promised_prices.get(listing.sku()) is some(promised)
      and any tier in result.offer.tiers { tier.price > promised }
    tell.above_promise.calls.size == if is_above { 1 } else { 0 }
  }

  // There's one warning if it's quoted in a carton that's below 3 cm all round, and otherwise none.
  claim if succeeds {
    carton = result.product.carton
    is_tiny = carton.length_cm < 3 and carton.width_cm < 3 and carton.height_cm < 3
    tell.tiny_carton.calls.size == if is_tiny { 1 } else { 0 }
  }

  claim if fails { tell.tiny_carton never called }

  first = listing.rows[0]
  product = products.parse(listing, buyer.cartons.get(listing.sku()), buyer.terms.route.vat)
  var tiers = pricing.quote(product, buyer.terms)
    else fail Refusal { line: first.line, reason: "its price would be above 100 trillion" }
  if product.carton.seems_in_metres() { tell.tiny_carton(listing) }
  if product.first_rise() is some(quantity) { tell.rising_cost(listing, quantity) }

  if buyer.promised_prices.get(listing.sku()) is some(promised) {
    tiers = promises.apply(promised, tiers, product, buyer.terms)
    if tiers[0].price > promised { tell.above_promise(listing) }
  }

  proof rules.quote_never_loses(tiers, listing, product, buyer.terms)
  offer = Offer {
    sku: listing.sku(),
    name: first.cell(:name),
    carton_units: product.carton.units,
    tiers,
  }

  Priced { offer, product }
}
