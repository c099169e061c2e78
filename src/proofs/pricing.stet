// Why each order has the same cost as the start below it.
part of pricing

// An order is charged the same break as the start below it.
proof fn has_same_cost(orders: [Order], below: Int, product: Product, cartons: Count, at: Int) {
  require stands_for(orders, below, product), orders[below].cartons <= cartons
  require below + 1 == orders.size or cartons < orders[below + 1].cartons
  require is_charged(product.breaks, at, cartons * product.carton.units)
  claim is_from(orders[below], product, at)

  prove every other in 0..product.breaks.size {
    if first_of(product, other) <= cartons
        and (other + 1 == product.breaks.size or cartons < first_of(product, other + 1)) {
      other == at
    }
  } by {
    prove is_charged(product.breaks, other, cartons * product.carton.units)
  }
}

// The position of the last start that an order of this many cartons reaches.
spec fn start_below(orders: [Order], cartons: Int) -> Int {
  claim if orders.size > 0 and orders[0].cartons <= cartons {
    0 <= result < orders.size
      and orders[result].cartons <= cartons
      and (result + 1 == orders.size or cartons < orders[result + 1].cartons)
  }

  orders.find_last_where(order => order.cartons <= cartons) else 0
}

// Says whether `orders[i]` has the cost of every order from there up to the next start.
spec fn stands_for(orders: [Order], i: Int, product: Product) -> Bool {
  0 <= i < orders.size
    and if i + 1 == orders.size {
      is_from(orders[i], product, product.breaks.size - 1)
    } else {
      leads_to(orders[i], orders[i + 1].cartons, product)
    }
}

// Says whether no later break than the order's own applies below `next` cartons.
spec fn leads_to(order: Order, next: Int, product: Product) -> Bool {
  any at in 0..product.breaks.size {
    is_from(order, product, at)
      and (at + 1 == product.breaks.size or next <= first_of(product, at + 1))
  }
}

// Says whether the order reaches `breaks[at]`, and has its cost.
spec fn is_from(order: Order, product: Product, at: Int) -> Bool {
  0 <= at < product.breaks.size
    and order == product.order(order.cartons, product.breaks[at])
    and order.cartons >= first_of(product, at)
}

// What `Product.first_carton` returns, with a value for any position.
spec fn first_of(product: Product, at: Int) -> Int {
  if 0 <= at < product.breaks.size {
    max(product.breaks[at].quantity, product.min_order).ceil_div(product.carton.units)
  } else {
    0
  }
}

spec fn are_in_order(orders: [Order]) -> Bool {
  every i in 0..orders.size {
    every j in i + 1..orders.size { orders[i].cartons <= orders[j].cartons }
  }
}

// What's true of the starts so far, while they're being listed.
spec fn are_starts(orders: [Order], product: Product) -> Bool {
  (orders.size == 0 or orders[0].cartons == first_of(product, 0))
    and are_in_order(orders)
    and every i in 1..orders.size { leads_to(orders[i - 1], orders[i].cartons, product) }
}
