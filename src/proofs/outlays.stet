// Why a tier's price also pays for the orders above its start.
part of outlays

// A price that keeps the margin on an order keeps it on a larger one at the same cost, since that
// has no more to pay for each unit. So does any higher price.
pub proof fn margin_is_kept(
  price: Int,
  order: Order,
  higher: Int,
  cartons: Count,
  route: Route,
  margin: Margin,
) {
  require keeps_margin(price, order, route, margin), price <= higher, order.cartons <= cartons
  claim keeps_margin(higher, Order { ..order, cartons }, route, margin)

  more = Order { ..order, cartons }
  outlay_is_spread(order, cartons, route)
  prove takings(price, more, route) <= takings(higher, more, route)
  share = full_share() - margin.units
  stays_covered(
    takings(price, order, route),
    outlay(order, route),
    takings(price, more, route),
    outlay(more, route),
    order.cartons,
    cartons,
    share,
  )
}

proof fn outlay_is_spread(order: Order, cartons: Count, route: Route) {
  require order.cartons <= cartons
  claim outlay(Order { ..order, cartons }, route) * order.cartons <= outlay(order, route) * cartons

  more = Order { ..order, cartons }
  prove goods_cost(more, route) * order.cartons == goods_cost(order, route) * cartons

  // Like the goods, the rebate is in proportion to the cartons.
  prove rebate_due(more) * order.cartons == rebate_due(order) * cartons
  each_carton = max(charge_by_weight(order.carton, route), charge_by_volume(order.carton, route))
  minimum_is_spread(each_carton, least_charge(route), order.cartons, cartons, fineness(route))
}

proof fn minimum_is_spread(each_carton: Int, least: Int, few: Int, many: Int, scale: Int) {
  require least >= 0, 0 < few <= many, scale > 0
  claim max(many * each_carton, least) * scale * few <= max(few * each_carton, least) * scale * many
}

proof fn stays_covered(
  sales: Int,
  paid: Int,
  more_sales: Int,
  more_paid: Int,
  few: Int,
  many: Int,
  share: Int,
) {
  require 0 < few <= many, more_sales * few == sales * many, more_paid * few <= paid * many
  require sales * share >= paid * full_share()
  claim more_sales * share >= more_paid * full_share()

  // Scaled up to the larger order, the smaller one still pays, and the larger costs no more.
  mul_monotonic(paid * full_share(), sales * share, many)
}
