import ./samples { by_sea, lamp_carton }

// Sales, goods, rebate, freight, shipment, profit and margin, in hundredths.
fn figures(price: Price, order: Order, route: Route) -> Text {
  Earnings { sales, goods, rebate, freight, shipment, profit, margin } = of(price, order, route)
  "{sales} {goods} {rebate} {freight} {shipment} {profit} {margin}"
}

test "an order's earnings are its sales less its outlay" {
  lamps = Order { cartons: 10, carton: lamp_carton, cost: 42, rebate: 13 }
  expect figures(8.52, lamps, by_sea) == "85200 60000 6902 5000 10000 17102 2007"
  expect figures(7, Order { ..lamps, cartons: 100, rebate: 0 }, by_sea)
    == "700000 600000 0 25000 10000 65000 928"
}

// Exactly, that's 3.961 - 1.4286 + 0.1643 - 2.5005 - 0.1429, or a profit of 0.0534.
test "each amount is rounded against us, but the margin comes from the exact ones" {
  route = Route { ..by_sea, per_kg: 0.5001, min_freight: 0, shipment_cny: 1 }
  order = Order { cartons: 1, carton: lamp_carton, cost: 1, rebate: 13 }
  expect figures(0.3961, order, route) == "396 143 16 251 15 3 134"
  expect figures(0.3908, order, route) == "390 143 16 251 15 -3 1"
}
