import ./samples { free_in_yuan }

// 100 units in 10 kg and 0.06 cubic meters.
const box = Carton { units: 100, kg: 10, length_cm: 50, width_cm: 40, height_cm: 30 }

const no_freight = Route { ..free_in_yuan, exchange_rate: 7 }

fn boxes(cartons: Count, cost: Positive) -> Order {
  Order { cartons, carton: box, cost, rebate: 0 }
}

fn lowest_price(order: Order, route: Route, margin: Margin) -> Price? {
  order.costs(route).lowest_price(margin)
}

test "the margin is a share of the price" {
  expect lowest_price(boxes(1, 56), no_freight, 0) == 8
  expect lowest_price(boxes(1, 56), no_freight, 20) == 10
}

test "freight is charged by weight or by volume, whichever costs more" {
  expect lowest_price(boxes(1, 7), Route { ..no_freight, per_kg: 2, per_cbm: 100 }, 0) == 1.20
  expect lowest_price(boxes(1, 7), Route { ..no_freight, per_kg: 2, per_cbm: 500 }, 0) == 1.30
  expect lowest_price(boxes(1, 7), Route { ..no_freight, per_kg: 3, per_cbm: 500 }, 0) == 1.30
}

test "the margin is earned on freight too" {
  expect lowest_price(boxes(1, 7), Route { ..no_freight, per_kg: 2 }, 25) == 1.60
}

test "a shipment's fees are spread over the order" {
  route = Route { ..no_freight, shipment_cny: 700 }
  expect lowest_price(boxes(1, 7), route, 0) == 2
  expect lowest_price(boxes(4, 7), route, 50) == 2.50
  expect lowest_price(boxes(Int.max_value(), 7), route, 0) == 1.0001
}

test "the forwarder's minimum replaces the freight until the cartons come to more" {
  route = Route { ..no_freight, per_kg: 2, min_freight: 80 }
  expect lowest_price(boxes(1, 7), route, 0) == 1.80
  expect lowest_price(boxes(3, 7), route, 0) == 1.2667
  expect lowest_price(boxes(each(4, 5), 7), route, 0) == 1.20
}

test "the rebate is a share of the cost before VAT, and of nothing else" {
  order = Order { ..boxes(1, 79.1), rebate: 13 }
  expect lowest_price(order, no_freight, 0) == 10
  expect lowest_price(Order { ..order, rebate: 9 }, no_freight, 0) == 10.40
  expect lowest_price(order, Route { ..no_freight, per_kg: 2, shipment_cny: 700 }, 0) == 11.20
  expect lowest_price(Order { ..order, rebate: 12.999999999 }, no_freight, 0) == 10.0001
}

test "the smallest excess rounds up, and an exact price doesn't" {
  expect lowest_price(boxes(1, 0.7), no_freight, 0) == 0.1
  expect lowest_price(boxes(1, 0.700000001), no_freight, 0) == 0.1001
  expect lowest_price(boxes(1, 0.7), Route { ..no_freight, per_cbm: 0.000000001 }, 0) == 0.1001
}

test "a currency may be worth very little" {
  dong = Route { ..no_freight, exchange_rate: 0.00028, per_cbm: 3_000_000 }
  expect lowest_price(boxes(1, 2_800), dong, 50) == 20_003_600
}

test "a price that's too large is refused" {
  expect lowest_price(
    boxes(1, 9_000_000_000),
    Route { ..no_freight, exchange_rate: 0.000000001 },
    0,
  ) is none
}
