// 100 units in 10 kg and 0.06 cubic meters.
const box = Carton { units: 100, kg: 10, length_cm: 50, width_cm: 40, height_cm: 30 }

const no_freight = Route { exchange_rate: 7, per_kg: 0, per_cbm: 0 }

test "the margin is a share of the price" {
  expect lowest_price(56, box, no_freight, 0) == 8
  expect lowest_price(56, box, no_freight, 20) == 10
}

test "freight is charged by weight or by volume, whichever costs more" {
  expect lowest_price(7, box, Route { ..no_freight, per_kg: 2, per_cbm: 100 }, 0) == 1.20
  expect lowest_price(7, box, Route { ..no_freight, per_kg: 2, per_cbm: 500 }, 0) == 1.30
  expect lowest_price(7, box, Route { ..no_freight, per_kg: 3, per_cbm: 500 }, 0) == 1.30
}

test "the margin is earned on freight too" {
  expect lowest_price(7, box, Route { ..no_freight, per_kg: 2 }, 25) == 1.60
}

test "the smallest excess rounds up, and an exact price doesn't" {
  expect lowest_price(0.7, box, no_freight, 0) == 0.1
  expect lowest_price(0.700000001, box, no_freight, 0) == 0.1001
  expect lowest_price(0.7, box, Route { ..no_freight, per_cbm: 0.000000001 }, 0) == 0.1001
}

test "a currency may be worth very little" {
  dong = Route { exchange_rate: 0.00028, per_kg: 0, per_cbm: 3_000_000 }
  expect lowest_price(2_800, box, dong, 50) == 20_003_600
}

test "a price that's too large is refused" {
  expect lowest_price(9_000_000_000, box, Route { ..no_freight, exchange_rate: 0.000000001 }, 0)
    is none
}
