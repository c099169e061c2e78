import ./numbers { Positive }
import ./outlays { Carton, Route }
import ./rounding { Band }
import ./samples { free_in_yuan, outline, product_with, usual_tiers }

// With these, a price is twice the cost, and a promise may take it down to the cost.
const doubled = Terms {
  route: free_in_yuan,
  margin: 50,
  min_margin: 0,
  bands: [Band { step: 0.01 }],
}

const box = Carton { units: 10, kg: 1, length_cm: 1, width_cm: 1, height_cm: 1 }
const falling: List<(Count, Positive)> = [(10, 9), (50, 8), (100, 6)]

fn lowered(promised: Price, costs: [(Count, Positive)], terms: Terms = doubled) -> List<Text> {
  product = product_with(costs, box)
  outline(apply(promised, usual_tiers(product, terms), product, terms))
}

test "tiers above the promise come down to it, and merge" {
  expect lowered(17, falling) == ["1 at 17", "5 at 16", "10 at 12"]
  expect lowered(16, falling) == ["1 at 16", "10 at 12"]
  expect lowered(10, falling) == ["1 at 10"]
}

test "a promise that's already kept changes nothing" {
  expect lowered(each(18, 18.0001, numbers.max_price), falling)
    == ["1 at 18", "5 at 16", "10 at 12"]
}

test "a promise goes down to a customary price, even in a lower band" {
  terms = Terms { ..doubled, bands: [Band { step: 0.25 }, Band { from: 12.5, step: 2 }] }
  expect lowered(17.9999, falling, terms) == ["1 at 16", "10 at 12"]
  expect lowered(13.9999, falling, terms) == ["1 at 12.25", "10 at 12"]
}

test "a tier that would lose the minimum margin keeps its price, and the others come down" {
  expect lowered(9, falling) == ["1 at 9"]
  expect lowered(8.99, falling) == ["1 at 18", "5 at 8.99"]
  expect lowered(6, falling) == ["1 at 18", "5 at 16", "10 at 6"]
  expect lowered(5.99, falling) == ["1 at 18", "5 at 16", "10 at 12"]
}

test "it's the customary price that has to keep the margin, and not the promise" {
  expect lowered(9.009, [(10, 9.001)]) == ["1 at 18"]
}

test "nothing changes if the only customary price that low is 0, or there's none" {
  expect lowered(0.0099, [(10, 0.001)]) == ["1 at 0.01"]
  nines = Terms { ..doubled, bands: [Band { step: 1, endings: [0.99] }] }
  expect lowered(0.98, [(10, 0.1)], nines) == ["1 at 0.99"]
}

test "a tier isn't lowered if a larger order, at a dearer break, would lose" {
  rising: List<(Count, Positive)> = [(10, 7), (50, 9), (100, 6)]
  expect lowered(8, rising) == ["1 at 18", "10 at 8"]
  expect lowered(9, rising) == ["1 at 9"]
}

test "a dear break that no order of whole cartons pays doesn't stand in the way" {
  expect lowered(8, [(10, 7), (41, 99), (50, 6)]) == ["1 at 8"]
}

test "an extra tier may come down where the smaller orders of its break can't" {
  terms = Terms { ..doubled, route: Route { ..doubled.route, shipment_cny: 40 }, extra_tiers: [4] }
  expect lowered(9, [(10, 8)], terms) == ["1 at 24", "4 at 9"]
}

test "the largest quantity doesn't overflow" {
  expect lowered(9, [(10, 10), (Int.max_value(), 8)]) == ["1 at 20", "922337203685477581 at 9"]
}
