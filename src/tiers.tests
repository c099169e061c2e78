fn tiers_of(pairs: [(Count, Price)]) -> List<Tier> {
  pairs.map(((cartons, price)) => Tier { cartons, price })
}

test "tiers that get cheaper are left alone" {
  expect merge(tiers_of([(1, 9), (5, 8), (9, 7)])) == tiers_of([(1, 9), (5, 8), (9, 7)])
  expect merge([]) == []
}

test "tiers with equal prices become one, from the smallest quantity" {
  expect merge(tiers_of([(1, 9), (5, 8), (9, 8), (12, 8)])) == tiers_of([(1, 9), (5, 8)])
}

test "of the tiers that start at one carton, the last counts" {
  expect merge(tiers_of([(2, 9), (2, 8), (9, 7)])) == tiers_of([(2, 8), (9, 7)])
  expect merge(tiers_of([(1, 8), (2, 99), (2, 7)])) == tiers_of([(1, 8), (2, 7)])
}

test "a dearer tier raises the cheaper ones before it" {
  expect merge(tiers_of([(1, 9), (3, 6), (5, 7), (7, 8), (9, 5)]))
    == tiers_of([(1, 9), (3, 8), (9, 5)])
}
