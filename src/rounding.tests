const cents: Bands = [Band { step: 0.01 }]

const retail: Bands = [
  Band { step: 0.01 },
  Band { from: 1, step: 0.10, endings: [0.09, 0.05] },
  Band { from: 20, step: 1, endings: [0.49, 0.99] },
]

test "a price goes to the nearest ending, and up on a tie" {
  expect tidy(0.4321, 0, retail) == 0.43
  expect tidy(4.3699, 0, retail) == 4.35
  expect tidy(4.37, 0, retail) == 4.39
  expect tidy(25.20, 0, retail) == 24.99
  expect tidy(25.49, 0, retail) == 25.49
}

test "a price goes up if the nearest ending is below the floor" {
  expect tidy(25, 24.99, retail) == 24.99
  expect tidy(25, 24.9901, retail) == 25.49
  expect tidy(0.0001, 0.0001, cents) == 0.01
}

test "the nearest ending may be in another band" {
  expect tidy(0.995, 0.995, retail) == 1.05
  expect tidy(20.10, 0, retail) == 19.99
  expect tidy(19.995, 19.995, retail) == 20.49
}

test "a band that's too narrow to hold an ending is passed over" {
  bands: Bands = [
    Band { step: 1 },
    Band { from: 2.10, step: 1, endings: [0.99] },
    Band { from: 2.50, step: 5 },
  ]

  expect tidy(2.20, 2.20, bands) == 5
  expect tidy(3, 0, bands) == 2
}

test "there may be nothing to round down to, or up to" {
  nines: Bands = [Band { step: 1, endings: [0.99] }]
  expect tidy(0.02, 0, nines) == 0.99
  expect tidy(100_000_000_000_000, 0, nines) is none
}
