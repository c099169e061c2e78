const required = `
  "currency": "USD", "currency_in_yuan": 7.1, "margin_percent": 20,
  "freight_per_kg": 0.4, "freight_per_cbm": 150
  `

fn buyer_with(members: Str) -> Buyer { parse("\{{members}}").buyer }

fn refusal(members: Str) -> Text {
  _ = buyer_with(members) catch e { return "{e}" }
  "accepted"
}

test "by default, prices go up to the cent and keep the whole margin" {
  route = Route {
    exchange_rate: 7.1,
    per_kg: 0.4,
    per_cbm: 150,
    min_freight: 0,
    shipment_cny: 0,
    vat: 13,
  }

  terms = Terms { route, margin: 20, min_margin: 20, bands: [Band { step: 0.01 }] }
  buyer = Buyer { currency: "USD", terms, cartons: Map() }
  expect parse("\{{required}}") == Outcome { buyer, tiny_margins: [] }
}

test "a buyer may have a lower minimum, endings and cartons" {
  more = `
    "min_margin_percent": 17.5,
    "rounding": [{"step": 0.01}, {"from": 5, "step": 1, "endings": [0.99]}],
    "cartons": {"A": {"units": 6, "kg": 1.5, "length_cm": 30, "width_cm": 20, "height_cm": 10}}
    `
  buyer = buyer_with("{required}, {more}")
  expect buyer.terms.margin == 20 and buyer.terms.min_margin == 17.5
  expect buyer.terms.bands == [Band { step: 0.01 }, Band { from: 5, step: 1, endings: [0.99] }]
  expect buyer.cartons.get("A")
    == Carton { units: 6, kg: 1.5, length_cm: 30, width_cm: 20, height_cm: 10 }
}

test "the spaces around a carton's SKU don't count, so they can't tell two cartons apart" {
  box = `{"units": 6, "kg": 1, "length_cm": 1, "width_cm": 1, "height_cm": 1}`
  spaced = each(" A", "A ", "\u{a0}A\u{3000}")
  expect buyer_with("{required}, \"cartons\": \{\"{spaced}\": {box}}").cartons.keys() == ["A"]
  expect refusal("{required}, \"cartons\": \{\"A\": {box}, \"{spaced}\": {box}}")
    == `"cartons": has "A" twice`
}

test "a missing, misspelled or impossible setting is refused" {
  expect refusal(required.replace(`, "freight_per_cbm": 150`, "")) == `"freight_per_cbm": is needed`
  expect refusal(required + `, "min_margin": 5`)
    == `line 2: the name at column 48 isn't allowed here. Did you mean min_freight?`
  expect refusal(required + `, "min_margin_pct": 5`)
    == `line 2: the name at column 48 isn't allowed here. Did you mean min_margin_percent?`
  expect refusal(required + `, "min_margin_percent": 21`)
    == `min_margin_percent can't be above margin_percent`
  expect refusal(required.replace("20", "100"))
    == `"margin_percent": must be at least 0 and less than 100`
  expect refusal(required.replace("7.1", "0")) == `"currency_in_yuan": must be above 0`
  expect refusal(required.replace("7.1", "7.1234567891"))
    == `"currency_in_yuan": must have at most 9 digits after the point`
  expect refusal(required.replace("0.4", "-0.4")) == `"freight_per_kg": can't be negative`
  expect refusal(required.replace("USD", "$"))
    == `"currency": must be three capital letters, such as USD`
}

test "what each order pays may be nothing, but not less" {
  route = buyer_with("{required}, \"min_freight\": 140, \"shipment_cny\": 900.5").terms.route
  expect route.min_freight == 140 and route.shipment_cny == 900.5
  name = each("min_freight", "shipment_cny")
  expect refusal("{required}, \"{name}\": 0") == "accepted"
  expect refusal("{required}, \"{name}\": -0.01") == "\"{name}\": can't be negative"
}

test "VAT may be from 0 to just under 100" {
  expect buyer_with("{required}, \"vat_percent\": 0").terms.route.vat == 0
  expect buyer_with("{required}, \"vat_percent\": 99.9").terms.route.vat == 99.9
  expect refusal("{required}, \"vat_percent\": {each(-1, 100)}")
    == `"vat_percent": must be at least 0 and less than 100`
}

test "extra tiers are whole numbers of cartons, in any order" {
  expect buyer_with("{required}, \"extra_tiers\": [50, 1, 20, 50]").terms.extra_tiers == [1, 20, 50]
  expect refusal("{required}, \"extra_tiers\": []") == "accepted"
  expect refusal("{required}, \"extra_tiers\": [5, {each(0, -1)}]")
    == `"extra_tiers[1]": must be at least 1`
  expect refusal("{required}, \"extra_tiers\": {each("5", "[2.5]", "[null]", "[1e30]")}")
    .starts_with(`"extra_tiers`)
}

test "rounding rules that leave a price in doubt are refused" {
  expect refusal(required + `, "rounding": []`) == `"rounding": must begin with a band from 0`
  expect refusal(required + `, "rounding": [{"from": 1, "step": 1}]`)
    == `"rounding": must begin with a band from 0`
  expect refusal(required + `, "rounding": [{"step": 1}, {"step": 5}]`)
    == `"rounding": must have its bands in rising order`
  expect refusal(required + `, "rounding": [{"step": 0}]`) == `"rounding[0].step": must be above 0`
  expect refusal(required + `, "rounding": [{"step": 1, "endings": []}]`)
    == `"rounding[0]": needs at least one ending`
  expect refusal(required + `, "rounding": [{"step": 1, "endings": [99]}]`)
    == `"rounding[0]": needs endings that are less than its step`
}

fn with_promises(entries: Str) -> Text { "{required}, \"promised_prices\": {entries}" }

test "a promised price is kept exactly, under its SKU without the spaces" {
  (written, price): (Str, Price) = each(
    ("7.70", 7.7),
    (" 7 ", 7),
    ("0.0001", 0.0001),
    ("7.700000", 7.7),
    ("1e-4", 0.0001),
    ("99999999999999.9999", 99_999_999_999_999.9999),
    ("100000000000000", 100_000_000_000_000),
    ("1E+14", 100_000_000_000_000),
  )
  buyer = buyer_with(with_promises("\{\"\u{3000}A \": {written}, \"a\": 5}"))
  expect buyer.promised_prices == Map.of_pairs([("A", price), ("a", 5)])
}

test "anything else is no promised price" {
  written = each(
    "0",
    "-0",
    "-7.7",
    "7.70001",
    "1e-5",
    "100000000000000.0001",
    "1e30",
    "1e999999999999",
    `"7.70"`,
    `"ask"`,
    "null",
    "true",
    "[7.7]",
    `{"price": 7.7}`,
  )
  expect refusal(with_promises("\{\"B\": 1, \"A\": {written}}"))
    == `"promised_prices": the price of "A" must be a number above 0 and up to 100 trillion, with at most 4 places`
}

test "promised prices are an object, with one entry for a SKU" {
  expect refusal(with_promises(`{}`)) == "accepted"
  expect refusal(with_promises(`{"A": 7.7, "A ": 7.7}`)) == `"promised_prices": has "A" twice`
  expect refusal(with_promises(each(`{"A": 7.7, "A": 7.6}`, "null", "7.7", `[["A", 7.7]]`)))
    .starts_with(`"promised_prices`)
}
