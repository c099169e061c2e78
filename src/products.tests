import ./price_list { Reader }

const box = Carton { units: 48, kg: 12.5, length_cm: 50, width_cm: 40, height_cm: 30 }

// The header has as many of the columns as the first row has cells.
fn product_of(rows: [Str], buyers_carton: Carton? = none) -> Product {
  columns = Column.all.first_items(rows[0].count(",") + 1)
  var reader = Reader.new()
  _ = reader.add_line(columns.map(column => column.name).join(","))
  for row in rows { _ = reader.add_line(row) }
  parse(reader.finish() else panic("there's a product"), buyers_carton, 13)
}

fn refusal(rows: [Str]) -> Text {
  _ = product_of(rows) catch Refusal(e) { return "{e.line}: {e.reason}" }
  "accepted"
}

const good = "A,Lamp,200,100,9.5,48,12.5,50,40,30"

test "breaks are sorted, and later rows may repeat the details or not" {
  breaks = [
    Break { quantity: 50, cost: 10 },
    Break { quantity: 100, cost: 9.5 },
    Break { quantity: 1000, cost: 8 },
  ]
  expect product_of([good, ",,,1000.0,8,,,,,", "A,Lamp,200,50,10,48,12.5,50,40,30"])
    == Product { min_order: 200, breaks, carton: box, rebate: 0 }
}

test "a blank minimum order leaves it to the first break" {
  expect product_of(["A,Lamp,,100,9.5,48,12.5,50,40,30"]).min_order == 1
}

test "the buyer's carton replaces the factory's, which may then be incomplete" {
  small = Carton { ..box, units: 6 }
  expect product_of([good], small).carton == small
  expect product_of(["A,Lamp,200,100,9.5,48,,,,"], small).carton == small
}

test "a product with a missing detail is refused" {
  expect refusal([",Lamp,200,100,9.5,48,12.5,50,40,30"]) == "2: sku is blank"
  expect refusal([good, ",,,500,,,,,,"]) == "3: cost_cny is blank"
  expect refusal(["A,Lamp,200,100,9.5,48,,50,40,30"]) == "2: carton_kg is blank"
  expect refusal(["A,Lamp,200,100,9.5,,,,,"])
    == "2: neither the list nor the buyer's file gives a carton"
}

test "a product whose rows disagree is refused" {
  expect refusal([good, ",Fan,,500,8,,,,,"]) == "3: name differs from line 2"
  expect refusal([good, ",,500,500,8,,,,,"]) == "3: moq differs from line 2"
  expect refusal([good, ",,,500,8,,20,,,"]) == "3: carton_kg differs from line 2"
  expect refusal([good, ",,,100,8,,,,,"]) == "3: from_units is the same as on line 2"
}

test "a number is never guessed at or rounded" {
  count = each("0", "-5", "2.5", "500pcs", `"1,000"`, "9223372036854775808")
  expect refusal([good, ",,,{count},8,,,,,"])
    == "3: from_units must be a whole number above 0, such as 1000"
  cost = each("0", "-8", "¥8", `"8,5"`, "8.0000000001", "10000000000", "NaN")
  expect refusal([good, ",,,500,{cost},,,,,"]).starts_with("3: cost_cny must be a number above 0")
}

test "a rebate is on the first row, and is 0 if it's blank" {
  expect product_of(["{good},9.5", ",,,500,8,,,,,,{each("", "9.5")}"]).rebate == 9.5
  expect product_of(["{good},13"]).rebate == 13
  expect product_of(["{good},{each("", "0")}"]).rebate == 0
  (first, later) = each(("9", "5"), ("9", "9.0"), ("", "9"), ("", "0"))
  expect refusal(["{good},{first}", ",,,500,8,,,,,,{later}"])
    == "3: rebate_percent differs from line 2"
}

test "a rebate is a plain number, and no more than the VAT" {
  expect refusal(["{good},{each("-1", "13.000000001", "100", "9%", "ask", "0.0000000001")}"])
    == "2: rebate_percent must be a number from 0 to vat_percent, which is 13"
}
