import ./rounding { Band }

const cents: Bands = [Band { step: 0.01 }]

fn rows_of(sku: Str, name: Str, carton_units: Count, tiers: List<Tier>) -> Text {
  Sheet.new("USD", cents).rows(Offer { sku, name, carton_units, tiers })
}

test "each tier has a row, with its start in cartons and in units" {
  expect rows_of("A-1", "Lamp, 5\" 台灯", 48, [
    Tier { cartons: 3, price: 2.5 },
    Tier { cartons: 21, price: 2 },
  ]) == "A-1,\"Lamp, 5\"\" 台灯\",48,3,144,2.50,USD\nA-1,\"Lamp, 5\"\" 台灯\",48,21,1008,2.00,USD\n"
}

test "a spreadsheet won't run a name or change a SKU" {
  expect rows_of("007", "=1+1", 1, [Tier { cartons: 1, price: 1 }])
    == `"'007","'=1+1","1","1","1","1.00","USD"` + "\n"
}

test "a spreadsheet won't turn a SKU into a date" {
  expect csv.rows(rows_of("DEC-10", "Vase", 1, [Tier { cartons: 1, price: 1 }]), ',')
    == [["'DEC-10", "Vase", "1", "1", "1", "1.00", "USD"]]
}

type Month =
  | january
  | february
  | march
  | april
  | may
  | june
  | july
  | august
  | september
  | october
  | november
  | december

type DayOrYear = Int where 1 <= it <= 9999

fn written(sku: Str, name: Str) -> List<Text> {
  csv.rows(rows_of(sku, name, 1, [Tier { cartons: 1, price: 1 }]), ',')[0].first_items(2)
}

test "a SKU or a name that reads as a date is marked, and others are left as they are" (
  month: Month,
  number: DayOrYear,
  is_upper: Bool,
) {
  short = month.name.first_bytes(each(3, 4, 9))
  word = if is_upper { short.upper_ascii() } else { Text(short) }
  gap = each("", "-", " ", "/")
  date = each("{word}{gap}{number}", "{number}{gap}{word}", "1{gap}{word}{gap}{number}")
  code = "CB-{date}"
  expect written(date, code) == ["'{date}", code]
  expect written(code, date) == [code, "'{date}"]
  expect written("{word}X{gap}{number}", word) == ["{word}X{gap}{number}", word]
}

test "a start may be more units than an Int holds" {
  expect rows_of("A", "", 2, [Tier { cartons: 1 << 62, price: 1 }])
    == "A,,2,4611686018427387904,9223372036854775808,1.00,USD\n"
}

test "prices have as many places as the buyer's endings need" {
  expect places_for([Band { step: 100, endings: [80] }]) == 0
  expect places_for([Band { step: 0.5 }]) == 2
  expect places_for([Band { step: 1, endings: [0.99] }]) == 2
  expect places_for([Band { step: 0.005 }, Band { from: 1, step: 1 }]) == 3
  expect places_for([Band { step: 0.0001 }]) == 4
  expect price_text(1200, 0) == "1200"
  expect price_text(10, 3) == "10.000"
}

test "a written price reads back the same" (price: Price) {
  expect Money.read(price_text(price, each(0, 2, 3, 4))) == price
}
