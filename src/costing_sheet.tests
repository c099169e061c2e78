import ./pricing { Break }
import ./rounding { Band }
import ./samples { by_sea, lamp_carton }

const lamp = Product {
  min_order: 1,
  breaks: [Break { quantity: 100, cost: 42 }, Break { quantity: 1000, cost: 49 }],
  carton: lamp_carton,
  rebate: 13,
}

fn rows_of(sku: Str, name: Str, tiers: List<Tier>) -> Text {
  page = Sheet.new("USD", [Band { step: 0.01 }])
  rows(page, Offer { sku, name, carton_units: 10, tiers }, lamp, by_sea)
}

test "each tier has a row, at the cost of its own quantity" {
  expect rows_of("A", "Lamp", [Tier { cartons: 10, price: 8.52 }, Tier { cartons: 100, price: 8 }])
    == """
      A,Lamp,10,100,8.52,USD,852.00,600.00,69.02,50.00,100.00,171.02,20.07
      A,Lamp,100,1000,8.00,USD,8000.00,7000.00,805.30,250.00,100.00,1455.30,18.19

      """
}

test "the SKU and the name are guarded as in the quote, and a loss is left as a number" {
  cells = csv.rows(rows_of("DEC-10", "=1+1", [Tier { cartons: 10, price: 6.8097 }]), ',')[0]
  expect cells[0] == "'DEC-10" and cells[1] == "'=1+1" and cells[11] == "-0.01"
}

type Hundredths = Decimal(2)

test "an amount has two places" (any_amount: Int) {
  amount = each(any_amount, any_amount % 1000, any_amount % 10)
  expect amount_text(Integer.from_int(amount)) == Hundredths.units(amount).text()
}

test "an amount may be of any size" {
  expect amount_text(Integer.from_int(10).pow(50).add_int(7)) == "1{"0".repeat(48)}.07"
}
