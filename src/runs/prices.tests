// How the factory's costs and the buyer's terms decide a quote's prices.
import server/scenarios { CommandResult, run_command }
import ../main { with_tool }
import ./fixtures {
  carton_header, example_buyer, example_quote, lamp_row, min_margin, notes_header, order_fees,
  quote_header, rebate_header, short_header, write_dollar_buyer, write_plain_buyer,
}

const two_break_list = notes_header + lamp_row + ",,,1000,35,,,,,,\n"

test "prices in yen have no places, and a bulky carton pays by volume" with scenarios {
  yen_buyer = `
    {"currency": "JPY", "currency_in_yuan": 0.05, "freight_per_kg": 70, "freight_per_cbm": 15000,
     "margin_percent": 20, "min_margin_percent": 10, "rounding": [{"step": 10}]}
    `
  rows = "A,Lamp,100,100,42,10,5,60,50,40\n,,,1000,35,,,,,\n"
  with_tool(() => {
    scenarios.write_file("yen.json", yen_buyer)
    expect run_command("yen.json", input: carton_header + rows) == CommandResult {
      stdout: quote_header + "A,Lamp,10,10,100,1280,JPY\nA,Lamp,10,100,1000,1100,JPY\n",
    }
  })
}

test "a step of half a cent gives three places, and tiers that round alike merge" with scenarios {
  rows = "T,Cable tie,,1000,0.35,1000,10,40,30,20\n,,,5000,0.343,,,,,\n,,,20000,0.28,,,,,\n"
  with_tool(() => {
    write_dollar_buyer(min_margin + `, "rounding": [{"step": 0.005}]`)
    expect run_command("dollar.json", input: carton_header + rows) == CommandResult {
      stdout: quote_header + """
        T,Cable tie,1000,1,1000,0.070,USD
        T,Cable tie,1000,20,20000,0.055,USD

        """,
    }
  })
}

test "a cost that rises with quantity lifts the smaller orders, with a warning" with scenarios {
  with_tool(() => {
    expect run_command(
      "plain.json",
      input: short_header + "A,a,,10,5\n,,,50,7\n,,,90,4\nB,b,,10,6\n,,,50,6",
    )
      == CommandResult {
        stdout: quote_header + "A,a,10,1,10,7.00,CNY\nA,a,10,9,90,4.00,CNY\nB,b,10,1,10,6.00,CNY\n",
        stderr: "export-quote: line 2: warning: the cost of \"A\" rises at 50 units, which may raise the price of smaller orders too\n",
      }
  })
}

test "each tier pays for its shipment and the forwarder's minimum" with scenarios {
  with_tool(() => {
    write_dollar_buyer(order_fees)
    expect run_command("dollar.json", input: two_break_list) == CommandResult {
      stdout: quote_header + "A,Lamp,10,10,100,9.38,USD\nA,Lamp,10,100,1000,6.69,USD\n",
    }
  })
}

test "a buyer's extra tiers pass the savings on" with scenarios {
  with_tool(() => {
    write_dollar_buyer(order_fees + `, "extra_tiers": [50, 5, 20, 200, 20, 201, 100]`)
    expect run_command("dollar.json", input: two_break_list) == CommandResult {
      stdout: quote_header + """
        A,Lamp,10,10,100,9.38,USD
        A,Lamp,10,20,200,8.44,USD
        A,Lamp,10,50,500,8.07,USD
        A,Lamp,10,100,1000,6.69,USD
        A,Lamp,10,200,2000,6.63,USD

        """,
    }
  })
}

test "extra tiers count the buyer's cartons, and allow for a cost that rises" with scenarios {
  settings = order_fees + `
    , "min_margin_percent": 18, "extra_tiers": [2, 25, 40],
    "rounding": [{"step": 1, "endings": [0.49, 0.99]}],
    "cartons": {"A": {"units": 20, "kg": 8, "length_cm": 40, "width_cm": 30, "height_cm": 20}}
    `
  rows = "A,Lamp,70,10,42,10,5,40,30,20,\n,,,990,44.8,,,,,,\n"
  with_tool(() => {
    write_dollar_buyer(settings)
    expect run_command("dollar.json", input: notes_header + rows) == CommandResult {
      stdout: quote_header + "A,Lamp,20,4,80,9.99,USD\nA,Lamp,20,25,500,8.49,USD\n",
      stderr: "export-quote: line 2: warning: the cost of \"A\" rises at 990 units, which may raise the price of smaller orders too\n",
    }
  })
}

test "a rebate lowers the price" with scenarios {
  rows = """
    A,Lamp,,100,79.1,10,5,40,30,20,13
    ,,,1000,56.5,,,,,,
    B,Fan,,100,79.1,10,5,40,30,20,9
    C,Plug,,100,79.1,10,5,40,30,20,
    D,Clock,,100,77.1225,10,5,40,30,20,13
    """
  with_tool(() => {
    expect run_command("dollar.json", input: rebate_header + rows) == CommandResult {
      stdout: quote_header + """
        A,Lamp,10,10,100,12.82,USD
        A,Lamp,10,100,1000,9.25,USD
        B,Fan,10,10,100,13.32,USD
        C,Plug,10,10,100,14.44,USD
        D,Clock,10,10,100,12.50,USD

        """,
    }
  })
}

test "a rebate that's above the VAT, differs or isn't a number leaves its product out"
    with scenarios {
  rows = """
    A,Lamp,,100,76.3,10,5,40,30,20,13
    B,Fan,,100,76.3,10,5,40,30,20,9
    C,Plug,,100,76.3,10,5,40,30,20,9
    ,,,1000,70,,,,,,5
    D,Clock,,100,76.3,10,5,40,30,20,9%
    """
  with_tool(() => {
    write_dollar_buyer(`"vat_percent": 9`)
    expect run_command("dollar.json", input: rebate_header + rows) == CommandResult {
      exit_code: 1,
      stdout: quote_header + "B,Fan,10,10,100,12.82,USD\n",
      stderr: """
        export-quote: line 2: rebate_percent must be a number from 0 to vat_percent, which is 9, so "A" is left out
        export-quote: line 5: rebate_percent differs from line 4, so "C" is left out
        export-quote: line 6: rebate_percent must be a number from 0 to vat_percent, which is 9, so "D" is left out
        export-quote: the quote lacks 3 products

        """,
    }
  })
}

test "a buyer's carton that matches no product gets a warning" with scenarios {
  with_tool(() => {
    expect run_command("plain.json", input: short_header + "A,a,,10,5") == CommandResult {
      stdout: quote_header + "A,a,10,1,10,5.00,CNY\n",
      stderr: "export-quote: warning: the buyer has a carton for \"B\", which isn't in the list\n",
    }
  })
}

test "a list with no cartons is quoted only where the buyer has one" with scenarios {
  box = `{"units": 10, "kg": 5, "length_cm": 40, "width_cm": 30, "height_cm": 20}`
  rows = "A,Lamp,100,100,42\nB,Fan,100,100,70\n"
  with_tool(() => {
    write_dollar_buyer("{min_margin}, \"cartons\": \{\"A\": {box}, \"LP-999\": {box}}")
    expect run_command("dollar.json", input: short_header + rows) == CommandResult {
      exit_code: 1,
      stdout: quote_header + "A,Lamp,10,10,100,7.81,USD\n",
      stderr: """
        export-quote: line 3: neither the list nor the buyer's file gives a carton, so "B" is left out
        export-quote: warning: the buyer has a carton for "LP-999", which isn't in the list
        export-quote: the quote lacks 1 product

        """,
    }
  })
}

test "a buyer's carton is used even if its SKU was pasted with a space" with scenarios {
  with_tool(() => {
    scenarios.write_file("buyer.json", example_buyer.replace(`"PB-310"`, `"PB-310 "`))
    expect run_command("buyer.json factory.csv") == CommandResult { stdout: example_quote }
  })
}

test "a price that's too large is left out" with scenarios {
  with_tool(() => {
    write_plain_buyer(currency_in_yuan: "0.000000001")
    outcome = run_command("plain.json", input: short_header + "A,a,,10,100001\nB,b,,10,100000")
    expect outcome.exit_code == 1
    expect outcome.stdout == quote_header + "B,b,10,1,10,100000000000000.00,CNY\n"
    expect outcome.stderr.contains(
      `line 2: its price would be above 100 trillion, so "A" is left out`
    )
  })
}
