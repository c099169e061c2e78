// Prices that were promised to the buyer.
import server/scenarios { CommandResult, run_command }
import ../buyers
import ../main { with_tool }
import ./fixtures {
  costing_header, example_buyer, has_files, lamp_row, notes_header, quote_header, save_both_command,
  write_dollar_buyer,
}
import ./list_model { cell_break, check_run }
import ./sloppy_lists { Column, Mistake, sloppy_list }

// Writes dollar.json, for a buyer whose margin may go down to 10%.
fn write_promises(entries: Str, more: Str = "") {
  write_dollar_buyer("\"min_margin_percent\": 10, \"promised_prices\": {entries}{more}")
}

// Without a promise, the lamp is 7.81, 7.56 and 6.56. The least that it can be is 6.95, 6.73 and
// 5.84.
const three_break_list = notes_header + """
  A,Lamp,100,100,42,10,5,40,30,20,
  ,,,500,40.6,,,,,,
  ,,,1000,35,,,,,,

  """

const fan_row = "B,Fan,100,100,70,10,5,40,30,20,\n"
const quoted_fan = "B,Fan,10,10,100,12.81,USD\n"

// A blank stands for a tier that has merged with the one before.
fn quote_at(prices: [Str]) -> Text {
  var quote = Text(quote_header)
  for at, cartons in [10, 50, 100] {
    if prices[at] != "" {
      quote.add("A,Lamp,10,{cartons},{10 * cartons},{prices[at]},USD\n")
    }
  }

  quote
}

test "a promise lowers just the tiers above it, and just for its own product" with scenarios {
  (entries, prices) = each(
    (`{"A": 7.7}`, ["7.70", "7.56", "6.56"]),
    (`{"A": 7.5}`, ["7.50", "", "6.56"]),
    (`{"A": 7.81, "B": 15}`, ["7.81", "7.56", "6.56"]),
    (`{"A": 6.95}`, ["6.95", "", "6.56"]),
  )
  with_tool(() => {
    write_promises(entries)
    expect run_command("dollar.json", input: three_break_list + fan_row)
      == CommandResult { stdout: quote_at(prices) + quoted_fan }
  })
}

test "a promise goes down to a customary price, even in a lower band" with scenarios {
  with_tool(() => {
    write_promises(
      `{"A": 7.7425, "B": 12.5}`,
      `, "rounding": [{"step": 0.1, "endings": [0.05, 0.09]}, {"from": 12, "step": 1, "endings": [0.99]}]`,
    )
    expect run_command("dollar.json", input: three_break_list + fan_row) == CommandResult {
      stdout: quote_at(["7.69", "7.55", "6.55"]) + "B,Fan,10,10,100,11.99,USD\n",
    }
  })
}

test "a promise allows for the rebate, and merges an extra tier" with scenarios {
  list = three_break_list.replace("notes", "rebate_percent").replace("30,20,", "30,20,13")
  with_tool(() => {
    write_promises(`{"A": 7.2}`, `, "shipment_cny": 350, "extra_tiers": [20]`)
    expect run_command("dollar.json", input: list)
      == CommandResult { stdout: quote_at(["7.20", "6.85", "5.91"]) }
  })
}

test "a promise for a SKU that isn't in the list gets a warning" with scenarios {
  with_tool(() => {
    write_promises(`{" A ": 7.56, "LP-999": 5}`)
    expect run_command("dollar.json", input: three_break_list) == CommandResult {
      stdout: quote_at(["7.56", "", "6.56"]),
      stderr: "export-quote: warning: the buyer has a promised price for \"LP-999\", which isn't in the list\n",
    }
  })
}

test "a promise never takes a tier below the minimum margin, and gets one warning" with scenarios {
  (promised, prices) = each(
    ("6.9499", ["7.81", "6.94", "6.56"]),
    ("6", ["7.81", "7.56", "6.00"]),
    ("5.83", ["7.81", "7.56", "6.56"]),
    ("0.0001", ["7.81", "7.56", "6.56"]),
  )
  with_tool(() => {
    write_promises("\{\"A\": {promised}}")
    expect run_command("dollar.json", input: three_break_list) == CommandResult {
      stdout: quote_at(prices),
      stderr: "export-quote: line 2: warning: \"A\" has a tier above its promised price, since no customary price that low keeps the minimum margin\n",
    }
  })
}

test "a tier that can't come down keeps its price for the larger orders that merged with it"
    with scenarios {
  with_tool(() => {
    write_promises(`{"A": 7}`, `, "shipment_cny": 200, "rounding": [{"step": 1}]`)
    outcome = run_command("dollar.json", input: notes_header + lamp_row + ",,,500,40,,,,,,\n")
    expect outcome.exit_code == 0 and outcome.stdout == quote_header + "A,Lamp,10,10,100,8,USD\n"
    expect outcome.stderr.count("has a tier above its promised price") == 1
  })
}

test "a promise for a product that's left out gets a warning" with scenarios {
  with_tool(() => {
    write_promises(`{"A": 7.7}`)
    expect run_command("dollar.json", input: three_break_list.replace("40.6", "") + fan_row)
      == CommandResult {
        exit_code: 1,
        stdout: quote_header + quoted_fan,
        stderr: """
          export-quote: line 3: cost_cny is blank, so "A" is left out
          export-quote: warning: the buyer has a promised price for "A", which can't be quoted
          export-quote: the quote lacks 1 product

          """,
      }
  })
}

test "nothing is saved if a promise is bad or repeated" with scenarios {
  with_tool(() => {
    write_promises(each(`{"A": 0}`, `{"A": 7.7, "A ": 7.6}`))
    outcome = run_command("dollar.json -o q.csv", input: three_break_list)
    expect outcome.exit_code == 2 and outcome.stdout == "" and has_files(none, none)
    expect outcome.stderr.contains("promised_prices")
  })
}

test "the costing sheet shows what a promised price earns" with scenarios {
  with_tool(() => {
    write_promises(`{"A": 7.7}`)
    scenarios.write_file("list.csv", three_break_list)
    expect run_command(save_both_command) == CommandResult {}
    expect has_files(
      "\u{feff}" + quote_at(["7.70", "7.56", "6.56"]),
      "\u{feff}" + costing_header + """
        A,Lamp,10,100,7.70,USD,770.00,600.00,0.00,25.00,0.00,145.00,18.83
        A,Lamp,50,500,7.56,USD,3780.00,2900.00,0.00,125.00,0.00,755.00,19.97
        A,Lamp,100,1000,6.56,USD,6560.00,5000.00,0.00,250.00,0.00,1310.00,19.96

        """,
    )
  })
}

test "in a badly filled list, each promise goes to its own product" (
  mistakes: [Mistake?; 3],
  turn: Column,
) with scenarios {
  list = sloppy_list(mistakes.filter_map(it => it), turn, :undamaged, "\n")
  terms =
    example_buyer.replace(`"cartons"`, `"promised_prices": {"B": 8.3, "PB-310": 27}, "cartons"`)
  with_tool(() => {
    scenarios.write_file("buyer.json", terms)
    outcome = run_command("buyer.json", input: list.replace(cell_break, "\n"))
    check_run(list, buyers.parse(terms).buyer, outcome)
  })
}
