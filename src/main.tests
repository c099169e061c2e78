// These tests run the real main on a simulated machine.
import csv
import sim
import server/scenarios { CommandResult, run_command }
import ./runs/fixtures {
  cable_row, carton_header, costing_header, example_buyer, example_list, example_quote, has_files,
  lamp_row, notes_header, order_fees, quote_header, quoted_cable, quoted_lamp, rebate_header,
  save_both_command, short_header, write_dollar_buyer, write_old_files, write_plain_buyer,
}
import ./runs/list_model { cell_break, check_run }
import ./runs/sloppy_lists { Column, Damage, Mistake, sloppy_list }

// Runs `scene` on a machine that has the example's files, plain.json and dollar.json.
pub fn with_tool(scene: fn()) {
  scenarios.run(main, autostart: false, () => {
    scenarios.write_file("buyer.json", example_buyer)
    scenarios.write_file("factory.csv", example_list)
    write_plain_buyer()
    write_dollar_buyer()
    scene()
  })
}

test "the example is quoted from a file or from standard input" with scenarios {
  with_tool(() => {
    expect run_command("buyer.json factory.csv") == CommandResult { stdout: example_quote }
    expect run_command("buyer.json", input: example_list) == CommandResult { stdout: example_quote }
  })
}

test "a list needn't end with a line break" with scenarios {
  with_tool(() => {
    expect run_command("dollar.json", input: notes_header + lamp_row + cable_row.trim_end())
      == CommandResult { stdout: quote_header + quoted_lamp + quoted_cable }
  })
}

test "a cost that rises with quantity lifts the smaller orders, with a warning" with scenarios {
  with_tool(() => {
    expect run_command(
      "plain.json",
      input: short_header + "A,a,,10,5\n,,,50,7\n,,,90,4\nB,b,,10,6\n,,,50,6",
    )
      == CommandResult {
        stdout: quote_header + "A,a,10,1,10,7.00,CNY\nA,a,10,9,90,4.00,CNY\nB,b,10,1,10,6.00,CNY\n",
        stderr: "export-quote: line 2: warning: the cost of \"A\" rises at 50 units, which may raise the price of smaller orders too\n",
      }
  })
}

const two_break_list = notes_header + lamp_row + ",,,1000,35,,,,,,\n"

test "each tier pays for its shipment and the forwarder's minimum" with scenarios {
  with_tool(() => {
    write_dollar_buyer(order_fees)
    expect run_command("dollar.json", input: two_break_list) == CommandResult {
      stdout: quote_header + "A,Lamp,10,10,100,9.38,USD\nA,Lamp,10,100,1000,6.69,USD\n",
    }
  })
}

test "a buyer's extra tiers pass the savings on" with scenarios {
  with_tool(() => {
    write_dollar_buyer(order_fees + `, "extra_tiers": [50, 5, 20, 200, 20, 201, 100]`)
    expect run_command("dollar.json", input: two_break_list) == CommandResult {
      stdout: quote_header + """
        A,Lamp,10,10,100,9.38,USD
        A,Lamp,10,20,200,8.44,USD
        A,Lamp,10,50,500,8.07,USD
        A,Lamp,10,100,1000,6.69,USD
        A,Lamp,10,200,2000,6.63,USD

        """,
    }
  })
}

test "extra tiers count the buyer's cartons, and allow for a cost that rises" with scenarios {
  settings = order_fees + `
    , "min_margin_percent": 18, "extra_tiers": [2, 25, 40],
    "rounding": [{"step": 1, "endings": [0.49, 0.99]}],
    "cartons": {"A": {"units": 20, "kg": 8, "length_cm": 40, "width_cm": 30, "height_cm": 20}}
    `
  rows = "A,Lamp,70,10,42,10,5,40,30,20,\n,,,990,44.8,,,,,,\n"
  with_tool(() => {
    write_dollar_buyer(settings)
    expect run_command("dollar.json", input: notes_header + rows) == CommandResult {
      stdout: quote_header + "A,Lamp,20,4,80,9.99,USD\nA,Lamp,20,25,500,8.49,USD\n",
      stderr: "export-quote: line 2: warning: the cost of \"A\" rises at 990 units, which may raise the price of smaller orders too\n",
    }
  })
}

test "a rebate lowers the price" with scenarios {
  rows = """
    A,Lamp,,100,79.1,10,5,40,30,20,13
    ,,,1000,56.5,,,,,,
    B,Fan,,100,79.1,10,5,40,30,20,9
    C,Plug,,100,79.1,10,5,40,30,20,
    D,Clock,,100,77.1225,10,5,40,30,20,13
    """
  with_tool(() => {
    expect run_command("dollar.json", input: rebate_header + rows) == CommandResult {
      stdout: quote_header + """
        A,Lamp,10,10,100,12.82,USD
        A,Lamp,10,100,1000,9.25,USD
        B,Fan,10,10,100,13.32,USD
        C,Plug,10,10,100,14.44,USD
        D,Clock,10,10,100,12.50,USD

        """,
    }
  })
}

test "a rebate that's above the VAT, differs or isn't a number leaves its product out"
    with scenarios {
  rows = """
    A,Lamp,,100,76.3,10,5,40,30,20,13
    B,Fan,,100,76.3,10,5,40,30,20,9
    C,Plug,,100,76.3,10,5,40,30,20,9
    ,,,1000,70,,,,,,5
    D,Clock,,100,76.3,10,5,40,30,20,9%
    """
  with_tool(() => {
    write_dollar_buyer(`"vat_percent": 9`)
    expect run_command("dollar.json", input: rebate_header + rows) == CommandResult {
      exit_code: 1,
      stdout: quote_header + "B,Fan,10,10,100,12.82,USD\n",
      stderr: """
        export-quote: line 2: rebate_percent must be a number from 0 to vat_percent, which is 9, so "A" is left out
        export-quote: line 5: rebate_percent differs from line 4, so "C" is left out
        export-quote: line 6: rebate_percent must be a number from 0 to vat_percent, which is 9, so "D" is left out
        export-quote: the quote lacks 3 products

        """,
    }
  })
}

test "a buyer's carton that matches no product gets a warning" with scenarios {
  with_tool(() => {
    expect run_command("plain.json", input: short_header + "A,a,,10,5") == CommandResult {
      stdout: quote_header + "A,a,10,1,10,5.00,CNY\n",
      stderr: "export-quote: warning: the buyer has a carton for \"B\", which isn't in the list\n",
    }
  })
}

test "a buyer's carton is used even if its SKU was pasted with a space" with scenarios {
  with_tool(() => {
    scenarios.write_file("buyer.json", example_buyer.replace(`"PB-310"`, `"PB-310 "`))
    expect run_command("buyer.json factory.csv") == CommandResult { stdout: example_quote }
  })
}

test "a price that's too large is left out" with scenarios {
  with_tool(() => {
    write_plain_buyer(currency_in_yuan: "0.000000001")
    outcome = run_command("plain.json", input: short_header + "A,a,,10,100001\nB,b,,10,100000")
    expect outcome.exit_code == 1
    expect outcome.stdout == quote_header + "B,b,10,1,10,100000000000000.00,CNY\n"
    expect outcome.stderr.contains(
      `line 2: its price would be above 100 trillion, so "A" is left out`
    )
  })
}

test "nothing is printed without good terms and a list" with scenarios {
  with_tool(() => {
    write_plain_buyer(margin_percent: "100")
    expect run_command("plain.json factory.csv") == CommandResult {
      exit_code: 2,
      stderr: "export-quote: plain.json: \"margin_percent\": must be at least 0 and less than 100\n",
    }

    expect run_command(each("x factory.csv", "buyer.json x"))
      == CommandResult { exit_code: 2, stderr: "export-quote: \"x\": no such file or folder\n" }
    expect run_command("").exit_code == 2
  })
}

test "--out saves a finished quote, and otherwise leaves the file alone" with scenarios {
  with_tool(() => {
    expect run_command("buyer.json factory.csv -o q.csv") == CommandResult {}
    expect scenarios.read_file("q.csv") == "\u{feff}{example_quote}"
    expect run_command(
      "plain.json -o q.csv",
      input: short_header + "A,a,,10,5\nB,b,,10,6\nA,a,,50,9",
    )
      == CommandResult {
        exit_code: 2,
        stderr: "export-quote: line 4: A is also on line 2. Keep a product's rows together. The quote wasn't saved\n",
      }

    expect scenarios.read_file("q.csv") == "\u{feff}{example_quote}"
  })
}

test "--out never replaces an input" with scenarios {
  with_tool(() => {
    expect run_command("buyer.json factory.csv -o {each("buyer.json", "./factory.csv")}")
      == CommandResult { exit_code: 2, stderr: "export-quote: --out is one of the inputs\n" }
  })
}

test "whatever fails, --out holds the old quote or the new one" with scenarios {
  with_tool(() => {
    scenarios.write_file("q.csv", "last week's")
    scenarios.check_all_or_nothing("buyer.json factory.csv -o q.csv")
  })
}

const rebated_list = rebate_header + "A,Lamp,,100,42,10,5,40,30,20,13\n"
const rebated_quote = "\u{feff}{quote_header}A,Lamp,10,10,100,8.52,USD\n"

const rebated_costing =
  "\u{feff}{costing_header}A,Lamp,10,100,8.52,USD,852.00,600.00,69.02,50.00,100.00,171.02,20.07\n"

fn with_rebated_list(scene: fn()) {
  with_tool(() => {
    write_dollar_buyer(order_fees)
    scenarios.write_file("list.csv", rebated_list)
    scene()
  })
}

test "--costing saves what each tier earns, beside the quote" with scenarios {
  with_rebated_list(() => {
    if each(false, true) { write_old_files() }
    expect run_command(save_both_command) == CommandResult {}
    expect has_files(rebated_quote, rebated_costing)
  })
}

test "both files are saved when products are left out" with scenarios {
  with_rebated_list(() => {
    scenarios.write_file("list.csv", rebated_list + "B,Fan,,100,ask,10,5,40,30,20,\n")
    expect run_command(save_both_command).exit_code == 1
    expect has_files(rebated_quote, rebated_costing)
  })
}

test "--costing needs -o" with scenarios {
  with_rebated_list(() => {
    outcome = run_command("dollar.json list.csv --costing c.csv")
    expect outcome.exit_code == 2 and outcome.stdout == "" and has_files(none, none)
    expect outcome.stderr.contains("--costing needs -o")
  })
}

test "--costing is never the quote's file, whether or not that exists" with scenarios {
  with_rebated_list(() => {
    old_quote: Text? = each(none, "old quote")
    if old_quote is some(text) { scenarios.write_file("q.csv", text) }
    scenarios.write_file("sub/other", "")
    scenarios.main_host().edit_disk(disk => { disk.ignores_case = true })
    name = each("q.csv", "./q.csv", "sub/../q.csv", "/here/q.csv", "Q.CSV")
    expect run_command("dollar.json list.csv -o q.csv --costing {name}")
      == CommandResult { exit_code: 2, stderr: "export-quote: --costing is the quote's file\n" }
    expect has_files(old_quote, none)
  })
}

test "--costing is never an input, even a missing one" with scenarios {
  (inputs, name) = each(
    ("dollar.json list.csv", "dollar.json"),
    ("dollar.json list.csv", "./list.csv"),
    ("c.csv list.csv", "./c.csv"),
    ("dollar.json c.csv", "./c.csv"),
  )
  with_rebated_list(() => {
    expect run_command("{inputs} -o q.csv --costing {name}")
      == CommandResult { exit_code: 2, stderr: "export-quote: --costing is one of the inputs\n" }
    expect has_files(none, none) and scenarios.read_file("list.csv") == rebated_list
  })
}

test "neither file changes if the run stops, or if either can't be created" with scenarios {
  command = each(
    "dollar.json broken.csv -o q.csv --costing c.csv",
    "dollar.json list.csv -o q.csv --costing nowhere/c.csv",
    "dollar.json list.csv -o nowhere/q.csv --costing c.csv",
    "dollar.json list.csv -o q.csv --costing sub",
    "dollar.json list.csv -o sub --costing c.csv",
  )
  with_rebated_list(() => {
    write_old_files()
    scenarios.write_file("sub/other", "")
    scenarios.write_file("broken.csv", rebated_list + cable_row + "C,Plug\n")
    expect run_command(command).exit_code == 2
    expect has_files("old quote", "old costing")
  })
}

test "neither file changes if the disk has no room for both" with scenarios {
  needed = rebated_quote.size + rebated_costing.size
  with_rebated_list(() => {
    write_old_files()
    room = each(0, rebated_quote.size, rebated_costing.size, needed - 1)
    scenarios.main_host().edit_disk(disk => { disk.free_bytes = room })
    expect run_command(save_both_command).exit_code == 2
    expect has_files("old quote", "old costing")
  })
}

test "whichever change to the disk fails, each file is whole, and a stale sheet is reported"
    with scenarios {
  failing = each(0..20)
  with_rebated_list(() => {
    write_old_files()
    scenarios.main_host()
      .edit_disk(disk => { disk.failing_changes = [disk.changes_tried + failing] })
    outcome = run_command(save_both_command)
    if has_files(rebated_quote, "old costing") {
      expect outcome.exit_code == 2 and outcome.stderr.contains("may not match, so save them again")
    } else if has_files("old quote", "old costing") {
      expect outcome.exit_code == 2
    } else {
      expect has_files(rebated_quote, rebated_costing)
    }
  })
}

// 150 lamps take more than one read.
fn lamps(count: Int, cost: Str) -> Text {
  var list = Text(carton_header)
  for number in 0..count { list.add("P-{number},Lamp,100,100,{cost},10,5,10,10,10\n") }
  list
}

// What a run said, and what q.csv and c.csv held after it.
fn result_of(command: Str) -> (CommandResult, Text?, Text?) {
  outcome = run_command(command)
  (outcome, scenarios.read_file("q.csv"), scenarios.read_file("c.csv"))
}

test "whenever a list changes, a run is that of the old list or the new, or says so and saves nothing"
    with scenarios {
  command = each("dollar.json list.csv -o q.csv", save_both_command)
  (first, second) = (
    lamps(150, "42"),
    each(lamps(150, "84"), lamps(160, "84"), lamps(150, "100"), lamps(140, "84"), ""),
  )
  refused = CommandResult {
    exit_code: 2,
    stderr: "export-quote: the price list changed while it was being read. The quote wasn't saved\n",
  }

  with_rebated_list(() => {
    var allowed: List<(CommandResult, Text?, Text?)> = [(refused, "old quote", "old costing")]
    for list in [first, second] {
      write_old_files()
      scenarios.write_file("list.csv", list)
      allowed.push(result_of(command))
    }

    var operation = 1
    loop {
      write_old_files()
      scenarios.write_file("list.csv", first)
      (result, change) = sim.pause_at_file_operation(
        operation,
        1m,
        () => result_of(command),
        _ => scenarios.write_file("list.csv", second),
      )

      if change is none { break }
      expect allowed.has(result)
      operation += 1
    }

    expect operation > 1
  })
}

// Writes dollar.json, for a buyer whose margin may go down to 10%.
fn write_promises(entries: Str, more: Str = "") {
  write_dollar_buyer("\"min_margin_percent\": 10, \"promised_prices\": {entries}{more}")
}

// Without a promise, the lamp is 7.81, 7.56 and 6.56. The least that it can be is 6.95, 6.73 and
// 5.84.
const three_break_list = notes_header + """
  A,Lamp,100,100,42,10,5,40,30,20,
  ,,,500,40.6,,,,,,
  ,,,1000,35,,,,,,

  """

const fan_row = "B,Fan,100,100,70,10,5,40,30,20,\n"
const quoted_fan = "B,Fan,10,10,100,12.81,USD\n"

// A blank stands for a tier that has merged with the one before.
fn quote_at(prices: [Str]) -> Text {
  var quote = Text(quote_header)
  for at, cartons in [10, 50, 100] {
    if prices[at] != "" {
      quote.add("A,Lamp,10,{cartons},{10 * cartons},{prices[at]},USD\n")
    }
  }

  quote
}

test "a promise lowers just the tiers above it, and just for its own product" with scenarios {
  (entries, prices) = each(
    (`{"A": 7.7}`, ["7.70", "7.56", "6.56"]),
    (`{"A": 7.5}`, ["7.50", "", "6.56"]),
    (`{"A": 7.81, "B": 15}`, ["7.81", "7.56", "6.56"]),
    (`{"A": 6.95}`, ["6.95", "", "6.56"]),
  )
  with_tool(() => {
    write_promises(entries)
    expect run_command("dollar.json", input: three_break_list + fan_row)
      == CommandResult { stdout: quote_at(prices) + quoted_fan }
  })
}

test "a promise goes down to a customary price, even in a lower band" with scenarios {
  with_tool(() => {
    write_promises(
      `{"A": 7.7425, "B": 12.5}`,
      `, "rounding": [{"step": 0.1, "endings": [0.05, 0.09]}, {"from": 12, "step": 1, "endings": [0.99]}]`,
    )
    expect run_command("dollar.json", input: three_break_list + fan_row) == CommandResult {
      stdout: quote_at(["7.69", "7.55", "6.55"]) + "B,Fan,10,10,100,11.99,USD\n",
    }
  })
}

test "a promise allows for the rebate, and merges an extra tier" with scenarios {
  list = three_break_list.replace("notes", "rebate_percent").replace("30,20,", "30,20,13")
  with_tool(() => {
    write_promises(`{"A": 7.2}`, `, "shipment_cny": 350, "extra_tiers": [20]`)
    expect run_command("dollar.json", input: list)
      == CommandResult { stdout: quote_at(["7.20", "6.85", "5.91"]) }
  })
}

test "a promise for a SKU that isn't in the list gets a warning" with scenarios {
  with_tool(() => {
    write_promises(`{" A ": 7.56, "LP-999": 5}`)
    expect run_command("dollar.json", input: three_break_list) == CommandResult {
      stdout: quote_at(["7.56", "", "6.56"]),
      stderr: "export-quote: warning: the buyer has a promised price for \"LP-999\", which isn't in the list\n",
    }
  })
}

test "a promise never takes a tier below the minimum margin, and gets one warning" with scenarios {
  (promised, prices) = each(
    ("6.9499", ["7.81", "6.94", "6.56"]),
    ("6", ["7.81", "7.56", "6.00"]),
    ("5.83", ["7.81", "7.56", "6.56"]),
    ("0.0001", ["7.81", "7.56", "6.56"]),
  )
  with_tool(() => {
    write_promises("\{\"A\": {promised}}")
    expect run_command("dollar.json", input: three_break_list) == CommandResult {
      stdout: quote_at(prices),
      stderr: "export-quote: line 2: warning: \"A\" has a tier above its promised price, since no customary price that low keeps the minimum margin\n",
    }
  })
}

test "a tier that can't come down keeps its price for the larger orders that merged with it"
    with scenarios {
  with_tool(() => {
    write_promises(`{"A": 7}`, `, "shipment_cny": 200, "rounding": [{"step": 1}]`)
    outcome = run_command("dollar.json", input: notes_header + lamp_row + ",,,500,40,,,,,,\n")
    expect outcome.exit_code == 0 and outcome.stdout == quote_header + "A,Lamp,10,10,100,8,USD\n"
    expect outcome.stderr.count("has a tier above its promised price") == 1
  })
}

test "a promise for a product that's left out gets a warning" with scenarios {
  with_tool(() => {
    write_promises(`{"A": 7.7}`)
    expect run_command("dollar.json", input: three_break_list.replace("40.6", "") + fan_row)
      == CommandResult {
        exit_code: 1,
        stdout: quote_header + quoted_fan,
        stderr: """
          export-quote: line 3: cost_cny is blank, so "A" is left out
          export-quote: warning: the buyer has a promised price for "A", which can't be quoted
          export-quote: the quote lacks 1 product

          """,
      }
  })
}

test "nothing is saved if a promise is bad or repeated" with scenarios {
  with_tool(() => {
    write_promises(each(`{"A": 0}`, `{"A": 7.7, "A ": 7.6}`))
    outcome = run_command("dollar.json -o q.csv", input: three_break_list)
    expect outcome.exit_code == 2 and outcome.stdout == "" and has_files(none, none)
    expect outcome.stderr.contains("promised_prices")
  })
}

test "the costing sheet shows what a promised price earns" with scenarios {
  with_tool(() => {
    write_promises(`{"A": 7.7}`)
    scenarios.write_file("list.csv", three_break_list)
    expect run_command(save_both_command) == CommandResult {}
    expect has_files(
      "\u{feff}" + quote_at(["7.70", "7.56", "6.56"]),
      "\u{feff}" + costing_header + """
        A,Lamp,10,100,7.70,USD,770.00,600.00,0.00,25.00,0.00,145.00,18.83
        A,Lamp,50,500,7.56,USD,3780.00,2900.00,0.00,125.00,0.00,755.00,19.97
        A,Lamp,100,1000,6.56,USD,6560.00,5000.00,0.00,250.00,0.00,1310.00,19.96

        """,
    )
  })
}

test "in a badly filled list, each promise goes to its own product" (
  mistakes: [Mistake?; 3],
  turn: Column,
) with scenarios {
  list = sloppy_list(mistakes.filter_map(it => it), turn, :undamaged, "\n")
  terms =
    example_buyer.replace(`"cartons"`, `"promised_prices": {"B": 8.3, "PB-310": 27}, "cartons"`)
  with_tool(() => {
    scenarios.write_file("buyer.json", terms)
    outcome = run_command("buyer.json", input: list.replace(cell_break, "\n"))
    check_run(list, buyers.parse(terms), outcome)
  })
}

test "--costing changes nothing else about a run, and has a row for each of the quote's" (
  mistakes: [Mistake?; 3],
  turn: Column,
  damage: Damage,
) with scenarios {
  list = sloppy_list(mistakes.filter_map(it => it), turn, each(Damage.undamaged, damage), "\n")
  input = list.replace(cell_break, "\n")
  with_tool(() => {
    write_dollar_buyer(order_fees + `, "extra_tiers": [2, 50]`)
    alone = run_command("dollar.json -o alone.csv", input: input)
    expect run_command("dollar.json -o q.csv --costing c.csv", input: input) == alone
    quote = scenarios.read_file("alone.csv") else {
      expect has_files(none, none)
      return
    }

    expect scenarios.read_file("q.csv") == quote
    costing = scenarios.read_file("c.csv") else panic("both files are saved")
    expect csv.rows(costing, ',').map(row => copy row[..6])
      == csv.rows(quote, ',').map(row => row[..2] + row[3..])
  })
}
