// What `-o` and `--costing` save, and when they leave the old files alone.
import csv
import sim
import server/scenarios { CommandResult, run_command }
import ../main { with_tool }
import ./fixtures {
  cable_row, carton_header, costing_header, example_buyer, example_list, example_quote, has_files,
  min_margin, order_fees, quote_header, rebate_header, save_both_command, short_header,
  write_dollar_buyer, write_old_files,
}
import ./list_model { cell_break }
import ./sloppy_lists { Column, Damage, Mistake, sloppy_list }

const rebated_list = rebate_header + "A,Lamp,,100,42,10,5,40,30,20,13\n"
const rebated_quote = "\u{feff}{quote_header}A,Lamp,10,10,100,8.52,USD\n"

const rebated_costing =
  "\u{feff}{costing_header}A,Lamp,10,100,8.52,USD,852.00,600.00,69.02,50.00,100.00,171.02,20.07\n"

fn with_rebated_list(scene: fn()) {
  with_tool(() => {
    write_dollar_buyer(order_fees)
    scenarios.write_file("list.csv", rebated_list)
    scene()
  })
}

// 150 lamps take more than one read.
fn long_list(count: Int, cost: Str) -> Text {
  var list = Text(carton_header)
  for number in 0..count { list.add("P-{number},Lamp,100,100,{cost},10,5,10,10,10\n") }
  list
}

// What a run said, and what q.csv and c.csv held after it.
fn result_of(command: Str) -> (CommandResult, Text?, Text?) {
  outcome = run_command(command)
  (outcome, scenarios.read_file("q.csv"), scenarios.read_file("c.csv"))
}

test "--out saves a finished quote, and otherwise leaves the file alone" with scenarios {
  with_tool(() => {
    expect run_command("buyer.json factory.csv -o q.csv") == CommandResult {}
    expect scenarios.read_file("q.csv") == "\u{feff}{example_quote}"
    expect run_command(
      "plain.json -o q.csv",
      input: short_header + "A,a,,10,5\nB,b,,10,6\nA,a,,50,9",
    )
      == CommandResult {
        exit_code: 2,
        stderr: "export-quote: line 4: A is also on line 2. Keep a product's rows together. The quote wasn't saved\n",
      }

    expect scenarios.read_file("q.csv") == "\u{feff}{example_quote}"
  })
}

test "--out never replaces an input" with scenarios {
  with_tool(() => {
    expect run_command("buyer.json factory.csv -o {each("buyer.json", "./factory.csv")}")
      == CommandResult { exit_code: 2, stderr: "export-quote: --out is one of the inputs\n" }
    expect scenarios.read_file_bytes("buyer.json") == example_buyer
    expect scenarios.read_file_bytes("factory.csv") == example_list
  })
}

test "whatever fails, --out holds the old quote or the new one" with scenarios {
  with_tool(() => {
    scenarios.write_file("q.csv", "last week's")
    scenarios.check_all_or_nothing("buyer.json factory.csv -o q.csv")
  })
}

test "--costing saves what each tier earns, beside the quote" with scenarios {
  with_rebated_list(() => {
    if each(false, true) { write_old_files() }
    expect run_command(save_both_command) == CommandResult {}
    expect has_files(rebated_quote, rebated_costing)
  })
}

test "--costing changes nothing else about a run, and has a row for each of the quote's" (
  mistakes: [Mistake?; 3],
  turn: Column,
  damage: Damage,
) with scenarios {
  list = sloppy_list(mistakes.filter_map(it => it), turn, each(Damage.undamaged, damage), "\n")
  input = list.replace(cell_break, "\n")
  with_tool(() => {
    write_dollar_buyer(order_fees + `, "extra_tiers": [2, 50]`)
    alone = run_command("dollar.json -o alone.csv", input: input)
    expect run_command("dollar.json -o q.csv --costing c.csv", input: input) == alone
    quote = scenarios.read_file("alone.csv") else {
      expect has_files(none, none)
      return
    }

    expect scenarios.read_file("q.csv") == quote
    costing = scenarios.read_file("c.csv") else panic("both files are saved")
    expect csv.rows(costing, ',').map(row => copy row[..6])
      == csv.rows(quote, ',').map(row => row[..2] + row[3..])
  })
}

test "both files are saved when products are left out" with scenarios {
  with_rebated_list(() => {
    scenarios.write_file("list.csv", rebated_list + "B,Fan,,100,ask,10,5,40,30,20,\n")
    expect run_command(save_both_command).exit_code == 1
    expect has_files(rebated_quote, rebated_costing)
  })
}

test "--costing needs -o" with scenarios {
  with_rebated_list(() => {
    outcome = run_command("dollar.json list.csv --costing c.csv")
    expect outcome.exit_code == 2 and outcome.stdout == "" and has_files(none, none)
    expect outcome.stderr.contains("--costing needs -o")
  })
}

test "--costing is never the quote's file, whether or not that exists" with scenarios {
  with_rebated_list(() => {
    old_quote: Text? = each(none, "old quote")
    if old_quote is some(text) { scenarios.write_file("q.csv", text) }
    scenarios.write_file("sub/other", "")
    scenarios.main_host().edit_disk(disk => { disk.ignores_case = true })
    name = each("q.csv", "./q.csv", "sub/../q.csv", "/here/q.csv", "Q.CSV")
    expect run_command("dollar.json list.csv -o q.csv --costing {name}")
      == CommandResult { exit_code: 2, stderr: "export-quote: --costing is the quote's file\n" }
    expect has_files(old_quote, none)
  })
}

test "--costing is never an input, even a missing one" with scenarios {
  (inputs, name) = each(
    ("dollar.json list.csv", "dollar.json"),
    ("dollar.json list.csv", "./list.csv"),
    ("c.csv list.csv", "./c.csv"),
    ("dollar.json c.csv", "./c.csv"),
  )
  with_rebated_list(() => {
    expect run_command("{inputs} -o q.csv --costing {name}")
      == CommandResult { exit_code: 2, stderr: "export-quote: --costing is one of the inputs\n" }
    expect has_files(none, none) and scenarios.read_file("list.csv") == rebated_list
  })
}

test "neither file is created if a SKU comes back" with scenarios {
  rows = """
    A,Lamp,100,100,42,10,5,40,30,20
    B,Fan,100,100,70,10,5,40,30,20
    A,Lamp,100,1000,35,10,5,40,30,20

    """
  with_tool(() => {
    write_dollar_buyer(min_margin)
    scenarios.write_file("list.csv", carton_header + rows)
    expect run_command(save_both_command) == CommandResult {
      exit_code: 2,
      stderr: "export-quote: line 4: A is also on line 2. Keep a product's rows together. The quote wasn't saved\n",
    }

    expect has_files(none, none)
  })
}

test "neither file changes if the run stops, or if either can't be created" with scenarios {
  command = each(
    "dollar.json broken.csv -o q.csv --costing c.csv",
    "dollar.json list.csv -o q.csv --costing nowhere/c.csv",
    "dollar.json list.csv -o nowhere/q.csv --costing c.csv",
    "dollar.json list.csv -o q.csv --costing sub",
    "dollar.json list.csv -o sub --costing c.csv",
  )
  with_rebated_list(() => {
    write_old_files()
    scenarios.write_file("sub/other", "")
    scenarios.write_file("broken.csv", rebated_list + cable_row + "C,Plug\n")
    expect run_command(command).exit_code == 2
    expect has_files("old quote", "old costing")
  })
}

test "neither file changes if the disk has no room for both" with scenarios {
  needed = rebated_quote.size + rebated_costing.size
  with_rebated_list(() => {
    write_old_files()
    room = each(0, rebated_quote.size, rebated_costing.size, needed - 1)
    scenarios.main_host().edit_disk(disk => { disk.free_bytes = room })
    expect run_command(save_both_command).exit_code == 2
    expect has_files("old quote", "old costing")
  })
}

test "whichever change to the disk fails, each file is whole, and a stale sheet is reported"
    with scenarios {
  failing = each(0..20)
  with_rebated_list(() => {
    write_old_files()
    scenarios.main_host()
      .edit_disk(disk => { disk.failing_changes = [disk.changes_tried + failing] })
    outcome = run_command(save_both_command)
    if has_files(rebated_quote, "old costing") {
      expect outcome.exit_code == 2 and outcome.stderr.contains("may not match, so save them again")
    } else if has_files("old quote", "old costing") {
      expect outcome.exit_code == 2
    } else {
      expect has_files(rebated_quote, rebated_costing)
    }
  })
}

test "whenever a list changes, a run is that of the old list or the new, or says so and saves nothing"
    with scenarios {
  command = each("dollar.json list.csv -o q.csv", save_both_command)
  (first, second) = (
    long_list(150, "42"),
    each(
      long_list(150, "84"),
      long_list(160, "84"),
      long_list(150, "100"),
      long_list(140, "84"),
      "",
    ),
  )
  refused = CommandResult {
    exit_code: 2,
    stderr: "export-quote: the price list changed while it was being read. The quote wasn't saved\n",
  }

  with_rebated_list(() => {
    var allowed: List<(CommandResult, Text?, Text?)> = [(refused, "old quote", "old costing")]
    for list in [first, second] {
      write_old_files()
      scenarios.write_file("list.csv", list)
      allowed.push(result_of(command))
    }

    var operation = 1
    loop {
      write_old_files()
      scenarios.write_file("list.csv", first)
      (result, change) = sim.pause_at_file_operation(
        operation,
        1m,
        () => result_of(command),
        _ => scenarios.write_file("list.csv", second),
      )

      if change is none { break }
      expect allowed.has(result)
      operation += 1
    }

    expect operation > 1
  })
}
