// Lists that are badly filled in, have remarks among their rows or are damaged.
import server/scenarios { CommandResult, run_command }
import ../buyers
import ../main { with_tool }
import ./fixtures {
  cable_row, example_buyer, example_list, lamp_row, notes_header, quote_header, run_checked,
  short_header,
}
import ./list_model { check_run }
import ./sloppy_lists { Column, Damage, Insertion, Mistake, sloppy_list, with_remarks }

test "a product with a bad row is left out whole, and the rest are quoted" with scenarios {
  with_tool(() => {
    expect run_command("plain.json", input: short_header + "A,a,,10,5\n,,,50,\nC,c,,1,1\nB,b,,10,6")
      == CommandResult {
        exit_code: 1,
        stdout: quote_header + "B,b,10,1,10,6.00,CNY\n",
        stderr: """
          export-quote: line 3: cost_cny is blank, so "A" is left out
          export-quote: line 4: neither the list nor the buyer's file gives a carton, so "C" is left out
          export-quote: the quote lacks 2 products

          """,
      }
  })
}

test "a product whose SKU was forgotten doesn't lend its cost to the one above" with scenarios {
  rows = """
    PB-310,Power bank,200,200,152,40,17.2,40,30,22,20000 mAh
    ,Power bank,200,500,60,80,15,40,30,22,5000 mAh
    """
  with_tool(() => {
    expect run_command("buyer.json", input: notes_header + rows) == CommandResult {
      exit_code: 1,
      stdout: quote_header,
      stderr: """
        export-quote: line 3: carton_units differs from line 2, so "PB-310" is left out
        export-quote: the quote lacks 1 product

        """,
    }
  })
}

test "a row that can't be read stops the quote before the product that it may belong to"
    with scenarios {
  with_tool(() => {
    expect run_command("plain.json", input: short_header + "A,a,,10,5\nB,b,,10,6\n,,,1,000,7")
      == CommandResult {
        exit_code: 2,
        stdout: quote_header + "A,a,10,1,10,5.00,CNY\n",
        stderr: "export-quote: line 4: the row has 6 cells, but the header has 5. The quote is unfinished, so don't send it\n",
      }
  })
}

test "a remark above a row with no SKU stops the run, and nothing is saved" with scenarios {
  remark = "by air from here,,,,,,,,,,\n"
  (line, rows) = each(
    (3, "{lamp_row}{remark},,,1000,70,,,,,,\n{cable_row}"),
    (
      4,
      "{lamp_row},,,500,40,,,,,,\nRemark,new mould from here,,,,,,,,,\n,,,,,,,,,,ask Chen\n,,,1000,35,,,,,,\n",
    ),
    (3, "{lamp_row}{remark}{remark},,,1000,70,,,,,,\n"),
    (2, "{remark},,,1000,70,,,,,,\n{lamp_row}"),
  )
  with_tool(() => {
    expect run_command("dollar.json -o q.csv", input: notes_header + rows) == CommandResult {
      exit_code: 2,
      stderr: "export-quote: line {line}: this looks like a remark, so we can't tell whose row is below it. Remove the remark, or give the row below its SKU. The quote wasn't saved\n",
    }

    expect scenarios.read_file("q.csv") is none
  })
}

test "a title above a SKU, or at the end of the list, is left out and named" with scenarios {
  rows = """
    Lamps,,,,,,,,,,
    A,Lamp,,100,42,10,5,40,30,20,
    ,,,1000,35,,,,,,
    Cables,,,,,,,,,,
    B,Cable,,100,7,10,5,40,30,20,
    Valid for 30 days,,,,,,,,,,

    """
  with_tool(() => {
    expect run_command("dollar.json", input: notes_header + rows) == CommandResult {
      exit_code: 1,
      stdout: quote_header + """
        A,Lamp,10,10,100,7.82,USD
        A,Lamp,10,100,1000,6.57,USD
        B,Cable,10,10,100,1.57,USD

        """,
      stderr: """
        export-quote: line 2: from_units is blank, so "Lamps" is left out
        export-quote: line 5: from_units is blank, so "Cables" is left out
        export-quote: line 7: from_units is blank, so "Valid for 30 days" is left out
        export-quote: the quote lacks 3 products

        """,
    }
  })
}

test "wherever a list has remarks, they change nothing in the quote, or else the run stops" (
  insertions: [Insertion?; 4],
) with scenarios {
  with_tool(() => {
    whole = run_checked(with_remarks([]))
    outcome = run_checked(with_remarks(insertions.filter_map(it => it)))
    expect outcome.stdout == whole.stdout or outcome.exit_code == 2
  })
}

test "a damaged file is quoted or reported, and never crashes the program" (
  is_list: Bool,
  position: u16,
  new_byte: u8?,
) with scenarios {
  var damaged = if is_list { copy example_list } else { copy example_buyer }
  index = Int(position) % damaged.size
  if new_byte is some(byte) { damaged[index] = byte } else { damaged.truncate(index) }
  with_tool(() => {
    scenarios.write_file(if is_list { "factory.csv" } else { "buyer.json" }, damaged)
    outcome = run_command("buyer.json factory.csv")
    expect outcome.exit_code <= 2
    expect outcome.exit_code == 0 or not outcome.stderr.is_empty()
    if is_list {
      check_run(damaged, buyers.parse(example_buyer).buyer, outcome)
    }
  })
}

test "after any one slip in the example, each product is quoted whole or reported" with scenarios {
  slip = each("", ",", "\"", "\n", "0")
  with_tool(() => {
    for at in 0..example_list.size {
      _ = run_checked(concat([example_list[..at], slip, example_list[at + 1..]]))
    }
  })
}

test "in a badly filled or damaged list, each product is quoted whole or reported" (
  mistakes: [Mistake?; 6],
  turn: Column,
  damage: Damage,
) with scenarios {
  with_tool(() => {
    for each_damage in [Damage.undamaged, damage] {
      for line_ending in ["\n", "\r\n"] {
        list = sloppy_list(mistakes.filter_map(it => it), turn, each_damage, line_ending)
        outcome = run_checked(list)
        expect not outcome.stdout.contains("SECRET") or each_damage.moves_a_comma()
      }
    }
  })
}
