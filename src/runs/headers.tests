// Misspelled rebate headings, and second headers.
import server/scenarios { CommandResult, run_command }
import ../main { with_tool }
import ./fixtures {
  carton_header, header_with, min_margin, quote_header, run_checked, short_header,
  write_dollar_buyer,
}
import ./list_model { cell_break }
import ./sloppy_lists { Column, Row, Wording, sloppy_list, with_break, with_second_header }

fn rebate_warning(column: Int) -> Text {
  "export-quote: warning: column {column} is ignored, though its heading mentions a rebate. If it holds the rebate, call it rebate_percent\n"
}

test "a misspelled rebate heading gets a warning, and its column is ignored" with scenarios {
  header = header_with(each("rebate percent", "Export Rebate %", "出口退税率"))
  with_tool(() => {
    write_dollar_buyer(min_margin)
    expect run_command("dollar.json", input: header + "A,Lamp,100,100,42,10,5,10,10,10,9\n")
      == CommandResult {
        stdout: quote_header + "A,Lamp,10,10,100,7.81,USD\n",
        stderr: rebate_warning(11),
      }
  })
}

table Heading | text: Str            | mentions_rebate: Bool {
  ours        | " Rebate_Percent "   | true
  bare        | "REBATE"             | true
  inside      | "vatReBaTes"         | true
  two_lines   | "\"Export\nrebate\"" | true
  chinese     | "退税"               | true
  tax_rate    | "税率"               | false
  cut_short   | "rebat"              | false
  blank       | ""                   | false
}

test "a list gets one warning just if its headings mention a rebate and none is ours" (
  headings: [Heading; 3],
) with scenarios {
  if headings.count(heading => heading is :ours) > 1 { return }

  // A note that mentions a rebate is no heading, and a list that stops later is still warned of.
  cells = headings.map(heading => if heading is :ours { "" } else { "rebate" }).join(",")
  rows = each("", "{cells},A,a,,10,5\n{cells},B,b,,10,6\n", "{cells},A,a,,10,5\nB\n")
  header = "{headings.map(heading => heading.text).join(",")},{short_header}"
  with_tool(() => {
    usual = run_command("plain.json", input: "x,y,z,{short_header}{rows}".replace("rebate", ""))
    warning: Text = match headings.find_where(heading => heading.mentions_rebate) {
      some(at) if not headings.has(:ours) => rebate_warning(at + 1)
      else => ""
    }

    outcome = run_command("plain.json", input: header + rows)
    expect outcome.exit_code == usual.exit_code and outcome.stdout == usual.stdout
    expect outcome.stderr.starts_with(warning)
    expect outcome.stderr.count("rebate_percent") == warning.count("rebate_percent")
  })
}

test "a second list isn't read under the first one's headings" with scenarios {
  input = short_header + "A,a,,10,5\nsku,name,moq,cost_cny,from_units\nB,b,,41,10\n"
  with_tool(() => {
    expect run_command("plain.json", input: input) == CommandResult {
      exit_code: 2,
      stdout: quote_header,
      stderr: "export-quote: line 3: this is a second header. Keep to one, or quote each list by itself. The quote is unfinished, so don't send it\n",
    }
  })
}

test "a second header in other words stops the run" with scenarios {
  (line, rows) = each(
    (3, "型号,名称,起订量,单价,数量,装箱数,毛重,长,宽,高\n"),
    (4, ",,,500,40,,,,,\n,,,Price (13% VAT),Qty,,,,,\n"),
  )
  input = carton_header + "A,Lamp,100,100,42,10,5,10,10,10\n{rows}B,Fan,10,500,10,10,5,10,10,10\n"
  with_tool(() => {
    write_dollar_buyer(min_margin)
    expect run_command("dollar.json -o q.csv", input: input) == CommandResult {
      exit_code: 2,
      stderr: "export-quote: line {line}: this is a second header. Keep to one, or quote each list by itself. The quote wasn't saved\n",
    }

    expect scenarios.read_file("q.csv") is none
  })
}

test "other words for a quantity or a cost only leave their product out" with scenarios {
  rows = """
    A,Lamp,100,100,42,10,5,10,10,10
    C,Plug,100,面议,面议,10,5,10,10,10
    D,Clock,100,≥500,¥42,10,5,10,10,10
    E,Cable,100,500,TBD,10,5,10,10,10
    B,Fan,10,10,500,10,5,10,10,10
    """
  with_tool(() => {
    write_dollar_buyer(min_margin)
    outcome = run_command("dollar.json", input: carton_header + rows)
    expect outcome.exit_code == 1 and outcome.stderr.count("is left out") == 3
    expect outcome.stdout == quote_header + "A,Lamp,10,10,100,7.81,USD\nB,Fan,10,1,10,89.60,USD\n"
  })
}

test "wherever a list has a second header, the run stops there and prints no wrong row" (
  swaps: [(Column, Column); 3],
  has_mark: Bool,
  is_upper: Bool,
) with scenarios {
  wording = each(Wording.all)
  with_tool(() => {
    whole = run_checked(sloppy_list([], 0, :undamaged, "\n"))
    for line in 1..=8 {
      outcome = run_command(
        "buyer.json",
        input: with_second_header(line, wording, swaps, has_mark, is_upper),
      )
      expect outcome.exit_code == 2
      expect whole.stdout.starts_with(outcome.stdout)
      expect outcome.stderr.contains("line {line + 1}: this is a second header")
    }
  })
}

test "a row stops the run just if its quantity and its cost are two different words" (
  first: Char,
  line: Row,
  turn: Column,
) with scenarios {
  drawn = "\"{"{first}x".replace("\"", "\"\"").replace("\n", cell_break)}\""
  cells = [drawn, "", "500", "面议", " 面议", "TBD", "tbd", "≥500", "¥42", "(pcs)", "５００"]
  quantity = cells[each(0..7)]
  with_tool(() => {
    for cost in cells { _ = run_checked(with_break(line, turn, quantity, cost)) }
  })
}
