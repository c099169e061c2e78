// These tests run the real main on a simulated machine. runs/ has more, in a file for each subject.
import server/scenarios { CommandResult, run_command }
import ./runs/fixtures {
  cable_row, carton_header, example_buyer, example_list, example_quote, lamp_row, min_margin,
  notes_header, quote_header, quoted_cable, quoted_lamp, write_dollar_buyer, write_plain_buyer,
}

// Runs `scene` on a machine that has the example's files, plain.json and dollar.json.
pub fn with_tool(scene: fn()) {
  scenarios.run(main, autostart: false, () => {
    scenarios.write_file("buyer.json", example_buyer)
    scenarios.write_file("factory.csv", example_list)
    write_plain_buyer()
    write_dollar_buyer()
    scene()
  })
}

test "the example is quoted from a file or from standard input" with scenarios {
  with_tool(() => {
    expect run_command("buyer.json factory.csv") == CommandResult { stdout: example_quote }
    expect run_command("buyer.json", input: example_list) == CommandResult { stdout: example_quote }
  })
}

test "a list needn't end with a line break" with scenarios {
  with_tool(() => {
    expect run_command("dollar.json", input: notes_header + lamp_row + cable_row.trim_end())
      == CommandResult { stdout: quote_header + quoted_lamp + quoted_cable }
  })
}

test "a list from Excel may have its columns and its breaks in any order" with scenarios {
  lines = [
    "\u{feff}Cost_CNY,备注, SKU ,From_Units,Name,MOQ,carton_height_cm,carton_width_cm,carton_length_cm,carton_kg,carton_units\r\n",
    "35,底价33,A,505,台灯,95,20,30,40,5,10\r\n",
    "49,,,10,,,,,,,\r\n",
    "40.6,,A,501,台灯,95,,,,,\r\n",
    "42,,,50,,,,,,,\r\n",
  ]
  with_tool(() => {
    write_dollar_buyer(min_margin)
    expect run_command("dollar.json", input: lines.join("")) == CommandResult {
      stdout: quote_header + "A,台灯,10,10,100,7.81,USD\nA,台灯,10,51,510,6.56,USD\n",
    }
  })
}

test "only a row that a spreadsheet would change or run is guarded" with scenarios {
  rows = "007,=1+1,100,100,42,10,5,40,30,20\nCB-100,Lamp,100,100,42,10,5,40,30,20\n"
  with_tool(() => {
    write_dollar_buyer(min_margin)
    expect run_command("dollar.json", input: carton_header + rows) == CommandResult {
      stdout: quote_header + """
        "'007","'=1+1","10","10","100","7.81","USD"
        CB-100,Lamp,10,10,100,7.81,USD

        """,
    }
  })
}

test "nothing is printed without good terms and a list" with scenarios {
  with_tool(() => {
    write_plain_buyer(margin_percent: "100")
    expect run_command("plain.json factory.csv") == CommandResult {
      exit_code: 2,
      stderr: "export-quote: plain.json: \"margin_percent\": must be at least 0 and less than 100\n",
    }

    expect run_command(each("x factory.csv", "buyer.json x"))
      == CommandResult { exit_code: 2, stderr: "export-quote: \"x\": no such file or folder\n" }
    expect run_command("").exit_code == 2
  })
}
