// These tests run the real main on a simulated machine. runs/ has more, in a file for each subject.
import server/scenarios { CommandResult, run_command }
import ./runs/fixtures {
  cable_row, example_buyer, example_list, example_quote, lamp_row, notes_header, quote_header,
  quoted_cable, quoted_lamp, write_dollar_buyer, write_plain_buyer,
}

// Runs `scene` on a machine that has the example's files, plain.json and dollar.json.
pub fn with_tool(scene: fn()) {
  scenarios.run(main, autostart: false, () => {
    scenarios.write_file("buyer.json", example_buyer)
    scenarios.write_file("factory.csv", example_list)
    write_plain_buyer()
    write_dollar_buyer()
    scene()
  })
}

test "the example is quoted from a file or from standard input" with scenarios {
  with_tool(() => {
    expect run_command("buyer.json factory.csv") == CommandResult { stdout: example_quote }
    expect run_command("buyer.json", input: example_list) == CommandResult { stdout: example_quote }
  })
}

test "a list needn't end with a line break" with scenarios {
  with_tool(() => {
    expect run_command("dollar.json", input: notes_header + lamp_row + cable_row.trim_end())
      == CommandResult { stdout: quote_header + quoted_lamp + quoted_cable }
  })
}

test "nothing is printed without good terms and a list" with scenarios {
  with_tool(() => {
    write_plain_buyer(margin_percent: "100")
    expect run_command("plain.json factory.csv") == CommandResult {
      exit_code: 2,
      stderr: "export-quote: plain.json: \"margin_percent\": must be at least 0 and less than 100\n",
    }

    expect run_command(each("x factory.csv", "buyer.json x"))
      == CommandResult { exit_code: 2, stderr: "export-quote: \"x\": no such file or folder\n" }
    expect run_command("").exit_code == 2
  })
}
