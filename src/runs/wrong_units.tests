// The warnings on a carton in metres, and on a margin that's written as a fraction.
import server/scenarios { CommandResult, run_command }
import ../main { with_tool }
import ./fixtures {
  cable_row, carton_header, lamp_row, min_margin, notes_header, quote_header, write_dollar_buyer,
}

fn metres_warning(line: Int, sku: Str) -> Text {
  "export-quote: line {line}: warning: the carton that \"{sku}\" ships in is under 3 cm on every side. If its sizes are in metres, its price may be too low\n"
}

fn margin_warning(name: Str) -> Text {
  "export-quote: warning: {name} is less than one percent. For 15%, write 15 and not 0.15\n"
}

test "a factory's carton in metres gets a warning" with scenarios {
  rows = "A,Lamp,100,100,42,10,5,0.6,0.5,0.4\nB,Fan,10,10,500,10,5,3,2,2\n"
  with_tool(() => {
    write_dollar_buyer(min_margin)
    expect run_command("dollar.json", input: carton_header + rows) == CommandResult {
      stdout: quote_header + "A,Lamp,10,10,100,7.81,USD\nB,Fan,10,1,10,89.60,USD\n",
      stderr: metres_warning(2, "A"),
    }
  })
}

test "a buyer's carton in metres gets a warning" with scenarios {
  box = `{"units": 10, "kg": 5, "length_cm": 2.99, "width_cm": 0.5, "height_cm": 0.4}`
  with_tool(() => {
    write_dollar_buyer("{min_margin}, \"cartons\": \{\"LP-220\": {box}}")
    expect run_command("dollar.json", input: carton_header + "LP-220,Lamp,100,100,42,10,5,60,50,40")
      == CommandResult {
        stdout: quote_header + "LP-220,Lamp,10,10,100,7.81,USD\n",
        stderr: metres_warning(2, "LP-220"),
      }
  })
}

// The first three are below 3 cm.
const sides = ["0.000000001", "0.6", "2.999999999", "3", "40"]
type Side = Int where 0 <= it < sides.size

test "a product gets one warning just if it's quoted and ships in a carton that's small all round" (
  factory: [Side; 3],
  buyers: [Side; 3]?,
) with scenarios {
  (second_cost, is_quoted) = each(("40", true), ("ask", false))
  sizes = factory.map(side => sides[side]).join(",")
  rows = """
    A,Lamp,100,100,42,10,5,10,10,10
    B,Fan,,1,42,10,5,{sizes}
    B,Fan,,500,{second_cost},10,5,{sizes}

    """
  with_tool(() => {
    write_dollar_buyer(match buyers {
      none => min_margin
      some([length, width, height]) => "\"cartons\": \{\"B\": \{\"units\": 10, \"kg\": 5, \"length_cm\": {sides[length]}, \"width_cm\": {sides[width]}, \"height_cm\": {sides[height]}}}"
    })

    outcome = run_command("dollar.json", input: carton_header + rows)
    if is_quoted {
      is_small = (buyers else factory).all(side => side < 3)
      expect outcome.exit_code == 0
      expect outcome.stderr == if is_small { metres_warning(3, "B") } else { "" }
    } else {
      expect outcome.exit_code == 1 and not outcome.stderr.contains("metres")
    }
  })
}

test "margins that are written as fractions get a warning each" with scenarios {
  input = carton_header + "A,Lamp,100,100,42,10,5,10,10,10\n"
  with_tool(() => {
    write_dollar_buyer(`"min_margin_percent": 0.1`, margin_percent: "0.2")
    expect run_command("dollar.json", input: input) == CommandResult {
      stdout: quote_header + "A,Lamp,10,10,100,6.26,USD\n",
      stderr: margin_warning("margin_percent") + margin_warning("min_margin_percent"),
    }
  })
}

test "a margin gets one warning just if the file gives it between 0 and 1" with scenarios {
  margins = [("0", false), ("1e-9", true), ("0.999999999", true), ("1", false), ("20", false)]
  aim = each(0..5)
  least = each(-1..5)  // At -1, the file has no minimum.
  if least > aim { return }

  var settings = ""
  var expected: Text = if margins[aim].1 { margin_warning("margin_percent") } else { "" }
  if least >= 0 {
    settings.add("\"min_margin_percent\": {margins[least].0}")
    if margins[least].1 { expected.add(margin_warning("min_margin_percent")) }
  }

  with_tool(() => {
    write_dollar_buyer(settings, margin_percent: margins[aim].0)
    outcome = run_command("dollar.json", input: notes_header + lamp_row + cable_row)
    expect outcome.exit_code == 0 and outcome.stderr == expected
  })
}
