// Cells of several lines, which may be real notes or rows that stray quotation marks have joined.
import server/scenarios { CommandResult, run_command }
import ../main { with_tool }
import ../stray_quotes
import ./fixtures {
  example_list, notes_header, plug_row, quote_header, quoted_cable, quoted_lamp, quoted_plug,
  run_checked, short_header,
}
import ./sloppy_lists { Mistake, Quoted, sloppy_list }

fn cell_warning(line: Int) -> Text {
  "export-quote: line {line}: warning: a cell in this row has a line break and a comma. Check that it doesn't hold other rows before you send the quote\n"
}

test "a note never changes the output, unless it's taken for rows" (text: Text) with scenarios {
  note = each("", ",a,b,c,d,e\n", ",A,a,,10,5\n") + text
  cell = "\"{note.replace("\"", "\"\"")}\""
  input = "notes,{short_header}{cell},A,a,,10,5\n{cell},,,,,\n{cell},B,b,,10,6\n"
  with_tool(() => {
    outcome = run_command("plain.json", input: input)
    quote = quote_header + "A,a,10,1,10,5.00,CNY\nB,b,10,1,10,6.00,CNY\n"
    match stray_quotes.judge(note, 0, 6, false) {
      :one_cell => expect outcome == CommandResult { stdout: quote }
      :doubtful => {
        expect outcome.exit_code == 0 and outcome.stdout == quote
        lines = note.count("\n") + 1
        expect outcome.stderr == [2, 2 + lines, 2 + 2 * lines].map(cell_warning).join("")
      }
      :joined_rows => expect outcome.exit_code == 2 and outcome.stdout == quote_header
    }
  })
}

test "two stray quotation marks neither show a cost nor lose a product" with scenarios {
  (column, rows) = each(
    (2, "A,\"Lamp,100,100,41,12,10,60,40,40,SECRET\nB,Lamp 5\",100,100,44,12,10,60,40,40,\n"),
    (11, "A,Lamp,100,100,41,12,10,60,40,40,\"note\nB,Lamp,100,100,44,12,10,60,40,40,size 5\"\n"),
  )
  with_tool(() => {
    expect run_command("buyer.json", input: notes_header + rows) == CommandResult {
      exit_code: 2,
      stdout: quote_header,
      stderr: "export-quote: line 2: the cell in column {column} seems to hold other rows. Look for a stray quotation mark, or put the cell on one line. The quote is unfinished, so don't send it\n",
    }
  })
}

test "two stray quotation marks on any two lines of the example stop the run" with scenarios {
  lines = example_list.utf8_lossy().lines().map(line => line.split(',').map(cell => Text(cell)))
  column = each(0..11)
  with_tool(() => {
    for first in 0..lines.size {
      for last in first + 1..lines.size {
        var rows = copy lines
        rows[first][column].insert(0, "\"")
        rows[last][column].add("\"")
        expect run_checked(rows.map(row => row.join(",")).join("\n")).exit_code == 2
      }
    }
  })
}

test "a real note or name may have several lines" with scenarios {
  rows = """
    A,"Lamp, white
    台灯",,10,5,,,,,,"Ask Chen, Li or Wu.

    1,000 pcs at 4.80, 2,000 at 4.50,
    size 5"", in red, green, blue, black or white"
    B,b,,10,6,,,,,,
    """
  with_tool(() => {
    expect run_command("plain.json", input: notes_header + rows) == CommandResult {
      stdout: quote_header + """
        "A","Lamp, white
        台灯","10","1","10","5.00","CNY"
        B,b,10,1,10,6.00,CNY

        """,
      stderr: cell_warning(2),
    }
  })
}

test "a note that may hide a row is accepted with a warning" with scenarios {
  input = "sku,name,moq,from_units,cost_cny,notes\nA,a,,10,5,\"sizes\n36, 37, 38, 39, 40, 41\"\nB,b,,10,6,"
  with_tool(() => {
    expect run_command("plain.json", input: input) == CommandResult {
      stdout: quote_header + "A,a,10,1,10,5.00,CNY\nB,b,10,1,10,6.00,CNY\n",
      stderr: cell_warning(2),
    }
  })
}

test "a short row that's lost in a note gets a warning" with scenarios {
  rows = "A,Lamp,,100,42,10,5,40,30,20,\"ask Chen\nB,Cable,7 a metre\"\n{plug_row}"
  with_tool(() => {
    expect run_command("dollar.json", input: notes_header + rows)
      == CommandResult { stdout: quote_header + quoted_lamp + quoted_plug, stderr: cell_warning(2) }
  })
}

test "a cost that's joined to a name gets a warning, and the name is saved as it is"
    with scenarios {
  rows = "{plug_row}A,\"Lamp,cost ¥41\nB,Cable 12\",,100,7,10,5,40,30,20,\n"
  with_tool(() => {
    expect run_command("dollar.json -o q.csv", input: notes_header + rows)
      == CommandResult { stderr: cell_warning(3) }
    expect scenarios.read_file("q.csv") is some(saved) and saved.contains("cost ¥41\nB,Cable 12")
  })
}

test "a skipped row gets the warning too, but a line break alone gets none" with scenarios {
  rows = """
    A,Lamp,,100,42,10,5,40,30,20,"ask Chen
    by May"
    ,,,,,,,,,,"deposit first,
    then the rest"
    B,Cable,,100,7,10,5,40,30,20,

    """
  with_tool(() => {
    expect run_command("dollar.json", input: notes_header + rows) == CommandResult {
      stdout: quote_header + quoted_lamp + quoted_cable,
      stderr: cell_warning(4),
    }
  })
}

test "a row gets one warning just if a cell has a line break and a comma, wherever that is"
    with scenarios {
  cell = each(Quoted.all)
  with_tool(() => {
    // These are the header, a product's first and later rows, a skipped row and the last one.
    for line in [0, 1, 2, 3, 8] {
      for column in 0..=11 {
        mistakes: List<Mistake> = [:only_a_note(3), :quoted(line, column, cell)]
        _ = run_checked(sloppy_list(mistakes, 0, :undamaged, "\n"))
      }
    }
  })
}
