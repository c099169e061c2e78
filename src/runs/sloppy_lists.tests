// Makes price lists with the mistakes that people make in filling them in, and in editing the CSV.
import ./list_model { cell_break }

const note = "\"SECRET, ask Chen{cell_break}or Li\""

// The example's buyer has a carton for PB-310.
const good_rows = [
  "sku,name,moq,from_units,cost_cny,carton_units,carton_kg,carton_length_cm,carton_width_cm,carton_height_cm,rebate_percent,notes",
  "A,Cable,500,500,3.2,240,9.6,45,35,30,13,SECRET",
  ",,,5000,2.85,,,,,,,",
  ",,,1000,3.9,,,,,,,SECRET",
  "B,Lamp,100,50,41,12,10.8,62,48,40,9,",
  "B,Lamp,100,500,38.5,12,10.8,62,48,40,9,SECRET",
  "PB-310,Power bank,,200,152,40,17.2,40,30,22,,SECRET",
  ",,,1000,145,,,,,,,",
  "D,Fan,1,1,60,4,8,50,50,40,0,SECRET",
]

const fillings = ["", " ", "0", "-1", "7", " 500 ", "2.5", "1e2", "ask", "¥8", `"1,000"`, "A", "B"]
const note_column = 11

// What a cell in quotation marks may hold. None of these looks enough like rows to stop a run.
pub table Quoted | text: Str {
  both           | "red, blue{cell_break}green"
  break_first    | "{cell_break},red"
  break_last     | "red,{cell_break}"
  lone_cr        | "red\rblue, green"
  only_a_break   | "red{cell_break}blue"
  only_a_comma   | "red, blue"
  chinese_comma  | "红，蓝{cell_break}绿"
}

pub type Line = Int where 0 <= it <= 8
pub type Row = Line where it >= 1
pub type Column = Int where 0 <= it <= note_column
pub type Filling = Int where 0 <= it < fillings.size

// After these, the list is still valid CSV with a row on each line.
pub type Mistake =
  | fill(Row, Column, Filling)
  | quoted(Line, Column, Quoted)
  | long_note(Row)
  | only_a_note(Row)
  | swap(Row, Row)
  | overwrite(Row, Row)

pub type Slip =
  | opening_quote(Line, Column)
  | closing_quote(Line, Column)
  | extra_comma(Line, Column)
  | lost_comma(Line, Column)
  | lost_line_break(Line)
  | blank_line(Line)

// Two slips would seldom be quotation marks in one column, so `joined` is a case of its own.
pub type Damage = undamaged | slips(Slip, Slip?) | joined(Line, Line, Column)

// `turn` moves the columns round, so that any of them may come first.
pub fn sloppy_list(mistakes: [Mistake], turn: Column, damage: Damage, line_ending: Str) -> Text {
  var rows = good_rows.map(row => row.split(',').map(cell => Text(cell)))
  for mistake in mistakes {
    match mistake {
      :fill(row, column, filling) => rows[row][column] = fillings[filling]
      :quoted(line, column, cell) => rows[line][column] = "\"{cell.text}\""
      :long_note(row) => rows[row][note_column] = note
      :only_a_note(row) => rows[row] = List.filled(note_column, Text("")) + [note]
      :swap(one, other) => rows.swap(one, other)
      :overwrite(row, source) => rows[row] = copy rows[source]
    }
  }

  // From here on, each cell is followed by its comma or its line ending.
  var lines = rows.map(row => (row[turn..] + row[..turn]).map(cell => (cell, Text(","))))
  for edit line in lines { line[note_column].1 = line_ending }
  for slip in slips_in(damage) {
    match slip {
      :opening_quote(line, column) => lines[line][column].0.insert(0, "\"")
      :closing_quote(line, column) => lines[line][column].0.add("\"")
      :extra_comma(line, column) => lines[line][column].0.add(",")
      :lost_comma(line, column) => if column < note_column { lines[line][column].1 = "" }
      :lost_line_break(line) => lines[line][note_column].1 = ""
      :blank_line(line) => lines[line][note_column].1.add(line_ending)
    }
  }

  lines.flat_map(line => line.map(((cell, after)) => cell + after)).join("")
}

// The headings that a factory may give the good list's columns.
pub table Wording | headings: Str {
  ours            | good_rows[0]
  chinese         | "型号,名称,起订量,数量,单价,装箱数,毛重,长,宽,高,退税率,备注"
  english         | "Item,Description,Min. order, Qty ,Price (13% VAT),Pcs,GW,L,W,H,Refund,Remarks"
  russian         | "Код,Товар,Минимум,Объём,Цена,Штук,Вес,Длина,Ширина,Высота,Возврат,Прочее"
}

// The good list, with another header above `line`, as if that began another page or file. From
// there on the columns are swapped. A file may begin with a byte-order mark.
pub fn with_second_header(
  line: Row,
  wording: Wording,
  swaps: [(Column, Column)],
  has_mark: Bool,
  is_upper: Bool,
) -> Text {
  header = if is_upper { wording.headings.upper_ascii() } else { Text(wording.headings) }
  var rest = [header] + good_rows[line..].map(row => Text(row))
  for edit row in rest {
    var cells = row.split(',').map(cell => Text(cell))
    for (one, other) in swaps { cells.swap(one, other) }
    row = cells.join(",")
  }

  mark = if has_mark { "\u{feff}" } else { "" }
  "{good_rows[..line].join("\n")}\n{mark}{rest.join("\n")}\n"
}

// The good list, with these cells for the quantity and the cost on `line`.
pub fn with_break(line: Row, turn: Column, quantity: Str, cost: Str) -> Text {
  var rows = good_rows.map(row => row.split(',').map(cell => Text(cell)))
  rows[line][3] = quantity
  rows[line][4] = cost
  rows.map(row => (row[turn..] + row[..turn]).join(",")).join("\n")
}

// None of these has a quantity or a cost. The last two are skipped.
table Remark | row: Str {
  bare       | "by air from here,,,,,,,,,,,"
  spaced     | " 空运 ,,, ,\u{3000},,,,,,,"
  worded     | "Remark,new mould from here,,,,,,,,,,SECRET"
  detailed   | "New carton,,500,,,24,9,45,35,30,9,"
  note       | ",,,,,,,,,,,ask Chen"
  empty_line | ""
}

// `count` copies of a remark, which go below `line`. A merged cell may be exported on each row.
pub data Insertion { line: Line, remark: Remark, count: Copies }
type Copies = Int where 1 <= it <= 2

pub fn with_remarks(insertions: [Insertion]) -> Text {
  var list = ""
  for line, row in good_rows {
    list.add("{row}\n")
    for insertion in insertions {
      if insertion.line == line { list.add("{insertion.remark.row}\n".repeat(insertion.count)) }
    }
  }

  list
}

fn slips_in(damage: Damage) -> List<Slip> {
  match damage {
    :undamaged => []
    :slips(slip, none) => [slip]
    :slips(slip, some(other)) => [slip, other]
    :joined(one, other, column) => [
      :opening_quote(min(one, other), column),
      :closing_quote(max(one, other), column),
    ]
  }
}

// A row that loses one comma and gains another is a good row with other text in its cells. If that
// puts a note in the name, it's the same as typing it there.
pub fn Damage.moves_a_comma(self) -> Bool {
  slips = slips_in(self)
  slips.any(slip => {
    slip is :lost_comma(line, _) and slips.any(other => other is :extra_comma(at, _) and at == line)
  })
}
