const heading = "sku,name,moq,from_units,cost_cny\n"

fn listings(text: [u8]) -> List<Listing> {
  var reader = Reader.new(), found = List<Listing>()
  for line in text.split('\n') {
    if reader.add_line(concat([line, "\n"])).finished is some(listing) { found.push(listing) }
  }

  if reader.finish() is some(listing) { found.push(listing) }
  found
}

// Each product's SKU, and the lines that its rows start on.
fn outline(text: Str) -> List<Text> {
  listings(text).map(listing => "{listing.sku()} {listing.rows.map(row => row.line)}")
}

fn refusal(text: [u8]) -> Text {
  _ = listings(text) catch e { return "{e.line}: {e.reason}" }
  "accepted"
}

test "a product's rows repeat its SKU or leave it blank" {
  expect outline(heading + "A,a,1,1,9\nA,a,1,5,8\n,,,9,7\nB,b,1,1,9") == ["A [2, 3, 4]", "B [5]"]
  expect outline(heading + ",,,9,7\nB,b,1,1,9") == [" [2]", "B [3]"]
  expect outline(heading) == []
}

test "only a new SKU with neither a quantity nor a cost is taken for a remark" {
  expect refusal(heading + "A,a,1,1,9\nB,b,1,,\n,,,5,8").starts_with("3: this looks like a remark")
  expect outline(heading + "A,a,1,1,9\nB,b,1,{each("1,", ",9")}\n,,,5,8") == ["A [2]", "B [3, 4]"]
  expect outline(heading + "A,a,1,1,9\n{each("A", "")},by air,,,\n,,,5,8") == ["A [2, 3, 4]"]
  expect outline(heading + "B,b,1,,\nB,,,1,9\n,,,5,8") == ["B [2, 3, 4]"]
  expect outline(heading + ",Lamps,,,\n,,,5,8") == [" [2, 3]"]
}

test "a product is handed over as soon as the next begins" {
  var reader = Reader.new()
  expect reader.add_line(heading).finished is none
  expect reader.add_line("A,a,1,1,9\n").finished is none
  expect reader.add_line("B,b,1,1,9\n").finished is some(listing) and listing.sku() == "A"
}

test "columns are found in any order and case, and the others are dropped" {
  text = "\u{feff}Cost_CNY,备注, SKU ,,name,MOQ,from_units,\r\n8.5,秘密,\u{3000}A ,x,线,,10,y\r\n"
  expect listings(text)[0].rows[0].cells == ["A", "线", "", "10", "8.5", "", "", "", "", "", ""]
}

test "empty rows and notes are passed over" {
  text = "sku,name,moq,from_units,cost_cny,notes\nA,a,1,1,9,\"x\nB, b, 9,\"\n\n,,,,,y\n,,,5,8,"
  expect outline(text) == ["A [2, 6]"]
}

test "a list whose rows can't be told apart is refused" {
  expect refusal("") == "1: the price list is empty"
  expect refusal("sku,name,from_units,cost_cny") == "1: the header has no moq column"
  expect refusal("sku,name,moq,from_units,cost_cny,MOQ") == "1: the header has moq more than once"
  expect refusal(heading + "A,a,1,1,000,9") == "2: the row has 6 cells, but the header has 5"
  expect refusal(heading + "A") == "2: the row has 1 cell, but the header has 5"
  expect refusal(heading + "A,\"a,1,1,9\nB,b,1,1,9") == "2: a quote isn't closed"
  expect refusal(concat([heading, "A,", [0xcf, 0xdf], ",1,1,9"]))
    == "2: the text isn't UTF-8. In Excel, save the list as CSV UTF-8"
  expect refusal(heading + "A,a,1,1,9\nB,b,1,1,9\nA,a,1,5,8")
    == "4: A is also on line 2. Keep a product's rows together"
}

test "a second header is refused even if it lacks columns, but a row may hold a heading or two" {
  expect refusal(heading + "A,a,1,1,9\n货号,Name, MOQ ,from_units,cost_usd")
    == "3: this is a second header. Keep to one, or quote each list by itself"
  expect outline(heading + "SKU,Name,1,1,9") == ["SKU [2]"]
}

test "a second header is reported as one even if it has another number of cells" {
  second = each("sku,name,moq", "sku,name,moq,from_units,cost_cny,notes")
  expect refusal(heading + "A,a,1,1,9\n{second}").starts_with("3: this is a second header")
}

test "a byte-order mark doesn't hide a second header's first word" {
  list = "from_units,cost_cny,sku,name,moq\n1,9,A,a,1\n\u{feff}单价,数量,型号,名称,起订量"
  expect refusal(list).starts_with("3: this is a second header")
}

test "rows that stray quotation marks have joined are refused, whichever the column" {
  columns = Column.all.map(column => Text(column.name)) + ["notes"]
  var first = "A,a,1,1,9,1,1,1,1,1,1,x".split(',').map(cell => Text(cell))
  var last = "B,b,1,1,9,1,1,1,1,1,1,y".split(',').map(cell => Text(cell))
  at = each(0..12)
  first[at] = "\"{first[at]}"
  last[at] = "{last[at]}\""
  between = each("", "\n", ",,,5,8,,,,,,,\n")
  expect refusal("{columns.join(",")}\n{first.join(",")}\n{between}{last.join(",")}")
    .starts_with("2: the cell in column {at + 1} seems to hold other rows")
}

test "a heading may have several lines, but may not swallow a row" {
  expect outline("sku,name,moq,from_units,cost_cny,\"备注\nnotes\"\nA,a,1,1,9,") == ["A [3]"]
  expect refusal("sku,name,moq,from_units,cost_cny,\"notes\nA,a,1,1,9,5\"\nB,b,1,1,9,")
    .starts_with("1: the cell in column 6 seems to hold other rows")
}
