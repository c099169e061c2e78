// A slow, plain reading of a price list, which says what a run has to print however the list is
// damaged. It takes each line for a row, so no stray quotation mark can hide one from it. Of the
// program's code it uses only `pricing.quote` and `promises.apply`, which have their own proofs and
// models.
import csv
import unicode
import server/scenarios { CommandResult }
import ../buyers { Buyer }
import ../numbers { Count, Figure, Money, Percent, Positive }
import ../outlays { Carton }
import ../pricing { Break, Product }
import ../promises

// This stands for a line break that really is inside a cell.
pub const cell_break = "¶"

const required = ["sku", "name", "moq", "from_units", "cost_cny"]

const carton_columns = [
  "carton_units", "carton_kg", "carton_length_cm", "carton_width_cm", "carton_height_cm",
]

const optional: List<Str> = carton_columns[..] + ["rebate_percent"]

data Row { line: Int, cells: Map<Text, Text> }

fn Row.get(self, column: Str) -> Text { @cells.get(column) else "" }

// Each product's rows, as far as the line at which a run has to stop, if there is one. If that line
// isn't CSV by itself, it may begin a cell of several lines, for which a warning will do.
data Reading {
  products: List<List<Row>>,
  warned_lines: List<Int> = [],
  broken_line: Int? = none,
  may_be_joined: Bool = false,
}

fn cells_of(line: [u8]) -> List<Text>? {
  text = try line.utf8()
  [cells] = (csv.rows(text, ',') catch _ { return none }) else return none
  cells.map(cell => cell.replace(cell_break, "\n"))
}

fn is_only_a_remark(rows: [Row]) -> Bool {
  rows[0].get("sku") != "" and rows.all(row => row.get("from_units") + row.get("cost_cny") == "")
}

// A file that's joined on below another may bring its byte-order mark along.
fn is_second_header(row: Row) -> Bool {
  words = ["from_units", "cost_cny"].map(
    column => Text(unicode.trim(row.get(column).trim_prefix("\u{feff}")))
  )
  words[0] != words[1]
    and words.all(word => word.char_list().first() is some(first) and unicode.is_letter(first))
}

fn read_list(list: [u8]) -> Reading {
  var names = List<Text>(), products = List<List<Row>>(), next_line = 1
  var warned_lines = List<Int>()
  for line in list.replace("\r\n", "\n").split('\n') {
    start = next_line
    broken = Reading { products, broken_line: start }
    next_line += 1 + line.utf8_lossy().count(cell_break)
    if line.is_empty() { continue }

    written = cells_of(line) else return Reading { ..broken, may_be_joined: true }
    if written.any(cell => cell.contains(",") and cell.replace("\r", "\n").contains("\n")) {
      warned_lines.push(start)
    }

    cells = written.map(cell => Text(unicode.trim(cell)))
    if names.is_empty() {
      names = cells.map(cell => cell.lower_ascii())
      if required.any(column => names.count(name => name == column) != 1) { return broken }
      if optional.any(column => names.count(name => name == column) > 1) { return broken }
      continue
    }

    if cells.size != names.size { return broken }
    var row = Row { line: start, cells: Map() }
    for at, name in names {
      if required.has(name) or optional.has(name) { row.cells[name] = cells[at] }
    }

    if is_second_header(row) { return broken }

    sku = row.get("sku")
    if row.cells.all((_, cell) => cell.is_empty()) { continue }
    if sku.is_empty() and products.last() is some(above) and is_only_a_remark(above) {
      return Reading { products, broken_line: above[0].line }
    }

    if edit products.last() is some(rows) and (sku.is_empty() or sku == rows[0].get("sku")) {
      rows.push(row)
    } else if products.any(rows => rows[0].get("sku") == sku) {
      return broken
    } else {
      products.push([row])
    }
  }

  Reading { products, warned_lines, broken_line: if names.is_empty() { 1 } else { none } }
}

fn count_of(cell: Str) -> Count? {
  number = try Whole.read(cell)
  Count.of(number.units)
}

type Whole = Decimal(0)

fn figure_of(cell: Str) -> Positive? { Positive.of(try Figure.read(cell)) }

fn agree(rows: [Row], columns: [Str]) -> Bool {
  columns.all(column => rows.all(row => ["", rows[0].get(column)].has(row.get(column))))
}

fn factory_carton(rows: [Row]) -> Carton? {
  Carton {
    units: try count_of(rows[0].get("carton_units")),
    kg: try figure_of(rows[0].get("carton_kg")),
    length_cm: try figure_of(rows[0].get("carton_length_cm")),
    width_cm: try figure_of(rows[0].get("carton_width_cm")),
    height_cm: try figure_of(rows[0].get("carton_height_cm")),
  }
}

// A product's rows in the quote, with four places in each price, or none if it has to be left out.
fn quoted_rows(rows: [Row], buyer: Buyer) -> List<List<Text>>? {
  (sku, name, moq) = (rows[0].get("sku"), rows[0].get("name"), rows[0].get("moq"))
  if sku.is_empty() or not agree(rows, ["name", "moq"]) { return none }
  if not agree(rows, optional) { return none }

  var breaks = List<Break>()
  for row in rows {
    quantity = try count_of(row.get("from_units"))
    if breaks.any(other => other.quantity == quantity) { return none }
    smaller = breaks.count(other => other.quantity < quantity)
    breaks.insert(smaller, Break { quantity, cost: try figure_of(row.get("cost_cny")) })
  }

  carton: Carton = buyer.cartons.get(sku) else try factory_carton(rows)
  min_order = if moq.is_empty() { breaks[0].quantity } else { try count_of(moq) }
  written = rows[0].get("rebate_percent")
  rebate: Percent = if written.is_empty() { 0 } else { try Percent.of(try Figure.read(written)) }
  if rebate > buyer.terms.route.vat { return none }

  product = Product { min_order, breaks, carton, rebate }
  var tiers = try pricing.quote(product, buyer.terms)
  if buyer.promised_prices.get(sku) is some(promised) {
    tiers = promises.apply(promised, tiers, product, buyer.terms)
  }

  tiers.map(tier => [
    sku,
    name,
    "{carton.units}",
    "{tier.cartons}",
    "{i128(tier.cartons) * carton.units}",
    tier.price.text(),
    buyer.currency,
  ])
}

fn printed_rows(stdout: Str) -> List<List<Text>> {
  rows = csv.rows(stdout, ',') catch e { panic("the quote isn't CSV: {e}") }
  rows[1..].map(row => {
    var cells = row.map(cell => csv.unescape_formula(cell))
    cells[5] = (Money.read(cells[5]) else panic("a price is a number")).text()
    cells
  })
}

// The lines that were said to begin a row with a cell that may hold others.
fn warned_lines_in(stderr: Str) -> List<Int> {
  stderr.lines().filter_map(message => {
    (start, rest) = message.cut_text(": warning: a cell in this row has a line break and a comma")
    _ = try rest
    start.trim_prefix("export-quote: line ").to_int()
  })
}

// Each product is either quoted from all of its rows, or named on standard error. If a line is
// broken, that only goes for the products that are known to have ended before it.
pub fn check_run(list: [u8], buyer: Buyer, outcome: CommandResult) {
  reading = read_list(list)
  open = if reading.broken_line is none { 0 } else { 1 }
  var expected = List<List<Text>>(), left_out = 0
  for rows in reading.products.first_items(max(reading.products.size - open, 0)) {
    if quoted_rows(rows, buyer) is some(quoted) {
      expected.append(quoted)
    } else {
      left_out += 1
      sku = rows[0].get("sku")

      // A message escapes control characters, so a SKU that has one is only counted.
      if not sku.chars.any(letter => letter.is_unsafe_to_print()) {
        expect outcome.stderr.contains("so \"{sku}\" is left out\n")
      }
    }
  }

  printed = printed_rows(outcome.stdout)
  match reading.broken_line {
    none => {
      expect outcome.exit_code == min(left_out, 1)
      expect outcome.stderr.count(" is left out\n") == left_out
      expect warned_lines_in(outcome.stderr) == reading.warned_lines
      expect printed == expected
    }
    some(line) if reading.may_be_joined and warned_lines_in(outcome.stderr).has(line) =>
      expect printed.first_items(expected.size) == expected
    some(_) => {
      expect outcome.exit_code == 2
      expect outcome.stderr.ends_with("The quote is unfinished, so don't send it\n")
      expect printed == expected
    }
  }
}
