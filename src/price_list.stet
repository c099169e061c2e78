// Reads the factory's CSV a line at a time, and gathers each product's rows. Only the cells in the
// columns below are kept, so notes are never passed on.
import csv
import system
import unicode
import ./stray_quotes

pub table Column   | is_required: Bool {
  sku              | true
  name             | true
  moq              | true
  from_units       | true
  cost_cny         | true
  carton_units     | false
  carton_kg        | false
  carton_length_cm | false
  carton_width_cm  | false
  carton_height_cm | false
  rebate_percent   | false
}

// `cells` has one trimmed cell for each Column, which is empty if the list lacks that column.
pub type Row { pub readonly line: Int, cells: List<Text> } where cells.size == Column.all.size

pub fn Row.cell(self, column: Column) -> Str { @cells[Int(column)] }

// A remark or a title in the `sku` column has no quantity and no cost.
fn Row.is_remark(self) -> Bool {
  not @cell(:sku).is_empty() and @cell(:from_units).is_empty() and @cell(:cost_cny).is_empty()
}

// One product's rows, as they were written.
pub type Listing { pub readonly rows: List<Row> } where rows.size > 0
  // Remarks alone never take a row that has no SKU, since that may belong to the product above.
  claim every at in 1..@rows.size {
    if @rows[at].cell(:sku) == "" { not are_remarks(@rows[..at]) }
  }

// Says whether each row has something in the `sku` column, but no quantity and no cost.
spec fn are_remarks(rows: [Row]) -> Bool {
  every row in rows {
    row.cell(:sku) != "" and row.cell(:from_units) == "" and row.cell(:cost_cny) == ""
  }
}

pub fn Listing.sku(self) -> Str { @rows[0].cell(:sku) }

pub fn Listing.line(self) -> Int { @rows[0].line }

// A fault after which we can't tell which rows belong to which product, so reading has to stop.
pub data Unreadable { line: Int, reason: Text }

// `positions` says where each Column is among a row's `width` cells.
type Header { width: Int, positions: List<Int?> } where positions.size == Column.all.size

pub type Reader {
  records: csv.LineReader,
  header: Header? = none,
  current: Listing? = none,
  first_lines: Map<Text, Int> = Map(),  // Where each SKU so far began.
}
  claim if @current is some(listing) { @first_lines.has(listing.sku()) }

pub fn Reader.new() -> Reader {
  var records = csv.line_reader(',')
  records.max_row_bytes = system.no_limit
  Reader { records }
}

pub fn Reader.has_seen(self, sku: Str) -> Bool { @first_lines.has(sku) }

// What came of adding a line: the product that it finished, and anything to warn of.
pub data Outcome {
  finished: Listing? = none,
  doubtful_line: Int? = none,  // Where a row began, if it has a cell that may hide other rows.
  // The position of a heading that may be a misspelled rebate_percent.
  ignored_rebate: Int? = none,
}

// Says whether `row` was given to the right product, and no other row was lost. A product is only
// `finished` by a row of one that's new to the list, so it can't have more rows further down.
spec fn Reader.has_added(self, before: Reader, row: Row, finished: Listing?) -> Bool {
  sku = row.cell(:sku)
  if every cell in row.cells { cell == "" } {
    finished is none and @current == before.current
  } else if before.current is some(earlier) and (sku == "" or sku == earlier.sku()) {
    finished is none and @current is some(listing) and listing.rows == earlier.rows + [row]
  } else {
    finished == before.current
      and not before.has_seen(sku)
      and @current is some(listing)
      and listing.rows == [row]
  }
}

// Says whether the CSV record that has just ended became the header, or else a row.
spec fn Reader.has_taken_record(self, before: Reader, finished: Listing?) -> Bool {
  cells = @records.row
  match before.header {
    none => finished is none
      and @current == before.current
      and @header is some(header)
      and header.is_read_from(cells)
    some(header) => header.read_row(cells, @records.line) returns row
      and header.gives(row, cells)
      and not row.has_other_headings()
      and @has_added(before, row, finished)
  }
}

spec fn has_doubtful_cell(cells: [Text]) -> Bool {
  any cell in cells { stray_quotes.may_hold_rows(cell) }
}

// Takes a line with its ending. A line that begins a new product finishes the one before.
pub fn Reader.add_line(edit self, line: [u8]) -> Outcome {
  claim if succeeds {
    (csv.LineReader.add_line returned :row and @has_taken_record(old self, result.finished))
      or (csv.LineReader.add_line returned :need_input
        and result.finished is none
        and @current == old @current)
  }

  // Every record with a cell that may hold other rows is marked with its first line, and no other
  // is.
  claim if succeeds {
    if csv.LineReader.add_line returned :row and has_doubtful_cell(@records.row) {
      result.doubtful_line == @records.line
    } else {
      result.doubtful_line is none
    }
  }

  claim if old @header is not none { @header == old @header }
  claim every sku, _ in old @first_lines { @first_lines.has(sku) }

  step = @records.add_line(line)
  if not @has_record(step) { return Outcome {} }

  header = @header else return @add_header()
  row = header.read_unless_header(@records.row, @records.line)
    else fail second_header(@records.line)
  doubtful_line = header.check_quotes(@records.row, @records.line)
  Outcome { finished: @add_row(row), doubtful_line }
}

// Returns the last product, once every line has been added.
pub fn Reader.finish(edit self) -> Listing? {
  claim if succeeds { result == old @current }

  step = @records.end()
  if @has_record(step) { panic("add_line returns every whole record") }
  if @header is none {
    fail Unreadable { line: 1, reason: "the price list is empty" }
  }

  @current.take()
}

fn Reader.has_record(self, step: csv.LineResult) -> Bool {
  reason: Text = match step {
    :row => return true
    :need_input => return false
    :invalid(:invalid_utf8) => "the text isn't UTF-8. In Excel, save the list as CSV UTF-8"
    :invalid(kind) => "{kind.message()}"
  }

  fail Unreadable { line: @records.error_line(), reason }
}

// Takes the CSV record that has just ended for the list's header.
fn Reader.add_header(edit self) -> Outcome {
  header = read_header(@records.row, @records.line)
  doubtful_line = header.check_quotes(@records.row, @records.line)
  ignored_rebate = header.find_ignored_rebate(@records.row)
  @header = header
  Outcome { doubtful_line, ignored_rebate }
}

fn Reader.add_row(edit self, take row: Row) -> Listing? {
  claim if succeeds { @has_added(old self, row, result) }

  if row.cells.all(cell => cell.is_empty()) { return none }

  // A spreadsheet exports merged cells as blanks, so a row with no SKU continues the product above.
  sku = row.cell(:sku)
  if edit @current is some(listing) and (sku.is_empty() or sku == listing.sku()) {
    // Searching from the end passes over each row at most once, however long the product is.
    if sku.is_empty() and listing.rows.find_last_where(above => not above.is_remark()) is none {
      fail Unreadable {
        line: listing.line(),
        reason: "this looks like a remark, so we can't tell whose row is below it. Remove the remark, or give the row below its SKU",
      }
    }

    listing.rows.push(row)
    return none
  }

  // The earlier rows have been quoted already, and these may contradict that quote.
  if @first_lines.get(sku) is some(first) {
    fail Unreadable {
      line: row.line,
      reason: "{sku} is also on line {first}. Keep a product's rows together",
    }
  }

  @first_lines[sku] = row.line
  replace(edit @current, Listing { rows: [row] })
}

// Says whether each column's position is that of the one heading that names it.
spec fn Header.is_read_from(self, headings: [Text]) -> Bool {
  @width == headings.size and every column: Column {
    every at in 0..headings.size {
      (unicode.trim(headings[at]).lower_ascii() == column.name) == (@positions[Int(column)] == at)
    }
  }
}

// Says whether `row` has, for each column, the cell that's under its heading.
spec fn Header.gives(self, row: Row, cells: [Text]) -> Bool {
  cells.size == @width and every column: Column {
    match @positions[Int(column)] {
      some(at) => 0 <= at < cells.size and row.cell(column) == unicode.trim(cells[at])
      none => row.cell(column) == ""
    }
  }
}

fn read_header(cells: [Text], line: Int) -> Header {
  claim if succeeds { result.is_read_from(cells) }

  names = cells.map(cell => unicode.trim(cell).lower_ascii())
  positions = Column.all.map(column => {
    found = names.count(name => name == column.name)
    if found > 1 {
      fail Unreadable { line, reason: "the header has {column.name} more than once" }
    }

    if found == 0 and column.is_required {
      fail Unreadable { line, reason: "the header has no {column.name} column" }
    }

    names.find_where(name => name == column.name)
  })

  Header { width: cells.size, positions }
}

// If the list has no rebate_percent, this finds the first heading that mentions a rebate.
fn Header.find_ignored_rebate(self, headings: [Text]) -> Int? {
  if @positions[Int(Column.rebate_percent)] is not none { return none }
  headings.find_where(heading => mentions_rebate(heading))
}

fn mentions_rebate(heading: Str) -> Bool {
  heading.lower_ascii().contains("rebate") or heading.contains("退税")
}

// Fails if stray quotation marks have joined rows, and returns `line` if they only may have.
fn Header.check_quotes(self, cells: [Text], line: Int) -> Int? {
  claim if succeeds {
    if has_doubtful_cell(cells) { result == line } else { result is none }
  }

  // Most rows have no comma in any cell, and it's quicker to see that than to judge each one.
  if not cells.any(cell => cell.has(',')) { return none }

  var is_doubtful = false
  for position, cell in cells {
    match stray_quotes.judge(cell, position, @width, @positions.has(position)) {
      :one_cell => {}
      :doubtful => is_doubtful = true
      :joined_rows => fail Unreadable {
        line,
        reason: "the cell in column {position + 1} seems to hold other rows. Look for a stray quotation mark, or put the cell on one line",
      }
    }
  }

  if is_doubtful { line } else { none }
}

fn Header.read_row(self, cells: [Text], line: Int) -> Row {
  claim if succeeds { @gives(result, cells) }

  // A stray or missing comma would move a cost or a note into another column.
  if cells.size != @width {
    fail Unreadable {
      line,
      reason: "the row has {cells.size.with_noun("cell", "cells")}, but the header has {@width}",
    }
  }

  Row {
    line,
    cells: @positions.map(position => if position is some(at) {
      Text(unicode.trim(cells[at]))
    } else {
      ""
    }),
  }
}

// Returns none if the cells are a second header, in our words or in any others.
fn Header.read_unless_header(self, cells: [Text], line: Int) -> Row? {
  // This comes first, since a second header may have another number of cells. `read_row` would
  // report that, and not the header.
  if has_our_headings(cells) { return none }

  // Other words can only be judged by the columns that they're in.
  row = @read_row(cells, line)
  if row.has_other_headings() { none } else { row }
}

// A name or a note could be a word such as MOQ, but three cells in one row wouldn't be.
fn has_our_headings(cells: [Text]) -> Bool {
  headings = cells.count(cell => {
    word = unicode.trim(cell)
    Column.all.any(column => word.equals_no_case_ascii(column.name))
  })

  headings >= 3
}

// A header in any language has different words over the quantity and the cost. A product's row has
// numbers there, or the same word in both, such as 面议.
fn Row.has_other_headings(self) -> Bool {
  quantity = word_in(@cell(:from_units)) else return false
  word_in(@cell(:cost_cny)) is some(cost) and cost != quantity
}

// Returns the cell's text if that begins with a letter. A list that was joined on below another may
// begin with a byte-order mark.
fn word_in(cell: Str) -> Str? {
  text = unicode.trim(cell.trim_prefix("\u{feff}"))
  (first, _) = try text.bytes.decode_char(0)
  if unicode.is_letter(first) { text } else { none }
}

// The rows below another header may have other columns, or belong to the product above it.
fn second_header(line: Int) -> Unreadable {
  Unreadable { line, reason: "this is a second header. Keep to one, or quote each list by itself" }
}
