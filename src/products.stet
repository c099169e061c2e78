// Checks one product's rows, and reads their numbers.
import ./numbers { Count, Figure, Percent, Positive }
import ./outlays { Carton }
import ./price_list { Column, Listing, Row }
import ./pricing { Break, Product }

// Why a product can't be quoted. A reason never repeats a cell, which may hold a cost.
pub data Refusal { line: Int, reason: Text }

// This reads 100.0 as well as 100, since some programs export whole numbers that way.
type Whole = Decimal(0)

const carton_columns: List<Column> = [
  :carton_units,
  :carton_kg,
  :carton_length_cm,
  :carton_width_cm,
  :carton_height_cm,
]

// Says whether the row's cell in `column` is this whole number.
pub spec fn has_count(row: Row, column: Column, count: Int) -> Bool {
  Whole.read(row.cell(column)) is some(number) and number.units == count
}

spec fn has_figure(row: Row, column: Column, figure: Figure) -> Bool {
  Figure.read(row.cell(column)) == figure
}

pub spec fn has_break(row: Row, factory: Break) -> Bool {
  has_count(row, :from_units, factory.quantity) and has_figure(row, :cost_cny, factory.cost)
}

spec fn has_carton(row: Row, carton: Carton) -> Bool {
  has_count(row, :carton_units, carton.units)
    and has_figure(row, :carton_kg, carton.kg)
    and has_figure(row, :carton_length_cm, carton.length_cm)
    and has_figure(row, :carton_width_cm, carton.width_cm)
    and has_figure(row, :carton_height_cm, carton.height_cm)
}

// Says whether every row has the first row's cell in `column`, or a blank.
pub spec fn agrees(listing: Listing, column: Column) -> Bool {
  every row in listing.rows {
    row.cell(column) == "" or row.cell(column) == listing.rows[0].cell(column)
  }
}

// Each row is one of the breaks, and each break is on a row.
pub spec fn lists_breaks(listing: Listing, breaks: [Break]) -> Bool {
  breaks.size == listing.rows.size
    and (every row in listing.rows {
      any factory in breaks { has_break(row, factory) }
    })
    and (every factory in breaks {
      any row in listing.rows { has_break(row, factory) }
    })
}

pub spec fn lists_min_order(listing: Listing, min_order: Int) -> Bool {
  first = listing.rows[0]
  agrees(listing, :moq)
    and if first.cell(:moq) == "" { min_order == 1 } else { has_count(first, :moq, min_order) }
}

pub spec fn lists_rebate(listing: Listing, rebate: Percent) -> Bool {
  first = listing.rows[0]
  agrees(listing, :rebate_percent)
    and if first.cell(:rebate_percent) == "" {
      rebate == 0
    } else {
      has_figure(first, :rebate_percent, rebate)
    }
}

// Says whether `carton` is the buyer's, or else the one that all of the rows agree on.
pub spec fn ships_in(listing: Listing, buyers_carton: Carton?, carton: Carton) -> Bool {
  if buyers_carton is some(chosen) { return carton == chosen }
  has_carton(listing.rows[0], carton) and agrees_on_carton(listing)
}

spec fn agrees_on_carton(listing: Listing) -> Bool {
  agrees(listing, :carton_units)
    and agrees(listing, :carton_kg)
    and agrees(listing, :carton_length_cm)
    and agrees(listing, :carton_width_cm)
    and agrees(listing, :carton_height_cm)
}

spec fn is_count(row: Row, column: Column) -> Bool {
  Whole.read(row.cell(column)) is some(number) and number >= 1
}

spec fn is_figure(row: Row, column: Column) -> Bool {
  Figure.read(row.cell(column)) is some(number) and number > 0
}

spec fn has_good_rebate(row: Row, vat: Percent) -> Bool {
  row.cell(:rebate_percent) == ""
    or (Figure.read(row.cell(:rebate_percent)) is some(number) and 0 <= number <= vat)
}

spec fn has_good_breaks(rows: [Row]) -> Bool {
  every i in 0..rows.size {
    is_count(rows[i], :from_units) and is_figure(rows[i], :cost_cny) and every j in 0..i {
      Whole.read(rows[i].cell(:from_units)) != Whole.read(rows[j].cell(:from_units))
    }
  }
}

spec fn has_good_carton(listing: Listing) -> Bool {
  first = listing.rows[0]
  is_count(first, :carton_units)
    and is_figure(first, :carton_kg)
    and is_figure(first, :carton_length_cm)
    and is_figure(first, :carton_width_cm)
    and is_figure(first, :carton_height_cm)
}

pub spec fn is_well_filled(listing: Listing, buyers_carton: Carton?, vat: Percent) -> Bool {
  first = listing.rows[0]
  listing.sku() != ""
    and agrees(listing, :name)
    and agrees(listing, :moq)
    and agrees(listing, :rebate_percent)
    and agrees_on_carton(listing)
    and (first.cell(:moq) == "" or is_count(first, :moq))
    and has_good_rebate(first, vat)
    and has_good_breaks(listing.rows)
    and (buyers_carton is not none or has_good_carton(listing))
}

// If the buyer has a carton for this product, the factory's may be incomplete.
pub fn parse(listing: Listing, buyers_carton: Carton?, vat: Percent) -> Product {
  claim succeeds == is_well_filled(listing, buyers_carton, vat)
  claim if succeeds { lists_breaks(listing, result.breaks) }
  claim if succeeds { lists_min_order(listing, result.min_order) }
  claim if succeeds { ships_in(listing, buyers_carton, result.carton) }
  claim if succeeds { lists_rebate(listing, result.rebate) }

  first = listing.rows[0]
  if listing.sku().is_empty() { fail Refusal { line: first.line, reason: "sku is blank" } }

  check_agreement(listing, [:name, :moq, :rebate_percent])
  check_agreement(listing, carton_columns)
  Product {
    min_order: if first.cell(:moq).is_empty() { 1 } else { read_count(first, :moq) },
    breaks: read_breaks(listing),
    carton: buyers_carton else read_carton(listing),
    rebate: read_rebate(first, vat),
  }
}

// A product's details are on its first row, and the others repeat them or leave them blank. This
// also catches a new product whose SKU was forgotten.
fn check_agreement(listing: Listing, columns: [Column]) {
  claim succeeds == every column in columns { agrees(listing, column) }

  first = listing.rows[0]
  for row in listing.rows[1..] {
    for column in columns {
      cell = row.cell(column)
      if not cell.is_empty() and cell != first.cell(column) {
        fail Refusal { line: row.line, reason: "{column.name} differs from line {first.line}" }
      }
    }
  }
}

fn read_breaks(listing: Listing) -> List<Break> {
  claim succeeds == has_good_breaks(listing.rows)
  claim if succeeds { lists_breaks(listing, result) }

  var breaks = List<Break>(), lines = Map<Int, Int>()
  for at, row in listing.rows {
    invariant breaks.size == at and every i in 0..at { has_break(listing.rows[i], breaks[i]) }
    invariant has_good_breaks(listing.rows[..at])
    invariant every quantity: Int {
      lines.has(quantity) == any factory in breaks { factory.quantity == quantity }
    }

    quantity = read_count(row, :from_units)
    if lines.get(quantity) is some(other) {
      fail Refusal { line: row.line, reason: "from_units is the same as on line {other}" }
    }

    lines[quantity] = row.line
    breaks.push(Break { quantity, cost: read_figure(row, :cost_cny) })
  }

  breaks.sorted_by(factory => factory.quantity)
}

fn read_carton(listing: Listing) -> Carton {
  claim succeeds == has_good_carton(listing)
  claim if succeeds { has_carton(listing.rows[0], result) }

  row = listing.rows[0]
  if carton_columns.all(column => row.cell(column).is_empty()) {
    fail Refusal { line: row.line, reason: "neither the list nor the buyer's file gives a carton" }
  }

  Carton {
    units: read_count(row, :carton_units),
    kg: read_figure(row, :carton_kg),
    length_cm: read_figure(row, :carton_length_cm),
    width_cm: read_figure(row, :carton_width_cm),
    height_cm: read_figure(row, :carton_height_cm),
  }
}

fn read_count(row: Row, column: Column) -> Count {
  if Whole.read(row.cell(column)) is some(number) and number >= 1 { return number.units }
  fail bad_cell(row, column, "a whole number above 0, such as 1000")
}

fn read_figure(row: Row, column: Column) -> Positive {
  if Figure.read(row.cell(column)) is some(number) and number > 0 { return number }
  fail bad_cell(
    row,
    column,
    "a number above 0 and up to 9 billion, with at most 9 places, such as 8.5",
  )
}

// We can't get back more VAT than we paid.
fn read_rebate(row: Row, vat: Percent) -> Percent {
  cell = row.cell(:rebate_percent)
  if cell.is_empty() { return 0 }
  if Figure.read(cell) is some(number) and 0 <= number <= vat { return number }
  limit = vat.text().without_trailing_zeros()
  fail bad_cell(row, :rebate_percent, "a number from 0 to vat_percent, which is {limit}")
}

fn bad_cell(row: Row, column: Column, expected: Str) -> Refusal {
  fault: Text = if row.cell(column).is_empty() { "is blank" } else { "must be {expected}" }
  Refusal { line: row.line, reason: "{column.name} {fault}" }
}
