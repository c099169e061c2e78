// Checks one product's rows, and reads their numbers.
import ./costing { Carton, Count, Figure, Positive }
import ./price_list { Column, Listing, Row }
import ./pricing { Break, Product }

// Why a product can't be quoted. A reason never repeats a cell, which may hold a cost.
pub data Refusal { line: Int, reason: Text }

// This reads 100.0 as well as 100, since some programs export whole numbers that way.
type Whole = Decimal(0)

const carton_columns: List<Column> = [
  :carton_units,
  :carton_kg,
  :carton_length_cm,
  :carton_width_cm,
  :carton_height_cm,
]

// If the buyer has a carton for this product, the factory's isn't read.
pub fn parse(listing: Listing, buyers_carton: Carton?) -> Product {
  first = listing.rows[0]
  if listing.sku().is_empty() { fail Refusal { line: first.line, reason: "sku is blank" } }

  check_agreement(listing, [:name, :moq])
  Product {
    min_order: if first.cell(:moq).is_empty() { 1 } else { read_count(first, :moq) },
    breaks: read_breaks(listing),
    carton: buyers_carton else read_carton(listing),
  }
}

// A product's details are on its first row, and the others repeat them or leave them blank. This
// also catches a new product whose SKU was forgotten.
fn check_agreement(listing: Listing, columns: [Column]) {
  first = listing.rows[0]
  for row in listing.rows[1..] {
    for column in columns {
      cell = row.cell(column)
      if not cell.is_empty() and cell != first.cell(column) {
        fail Refusal { line: row.line, reason: "{column.name} differs from line {first.line}" }
      }
    }
  }
}

fn read_breaks(listing: Listing) -> List<Break> {
  var breaks = List<Break>(), lines = Map<Int, Int>()
  for row in listing.rows {
    quantity = read_count(row, :from_units)
    if lines.get(quantity) is some(other) {
      fail Refusal { line: row.line, reason: "from_units is the same as on line {other}" }
    }

    lines[quantity] = row.line
    breaks.push(Break { quantity, cost: read_figure(row, :cost_cny) })
  }

  breaks.sorted_by(factory => factory.quantity)
}

fn read_carton(listing: Listing) -> Carton {
  check_agreement(listing, carton_columns)
  row = listing.rows[0]
  if carton_columns.all(column => row.cell(column).is_empty()) {
    fail Refusal { line: row.line, reason: "neither the list nor the buyer's file gives a carton" }
  }

  Carton {
    units: read_count(row, :carton_units),
    kg: read_figure(row, :carton_kg),
    length_cm: read_figure(row, :carton_length_cm),
    width_cm: read_figure(row, :carton_width_cm),
    height_cm: read_figure(row, :carton_height_cm),
  }
}

fn read_count(row: Row, column: Column) -> Count {
  if Whole.read(row.cell(column)) is some(number) and number >= 1 { return number.units }
  fail bad_cell(row, column, "a whole number above 0, such as 1000")
}

fn read_figure(row: Row, column: Column) -> Positive {
  if Figure.read(row.cell(column)) is some(number) and number > 0 { return number }
  fail bad_cell(
    row,
    column,
    "a number above 0 and up to 9 billion, with at most 9 places, such as 8.5",
  )
}

fn bad_cell(row: Row, column: Column, expected: Str) -> Refusal {
  fault: Text = if row.cell(column).is_empty() { "is blank" } else { "must be {expected}" }
  Refusal { line: row.line, reason: "{column.name} {fault}" }
}
