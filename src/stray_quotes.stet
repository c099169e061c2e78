// Tells a cell of several lines from rows that two stray quotation marks have joined into a cell.
// Both are valid CSV, and the joined row even has the right number of cells if the marks are in the
// same column. So all that we can go by is what the cell holds.
import ./costing { Figure }

const line_breaks = ascii_set("\r\n")

// Says whether `cell`, at `position` in a row of `width` cells, has swallowed other cells. If we
// read its column, it may reach the buyer or decide a price, so either sign is enough.
pub fn has_joined_rows(cell: Str, position: Int, width: Int, is_read: Bool) -> Bool {
  if cell.find_in(line_breaks) is none { return false }

  lines = cell.split_in(line_breaks).list()
  has_room = has_room_for_rows(lines, position, width)
  has_figures = figure_count(lines) >= 2  // A row has at least a quantity and a cost.
  if is_read { has_room or has_figures } else { has_room and has_figures }
}

// A joined cell has the rest of one row on one line, and the start of another on a later line.
fn has_room_for_rows(lines: [Str], position: Int, width: Int) -> Bool {
  ending = lines.find_where(line => line.count(",") >= width - 1 - position) else return false
  lines[ending + 1..].any(line => line.count(",") >= position)
}

// Counts what rows have and sentences don't: numbers and blanks that are set off by commas alone.
fn figure_count(lines: [Str]) -> Int {
  lines.filter(line => line.has(',')).sum(line => {
    parts = line.split(',').list()
    parts.count(part => Figure.read(part) is not none)
      + parts[1..parts.size - 1].count(part => part.is_empty())
  })
}
