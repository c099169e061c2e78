// Tells a cell of several lines from rows that two stray quotation marks have joined into a cell.
// Both are valid CSV, and the joined row even has the right number of cells if the marks are in the
// same column. So all that we can go by is what the cell holds.
import ./numbers { Figure }

// A doubtful cell can't be told from a real note or name, so it's accepted with a warning.
pub type Verdict = one_cell | doubtful | joined_rows

const line_breaks = ascii_set("\r\n")

// Says whether a cell has both a line break and a comma, as it must to hold other rows.
pub spec fn may_hold_rows(cell: Str) -> Bool {
  cell.has(',') and (cell.has('\n') or cell.has('\r'))
}

// `cell` is at `position` in a row of `width` cells. If we read its column, it may reach the buyer
// or decide a price, so either sign is enough to refuse it.
pub fn judge(cell: Str, position: Int, width: Int, is_read: Bool) -> Verdict {
  claim (result is :one_cell) == not may_hold_rows(cell)

  if not cell.has(',') or cell.find_in(line_breaks) is none { return :one_cell }

  lines = cell.split_in(line_breaks).list()
  verdict(is_read, has_room_for_rows(lines, position, width), figure_count(lines))
}

// A row has at least two figures, a quantity and a cost. So do many notes, as in 1,000.
table verdict(is_read: Bool, has_room: Bool, figures: Int) -> Verdict {
  true  | false | 0..=1 => :doubtful
  true  | _     | _     => :joined_rows
  false | false | _     => :doubtful
  false | true  | 0..=1 => :doubtful
  false | true  | _     => :joined_rows
}

// A joined cell has the rest of one row on one line, and the start of another on a later line.
fn has_room_for_rows(lines: [Str], position: Int, width: Int) -> Bool {
  ending = lines.find_where(line => line.count(",") >= width - 1 - position) else return false
  lines[ending + 1..].any(line => line.count(",") >= position)
}

// Counts what rows have and sentences don't: numbers and blanks that are set off by commas alone.
fn figure_count(lines: [Str]) -> Int {
  lines.filter(line => line.has(',')).sum(line => {
    parts = line.split(',').list()
    parts.count(part => Figure.read(part) is not none)
      + parts[1..parts.size - 1].count(part => part.is_empty())
  })
}
