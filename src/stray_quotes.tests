// In these, a row is sku,name,moq,from_units,cost_cny,notes.
fn judge_name(cell: Str) -> Verdict { judge(cell, 1, 6, true) }
fn judge_note(cell: Str) -> Verdict { judge(cell, 5, 6, false) }

test judge_name {
  "Lamp,1,10,41,secret\nB,Lamp 5"    => :joined_rows
  "Lamp,1,10,41,secret\rB,Lamp 5"    => :joined_rows
  "Lamp,few,some,¥41,secret\nB,Lamp" => :joined_rows  // It has room, though no figures.
  "Lamp,,10,41\nB,Lamp 5"            => :joined_rows  // It has figures, though the first row is short.
  "Lamp,x,10,41\nB,Lamp 5"           => :joined_rows
  "Lamp,1,10,41,12,10,60"            => :one_cell  // One line can't hold two rows.
  "Lamp\n台灯\n220"                  => :one_cell
  "Lamp, white,\nwith USB, 2 m"      => :doubtful
}

test judge_note {
  "note\nB,Lamp,1,10,44,size 5"             => :joined_rows
  "\n\nB,Lamp,1,10,44,"                     => :joined_rows
  "a note\nof two lines\n,,,50,ask,size 5"  => :joined_rows
  "note\nB,Lamp,few,10,44,size 5"           => :joined_rows
  "note\nB,Lamp,few,10,ask,size 5"          => :doubtful
  "note\nB,Lamp,1,10,44"                    => :doubtful
  "one,1,2,3,4,5,6\ntwo"                    => :doubtful
  "carton\n60,40,40"                        => :doubtful
  "colors\nred,green,blue,black,white,gray" => :doubtful
  "sizes\n36, 37, 38, 39, 40, 41"           => :doubtful
  "ask\n1,000 at 3.1, 2,000 at 3, 5,000 at" => :doubtful
  "minimum\n1,000"                          => :doubtful
  "red, green, blue, black, white, gray, pink\nsmall, medium, large, huge, vast" => :doubtful
  "ask Chen\nby May"                        => :one_cell
  "ask Chen, by May"                        => :one_cell
}

test "a note in another column has room if its lines fill out two rows" {
  expect judge("note,A,a,1,10,41\nsize 5", 0, 6, false) == :joined_rows
  expect judge("a note\nof two lines,1,10,41\nB,b,size 5", 2, 6, false) == :joined_rows
  expect judge("note,10,41\nB,b,size 5", 2, 6, false) == :doubtful
  expect judge("note,1,10,41\nb,size 5", 2, 6, false) == :doubtful
}

// A row has at least five cells.
test "joined rows never pass for one cell, whatever they hold" (
  first: [Text; 5],
  between: Text,
  last: [Text; 5],
  is_read: Bool,
) {
  at = each(0..5)
  ending = first[at..].map(cell => cell.replace("\n", "").replace("\r", ""))
  start = last[..at + 1].map(cell => cell.replace("\n", "").replace("\r", ""))
  found = judge("{ending.join(",")}\n{between}{start.join(",")}", at, 5, is_read)
  expect found == :joined_rows or (found == :doubtful and not is_read)
}
