// In these, a row is sku,name,moq,from_units,cost_cny,notes.
fn is_joined_name(cell: Str) -> Bool { has_joined_rows(cell, 1, 6, true) }
fn is_joined_note(cell: Str) -> Bool { has_joined_rows(cell, 5, 6, false) }

test is_joined_name {
  "Lamp,1,10,41,secret\nB,Lamp 5"    => true
  "Lamp,1,10,41,secret\rB,Lamp 5"    => true
  "Lamp,few,some,¥41,secret\nB,Lamp" => true   // It has room, though no figures.
  "Lamp,1,10,41\nB,Lamp 5"           => true   // It has figures, though the first row is short.
  "Lamp,1,10,41,12,10,60"            => false  // One line can't hold two rows.
  "Lamp\n台灯\n220"                  => false
  "Lamp, white,\nwith USB, 2 m"      => false
}

test is_joined_note {
  "note\nB,Lamp,1,10,44,size 5"             => true
  "\n\nB,Lamp,1,10,44,"                     => true
  "a note\nof two lines\n,,,50,ask,size 5"  => true
  "one,1,2,3,4,5,6\ntwo"                    => false
  "carton\n60,40,40"                        => false
  "colors\nred,green,blue,black,white,gray" => false
  "sizes\n36, 37, 38, 39, 40, 41"           => false
  "ask\n1,000 at 3.1, 2,000 at 3, 5,000 at" => false
}

test "a note in another column has room if its lines fill out two rows" {
  expect has_joined_rows("note,A,a,1,10,41\nsize 5", 0, 6, false)
  expect has_joined_rows("a note\nof two lines,1,10,41\nB,b,size 5", 2, 6, false)
  expect not has_joined_rows("note,10,41\nB,b,size 5", 2, 6, false)
  expect not has_joined_rows("note,1,10,41\nb,size 5", 2, 6, false)
}
