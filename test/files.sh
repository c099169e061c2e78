#!/bin/sh
# Tests the built program, $PROGRAM, with real files and redirections.
set -eu

echo '{"currency": "USD", "currency_in_yuan": 8, "margin_percent": 50,
  "freight_per_kg": 1, "freight_per_cbm": 100}' > buyer.json
printf '%s\r\n' \
  'sku,name,moq,from_units,cost_cny,carton_units,carton_kg,carton_length_cm,carton_width_cm,carton_height_cm' \
  'A,台灯,25,1,16,10,5,10,10,10' > list.csv
printf '%s\n' \
  'sku,name,carton_units,from_cartons,from_units,unit_price,currency' \
  'A,台灯,10,3,30,5.00,USD' > expected
cp list.csv original.csv

cat list.csv | "$PROGRAM" buyer.json > printed
cmp expected printed

echo "an old quote" > saved
"$PROGRAM" buyer.json -o saved < list.csv
printf '\357\273\277' | cat - expected | cmp - saved

# The list isn't overwritten, even when it comes in as standard input.
code=0
"$PROGRAM" buyer.json -o list.csv < list.csv 2> err || code=$?
test "$code" = 2
grep -q 'is one of the inputs' err
cmp original.csv list.csv
