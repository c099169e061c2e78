#!/bin/sh
# Sends the built program's quote and costing sheet to real files, links, pipes and streams.
# list_file.py checks that neither takes the place of the list.
set -eu

echo '{"currency": "USD", "currency_in_yuan": 8, "margin_percent": 50,
  "freight_per_kg": 1, "freight_per_cbm": 100}' > buyer.json
printf '%s\r\n' \
  'sku,name,moq,from_units,cost_cny,carton_units,carton_kg,carton_length_cm,carton_width_cm,carton_height_cm' \
  'A,台灯,25,1,16,10,5,10,10,10' > list.csv
printf '%s\n' \
  'sku,name,carton_units,from_cartons,from_units,unit_price,currency' \
  'A,台灯,10,3,30,5.00,USD' > expected
cp list.csv original.csv

cat list.csv | "$PROGRAM" buyer.json > printed
cmp expected printed

echo "an old quote" > saved
"$PROGRAM" buyer.json -o saved < list.csv
printf '\357\273\277' | cat - expected | cmp - saved

# The costing sheet never takes the place of the quote, and never reaches a stream.
refuses_costing() {
  code=0
  "$PROGRAM" buyer.json -o "$1" --costing "$2" < list.csv > printed 2> err || code=$?
  test "$code" = 2
  grep -q -e --costing err
  test ! -s printed
  test ! -e new.csv
  cmp original.csv list.csv
  printf '\357\273\277' | cat - expected | cmp - saved
}

ln -s new.csv link
ln -s link link-to-link
ln -s . here
ln -s /dev/stdout stream
ln saved twin
mkfifo pipe
for name in "$PWD/new.csv" link link-to-link here/new.csv stream pipe; do
  refuses_costing new.csv "$name"
done
refuses_costing link new.csv
refuses_costing link link-to-link
refuses_costing saved twin
refuses_costing /dev/stdout /dev/stdout
refuses_costing /dev/stdout printed

for name in /dev/stdout /dev/fd/1 /proc/self/fd/1 /dev/stderr; do
  code=0
  "$PROGRAM" buyer.json list.csv -o new.csv --costing "$name" > printed 2>&1 || code=$?
  test "$code" = 2
  test ! -e new.csv
  test "$(grep -c 台灯 printed)" = 0
done

# A link to a file of its own is followed.
"$PROGRAM" buyer.json list.csv -o quote.csv --costing link
cmp saved quote.csv
grep -qx 'A,台灯,3,30,5.00,USD,150.00,60.00,0.00,15.00,0.00,75.00,50.00' new.csv

# The inputs and the quote may still be pipes.
cat list.csv | "$PROGRAM" buyer.json /dev/stdin -o /dev/stdout --costing piped.csv | cmp - saved
cmp new.csv piped.csv
cat buyer.json | "$PROGRAM" /dev/fd/3 list.csv -o quote.csv --costing piped.csv 3<&0 < /dev/null
cmp new.csv piped.csv
