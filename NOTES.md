# Notes

## Rules that must always hold

1. We never quote below an order's outlay plus the minimum margin, by however little, for any order
   of whole cartons. The outlay is the goods less their rebate, the freight and the shipment's fees.
   That holds even if we promised the buyer less.
2. Ordering more never raises the unit price, and no two tiers have the same price.
3. Every tier starts on a whole number of cartons, at or above the factory's minimum order.
4. Every price has one of the buyer's customary endings.
5. The buyer never sees our costs, margins or notes. So the costing sheet's figures reach neither the
   quote's file nor standard output.
6. No product is left out, or priced from a row that couldn't be read, without our being told. Unless
   the run stops, none loses rows to a remark or a title that has no quantity and no cost.
7. Every cell with a line break and a comma is reported with its row's line, unless the run stops.
   Such a cell is taken as it's written, so rules 1, 5 and 6 depend on that warning being read.
8. `--costing` never changes the quote. Every row of its sheet matches its row of the quote, adds up,
   and never shows more profit than that order earns.
9. A promised price never raises the price of any order, and no product is quoted above its promised
   price without our being told.
10. No finished quote has a price from a row below a second header, or from a list whose file changed
    its size or its time of modification while it was being read.
11. Neither `-o` nor `--costing` replaces the file that the list is read from, unless the list came
    through a pipe. This rule doesn't cover standard output.

## Other rules

- A break moves up to the next full carton. If several land on one carton, the largest counts.
- If the factory charges more for a larger quantity, any smaller order that would be cheaper is
  raised to that price, and there's a warning. Its costing row still has its own cost.
- A `min_margin_percent` that isn't in the file gets no warning, even if it defaults to less than 1.
- A product's breaks may be in any order, but two with the same quantity leave it out.
- One bad cell leaves its whole product out. That includes a cost of 0, and a later row whose
  details aren't written exactly as the first row's are, even a carton that the buyer's replaces.
- A `rebate_percent` is read as the other numbers are, with up to 9 places, so `9%` is a bad cell.
  A 0 below a blank differs from it. Like `moq`, it's a known column in each of the rules below.
- If several headings mention a rebate, the one warning gives the first one's column.
- Broken CSV, a row with the wrong number of cells, or a SKU that comes back after another product
  stops the run, since rows that belong to a product may have been missed.
- So does a second header. Its two words are compared exactly, so `TBD` and `tbd` differ, but the
  spaces around them and a byte-order mark before them don't count. A letter is one of any script.
- So does a cell of several lines that seems to be rows joined by stray quotation marks. One sign is
  that it has the commas to end one row and begin another. The other is that it has two or more
  figures, which are numbers or blanks set off by commas alone, as in `,100,41`. Either sign is
  enough in a column that we read, and a note needs both. So a note with a whole row on one of its
  lines stops the run.
- In a cell, a lone CR counts as a line break, and so does one at either end. The Chinese comma
  (，) doesn't count as a comma.
- A remark that's repeated on the rows below it counts as one, so a row with no SKU after those
  stops the run too, with the first one's line. The product above a remark has been printed by then.
- SKUs are compared exactly, apart from the spaces around them. A carton in the buyer's file that
  matches no SKU gets a warning, and a file with two cartons for one SKU is refused.
- A row that's blank in all of the known columns is skipped.
- The price that's aimed at is rounded up to four places before the nearest ending is chosen, and a
  tie goes up.
- A tier comes down to a promised price only if every order from its start up then keeps the minimum
  margin. Otherwise it keeps its usual price, even where it has merged with larger orders that could
  afford the promise. The product's other tiers still come down.
- A promise also gets its one warning if no customary price is that low, or its product is left out.
- A promised price in quotation marks, such as `"7.70"`, isn't a number, so the file is refused.
- Prices are written with 0, 2, 3 or 4 places, whichever the buyer's steps and endings need.
- Costs, fees, rates and measurements may have 9 places and reach about 9.2 billion. Prices may
  have 4 and reach 100 trillion. Anything beyond that is refused, and never rounded.
- A SKU or a name that a spreadsheet would run as a formula, or change as it would 007 or DEC-10, gets
  a leading '. Only English months are known, and a time such as 1 PM isn't marked.
- If the list has changed and a line also stops the run, we're told of the change and not of the line.
- `-o` begins the file with a byte-order mark, and still saves when some products were left out.
  Standard output has no mark.
- `--costing` takes only a regular file, and never a pipe or a device. On a disk that ignores case,
  two new names that differ only in case are refused at the end of the run, and nothing is kept.
