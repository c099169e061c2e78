# Notes

## Rules that must always hold

1. We never quote below an order's outlay plus the minimum margin, by however little, for any order
   of whole cartons. The outlay is the goods less their rebate, the freight and the shipment's fees.
   That holds even if we promised the buyer less.
2. Ordering more never raises the unit price, and no two tiers have the same price.
3. Every tier starts on a whole number of cartons, at or above the factory's minimum order.
4. Every price has one of the buyer's customary endings.
5. The buyer never sees our costs, margins or notes. So the costing sheet's figures reach neither the
   quote's file nor standard output.
6. No product is left out, or priced from a row that couldn't be read, without our being told. Unless
   the run stops, none loses rows to a remark or a title that has no quantity and no cost.
7. Every cell with a line break and a comma is reported with its row's line, unless the run stops.
   Such a cell is taken as it's written, so rules 1, 5 and 6 depend on that warning being read.
8. `--costing` never changes the quote. Every row of its sheet matches its row of the quote, adds up,
   and never shows more profit than that order earns.
9. A promised price never raises the price of any order, and no product is quoted above its promised
   price without our being told.
10. No finished quote has a price from a row below a second header, or from a list whose file changed
    its size or its time of modification while it was being read.
11. Neither `-o` nor `--costing` replaces the file that the list is read from, unless the list came
    through a pipe. This rule doesn't cover standard output.

## Other rules

### The list

- A product's breaks may be in any order, but two with the same quantity leave it out.
- One bad cell leaves its whole product out. That includes a cost of 0, and a later row whose
  details aren't written exactly as the first row's are, even a carton that the buyer's replaces.
- A `rebate_percent` of `9%` is a bad cell, and a 0 below a blank differs from it.
- Headings that mention a rebate, in any case, get one warning, with the first one's column. There's
  none if the list has a `rebate_percent`.
- A row that's blank in all of the known columns is skipped.
- Broken CSV, a row with the wrong number of cells, or a SKU that comes back after another product
  stops the run, since rows that belong to a product may have been missed.
- A second header is a row with three or more of our headings, or one whose `from_units` and
  `cost_cny` differ and both begin with a letter of any script. `TBD` and `tbd` differ, but spaces and
  a byte-order mark don't count. A row with 面议 in both only leaves its product out.
- A remark is a row with a new SKU, no quantity and no cost. One that's repeated on the rows below it
  counts as one, with the first one's line. If it stops the run, the product above has been printed.
- A cell of several lines has two signs of being joined rows. One is that it has the commas to end
  one row and begin another. The other is that it has two or more numbers or blanks set off by commas
  alone, as in `,100,41`. Either stops the run in a column that we read, and a note needs both.
- A row gets just one warning for line breaks and commas, in whichever columns, and so does the header.
  A lone CR counts as a line break, and so does one at either end. The Chinese comma (，) doesn't count.
- A list that's replaced by `mv` is quoted whole, as it was when it was opened. If the list has changed
  and a line also stops the run, we're told of the change and not of the line.

### The buyer's file

- SKUs are compared exactly, apart from the spaces around them. A file with two cartons or two
  promises for one SKU is refused, and a carton or a promise that matches no SKU gets a warning.
- A promised price is a number above 0. Anything else, even `"7.70"`, has the file refused.
- A promise also gets its one warning if no customary price is that low, or its product is left out.
- Each of the two margins gets its own warning on units, but only if it's in the file.

### Prices

- If several breaks land on one carton, the largest counts.
- If the factory charges more for a larger quantity, there's a warning. A smaller order that's raised
  to that price still has its own cost in the costing sheet.
- The price that's aimed at is rounded up to four places before the nearest ending is chosen, and a
  tie goes up.
- A promise may take a price into a lower band, and tiers that it makes equal merge. A tier that can't
  come down keeps its usual price, even where it has merged with larger orders that could afford the
  promise. The product's other tiers still come down.
- Costs, fees, rates and measurements may have 9 places and reach about 9.2 billion. Prices, promised
  or quoted, may have 4 and reach 100 trillion. Anything beyond that is refused, and never rounded.

### The outputs

- Prices are written with 0, 2, 3 or 4 places, whichever the buyer's steps and endings need.
- The ' for spreadsheets marks formulas, numbers such as 007 and dates such as DEC-10. Only English
  months are known.
- The costing sheet's figures have two places. `sales` and `rebate` round down, and `goods`, `freight`
  and `shipment` round up. `profit` comes from those as they're written. `margin_percent` is the exact
  profit as a share of the exact sales, rounded down.
- Both saved files begin with a byte-order mark, and are still saved when some products were left out.
  Standard output has no mark.
- Neither file is changed if the run stops, or if either can't be created.
- `--costing` is refused without `-o`. It takes only a regular file, and never a pipe or a device.
- An output is known for an input or the other output however it's spelled, and a list's file is known
  behind `<` or `<>`, even if its title has been read. On a disk that ignores case, two new names that
  differ only in case are refused at the end of the run, and nothing is kept.
