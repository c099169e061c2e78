# export-quote

Rewrites a factory's price list in yuan as a quote for one overseas buyer. It moves quantity
breaks up to whole cartons, prices each from what that whole order costs us plus a margin, rounds to
the buyer's price endings, and merges tiers that come out equal. Costs and notes are left out.

    stet build -o tmp/export-quote
    tmp/export-quote examples/buyer.json examples/factory.csv

prints

    sku,name,carton_units,from_cartons,from_units,unit_price,currency
    CB-100,USB-C cable 1 m,240,3,720,0.61,USD
    CB-100,USB-C cable 1 m,240,21,5040,0.55,USD
    LP-220,LED desk lamp,12,9,108,9.15,USD
    LP-220,LED desk lamp,12,42,504,8.69,USD
    LP-220,LED desk lamp,12,167,2004,8.25,USD
    PB-310,Power bank 20000 mAh,24,9,216,27.49,USD
    PB-310,Power bank 20000 mAh,24,42,1008,26.49,USD

With no list named, it reads standard input. `-o` saves a file for Excel, and only if the quote is
finished:

    tmp/export-quote examples/buyer.json -o tmp/quote.csv < examples/factory.csv

`--costing` also saves [a sheet for our staff](#the-costing-sheet), which shows what each tier earns:

    tmp/export-quote examples/buyer.json examples/factory.csv -o tmp/quote.csv --costing tmp/costing.csv

If either option names an input, the run exits with 2 and changes no file. That includes a list that's
given by `<` or `<>`, even if its title has been read already. **A list behind a pipe isn't
protected,** so `cat list.csv | export-quote buyer.json -o list.csv` replaces it. Nor is one that the
shell is told to write to, as by `> list.csv`.

| Exit code | Meaning |
|-|-|
| 0 | Every product is quoted. Read any warnings on standard error. |
| 1 | Some products are left out. Standard error gives the line and the reason for each. |
| 2 | A file can't be used, or reading had to stop. Don't send what was printed. |

## The factory's list

A UTF-8 CSV with a row for each quantity break, such as [examples/factory.csv](examples/factory.csv).
Columns may be in any order and case, and any that aren't named here are ignored.

| Column | Holds |
|-|-|
| `sku`, `name` | The product. Both are shown to the buyer. |
| `moq` | The minimum order in units. If it's blank, the first break is the minimum. |
| `from_units`, `cost_cny` | A break, and the cost of each unit from there up. |
| `carton_units`, `carton_kg`, `carton_length_cm`, `carton_width_cm`, `carton_height_cm` | The factory's carton, with its gross weight and outside size. Not needed if the buyer's file gives one. |
| `rebate_percent` | The export rebate, from 0 to the buyer's `vat_percent`. If it's blank, or there's no such column, it's 0. |

If there's no `rebate_percent` column, but a heading contains "rebate", in any case, or "退税", there's
one warning. That column is still ignored, so no product gets a rebate. A heading with neither word,
such as `VAT refund`, gets no warning.

Keep a product's rows together, with its details on the first. Later rows may repeat them or leave
them blank, even the `sku`. Write plain numbers, without ¥ or commas.

Have just one header row. A second one stops the run and gives its line. That's a row with three or
more of the headings above, or one whose `from_units` and `cost_cny` cells differ and both begin with
a letter, Chinese characters included. A row with 面议 in both only leaves its product out. **Other
headers can go unnoticed,** such as one with a blank or `¥/pc` in either of those columns. Such a row
leaves a product out, and the rows below it are read by the first header's columns.

Keep remarks and titles out of the `sku` column. A row with a new SKU, and with `from_units` and
`cost_cny` both blank, is taken for one. If the next row that isn't blank has no SKU, the list can't
say whose that is, so the run stops and gives the remark's line. Remove the remark, or give that row
its SKU if it begins a new product. A remark above a row with a SKU, or at the end of the list, is
left out and named, with exit code 1.

A name or a note may have several lines. If those look like rows of the list, as they do between two
stray quotation marks, the run stops and gives the line. Short rows can't be told from a real note
or name, so any other row that has a cell with both a line break and a comma gets one warning, with
the line on which it begins. That goes for every column and every row, even the header, and changes
neither the quote nor the exit code.

**Such a cell is taken as it's written, so the warning has to be read.** If the cell does hold other
rows, they're missing from the quote, and if it's a name or a SKU, the buyer sees any costs in it.

**A forgotten SKU, or a file that was cut short, can go unnoticed.** A product with no SKU joins the
one above if its quantities differ and its other details match or are blank. A list needn't end with
a line break, so if it's cut off in a cost in its last column, 152 is read as 15. Neither gets a
warning, and nor do rows that were cut off whole.

If the list's file, named or given by `<`, changes its size or its time of modification while it's
being read, the run says so and exits with 2, and the files of `-o` and `--costing` are left alone. A
list that's replaced by `mv` is quoted whole, as it was when it was opened. **A change behind a pipe
can go unnoticed,** and so can one that keeps both the size and the time, or a copy that stalls
halfway for the whole run.

## The buyer's file

JSON, such as [examples/buyer.json](examples/buyer.json). The first five settings are required.

| Setting | Holds |
|-|-|
| `currency` | A code such as `"USD"`. |
| `currency_in_yuan` | What one of that currency is worth: about 7 for USD, and 0.05 for JPY. |
| `freight_per_kg`, `freight_per_cbm` | Rates in the buyer's currency. A carton pays whichever comes to more. |
| `margin_percent` | The margin to aim at, as a share of the selling price. |
| `min_margin_percent` | How far rounding may lower the margin. By default it can't, so prices round up. |
| `rounding` | Bands of prices, each starting at its `from`. A price is a multiple of the band's `step` plus one of its `endings`. The default is `[{"step": 0.01}]`, so for yen write `[{"step": 1}]`. |
| `shipment_cny` | One order's customs, documents and port fees, in yuan. The default is 0. |
| `min_freight` | The forwarder's minimum for an order, in the buyer's currency. The default is 0. |
| `vat_percent` | The VAT that's included in `cost_cny`, below 100. The default is 13. |
| `extra_tiers` | Carton counts at which a tier may also start, such as `[20, 50]`, in any order. |
| `cartons` | The buyer's own cartons, by SKU, which replace the factory's. |
| `promised_prices` | [The most that we said a unit would cost](#promised-prices), by SKU and in the buyer's currency, such as `{"A": 7.70}`. |

## The prices

For an order of whole cartons, in the buyer's currency:

- goods = units × the factory's cost for that quantity ÷ `currency_in_yuan`
- rebate = goods × `rebate_percent` ÷ (100 + `vat_percent`)
- freight = cartons × a carton's freight, or `min_freight` if that's more
- shipment = `shipment_cny` ÷ `currency_in_yuan`
- outlay = goods − rebate + freight + shipment

A tier may start at the smallest order, at each later break moved up to whole cartons, and at each
count in `extra_tiers` above the smallest order. Its price aims at that order's outlay ÷ units ÷
(1 − margin), and goes to the nearest customary price that keeps the minimum margin. A start takes a
later one's price if that's higher, and equal tiers merge.

**Each product is costed as if it shipped alone,** so each bears the whole of `shipment_cny` and
`min_freight`. **A larger order pays less only from its next tier,** though it spreads those over
more units. To pass the saving on sooner, add counts to `extra_tiers`.

## Figures in the wrong unit

Two slips that make prices too low get a warning, which changes neither the quote, the costing sheet
nor the exit code:

- A quoted product gets one if the carton that it ships in, the list's or the buyer's, is below 3 cm
  on all three sides, as it would be in metres.
- `margin_percent` and `min_margin_percent` each get one if the file gives a value above 0 and below
  1, as in 0.2 for 20%.

**Other wrong units can go unnoticed,** such as inches, pounds or just one side in metres. **So can an
inverted exchange rate,** such as a `currency_in_yuan` of 20 for yen in place of 0.05.

## Promised prices

A product's tiers are worked out as above. Then each tier that's above its promised price comes down
to that, or to the highest customary price below it, even from a lower band. Equal tiers merge. So a
promise of 7.70 turns 7.81, 7.56 and 6.56 into 7.70, 7.56 and 6.56. The costing sheet shows the
price that's quoted, and what that earns.

**A promise never takes a price below the minimum margin.** If any order from a tier's start up would
go below it, that tier keeps its usual price, so **the buyer is quoted more than we promised.** The
product's other tiers still come down. The minimum is `margin_percent` unless the file has a lower
`min_margin_percent`, so without that there's seldom room to lower a price.

An entry gets one warning that names its SKU if a tier stays above the promise, if the SKU isn't in
the list, or if the product is left out. The warning doesn't change the exit code.

A promised price is a number above 0 and up to 100 trillion, with at most four places. Anything else
makes the file unusable, and so do two entries for one SKU. As in `cartons`, the spaces around a SKU
don't count.

## The costing sheet

`--costing FILE` saves a row for each quoted tier, in the quote's order. **It's not for the buyer.**

    sku,name,from_cartons,from_units,unit_price,currency,sales,goods,rebate,freight,shipment,profit,margin_percent
    A,Lamp,10,100,8.52,USD,852.00,600.00,69.02,50.00,100.00,171.02,20.07

The first six cells are as in the quote. The rest are for an order of exactly `from_cartons`, to two
places. `sales` and `rebate` round down, and `goods`, `freight` and `shipment` round up. `profit` is
sales − goods + rebate − freight − shipment as they're written, so it can be slightly negative.
`margin_percent` is the exact profit as a share of the exact sales, rounded down.

The option needs `-o`, and FILE can't be an input or the quote's file, however it's spelled. Both
files are saved when products are left out. Neither is changed if the run stops, or if either can't
be created. They're written in full and then put in place one after the other, so a fault at that
last moment can leave the new quote beside the old sheet. The run then says so, unless it was killed.

## What's proved

Where a rule below says that we're warned or told, the decision to tell us is proved. Printing the
message is only tested.

**The prices.** For any product that's quoted, going by the cells in its rows and the settings in
the buyer's file:

- No order of whole cartons is priced below its outlay plus the minimum margin, in exact arithmetic.
  That uses the factory's cost for that quantity, and the buyer's carton, or else the list's.
- Each tier starts at more cartons than the one before, and is cheaper.
- The first tier starts at the fewest whole cartons that reach both the minimum order and the
  factory's first break, and no tier starts below that.
- Every price has a customary ending.
- There's one warning if its carton is below 3 cm on all three sides, and otherwise none.

**Promised prices.** All of that holds with a promise too, and:

- A promise never raises the price of any order.
- A tier above the promise comes down to the highest customary price at or below the promise, if
  every order from its start up would still keep the minimum margin. No other price changes.
- A product with no promise is priced as if there were no promises.
- A product that's quoted above its promise gets one warning of that, and no other product does.

Reading the promised amount from the buyer's file is only tested.

**Reading.** Once the CSV has been split into cells:

- Each cell is taken from under its own heading. Every row with something in a column that we read
  joins the product above or begins a new one, or else the run stops.
- A row with no SKU never joins a product that so far has only remarks, which are rows with
  something in the `sku` column but no quantity and no cost.
- Unless the run stops, we're warned of each row that has a cell with a line break and a comma.
- Each of a quoted product's rows gives one break, and there are no other breaks.
- A product's rows are accepted exactly when they have a SKU, agree on its name, minimum order,
  rebate and carton, have good numbers and repeat no quantity. The carton has to be complete too,
  unless the buyer has one. A rebate can't be above the VAT. Taking that limit from the buyer's
  `vat_percent` is only tested.
- Each carton and promised price in the buyer's file is kept under its SKU, without the spaces around
  that.

**Writing.**

- What's written for a product reads back as CSV with one row for each tier. A row has the `sku` and
  `name` cells, the carton's units, the tier's start, its exact price and the currency, and nothing
  else. The one change is that a ' may be added, at the start of a cell or inside it, so that a
  spreadsheet won't run or alter it.
- Unless the run stops, the whole list is read, and each product is written or we're told that it's
  left out. The exit code isn't 0 if one was left out.

**The costing sheet.**

- What's written for a product reads back as CSV with one row for each tier, which has the same
  product, start, price and currency as in the quote.
- A row's figures are that order's, rounded as above. They add up, and the profit is never more than
  the order earns. Writing them out, with the right digits, point and minus sign, is only tested.
- When a sheet is being written, it gets the rows of each quoted product, and nothing else but its
  header. The rules on the prices and the quote hold with or without a sheet.

The proofs stop at the libraries that split CSV into lines and cells, decode JSON and read a number
from its digits, and at the call that sends text to standard output or a file. They don't rule out
a crash.

## What's only tested

- That a good list is read without stopping, that a good buyer's file is accepted and a bad one
  refused, and the defaults for `vat_percent`, `rounding`, `shipment_cny` and `min_freight`.
- That whole rows joined by two stray quotation marks stop the run, and that real notes of several
  lines don't. This is a judgment from what a cell holds, and joined rows that it misses only get
  the warning.
- That a row gets that warning just once, that no other row gets it, and that lines are counted
  rightly.
- Which rows are taken for a second header, that those stop the run, and that a title above a row
  with a SKU doesn't.
- That in a damaged or badly filled list, each product is quoted from all of its rows or named, or
  else the run stops or warns at that line. Whole runs are compared with a plain reading of each
  line, on generated lists and on five kinds of slip at every byte of the example.
- That a well-filled product gets a price at all, that later tiers start as early as they can and
  at the extra tiers too, and that each usual price is the customary one nearest to
  `margin_percent`. Only the minimum margin is proved. These are compared with two separate models,
  one of them on lists of 10,000 products.
- That a margin above 0 and below 1 gets its warning, and so does a misspelled rebate heading.
- Which values are taken as a promised price, that two entries for one SKU are refused, and that a
  promise for a product that's missing or left out gets its warning.
- That `--costing` saves the sheet in its own file, and changes nothing in the quote. That the sheet
  never replaces an input or the quote or reaches standard output, and that a failed run leaves both
  files alone.
- That neither output replaces the list, whether that's named or redirected.
- That a list that changes during a run stops it, and that one that's replaced by `mv` doesn't.
- The header rows, the number of places in a price, which cells get a ', that no product is written
  twice, and that the quote holds nothing besides the header and those rows.
- The words of messages and warnings, which failures exit with 1 or 2, and that `-o` leaves the old
  file or the whole new one.

Nothing can catch a mistake that leaves a good row, such as a wrong cost, or a note that was typed in
the `name` column. The proofs also take the `sku` column at its word, so a forgotten SKU, or a remark
there that has a quantity or a cost beside it, can put rows under the wrong product.
