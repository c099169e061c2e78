# export-quote

This command is for the sales staff of an exporter. It rewrites a factory's price list in yuan as a
quote for one overseas buyer. It moves quantity breaks up to whole cartons, adds freight and a
margin, and rounds to the buyer's price endings. Our costs and notes are left out.

## Your first quote

You need two files. The first is [the factory's list](#the-factorys-list), saved as CSV UTF-8. This
is examples/factory.csv:

    sku,name,moq,from_units,cost_cny,carton_units,carton_kg,carton_length_cm,carton_width_cm,carton_height_cm,notes
    CB-100,USB-C cable 1 m,500,500,3.20,240,9.6,45,35,30,陈经理 can go to 2.90
    ,,,1000,3.17,,,,,,
    ,,,5000,2.85,,,,,,
    LP-220,LED desk lamp,100,50,41.00,12,10.8,62,48,40,second source is cheaper
    ,,,500,38.50,,,,,,
    ,,,2000,36.00,,,,,,
    PB-310,Power bank 20000 mAh,200,200,152.00,40,17.2,40,30,22,
    ,,,1000,145.00,,,,,,30% deposit

The second has [the buyer's terms](#the-buyers-file). This is examples/buyer.json, of which only the
first five settings are required:

    {
      "currency": "USD",
      "currency_in_yuan": 7.12,
      "freight_per_kg": 0.35,
      "freight_per_cbm": 140,
      "margin_percent": 22,
      "min_margin_percent": 20,
      "rounding": [
        {"step": 0.01},
        {"from": 1, "step": 0.10, "endings": [0.05, 0.09]},
        {"from": 20, "step": 1, "endings": [0.49, 0.99]}
      ],
      "cartons": {
        "PB-310": {"units": 24, "kg": 10.5, "length_cm": 32, "width_cm": 26, "height_cm": 20}
      }
    }

From this folder, build the program once, and then run it on the two files:

    stet build -o tmp/export-quote
    tmp/export-quote examples/buyer.json examples/factory.csv

It prints the quote:

    sku,name,carton_units,from_cartons,from_units,unit_price,currency
    CB-100,USB-C cable 1 m,240,3,720,0.61,USD
    CB-100,USB-C cable 1 m,240,21,5040,0.55,USD
    LP-220,LED desk lamp,12,9,108,9.15,USD
    LP-220,LED desk lamp,12,42,504,8.69,USD
    LP-220,LED desk lamp,12,167,2004,8.25,USD
    PB-310,Power bank 20000 mAh,24,9,216,27.49,USD
    PB-310,Power bank 20000 mAh,24,42,1008,26.49,USD

Each row is a tier, whose price applies from that many cartons up. The cable starts at 720 units,
since it takes three cartons to reach the minimum order of 500. Its first two breaks both come to
0.61, so they share a tier.

Add `-o` to save the quote for Excel. The file is only saved if the quote is finished.

    tmp/export-quote examples/buyer.json examples/factory.csv -o tmp/quote.csv

**Read every message before you send a quote,** and know [what can go unnoticed](#limits). A warning
never changes the exit code.

| Exit code | Meaning |
|-|-|
| 0 | Every product is quoted. |
| 1 | Some products are left out. A message gives the line and the reason for each. |
| 2 | A file can't be used, or reading had to stop. Don't send what was printed. |

## The factory's list

The list has a row for each quantity break. Its columns may be in any order and case, and any that
aren't named here are ignored. If you name no list, it's read from standard input.

| Column | Holds |
|-|-|
| `sku`, `name` | The product. Both are shown to the buyer. |
| `moq` | The minimum order in units. If it's blank, the first break is the minimum. |
| `from_units`, `cost_cny` | A break, and the cost of each unit from there up. |
| `carton_units`, `carton_kg`, `carton_length_cm`, `carton_width_cm`, `carton_height_cm` | The factory's carton, with its gross weight and outside size. They aren't needed if the buyer's file gives a carton. |
| `rebate_percent` | The export rebate, from 0 to the buyer's `vat_percent`. If it's blank or missing, it's 0. |

- Keep a product's rows together, with its details on the first. Later rows may repeat them or leave
  them blank, even the `sku`.
- Write plain numbers, without ¥ or commas.
- Have just one header row, since a second one stops the run.
- Keep remarks and titles out of the `sku` column. One that's above a row with no SKU stops the run,
  and any other is reported as a product that's left out.
- A name or a note may have several lines, but the run stops if those look like rows of the list.

## The buyer's file

| Setting | Holds |
|-|-|
| `currency` | A code such as `"USD"`. |
| `currency_in_yuan` | What one of that currency is worth: about 7 for USD, and 0.05 for JPY. |
| `freight_per_kg`, `freight_per_cbm` | Rates in the buyer's currency. A carton pays whichever comes to more. |
| `margin_percent` | The margin to aim at, as a share of the selling price. |
| `min_margin_percent` | How far rounding may lower the margin. By default it can't, so prices round up. |
| `rounding` | Bands of prices, each starting at its `from`. A price is a multiple of the band's `step` plus one of its `endings`. The default is `[{"step": 0.01}]`, so for yen write `[{"step": 1}]`. |
| `shipment_cny` | One order's customs, documents and port fees, in yuan. The default is 0. |
| `min_freight` | The forwarder's minimum for an order, in the buyer's currency. The default is 0. |
| `vat_percent` | The VAT that's included in `cost_cny`, below 100. The default is 13. |
| `extra_tiers` | Carton counts at which a tier may also start, such as `[20, 50]`, in any order. |
| `cartons` | The buyer's own cartons, by SKU, which replace the factory's. |
| `promised_prices` | The most that we said a unit would cost, by SKU and in the buyer's currency, such as `{"A": 7.70}`. |

## The prices

An order of whole cartons costs us this outlay, in the buyer's currency:

- goods = units × the factory's cost for that quantity ÷ `currency_in_yuan`
- rebate = goods × `rebate_percent` ÷ (100 + `vat_percent`)
- freight = cartons × a carton's freight, or `min_freight` if that's more
- shipment = `shipment_cny` ÷ `currency_in_yuan`
- outlay = goods − rebate + freight + shipment

A tier may start at the smallest order, at each later break moved up to whole cartons, and at each
larger count in `extra_tiers`. Its price aims at that order's outlay ÷ units ÷ (1 − margin), and goes
to the nearest customary price that keeps the minimum margin. Customary prices are those that
`rounding` allows. A tier takes a later one's price if that's higher, and equal tiers merge.

Then each tier that's above a promised price comes down to that, or to the highest customary price
below it, if the minimum margin allows. So a promise of 7.70 turns 7.81, 7.56 and 6.56 into 7.70,
7.56 and 6.56.

## The costing sheet

`--costing` saves what each tier earns, beside the quote of `-o`. **It's not for the buyer.**

    tmp/export-quote examples/buyer.json examples/factory.csv -o tmp/quote.csv --costing tmp/costing.csv

The sheet begins like this:

    sku,name,from_cartons,from_units,unit_price,currency,sales,goods,rebate,freight,shipment,profit,margin_percent
    CB-100,USB-C cable 1 m,3,720,0.61,USD,439.20,323.60,0.00,19.85,0.00,95.75,21.80

The figures are for an order of exactly `from_cartons`. They're rounded against us, so a profit can
be slightly negative. The run is refused if either output is an input or the other output.

## Limits

The program can't catch a mistake that leaves a good row, such as a wrong cost or a note in the
`name` column.

**These mistakes can give a price below cost, with no message about that product:**

- A row whose SKU was forgotten joins the product above, if its quantity is new and its other
  details match or are blank.
- A slip in a later row's SKU, such as `a` for `A`, 同上 or an invisible character, splits a product
  in two. A remark in the `sku` column also takes the rows below it, if it has a quantity or a cost.
- A list that was cut short is read as it stands, so rows may be missing, and a last cell of 152 may
  be read as 15.
- A second header in other words is missed if it has a blank or a sign, as in `¥/pc`, over the
  quantity or the cost. One product is left out, and the later rows are read by the first header.
- Inches, pounds, one side in metres and an inverted exchange rate, such as 20 for yen in place of
  0.05, all pass. The only warnings on units are for a carton below 3 cm on all three sides, and for
  a margin above 0 and below 1.
- A list that changes during a run stops it, unless it comes through a pipe, keeps both its size and
  its time, or is a copy that stalls for the whole run.

**The quote may not show what you expect:**

- A cell with both a line break and a comma gets a warning, but is taken as it's written. If it holds
  other rows, they're missing from the quote, and if it's a name or a SKU, the buyer sees their costs.
- A promise never takes a price below the minimum margin, so the buyer may be quoted more than we
  promised, with a warning. Without a lower `min_margin_percent`, there's seldom room to come down.
- Each product bears the whole of `shipment_cny` and `min_freight`, as if it shipped alone. A larger
  order pays less only from its next tier, so add `extra_tiers` to pass the saving on sooner.
- A rebate under any heading but `rebate_percent` is ignored. You're only warned if the heading
  contains "rebate" or "退税".
- A ' is added to a SKU or a name that a spreadsheet would run or change, even in the middle, as in
  `PSU,'+5V`. Others, such as `1 PM`, `¥5` and `2024年1月`, get none, and may still be changed.
- A barcode that Excel has shortened to `6.90123E+12` goes to the buyer that way.

**Files can be lost or left behind:**

- `-o` and `--costing` can replace a list that comes through a pipe. Standard output isn't checked at
  all, so `> list.csv` or `>> list.csv` damages the list.
- A list with only its header replaces the old quote with an empty one, without a message.
- Ctrl-C can leave hidden files that end in `.saving~` beside the outputs. The costing sheet's has
  our costs, so don't send the buyer the whole folder.
- A quote can end up beside another run's costing sheet, if two runs save at once, or if one fails or
  is killed at the last moment. Only the run that fails says so.

## What's proved

`stet prove` proves these rules for every input. Where we're warned or told, the decision to tell us
is proved, and printing the message is only tested.

**Prices.** These hold for each quoted product, going by its cells and the buyer's settings:

- No order of whole cartons is priced below its outlay plus the minimum margin, in exact arithmetic.
- Each tier starts at more cartons than the one before, and is cheaper. The first starts at the
  fewest cartons that reach both the minimum order and the factory's first break.
- Every price has a customary ending.
- A promise never raises a price. It lowers a tier as described above just if every order from that
  tier's start up keeps the minimum margin, and it changes no other price.
- There's one warning if a tier stays above the promise, and one if the carton is below 3 cm on all
  three sides. No other quoted product gets those.

**Reading.** These hold once the CSV has been split into cells, unless the run stops:

- Each cell is taken from under its own heading, and each row with something in a column that we
  read joins the product above or begins a new one.
- A row with no SKU never joins a product whose rows so far are remarks with no quantity or cost.
- We're warned of each row that has a cell with a line break and a comma.
- A product's rows are accepted exactly when they have a SKU, agree on its details, have good
  numbers, repeat no quantity, and give a whole carton if the buyer doesn't. Each row gives one
  break, and there are no others.
- Each of the buyer's cartons and promises is kept under its SKU, without the spaces around that.

**Writing.**

- Unless the run stops, each product in the list is written, or else we're told that it's left out
  and the exit code isn't 0.
- A product's part of the quote reads back as CSV, with one row for each tier. Apart from an added ',
  a row has exactly the SKU, the name, the carton's units, the start, the price and the currency.
- When a costing sheet is being written, it gets its header, a matching row for each of those, and
  nothing else. A row's figures are that order's, add up, and never overstate its profit.

The proofs stop at the libraries that split CSV, decode JSON and read numbers, and at the call that
prints or saves text. They don't rule out a crash.

## What's only tested

`stet test --scripts` tests the rest.

- Two separate models check that a good product gets a price at all, that its later tiers start where
  they should, and that each usual price is the one nearest to `margin_percent`.
- Whole runs on damaged and badly filled lists are compared with a plain reading of each line.
- Tests check which lists stop the run, including second headers, rows joined by stray quotation
  marks and a list that changes.
- They check which buyer's files are accepted, the defaults, how a promised amount is read, and that
  the limit on a rebate is the buyer's `vat_percent`.
- They check the other warnings, that no row gets a needless or repeated one, each message's words
  and line, and the choice between exit codes 1 and 2.
- They check the headers, a price's places, the costing sheet's digits, which cells get a ', and that
  nothing is written twice or added to the quote.
- They check that `--costing` saves its sheet without changing the quote or reaching standard output,
  that no output replaces an input or the other output, and that a run that stops leaves the old files.

## For programmers

[NOTES.md](NOTES.md) has the rules that must always hold, and the finer points of behavior. A run goes
from src/main.stet through saving.stet and quoting.stet to offers.stet, which prices one product.
Each module's tests are beside it, src/runs/ tests whole runs, and test/ runs the built program.
