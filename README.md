# export-quote

Rewrites a factory's price list in yuan as a quote for one overseas buyer. It adds freight and
margin, moves quantity breaks up to whole cartons, rounds to the buyer's price endings, and merges
tiers that come out equal. Costs and notes are left out.

    stet build -o tmp/export-quote
    tmp/export-quote examples/buyer.json examples/factory.csv

prints

    sku,name,carton_units,from_cartons,from_units,unit_price,currency
    CB-100,USB-C cable 1 m,240,3,720,0.61,USD
    CB-100,USB-C cable 1 m,240,21,5040,0.55,USD
    LP-220,LED desk lamp,12,9,108,9.15,USD
    LP-220,LED desk lamp,12,42,504,8.69,USD
    LP-220,LED desk lamp,12,167,2004,8.25,USD
    PB-310,Power bank 20000 mAh,24,9,216,27.49,USD
    PB-310,Power bank 20000 mAh,24,42,1008,26.49,USD

With no list named, it reads standard input. `-o` saves a file for Excel, and only if the quote is
finished:

    tmp/export-quote examples/buyer.json -o tmp/quote.csv < examples/factory.csv

| Exit code | Meaning |
|-|-|
| 0 | Every product is quoted. Read any warnings on standard error. |
| 1 | Some products are left out. Standard error gives the line and the reason for each. |
| 2 | A file can't be used, or reading had to stop. Don't send what was printed. |

## The factory's list

A UTF-8 CSV with a row for each quantity break, such as [examples/factory.csv](examples/factory.csv).
Columns may be in any order and case, and any that aren't named here are ignored.

| Column | Holds |
|-|-|
| `sku`, `name` | The product. Both are shown to the buyer. |
| `moq` | The minimum order in units. If it's blank, the first break is the minimum. |
| `from_units`, `cost_cny` | A break, and the cost of each unit from there up. |
| `carton_units`, `carton_kg`, `carton_length_cm`, `carton_width_cm`, `carton_height_cm` | The factory's carton, with its gross weight and outside size. Not needed if the buyer's file gives one. |

Keep a product's rows together, with its details on the first. Later rows may repeat them or leave
them blank, even the `sku`. Write plain numbers, without ¥ or commas.

## The buyer's file

JSON, such as [examples/buyer.json](examples/buyer.json). The first five settings are required.

| Setting | Holds |
|-|-|
| `currency` | A code such as `"USD"`. |
| `currency_in_yuan` | What one of that currency is worth: about 7 for USD, and 0.05 for JPY. |
| `freight_per_kg`, `freight_per_cbm` | Rates in the buyer's currency. A carton pays whichever comes to more. |
| `margin_percent` | The margin to aim at, as a share of the selling price. |
| `min_margin_percent` | How far rounding may lower the margin. By default it can't, so prices round up. |
| `rounding` | Bands of prices, each starting at its `from`. A price is a multiple of the band's `step` plus one of its `endings`. The default is `[{"step": 0.01}]`, so for yen write `[{"step": 1}]`. |
| `cartons` | The buyer's own cartons, by SKU, which replace the factory's. |

A unit's price aims at (cost ÷ `currency_in_yuan` + a carton's freight ÷ its units) ÷ (1 − margin),
and goes to the nearest customary price that keeps the minimum margin.

## What's proved

For any product and terms, the tiers that are worked out keep these rules:

- No order of whole cartons is priced below the factory's cost for that quantity, plus freight and
  the minimum margin, in exact arithmetic.
- Each tier starts at more cartons than the one before, and is cheaper.
- The first tier starts at the fewest whole cartons that reach both the minimum order and the
  factory's first break, and no tier starts below that.
- Every price has a customary ending.

## What's only tested

- Reading the two files, choosing the carton, and writing the tiers out unchanged.
- That a product is quoted at all, that later tiers start as early as they can, and that prices are
  no higher than they should be. These are compared with two separate models, one of them on lists
  of 10,000 products.
- That notes and costs stay out. The code that writes the quote is never given them.
- The messages and exit codes, and that `-o` leaves the old file or the whole new one.
