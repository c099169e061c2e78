# Reviews

## 2027-01-07, of ed9e5f7

**No bug was found.** Some gaps that could hurt are listed below, for the owner to decide.

### What was tried

- 16,000 random products for 400 buyers, against a separate model in exact fractions, with rising
  costs, rebates, fees, extra tiers, odd bands and promises. Every price, costing row and warning
  about a promise matched.
- 9,000 damaged lists and buyer's files, with no crash. By hand: the limits of each kind of number,
  repeated keys, odd line endings and encodings, and names that look like formulas or dates.
- An output that's an input, the other output, a folder or a full disk. The program piped into
  itself, two lists joined, a list cut short, and a run that's interrupted.
- 200,000 products with a promise each, 200,000 breaks or extra tiers, 16,000 columns, and a note of
  a million lines. None took more than 3 seconds.

### For the owner to decide

Each was seen in the built program, and the worst come first. The buyer has USD at 7 yuan, freight of
0.5 a kg or 100 a cbm, and a margin of 20% with a minimum of 10%. The columns are those of
examples/factory.csv without `notes`, and "the lamp" is the row `A,Lamp,100,100,42,10,5,10,10,10`.

1. **A forgotten SKU or a cut file gives a price below cost, with exit code 0 and no warning.**
   README.md says so. Below the lamp, another product's row `,,,500,4,,,,,` has the lamp quoted at
   1.03, though it costs us 6.25. A cut carton size does harm too: with a height of 40 cut to 4,
   `A,Lamp,100,100,42,10,5,60,50,4` is quoted at 7.81 and not 9.00. Should a steep fall in cost, or
   a last line with no line break, get a warning?
2. **A second header in Chinese doesn't stop the run.** NOTES.md counts only our own headings. After
   `型号,名称,起订量,单价,数量,装箱数,毛重,长,宽,高`, which has the cost before the quantity,
   `B,Fan,10,500,10,10,5,10,10,10` is quoted at 2.10 and not 89.60. The exit code is 1, but the
   message says only that "型号" is left out. Should a row with words for both its quantity and its
   cost stop the run?
3. **A remark with a quantity beside it takes the rows below it.** README.md says so. The lamp, then
   `new price,,,500,,,,,,` and `,,,500,60,,,,,`, is quoted at 7.81 for any order, though from 500
   units it costs us 8.82. The exit code is 1, but only "new price" is named, and not the lamp.
4. **The buyer can be quoted more than we promised,** with a warning and exit code 0. This is the
   open question in NOTES.md. With `"shipment_cny": 2000` and a promise of 7.70, the lamp's first
   tier stays at 11.38, which has the whole 20% margin.
5. **Rows joined inside a name can show the buyer a cost,** with a warning and exit code 0.
   README.md says so. A name with the two lines `Lamp` and `B,cost 30` goes into the quote whole.
6. **`cat list.csv | export-quote buyer.json -o list.csv` replaces the factory's list** with the
   quote, without a word. NOTES.md says that it can't tell where a pipe's input came from.
7. **A ' can be put in the middle of a SKU or a name,** where NOTES.md gives only a leading one. The
   SKU `PS;-12V` becomes `PS;'-12V`, the name `PSU,+5V` becomes `PSU,'+5V`, and a name's second line
   `- warm white` becomes `'- warm white`. That guards a spreadsheet that's set to another
   separator, but the buyer sees it, and there's no warning.
8. **Ctrl-C leaves part of the costing sheet in a hidden file** beside it, such as
   `.costing.csv.1c45bbaa879a7a29.saving~`. It has our costs, and would go along if the folder were
   sent to the buyer. The quote leaves such a file too.

## 2027-01-07, of 3dcf734

**One small bug was found,** in the guard that keeps an output from replacing the factory's list. No
price was wrong for the figures that were given. The buyer, the columns and "the lamp" are as above.

### The bug

**`-o` and `--costing` replace the factory's list if it comes in by `<` and its first line has been
skipped.** That's one way to get past a title above the header. Let list.csv have three lines:
`Price list`, the header and the lamp.

    { read -r title; export-quote buyer.json -o list.csv; } < list.csv
    { read -r title; export-quote buyer.json -o quote.csv --costing list.csv; } < list.csv

- **The right answer** for each is exit code 2, with list.csv left alone, as when nothing is skipped.
  NOTES.md says that `-o` "refuses to replace an input", and excepts only a pipe, which this isn't.
  README.md says that the costing sheet's file "can't be an input", "however it's spelled".
- **What the program did** was exit with 0 and no message. list.csv then held the quote or the costing
  sheet, and the factory's list was lost.

The same happens when `-o` names a link to the list, and with `-o list.csv <> list.csv` on a list
with no title. It takes a slip in the output's name as well, so it will be rare.

### What was tried

- 3,000 good lists and lists with a bad cost, 13,000 products in all, against a separate model. They
  had shuffled columns and breaks, the buyer's own cartons, blank lines, notes of several lines,
  Chinese spaces, and numbers such as `+5` and `50E-1`. Every quote, exit code and line number
  matched, once a CR LF inside a name was expected to become LF.
- Outputs named through links, `..` and descriptors, with long or GBK names, or with mode 600. Closed,
  full and slow streams, input that comes a byte at a time, and two runs at once.
- Nulls, quoted numbers, exponents, escaped keys and deep nesting in the buyer's file.
- A million products, 10,000 bands or endings, 200,000 of the buyer's cartons, and names of 300,000
  awkward characters. The slowest was the million products, at 5 seconds.
- No spreadsheet was at hand, so it's not known whether one would change `¥5`, `００７` or `2024年1月`.
  Those get no '.

### For the owner to decide

These are new, each was seen in the built program, and the worst come first.

1. **A figure in the wrong unit gives a price that's too low, with exit code 0 and no warning.** For a
   yen buyer with freight of 70 a kg or 14,000 a cbm and a step of 1, `"currency_in_yuan": 20` in
   place of 0.05 quotes the lamp at 46 and not 1094. A carton in metres, `0.6,0.5,0.4`, gives 7.81
   and not 9.00. A margin of 0.2 with a minimum of 0.1, meant as 20% and 10%, gives 6.26 on a cost of
   6.25. Should a tiny carton or a margin below 1 get a warning?
2. **A slip in the SKU of a later row splits the product, with exit code 0 and no warning.** Below the
   lamp, `a,Lamp,100,500,60,10,5,10,10,10` leaves A at 7.81 for any order, though from 500 units it
   costs us 8.82. So does `同上` ("as above"), or an A with a zero-width space after it, which can't be
   seen. NOTES.md says that SKUs are compared exactly. Should neighbours with one name get a warning?
3. **A list that's overwritten during a run can give a quote of old and new prices,** with exit code 0.
   When a list of 100,000 lamps at 84 was copied over one at 42, the quote had 25,648 at 7.81 and the
   rest at 15.31. That happened in three of five tries, and the other two stopped with "it's busy".
   A list that's replaced by `mv` is safe.
4. **Two runs at once with the same `-o` and `--costing` can leave one's quote beside the other's
   sheet.** With margins of 20% and 30%, the two files' prices differed in 153 of 300 tries, and every
   run exited with 0. README.md gives only a fault or a kill as a cause of that.
5. **A promise can be missed for large orders that could afford it,** when their tier has merged with
   a smaller one. Take the lamp and `,,,500,40,,,,,`, with `"shipment_cny": 200`, a step of 1 and a
   promise of 7. Every order is quoted at 8, with the warning, though 7 earns 13.97% from 50 cartons.
   That follows the ticket, and belongs with the open question in NOTES.md.
6. **A list with only its header replaces the old quote with an empty one,** with exit code 0 and no
   message.
7. **A misspelled rebate heading drops every rebate without a word.** Under `rebate percent`, the lamp
   with a rebate of 9 is quoted at 7.81 and not 7.22. README.md says that other columns are ignored.
8. **A barcode that Excel has shortened goes to the buyer as the SKU,** such as `'6.90123E+12`, with no
   warning.
