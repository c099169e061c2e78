# Reviews

## 2027-01-07, of ed9e5f7

**No bug was found.** Some gaps that could hurt are listed below, for the owner to decide.

### What was tried

- 16,000 random products for 400 buyers, against a separate model in exact fractions, with rising
  costs, rebates, fees, extra tiers, odd bands and promises. Every price, costing row and warning
  about a promise matched.
- 9,000 damaged lists and buyer's files, with no crash. By hand: the limits of each kind of number,
  repeated keys, odd line endings and encodings, and names that look like formulas or dates.
- An output that's an input, the other output, a folder or a full disk. The program piped into
  itself, two lists joined, a list cut short, and a run that's interrupted.
- 200,000 products with a promise each, 200,000 breaks or extra tiers, 16,000 columns, and a note of
  a million lines. None took more than 3 seconds.

### For the owner to decide

Each was seen in the built program, and the worst come first. The buyer has USD at 7 yuan, freight of
0.5 a kg or 100 a cbm, and a margin of 20% with a minimum of 10%. The columns are those of
examples/factory.csv without `notes`, and "the lamp" is the row `A,Lamp,100,100,42,10,5,10,10,10`.

1. **A forgotten SKU or a cut file gives a price below cost, with exit code 0 and no warning.**
   README.md says so. Below the lamp, another product's row `,,,500,4,,,,,` has the lamp quoted at
   1.03, though it costs us 6.25. A cut carton size does harm too: with a height of 40 cut to 4,
   `A,Lamp,100,100,42,10,5,60,50,4` is quoted at 7.81 and not 9.00. Should a steep fall in cost, or
   a last line with no line break, get a warning?
2. **A second header in Chinese doesn't stop the run.** NOTES.md counts only our own headings. After
   `型号,名称,起订量,单价,数量,装箱数,毛重,长,宽,高`, which has the cost before the quantity,
   `B,Fan,10,500,10,10,5,10,10,10` is quoted at 2.10 and not 89.60. The exit code is 1, but the
   message says only that "型号" is left out. Should a row with words for both its quantity and its
   cost stop the run?
3. **A remark with a quantity beside it takes the rows below it.** README.md says so. The lamp, then
   `new price,,,500,,,,,,` and `,,,500,60,,,,,`, is quoted at 7.81 for any order, though from 500
   units it costs us 8.82. The exit code is 1, but only "new price" is named, and not the lamp.
4. **The buyer can be quoted more than we promised,** with a warning and exit code 0. This is the
   open question in NOTES.md. With `"shipment_cny": 2000` and a promise of 7.70, the lamp's first
   tier stays at 11.38, which has the whole 20% margin.
5. **Rows joined inside a name can show the buyer a cost,** with a warning and exit code 0.
   README.md says so. A name with the two lines `Lamp` and `B,cost 30` goes into the quote whole.
6. **`cat list.csv | export-quote buyer.json -o list.csv` replaces the factory's list** with the
   quote, without a word. NOTES.md says that it can't tell where a pipe's input came from.
7. **A ' can be put in the middle of a SKU or a name,** where NOTES.md gives only a leading one. The
   SKU `PS;-12V` becomes `PS;'-12V`, the name `PSU,+5V` becomes `PSU,'+5V`, and a name's second line
   `- warm white` becomes `'- warm white`. That guards a spreadsheet that's set to another
   separator, but the buyer sees it, and there's no warning.
8. **Ctrl-C leaves part of the costing sheet in a hidden file** beside it, such as
   `.costing.csv.1c45bbaa879a7a29.saving~`. It has our costs, and would go along if the folder were
   sent to the buyer. The quote leaves such a file too.
