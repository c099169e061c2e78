// The buyers, lists and files that the tests of whole runs share.
//
// A name that ends in `_list` or `_quote` is a whole file, with its header. One that ends in `_row`
// is a line of a list, and one that begins with `quoted_` is a line of a quote.
import server/scenarios { CommandResult, run_command }
import ../buyers
import ./list_model { cell_break, check_run }

pub const example_buyer: [u8] = embed "../../examples/buyer.json"
pub const example_list: [u8] = embed "../../examples/factory.csv"

// Worked out by hand. For the lamp, 41 / 7.12 of goods and 0.11904 * 140 / 12 of freight make
// 7.147, which is 9.163 with the margin. The cable's first two breaks both come to 0.61.
pub const example_quote = """
  sku,name,carton_units,from_cartons,from_units,unit_price,currency
  CB-100,USB-C cable 1 m,240,3,720,0.61,USD
  CB-100,USB-C cable 1 m,240,21,5040,0.55,USD
  LP-220,LED desk lamp,12,9,108,9.15,USD
  LP-220,LED desk lamp,12,42,504,8.69,USD
  LP-220,LED desk lamp,12,167,2004,8.25,USD
  PB-310,Power bank 20000 mAh,24,9,216,27.49,USD
  PB-310,Power bank 20000 mAh,24,42,1008,26.49,USD

  """

// Runs a list for the example's buyer, and checks the outcome against a plain reading of it.
pub fn run_checked(list: [u8]) -> CommandResult {
  outcome = run_command("buyer.json", input: list.replace(cell_break, "\n"))
  check_run(list, buyers.parse(example_buyer).buyer, outcome)
  outcome
}

// Writes plain.json, for a buyer who pays the cost, in cartons of 10 for the products A and B.
pub fn write_plain_buyer(currency_in_yuan: Str = "1", margin_percent: Str = "0") {
  carton = `{"units": 10, "kg": 1, "length_cm": 9, "width_cm": 9, "height_cm": 9}`
  scenarios.write_file(
    "plain.json",
    """
      \{"currency": "CNY", "currency_in_yuan": {currency_in_yuan}, "margin_percent": {margin_percent},
       "freight_per_kg": 0, "freight_per_cbm": 0, "cartons": \{"A": {carton}, "B": {carton}}}
      """,
  )
}

// Writes dollar.json, for a buyer who pays 0.25 a unit in freight for a carton of 10,5,40,30,20.
// `settings` has any more members of the JSON object.
pub fn write_dollar_buyer(settings: Str = "", margin_percent: Str = "20") {
  comma = if settings.is_empty() { "" } else { ", " }
  scenarios.write_file(
    "dollar.json",
    """
      \{"currency": "USD", "currency_in_yuan": 7, "margin_percent": {margin_percent},
       "freight_per_kg": 0.5, "freight_per_cbm": 100{comma}{settings}}
      """,
  )
}

// Settings for the dollar buyer.
pub const order_fees = `"shipment_cny": 700, "min_freight": 50`
pub const min_margin = `"min_margin_percent": 10`

const required_columns = "sku,name,moq,from_units,cost_cny"
const carton_columns = "carton_units,carton_kg,carton_length_cm,carton_width_cm,carton_height_cm"

// A list's header that has one more column after the carton's.
pub fn header_with(heading: Str) -> Text { "{required_columns},{carton_columns},{heading}\n" }

pub const short_header = "{required_columns}\n"
pub const carton_header = "{required_columns},{carton_columns}\n"
pub const notes_header = header_with("notes")
pub const rebate_header = header_with("rebate_percent")

pub const quote_header = "sku,name,carton_units,from_cartons,from_units,unit_price,currency\n"
pub const costing_header = "sku,name,from_cartons,from_units,unit_price,currency,sales,goods,rebate,freight,shipment,profit,margin_percent\n"

// Rows to go under `notes_header`, and what the dollar buyer is quoted with no more settings.
pub const lamp_row = "A,Lamp,,100,42,10,5,40,30,20,\n"
pub const cable_row = "B,Cable,,100,7,10,5,40,30,20,\n"
pub const plug_row = "C,Plug,,100,14,10,5,40,30,20,\n"
pub const quoted_lamp = "A,Lamp,10,10,100,7.82,USD\n"
pub const quoted_cable = "B,Cable,10,10,100,1.57,USD\n"
pub const quoted_plug = "C,Plug,10,10,100,2.82,USD\n"

pub const save_both_command = "dollar.json list.csv -o q.csv --costing c.csv"

pub fn write_old_files() {
  scenarios.write_file("q.csv", "old quote")
  scenarios.write_file("c.csv", "old costing")
}

pub fn has_files(quote: Text?, costing: Text?) -> Bool {
  scenarios.read_file("q.csv") == quote and scenarios.read_file("c.csv") == costing
}
