// The kinds of number that the program reads and writes, with their ranges.

// A cost, a rate or a measurement, with as many places as a spreadsheet exports.
pub type Figure = Decimal(9)
pub type Positive = Figure where it > 0, "must be above 0"
pub type Charge = Figure where it >= 0, "can't be negative"

pub type Percent = Figure where 0 <= it < 100, "must be at least 0 and less than 100"

// A percentage of the selling price.
pub type Margin = Percent

// An amount of the buyer's currency. The limit leaves room in an Int to round a price up.
pub type Money = Decimal(4)
pub const max_price: Money = 100_000_000_000_000
pub type Price = Money where 0 <= it <= max_price

pub type Count = Int where it >= 1, "must be at least 1"
