// Rounds prices to the endings that a buyer is used to, such as 4.95 or 19.99.
import json { Json }
import ./numbers { Money, Price }

pub type Step = Price where it > 0, "must be above 0"

// The customary prices from `from` up to the next band. Each is a multiple of `step` plus one of
// the endings, so a step of 1 with the endings 0.49 and 0.99 gives 0.49, 0.99, 1.49 and so on.
pub data Band { from: Price = 0, step: Step, endings: List<Price> = [0] }
  where endings.size > 0, "needs at least one ending",
    endings.all(ending => ending < step), "needs endings that are less than its step"

pub Band is Json

pub type Bands = List<Band>
  where it.size > 0 and it[0].from == 0, "must begin with a band from 0",
    every i in 0..it.size {
      every j in i + 1..it.size { it[i].from < it[j].from }
    }, "must have its bands in rising order"

spec fn has_ending(band: Band, price: Money) -> Bool {
  any ending in band.endings { price.units.floor_mod(band.step.units) == ending.units }
}

pub spec fn is_customary(price: Money, bands: Bands) -> Bool {
  any i in 0..bands.size {
    bands[i].from <= price
      and (i + 1 == bands.size or price < bands[i + 1].from)
      and has_ending(bands[i], price)
  }
}

// Returns the customary price that's nearest to `target` and isn't below `floor`, or the higher of
// two that are as near. Returns none if there's no Price to round up to.
pub fn tidy(target: Price, floor: Price, bands: Bands) -> Price? {
  require floor <= target
  claim if result is some(price) { price >= floor and is_customary(price, bands) }
  claim if result is some(price) {
    every other: Price {
      if other >= floor and is_customary(other, bands) {
        (price.units - target.units).abs() <= (other.units - target.units).abs()
      }
    }
  }

  above = try Price.of(round_up(target, bands))
  below = round_down(target, bands) else return above
  if below >= floor and target - below < above - target { below } else { above }
}

fn round_up(price: Price, bands: Bands) -> Money {
  claim result >= price and is_customary(result, bands)
  claim every other: Price {
    if price <= other < result { not is_customary(other, bands) }
  }

  for i in 0..bands.size - 1 {
    rounded = bands[i].at_or_above(max(price, bands[i].from))
    if rounded < bands[i + 1].from { return rounded }
  }

  last = bands[bands.size - 1]
  last.at_or_above(max(price, last.from))
}

// Returns the highest customary price that isn't above `price`, if there is one.
pub fn round_down(price: Price, bands: Bands) -> Price? {
  claim if result is some(rounded) { rounded <= price and is_customary(rounded, bands) }
  claim every other: Price {
    if other <= price and is_customary(other, bands) {
      result is some(rounded) and other <= rounded
    }
  }

  for i in reverse 0..bands.size {
    top = if i + 1 < bands.size { min(price, bands[i + 1].from - 0.0001) } else { price }
    rounded = bands[i].at_or_below(top)
    if rounded >= bands[i].from { return rounded }
  }

  none
}

// The nearest price with one of this band's endings, whether or not it's inside the band.
fn Band.at_or_above(self, price: Price) -> Money {
  claim result >= price and has_ending(self, result)
  claim every other: Price {
    if price <= other < result { not has_ending(self, other) }
  }

  gaps = @endings.map(ending => (ending - price).units.floor_mod(@step.units))
  price + Money.units(gaps.min() else panic("a band has an ending"))
}

fn Band.at_or_below(self, price: Price) -> Money {
  claim result <= price and has_ending(self, result)
  claim every other: Price {
    if result < other <= price { not has_ending(self, other) }
  }

  gaps = @endings.map(ending => (price - ending).units.floor_mod(@step.units))
  price - Money.units(gaps.min() else panic("a band has an ending"))
}
