// The two levels that a block is watered between, in percent of all that its root zone holds.
must not panic

import ./soil { max_layers }
import ./units { Irrigation, Liters, Percent }

// Watering begins under one level, and stops at the other.
pub data Levels { begin: Percent, fill: Percent } where begin <= fill

// With these, a block is refilled to the brim every day.
pub const brim = Levels { begin: 100, fill: 100 }

// The milliliters in all of a root zone's layers, with a day's rain on top.
type Volume = Int where 0 <= it <= (max_layers + 1) * 10_000_000_000_000

// A block's water on one day, measured against that day's levels.
pub data Gauge {
  levels: Levels,
  capacity: Volume,
  water: Volume,             // The morning's water and the day's rain.
  follows_unfinished: Bool,  // The day before was unfinished.
}

// How far the water is under a level. It's in hundredths of a milliliter, so nothing is rounded.
fn Gauge.under(self, level: Percent) -> Int { level * @capacity - 100 * @water }

const liter = 100 * 1_000

pub fn Gauge.is_filling(self) -> Bool {
  @under(@levels.begin) > 0 or (@follows_unfinished and @under(@levels.fill) > 0)
}

// The whole liters that bring a filling block to its fill level. Any other block needs none.
pub fn Gauge.shortfall(self) -> Size {
  if @is_filling() { @under(@levels.fill) / liter } else { 0 }
}

// A day may end up to a pulse short, so that rounding or a low meter doesn't keep a block filling.
pub fn Gauge.is_unfinished(self, irrigation: Irrigation, pulse: Liters) -> Bool {
  @is_filling() and @under(@levels.fill) > liter * (irrigation + pulse)
}
