// Quantities and their ranges. Each range is checked once, where a number is read.
import time

pub type Day = time.DayNumber

pub type Percent = Int where 0 <= it <= 100

pub type Liters = Int where 0 <= it <= 1_000_000_000

// The liters that a block gets in a day, which may be a reported total and a plan on top of it.
pub type Irrigation = Int where 0 <= it <= 2 * 1_000_000_000

// The balance is kept in whole milliliters, so it adds up exactly.
pub type Milliliters = Int where 0 <= it <= 10_000_000_000_000

// A depth of water. It's exact to a micrometer, which is a milliliter on each square meter.
pub type Millimeters = Decimal(3)

// A day's rain. The most ever measured is 1,825 mm.
pub type Rain = Millimeters where 0 <= it <= 2_000

// A day's reference evapotranspiration (ET0), which is what a well-watered lawn would use.
pub type Evaporation = Millimeters where 0 <= it <= 50

// Datagrams can be repeated and reordered, so a correction has a higher number than what it
// replaces.
pub type Revision = Int where it >= 1

pub type SquareMeters = Int where 1 <= it <= 1_000_000

// The name of a block or of a stage of growth, which has to be one word of the protocol.
pub type Name = Text where is_name(it), "has to be 1 to 32 of a-z, 0-9 and -"

fn is_name(text: Str) -> Bool {
  1 <= text.size <= 32 and text.bytes.all(c => c is 'a'..='z' | '0'..='9' | '-')
}

pub fn date_of(day: Day) -> time.Date {
  claim result.day_number() == day

  time.Date.from_day_number(day)
}
