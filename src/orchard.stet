// What doesn't change while the server runs: the blocks, their soil and their crops.
import time
import ./crop { Crop }
import ./drip { Drip }
import ./refusal { Refusal }
import ./soil { Soil }
import ./units { Day, Evaporation, Liters, Name, SquareMeters }

pub type UtcOffset = Int where -12 * 60 <= it <= 14 * 60  // In minutes.

// The trees that one valve waters.
pub data Block {
  name: Name,
  crop: Crop,
  area: SquareMeters,  // The crop uses water over all of this,
  wetted: SquareMeters,  // and draws it from the soil under this, which the drippers reach.
  usual_evaporation: [Evaporation; 12],  // For each month, to stand in for a missing reading.
  drip: Drip,
  start: Day,
  soil_at_start: Soil,
}

pub data Orchard { utc_offset: UtcOffset, usual_ration: Liters, blocks: List<Block> }

pub fn Orchard.day_at(self, now: Moment) -> Day { time.date(now + 1m * @utc_offset).day_number() }

pub fn Orchard.named(self, name: Name) -> read Block fails Refusal {
  @blocks.first_where(block => block.name == name) else fail :unknown_block
}

// Finds a block whose balance has begun.
pub fn Orchard.block(self, name: Name, today: Day) -> read Block fails Refusal {
  block = @named(name)
  if today < block.start { fail :not_started }
  block
}
