// The daily soil water balance. It's never saved, but is worked out from a block's history, so it
// can't depend on when a fact arrived.
import ./crop
import ./orchard { Block }
import ./page { Weather }
import ./soil { Soil }
import ./units { date_of, Day, Liters, Milliliters, Rain }

// What happened to one block on one day.
pub data Facts { weather: Weather?, irrigation: Liters }

// Returns the soil on the morning after the history, which begins on the block's first day.
pub fn replay(block: Block, history: [Facts]) -> Soil {
  var soil = block.soil_at_start
  for days_since_start, facts in history {
    _ = soil.soak(inflow(block, facts))
    soil.supply(demand(block, block.start + days_since_start, facts.weather))
  }

  soil
}

// A day without a reading is taken to be dry.
fn inflow(block: Block, facts: Facts) -> Milliliters {
  rain: Rain = facts.weather?.rain else 0
  rain.units * block.wetted + 1_000 * facts.irrigation
}

// What the crop would use if it had all the water that it wanted.
fn demand(block: Block, day: Day, weather: Weather?) -> Milliliters {
  date = date_of(day)
  evaporation = weather?.evaporation else block.usual_evaporation[date.month - 1]
  evaporation.units * block.area * crop.stage_on(block.crop, date).coefficient.units / 100
}
