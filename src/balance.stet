// The daily soil water balance. It's never saved, but is worked out from a block's history, so it
// can't depend on when a fact arrived.
import ./crop
import ./orchard { Block }
import ./page { Weather }
import ./soil { Soil }
import ./units { date_of, Day, Liters, Milliliters, Rain }

// What happened to one block on one day.
pub data Facts { weather: Weather?, irrigation: Liters }

// Returns the soil on the morning after the history, which begins on the block's first day.
pub fn replay(block: Block, history: [Facts]) -> Soil {
  var soil = block.soil_at_start
  for days_since_start, facts in history {
    _ = soil.soak(rainfall(block, facts.weather) + 1_000 * facts.irrigation)
    soil.supply(demand(block, block.start + days_since_start, facts.weather))
  }

  soil
}

// The whole liters that the root zone can take today, after any rain that's been reported.
pub fn room(block: Block, morning: Soil, weather: Weather?) -> Size {
  // On top of the rain they make nothing drain below the roots, and one more would.
  spec rain = if weather is some(known) { known.rain.units * block.wetted } else { 0 }

  claim result == 0 or rain + 1_000 * result <= morning.room()
  claim rain + 1_000 * (result + 1) > morning.room()

  max(morning.room() - rainfall(block, weather), 0) / 1_000
}

// A day without a reading is taken to be dry.
fn rainfall(block: Block, weather: Weather?) -> Milliliters {
  rain: Rain = weather?.rain else 0
  rain.units * block.wetted
}

// What the crop would use if it had all the water that it wanted.
fn demand(block: Block, day: Day, weather: Weather?) -> Milliliters {
  date = date_of(day)
  evaporation = weather?.evaporation else block.usual_evaporation[date.month - 1]
  evaporation.units * block.area * crop.stage_on(block.crop, date).coefficient.units / 100
}
