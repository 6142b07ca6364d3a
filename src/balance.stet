// The daily soil water balance. It's never saved, but is worked out from a block's history, so it
// can't depend on when a fact arrived.
import ./crop
import ./levels { Gauge, Levels }
import ./orchard { Block }
import ./page { Weather }
import ./schedule { Schedule }
import ./soil { Soil }
import ./units { date_of, Day, Irrigation, Milliliters, Rain }

// What happened to one block on one day.
pub data Facts { weather: Weather?, irrigation: Irrigation }

// All that a block's past hands on to a day.
pub data Morning { soil: Soil, follows_unfinished: Bool }

// Returns the morning after the history, which begins on the block's first day.
pub fn replay(block: Block, schedule: Schedule, history: [Facts]) -> Morning {
  claim result.soil == replayed(block, history)
  claim result.follows_unfinished == ends_unfinished(block, schedule, history)

  var soil = block.soil_at_start, follows_unfinished = false
  for days_since_start, facts in history {
    day: Day = block.start + days_since_start
    levels = levels_on(block, schedule, day)
    measured = gauge(block, soil, follows_unfinished, facts.weather, levels)
    follows_unfinished = measured.is_unfinished(facts.irrigation, block.drip.pulse_liters())
    soil = next_morning(block, soil, day, facts)
  }

  Morning { soil, follows_unfinished }
}

// Each day of the history is lived once, in order, and under its own date.
pub spec fn replayed(block: Block, history: [Facts]) -> Soil {
  opaque

  claim result.capacity() == block.soil_at_start.capacity()

  facts = history.last() else return block.soil_at_start
  earlier = history[..history.size - 1]

  // No diary runs past the end of the calendar, but a spec needs a value for every input.
  day = Day.of(block.start + earlier.size) else return block.soil_at_start
  next_morning(block, replayed(block, earlier), day, facts)
}

// Whether the history's last day was unfinished.
pub spec fn ends_unfinished(block: Block, schedule: Schedule, history: [Facts]) -> Bool {
  opaque

  facts = history.last() else return false
  earlier = history[..history.size - 1]
  day = Day.of(block.start + earlier.size) else return false
  follows_unfinished = ends_unfinished(block, schedule, earlier)
  levels = levels_on(block, schedule, day)
  measured = gauge(block, replayed(block, earlier), follows_unfinished, facts.weather, levels)
  measured.is_unfinished(facts.irrigation, block.drip.pulse_liters())
}

// **A day adds up.** The soil gains its rain and irrigation, and loses what didn't fit and what the
// crop used, which is no more than its demand.
pub spec fn adds_up(block: Block, day: Day, facts: Facts, morning: Soil, next: Soil) -> Bool {
  inflow = rainfall(block, facts.weather) + 1_000 * facts.irrigation
  drained = max(inflow - morning.room(), 0)
  wanted = demand(block, day, facts.weather)
  used = morning.soaked(inflow).uptake(wanted)
  next.water() == morning.water() + inflow - drained - used and 0 <= used <= wanted
}

// That's true of every day of a replay.
pub proof fn each_day_adds_up(block: Block, history: [Facts], day: Day, facts: Facts) {
  require day == block.start + history.size

  claim adds_up(block, day, facts, replayed(block, history), replayed(block, history + [facts]))
}

fn next_morning(block: Block, take soil: Soil, day: Day, facts: Facts) -> Soil {
  claim adds_up(block, day, facts, old soil, result)
  claim result.capacity() == (old soil).capacity()

  _ = soil.soak(rainfall(block, facts.weather) + 1_000 * facts.irrigation)
  soil.supply(demand(block, day, facts.weather))
  soil
}

// The whole liters that the root zone can take today, after any rain that's been reported.
pub fn room(block: Block, morning: Soil, weather: Weather?) -> Size {
  // On top of the rain they make nothing drain below the roots, and one more would.
  spec rain = if weather is some(known) { known.rain.units * block.wetted } else { 0 }

  claim result == 0 or rain + 1_000 * result <= morning.room()
  claim rain + 1_000 * (result + 1) > morning.room()

  max(morning.room() - rainfall(block, weather), 0) / 1_000
}

// The office's levels overrule the crop's.
pub fn levels_on(block: Block, schedule: Schedule, day: Day) -> Levels {
  spec stage = crop.stage_on(block.crop, date_of(day))

  claim if schedule.on(day) is some(setting) and setting.levels is some(levels) {
    result == levels
  } else {
    result.fill == stage.fill_percent and result.begin == (stage.begin_percent else result.fill)
  }

  schedule.on(day)?.levels else crop.stage_on(block.crop, date_of(day)).levels()
}

pub fn gauge(
  block: Block,
  morning: Soil,
  follows_unfinished: Bool,
  weather: Weather?,
  levels: Levels,
) -> Gauge {
  water = morning.water() + rainfall(block, weather)
  Gauge { levels, capacity: morning.capacity(), water, follows_unfinished }
}

// A day without a reading is taken to be dry.
fn rainfall(block: Block, weather: Weather?) -> Milliliters {
  claim result == if weather is some(known) { known.rain.units * block.wetted } else { 0 }

  rain: Rain = weather?.rain else 0
  rain.units * block.wetted
}

// What the crop would use if it had all the water that it wanted.
fn demand(block: Block, day: Day, weather: Weather?) -> Milliliters {
  spec usual = block.usual_evaporation[date_of(day).month - 1]
  spec depth = if weather is some(known) { known.evaporation } else { usual }
  spec percent = crop.stage_on(block.crop, date_of(day)).coefficient.units

  // It's ET0 × area × coefficient, rounded down to a milliliter.
  claim 0 <= depth.units * block.area * percent - 100 * result < 100

  date = date_of(day)
  evaporation = weather?.evaporation else block.usual_evaporation[date.month - 1]
  evaporation.units * block.area * crop.stage_on(block.crop, date).coefficient.units / 100
}
