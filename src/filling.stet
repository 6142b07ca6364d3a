// The rule for when a block is filling, in terms of the diary. The server works it out another way,
// by carrying a gauge through its replay, and these lemmas show that the two agree.
import ./balance
import ./levels { brim, Levels }
import ./orchard { Block }
import ./schedule { Setting }
import ./state { soil_ignores_arrival_order, carries_over, State }
import ./units { Day }

pub spec fn levels_on(state: State, block: Block, day: Day) -> Levels {
  balance.levels_on(block, state.schedule(block.name), day)
}

// The milliliters that the morning's water and the day's rain come to, with some liters on top.
spec fn water_with(state: State, block: Block, day: Day, liters: Int) -> Int {
  rain = if state.page(day).reading is some(known) { known.weather.rain.units } else { 0 }
  state.soil_on(block, day).water() + rain * block.wetted + 1_000 * liters
}

spec fn is_under(state: State, block: Block, day: Day, liters: Int, percent: Int) -> Bool {
  100 * water_with(state, block, day, liters) < percent * block.soil_at_start.capacity()
}

// That many liters wouldn't take the block above the day's fill level.
pub spec fn fits(state: State, block: Block, day: Day, liters: Int) -> Bool {
  opaque

  100 * water_with(state, block, day, liters)
    <= levels_on(state, block, day).fill * block.soil_at_start.capacity()
}

// The day's irrigation left the block more than a pulse under that day's fill level.
spec fn falls_short(state: State, block: Block, day: Day) -> Bool {
  liters = state.irrigation_by_rule(day, block.name) + block.drip.pulse_liters()
  is_under(state, block, day, liters, levels_on(state, block, day).fill)
}

// It's under its begin level, or under its fill level after a day of filling that fell short.
pub spec fn is_filling(state: State, block: Block, day: Day) -> Bool {
  opaque

  decreases max(day - block.start, 0)

  levels = levels_on(state, block, day)
  is_under(state, block, day, 0, levels.begin)
    or (is_under(state, block, day, 0, levels.fill)
      and block.start < day
      and is_filling(state, block, day - 1)
      and falls_short(state, block, day - 1))
}

pub proof fn gauge_agrees(state: State, block: Block, day: Day) {
  decreases max(day - block.start, 0)

  claim state.gauge_on(block, day).is_filling() == is_filling(state, block, day)

  if block.start < day { gauge_agrees(state, block, day - 1) }
  carries_over(state, block, day)
}

// **The shortfall** of a filling block is all the whole liters that fit under its fill level.
pub proof fn shortfall_is_exact(state: State, block: Block, day: Day) {
  spec shortfall = state.gauge_on(block, day).shortfall()

  claim if is_filling(state, block, day) {
    every liters: Int { fits(state, block, day, liters) == (liters <= shortfall) }
  } else {
    shortfall == 0
  }

  // It's never more than the room, and without levels it's all of that.
  claim shortfall <= state.room_on(block, day)
  claim if levels_on(state, block, day) == brim { shortfall == state.room_on(block, day) }

  gauge_agrees(state, block, day)
}

// **The order of arrival** doesn't matter. Two diaries that have the same weather, water and
// settings for a block agree on whether it's filling, whatever else they hold.
pub proof fn filling_ignores_arrival_order(one: State, other: State, block: Block, today: Day) {
  require every day: Day {
    if day <= today {
      one.page(day).reading?.weather == other.page(day).reading?.weather
    }
  }

  require every day: Day {
    if day < today {
      one.irrigation_by_rule(day, block.name) == other.irrigation_by_rule(day, block.name)
    }
  }

  require every setting: Setting {
    one.schedule(block.name).settings.has(setting)
      == other.schedule(block.name).settings.has(setting)
  }

  decreases max(today - block.start, 0)

  claim is_filling(one, block, today) == is_filling(other, block, today)

  soil_ignores_arrival_order(one, other, block, today)
  prove levels_on(one, block, today) == levels_on(other, block, today)
  if block.start < today {
    filling_ignores_arrival_order(one, other, block, today - 1)
    prove levels_on(one, block, today - 1) == levels_on(other, block, today - 1)
  }
}
