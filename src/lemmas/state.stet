// What's true of the balance that a diary gives.
part of state

// ## From one day to the next

// From one morning to the next, the balance takes in that day's reading and its water, once each.
pub proof fn each_page_adds_up(state: State, block: Block, day: Day, next_day: Day) {
  require block.start <= day, next_day == day + 1

  spec facts = Facts {
    weather: state.page(day).reading?.weather,
    irrigation: state.irrigation_by_rule(day, block.name),
  }

  claim balance.adds_up(
    block,
    day,
    facts,
    state.soil_on(block, day),
    state.soil_on(block, next_day),
  )

  spec history = history_in(state.pages, block, day)
  prove history_in(state.pages, block, next_day) == history + [facts]
}

// A morning follows an unfinished day just when the gauge of the day before says so.
pub proof fn carries_over(state: State, block: Block, day: Day) {
  claim state.follows_unfinished(block, day)
    == (block.start < day
      and state.gauge_on(block, day - 1)
        .is_unfinished(state.irrigation_by_rule(day - 1, block.name), block.drip.pulse_liters()))

  if block.start < day {
    spec history = history_in(state.pages, block, day - 1)
    prove history_in(state.pages, block, day)
      == history + [facts_in(state.pages, block.name, day - 1)]
  }
}

// ## What makes no difference

// **Late weather.** Two diaries that have the same weather and the same water for a block's earlier
// days give it the same soil, whatever else they hold and in whatever order they were filled in.
pub proof fn soil_ignores_arrival_order(on_time: State, late: State, block: Block, today: Day) {
  require every day: Day {
    if block.start <= day < today {
      late.page(day).reading?.weather == on_time.page(day).reading?.weather
        and late.irrigation_by_rule(day, block.name) == on_time.irrigation_by_rule(day, block.name)
    }
  }

  claim history_in(late.pages, block, today) == history_in(on_time.pages, block, today)
  claim late.soil_on(block, today) == on_time.soil_on(block, today)
}

// Of a day's own page, only the reading has any bearing on that day's room and gauge.
pub proof fn keeps_soil_and_room(before: State, after: State, day: Day) {
  require after.differs_only_on(before, day), after.page(day).reading == before.page(day).reading

  claim every block: Block {
    after.soil_on(block, day) == before.soil_on(block, day)
      and after.room_on(block, day) == before.room_on(block, day)
      and after.gauge_on(block, day) == before.gauge_on(block, day)
  }

  prove every block: Block {
    history_in(after.pages, block, day) == history_in(before.pages, block, day)
  } by {
    soil_ignores_arrival_order(before, after, block, day)
  }
}
