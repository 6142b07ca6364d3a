// What each request does to the diary.
import ./orchard { Orchard }
import ./page { Ration }
import ./protocol { Entry }
import ./refusal { Refusal }
import ./state { State }
import ./units { Day }
import ./watering

spec fn is_saved(state: State, entry: Entry) -> Bool {
  match entry {
    :weather(day, reading) => state.page(day).reading == reading
    :ration(day, revision, liters) => state.page(day).ration == Ration { revision, liters }
    :levels(name, setting) => state.schedule(name).settings.has(setting)
    :ask(_, _, _) => false
  }
}

// Returns the reply's line. After a refusal, the caller has to discard the edits.
pub fn apply(edit state: State, orchard: Orchard, today: Day, entry: Entry) -> Text fails Refusal {
  // **Late weather.** A reading is taken however old it is, and goes on its own day's page.
  claim if entry is :weather(day, reading) {
    page = (old state).page(day)
    succeeds == (day <= today and page.takes_reading(reading))
      and if succeeds { state.only_sets(old state, day, reading, page.ration) }
  }

  // **The ration** on a day's page is the one that was given for that day.
  claim if entry is :ration(day, revision, liters) {
    page = (old state).page(day)
    ration = Ration { revision, liters }
    succeeds == (day >= today and page.takes_ration(revision, liters))
      and if succeeds { state.only_sets(old state, day, page.reading, ration) }
  }

  // **Levels** are set for the block and the day that were given, whether or not it has started.
  claim if entry is :levels(name, setting) {
    is_known = orchard.blocks.any(it => it.name == name)
    succeeds == (is_known and setting.day >= today and (old state).schedule(name).takes(setting))
      and if succeeds { state.only_sets_levels(old state, name, setting) }
  }

  // A valve's request is answered if it's for today, and by the rules, for the block that it names.
  claim if entry is :ask(name, day, deliveries) {
    if orchard.blocks.first_where(it => it.name == name) is some(block) {
      succeeds == (block.start <= day and day == today and deliveries.all(it => it.day <= today))
        and if succeeds and old state.is_fresh() {
          watering.counts_once(old state, state, block, today, deliveries)
            and watering.keeps_to_itself(old state, state, orchard, name, today)
            and watering.is_fair(old state, state, orchard, block, today)
            and ((old state).has_asked(today, name) or watering.spent(state, block, today) == 0)
            and result
              == protocol.plan_line(today, block.drip.plan(watering.owed(state, block, today)))
        }
    } else {
      fails
    }
  }

  // A repeat from the office changes nothing, so no morning has to be worked out again.
  claim if is_saved(old state, entry) { identical(state, old state) }

  claim if succeeds { state.keeps_all_of(old state) }
  claim if old state.is_fresh() { state.is_fresh() }

  match entry {
    :ask(name, day, deliveries) => {
      if day != today { fail :wrong_day(today) }
      block = orchard.block(name, today)
      protocol.plan_line(today, watering.ask(edit state, orchard, block, today, deliveries))
    }
    :weather(day, reading) => {
      if day > today { fail :future }
      state.record_weather(day, reading)
      "OK"
    }
    :ration(day, revision, liters) => {
      if day < today { fail :past }
      state.set_ration(day, revision, liters)
      "OK"
    }
    :levels(name, setting) => {
      block = orchard.named(name)
      if setting.day < today { fail :past }
      state.set_levels(block.name, setting)
      "OK"
    }
  }
}
