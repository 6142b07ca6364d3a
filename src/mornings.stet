// Works out how a block stands at the start of a day, and remembers that until its history changes.
part of state

// ## The rule, in terms of the diary

spec fn facts_in(pages: store.Table<Day, Page>, block: Name, day: Day) -> Facts {
  page = pages.row(day) else return Facts { weather: none, irrigation: 0 }
  Facts { weather: page.weather(), irrigation: page.irrigation(block) }
}

spec fn history_in(pages: store.Table<Day, Page>, block: Block, until: Day) -> [Facts] {
  claim result.size == max(until - block.start, 0)
  decreases max(until - block.start, 0)

  if until <= block.start { return [] }
  history_in(pages, block, until - 1) + [facts_in(pages, block.name, until - 1)]
}

// What the diary says of a block's soil at the start of a day, with nothing remembered.
pub spec fn State.soil_on(self, block: Block, day: Day) -> Soil {
  balance.replayed(block, history_in(@pages, block, day))
}

pub spec fn State.follows_unfinished(self, block: Block, day: Day) -> Bool {
  balance.ends_unfinished(block, @schedule(block.name), history_in(@pages, block, day))
}

pub spec fn State.is_morning_of(self, morning: Morning, block: Block, day: Day) -> Bool {
  morning.soil == @soil_on(block, day)
    and morning.follows_unfinished == @follows_unfinished(block, day)
}

pub spec fn State.room_on(self, block: Block, day: Day) -> Size {
  balance.room(block, @soil_on(block, day), @weather(day))
}

pub spec fn State.gauge_on(self, block: Block, day: Day) -> Gauge {
  (soil, levels) = (@soil_on(block, day), balance.levels_on(block, @schedule(block.name), day))
  balance.gauge(block, soil, @follows_unfinished(block, day), @weather(day), levels)
}

// ## What may be remembered

// No remembered morning has outlived a change to the history that it came from.
pub spec fn State.is_fresh(self) -> Bool {
  every name: Name {
    if @mornings.row(name) is some(known) {
      known.block.name == name and @is_morning_of(known.morning, known.block, known.day)
    }
  }
}

// The diary is as it was, and nothing wrong has been remembered.
pub spec fn State.only_remembers_more_than(self, before: State) -> Bool {
  identical(@pages, before.pages)
    and @has_schedules_of(before)
    and if before.is_fresh() { @is_fresh() }
}

// Mornings aren't saved, so the server starts with none, whatever is in the diary.
pub proof fn starts_fresh(state: State) {
  require state.mornings.size() == 0

  claim state.is_fresh()
}

// After an edit of a page, it's enough to forget the mornings of the blocks whose facts changed.
proof fn stays_fresh(before: State, after: State, day: Day) {
  require after.pages.differs_only_at(before.pages, day), after.has_schedules_of(before)
  require every name: Name {
    after.mornings.row(name) is none
      or (identical(after.mornings.row(name), before.mornings.row(name))
        and facts_in(after.pages, name, day) == facts_in(before.pages, name, day))
  }

  claim if before.is_fresh() { after.is_fresh() }

  prove every name: Name {
    if after.mornings.row(name) is some(known) and known.block.name == name {
      history_in(after.pages, known.block, known.day)
        == history_in(before.pages, known.block, known.day)
    }
  }
}

// ## Working it out

// Returns how the block stands at the start of a day.
pub fn State.morning(edit self, block: Block, day: Day) -> Morning {
  // **Late weather.** It's what the diary now gives, however and whenever that was filled in.
  claim if old @is_fresh() { @is_morning_of(result, block, day) }
  claim @only_remembers_more_than(old self)

  if @mornings.get(block.name) is some(known) and known.day == day and known.block == block {
    return known.morning
  }

  morning = balance.replay(block, @schedule(block.name), @history(block, day))
  @mornings.put(block.name, Remembered { block, day, morning })
  morning
}

// Measures a day's morning and its rain against its levels.
pub fn State.gauge(self, block: Block, day: Day, morning: Morning) -> Gauge {
  claim if @is_morning_of(morning, block, day) { result == @gauge_on(block, day) }

  // This is done for every waiting block at each first ASK, so the schedule isn't copied.
  levels = @schedules.read(block.name, schedule => balance.levels_on(block, schedule, day))
    else balance.levels_on(block, Schedule(), day)
  balance.gauge(block, morning.soil, morning.follows_unfinished, @weather(day), levels)
}

// Returns what happened to the block on each of its days before this one.
pub fn State.history(self, block: Block, until: Day) -> List<Facts> {
  claim result == history_in(@pages, block, until)

  var history = List<Facts>()
  for day in block.start..until { history.push(@facts(block.name, day)) }
  history
}

fn State.facts(self, block: Name, day: Day) -> Facts {
  claim result == facts_in(@pages, block, day)

  @pages.read(day, page => Facts { weather: page.weather(), irrigation: page.irrigation(block) })
    else Facts { weather: none, irrigation: 0 }
}
