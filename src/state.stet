// The stored data, which is a diary with a page for each day, and each block's schedule of levels.
import server/saved_state
import server/store
import ./balance { Facts, Morning }
import ./levels { Gauge }
import ./orchard { Block }
import ./page { Meter, Outcome, Page, Ration, Reading, Weather }
import ./schedule { Schedule, Setting }
import ./soil { Soil }
import ./units { Day, Irrigation, Liters, Name, Revision }

// One of a block's mornings, remembered so that every request needn't replay every block.
data Remembered { block: Block, day: Day, morning: Morning }

pub type State {
  pages: store.Table<Day, Page> = store.Table(),
  schedules: store.Table<Name, Schedule> = store.Table(),
  mornings: store.Table<Name, Remembered, store.Unsaved> = store.Table(),
}

// No remembered morning has outlived a change to the history that it came from.
pub spec fn State.is_fresh(self) -> Bool {
  every name: Name {
    if @mornings.row(name) is some(known) {
      known.block.name == name and @is_morning_of(known.morning, known.block, known.day)
    }
  }
}

// The diary is as it was, and nothing wrong has been remembered.
pub spec fn State.only_remembers_more_than(self, before: State) -> Bool {
  identical(@pages, before.pages)
    and @has_schedules_of(before)
    and if before.is_fresh() { @is_fresh() }
}

pub spec fn State.has_schedules_of(self, before: State) -> Bool {
  identical(@schedules, before.schedules)
}

// Mornings aren't saved, so the server starts with none, whatever is in the diary.
pub proof fn starts_fresh(state: State) {
  require state.mornings.size() == 0

  claim state.is_fresh()
}

// After an edit of a page, it's enough to forget the mornings of the blocks whose facts changed.
proof fn stays_fresh(before: State, after: State, day: Day) {
  require after.pages.differs_only_at(before.pages, day), after.has_schedules_of(before)
  require every name: Name {
    after.mornings.row(name) is none
      or (identical(after.mornings.row(name), before.mornings.row(name))
        and facts_in(after.pages, name, day) == facts_in(before.pages, name, day))
  }

  claim if before.is_fresh() { after.is_fresh() }

  prove every name: Name {
    if after.mornings.row(name) is some(known) and known.block.name == name {
      history_in(after.pages, known.block, known.day)
        == history_in(before.pages, known.block, known.day)
    }
  }
}

spec fn facts_in(pages: store.Table<Day, Page>, block: Name, day: Day) -> Facts {
  page = pages.row(day) else return Facts { weather: none, irrigation: 0 }
  Facts { weather: page.weather(), irrigation: page.irrigation(block) }
}

spec fn history_in(pages: store.Table<Day, Page>, block: Block, until: Day) -> [Facts] {
  claim result.size == max(until - block.start, 0)
  decreases max(until - block.start, 0)

  if until <= block.start { return [] }
  history_in(pages, block, until - 1) + [facts_in(pages, block.name, until - 1)]
}

pub spec fn State.keeps_all_of(self, before: State) -> Bool {
  every day: Day { @page(day).keeps_all_of(before.page(day)) }
    and every block: Name { @schedule(block).keeps_all_of(before.schedule(block)) }
}

pub State is store.Tables

pub State is saved_state.Stored {
  fn rules(before: State, after: State, edit _tx: saved_state.Tx) {
    proved require if before.is_fresh() { after.is_fresh() }
    proved require after.keeps_all_of(before)
  }
}

pub const database = saved_state.Database<State>.new()

pub fn State.new() -> State { State {} }

pub fn State.page(self, day: Day) -> Page { @pages.get(day) else Page() }

pub fn State.schedule(self, block: Name) -> Schedule { @schedules.get(block) else Schedule() }

pub spec fn State.differs_only_on(self, before: State, day: Day) -> Bool {
  @has_schedules_of(before)
    and every other: Day { other == day or identical(@page(other), before.page(other)) }
}

// That day's page has this reading and this ration, and all else in the diary is as it was.
pub spec fn State.only_sets(
  self,
  before: State,
  day: Day,
  reading: Reading?,
  ration: Ration?,
) -> Bool {
  @page(day).reading == reading
    and @page(day).ration == ration
    and identical(@page(day).meters, before.page(day).meters)
    and identical(@page(day).allowances, before.page(day).allowances)
    and identical(@page(day).head_starts, before.page(day).head_starts)
    and @differs_only_on(before, day)
}

// That block's schedule has this setting, and all else in the diary is as it was.
pub spec fn State.only_sets_levels(self, before: State, block: Name, setting: Setting) -> Bool {
  @schedule(block).only_sets(before.schedule(block), setting)
    and identical(@pages, before.pages)
    and every other: Name { other == block or @schedule(other) == before.schedule(other) }
}

pub spec fn State.total_by_rule(self, day: Day, block: Name) -> Int {
  @pages.row(day)?.total(block) else 0
}

pub fn State.total(self, day: Day, block: Name) -> Liters {
  claim result == @total_by_rule(day, block)

  @pages.read(day, page => page.total(block)) else 0
}

pub spec fn State.is_final_by_rule(self, day: Day, block: Name) -> Bool {
  @page(day).meters.get(block) is some(meter) and meter.is_final
}

// The liters that a block's balance should gain on a day: its valve's total, and until that's
// final, at least its plan and what came before that.
pub spec fn State.irrigation_by_rule(self, day: Day, block: Name) -> Irrigation {
  total = @page(day).meters.get(block)?.liters else 0
  planned = @page(day).allowances.get(block) else 0
  earlier = @page(day).head_starts.get(block) else 0
  if @is_final_by_rule(day, block) { total } else { max(total, earlier + planned) }
}

pub spec fn State.differs_only_in_meters(self, before: State, block: Name) -> Bool {
  @has_schedules_of(before) and every day: Day {
    (page, was) = (@page(day), before.page(day))
    page.reading == was.reading
      and page.ration == was.ration
      and identical(page.allowances, was.allowances)
      and identical(page.head_starts, was.head_starts)
      and every other: Name {
        other == block or page.meters.get(other) == was.meters.get(other)
      }
  }
}

pub fn State.weather(self, day: Day) -> Weather? {
  claim result == @page(day).reading?.weather

  try @pages.read(day, page => page.weather())
}

pub fn State.record_weather(edit self, day: Day, reading: Reading) {
  claim succeeds == old @page(day).takes_reading(reading)
  claim if succeeds { @only_sets(old self, day, reading, old @page(day).ration) }
  claim if old @is_fresh() { @is_fresh() }

  var page = @page(day)
  page.record_weather(reading)
  if page != @page(day) {
    @pages.put(day, page)
    @mornings.clear()
  }
}

pub fn State.record_delivery(edit self, day: Day, block: Name, report: Meter) {
  claim every other: Day {
    @total_by_rule(other, block)
      == if other == day {
        max(old @total_by_rule(day, block), report.liters)
      } else {
        old @total_by_rule(other, block)
      }
  }

  claim every other: Day {
    @is_final_by_rule(other, block)
      == (old @is_final_by_rule(other, block) or (other == day and report.is_final))
  }

  claim @differs_only_in_meters(old self, block)
  claim if old @page(day).meters.get(block) == report { identical(self, old self) }
  claim if old @is_fresh() { @is_fresh() }

  var page = @page(day)
  page.record_delivery(block, report)

  // Most reports are repeats, which needn't be written again.
  if page != @page(day) {
    @pages.put(day, page)
    @mornings.remove(block)
    proof stays_fresh(old self, self, day)
  }
}

pub fn State.set_ration(edit self, day: Day, revision: Revision, liters: Liters) {
  spec ration = Ration { revision, liters }

  claim succeeds == old @page(day).takes_ration(revision, liters)
  claim if succeeds { @only_sets(old self, day, old @page(day).reading, ration) }
  claim if old @is_fresh() { @is_fresh() }

  var page = @page(day)
  page.set_ration(revision, liters)
  if page != @page(day) {
    @pages.put(day, page)
    proof stays_fresh(old self, self, day)
  }
}

pub fn State.set_levels(edit self, block: Name, setting: Setting) {
  claim succeeds == old @schedule(block).takes(setting)
  claim if succeeds {
    @only_sets_levels(old self, block, setting) and @keeps_all_of(old self)
  }

  claim if old @schedule(block).settings.has(setting) { identical(self, old self) }
  claim if old @is_fresh() { @is_fresh() }

  var schedule = @schedule(block)
  schedule.set(setting)
  if schedule != @schedule(block) {
    @schedules.put(block, schedule)
    @mornings.remove(block)
  }
}

pub fn State.default_ration(edit self, day: Day, liters: Liters) {
  spec ration = old @page(day).ration else Ration { revision: none, liters }

  claim @only_sets(old self, day, old @page(day).reading, ration)
  claim if old @is_fresh() { @is_fresh() }

  var page = @page(day)
  page.default_ration(liters)
  @pages.put(day, page)
  proof stays_fresh(old self, self, day)
}

pub fn State.allow(edit self, day: Day, block: Name, liters: Liters) {
  proved require not @page(day).allowances.has(block), liters <= @page(day).unplanned()

  claim @page(day).allowances.get(block) == liters
  claim @page(day).head_start(block) == @total_by_rule(day, block)
  claim @page(day).allowances.values().sum() == old @page(day).allowances.values().sum() + liters
  claim every other: Name {
    other == block
      or (@page(day).allowances.get(other) == old @page(day).allowances.get(other)
        and @page(day).head_starts.get(other) == old @page(day).head_starts.get(other))
  }

  claim @page(day).reading == old @page(day).reading and @page(day).ration == old @page(day).ration
  claim identical(@page(day).meters, old @page(day).meters)
  claim @differs_only_on(old self, day)
  claim if old @is_fresh() { @is_fresh() }

  var page = @page(day)
  page.allow(block, liters)
  @pages.put(day, page)
  @mornings.remove(block)
  proof stays_fresh(old self, self, day)
}

pub fn State.has_asked(self, day: Day, block: Name) -> Bool {
  claim result == @page(day).allowances.has(block)

  @pages.read(day, page => page.allowances.has(block)) else false
}

pub fn State.outcome(self, day: Day, block: Name) -> Outcome? {
  claim result == @page(day).outcome(block)

  try @pages.read(day, page => page.outcome(block))
}

pub spec fn State.has_plans(self, day: Day) -> Bool { not @page(day).allowances.is_empty() }

pub spec fn State.are_latest_with_plans(self, days: [Day], before: Day, count: Int) -> Bool {
  days.size <= count
    and every day in days { day < before and @has_plans(day) }
    and every i in 1..days.size { days[i] < days[i - 1] }
    and every other: Day {
      if other < before and @has_plans(other) and not days.has(other) {
        days.size == count and every day in days { other < day }
      }
    }
}

// Returns the latest days before this one on which any valve asked, the most recent first.
pub fn State.days_with_plans(self, before: Day, count: Size) -> List<Day> {
  claim @are_latest_with_plans(result, before, count)

  var found = List<Day>()
  for row in @pages.all().before(before).reversed() {
    invariant found.size <= count
    invariant every day: Day {
      if day < before and @has_plans(day) { found.has(day) or _rest.rows_left().has(day) }
    }

    invariant every day in found {
      every other: Day {
        if _rest.rows_left().has(other) { other < day }
      }
    }

    if found.size == count { break }
    if not row.value().allowances.is_empty() { found.push(row.key()) }
  }

  found
}

// What the diary says of a block's soil at the start of a day, with nothing remembered.
pub spec fn State.soil_on(self, block: Block, day: Day) -> Soil {
  balance.replayed(block, history_in(@pages, block, day))
}

pub spec fn State.follows_unfinished(self, block: Block, day: Day) -> Bool {
  balance.ends_unfinished(block, @schedule(block.name), history_in(@pages, block, day))
}

pub spec fn State.is_morning_of(self, morning: Morning, block: Block, day: Day) -> Bool {
  morning.soil == @soil_on(block, day)
    and morning.follows_unfinished == @follows_unfinished(block, day)
}

// From one morning to the next, the balance takes in that day's reading and its water, once each.
pub proof fn each_page_adds_up(state: State, block: Block, day: Day, next_day: Day) {
  require block.start <= day, next_day == day + 1

  spec facts = Facts {
    weather: state.page(day).reading?.weather,
    irrigation: state.irrigation_by_rule(day, block.name),
  }

  claim balance.adds_up(
    block,
    day,
    facts,
    state.soil_on(block, day),
    state.soil_on(block, next_day),
  )

  spec history = history_in(state.pages, block, day)
  prove history_in(state.pages, block, next_day) == history + [facts]
}

pub spec fn State.room_on(self, block: Block, day: Day) -> Size {
  balance.room(block, @soil_on(block, day), @weather(day))
}

pub spec fn State.gauge_on(self, block: Block, day: Day) -> Gauge {
  (soil, levels) = (@soil_on(block, day), balance.levels_on(block, @schedule(block.name), day))
  balance.gauge(block, soil, @follows_unfinished(block, day), @weather(day), levels)
}

// A morning follows an unfinished day just when the gauge of the day before says so.
pub proof fn carries_over(state: State, block: Block, day: Day) {
  claim state.follows_unfinished(block, day)
    == (block.start < day
      and state.gauge_on(block, day - 1)
        .is_unfinished(state.irrigation_by_rule(day - 1, block.name), block.drip.pulse_liters()))

  if block.start < day {
    spec history = history_in(state.pages, block, day - 1)
    prove history_in(state.pages, block, day)
      == history + [facts_in(state.pages, block.name, day - 1)]
  }
}

// Of a day's own page, only the reading has any bearing on that day's room and gauge.
pub proof fn keeps_soil_and_room(before: State, after: State, day: Day) {
  require after.differs_only_on(before, day), after.page(day).reading == before.page(day).reading

  claim every block: Block {
    after.soil_on(block, day) == before.soil_on(block, day)
      and after.room_on(block, day) == before.room_on(block, day)
      and after.gauge_on(block, day) == before.gauge_on(block, day)
  }

  prove every block: Block {
    history_in(after.pages, block, day) == history_in(before.pages, block, day)
  } by {
    soil_ignores_arrival_order(before, after, block, day)
  }
}

// **Late weather.** Two diaries that have the same weather and the same water for a block's earlier
// days give it the same soil, whatever else they hold and in whatever order they were filled in.
pub proof fn soil_ignores_arrival_order(on_time: State, late: State, block: Block, today: Day) {
  require every day: Day {
    if block.start <= day < today {
      late.page(day).reading?.weather == on_time.page(day).reading?.weather
        and late.irrigation_by_rule(day, block.name) == on_time.irrigation_by_rule(day, block.name)
    }
  }

  claim history_in(late.pages, block, today) == history_in(on_time.pages, block, today)
  claim late.soil_on(block, today) == on_time.soil_on(block, today)
}

// Returns how the block stands at the start of a day.
pub fn State.morning(edit self, block: Block, day: Day) -> Morning {
  // **Late weather.** It's what the diary now gives, however and whenever that was filled in.
  claim if old @is_fresh() { @is_morning_of(result, block, day) }
  claim @only_remembers_more_than(old self)

  if @mornings.get(block.name) is some(known) and known.day == day and known.block == block {
    return known.morning
  }

  morning = balance.replay(block, @schedule(block.name), @history(block, day))
  @mornings.put(block.name, Remembered { block, day, morning })
  morning
}

// Measures a day's morning and its rain against its levels.
pub fn State.gauge(self, block: Block, day: Day, morning: Morning) -> Gauge {
  claim if @is_morning_of(morning, block, day) { result == @gauge_on(block, day) }

  // This is done for every waiting block at each first ASK, so the schedule isn't copied.
  levels = @schedules.read(block.name, schedule => balance.levels_on(block, schedule, day))
    else balance.levels_on(block, Schedule(), day)
  balance.gauge(block, morning.soil, morning.follows_unfinished, @weather(day), levels)
}

// Returns what happened to the block on each of its days before this one.
pub fn State.history(self, block: Block, until: Day) -> List<Facts> {
  claim result == history_in(@pages, block, until)

  var history = List<Facts>()
  for day in block.start..until { history.push(@facts(block.name, day)) }
  history
}

fn State.facts(self, block: Name, day: Day) -> Facts {
  claim result == facts_in(@pages, block, day)

  @pages.read(day, page => Facts { weather: page.weather(), irrigation: page.irrigation(block) })
    else Facts { weather: none, irrigation: 0 }
}
