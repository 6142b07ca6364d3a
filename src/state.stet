// The stored data, which is a diary with a page for each day, and each block's schedule of levels.
// This file reads and edits the diary. Its parts remember each block's morning, and prove things
// about the balance that the diary gives.
part mornings, lemmas/state

import server/saved_state
import server/store
import ./balance { Facts, Morning }
import ./levels { Gauge }
import ./orchard { Block }
import ./page { Meter, Outcome, Page, Ration, Reading, Weather }
import ./schedule { Schedule, Setting }
import ./soil { Soil }
import ./units { Day, Irrigation, Liters, Name, Revision }

// One of a block's mornings, remembered so that every request needn't replay every block.
data Remembered { block: Block, day: Day, morning: Morning }

pub type State {
  pages: store.Table<Day, Page> = store.Table(),
  schedules: store.Table<Name, Schedule> = store.Table(),
  mornings: store.Table<Name, Remembered, store.Unsaved> = store.Table(),
}

pub State is store.Tables

pub State is saved_state.Stored {
  fn rules(before: State, after: State, edit _tx: saved_state.Tx) {
    proved require if before.is_fresh() { after.is_fresh() }
    proved require after.keeps_all_of(before)
  }
}

pub const database = saved_state.Database<State>.new()

pub fn State.new() -> State { State {} }

// ## Reading the diary: the rules

// The highest total that a block's valve has reported for a day.
pub spec fn State.total_by_rule(self, day: Day, block: Name) -> Int {
  @pages.row(day)?.total(block) else 0
}

// The valve has reported the day's total on a later day.
pub spec fn State.is_final_by_rule(self, day: Day, block: Name) -> Bool {
  @page(day).meters.get(block) is some(meter) and meter.is_final
}

// The liters that a block's balance should gain on a day: its valve's total, and until that's
// final, at least its plan and what came before that.
pub spec fn State.irrigation_by_rule(self, day: Day, block: Name) -> Irrigation {
  total = @page(day).meters.get(block)?.liters else 0
  planned = @page(day).allowances.get(block) else 0
  earlier = @page(day).head_starts.get(block) else 0
  if @is_final_by_rule(day, block) { total } else { max(total, earlier + planned) }
}

pub spec fn State.has_plans(self, day: Day) -> Bool { not @page(day).allowances.is_empty() }

pub spec fn State.are_latest_with_plans(self, days: [Day], before: Day, count: Int) -> Bool {
  days.size <= count
    and every day in days { day < before and @has_plans(day) }
    and every i in 1..days.size { days[i] < days[i - 1] }
    and every other: Day {
      if other < before and @has_plans(other) and not days.has(other) {
        days.size == count and every day in days { other < day }
      }
    }
}

// ## Reading the diary: working it out

pub fn State.page(self, day: Day) -> Page { @pages.get(day) else Page() }

pub fn State.schedule(self, block: Name) -> Schedule { @schedules.get(block) else Schedule() }

pub fn State.weather(self, day: Day) -> Weather? {
  claim result == @page(day).reading?.weather

  try @pages.read(day, page => page.weather())
}

pub fn State.total(self, day: Day, block: Name) -> Liters {
  claim result == @total_by_rule(day, block)

  @pages.read(day, page => page.total(block)) else 0
}

pub fn State.has_asked(self, day: Day, block: Name) -> Bool {
  claim result == @page(day).allowances.has(block)

  @pages.read(day, page => page.allowances.has(block)) else false
}

pub fn State.outcome(self, day: Day, block: Name) -> Outcome? {
  claim result == @page(day).outcome(block)

  try @pages.read(day, page => page.outcome(block))
}

// Returns the latest days before this one on which any valve asked, the most recent first.
pub fn State.days_with_plans(self, before: Day, count: Size) -> List<Day> {
  claim @are_latest_with_plans(result, before, count)

  var found = List<Day>()
  for row in @pages.all().before(before).reversed() {
    invariant found.size <= count
    invariant every day: Day {
      if day < before and @has_plans(day) { found.has(day) or _rest.rows_left().has(day) }
    }

    invariant every day in found {
      every other: Day {
        if _rest.rows_left().has(other) { other < day }
      }
    }

    if found.size == count { break }
    if not row.value().allowances.is_empty() { found.push(row.key()) }
  }

  found
}

// ## Editing the diary: what an edit leaves alone

pub spec fn State.keeps_all_of(self, before: State) -> Bool {
  every day: Day { @page(day).keeps_all_of(before.page(day)) }
    and every block: Name { @schedule(block).keeps_all_of(before.schedule(block)) }
}

pub spec fn State.has_schedules_of(self, before: State) -> Bool {
  identical(@schedules, before.schedules)
}

pub spec fn State.differs_only_on(self, before: State, day: Day) -> Bool {
  @has_schedules_of(before)
    and every other: Day { other == day or identical(@page(other), before.page(other)) }
}

pub spec fn State.differs_only_in_meters(self, before: State, block: Name) -> Bool {
  @has_schedules_of(before) and every day: Day {
    (page, was) = (@page(day), before.page(day))
    page.reading == was.reading
      and page.ration == was.ration
      and identical(page.allowances, was.allowances)
      and identical(page.head_starts, was.head_starts)
      and every other: Name {
        other == block or page.meters.get(other) == was.meters.get(other)
      }
  }
}

// That day's page has this reading and this ration, and all else in the diary is as it was.
pub spec fn State.only_sets(
  self,
  before: State,
  day: Day,
  reading: Reading?,
  ration: Ration?,
) -> Bool {
  @page(day).reading == reading
    and @page(day).ration == ration
    and identical(@page(day).meters, before.page(day).meters)
    and identical(@page(day).allowances, before.page(day).allowances)
    and identical(@page(day).head_starts, before.page(day).head_starts)
    and @differs_only_on(before, day)
}

// That block's schedule has this setting, and all else in the diary is as it was.
pub spec fn State.only_sets_levels(self, before: State, block: Name, setting: Setting) -> Bool {
  @schedule(block).only_sets(before.schedule(block), setting)
    and identical(@pages, before.pages)
    and every other: Name { other == block or @schedule(other) == before.schedule(other) }
}

// ## Editing the diary: the edits
// Each forgets the remembered mornings that it could change.

pub fn State.record_weather(edit self, day: Day, reading: Reading) {
  claim succeeds == old @page(day).takes_reading(reading)
  claim if succeeds { @only_sets(old self, day, reading, old @page(day).ration) }
  claim if old @is_fresh() { @is_fresh() }

  var page = @page(day)
  page.record_weather(reading)
  if page != @page(day) {
    @pages.put(day, page)
    @mornings.clear()
  }
}

pub fn State.record_delivery(edit self, day: Day, block: Name, report: Meter) {
  claim every other: Day {
    @total_by_rule(other, block)
      == if other == day {
        max(old @total_by_rule(day, block), report.liters)
      } else {
        old @total_by_rule(other, block)
      }
  }

  claim every other: Day {
    @is_final_by_rule(other, block)
      == (old @is_final_by_rule(other, block) or (other == day and report.is_final))
  }

  claim @differs_only_in_meters(old self, block)
  claim if old @page(day).meters.get(block) == report { identical(self, old self) }
  claim if old @is_fresh() { @is_fresh() }

  var page = @page(day)
  page.record_delivery(block, report)

  // Most reports are repeats, which needn't be written again.
  if page != @page(day) {
    @pages.put(day, page)
    @mornings.remove(block)
    proof stays_fresh(old self, self, day)
  }
}

pub fn State.set_ration(edit self, day: Day, revision: Revision, liters: Liters) {
  spec ration = Ration { revision, liters }

  claim succeeds == old @page(day).takes_ration(revision, liters)
  claim if succeeds { @only_sets(old self, day, old @page(day).reading, ration) }
  claim if old @is_fresh() { @is_fresh() }

  var page = @page(day)
  page.set_ration(revision, liters)
  if page != @page(day) {
    @pages.put(day, page)
    proof stays_fresh(old self, self, day)
  }
}

pub fn State.default_ration(edit self, day: Day, liters: Liters) {
  spec ration = old @page(day).ration else Ration { revision: none, liters }

  claim @only_sets(old self, day, old @page(day).reading, ration)
  claim if old @is_fresh() { @is_fresh() }

  var page = @page(day)
  page.default_ration(liters)
  @pages.put(day, page)
  proof stays_fresh(old self, self, day)
}

pub fn State.set_levels(edit self, block: Name, setting: Setting) {
  claim succeeds == old @schedule(block).takes(setting)
  claim if succeeds {
    @only_sets_levels(old self, block, setting) and @keeps_all_of(old self)
  }

  claim if old @schedule(block).settings.has(setting) { identical(self, old self) }
  claim if old @is_fresh() { @is_fresh() }

  var schedule = @schedule(block)
  schedule.set(setting)
  if schedule != @schedule(block) {
    @schedules.put(block, schedule)
    @mornings.remove(block)
  }
}

pub fn State.allow(edit self, day: Day, block: Name, liters: Liters) {
  proved require not @page(day).allowances.has(block), liters <= @page(day).unplanned()

  claim @page(day).allowances.get(block) == liters
  claim @page(day).head_start(block) == @total_by_rule(day, block)
  claim @page(day).allowances.values().sum() == old @page(day).allowances.values().sum() + liters
  claim every other: Name {
    other == block
      or (@page(day).allowances.get(other) == old @page(day).allowances.get(other)
        and @page(day).head_starts.get(other) == old @page(day).head_starts.get(other))
  }

  claim @page(day).reading == old @page(day).reading and @page(day).ration == old @page(day).ration
  claim identical(@page(day).meters, old @page(day).meters)
  claim @differs_only_on(old self, day)
  claim if old @is_fresh() { @is_fresh() }

  var page = @page(day)
  page.allow(block, liters)
  @pages.put(day, page)
  @mornings.remove(block)
  proof stays_fresh(old self, self, day)
}
