// The stored data, which is a diary with a page for each day.
import server/saved_state
import server/store
import ./balance { Facts }
import ./orchard { Block }
import ./page { Meter, Page, Reading, Weather }
import ./soil { Soil }
import ./units { Day, Liters, Name, Revision }

// A block's soil on one morning, remembered so that every request needn't replay every block.
data Morning { block: Block, day: Day, soil: Soil }

pub type State {
  pages: store.Table<Day, Page> = store.Table(),

  // Any edit of a page has to drop the mornings that it could change.
  mornings: store.Table<Name, Morning, store.Unsaved> = store.Table(),
}

pub State is store.Tables

pub State is saved_state.Stored {
  // No rule spans two pages, and a Page keeps its own.
  fn rules(_before: State, _after: State, edit _tx: saved_state.Tx) {}
}

pub const database = saved_state.Database<State>.new()

pub fn State.new() -> State { State {} }

pub fn State.page(self, day: Day) -> Page { @pages.get(day) else Page() }

pub fn State.weather(self, day: Day) -> Weather? { try @pages.read(day, page => page.weather()) }

pub fn State.record_weather(edit self, day: Day, reading: Reading) {
  var page = @page(day)
  page.record_weather(reading)
  @pages.put(day, page)
  @mornings.clear()
}

pub fn State.record_delivery(edit self, day: Day, block: Name, report: Meter) {
  var page = @page(day)
  page.record_delivery(block, report)

  // Most reports are repeats, which needn't be written again.
  if page != @page(day) {
    @pages.put(day, page)
    @mornings.remove(block)
  }
}

pub fn State.set_ration(edit self, day: Day, revision: Revision, liters: Liters) {
  var page = @page(day)
  page.set_ration(revision, liters)
  @pages.put(day, page)
}

pub fn State.default_ration(edit self, day: Day, liters: Liters) {
  var page = @page(day)
  page.default_ration(liters)
  @pages.put(day, page)
}

pub fn State.allow(edit self, day: Day, block: Name, liters: Liters) {
  var page = @page(day)
  page.allow(block, liters)
  @pages.put(day, page)
  @mornings.remove(block)
}

// Returns the pages of the latest days before this one on which any valve asked.
pub fn State.days_with_plans(self, before: Day, count: Size) -> List<Page> {
  var found = List<Page>()
  for row in @pages.all().before(before).reversed() {
    if found.size == count { break }
    page = row.value()
    if not page.allowances.is_empty() { found.push(page) }
  }

  found
}

// Returns the block's soil at the start of a day.
pub fn State.morning(edit self, block: Block, day: Day) -> Soil {
  if @mornings.get(block.name) is some(known) and known.day == day and known.block == block {
    return known.soil
  }

  soil = balance.replay(block, @history(block, day))
  @mornings.put(block.name, Morning { block, day, soil })
  soil
}

// Returns what happened to the block on each of its days before this one.
pub fn State.history(self, block: Block, until: Day) -> List<Facts> {
  var history = List<Facts>()
  for day in block.start..until { history.push(@facts(block.name, day)) }
  history
}

fn State.facts(self, block: Name, day: Day) -> Facts {
  @pages.read(day, page => Facts { weather: page.weather(), irrigation: page.irrigation(block) })
    else Facts { weather: none, irrigation: 0 }
}
