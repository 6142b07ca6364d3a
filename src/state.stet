// The stored data, which is a diary with a page for each day.
import server/saved_state
import server/store
import ./balance { Facts }
import ./orchard { Block }
import ./page { Page, Reading }
import ./units { Day }

pub type State { pages: store.Table<Day, Page> = store.Table() }

pub State is store.Tables

pub State is saved_state.Stored {
  // No rule spans two pages, and a Page keeps its own.
  fn rules(_before: State, _after: State, edit _tx: saved_state.Tx) {}
}

pub const database = saved_state.Database<State>.new()

pub fn State.new() -> State { State {} }

pub fn State.page(self, day: Day) -> Page { @pages.get(day) else Page() }

pub fn State.record_weather(edit self, day: Day, reading: Reading) {
  var page = @page(day)
  page.record_weather(reading)
  @pages.put(day, page)
}

// Returns what happened to the block on each of its days before this one.
pub fn State.history(self, block: Block, until: Day) -> List<Facts> {
  var history = List<Facts>()
  for day in block.start..until { history.push(@facts(day)) }
  history
}

fn State.facts(self, day: Day) -> Facts {
  @pages.read(day, page => Facts { weather: page.reading?.weather, irrigation: 0 })
    else Facts { weather: none, irrigation: 0 }
}
