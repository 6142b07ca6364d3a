// One day's page of the orchard's diary, which has all that's known about that day.
import server/store
import ./refusal { Refusal }
import ./units { Evaporation, Rain, Revision }

pub data Weather { rain: Rain, evaporation: Evaporation }
pub data Reading { revision: Revision, weather: Weather }

pub type Page { pub readonly reading: Reading? = none }

pub Page is store.Row

pub fn Page.new() -> Page { Page {} }

// Keeps the reading with the highest revision. A repeat of that one is accepted, and does nothing.
pub fn Page.record_weather(edit self, reading: Reading) fails Refusal {
  if @reading is some(saved) and saved != reading and saved.revision >= reading.revision {
    fail :stale(saved.revision)
  }

  @reading = reading
}
