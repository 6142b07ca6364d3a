// The levels that the office has set for one block. Each holds until the next, so they're kept
// together, and not on the pages of their days.
import server/store
import ./levels { Levels }
import ./refusal { Refusal }
import ./units { Day, Revision }

// From this day on the block has these levels, or its crop's if there are none.
pub data Setting { day: Day, revision: Revision, levels: Levels? }

pub type Schedule { pub readonly settings: List<Setting> = [] }
  claim every i in 1..@settings.size { @settings[i - 1].day < @settings[i].day }

pub Schedule is store.Row

pub fn Schedule.new() -> Schedule { Schedule {} }

// Returns the setting that's in force on a day.
pub fn Schedule.on(self, day: Day) -> Setting? {
  begun = @settings.partition_point(setting => setting.day <= day)
  try @settings[..begun].last()
}

// Keeps each day's highest revision. A repeat of that one is accepted, and does nothing.
pub fn Schedule.set(edit self, setting: Setting) fails Refusal {
  at = @settings.partition_point(saved => saved.day < setting.day)
  if @settings.get(at) is some(saved) and saved.day == setting.day {
    if saved != setting and saved.revision >= setting.revision { fail :stale(saved.revision) }
    @settings[at] = setting
  } else {
    @settings.insert(at, setting)
  }
}
