// The levels that the office has set for one block. Each holds until the next, so they're kept
// together, and not on the pages of their days.
import server/store
import ./levels { Levels }
import ./refusal { Refusal }
import ./units { Day, Revision }

// From this day on the block has these levels, or its crop's if there are none.
pub data Setting { day: Day, revision: Revision, levels: Levels? }

pub type Schedule { pub readonly settings: List<Setting> = [] }
  claim every i in 1..@settings.size { @settings[i - 1].day < @settings[i].day }

pub Schedule is store.Row

pub fn Schedule.new() -> Schedule { Schedule {} }

// Nothing that was set has been lost. A setting gives way only to a higher revision for its day.
pub spec fn Schedule.keeps_all_of(self, was: Schedule) -> Bool {
  every earlier in was.settings {
    @settings.has(earlier) or any setting in @settings {
      setting.day == earlier.day and setting.revision > earlier.revision
    }
  }
}

proof fn is_in_order(schedule: Schedule) {
  spec settings = schedule.settings

  claim every i in 0..settings.size, j in 0..settings.size {
    if i < j { settings[i].day < settings[j].day }
  }
}

// Returns the setting that's in force on a day.
pub fn Schedule.on(self, day: Day) -> Setting? {
  // It's the latest by date to have begun, if any has.
  claim if result is some(found) { @settings.has(found) and found.day <= day }
  claim every setting in @settings {
    if setting.day <= day {
      result is some(found) and (found == setting or found.day > setting.day)
    }
  }

  begun = @settings.partition_point(setting => setting.day <= day)
  try @settings[..begun].last()
}

// Whether a setting is taken depends on nothing but the one that's saved for its day.
pub spec fn Schedule.takes(self, setting: Setting) -> Bool {
  every saved in @settings {
    if saved.day == setting.day { saved == setting or setting.revision > saved.revision }
  }
}

// It has this setting for its day, and for the other days what it had before.
pub spec fn Schedule.only_sets(self, was: Schedule, setting: Setting) -> Bool {
  every other: Setting {
    @settings.has(other)
      == if other.day == setting.day { other == setting } else { was.settings.has(other) }
  }
}

// Keeps each day's highest revision. A repeat of that one is accepted, and does nothing.
pub fn Schedule.set(edit self, setting: Setting) fails Refusal {
  claim succeeds == old @takes(setting)
  claim if succeeds { @only_sets(old self, setting) and @keeps_all_of(old self) }
  claim if old @settings.has(setting) { self == old self }

  proof is_in_order(self)
  at = @settings.partition_point(saved => saved.day < setting.day)
  if @settings.get(at) is some(saved) and saved.day == setting.day {
    if saved != setting and saved.revision >= setting.revision { fail :stale(saved.revision) }
    @settings[at] = setting
  } else {
    @settings.insert(at, setting)
  }
}
