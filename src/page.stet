// One day's page of the orchard's diary, which has all that's known about that day.
import server/store
import ./refusal { Refusal }
import ./units { Evaporation, Irrigation, Liters, Name, Rain, Revision }

pub data Weather { rain: Rain, evaporation: Evaporation }
pub data Reading { revision: Revision, weather: Weather }

// What a valve has reported for the day. A report is final if it was made on a later day.
pub data Meter { liters: Liters, is_final: Bool }

// A block's first plan of the day, and the total that its valve reported afterward.
pub data Outcome { planned: Liters, total: Liters }

// The most that may be planned for the whole orchard. The orchard file's figure has no revision.
pub data Ration { revision: Revision?, liters: Liters }

pub type Page {
  pub readonly reading: Reading? = none,
  pub readonly ration: Ration? = none,
  pub readonly meters: Map<Name, Meter> = Map(),
  // The liters planned for each valve that has asked.
  pub readonly allowances: Map<Name, Liters> = Map(),
  // What a valve had delivered unplanned by the time it got its allowance, if anything.
  pub readonly head_starts: Map<Name, Liters> = Map(),
}
  // **The ration.** The liters planned for a day never exceed it.
  claim @allowances.values().sum() <= (@ration?.liters else 0)

  // A head start is part of its valve's total.
  claim every block, liters in @head_starts { liters <= (@meters.get(block)?.liters else 0) }

  // A plan is never taken back, which would free its liters to be planned again.
  claim every method {
    every block, liters in old @allowances { @allowances.get(block) == liters }
  }

// Nothing that was on the page has been lost. A reading or a ration gives way only to a higher
// revision, a total only grows, and an allowance never changes.
pub spec fn Page.keeps_all_of(self, was: Page) -> Bool {
  (@reading == was.reading or (@reading?.revision else 0) > (was.reading?.revision else 0))
    and (@ration == was.ration
      or was.ration is none
      or (@ration?.revision else 0) > (was.ration?.revision else 0))
    and every block: Name {
      @total(block) >= was.total(block)
        and (@is_final(block) or not was.is_final(block))
        and if was.allowances.has(block) {
          @allowances.get(block) == was.allowances.get(block)
            and @head_starts.get(block) == was.head_starts.get(block)
        }
    }
}

pub Page is store.Row

pub fn Page.new() -> Page { Page {} }

// ## Weather

pub fn Page.weather(self) -> Weather? { @reading?.weather }

// Whether a reading is taken depends on nothing but the saved one.
pub spec fn Page.takes_reading(self, reading: Reading) -> Bool {
  @reading is none or @reading == reading or reading.revision > (@reading?.revision else 0)
}

// Keeps the reading with the highest revision. A repeat of that one is accepted, and does nothing.
pub fn Page.record_weather(edit self, reading: Reading) fails Refusal {
  claim succeeds == old @takes_reading(reading)
  claim @reading == if succeeds { some(reading) } else { old @reading }
  claim identical(self, Page { ..old self, reading: @reading })

  if @reading is some(saved) and saved != reading and saved.revision >= reading.revision {
    fail :stale(saved.revision)
  }

  @reading = reading
}

// ## Deliveries

pub fn Page.total(self, block: Name) -> Liters { @meters.get(block)?.liters else 0 }

pub fn Page.is_final(self, block: Name) -> Bool { @meters.get(block)?.is_final else false }

// The liters that count toward the block's balance. Until the valve's final report, it's assumed to
// have carried out its plan.
pub fn Page.irrigation(self, block: Name) -> Irrigation {
  if @meters.get(block) is some(meter) and meter.is_final { return meter.liters }
  max(@total(block), @head_start(block) + @allowance(block))
}

// A report is of the day's total, which can only grow, so the highest is the latest.
pub fn Page.record_delivery(edit self, block: Name, report: Meter) {
  // **A delivery is counted once.** Reports are never added together.
  claim @total(block) == max(old @total(block), report.liters)
  claim @is_final(block) == (old @is_final(block) or report.is_final)
  claim if report.is_final { @irrigation(block) == @total(block) }
  claim every other: Name {
    other == block or @meters.get(other) == (old @meters).get(other)
  }

  claim identical(self, Page { ..old self, meters: @meters })

  @meters[block] = Meter {
    liters: max(@total(block), report.liters),
    is_final: @is_final(block) or report.is_final,
  }
}

// ## Plans

pub fn Page.allowance(self, block: Name) -> Liters { @allowances.get(block) else 0 }

pub fn Page.head_start(self, block: Name) -> Liters { @head_starts.get(block) else 0 }

// Returns none unless the block was given some water, and its valve has made a final report.
pub fn Page.outcome(self, block: Name) -> Outcome? {
  if @allowance(block) == 0 or not @is_final(block) { return none }
  Outcome { planned: @allowance(block), total: @total(block) }
}

pub fn Page.planned(self) -> Liters { @allowances.values().sum() }

// The liters of the ration that no plan has taken.
pub fn Page.unplanned(self) -> Liters { (@ration?.liters else 0) - @planned() }

// A block gets one allowance a day, on top of what it has had so far. It's never changed, since the
// valve may already be acting on it.
pub fn Page.allow(edit self, block: Name, liters: Liters) {
  proved require not @allowances.has(block), liters <= @unplanned()

  claim @allowances.get(block) == liters and @head_start(block) == @total(block)
  claim @allowances.values().sum() == old @allowances.values().sum() + liters
  claim every other: Name {
    other == block
      or (@allowances.get(other) == (old @allowances).get(other)
        and @head_starts.get(other) == (old @head_starts).get(other))
  }

  claim identical(self, Page { ..old self, allowances: @allowances, head_starts: @head_starts })

  if @total(block) > 0 { @head_starts[block] = @total(block) }
  @allowances[block] = liters
}

// Gives the day the usual ration, unless it has one. Later edits of the orchard file then can't
// take back what's been planned.
pub fn Page.default_ration(edit self, liters: Liters) {
  claim @ration == (old @ration else Ration { revision: none, liters })
  claim identical(self, Page { ..old self, ration: @ration })

  if @ration is none { @ration = Ration { revision: none, liters } }
}

// Revisions work as they do for weather, and the ration has to cover the plans that are out.
pub spec fn Page.takes_ration(self, revision: Revision, liters: Liters) -> Bool {
  (@ration == Ration { revision, liters } or revision > (@ration?.revision else 0))
    and liters >= @allowances.values().sum()
}

pub fn Page.set_ration(edit self, revision: Revision, liters: Liters) fails Refusal {
  claim succeeds == old @takes_ration(revision, liters)
  claim @ration == if succeeds { some(Ration { revision, liters }) } else { old @ration }
  claim identical(self, Page { ..old self, ration: @ration })

  ration = Ration { revision, liters }
  if @ration?.revision is some(saved) and @ration != ration and saved >= revision {
    fail :stale(saved)
  }

  if liters < @planned() { fail :planned(@planned()) }
  @ration = ration
}
