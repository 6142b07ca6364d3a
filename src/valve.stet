// Tells from the diary whether a block's valve is stuck shut.
import ./orchard { Block }
import ./state { State }
import ./units { Day }

const days_looked_at = 14
const failed_days_limit = 3

// ## The rule, in terms of the diary

// A recent day counts if the block was given some water, and its valve has since said what it did.
spec fn counts(state: State, block: Block, today: Day, day: Day) -> Bool {
  today - 14 <= day < today
    and block.start <= day
    and state.page(day).allowance(block.name) > 0
    and state.is_final_by_rule(day, block.name)
}

// The day's total is under a tenth of its first plan.
spec fn has_failed(state: State, block: Block, day: Day) -> Bool {
  10 * state.total_by_rule(day, block.name) < state.page(day).allowance(block.name)
}

// At least three days count, and each of the latest three has failed.
pub spec fn is_stuck_by_rule(state: State, block: Block, today: Day) -> Bool {
  opaque

  any first: Day, second: Day, third: Day {
    first < second < third
      and counts(state, block, today, first)
      and counts(state, block, today, second)
      and counts(state, block, today, third)
      and every day: Day {
        if first <= day and counts(state, block, today, day) { has_failed(state, block, day) }
      }
  }
}

// Nothing on today's page has any bearing on it.
pub proof fn goes_by_other_days(before: State, after: State, today: Day) {
  require after.differs_only_on(before, today)

  claim every block: Block {
    is_stuck_by_rule(after, block, today) == is_stuck_by_rule(before, block, today)
  }

  prove every block: Block, day: Day {
    counts(after, block, today, day) == counts(before, block, today, day)
  }
}

// ## Working it out

// Nothing is remembered, so the answer can't depend on a restart or on how often a total was sent.
pub fn is_stuck(state: State, block: Block, today: Day) -> Bool {
  claim result == is_stuck_by_rule(state, block, today)

  var failed_days = List<Day>()
  for day in reverse max(block.start, today - days_looked_at)..today {
    invariant failed_days.size < failed_days_limit
    invariant every i in 1..failed_days.size { failed_days[i] < failed_days[i - 1] }
    invariant every later in failed_days {
      day <= later and counts(state, block, today, later) and has_failed(state, block, later)
    }

    invariant every later: Day {
      if day <= later and counts(state, block, today, later) { failed_days.has(later) }
    }

    outcome = state.outcome(day, block.name) else continue
    if 10 * outcome.total >= outcome.planned { return false }
    failed_days.push(day)
    if failed_days.size == failed_days_limit { return true }
  }

  false
}

// Cuts `liters` down to a trial if the valve is stuck, which is enough to show a repair.
pub fn trusted_with(state: State, block: Block, today: Day, liters: Size) -> Size {
  if is_stuck(state, block, today) { min(liters, block.drip.pulse_liters()) } else { liters }
}
