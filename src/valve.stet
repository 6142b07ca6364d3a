// Tells from the diary whether a block's valve is stuck shut.
import ./orchard { Block }
import ./state { State }
import ./units { Day }

const days_looked_at = 14
const failed_days_limit = 3

// ## The rule, in terms of the diary

// A recent day counts if the block was given some water, and its valve has since said what it did.
spec fn counts(state: State, block: Block, today: Day, day: Day) -> Bool {
  today - 14 <= day < today
    and block.start <= day
    and state.page(day).allowance(block.name) > 0
    and state.is_final(day, block.name)
}

// At least three days count, and the latest three each had under a tenth of their plan.
pub spec fn is_stuck(state: State, block: Block, today: Day) -> Bool {
  any first: Day, second: Day, third: Day {
    first < second < third
      and counts(state, block, today, first)
      and counts(state, block, today, second)
      and counts(state, block, today, third)
      and every day: Day {
        if first <= day and counts(state, block, today, day) {
          10 * state.metered(day, block.name) < state.page(day).allowance(block.name)
        }
      }
  }
}

// ## Working it out

// Nothing is remembered, so the answer can't depend on a restart or on how often a total was sent.
pub fn has_stuck(state: State, block: Block, today: Day) -> Bool {
  claim result == is_stuck(state, block, today)

  var failed_days = 0
  for day in reverse max(block.start, today - days_looked_at)..today {
    outcome = state.outcome(day, block.name) else continue
    if 10 * outcome.total >= outcome.planned { return false }
    failed_days += 1
    if failed_days == failed_days_limit { return true }
  }

  false
}

// Cuts `liters` down to a trial if the valve is stuck, which is enough to show a repair.
pub fn trusted_with(state: State, block: Block, today: Day, liters: Size) -> Size {
  if has_stuck(state, block, today) { min(liters, block.drip.pulse_liters()) } else { liters }
}
