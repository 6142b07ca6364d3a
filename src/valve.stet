// Tells from the diary whether a block's valve is stuck shut.
import ./orchard { Block }
import ./state { State }
import ./units { Day }

// A recent day counts if the block was given some water, and its valve has since said what it did.
spec fn counts(state: State, block: Block, today: Day, day: Day) -> Bool {
  today - 14 <= day < today
    and block.start <= day
    and state.page(day).allowance(block.name) > 0
    and state.is_final(day, block.name)
}

// At least three days count, and the latest three each had under a tenth of their plan.
pub spec fn is_stuck(state: State, block: Block, today: Day) -> Bool {
  any first: Day, second: Day, third: Day {
    first < second < third
      and counts(state, block, today, first)
      and counts(state, block, today, second)
      and counts(state, block, today, third)
      and every day: Day {
        if first <= day and counts(state, block, today, day) {
          10 * state.metered(day, block.name) < state.page(day).allowance(block.name)
        }
      }
  }
}
