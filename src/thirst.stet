// Finds how dry the blocks are and which are still waiting, so that the ration can be shared out.
import ./balance
import ./orchard { Block, Orchard }
import ./ration { Thirst }
import ./state { keeps_soil_and_room, State }
import ./units { Day, Liters, Name }
import ./valve { is_stuck_by_rule }

// A block whose valve has died gets drier and drier, and would come to hold back the whole ration.
// So none is held for a valve that has missed this many days on which others asked.
const missed_days_limit = 3

// ## The rule, in terms of the diary

// The room that remains after today's rain, and all that the valve has reported for today.
pub spec fn room_left(state: State, block: Block, today: Day) -> Size {
  max(state.room_on(block, today) - state.total_by_rule(today, block.name), 0)
}

// What a filling block still lacks of its fill level, after the same. Any other lacks nothing.
pub spec fn shortfall_left(state: State, block: Block, today: Day) -> Size {
  max(state.gauge_on(block, today).shortfall() - state.total_by_rule(today, block.name), 0)
}

// The fraction of the root zone that's empty, in ten-thousandths.
pub spec fn dryness(state: State, block: Block, today: Day) -> Int {
  10_000 * (1_000 * room_left(state, block, today)) / state.soil_on(block, today).capacity()
}

// What the block asks of the ration. A stuck valve needs only a trial of one pulse.
pub spec fn need(state: State, block: Block, today: Day) -> Size {
  // No more than its need is held back for a block, so this protects those that wake before it.
  claim if is_stuck_by_rule(state, block, today) { result <= block.drip.pulse_liters() }

  liters = shortfall_left(state, block, today)
  if is_stuck_by_rule(state, block, today) {
    min(liters, block.drip.pulse_liters())
  } else {
    liters
  }
}

spec fn thirst_by_rule(state: State, block: Block, today: Day) -> Thirst {
  Thirst {
    dryness: dryness(state, block, today),
    liters: need(state, block, today),
    drip: block.drip,
  }
}

// Since its block started and it last asked, there have been three days on which other valves did.
pub spec fn is_dead(state: State, block: Block, today: Day) -> Bool {
  any first: Day, second: Day, third: Day {
    block.start <= first < second < third < today
      and state.has_plans(first)
      and state.has_plans(second)
      and state.has_plans(third)
      and every day: Day {
        if first <= day < today { not state.page(day).allowances.has(block.name) }
      }
  }
}

pub spec fn is_waiting_by_rule(state: State, block: Block, today: Day) -> Bool {
  block.start <= today
    and not state.page(today).allowances.has(block.name)
    and not is_dead(state, block, today)
}

// The thirsts of those of `others` that are waiting, apart from this block.
spec fn rivals(state: State, others: [Block], block: Block, today: Day) -> [Thirst] {
  others
    .filter(other => other.name != block.name and is_waiting_by_rule(state, other, today))
    .map(other => thirst_by_rule(state, other, today))
}

// How much of `left` the drier ones would take, if they had their plans before this block.
pub spec fn held_back(state: State, orchard: Orchard, block: Block, today: Day, left: Int) -> Int {
  ration.taken_by_drier(
    left,
    thirst_by_rule(state, block, today),
    rivals(state, orchard.blocks, block, today),
  )
}

// Writing down a block's allowance changes neither its need nor what's held back from it.
pub proof fn keeps_need_and_held_back(
  before: State,
  after: State,
  orchard: Orchard,
  block: Block,
  today: Day,
) {
  require after.differs_only_on(before, today),
    after.page(today).reading == before.page(today).reading,
    identical(after.page(today).meters, before.page(today).meters)
  require every name: Name {
    name == block.name
      or after.page(today).allowances.get(name) == before.page(today).allowances.get(name)
  }

  claim every left: Int {
    held_back(after, orchard, block, today, left) == held_back(before, orchard, block, today, left)
  }

  claim need(after, block, today) == need(before, block, today)

  keeps_soil_and_room(before, after, today)
  valve.goes_by_other_days(before, after, today)
  prove every other: Block {
    is_dead(after, other, today) == is_dead(before, other, today)
  }

  keeps_rivals(before, after, orchard.blocks, block, today)
}

proof fn keeps_rivals(before: State, after: State, others: [Block], block: Block, today: Day) {
  require every other: Block {
    thirst_by_rule(after, other, today) == thirst_by_rule(before, other, today)
      and (other.name == block.name
        or is_waiting_by_rule(after, other, today) == is_waiting_by_rule(before, other, today))
  }

  claim identical(rivals(after, others, block, today), rivals(before, others, block, today))

  if others.size > 0 {
    keeps_rivals(before, after, others[..others.size - 1], block, today)
  }
}

// ## Working it out

// Returns the block's share of what's left of today's ration, which becomes its allowance.
pub fn find_allowance(edit state: State, orchard: Orchard, block: Block, today: Day) -> Liters {
  spec left = (old state).page(today).unplanned()
  spec held = held_back(old state, orchard, block, today, left)

  claim if old state.is_fresh() {
    result == block.drip.deliverable(min(need(old state, block, today), left - held))
      and held_back(old state, orchard, block, today, left - result) == held
  }

  claim result <= left
  claim state.only_remembers_more_than(old state)

  page = state.page(today)
  recent = state.days_with_plans(today, missed_days_limit)
  var waiting = List<Thirst>()
  for done, other in orchard.blocks {
    invariant state.only_remembers_more_than(old state)
    invariant if old state.is_fresh() {
      identical(waiting, rivals(old state, orchard.blocks[..done], block, today))
    }

    prove state.are_latest_with_plans(recent, today, 3)
    prove is_waiting_by_rule(state, other, today) == is_waiting_by_rule(old state, other, today)
    proof valve.goes_by_other_days(old state, state, today)
    prove thirst_by_rule(state, other, today) == thirst_by_rule(old state, other, today)
    if other.name != block.name and is_waiting(state, other, today, recent) {
      waiting.push(thirst(edit state, other, today))
    }
  }

  proof valve.goes_by_other_days(old state, state, today)
  ration.share(page.unplanned(), thirst(edit state, block, today), waiting)
}

// Whether a block's valve should still be waited for today. It can't have missed a day from before
// its start, when it would have been refused.
fn is_waiting(state: State, block: Block, today: Day, recent: [Day]) -> Bool {
  claim if state.are_latest_with_plans(recent, today, 3) {
    result == is_waiting_by_rule(state, block, today)
  }

  has_missed_all = recent.size == missed_days_limit
    and recent.all(day => block.start <= day and not state.has_asked(day, block.name))
  block.start <= today and not state.has_asked(today, block.name) and not has_missed_all
}

fn thirst(edit state: State, block: Block, today: Day) -> Thirst {
  claim if old state.is_fresh() { result == thirst_by_rule(old state, block, today) }
  claim state.only_remembers_more_than(old state)

  Deficit { room, shortfall } = deficit_today(edit state, block, today)
  proof valve.goes_by_other_days(old state, state, today)
  Thirst {
    dryness: 10_000 * 1_000 * room / block.soil_at_start.capacity(),
    liters: valve.trusted_with(state, block, today, shortfall),
    drip: block.drip,
  }
}

// A block is ranked by its room, and watered by its shortfall. Both are in whole liters.
pub data Deficit { room: Size, shortfall: Size }

pub fn deficit_today(edit state: State, block: Block, today: Day) -> Deficit {
  claim if old state.is_fresh() {
    result.room == room_left(old state, block, today)
      and result.shortfall == shortfall_left(old state, block, today)
  }

  claim state.only_remembers_more_than(old state)

  morning = state.morning(block, today)
  total = state.total(today, block.name)
  Deficit {
    room: max(balance.room(block, morning.soil, state.weather(today)) - total, 0),
    shortfall: max(state.gauge(block, today, morning).shortfall() - total, 0),
  }
}
