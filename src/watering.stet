// Answers a valve that has woken up.
import ./drip { Plan }
import ./filling
import ./orchard { Block, Orchard }
import ./page { Meter, Ration }
import ./refusal { Refusal }
import ./state { State }
import ./thirst {
  deficit_today, find_allowance, held_back, keeps_need_and_held_back, need, shortfall_left,
}
import ./units { Day, Liters, Name }
import ./valve { is_stuck_by_rule }

// All that a valve has delivered on one day.
pub data Delivery { day: Day, liters: Liters }

// ## The rules, in terms of the diary

// No valve delivers more in a day than its drippers do in 24 hours.
spec fn is_possible(block: Block, liters: Liters) -> Bool { liters <= 24 * block.drip.ratings.flow }

// The highest possible total that the deliveries give for a day. Any other doesn't mention it.
spec fn highest(deliveries: [Delivery], block: Block, day: Day) -> Liters? {
  claim every delivery in deliveries {
    if delivery.day == day and is_possible(block, delivery.liters) {
      result is some(most) and most >= delivery.liters
    }
  }

  claim if result is some(liters) {
    deliveries.has(Delivery { day, liters }) and is_possible(block, liters)
  }

  last = try deliveries.last()
  earlier = highest(deliveries[..deliveries.size - 1], block, day)
  is_mention = last.day == day and is_possible(block, last.liters)
  if is_mention { max(earlier else 0, last.liters) } else { earlier }
}

// **A delivery is counted once.** For a past day that's mentioned, the block's balance gains the
// highest total ever reported, in place of the plan. Its other past days gain what they did before.
// That mention, and nothing else, makes the total final, so that its day can count for the valve.
pub spec fn counts_once(
  before: State,
  after: State,
  block: Block,
  today: Day,
  deliveries: [Delivery],
) -> Bool {
  every day: Day {
    if block.start <= day {
      total = max(before.total_by_rule(day, block.name), highest(deliveries, block, day) else 0)
      gained = if highest(deliveries, block, day) is none {
        before.irrigation_by_rule(day, block.name)
      } else {
        total
      }

      after.total_by_rule(day, block.name) == total
        and if day < today { after.irrigation_by_rule(day, block.name) == gained }
        and after.is_final_by_rule(day, block.name)
          == (before.is_final_by_rule(day, block.name)
            or (day < today and highest(deliveries, block, day) is not none))
    }
  }
}

// **Driest first.** At its first request of the day, a block is allowed all that it needs of what
// the ration has to spare once the drier blocks have had their plans. Asking again doesn't change
// that.
pub spec fn is_fair(
  before: State,
  after: State,
  orchard: Orchard,
  block: Block,
  today: Day,
) -> Bool {
  was = before.page(today)
  left = (was.ration?.liters else orchard.usual_ration) - was.allowances.values().sum()
  spare = left - held_back(after, orchard, block, today, left)
  share = block.drip.deliverable(min(need(after, block, today), spare))
  after.page(today).allowances.get(block.name) is some(allowance)
    and allowance == if was.allowances.get(block.name) is some(earlier) { earlier } else { share }
}

// What a valve has reported delivering since it got today's allowance.
pub spec fn spent(state: State, block: Block, today: Day) -> Int {
  state.total_by_rule(today, block.name) - (state.page(today).head_starts.get(block.name) else 0)
}

// The drier blocks would get no more if this block's allowance were given back.
spec fn has_enough_for_drier(state: State, orchard: Orchard, block: Block, today: Day) -> Bool {
  page = state.page(today)
  left = (page.ration?.liters else 0) - page.allowances.values().sum()
  held_back(state, orchard, block, today, left)
    == held_back(state, orchard, block, today, left + page.allowance(block.name))
}

// A valve's request changes no reading, no levels, no ration that's been set and nothing of another
// block's.
pub spec fn keeps_to_itself(
  before: State,
  after: State,
  orchard: Orchard,
  block: Name,
  today: Day,
) -> Bool {
  usual = Ration { revision: none, liters: orchard.usual_ration }
  after.has_schedules_of(before) and every day: Day {
    (page, was) = (after.page(day), before.page(day))
    is_first = day == today and not was.allowances.has(block)
    page.reading == was.reading
      and page.ration == if is_first { some(was.ration else usual) } else { was.ration }
      and (is_first or identical(page.allowances, was.allowances))
      and (is_first or identical(page.head_starts, was.head_starts))
      and every other: Name {
        other == block
          or (page.meters.get(other) == was.meters.get(other)
            and page.allowances.get(other) == was.allowances.get(other)
            and page.head_starts.get(other) == was.head_starts.get(other))
      }
  }
}

// The liters that a valve which has asked has still to deliver today. If it has turned out to be
// stuck since it got its allowance, that's only the rest of a trial.
pub spec fn owed(state: State, block: Block, today: Day) -> Size {
  allowance = state.page(today).allowance(block.name)
  most = if is_stuck_by_rule(state, block, today) {
    min(allowance, block.drip.pulse_liters())
  } else {
    allowance
  }

  min(max(most - spent(state, block, today), 0), shortfall_left(state, block, today))
}

// ## Working it out

// Takes in the valve's deliveries, and tells it what to deliver from now on.
pub fn ask(
  edit state: State,
  orchard: Orchard,
  block: Block,
  today: Day,
  deliveries: [Delivery],
) -> Plan {
  // **The request** is answered unless it reports a future day. It changes only what's its own, and
  // leaves no remembered morning out of date.
  claim succeeds == deliveries.all(delivery => delivery.day <= today)
  claim if succeeds {
    keeps_to_itself(old state, state, orchard, block.name, today)
  }

  claim if succeeds { state.keeps_all_of(old state) }
  claim if old state.is_fresh() { state.is_fresh() }

  // **Totals** are counted once, and none is ever raised to more than 24 hours of the block's flow.
  claim if succeeds { counts_once(old state, state, block, today, deliveries) }
  claim every day: Day {
    state.total_by_rule(day, block.name)
      <= max((old state).total_by_rule(day, block.name), 24 * block.drip.ratings.flow)
  }

  // **Driest first.** A new plan never leaves too little for the drier blocks that have yet to ask.
  claim if succeeds and old state.is_fresh() { is_fair(old state, state, orchard, block, today) }
  claim if succeeds and old state.is_fresh() and result.liters > 0 {
    (old state).page(today).allowances.has(block.name)
      or has_enough_for_drier(state, orchard, block, today)
  }

  // **The ration** is charged for a block's first plan and for nothing else, and a valve never gets
  // more than has been charged for it.
  claim if succeeds and old state.is_fresh() and not (old state).has_asked(today, block.name) {
    state.page(today).allowances.get(block.name) == result.liters
      and spent(state, block, today) == 0
  }

  claim if succeeds and result.liters > 0 {
    spent(state, block, today) >= 0
      and spent(state, block, today) + result.liters <= state.page(today).allowance(block.name)
  }

  // **Room and levels.** With what it has already delivered today, a valve never overfills its root
  // zone or passes today's fill level. It doesn't open unless its block is filling.
  claim if succeeds and old state.is_fresh() and result.liters > 0 {
    state.page(today).total(block.name) + result.liters <= state.room_on(block, today)
  }

  claim if succeeds and old state.is_fresh() and (result.liters > 0 or result.pulses > 0) {
    filling.is_filling(state, block, today)
      and filling.fits(state, block, today, state.total_by_rule(today, block.name) + result.liters)
  }

  // **A stuck valve** is told to open once at most, and takes no more than that from the ration.
  claim if succeeds and is_stuck_by_rule(state, block, today) { result.pulses <= 1 }
  claim if succeeds and old state.is_fresh() and is_stuck_by_rule(state, block, today) {
    state.page(today).planned() <= (old state).page(today).planned() + block.drip.pulse_liters()
  }

  // **Pulses.** Within those limits it gets all that its drippers can deliver, and it's never told
  // to open for less than its block's shortest pulse.
  claim if succeeds and old state.is_fresh() {
    result == block.drip.plan(owed(state, block, today))
  }

  claim if succeeds and result.pulses > 0 {
    min(result.open, result.last) >= block.drip.ratings.min_pulse_seconds
  }

  record_deliveries(edit state, block, today, deliveries)
  if not state.page(today).allowances.has(block.name) {
    allow_share(edit state, orchard, block, today)
  }

  // A valve may ask again because a reply was lost, or because it restarted partway through its
  // plan. By then it may have turned out to be stuck.
  spec allowed = state
  shortfall = deficit_today(edit state, block, today).shortfall
  proof keeps_need_and_held_back(allowed, state, orchard, block, today)
  proof valve.goes_by_other_days(allowed, state, today)
  proof filling.shortfall_is_exact(state, block, today)
  page = state.page(today)
  most = valve.trusted_with(state, block, today, page.allowance(block.name))
  unspent = page.head_start(block.name) + most - page.total(block.name)
  block.drip.plan(min(max(unspent, 0), shortfall))
}

fn allow_share(edit state: State, orchard: Orchard, block: Block, today: Day) {
  proved require not state.page(today).allowances.has(block.name)

  claim if old state.is_fresh() { is_fair(old state, state, orchard, block, today) }
  claim if old state.is_fresh() and state.page(today).allowance(block.name) > 0 {
    has_enough_for_drier(state, orchard, block, today)
  }

  claim state.page(today).planned()
    == (old state).page(today).planned() + state.page(today).allowance(block.name)

  // None of it is spent, and the valve can deliver it all.
  claim spent(state, block, today) == 0
  claim if old state.is_fresh() {
    liters = state.page(today).allowance(block.name)
    block.drip.deliverable(liters) == liters and liters <= shortfall_left(state, block, today)
  }

  claim keeps_to_itself(old state, state, orchard, block.name, today)
  claim every day: Day {
    identical(state.page(day).meters, (old state).page(day).meters)
  }

  claim if old state.is_fresh() { state.is_fresh() }

  state.default_ration(today, orchard.usual_ration)
  spec unshared = state
  allowance = find_allowance(edit state, orchard, block, today)
  state.allow(today, block.name, allowance)
  proof keeps_need_and_held_back(unshared, state, orchard, block, today)
  prove state.page(today).allowances.values().sum()
    == unshared.page(today).allowances.values().sum() + allowance

  // The share is the same whether it's worked out before or after it's written down.
  spec was = (old state).page(today)
  spec left = (was.ration?.liters else orchard.usual_ration) - was.allowances.values().sum()
  prove unshared.page(today).unplanned() == left
  spec spare = left - held_back(state, orchard, block, today, left)
  spec share = min(need(state, block, today), spare)
  prove if old state.is_fresh() { allowance == block.drip.deliverable(share) }
  proof drip.is_cut_once(block.drip, share)
}

fn record_deliveries(edit state: State, block: Block, today: Day, deliveries: [Delivery]) {
  claim succeeds == deliveries.all(delivery => delivery.day <= today)
  claim if succeeds { counts_once(old state, state, block, today, deliveries) }
  claim state.differs_only_in_meters(old state, block.name) and state.keeps_all_of(old state)
  claim state.is_final_by_rule(today, block.name) == (old state).is_final_by_rule(today, block.name)
  claim if old state.is_fresh() { state.is_fresh() }

  // `counts_once` leaves out a refused request, and the days before the block's start. There too, a
  // total can only change to a possible one that was given.
  claim every day: Day {
    if fails or day < block.start {
      total = state.total_by_rule(day, block.name)
      total == (old state).total_by_rule(day, block.name) or any it in deliveries {
        it.day == day and it.liters == total and is_possible(block, it.liters)
      }
    }
  }

  for done, delivery in deliveries {
    invariant state.differs_only_in_meters(old state, block.name)
    invariant every day: Day {
      told = if block.start <= day { highest(deliveries[..done], block, day) } else { none }
      state.total_by_rule(day, block.name)
          == max((old state).total_by_rule(day, block.name), told else 0)
        and state.is_final_by_rule(day, block.name)
          == ((old state).is_final_by_rule(day, block.name) or (told is not none and day < today))
    }

    if delivery.day > today { fail Refusal.future }

    // A faulty meter's reading could never be lowered once it was saved.
    if delivery.liters > block.drip.most_in_a_day() { continue }

    // The block's starting moisture already takes in whatever came before it.
    if delivery.day >= block.start {
      report = Meter { liters: delivery.liters, is_final: delivery.day < today }
      state.record_delivery(delivery.day, block.name, report)
    }
  }
}
