// Turns liters into pulses that the soil can absorb. A plan is drafted in the block's longest
// pulses, and then a last pulse that's too short is joined to the one before, or left out.
must not panic

import ./units { Liters, Milliliters }

const pulse_time_limit = 1_800  // No block's longest pulse is over half an hour.
const shortest_rest = 300

pub type Flow = Int where 1 <= it <= 10_000_000  // In liters an hour.
pub type Hours = Int where 1 <= it <= 23         // A plan ends before the valve's next day begins.
pub type Seconds = Int where 0 <= it <= 23 * 3_600
pub type MinPulseSeconds = Int where 1 <= it <= 300
pub type PulseCount = Int where 0 <= it <= 23 * 3_600 / shortest_rest

// What's known of a block's drippers, and of the ground under them.
pub data Ratings {
  flow: Flow,
  max_pulse: Milliliters,  // The most that the surface takes at once, without running off.
  intake: Milliliters,  // How much soaks in each hour.
  window: Hours,  // How long the valve has for its pulses and their rests.
  min_pulse_seconds: MinPulseSeconds = 1,  // How long the line takes to come up to pressure.
} where intake > 0

pub type Drip { pub readonly ratings: Ratings, longest_pulse: Seconds, rest: Seconds }
  claim @ratings.min_pulse_seconds <= @longest_pulse <= pulse_time_limit
    and @longest_pulse + @rest <= 3_600 * @ratings.window
  claim @ratings.can_absorb(@longest_pulse, @rest)

  // The pulse is as long as it may be, and the rest as short.
  claim @longest_pulse == pulse_time_limit
    or not @ratings.can_absorb(@longest_pulse + 1, 3_600 * @ratings.window - (@longest_pulse + 1))
  claim @rest == shortest_rest
    or (@rest > shortest_rest and not @ratings.can_absorb(@longest_pulse, @rest - 1))

// The valve opens `pulses` times, and stays shut for `rest` after each. It opens for `open` each
// time but the last.
pub data Plan { liters: Liters, pulses: PulseCount, open: Seconds, last: Seconds, rest: Seconds }

const no_water = Plan { liters: 0, pulses: 0, open: 0, last: 0, rest: 0 }

// ## The rule: how many liters can be delivered

// The pulse isn't too much at once, and it has soaked in by the time the next one starts.
spec fn Ratings.can_absorb(self, open: Int, rest: Int) -> Bool {
  1_000 * @flow * open <= 3_600 * @max_pulse and 1_000 * @flow * open <= @intake * (open + rest)
}

pub spec fn Plan.open_seconds(self) -> Int {
  if @pulses == 0 { 0 } else { (@pulses - 1) * @open + @last }
}

// How long the valve is open if the whole window is filled with pulses and their rests.
spec fn Drip.most_seconds(self) -> Int {
  claim result >= 1

  3_600 * @ratings.window / (@longest_pulse + @rest) * @longest_pulse
}

// The whole seconds of flow in `limit`, up to a window of full pulses.
spec fn Drip.draft_seconds(self, limit: Int) -> Int {
  min(3_600 * max(limit, 0) / @ratings.flow, @most_seconds())
}

// There's a full pulse, and the ground can take the odd seconds on top of it, with rests that are
// as long as the window allows.
spec fn Drip.can_join(self, seconds: Int) -> Bool {
  pulses = seconds / @longest_pulse
  pulses >= 1
    and @ratings.can_absorb(
      @longest_pulse + seconds % @longest_pulse,
      (3_600 * @ratings.window - seconds) / pulses,
    )
}

// The odd seconds, if there are any, are enough for a pulse or can be joined to one.
spec fn Drip.can_run(self, seconds: Int) -> Bool {
  odd = seconds % @longest_pulse
  odd == 0 or odd >= @ratings.min_pulse_seconds or @can_join(seconds)
}

// The most of these seconds that can be run.
spec fn Drip.kept_seconds(self, seconds: Int) -> Int {
  claim if seconds >= 0 { 0 <= result <= seconds and @can_run(result) }
  claim every more: Int {
    if result < more <= seconds { not @can_run(more) }
  }

  if seconds <= 0 or @can_run(seconds) { seconds } else { @kept_seconds(seconds - 1) }
}

// The liters of `limit` that whole seconds, the window and the shortest pulse allow.
pub spec fn Drip.deliverable(self, limit: Int) -> Int {
  opaque

  claim 0 <= result <= max(limit, 0)

  (@kept_seconds(@draft_seconds(limit)) * @ratings.flow).ceil_div(3_600)
}

// So a valve whose allowance is deliverable is told to deliver all of it.
pub proof fn is_cut_once(drip: Drip, limit: Int) {
  claim drip.deliverable(drip.deliverable(limit)) == drip.deliverable(limit)
}

// **A higher limit never gives fewer liters,** whether it's the block's need or what's left for it.
pub proof fn more_is_never_less(drip: Drip, lower: Int, higher: Int) {
  require lower <= higher

  claim drip.deliverable(lower) <= drip.deliverable(higher)
}

// ## The rule: what a plan looks like

// This holds of a draft, and still does once its short pulse has been dealt with.
spec fn Drip.is_sound(self, plan: Plan, limit: Size) -> Bool {
  @keeps_to_limit(plan, limit) and @ratings.suits_ground(plan)
}

// What really flows is the plan's liters or under a liter less, and those are within the limit.
// A limit of one pulse's liters takes no more than that pulse.
spec fn Drip.keeps_to_limit(self, plan: Plan, limit: Size) -> Bool {
  3_600 * (plan.liters - 1) < plan.open_seconds() * @ratings.flow <= 3_600 * plan.liters
    and plan.liters <= limit
    and if limit <= @pulse_liters() { plan.pulses <= 1 and plan.last <= @longest_pulse }
}

// No pulse is too much for the ground, each rest is five minutes or more, and they all fit in the
// window.
spec fn Ratings.suits_ground(self, plan: Plan) -> Bool {
  @can_absorb(plan.open, plan.rest)
    and @can_absorb(plan.last, plan.rest)
    and (plan.pulses == 0 or plan.rest >= 5 * 60)
    and plan.open_seconds() + plan.pulses * plan.rest <= 3_600 * @window
}

// Only the last pulse can pass half an hour, and by less than the shortest one. A rest is no longer
// than the plan's longest pulse needs.
spec fn Drip.has_nothing_too_long(self, plan: Plan) -> Bool {
  plan.last < 30 * 60 + @ratings.min_pulse_seconds
    and (if plan.pulses > 1 { plan.open <= 30 * 60 } else { plan.open == plan.last })
    and (plan.rest <= 5 * 60
      or not @ratings.can_absorb(max(@longest_pulse, plan.last), plan.rest - 1))
}

// Nothing changes without a shortest pulse, or if the draft's last one is long enough. Of a short
// one, as many seconds as can be are joined to the one before, and the rest are left out.
spec fn Drip.follows_draft(self, plan: Plan, draft: Plan) -> Bool {
  shortest = @ratings.min_pulse_seconds
  (if shortest == 1 or draft.last >= shortest { plan == draft })
    and if 0 < draft.last < shortest {
      plan.pulses == draft.pulses - 1
        and (plan.pulses <= 1 or plan.open == draft.open)
        and draft.open_seconds() - draft.last <= plan.open_seconds() <= draft.open_seconds()
        and every more: Int {
          if plan.open_seconds() < more <= draft.open_seconds() { not @can_join(more) }
        }
    }
}

// ## Working it out

// Finds the longest pulse that the surface can take, and that soaks in within the window.
pub fn Drip.of(ratings: Ratings) -> Drip? {
  claim if result is some(drip) { drip.ratings == ratings }

  // Only ground that can't take even the shortest pulse is refused.
  claim (result is not none) == ratings.can_absorb(
    ratings.min_pulse_seconds,
    3_600 * ratings.window - ratings.min_pulse_seconds,
  )

  largest = min(ratings.max_pulse, ratings.intake * ratings.window)
  pulse = min(3_600 * largest / (1_000 * ratings.flow), pulse_time_limit)
  if pulse < ratings.min_pulse_seconds { return none }

  Drip { ratings, longest_pulse: pulse, rest: ratings.rest_after(pulse) }
}

// The shortest rest that lets a pulse soak in.
fn Ratings.rest_after(self, open: Seconds) -> Int {
  claim result >= shortest_rest and 1_000 * @flow * open <= @intake * (open + result)
  claim result == shortest_rest or 1_000 * @flow * open > @intake * (open + result - 1)

  max((1_000 * @flow * open).ceil_div(@intake) - open, shortest_rest)
}

// The whole liters in one of the longest pulses.
pub fn Drip.pulse_liters(self) -> Liters {
  claim 3_600 * result <= @longest_pulse * @ratings.flow < 3_600 * (result + 1)
  claim 1_000 * result <= @ratings.max_pulse

  @longest_pulse * @ratings.flow / 3_600
}

// The liters that the drippers would deliver if the valve were open for 24 hours.
pub fn Drip.most_in_a_day(self) -> Liters { 24 * @ratings.flow }

// Delivers as much of `limit` as it can without a pulse that's too short to reach every tree.
pub fn Drip.plan(self, limit: Size) -> Plan {
  claim result.liters == @deliverable(limit) and @follows_draft(result, @draft(limit))
  claim @is_sound(result, limit) and @has_nothing_too_long(result)

  // **No pulse is too short.**
  claim if result.pulses > 0 { min(result.open, result.last) >= @ratings.min_pulse_seconds }

  draft = @draft(limit)
  spec seconds = @draft_seconds(limit)
  prove if draft.last < @longest_pulse {
    seconds % @longest_pulse == draft.last
  } else {
    seconds % @longest_pulse == 0
  }

  if draft.last >= @ratings.min_pulse_seconds { return draft }
  if draft.pulses <= 1 { return no_water }

  // The pulse before takes all that it can of the short one, and the rest waits for another day.
  pulses = draft.pulses - 1
  joined = @seconds_to_join(pulses, draft.last)
  last = @longest_pulse + joined
  Plan {
    liters: ((pulses * @longest_pulse + joined) * @ratings.flow).ceil_div(3_600),
    pulses,
    open: if pulses == 1 { last } else { @longest_pulse },
    last,
    rest: @ratings.rest_after(last),
  }
}

// Delivers as much of `limit` as whole seconds allow, up to a window of full pulses.
fn Drip.draft(self, limit: Size) -> Plan {
  claim result.open_seconds() == @draft_seconds(limit) and @is_sound(result, limit)

  // Its last pulse is neither empty nor longer than the others, and would fit if it were full.
  claim result.last <= result.open <= 30 * 60 and (result.pulses == 0 or result.last >= 1)
  claim result.pulses * (result.open + result.rest) <= 3_600 * @ratings.window

  // It stops short only if one more second would be too much, or one more pulse wouldn't fit.
  claim (result.open_seconds() + 1) * @ratings.flow > 3_600 * limit
    or (result.pulses + 1) * (result.open + result.rest) > 3_600 * @ratings.window

  max_pulses = 3_600 * @ratings.window / (@longest_pulse + @rest)
  seconds = Int(min(i128(limit) * 3_600 / @ratings.flow, i128(max_pulses * @longest_pulse)))
  if seconds == 0 { return no_water }

  pulses = seconds.ceil_div(@longest_pulse)

  // The window has room for this many full pulses, and the ground takes any shorter one too.
  prove pulses * (@longest_pulse + @rest) <= 3_600 * @ratings.window
  prove every open in 0..=@longest_pulse { @ratings.can_absorb(open, @rest) }

  Plan {
    liters: (seconds * @ratings.flow).ceil_div(3_600),
    pulses,
    open: min(seconds, @longest_pulse),
    last: seconds - (pulses - 1) * @longest_pulse,
    rest: @rest,
  }
}

// How many seconds of a short pulse can be added to the last of the full ones before it.
fn Drip.seconds_to_join(self, pulses: PulseCount, short: Seconds) -> Seconds {
  proved require pulses >= 1, short < @ratings.min_pulse_seconds
  proved require pulses * @longest_pulse + short <= @most_seconds()

  claim result <= short and @ground_takes(pulses, result)
  claim pulses * @longest_pulse + result == @kept_seconds(pulses * @longest_pulse + short)

  var joined = short
  while joined > 0 and not @ground_takes(pulses, joined) {
    // No second that's been given up could have been run.
    invariant @kept_seconds(pulses * @longest_pulse + joined)
      == @kept_seconds(pulses * @longest_pulse + short)

    proof joins_if_rests_fit(self, pulses, joined)
    joined -= 1
  }

  proof joins_if_rests_fit(self, pulses, joined)
  joined
}

// The surface can take the last pulse with these seconds on top, and the rests that it then needs
// fit in the window.
fn Drip.ground_takes(self, pulses: PulseCount, joined: Seconds) -> Bool {
  proved require joined < @ratings.min_pulse_seconds

  last = @longest_pulse + joined
  1_000 * @ratings.flow * last <= 3_600 * @ratings.max_pulse
    and pulses * (@longest_pulse + @ratings.rest_after(last)) + joined <= 3_600 * @ratings.window
}

// If any rests let the joined pulse soak in within the window, the shortest do.
proof fn joins_if_rests_fit(drip: Drip, pulses: PulseCount, joined: Seconds) {
  spec seconds = pulses * drip.longest_pulse + joined

  require pulses >= 1, joined < drip.ratings.min_pulse_seconds, seconds <= drip.most_seconds()

  claim drip.can_run(seconds) == drip.ground_takes(pulses, joined)
  claim if joined == 0 { drip.ground_takes(pulses, joined) }

  prove seconds / drip.longest_pulse == pulses and seconds % drip.longest_pulse == joined
  prove seconds + pulses * drip.rest <= 3_600 * drip.ratings.window
  prove drip.ratings.rest_after(drip.longest_pulse) == drip.rest
}
