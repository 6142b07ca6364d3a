// A liter flows every six seconds. The surface takes 100 at once, and 200 soak in each hour.
const sample: Ratings = Ratings { flow: 600, max_pulse: 100_000, intake: 200_000, window: 12 }

fn plan(ratings: Ratings, limit: Size) -> Plan {
  drip = Drip.of(ratings) else panic("no pulse fits")
  drip.plan(limit)
}

test "water comes in full pulses and a shorter last one, with time to soak in" {
  expect plan(sample, 250) == Plan { liters: 250, pulses: 3, open: 600, last: 300, rest: 1_200 }
  expect plan(sample, 200) == Plan { liters: 200, pulses: 2, open: 600, last: 600, rest: 1_200 }
  expect plan(sample, 1) == Plan { liters: 1, pulses: 1, open: 6, last: 6, rest: 1_200 }
  expect plan(sample, 0) == Plan { liters: 0, pulses: 0, open: 0, last: 0, rest: 0 }
}

test "what doesn't fit in the window is left for another day" {
  expect plan(sample, 5_000)
    == Plan { liters: 2_400, pulses: 24, open: 600, last: 600, rest: 1_200 }
}

test "pulses are short even on soil that takes anything" {
  sand = Ratings { ..sample, max_pulse: 9_000_000, intake: 9_000_000 }
  expect plan(sand, 600) == Plan { liters: 600, pulses: 2, open: 1_800, last: 1_800, rest: 300 }
}

test "drippers that the soil can't keep up with are refused" {
  expect Drip.of(Ratings { ..sample, max_pulse: 166 }) is none
  expect Drip.of(Ratings { ..sample, intake: 13 }) is none
}

test "so are those whose longest pulse is under their shortest" {
  // Either way, the longest is 100 seconds.
  ratings = each(Ratings { ..sample, max_pulse: 16_667 }, Ratings { ..sample, intake: 1_389 })
  expect Drip.of(Ratings { ..ratings, min_open: 100 }) is not none
  expect Drip.of(Ratings { ..ratings, min_open: 101 }) is none
}

test "a pulse is no more than soaks in within the window" {
  expect plan(Ratings { ..sample, intake: 8_000 }, 500)
    == Plan { liters: 96, pulses: 1, open: 576, last: 576, rest: 42_624 }
  expect plan(Ratings { ..sample, intake: 14 }, 500).open == 1
}

test "planning a plan's own liters gives the same plan" (flow: Flow, limit: u16) {
  ratings = Ratings { flow, max_pulse: 200 * flow, intake: 400 * flow, window: 12 }
  first = plan(ratings, limit)
  expect plan(ratings, first.liters) == first
}

// A liter flows every second. The surface takes 3,000 at once, and 6,000 soak in each hour.
const loam: Ratings = Ratings {
  flow: 3_600,
  max_pulse: 3_000_000,
  intake: 6_000_000,
  window: 12,
  min_open: 120,
}

test "a short last pulse is left out if the surface can't take it on top of the one before" {
  crusted = Ratings { ..loam, max_pulse: 1_850_000 }
  expect plan(crusted, 3_650)
    == Plan { liters: 3_650, pulses: 2, open: 1_800, last: 1_850, rest: 300 }
  expect plan(crusted, 3_651)
    == Plan { liters: 3_600, pulses: 2, open: 1_800, last: 1_800, rest: 300 }
  expect plan(Ratings { ..sample, min_open: 120 }, 101)
    == Plan { liters: 100, pulses: 1, open: 600, last: 600, rest: 1_200 }
}

test "on slow soil the rests grow with the last pulse, so long as they fit in the window" {
  clay = Ratings { ..loam, intake: 1_800_000, window: 23, min_open: 300 }
  expect plan(clay, 3_650)
    == Plan { liters: 3_650, pulses: 2, open: 1_800, last: 1_850, rest: 1_850 }

  // 22 pulses and their rests leave an hour, and each second that's added takes 23 of that.
  expect plan(clay, 39_756)
    == Plan { liters: 39_756, pulses: 22, open: 1_800, last: 1_956, rest: 1_956 }
  expect plan(clay, 39_757)
    == Plan { liters: 39_600, pulses: 22, open: 1_800, last: 1_800, rest: 1_800 }
}

test "a full window has no short pulse, and a long plan on quick soil can take one in" {
  expect plan(loam, 36_050)
    == Plan { liters: 36_000, pulses: 20, open: 1_800, last: 1_800, rest: 300 }
  expect plan(Ratings { ..loam, min_open: 300 }, 34_499)
    == Plan { liters: 34_499, pulses: 19, open: 1_800, last: 2_099, rest: 300 }
}
