// A liter flows every six seconds. The surface takes 100 at once, and 200 soak in each hour.
const sample: Ratings = Ratings { flow: 600, max_pulse: 100_000, intake: 200_000, window: 12 }

fn plan(ratings: Ratings, limit: Size) -> Plan {
  drip = Drip.of(ratings) else panic("no pulse fits")
  drip.plan(limit)
}

test "water comes in full pulses and a shorter last one, with time to soak in" {
  expect plan(sample, 250) == Plan { liters: 250, pulses: 3, open: 600, last: 300, rest: 1_200 }
  expect plan(sample, 200) == Plan { liters: 200, pulses: 2, open: 600, last: 600, rest: 1_200 }
  expect plan(sample, 1) == Plan { liters: 1, pulses: 1, open: 6, last: 6, rest: 1_200 }
  expect plan(sample, 0) == Plan { liters: 0, pulses: 0, open: 0, last: 0, rest: 0 }
}

test "what doesn't fit in the window is left for another day" {
  expect plan(sample, 5_000)
    == Plan { liters: 2_400, pulses: 24, open: 600, last: 600, rest: 1_200 }
}

test "pulses are short even on soil that takes anything" {
  sand = Ratings { ..sample, max_pulse: 9_000_000, intake: 9_000_000 }
  expect plan(sand, 600) == Plan { liters: 600, pulses: 2, open: 1_800, last: 1_800, rest: 300 }
}

test "drippers that the soil can't keep up with are refused" {
  expect Drip.of(Ratings { ..sample, max_pulse: 166 }) is none
  expect Drip.of(Ratings { ..sample, intake: 13 }) is none
}

test "so are those whose longest pulse is under their shortest" {
  // Either way, the longest is 100 seconds.
  ratings = each(Ratings { ..sample, max_pulse: 16_667 }, Ratings { ..sample, intake: 1_389 })
  expect Drip.of(Ratings { ..ratings, min_pulse_seconds: 100 }) is not none
  expect Drip.of(Ratings { ..ratings, min_pulse_seconds: 101 }) is none
}

test "a pulse is no more than soaks in within the window" {
  expect plan(Ratings { ..sample, intake: 8_000 }, 500)
    == Plan { liters: 96, pulses: 1, open: 576, last: 576, rest: 42_624 }
  expect plan(Ratings { ..sample, intake: 14 }, 500).open == 1
}

test "planning a plan's own liters gives the same plan" (flow: Flow, limit: u16) {
  ratings = Ratings { flow, max_pulse: 200 * flow, intake: 400 * flow, window: 12 }
  first = plan(ratings, limit)
  expect plan(ratings, first.liters) == first
}

// A liter flows every second. The surface takes 3,000 at once, and 6,000 soak in each hour.
const loam: Ratings = Ratings {
  flow: 3_600,
  max_pulse: 3_000_000,
  intake: 6_000_000,
  window: 12,
  min_pulse_seconds: 120,
}

test "what the surface can't take of a short last pulse, on top of the one before, is left out" {
  crusted = Ratings { ..loam, max_pulse: 1_850_000 }
  expect plan(crusted, each(3_650, 3_651, 3_719))
    == Plan { liters: 3_650, pulses: 2, open: 1_800, last: 1_850, rest: 300 }
  expect plan(crusted, 1_900)
    == Plan { liters: 1_850, pulses: 1, open: 1_850, last: 1_850, rest: 300 }
  expect plan(Ratings { ..sample, min_pulse_seconds: 120 }, 101)
    == Plan { liters: 100, pulses: 1, open: 600, last: 600, rest: 1_200 }
}

test "on slow soil the rests grow with the last pulse, so long as they fit in the window" {
  clay = Ratings { ..loam, intake: 1_800_000, window: 23, min_pulse_seconds: 300 }
  expect plan(clay, 3_650)
    == Plan { liters: 3_650, pulses: 2, open: 1_800, last: 1_850, rest: 1_850 }

  // 22 pulses and their rests leave an hour, and each second that's added takes 23 of that.
  expect plan(clay, each(39_756, 39_757, 39_899))
    == Plan { liters: 39_756, pulses: 22, open: 1_800, last: 1_956, rest: 1_956 }
}

test "a full window has no short pulse, and a long plan on quick soil can take one in" {
  expect plan(loam, 36_050)
    == Plan { liters: 36_000, pulses: 20, open: 1_800, last: 1_800, rest: 300 }
  expect plan(Ratings { ..loam, min_pulse_seconds: 300 }, 34_499)
    == Plan { liters: 34_499, pulses: 19, open: 1_800, last: 2_099, rest: 300 }
}

// A slow model, which lists the seconds of each pulse and tries rests until one is long enough.
fn model_plan(ratings: Ratings, limit: Size) -> Plan {
  Ratings { flow, max_pulse, intake, window, min_pulse_seconds } = ratings
  full = plan(Ratings { ..ratings, min_pulse_seconds: 1 }, 1_000_000_000)
  var opens = List<Int>(), left = limit * 3_600 / flow
  while left > 0 and opens.size < full.pulses {
    opens.push(min(left, full.open))
    left -= full.open
  }

  var rest = full.rest
  if opens.last() is some(short) and short < min_pulse_seconds {
    _ = opens.pop()
    for _ in 0..short {
      before = opens.last() else break
      var longer = rest
      while 1_000 * flow * (before + 1) > intake * (before + 1 + longer) { longer += 1 }
      if 1_000 * flow * (before + 1) <= 3_600 * max_pulse
          and opens.sum() + 1 + opens.size * longer <= 3_600 * window {
        opens[opens.size - 1] += 1
        rest = longer
      }
    }
  }

  last = opens.last() else return Plan { liters: 0, pulses: 0, open: 0, last: 0, rest: 0 }
  liters = (opens.sum() * flow).ceil_div(3_600)
  Plan { liters, pulses: opens.size, open: opens[0], last, rest }
}

type SmallFlow = Int where 100 <= it <= 20_000
type SurfaceSeconds = Int where 301 <= it <= 3_600
type IntakePercent = Int where 10 <= it <= 150
type FullPulses = Int where 0 <= it <= 40
type ExtraSeconds = Int where 0 <= it <= 320

// The ground is measured by the flow, and the limit is a little over some full pulses.
data Case {
  flow: SmallFlow,
  surface: SurfaceSeconds,
  intake: IntakePercent,
  window: Hours,
  min_pulse_seconds: MinPulseSeconds,
  pulses: FullPulses,
  extra: ExtraSeconds,
}

test "plans with a shortest pulse match the model's" (cases: List<Case>) {
  for Case { flow, surface, intake, window, min_pulse_seconds, pulses, extra } in cases {
    max_pulse = 1_000 * flow * surface / 3_600
    ratings = Ratings { flow, max_pulse, intake: 10 * flow * intake, window, min_pulse_seconds }

    full = plan(ratings, 1_000_000_000)
    limit = (pulses % (full.pulses + 1) * full.open + extra) * flow / 3_600
    first = plan(ratings, limit)
    expect first == model_plan(ratings, limit)
    expect plan(ratings, first.liters).liters == first.liters
  }
}
