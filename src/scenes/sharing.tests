// Who gets the water when the ration is short.
import server/scenarios { move_clock }
import ../samples { east, Field, min_pulse_east, Plot, south, west }
import ./scene {
  expect_in_any_order, liters, no_water, one_pulse, send, with_even_plots, with_levels, with_plots,
  with_ration,
}

with scenarios

// ## The driest come first

test "a short ration goes to the driest blocks, whichever valve wakes first" {
  with_even_plots(() => {
    expect send("RATION 2027-07-01 1 2500") == "OK"
    names = each(["wet", "damp", "dry"], ["dry", "wet", "damp"], ["damp", "dry", "wet"])
    plans = names.map(name => (name, liters("{name} 2027-07-01")))
    expect plans.sorted() == [("damp", 500), ("dry", 2_000), ("wet", 0)]
  })
}

test "a small block that's half empty comes before a large one with more room" {
  plots = [
    Plot { name: "large", start_percent: 90, first_day: 3, area: 400, wetted: 200 },
    Plot { name: "small", start_percent: 50, first_day: 3, area: 20, wetted: 10, hours: 23 },
  ]
  with_plots(plots, () => {
    expect send("RATION 2027-07-01 1 800") == "OK"
    names = each(["large", "small"], ["small", "large"])
    plans = names.map(name => (name, liters("{name} 2027-07-01")))
    expect plans.sorted() == [("large", 300), ("small", 500)]
  })
}

test "of two blocks that are equally dry, the first to ask comes first" {
  plots = [Plot { name: "east", start_percent: 100 }, Plot { name: "west", start_percent: 100 }]
  with_plots(plots, () => {
    expect send("RATION 2027-07-01 1 1200") == "OK"
    names = each(["east", "west"], ["west", "east"])
    expect names.map(name => liters("{name} 2027-07-01")) == [1_000, 200]
  })
}

test "water is held for equally dry blocks in the orchard's order" {
  (fast, slow) = (Field { ..east, flow: 72_000 }, Field { ..min_pulse_east, name: "twin" })
  (twins, rest) = each(([fast, slow], 19), ([slow, fast], 0))
  with_ration(twins + [west], 1_019, () => { expect liters("west 2027-06-01") == rest })
}

// ## Only what its plan would have is held for a block

test "a plan fits its own block's hours, and no more than that is held for it" {
  (hours, fitting) = each((1, 200), (11, 2_200), (13, 2_600), (23, 4_600))
  plots = [Plot { name: "wet", start_percent: 100 }, Plot { name: "dry", start_percent: 0, hours }]
  with_plots(plots, () => {
    expect send("RATION 2027-07-01 1 {fitting + 50}") == "OK"
    expect liters("wet 2027-07-01") == 50
    expect send("ASK dry 2027-07-01")
      == "PLAN 2027-07-01 liters={fitting} pulses={2 * hours} open=600 last=600 rest=1200"
  })
}

test "only its need is held for a drier block, whichever wakes first" {
  with_levels(() => {
    expect send("LEVELS east 2027-06-01 1 56 58") == "OK"
    expect send("LEVELS west 2027-06-01 1 100 100") == "OK"
    names = each(["east", "west"], ["west", "east"])
    plans = names.map(name => (name, liters("{name} 2027-06-01")))
    expect plans.sorted() == [("east", 3_000), ("west", 37_000)]
  })
}

test "liters that are less than a second of one valve's flow are left for another" {
  plots = [
    Plot { name: "slow", start_percent: 100 },
    Plot { name: "fast", start_percent: 50, flow: 36_000 },
  ]
  with_plots(plots, () => {
    expect send("RATION 2027-07-01 1 129") == "OK"
    expect send("ASK fast 2027-07-01")
      == "PLAN 2027-07-01 liters=120 pulses=2 open=10 last=2 rest=1790"
    expect send("RATION 2027-07-01 2 0") == "ERR planned 120"
    expect liters("slow 2027-07-01") == 9
  })
}

test "less than a second of the driest block's flow goes to the next" {
  with_ration([Field { ..east, flow: 72_000 }, west, south], 1_019, () => {
    expect_in_any_order("liters=1000 pulses=1 open=50 last=50 rest=1650", one_pulse(19))
  })
}

test "nothing is held for a block that needs less than its shortest pulse" {
  with_ration([min_pulse_east, west], 5_000, () => {
    expect send("LEVELS east 2027-06-01 1 56 56") == "OK"
    expect send("WEATHER 2027-06-01 1 0.9 5") == "OK"
    expect liters("west 2027-06-01") == 5_000
    expect liters("east 2027-06-01") == 0
    move_clock(24h)
    expect liters("east 2027-06-02") == 5_100
  })
}

test "a short pulse that the ground can't take is neither held for its block nor charged" {
  fields = [min_pulse_east, west].map(field => Field { ..field, max_pulse_mm: "1" })
  with_ration(fields, 5_000, () => {
    // East is 2,100 liters under its fill level, and takes 1,000 at once.
    expect send("LEVELS east 2027-06-01 1 58 58") == "OK"
    expect send("WEATHER 2027-06-01 1 0.9 5") == "OK"
    names = each(["east", "west"], ["west", "east"])
    expect names.map(name => send("ASK {name} 2027-06-01")).sorted() == [
      "PLAN 2027-06-01 liters=2000 pulses=2 open=1000 last=1000 rest=300",
      "PLAN 2027-06-01 liters=3000 pulses=3 open=1000 last=1000 rest=300",
    ]
  })
}

test "a ration that's too little for the driest block's shortest pulse goes to the next" {
  fields = [min_pulse_east, west, south]
  with_ration(fields, 119, () => expect_in_any_order(no_water, one_pulse(119)))
}

test "a ration that's just enough for that pulse is held for it" {
  fields = [min_pulse_east, west, south]
  with_ration(fields, 120, () => expect_in_any_order(one_pulse(120), no_water))
}

test "a large ration isn't wasted on a block that can't use it" {
  fast = Field { ..east, flow: 72_000, max_pulse_mm: "6", min_pulse: 300 }
  with_ration([fast, west, south], 5_000, () => {
    expect_in_any_order(no_water, "liters=5000 pulses=3 open=1800 last=1400 rest=300")
  })
}

// ## Which valves are waited for

test "no water is held for a block until it starts" {
  plots = [
    Plot { name: "wet", start_percent: 100 },
    Plot { name: "young", start_percent: 10, first_day: 4 },
  ]
  with_plots(plots, () => {
    for day in 1..=2 { expect send("RATION 2027-07-0{day} 1 1000") == "OK" }
    expect liters("wet 2027-07-01") == 1_000
    expect send("ASK young 2027-07-01") == "ERR not_started"
    move_clock(24h)
    expect liters("wet 2027-07-02") == 0
    expect liters("young 2027-07-02") == 1_000
  })
}

test "water is held for a silent valve for three days, and again once it's back" {
  with_even_plots(() => {
    for day in 1..=5 { expect send("RATION 2027-07-0{day} 1 1000") == "OK" }
    for day in 1..=3 {
      expect liters("wet 2027-07-0{day}") == 0
      move_clock(24h)
    }

    expect liters("wet 2027-07-04") == 1_000
    expect liters("dry 2027-07-04") == 0
    move_clock(24h)
    expect liters("wet 2027-07-05") == 0
    expect liters("dry 2027-07-05") == 1_000
  })
}

test "a new block hasn't missed the days before its start" {
  plots = [
    Plot { name: "wet", start_percent: 100 },
    Plot { name: "young", start_percent: 10, first_day: 6 },
  ]
  with_plots(plots, () => {
    for day in 1..=7 { expect send("RATION 2027-07-0{day} 1 400") == "OK" }

    // Water is held for the young block from 4 July, until it has missed three days of its own.
    for days_past, expected in [400, 400, 400, 0, 0, 0, 400] {
      expect liters("wet 2027-07-0{1 + days_past}") == expected
      move_clock(24h)
    }
  })
}

test "a valve that's told 0 has still asked, so water is held for it once its block is filling" {
  with_levels(() => {
    expect send("LEVELS east 2027-06-01 1 0 0") == "OK"
    expect send("LEVELS east 2027-06-05 1 crop") == "OK"
    expect send("LEVELS west 2027-06-05 1 100 100") == "OK"
    for day in 1..=4 {
      expect liters("east 2027-06-0{day}") == 0
      _ = liters("west 2027-06-0{day}")
      move_clock(24h)
    }

    expect liters("west 2027-06-05") == 0
    expect liters("east 2027-06-05") == 40_000
  })
}
