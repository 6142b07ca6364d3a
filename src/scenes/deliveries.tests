// What a valve's totals do to its plan and its balance.
import server/scenarios { move_clock }
import ../samples { east, Field, min_pulse_east, south, west }
import ./scene {
  east_asks_for_three_days, liters, restart_with, send, with_even_plots, with_fields, with_ration,
}

with scenarios

// ## Asking again

test "a valve is told to fill its root zone, and gets the same plan if it asks again" {
  with_even_plots(() => {
    for _ in 0..2 {
      expect send("ASK damp 2027-07-01")
        == "PLAN 2027-07-01 liters=1500 pulses=15 open=600 last=600 rest=1200"
    }
  })
}

test "a valve that restarts partway through its plan is given only the rest" {
  with_even_plots(() => {
    expect liters("wet 2027-07-01") == 1_000
    expect liters("wet 2027-07-01 2027-07-01=300") == 700
    expect liters("wet 2027-07-01") == 700  // This is a late copy of the first request.

    // The 300 liters weren't the day's total.
    move_clock(24h)
    expect liters("wet 2027-07-02") == 500
  })
}

test "asking again gets less after news of rain, and never more" {
  with_even_plots(() => {
    expect liters("wet 2027-07-01") == 1_000
    expect send("WEATHER 2027-06-30 1 0 9") == "OK"
    expect liters("wet 2027-07-01") == 1_000
    expect send("WEATHER 2027-07-01 1 20 0") == "OK"
    expect liters("wet 2027-07-01") == 500
    expect send("WEATHER 2027-07-01 2 31 0") == "OK"
    expect send("ASK wet 2027-07-01") == "PLAN 2027-07-01 liters=0 pulses=0 open=0 last=0 rest=0"
  })
}

// ## Counted once

test "a delivery is counted once, however many requests mention it" {
  with_even_plots(() => {
    expect liters("wet 2027-07-01 2027-06-30=300 2027-06-30=300") == 700
    expect liters("wet 2027-07-01 2027-06-30=300") == 700
    move_clock(24h)
    expect liters("wet 2027-07-02 2027-06-30=300 2027-07-01=700") == 500
  })
}

test "a plan counts as delivered until its valve says otherwise" {
  with_even_plots(() => {
    expect liters("wet 2027-07-01") == 1_000
    move_clock(24h)
    expect send("STATUS wet").contains(" room=500 ")
    expect liters("wet 2027-07-02 2027-07-01=400") == 1_100
  })
}

test "a refused request's deliveries aren't counted, nor are those from before the block's start" {
  with_even_plots(() => {
    expect send("ASK wet 2027-06-30 2027-06-29=100") == "ERR wrong_day 2027-07-01"
    expect send("ASK wet 2027-07-01 2027-06-29=100 2027-07-02=1") == "ERR future"
    expect send("ASK wet 2027-07-01 2027-06-29=100 2027-06-30") == "ERR malformed"
    expect send("ASK wet 2027-07-01 2027-06-29=1000000001") == "ERR malformed"
    expect liters("wet 2027-07-01 2027-06-27=100") == 1_000
  })
}

// ## Impossible totals

// The scene begins on 2 June. East was told to deliver 3,000 liters on the 1st.
fn after_small_plan(scene: fn()) {
  with_ration([min_pulse_east, west, south], 3_000, () => {
    expect liters("east 2027-06-01") == 3_000
    move_clock(24h)
    scene()
  })
}

test "a total that's more than the drippers deliver in 24 hours is ignored" {
  after_small_plan(() => {
    expect send("ASK east 2027-06-02 2027-06-01={each(86_401, 300_000)}")
      == "PLAN 2027-06-02 liters=36000 pulses=20 open=1800 last=1800 rest=300"
    expect send("STATUS east").contains(" water=53000 ")
    _ = liters("east 2027-06-02 2027-06-01=2000")
    expect send("STATUS east").contains(" water=52000 ")
    _ = liters("east 2027-06-02 2027-06-01=86400")
    expect send("STATUS east").contains(" water=95000 ")
  })
}

test "an impossible total leaves its day unreported, so a true one can still fail that day" {
  with_fields([east], () => {
    expect east_asks_for_three_days() == [36_000, 36_000, 36_000]
    expect liters("east 2027-06-04 2027-06-03=86401") == 24_000
    status = send("STATUS east")
    expect status.contains(" water=76000 ") and not status.contains("valve=stuck")

    expect liters("east 2027-06-04 2027-06-03=0") == 1_800
    corrected = send("STATUS east")
    expect corrected.contains(" water=40500 ") and corrected.ends_with(" valve=stuck")
  })
}

test "the rest of an ASK counts, even another total for the same day" {
  after_small_plan(() => {
    totals = "2027-06-02=86401 2027-06-01=300000 2027-06-01=2000"
    expect liters("east 2027-06-02 {totals}") == 36_000
    expect send("STATUS east").contains(" water=52000 ")
  })
}

test "an impossible total doesn't get a bad request past its refusal" {
  after_small_plan(() => {
    expect send("ASK east 2027-06-02 2027-06-03=86401") == "ERR future"
    expect send("ASK east 2027-06-02 2027-06-01=1000000001") == "ERR malformed"
  })
}

test "a total that's been saved still counts, though it's now impossible" {
  after_small_plan(() => {
    _ = liters("east 2027-06-02 2027-06-01=30000")
    restart_with(samples.fields_json([Field { ..min_pulse_east, flow: 1_000 }]))
    _ = liters("east 2027-06-02 2027-06-01=30000")
    expect send("STATUS east").contains(" water=80000 ")
  })
}
