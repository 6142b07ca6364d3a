// How liters become pulses. sharing.tests has what's held back for a block with a shortest pulse.
import server/scenarios
import ../samples { east, Field, min_pulse_east, south, west }
import ./scene {
  east_asks_for_three_days, expect_in_any_order, liters, no_water, office_key, one_pulse,
  refusal_to_start, restart_with, send, with_fields, with_ration,
}

with scenarios

// ## The longest pulse

test "on slow soil, smaller pulses can deliver more within the hours" {
  (max_pulse_mm, plan) = each(
    ("3", "liters=3000 pulses=1 open=300 last=300 rest=10500"),
    ("2.5", "liters=5000 pulses=2 open=250 last=250 rest=8750"),
  )
  slow = Field { ..east, flow: 36_000, intake_mm_per_hour: "1", hours: 5, max_pulse_mm }
  with_fields([slow], () => {
    expect send("ASK east 2027-06-01") == "PLAN 2027-06-01 {plan}"
  })
}

// ## A short last pulse

test "a last pulse that's too short is added to the one before" {
  (ration, pulses) = each(
    (3_650, "pulses=2 open=1800 last=1850"),
    (3_719, "pulses=2 open=1800 last=1919"),
    (3_720, "pulses=3 open=1800 last=120"),
    (1_801, "pulses=1 open=1801 last=1801"),
    (1_800, "pulses=1 open=1800 last=1800"),
    (120, "pulses=1 open=120 last=120"),
  )
  with_ration([min_pulse_east, west], ration, () => {
    expect send("ASK east 2027-06-01") == "PLAN 2027-06-01 liters={ration} {pulses} rest=300"
  })
}

test "as much of a short pulse is added to the one before as the surface takes" {
  with_ration([Field { ..min_pulse_east, max_pulse_mm: "1.85" }, west, south], 3_700, () => {
    expect_in_any_order("liters=3650 pulses=2 open=1800 last=1850 rest=300", one_pulse(50))
  })
}

test "as much of a short pulse is added to the one before as soaks in within the hours" {
  slow = Field { ..east, intake_mm_per_hour: "1.8", hours: 15, min_pulse: 300 }
  with_ration([slow, west, south], 25_499, () => {
    expect_in_any_order("liters=25440 pulses=14 open=1800 last=2040 rest=2040", one_pulse(59))
  })
}

test "a need that ends in a short pulse doesn't cut a smaller ration's plan" {
  with_ration([Field { ..min_pulse_east, max_pulse_mm: "1.85" }, west, south], 3_650, () => {
    expect send("LEVELS east 2027-06-01 1 59 59") == "OK"
    expect send("WEATHER 2027-06-01 1 0.3 5") == "OK"
    expect_in_any_order("liters=3650 pulses=2 open=1800 last=1850 rest=300", no_water)
  })
}

test "a block that gives no shortest pulse keeps its short ones" {
  with_ration([min_pulse_east, west], 3_650, () => {
    expect send("LEVELS east 2027-06-01 1 0 0") == "OK"
    expect send("ASK west 2027-06-01")
      == "PLAN 2027-06-01 liters=3650 pulses=3 open=1800 last=50 rest=300"
  })
}

// ## No reply has a short pulse

test "an only pulse that's too short is no water, and takes none of the ration" {
  with_ration([min_pulse_east, west], 119, () => {
    expect send("ASK east 2027-06-01") == "PLAN 2027-06-01 liters=0 pulses=0 open=0 last=0 rest=0"
    expect send("RATION 2027-06-01 2 0") == "OK"

    // It has still asked, so nothing more is held for it, and its most for the day is fixed.
    expect send("RATION 2027-06-01 3 5000") == "OK"
    expect liters("west 2027-06-01") == 5_000
    expect send("RATION 2027-06-01 4 9000") == "OK"
    expect liters("east 2027-06-01") == 0
  })
}

test "a valve that asks again gets no short pulse either" {
  with_ration([min_pulse_east, west], 5_000, () => {
    expect send("ASK east 2027-06-01")
      == "PLAN 2027-06-01 liters=5000 pulses=3 open=1800 last=1400 rest=300"
    expect send("ASK east 2027-06-01 2027-06-01=3150")
      == "PLAN 2027-06-01 liters=1850 pulses=1 open=1850 last=1850 rest=300"
    expect send("ASK east 2027-06-01 2027-06-01=4900")
      == "PLAN 2027-06-01 liters=0 pulses=0 open=0 last=0 rest=0"
  })
}

test "a trial is still one longest pulse, and is no water if it's cut too short" {
  (ration, trial) = each((1_850, 1_800), (120, 120), (119, 0))
  with_ration([min_pulse_east, west], 5_000, () => {
    expect east_asks_for_three_days().all(planned => planned >= 5_000)
    expect send("RATION 2027-06-04 1 {ration}") == "OK"
    expect liters("east 2027-06-04 2027-06-03=0") == trial
    expect send("STATUS east").ends_with(" valve=stuck")
  })
}

test "a trial is no water if its whole liters take less than the shortest pulse" {
  // The longest pulse is 120 seconds, which is 116.7 liters.
  (min_pulse, trial) =
    each((120, no_water), (119, "liters=116 pulses=1 open=119 last=119 rest=300"))
  with_fields([Field { ..east, flow: 3_500, max_pulse_mm: "0.117", min_pulse }], () => {
    expect east_asks_for_three_days() == [11_900, 11_900, 11_900]
    expect send("ASK east 2027-06-04 2027-06-03=0") == "PLAN 2027-06-04 {trial}"
  })
}

test "a shortest pulse that's added partway through a day holds for what was already planned" {
  with_ration([Field { ..east, min_pulse: 1 }, west], 3_650, () => {
    expect send("ASK east 2027-06-01").ends_with(" pulses=3 open=1800 last=50 rest=300")
    restart_with(samples.fields_json([min_pulse_east, west]))
    expect send("ASK east 2027-06-01").ends_with(" pulses=2 open=1800 last=1850 rest=300")
  })
}

// ## In the orchard file

test "the server starts with a shortest pulse of 1 to 300 seconds, up to the block's longest" {
  (seconds, max_pulse_mm) = each((1, "3"), (300, "3"), (100, "0.1"))
  with_fields([Field { ..east, min_pulse: seconds, max_pulse_mm }, west], () => {
    expect send("STATUS east").starts_with("BLOCK 2027-06-01 ")
  })
}

test "the server doesn't start with any other shortest pulse" {
  (seconds, max_pulse_mm) = each(("0", "3"), ("301", "3"), ("90.5", "3"), ("101", "0.1"))

  // A Field can't hold a fraction of a second, so the mistake is made in the text.
  file = samples.fields_json([Field { ..min_pulse_east, max_pulse_mm }, west])
    .replace(`"min_pulse_seconds": 120`, `"min_pulse_seconds": ` + seconds)
  expect refusal_to_start(office_key, file).contains("min_pulse_seconds")
}
