// Valves that ask for water and don't deliver it.
import tasks
import server/scenarios { move_clock, start }
import ../samples { Field, Plot }
import ./scene {
  liters, restart_after_power_loss, restart_with, send, with_fields_file, with_levels, with_plots,
}

with scenarios

// Two fields that never lose any water. A pulse is 1,000 liters.
fn dry_and_wet_json(start_date: Str = "2027-06-01") -> Text {
  fields = [
    Field { name: "dry", start_percent: 10, start: start_date }.with_small_pulses(),
    Field { name: "wet", start_percent: 60, start: start_date }.with_small_pulses(),
  ]
  samples.fields_json(fields, usual_ration: 10_000, evaporation_mm: 0)
}

// The scene begins on 4 June. The dry block has had the whole ration for three days, and its valve
// has reported 0 for the first two.
fn after_three_plans(scene: fn()) {
  with_fields_file(dry_and_wet_json(), () => {
    for day, report in ["", " 2027-06-01=0", " 2027-06-02=0"] {
      expect liters("dry 2027-06-0{1 + day}{report}") == 10_000
      expect liters("wet 2027-06-0{1 + day}") == 0
      move_clock(24h)
    }

    scene()
  })
}

// The scene begins later that day, once the valve has reported a third 0 and both have their plans.
fn with_stuck_valve(scene: fn()) {
  after_three_plans(() => {
    expect send("ASK dry 2027-06-04 2027-06-03=0")
      == "PLAN 2027-06-04 liters=1000 pulses=1 open=600 last=600 rest=300"
    expect liters("wet 2027-06-04") == 9_000
    scene()
  })
}

// ## When a valve is stuck

test "a day has failed if its total is under a tenth of its plan" {
  (total, expected) = each((999, 1_000), (1_000, 10_000))
  after_three_plans(() => {
    expect liters("dry 2027-06-04 2027-06-03={total}") == expected
  })
}

test "a failed day counts once however often it's reported, and not until it's over" {
  after_three_plans(() => {
    for _ in 0..3 {
      expect liters("dry 2027-06-04 2027-06-02=0 2027-06-02=0 2027-06-04=0") == 10_000
    }

    move_clock(24h)
    expect liters("dry 2027-06-05") == 10_000
  })
}

test "only the last 14 days count against a valve" {
  (day, expected) = each((15, 1_000), (16, 10_000))
  after_three_plans(() => {
    move_clock(24h * (day - 4))
    expect liters("dry 2027-06-{day} 2027-06-03=0") == expected
  })
}

test "days from before a block's start don't count against its valve" {
  with_stuck_valve(() => {
    restart_with(dry_and_wet_json("2027-06-03"))
    move_clock(24h)
    expect liters("dry 2027-06-05 2027-06-04=0") == 10_000
  })
}

test "a day without a plan or a report is skipped, and doesn't clear a valve" {
  with_stuck_valve(() => {
    expect send("RATION 2027-06-05 1 0") == "OK"
    move_clock(24h)
    expect liters("dry 2027-06-05") == 0
    move_clock(24h)
    expect liters("dry 2027-06-06 2027-06-05=0") == 1_000
  })
}

test "one good day ends a valve's trials" {
  with_stuck_valve(() => {
    move_clock(24h)
    expect liters("dry 2027-06-05 2027-06-04=1000") == 10_000
    expect liters("wet 2027-06-05") == 0
    expect send("STATUS dry")
      == "BLOCK 2027-06-05 stage=growth water=11000 room=89000 layers=11 missing=4 first_missing=2027-06-01"
  })
}

test "a late, higher total clears a valve, though not the trial that it has had today" {
  with_stuck_valve(() => {
    expect liters("dry 2027-06-04 2027-06-02=10000") == 1_000
    expect send("STATUS dry").ends_with(" first_missing=2027-06-01")
    move_clock(24h)
    expect liters("dry 2027-06-05 2027-06-04=0") == 10_000
  })
}

test "the office is told of a stuck valve, until its failed days are too old" {
  with_stuck_valve(() => {
    for _ in 0..2 {
      expect send("STATUS dry")
        == "BLOCK 2027-06-04 stage=growth water=10000 room=90000 layers=10 missing=3 first_missing=2027-06-01 valve=stuck"
      expect send("STATUS wet").ends_with(" first_missing=2027-06-01")
      restart_after_power_loss()
    }

    for day in 1..=3 { expect send("WEATHER 2027-06-0{day} 1 0 0") == "OK" }
    expect send("STATUS dry").ends_with(" missing=0 valve=stuck")
    move_clock(24h * 11)
    expect send("STATUS dry").ends_with(" valve=stuck")
    move_clock(24h)
    expect send("STATUS dry").ends_with(" first_missing=2027-06-04")
  })
}

// ## Its trial

test "a stuck valve gets one pulse, and no more is held for it, even after a restart" {
  with_stuck_valve(() => {
    restart_after_power_loss()
    move_clock(24h)
    expect liters("wet 2027-06-05 2027-06-04=9000") == 9_000
    expect liters("dry 2027-06-05 2027-06-04=0") == 1_000
  })
}

test "water is held for a valve until it has reported its third failed day" {
  after_three_plans(() => {
    expect liters("wet 2027-06-04") == 0
    expect liters("dry 2027-06-04 2027-06-03=0") == 1_000
  })
}

test "a trial is limited by the ration" {
  after_three_plans(() => {
    expect send("RATION 2027-06-04 1 400") == "OK"
    expect send("ASK dry 2027-06-04 2027-06-03=0")
      == "PLAN 2027-06-04 liters=400 pulses=1 open=240 last=240 rest=300"
    expect liters("wet 2027-06-04") == 0
  })
}

test "a valve that turns out to be stuck after its first plan is told only the rest of a trial" {
  after_three_plans(() => {
    expect liters("dry 2027-06-04") == 10_000
    expect liters("dry 2027-06-04 2027-06-03=0") == 1_000
    expect liters("dry 2027-06-04 2027-06-04=300") == 700

    // It may have acted on the first reply, so those liters aren't passed on.
    expect liters("wet 2027-06-04") == 0
  })
}

test "a stuck valve gets a trial only while its block is filling" {
  with_levels(() => {
    expect liters("east 2027-06-01") == 25_000
    for days_past, expected in [30_000, 35_000, 1_000] {
      move_clock(24h)
      expect liters("east 2027-06-0{2 + days_past} 2027-06-0{1 + days_past}=0") == expected
    }

    expect send("STATUS east").ends_with(" begin=60 fill=80 filling=yes valve=stuck")
    expect send("LEVELS east 2027-06-05 1 0 0") == "OK"
    move_clock(24h)
    expect liters("east 2027-06-05 2027-06-04=0") == 0
    expect send("STATUS east").ends_with(" begin=0 fill=0 filling=no valve=stuck")
  })
}

test "a trial of under a second is no water, until the failed days are too old" {
  // The longest pulse is one second, which is 19.4 liters.
  plot = Plot { name: "fast", start_percent: 0, area: 10, wetted: 10, flow: 70_000 }
  with_plots([plot], () => {
    for day in 1..=16 {
      report: Text = if day == 1 { "" } else { " 2027-07-{(day - 1).zero_pad(2)}=0" }
      expected = if 4 <= day <= 15 { 0 } else { 467 }
      expect liters("fast 2027-07-{day.zero_pad(2)}{report}") == expected
      move_clock(24h)
    }
  })
}

test "a stuck valve and another that ask at once share the ration" {
  with_stuck_valve(() => {
    move_clock(24h)
    requests = ["wet 2027-06-05", "dry 2027-06-05 2027-06-04=0", "dry 2027-06-05 2027-06-04=0"]
    plans = simulate(only: [], () => tasks.map_index(3, i => liters(requests[i], "valve-{i}")))
    expect plans == [9_000, 1_000, 1_000]
  })
}
