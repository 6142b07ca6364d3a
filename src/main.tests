// These tests run the real main on a simulated network, disk and clock.
import system
import tasks
import server/scenarios { checkpoint, move_clock, send_sigterm, set_disk_fault, start }
import ./samples { east, Field, Plot, min_pulse_east, south, Stage, west }
import ./scenes/scene {
  exchange, growth, liters, office_key, refusal_to_start, restart_after_power_loss, restart_with,
  ripening, send, tag_for, valve_key, with_even_plots, with_fields, with_fields_file, with_key,
  with_levels, with_plots,
}

with scenarios

// Sends a request while something fails. Its sender may give up on a datagram that's only late, so
// this then gives the server time to finish with that.
fn send_under_faults(request: Str, client: Str) -> Text {
  reply = simulate(() => send(request, client))
  scenarios.wait(1s)
  reply
}

test "editing a block recalculates its past, unless its start moves too" {
  (first_day, room) = each((0, 2_000), (3, 0))
  with_even_plots(() => {
    expect send("STATUS wet").contains(" room=1000 ")
    expect liters("damp 2027-07-01") == 1_500
    plot = Plot { name: "wet", start_percent: 100, area: 200, first_day }
    restart_with(samples.plots_json([plot]))
    expect send("STATUS wet").contains(" room={room} ")
    expect liters("wet 2027-07-01") == room
  })
}

// Two fields that never lose any water. A pulse is 1,000 liters.
fn dry_and_wet_json(start_date: Str = "2027-06-01") -> Text {
  fields = [
    Field { name: "dry", start_percent: 10, start: start_date }.with_small_pulses(),
    Field { name: "wet", start_percent: 60, start: start_date }.with_small_pulses(),
  ]
  samples.fields_json(fields, usual_ration: 10_000, evaporation_mm: 0)
}

// The scene begins on 4 June. The dry block has had the whole ration for three days, and its valve
// has reported 0 for the first two.
fn after_three_plans(scene: fn()) {
  with_fields_file(dry_and_wet_json(), () => {
    for day, report in ["", " 2027-06-01=0", " 2027-06-02=0"] {
      expect liters("dry 2027-06-0{1 + day}{report}") == 10_000
      expect liters("wet 2027-06-0{1 + day}") == 0
      move_clock(24h)
    }

    scene()
  })
}

// The scene begins later that day, once the valve has reported a third 0 and both have their plans.
fn with_stuck_valve(scene: fn()) {
  after_three_plans(() => {
    expect send("ASK dry 2027-06-04 2027-06-03=0")
      == "PLAN 2027-06-04 liters=1000 pulses=1 open=600 last=600 rest=300"
    expect liters("wet 2027-06-04") == 9_000
    scene()
  })
}

test "a stuck valve gets one pulse, and no more is held for it, even after a restart" {
  with_stuck_valve(() => {
    restart_after_power_loss()
    move_clock(24h)
    expect liters("wet 2027-06-05 2027-06-04=9000") == 9_000
    expect liters("dry 2027-06-05 2027-06-04=0") == 1_000
  })
}

test "the office is told of a stuck valve, until its failed days are too old" {
  with_stuck_valve(() => {
    for _ in 0..2 {
      expect send("STATUS dry")
        == "BLOCK 2027-06-04 stage=growth water=10000 room=90000 layers=10 missing=3 first_missing=2027-06-01 valve=stuck"
      expect send("STATUS wet").ends_with(" first_missing=2027-06-01")
      restart_after_power_loss()
    }

    for day in 1..=3 { expect send("WEATHER 2027-06-0{day} 1 0 0") == "OK" }
    expect send("STATUS dry").ends_with(" missing=0 valve=stuck")
    move_clock(24h * 11)
    expect send("STATUS dry").ends_with(" valve=stuck")
    move_clock(24h)
    expect send("STATUS dry").ends_with(" first_missing=2027-06-04")
  })
}

test "one good day ends a valve's trials" {
  with_stuck_valve(() => {
    move_clock(24h)
    expect liters("dry 2027-06-05 2027-06-04=1000") == 10_000
    expect liters("wet 2027-06-05") == 0
    expect send("STATUS dry")
      == "BLOCK 2027-06-05 stage=growth water=11000 room=89000 layers=11 missing=4 first_missing=2027-06-01"
  })
}

test "a day has failed if its total is under a tenth of its plan" {
  (total, expected) = each((999, 1_000), (1_000, 10_000))
  after_three_plans(() => {
    expect liters("dry 2027-06-04 2027-06-03={total}") == expected
  })
}

test "a late, higher total clears a valve, though not the trial that it has had today" {
  with_stuck_valve(() => {
    expect liters("dry 2027-06-04 2027-06-02=10000") == 1_000
    expect send("STATUS dry").ends_with(" first_missing=2027-06-01")
    move_clock(24h)
    expect liters("dry 2027-06-05 2027-06-04=0") == 10_000
  })
}

test "water is held for a valve until it has reported its third failed day" {
  after_three_plans(() => {
    expect liters("wet 2027-06-04") == 0
    expect liters("dry 2027-06-04 2027-06-03=0") == 1_000
  })
}

test "only the last 14 days count against a valve" {
  (day, expected) = each((15, 1_000), (16, 10_000))
  after_three_plans(() => {
    move_clock(24h * (day - 4))
    expect liters("dry 2027-06-{day} 2027-06-03=0") == expected
  })
}

test "days from before a block's start don't count against its valve" {
  with_stuck_valve(() => {
    restart_with(dry_and_wet_json("2027-06-03"))
    move_clock(24h)
    expect liters("dry 2027-06-05 2027-06-04=0") == 10_000
  })
}

test "a trial is limited by the ration" {
  after_three_plans(() => {
    expect send("RATION 2027-06-04 1 400") == "OK"
    expect send("ASK dry 2027-06-04 2027-06-03=0")
      == "PLAN 2027-06-04 liters=400 pulses=1 open=240 last=240 rest=300"
    expect liters("wet 2027-06-04") == 0
  })
}

test "a day without a plan or a report is skipped, and doesn't clear a valve" {
  with_stuck_valve(() => {
    expect send("RATION 2027-06-05 1 0") == "OK"
    move_clock(24h)
    expect liters("dry 2027-06-05") == 0
    move_clock(24h)
    expect liters("dry 2027-06-06 2027-06-05=0") == 1_000
  })
}

test "a trial of under a second is no water, until the failed days are too old" {
  // The longest pulse is one second, which is 19.4 liters.
  plot = Plot { name: "fast", start_percent: 0, area: 10, wetted: 10, flow: 70_000 }
  with_plots([plot], () => {
    for day in 1..=16 {
      report: Text = if day == 1 { "" } else { " 2027-07-{(day - 1).zero_pad(2)}=0" }
      expected = if 4 <= day <= 15 { 0 } else { 467 }
      expect liters("fast 2027-07-{day.zero_pad(2)}{report}") == expected
      move_clock(24h)
    }
  })
}

test "a failed day counts once however often it's reported, and not until it's over" {
  after_three_plans(() => {
    for _ in 0..3 {
      expect liters("dry 2027-06-04 2027-06-02=0 2027-06-02=0 2027-06-04=0") == 10_000
    }

    move_clock(24h)
    expect liters("dry 2027-06-05") == 10_000
  })
}

test "a valve that turns out to be stuck after its first plan is told only the rest of a trial" {
  after_three_plans(() => {
    expect liters("dry 2027-06-04") == 10_000
    expect liters("dry 2027-06-04 2027-06-03=0") == 1_000
    expect liters("dry 2027-06-04 2027-06-04=300") == 700

    // It may have acted on the first reply, so those liters aren't passed on.
    expect liters("wet 2027-06-04") == 0
  })
}

test "a stuck valve and another that ask at once share the ration" {
  with_stuck_valve(() => {
    move_clock(24h)
    requests = ["wet 2027-06-05", "dry 2027-06-05 2027-06-04=0", "dry 2027-06-05 2027-06-04=0"]
    plans = simulate(only: [], () => tasks.map_index(3, i => liters(requests[i], "valve-{i}")))
    expect plans == [9_000, 1_000, 1_000]
  })
}

test "a block is filled once it's under its stage's begin level, and then left to dry" {
  with_levels(() => {
    expect liters("west 2027-06-01") == 0
    expect send("ASK east 2027-06-01")
      == "PLAN 2027-06-01 liters=25000 pulses=25 open=600 last=600 rest=300"
    expect send("STATUS east")
      == "BLOCK 2027-06-01 stage=growth water=55000 room=45000 layers=55 missing=0 begin=60 fill=80 filling=yes"
    for day in 2..=7 {
      move_clock(24h)
      if day == 6 {
        expect send("STATUS east").ends_with(" begin=55 fill=55 filling=no")
      }

      expect liters("east 2027-06-0{day}") == if day == 7 { 5_000 } else { 0 }
    }
  })
}

test "a block that the ration left short goes on filling, in its turn by dryness" {
  with_levels(() => {
    expect send("RATION 2027-06-01 1 20000") == "OK" and send("RATION 2027-06-02 1 30000") == "OK"
    expect liters("east 2027-06-01") == 20_000
    move_clock(24h)
    expect liters("east 2027-06-02") == 5_000
    expect liters("west 2027-06-02") == 25_000
    move_clock(24h)
    restart_after_power_loss()
    expect liters("east 2027-06-03") == 10_000
    expect liters("west 2027-06-03") == 0
  })
}

test "a day is unfinished if it ends more than a pulse short of its fill level" {
  (total, expected) = each((24_000, 0), (23_999, 6_000))
  with_levels(() => {
    expect liters("east 2027-06-01") == 25_000
    move_clock(24h)
    expect liters("east 2027-06-02 2027-06-01={total}") == expected
  })
}

test "a late total can finish a day that seemed unfinished" {
  with_levels(() => {
    expect liters("east 2027-06-01") == 25_000
    move_clock(24h)
    expect liters("east 2027-06-02 2027-06-01=20000") == 10_000
    expect liters("east 2027-06-02 2027-06-01=24000") == 0
  })
}

test "late rain can show that a block was never filling" {
  with_levels(() => {
    expect send("RATION 2027-06-01 1 10000") == "OK"
    expect liters("east 2027-06-01") == 10_000
    move_clock(24h)
    expect send("STATUS east").ends_with(" filling=yes")
    expect send("WEATHER 2027-06-01 1 5 5") == "OK"
    expect send("STATUS east")
      == "BLOCK 2027-06-02 stage=growth water=65000 room=35000 layers=65 missing=0 begin=60 fill=80 filling=no"
    expect liters("east 2027-06-02") == 0
  })
}

test "today's rain counts toward the begin level, to the last drop" {
  (rain, filling, expected) = each(("5", "no", 0), ("4.999", "yes", 20_000))
  with_levels(() => {
    expect send("WEATHER 2027-06-01 1 {rain} 5") == "OK"
    expect send("STATUS east").ends_with(" filling={filling}")
    expect liters("east 2027-06-01") == expected
  })
}

test "water that's reported for today comes off the need, but doesn't stop the filling" {
  with_levels(() => { expect liters("east 2027-06-01 2027-06-01=10000") == 15_000 })
}

test "a stuck valve gets a trial only while its block is filling" {
  with_levels(() => {
    expect liters("east 2027-06-01") == 25_000
    for days_past, expected in [30_000, 35_000, 1_000] {
      move_clock(24h)
      expect liters("east 2027-06-0{2 + days_past} 2027-06-0{1 + days_past}=0") == expected
    }

    expect send("STATUS east").ends_with(" begin=60 fill=80 filling=yes valve=stuck")
    expect send("LEVELS east 2027-06-05 1 0 0") == "OK"
    move_clock(24h)
    expect liters("east 2027-06-05 2027-06-04=0") == 0
    expect send("STATUS east").ends_with(" begin=0 fill=0 filling=no valve=stuck")
  })
}

test "new levels can shrink today's later replies, but never take them past the first" {
  with_levels(() => {
    request = "east 2027-06-01 2027-06-01=10000"
    expect liters("east 2027-06-01") == 25_000
    expect liters(request) == 15_000
    expect send("LEVELS east 2027-06-01 1 60 70") == "OK"
    expect liters(request) == 5_000

    // The liters that were saved are still charged to the ration.
    expect send("RATION 2027-06-01 1 0") == "ERR planned 25000"
    expect send("LEVELS east 2027-06-01 2 100 100") == "OK"
    expect liters(request) == 15_000
    expect send("STATUS east").ends_with(" missing=0")
  })
}

test "no water is held for a paused block, and its levels go by their dates, even after a restart" {
  with_levels(() => {
    expect send("LEVELS east 2027-06-03 1 crop") == "OK"
    expect send("LEVELS east 2027-06-01 1 0 0") == "OK"
    expect send("RATION 2027-06-02 1 25000") == "OK"
    restart_after_power_loss()
    move_clock(24h)
    expect liters("west 2027-06-02") == 25_000
    expect liters("east 2027-06-02") == 0
    move_clock(24h)
    expect liters("east 2027-06-03") == 35_000
  })
}

test "levels hold through a change of stage, and from before the block's start" {
  with_levels(() => {
    move_clock(-24h * 3)
    expect send("LEVELS east 2027-05-30 1 20 100") == "OK"
    move_clock(24h * 3)
    expect liters("east 2027-06-01") == 0
    move_clock(24h * 5)
    expect send("STATUS east").ends_with(" begin=20 fill=100 filling=no")
    expect send("STATUS west").ends_with(" begin=55 fill=55 filling=yes")
  })
}

test "a pause ends a filling, and other levels carry it on to their own fill level" {
  (levels, expected) = each(("0 0", 0), ("0 75", 10_000))
  with_levels(() => {
    expect send("RATION 2027-06-01 1 20000") == "OK" and send("RATION 2027-06-02 1 0") == "OK"
    expect send("LEVELS east 2027-06-02 1 {levels}") == "OK"
    expect send("LEVELS east 2027-06-03 1 0 75") == "OK"
    expect liters("east 2027-06-01") == 20_000
    move_clock(24h * 2)
    expect liters("east 2027-06-03") == expected
  })
}

test "levels can be repeated or corrected, for each block and date" {
  with_levels(() => {
    move_clock(24h)
    for _ in 0..2 { expect send("LEVELS east 2027-06-02 2 50 70") == "OK" }
    for (arguments, reply) in [
      ("east 2027-06-02 2 crop", "ERR stale 2"),
      ("east 2027-06-02 1 50 70", "ERR stale 2"),
      ("west 2027-06-02 1 crop", "OK"),
      ("east 2027-06-03 1 crop", "OK"),
      ("east 2027-06-01 1 0 0", "ERR past"),
      ("east 2027-06-03 1 80 60", "ERR malformed"),
      ("south 2027-06-03 1 0 0", "ERR unknown_block"),
    ] {
      expect send("LEVELS {arguments}") == reply
    }

    expect send("STATUS east").ends_with(" begin=50 fill=70 filling=yes")

    // Each of these has two faults, and is refused for the first.
    move_clock(24h)
    expect send("LEVELS south 2027-06-01 1 80 60") == "ERR malformed"
    expect send("LEVELS south 2027-06-01 1 0 0") == "ERR unknown_block"
    expect send("LEVELS east 2027-06-02 1 0 0") == "ERR past"
  })
}

test "levels are two whole percents, or the word crop" {
  with_levels(() => {
    for levels in ["", "60", "0 101", "-1 50", "60 70.5", "60 70 80", "crop 70", "Crop"] {
      expect send("LEVELS east 2027-06-01 1 {levels}") == "ERR malformed"
    }

    for arguments in [
      "",
      "East 2027-06-01 1 crop",
      "east 2027-06-31 1 crop",
      "east 2027-06-01 0 crop",
    ] {
      expect send("LEVELS {arguments}") == "ERR malformed"
    }
  })
}

test "the server doesn't start if a stage's begin level is over its fill level" {
  file = samples.fields_json([east, west], stages: [Stage { ..growth, begin: 81 }, ripening])
  expect refusal_to_start(office_key, file).contains("begin_percent over fill_percent")
}

test "a block that starts just at its begin level isn't filling, though its sizes aren't round" {
  (begin, filling, expected) = each((55, "no", 0), (56, "yes", 15_996))
  uneven = Field { ..min_pulse_east, wetted: 999, depth_mm: 305, holds_percent: 15 }
  with_fields([uneven, west, south], () => {
    expect send("LEVELS east 2027-06-01 1 {begin} 90") == "OK"
    expect send("STATUS east").ends_with(
      " water=25137 room=20566 layers=55 missing=0 begin={begin} fill=90 filling={filling}"
    )
    expect liters("east 2027-06-01") == expected
  })
}

test "a block has no balance unless it's in the orchard and has started" {
  with_even_plots(() => {
    expect send("STATUS swamp") == "ERR unknown_block"
    move_clock(-24h * 4)
    expect send("STATUS wet") == "ERR not_started"
  })
}

test "the day begins at the orchard's own midnight" {
  with_even_plots(() => {
    move_clock(16h + 59m)
    expect send("WEATHER 2027-07-02 1 0 5") == "ERR future"
    move_clock(1m)
    expect send("WEATHER 2027-07-02 1 0 5") == "OK"
    expect send("STATUS wet").starts_with("BLOCK 2027-07-02 ")
  })
}

test "a bad request is refused, and anything else gets no reply" {
  with_even_plots(() => {
    for arguments in [
      "",
      "2027-02-30 1 0 5",
      "2027-06-30 0 0 5",
      "2027-06-30 1 -1 5",
      "2027-06-30 1 0 50.001",
      "2027-06-30 1 0.0001 5",
      "2027-06-30 1 0 5 6",
    ] {
      expect send("WEATHER {arguments}") == "ERR malformed"
    }

    expect send("ERR malformed") == ""
  })
}

test "a confirmed reading survives a power failure, and one that can't be saved isn't confirmed" {
  with_even_plots(() => {
    expect send("WEATHER 2027-06-30 2 0 5") == "OK"
    restart_after_power_loss()
    expect send("WEATHER 2027-06-30 1 0 5") == "ERR stale 2"

    set_disk_fault(:full)
    expect send("WEATHER 2027-06-30 3 0 5") == "ERR down"
  })
}

test "a repeat of a saved request needs nothing written" {
  with_even_plots(() => {
    request = each(
      "WEATHER 2027-06-30 1 0 5",
      "RATION 2027-07-01 1 9000",
      "LEVELS dry 2027-07-01 1 60 80",
      "ASK dry 2027-07-01 2027-06-30=300",
    )
    reply = send(request)
    set_disk_fault(:full)
    expect send(request) == reply and not reply.starts_with("ERR")
    expect send("RATION 2027-07-02 1 0") == "ERR down"
  })
}

// This runs many times, each with a different fault inside `simulate`: a crash, a power loss, a
// full disk or a failed sync, at each write and sync in turn.
test "whatever fails, a plan that was sent is kept, and a retry's delivery is counted once" {
  with_even_plots(() => {
    expect send("RATION 2027-07-01 1 9000") == "OK"
    request = "dry 2027-07-01 2027-06-30=300"

    // The valve has a socket of its own, since its reply may come after it has given up.
    reply = send_under_faults("ASK {request}", "valve")

    // This is refused just when the plan was saved.
    cut = send("RATION 2027-07-01 2 1000")
    was_saved = cut == "ERR planned 1700"
    expect was_saved or (cut == "OK" and not reply.starts_with("PLAN"))
    expect send("STATUS dry").contains(if was_saved { " room=1700 " } else { " room=2000 " })

    expect liters(request) == if was_saved { 1_700 } else { 1_000 }
    restart_after_power_loss()
    expect send("STATUS dry").contains(" room=1700 ")
  })
}

test "whatever fails, a confirmed reading is kept, and the next plan follows the diary" {
  with_even_plots(() => {
    // This makes the server remember every block's morning.
    expect liters("dry 2027-07-01") == 2_000
    reply = send_under_faults("WEATHER 2027-06-30 1 6 4", "office")

    was_saved = send("STATUS wet").contains(" missing=2 ")
    expect was_saved or reply != "OK"
    expect liters("wet 2027-07-01") == if was_saved { 700 } else { 1_000 }
    restart_after_power_loss()
    expect liters("damp 2027-07-01") == if was_saved { 1_200 } else { 1_500 }
  })
}

// The later copy has nothing to write, but its reply still has to wait for the earlier one's save.
test "whatever fails, a request whose copy was answered is kept" {
  with_even_plots(() => {
    request = each("WEATHER 2027-06-30 1 6 4", "ASK dry 2027-07-01 2027-06-30=300")
    replies = simulate(() => tasks.map_index(2, i => send(request, "caller-{i}")))
    restart_after_power_loss()
    was_saved = send("STATUS dry").contains(" room=1700 ")
    expect was_saved or replies.all(reply => reply[..] is "" | "ERR down")
  })
}

test "whatever fails, a confirmed ration is kept to" {
  with_even_plots(() => {
    reply = send_under_faults("RATION 2027-07-01 1 2100", "office")

    planned = liters("damp 2027-07-01")
    was_saved = planned == 100
    expect was_saved or (planned == 1_500 and reply != "OK")
    restart_after_power_loss()
    expect liters("wet 2027-07-01") == if was_saved { 0 } else { 1_000 }
  })
}

test "whatever fails, confirmed levels are kept, and the next plan follows them" {
  with_levels(() => {
    // This makes the server remember every block's morning.
    expect liters("west 2027-06-01") == 0
    reply = send_under_faults("LEVELS east 2027-06-01 1 60 70", "office")

    was_saved = send("STATUS east").contains(" fill=70 ")
    expect was_saved or reply != "OK"
    expect liters("east 2027-06-01") == if was_saved { 15_000 } else { 25_000 }
    restart_after_power_loss()
    expect send("STATUS east").contains(" fill=70 ") == was_saved
  })
}

test "levels that arrive together end the same, and a plan among them follows one or the other" {
  with_levels(() => {
    requests = [
      "ASK east 2027-06-01",
      "LEVELS east 2027-06-01 1 0 0",
      "LEVELS east 2027-06-01 2 60 70",
    ]
    replies = simulate(only: [], () => tasks.map_index(3, i => send(requests[i], "caller-{i}")))
    outcome = "{replies[0].words().list()[2]}, {replies[1]}, {replies[2]}"
    expect outcome[..] is "liters=25000, OK, OK" | "liters=25000, ERR stale 2, OK"
      | "liters=15000, OK, OK" | "liters=15000, ERR stale 2, OK" | "liters=0, OK, OK"
    expect send("STATUS east").ends_with(" begin=60 fill=70 filling=yes")
    expect liters("east 2027-06-01") == if outcome.starts_with("liters=0") { 0 } else { 15_000 }
  })
}

test "a shutdown is clean" {
  with_even_plots(() => {
    since = checkpoint()
    send_sigterm()
    expect since.exit_codes() == [0]
  })
}

test "a request gets no reply and does nothing unless its own sender signed it" {
  with_even_plots(() => {
    ask = "ASK wet 2027-07-01 2027-06-30=900"
    rain = "WEATHER 2027-06-30 1 90 0"
    for datagram in [
      "{ask}",
      " {ask}",
      "{tag_for(valve_key("dry"), ask)} {ask}",
      "{tag_for(valve_key("wet"), ask)}0 {ask}",
      "{tag_for(valve_key("wet"), ask)[..32]} {ask}",
      "{tag_for(valve_key("wet"), ask)} {ask}0",
      "{tag_for(valve_key("wet"), rain)} {rain}",
      "{tag_for("another key", rain)} {rain}",
    ] {
      expect exchange(datagram) == ""
    }

    expect exchange([0xff, ' ', 0]) == ""
    expect liters("wet 2027-07-01") == 1_000
  })
}

test "no command is carried out with a missing or a wrong tag" {
  with_even_plots(() => {
    line = each(
      "ASK wet 2027-07-01 2027-06-30=900",
      "WEATHER 2027-06-30 1 90 0",
      "RATION 2027-07-01 1 0",
      "LEVELS wet 2027-07-01 1 0 0",
      "STATUS wet",
    )
    expect exchange(line) == "" and exchange("{tag_for("another key", line)} {line}") == ""
    expect liters("wet 2027-07-01") == 1_000
  })
}

test "a valve's key is good for no other command or block, however the line is spaced" {
  with_even_plots(() => {
    for line in [
      "STATUS wet",
      "RATION 2027-07-01 1 0",
      "LEVELS wet 2027-07-01 1 0 0",
      "ASK",
      " ASK dry 2027-07-01",
      "ASK  dry 2027-07-01",
      "ASK\tdry wet 2027-07-01",
    ] {
      expect exchange("{tag_for(valve_key("wet"), line)} {line}") == ""
    }
  })
}

// Draws every kind of reply from a server that has this key, and returns their lines. `send` checks
// that a datagram has nothing else but its tag.
fn replies_under(office: Str) -> List<Text> {
  since = checkpoint()
  requests = [
    "ASK wet 2027-07-01 2027-06-30=10",
    "ASK wet 2027-07-02",
    "ASK Wet 2027-07-01",
    "ASK young 2027-07-01",
    "STATUS wet",
    "STATUS swamp",
    "WEATHER 2027-06-30 2 0 5",
    "WEATHER 2027-06-30 1 0 5",
    "WEATHER 2027-07-02 1 0 5",
    "RATION 2027-06-30 1 0",
    "RATION 2027-07-01 1 0",
    "RATION 2027-07-01 1 lots",
    "valve wet",
  ]
  var replies = requests.map(request => send(request, office: office))
  expect send("STATUS wet", office: "someone else's key") == ""
  set_disk_fault(:full)
  replies.push(send("RATION 2027-07-02 1 0", office: office))

  for secret in [office, valve_key("wet", office)] {
    expect not since.was_logged(secret) and scenarios.count_files_containing(secret) == 0
  }

  replies
}

test "no reply's line depends on the key, and no key is logged or saved" {
  key = each(office_key, "quite another secret, and longer")
  plots = [
    Plot { name: "wet", start_percent: 100 },
    Plot { name: "young", start_percent: 100, first_day: 9 },
  ]
  with_key(key, plots, () => {
    expect replies_under(key) == [
      "PLAN 2027-07-01 liters=990 pulses=10 open=600 last=540 rest=1200",
      "ERR wrong_day 2027-07-01",
      "ERR malformed",
      "ERR not_started",
      "BLOCK 2027-07-01 stage=fruit water=4010 room=990 layers=80,80 missing=3 first_missing=2027-06-28",
      "ERR unknown_block",
      "OK",
      "ERR stale 2",
      "ERR future",
      "ERR past",
      "ERR planned 990",
      "ERR malformed",
      "",
      "ERR down",
    ]
  })
}

test "the server doesn't start with a short key or a bad orchard file" {
  (key, named) = each(("short", "WATER_KEY"), (office_key, "orchard.json"))
  expect refusal_to_start(key, "[]").contains(named)
}

type HighByte = u8 where it >= 0x80

// An escape is the valid character that stands for a stray byte in a setting's text.
type KeyPart = word | letter(Char) | escape(HighByte) | stray(HighByte)

fn KeyPart.bytes(self) -> List<u8> {
  match self {
    :word => copy "orchard".bytes
    :letter(char) => copy "{char}".bytes
    :escape(byte) => copy system.decode_file_name([byte]).bytes
    :stray(byte) => [byte]
  }
}

test "the server starts with any key of 16 bytes of UTF-8, and answers to it, and with no other" (
  parts: List<KeyPart>,
) {
  bytes = parts.flat_map(part => part.bytes())
  setting = system.decode_file_name(bytes)
  if bytes.size >= 16 and bytes.utf8() is some(key) {
    with_key(setting, samples.even_plots, () => {
      expect send("STATUS wet", office: key).starts_with("BLOCK ")
      expect send("ASK wet 2027-07-01", office: key).starts_with("PLAN ")
    })
  } else {
    needed = if bytes.utf8() is none { "valid UTF-8" } else { "a secret of at least 16 bytes" }
    expect refusal_to_start(setting, samples.orchard_json)
      == "error: WATER_KEY has to be {needed}\n"
  }
}
