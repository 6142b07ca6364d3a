// The two levels that a block is watered between.
import tasks
import server/scenarios { move_clock }
import ../samples { east, Field, min_pulse_east, south, Stage, west }
import ./scene {
  growth, liters, office_key, refusal_to_start, restart_after_power_loss, ripening, send,
  with_fields, with_levels,
}

with scenarios

// ## When a block is filling

test "a block is filled once it's under its stage's begin level, and then left to dry" {
  with_levels(() => {
    expect liters("west 2027-06-01") == 0
    expect send("ASK east 2027-06-01")
      == "PLAN 2027-06-01 liters=25000 pulses=25 open=600 last=600 rest=300"
    expect send("STATUS east")
      == "BLOCK 2027-06-01 stage=growth water=55000 room=45000 layers=55 missing=0 begin=60 fill=80 filling=yes"
    for day in 2..=7 {
      move_clock(24h)
      if day == 6 {
        expect send("STATUS east").ends_with(" begin=55 fill=55 filling=no")
      }

      expect liters("east 2027-06-0{day}") == if day == 7 { 5_000 } else { 0 }
    }
  })
}

test "a block that starts just at its begin level isn't filling, though its sizes aren't round" {
  (begin, filling, expected) = each((55, "no", 0), (56, "yes", 15_996))
  uneven = Field { ..min_pulse_east, wetted: 999, depth_mm: 305, holds_percent: 15 }
  with_fields([uneven, west, south], () => {
    expect send("LEVELS east 2027-06-01 1 {begin} 90") == "OK"
    expect send("STATUS east").ends_with(
      " water=25137 room=20566 layers=55 missing=0 begin={begin} fill=90 filling={filling}"
    )
    expect liters("east 2027-06-01") == expected
  })
}

test "today's rain counts toward the begin level, to the last drop" {
  (rain, filling, expected) = each(("5", "no", 0), ("4.999", "yes", 20_000))
  with_levels(() => {
    expect send("WEATHER 2027-06-01 1 {rain} 5") == "OK"
    expect send("STATUS east").ends_with(" filling={filling}")
    expect liters("east 2027-06-01") == expected
  })
}

test "water that's reported for today comes off the need, but doesn't stop the filling" {
  with_levels(() => { expect liters("east 2027-06-01 2027-06-01=10000") == 15_000 })
}

test "a block that the ration left short goes on filling, in its turn by dryness" {
  with_levels(() => {
    expect send("RATION 2027-06-01 1 20000") == "OK" and send("RATION 2027-06-02 1 30000") == "OK"
    expect liters("east 2027-06-01") == 20_000
    move_clock(24h)
    expect liters("east 2027-06-02") == 5_000
    expect liters("west 2027-06-02") == 25_000
    move_clock(24h)
    restart_after_power_loss()
    expect liters("east 2027-06-03") == 10_000
    expect liters("west 2027-06-03") == 0
  })
}

test "a day is unfinished if it ends more than a pulse short of its fill level" {
  (total, expected) = each((24_000, 0), (23_999, 6_000))
  with_levels(() => {
    expect liters("east 2027-06-01") == 25_000
    move_clock(24h)
    expect liters("east 2027-06-02 2027-06-01={total}") == expected
  })
}

test "a late total can finish a day that seemed unfinished" {
  with_levels(() => {
    expect liters("east 2027-06-01") == 25_000
    move_clock(24h)
    expect liters("east 2027-06-02 2027-06-01=20000") == 10_000
    expect liters("east 2027-06-02 2027-06-01=24000") == 0
  })
}

test "late rain can show that a block was never filling" {
  with_levels(() => {
    expect send("RATION 2027-06-01 1 10000") == "OK"
    expect liters("east 2027-06-01") == 10_000
    move_clock(24h)
    expect send("STATUS east").ends_with(" filling=yes")
    expect send("WEATHER 2027-06-01 1 5 5") == "OK"
    expect send("STATUS east")
      == "BLOCK 2027-06-02 stage=growth water=65000 room=35000 layers=65 missing=0 begin=60 fill=80 filling=no"
    expect liters("east 2027-06-02") == 0
  })
}

// ## The office's LEVELS

test "new levels can shrink today's later replies, but never take them past the first" {
  with_levels(() => {
    request = "east 2027-06-01 2027-06-01=10000"
    expect liters("east 2027-06-01") == 25_000
    expect liters(request) == 15_000
    expect send("LEVELS east 2027-06-01 1 60 70") == "OK"
    expect liters(request) == 5_000

    // The liters that were saved are still charged to the ration.
    expect send("RATION 2027-06-01 1 0") == "ERR planned 25000"
    expect send("LEVELS east 2027-06-01 2 100 100") == "OK"
    expect liters(request) == 15_000
    expect send("STATUS east").ends_with(" missing=0")
  })
}

test "no water is held for a paused block, and its levels go by their dates, even after a restart" {
  with_levels(() => {
    expect send("LEVELS east 2027-06-03 1 crop") == "OK"
    expect send("LEVELS east 2027-06-01 1 0 0") == "OK"
    expect send("RATION 2027-06-02 1 25000") == "OK"
    restart_after_power_loss()
    move_clock(24h)
    expect liters("west 2027-06-02") == 25_000
    expect liters("east 2027-06-02") == 0
    move_clock(24h)
    expect liters("east 2027-06-03") == 35_000
  })
}

test "levels hold through a change of stage, and from before the block's start" {
  with_levels(() => {
    move_clock(-24h * 3)
    expect send("LEVELS east 2027-05-30 1 20 100") == "OK"
    move_clock(24h * 3)
    expect liters("east 2027-06-01") == 0
    move_clock(24h * 5)
    expect send("STATUS east").ends_with(" begin=20 fill=100 filling=no")
    expect send("STATUS west").ends_with(" begin=55 fill=55 filling=yes")
  })
}

test "a pause ends a filling, and other levels carry it on to their own fill level" {
  (levels, expected) = each(("0 0", 0), ("0 75", 10_000))
  with_levels(() => {
    expect send("RATION 2027-06-01 1 20000") == "OK" and send("RATION 2027-06-02 1 0") == "OK"
    expect send("LEVELS east 2027-06-02 1 {levels}") == "OK"
    expect send("LEVELS east 2027-06-03 1 0 75") == "OK"
    expect liters("east 2027-06-01") == 20_000
    move_clock(24h * 2)
    expect liters("east 2027-06-03") == expected
  })
}

test "levels can be repeated or corrected, for each block and date" {
  with_levels(() => {
    move_clock(24h)
    for _ in 0..2 { expect send("LEVELS east 2027-06-02 2 50 70") == "OK" }
    for (arguments, reply) in [
      ("east 2027-06-02 2 crop", "ERR stale 2"),
      ("east 2027-06-02 1 50 70", "ERR stale 2"),
      ("west 2027-06-02 1 crop", "OK"),
      ("east 2027-06-03 1 crop", "OK"),
      ("east 2027-06-01 1 0 0", "ERR past"),
      ("east 2027-06-03 1 80 60", "ERR malformed"),
      ("south 2027-06-03 1 0 0", "ERR unknown_block"),
    ] {
      expect send("LEVELS {arguments}") == reply
    }

    expect send("STATUS east").ends_with(" begin=50 fill=70 filling=yes")

    // Each of these has two faults, and is refused for the first.
    move_clock(24h)
    expect send("LEVELS south 2027-06-01 1 80 60") == "ERR malformed"
    expect send("LEVELS south 2027-06-01 1 0 0") == "ERR unknown_block"
    expect send("LEVELS east 2027-06-02 1 0 0") == "ERR past"
  })
}

test "levels that are repeated once their day is over are refused, and still hold" {
  with_fields([east], () => {
    expect send("LEVELS east 2027-06-01 1 0 0") == "OK"
    move_clock(24h)
    expect send("LEVELS east 2027-06-01 1 0 0") == "ERR past"
    expect liters("east 2027-06-02") == 0
  })
}

test "levels are two whole percents, or the word crop" {
  with_levels(() => {
    for levels in ["", "60", "0 101", "-1 50", "60 70.5", "60 70 80", "crop 70", "Crop"] {
      expect send("LEVELS east 2027-06-01 1 {levels}") == "ERR malformed"
    }

    for arguments in [
      "",
      "East 2027-06-01 1 crop",
      "east 2027-06-31 1 crop",
      "east 2027-06-01 0 crop",
    ] {
      expect send("LEVELS {arguments}") == "ERR malformed"
    }
  })
}

test "levels that arrive together end the same, and a plan among them follows one or the other" {
  with_levels(() => {
    requests = [
      "ASK east 2027-06-01",
      "LEVELS east 2027-06-01 1 0 0",
      "LEVELS east 2027-06-01 2 60 70",
    ]
    replies = simulate(only: [], () => tasks.map_index(3, i => send(requests[i], "caller-{i}")))
    outcome = "{replies[0].words().list()[2]}, {replies[1]}, {replies[2]}"
    expect outcome[..] is "liters=25000, OK, OK" | "liters=25000, ERR stale 2, OK"
      | "liters=15000, OK, OK" | "liters=15000, ERR stale 2, OK" | "liters=0, OK, OK"
    expect send("STATUS east").ends_with(" begin=60 fill=70 filling=yes")
    expect liters("east 2027-06-01") == if outcome.starts_with("liters=0") { 0 } else { 15_000 }
  })
}

// ## In the orchard file

test "the server doesn't start if a stage's begin level is over its fill level" {
  file = samples.fields_json([east, west], stages: [Stage { ..growth, begin: 81 }, ripening])
  expect refusal_to_start(office_key, file).contains("begin_percent over fill_percent")
}
