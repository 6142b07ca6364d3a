// The day's ration, which its plans never exceed.
import tasks
import server/scenarios { move_clock }
import ../samples
import ./scene { liters, restart_after_power_loss, restart_with, send, with_even_plots }

with scenarios

test "a ration can't be cut below what's been planned, or set for a day that's over" {
  with_even_plots(() => {
    expect liters("dry 2027-07-01") == 2_000
    expect send("RATION 2027-07-01 1 1999") == "ERR planned 2000"
    for _ in 0..2 { expect send("RATION 2027-07-01 2 2100") == "OK" }
    expect send("RATION 2027-07-01 1 9000") == "ERR stale 2"
    expect send("RATION 2027-07-01 2 9000") == "ERR stale 2"
    expect send("RATION 2027-06-30 1 9000") == "ERR past"
    expect liters("damp 2027-07-01") == 100
  })
}

test "a ration is for its own day alone, and the others have the usual one" {
  with_even_plots(() => {
    expect send("RATION 2027-07-02 1 70") == "OK"
    for days_past, expected in [1_000, 70, 930] {
      expect liters("wet 2027-07-0{1 + days_past}") == expected
      for name in ["damp", "dry"] { _ = liters("{name} 2027-07-0{1 + days_past}") }
      move_clock(24h)
    }
  })
}

test "a new orchard file doesn't change the ration of a day that has plans" {
  with_even_plots(() => {
    expect liters("dry 2027-07-01") == 2_000
    restart_with(samples.plots_json(samples.even_plots, usual_ration: 10))
    expect liters("damp 2027-07-01") == 1_500
    move_clock(24h)
    expect liters("wet 2027-07-02") == 10
  })
}

test "water from before a block's first plan makes it wetter, and takes none of the ration" {
  with_even_plots(() => {
    expect send("RATION 2027-07-01 1 2550") == "OK"
    expect liters("dry 2027-07-01 2027-07-01=1900") == 50
    expect send("RATION 2027-07-01 2 0") == "ERR planned 50"
    expect liters("damp 2027-07-01") == 1_500
    expect liters("wet 2027-07-01") == 1_000

    // The plan is on top of that water, for a valve that restarts and for the balance.
    restart_after_power_loss()
    expect liters("dry 2027-07-01 2027-07-01=1920") == 30
    move_clock(24h)
    expect send("STATUS dry").contains(" room=550 ")
  })
}

// ## Requests that arrive together

test "valves that ask at once share the ration, and so do copies of a request" {
  with_even_plots(() => {
    expect send("RATION 2027-07-01 1 4000") == "OK"
    names = ["wet", "damp", "dry", "damp"]
    plans = simulate(
      only: [],
      () => tasks.map_index(4, i => liters("{names[i]} 2027-07-01", "valve-{i}")),
    )
    expect plans == [500, 1_500, 2_000, 1_500]
  })
}

test "a plan and a cut in the ration that arrive together don't both go through" {
  with_even_plots(() => {
    requests = ["ASK dry 2027-07-01", "RATION 2027-07-01 1 300", "WEATHER 2027-06-30 1 6 4"]
    replies = simulate(only: [], () => tasks.map_index(3, i => send(requests[i], "caller-{i}")))
    outcome = "{replies[0].words().list()[2]}, {replies[1]}, {replies[2]}"
    expect outcome[..] is "liters=300, OK, OK" | "liters=2000, ERR planned 2000, OK"
      | "liters=1700, ERR planned 1700, OK"
    expect liters("wet 2027-07-01") == if replies[1] == "OK" { 0 } else { 700 }
  })
}
