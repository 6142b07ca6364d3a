// Starting and stopping the server. The scenes for each of its rules are in scenes/.
import server/scenarios { checkpoint, send_sigterm }
import ./samples { Plot }
import ./scenes/scene { liters, office_key, refusal_to_start, restart_with, send, with_even_plots }

with scenarios

test "the server doesn't start with a short key or a bad orchard file" {
  (key, named) = each(("short", "WATER_KEY"), (office_key, "orchard.json"))
  expect refusal_to_start(key, "[]").contains(named)
}

test "editing a block recalculates its past, unless its start moves too" {
  (first_day, room) = each((0, 2_000), (3, 0))
  with_even_plots(() => {
    expect send("STATUS wet").contains(" room=1000 ")
    expect liters("damp 2027-07-01") == 1_500
    plot = Plot { name: "wet", start_percent: 100, area: 200, first_day }
    restart_with(samples.plots_json([plot]))
    expect send("STATUS wet").contains(" room={room} ")
    expect liters("wet 2027-07-01") == room
  })
}

test "a shutdown is clean" {
  with_even_plots(() => {
    since = checkpoint()
    send_sigterm()
    expect since.exit_codes() == [0]
  })
}
