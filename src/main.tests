// Starting and stopping the server. The scenes for each of its rules are in scenes/.
import server/scenarios { checkpoint, move_clock, send_sigterm }
import ./samples { east, Field, Plot }
import ./scenes/scene {
  liters, office_key, refusal_to_start, restart_with, send, with_even_plots, with_fields,
}

with scenarios

test "the server doesn't start with a short key or a bad orchard file" {
  (key, named) = each(("short", "WATER_KEY"), (office_key, "orchard.json"))
  expect refusal_to_start(key, "[]").contains(named)
}

test "editing a block recalculates its past, unless its start moves too" {
  (first_day, room) = each((0, 2_000), (3, 0))
  with_even_plots(() => {
    expect send("STATUS wet").contains(" room=1000 ")
    expect liters("damp 2027-07-01") == 1_500
    plot = Plot { name: "wet", start_percent: 100, area: 200, first_day }
    restart_with(samples.plots_json([plot]))
    expect send("STATUS wet").contains(" room={room} ")
    expect liters("wet 2027-07-01") == room
  })
}

test "renaming a block ends its pause, and its old name brings that back" {
  with_fields([east], () => {
    expect send("LEVELS east 2027-06-01 1 0 0") == "OK"
    expect liters("east 2027-06-01") == 0
    move_clock(24h)
    restart_with(samples.fields_json([Field { ..east, name: "top" }]))
    expect liters("top 2027-06-02") == 36_000
    expect send("STATUS east") == "ERR unknown_block"
    restart_with(samples.fields_json([east]))
    expect send("STATUS east").ends_with(" begin=0 fill=0 filling=no")
  })
}

test "a second server doesn't start on a diary that's in use" {
  with_fields([east], () => {
    second = scenarios.run_command("--listen 127.0.0.1:8091 --orchard orchard.json --data data")
    expect second.exit_code == 3 and second.stdout == ""
    expect send("STATUS east").starts_with("BLOCK 2027-06-01 ")
  })
}

test "a shutdown is clean" {
  with_even_plots(() => {
    since = checkpoint()
    send_sigterm()
    expect since.exit_codes() == [0]
  })
}
