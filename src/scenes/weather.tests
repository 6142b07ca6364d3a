// Readings, and what they do to the balance.
import server/scenarios
import ../samples { east }
import ./scene { send, with_even_plots, with_fields }

with scenarios

test "a weather reading can be repeated or corrected, but an old one doesn't come back" {
  with_even_plots(() => {
    expect send("WEATHER 2027-06-30 1 0 5.2") == "OK"
    expect send("WEATHER 2027-06-30 1 0 5.2") == "OK"
    expect send("WEATHER 2027-06-30 1 3 5.2") == "ERR stale 1"
    expect send("WEATHER 2027-06-30 2 3 5.2") == "OK"
    expect send("WEATHER 2027-06-30 1 0 5.2") == "ERR stale 2"
  })
}

test "the balance corrects itself as missing weather turns up" {
  with_even_plots(() => {
    expect send("STATUS wet")
      == "BLOCK 2027-07-01 stage=fruit water=4000 room=1000 layers=80,80 missing=3 first_missing=2027-06-28"
    expect send("WEATHER 2027-06-30 1 0 6") == "OK"
    expect send("WEATHER 2027-06-28 1 0 2") == "OK"
    expect send("STATUS wet")
      == "BLOCK 2027-07-01 stage=fruit water=3900 room=1100 layers=78,78 missing=1 first_missing=2027-06-29"
    expect send("WEATHER 2027-06-29 1 1 3") == "OK"
    expect send("STATUS wet")
      == "BLOCK 2027-07-01 stage=fruit water=4050 room=950 layers=81,80 missing=0"
  })
}

test "weather is taken for today, but not for tomorrow" {
  with_even_plots(() => {
    expect send("WEATHER 2027-07-01 1 0 5") == "OK"
    expect send("WEATHER 2027-07-02 1 0 5") == "ERR future"
  })
}

test "a day may have 2,000 mm of rain and 50 of evaporation, and no more rain" {
  with_fields([east], () => {
    expect send("WEATHER 2027-06-01 1 2000.001 50") == "ERR malformed"
    expect send("WEATHER 2027-06-01 1 2000 50") == "OK"
  })
}
