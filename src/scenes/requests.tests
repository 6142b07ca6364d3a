// Which requests are answered, and where the day begins.
import server/scenarios { move_clock }
import ../samples { east }
import ./scene { liters, send, with_even_plots, with_fields }

with scenarios

test "a bad request is refused, and anything else gets no reply" {
  with_even_plots(() => {
    for arguments in [
      "",
      "2027-02-30 1 0 5",
      "2027-06-30 0 0 5",
      "2027-06-30 1 -1 5",
      "2027-06-30 1 0 50.001",
      "2027-06-30 1 0.0001 5",
      "2027-06-30 1 0 5 6",
    ] {
      expect send("WEATHER {arguments}") == "ERR malformed"
    }

    expect send("ERR malformed") == ""
  })
}

test "a datagram may have 1,200 bytes, and no more" {
  with_fields([east], () => {
    // The tag and its space take 65.
    expect send("STATUS east".pad_end(1_200 - 65)).starts_with("BLOCK 2027-06-01 ")
    expect send("STATUS east".pad_end(1_201 - 65)) == ""
  })
}

test "a block has no balance unless it's in the orchard and has started" {
  with_even_plots(() => {
    expect send("STATUS swamp") == "ERR unknown_block"
    move_clock(-24h * 4)
    expect send("STATUS wet") == "ERR not_started"
  })
}

test "the day begins at the orchard's own midnight" {
  with_even_plots(() => {
    move_clock(16h + 59m)
    expect send("WEATHER 2027-07-02 1 0 5") == "ERR future"
    move_clock(1m)
    expect send("WEATHER 2027-07-02 1 0 5") == "OK"
    expect send("STATUS wet").starts_with("BLOCK 2027-07-02 ")
  })
}

test "once the clock is put back, the later days are in the future again" {
  with_fields([east], () => {
    move_clock(24h * 2)
    expect liters("east 2027-06-03 2027-06-02=1000") == 36_000
    move_clock(-24h * 2)
    expect send("ASK east 2027-06-01 2027-06-02=1000") == "ERR future"
    expect send("STATUS east").contains(" water=55000 ")
    expect liters("east 2027-06-01") == 36_000
  })
}
