// Which requests are answered, and where the day begins.
import server/scenarios { move_clock }
import ./scene { send, with_even_plots }

with scenarios

test "a bad request is refused, and anything else gets no reply" {
  with_even_plots(() => {
    for arguments in [
      "",
      "2027-02-30 1 0 5",
      "2027-06-30 0 0 5",
      "2027-06-30 1 -1 5",
      "2027-06-30 1 0 50.001",
      "2027-06-30 1 0.0001 5",
      "2027-06-30 1 0 5 6",
    ] {
      expect send("WEATHER {arguments}") == "ERR malformed"
    }

    expect send("ERR malformed") == ""
  })
}

test "a block has no balance unless it's in the orchard and has started" {
  with_even_plots(() => {
    expect send("STATUS swamp") == "ERR unknown_block"
    move_clock(-24h * 4)
    expect send("STATUS wet") == "ERR not_started"
  })
}

test "the day begins at the orchard's own midnight" {
  with_even_plots(() => {
    move_clock(16h + 59m)
    expect send("WEATHER 2027-07-02 1 0 5") == "ERR future"
    move_clock(1m)
    expect send("WEATHER 2027-07-02 1 0 5") == "OK"
    expect send("STATUS wet").starts_with("BLOCK 2027-07-02 ")
  })
}
