// Whatever the server has answered survives a crash, a power loss or a failing disk.
import tasks
import server/scenarios { set_disk_fault }
import ./scene { liters, restart_after_power_loss, send, with_even_plots, with_levels }

with scenarios

// Sends a request while something fails. Its sender may give up on a datagram that's only late, so
// this then gives the server time to finish with that.
fn send_under_faults(request: Str, client: Str) -> Text {
  reply = simulate(() => send(request, client))
  scenarios.wait(1s)
  reply
}

test "a confirmed reading survives a power failure, and one that can't be saved isn't confirmed" {
  with_even_plots(() => {
    expect send("WEATHER 2027-06-30 2 0 5") == "OK"
    restart_after_power_loss()
    expect send("WEATHER 2027-06-30 1 0 5") == "ERR stale 2"

    set_disk_fault(:full)
    expect send("WEATHER 2027-06-30 3 0 5") == "ERR down"
  })
}

test "a repeat of a saved request needs nothing written" {
  with_even_plots(() => {
    request = each(
      "WEATHER 2027-06-30 1 0 5",
      "RATION 2027-07-01 1 9000",
      "LEVELS dry 2027-07-01 1 60 80",
      "ASK dry 2027-07-01 2027-06-30=300",
    )
    reply = send(request)
    set_disk_fault(:full)
    expect send(request) == reply and not reply.starts_with("ERR")
    expect send("RATION 2027-07-02 1 0") == "ERR down"
  })
}

// This runs many times, each with a different fault inside `simulate`: a crash, a power loss, a
// full disk or a failed sync, at each write and sync in turn.
test "whatever fails, a plan that was sent is kept, and a retry's delivery is counted once" {
  with_even_plots(() => {
    expect send("RATION 2027-07-01 1 9000") == "OK"
    request = "dry 2027-07-01 2027-06-30=300"

    // The valve has a socket of its own, since its reply may come after it has given up.
    reply = send_under_faults("ASK {request}", "valve")

    // This is refused just when the plan was saved.
    cut = send("RATION 2027-07-01 2 1000")
    was_saved = cut == "ERR planned 1700"
    expect was_saved or (cut == "OK" and not reply.starts_with("PLAN"))
    expect send("STATUS dry").contains(if was_saved { " room=1700 " } else { " room=2000 " })

    expect liters(request) == if was_saved { 1_700 } else { 1_000 }
    restart_after_power_loss()
    expect send("STATUS dry").contains(" room=1700 ")
  })
}

test "whatever fails, a confirmed reading is kept, and the next plan follows the diary" {
  with_even_plots(() => {
    // This makes the server remember every block's morning.
    expect liters("dry 2027-07-01") == 2_000
    reply = send_under_faults("WEATHER 2027-06-30 1 6 4", "office")

    was_saved = send("STATUS wet").contains(" missing=2 ")
    expect was_saved or reply != "OK"
    expect liters("wet 2027-07-01") == if was_saved { 700 } else { 1_000 }
    restart_after_power_loss()
    expect liters("damp 2027-07-01") == if was_saved { 1_200 } else { 1_500 }
  })
}

// The later copy has nothing to write, but its reply still has to wait for the earlier one's save.
test "whatever fails, a request whose copy was answered is kept" {
  with_even_plots(() => {
    request = each("WEATHER 2027-06-30 1 6 4", "ASK dry 2027-07-01 2027-06-30=300")
    replies = simulate(() => tasks.map_index(2, i => send(request, "caller-{i}")))
    restart_after_power_loss()
    was_saved = send("STATUS dry").contains(" room=1700 ")
    expect was_saved or replies.all(reply => reply[..] is "" | "ERR down")
  })
}

test "whatever fails, a confirmed ration is kept to" {
  with_even_plots(() => {
    reply = send_under_faults("RATION 2027-07-01 1 2100", "office")

    planned = liters("damp 2027-07-01")
    was_saved = planned == 100
    expect was_saved or (planned == 1_500 and reply != "OK")
    restart_after_power_loss()
    expect liters("wet 2027-07-01") == if was_saved { 0 } else { 1_000 }
  })
}

test "whatever fails, confirmed levels are kept, and the next plan follows them" {
  with_levels(() => {
    // This makes the server remember every block's morning.
    expect liters("west 2027-06-01") == 0
    reply = send_under_faults("LEVELS east 2027-06-01 1 60 70", "office")

    was_saved = send("STATUS east").contains(" fill=70 ")
    expect was_saved or reply != "OK"
    expect liters("east 2027-06-01") == if was_saved { 15_000 } else { 25_000 }
    restart_after_power_loss()
    expect send("STATUS east").contains(" fill=70 ") == was_saved
  })
}
