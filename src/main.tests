// These tests run the real main on a simulated network, disk and clock.
import system
import tasks
import server/scenarios { checkpoint, move_clock, send_sigterm, set_disk_fault }
import ./samples { Plot }
import ./scenes/scene {
  exchange, liters, office_key, refusal_to_start, restart_after_power_loss, restart_with, send,
  tag_for, valve_key, with_even_plots, with_key, with_levels,
}

with scenarios

// Sends a request while something fails. Its sender may give up on a datagram that's only late, so
// this then gives the server time to finish with that.
fn send_under_faults(request: Str, client: Str) -> Text {
  reply = simulate(() => send(request, client))
  scenarios.wait(1s)
  reply
}

test "editing a block recalculates its past, unless its start moves too" {
  (first_day, room) = each((0, 2_000), (3, 0))
  with_even_plots(() => {
    expect send("STATUS wet").contains(" room=1000 ")
    expect liters("damp 2027-07-01") == 1_500
    plot = Plot { name: "wet", start_percent: 100, area: 200, first_day }
    restart_with(samples.plots_json([plot]))
    expect send("STATUS wet").contains(" room={room} ")
    expect liters("wet 2027-07-01") == room
  })
}

test "a block has no balance unless it's in the orchard and has started" {
  with_even_plots(() => {
    expect send("STATUS swamp") == "ERR unknown_block"
    move_clock(-24h * 4)
    expect send("STATUS wet") == "ERR not_started"
  })
}

test "the day begins at the orchard's own midnight" {
  with_even_plots(() => {
    move_clock(16h + 59m)
    expect send("WEATHER 2027-07-02 1 0 5") == "ERR future"
    move_clock(1m)
    expect send("WEATHER 2027-07-02 1 0 5") == "OK"
    expect send("STATUS wet").starts_with("BLOCK 2027-07-02 ")
  })
}

test "a bad request is refused, and anything else gets no reply" {
  with_even_plots(() => {
    for arguments in [
      "",
      "2027-02-30 1 0 5",
      "2027-06-30 0 0 5",
      "2027-06-30 1 -1 5",
      "2027-06-30 1 0 50.001",
      "2027-06-30 1 0.0001 5",
      "2027-06-30 1 0 5 6",
    ] {
      expect send("WEATHER {arguments}") == "ERR malformed"
    }

    expect send("ERR malformed") == ""
  })
}

test "a confirmed reading survives a power failure, and one that can't be saved isn't confirmed" {
  with_even_plots(() => {
    expect send("WEATHER 2027-06-30 2 0 5") == "OK"
    restart_after_power_loss()
    expect send("WEATHER 2027-06-30 1 0 5") == "ERR stale 2"

    set_disk_fault(:full)
    expect send("WEATHER 2027-06-30 3 0 5") == "ERR down"
  })
}

test "a repeat of a saved request needs nothing written" {
  with_even_plots(() => {
    request = each(
      "WEATHER 2027-06-30 1 0 5",
      "RATION 2027-07-01 1 9000",
      "LEVELS dry 2027-07-01 1 60 80",
      "ASK dry 2027-07-01 2027-06-30=300",
    )
    reply = send(request)
    set_disk_fault(:full)
    expect send(request) == reply and not reply.starts_with("ERR")
    expect send("RATION 2027-07-02 1 0") == "ERR down"
  })
}

// This runs many times, each with a different fault inside `simulate`: a crash, a power loss, a
// full disk or a failed sync, at each write and sync in turn.
test "whatever fails, a plan that was sent is kept, and a retry's delivery is counted once" {
  with_even_plots(() => {
    expect send("RATION 2027-07-01 1 9000") == "OK"
    request = "dry 2027-07-01 2027-06-30=300"

    // The valve has a socket of its own, since its reply may come after it has given up.
    reply = send_under_faults("ASK {request}", "valve")

    // This is refused just when the plan was saved.
    cut = send("RATION 2027-07-01 2 1000")
    was_saved = cut == "ERR planned 1700"
    expect was_saved or (cut == "OK" and not reply.starts_with("PLAN"))
    expect send("STATUS dry").contains(if was_saved { " room=1700 " } else { " room=2000 " })

    expect liters(request) == if was_saved { 1_700 } else { 1_000 }
    restart_after_power_loss()
    expect send("STATUS dry").contains(" room=1700 ")
  })
}

test "whatever fails, a confirmed reading is kept, and the next plan follows the diary" {
  with_even_plots(() => {
    // This makes the server remember every block's morning.
    expect liters("dry 2027-07-01") == 2_000
    reply = send_under_faults("WEATHER 2027-06-30 1 6 4", "office")

    was_saved = send("STATUS wet").contains(" missing=2 ")
    expect was_saved or reply != "OK"
    expect liters("wet 2027-07-01") == if was_saved { 700 } else { 1_000 }
    restart_after_power_loss()
    expect liters("damp 2027-07-01") == if was_saved { 1_200 } else { 1_500 }
  })
}

// The later copy has nothing to write, but its reply still has to wait for the earlier one's save.
test "whatever fails, a request whose copy was answered is kept" {
  with_even_plots(() => {
    request = each("WEATHER 2027-06-30 1 6 4", "ASK dry 2027-07-01 2027-06-30=300")
    replies = simulate(() => tasks.map_index(2, i => send(request, "caller-{i}")))
    restart_after_power_loss()
    was_saved = send("STATUS dry").contains(" room=1700 ")
    expect was_saved or replies.all(reply => reply[..] is "" | "ERR down")
  })
}

test "whatever fails, a confirmed ration is kept to" {
  with_even_plots(() => {
    reply = send_under_faults("RATION 2027-07-01 1 2100", "office")

    planned = liters("damp 2027-07-01")
    was_saved = planned == 100
    expect was_saved or (planned == 1_500 and reply != "OK")
    restart_after_power_loss()
    expect liters("wet 2027-07-01") == if was_saved { 0 } else { 1_000 }
  })
}

test "whatever fails, confirmed levels are kept, and the next plan follows them" {
  with_levels(() => {
    // This makes the server remember every block's morning.
    expect liters("west 2027-06-01") == 0
    reply = send_under_faults("LEVELS east 2027-06-01 1 60 70", "office")

    was_saved = send("STATUS east").contains(" fill=70 ")
    expect was_saved or reply != "OK"
    expect liters("east 2027-06-01") == if was_saved { 15_000 } else { 25_000 }
    restart_after_power_loss()
    expect send("STATUS east").contains(" fill=70 ") == was_saved
  })
}

test "a shutdown is clean" {
  with_even_plots(() => {
    since = checkpoint()
    send_sigterm()
    expect since.exit_codes() == [0]
  })
}

test "a request gets no reply and does nothing unless its own sender signed it" {
  with_even_plots(() => {
    ask = "ASK wet 2027-07-01 2027-06-30=900"
    rain = "WEATHER 2027-06-30 1 90 0"
    for datagram in [
      "{ask}",
      " {ask}",
      "{tag_for(valve_key("dry"), ask)} {ask}",
      "{tag_for(valve_key("wet"), ask)}0 {ask}",
      "{tag_for(valve_key("wet"), ask)[..32]} {ask}",
      "{tag_for(valve_key("wet"), ask)} {ask}0",
      "{tag_for(valve_key("wet"), rain)} {rain}",
      "{tag_for("another key", rain)} {rain}",
    ] {
      expect exchange(datagram) == ""
    }

    expect exchange([0xff, ' ', 0]) == ""
    expect liters("wet 2027-07-01") == 1_000
  })
}

test "no command is carried out with a missing or a wrong tag" {
  with_even_plots(() => {
    line = each(
      "ASK wet 2027-07-01 2027-06-30=900",
      "WEATHER 2027-06-30 1 90 0",
      "RATION 2027-07-01 1 0",
      "LEVELS wet 2027-07-01 1 0 0",
      "STATUS wet",
    )
    expect exchange(line) == "" and exchange("{tag_for("another key", line)} {line}") == ""
    expect liters("wet 2027-07-01") == 1_000
  })
}

test "a valve's key is good for no other command or block, however the line is spaced" {
  with_even_plots(() => {
    for line in [
      "STATUS wet",
      "RATION 2027-07-01 1 0",
      "LEVELS wet 2027-07-01 1 0 0",
      "ASK",
      " ASK dry 2027-07-01",
      "ASK  dry 2027-07-01",
      "ASK\tdry wet 2027-07-01",
    ] {
      expect exchange("{tag_for(valve_key("wet"), line)} {line}") == ""
    }
  })
}

// Draws every kind of reply from a server that has this key, and returns their lines. `send` checks
// that a datagram has nothing else but its tag.
fn replies_under(office: Str) -> List<Text> {
  since = checkpoint()
  requests = [
    "ASK wet 2027-07-01 2027-06-30=10",
    "ASK wet 2027-07-02",
    "ASK Wet 2027-07-01",
    "ASK young 2027-07-01",
    "STATUS wet",
    "STATUS swamp",
    "WEATHER 2027-06-30 2 0 5",
    "WEATHER 2027-06-30 1 0 5",
    "WEATHER 2027-07-02 1 0 5",
    "RATION 2027-06-30 1 0",
    "RATION 2027-07-01 1 0",
    "RATION 2027-07-01 1 lots",
    "valve wet",
  ]
  var replies = requests.map(request => send(request, office: office))
  expect send("STATUS wet", office: "someone else's key") == ""
  set_disk_fault(:full)
  replies.push(send("RATION 2027-07-02 1 0", office: office))

  for secret in [office, valve_key("wet", office)] {
    expect not since.was_logged(secret) and scenarios.count_files_containing(secret) == 0
  }

  replies
}

test "no reply's line depends on the key, and no key is logged or saved" {
  key = each(office_key, "quite another secret, and longer")
  plots = [
    Plot { name: "wet", start_percent: 100 },
    Plot { name: "young", start_percent: 100, first_day: 9 },
  ]
  with_key(key, plots, () => {
    expect replies_under(key) == [
      "PLAN 2027-07-01 liters=990 pulses=10 open=600 last=540 rest=1200",
      "ERR wrong_day 2027-07-01",
      "ERR malformed",
      "ERR not_started",
      "BLOCK 2027-07-01 stage=fruit water=4010 room=990 layers=80,80 missing=3 first_missing=2027-06-28",
      "ERR unknown_block",
      "OK",
      "ERR stale 2",
      "ERR future",
      "ERR past",
      "ERR planned 990",
      "ERR malformed",
      "",
      "ERR down",
    ]
  })
}

test "the server doesn't start with a short key or a bad orchard file" {
  (key, named) = each(("short", "WATER_KEY"), (office_key, "orchard.json"))
  expect refusal_to_start(key, "[]").contains(named)
}

type HighByte = u8 where it >= 0x80

// An escape is the valid character that stands for a stray byte in a setting's text.
type KeyPart = word | letter(Char) | escape(HighByte) | stray(HighByte)

fn KeyPart.bytes(self) -> List<u8> {
  match self {
    :word => copy "orchard".bytes
    :letter(char) => copy "{char}".bytes
    :escape(byte) => copy system.decode_file_name([byte]).bytes
    :stray(byte) => [byte]
  }
}

test "the server starts with any key of 16 bytes of UTF-8, and answers to it, and with no other" (
  parts: List<KeyPart>,
) {
  bytes = parts.flat_map(part => part.bytes())
  setting = system.decode_file_name(bytes)
  if bytes.size >= 16 and bytes.utf8() is some(key) {
    with_key(setting, samples.even_plots, () => {
      expect send("STATUS wet", office: key).starts_with("BLOCK ")
      expect send("ASK wet 2027-07-01", office: key).starts_with("PLAN ")
    })
  } else {
    needed = if bytes.utf8() is none { "valid UTF-8" } else { "a secret of at least 16 bytes" }
    expect refusal_to_start(setting, samples.orchard_json)
      == "error: WATER_KEY has to be {needed}\n"
  }
}
