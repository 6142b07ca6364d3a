// Only a signed request is acted on, and the key stays secret.
import system
import server/scenarios { checkpoint, set_disk_fault }
import ../samples { Plot }
import ./scene {
  exchange, liters, office_key, refusal_to_start, send, tag_for, valve_key, with_even_plots,
  with_key,
}

with scenarios

// ## Tags

test "a request gets no reply and does nothing unless its own sender signed it" {
  with_even_plots(() => {
    ask = "ASK wet 2027-07-01 2027-06-30=900"
    rain = "WEATHER 2027-06-30 1 90 0"
    for datagram in [
      "{ask}",
      " {ask}",
      "{tag_for(valve_key("dry"), ask)} {ask}",
      "{tag_for(valve_key("wet"), ask)}0 {ask}",
      "{tag_for(valve_key("wet"), ask)[..32]} {ask}",
      "{tag_for(valve_key("wet"), ask)} {ask}0",
      "{tag_for(valve_key("wet"), rain)} {rain}",
      "{tag_for("another key", rain)} {rain}",
    ] {
      expect exchange(datagram) == ""
    }

    expect exchange([0xff, ' ', 0]) == ""
    expect liters("wet 2027-07-01") == 1_000
  })
}

test "no command is carried out with a missing or a wrong tag" {
  with_even_plots(() => {
    line = each(
      "ASK wet 2027-07-01 2027-06-30=900",
      "WEATHER 2027-06-30 1 90 0",
      "RATION 2027-07-01 1 0",
      "LEVELS wet 2027-07-01 1 0 0",
      "STATUS wet",
    )
    expect exchange(line) == "" and exchange("{tag_for("another key", line)} {line}") == ""
    expect liters("wet 2027-07-01") == 1_000
  })
}

test "a valve's key is good for no other command or block, however the line is spaced" {
  with_even_plots(() => {
    for line in [
      "STATUS wet",
      "RATION 2027-07-01 1 0",
      "LEVELS wet 2027-07-01 1 0 0",
      "ASK",
      " ASK dry 2027-07-01",
      "ASK  dry 2027-07-01",
      "ASK\tdry wet 2027-07-01",
    ] {
      expect exchange("{tag_for(valve_key("wet"), line)} {line}") == ""
    }
  })
}

// ## Keys

// Draws every kind of reply from a server that has this key, and returns their lines. `send` checks
// that a datagram has nothing else but its tag.
fn replies_under(office: Str) -> List<Text> {
  since = checkpoint()
  requests = [
    "ASK wet 2027-07-01 2027-06-30=10",
    "ASK wet 2027-07-02",
    "ASK Wet 2027-07-01",
    "ASK young 2027-07-01",
    "STATUS wet",
    "STATUS swamp",
    "WEATHER 2027-06-30 2 0 5",
    "WEATHER 2027-06-30 1 0 5",
    "WEATHER 2027-07-02 1 0 5",
    "RATION 2027-06-30 1 0",
    "RATION 2027-07-01 1 0",
    "RATION 2027-07-01 1 lots",
    "valve wet",
  ]
  var replies = requests.map(request => send(request, office: office))
  expect send("STATUS wet", office: "someone else's key") == ""
  set_disk_fault(:full)
  replies.push(send("RATION 2027-07-02 1 0", office: office))

  for secret in [office, valve_key("wet", office)] {
    expect not since.was_logged(secret) and scenarios.count_files_containing(secret) == 0
  }

  replies
}

test "no reply's line depends on the key, and no key is logged or saved" {
  key = each(office_key, "quite another secret, and longer")
  plots = [
    Plot { name: "wet", start_percent: 100 },
    Plot { name: "young", start_percent: 100, first_day: 9 },
  ]
  with_key(key, plots, () => {
    expect replies_under(key) == [
      "PLAN 2027-07-01 liters=990 pulses=10 open=600 last=540 rest=1200",
      "ERR wrong_day 2027-07-01",
      "ERR malformed",
      "ERR not_started",
      "BLOCK 2027-07-01 stage=fruit water=4010 room=990 layers=80,80 missing=3 first_missing=2027-06-28",
      "ERR unknown_block",
      "OK",
      "ERR stale 2",
      "ERR future",
      "ERR past",
      "ERR planned 990",
      "ERR malformed",
      "",
      "ERR down",
    ]
  })
}

type HighByte = u8 where it >= 0x80

// An escape is the valid character that stands for a stray byte in a setting's text.
type KeyPart = word | letter(Char) | escape(HighByte) | stray(HighByte)

fn KeyPart.bytes(self) -> List<u8> {
  match self {
    :word => copy "orchard".bytes
    :letter(char) => copy "{char}".bytes
    :escape(byte) => copy system.decode_file_name([byte]).bytes
    :stray(byte) => [byte]
  }
}

test "the server starts with any key of 16 bytes of UTF-8, and answers to it, and with no other" (
  parts: List<KeyPart>,
) {
  bytes = parts.flat_map(part => part.bytes())
  setting = system.decode_file_name(bytes)
  if bytes.size >= 16 and bytes.utf8() is some(key) {
    with_key(setting, samples.even_plots, () => {
      expect send("STATUS wet", office: key).starts_with("BLOCK ")
      expect send("ASK wet 2027-07-01", office: key).starts_with("PLAN ")
    })
  } else {
    needed = if bytes.utf8() is none { "valid UTF-8" } else { "a secret of at least 16 bytes" }
    expect refusal_to_start(setting, samples.orchard_json)
      == "error: WATER_KEY has to be {needed}\n"
  }
}
