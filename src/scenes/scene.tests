// The helpers for a scene, which runs the real main on a simulated network, disk and clock. Each of
// the other files in this folder has the scenes for one rule.
import codec
import sha256
import time
import server/scenarios { move_clock, power_loss, send_sigterm, start }
import ../main
import ../samples { east, Field, Plot, Stage, west }

pub const office_key = "a key for the tests"
const command_line = "--listen 127.0.0.1:8090 --orchard orchard.json --data data"

// ## Starting the server

// The scene begins at 05:00 UTC on this date.
pub fn with_file(key: Str, file: Str, date: Str, scene: fn()) {
  key_setting = "WATER_KEY={key}"
  settings = command_line.words().list() + [key_setting[..]]
  scenarios.run(main.main, settings: settings, files: [("orchard.json", file)], () => {
    dawn = time.parse("{date}T05:00:00Z") else panic("that's a time")
    move_clock(dawn - Clock.now())
    scene()
  })
}

// The scene begins on 1 July.
pub fn with_key(key: Str, plots: [Plot], scene: fn()) {
  with_file(key, samples.plots_json(plots), "2027-07-01", scene)
}

pub fn with_plots(plots: [Plot], scene: fn()) { with_key(office_key, plots, scene) }

// With no readings, wet, damp and dry have room for 1,000, 1,500 and 2,000 liters on 1 July.
pub fn with_even_plots(scene: fn()) { with_plots(samples.even_plots, scene) }

// The scene begins on 1 June, which is the fields' first day.
pub fn with_fields_file(file: Str, scene: fn()) { with_file(office_key, file, "2027-06-01", scene) }

pub fn with_fields(fields: [Field], scene: fn()) {
  with_fields_file(samples.fields_json(fields), scene)
}

// The office has set this ration for 1 June.
pub fn with_ration(fields: [Field], ration: Int, scene: fn()) {
  with_fields(fields, () => {
    expect send("RATION 2027-06-01 1 {ration}") == "OK"
    scene()
  })
}

pub const growth = Stage { name: "growth", month: 3, day: 1, begin: 60, fill: 80 }
pub const ripening = Stage { name: "ripening", month: 6, day: 6, fill: 55 }

// The scene begins on 1 June, with east at 55% and west at 60%. They're kept between 60% and 80%
// until 5 June, and at 55% after that. A pulse is 1,000 liters.
pub fn with_levels(scene: fn()) {
  fields = [east.with_small_pulses(), west.with_small_pulses()]
  with_fields_file(samples.fields_json(fields, stages: [growth, ripening]), scene)
}

// ## Starting it again, or failing to

pub fn restart_with(file: Str) {
  send_sigterm()
  scenarios.write_file("orchard.json", file)
  start([])
}

pub fn restart_after_power_loss() {
  power_loss()
  start([])
}

// Expects the server to exit with code 2 without saying `ready`, and returns its complaint.
pub fn refusal_to_start(key: Str, file: Str) -> Text {
  var complaint = ""
  scenarios.run(
    main.main,
    autostart: false,
    settings: ["WATER_KEY={key}"],
    files: [("orchard.json", file)],
    () => {
      outcome = scenarios.run_command(command_line)
      expect outcome.exit_code == 2 and outcome.stdout == ""
      complaint = outcome.stderr
    },
  )

  complaint
}

// ## Requests

pub fn tag_for(key: Str, message: Str) -> Text { codec.hex(sha256.hmac_bytes(key, message)) }

pub fn valve_key(block: Str, office: Str = office_key) -> Text { tag_for(office, "valve {block}") }

// Returns the datagram that comes back, which is empty if none does.
pub fn exchange(datagram: [u8], client: Str = "client") -> Text {
  scenarios.udp_connect_to(client, scenarios.port)
  scenarios.write_bytes(client, datagram, 2s).bytes().utf8_lossy()
}

// Signs a request with its sender's key. Returns the reply's line, once its tag has been checked.
pub fn send(request: Str, client: Str = "client", office: Str = office_key) -> Text {
  key: Text = if request.words().list()[..] is ["ASK", block, ..] {
    valve_key(block, office)
  } else {
    office
  }

  tag = tag_for(key, request)
  datagram = exchange("{tag} {request}", client)
  if datagram.is_empty() { return "" }

  reply = datagram[65..]
  expect datagram == "{tag_for(key, "{tag} {reply}")} {reply}"
  reply
}

// Sends a valve's request, and returns the liters in its plan.
pub fn liters(request: Str, client: Str = "client") -> Int {
  reply = send("ASK {request}", client)
  word = reply.words().get(2)?.strip_prefix("liters=") else panic("the reply is {reply}")
  word.to_int() else panic("the reply is {reply}")
}

// East asks on 1, 2 and 3 June, and reports 0 for the first two. Returns the liters in its plans,
// on the morning of the 4th.
pub fn east_asks_for_three_days() -> List<Int> {
  var plans = List<Int>()
  for day, report in ["", " 2027-06-01=0", " 2027-06-02=0"] {
    plans.push(liters("east 2027-06-0{1 + day}{report}"))
    move_clock(24h)
  }

  plans
}

// ## The order of waking

pub const no_water = "liters=0 pulses=0 open=0 last=0 rest=0"

// The plan of a field that gets a liter a second.
pub fn one_pulse(liters: Int) -> Text {
  "liters={liters} pulses=1 open={liters} last={liters} rest=300"
}

// In each order of waking, east and west get these plans, and south gets nothing.
pub fn expect_in_any_order(for_east: Str, for_west: Str) {
  names = each(
    ["east", "west", "south"],
    ["east", "south", "west"],
    ["west", "east", "south"],
    ["west", "south", "east"],
    ["south", "east", "west"],
    ["south", "west", "east"],
  )
  for name in names {
    plan = match name {
      "east" => for_east
      "west" => for_west
      else => no_water
    }

    expect send("ASK {name} 2027-06-01") == "PLAN 2027-06-01 {plan}"
  }
}
