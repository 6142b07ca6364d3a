// Reads requests and writes replies. README.md describes them.
import time
import ./drip { Plan }
import ./levels { Levels }
import ./page { Reading, Weather }
import ./refusal { Refusal }
import ./schedule { Setting }
import ./units { date_of, Day, Evaporation, Liters, Millimeters, Name, Percent, Rain, Revision }
import ./watering { Delivery }

// A request that writes in the diary.
pub type Entry =
  | ask(block: Name, day: Day, deliveries: List<Delivery>)
  | weather(day: Day, reading: Reading)
  | ration(day: Day, revision: Revision, liters: Liters)
  | levels(block: Name, setting: Setting)

pub type Request = entry(Entry) | status(block: Name)

// Returns none if the line doesn't begin with a command.
pub fn parse(line: Str) -> Request? fails Refusal {
  words = line.words().list()
  match words[..] {
    ["ASK", block, date, ..] => {
      deliveries = words[3..].map(word => parse_delivery(word))
      :entry(:ask(parse_name(block), parse_day(date), deliveries))
    }
    ["WEATHER", date, revision, rain, evaporation] => {
      weather = Weather {
        rain: Rain.of(parse_depth(rain)) else fail :malformed,
        evaporation: Evaporation.of(parse_depth(evaporation)) else fail :malformed,
      }

      :entry(:weather(parse_day(date), Reading { revision: parse_revision(revision), weather }))
    }
    ["RATION", date, revision, liters] =>
      :entry(:ration(parse_day(date), parse_revision(revision), parse_liters(liters)))
    ["LEVELS", block, date, revision, ..] => {
      levels = parse_levels(words[4..])
      setting = Setting { day: parse_day(date), revision: parse_revision(revision), levels }
      :entry(:levels(parse_name(block), setting))
    }
    ["STATUS", block] => :status(parse_name(block))
    ["ASK" | "WEATHER" | "RATION" | "LEVELS" | "STATUS", ..] => fail :malformed
    else => none
  }
}

fn parse_delivery(word: Str) -> Delivery fails Refusal {
  (date, liters) = word.cut('=')
  Delivery { day: parse_day(date), liters: parse_liters(liters else fail :malformed) }
}

// Returns none for the crop's own levels.
fn parse_levels(words: [Str]) -> Levels? fails Refusal {
  if words is ["crop"] { return none }
  [first, second] = words else fail :malformed
  (begin, fill) = (parse_percent(first), parse_percent(second))
  if begin > fill { fail :malformed }
  Levels { begin, fill }
}

fn parse_name(word: Str) -> Name fails Refusal { Name.of(word) else fail :malformed }

fn parse_day(word: Str) -> Day fails Refusal {
  date = time.Date.read(word) else fail :malformed
  date.day_number()
}

fn parse_number(word: Str) -> Int fails Refusal { word.parse_digits(10) else fail :malformed }

fn parse_liters(word: Str) -> Liters fails Refusal {
  Liters.of(parse_number(word)) else fail :malformed
}

fn parse_percent(word: Str) -> Percent fails Refusal {
  Percent.of(parse_number(word)) else fail :malformed
}

fn parse_revision(word: Str) -> Revision fails Refusal {
  Revision.of(parse_number(word)) else fail :malformed
}

fn parse_depth(word: Str) -> Millimeters fails Refusal {
  Millimeters.read(word) else fail :malformed
}

pub fn plan_line(day: Day, plan: Plan) -> Text {
  "PLAN {date_of(day)} liters={plan.liters} pulses={plan.pulses}"
    + " open={plan.open} last={plan.last} rest={plan.rest}"
}

pub fn refusal_line(refusal: Refusal) -> Text {
  match refusal {
    :malformed => "ERR malformed"
    :unknown_block => "ERR unknown_block"
    :not_started => "ERR not_started"
    :future => "ERR future"
    :past => "ERR past"
    :planned(liters) => "ERR planned {liters}"
    :wrong_day(today) => "ERR wrong_day {date_of(today)}"
    :stale(saved) => "ERR stale {saved}"
  }
}
