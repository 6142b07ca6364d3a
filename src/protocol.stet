// Reads requests and writes replies. README.md describes them.
import time
import ./page { Reading, Weather }
import ./refusal { Refusal }
import ./units { Day, Evaporation, Millimeters, Name, Rain, Revision }

pub type Request = weather(day: Day, reading: Reading) | status(block: Name)

// Returns none if the line doesn't begin with a command.
pub fn parse(line: Str) -> Request? fails Refusal {
  match line.words().list()[..] {
    ["WEATHER", date, revision, rain, evaporation] => {
      weather = Weather {
        rain: Rain.of(parse_depth(rain)) else fail :malformed,
        evaporation: Evaporation.of(parse_depth(evaporation)) else fail :malformed,
      }

      :weather(parse_day(date), Reading { revision: parse_revision(revision), weather })
    }
    ["STATUS", block] => :status(parse_name(block))
    ["WEATHER" | "STATUS", ..] => fail :malformed
    else => none
  }
}

fn parse_name(word: Str) -> Name fails Refusal { Name.of(word) else fail :malformed }

fn parse_day(word: Str) -> Day fails Refusal {
  date = time.Date.read(word) else fail :malformed
  date.day_number()
}

fn parse_number(word: Str) -> Int fails Refusal { word.parse_digits(10) else fail :malformed }

fn parse_revision(word: Str) -> Revision fails Refusal {
  Revision.of(parse_number(word)) else fail :malformed
}

fn parse_depth(word: Str) -> Millimeters fails Refusal {
  Millimeters.read(word) else fail :malformed
}

pub fn refusal_line(refusal: Refusal) -> Text {
  match refusal {
    :malformed => "ERR malformed"
    :unknown_block => "ERR unknown_block"
    :not_started => "ERR not_started"
    :future => "ERR future"
    :stale(saved) => "ERR stale {saved}"
  }
}
