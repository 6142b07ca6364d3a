// An orchard with round numbers. Each block holds 5,000 liters, and in July its crop uses 100
// liters for each millimeter of evaporation. A millimeter of rain gives it 50.
import time
import ./orchard { Orchard }
import ./orchard_file
import ./units { Day }

fn block_json(name: Str, start_percent: Int) -> Text {
  """
    \{
      "name": "{name}", "crop": "pear", "start": "2027-06-28", "start_percent": {start_percent},
      "area_m2": 100, "wetted_m2": 50,
      "flow_liters_per_hour": 600, "max_pulse_mm": 2, "intake_mm_per_hour": 4,
      "layers": [
        \{ "depth_mm": 300, "holds_percent": 20, "roots_percent": 60 },
        \{ "depth_mm": 400, "holds_percent": 10, "roots_percent": 40 }
      ]
    }
    """
}

pub const orchard_json: Text = """
  \{
    "utc_offset_minutes": 120,
    "usual_ration_liters": 10000,
    "usual_evaporation_mm": [1, 1, 2, 3, 3, 4, 5, 5, 3, 2, 1, 1],
    "crops": \{
      "pear": [
        \{ "name": "bloom", "month": 4, "day": 1, "coefficient": 0.5 },
        \{ "name": "fruit", "month": 6, "day": 29, "coefficient": 1 },
        \{ "name": "dormant", "month": 11, "day": 1, "coefficient": 0.1 }
      ]
    },
    "blocks": [{block_json("wet", 100)}, {block_json("damp", 90)}, {block_json("dry", 80)}]
  }
  """

pub fn orchard() -> Orchard {
  orchard_file.parse(orchard_json) catch e { panic("{e}") }
}

pub fn date(text: Str) -> time.Date { time.Date.read(text) else panic("that isn't a date") }

pub fn day(text: Str) -> Day { date(text).day_number() }
