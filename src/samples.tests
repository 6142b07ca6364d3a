// Orchards for the tests. Each is written as a file and read back, so the tests cover that too.
// There are two kinds of block: a small `Plot` of pears, and a large `Field` with round numbers.
import time
import ./orchard { Orchard }
import ./orchard_file
import ./units { Day }

pub fn date(text: Str) -> time.Date { time.Date.read(text) else panic("that isn't a date") }

pub fn day(text: Str) -> Day { date(text).day_number() }

// ## The file

// Whatever is none, here or in a block, is left out of the file.
pub data Stage {
  name: Text,
  month: Int,
  day: Int,
  coefficient: Text = "1",
  begin: Int? = none,
  fill: Int? = none,
}

fn optional_json(name: Str, value: Int?) -> Text {
  if value is some(given) { ", \"{name}\": {given}" } else { "" }
}

fn Stage.json(self) -> Text {
  levels = optional_json("begin_percent", @begin) + optional_json("fill_percent", @fill)
  """
    \{ "name": "{@name}", "month": {@month}, "day": {@day}, "coefficient": {@coefficient}{levels} }
    """
}

// An orchard with one crop.
data File {
  utc_offset: Int,
  usual_ration: Int,
  usual_evaporation: [Int; 12],
  crop: Text,
  stages: List<Stage>,
  blocks: List<Text>,
}

fn File.json(self) -> Text {
  """
    \{
      "utc_offset_minutes": {@utc_offset},
      "usual_ration_liters": {@usual_ration},
      "usual_evaporation_mm": {@usual_evaporation},
      "crops": \{ "{@crop}": [{@stages.map(stage => stage.json()).join(", ")}] },
      "blocks": [{@blocks.join(", ")}]
    }
    """
}

// ## Plots

// A block of two layers. With the defaults it holds 5,000 liters, and in July its crop uses 100
// liters for each millimeter of evaporation. A millimeter of rain gives it 50.
pub data Plot {
  name: Text,
  start_percent: Int,
  first_day: Int = 0,  // In days from 28 June 2027.
  area: Int = 100,
  wetted: Int = 50,
  flow: Int = 600,
  hours: Int? = none,
  min_pulse: Int? = none,
}

fn Plot.json(self) -> Text {
  start = time.Date.from_day_number(day("2027-06-28") + @first_day)
  times = optional_json("watering_hours", @hours) + optional_json("min_pulse_seconds", @min_pulse)
  """
    \{
      "name": "{@name}", "crop": "pear", "start": "{start}", "start_percent": {@start_percent},
      "area_m2": {@area}, "wetted_m2": {@wetted}, "flow_liters_per_hour": {@flow},
      "max_pulse_mm": 2, "intake_mm_per_hour": 4{times},
      "layers": [
        \{ "depth_mm": 300, "holds_percent": 20, "roots_percent": 60 },
        \{ "depth_mm": 400, "holds_percent": 10, "roots_percent": 40 }
      ]
    }
    """
}

pub const bloom = Stage { name: "bloom", month: 4, day: 1, coefficient: "0.5" }
pub const fruit = Stage { name: "fruit", month: 6, day: 29 }
pub const dormant = Stage { name: "dormant", month: 11, day: 1, coefficient: "0.1" }

pub fn plots_json(
  plots: [Plot],
  usual_ration: Int = 10_000,
  stages: [Stage] = [bloom, fruit, dormant],
) -> Text {
  File {
    utc_offset: 120,
    usual_ration,
    usual_evaporation: [1, 1, 2, 3, 3, 4, 5, 5, 3, 2, 1, 1],
    crop: "pear",
    stages,
    blocks: plots.map(plot => plot.json()),
  }.json()
}

pub fn orchard_of(plots: [Plot]) -> Orchard {
  orchard_file.parse(plots_json(plots)) catch e { panic("{e}") }
}

// Most tests use these, which have round numbers and differ only in how wet they start.
pub const even_plots: List<Plot> = [
  Plot { name: "wet", start_percent: 100 },
  Plot { name: "damp", start_percent: 90 },
  Plot { name: "dry", start_percent: 80 },
]

pub const orchard_json: Text = plots_json(even_plots)

pub fn orchard() -> Orchard { orchard_of(even_plots) }

// ## Fields

// A block of one layer, which starts on 1 June 2027. With the defaults it holds 100,000 liters, and
// gets a liter a second in pulses of half an hour. A millimeter on it is 1,000 liters.
pub data Field {
  name: Text,
  start_percent: Int,
  start: Text = "2027-06-01",
  flow: Int = 3_600,
  max_pulse_mm: Text = "3",
  intake_mm_per_hour: Text = "6",
  hours: Int? = none,
  min_pulse: Int? = none,
  wetted: Int = 1_000,
  depth_mm: Int = 1_000,
  holds_percent: Int = 10,
}

// The same field with other drippers, which give it 1,000 liters in a pulse of ten minutes.
pub fn Field.with_small_pulses(self) -> Field { Field { ..self, flow: 6_000, max_pulse_mm: "1" } }

fn Field.json(self) -> Text {
  times = optional_json("watering_hours", @hours) + optional_json("min_pulse_seconds", @min_pulse)
  """
    \{
      "name": "{@name}", "crop": "plain", "start": "{@start}", "start_percent": {@start_percent},
      "area_m2": 1000, "wetted_m2": {@wetted}, "flow_liters_per_hour": {@flow},
      "max_pulse_mm": {@max_pulse_mm}, "intake_mm_per_hour": {@intake_mm_per_hour}{times},
      "layers": [
        \{ "depth_mm": {@depth_mm}, "holds_percent": {@holds_percent}, "roots_percent": 100 }
      ]
    }
    """
}

// With the defaults, a field uses 5,000 liters a day while it's at least half full.
pub fn fields_json(
  fields: [Field],
  usual_ration: Int = 40_000,
  evaporation_mm: Int = 5,
  stages: [Stage] = [Stage { name: "growth", month: 1, day: 1 }],
) -> Text {
  File {
    utc_offset: 0,
    usual_ration,
    usual_evaporation: [evaporation_mm; 12],
    crop: "plain",
    stages,
    blocks: fields.map(field => field.json()),
  }.json()
}

pub const east = Field { name: "east", start_percent: 55 }
pub const min_pulse_east = Field { ..east, min_pulse: 120 }
pub const west = Field { name: "west", start_percent: 60 }
pub const south = Field { name: "south", start_percent: 90 }
