// Orchards for the tests. Each is written as a file and read back, so the tests cover that too.
import time
import ./orchard { Orchard }
import ./orchard_file
import ./units { Day }

// The figures in which blocks differ. With the defaults a block holds 5,000 liters, and in July its
// crop uses 100 liters for each millimeter of evaporation. A millimeter of rain gives it 50.
pub data Plot {
  name: Text,
  start_percent: Int,
  first_day: Int = 0,  // In days from 28 June 2027.
  area: Int = 100,
  wetted: Int = 50,
  flow: Int = 600,
  hours: Int? = none,
  min_pulse: Int? = none,
}

fn block_json(plot: Plot) -> Text {
  start = time.Date.from_day_number(day("2027-06-28") + plot.first_day)
  hours: Text = if plot.hours is some(given) { "\"watering_hours\": {given}," } else { "" }
  min_pulse: Text = if plot.min_pulse is some(given) {
    "\"min_pulse_seconds\": {given},"
  } else {
    ""
  }

  """
    \{
      "name": "{plot.name}", "crop": "pear",
      "start": "{start}", "start_percent": {plot.start_percent},
      "area_m2": {plot.area}, "wetted_m2": {plot.wetted}, {hours} {min_pulse}
      "flow_liters_per_hour": {plot.flow}, "max_pulse_mm": 2, "intake_mm_per_hour": 4,
      "layers": [
        \{ "depth_mm": 300, "holds_percent": 20, "roots_percent": 60 },
        \{ "depth_mm": 400, "holds_percent": 10, "roots_percent": 40 }
      ]
    }
    """
}

pub fn json_of(plots: [Plot]) -> Text {
  """
    \{
      "utc_offset_minutes": 120,
      "usual_ration_liters": 10000,
      "usual_evaporation_mm": [1, 1, 2, 3, 3, 4, 5, 5, 3, 2, 1, 1],
      "crops": \{
        "pear": [
          \{ "name": "bloom", "month": 4, "day": 1, "coefficient": 0.5 },
          \{ "name": "fruit", "month": 6, "day": 29, "coefficient": 1 },
          \{ "name": "dormant", "month": 11, "day": 1, "coefficient": 0.1 }
        ]
      },
      "blocks": [{plots.map(plot => block_json(plot)).join(", ")}]
    }
    """
}

pub fn orchard_of(plots: [Plot]) -> Orchard {
  orchard_file.parse(json_of(plots)) catch e { panic("{e}") }
}

// Most tests use these, which have round numbers and differ only in how wet they start.
pub const even_plots: List<Plot> = [
  Plot { name: "wet", start_percent: 100 },
  Plot { name: "damp", start_percent: 90 },
  Plot { name: "dry", start_percent: 80 },
]

pub const orchard_json: Text = json_of(even_plots)

pub fn orchard() -> Orchard { orchard_of(even_plots) }

fn field_json(name: Str, start_percent: Int) -> Text {
  """
    \{
      "name": "{name}", "crop": "plain", "start": "2027-06-01", "start_percent": {start_percent},
      "area_m2": 1000, "wetted_m2": 1000,
      "flow_liters_per_hour": 6000, "max_pulse_mm": 1, "intake_mm_per_hour": 6,
      "layers": [\{ "depth_mm": 1000, "holds_percent": 10, "roots_percent": 100 }]
    }
    """
}

// Two blocks that hold 100,000 liters each and never lose any. A pulse is 1,000 liters.
pub const two_fields_json: Text = """
  \{
    "utc_offset_minutes": 0,
    "usual_ration_liters": 10000,
    "usual_evaporation_mm": [0, 0, 0, 0, 0, 0, 0, 0, 0, 0, 0, 0],
    "crops": \{ "plain": [\{ "name": "growth", "month": 1, "day": 1, "coefficient": 1 }] },
    "blocks": [{field_json("dry", 10)}, {field_json("wet", 60)}]
  }
  """

// Two such blocks that use 5,000 liters a day while they're at least half full. They're kept
// between 60% and 80% until 5 June, and at 55% after that.
pub const levels_json: Text = """
  \{
    "utc_offset_minutes": 0,
    "usual_ration_liters": 40000,
    "usual_evaporation_mm": [5, 5, 5, 5, 5, 5, 5, 5, 5, 5, 5, 5],
    "crops": \{
      "plain": [
        \{
          "name": "growth", "month": 3, "day": 1, "coefficient": 1,
          "begin_percent": 60, "fill_percent": 80
        },
        \{ "name": "ripening", "month": 6, "day": 6, "coefficient": 1, "fill_percent": 55 }
      ]
    },
    "blocks": [{field_json("east", 55)}, {field_json("west", 60)}]
  }
  """

// Two blocks that hold 100,000 liters each, and get a liter a second in pulses of half an hour.
// Only east has a shortest pulse.
pub fn min_pulse_json(
  min_pulse_seconds: Str = "120",
  max_pulse_mm: Str = "3",
  intake_mm_per_hour: Str = "6",
) -> Text {
  field = """
    "crop": "plain", "start": "2027-06-01", "area_m2": 1000, "wetted_m2": 1000,
    "flow_liters_per_hour": 3600,
    "max_pulse_mm": {max_pulse_mm}, "intake_mm_per_hour": {intake_mm_per_hour},
    "layers": [\{ "depth_mm": 1000, "holds_percent": 10, "roots_percent": 100 }]
    """
  """
    \{
      "utc_offset_minutes": 0,
      "usual_ration_liters": 40000,
      "usual_evaporation_mm": [5, 5, 5, 5, 5, 5, 5, 5, 5, 5, 5, 5],
      "crops": \{ "plain": [\{ "name": "growth", "month": 1, "day": 1, "coefficient": 1 }] },
      "blocks": [
        \{ "name": "east", "start_percent": 55, "min_pulse_seconds": {min_pulse_seconds}, {field} },
        \{ "name": "west", "start_percent": 60, {field} }
      ]
    }
    """
}

// A block of one layer. With the defaults it holds 100,000 liters, and gets a liter a second in
// pulses of half an hour.
pub data Field {
  name: Text,
  start_percent: Int,
  flow: Int = 3_600,
  max_pulse_mm: Text = "3",
  intake_mm_per_hour: Text = "6",
  hours: Int = 12,
  min_pulse: Int? = none,
  wetted: Int = 1_000,
  depth_mm: Int = 1_000,
  holds_percent: Int = 10,
}

fn Field.json(self) -> Text {
  min_pulse: Text = if @min_pulse is some(given) { "\"min_pulse_seconds\": {given}," } else { "" }
  """
    \{
      "name": "{@name}", "crop": "plain", "start": "2027-06-01", "start_percent": {@start_percent},
      "area_m2": 1000, "wetted_m2": {@wetted}, "flow_liters_per_hour": {@flow},
      "max_pulse_mm": {@max_pulse_mm}, "intake_mm_per_hour": {@intake_mm_per_hour},
      "watering_hours": {@hours}, {min_pulse}
      "layers": [
        \{ "depth_mm": {@depth_mm}, "holds_percent": {@holds_percent}, "roots_percent": 100 }
      ]
    }
    """
}

pub fn fields_json(fields: [Field]) -> Text {
  """
    \{
      "utc_offset_minutes": 0,
      "usual_ration_liters": 40000,
      "usual_evaporation_mm": [5, 5, 5, 5, 5, 5, 5, 5, 5, 5, 5, 5],
      "crops": \{ "plain": [\{ "name": "growth", "month": 1, "day": 1, "coefficient": 1 }] },
      "blocks": [{fields.map(field => field.json()).join(", ")}]
    }
    """
}

pub fn date(text: Str) -> time.Date { time.Date.read(text) else panic("that isn't a date") }

pub fn day(text: Str) -> Day { date(text).day_number() }
