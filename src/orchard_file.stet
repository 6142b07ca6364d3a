// Reads the JSON file that describes the orchard. README.md explains its fields.
import error
import json { Json }
import time
import ./crop { Crop }
import ./drip { Drip, Flow, Hours, MinPulseSeconds, Ratings }
import ./orchard { Block, Orchard, UtcOffset }
import ./soil { Layer, max_layers, Soil }
import ./units { Evaporation, Liters, Millimeters, Name, Percent, SquareMeters }

// These limits only keep a slip of the finger from slowing the server down.
const max_blocks = 500
const earliest_year = 2000

type LayerDepth = Int where 1 <= it <= 5_000
type Holding = Int where 1 <= it <= 100
type Absorption = Millimeters where 0 < it <= 1_000

data LayerEntry { depth_mm: LayerDepth, holds_percent: Holding, roots_percent: Percent }

data BlockEntry {
  name: Name,
  crop: Text,
  start: time.Date,
  start_percent: Percent,
  area_m2: SquareMeters,
  wetted_m2: SquareMeters,
  flow_liters_per_hour: Flow,
  max_pulse_mm: Absorption,
  intake_mm_per_hour: Absorption,
  watering_hours: Hours = 12,
  min_pulse_seconds: MinPulseSeconds = 1,
  layers: List<LayerEntry>,
}

data OrchardFile {
  utc_offset_minutes: UtcOffset,
  usual_ration_liters: Liters,
  usual_evaporation_mm: [Evaporation; 12],
  crops: Map<Text, Crop>,
  blocks: List<BlockEntry>,
}

OrchardFile is Json

pub fn parse(contents: [u8]) -> Orchard {
  file = json.decode_strict<OrchardFile>(contents)
  if file.blocks.size > max_blocks { fail error.other("there are over {max_blocks} blocks") }
  for entry in file.blocks {
    if file.blocks.count(other => other.name == entry.name) > 1 {
      fail entry.mistake("another block has the same name")
    }
  }

  Orchard {
    utc_offset: file.utc_offset_minutes,
    usual_ration: file.usual_ration_liters,
    blocks: file.blocks.map(entry => entry.block(file)),
  }
}

fn BlockEntry.mistake(self, problem: LogLine) -> error.Error {
  error.other("block {@name}: {problem}")
}

fn BlockEntry.block(self, file: OrchardFile) -> Block {
  if @wetted_m2 > @area_m2 { fail @mistake("wetted_m2 is more than area_m2") }
  if @start.year < earliest_year { fail @mistake("it starts before {earliest_year}") }
  Block {
    name: @name,
    crop: file.crops.get(@crop) else fail @mistake("its crop isn't in crops"),
    area: @area_m2,
    wetted: @wetted_m2,
    usual_evaporation: file.usual_evaporation_mm,
    drip: @drip(),
    start: @start.day_number(),
    soil_at_start: @soil(),
  }
}

fn BlockEntry.drip(self) -> Drip {
  ratings = Ratings {
    flow: @flow_liters_per_hour,
    max_pulse: @max_pulse_mm.units * @wetted_m2,
    intake: @intake_mm_per_hour.units * @wetted_m2,
    window: @watering_hours,
    min_pulse_seconds: @min_pulse_seconds,
  }

  shortest: LogLine = if @min_pulse_seconds == 1 { "a second" } else { "min_pulse_seconds" }
  Drip.of(ratings) else fail @mistake(
    "{shortest} of its flow is over max_pulse_mm, or can't soak in within its hours"
  )
}

fn BlockEntry.soil(self) -> Soil {
  // **No layer starts under its `start_percent`,** or a whole milliliter over it.
  claim if succeeds {
    every layer in result.layers {
      0 <= 100 * layer.water - @start_percent * layer.capacity < 100
    }
  }

  if @layers.size > max_layers { fail @mistake("it has over {max_layers} layers") }
  layers = @layers.map(layer => {
    // A millimeter of soil on a square meter is 1,000 ml, so each percent of it is 10 ml.
    capacity = layer.depth_mm * @wetted_m2 * layer.holds_percent * 10
    water = (capacity * @start_percent).ceil_div(100)
    Layer { capacity, water, roots: layer.roots_percent }
  })

  Soil.of(layers) else fail @mistake("its layers' roots_percent don't add up to 100")
}
