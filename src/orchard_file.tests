import ./drip
import ./samples

const example: [u8] = embed "../example/orchard.json"

test "the example is a valid orchard" { expect parse(example).blocks.size == 2 }

test "a layer's capacity comes from its depth and the wetted area" {
  expect samples.orchard().blocks[2].soil_at_start.layers == [
    Layer { capacity: 3_000_000, water: 2_400_000, roots: 60 },
    Layer { capacity: 2_000_000, water: 1_600_000, roots: 40 },
  ]
}

// Returns what's said of the sample once `right` has been changed to `wrong`.
fn complaint(right: Str, wrong: Str) -> Text {
  _ = parse(samples.orchard_json.replace(right, wrong)) catch e { return "{e}" }
  "nothing"
}

test "a mistake in the file is named" {
  for (right, wrong, words) in [
    (`"damp"`, `"wet"`, "same name"),
    (`"damp"`, `"Damp one"`, "a-z"),
    (`"crop": "pear"`, `"crop": "plum"`, "its crop"),
    (`"wetted_m2": 50`, `"wetted_m2": 101`, "more than area_m2"),
    (`"wetted_m2": 50`, `"wetted_m2": 0`, "wetted_m2"),
    (`"roots_percent": 40`, `"roots_percent": 39`, "add up to 100"),
    (`"max_pulse_mm": 2`, `"max_pulse_mm": 0.003`, "a second of its flow"),
    ("2027-06-28", "0027-06-28", "before 2000"),
    (`"month": 11`, `"month": 5`, "calendar's order"),
    (`"day": 29`, `"day": 31`, "day of the calendar"),
    (`"area_m2"`, `"acres": 1, "area_m2"`, "isn't allowed here"),
  ] {
    expect complaint(right, wrong).contains(words)
  }
}

// Gives the sample's first stage these fields too.
fn bloom_with(fields: Str) -> Text { `"coefficient": 0.5` + fields }

test "fill is 100 unless it's given, and begin is the same as fill unless it's given" {
  for (fields, begin, fill) in [
    ("", 100, 100),
    (`, "fill_percent": 55`, 55, 55),
    (`, "begin_percent": 60`, 60, 100),
    (`, "begin_percent": 60, "fill_percent": 80`, 60, 80),
    (`, "begin_percent": 0, "fill_percent": 0`, 0, 0),
  ] {
    orchard = parse(samples.orchard_json.replace(bloom_with(""), bloom_with(fields)))
    levels = orchard.blocks[0].crop[0].levels()
    expect levels.begin == begin and levels.fill == fill
  }
}

test "wrong levels are named" {
  for (fields, words) in [
    (`, "begin_percent": 81, "fill_percent": 80`, "begin_percent over fill_percent"),
    (`, "begin_percent": 101`, "begin_percent"),
    (`, "begin_percent": -1`, "begin_percent"),
    (`, "fill_percent": 101`, "fill_percent"),
    (`, "fill_percent": 79.5`, "fill_percent"),
  ] {
    expect complaint(bloom_with(""), bloom_with(fields)).contains(words)
  }
}

test "slow soil with few watering hours gets a shorter pulse" {
  file = samples.plots_json([samples.Plot { name: "clay", start_percent: 50, hours: 1 }])
  orchard = parse(file.replace(`"intake_mm_per_hour": 4`, `"intake_mm_per_hour": 1.5`))

  // The ground takes 100 liters at once, but only 75 soak in within the hour.
  expect orchard.blocks[0].drip.plan(500)
    == drip.Plan { liters: 75, pulses: 1, open: 450, last: 450, rest: 3_150 }
}

test "the shortest pulse is a second unless it's given" {
  file = samples.fields_json([samples.Field { ..samples.east, min_pulse: 120 }, samples.west])
  expect parse(file).blocks.map(it => it.drip.ratings.min_pulse_seconds) == [120, 1]
}

test "an orchard may have 500 blocks of 16 layers, and no more" {
  plots = List.filled_by(501, number => samples.Plot { name: "{number}", start_percent: 50 })
  expect parse(samples.plots_json(plots[..500])).blocks.size == 500
  expect parse(samples.plots_json(plots)) fails _

  bare = `{ "depth_mm": 1, "holds_percent": 1, "roots_percent": 0 },`
  expect complaint(`"layers": [`, `"layers": [` + bare.repeat(14)) == "nothing"
  expect complaint(`"layers": [`, `"layers": [` + bare.repeat(15)).contains("over 16 layers")
}
