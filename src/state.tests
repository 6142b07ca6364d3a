import ./samples

test "a repeated reading doesn't make the server replay the orchard" {
  today = samples.day("2027-07-01")
  reading = Reading { revision: 1, weather: Weather { rain: 0, evaporation: 5 } }
  var state = State.new()
  state.record_weather(today - 1, reading)
  for block in samples.orchard().blocks { _ = state.morning(block, today) }

  state.record_weather(today - 1, reading)
  expect state.mornings.size() == 3
}
