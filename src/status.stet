// Describes a block for the grower.
import ./balance
import ./crop
import ./levels { brim }
import ./orchard { Block }
import ./state { State }
import ./units { date_of, Day }
import ./valve

// Shows the balance as it stood this morning, which days' weather it still has to guess, today's
// levels, and whether the valve needs repair.
pub fn describe(state: State, block: Block, today: Day) -> Text {
  history = state.history(block, today)
  morning = balance.replay(block, state.schedule(block.name), history)
  soil = morning.soil
  stage = crop.stage_on(block.crop, date_of(today))
  layers = soil.layers.map(layer => "{100 * layer.water / layer.capacity}").join(",")

  var line = "BLOCK {date_of(today)} stage={stage.name}"
  line.add(" water={soil.water() / 1_000} room={soil.room() / 1_000} layers={layers}")
  line.add(" missing={history.count(facts => facts.weather is none)}")
  if history.find_where(facts => facts.weather is none) is some(days_since_start) {
    line.add(" first_missing={date_of(block.start + days_since_start)}")
  }

  gauge = state.gauge(block, today, morning)
  if gauge.levels != brim {
    filling = if gauge.is_filling() { "yes" } else { "no" }
    line.add(" begin={gauge.levels.begin} fill={gauge.levels.fill} filling={filling}")
  }

  if valve.is_stuck(state, block, today) { line.add(" valve=stuck") }
  line
}
