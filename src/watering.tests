// Compares the server with a slow model of the sample orchard. The model only keeps lists of the
// messages that it accepted, and works everything out from those.
import ./page { Reading, Weather }
import ./samples
import ./units { Evaporation, Millimeters, Rain }

type Valve = Int where 0 <= it < 3
type DaysAgo = Int where 0 <= it <= 4
type SmallRevision = Int where 1 <= it <= 3
type WholeMillimeters = Int where 0 <= it <= 12
type Hundreds = Int where 0 <= it <= 40

type Step =
  | next_day
  | clock_set_back
  | weather(DaysAgo, SmallRevision, rain: WholeMillimeters, evaporation: WholeMillimeters)
  | ration(Hundreds)
  | ask(Valve)
  | ask_and_report(Valve, DaysAgo, Hundreds)

// The model counts days from 28 June, when the blocks start.
data Observed { day: Int, revision: Int, rain: Int, evaporation: Int }
data Report { valve: Valve, day: Int, liters: Int, made_on: Int }
data Promise { valve: Valve, day: Int, liters: Int }

type Model {
  today: Int = 0,
  readings: List<Observed> = [],
  reports: List<Report> = [],
  promises: List<Promise> = [],
  rations: Map<Int, Int> = Map(),
}

fn Model.reading(self, day: Int) -> Observed? {
  @readings.filter(reading => reading.day == day).max_by(reading => reading.revision)
}

fn Model.promised(self, valve: Valve, day: Int) -> Int? {
  @promises.first_where(promise => promise.valve == valve and promise.day == day)?.liters
}

fn Model.planned(self) -> Int {
  @promises.filter(promise => promise.day == @today).sum(promise => promise.liters)
}

fn Model.reported(self, valve: Valve, day: Int) -> Int {
  @reports.filter(it => it.valve == valve and it.day == day).map(it => it.liters).max() else 0
}

fn Model.watered(self, valve: Valve, day: Int) -> Int {
  is_final = @reports.any(it => it.valve == valve and it.day == day and it.made_on > day)
  max(@reported(valve, day), if is_final { 0 } else { @promised(valve, day) else 0 })
}

// In milliliters.
fn Model.morning_water(self, valve: Valve) -> Int {
  capacities = [3_000_000, 2_000_000]
  var layers = capacities.map(capacity => capacity * [100, 90, 80][valve] / 100)
  for day in 0..@today {
    usual = if day < 3 { 4 } else { 5 }
    demand = (@reading(day)?.evaporation else usual) * if day == 0 { 50_000 } else { 100_000 }
    layers[0] += (@reading(day)?.rain else 0) * 50_000 + @watered(valve, day) * 1_000
    layers[1] += max(layers[0] - capacities[0], 0)
    for i in 0..2 {
      layers[i] = min(layers[i], capacities[i])
      ease = min(1_000 * layers[i] / (capacities[i] / 2), 1_000)
      layers[i] -= min(demand * [60, 40][i] / 100 * ease / 1_000, layers[i])
    }
  }

  layers.sum()
}

fn Model.room(self, valve: Valve) -> Int {
  max((5_000_000 - @morning_water(valve)) / 1_000 - 50 * (@reading(@today)?.rain else 0), 0)
}

fn Model.is_dead(self, valve: Valve) -> Bool {
  days = Set.of(@promises.map(it => it.day).filter(day => day < @today)).keys().sorted()
  days.size >= 3 and days.last_items(3).all(day => @promised(valve, day) is none)
}

// Deals the ration out from the driest block to the wettest, and the asker wins a tie.
fn Model.share(self, asker: Valve) -> Int {
  valves: List<Valve> = [0, 1, 2]
  var left = (@rations.get(@today) else 10_000) - @planned()
  for valve in valves.sorted_by(valve => (-@room(valve), valve != asker)) {
    portion = min(min(@room(valve), 2_400), left)
    if valve == asker { return portion }
    if @promised(valve, @today) is none and not @is_dead(valve) { left -= portion }
  }

  panic("the asker is one of the valves")
}

fn Model.ask(edit self, valve: Valve) -> Int {
  allowance = @promised(valve, @today) else @share(valve)
  if @promised(valve, @today) is none {
    @promises.push(Promise { valve, day: @today, liters: allowance })
  }

  max(min(allowance, @room(valve)) - @reported(valve, @today), 0)
}

fn reading(
  revision: SmallRevision,
  rain: WholeMillimeters,
  evaporation: WholeMillimeters,
) -> Reading {
  weather = Weather {
    rain: Millimeters.units(1_000 * rain),
    evaporation: Millimeters.units(1_000 * evaporation),
  }

  Reading { revision, weather }
}

fn take_step(edit state: State, edit model: Model, orchard: Orchard, step: Step) {
  today = orchard.blocks[0].start + model.today
  match step {
    // The model knows the usual evaporation for June and July.
    :next_day => if model.today < 33 { model.today += 1 }
    :clock_set_back => if model.today > 0 { model.today -= 1 }
    :weather(ago, revision, rain, evaporation) => {
      day = model.today - ago
      state.record_weather(today - ago, reading(revision, rain, evaporation)) catch _ {}
      if revision > (model.reading(day)?.revision else 0) {
        model.readings.push(Observed { day, revision, rain, evaporation })
      }
    }
    :ration(hundreds) => {
      revision = (state.page(today).ration?.revision else 0) + 1
      state.set_ration(today, revision, 100 * hundreds) catch _ {}
      if 100 * hundreds >= model.planned() { model.rations[model.today] = 100 * hundreds }
    }
    :ask(valve) =>
      expect ask(edit state, orchard, orchard.blocks[valve], today, []).liters == model.ask(valve)
    :ask_and_report(valve, ago, hundreds) => {
      liters = 100 * hundreds
      model.reports.push(Report { valve, day: model.today - ago, liters, made_on: model.today })
      deliveries = [Delivery { day: today - ago, liters }]
      plan = ask(edit state, orchard, orchard.blocks[valve], today, deliveries)
      expect plan.liters == model.ask(valve)
    }
  }
}

fn morning(state: State, block: Block, day: Day) -> List<Int> {
  balance.replay(block, state.history(block, day)).layers.map(layer => layer.water)
}

test "plans and balances match the model's" (days: List<List<Step>>) {
  orchard = samples.orchard()
  var state = State.new(), model = Model {}
  for steps in days {
    for step in steps + [:next_day] { take_step(edit state, edit model, orchard, step) }
    for valve, block in orchard.blocks {
      expect state.morning(block, block.start + model.today).water() == model.morning_water(valve)
    }
  }
}

data FieldDay {
  rain: WholeMillimeters,
  evaporation: WholeMillimeters,
  delivered: Hundreds,
  delay: u8,
}

// Each day the valve reports yesterday's water. Each reading arrives `delay` days late, followed by
// a wrong one that it has replaced. Returns the last plan, once everything has arrived.
fn season(days: [FieldDay]) -> (Liters, List<Int>) {
  orchard = samples.orchard()
  block = orchard.blocks[2]
  var state = State.new(), liters: Liters = 0
  for index, yesterday in days {
    today = block.start + index + 1
    for earlier, day in days {
      if min(earlier + day.delay, days.size - 1) != index { continue }
      state.record_weather(block.start + earlier, reading(2, day.rain, day.evaporation))
      expect state.record_weather(block.start + earlier, reading(1, 12, 12)) fails :stale(2)
    }

    delivery = Delivery { day: today - 1, liters: 100 * yesterday.delivered }
    liters = ask(edit state, orchard, block, today, [delivery]).liters
  }

  (liters, morning(state, block, block.start + days.size))
}

test "late weather gives the same balance and plan as weather that's on time" (
  days: List<FieldDay>,
) {
  expect season(days) == season(days.map(day => FieldDay { ..day, delay: 0 }))
}
