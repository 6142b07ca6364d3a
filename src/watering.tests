// Compares the server with a slow model of a sample orchard. The model only keeps lists of the
// messages that it accepted, and works everything out from those and the plots' figures.
import ./drip { Hours, MinPulseSeconds }
import ./levels { Levels }
import ./page { Reading, Weather }
import ./samples { Field, Plot, Stage }
import ./schedule { Setting }
import ./units { Evaporation, Millimeters, Percent, Rain }
import ./balance
import ./orchard_file

type Valve = Int where 0 <= it < 3
type DaysAgo = Int where 0 <= it <= 4
type SmallRevision = Int where 1 <= it <= 3
type WholeMillimeters = Int where 0 <= it <= 12
type Hundreds = Int where 0 <= it <= 40

// How much of a plan a valve delivers.
table Part   | percent: Int {
  nothing    | 0
  trickle    | 2
  just_under | 9
  tenth      | 10
  whole      | 100
}

type Step =
  | next_day
  | clock_set_back
  | weather(DaysAgo, SmallRevision, rain: WholeMillimeters, evaporation: WholeMillimeters)
  | ration(Hundreds)
  | ask(Valve)
  | ask_and_report(Valve, DaysAgo, Hundreds)
  | ask_and_report_part(Valve, DaysAgo, Part)

type Scale = Int where 1 <= it <= 9
type Pace = Int where 0 <= it < 5
type FirstDay = Int where 0 <= it <= 6

// In liters an hour. A second of the fastest is 19.4 liters.
const flows = [600, 35, 2_500, 9_000, 70_000]

// What's drawn for a block of an uneven orchard.
data Shape {
  size: Scale,
  spread: Scale,  // Its area, as a multiple of the wetted part.
  pace: Pace,
  hours: Hours,
  first_day: FirstDay,
  start_percent: Percent,
}

fn plots_of(shapes: [Shape; 3]) -> List<Plot> {
  List.filled_by(3, valve => {
    Shape { size, spread, pace, hours, first_day, start_percent } = shapes[valve]
    (wetted, flow) = (10 * size, flows[pace])
    Plot { name: "{valve}", start_percent, first_day, area: wetted * spread, wetted, flow, hours }
  })
}

// The model counts days from 28 June.
data Observed { day: Int, revision: Int, rain: Int, evaporation: Int }
data Report { valve: Valve, day: Int, liters: Int, made_on: Int }
data Promise { valve: Valve, day: Int, liters: Int, on_top_of: Int }
data Order { valve: Valve, day: Int, revision: Int, levels: Levels? }

type Model {
  plots: List<Plot>,
  bloom: Levels = Levels { begin: 100, fill: 100 },
  fruit: Levels = Levels { begin: 100, fill: 100 },
  today: Int = 0,
  readings: List<Observed> = [],
  reports: List<Report> = [],
  promises: List<Promise> = [],
  orders: List<Order> = [],
  rations: Map<Int, Int> = Map(),
}

fn Model.reading(self, day: Int) -> Observed? {
  @readings.filter(reading => reading.day == day).max_by(reading => reading.revision)
}

fn Model.promised(self, valve: Valve, day: Int) -> Int? {
  @promises.first_where(promise => promise.valve == valve and promise.day == day)?.liters
}

// The valve's total for the day, if it carries out its plan.
fn Model.expected(self, valve: Valve, day: Int) -> Int {
  @promises.filter(it => it.valve == valve and it.day == day).sum(it => it.on_top_of + it.liters)
}

fn Model.planned(self) -> Int {
  @promises.filter(promise => promise.day == @today).sum(promise => promise.liters)
}

fn Model.total(self, valve: Valve, day: Int) -> Int {
  @reports.filter(it => it.valve == valve and it.day == day).map(it => it.liters).max() else 0
}

fn Model.is_final(self, valve: Valve, day: Int) -> Bool {
  @reports.any(it => it.valve == valve and it.day == day and it.made_on > day)
}

fn Model.irrigation(self, valve: Valve, day: Int) -> Int {
  max(@total(valve, day), if @is_final(valve, day) { 0 } else { @expected(valve, day) })
}

fn Model.rain_liters(self, valve: Valve, day: Int) -> Int {
  (@reading(day)?.rain else 0) * @plots[valve].wetted
}

fn Model.full_liters(self, valve: Valve) -> Int { 100 * @plots[valve].wetted }

// In milliliters.
fn Model.morning_water(self, valve: Valve, until: Int) -> Int {
  plot = @plots[valve]
  capacities = [60_000 * plot.wetted, 40_000 * plot.wetted]
  var layers = capacities.map(capacity => capacity * plot.start_percent / 100)
  for day in plot.first_day..until {
    usual = if day < 3 { 4 } else { 5 }
    demand = (@reading(day)?.evaporation else usual) * plot.area
      * if day == 0 { 500 } else { 1_000 }
    layers[0] += (@rain_liters(valve, day) + @irrigation(valve, day)) * 1_000
    layers[1] += max(layers[0] - capacities[0], 0)
    for i in 0..2 {
      layers[i] = min(layers[i], capacities[i])
      ease = min(1_000 * layers[i] / (capacities[i] / 2), 1_000)
      layers[i] -= min(demand * [60, 40][i] / 100 * ease / 1_000, layers[i])
    }
  }

  layers.sum()
}

fn Model.room(self, valve: Valve) -> Int {
  held = @morning_water(valve, @today).ceil_div(1_000) + @rain_liters(valve, @today)
  max(@full_liters(valve) - held - @total(valve, @today), 0)
}

fn Model.dryness(self, valve: Valve) -> Int { 10_000 * @room(valve) / @full_liters(valve) }

fn Plot.pulse_seconds(self) -> Int { min(2 * @wetted * 3_600 / @flow, 1_800) }

fn Plot.pulse_liters(self) -> Int { @pulse_seconds() * @flow / 3_600 }

fn Model.levels(self, valve: Valve, day: Int) -> Levels {
  orders = @orders.filter(it => it.valve == valve and it.day <= day)
  orders.max_by(it => (it.day, it.revision))?.levels else if day == 0 { @bloom } else { @fruit }
}

// In milliliters.
fn Model.level(self, valve: Valve, percent: Int) -> Int { 10 * percent * @full_liters(valve) }

fn Model.water_with_rain(self, valve: Valve, day: Int) -> Int {
  @morning_water(valve, day) + 1_000 * @rain_liters(valve, day)
}

fn Model.is_filling(self, valve: Valve, day: Int) -> Bool {
  (water, levels) = (@water_with_rain(valve, day), @levels(valve, day))
  water < @level(valve, levels.begin)
    or (water < @level(valve, levels.fill) and @was_unfinished(valve, day - 1))
}

fn Model.was_unfinished(self, valve: Valve, day: Int) -> Bool {
  if day < @plots[valve].first_day { return false }
  reached = @water_with_rain(valve, day) + 1_000 * @irrigation(valve, day)
  short = @level(valve, @levels(valve, day).fill) - reached
  short > 1_000 * @plots[valve].pulse_liters() and @is_filling(valve, day)
}

fn Model.need(self, valve: Valve) -> Int {
  if not @is_filling(valve, @today) { return 0 }
  short = @level(valve, @levels(valve, @today).fill) - @water_with_rain(valve, @today)
  max(short / 1_000 - @total(valve, @today), 0)
}

// Runs pulses until the liters or the hours are used up, and returns the liters that took.
fn Model.deliverable(self, valve: Valve, liters: Int) -> Int {
  plot = @plots[valve]
  pulse = plot.pulse_seconds()
  cycle = max((pulse * plot.flow).ceil_div(4 * plot.wetted), pulse + 300)
  var open = 0, clock = 0
  while clock + cycle <= 3_600 * (plot.hours else 12) {
    open = min(open + pulse, liters * 3_600 / plot.flow)
    clock += cycle
  }

  // A short last pulse is left out, but for what the surface can take with the one before. Only
  // half-hour pulses ever leave it room, and these plots soak those in as fast as they flow.
  last = open % pulse
  spare = if open > pulse { 2 * plot.wetted * 3_600 / plot.flow - pulse } else { 0 }
  if last < (plot.min_pulse else 1) { open -= max(last - spare, 0) }
  (open * plot.flow).ceil_div(3_600)
}

fn Model.has_started(self, valve: Valve) -> Bool { @plots[valve].first_day <= @today }

fn Model.is_dead(self, valve: Valve) -> Bool {
  own_days = @promises.map(it => it.day).filter(day => @plots[valve].first_day <= day < @today)
  days = Set.of(own_days).keys().sorted()
  days.size >= 3 and days.last_items(3).all(day => @promised(valve, day) is none)
}

fn Model.is_stuck(self, valve: Valve) -> Bool {
  recent = @promises.filter(it => it.valve == valve and @today - 14 <= it.day < @today)
  counted = recent.filter(it => it.liters > 0 and @is_final(valve, it.day)).sorted_by(it => it.day)
  counted.size >= 3 and counted.last_items(3).all(it => 10 * @total(valve, it.day) < it.liters)
}

// Cuts liters down to a trial if the valve is stuck.
fn Model.trusted_with(self, valve: Valve, liters: Int) -> Int {
  if @is_stuck(valve) { min(liters, @plots[valve].pulse_liters()) } else { liters }
}

// Deals the ration out from the driest block to the wettest, and the asker wins a tie.
fn Model.share(self, asker: Valve) -> Int {
  valves: List<Valve> = [0, 1, 2]
  var left = (@rations.get(@today) else 10_000) - @planned()
  for valve in valves.sorted_by(valve => (-@dryness(valve), valve != asker)) {
    portion = @deliverable(valve, min(@trusted_with(valve, @need(valve)), left))
    if valve == asker { return portion }
    if @has_started(valve) and @promised(valve, @today) is none and not @is_dead(valve) {
      left -= portion
    }
  }

  panic("the asker is one of the valves")
}

fn Model.ask(edit self, valve: Valve) -> Int {
  so_far = @total(valve, @today)
  if @promised(valve, @today) is none {
    @promises.push(Promise { valve, day: @today, liters: @share(valve), on_top_of: so_far })
  }

  promise =
    @promises.first_where(it => it.valve == valve and it.day == @today) else panic("it has asked")
  total = promise.on_top_of + @trusted_with(valve, promise.liters)
  @deliverable(valve, (total - so_far).clamp(0, @need(valve)))
}

fn reading(
  revision: SmallRevision,
  rain: WholeMillimeters,
  evaporation: WholeMillimeters,
) -> Reading {
  weather = Weather {
    rain: Millimeters.units(1_000 * rain),
    evaporation: Millimeters.units(1_000 * evaporation),
  }

  Reading { revision, weather }
}

fn compare_report(
  edit state: State,
  edit model: Model,
  orchard: Orchard,
  valve: Valve,
  ago: DaysAgo,
  liters: Liters,
) {
  today = samples.day("2027-06-28") + model.today
  if liters <= 24 * model.plots[valve].flow {
    model.reports.push(Report { valve, day: model.today - ago, liters, made_on: model.today })
  }

  deliveries = [Delivery { day: today - ago, liters }]
  plan = ask(edit state, orchard, orchard.blocks[valve], today, deliveries)
  expect plan.liters == model.ask(valve)
}

fn take_step(edit state: State, edit model: Model, orchard: Orchard, step: Step) {
  today = samples.day("2027-06-28") + model.today
  match step {
    // The model knows the usual evaporation for June and July.
    :next_day => if model.today < 33 { model.today += 1 }
    :clock_set_back => if model.today > 0 { model.today -= 1 }
    :weather(ago, revision, rain, evaporation) => {
      day = model.today - ago
      state.record_weather(today - ago, reading(revision, rain, evaporation)) catch _ {}
      if revision > (model.reading(day)?.revision else 0) {
        model.readings.push(Observed { day, revision, rain, evaporation })
      }
    }
    :ration(hundreds) => {
      revision = (state.page(today).ration?.revision else 0) + 1
      state.set_ration(today, revision, 100 * hundreds) catch _ {}
      if 100 * hundreds >= model.planned() { model.rations[model.today] = 100 * hundreds }
    }
    :ask(valve) | :ask_and_report(valve, _, _) | :ask_and_report_part(valve, _, _)
      if not model.has_started(valve) =>
        expect orchard.block(orchard.blocks[valve].name, today) fails :not_started
    :ask(valve) =>
      expect ask(edit state, orchard, orchard.blocks[valve], today, []).liters == model.ask(valve)
    :ask_and_report(valve, ago, hundreds) =>
      compare_report(edit state, edit model, orchard, valve, ago, 100 * hundreds)
    :ask_and_report_part(valve, ago, part) => {
      planned = model.promised(valve, model.today - ago) else 0
      compare_report(edit state, edit model, orchard, valve, ago, planned * part.percent / 100)
    }
  }
}

fn morning(state: State, block: Block, day: Day) -> List<Int> {
  soil = balance.replay(block, state.schedule(block.name), state.history(block, day)).soil
  soil.layers.map(layer => layer.water)
}

fn compare_with_model(plots: [Plot], days: [List<Step>]) {
  orchard = samples.orchard_of(plots)
  var state = State.new(), model = Model { plots }
  for steps in days {
    for step in steps + [:next_day] { take_step(edit state, edit model, orchard, step) }
    today = samples.day("2027-06-28") + model.today
    for valve, block in orchard.blocks {
      expect state.morning(block, today).soil.water() == model.morning_water(valve, model.today)
    }
  }
}

test "plans and balances match the model's" (days: List<List<Step>>) {
  compare_with_model(samples.even_plots, days)
}

test "an uneven orchard matches the model too" (shapes: [Shape; 3], days: List<List<Step>>) {
  compare_with_model(plots_of(shapes), days)
}

// Steps that are drawn freely seldom make a valve stuck. On these days, after one such step, every
// valve reports what it did with yesterday's plan.
data BusyDay { step: Step, first: Valve, parts: [Part; 3] }

fn steps_of(day: BusyDay) -> List<Step> {
  valves = List.filled_by(3, turn => (day.first + turn) % 3)
  [day.step] + valves.map(valve => Step.ask_and_report_part(valve, 1, day.parts[valve]))
}

test "valves that stick and are repaired match the model" (
  shapes: [Shape; 3],
  days: [BusyDay; 20],
) {
  compare_with_model(plots_of(shapes), days.map(day => steps_of(day)))
}

test "blocks with a shortest pulse match the model" (
  shapes: [Shape; 3],
  seconds: [MinPulseSeconds; 3],
  days: [BusyDay; 20],
) {
  var plots = plots_of(shapes)
  for valve, edit plot in plots { plot.min_pulse = min(seconds[valve], plot.pulse_seconds()) }
  compare_with_model(plots, days.map(day => steps_of(day)))
}

type DaysAhead = Int where 0 <= it <= 3
type Tenths = Int where 0 <= it <= 10

// Two levels in either order, in tens of percent, which often makes water land just on one.
data Band { one: Tenths, other: Tenths }

fn Band.levels(self) -> Levels {
  Levels { begin: 10 * min(@one, @other), fill: 10 * max(@one, @other) }
}

data Overrule { valve: Valve, ahead: DaysAhead, revision: SmallRevision, band: Band? }

fn overrule(edit state: State, edit model: Model, order: Overrule) {
  Overrule { valve, ahead, revision, band } = order
  (day, levels) = (model.today + ahead, band?.levels())
  setting = Setting { day: samples.day("2027-06-28") + day, revision, levels }
  state.set_levels(model.plots[valve].name, setting) catch _ {}
  if not model.orders.any(it => it.valve == valve and it.day == day and it.revision >= revision) {
    model.orders.push(Order { valve, day, revision, levels })
  }
}

fn with_levels(stage: Stage, levels: Levels) -> Stage {
  Stage { ..stage, begin: levels.begin, fill: levels.fill }
}

// The office may set levels before the valves wake, and again before one more step.
data LevelsDay { early: Overrule?, busy: BusyDay, late: Overrule?, step: Step }

test "blocks that are watered between levels match the model" (
  shapes: [Shape; 3],
  bloom: Band,
  fruit: Band,
  days: [LevelsDay; 12],
) {
  var state = State.new()
  var model = Model { plots: plots_of(shapes), bloom: bloom.levels(), fruit: fruit.levels() }
  stages = [
    with_levels(samples.bloom, model.bloom),
    with_levels(samples.fruit, model.fruit),
    samples.dormant,
  ]
  orchard = orchard_file.parse(samples.plots_json(model.plots, stages: stages))
  for day in days {
    if day.early is some(order) { overrule(edit state, edit model, order) }
    for step in steps_of(day.busy) { take_step(edit state, edit model, orchard, step) }
    if day.late is some(order) { overrule(edit state, edit model, order) }
    take_step(edit state, edit model, orchard, day.step)

    today = samples.day("2027-06-28") + model.today
    for valve, block in orchard.blocks {
      if not model.has_started(valve) { continue }
      gauge = state.gauge(block, today, state.morning(block, today))
      expect gauge.levels == model.levels(valve, model.today)
      expect gauge.is_filling() == model.is_filling(valve, model.today)
    }

    take_step(edit state, edit model, orchard, :next_day)
  }
}

type UnderATenth = Int where 0 <= it <= 9
data CloggedDay { percent: UnderATenth, wakes_first: Bool }

// The measure is what the other block would get if it were alone, with a ration of one pulse less.
test "after three wasted plans, a clogged valve costs another block at most a pulse a day" (
  shapes: [Shape; 3],
  hundreds: Hundreds,
  days: [CloggedDay; 15],
) {
  plots = plots_of(shapes).map(plot => Plot { ..plot, first_day: 0 })
  orchard = Orchard { ..samples.orchard_of(plots[..2]), usual_ration: 100 * hundreds }
  (clogged, other) = (orchard.blocks[0], orchard.blocks[1])
  rest_of_ration = max(orchard.usual_ration - plots[0].pulse_liters(), 0)
  alone = Orchard { ..orchard, usual_ration: rest_of_ration, blocks: [other] }

  var state = State.new(), planned = 0, wasted_plans = 0
  for index, day in days {
    today = clogged.start + index
    var apart = copy state
    least = ask(edit apart, alone, other, today, []).liters

    for is_clogged in [day.wakes_first, not day.wakes_first] {
      if is_clogged {
        if planned > 0 { wasted_plans += 1 }
        report = Delivery { day: today - 1, liters: planned * day.percent / 100 }
        planned = ask(edit state, orchard, clogged, today, [report]).liters
      } else {
        liters = ask(edit state, orchard, other, today, []).liters
        expect wasted_plans < 3 or liters >= least
      }
    }
  }
}

type FullPulses = Int where 0 <= it <= 14
type OddSeconds = Int where 0 <= it <= 300

// Ground that takes a little over half an hour's flow at once, and may be slow to soak it in.
data Ground { spare_seconds: OddSeconds, is_slow: Bool, hours: Hours, min_pulse: MinPulseSeconds }

fn Ground.field(self, name: Str, start_percent: Int) -> Field {
  Field {
    name,
    start_percent,
    max_pulse_mm: "{Millimeters.units(1_800 + @spare_seconds)}",
    intake_mm_per_hour: if @is_slow { "1.8" } else { "6" },
    hours: @hours,
    min_pulse: @min_pulse,
  }
}

// Today's rain leaves the orchard's only block with this need.
fn first_liters(orchard: Orchard, needed: Int, ration: Liters) -> Liters {
  block = orchard.blocks[0]
  weather = Weather { rain: Millimeters.units(100_000 - needed), evaporation: 0 }
  var state = State.new()
  state.record_weather(block.start, Reading { revision: 1, weather })
  state.set_ration(block.start, 1, ration)
  ask(edit state, orchard, block, block.start, []).liters
}

test "a block never gets fewer liters because it needs more, or because more is left for it" (
  ground: Ground,
  pulses: FullPulses,
  odd: [OddSeconds; 4],
) {
  orchard = orchard_file.parse(samples.fields_json([ground.field("only", 0)]))
  limits = odd.map(seconds => 1_800 * pulses + seconds).sorted() + [40_000]
  for fixed in limits {
    expect limits.map(needed => first_liters(orchard, needed, fixed)).is_sorted()
    expect limits.map(ration => first_liters(orchard, fixed, ration)).is_sorted()
  }
}

type QuarterHours = Int where 0 <= it <= 60

// In liters an hour. Any `Ground` takes 300 seconds of each, which is the most a shortest pulse can
// be.
const field_flows = [3_600, 3_600, 700, 5_000, 21_000]

// It starts this much wetter than the block before it.
data Rival { ground: Ground, pace: Pace, wetter_by: Scale, place_in_file: u8 }

// The measure is what each block would get if it were alone, with what the drier ones left of the
// ration.
test "in any order of waking, each block gets what it would if the driest woke first" (
  rivals: [Rival; 4],
  quarters: QuarterHours,
  odd: OddSeconds,
  wakings: List<[u8; 4]>,
) {
  var fields = List<Field>(), percent = 63
  for rank, rival in rivals {
    percent += rival.wetter_by
    fields.push(Field { ..rival.ground.field("{rank}", percent), flow: field_flows[rival.pace] })
  }

  ranks = [0, 1, 2, 3]
  in_file = ranks.sorted_by(rank => rivals[rank].place_in_file).map(rank => fields[rank])
  file = orchard_file.parse(samples.fields_json(in_file))
  orchard = Orchard { ..file, usual_ration: 900 * quarters + odd }
  today = orchard.blocks[0].start

  var plans = List<Plan>(), left = orchard.usual_ration
  for field in fields {
    block = orchard.named(field.name)
    var state = State.new()
    plan =
      ask(edit state, Orchard { ..orchard, usual_ration: left, blocks: [block] }, block, today, [])
    plans.push(plan)
    left -= plan.liters
  }

  for times in wakings {
    var state = State.new()
    for rank in ranks.sorted_by(rank => times[rank]) {
      expect ask(edit state, orchard, orchard.named("{rank}"), today, []) == plans[rank]
    }
  }
}

// A total that a valve lists. It's either this far over what its drippers deliver in 24 hours, or
// this far short of it, down to 0.
data Listed { ago: DaysAgo, is_impossible: Bool, margin: u16 }

test "an impossible total changes nothing that's saved or answered" (
  shapes: [Shape; 3],
  days: List<List<(Valve, List<Listed>)>>,
) {
  plots = plots_of(shapes).map(plot => Plot { ..plot, first_day: 0 })
  orchard = samples.orchard_of(plots)
  var told = State.new(), untold = State.new()
  for index, requests in days {
    today = orchard.blocks[0].start + index
    for (valve, totals) in requests {
      (block, most) = (orchard.blocks[valve], 24 * plots[valve].flow)
      all = totals.map(it => Delivery {
        day: today - it.ago,
        liters: if it.is_impossible { most + 1 + it.margin } else { max(most - it.margin, 0) },
      })

      possible = all.filter(it => it.liters <= most)
      plan = ask(edit told, orchard, block, today, all)
      expect plan == ask(edit untold, orchard, block, today, possible)
      for ago in 0..=4 { expect told.page(today - ago) == untold.page(today - ago) }
    }
  }
}

data FieldDay {
  rain: WholeMillimeters,
  evaporation: WholeMillimeters,
  delivered: Hundreds,
  delay: u8,
}

data Ending { layers: List<Int>, liters: Liters, is_stuck: Bool }

// Each day the valve reports yesterday's water. Each reading arrives `delay` days late, followed by
// a wrong one that it has replaced. Returns the last day's figures, once everything has arrived.
fn season(days: [FieldDay]) -> Ending {
  orchard = samples.orchard()
  block = orchard.blocks[2]
  var state = State.new(), liters: Liters = 0
  for index, yesterday in days {
    today = block.start + index + 1
    for earlier, day in days {
      if min(earlier + day.delay, days.size - 1) != index { continue }
      state.record_weather(block.start + earlier, reading(2, day.rain, day.evaporation))
      expect state.record_weather(block.start + earlier, reading(1, 12, 12)) fails :stale(2)
    }

    delivery = Delivery { day: today - 1, liters: 100 * yesterday.delivered }
    liters = ask(edit state, orchard, block, today, [delivery]).liters
  }

  last_day = block.start + days.size
  Ending {
    layers: morning(state, block, last_day),
    liters,
    is_stuck: valve.is_stuck(state, block, last_day),
  }
}

fn on_time(days: [FieldDay]) -> List<FieldDay> { days.map(day => FieldDay { ..day, delay: 0 }) }

test "late weather gives the same balance and plan as weather that's on time" (
  days: List<FieldDay>,
) {
  (late, prompt) = (season(days), season(on_time(days)))
  expect late.layers == prompt.layers

  // The earlier plans may have differed, so the same totals can leave just one of the valves stuck.
  match (late.is_stuck, prompt.is_stuck) {
    (true, false) => expect late.liters == min(prompt.liters, 100)
    (false, true) => expect prompt.liters == min(late.liters, 100)
    else => expect late.liters == prompt.liters
  }
}

test "a valve is judged by the plan that it was sent, whatever weather turns up later" {
  idle = FieldDay { rain: 0, evaporation: 0, delivered: 0, delay: 0 }
  days = [FieldDay { ..idle, delay: 1 }, FieldDay { ..idle, delivered: 1 }, idle, idle]

  // Its 100 liters are under a tenth of the 1,200 planned without a reading, but not of 1,000.
  layers: List<Int> = [2_500_000, 1_600_000]
  expect season(days) == Ending { layers, liters: 100, is_stuck: true }
  expect season(on_time(days)) == Ending { layers, liters: 900, is_stuck: false }
}
