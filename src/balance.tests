import ./page { Meter, Page }
import ./samples
import ./units { Evaporation }

fn measured(rain: Rain, evaporation: Evaporation, irrigation: Irrigation = 0) -> Facts {
  Facts { weather: Weather { rain, evaporation }, irrigation }
}

// The block starts with 4,000 of its 5,000 liters, on the last day of bloom.
fn liters_after(history: [Facts]) -> Int {
  replay(samples.orchard().blocks[2], Schedule(), history).soil.water() / 1_000
}

test "the crop's use follows its stage of growth" {
  expect liters_after([]) == 4_000
  expect liters_after([measured(0, 2)]) == 3_900
  expect liters_after([measured(0, 2), measured(0, 2)]) == 3_700
}

test "rain on the wetted area and irrigation are added, and what doesn't fit drains away" {
  expect liters_after([measured(4, 0, irrigation: 30)]) == 4_230
  expect liters_after([measured(100, 2)]) == 4_900
}

test "the largest plan can come on top of the largest report" {
  var page = Page()
  page.default_ration(1_000_000_000)
  page.record_delivery("dry", Meter { liters: 1_000_000_000, is_final: false })
  page.allow("dry", 1_000_000_000)
  expect page.irrigation("dry") == 2_000_000_000
  expect liters_after([measured(2_000, 0, page.irrigation("dry"))]) == 5_000
}

test "a day without a reading has no rain, and the month's usual evaporation" {
  unknown = Facts { weather: none, irrigation: 0 }
  expect liters_after([unknown]) == 3_800
  expect liters_after([measured(0, 0), measured(0, 0), measured(0, 0), unknown]) == 3_500
}
