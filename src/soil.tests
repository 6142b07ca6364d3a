// Each layer holds a liter, and the upper one has three quarters of the roots.
fn two_layers(upper: Milliliters, lower: Milliliters) -> Soil {
  layers: List<Layer> = [
    Layer { capacity: 1_000, water: upper, roots: 75 },
    Layer { capacity: 1_000, water: lower, roots: 25 },
  ]
  Soil.of(layers) else panic("those are all the roots")
}

test "water fills the upper layer first, and drains once both are full" {
  var soil = two_layers(600, 500)
  expect soil.soak(300) == 0 and soil == two_layers(900, 500)
  expect soil.soak(300) == 0 and soil == two_layers(1_000, 700)
  expect soil.room() == 300
  expect soil.soak(450) == 150 and soil == two_layers(1_000, 1_000)
}

test "the crop drinks from each layer by its share of the roots" {
  var soil = two_layers(1_000, 500)
  soil.supply(200)
  expect soil == two_layers(850, 450)
}

test "a layer that's under half full gives less" {
  var soil = two_layers(250, 0)
  soil.supply(200)
  expect soil == two_layers(175, 0)
}

test "a layer can't give more than it has" {
  var soil = two_layers(600, 1_000)
  soil.supply(2_000)
  expect soil == two_layers(0, 500)
}

test "a soil's layers have all of the roots between them" {
  expect Soil.of([]) is none
  layer = Layer { capacity: 1_000, water: 0, roots: 50 }
  expect Soil.of([layer, Layer { ..layer, roots: each(49, 51) }]) is none
}
