// The water in a root zone, layer by layer. Only water that roots can reach is counted, so an empty
// layer is at its wilting point and a full one is at field capacity.
must not panic

import ./units { Milliliters, Percent }

pub const max_layers = 16

pub data Layer { capacity: Milliliters, water: Milliliters, roots: Percent }
  where 0 < capacity and water <= capacity

// The layers are listed from the surface down.
pub data Soil { layers: List<Layer> } where 1 <= layers.size <= max_layers

// A layer gives its roots all that they ask for until it's half empty, and then less and less.
// That's the water stress of FAO paper 56, with p = 0.5.
fn Layer.uptake(self, demand: Milliliters) -> Milliliters {
  claim result <= @water and 100 * result <= demand * @roots

  ease_per_mille = min(2_000 * @water / @capacity, 1_000)
  min(demand * @roots / 100 * ease_per_mille / 1_000, @water)
}

pub fn Soil.capacity(self) -> Int { @layers.sum(layer => layer.capacity) }

pub fn Soil.water(self) -> Int { @layers.sum(layer => layer.water) }

// How much more the soil can hold before water drains below the roots.
pub fn Soil.room(self) -> Int {
  claim result >= 0

  @layers.sum(layer => layer.capacity - layer.water)
}

// Fills the layers from the top, and returns what drains out of the bottom.
pub fn Soil.soak(edit self, amount: Milliliters) -> Milliliters {
  // No water is made or lost, and none drains while there's room.
  claim @water() + result == old @water() + amount
  claim result == max(amount - old @room(), 0)

  var left = amount
  for edit layer in @layers {
    kept = min(left, layer.capacity - layer.water)
    layer.water += kept
    left -= kept
  }

  left
}

// Draws the crop's demand from the layers, in proportion to their roots.
pub fn Soil.supply(edit self, demand: Milliliters) {
  claim @water() <= old @water()

  for edit layer in @layers { layer.water -= layer.uptake(demand) }
}
