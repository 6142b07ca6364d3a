// The water in a root zone, layer by layer. Only water that roots can reach is counted, so an empty
// layer is at its wilting point and a full one is at field capacity.
must not panic

import ./units { Milliliters, Percent }

pub const max_layers = 16

pub data Layer { capacity: Milliliters, water: Milliliters, roots: Percent }
  where 0 < capacity and water <= capacity

// The layers are listed from the surface down.
pub type Soil { pub readonly layers: List<Layer> } where 1 <= layers.size <= max_layers
  claim @layers.sum(layer => layer.roots) == 100

// Returns none unless the layers have all of the roots between them, and aren't too many.
pub fn Soil.of(take layers: List<Layer>) -> Soil? {
  if layers.size > max_layers or layers.sum(layer => layer.roots) != 100 { return none }
  Soil { layers }
}

// A layer gives its roots all that they ask for until it's half empty, and then less and less.
// That's the water stress of FAO paper 56, with p = 0.5.
fn Layer.uptake(self, demand: Milliliters) -> Milliliters {
  claim result <= @water and 100 * result <= demand * @roots
  claim if 2 * @water >= @capacity { result == min(demand * @roots / 100, @water) }

  ease_per_mille = min(2_000 * @water / @capacity, 1_000)
  min(demand * @roots / 100 * ease_per_mille / 1_000, @water)
}

pub fn Soil.capacity(self) -> Int {
  claim result > 0

  @layers.sum(layer => layer.capacity)
}

pub fn Soil.water(self) -> Int { @layers.sum(layer => layer.water) }

// How much more the soil can hold before water drains below the roots.
pub fn Soil.room(self) -> Int {
  claim result >= 0 and result == @capacity() - @water()

  @layers.sum(layer => layer.capacity - layer.water)
}

// Fills the layers from the top, and returns what drains out of the bottom.
pub fn Soil.soak(edit self, amount: Milliliters) -> Milliliters {
  // No water is made or lost, and none drains while there's room.
  claim @water() + result == old @water() + amount
  claim result == max(amount - old @room(), 0)
  claim @capacity() == old @capacity()

  var left = amount
  for edit layer in @layers {
    kept = min(left, layer.capacity - layer.water)
    layer.water += kept
    left -= kept
  }

  left
}

pub spec fn Soil.soaked(self, amount: Milliliters) -> Soil {
  var soil = self
  _ = soil.soak(amount)
  soil
}

// It's at least half full, and has its roots' part of the demand.
pub spec fn Layer.can_meet(self, demand: Int) -> Bool {
  2 * @water >= @capacity and 100 * @water >= demand * @roots
}

// What the crop gets of its demand.
pub spec fn Soil.uptake(self, demand: Milliliters) -> Int {
  claim 0 <= result <= demand

  // Moist soil gives all of it, but for under a milliliter of rounding in each layer.
  claim if @layers.all(layer => layer.can_meet(demand)) { result > demand - @layers.size }

  proof uptakes_add_up(@layers, demand)

  @layers.sum(layer => layer.uptake(demand))
}

proof fn uptakes_add_up(layers: [Layer], demand: Milliliters) {
  spec uptake = layers.sum(layer => layer.uptake(demand))
  spec roots = layers.sum(layer => layer.roots)

  claim 100 * uptake <= demand * roots
  claim if layers.all(layer => layer.can_meet(demand)) {
    100 * uptake + 99 * layers.size >= demand * roots
  }

  if layers.size > 0 { uptakes_add_up(layers[..layers.size - 1], demand) }
}

// Draws the crop's demand from the layers, in proportion to their roots.
pub fn Soil.supply(edit self, demand: Milliliters) {
  claim @water() == old @water() - old @uptake(demand)
  claim old @water() - demand <= @water() <= old @water()
  claim @capacity() == old @capacity()

  for edit layer in @layers { layer.water -= layer.uptake(demand) }
}
