// Shares out the day's ration. Valves wake one at a time and in any order, so water is held back
// for the drier blocks that have yet to ask.
import ./units { Liters }

pub data Thirst {
  dryness: Int,    // How empty the root zone is, in ten-thousandths.
  liters: Liters,  // What the block would get if there were no ration.
}

// Returns how much of the `left` liters a block gets, given the blocks that are still `waiting`.
pub fn share(left: Liters, own: Thirst, waiting: [Thirst]) -> Liters {
  spec drier_need = waiting.filter(other => other.dryness > own.dryness).sum(other => other.liters)

  claim result <= left and result <= own.liters

  // **The driest come first.** A block gets water only if enough remains to fill every drier one.
  claim result == 0 or left - result >= drier_need

  // It goes short only if all that remains is needed by drier ones.
  claim result == own.liters or left - result <= drier_need

  held_back = waiting.filter(other => other.dryness > own.dryness).sum(other => other.liters)
  min(own.liters, max(left - held_back, 0))
}
