// Shares out the day's ration. Valves wake one at a time and in any order, so water is held back
// for the drier blocks that have yet to ask.
import ./drip { Drip }
import ./units { Liters }

pub data Thirst {
  dryness: Int,  // How empty the root zone is, in ten-thousandths.
  liters: Size,  // What the block needs, before that's made into pulses.
  drip: Drip,
}

// The liters that the block's plan would have, if `left` were left for it.
spec fn Thirst.portion(self, left: Int) -> Int { @drip.deliverable(min(@liters, left)) }

// What the blocks take between them, if each in turn gets its plan from what's left by then.
spec fn taken_by(queue: [Thirst], left: Int) -> Int {
  claim 0 <= result <= max(left, 0)

  last = queue.last() else return 0
  earlier = taken_by(queue[..queue.size - 1], left)
  earlier + last.portion(left - earlier)
}

// The blocks that are drier than `own`, with the driest first, and equals in the order given.
fn queue_before(own: Thirst, waiting: [Thirst]) -> List<Thirst> {
  spec drier = waiting.filter(other => other.dryness > own.dryness)

  claim result.sorted((a, b) => a.dryness > b.dryness)
  claim keeps_ties(result, drier, (a, b) => a.dryness > b.dryness)

  var queue = waiting.filter(other => other.dryness > own.dryness)
  queue.sort_with((a, b) => a.dryness > b.dryness)
  queue
}

pub spec fn held_back(left: Int, own: Thirst, waiting: [Thirst]) -> Int {
  taken_by(queue_before(own, waiting), left)
}

// Returns how much of the `left` liters a block gets, given the blocks that are still `waiting`.
pub fn share(left: Liters, own: Thirst, waiting: [Thirst]) -> Liters {
  claim result <= left and result <= own.liters

  // It gets its plan from all that the drier ones wouldn't use.
  claim result == own.portion(left - held_back(left, own, waiting))

  // **The driest come first.** They can have just as much afterward as they could before.
  claim held_back(left - result, own, waiting) == held_back(left, own, waiting)

  queue = queue_before(own, waiting)
  var spare = left
  for done, other in queue {
    invariant spare == left - taken_by(queue[..done], left)

    spare -= other.drip.plan(min(other.liters, spare)).liters
  }

  liters = own.drip.plan(min(own.liters, spare)).liters
  proof spare_is_unused(queue, left, liters)
  liters
}

// Taking away liters that a queue wouldn't use makes no difference to it.
proof fn spare_is_unused(queue: [Thirst], left: Int, taken: Int) {
  require 0 <= taken <= left - taken_by(queue, left)

  claim taken_by(queue, left - taken) == taken_by(queue, left)

  if queue.last() is some(last) {
    spare_is_unused(queue[..queue.size - 1], left, taken)
    keeps_portion(last, left - taken_by(queue[..queue.size - 1], left), taken)
  }
}

proof fn keeps_portion(own: Thirst, left: Int, taken: Int) {
  require 0 <= taken <= left - own.portion(left)

  claim own.portion(left - taken) == own.portion(left)

  drip.is_cut_once(own.drip, min(own.liters, left))
  drip.more_is_never_less(own.drip, own.portion(left), min(own.liters, left - taken))
  drip.more_is_never_less(own.drip, min(own.liters, left - taken), min(own.liters, left))
}
