// Shares out the day's ration. Valves wake one at a time and in any order, so water is held back
// for the drier blocks that have yet to ask. thirst.stet finds those blocks in the diary.
part lemmas/ration

import ./drip { Drip }
import ./units { Liters }

pub data Thirst {
  dryness: Int,  // How empty the root zone is, in ten-thousandths.
  liters: Size,  // What the block needs, before that's made into pulses.
  drip: Drip,
}

// ## The rule

// How much of `left` one block could use, which is what its plan would have if that were all its
// own.
spec fn Thirst.usable(self, left: Int) -> Int { @drip.deliverable(min(@liters, left)) }

// What the blocks take between them, if each in turn gets its plan from what's left by then.
spec fn taken_by(queue: [Thirst], left: Int) -> Int {
  claim 0 <= result <= max(left, 0)

  last = queue.last() else return 0
  earlier = taken_by(queue[..queue.size - 1], left)
  earlier + last.usable(left - earlier)
}

// What the blocks that are drier than `own` would take of `left`, if they had their plans first.
pub spec fn taken_by_drier(left: Int, own: Thirst, waiting: [Thirst]) -> Int {
  taken_by(queue_before(own, waiting), left)
}

// A block's share is what it can use of all that the drier ones wouldn't take.
spec fn share_by_rule(left: Int, own: Thirst, waiting: [Thirst]) -> Int {
  own.usable(left - taken_by_drier(left, own, waiting))
}

// ## Working it out

// Returns how much of the `left` liters a block gets, given the blocks that are still `waiting`.
pub fn share(left: Liters, own: Thirst, waiting: [Thirst]) -> Liters {
  claim result == share_by_rule(left, own, waiting)
  claim result <= left and result <= own.liters

  // **The driest come first.** They can have just as much afterward as they could before.
  claim taken_by_drier(left - result, own, waiting) == taken_by_drier(left, own, waiting)

  queue = queue_before(own, waiting)
  var spare = left
  for done, other in queue {
    invariant spare == left - taken_by(queue[..done], left)

    spare -= other.drip.plan(min(other.liters, spare)).liters
  }

  liters = own.drip.plan(min(own.liters, spare)).liters
  proof spare_is_unused(queue, left, liters)
  liters
}

// The blocks that are drier than `own`, with the driest first, and equals in the order given.
// The rule uses this too, so its claims say exactly what it returns.
fn queue_before(own: Thirst, waiting: [Thirst]) -> List<Thirst> {
  spec drier = waiting.filter(other => other.dryness > own.dryness)

  claim result.sorted((a, b) => a.dryness > b.dryness)
  claim keeps_ties(result, drier, (a, b) => a.dryness > b.dryness)

  var queue = waiting.filter(other => other.dryness > own.dryness)
  queue.sort_with((a, b) => a.dryness > b.dryness)
  queue
}
