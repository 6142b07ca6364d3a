// Shows that the order of waking doesn't change a block's share, and that taking a share leaves the
// drier blocks theirs.
part of ration

// **The order of waking** doesn't matter. Of blocks that all differ in dryness, each has the
// same share before and after any other has taken its own.
pub proof fn waking_order_is_ignored(left: Liters, own: Thirst, other: Thirst, waiting: [Thirst]) {
  require waiting.size <= Size.max_items(), waiting.all_distinct(it => it.dryness)
  require waiting.has(own), waiting.has(other), own != other

  spec later = waiting.filter(it => it != other)
  spec taken = share_by_rule(left, other, waiting)

  claim share_by_rule(left - taken, own, later) == share_by_rule(left, own, waiting)

  spec ahead = queue_before(own, waiting)
  spec ahead_later = queue_before(own, later)
  spec ahead_of_other = queue_before(other, waiting)
  queue_is_strict(own, waiting)
  queue_is_strict(own, later)
  queue_is_strict(other, waiting)
  if other.dryness > own.dryness {
    // The other is in the queue ahead of `own`, and its share is just what it would have taken
    // there. So the rest of that queue take what they would have, and leave `own` the same.
    spec at = ahead.find(other) else 0
    prove at < ahead.size and ahead[at] == other
    same_members_sorted(ahead[..at], ahead_of_other, (a, b) => a.dryness > b.dryness)
    prove every it in ahead_later { it != other and ahead.has(it) }
    keeps_the_others(ahead, at)
    same_members_sorted(ahead.without(at), ahead_later, (a, b) => a.dryness > b.dryness)
    can_leave_early(ahead, at, left)
  } else {
    // The other is wetter, so the queue ahead of `own` doesn't change. Its share came out of what
    // that queue and `own` both left, so neither misses it.
    spec at = ahead_of_other.find(own) else 0
    prove at < ahead_of_other.size and ahead_of_other[at] == own
    same_members_sorted(ahead_of_other[..at], ahead, (a, b) => a.dryness > b.dryness)
    same_members_sorted(ahead, ahead_later, (a, b) => a.dryness > b.dryness)
    front_takes_no_more(ahead_of_other, at + 1, left)
    spare_is_unused(ahead, left, taken)
    keeps_usable(own, left - taken_by(ahead, left), taken)
  }
}

// ## What a queue takes

// Taking away liters that a queue wouldn't use makes no difference to it.
proof fn spare_is_unused(queue: [Thirst], left: Int, taken: Int) {
  require 0 <= taken <= left - taken_by(queue, left)

  claim taken_by(queue, left - taken) == taken_by(queue, left)

  if queue.last() is some(last) {
    spare_is_unused(queue[..queue.size - 1], left, taken)
    keeps_usable(last, left - taken_by(queue[..queue.size - 1], left), taken)
  }
}

// Nor does it to one block.
proof fn keeps_usable(own: Thirst, left: Int, taken: Int) {
  require 0 <= taken <= left - own.usable(left)

  claim own.usable(left - taken) == own.usable(left)

  // The usable liters, as a limit, give just those liters.
  drip.is_cut_once(own.drip, min(own.liters, left))

  // The new limit is no lower than that, so it gives no fewer.
  drip.more_is_never_less(own.drip, own.usable(left), min(own.liters, left - taken))

  // It's no higher than the old limit, so it gives no more.
  drip.more_is_never_less(own.drip, min(own.liters, left - taken), min(own.liters, left))
}

// The front of a queue takes no more than the whole of it.
proof fn front_takes_no_more(queue: [Thirst], size: Int, left: Int) {
  require 0 <= size <= queue.size

  claim taken_by(queue[..size], left) <= taken_by(queue, left)

  if size < queue.size { front_takes_no_more(queue[..queue.size - 1], size, left) }
}

// If one of a queue takes its liters out of turn, the others take the same as they would have.
proof fn can_leave_early(queue: [Thirst], at: Int, left: Int) {
  require 0 <= at < queue.size, left >= 0

  spec taken = queue[at].usable(left - taken_by(queue[..at], left))

  claim taken_by(queue.without(at), left - taken) + taken == taken_by(queue, left)

  if at == queue.size - 1 {
    spare_is_unused(queue[..at], left, taken)
  } else {
    can_leave_early(queue[..queue.size - 1], at, left)
  }
}

// ## Who is in a queue

// Without ties, a queue is fixed by who is in it, which is every drier block that's waiting.
proof fn queue_is_strict(own: Thirst, waiting: [Thirst]) {
  require waiting.size <= Size.max_items(), waiting.all_distinct(it => it.dryness)

  spec queue = queue_before(own, waiting)

  claim queue.strictly_sorted((a, b) => a.dryness > b.dryness)
  claim every it: Thirst {
    queue.has(it) == (waiting.has(it) and it.dryness > own.dryness)
  }

  permutation_distinct(queue, waiting.filter(it => it.dryness > own.dryness), it => it.dryness)
}

// Taking one block out of a queue leaves all the others in it.
proof fn keeps_the_others(queue: [Thirst], at: Int) {
  require 0 <= at < queue.size

  claim every it in queue { it == queue[at] or queue.without(at).has(it) }
}
