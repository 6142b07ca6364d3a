// Answers a valve that has woken up.
import ./balance
import ./drip { Plan }
import ./orchard { Block }
import ./page { Meter }
import ./refusal { Refusal }
import ./state { State }
import ./units { Day, Liters }

// All that a valve has delivered on one day.
pub data Delivery { day: Day, liters: Liters }

// Takes in the valve's deliveries, and tells it what to deliver from now on.
pub fn ask(edit state: State, block: Block, today: Day, deliveries: [Delivery]) -> Plan {
  for delivery in deliveries {
    if delivery.day > today { fail Refusal.future }

    // The block's starting moisture already takes in whatever came before it.
    if delivery.day >= block.start {
      report = Meter { liters: delivery.liters, is_final: delivery.day < today }
      state.record_delivery(delivery.day, block.name, report)
    }
  }

  morning = balance.replay(block, state.history(block, today))
  room = balance.room(block, morning, state.page(today).weather())
  if not state.page(today).allowances.has(block.name) {
    state.allow(today, block.name, block.drip.plan(room).liters)
  }

  // A valve may ask again because a reply was lost, or because it restarted partway through its
  // plan.
  page = state.page(today)
  block.drip.plan(max(min(page.allowance(block.name), room) - page.metered(block.name), 0))
}
