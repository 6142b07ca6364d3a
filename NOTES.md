# Notes

## Open questions
- **What does a valve that says nothing deliver?** Until it reports a day's total, that day's plan counts as delivered, and the report then corrects the balance. That errs toward too little water, since the spec's promise is about too much.
- **What does a day without weather count as?** No rain, and the month's usual evaporation from the orchard file. So "the room in the root zone" is the room by what's known when the valve asks.
- **How far are the driest blocks favored?** Strictly: a block gets only what's left once every drier block that has yet to ask could be filled. Sharing the shortfall out would be the other reading.
- **Who may ask?** The spec doesn't say, and a UDP sender is easy to forge, so every datagram is signed. Someone who overhears one can still send it again, to keep the server busy or to aim its replies at another address. Stopping that would need a counter in every sender.
- **Should a valve that asks but never opens keep its place?** It does. If it's stuck shut and reports 0 every day, its block stays the driest, and can be given the whole of a short ration every day while the others get none. It could instead lose its place after three such days, as a silent valve does.
- **Does unplanned water use up the ration?** No, since the spec limits planned liters. So the orchard as a whole can draw more than the ration. If that's a legal limit, reported water should come off it too.
- **Should a plan use all of the watering hours?** It has only as many of the block's longest pulses as fit, which can leave up to half of the hours idle. With an intake of 1 mm an hour and 5 hours, a `max_pulse_mm` of 3 gives 3 mm a day, and one of 2.5 gives 5. The server could instead pick the pulse that delivers the most.

## Rules that must always hold
1. A delivery is counted once, however many requests mention it, and in whatever order they arrive.
2. The liters planned for a day never exceed that day's ration.
3. A valve is never told to deliver more than its root zone has room for.
4. Late weather gives the same balance as it would have if it had arrived on time.
5. When water is short, a wetter block doesn't get water that a drier one needs, whichever wakes first. That goes by what's known when each first asks, so a block whose valve failed yesterday counts as watered until it says so.
6. No pulse is more than the soil can take at once, and each has soaked in before the next.
7. Whatever the server has answered survives a crash.

## Other rules
- A block's first ASK of the day fixes its most for that day. Asking again can get less, after rain or water already delivered, but never more, even if the ration is raised. Liters that it no longer needs aren't passed to another block, since it may have acted on the first reply.
- If reports of one day differ, the highest counts, so a total can't be corrected downward. Deliveries from before a block's start are ignored.
- The ration limits plans. If a valve delivers more than its plan, or reports water for today in its first ASK, that wets its soil but takes nothing from other blocks.
- Dryness is the fraction of the root zone that's empty, from its room in whole liters after today's reported rain and deliveries, rounded down to a ten-thousandth. Between equally dry blocks, the first to ask comes first.
- No water is held back for a valve that has missed the last three days on which any valve asked. Until then, what's held for it goes unused. Days before its block's start don't count as missed.
- Rain that's reported for today comes off today's room. That reading stands for the whole day until a revision replaces it.
- A pulse lasts at most 30 minutes, and a rest at least 5. It's also no more than soaks in within the watering hours. Water that doesn't fit in those hours waits for another day.
- Liters are whole numbers, and millimeters have at most three decimals. A day may have up to 2,000 mm of rain and 50 of evaporation. Anything else is malformed.
- The server trusts its clock. If that was ahead and is put back, a valve is refused for as long as it lists a day that's now in the future, and water that was planned for such a day isn't counted until then.
- Editing a block in the orchard file recalculates its whole past. To change it only from now on, move its `start` too. Renaming it loses its deliveries.
- A new usual ration applies from the first day that has no plans yet.
