# Notes

## Rules that must always hold
1. A delivery is counted once, however many requests mention it, and in whatever order they arrive.
2. The liters planned for a day never exceed that day's ration.
3. A valve is never told to deliver more than its root zone has room for.
4. Late weather gives the same balance as it would have if it had arrived on time.
5. When water is short, a wetter block doesn't get water that a drier one needs and could use, whichever wakes first. That goes by what's known when each first asks, so a block whose valve failed yesterday counts as watered until it says so. A block needs water only while it's filling, and a stuck valve's block needs only a trial. No more is held back for a block than its plan would have, and equally dry ones are taken to ask in the orchard's order.
6. No pulse is more than the soil can take at once, and each has soaked in before the next.
7. Whatever the server has answered survives a crash.
8. Once a valve is known to be stuck, it takes at most one pulse of a day's ration from the other blocks, whichever wakes first. What it was given before that was known isn't taken back.
9. Whether a valve is stuck doesn't depend on how often a total is reported, or on a restart.
10. No plan takes a block above that day's fill level, and a block that isn't filling is told to deliver nothing.
11. Whether a block is filling depends on its weather, irrigation and levels, never on the order in which they arrived, or on a restart.
12. No valve is told to open for less than its block's `min_pulse_seconds`.
13. A block never gets fewer liters because it needs more, or because more is left for it.
14. If no two blocks are equally dry and nothing new becomes known between their requests, each gets the same first plan in any order of waking. It's news when a valve that's no longer waited for asks again.
15. An impossible total changes nothing that's saved or answered, except that one for a future day or over a billion liters is refused like any other.
16. No layer starts under its `start_percent`, or a whole milliliter or more over it.
17. Any key that the server starts with works.

## Other rules
- A block's first ASK of the day fixes its most for that day. Asking again can get less, after rain, new levels or water already delivered, but never more, even if the ration or its levels are raised or its valve turns out not to be stuck. Liters that it no longer needs aren't passed to another block, since it may have acted on the first reply.
- A valve that turns out to be stuck after its first ASK of the day is cut to what's left of one pulse. Its first plan stays charged to the ration, and is what the day is judged by, so a valve that delivers just that pulse can fail the day.
- A trial is a pulse's whole liters, and isn't rounded up, even if that makes it no water or too short to run.
- Until a valve reports a day's total, that day's plan counts as delivered, also when blocks are ranked, and even if a later reply was less. The report then corrects the balance.
- A day without weather has no rain, and the month's usual evaporation. So the room in the root zone is the room by what's known when the valve asks.
- Deliveries from before a block's start are ignored.
- A total is judged possible or not by the block's flow when it arrives. Another total for the same day in the same ASK still counts.
- The ration limits plans. If a valve delivers more than its plan, or reports water for today in its first ASK, that wets its soil but takes nothing from other blocks. So the orchard can draw more than the ration.
- Dryness is the fraction of the root zone that's empty, from its room in whole liters after today's reported rain and deliveries, rounded down to a ten-thousandth, whatever the block's levels.
- No water is held back for a valve that has missed the last three days on which any valve asked. Until then, what's held for it goes unused. Days before its block's start don't count as missed, and nor do those on which it was told 0.
- A block's first day doesn't follow an unfinished one. A LEVELS that's dated before its start still holds once it has started.
- The total that a valve is judged by is all that it reported for the day, including water from before its first plan.
- Rain that's reported for today comes off today's room. That reading stands for the whole day until a revision replaces it.
- Plans use the block's longest pulse. That lasts at most 30 minutes, and a rest at least 5. It's also no more than soaks in within the watering hours. Water that doesn't fit in those hours waits for another day.
- If a short last pulse is added to the one before, and that then needs longer to soak in, all the plan's rests are that long.
- Every datagram is signed, but one that's overheard can be sent again, to keep the server busy or to aim its replies at another address.
- Liters are whole numbers, and millimeters have at most three decimals. A day may have up to 2,000 mm of rain and 50 of evaporation. Anything else is malformed.
- The server trusts its clock. If that was ahead and is put back, a valve is refused for as long as it lists a day that's now in the future, and water that was planned for such a day isn't counted until then.
- Editing a block or its crop in the orchard file recalculates its whole past, including which days were unfinished. To change it only from now on, move its `start` too. Renaming it loses its deliveries and its LEVELS.
- A day is saved as one page, which is written again whole whenever any of it changes.
- A new usual ration applies from the first day that has no plans yet.
