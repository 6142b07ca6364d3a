# Notes

## Rules that must always hold
1. **Counted once.** A delivery is counted once, however many requests mention it, and in whatever order they arrive.
2. **Impossible totals.** An impossible total changes nothing that's saved or answered, except that one for a future day or over a billion liters is refused like any other.
3. **The order of arrival.** Late weather gives the same balance as it would have if it had arrived on time. Whether a block is filling depends on its weather, irrigation and levels, and never on the order in which they arrived. Whether a valve is stuck doesn't depend on how often a total is reported. A restart changes none of these.
4. **The ration.** The liters planned for a day never exceed that day's ration.
5. **Room and levels.** No plan has more than the root zone has room for, or takes a block above that day's fill level. A block that isn't filling is told to deliver nothing.
6. **Sharing.** When water is short, a wetter block doesn't get water that a drier one needs and could use, and no more is held back for a block than its plan would have. That goes by what's known when each first asks. If no two blocks are equally dry and nothing new becomes known between their requests, each gets the same first plan in any order of waking. It's news when a valve that's no longer waited for asks again.
7. **More is never less.** A block never gets fewer liters because it needs more, or because more is left for it.
8. **Stuck valves.** Once a valve is known to be stuck, it takes at most one pulse of a day's ration from the other blocks, whichever wakes first. What it was given before that was known isn't taken back.
9. **Pulses.** No pulse is shorter than its block's `min_pulse_seconds`, or more than the soil can take at once, and each has soaked in before the next.
10. **The start.** No layer starts under its `start_percent`, or a whole milliliter or more over it.
11. **Crashes.** Whatever the server has answered survives a crash.
12. **Keys.** Any key that the server starts with works.

## Other rules
### Totals
- Until a valve reports a day's total, that day's first plan counts as delivered, even if a later reply was less. So a block whose valve failed yesterday is ranked as watered until it says so.
- Water that a valve reports for today in its first ASK wets its soil, and its plan comes on top of that.
- The total that a valve is judged by is all that it reported for the day, including water from before its first plan.
- Deliveries from before a block's start are ignored.

### Weather
- A day without a reading has no rain. So the room in the root zone is the room by what's known when the valve asks.
- A reading for today stands for the whole day, until a revision replaces it.

### Plans
- Asking again can get less, after rain, new levels or water already delivered. It never gets more than the first plan, even if the ration is raised or the valve turns out not to be stuck.
- Liters that a block no longer needs aren't passed to another, since its valve may have acted on the first reply.
- A valve that turns out to be stuck after its first ASK of the day is cut to what's left of one pulse.
- Dryness is the fraction of the root zone that's empty, from its room in whole liters after today's reported rain and deliveries, rounded down to a ten-thousandth.
- What's held for a silent valve goes unused. It hasn't missed the days before its block's start, or those on which it was told 0.
- A block's first day doesn't follow an unfinished one. A LEVELS that's dated before its start still holds once it has started.
- A new usual ration applies from the first day that has no plans yet.

### Requests and the server
- Liters are whole numbers, and millimeters have at most three decimals. A day may have up to 2,000 mm of rain and 50 of evaporation. Anything else is malformed.
- Every datagram is signed, but one that's overheard can be sent again, to keep the server busy or to aim its replies at another address.
- The server trusts its clock. If that was ahead and is put back, a valve is refused for as long as it lists a day that's now in the future, and water that was planned for such a day isn't counted until then.
