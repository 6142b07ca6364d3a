# Reviews

## 9 January 2027, at ad376c5
There are two bugs. Both need a short ration and a `min_pulse_seconds`, and each moves less than one shortest pulse of a block's water in a day. I saw no panic, and no plan over the ration or the room.

### Bugs
**1. A wetter block gets water that a drier one was just refused.** Take the orchard from the ticket "No more pulses of a few seconds", and add `south`, which is like `west` but starts at 90%. So `east` is at 55%, with a `min_pulse_seconds` of 120, and `west` is at 60%. On their first day, set a ration of 119, and send each block's ASK with no totals.

| Order of waking | east | west | south |
|-|-|-|-|
| east, west, south | 0 | 119 | 0 |
| west, east, south | 0 | **0** | **119** |
| west, south, east | 0 | **0** | 0 |

- **The right answer:** `south` gets 0, and `west`, which is drier and needs far more, gets the 119 that `east` can't use. Rule 5 in NOTES.md says that "a wetter block doesn't get water that a drier one needs, whichever wakes first", and so does the ticket on levels. Nothing new became known between these requests.
- **What it did:** the second row breaks that rule. In the third, the water goes unused. NOTES.md describes the third, but not the second.
- **It doesn't take a tiny ration.** In example/orchard.json, add `low` as a copy of `ridge`. Start north, ridge and low today at 40%, 50% and 95%, with shortest pulses of 120, 60 and 60, and set a ration of 17,050. If they wake as ridge, north, low, they get 0, 16,800 and **250**. With shortest pulses of 1, north gets it all in every order. With a driest block of 72,000 liters an hour and a shortest pulse of 300, I saw 5,900 liters go to a block at 90% after one at 45% was told 0.

**2. A short last pulse is left out though it could be joined.** Take that ticket's orchard, with a `max_pulse_mm` of 1.85 for `east`, so that its ground takes 1,850 liters at once. On 1 June, or any other first day, send:

    RATION 2027-06-01 1 3650
    LEVELS east 2027-06-01 1 59 59
    WEATHER 2027-06-01 1 0.3 5
    ASK east 2027-06-01

- **The right answer:** `liters=3650 pulses=2 open=1800 last=1850 rest=300`. East needs 3,700 and the ration is 3,650, so the plan is 1,800, 1,800 and 50 seconds. The ticket adds the 50 to the pulse before, and README.md leaves it out only if the ground or the hours can't take that. Here they can, and without the LEVELS and WEATHER, that's the reply it gives.
- **What it did:** `liters=3600 pulses=2 open=1800 last=1800 rest=300`. `west`, which is wetter, then got the other 50.

### For the owner to decide
The documents name each of these, and I saw each happen.
1. **Should a short pulse be left out at all?** The ticket says that the plan keeps its liters. In the example, north with a shortest pulse of 120 and a ration of 3,000 gets 2,800. This is the open question in NOTES.md.
2. **Should water be held for a block that can't use it?** With a ration of 5,000 and a driest block whose shortest pulse is 6,000 liters, the other block woke first and was told 0, and then so was the driest. Nothing was watered on any of eight days.
3. **Should the office be able to correct a total?** A block at 27% reported 300,000 liters for yesterday, and then the true 3,000. STATUS went on showing 95% and `filling=no`, and its valve was told 0. No request can undo that, and STATUS gives no warning.
4. **Should a trial be at least the shortest pulse?** With a flow of 3,500, and 120 seconds as both the longest and the shortest pulse, a repaired valve was told 0 for 12 days, at under 30% full.
5. **Should renaming a block end its pause?** A paused block that was renamed got 36,000 liters at its next ASK.

Earlier tickets settled these, so they're only a reminder. A valve that delivers exactly a tenth of each plan took the whole ration for 20 days, and was never called stuck. A sound valve was called stuck after its plan was cut short on three days. A silent valve kept the whole ration from the others for three days. Unplanned water doesn't come off the ration. After the clock is put back, a valve that lists a day that's now in the future is refused.

### What I tried
- **A separate model.** It matched all 245,780 replies in 544 random orchards of 35 days each, with levels, short pulses, stuck valves, late weather, a new year, a leap day and a kill each night. That used a scratch build with a wider `utc_offset_minutes`, to move the date, as did the other runs of several days. The model shares water out as the program does, so it agrees with both bugs, which I found in the committed build.
- **Requests.** Odd numbers, dates and spacing, the 1,200-byte limit, short and wrong tags, a valve's key on STATUS, 100,000 junk datagrams, a real midnight, and 500 valves asking three times each at once, followed by a kill. A repeat of a saved RATION or LEVELS gets `ERR past` once its day is over, though the LEVELS still holds.
- **Files.** Wrong, repeated and cut-off fields in the orchard were refused. So were a second server on the same diary, also through a link, and a damaged diary. A last record that was cut off after a kill was dropped, with a line in the log. When I swapped the diary's folder in use, one more request got `OK` and wasn't in the new folder, and 12 seconds later the answer was `ERR down`. Both of those are the store's doing.
- **Size.** With 500 blocks of 16 layers and 27 years of weather, the day's first ASK took 1.6 s, or 3.9 s with a stage for every day of the year. Each new reading makes the next first ASK pay again, so 20 readings between 20 ASKs took 14 s.
