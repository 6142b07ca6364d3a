# Reviews
Bugs 1 to 5 have been fixed, and the owner has settled the questions. README.md and NOTES.md say what holds today.

## 9 January 2027, at ad376c5
There are two bugs. Both need a short ration and a `min_pulse_seconds`, and each moves less than one shortest pulse of a block's water in a day. I saw no panic, and no plan over the ration or the room.

### Bugs
**1. A wetter block gets water that a drier one was just refused.** Take the orchard from the ticket "No more pulses of a few seconds", and add `south`, which is like `west` but starts at 90%. So `east` is at 55%, with a `min_pulse_seconds` of 120, and `west` is at 60%. On their first day, set a ration of 119, and send each block's ASK with no totals.

| Order of waking | east | west | south |
|-|-|-|-|
| east, west, south | 0 | 119 | 0 |
| west, east, south | 0 | **0** | **119** |
| west, south, east | 0 | **0** | 0 |

- **The right answer:** `south` gets 0, and `west`, which is drier and needs far more, gets the 119 that `east` can't use. Rule 5 in NOTES.md says that "a wetter block doesn't get water that a drier one needs, whichever wakes first", and so does the ticket on levels. Nothing new became known between these requests.
- **What it did:** the second row breaks that rule. In the third, the water goes unused. NOTES.md describes the third, but not the second.
- **It doesn't take a tiny ration.** In example/orchard.json, add `low` as a copy of `ridge`. Start north, ridge and low today at 40%, 50% and 95%, with shortest pulses of 120, 60 and 60, and set a ration of 17,050. If they wake as ridge, north, low, they get 0, 16,800 and **250**. With shortest pulses of 1, north gets it all in every order. With a driest block of 72,000 liters an hour and a shortest pulse of 300, I saw 5,900 liters go to a block at 90% after one at 45% was told 0.

**2. A short last pulse is left out though it could be joined.** Take that ticket's orchard, with a `max_pulse_mm` of 1.85 for `east`, so that its ground takes 1,850 liters at once. On 1 June, or any other first day, send:

    RATION 2027-06-01 1 3650
    LEVELS east 2027-06-01 1 59 59
    WEATHER 2027-06-01 1 0.3 5
    ASK east 2027-06-01

- **The right answer:** `liters=3650 pulses=2 open=1800 last=1850 rest=300`. East needs 3,700 and the ration is 3,650, so the plan is 1,800, 1,800 and 50 seconds. The ticket adds the 50 to the pulse before, and README.md leaves it out only if the ground or the hours can't take that. Here they can, and without the LEVELS and WEATHER, that's the reply it gives.
- **What it did:** `liters=3600 pulses=2 open=1800 last=1800 rest=300`. `west`, which is wetter, then got the other 50.

### For the owner to decide
The documents name each of these, and I saw each happen.
1. **Should a short pulse be left out at all?** The ticket says that the plan keeps its liters. In the example, north with a shortest pulse of 120 and a ration of 3,000 gets 2,800. This is the open question in NOTES.md.
2. **Should water be held for a block that can't use it?** With a ration of 5,000 and a driest block whose shortest pulse is 6,000 liters, the other block woke first and was told 0, and then so was the driest. Nothing was watered on any of eight days.
3. **Should the office be able to correct a total?** A block at 27% reported 300,000 liters for yesterday, and then the true 3,000. STATUS went on showing 95% and `filling=no`, and its valve was told 0. No request can undo that, and STATUS gives no warning.
4. **Should a trial be at least the shortest pulse?** With a flow of 3,500, and 120 seconds as both the longest and the shortest pulse, a repaired valve was told 0 for 12 days, at under 30% full.
5. **Should renaming a block end its pause?** A paused block that was renamed got 36,000 liters at its next ASK.

Earlier tickets settled these, so they're only a reminder. A valve that delivers exactly a tenth of each plan took the whole ration for 20 days, and was never called stuck. A sound valve was called stuck after its plan was cut short on three days. A silent valve kept the whole ration from the others for three days. Unplanned water doesn't come off the ration. After the clock is put back, a valve that lists a day that's now in the future is refused.

### What I tried
- **A separate model.** It matched all 245,780 replies in 544 random orchards of 35 days each, with levels, short pulses, stuck valves, late weather, a new year, a leap day and a kill each night. That used a scratch build with a wider `utc_offset_minutes`, to move the date, as did the other runs of several days. The model shares water out as the program does, so it agrees with both bugs, which I found in the committed build.
- **Requests.** Odd numbers, dates and spacing, the 1,200-byte limit, short and wrong tags, a valve's key on STATUS, 100,000 junk datagrams, a real midnight, and 500 valves asking three times each at once, followed by a kill. A repeat of a saved RATION or LEVELS gets `ERR past` once its day is over, though the LEVELS still holds.
- **Files.** Wrong, repeated and cut-off fields in the orchard were refused. So were a second server on the same diary, also through a link, and a damaged diary. A last record that was cut off after a kill was dropped, with a line in the log. When I swapped the diary's folder in use, one more request got `OK` and wasn't in the new folder, and 12 seconds later the answer was `ERR down`. Both of those are the store's doing.
- **Size.** With 500 blocks of 16 layers and 27 years of weather, the day's first ASK took 1.6 s, or 3.9 s with a stage for every day of the year. Each new reading makes the next first ASK pay again, so 20 readings between 20 ASKs took 14 s.

## 9 January 2027, a second review, at 10b5ee0
There are three more bugs, all small, and each was seen in the committed build. Their numbers follow on from the two above, which are still open. I saw no panic, no lost data, and no plan over the ration or the room.

### Bugs
**3. A block that starts exactly at its begin level can be filled as if it were under it.** In example/orchard.json, give north a `start` of today, a `start_percent` of 75 and a `wetted_m2` of 1417, and make its second layer 305 mm deep. With today's date, send:

    LEVELS north 2027-01-09 1 75 90
    STATUS north
    ASK north 2027-01-09

- **The right answer:** `layers=75,75,75`, `filling=no` and a plan of 0. README.md says that a block is filling if it's *under* its begin level. The ticket on levels says "Compare exactly", and in its first case a block that starts at its begin level gets 0. With that layer at 300 mm, these are the replies that north gets.
- **What it did:** `layers=75,74,75`, `filling=yes` and `liters=30978 pulses=11 open=1133 last=1061 rest=1266`. A begin level from the crop's stage does the same. It takes sizes that aren't round, and in dry weather it only brings the first filling forward by a day.

**4. Bug 1 also happens with no `min_pulse_seconds`.** In example/orchard.json, add `low` as a copy of `ridge`. Start north, ridge and low today at 40%, 50% and 95%, with a usual ration of 17,002, and send each block's ASK with no totals.

| Order of waking | north | ridge | low |
|-|-|-|-|
| north, ridge, low | 17,000 | 2 | 0 |
| ridge, north, low | 17,000 | **0** | **2** |

- **The right answer:** `low` gets 0 in either order, by rule 5 in NOTES.md.
- **What it did:** `low` got the 2 liters that `ridge` was just refused. With a driest block of 72,000 liters an hour, I saw 19 liters move. That's under a second of its flow and does no harm, but a cure for bug 1 that only deals with shortest pulses won't restore rule 5. README.md, under "Driest first", names only `min_pulse_seconds` as making the order matter.

**5. With a key that isn't UTF-8, the server says `ready` and then ignores rightly signed requests.** Start it with a WATER_KEY of the bytes FF FE ten times over, or of `apfelgärten-am-südhang` in Latin-1. Sign a STATUS and an ASK from those bytes, as README.md says. (example/send.py stops with an error on such a key, so I used my own sender.)

- **The right answer:** a reply, since "the office's key is WATER_KEY", or else a refusal to start.
- **What it did:** no reply to either, and nothing about it in the log. It also starts with a key of just four FF bytes, though it refuses three as not "at least 16 bytes". The hex key that README.md suggests is fine.

### For the owner to decide
The documents name each of these, and I saw each happen.
1. **Should a dry top layer start a filling, or should layers without roots be left out of the levels?** I gave north README.md's apples and all of its roots in its top layer, and started it full on 15 August. With no rain, it was told 0 for 41 days, and ended at `layers=0,100,100` and `filling=no`. Even with the example's own roots, a year of those levels without rain took north's top layer to 23%, and left ridge's lower one under half full on 115 days.
2. **Should a block that was told 0 get water once the cause is put right?** With a ration of 0, a block at 30% was told 0. The office raised the ration to 10,000, that block asked again and got 0, and a block at 90% got it all. A reading of 120 mm that's corrected to 1.2 costs a block its day in the same way. Earlier tickets settled that the first ASK fixes the day's most, but there's no plan here that the valve could be acting on.
3. **Should the server warn when an edit rewrites a block's past?** Raising `area_m2` from 1,000 to 1,500 after 30 days, without moving `start`, took a block from 95% to 31%, and its valve was told 36,000 liters where it had needed 5,000. NOTES.md gives this rule, but README.md doesn't.
4. **Should the office be able to see a LEVELS that's still to come?** A pause that was dated a year ahead got `OK`, and no request shows it until it begins.

### What I tried
- **The sharing rule, which the last model didn't check.** In 60 random orchards of four blocks, with up to six days of history, levels and stuck valves, I ran all 24 orders of waking. All 1,440 days matched simply serving the driest first. Those blocks had a liter a second and no shortest pulse, which keeps bugs 1 and 4 out. Earlier days, here and elsewhere, came from scratch builds with a wider `utc_offset_minutes`.
- **Old diaries.** Diaries of 21 days that were written by ba77ada, 529735e and 2eeac8b opened in this build, after a kill or a clean stop, and gave the same replies.
- **Failures.** With writes failing, new plans got `ERR down`, repeats and STATUS were still answered, and the server recovered by itself. No plan that had been sent was lost in 20 stops during or just after a burst of ASKs. Other files in the data folder were left alone.
- **Tags and input.** Replies that were sent back to the server, as they were or rearranged, got nothing. Long keys, keys with spaces, the years 0000 and 9999, the largest revision, and 20 odd orchard files were all handled or refused cleanly.
- **Size, with a delivery for every block on every day.** With 500 blocks and ten years, the first ASK took 0.9 s and the server up to 360 MB. With 27 years it took 3.1 s and 940 MB, and the diary was 415 MB on disk. Memory grows by about 35 MB a year, so README.md's 70 MB is only for a young diary.
