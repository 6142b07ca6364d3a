# How Long to Water

This is a UDP server that tells an orchard's drip irrigation valves how long to open.

Each valve waters one **block** of trees. It wakes once a day, reports what it has delivered, and asks for a **plan**, which is a run of short pulses that the soil can absorb. The plan refills the block's root zone, or keeps it between two levels. The orchard's **office** sends the weather and the day's **ration** of water. When the ration is short, the driest blocks come first.

The server keeps a **diary** of weather, deliveries and plans, and works out from that how much water each block's soil holds. So a late reading corrects that **balance**, however old it is.

## Running it
You need Stet, and for this example Python 3, OpenSSL and GNU `date`. Run these from the project's top. They start the server with an empty diary, on a small orchard whose two blocks began yesterday.

    stet build
    export WATER_KEY=$(openssl rand -hex 16)
    today=$(date -u +%F) yesterday=$(date -u -d yesterday +%F)
    sed "s/2027-01-01/$yesterday/" example/tour.json > tmp/tour.json
    tmp/main --listen 127.0.0.1:9000 --orchard tmp/tour.json --data "$(mktemp -d)" &
    send() { example/send.py 127.0.0.1:9000 "$@" | sed "s/$today/TODAY/; s/$yesterday/YESTERDAY/"; }

Once the server prints `ready`, `send` can play the office and the valves. It writes the dates in a reply as words, so these are the replies on any day.

    $ send STATUS north
    BLOCK TODAY stage=evergreen water=85000 room=15000 layers=85 missing=1 first_missing=YESTERDAY
    $ send RATION $today 1 30000
    OK
    $ send ASK north $today $yesterday=0
    PLAN TODAY liters=5000 pulses=3 open=1800 last=1400 rest=300
    $ send ASK ridge $today $yesterday=0
    PLAN TODAY liters=25000 pulses=14 open=1800 last=1600 rest=300

North has room for 15,000 liters and asked first, but 25,000 of the ration were held back for ridge, which is drier. Now yesterday's weather arrives late, with 10 mm of rain and 3 of evaporation. That corrects north's balance, so its valve is told less if it asks again.

    $ send WEATHER $yesterday 1 10 3
    OK
    $ send STATUS north
    BLOCK TODAY stage=evergreen water=97000 room=3000 layers=97 missing=0
    $ send ASK north $today
    PLAN TODAY liters=3000 pulses=2 open=1800 last=1200 rest=300

`kill $!` stops the server. For a real orchard, write [an orchard file](#the-orchard-file), and keep the same key and the same data folder from one run to the next. The server exits with one of these codes:

| Code | Meaning |
|-|-|
| 0 | It was told to stop, and stopped cleanly. |
| 2 | An option, WATER_KEY or the orchard file is wrong. |
| 3 | Another server is using the data folder. |
| 4 | The diary is damaged. |
| 1 | Something else failed. |

## The protocol
A datagram is a tag, a space and a line, in at most 1,200 bytes. Any request is safe to send again, so repeat it until there's a reply. A RATION or LEVELS that's repeated once its day is over gets `ERR past`, though the one that was saved still holds.

| Line | From | Reply |
|-|-|-|
| `ASK block today date=liters …` | a valve | `PLAN today liters= pulses= open= last= rest=` |
| `WEATHER date revision rain evaporation` | the office | `OK` |
| `RATION date revision liters` | the office | `OK` |
| `LEVELS block date revision begin fill` | the office | `OK` |
| `LEVELS block date revision crop` | the office | `OK` |
| `STATUS block` | the office | `BLOCK today stage= water= room= layers= missing= first_missing= begin= fill= filling= valve=stuck` |

- **ASK** lists the valve's total for each recent day. A week is plenty, and a day on which it didn't open should be listed as 0. Water counts under the date of its plan. A valve that restarts partway through should list today too, and rest before it goes on.
- **A total that's more than the block's drippers deliver in 24 hours is ignored,** as if it weren't listed, and the rest of the ASK is answered. Any that's already in the diary still counts. Otherwise the highest total for a day counts, so **a wrong total within that limit can't be lowered.**
- **PLAN** says to open `pulses` times, for `open` seconds each but `last` the final time, and to stay shut for `rest` seconds after each. `last` can be more than `open`, if the block has a `min_pulse_seconds`.
- **WEATHER** gives a day's rain and reference evapotranspiration (ET0), in millimeters, for today or any earlier day. **RATION** replaces the usual ration for today or one later day. For both, revisions start at 1, and a correction needs a higher one.
- **LEVELS** overrules a block's crop from today or a later day, until that block's next LEVELS by date. `0 0` pauses the block, and `crop` returns it to its crop's levels. The block needn't have started. Revisions work as for RATION, for each block and date.
- **BLOCK** has this morning's water and room in liters, how full each layer is in percent, and how many days have no weather yet, with the first if there are any. Unless today's levels are both 100, it has those and `filling=yes` or `no`. It ends with `valve=stuck` only while the valve is stuck.

A refused request changes nothing, and gets `ERR` and one of these:

| | |
|-|-|
| `wrong_day DATE` | Today is DATE. The valve should set its calendar and ask again. |
| `stale N` | Something else is saved as revision N. |
| `planned N` | N liters have been planned already, so the ration can't be less. |
| `future`, `past` | That date isn't allowed. |
| `unknown_block`, `not_started`, `malformed` | The block or the line is wrong. |

`ERR down` means that the server couldn't save the request, or can't tell whether it did. Send it again.

**Tags** are HMAC-SHA-256 in hex. A request's is over its line, and a reply's is over the request's tag, a space and the reply's line. The office's key is WATER_KEY, which has to be valid UTF-8 of at least 16 bytes, or the server says why and exits with 2. A valve's key is the lower-case hex text of the office's tag for `valve BLOCK`, so a stolen valve can only speak for its own block. A wrong tag or an unknown command gets no reply. Nothing is encrypted.

## Sharing the ration
The liters in a block's first plan of the day are its **allowance**, and they're all that's charged to the ration. So the orchard can still draw more than the ration, if a valve delivers water that wasn't planned, or runs a plan twice.

At a block's first ASK of the day, the server goes through the drier blocks that it's still waiting for, driest first, and equals in the orchard file's order. It holds back for each just the liters that its plan would have, out of what's left by then. The block gets its plan from the rest. So water that's too little for one block's pulses goes to the next driest that can use it. The server gives up waiting for a valve that has missed the last three days on which others asked.

Each block gets the same first plan in any order of waking, unless something new becomes known between the requests, such as a total, a reading or the return of a valve that had been given up on. **Between equally dry blocks the first to ask comes first, so there the order can matter,** both to them and to the wetter blocks that get what they leave.

## Levels
Each day a block has a **begin level** and a **fill level**, in whole percents of all that its root zone holds. They come from its crop's stage, unless a LEVELS overrules that. Without any, both are 100, and the block is refilled to the brim every day.

- A block is **filling** if its water in the morning, plus that day's rain, is under its begin level. It's also filling if that's under its fill level and the day before was unfinished.
- A day is **unfinished** if the block was filling, and its irrigation left it more than one longest pulse's whole liters short of that day's fill level. So a block that the ration or its hours cut short carries on the next day. Late weather or a late total can change which days those were.
- A filling block needs the whole liters that bring it to its fill level, after today's rain and what it has reported for today. Any other is told 0, and has nothing held back for it. Blocks are still ranked by how empty the whole root zone is.
- A block's first ASK fixes its most for the day. Lower levels after that shrink its later replies, and higher ones can't add to its first plan. A valve only hears of a pause when it asks, so send one before it wakes.

Here's a year for apples, as an entry of `crops`. It leaves room for summer showers, keeps the fruit drier while it ripens, and leaves the winter mostly to the rain.

    "apple": [
      { "name": "bloom", "month": 4, "day": 1, "coefficient": 0.5, "begin_percent": 75, "fill_percent": 90 },
      { "name": "fruit-growth", "month": 5, "day": 20, "coefficient": 0.95, "begin_percent": 75, "fill_percent": 90 },
      { "name": "ripening", "month": 8, "day": 15, "coefficient": 0.95, "begin_percent": 60, "fill_percent": 75 },
      { "name": "after-harvest", "month": 9, "day": 25, "coefficient": 0.7, "begin_percent": 65, "fill_percent": 85 },
      { "name": "dormant", "month": 11, "day": 15, "coefficient": 0.2, "begin_percent": 50, "fill_percent": 70 }
    ]

To stop watering north for a week of picking:

    LEVELS north 2027-09-18 1 0 0
    LEVELS north 2027-09-25 1 crop

**Low levels stress a crop,** which can cost growth and fruit, and the server doesn't warn of it. In the balance, a layer that's under half full gives the crop less than it wants. Levels are for the whole root zone, so one layer can be that dry while the block is still above its begin level. Water fills the layers from the top, so a low fill level can leave the deepest one dry for weeks. Watch `layers` in STATUS. A pause lasts until another LEVELS ends it, however dry the block gets. The figures above are only an example, and haven't been tried on real trees.

## Pulses
A block's **longest pulse** is as much as its ground takes at once, but no more than half an hour, or than soaks in within its watering hours. Each pulse is followed by a rest that lets it soak in, of at least five minutes. Resting between two plans is up to the valve. Water that doesn't fit in the hours waits for another day.

A drip line takes a minute or two to come up to pressure, so a block may give `min_pulse_seconds`. No PLAN opens its valve for less, including a trial and the reply to a valve that asks again. A plan is worked out in the block's longest pulses, from the least of the limits on it, and then if its last is too short:

- **It's added to the pulse before,** even if that makes more than half an hour. The plan has one pulse fewer. On slow soil the rests grow, so that the longer pulse soaks in too.
- **Any seconds that the ground can't take are left out,** because they'd take that pulse over `max_pulse_mm`, or the longer rests wouldn't fit in the watering hours. So pulses are only ever joined for a block whose `max_pulse_mm` allows more than half an hour. Neither of the example's does.
- **If it's the only pulse, the valve is told 0.** It has still asked.

Liters that a first plan leaves out aren't charged to the ration, and stay as room in the root zone until it's next watered. Nor are they held back for the block. The block's longest pulse, which sets a trial and an unfinished day, doesn't change.

## Stuck valves
A valve that asks for water and doesn't deliver it would leave its block the driest, and take a short ration from the others every day. So it's given less until it works again.

- A day **counts** for a block if it's one of the 14 before today, isn't before the block's start, its first plan had some water, and the valve has reported its total on a later day. Other days are skipped.
- A valve is **stuck** if at least three days count, and on each of the latest three its total was under a tenth of that day's first plan. That goes by what's known at the moment, including the request in hand. One good day ends it, and so can a late, higher total.
- A stuck valve gets only a **trial**. Its block keeps its place by dryness, but needs no more than the whole liters in one of its longest pulses, and no more is held back for it. Its levels, the ration and the drier blocks limit a trial as they do any plan.

The server only knows what it planned and what the valve reports, which has its limits:
- A meter that reads 0 looks the same as a stuck valve.
- A plan that rain or new levels cut short after the first reply can look like a failed day. So can one that was cut to a trial, because the valve turned out to be stuck after that reply.
- A trial isn't rounded up. If the longest pulse is under a liter, or is one second and not a whole number of liters, the valve is told 0. So it is if the pulse's whole liters take less than `min_pulse_seconds`. It can't show a repair until its failed days are too old, which takes up to 12 days.
- A valve that has had no water to try, or hasn't reported, stops being called stuck once fewer than three days count, whether or not it has been repaired. It gets no trial while its block isn't filling.

## The orchard file
[example/orchard.json](example/orchard.json) is a whole one. It's read at startup.

**Editing a block or its crop rewrites its past,** since the balance is worked out again from the block's first day, and so is which days were unfinished. A larger `area_m2`, say, makes it look as if the trees had always used more, and the next plan makes up for that. To change a block only from now on, move its `start` too, and set `start_percent` to how full it is.

**Renaming a block loses its deliveries and ends its pause,** or any other LEVELS, because the diary keeps those under the old name. They come back if the name does.

| Field | Meaning |
|-|-|
| `utc_offset_minutes` | Where the orchard's midnight falls. It doesn't follow summer time. |
| `usual_ration_liters` | The whole orchard's ration, on a day with no RATION. |
| `usual_evaporation_mm` | A day's ET0 in each month, used until its reading arrives. |
| `crops` | Each crop's stages in calendar order, with the day that each begins and its crop coefficient. |
| `begin_percent`, `fill_percent` | A stage's levels, from 0 to 100, with begin at most fill. Fill is 100 unless it's given, and begin is the same as fill unless it's given. |
| `start`, `start_percent` | The block's first day, from 2000 on, and how full its soil was that morning. Each layer's water is rounded up to a milliliter. |
| `area_m2`, `wetted_m2` | The crop uses water over the whole area. Only the wetted part stores water and catches rain. |
| `flow_liters_per_hour` | What the block's drippers deliver together. |
| `max_pulse_mm`, `intake_mm_per_hour` | What the wetted ground takes at once, and how fast that soaks in. |
| `watering_hours` | The longest that a plan may take, which is 12 unless it's given. |
| `min_pulse_seconds` | The shortest that the valve may open, which is 1 unless it's given. It's a whole number from 1 to 300, and no more than the block's longest pulse. |
| `layers` | The root zone from the top down: each layer's depth, the percent of its volume that holds water for the crop, and its percent of the roots. |

A plan has only as many of the block's longest pulses as fit in its hours, so **on slow soil a smaller `max_pulse_mm` can deliver more.** With an intake of 1 mm an hour and 5 hours, a `max_pulse_mm` of 3 gives 3 mm a day, and one of 2.5 gives 5.

Each day, rain and irrigation fill the layers from the top, and what doesn't fit drains away. The crop then draws ET0 × coefficient × area from the layers by their roots, and gets less from any that's under half full.

## Size and speed
There may be 500 blocks of 16 layers. The whole diary is kept in memory, and nothing is ever dropped from it. A day is saved as one page, which is written again whole whenever any of it changes. With 500 blocks and a delivery for each on every day, **memory grows by about 35 MB a year,** and the diary on disk by about 15 MB.

| Years of deliveries | Memory | The day's first ASK |
|-|-|-|
| 3, in 27 years of balance | 70 MB | 1 s |
| 10 | up to 360 MB | 0.9 s |
| 27 | 940 MB, with 415 MB on disk | 3.1 s |

The day's first ASK is slow because it recalculates every block. So does the next first ASK after each new reading. With 27 years of weather, that took 1.6 s, or 3.9 s with a stage for every day of the year, and 20 readings between 20 ASKs took 14 s.

## What's proved, and what's only tested
`stet prove` checks the proofs, which hold for every input. `stet test --scripts` runs the tests, which try examples and random inputs.

| | Proved | Only tested |
|-|-|-|
| **Requests** | Each is accepted just when its rules allow, and changes only what's its own. | The protocol's text, which `ERR` a refusal gets, that a refusal changes nothing, and where midnight falls. |
| **The ration** | A day's allowances never add up to more than its ration. | |
| **Room and levels** | No plan overfills the root zone or passes the fill level, or waters a block that isn't filling. | |
| **Sharing** | A block gets what it can use of what the drier ones wouldn't. | That a whole day's requests give the same plans in any order. |
| **Pulses** | None is too short, or too much for the ground, and they fit in the hours. | |
| **Stuck valves** | A valve is stuck just when the rule says so, and is then told one pulse at most. | |
| **Deliveries** | Each is counted once, and an impossible total is never saved. | |
| **The balance** | Each day's water adds up, and late weather gives the same balance. | Which layers gain and lose the water, and how much less a drier layer gives. |
| **Saving** | `OK` or `PLAN` is sent only after the store has confirmed the change. | That this survives crashes and power failures. |
| **Tags** | A line is acted on only after its tag has been checked. | That the check is right, that any key which the server starts with works, that a valve's key works for its own block alone, and that no key reaches a datagram, the log or the disk. |
| **The orchard file** | No layer starts under its `start_percent`, or a whole milliliter or more over it. | The rest of the file, its units, and which files are refused. |
| **STATUS** | | All that it shows. |

The tests also compare random seasons in random orchards with a plain model, and test/largest.py runs the largest orchard. Nothing has been compared with real soil.

### The proofs in full
Apart from a block's starting water, the proofs begin with a request that has been parsed, an orchard that has been read and today's date. They end with the diary and the plan's numbers. They take Stet's store at its word, and are about requests that finish. Water in the soil means the calculated balance, and water delivered means what the valve has reported, leaving out any total that was ignored.

- **Requests.** A WEATHER, RATION or LEVELS is accepted just when its date and revision allow. A RATION also has to cover what's been planned, and a LEVELS has to name a block in the orchard. Each is saved as you gave it, and changes nothing else. Repeating it changes nothing. An ASK is answered just when it's for today, names a block that has started and reports no future day. It changes no weather, no levels, no ration that's been set and nothing of another block's.
- **The ration.** Nothing but allowances is charged to it. A valve that asks again is told no more than its allowance, less what it has reported delivering since.
- **Room and levels.** The room and the fill level count today's reported rain and deliveries. A day's levels are those of the block's latest LEVELS by date, or its stage's if that says `crop` or there's none. A block is filling just when the rule under "Levels" says so, in whatever order its weather, water and LEVELS arrived. With both levels at 100, it needs all of its room.
- **Sharing.** At a block's first ASK of the day, water is held back as "Sharing the ration" says, and the block is allowed what it needs of the rest, as far as its pulses can deliver that. The drier blocks that have yet to ask can then have just as much between them as before. If the waiting blocks all differ in dryness, the rule gives each the same share before and after another has taken its own.
- **Pulses.** A plan has all the water that its block's levels, its allowance and a stuck valve's trial permit. That's cut only to whole seconds, to as many of the block's longest pulses as fit in its hours, and by what's left out of a short last pulse. So a block never gets fewer liters because it needs more, or because more is left for it. The pulses deliver the plan's liters, or under a liter less. Each rest is five minutes or more, and lets the pulse soak in.
- **Short pulses.** As many seconds of a short last pulse are added to the one before as the ground and the hours allow, and only the rest of them are left out. Only a pulse that was added to can be over half an hour. Nothing changes if the last pulse is long enough, as it always is with a `min_pulse_seconds` of 1.
- **Stuck valves.** The rule is the one under "Stuck valves". It goes by the diary alone, counting the totals in the request itself, so repeated totals and restarts make no difference. No more than a pulse's whole liters is held back for a stuck valve, or charged to the ration for it. An allowance that it got before it was known to be stuck stays charged.
- **Deliveries.** When a valve mentions a past day since its block's start, the balance gains the highest total that has ever counted for that day, in place of the plan. Its other past days gain what they did before. A total that's over 24 hours of its flow doesn't count as a mention.
- **The balance.** Each day the soil gains that day's rain and irrigation, and loses only what didn't fit and what the crop used. The crop uses no more than ET0 × area × the coefficient of its stage on that date. It uses all of that, to within a milliliter a layer, if every layer is at least half full and holds its roots' share of it.
- **Late weather.** A plan always starts from the balance that the whole diary gives. The same weather and the same water give a block the same balance, in whatever order they arrived. A plan that was made before a reading came may have delivered different water, though.
- **Saving.** No change, including one that's added to the code later, can lose a reading, a ration, a LEVELS, a reported total or an allowance, except that a higher revision replaces a lower one.
- **Tags.** There's no way for a request to reach the diary but through the tag's check. The compiler also checks that only src/signing.stet exposes the key, and that the code which words a reply can't read the environment.

## Where things are in src/
- **main**, **talk**, **signing** and **protocol** get a request in and its reply out. **refusal** lists the reasons for an `ERR`.
- **entries** says what each request does to the diary, and **status** answers the office's STATUS.
- **watering** answers a valve. **thirst** finds what each block needs and which are waiting, and **ration** shares the water out among them. **valve** tells whether a valve is stuck, and **drip** makes its pulses.
- **state** reads and edits the diary, and its part **mornings** remembers how each block began the day. A **page** is one day of the diary, and a **schedule** is one block's LEVELS.
- **balance** replays a block's days through its **soil**, **crop** and **levels**. **filling** states the rule for levels, and proves that the replay follows it.
- **orchard_file** reads the **orchard**, and **units** has the quantities and their ranges.
- **lemmas/** has the proofs about ration and state that would get in the way of their code.
- **scenes/** tests the whole server, with a file for each rule. **samples.tests** has the tests' orchards, and **watering.tests** has the plain model.

A `spec fn` states a rule for the proofs, and never runs. One whose name ends in `_by_rule`, such as `is_stuck_by_rule`, says what the code of that name has to work out. The two are kept apart on purpose, so that one slip can't change both.
