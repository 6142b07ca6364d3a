# How Long to Water

A UDP server that gives drip irrigation valves their running times from a daily soil water balance.

It keeps a diary of weather, deliveries and plans, and works each block's moisture out from that, so a late reading corrects the balance however old it is. When a valve wakes, it's given short pulses that refill its root zone, or keep it between two levels, as far as the day's ration allows. The driest blocks come first.

## Running it

    stet build
    export WATER_KEY=$(openssl rand -hex 16)
    tmp/main --listen 127.0.0.1:9000 --orchard example/orchard.json --data data &

Once it prints `ready`, example/send.py can play the office and the valves. These replies are from 8 January 2027. On another day, use that day's date for RATION and ASK.

    $ example/send.py 127.0.0.1:9000 RATION 2027-01-08 1 5000
    OK
    $ example/send.py 127.0.0.1:9000 ASK north 2027-01-08 2027-01-07=0
    PLAN 2027-01-08 liters=2200 pulses=1 open=880 last=880 rest=1280
    $ example/send.py 127.0.0.1:9000 ASK ridge 2027-01-08 2027-01-07=0
    PLAN 2027-01-08 liters=2800 pulses=2 open=1440 last=240 rest=720
    $ example/send.py 127.0.0.1:9000 WEATHER 2027-01-05 1 12.5 0.4
    OK
    $ example/send.py 127.0.0.1:9000 STATUS north
    BLOCK 2027-01-08 stage=dormant water=201400 room=1600 layers=98,99,99 missing=6 first_missing=2027-01-01

North asked first, but water was held back for ridge, which is drier.

## The protocol
A datagram is a tag, a space and a line, in at most 1,200 bytes. Any request is safe to send again, so repeat it until there's a reply.

| Line | From | Reply |
|-|-|-|
| `ASK block today date=liters …` | a valve | `PLAN today liters= pulses= open= last= rest=` |
| `WEATHER date revision rain evaporation` | the office | `OK` |
| `RATION date revision liters` | the office | `OK` |
| `LEVELS block date revision begin fill` | the office | `OK` |
| `LEVELS block date revision crop` | the office | `OK` |
| `STATUS block` | the office | `BLOCK today stage= water= room= layers= missing= first_missing= begin= fill= filling= valve=stuck` |

- **ASK** lists the valve's total for each recent day. A week is plenty, and a day on which it didn't open should be listed as 0. Water counts under the date of its plan. A valve that restarts partway through should list today too, and rest before it goes on.
- **PLAN** says to open `pulses` times, for `open` seconds each but `last` the final time, and to stay shut for `rest` seconds after each. `last` can be more than `open`, if the block has a `min_pulse_seconds`.
- **WEATHER** gives a day's rain and reference evapotranspiration (ET0), in millimeters, for today or any earlier day. **RATION** replaces the usual ration for today or one later day. For both, revisions start at 1, and a correction needs a higher one.
- **LEVELS** overrules a block's crop from today or a later day, until that block's next LEVELS by date. `0 0` pauses the block, and `crop` returns it to its crop's levels. The block needn't have started. Revisions work as for RATION, for each block and date.
- **BLOCK** has this morning's water and room in liters, how full each layer is in percent, and how many days have no weather yet, with the first if there are any. Unless today's levels are both 100, it has those and `filling=yes` or `no`. It ends with `valve=stuck` only while the valve is stuck.

A refused request changes nothing, and gets `ERR` and one of these:

| | |
|-|-|
| `wrong_day DATE` | Today is DATE. The valve should set its calendar and ask again. |
| `stale N` | Something else is saved as revision N. |
| `planned N` | N liters have been planned already, so the ration can't be less. |
| `future`, `past` | That date isn't allowed. |
| `unknown_block`, `not_started`, `malformed` | The block or the line is wrong. |

`ERR down` means that the server couldn't save the request, or can't tell whether it did. Send it again.

**Tags** are HMAC-SHA-256 in hex. A request's is over its line, and a reply's is over the request's tag, a space and the reply's line. The office's key is WATER_KEY. A valve's key is the lower-case hex text of the office's tag for `valve BLOCK`, so a stolen valve can only speak for its own block. A wrong tag or an unknown command gets no reply. Nothing is encrypted.

## Levels
Each day a block has a **begin level** and a **fill level**, in whole percents of all that its root zone holds. They come from its crop's stage, unless a LEVELS overrules that. Without any, both are 100, and the block is refilled to the brim every day.

- A block is **filling** if its water in the morning, plus that day's rain, is under its begin level. It's also filling if that's under its fill level and the day before was unfinished.
- A day is **unfinished** if the block was filling, and its irrigation left it more than one longest pulse's whole liters short of that day's fill level. So a block that the ration or its hours cut short carries on the next day. Late weather or a late total can change which days those were.
- A filling block needs the whole liters that bring it to its fill level, after today's rain and what it has reported for today. Any other is told 0, and has nothing held back for it. Blocks are still ranked by how empty the whole root zone is.
- A block's first ASK fixes its most for the day. Lower levels after that shrink its later replies, and higher ones can't add to its first plan. A valve only hears of a pause when it asks, so send one before it wakes.

Here's a year for apples, as an entry of `crops`. It leaves room for summer showers, keeps the fruit drier while it ripens, and leaves the winter mostly to the rain.

    "apple": [
      { "name": "bloom", "month": 4, "day": 1, "coefficient": 0.5, "begin_percent": 75, "fill_percent": 90 },
      { "name": "fruit-growth", "month": 5, "day": 20, "coefficient": 0.95, "begin_percent": 75, "fill_percent": 90 },
      { "name": "ripening", "month": 8, "day": 15, "coefficient": 0.95, "begin_percent": 60, "fill_percent": 75 },
      { "name": "after-harvest", "month": 9, "day": 25, "coefficient": 0.7, "begin_percent": 65, "fill_percent": 85 },
      { "name": "dormant", "month": 11, "day": 15, "coefficient": 0.2, "begin_percent": 50, "fill_percent": 70 }
    ]

To stop watering north for a week of picking:

    LEVELS north 2027-09-18 1 0 0
    LEVELS north 2027-09-25 1 crop

**Low levels stress a crop,** which can cost growth and fruit, and the server doesn't warn of it. In the balance, a layer that's under half full gives the crop less than it wants. Levels are for the whole root zone, so one layer can be that dry while the block is still above its begin level. Water fills the layers from the top, so a low fill level can leave the deepest one dry for weeks. Watch `layers` in STATUS. A pause lasts until another LEVELS ends it, however dry the block gets. The figures above are only an example, and haven't been tried on real trees.

## Short pulses
A drip line takes a minute or two to come up to pressure, so a block may give `min_pulse_seconds`. No PLAN opens its valve for less, including a trial and the reply to a valve that asks again. A plan is worked out in the block's longest pulses, and then if its last is too short:

- **It's added to the pulse before,** even if that makes more than half an hour. The plan has the same liters and one pulse fewer. On slow soil the rests grow, so that the longer pulse soaks in too.
- **It's left out if the ground can't take that,** because the two together are over `max_pulse_mm`, or the longer rests wouldn't fit in the watering hours. So pulses are only ever joined for a block whose `max_pulse_mm` allows more than half an hour. Neither of the example's does.
- **If it's the only pulse, the valve is told 0.** It has still asked.

Liters that a first plan leaves out aren't charged to the ration, and stay as room in the root zone until it's next watered. A block's need is cut the same way before water is held back for it. The block's longest pulse, which sets a trial and an unfinished day, doesn't change.

## Stuck valves
A valve that asks for water and doesn't deliver it would leave its block the driest, and take a short ration from the others every day. So it's given less until it works again.

- A day **counts** for a block if it's one of the 14 before today, isn't before the block's start, its first plan had some water, and the valve has reported its total on a later day. Other days are skipped.
- A valve is **stuck** if at least three days count, and on each of the latest three its total was under a tenth of that day's first plan. That goes by what's known at the moment, including the request in hand. One good day ends it, and so can a late, higher total.
- A stuck valve gets only a **trial**. Its block keeps its place by dryness, but needs no more than the whole liters in one of its longest pulses, and no more is held back for it. Its levels, the ration and the drier blocks limit a trial as they do any plan.

The server only knows what it planned and what the valve reports, which has its limits:
- A meter that reads 0 looks the same as a stuck valve.
- A plan that rain or new levels cut short after the first reply can look like a failed day. So can one that was cut to a trial, because the valve turned out to be stuck after that reply.
- A trial isn't rounded up. If the longest pulse is under a liter, or is one second and not a whole number of liters, the valve is told 0. So it is if the pulse's whole liters take less than `min_pulse_seconds`. It can't show a repair until its failed days are too old, which takes up to 12 days.
- A valve that has had no water to try, or hasn't reported, stops being called stuck once fewer than three days count, whether or not it has been repaired. It gets no trial while its block isn't filling.

## The orchard file
[example/orchard.json](example/orchard.json) is a whole one. It's read at startup.

| Field | Meaning |
|-|-|
| `utc_offset_minutes` | Where the orchard's midnight falls. It doesn't follow summer time. |
| `usual_ration_liters` | The whole orchard's ration, on a day with no RATION. |
| `usual_evaporation_mm` | A day's ET0 in each month, used until its reading arrives. |
| `crops` | Each crop's stages in calendar order, with the day that each begins and its crop coefficient. |
| `begin_percent`, `fill_percent` | A stage's levels, from 0 to 100, with begin at most fill. Fill is 100 unless it's given, and begin is the same as fill unless it's given. |
| `start`, `start_percent` | The block's first day, from 2000 on, and how full its soil was that morning. |
| `area_m2`, `wetted_m2` | The crop uses water over the whole area. Only the wetted part stores water and catches rain. |
| `flow_liters_per_hour` | What the block's drippers deliver together. |
| `max_pulse_mm`, `intake_mm_per_hour` | What the wetted ground takes at once, and how fast that soaks in. |
| `watering_hours` | The longest that a plan may take, which is 12 unless it's given. |
| `min_pulse_seconds` | The shortest that the valve may open, which is 1 unless it's given. It's a whole number from 1 to 300, and no more than the block's longest pulse. |
| `layers` | The root zone from the top down: each layer's depth, the percent of its volume that holds water for the crop, and its percent of the roots. |

A plan has only as many of the block's longest pulses as fit in its hours, so **on slow soil a smaller `max_pulse_mm` can deliver more.** With an intake of 1 mm an hour and 5 hours, a `max_pulse_mm` of 3 gives 3 mm a day, and one of 2.5 gives 5.

Each day, rain and irrigation fill the layers from the top, and what doesn't fit drains away. The crop then draws ET0 × coefficient × area from the layers by their roots, and gets less from any that's under half full.

There may be 500 blocks of 16 layers. With that many, 27 years of balance and three of deliveries, the server took 70 MB, and a second to recalculate everything. It does that at the first ASK of a day, and at the first after new weather.

## What's proved
The proofs begin with a request that has been parsed, an orchard that has been read and today's date. They end with the diary and the plan's numbers. They take Stet's store at its word, and are about requests that finish.

- **Requests.** A WEATHER or RATION is accepted just when its date and revision allow, and for a ration, when it covers what's been planned. It's then on its own day's page as you gave it, and nothing else in the diary has changed. A LEVELS is accepted just when its block is in the orchard and its date and revision allow. It's then saved for that block and date as you gave it, and nothing else has changed. An ASK is answered just when it's for today, names a block that has started and reports no future day. It changes no weather, no levels, no ration that's been set and nothing of another block's. A repeat of a saved WEATHER, RATION or LEVELS changes nothing. Which `ERR` a refusal gets, and that it changes nothing, is only tested.
- **Ration.** A day's plans never add up to more than its ration, and no reply exceeds what's left of its block's allowance. A block's first plan of the day takes just its own liters from the ration.
- **Room.** A plan that has any water, added to what its valve has reported for today, never exceeds the room in the calculated root zone after today's reported rain. Within what its levels call for, its allowance and a stuck valve's trial, it has all that whole seconds can deliver, up to as many of the block's longest pulses as fit in the watering hours, apart from a short last pulse that's left out. Shorter pulses could sometimes deliver more.
- **Levels.** A day's levels are those of the block's latest LEVELS by date, or its stage's if that says `crop` or there's none. A block is taken to be filling just when the diary meets the rule above. One that isn't is told to deliver nothing. A plan that has any water, added to what its valve has reported for today, never takes the calculated root zone above that day's fill level. Two diaries with the same weather, water and LEVELS for a block agree on whether it's filling, in whatever order they were filled in. With both levels at 100, a block needs all of its room. That STATUS shows its levels and whether it's filling is only tested.
- **Driest first.** At its first ASK of a day, a filling block is allowed the whole liters that bring it to its fill level after what it has reported for today, as far as its drippers, its shortest pulse, a stuck valve's trial and the rest of the ration go once every drier block that's waiting is provided for. That covers which blocks are waiting, how dry they are and what they need, by the diary at that moment. How a whole day comes out when valves wake in different orders is only tested.
- **Stuck valves.** A valve is taken to be stuck just when the diary meets the rule above, with the request's own totals in it. That goes by each day's highest total, however often it was sent, and by nothing that a restart forgets. A stuck valve is told to open once at most, its request takes no more than a pulse's whole liters from the ration, and no more than that is held back for it. That STATUS shows it is only tested.
- **Counted once.** When a valve mentions a past day since its block's start, the balance gains the highest total ever reported for that day, in place of the plan. Its other past days gain what they did before.
- **Late weather.** The moisture that a plan starts from is always what a replay of the diary gives. Two diaries with the same weather and the same water for a block give it the same soil, in whatever order they were filled in. (A plan that was made before a reading came may have delivered different water.) That STATUS shows the same replay is only tested.
- **The balance.** Each day the soil gains that day's rain and irrigation, and loses only what didn't fit and what the crop used. The crop uses no more than ET0 × area × the coefficient of its stage on that date. It uses all of that, to within a milliliter a layer, if every layer is at least half full and holds its part. How much less a drier layer gives, and that layers fill from the top, is only tested.
- **Pulses.** They deliver the plan's liters, or under a liter less, and fit in the watering hours. None is under the block's `min_pulse_seconds`, or more than the ground takes at once. A short last pulse is added to the one before whenever the ground and the hours allow, and otherwise only its own seconds are left out. No other plan is changed, and none at all with a `min_pulse_seconds` of 1. Only a pulse that was added to can be over half an hour. Each rest is five minutes or more, and lets the pulse soak in. Resting between two plans is up to the valve. Drippers are refused just when the ground can't take their shortest pulse.
- **The diary.** No change, including one that's added later, can lose a reading, a ration, a LEVELS, a reported total or an allowance, except that a higher revision replaces a lower one.
- **Crashes.** `OK` or `PLAN` is sent only after the store has confirmed the change. That this survives crashes and power failures is only tested.
- **Tags.** A line is acted on only after its tag has been checked, and there's no other way for a request to reach the diary. That the check is right is only tested. The compiler checks that only src/signing.stet exposes the key, and that the code which words a reply can't read the environment. That no key reaches a datagram, the log or the disk is only tested.

The rest is only tested: the orchard file and its units, the protocol's text, and where midnight falls. Random seasons in random orchards are compared with a plain model, and test/largest.py runs the largest orchard. Nothing has been compared with real soil.

## Where things are in src/
- **main**, **talk**, **signing** and **protocol** get a request in and its reply out.
- **entries** says what each request does to the diary, and **status** answers the grower.
- **watering** answers a valve. **thirst** and **ration** find its share, **valve** whether it's stuck, and **drip** its pulses.
- **state** is the diary. A **page** is one day of it, and a **schedule** is one block's LEVELS.
- **balance** replays a block's days through its **soil**, **crop** and **levels**. **filling** states the rule for levels, and proves that the replay follows it.
- **orchard_file** reads the **orchard**.
