# Reviews

## 2027-01-09, at 3f14eba
**No bug was found.**

### What was tried
All of it was called from Rust, by a program that isn't committed.
- 60,000 generated races: plausible ones, tiny ones where single millilitres matter, and ones with
  numbers at the ends of their ranges and odd food names. None failed. Their dry spells, top-ups,
  distances, lost time and outcomes were worked out again from the readings. The blame of about
  126,000 dry spells was checked by running again and asking for all the water. Twelve or so turned
  on spilled drops, which a report doesn't show. One of those was worked out by hand, and was right.
- README.md's example, the demo, and the main runs of the ticket's cases 1, 3, 4 and 7.
- The same ground cut into pieces of 100, 10 and 1 m: 2,000 generated races, the demo's plans with other
  rations and drinking rates, full stomachs, and damp heat.
- The demo's plans with 0 to 15 kg of gear, in steps of 100 g.
- Numbers out of range, short weather and an early next start. Each is refused, and says where.
- Eight threads at once, with good and bad calls mixed. Every report was the same.
- 225,000 legs, 1,000 stages, 10,000 foods, and 200,000 meals a camp. None took over 1.2 s.

### For the owner to decide
In each of these the program does as its notes say, but a runner could be misled. The first three use the
default rates, 6,000 g of gear, no food and firm, level ground. Unless they say otherwise, it's 25 °C with
15% humidity and 500 W of sun, and the runner goes 6,000 metres an hour and drinks 700 ml an hour.

1. **Should drinking far too much be reported?** Over 40 km at 4,000 metres an hour, at 15 °C with no
   sun, a runner who drinks 1,000 ml an hour takes in 10 litres and loses 2.7. They finish with no
   slowdown. Nor does cold show: ten hours' rest at -20 °C does no harm. README.md names both gaps, but
   a report doesn't.
2. **Should a dry spell's blame look further back than the last checkpoint?** Take two legs of 6 km,
   with rations of 3,000 ml and 0, and ask for 700 ml and 3,000. The whole second leg is dry, and is put
   down to the `Ration`, which the demo prints as "no more to be had". Yet asking for 3,000 ml at the
   start leaves no dry spell at all. NOTES.md's rule 11 can be read as promising more than this.
3. **Should a top-up have a ration of its own?** Ask for 3,000 ml from a ration of 3,000, rest three
   hours, top up, and go 12 km. The top-up is of 0 ml, and the runner sets off with 900 ml and is dry
   for the last 42 minutes. That's the ticket's own story, and topping up only helps it where the ration
   is larger than the leg's water.
4. **Should a snack that the finish just comes before be eaten in camp?** It stays in the pack, so a
   worse plan can come out ahead. In the demo's race, `eager` takes 47:02 with 5,700 g of gear, and 46:51
   with 5,800 g. The heavier runner is a minute slower on the first day, and so gets one more snack.
5. **Is a step of a minute fine enough for a runner who's nearly stopped?** One generated stage of 26 km,
   which ends at a crawl about 5.5 litres short of water, takes 624 minutes as 11 segments and 594 cut into
   metres. No other first stage of the 2,000 moved by more than 1.1%, and no outcome changed.

## 2027-01-09, at d5b9190
**One bug was found.** This review looked where the one above didn't, and its five questions still stand.

The cases below use the default rates, 6,000 g of gear, and one stage with the same weather in every hour
and a cutoff of 720 minutes. Each leg is 10 km of firm, level ground at 6,000 metres an hour, with a ration
of 3,000 ml, 3,000 ml asked for, and no rest or effort. The runner drinks to thirst.

### Bug: a cold, misty night overheats the runner more than a desert noon
**Input.** Three legs and no food, in each of these weathers.

**What the program did.**

| Weather | Outcome | Lost to `Heat` | Water lost | Core rise at the end |
|-|-|-|-|-|
| 40 °C, 15%, 900 W | finished in 5:00 | none | 6,016 ml | 1.17 °C |
| 40 °C, 15%, no sun | finished in 5:00 | none | 5,169 ml | 1.00 °C |
| 20 °C, 47%, no sun | finished in 5:00 | none | 3,842 ml | 0.73 °C |
| 10 °C, 90%, no sun | finished in 5:14 | 14 min | 7,659 ml | 2.17 °C |
| 0 °C, 100%, no sun | finished in 5:42 | 42 min | 8,170 ml | 2.26 °C |
| 15 °C, 100%, no sun | `Stopped(Water)` at 27.2 km | 271 min | 15,019 ml | 1.38 °C |

**The right answer.** At 10 °C and 0 °C in the dark, the runner should be cooler and lose less water than at
40 °C in full sun, and so shouldn't be slowed by heat. The first four rows are the same air as it cools: each
has 11 hPa of water vapour. The fifth is drier still, with 6. So "cools less in damp air" doesn't account for
them. A forecast can well give such a night or dawn, and the library then names heat as the reason for a
slowdown at freezing point, and favours noon over night. README.md calls its formulas guesses, which excuses
the size of an effect but not its direction, and it gives no warning of this. The demo has 15% in every hour,
and its nights are mild enough that the same air would hardly change `steady` or `even`.

### What was tried
All of it was called from Rust, by a program that isn't committed, on the crate from README.md's
`stet release` line. That line, the demo, the example and `cargo doc` all work.
- 20,000 generated races with varied bodies, each run again with changes that should make no difference:
  foods in another order, gear swapped for uneaten food, one name for every place, the last stage dropped,
  rations cut to what was taken, a waterless checkpoint at every segment, and cutoffs cut to the finish's
  minute. None did, and a minute less always missed the cutoff. The order and number of the portions eaten
  and missed agreed with the menus, and none was eaten early.
- Their first stages again, with one of twelve rates, weathers or rations made kinder. Some got slower, by up
  to 88%. In the 17 cases that I read, the worst among them, the runner had overfilled the stomach or was
  short of water or fuel, and the report named that limit.
- 20,000 routes with split times and energy worked out apart. They agreed to 1 ms and about 1 kcal. Over
  40,000 one-metre segments of mixed speeds, the finish was 4 ms early, so a little rounding does add up.
- `eager` cut into metres has 117 slowdowns on the long stage in place of 5. The time is the same, and 112 of
  them lose under a second.
- 30,000 calls, 600,000 refused calls and 5,000 short-lived threads, with no growth in memory. Also 300
  threads at once, a call as a thread ends, and a million segments (0.4 s). A thread's stack of 64 KB is
  enough, and with 32 KB the call returns an error.
- The swing in core temperature that README.md names. It was 0.02 °C for 20 kg and 5,000 ml an hour.

### For the owner to decide
1. **Should a report say when food keeps a thirsty runner from drinking?** Take six legs at 35 °C, 15% and
   800 W, with the demo's dates as snacks. With one every 20 minutes there's no slowdown. With one every 15,
   `Water` costs 59 minutes, and `Stomach` is never named. With one every 10, the runner is `Stopped(Water)`
   at 43.5 km with 3,000 ml in the bottles. Neither has a dry spell. That follows the notes, but it points
   the runner to more water, when they need fewer snacks.
2. **Should going without food cost more than glycogen?** With no food at all, the demo's `even` plan
   finishes all five stages in 55:39, and burns 30,181 kcal. At an effort of 41, it finishes with no food,
   and misses the second cutoff with the demo's food, for its weight. README.md says that fat never runs
   out, but a runner who's comparing food plans could conclude that it's best to carry none.
3. **Should a rest at a checkpoint be in the shade?** Camp is, but a rest isn't, and neither README.md nor
   NOTES.md says so outright. Sitting out three hours at 42 °C, 15% and 1,000 W loses 1,497 ml, against 946 with
   no sun.
