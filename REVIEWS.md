# Reviews

## 2027-01-09, at 3f14eba
**No bug was found.**

### What was tried
All of it was called from Rust, by a program that isn't committed.
- 60,000 generated races: plausible ones, tiny ones where single millilitres matter, and ones with
  numbers at the ends of their ranges and odd food names. None failed. Their dry spells, top-ups,
  distances, lost time and outcomes were worked out again from the readings. The blame of about
  126,000 dry spells was checked by running again and asking for all the water. Twelve or so turned
  on spilled drops, which a report doesn't show. One of those was worked out by hand, and was right.
- README.md's example, the demo, and the main runs of the ticket's cases 1, 3, 4 and 7.
- The same ground cut into pieces of 100, 10 and 1 m: 2,000 generated races, the demo's plans with other
  rations and drinking rates, full stomachs, and damp heat.
- The demo's plans with 0 to 15 kg of gear, in steps of 100 g.
- Numbers out of range, short weather and an early next start. Each is refused, and says where.
- Eight threads at once, with good and bad calls mixed. Every report was the same.
- 225,000 legs, 1,000 stages, 10,000 foods, and 200,000 meals a camp. None took over 1.2 s.

### For the owner to decide
In each of these the program does as its notes say, but a runner could be misled. The first three use the
default rates, 6,000 g of gear, no food and firm, level ground. Unless they say otherwise, it's 25 °C with
15% humidity and 500 W of sun, and the runner goes 6,000 metres an hour and drinks 700 ml an hour.

1. **Should drinking far too much be reported?** Over 40 km at 4,000 metres an hour, at 15 °C with no
   sun, a runner who drinks 1,000 ml an hour takes in 10 litres and loses 2.7. They finish with no
   slowdown. Nor does cold show: ten hours' rest at -20 °C does no harm. README.md names both gaps, but
   a report doesn't.
2. **Should a dry spell's blame look further back than the last checkpoint?** Take two legs of 6 km,
   with rations of 3,000 ml and 0, and ask for 700 ml and 3,000. The whole second leg is dry, and is put
   down to the `Ration`, which the demo prints as "no more to be had". Yet asking for 3,000 ml at the
   start leaves no dry spell at all. NOTES.md's rule 11 can be read as promising more than this.
3. **Should a top-up have a ration of its own?** Ask for 3,000 ml from a ration of 3,000, rest three
   hours, top up, and go 12 km. The top-up is of 0 ml, and the runner sets off with 900 ml and is dry
   for the last 42 minutes. That's the ticket's own story, and topping up only helps it where the ration
   is larger than the leg's water.
4. **Should a snack that the finish just comes before be eaten in camp?** It stays in the pack, so a
   worse plan can come out ahead. In the demo's race, `eager` takes 47:02 with 5,700 g of gear, and 46:51
   with 5,800 g. The heavier runner is a minute slower on the first day, and so gets one more snack.
5. **Is a step of a minute fine enough for a runner who's nearly stopped?** One generated stage of 26 km,
   which ends at a crawl about 5.5 litres short of water, takes 624 minutes as 11 segments and 594 cut into
   metres. No other first stage of the 2,000 moved by more than 1.1%, and no outcome changed.
