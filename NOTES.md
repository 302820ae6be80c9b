# Notes

## Open questions
None.

## Rules that must always hold
1. **Stomach first.** Nothing that I eat or drink helps me until it has left my stomach.
2. **Only what's packed.** I never eat anything that I didn't pack.
3. **Missed food.** Every portion that falls due is eaten or reported as missed, and I'm never told
   that I lacked room or time for a food of which none is left.
4. **Rations.** I get water only at checkpoints, and all of it shows in the report, as a refill or a
   top-up. Together those are never more than the checkpoint's ration. A top-up never leaves me with
   more than the leg asks for, or with less than I had.
5. **Dry spells.** Whenever a step begins with empty bottles, I'm told so. I'm told truly whether I
   could have carried more from the last checkpoint, and of all the water that I passed up at the
   stage's earlier ones.
6. **Only to thirst.** Drinking to thirst on the course never gives me more water than I lack, and
   never fills my stomach to where it slows me.
7. **Food in the way.** Whenever food alone keeps me from drinking to thirst on the course, the report
   counts that time.
8. **Named slowdowns.** Whenever I'm slower than I planned, I'm told which limit caused it.
9. **Within my effort.** On a leg with an effort, I never work harder than that effort, unless even one
   metre an hour takes more.
10. **Kinder air.** From the same state and in the same sun, a step in air that's no warmer and holds no
    more water never leaves me hotter.
11. **No fresh start.** What I haven't made up overnight, I still lack the next morning.
12. **Whole nights.** Once I've finished a stage, and unless I'm stopped in camp, the next one starts
    exactly when the race says.
13. **No medical verdict.** No plan is ever called medically safe.

## Other rules
- The runner begins rested, with full glycogen, an empty stomach and empty bottles.
- A plan's speed is the speed over that segment's ground. The library doesn't ease it for dunes unless
  the leg has an effort, and never goes faster to make up lost time.
- With an effort, a step's planned speed is the fastest whole speed whose work is within it, with the
  load as the step begins. It's at least 1, and at most the plan's speed. Slowdowns are measured from it.
- A tie for the tightest limit goes to the first of effort, heat, water, fuel and stomach.
- Heat or water at its `stops_at` ends the race, even in camp or on the step that reaches the finish.
- Finishing exactly at the cutoff counts. Rests count toward the cutoff. A split is rounded up to a
  millisecond, and that doesn't add up from one segment to the next.
- A race is refused for its nights only once the plan fits it, and then for the first stage at fault.
- At a checkpoint, water beyond the plan's for the next leg is poured away, including what's left from
  camp. At a finish the whole ration is taken.
- A leg that tops up fills the bottles back up to its water as its rest ends, from what the refill left
  of the ration. That takes no time, and works at a start line too. Water that was poured away is gone.
- Water is taken in whole millilitres, and the odd drops are spilled.
- There's no top-up if the leg has no rest, if the cutoff cuts the rest short, or if the runner is
  stopped in it, even on its last step. A rest that ends exactly at the cutoff has its top-up.
- A runner who drinks to thirst on the course does so as each step begins, after any food. They drink
  their deficit less the water in their stomach, but only up to its `slows_at`, food included.
- A step counts in full toward its stage's `food_blocked_drinking_ms` if the runner is drinking to thirst on
  the course, running or resting, and as it begins, after any snack: the bottles hold a millilitre; they
  lack a millilitre beyond the water in the stomach; and food alone fills the stomach to its `slows_at`
  or beyond. Food that weighs nothing never counts, even if `slows_at` is 0.
- Camp is in the shade, and there the runner drinks to thirst, as fast as the stomach can pass it on.
- A dry spell is made of steps that begin with under a millilitre in the bottles, after any refill or
  top-up. Every checkpoint and every top-up ends one, even if it gives no water.
- A dry spell is put down to the plan if asking for more would have got the runner at least a millilitre
  more at the last checkpoint, before the spell began. That's what was then left of the ration, and what
  had been poured away or spilled there. Otherwise, and in camp, it's the ration.
- A dry spell's `passed_up_earlier_ml` is what was left of the rations of its stage's earlier checkpoints,
  after any top-up, and what was poured away there. Each pouring is rounded down, and spilled drops don't
  count. A spell in camp counts every checkpoint before the finish, and earlier days never count.
- The demo gives that amount whenever it isn't 0, whatever the spell is put down to.
- Saturated air holds the water that Magnus's formula gives, at every temperature, and not just from 0
  to 50 °C.
- Water that's absorbed beyond the deficit is passed, and can't be stored up.
- A portion is eaten whole as a step begins, and waits for room in the stomach, holding up those
  after it. One that's due at the very moment that its stage or camp ends, or later, stays in the pack
  and isn't reported.
- A missed portion is `none_left` if its food has run out when its stage or camp ends, even if it was
  held up or out of time. Missed portions don't use up the pack, so if one is left, all that were held
  up are `no_room`. A snack is judged by the pack at the finish, whatever is eaten that night.
- A plan is refused if a menu names an unlisted food or a portion larger than the stomach, or if two
  foods share a name.
- Numbers have generous ranges, and food is limited to a tonne, so that the arithmetic fits in 64 bits.
