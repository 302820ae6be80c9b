# Notes

## Open questions
None.

## Rules that must always hold
Each ends with the function that states it.

1. **Stomach first.** Nothing that I eat or drink helps me until it has left my stomach.
   See `goes_through_the_stomach` in model/rules/eating.stet, and `Runner.pass_time` in model/runner.stet.
2. **Only what's packed.** I never eat anything that I didn't pack.
   See `eats_only_from_pack` in model/rules/eating.stet.
3. **Missed food.** Every portion that falls due is eaten or reported as missed, and I'm never told
   that I lacked room or time for a food of which none is left.
   See `has_true_reasons` and `portions_due` in model/rules/eating.stet.
4. **Rations.** I get water only at checkpoints, and all of it shows in the report, as a refill or a
   top-up. Together those are never more than the checkpoint's ration. A top-up never leaves me with
   more than the leg asks for, or with less than I had.
   See `keeps_to_rations` in model/rules/rations.stet.
5. **Dry spells.** Whenever a step begins with empty bottles, I'm told so. I'm told truly whether I
   could have carried more from the last checkpoint, and of all the water that I passed up at the
   stage's earlier ones.
   See `tells_of_dry_spells` in model/rules/running_dry.stet.
6. **Only to thirst.** Drinking to thirst on the course never gives me more water than I lack, and
   never fills my stomach to where it slows me.
   See `drinks_as_planned` in model/rules/drinking.stet, and `Runner.drink_to_thirst` in model/runner.stet.
7. **Food in the way.** Whenever food alone keeps me from drinking to thirst on the course, the report
   counts that time.
   See `counts_food_in_the_way` in model/rules/drinking.stet.
8. **Named slowdowns.** Whenever I'm slower than I planned, I'm told which limit caused it.
   See `names_its_slowdowns` in model/rules/pacing.stet.
9. **Within my effort.** On a leg with an effort, I never work harder than that effort, unless even one
   metre an hour takes more.
   See `is_within_effort` in model/rules/pacing.stet.
10. **Kinder air.** From the same state and in the same sun, a step in air that's no warmer and holds no
    more water never leaves me hotter.
    See `kinder_air_is_no_hotter` in model/runner.stet.
11. **No fresh start.** What I haven't made up overnight, I still lack the next morning.
    See `carries_its_deficits` in model/rules/deficits.stet, and `simulate` in stagerace.stet.
12. **Whole nights.** Once I've finished a stage, and unless I'm stopped in camp, the next one starts
    exactly when the race says.
    See `ends_on_time` in model/rules/endings.stet.
13. **No medical verdict.** No plan is ever called medically safe.
    See `simulate` in stagerace.stet.

## Other rules
### Pace and endings
- The runner begins with full glycogen, an empty stomach and empty bottles.
- A plan's speed is the speed over that segment's ground. The library doesn't ease it for dunes unless
  the leg has an effort, and never goes faster to make up lost time.
- An effort gives a whole speed, for the load as the step begins, and slowdowns are measured from that.
- A tie for the tightest limit goes to the first of effort, heat, water, fuel and stomach.
- Heat or water at its `stops_at` ends the race, even in camp or on the step that reaches the finish.
  If both get there in one step, heat is named.
- Finishing exactly at the cutoff counts, and rests count toward it. A split is rounded up to a
  millisecond, and that doesn't add up from one segment to the next.

### Water
- A refill pours away any water beyond the leg's, including what's left from camp, and a top-up can't get
  it back. Water is taken in whole millilitres, and the odd drops are spilled.
- A top-up takes no time, and works at a start line too. There's none if the leg has no rest, if the
  cutoff cuts the rest short, or if the runner is stopped in it. A rest that ends exactly at the cutoff
  has its top-up.
- A runner on the course drinks as each step begins, running or resting, and after any snack. That's
  also when food may be in the way. Food that weighs nothing never is, even if `slows_at` is 0.
- Water that's absorbed beyond the deficit is passed, and can't be stored up.
- Saturated air holds the water that Magnus's formula gives, at every temperature.

### Dry spells
- Every checkpoint and every top-up ends a dry spell, even if it gives no water.
- A spell's cause goes by what was left of the last checkpoint's ration as the spell began, and what had
  been poured away or spilled there. If those make a millilitre, it's the plan.
- Its `passed_up_earlier_ml` counts what was left after any top-up. Each pouring is rounded down, and
  spilled drops don't count. A spell in camp counts every checkpoint before the finish, and earlier days
  never count.
- The demo gives that amount whenever it isn't 0, whatever the spell is put down to.

### Food
- A portion is eaten whole as a step begins, and waits for room in the stomach, holding up those
  after it. One that's due at the very moment that its stage or camp ends, or later, stays in the pack
  and isn't reported.
- A food that has run out is `NoneLeft` even if its portion was held up or out of time. Missed portions
  don't use up the pack, so if one is left, all that were held up are `NoRoom`. A snack is judged by the
  pack at the finish, whatever is eaten that night.

### Refusals
- A plan is refused if a menu names an unlisted food or a portion larger than the stomach, if two foods
  share a name, or if the food weighs over a tonne. That limit, and the generous ranges of the numbers,
  keep the arithmetic within 64 bits.
- A race is refused for its nights only once the plan fits it, and then for the first stage at fault.
