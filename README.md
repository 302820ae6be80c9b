# stagerace

This library helps a runner compare plans for pacing, food and water in a desert stage race. It steps an
imagined runner's heat, stomach, water and fuel through the race, to show how early pace and pack weight
catch up with them. You give it a route, the weather, a body's rates and a plan. It gives back split
times, what's left in the pack, and the reason for each slowdown. It's written in Stet, for a program in
Rust to call.

**The results are illustrations. They aren't medical advice, and can't tell you that a plan is safe.**

## Run the demo
You need `stet` and `cargo`. From this folder, build the crate and run the demo, which compares five plans
for a race of 225 km:

    stet release --lib rust stagerace.stet -o dist/rust
    cargo run --manifest-path hosts/rust/Cargo.toml

The `eager` runner pushes on the first two days, and is still paying for it in the fourth stage:

    eager: reached the finish in 45:32
      Plains   4:21  began with 2000 kcal  Stomach +18.1 min
      Dunes    8:44  began with  947 kcal  Fuel +177.5 min
      Hills    6:18  began with  673 kcal  Fuel +0.1 min
      Long    18:03  began with  743 kcal  Fuel +74.2 min
      Last     8:05  began with 1355 kcal

Name a plan to see its splits, pack, slowdowns, dry spells and missed food. The plans are `steady`,
`eager`, `heavy`, `hungry` and `even`.

    cargo run --manifest-path hosts/rust/Cargo.toml even

The `even` runner keeps to 55% of full effort and drinks to thirst. They finish in 44:16 with no
slowdown, but their details show where the bottles run dry:

    Dry after CP1, 3:46 to 4:08 and 18.7 to 20.0 km, losing 435 ml: could have carried more
    Dry after CP2, 5:43 to 6:03 and 29.2 to 31.0 km, losing 430 ml: no more to be had there, with 453 ml passed up earlier

## Call it from Rust
Build the crate as above, and add it to your Cargo.toml, with the path from there to dist/rust:

```toml
[dependencies]
stet_stagerace = { path = "dist/rust" }
```

It has one function, `simulate`. This program tries a plan on 12 km of dunes:

```rust
use stet_stagerace::*;

fn main() -> Result<(), Box<dyn std::error::Error>> {
    let stage = Stage {
        name: "Dunes".into(),
        legs: vec![Leg {
            from: Checkpoint { name: "Start".into(), ration_ml: 1500 },
            segments: vec![Segment { metres: 12_000, climb_mm: 200_000, ground_cost_percent: 160 }],
        }],
        finish: Checkpoint { name: "Camp".into(), ration_ml: 5000 },
        cutoff_minutes: 300,
        next_start_minutes: 1440, // ignored on the last stage
        hourly_weather: vec![Weather { celsius: 40, humidity_percent: 15, sun_watts: 900 }; 5],
    };
    let leg = LegPlan {
        water_ml: 1500,
        rest_minutes: 0,
        tops_up: false,           // or true, to fill up again as a rest ends
        speeds: vec![6000],       // metres an hour
        effort_percent: Some(60), // or None, to keep to those speeds on any ground
    };
    let plan = Plan {
        gear_grams: 6000,
        foods: vec![Food { name: "dates".into(), grams: 45, kcal: 130, carb_percent: 95, portions: 3 }],
        stages: vec![StagePlan {
            legs: vec![leg],
            drinking: Drinking::MlPerHour(700), // or Drinking::ToThirst
            snacks: vec!["dates".into(); 2],
            snack_every_minutes: 45,
            camp_meals: vec![],
        }],
    };

    let report = simulate(&[stage], &BodyRates::default(), &plan)?;
    for split in &report.stages[0].splits {
        println!("{} at {} min, with {:?}", split.checkpoint, split.elapsed_ms / 60_000, split.pack);
    }
    for slowdown in &report.stages[0].slowdowns {
        println!("{:?} cost {} s", slowdown.limit, slowdown.lost_ms / 1000);
    }
    println!("{}", report.notice);
    Ok(())
}
```

It prints this:

```text
Start at 0 min, with [Portions { name: "dates", eaten: 0, left: 3 }]
Camp at 170 min, with [Portions { name: "dates", eaten: 2, left: 1 }]
This is an imagined runner with assumed rates. It isn't medical advice, and it can't tell you whether any plan is safe.
```

Each stage's report also has its dry spells, the food that was missed, and `steps`, which has a *reading*
of the runner's state for every minute, to draw charts from. `cargo doc` lists every field.

A runner who misses a cutoff or is stopped isn't an error, and the report's `outcome` says which it was.
There are two kinds of error:
- You get an `Error::Call` if a number is out of its range, or if a stage's weather doesn't reach its
  cutoff, and then it names that stage.
- You get a `BadPlan` if the plan doesn't fit the race. You also get one, which names the stage, if a
  stage before the last has a next start that isn't later than its cutoff (`NextStartTooEarly`), or that
  its weather doesn't reach (`WeatherTooShort`).

The demo's race takes about a millisecond. Cut into a segment for every metre, it takes about 60 ms
and 100 MB.

## Write a plan, and read its report
### Pace
Five limits each allow some amount of work: `Effort`, `Heat`, `Water`, `Fuel` and `Stomach`. The runner
keeps the planned speed if they all allow it, and is otherwise slowed by the tightest. That limit takes
all the blame. So its lost time isn't what lifting it would save, since the next tightest may then hold
the runner back.

On a leg with an `effort_percent`, the speeds are top speeds. Easing off for sand, a climb or a heavy pack
is then the plan, and isn't a slowdown. Each step gives the `planned_speed` that came of it.

### Checkpoints
A stage's start and its finish are checkpoints too, each with a ration. The bottles are *refilled* on
arrival, so a leg's water has to cover its rest as well. That rest is in the sun.

If the leg `tops_up`, the bottles are filled back up to its `water_ml` as the rest ends. The split still
shows the arrival, and its `top_up` gives the time, the water taken and the reading just after. The refill
and the top-up share one ration, so a top-up is of 0 ml if the refill took it all.

### Drinking
A runner either sips steadily or drinks to thirst. `Drinking::ToThirst` drinks the water deficit, less the
water in the stomach, and stops where the stomach would slow the runner. Food may still fill it further,
and a portion that needs an emptier stomach may wait until the thirst eases.

Food that alone fills the stomach that far leaves no room to drink to thirst, so a runner can be slowed or
stopped by `Water` with full bottles. A stage's `food_blocked_drinking_ms` is how long that went on, while
they had water and lacked it. It calls for fewer or lighter snacks. Camp and steady drinking never count.

### Dry spells
A dry spell is a stretch with less than a millilitre in the bottles. It's put down to the `Plan` if asking
for more at the last checkpoint would have given more before the spell began. Otherwise, and always in
camp, it's put down to the `Ration`. A top-up ends a spell, so one checkpoint can have two, with different
causes.

That cause speaks only of the spell's own checkpoint. Its `passed_up_earlier_ml` is the water that was left
or poured away at the stage's earlier ones, including what was left from camp. Neither says that more
water would have lasted until the spell, or been worth its weight.

### Food
A food is dry, and never counts as a drink, so enter a soup or a drink powder by its dry weight. A menu may
ask for more than was packed. The runner then goes without, and the report says so.

### Camp
Camp lasts from the finish until the stage's `next_start_minutes`, and its meals are spread over that
time. The runner takes the finish's whole ration and rests in the shade. Whatever the plan's `drinking`,
they drink to thirst, as fast as the stomach passes it on. Nothing is reset for the morning. The last stage
has no camp, so its next start is ignored, and its camp meals stay in the pack, unreported.

## The model and its limits
Its formulas are guesses that weren't fitted to any measurements, and its rates are those in `BodyRates`.

- **Work** grows with speed, soft ground, climb, and the weight of body, pack, water and stomach.
- **Fuel** is glycogen and fat. Glycogen's share rises with the square of the effort, and only
  absorbed carbohydrate refills it.
- **Heat** comes from all that's burned, the sun and hot air. Sweat rises with the core temperature,
  costs water, and cools less in damp air.
- **Dampness** goes by the water that the air holds, so a cold mist is dry air to warm skin. Sweat cools
  as it would in air at 35 °C with as much water vapour, and not at all if that would be 100% or more.
- **The stomach** passes on water and food at rates that fall with the square of the effort. Food's
  rate is in kcal, and its weight leaves along with them.

These gaps could mislead you:
- It leaves out salt, cold, sleep, sore legs, injury and illness.
- It leaves out the harm of drinking too much. Only the water's weight and a full stomach slow the runner.
- Food helps only through glycogen, and fat never runs out. So at an effort that fat alone can pay for,
  carrying no food looks best. That's a gap in the model, and not advice.
- Dehydration doesn't reduce sweating, and the body's own weight doesn't change.
- The core temperature can swing from minute to minute when the sweat rate is extreme for the body's
  weight.
- For a runner who's almost stopped for lack of water, cutting the same ground into more segments has been
  seen to move the time by 5%. No test covers that.

## What's proved, and what's only tested
The proofs show that the code follows its formulas, and not that those are true of any runner. They take
the cost of ground, the limits and the stomach's rates from model/laws.stet, which states them apart from
the code. Overflow, indexes and the ranges of numbers are checked at run time. A failed check ends the call
with an error, and the proofs say nothing about such a call.

A *day* is a stage and its camp, and a step is judged by the reading just before it, after any refill or
top-up. NOTES.md leads to the exact statement of each rule.

### Proved of every call and its report
- **Refusals.** Every call ends, and gives a `BadPlan` in just the cases above.
- **The stomach.** No more has ever been absorbed than was swallowed, and no more drunk than was taken.
- **Food.** Only whole portions that were packed are eaten. Each split's list of portions agrees with its
  reading, and the load agrees with what's carried, to within a gram.
- **Rations.** All the water that's taken shows as a refill or a top-up. A checkpoint gives at most one of
  each, where it stands, and together they're within its ration.
- **Refills.** A leg begins with the water that it asks for, as far as the ration and what was brought go.
- **Top-ups.** One comes only as a rest ends, on a leg that asks for it, and none is left out while the race
  goes on. It fills the bottles back up to the leg's water, as far as the ration goes, and never lowers them.
- **Dry spells.** They're in order, and hold just the steps that began dry. Each names its checkpoint, ends
  by the next one or a top-up, and gives all the water that was passed up earlier.
- **Their cause.** A spell is put down to the plan just when a millilitre more could have been had at its
  checkpoint. One case is only tested, and is listed below.
- **Pace.** Each step that's run has its planned speed, or else the fastest that every limit allows. A
  slower step lies within a slowdown that names the tightest limit.
- **Effort.** The planned speed is the plan's, or with an effort the fastest within it, from a metre an hour
  up to the plan's. Only a metre an hour ever takes more than the effort.
- **Nights.** The runner begins rested, and begins each later day just as the last one ended. Camp lasts
  exactly until the next start, and the race goes on, unless the runner is stopped there.
- **Deficits.** Within a day, lost water is owed until it's absorbed, and glycogen rises by no more than the
  food absorbed, to within 2 ml and 1 kcal.
- **Finishing.** A runner who's said to have finished came through every checkpoint within the cutoff, and
  ended no step with heat or water at `stops_at`.
- **The notice.** The report carries it, word for word, whatever the outcome.

### Proved of the model's parts
- **Digestion.** Swallowing changes neither the body nor the load. The body gains no more water or glycogen
  than the water or carbohydrate that leaves the stomach, and a portion brings just its food's share.
- **The stomach.** It empties at the rates for the step's work, which more effort never raises, and it never
  holds more than its `stops_at`.
- **Food.** Each day, the portions eaten and missed add up to those that fell due, as all of a whole camp's
  meals do. One is `NoneLeft` just when the pack has none of its food as its stage, or its camp, ends.
- **Drinking.** A drink on the course is the plan's sip or the runner's thirst, as far as the bottles and
  the stomach allow. Drinking to thirst never gives more than they lack, or enough to slow them.
- **Food in the way.** A step on the course is counted, in full, just when the runner drinks to thirst, has a
  millilitre and lacks one, and food alone fills the stomach to its `slows_at`. Nothing is drunk in such a
  step. Camp adds nothing, and the count never falls.
- **Pace.** A limit that's named really is past its threshold.
- **Weather.** Each step has the weather of its own hour, with no sun in camp. From the same state, at the
  same work and in the same sun, air that's no warmer and holds no more water never leaves the runner hotter.

### Only tested
- **Refusals.** Tests check which `BadPlan` is given, and that nothing is changed by weather beyond the next
  start, or by the last stage's next start.
- **Food.** Tests check which portion is eaten when, a missed portion's name and time, and the choice
  between `NoRoom` and `NoTime`.
- **Rations.** Tests check that the whole ration is taken at a finish, and that a runner who's stopped on a
  rest's last step has no top-up.
- **Drinking.** Tests check that the runner gets to drink at every step on the course, how they drink in
  camp, and that `food_blocked_drinking_ms` is the sum of the steps that were counted.
- **Dry spells.** Tests check the cause after a top-up that just fills the bottles with the last of the
  ration. They also check a spell's exact times, distances and lost water, and that it isn't in pieces.
- **Pace.** Tests check the split times: that a step covers the distance of its speed and is charged with
  that work, and that a rest lasts as planned. They check the time that a slowdown lost, and that all the
  time beyond the plan's is in a named slowdown.
- **Deficits.** Tests check what's burned, heat, sweat and how much the weather matters, and so how large
  the deficits grow, and the heat that's carried over.
- **Weather.** The proof about air goes by the library's own measure of the water in it. Tests check that
  for saturated air it's within 2% of the tables at every fifth degree from 0 to 50 °C, and rises with every
  degree from -90 to 90.
- **Finishing.** Tests check that a plan that adds up to the cutoff just makes it, and that a runner who
  misses a cutoff or is stopped really had to be, for the reason given.
- **Cutting.** Tests check that cutting the same ground, level or sloping, into more segments hardly changes
  the race, by effort and thirst too.
- **The notice.** Tests check that nothing else in a report, or in the demo's output, speaks of safety.

The tests are worked cases and generated races. Most of those races are audited against the rules, and
their reports have to equal those of tests/plain.tests, a plain version of the whole model. It shares no
code with the library, but it does share its guesses and its rounding, so tests/cutting.tests checks the
rounding without it. The Rust caller has its own tests. To check everything, run these:

    stet prove --thorough
    stet test --thorough --scripts
