# stagerace

Steps an imagined desert runner's heat, stomach, water and fuel through a stage race, to show how
early pace and pack weight catch up with them. It's a library in Stet, for a program in Rust to call.

**The results are illustrations. They aren't medical advice, and can't tell you that a plan is safe.**

## Try it
Build the crate, and run the demo, which compares five plans for a race of 225 km:

    stet release --lib rust stagerace.stet -o dist/rust
    cargo run --manifest-path hosts/rust/Cargo.toml
    cargo run --manifest-path hosts/rust/Cargo.toml eager   # its splits, pack, slowdowns and dry spells

The eager runner pushes on the first two days, and is still paying for it in the fourth stage:

    eager: reached the finish in 45:32
      Plains   4:21  began with 2000 kcal  Stomach +18.1 min
      Dunes    8:44  began with  947 kcal  Fuel +177.5 min
      Hills    6:18  began with  673 kcal  Fuel +0.1 min
      Long    18:03  began with  743 kcal  Fuel +74.2 min
      Last     8:05  began with 1355 kcal

The `even` runner keeps to 55% of full effort and drinks to thirst. They finish in 44:16 with no
slowdown, but their details show where the bottles run dry:

    Dry after CP1, 3:46 to 4:08 and 18.7 to 20.0 km, losing 435 ml: could have carried more
    Dry after CP2, 5:43 to 6:03 and 29.2 to 31.0 km, losing 430 ml: no more to be had there, with 453 ml passed up earlier

## Call it
Add `stet_stagerace = { path = "dist/rust" }` to your dependencies. There's one function, `simulate`.

```rust
use stet_stagerace::*;

fn main() -> Result<(), Box<dyn std::error::Error>> {
    let stage = Stage {
        name: "Dunes".into(),
        legs: vec![Leg {
            from: Checkpoint { name: "Start".into(), ration_ml: 1500 },
            segments: vec![Segment { metres: 12_000, climb_mm: 200_000, ground_cost_percent: 160 }],
        }],
        finish: Checkpoint { name: "Camp".into(), ration_ml: 5000 },
        cutoff_minutes: 300,
        next_start_minutes: 1440, // ignored on the last stage
        hourly_weather: vec![Weather { celsius: 40, humidity_percent: 15, sun_watts: 900 }; 5],
    };
    let leg = LegPlan {
        water_ml: 1500,
        rest_minutes: 0,
        tops_up: false,           // or true, to fill up again as a rest ends
        speeds: vec![6000],       // metres an hour
        effort_percent: Some(60), // or None, to keep to those speeds on any ground
    };
    let plan = Plan {
        gear_grams: 6000,
        foods: vec![Food { name: "dates".into(), grams: 45, kcal: 130, carb_percent: 95, portions: 3 }],
        stages: vec![StagePlan {
            legs: vec![leg],
            drinking: Drinking::MlPerHour(700), // or Drinking::ToThirst
            snacks: vec!["dates".into(); 2],
            snack_every_minutes: 45,
            camp_meals: vec![],
        }],
    };

    let report = simulate(&[stage], &BodyRates::default(), &plan)?;
    for split in &report.stages[0].splits {
        println!("{} at {} min, with {:?}", split.checkpoint, split.elapsed_ms / 60_000, split.pack);
    }
    for slowdown in &report.stages[0].slowdowns {
        println!("{:?} cost {} s", slowdown.limit, slowdown.lost_ms / 1000);
    }
    println!("{}", report.notice);
    Ok(())
}
```

Each stage's report also has its dry spells, the food that was missed, and `steps`, a reading for every
minute to draw charts from. `cargo doc` lists every field. A number that's out of its range is rejected as
`Error::Call`, and a plan that doesn't fit the race fails with a `BadPlan`. A runner who misses a
cutoff or is stopped isn't an error, and the report's `outcome` says which it was.

Camp lasts from the finish until the stage's `next_start_minutes`, and its meals are spread over that
time. A race fails with a `BadPlan` that names the stage if its next start isn't later than its cutoff
(`NextStartTooEarly`), or if its weather doesn't reach the next start (`WeatherTooShort`). Weather that
doesn't even reach the cutoff is an `Error::Call`, which names the stage too. The last stage has no
camp, so its next start is ignored, and its camp meals stay in the pack, unreported.

The demo's race takes about a millisecond. Cut into a segment for every metre, it takes about 60 ms
and 100 MB.

## The model
Its formulas are guesses that weren't fitted to any measurements, and its rates are those in `BodyRates`.

- **Work** grows with speed, soft ground, climb, and the weight of body, pack, water and stomach.
- **Fuel** is glycogen and fat. Glycogen's share rises with the square of the effort, and only
  absorbed carbohydrate refills it.
- **Heat** comes from all that's burned, the sun and hot air. Sweat rises with the core temperature,
  costs water, and cools less in damp air.
- **Dampness** goes by the water that the air holds, so a cold mist is dry air to warm skin. Sweat cools
  as it would in air at 35 °C with as much water vapour, and not at all if that would be 100% or more.
- **The stomach** passes on water and food at rates that fall with the square of the effort. Food's
  rate is in kcal, and its weight leaves along with them.
- **Five limits** each allow some amount of work: `Effort`, `Heat`, `Water`, `Fuel` and `Stomach`. The
  runner keeps the planned speed if they all allow it, and is otherwise slowed by the tightest.
- **Camp** is stepped in the same way, at rest, and nothing is reset for the morning.

When you write a plan, or read its report:
- A stage's start and its finish are checkpoints, each with a ration.
- Bottles are filled on arrival at a checkpoint, so a leg's water has to cover its rest too, unless the
  leg `tops_up`. Then they're filled back up to its `water_ml` as the rest ends. The split still shows
  the arrival, and its `top_up` gives the time, the water taken and the reading just after.
- A rest at a checkpoint is in the sun. Only camp is in the shade.
- A refill and its top-up share the checkpoint's one ration. So a top-up gets nothing if the refill took
  it all, and it may be reported with 0 ml.
- On a leg with an `effort_percent`, the speeds are top speeds. Easing off for sand, a climb or a heavy
  pack is then the plan, and isn't a slowdown. Each step gives the `planned_speed` that came of it.
- `Drinking::ToThirst` drinks the water deficit, less the water in the stomach, and stops where the
  stomach would slow the runner. Food may still fill it further. A portion that only fits in an emptier
  stomach than that may wait until the thirst eases. Camp is the same either way.
- Food that alone fills the stomach that far leaves no room to drink to thirst, so a runner can be slowed
  or stopped by `Water` with full bottles. A stage's `food_blocked_drinking_ms` is how long that went on,
  while they had water and lacked it. It calls for fewer or lighter snacks. Camp and steady drinking
  never count.
- A dry spell is a stretch with less than a millilitre in the bottles. It's put down to the `Plan` if
  asking for more at the last checkpoint would have given more before the spell began, and otherwise to
  the `Ration`. That doesn't say that the extra would have lasted, or been worth its weight. A top-up
  ends a spell, so one checkpoint can have two, with different causes.
- A spell's cause speaks only of its own checkpoint. Its `passed_up_earlier_ml` is the water that was left
  or poured away at the stage's earlier ones, including what was left from camp. That water might not have
  lasted until the spell.
- A food is dry, and never counts as a drink. Enter a soup or a drink powder by its dry weight.
- Food helps only through glycogen. So at an effort that fat alone can pay for, carrying no food looks
  best. That's a gap in the model, and not advice.
- A menu may ask for more than was packed. The runner goes without, and the report says so.
- The tightest limit takes all the blame for a slowdown. Its lost time isn't what lifting that limit
  would save, since the next tightest may then hold the runner back.
- Drinking too much isn't a limit. Only its weight and a full stomach slow the runner.
- The core temperature can swing from minute to minute when the sweat rate is extreme for the body's
  weight.

It leaves out salt, the harm of drinking too much, cold, sleep, sore legs, injury and illness.
Dehydration doesn't reduce sweating, fat never runs out, and the body's own weight doesn't change.

## What's proved
Every call of `simulate` ends. It gives a `BadPlan` just when the plan doesn't fit the race, or a stage
before the last has a next start that's too early or beyond its weather.

A *reading* is the runner's state at one moment, and a *day* is a stage and its camp. A step is judged
by the reading just before it, after any refill or top-up. In every report:
- **Stomach first.** At each reading, no more has been absorbed than was swallowed, and no more drunk
  than was taken.
- **Only what's packed.** What's been eaten is always whole portions that were packed. The load is the
  rest of the pack, the bottles and the stomach, to within a gram. Each split's list of portions agrees
  with its reading.
- **Rations.** All the water that's taken in a stage shows as a refill or a top-up. Each checkpoint
  gives one refill at most, where it stands on the route. That and any top-up are together within its
  ration.
- **Refills.** A leg begins with the water that it asks for. If the ration and what the runner brought
  don't come to that, it begins with all of both.
- **Top-ups.** One comes only as a rest ends, on a leg that asks for it. It fills the bottles back up to
  the leg's water, as far as the rest of the ration goes. It never leaves more than that water, or less
  than they held. None is left out, unless the race ends during the rest, or the runner is stopped on
  its last step.
- **Named slowdowns.** Each step that's run has its planned speed, or else the fastest that every limit
  allows. A slower step lies within a slowdown that names the tightest limit.
- **Within my effort.** With no effort given, the planned speed is the plan's speed. With one, it's the
  fastest within that effort, from a metre an hour up to the plan's speed. Only a metre an hour ever
  takes more than the effort.
- **Dry spells.** A step lies within a dry spell just when it begins with under a millilitre in the
  bottles. Spells are in order. Each names the checkpoint before it, and none runs on past a checkpoint
  or a top-up.
- **Blame for a dry spell.** It's put down to the plan just when the runner could have had a millilitre
  more at that checkpoint before the spell began. Water that earlier checkpoints could have given doesn't
  count, and a spell in camp is always put down to the ration. One case is only tested: the blame after
  a top-up that just fills the bottles with the last of the ration.
- **Passed-up water.** Each dry spell gives just what was left of the rations, and poured away, at its
  stage's earlier checkpoints, in whole millilitres.
- **No fresh start.** The race begins with a rested runner, and each later day begins with the very
  reading that the one before ended with. From a day's start, through its steps, to its end, lost water
  is owed until it's absorbed, and glycogen rises by no more than the food absorbed. That's to within
  2 ml and 1 kcal, however long the day.
- **Whole nights.** After a stage is finished, camp lasts exactly until the next start and the race goes
  on, unless the runner is stopped in camp. The last stage ends at its finish.
- **A true finish.** If the report says that the finish was reached, the runner came through every
  checkpoint within its stage's cutoff, and no step ended with heat or water at `stops_at`.
- **No medical verdict.** The report carries the notice, word for word, whatever the outcome.

These are proved of the model's parts:
- **Digestion.** Swallowing changes neither the body nor the load. The body gains no more water than
  leaves the stomach, and no more glycogen than the carbohydrate that leaves it. A portion brings just
  its food's share of carbohydrate.
- **The stomach** empties at the rates for the step's work, and more effort never raises them. It never
  holds more than its `stops_at`.
- **A named limit** really is past its threshold.
- **Weather.** Each step is given the weather of its own hour, with no sun in camp.
- **Kinder air.** From the same state, at the same work and in the same sun, a step in air that's no
  warmer and holds no more water never leaves the runner hotter. That's by the library's own measure of
  the water in air, which is only tested.
- **Steady drinking.** A sip on the course is the plan's amount, as far as the bottles and the room in
  the stomach allow.
- **Only to thirst.** Drinking to thirst on the course takes the deficit, less the water in the stomach.
  It stops when the bottles are empty, or when the stomach reaches its `slows_at`, food included. After
  such a drink, the stomach holds no more water than the body lacks, and still allows full effort.
- **Food in the way.** A step on the course is counted in full just when the runner drinks to thirst, has
  a millilitre and lacks one, and food alone fills the stomach to its `slows_at`. Nothing is drunk in such
  a step. Camp adds nothing, and the count never falls. That the report gives the sum is only tested.
- **Missed food.** Each day, the portions eaten and those reported as missed add up to the number that
  fell due. All of a camp's meals fall due if it lasts until the next start. A missed portion is
  `NoneLeft` just when the pack has none of its food as its stage, or its camp, ends.

The proofs take the cost of ground, the limits and the stomach's rates from model/laws.stet, which
states them apart from the code. So they show that the code follows those formulas, and not that the
formulas are true of any runner.

## What's only tested
- What's burned, heat, sweat and how much the weather matters. So too how large the deficits grow, and
  the heat that's carried over.
- That the water in saturated air is within 2% of the tables at every fifth degree from 0 to 50 °C, and
  rises with every degree from -90 to 90.
- The split times: that a step covers the distance of its speed, and that a rest lasts as planned.
- That a step is charged with the work of its speed.
- The time that a slowdown lost, and that all the time beyond the plan's is in a named slowdown.
- That the runner gets to drink at every step on the course, running or resting.
- That the whole ration is taken at a finish, and how it's drunk in camp.
- Which portion is eaten when. So too a missed portion's name and time, and the choice between `NoRoom`
  and `NoTime`.
- A dry spell's exact times, distances and lost water, and that it isn't reported in pieces.
- That a runner who's stopped on a rest's last step has no top-up.
- That cutting the same ground, level or sloping, into more segments hardly changes the race, by effort
  and thirst too. The tests don't cover a runner who's almost stopped for lack of water, whose time has
  been seen to move by 5%.
- That a plan that adds up to the cutoff just makes it.
- That a runner who misses a cutoff or is stopped really had to be, for the reason given.
- Which `BadPlan` a bad plan or race gets.
- That weather beyond the next start, and the last stage's next start, change nothing.
- That nothing else in a report, or in the demo's output, speaks of safety.

These have worked examples, or are covered by generated races. Most of those are audited against the
rules, and their reports have to equal those of tests/plain.tests, a plain version of the whole model.
It shares no code with the library, but it does share its guesses and its rounding, so
tests/cutting.tests checks the rounding without it. The Rust caller has its own tests.

## What's checked at run time
Overflow, indexes and the ranges of numbers. A failed check ends the call with an error, and the proofs
say nothing about such a call.
