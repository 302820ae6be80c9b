# stagerace

Steps an imagined desert runner's heat, stomach, water and fuel through a stage race, to show how
early pace and pack weight catch up with them. It's a library in Stet, for a program in Rust to call.

**The results are illustrations. They aren't medical advice, and can't tell you that a plan is safe.**

## Try it
Build the crate, and run the demo, which compares four plans for a race of 225 km:

    stet release --lib rust stagerace.stet -o dist/rust
    cargo run --manifest-path hosts/rust/Cargo.toml
    cargo run --manifest-path hosts/rust/Cargo.toml eager   # its splits, pack and slowdowns

The eager runner pushes on the first two days, and is still paying for it in the fourth stage:

    eager: reached the finish in 45:32
      Plains   4:21  began with 2000 kcal  Stomach +18.1 min
      Dunes    8:44  began with  947 kcal  Fuel +177.4 min
      Hills    6:18  began with  673 kcal  Fuel +0.1 min
      Long    18:03  began with  743 kcal  Fuel +74.0 min
      Last     8:05  began with 1354 kcal

## Call it
Add `stet_stagerace = { path = "dist/rust" }` to your dependencies. There's one function, `simulate`.

```rust
use stet_stagerace::*;

fn main() -> Result<(), Box<dyn std::error::Error>> {
    let stage = Stage {
        name: "Dunes".into(),
        legs: vec![Leg {
            from: Checkpoint { name: "Start".into(), ration_ml: 1500 },
            segments: vec![Segment { metres: 12_000, climb_metres: 200, ground_cost_percent: 160 }],
        }],
        finish: Checkpoint { name: "Camp".into(), ration_ml: 5000 },
        cutoff_minutes: 300,
        hourly_weather: vec![Weather { celsius: 40, humidity_percent: 15, sun_watts: 900 }; 5],
    };
    let leg = LegPlan { water_ml: 1500, rest_minutes: 0, speeds: vec![6000] }; // metres an hour
    let plan = Plan {
        gear_grams: 6000,
        foods: vec![Food { name: "dates".into(), grams: 45, kcal: 130, carb_percent: 95, portions: 3 }],
        stages: vec![StagePlan {
            legs: vec![leg],
            drink_ml_per_hour: 700,
            snacks: vec!["dates".into(); 2],
            snack_every_minutes: 45,
            camp_meals: vec![],
        }],
    };

    let report = simulate(&[stage], &BodyRates::default(), &plan)?;
    for split in &report.stages[0].splits {
        println!("{} at {} min, with {:?}", split.checkpoint, split.elapsed_ms / 60_000, split.pack);
    }
    for slowdown in &report.stages[0].slowdowns {
        println!("{:?} cost {} s", slowdown.limit, slowdown.lost_ms / 1000);
    }
    println!("{}", report.notice);
    Ok(())
}
```

Each stage's report also has the food that was missed, and `steps`, a reading for every minute to draw
charts from. `cargo doc` describes every field. A number that's out of its range is rejected as
`Error::Call`, and a plan that doesn't fit the race fails with a `BadPlan`. A runner who misses a
cutoff or is stopped isn't an error, and the report's `outcome` says which it was.

The demo's race takes about a millisecond. Cut into a segment for every metre, it takes about 60 ms
and 100 MB.

## The model
Its shapes are guesses, and its rates are those in `BodyRates`.

- **Work** grows with speed, soft ground, climb, and the weight of body, pack, water and stomach.
- **Fuel** is glycogen and fat. Glycogen's share rises with the square of the effort, and only
  absorbed carbohydrate refills it.
- **Heat** comes from all that's burned, the sun and hot air. Sweat rises with the core temperature,
  costs water, and cools less in damp air.
- **The stomach** passes on water and food at rates that fall with the square of the effort.
- **Five limits** each allow some amount of work: `Effort`, `Heat`, `Water`, `Fuel` and `Stomach`. The
  runner keeps the planned speed if they all allow it, and is otherwise slowed by the tightest.
- **Camp** is stepped in the same way, at rest, and nothing is reset for the morning.

It leaves out salt, the harm of drinking too much, cold, sleep, sore legs, injury and illness.
Dehydration doesn't reduce sweating, fat never runs out, and the body's own weight doesn't change.

## What's proved
For every report that `simulate` returns:
- At each step, no more has been absorbed than was swallowed, and no more drunk than was taken.
- At each split, the portions eaten and left add up to those packed, and neither is negative.
- The water taken in a stage is the sum of its refills, with at most one for each checkpoint, each
  within that checkpoint's ration.
- Every step that's slower than its planned speed lies within a slowdown that names its limit.
- Each stage starts with the very reading that the day before ended with.
- It carries the notice, whatever the outcome.

Inside the model:
- Swallowing changes neither the body nor the load. In a step, the body gains no more water or
  glycogen than the stomach loses. More effort never raises the stomach's rates.
- A forced speed is the fastest that every limit allows. The limit that's named allows no more, and
  really is past its threshold.

## What's only tested
The formulas, the times and distances, when food is served, cutoffs and stops, the refusal of bad
plans, and that a call ends. So is the code that gives each step its planned speed and condition, and
that copies the runner's condition into a reading. Generated races are audited against the rules, which
includes that all the time beyond the plan's is in a named slowdown. The Rust caller has its own tests.

Overflow and indexes are checked at run time. A failed check ends the call with an error.
