// How fast each step is run: **Named slowdowns** and **Within my effort.**

import ../laws { cost_per_km, is_fastest_allowed, is_planned_speed }
import ../plan { StagePlan }
import ../rates { BodyRates }
import ../report { Activity, Reading, Slowdown, Split, StageReport, Step }
import ../route { Stage }
import ./timeline { metres_to }

// **Named slowdowns.** Every step is as fast as the plan and the limits allow, and each that's
// slower than planned is reported.
pub spec fn names_its_slowdowns(
  day: StageReport,
  stage: Stage,
  plan: StagePlan,
  rates: BodyRates,
) -> Bool {
  opaque
  (every step in day.steps { is_explained(step, day.slowdowns) })
    and is_all_paced(day.splits, day.steps, stage, plan, rates)
}

// If the step is slower than planned, it's within a slowdown that names its limit.
pub spec fn is_explained(step: Step, slowdowns: [Slowdown]) -> Bool {
  :running(pace) = step.activity else return true
  pace.speed == pace.planned_speed or any slowdown in slowdowns {
    pace.limit == slowdown.limit
      and slowdown.from_ms <= step.from_ms
      and step.to_ms <= slowdown.to_ms
  }
}

// The reading before a step is that of a refill or a top-up at that moment, or else that of the
// step before.
pub spec fn is_all_paced(
  splits: [Split],
  steps: [Step],
  stage: Stage,
  plan: StagePlan,
  rates: BodyRates,
) -> Bool {
  every i, step in steps {
    (any split in splits {
      split.fills_at(step.from_ms)
        and is_paced(
          step.activity,
          step.from_metre,
          split.reading_at(step.from_ms),
          stage,
          plan,
          rates,
        )
    })
      or (i > 0
        and (every split in splits { not split.fills_at(step.from_ms) })
        and is_paced(step.activity, step.from_metre, steps[i - 1].reading, stage, plan, rates))
  }
}

// A step that's run has the planned speed for the ground where it begins, and is as fast as the
// limits allow a runner who's in the state of the reading before it.
pub spec fn is_paced(
  activity: Activity,
  metre: Int,
  before: Reading,
  stage: Stage,
  plan: StagePlan,
  rates: BodyRates,
) -> Bool {
  opaque
  :running(pace) = activity else return true
  any leg in 0..min(stage.legs.size, plan.legs.size) {
    any part in 0..min(stage.legs[leg].segments.size, plan.legs[leg].speeds.size) {
      segment = stage.legs[leg].segments[part]
      cost = cost_per_km(rates, before.load_grams, segment)
      effort = plan.legs[leg].effort_percent
      0 <= metre - metres_to(stage, leg, part) < segment.metres
        and is_planned_speed(pace.planned_speed, plan.legs[leg].speeds[part], effort, rates, cost)
        and is_fastest_allowed(pace, rates, before.condition, cost)
        and is_within_effort(pace.speed, effort, rates, cost)
    }
  }
}

// **Within my effort.** Only a metre an hour may take more work than the leg's effort.
spec fn is_within_effort(speed: Int, effort_percent: Int?, rates: BodyRates, cost: Int) -> Bool {
  opaque
  percent = effort_percent else return true
  speed == 1 or speed * cost * 100 <= rates.max_work_kcal_per_hour * 1_000_000 * percent
}
