// The rules of NOTES.md, in terms of what a caller can see in a report. Only claims use these.

import ./menu { due_by }
import ./pack { Food }
import ./plan { StagePlan }
import ./report { Reading, Split, StageReport, Step }
import ./route { Stage }
import ./slowdowns { is_explained }

// **Stomach first.** No more has been absorbed than was swallowed, nor drunk than was taken.
pub spec fn is_accounted_for(reading: Reading) -> Bool {
  reading.absorbed_kcal <= reading.eaten_kcal
    and reading.water_absorbed_ml <= reading.water_drunk_ml
    and reading.water_drunk_ml + reading.water_ml <= reading.water_taken_ml
}

// **Only what's packed.** Each portion that was packed is either eaten or left.
pub spec fn matches_packing(split: Split, foods: [Food]) -> Bool {
  split.pack.size == foods.size and every i, portions in split.pack {
    portions.name == foods[i].name
      and 0 <= portions.eaten <= foods[i].portions
      and portions.eaten + portions.left == foods[i].portions
  }
}

// **Rations.** Each checkpoint gives water once, and within its ration.
pub spec fn is_within_rations(splits: [Split], stage: Stage) -> Bool {
  splits.size <= stage.legs.size + 1 and every i, split in splits {
    split.refill_ml
      <= if i < stage.legs.size { stage.legs[i].from.ration_ml } else { stage.finish.ration_ml }
  }
}

pub spec fn ends_at(steps: [Step]) -> Int { steps.last()?.to_ms else 0 }

// How many snacks and meals fall due in a day that ends at `end_ms`.
pub spec fn portions_due(
  stage: Stage,
  plan: StagePlan,
  has_camp: Bool,
  finish_ms: Int?,
  end_ms: Int,
) -> Int {
  gap_ms = plan.snack_every_minutes * 60_000
  snacks = due_by(finish_ms else end_ms, plan.snacks.size, gap_ms, gap_ms)
  snacks + if has_camp and finish_ms is some(ms) { meals_due(stage, plan, ms, end_ms) } else { 0 }
}

pub spec fn meals_due(stage: Stage, plan: StagePlan, finish_ms: Int, end_ms: Int) -> Int {
  gap_ms = (stage.hourly_weather.size * 3_600_000 - finish_ms) / max(plan.camp_meals.size, 1)
  due_by(end_ms, plan.camp_meals.size, finish_ms, gap_ms)
}

pub spec fn keeps_the_rules(day: StageReport, stage: Stage, foods: [Food]) -> Bool {
  is_within_rations(day.splits, stage)
    and day.end.water_taken_ml
      == day.start.water_taken_ml + day.splits.sum(split => split.refill_ml)
    and (every split in day.splits { matches_packing(split, foods) })
    and (every step in day.steps { is_accounted_for(step.reading) })
    and (every step in day.steps { is_explained(step, day.slowdowns) })
}
