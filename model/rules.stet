// The rules of NOTES.md, in terms of what a caller can see in a report. Only claims use these.

import ./menu { due_by }
import ./pack { Packing }
import ./plan { StagePlan }
import ./report { Reading, Split, StageReport, Step }
import ./route { Stage }
import ./slowdowns { is_explained }

// **Stomach first.** No more has been absorbed than was swallowed, nor drunk than was taken.
pub spec fn is_accounted_for(reading: Reading) -> Bool {
  reading.absorbed_kcal <= reading.eaten_kcal
    and reading.water_absorbed_ml <= reading.water_drunk_ml
    and reading.water_drunk_ml + reading.water_ml <= reading.water_taken_ml
}

// **Only what's packed.** `eaten` counts the portions of each food that have left the pack. The
// reading has just their energy, and the weight of the rest. Its water and stomach are rounded
// down.
pub spec fn is_after_eating(reading: Reading, eaten: [Int], packing: Packing) -> Bool {
  foods = packing.foods
  if eaten.size != foods.size { return false }

  kcal = range_list(0, foods.size).sum(i => eaten[i] * foods[i].kcal)
  grams = range_list(0, foods.size).sum(i => (foods[i].portions - eaten[i]) * foods[i].grams)
  load = packing.gear_grams + grams + reading.water_ml + reading.condition.stomach_ml
  (every i, food in foods { 0 <= eaten[i] <= food.portions })
    and reading.eaten_kcal == kcal
    and load <= reading.load_grams <= load + 1
}

// Between splits a report doesn't list the pack, but some choice of packed portions has to fit.
pub spec fn is_fed_from_pack(reading: Reading, packing: Packing) -> Bool {
  opaque
  any eaten: [Int] { is_after_eating(reading, eaten, packing) }
}

// At a split, those portions are the ones that it lists, and all the others are left.
pub spec fn matches_packing(split: Split, packing: Packing) -> Bool {
  opaque
  is_after_eating(split.reading, split.pack.map(portions => portions.eaten), packing)
    and every i, portions in split.pack {
      portions.name == packing.foods[i].name
        and portions.eaten + portions.left == packing.foods[i].portions
    }
}

// **Rations.** Each checkpoint gives water once, and within its ration.
pub spec fn is_within_rations(splits: [Split], stage: Stage) -> Bool {
  splits.size <= stage.legs.size + 1 and every i, split in splits {
    split.refill_ml
      <= if i < stage.legs.size { stage.legs[i].from.ration_ml } else { stage.finish.ration_ml }
  }
}

pub spec fn ends_at(steps: [Step]) -> Int { steps.last()?.to_ms else 0 }

// How many snacks and meals fall due in a day that ends at `end_ms`.
pub spec fn portions_due(
  stage: Stage,
  plan: StagePlan,
  has_camp: Bool,
  finish_ms: Int?,
  end_ms: Int,
) -> Int {
  gap_ms = plan.snack_every_minutes * 60_000
  snacks = due_by(finish_ms else end_ms, plan.snacks.size, gap_ms, gap_ms)
  snacks + if has_camp and finish_ms is some(ms) { meals_due(stage, plan, ms, end_ms) } else { 0 }
}

pub spec fn meals_due(stage: Stage, plan: StagePlan, finish_ms: Int, end_ms: Int) -> Int {
  gap_ms = (stage.hourly_weather.size * 3_600_000 - finish_ms) / max(plan.camp_meals.size, 1)
  due_by(end_ms, plan.camp_meals.size, finish_ms, gap_ms)
}

// This holds of every reading in a report.
pub spec fn is_possible(reading: Reading, packing: Packing) -> Bool {
  is_accounted_for(reading) and is_fed_from_pack(reading, packing)
}

pub spec fn keeps_the_rules(day: StageReport, stage: Stage, packing: Packing) -> Bool {
  is_within_rations(day.splits, stage)
    and day.end.water_taken_ml
      == day.start.water_taken_ml + day.splits.sum(split => split.refill_ml)
    and (every split in day.splits {
      is_accounted_for(split.reading) and matches_packing(split, packing)
    })
    and is_possible(day.start, packing)
    and is_possible(day.end, packing)
    and (every step in day.steps { is_possible(step.reading, packing) })
    and (every step in day.steps { is_explained(step, day.slowdowns) })
}
