// What the runner swallows and eats: **Stomach first,** **Only what's packed** and **Missed food.**

import ../menu { due_by }
import ../pack { Pack, Packing }
import ../plan { StagePlan }
import ../report { Reading, Split, StageReport }
import ../route { Stage }
import ./endings { has_night }

// **Stomach first.** It holds at every reading of the day.
pub spec fn goes_through_the_stomach(day: StageReport) -> Bool {
  opaque
  is_accounted_for(day.start)
    and is_accounted_for(day.end)
    and (every step in day.steps { is_accounted_for(step.reading) })
    and every split in day.splits {
      is_accounted_for(split.reading)
        and if split.top_up is some(top_up) { is_accounted_for(top_up.reading) }
    }
}

// No more has been absorbed than was swallowed, nor drunk than was taken.
pub spec fn is_accounted_for(reading: Reading) -> Bool {
  reading.absorbed_kcal <= reading.eaten_kcal
    and reading.water_absorbed_ml <= reading.water_drunk_ml
    and reading.water_drunk_ml + reading.water_ml <= reading.water_taken_ml
}

// **Only what's packed.** It holds at every reading of the day.
pub spec fn eats_only_from_pack(day: StageReport, packing: Packing) -> Bool {
  opaque
  is_fed_from_pack(day.start, packing)
    and is_fed_from_pack(day.end, packing)
    and (every step in day.steps { is_fed_from_pack(step.reading, packing) })
    and every split in day.splits {
      matches_packing(split, packing)
        and if split.top_up is some(top_up) { is_fed_from_pack(top_up.reading, packing) }
    }
}

// `eaten` counts the portions of each food that have left the pack. The reading has just their
// energy, and the weight of the rest. The load's gram of slack is there because the bottles and the
// stomach are each rounded down.
pub spec fn is_after_eating(reading: Reading, eaten: [Int], packing: Packing) -> Bool {
  foods = packing.foods
  if eaten.size != foods.size { return false }

  kcal = range_list(0, foods.size).sum(i => eaten[i] * foods[i].kcal)
  grams = range_list(0, foods.size).sum(i => (foods[i].portions - eaten[i]) * foods[i].grams)
  load = packing.gear_grams + grams + reading.water_ml + reading.condition.stomach_ml
  (every i, food in foods { 0 <= eaten[i] <= food.portions })
    and reading.eaten_kcal == kcal
    and load <= reading.load_grams <= load + 1
}

// Between splits a report doesn't list the pack, but some choice of packed portions has to fit.
pub spec fn is_fed_from_pack(reading: Reading, packing: Packing) -> Bool {
  opaque
  any eaten: [Int] { is_after_eating(reading, eaten, packing) }
}

// At a split, those portions are the ones that it lists, and all the others are left.
pub spec fn matches_packing(split: Split, packing: Packing) -> Bool {
  opaque
  is_after_eating(split.reading, split.pack.map(portions => portions.eaten), packing)
    and every i, portions in split.pack {
      portions.name == packing.foods[i].name
        and portions.eaten + portions.left == packing.foods[i].portions
    }
}

// **Missed food.** A portion is put down to `none_left` just when its food had run out by the end
// of its menu. For a finisher's snacks that's the finish, and otherwise it's the end of the day.
pub spec fn has_true_reasons(day: StageReport, pack_at_end: Pack) -> Bool {
  every food in day.missed_food {
    if day.finish_ms is some(ms) and food.due_ms < ms {
      day.splits.last() is some(finish) and food.is_true_at(finish)
    } else {
      food.is_true_of(pack_at_end)
    }
  }
}

// How many snacks and meals fall due in a day that ends at `end_ms`. `run_day` claims that each is
// eaten or reported as missed.
pub spec fn portions_due(
  stage: Stage,
  plan: StagePlan,
  has_camp: Bool,
  finish_ms: Int?,
  end_ms: Int,
) -> Int {
  gap_ms = plan.snack_every_minutes * 60_000
  snacks = due_by(finish_ms else end_ms, plan.snacks.size, gap_ms, gap_ms)
  snacks + if has_camp and finish_ms is some(ms) { meals_due(stage, plan, ms, end_ms) } else { 0 }
}

pub spec fn meals_due(stage: Stage, plan: StagePlan, finish_ms: Int, end_ms: Int) -> Int {
  gap_ms = (stage.next_start_minutes * 60_000 - finish_ms) / max(plan.camp_meals.size, 1)
  due_by(end_ms, plan.camp_meals.size, finish_ms, gap_ms)
}

// A camp that lasts until the next start has time for every one of its meals to fall due.
pub proof fn no_meal_outlasts_the_night(stage: Stage, plan: StagePlan, finish_ms: Int) {
  require has_night(stage), finish_ms <= stage.cutoff_minutes * 60_000

  claim meals_due(stage, plan, finish_ms, stage.next_start_minutes * 60_000) == plan.camp_meals.size
}
