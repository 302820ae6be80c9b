// The rules of NOTES.md, in terms of what a caller can see in a report. Only claims use these.

import ./laws { cost_per_km, is_fastest_allowed, is_planned_speed }
import ./menu { due_by }
import ./pack { Pack, Packing }
import ./plan { StagePlan }
import ./rates { BodyRates }
import ./report { Activity, DryBecause, DrySpell, Reading, Split, StageReport, Step }
import ./route { Stage }
import ./slowdowns { is_explained }

// **Stomach first.** No more has been absorbed than was swallowed, nor drunk than was taken.
pub spec fn is_accounted_for(reading: Reading) -> Bool {
  reading.absorbed_kcal <= reading.eaten_kcal
    and reading.water_absorbed_ml <= reading.water_drunk_ml
    and reading.water_drunk_ml + reading.water_ml <= reading.water_taken_ml
}

// **Only what's packed.** `eaten` counts the portions of each food that have left the pack. The
// reading has just their energy, and the weight of the rest. The load's gram of slack is there
// because the bottles and the stomach are each rounded down.
pub spec fn is_after_eating(reading: Reading, eaten: [Int], packing: Packing) -> Bool {
  foods = packing.foods
  if eaten.size != foods.size { return false }

  kcal = range_list(0, foods.size).sum(i => eaten[i] * foods[i].kcal)
  grams = range_list(0, foods.size).sum(i => (foods[i].portions - eaten[i]) * foods[i].grams)
  load = packing.gear_grams + grams + reading.water_ml + reading.condition.stomach_ml
  (every i, food in foods { 0 <= eaten[i] <= food.portions })
    and reading.eaten_kcal == kcal
    and load <= reading.load_grams <= load + 1
}

// Between splits a report doesn't list the pack, but some choice of packed portions has to fit.
pub spec fn is_fed_from_pack(reading: Reading, packing: Packing) -> Bool {
  opaque
  any eaten: [Int] { is_after_eating(reading, eaten, packing) }
}

// At a split, those portions are the ones that it lists, and all the others are left.
pub spec fn matches_packing(split: Split, packing: Packing) -> Bool {
  opaque
  is_after_eating(split.reading, split.pack.map(portions => portions.eaten), packing)
    and every i, portions in split.pack {
      portions.name == packing.foods[i].name
        and portions.eaten + portions.left == packing.foods[i].portions
    }
}

// **Rations.** Each checkpoint gives water where it stands, and its refill and top-up together are
// within its ration.
pub spec fn is_within_rations(splits: [Split], stage: Stage) -> Bool {
  splits.size <= stage.legs.size + 1 and every i, split in splits {
    checkpoint = if i < stage.legs.size { stage.legs[i].from } else { stage.finish }
    split.checkpoint == checkpoint.name
      and split.metre == metres_to_leg(stage, i)
      and 0 <= split.refill_ml <= split.taken_ml() <= checkpoint.ration_ml
  }
}

// **No fresh start.** From any reading to any later one, however long after, what's lost is owed
// until it's absorbed, and nothing else refills glycogen. Each number in a reading is rounded down,
// which is what the slack is for.
pub spec fn follows_from(earlier: Reading, later: Reading) -> Bool {
  lost = later.water_lost_ml - earlier.water_lost_ml
  absorbed = later.water_absorbed_ml - earlier.water_absorbed_ml
  fed = later.absorbed_kcal - earlier.absorbed_kcal
  later.condition.water_deficit_ml >= earlier.condition.water_deficit_ml + lost - absorbed - 2
    and later.condition.glycogen_kcal <= earlier.condition.glycogen_kcal + fed + 1
    and lost >= 0
    and absorbed >= 0
    and fed >= 0
    and later.eaten_kcal >= earlier.eaten_kcal
    and later.water_drunk_ml >= earlier.water_drunk_ml
    and later.burned_kcal >= earlier.burned_kcal
}

spec fn carries_its_deficits(day: StageReport) -> Bool {
  follows_from(day.start, day.end)
    and (every split in day.splits { is_between(day.start, split.reading, day.end) })
    and (every split in day.splits {
      if split.top_up is some(top_up) { is_between(day.start, top_up.reading, day.end) }
    })
    and (every step in day.steps { is_between(day.start, step.reading, day.end) })
    and is_in_order(day.steps)
}

spec fn is_between(start: Reading, reading: Reading, end: Reading) -> Bool {
  follows_from(start, reading) and follows_from(reading, end)
}

pub spec fn is_in_order(steps: [Step]) -> Bool {
  every j in 0..steps.size {
    every i in 0..j { follows_from(steps[i].reading, steps[j].reading) }
  }
}

// **Named slowdowns.** A step that's run has the planned speed for the ground where it begins, and
// is as fast as the limits allow a runner who's in the state of the reading before it.
pub spec fn is_paced(
  activity: Activity,
  metre: Int,
  before: Reading,
  stage: Stage,
  plan: StagePlan,
  rates: BodyRates,
) -> Bool {
  opaque
  :running(pace) = activity else return true
  any leg in 0..min(stage.legs.size, plan.legs.size) {
    any part in 0..min(stage.legs[leg].segments.size, plan.legs[leg].speeds.size) {
      segment = stage.legs[leg].segments[part]
      cost = cost_per_km(rates, before.load_grams, segment)
      effort = plan.legs[leg].effort_percent
      0 <= metre - metres_to(stage, leg, part) < segment.metres
        and is_planned_speed(pace.planned_speed, plan.legs[leg].speeds[part], effort, rates, cost)
        and is_fastest_allowed(pace, rates, before.condition, cost)
        and is_within_effort(pace.speed, effort, rates, cost)
    }
  }
}

// **Within my effort.** Only a metre an hour may take more work than the leg's effort.
spec fn is_within_effort(speed: Int, effort_percent: Int?, rates: BodyRates, cost: Int) -> Bool {
  opaque
  percent = effort_percent else return true
  speed == 1 or speed * cost * 100 <= rates.max_work_kcal_per_hour * 1_000_000 * percent
}

// How far it is to the beginning of a leg.
pub spec fn metres_to_leg(stage: Stage, leg: Int) -> Int {
  if not (0 <= leg <= stage.legs.size) { return 0 }
  stage.legs[..leg].sum(earlier => earlier.segments.sum(segment => segment.metres))
}

// How far it is to the beginning of one of its segments.
pub spec fn metres_to(stage: Stage, leg: Int, part: Int) -> Int {
  if not (0 <= leg < stage.legs.size and 0 <= part <= stage.legs[leg].segments.size) { return 0 }
  metres_to_leg(stage, leg) + stage.legs[leg].segments[..part].sum(segment => segment.metres)
}

// The reading before a step is that of a refill or a top-up at that moment, or else that of the
// step before.
pub spec fn is_all_paced(
  splits: [Split],
  steps: [Step],
  stage: Stage,
  plan: StagePlan,
  rates: BodyRates,
) -> Bool {
  every i, step in steps {
    (any split in splits {
      split.fills_at(step.from_ms)
        and is_paced(
          step.activity,
          step.from_metre,
          split.reading_at(step.from_ms),
          stage,
          plan,
          rates,
        )
    })
      or (i > 0
        and (every split in splits { not split.fills_at(step.from_ms) })
        and is_paced(step.activity, step.from_metre, steps[i - 1].reading, stage, plan, rates))
  }
}

pub spec fn is_short_of_stopping(steps: [Step], rates: BodyRates) -> Bool {
  every step in steps {
    step.reading.condition.core_rise_millidegrees < rates.heat_millidegrees.stops_at
      and step.reading.condition.water_deficit_ml < rates.water_deficit_ml.stops_at
  }
}

// The runner came through every checkpoint in time, and never reached a level that ends the race.
spec fn is_finished(day: StageReport, stage: Stage, rates: BodyRates) -> Bool {
  day.splits.size == stage.legs.size + 1
    and day.finish_ms == day.splits[stage.legs.size].elapsed_ms
    and day.splits[stage.legs.size].elapsed_ms <= stage.cutoff_minutes * 60_000
    and is_short_of_stopping(day.steps, rates)
}

// When the last of these steps ends.
pub spec fn ends_at(steps: [Step]) -> Int { steps.last()?.to_ms else 0 }

// **Whole nights.** Even a runner who finishes at the cutoff has a camp, and weather for all of it.
pub spec fn has_night(stage: Stage) -> Bool {
  stage.cutoff_minutes < stage.next_start_minutes <= stage.hourly_weather.size * 60
}

pub spec fn has_nights(race: [Stage]) -> Bool {
  every i in 0..race.size - 1 { has_night(race[i]) }
}

// Unless a runner who has finished is stopped in camp, the race goes on, and their day ends just as
// the next stage starts. The last day ends at the finish.
pub spec fn ends_on_time(day: StageReport, stage: Stage, has_camp: Bool) -> Bool {
  finish_ms = day.finish_ms else return true
  if has_camp and day.outcome is :stopped(_) { return true }
  day.outcome is :reached_finish
    and ends_at(day.steps) == if has_camp { stage.next_start_minutes * 60_000 } else { finish_ms }
}

// How many snacks and meals fall due in a day that ends at `end_ms`.
pub spec fn portions_due(
  stage: Stage,
  plan: StagePlan,
  has_camp: Bool,
  finish_ms: Int?,
  end_ms: Int,
) -> Int {
  gap_ms = plan.snack_every_minutes * 60_000
  snacks = due_by(finish_ms else end_ms, plan.snacks.size, gap_ms, gap_ms)
  snacks + if has_camp and finish_ms is some(ms) { meals_due(stage, plan, ms, end_ms) } else { 0 }
}

pub spec fn meals_due(stage: Stage, plan: StagePlan, finish_ms: Int, end_ms: Int) -> Int {
  gap_ms = (stage.next_start_minutes * 60_000 - finish_ms) / max(plan.camp_meals.size, 1)
  due_by(end_ms, plan.camp_meals.size, finish_ms, gap_ms)
}

// A camp that lasts until the next start has time for every one of its meals to fall due.
pub proof fn no_meal_outlasts_the_night(stage: Stage, plan: StagePlan, finish_ms: Int) {
  require has_night(stage), finish_ms <= stage.cutoff_minutes * 60_000

  claim meals_due(stage, plan, finish_ms, stage.next_start_minutes * 60_000) == plan.camp_meals.size
}

// **Missed food.** A portion is put down to `none_left` just when its food had run out by the end
// of its menu. For a finisher's snacks that's the finish, and otherwise it's the end of the day.
pub spec fn has_true_reasons(day: StageReport, pack_at_end: Pack) -> Bool {
  every food in day.missed_food {
    if day.finish_ms is some(ms) and food.due_ms < ms {
      day.splits.last() is some(finish) and food.is_true_at(finish)
    } else {
      food.is_true_of(pack_at_end)
    }
  }
}

// Each step begins as the one before ends, and checkpoints are reached between them, one at a time.
// A top-up comes between steps too, after its checkpoint is reached and before the next is.
pub spec fn is_timeline(splits: [Split], steps: [Step]) -> Bool {
  (every i, step in steps {
    step.from_ms == if i == 0 { 0 } else { steps[i - 1].to_ms }
  })
    and (every j in 0..steps.size {
      every i in 0..j { steps[i].to_ms <= steps[j].from_ms }
    })
    and (every j in 0..splits.size {
      every i in 0..j { splits[i].filled_ms() < splits[j].elapsed_ms }
    })
    and (every split in splits {
      if split.top_up is some(top_up) {
        split.elapsed_ms < top_up.elapsed_ms and every step in steps {
          top_up.elapsed_ms <= step.from_ms or step.to_ms <= top_up.elapsed_ms
        }
      }
    })
    and every split in splits {
      split.elapsed_ms >= 0 and every step in steps {
        split.elapsed_ms <= step.from_ms or step.to_ms <= split.elapsed_ms
      }
    }
}

// What the runner had in the bottles on coming to this moment, before any refill or top-up.
pub spec fn brought_ml(start: Reading, steps: [Step], ms: Int) -> Int {
  opaque
  steps.first_where(step => step.to_ms == ms)?.reading.water_ml else start.water_ml
}

// Step `i` began with less than a millilitre in the bottles, after any refill or top-up.
pub spec fn begins_dry(start: Reading, splits: [Split], steps: [Step], i: Int) -> Bool {
  step = steps.get(i) else return false
  (any split in splits {
    split.fills_at(step.from_ms) and split.reading_at(step.from_ms).water_ml < 1
  })
    or ((every split in splits { not split.fills_at(step.from_ms) })
      and brought_ml(start, steps, step.from_ms) < 1)
}

// **Dry spells.** They're in order, and hold just the steps that began with empty bottles.
pub spec fn are_dry_steps(
  spells: [DrySpell],
  start: Reading,
  splits: [Split],
  steps: [Step],
) -> Bool {
  (every j in 0..spells.size {
    every i in 0..j { spells[i].to_ms <= spells[j].from_ms }
  })
    and (every spell in spells { spell.to_ms <= ends_at(steps) })
    and every i, step in steps {
      begins_dry(start, splits, steps, i)
        == any spell in spells { spell.from_ms <= step.from_ms and step.to_ms <= spell.to_ms }
    }
}

// The spell lies between the checkpoint that it names and the next, and on one side of any top-up.
// It's put down to the plan just if the runner could by then have had a millilitre more there.
pub spec fn is_blamed_truly(
  spell: DrySpell,
  stage: Stage,
  plan: StagePlan,
  start: Reading,
  splits: [Split],
  steps: [Step],
) -> Bool {
  any k, split in splits {
    brought = brought_ml(start, steps, split.elapsed_ms)
    split.checkpoint == spell.checkpoint
      and split.elapsed_ms <= spell.from_ms
      and (k + 1 == splits.size or spell.to_ms <= splits[k + 1].elapsed_ms)
      and if split.top_up is some(top_up) and top_up.elapsed_ms < spell.to_ms {
        top_up.elapsed_ms <= spell.from_ms
          and is_blamed_after_top_up(spell.because, stage, plan, k, split, brought)
      } else {
        (spell.because is :plan) == asks_too_little(stage, plan, k, brought)
      }
  }
}

// If a top-up just fills the bottles with the last of the ration, the blame turns on spilled drops,
// which a report doesn't show. This leaves that one case open.
pub spec fn is_blamed_after_top_up(
  because: DryBecause,
  stage: Stage,
  plan: StagePlan,
  leg: Int,
  split: Split,
  brought_ml: Int,
) -> Bool {
  top_up = split.top_up else return false
  if not (0 <= leg < min(stage.legs.size, plan.legs.size)) { return false }

  got_ml = split.reading.water_ml + top_up.taken_ml
  if got_ml + 1 <= brought_ml + stage.legs[leg].from.ration_ml { return because is :plan }
  because is :ration or top_up.reading.water_ml == plan.legs[leg].water_ml
}

// **Passed-up water.** The spell gives all that the runner could have had at the checkpoints before
// the last one that they reached, and didn't.
pub spec fn tells_what_was_passed_up(
  spell: DrySpell,
  stage: Stage,
  start: Reading,
  splits: [Split],
  steps: [Step],
) -> Bool {
  opaque
  any k, split in splits {
    split.elapsed_ms <= spell.from_ms
      and (k + 1 == splits.size or spell.from_ms < splits[k + 1].elapsed_ms)
      and spell.passed_up_earlier_ml == passed_up_before(k, stage, start, splits, steps)
  }
}

pub spec fn passed_up_before(
  checkpoint: Int,
  stage: Stage,
  start: Reading,
  splits: [Split],
  steps: [Step],
) -> Int {
  range_list(0, checkpoint).sum(k => forgone_ml(k, stage, start, splits, steps))
}

// What was brought to a leg's checkpoint and its ration, less what went into the bottles there.
// Readings are rounded down, which leaves out the odd drops.
pub spec fn forgone_ml(
  leg: Int,
  stage: Stage,
  start: Reading,
  splits: [Split],
  steps: [Step],
) -> Int {
  opaque
  if not (0 <= leg < min(splits.size, stage.legs.size)) { return 0 }
  split = splits[leg]
  brought_ml(start, steps, split.elapsed_ms)
    + stage.legs[leg].from.ration_ml
    - (split.reading.water_ml + (split.top_up?.taken_ml else 0))
}

pub spec fn asks_too_little(stage: Stage, plan: StagePlan, leg: Int, brought_ml: Int) -> Bool {
  0 <= leg < min(stage.legs.size, plan.legs.size)
    and plan.legs[leg].water_ml + 1 <= brought_ml + stage.legs[leg].from.ration_ml
}

// Whatever the plan asks for, the runner gets, as far as what they brought and the ration go. So
// asking for more would have helped just where the plan `asks_too_little`. They take no more of the
// ration than that needs.
pub spec fn is_filled_as_asked(
  stage: Stage,
  plan: StagePlan,
  start: Reading,
  splits: [Split],
  steps: [Step],
) -> Bool {
  every k in 0..min(splits.size, min(stage.legs.size, plan.legs.size)) {
    split = splits[k]
    brought = brought_ml(start, steps, split.elapsed_ms)
    split.reading.water_ml == min(plan.legs[k].water_ml, brought + stage.legs[k].from.ration_ml)
      and split.refill_ml == max(split.reading.water_ml - brought, 0)
  }
}

// **Top-ups.** One comes only as a rest ends, on a leg that asks for it. It fills the bottles back
// up as far as the rest of the ration goes, and never lowers them or takes them past the leg's
// water.
pub spec fn is_topped_up_as_asked(
  stage: Stage,
  plan: StagePlan,
  splits: [Split],
  steps: [Step],
) -> Bool {
  every k, split in splits {
    if split.top_up is some(top_up) {
      k < min(stage.legs.size, plan.legs.size)
        and plan.legs[k].tops_up
        and plan.legs[k].rest_minutes > 0
        and top_up.elapsed_ms == split.elapsed_ms + plan.legs[k].rest_minutes * 60_000
        and any step in steps {
          had_ml = step.reading.water_ml
          left_ml = stage.legs[k].from.ration_ml - split.refill_ml
          step.to_ms == top_up.elapsed_ms
            and had_ml <= top_up.reading.water_ml <= plan.legs[k].water_ml
            and top_up.reading.water_ml == min(plan.legs[k].water_ml, had_ml + left_ml)
            and top_up.reading.water_ml == had_ml + top_up.taken_ml
        }
    }
  }
}

// A top-up that's asked for is missed only if the day ends before its rest does, or if the runner
// is stopped on the rest's last step.
pub spec fn misses_no_top_up(
  stage: Stage,
  plan: StagePlan,
  splits: [Split],
  end_ms: Int,
  is_stopped: Bool,
) -> Bool {
  every k in 0..min(splits.size, plan.legs.size) {
    due_ms = splits[k].elapsed_ms + plan.legs[k].rest_minutes * 60_000
    if is_owed_a_top_up(stage, plan, splits, k) {
      end_ms < due_ms or (end_ms == due_ms and is_stopped)
    }
  }
}

pub spec fn is_owed_a_top_up(stage: Stage, plan: StagePlan, splits: [Split], leg: Int) -> Bool {
  0 <= leg < min(splits.size, min(stage.legs.size, plan.legs.size))
    and plan.legs[leg].tops_up
    and plan.legs[leg].rest_minutes > 0
    and splits[leg].top_up is none
}

pub spec fn tells_of_dry_spells(day: StageReport, stage: Stage, plan: StagePlan) -> Bool {
  opaque
  is_timeline(day.splits, day.steps)
    and are_dry_steps(day.dry_spells, day.start, day.splits, day.steps)
    and is_filled_as_asked(stage, plan, day.start, day.splits, day.steps)
    and every spell in day.dry_spells {
      is_blamed_truly(spell, stage, plan, day.start, day.splits, day.steps)
        and tells_what_was_passed_up(spell, stage, day.start, day.splits, day.steps)
    }
}

// The runner as the race begins.
pub spec fn is_rested(reading: Reading, rates: BodyRates) -> Bool {
  condition = reading.condition
  condition.glycogen_kcal == rates.glycogen_kcal
    and condition.core_rise_millidegrees == 0
    and condition.water_deficit_ml == 0
    and condition.stomach_ml == 0
    and reading.water_ml == 0
    and reading.water_taken_ml == 0
    and reading.water_drunk_ml == 0
    and reading.water_absorbed_ml == 0
    and reading.water_lost_ml == 0
    and reading.eaten_kcal == 0
    and reading.absorbed_kcal == 0
    and reading.burned_kcal == 0
}

// This holds of every reading in a report.
pub spec fn is_possible(reading: Reading, packing: Packing) -> Bool {
  is_accounted_for(reading) and is_fed_from_pack(reading, packing)
}

pub spec fn keeps_the_rules(
  day: StageReport,
  stage: Stage,
  plan: StagePlan,
  rates: BodyRates,
  packing: Packing,
) -> Bool {
  opaque
  is_within_rations(day.splits, stage)
    and day.end.water_taken_ml
      == day.start.water_taken_ml + day.splits.sum(split => split.taken_ml())
    and is_topped_up_as_asked(stage, plan, day.splits, day.steps)
    and misses_no_top_up(stage, plan, day.splits, ends_at(day.steps), day.outcome is :stopped(_))
    and (every split in day.splits {
      if split.top_up is some(top_up) { is_possible(top_up.reading, packing) }
    })
    and (every split in day.splits {
      is_accounted_for(split.reading) and matches_packing(split, packing)
    })
    and carries_its_deficits(day)
    and is_possible(day.start, packing)
    and is_possible(day.end, packing)
    and (every step in day.steps { is_possible(step.reading, packing) })
    and (every step in day.steps { is_explained(step, day.slowdowns) })
    and is_all_paced(day.splits, day.steps, stage, plan, rates)
    and (day.outcome is not :reached_finish or is_finished(day, stage, rates))
}
