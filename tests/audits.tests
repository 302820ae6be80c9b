// Audits a race's report against the rules in NOTES.md, as a caller could, without calling any of
// the model's functions, and compares it with the plain version's.

import ./plain { plain_stages }
import ../stagerace { simulate }
import ../model/limits { EffortPercent }
import ../model/pack { Food }
import ../model/plan { Plan, StagePlan }
import ../model/rates { BodyRates }
import ../model/report { DrySpell, Reading, Report, StageReport, Step }
import ../model/route { Stage }

pub fn audited(race: [Stage], rates: BodyRates, plan: Plan) -> Report {
  report = simulate(race, rates, plan)
  plain = plain_stages(race, rates, plan)
  for at, day in report.stages {
    // The steps are compared first, so that a failure shows just the first that differs.
    for i, step in day.steps { expect step == plain[at].steps.get(i) }
    expect day == plain[at]

    if at > 0 { expect day.start == report.stages[at - 1].end }
    readings = readings_between_steps(day)
    audit_splits(day, race[at], plan.foods)
    audit_top_ups(day, race[at], plan.stages[at])
    audit_steps(day, readings, plan.stages[at], rates)
    audit_time(day, race[at], plan.stages[at])
    audit_dry_spells(day, readings)
    audit_passed_up(day, race[at])
    audit_food_in_the_way(day, readings, plan.stages[at], rates)
    audit_missed_food(day, report.stages.get(at + 1))
    if at < report.stages.size - 1 {
      expect day.steps.last()?.to_ms == race[at].next_start_minutes * 60_000
    }
  }

  expect report.stages.size == plain.size
  report
}

// The runner as each step begins, after any refill or top-up, and then as the day ends.
fn readings_between_steps(day: StageReport) -> List<Reading> {
  first = filled_at(day, 0) else day.start
  [first] + day.steps.map(step => filled_at(day, step.to_ms) else step.reading)
}

// The reading of a refill or a top-up at this moment.
fn filled_at(day: StageReport, ms: Int) -> Reading? {
  for split in day.splits {
    if split.elapsed_ms == ms { return split.reading }
    if split.top_up is some(top_up) and top_up.elapsed_ms == ms { return top_up.reading }
  }

  none
}

fn audit_splits(day: StageReport, stage: Stage, foods: [Food]) {
  checkpoints = stage.legs.map(leg => leg.from) + [stage.finish]
  for at, split in day.splits {
    expect split.metre == stage.legs[..at].sum(leg => leg.segments.sum(segment => segment.metres))
    expect 0 <= split.refill_ml <= checkpoints[at].ration_ml

    var eaten_kcal = 0
    for kind, portions in split.pack {
      expect portions.left >= 0 and portions.eaten + portions.left == foods[kind].portions
      eaten_kcal += portions.eaten * foods[kind].kcal
    }

    expect split.reading.eaten_kcal == eaten_kcal
  }
}

fn audit_top_ups(day: StageReport, stage: Stage, plan: StagePlan) {
  taken_ml = day.splits.sum(split => split.refill_ml + (split.top_up?.taken_ml else 0))
  expect day.end.water_taken_ml == day.start.water_taken_ml + taken_ml

  for at, split in day.splits {
    leg = plan.legs.get(at) else {
      expect split.top_up is none
      continue
    }

    leaves_ms = split.elapsed_ms + leg.rest_minutes * 60_000
    is_stopped_by_then = day.outcome is :stopped(_) and day.steps.last()?.to_ms == leaves_ms
    is_rested = leg.rest_minutes > 0 and day.steps.any(step => step.to_ms == leaves_ms)
    expect (split.top_up is not none) == (leg.tops_up and is_rested and not is_stopped_by_then)

    top_up = split.top_up else continue
    expect top_up.elapsed_ms == leaves_ms
    before = day.steps.first_where(step => step.to_ms == leaves_ms)?.reading
      else panic("the rest was just found")
    left_ml = stage.legs[at].from.ration_ml - split.refill_ml - top_up.taken_ml
    expect before.water_ml <= top_up.reading.water_ml <= leg.water_ml
    expect left_ml == 0 or (left_ml > 0 and top_up.reading.water_ml == leg.water_ml)

    // Only the bottles change. The load is rounded down apart from them, so it can be 1 short.
    load_grams = top_up.reading.load_grams
    expect top_up.taken_ml - 1 <= load_grams - before.load_grams <= top_up.taken_ml
    expect top_up.reading == Reading {
      ..before,
      load_grams,
      water_ml: before.water_ml + top_up.taken_ml,
      water_taken_ml: before.water_taken_ml + top_up.taken_ml,
    }
  }
}

fn audit_steps(day: StageReport, readings: [Reading], plan: StagePlan, rates: BodyRates) {
  expect day.splits[0].elapsed_ms == 0 and readings[0].condition == day.start.condition
  var now_ms = 0
  for at, step in day.steps {
    before = readings[at]
    expect step.from_ms == now_ms
    audit_intake(before, step.reading, rates)
    audit_pace(before, step, rates)
    if plan.drinking is :to_thirst and step.activity is not :in_camp {
      audit_thirst(before, step.reading, rates)
    }

    leg = day.splits.count(split => split.elapsed_ms <= now_ms) - 1
    if plan.legs.get(leg)?.effort_percent is some(percent) {
      audit_effort(before, step, rates, percent)
    }

    now_ms = step.to_ms
  }

  expect day.end == readings[day.steps.size]
}

fn audit_intake(before: Reading, after: Reading, rates: BodyRates) {
  expect after.water_taken_ml == before.water_taken_ml and after.water_ml <= before.water_ml
  expect after.water_absorbed_ml <= after.water_drunk_ml <= after.water_taken_ml - after.water_ml
  expect after.absorbed_kcal <= after.eaten_kcal
  expect after.condition.stomach_ml <= rates.stomach_ml.stops_at

  // Both sides are differences of numbers that were rounded down, so they can be 1 apart.
  expect before.condition.water_deficit_ml - after.condition.water_deficit_ml
    <= after.water_absorbed_ml - before.water_absorbed_ml + 1
  expect after.condition.glycogen_kcal - before.condition.glycogen_kcal
    <= after.absorbed_kcal - before.absorbed_kcal + 1
}

// What's been drunk and not absorbed is in the stomach. It's a difference of numbers that were
// rounded down, so it can be 1 too high.
fn audit_thirst(before: Reading, after: Reading, rates: BodyRates) {
  if after.water_drunk_ml == before.water_drunk_ml { return }
  expect after.water_drunk_ml - before.water_absorbed_ml <= before.condition.water_deficit_ml + 1
  expect after.condition.stomach_ml <= rates.stomach_ml.slows_at
}

fn audit_pace(before: Reading, step: Step, rates: BodyRates) {
  :running(pace) = step.activity else return
  limit = pace.limit else return
  condition = before.condition
  expect match limit {
    :effort => pace.speed < pace.planned_speed
    :heat => condition.core_rise_millidegrees > rates.heat_millidegrees.slows_at
    :water => condition.water_deficit_ml > rates.water_deficit_ml.slows_at
    :fuel => condition.glycogen_kcal < rates.low_glycogen_kcal
    :stomach => condition.stomach_ml > rates.stomach_ml.slows_at
  }
}

// This goes by what was burned, and not by the cost of the ground.
fn audit_effort(before: Reading, step: Step, rates: BodyRates, percent: EffortPercent) {
  if step.activity is :running(pace) and pace.speed == 1 { return }
  kcal_in_100_hours = rates.resting_kcal_per_hour * 100 + rates.max_work_kcal_per_hour * percent
  expect step.reading.burned_kcal - before.burned_kcal
    <= (kcal_in_100_hours * (step.to_ms - step.from_ms)).ceil_div(100 * 3_600_000)
}

// All the time beyond the plan's is in a named slowdown. The stage's time is rounded to a
// millisecond, and so is the sum of its losses, however many steps and segments it has.
fn audit_time(day: StageReport, stage: Stage, plan: StagePlan) {
  finish_ms = day.finish_ms else return
  var planned_ms = 0.0
  for at, leg in plan.legs {
    planned_ms += F64(leg.rest_minutes * 60_000)
    for part, speed in leg.speeds {
      planned_ms += F64(stage.legs[at].segments[part].metres * 3_600_000) / F64(speed)
    }
  }

  // An effort can only lengthen the plan, and it takes the steps to say by how much.
  if plan.legs.any(leg => leg.effort_percent is not none) {
    at_top_speeds_ms = planned_ms
    planned_ms = day.steps.sum(step => planned_ms_of(step))
    expect planned_ms >= at_top_speeds_ms - 1.0
  }

  unexplained_ms = F64(finish_ms - day.slowdowns.sum(slowdown => slowdown.lost_ms)) - planned_ms
  expect unexplained_ms.abs() <= 2.0
  expect finish_ms <= stage.cutoff_minutes * 60_000
}

fn planned_ms_of(step: Step) -> F64 {
  ms = F64(step.to_ms - step.from_ms)
  match step.activity {
    :running(pace) => ms * F64(pace.speed) / F64(pace.planned_speed)
    :at_checkpoint => ms
    :in_camp => 0.0
  }
}

// The spells are in order, and hold just the steps that began with empty bottles.
fn audit_dry_spells(day: StageReport, readings: [Reading]) {
  for at in 1..day.dry_spells.size {
    expect day.dry_spells[at - 1].to_ms <= day.dry_spells[at].from_ms
  }

  for at, step in day.steps {
    expect (readings[at].water_ml == 0)
      == day.dry_spells.any(spell => spell.from_ms <= step.from_ms and step.to_ms <= spell.to_ms)
  }
}

// The position of the last split before this spell.
pub fn checkpoint_before(spell: DrySpell, day: StageReport) -> Int {
  day.splits.count(split => split.elapsed_ms <= spell.from_ms) - 1
}

// All the water that there was before a spell's checkpoint was drunk, carried there, or passed up.
// Under a millilitre goes astray at each filling, and in the rounding of the readings.
fn audit_passed_up(day: StageReport, stage: Stage) {
  for spell in day.dry_spells {
    earlier = checkpoint_before(spell, day)
    arrival = day.steps.first_where(step => step.to_ms == day.splits[earlier].elapsed_ms)?.reading
      else day.start
    there_was_ml = day.start.water_ml + stage.legs[..earlier].sum(leg => Int(leg.from.ration_ml))
    used_ml = arrival.water_drunk_ml - day.start.water_drunk_ml + arrival.water_ml
    fillings = earlier + day.splits[..earlier].count(split => split.top_up is not none)
    expect -1 <= there_was_ml - used_ml - spell.passed_up_earlier_ml <= fillings + 1
  }
}

// The time is at least that of the steps in which the runner was surely thirsty and full of food,
// and at most that of the steps in which they had water and drank none.
fn audit_food_in_the_way(day: StageReport, readings: [Reading], plan: StagePlan, rates: BodyRates) {
  var least_ms = 0, most_ms = 0
  for at, step in day.steps {
    (before, after) = (readings[at], step.reading)
    if plan.drinking is :to_thirst and step.activity is not :in_camp and before.water_ml > 0 {
      is_thirsty = before.condition.water_deficit_ml - stomach_water_ml(before) > 1
      is_full = after.condition.stomach_ml - stomach_water_ml(after) > rates.stomach_ml.slows_at
      if is_thirsty and is_full { least_ms += step.to_ms - step.from_ms }
      if after.water_drunk_ml == before.water_drunk_ml { most_ms += step.to_ms - step.from_ms }
    }
  }

  expect least_ms <= day.food_blocked_drinking_ms <= most_ms
}

// This is within a millilitre.
fn stomach_water_ml(reading: Reading) -> Int { reading.water_drunk_ml - reading.water_absorbed_ml }

// A report lists the pack where the snacks end, at the finish, and where the meals do, at the next
// start line. A day that's cut short has no such list.
fn audit_missed_food(day: StageReport, next_day: read StageReport?) {
  finish_ms = day.finish_ms else return
  for food in day.missed_food {
    split = (if food.due_ms < finish_ms { day.splits.last() } else { next_day?.splits.first() })
      else continue
    is_gone = split.pack.any(portions => portions.name == food.name and portions.left == 0)
    expect (food.because is :none_left) == is_gone
  }
}
