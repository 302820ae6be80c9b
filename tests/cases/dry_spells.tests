// When the bottles run dry, what that's put down to, and what was passed up before it.

import ../helpers {
  easy_day, level_leg, level_stage, rest_and_top_up, resting_day, run_race, run_stage,
  run_with_camp, short_stage, steady, thirsty_day, to_thirst, top_ups_of, two_leg_stage,
}
import ../../model/fixtures { air }
import ../../model/plan { LegPlan, StagePlan }
import ../../model/report { DryBecause, DrySpell, StageReport }
import ../../model/route { Checkpoint, Stage }
import ../../model/units { Millilitres, Minutes }

fn dry(
  checkpoint: Str,
  minutes: (Int, Int),
  metres: (Int, Int),
  water_lost_ml: Int,
  because: DryBecause,
  passed_up_earlier_ml: Int = 0,
) -> DrySpell {
  DrySpell {
    checkpoint,
    from_ms: minutes.0 * 60_000,
    to_ms: minutes.1 * 60_000,
    from_metre: metres.0,
    to_metre: metres.1,
    water_lost_ml,
    because,
    passed_up_earlier_ml,
  }
}

// Each dry spell's first and last minute, its cause, and the water that was passed up earlier.
fn StageReport.spells(self) -> List<(Int, Int, DryBecause, Int)> {
  @dry_spells.map(spell => {
    (spell.from_ms / 60_000, spell.to_ms / 60_000, spell.because, spell.passed_up_earlier_ml)
  })
}

// Legs of 6 km, which take an hour each.
fn rationed(rations_ml: [Millilitres]) -> Stage {
  Stage { ..level_stage(), legs: rations_ml.map(ration_ml => level_leg(6000, ration_ml)) }
}

fn asking_for(waters_ml: [Millilitres]) -> StagePlan {
  legs = waters_ml.map(water_ml => LegPlan { water_ml, rest_minutes: 0, speeds: [6000] })
  StagePlan { legs, drinking: :ml_per_hour(700) }
}

fn dry_spells(
  water_ml: Millilitres,
  ration_ml: Millilitres = 3000,
  cutoff_minutes: Minutes = 120,
) -> List<DrySpell> {
  var stage = Stage { ..short_stage(), cutoff_minutes }, plan = easy_day()
  stage.legs[0].from.ration_ml = ration_ml
  plan.legs[0].water_ml = water_ml
  run_stage(stage, plan).dry_spells
}

// ---- Where a spell begins and ends

test "a short ration leaves the bottles dry until the next checkpoint" {
  day = run_stage(two_leg_stage(ration_ml: 300), steady(8000))
  expect day.splits.map(split => split.refill_ml) == [300, 300, 5000]
  expect day.steps[29..75].all(
    step => step.reading.water_ml == 0 and step.reading.water_drunk_ml == 300
  )
}

test "a leg with no water is dry from end to end" {
  expect thirsty_day().dry_spells == [dry("Well", minutes: (0, 60), metres: (0, 9000), 1061, :plan)]
}

test "a dry spell ends with the race" {
  expect dry_spells(350, cutoff_minutes: 45)
    == [dry("Well", minutes: (30, 45), metres: (3000, 4500), 201, :plan)]
  expect dry_spells(0, cutoff_minutes: 0).is_empty()
}

test "bottles that empty just at the finish make no dry spell" { expect dry_spells(700).is_empty() }

test "empty bottles are reported even if the runner meant to drink nothing" {
  var plan = StagePlan { ..easy_day(), drinking: :ml_per_hour(0) }
  plan.legs[0].water_ml = 0
  spells = run_stage(short_stage(), plan).dry_spells
  expect spells.map(spell => (spell.from_ms, spell.to_ms)) == [(0, 60 * 60_000)]

  plan.legs[0].water_ml = 1
  expect run_stage(short_stage(), plan).dry_spells.is_empty()
}

test "each checkpoint ends a dry spell, and water that's poured away is the plan's doing" {
  var stage = short_stage(180, weather_hours: 3)
  stage.finish = Checkpoint { name: "Finish", ration_ml: 0 }
  stage.legs = [
    level_leg(3000, 3000, "Start"),
    level_leg(3000, 0, "Second"),
    level_leg(3000, 0, "Third"),
  ]
  legs = [(2000, 0), (0, 0), (2000, 10)].map(((water_ml, rest_minutes)) => LegPlan {
    water_ml,
    rest_minutes,
    speeds: [6000],
  })

  report = run_race([stage, short_stage()], [StagePlan { ..easy_day(), legs }, easy_day()])
  expect report.stages[0].dry_spells == [
    dry("Second", minutes: (30, 60), metres: (3000, 6000), 404, :plan, passed_up_earlier_ml: 1000),
    dry(
      "Third",
      minutes: (60, 100),
      metres: (6000, 9000),
      413,
      :ration,
      passed_up_earlier_ml: 2650,
    ),
    dry(
      "Finish",
      minutes: (100, 180),
      metres: (9000, 9000),
      125,
      :ration,
      passed_up_earlier_ml: 2650,
    ),
  ]
  expect report.stages[1].dry_spells.is_empty()
}

test "a top-up ends a dry spell" {
  leg = LegPlan { ..rest_and_top_up, water_ml: 350, rest_minutes: 60 }
  day = resting_day(leg)
  expect top_ups_of(day) == [(60 * 60_000, 350)]
  expect day.dry_spells == [
    dry("Well", minutes: (30, 60), metres: (0, 0), 34, :plan),
    dry("Well", minutes: (90, 120), metres: (3000, 6000), 402, :plan),
  ]
  expect resting_day(LegPlan { ..leg, tops_up: false }).dry_spells
    == [dry("Well", minutes: (30, 120), metres: (0, 6000), 765, :plan)]
}

test "another spell begins if a top-up leaves the bottles empty" {
  day = resting_day(LegPlan { ..rest_and_top_up, water_ml: 0, rest_minutes: 10 })
  expect top_ups_of(day) == [(10 * 60_000, 0)]
  expect day.dry_spells == [
    dry("Well", minutes: (0, 10), metres: (0, 0), 9, :plan),
    dry("Well", minutes: (10, 70), metres: (0, 6000), 731, :plan),
  ]
}

test "a damp night uses up the camp's ration, where a dry one doesn't" {
  (humidity_percent, spell_count, lost_ml) = each((60, 1, 8519), (15, 0, 4375))
  var stage = level_stage()
  for edit weather in stage.hourly_weather[1..] { weather = air(40, humidity_percent) }
  day = run_with_camp(stage, to_thirst())
  expect day.spells() == List.filled(spell_count, (542, 780, DryBecause.ration, 0))
  expect day.end.water_lost_ml == lost_ml
}

// ---- What it's put down to

test "running dry is put down to the plan just when there was a millilitre more to be had" {
  (water_ml, ration_ml, because) = each(
    (350, 3000, DryBecause.plan),
    (350, 351, DryBecause.plan),
    (350, 350, DryBecause.ration),
    (2000, 350, DryBecause.ration),
  )
  expect dry_spells(water_ml, ration_ml)
    == [dry("Well", minutes: (30, 60), metres: (3000, 6000), 402, because)]
}

test "what's left from camp could have been carried from a start line with no ration" {
  var second = short_stage(), plan = easy_day()
  second.legs[0].from.ration_ml = 0
  plan.legs[0].water_ml = 350
  report = run_race([short_stage(150, weather_hours: 3), second], [easy_day(), plan])
  expect report.stages[1].dry_spells.map(spell => spell.because) == [:plan]
}

test "a spell after a top-up is put down to the ration once that's used up" {
  (ration_ml, in_the_rest, after_it) = each(
    (350, DryBecause.ration, DryBecause.ration),
    (351, DryBecause.plan, DryBecause.ration),
    (700, DryBecause.plan, DryBecause.ration),
    (701, DryBecause.plan, DryBecause.plan),
  )
  day = resting_day(LegPlan { ..rest_and_top_up, water_ml: 350, rest_minutes: 60 }, ration_ml)
  expect day.dry_spells.map(spell => spell.because) == [in_the_rest, after_it]
}

// The runner comes to a second checkpoint after a minute, with 11⅔ ml less than they set off with.
// They fill up to 100 ml there, rest, top up with the last of its ration, and later run dry.
fn blame_at_second_well(
  set_off_ml: Millilitres,
  rest_minutes: Minutes,
  ration_ml: Millilitres,
) -> List<DryBecause> {
  var stage = short_stage()
  stage.legs = [level_leg(100), level_leg(6000, ration_ml)]
  legs = [
    LegPlan { water_ml: set_off_ml, rest_minutes: 0, speeds: [6000] },
    LegPlan { ..rest_and_top_up, water_ml: 100, rest_minutes },
  ]

  day = run_stage(stage, StagePlan { ..easy_day(), legs })
  expect day.splits[1].top_up?.taken_ml == ration_ml - day.splits[1].refill_ml
  day.dry_spells.map(spell => spell.because)
}

test "water that was poured away on arrival is still the plan's doing after a top-up" {
  expect blame_at_second_well(113, rest_minutes: 3, ration_ml: 10) == [:plan]
  expect blame_at_second_well(112, rest_minutes: 3, ration_ml: 10) == [:ration]
}

test "drops spilled at a refill and its top-up are the plan's doing, if they make a millilitre" {
  // The refill of 12 ml spills a third of one. The top-up spills another third, or two.
  expect blame_at_second_well(100, rest_minutes: 1, ration_ml: 12 + 12) == [:ration]
  expect blame_at_second_well(100, rest_minutes: 2, ration_ml: 12 + 24) == [:plan]
}

// ---- The water that was passed up earlier

test "a dry spell tells of the ration that was left at an earlier checkpoint" {
  expect run_stage(rationed([3000, 0]), asking_for([700, 3000])).spells()
    == [(60, 120, :ration, 2300)]
  expect run_stage(rationed([700, 0]), asking_for([700, 3000])).spells() == [(60, 120, :ration, 0)]
  expect run_stage(rationed([3000, 0]), asking_for([3000, 3000])).spells().is_empty()
}

test "what was left at a spell's own checkpoint shows in its cause, and counts in later spells" {
  expect run_stage(rationed([3000, 0]), asking_for([350, 3000])).spells()
    == [(30, 60, :plan, 0), (60, 120, :ration, 2650)]
}

test "what a top-up took wasn't passed up" {
  var plan = asking_for([700, 3000])
  plan.legs[0] = LegPlan { ..plan.legs[0], rest_minutes: 30, tops_up: true }
  expect run_stage(rationed([3000, 0]), plan).spells() == [(90, 150, :ration, 1950)]
}

test "water that was poured away was passed up" {
  expect run_stage(rationed([3000, 500, 0]), asking_for([3000, 700, 3000])).spells()
    == [(120, 180, :ration, 1600 + 500)]
}

test "water that's poured away and left at a checkpoint with a top-up counts in a later spell" {
  var plan = asking_for([3000, 350, 3000])
  plan.legs[1] = LegPlan { ..plan.legs[1], rest_minutes: 60, tops_up: true }
  expect run_stage(rationed([3000, 400, 0]), plan).spells()
    == [(90, 120, :plan, 0), (150, 180, :plan, 0), (180, 240, :ration, 1950 + 50)]
}

fn spells_of_two_days(
  camp_ml: Millilitres,
  second: Stage,
  plan: StagePlan,
) -> List<List<(Int, Int, DryBecause, Int)>> {
  var first = level_stage()
  first.finish.ration_ml = camp_ml
  run_race([first, second], [asking_for([700]), plan]).stages.map(day => day.spells())
}

test "a spell in camp tells of its own stage's water, and the next day's doesn't" {
  expect spells_of_two_days(camp_ml: 0, rationed([0]), asking_for([700]))
    == [[(60, 780, :ration, 2300)], [(0, 60, :ration, 0)]]
}

test "what's left from camp, and poured away at the start, was passed up that day" {
  // The runner has 2,593 ml left in the morning.
  expect spells_of_two_days(camp_ml: 5000, rationed([100, 0]), asking_for([700, 700]))
    == [[], [(60, 120, :ration, 2593 - 700 + 100)]]
}

// The first four legs take a minute each, in which the runner drinks 11⅔ ml.
fn passed_up_in_minutes(rations_ml: [Millilitres], waters_ml: [Millilitres]) -> Int? {
  var stage = rationed(rations_ml)
  for edit leg in stage.legs[..4] { leg.segments[0].metres = 100 }
  run_stage(stage, asking_for(waters_ml)).dry_spells.last()?.passed_up_earlier_ml
}

test "each pouring is rounded down, and spilled drops don't count" {
  // A third of a millilitre is lost at each of three checkpoints.
  expect passed_up_in_minutes([100, 0, 0, 0, 0], [100, 80, 60, 40, 40]) == 3 * 8
  expect passed_up_in_minutes([100, 12, 12, 12, 0], [100, 100, 100, 100, 100]) == 0
}
