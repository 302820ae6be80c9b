// Worked cases, which are all variations on one short stage.

import ./helpers {
  end_ms, speeds_of, easy_day, level_leg, run_race, run_stage, run_with_camp, short_stage,
}
import ../model/fixtures { big_loaf, dates, track }
import ../model/heat { Weather }
import ../model/limits { EffortPercent, Limit, MetresPerHour }
import ../model/menu { MissedBecause, MissedFood }
import ../model/pack { Food }
import ../model/plan { Drinking, LegPlan, Plan, StagePlan }
import ../model/rates { BodyRates, Tolerance }
import ../model/report { DryBecause, DrySpell, Report, Split, StageReport, Step }
import ../model/route { Checkpoint, Leg, Segment, Stage }
import ../model/units { Millilitres, Minutes }

fn StageReport.missed(self) -> List<(Int, MissedBecause)> {
  @missed_food.map(food => (food.due_ms, food.because))
}

test "a forecast that stops at the cutoff doesn't take the night away" {
  expect run_with_camp(short_stage(), easy_day()) fails :weather_too_short(0)

  day = run_with_camp(short_stage(weather_hours: 24), easy_day())
  expect day.finish_ms == 60 * 60_000 and end_ms(day) == 1440 * 60_000
}

test "the weather has to reach the next start, to the minute" {
  expect run_with_camp(short_stage(180, weather_hours: 3), easy_day()) succeeds
  expect run_with_camp(short_stage(181, weather_hours: 3), easy_day()) fails :weather_too_short(0)
}

test "meals are spread up to the next start, and weather beyond it changes nothing" {
  plans = [easy_day(meals: 3), easy_day()]
  report = run_race([short_stage(150, weather_hours: 3), short_stage()], plans, [dates])
  day = report.stages[0]
  expect end_ms(day) == 150 * 60_000 and day.end.eaten_kcal == 130
  expect day.missed() == [(90 * 60_000, :none_left), (120 * 60_000, :none_left)]
  expect run_race([short_stage(150, weather_hours: 24), short_stage()], plans, [dates]) == report
}

test "a runner who finishes at the cutoff still has a minute in camp" {
  var stage = Stage { ..short_stage(60), cutoff_minutes: 60 }
  foods = [Food { ..dates, portions: 2 }]
  expect run_with_camp(stage, easy_day(meals: 2), foods) fails :next_start_too_early(0)

  stage.next_start_minutes = 61
  day = run_with_camp(stage, easy_day(meals: 2), foods)
  expect day.finish_ms == 60 * 60_000 and day.end.eaten_kcal == 130
  expect day.missed() == [(3_630_000, :no_time)]
}

test "the last stage's next start is ignored, and its meals stay in the pack" {
  report = run_race([short_stage(0)], [easy_day(meals: 1)], [dates])
  expect run_race([short_stage(1440)], [easy_day(meals: 1)], [dates]) == report

  day = report.stages[0]
  expect end_ms(day) == 60 * 60_000 and day.end.eaten_kcal == 0 and day.missed_food.is_empty()
}

test "the stage with no night is named, even if the runner would never get there" {
  at = each(0..3)
  var race = List.filled(4, short_stage(150, weather_hours: 3))
  race[0].cutoff_minutes = 30
  plans = List.filled(4, easy_day())
  expect run_race(race, plans).outcome == :missed_cutoff

  race[at].next_start_minutes = each(0, race[at].cutoff_minutes)
  expect run_race(race, plans) fails :next_start_too_early(at)
  race[at].next_start_minutes = 181
  expect run_race(race, plans) fails :weather_too_short(at)
}

test "a gentle slope is no harder for being cut up" {
  // Two kilometres at 2%.
  metres = each(2000, 10, 1)
  var stage = short_stage(), plan = easy_day()
  stage.legs[0].segments =
    List.filled(2000 / metres, Segment { ..track(metres), climb_mm: metres * 20 })
  plan.legs[0].speeds = List.filled(2000 / metres, 8000)
  day = run_stage(stage, plan)
  expect day.finish_ms == 15 * 60_000 and day.slowdowns.is_empty() and day.end.burned_kcal == 194
}

test "a snack that's held up is only short of room if there's some left" {
  (gels, because) = each((0, MissedBecause.none_left), (1, MissedBecause.no_room))
  foods = [
    Food { ..big_loaf, portions: 2 },
    Food { name: "gel", grams: 30, kcal: 100, carb_percent: 100, portions: u16(gels) },
  ]

  var stage = short_stage()
  stage.legs[0].segments[0].metres = 3000
  plan = StagePlan {
    ..easy_day(),
    drinking: :ml_per_hour(0),
    snacks: ["big loaf", "big loaf", "gel"],
    snack_every_minutes: 5,
  }

  expect run_stage(stage, plan, foods).missed_food == [
    MissedFood { name: "big loaf", due_ms: 10 * 60_000, because: :no_room },
    MissedFood { name: "gel", due_ms: 15 * 60_000, because },
  ]
}

test "a meal that's too late is only short of time if there's some left" {
  day = run_with_camp(Stage { ..short_stage(61), cutoff_minutes: 60 }, easy_day(meals: 2), [dates])
  expect day.end.eaten_kcal == 130 and day.missed() == [(3_630_000, :none_left)]
}

fn at_effort(
  effort_percent: EffortPercent?,
  segments: [Segment] = [track(6000)],
  top_speed: MetresPerHour = 12_000,
  rates: BodyRates = BodyRates {},
) -> StageReport {
  var stage = short_stage(), plan = easy_day()
  stage.legs[0].segments = segments
  plan.legs[0].speeds = List.filled(segments.size, top_speed)
  plan.legs[0].effort_percent = effort_percent
  run_stage(stage, plan, rates: rates)
}

fn StageReport.slowed(self) -> List<(Limit, Int, Int?)> {
  @slowdowns.map(slowdown => (slowdown.limit, slowdown.from_ms, some(slowdown.to_ms)))
}

test "at an even effort, the speed rises as the load falls" {
  day = at_effort(50)
  expect speeds_of(day.steps[0]) == (6072, 6072)
    and speeds_of(day.steps[day.steps.size - 1]) == (6126, 6126)

  for each_day in [day, at_effort(50, List.filled(600, track(10)))] {
    expect each_day.slowdowns.is_empty()
    expect each_day.finish_ms is some(ms) and 3_541_000 <= ms <= 3_542_000
  }
}

test "an effort changes nothing while the top speed is within it" {
  expect at_effort(50, top_speed: 5000) == at_effort(none, top_speed: 5000)
}

test "easing off for dunes is the plan, and only what a limit takes beyond that is a slowdown" {
  dunes = [Segment { metres: 2000, climb_mm: 100_000, ground_cost_percent: 160 }]
  easy = at_effort(50, dunes)
  expect speeds_of(easy.steps[0]) == (2928, 2928) and easy.slowdowns.is_empty()

  hard = at_effort(100, dunes)
  expect speeds_of(hard.steps[0]) == (5857, 5857)
  expect hard.slowed() == [(:heat, 9 * 60_000, hard.finish_ms)]
  expect 64_000 <= hard.slowdowns[0].lost_ms <= 65_000

  by_speed = at_effort(none, dunes)
  expect by_speed.finish_ms == hard.finish_ms
  expect by_speed.slowed()[0] == (:effort, 0, some(9 * 60_000))
}

test "lost time is measured from the speed of the effort, and not from the top speed" {
  day = at_effort(80, [track(1000)], rates: BodyRates { glycogen_kcal: 300 })
  expect speeds_of(day.steps[0]) == (9716, 8502)
  expect day.slowed() == [(:fuel, 0, day.finish_ms)]
  expect 66_000 <= day.slowdowns[0].lost_ms <= 67_000
}

test "a wall that's beyond any effort is still planned at a metre an hour" {
  day = at_effort(1, [Segment { ..track(1), climb_mm: 10_000_000 }])
  expect day.steps.all(step => speeds_of(step) == (1, 0))
  expect day.slowed() == [(:effort, 0, some(120 * 60_000))] and day.outcome == :missed_cutoff
}

// Nine fast kilometres with no water, and then a rest at a checkpoint that has plenty.
fn thirsty_day(tops_up: Bool = false) -> StageReport {
  var stage = short_stage()
  stage.legs = [level_leg(9000), level_leg(3000)]
  legs = [
    LegPlan { water_ml: 0, rest_minutes: 0, speeds: [9000] },
    LegPlan { water_ml: 2000, rest_minutes: 10, speeds: [6000], tops_up },
  ]

  run_stage(stage, StagePlan { legs, drinking: :to_thirst })
}

test "a thirsty runner drinks until the stomach would slow them, and then as fast as it empties" {
  day = thirsty_day()
  arrival = day.splits[1]
  expect arrival.elapsed_ms == 60 * 60_000 and arrival.reading.condition.water_deficit_ml == 1061
  expect day.steps[60..70].map(step => step.reading.water_drunk_ml)
    == List.filled_by(10, minute => 500 + 20 * minute)
  expect day.finish_ms == 100 * 60_000 and day.slowdowns.is_empty()
  expect day.dry_spells == [dry("Well", minutes: (0, 60), metres: (0, 9000), 1061, :plan)]
}

fn day_with_a_loaf() -> StageReport {
  plan = StagePlan {
    ..easy_day(),
    drinking: :to_thirst,
    snacks: ["big loaf"],
    snack_every_minutes: 30,
  }

  run_stage(short_stage(), plan, [big_loaf])
}

test "food comes first, and a stomach that's full of it takes no water" {
  day = day_with_a_loaf()
  expect day.steps[0].reading.water_drunk_ml == 0
  expect day.steps[29].reading.water_drunk_ml == 325 and day.steps[29].reading.eaten_kcal == 0
  expect day.steps[30].reading.eaten_kcal == 3000
  expect day.finish_ms == 60 * 60_000 and day.end.water_drunk_ml == 325
  expect day.dry_spells.is_empty()
}

test "drinking to thirst on the course doesn't change drinking in camp" {
  // There's no water before the finish, and the loaf fills the stomach beyond where it slows.
  var plan = StagePlan { ..easy_day(), camp_meals: ["big loaf"] }
  plan.legs[0].water_ml = 0
  stage = short_stage(150, weather_hours: 3)
  day = run_with_camp(stage, StagePlan { ..plan, drinking: :to_thirst }, [big_loaf])
  expect day == run_with_camp(stage, plan, [big_loaf])
  expect day.steps[60].reading.water_drunk_ml == 20
}

fn dry(
  checkpoint: Str,
  minutes: (Int, Int),
  metres: (Int, Int),
  water_lost_ml: Int,
  because: DryBecause,
  passed_up_earlier_ml: Int = 0,
) -> DrySpell {
  DrySpell {
    checkpoint,
    from_ms: minutes.0 * 60_000,
    to_ms: minutes.1 * 60_000,
    from_metre: metres.0,
    to_metre: metres.1,
    water_lost_ml,
    because,
    passed_up_earlier_ml,
  }
}

fn dry_spells(
  water_ml: Millilitres,
  ration_ml: Millilitres = 3000,
  cutoff_minutes: Minutes = 120,
) -> List<DrySpell> {
  var stage = Stage { ..short_stage(), cutoff_minutes }, plan = easy_day()
  stage.legs[0].from.ration_ml = ration_ml
  plan.legs[0].water_ml = water_ml
  run_stage(stage, plan).dry_spells
}

test "running dry is put down to the plan just when there was a millilitre more to be had" {
  (water_ml, ration_ml, because) = each(
    (350, 3000, DryBecause.plan),
    (350, 351, DryBecause.plan),
    (350, 350, DryBecause.ration),
    (2000, 350, DryBecause.ration),
  )
  expect dry_spells(water_ml, ration_ml)
    == [dry("Well", minutes: (30, 60), metres: (3000, 6000), 402, because)]
}

test "a dry spell ends with the race" {
  expect dry_spells(350, cutoff_minutes: 45)
    == [dry("Well", minutes: (30, 45), metres: (3000, 4500), 201, :plan)]
  expect dry_spells(0, cutoff_minutes: 0).is_empty()
}

test "bottles that empty just at the finish make no dry spell" { expect dry_spells(700).is_empty() }

test "empty bottles are reported even if the runner meant to drink nothing" {
  var plan = StagePlan { ..easy_day(), drinking: :ml_per_hour(0) }
  plan.legs[0].water_ml = 0
  spells = run_stage(short_stage(), plan).dry_spells
  expect spells.map(spell => (spell.from_ms, spell.to_ms)) == [(0, 60 * 60_000)]

  plan.legs[0].water_ml = 1
  expect run_stage(short_stage(), plan).dry_spells.is_empty()
}

test "each checkpoint ends a dry spell, and water that's poured away is the plan's doing" {
  var stage = short_stage(180, weather_hours: 3)
  stage.finish = Checkpoint { name: "Finish", ration_ml: 0 }
  stage.legs = [
    level_leg(3000, 3000, "Start"),
    level_leg(3000, 0, "Second"),
    level_leg(3000, 0, "Third"),
  ]
  legs = [(2000, 0), (0, 0), (2000, 10)].map(((water_ml, rest_minutes)) => LegPlan {
    water_ml,
    rest_minutes,
    speeds: [6000],
  })

  report = run_race([stage, short_stage()], [StagePlan { ..easy_day(), legs }, easy_day()])
  expect report.stages[0].dry_spells == [
    dry("Second", minutes: (30, 60), metres: (3000, 6000), 404, :plan, passed_up_earlier_ml: 1000),
    dry(
      "Third",
      minutes: (60, 100),
      metres: (6000, 9000),
      413,
      :ration,
      passed_up_earlier_ml: 2650,
    ),
    dry(
      "Finish",
      minutes: (100, 180),
      metres: (9000, 9000),
      125,
      :ration,
      passed_up_earlier_ml: 2650,
    ),
  ]
  expect report.stages[1].dry_spells.is_empty()
}

test "what's left from camp could have been carried from a start line with no ration" {
  var second = short_stage(), plan = easy_day()
  second.legs[0].from.ration_ml = 0
  plan.legs[0].water_ml = 350
  report = run_race([short_stage(150, weather_hours: 3), second], [easy_day(), plan])
  expect report.stages[1].dry_spells.map(spell => spell.because) == [:plan]
}

const rest_and_top_up = LegPlan { water_ml: 2000, rest_minutes: 30, speeds: [6000], tops_up: true }

fn resting_day(
  leg: LegPlan = rest_and_top_up,
  ration_ml: Millilitres = 3000,
  cutoff_minutes: Minutes = 180,
  drinking: Drinking = :ml_per_hour(700),
  rates: BodyRates = BodyRates {},
) -> StageReport {
  var stage = Stage { ..short_stage(weather_hours: 3), cutoff_minutes }
  stage.legs[0].from.ration_ml = ration_ml
  run_stage(stage, StagePlan { legs: [leg], drinking }, rates: rates)
}

// The time of each top-up, and the water that it took.
fn StageReport.top_ups(self) -> List<(Int, Int)> {
  @splits.filter_map(split => split.top_up.map(top_up => (top_up.elapsed_ms, top_up.taken_ml)))
}

test "a top-up makes up for what was drunk in the rest, and the split stays as it was on arrival" {
  day = resting_day()
  start = day.splits[0]
  expect start.elapsed_ms == 0 and start.refill_ml == 2000
  expect day.top_ups() == [(30 * 60_000, 350)]
  expect start.top_up?.reading is some(after)
    and (after.water_ml, after.water_taken_ml, after.load_grams) == (2000, 2350, 8000)
  expect end_ms(day) == 90 * 60_000 and day.steps.last()?.reading.water_ml == 1300

  without = resting_day(LegPlan { ..rest_and_top_up, tops_up: false })
  expect without.steps.last()?.reading.water_ml == 950
  expect without.splits[0] == Split { ..start, top_up: none }
}

test "with no rest there's no top-up" {
  leg = LegPlan { ..rest_and_top_up, rest_minutes: 0 }
  expect resting_day(leg).top_ups().is_empty()
  expect resting_day(leg) == resting_day(LegPlan { ..leg, tops_up: false })
}

test "a top-up is reported even if nothing was drunk" {
  expect resting_day(drinking: :ml_per_hour(0)).top_ups() == [(30 * 60_000, 0)]
}

test "a thirsty runner tops up at a checkpoint on the way" {
  day = thirsty_day(tops_up: true)
  expect day.splits[1].elapsed_ms == 60 * 60_000 and day.splits[1].refill_ml == 2000
  expect day.splits[1].top_up is not none and day.top_ups() == [(70 * 60_000, 680)]
  expect end_ms(day) == 100 * 60_000 and day.steps.last()?.reading.water_ml == 1499
}

test "a top-up is carried from the very next step" {
  leg = LegPlan { ..rest_and_top_up, rest_minutes: 60, speeds: [12_000], effort_percent: 50 }
  day = resting_day(leg)
  expect day.top_ups() == [(60 * 60_000, 700)] and speeds_of(day.steps[60]) == (6072, 6072)
  expect speeds_of(resting_day(LegPlan { ..leg, tops_up: false }).steps[60]) == (6127, 6127)
}

test "a rest that ends at the cutoff has its top-up, and one that's cut short has none" {
  short = resting_day(cutoff_minutes: 29)
  expect short.outcome == :missed_cutoff and short.top_ups().is_empty()

  whole = resting_day(cutoff_minutes: 30)
  expect whole.outcome == :missed_cutoff and whole.top_ups() == [(30 * 60_000, 350)]
  expect whole.end.water_ml == 2000
}

test "a runner who's stopped in the rest doesn't top up, even on its last step" {
  // This runner loses a millilitre a minute.
  (stops_at, top_ups) = each((29, 0), (30, 0), (31, 1))
  rates = BodyRates {
    max_sweat_ml_per_hour: 0,
    resting_ml_per_hour: 60,
    water_deficit_ml: Tolerance { slows_at: 0, stops_at },
  }

  day = resting_day(drinking: :ml_per_hour(0), rates: rates)
  expect day.outcome == :stopped(:water) and end_ms(day) == stops_at * 60_000
  expect day.top_ups().size == top_ups
}

test "a refill and a top-up share one ration" {
  (ration_ml, taken_ml) = each((1500, 0), (2000, 0), (2100, 100), (2350, 350), (2351, 350))
  day = resting_day(ration_ml: ration_ml)
  expect day.top_ups() == [(30 * 60_000, taken_ml)]
  expect day.splits[0].top_up?.reading.water_ml == min(ration_ml, 2000) - 350 + taken_ml
}

test "a top-up takes whole millilitres, and spills the odd drops" {
  // A minute's sip is 11⅔ ml.
  day = resting_day(LegPlan { ..rest_and_top_up, rest_minutes: 1 })
  expect day.top_ups() == [(60_000, 12)] and day.splits[0].top_up?.reading.water_ml == 2000
}

test "a top-up ends a dry spell" {
  leg = LegPlan { ..rest_and_top_up, water_ml: 350, rest_minutes: 60 }
  day = resting_day(leg)
  expect day.top_ups() == [(60 * 60_000, 350)]
  expect day.dry_spells == [
    dry("Well", minutes: (30, 60), metres: (0, 0), 34, :plan),
    dry("Well", minutes: (90, 120), metres: (3000, 6000), 402, :plan),
  ]
  expect resting_day(LegPlan { ..leg, tops_up: false }).dry_spells
    == [dry("Well", minutes: (30, 120), metres: (0, 6000), 765, :plan)]
}

test "another spell begins if a top-up leaves the bottles empty" {
  day = resting_day(LegPlan { ..rest_and_top_up, water_ml: 0, rest_minutes: 10 })
  expect day.top_ups() == [(10 * 60_000, 0)]
  expect day.dry_spells == [
    dry("Well", minutes: (0, 10), metres: (0, 0), 9, :plan),
    dry("Well", minutes: (10, 70), metres: (0, 6000), 731, :plan),
  ]
}

test "a spell after a top-up is put down to the ration once that's used up" {
  (ration_ml, in_the_rest, after_it) = each(
    (350, DryBecause.ration, DryBecause.ration),
    (351, DryBecause.plan, DryBecause.ration),
    (700, DryBecause.plan, DryBecause.ration),
    (701, DryBecause.plan, DryBecause.plan),
  )
  day = resting_day(LegPlan { ..rest_and_top_up, water_ml: 350, rest_minutes: 60 }, ration_ml)
  expect day.dry_spells.map(spell => spell.because) == [in_the_rest, after_it]
}

// The runner comes to a second checkpoint after a minute, with 11⅔ ml less than they set off with.
// They fill up to 100 ml there, rest, top up with the last of its ration, and later run dry.
fn blame_at_second_well(
  set_off_ml: Millilitres,
  rest_minutes: Minutes,
  ration_ml: Millilitres,
) -> List<DryBecause> {
  var stage = short_stage()
  stage.legs = [level_leg(100), level_leg(6000, ration_ml)]
  legs = [
    LegPlan { water_ml: set_off_ml, rest_minutes: 0, speeds: [6000] },
    LegPlan { ..rest_and_top_up, water_ml: 100, rest_minutes },
  ]

  day = run_stage(stage, StagePlan { ..easy_day(), legs })
  expect day.splits[1].top_up?.taken_ml == ration_ml - day.splits[1].refill_ml
  day.dry_spells.map(spell => spell.because)
}

test "water that was poured away on arrival is still the plan's doing after a top-up" {
  expect blame_at_second_well(113, rest_minutes: 3, ration_ml: 10) == [:plan]
  expect blame_at_second_well(112, rest_minutes: 3, ration_ml: 10) == [:ration]
}

test "so are the drops that are spilled at a refill and its top-up, if they make a millilitre" {
  // The refill of 12 ml spills a third of one. The top-up spills another third, or two.
  expect blame_at_second_well(100, rest_minutes: 1, ration_ml: 12 + 12) == [:ration]
  expect blame_at_second_well(100, rest_minutes: 2, ration_ml: 12 + 24) == [:plan]
}
