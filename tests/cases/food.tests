// When snacks and meals are eaten, and why some are missed.

import ../helpers {
  easy_day, end_ms, level_stage, minutes_of_eating, run_race, run_stage, run_with_camp, short_stage,
  steady, to_thirst, two_leg_stage, with_dinner,
}
import ../../model/fixtures { big_loaf, dates, sweets }
import ../../model/menu { MissedBecause, MissedFood }
import ../../model/pack { Food }
import ../../model/plan { StagePlan }
import ../../model/rates { BodyRates, Tolerance }
import ../../model/report { StageReport }
import ../../model/route { Stage }
import ../../model/units { hour_ms }

// When each missed portion was due, and why it was missed.
fn missed(day: StageReport) -> List<(Int, MissedBecause)> {
  day.missed_food.map(food => (food.due_ms, food.because))
}

// This stomach holds one portion, and never empties.
const blocked = BodyRates {
  gut_kcal_per_hour: 0,
  stomach_ml: Tolerance { slows_at: 59, stops_at: 60 },
}

// ---- Snacks

test "snacks are eaten on time, and those that the finish comes before stay in the pack" {
  plan = StagePlan {
    ..steady(8000),
    snacks: ["sweets", "sweets", "sweets"],
    snack_every_minutes: 60,
  }

  day = run_with_camp(two_leg_stage(), plan, [sweets])
  expect minutes_of_eating(day) == [60, 120] and day.missed_food.is_empty()
  expect day.splits.map(split => split.pack[0].left) == [3, 2, 1]
}

test "a snack that's due at the very moment of the finish stays in the pack, unreported" {
  foods = [Food { ..dates, portions: 2 }]
  plan = StagePlan { ..to_thirst(), snacks: ["dates", "dates"], snack_every_minutes: 30 }
  var stage = level_stage()
  day = run_stage(stage, plan, foods)
  expect day.splits[1].pack.map(food => (food.eaten, food.left)) == [(1, 1)]
  expect day.missed_food.is_empty()

  days = run_race([stage, stage], [plan, to_thirst()], foods).stages
  expect days[1].splits[0].pack == day.splits[1].pack and days[0].missed_food.is_empty()

  stage.legs[0].segments[0].metres = 6001
  longer = run_stage(stage, plan, foods)
  expect longer.finish_ms == 3_600_600 and longer.splits[1].pack[0].eaten == 2
}

test "a snack that's still waiting for room is reported, however the course ends" {
  (cutoff_minutes, has_camp) = each((600, false), (600, true), (140, true))
  plan = StagePlan {
    ..steady(8000),
    drinking: :ml_per_hour(0),
    snacks: ["sweets", "sweets", "sweets"],
    snack_every_minutes: 60,
  }

  stage = Stage { ..two_leg_stage(), cutoff_minutes }
  day = if has_camp {
    run_with_camp(stage, plan, [sweets], blocked)
  } else {
    run_stage(stage, plan, [sweets], blocked)
  }

  expect missed(day) == [(2 * hour_ms, :no_room)]
}

test "a snack that's held up is only short of room if there's some left" {
  (gels, because) = each((0, MissedBecause.none_left), (1, MissedBecause.no_room))
  foods = [
    Food { ..big_loaf, portions: 2 },
    Food { name: "gel", grams: 30, kcal: 100, carb_percent: 100, portions: u16(gels) },
  ]

  var stage = short_stage()
  stage.legs[0].segments[0].metres = 3000
  plan = StagePlan {
    ..easy_day(),
    drinking: :ml_per_hour(0),
    snacks: ["big loaf", "big loaf", "gel"],
    snack_every_minutes: 5,
  }

  expect run_stage(stage, plan, foods).missed_food == [
    MissedFood { name: "big loaf", due_ms: 10 * 60_000, because: :no_room },
    MissedFood { name: "gel", due_ms: 15 * 60_000, because },
  ]
}

test "a snack that lacked room keeps that reason, though its food is finished in camp" {
  // This stomach takes over two hours to make room for another portion.
  rates = BodyRates { ..blocked, gut_kcal_per_hour: 50, gut_percent_flat_out: 100 }
  plan = StagePlan {
    ..steady(8000),
    drinking: :ml_per_hour(0),
    snacks: ["sweets", "sweets"],
    snack_every_minutes: 60,
    camp_meals: ["sweets", "sweets"],
  }

  day = run_with_camp(two_leg_stage(), plan, [sweets], rates)
  expect day.splits[2].pack[0].left == 2 and day.end.eaten_kcal == 3 * sweets.kcal
  expect missed(day) == [(2 * hour_ms, :no_room)]
}

// ---- Meals

test "meals are spread over the camp, until the pack runs out" {
  plan = StagePlan { ..steady(5000), camp_meals: ["sweets", "sweets", "sweets", "sweets"] }
  day = run_with_camp(two_leg_stage(), plan, [sweets])
  expect minutes_of_eating(day) == [4 * 60, 9 * 60, 14 * 60]
  expect missed(day) == [(19 * hour_ms, :none_left)]
}

test "meals are spread up to the next start, and weather beyond it changes nothing" {
  plans = [easy_day(meals: 3), easy_day()]
  report = run_race([short_stage(150, weather_hours: 3), short_stage()], plans, [dates])
  day = report.stages[0]
  expect end_ms(day) == 150 * 60_000 and day.end.eaten_kcal == 130
  expect missed(day) == [(90 * 60_000, :none_left), (120 * 60_000, :none_left)]
  expect run_race([short_stage(150, weather_hours: 24), short_stage()], plans, [dates]) == report
}

test "a runner who finishes at the cutoff still has a minute in camp" {
  var stage = Stage { ..short_stage(60), cutoff_minutes: 60 }
  foods = [Food { ..dates, portions: 2 }]
  expect run_with_camp(stage, easy_day(meals: 2), foods) fails :next_start_too_early(0)

  stage.next_start_minutes = 61
  day = run_with_camp(stage, easy_day(meals: 2), foods)
  expect day.finish_ms == 60 * 60_000 and day.end.eaten_kcal == 130
  expect missed(day) == [(3_630_000, :no_time)]
}

test "the last stage's next start is ignored, and its meals stay in the pack" {
  report = run_race([short_stage(0)], [easy_day(meals: 1)], [dates])
  expect run_race([short_stage(1440)], [easy_day(meals: 1)], [dates]) == report

  day = report.stages[0]
  expect end_ms(day) == 60 * 60_000 and day.end.eaten_kcal == 0 and day.missed_food.is_empty()
}

test "a meal that's still waiting for room when the camp ends is reported" {
  plan = StagePlan { ..steady(5000), drinking: :ml_per_hour(0), camp_meals: ["sweets", "sweets"] }
  expect missed(run_with_camp(two_leg_stage(), plan, [sweets], blocked))
    == [(14 * hour_ms, :no_room)]
}

test "a meal that falls due in a camp's last step is reported" {
  // The camp begins 40 seconds before the hour, and ends a minute after it.
  var stage = Stage { ..two_leg_stage(), cutoff_minutes: 60, next_start_minutes: 61 }
  for edit leg in stage.legs { leg.segments[0].metres = 1780 }
  day = run_with_camp(stage, StagePlan { ..steady(3600), camp_meals: ["sweets", "sweets"] }, [
    sweets,
  ])
  expect day.end.eaten_kcal == 150 and missed(day) == [(hour_ms + 10_000, :no_time)]
}

test "a meal that's too late is only short of time if there's some left" {
  day = run_with_camp(Stage { ..short_stage(61), cutoff_minutes: 60 }, easy_day(meals: 2), [dates])
  expect day.end.eaten_kcal == 130 and missed(day) == [(3_630_000, :none_left)]
}

test "a dinner refills glycogen by just its carbohydrate" {
  percent = each(0, 10, 50, 100)
  race = [two_leg_stage(), two_leg_stage()]
  plans = [with_dinner(steady(8000)), steady(8000)]
  unfed = run_race(race, plans, [Food { ..sweets, kcal: 0 }]).stages[1].start
  fed = run_race(race, plans, [Food { ..sweets, kcal: 100, carb_percent: percent }]).stages[1].start
  expect fed.absorbed_kcal == 300
  expect fed.condition.glycogen_kcal - unfed.condition.glycogen_kcal == 3 * percent
}
