// The water that's taken at a checkpoint: the refill on arrival, and the top-up as a rest ends.

import ../helpers {
  end_ms, rest_and_top_up, resting_day, run_stage, speeds_of, steady, thirsty_day, top_ups_of,
  two_leg_stage,
}
import ../../model/plan { LegPlan }
import ../../model/rates { BodyRates, Tolerance }
import ../../model/report { Split }

test "bottles are refilled on the way, and the finish gives its whole ration" {
  expect run_stage(two_leg_stage(), steady(8000)).splits.map(split => split.refill_ml)
    == [1500, 750, 5000]
}

test "a top-up makes up for what was drunk in the rest, and the split stays as it was on arrival" {
  day = resting_day()
  start = day.splits[0]
  expect start.elapsed_ms == 0 and start.refill_ml == 2000
  expect top_ups_of(day) == [(30 * 60_000, 350)]
  expect start.top_up?.reading is some(after)
    and (after.water_ml, after.water_taken_ml, after.load_grams) == (2000, 2350, 8000)
  expect end_ms(day) == 90 * 60_000 and day.steps.last()?.reading.water_ml == 1300

  without = resting_day(LegPlan { ..rest_and_top_up, tops_up: false })
  expect without.steps.last()?.reading.water_ml == 950
  expect without.splits[0] == Split { ..start, top_up: none }
}

test "with no rest there's no top-up" {
  leg = LegPlan { ..rest_and_top_up, rest_minutes: 0 }
  expect top_ups_of(resting_day(leg)).is_empty()
  expect resting_day(leg) == resting_day(LegPlan { ..leg, tops_up: false })
}

test "a top-up is reported even if nothing was drunk" {
  expect top_ups_of(resting_day(drinking: :ml_per_hour(0))) == [(30 * 60_000, 0)]
}

test "a thirsty runner tops up at a checkpoint on the way" {
  day = thirsty_day(tops_up: true)
  expect day.splits[1].elapsed_ms == 60 * 60_000 and day.splits[1].refill_ml == 2000
  expect day.splits[1].top_up is not none and top_ups_of(day) == [(70 * 60_000, 680)]
  expect end_ms(day) == 100 * 60_000 and day.steps.last()?.reading.water_ml == 1499
}

test "a top-up is carried from the very next step" {
  leg = LegPlan { ..rest_and_top_up, rest_minutes: 60, speeds: [12_000], effort_percent: 50 }
  day = resting_day(leg)
  expect top_ups_of(day) == [(60 * 60_000, 700)] and speeds_of(day.steps[60]) == (6072, 6072)
  expect speeds_of(resting_day(LegPlan { ..leg, tops_up: false }).steps[60]) == (6127, 6127)
}

test "a rest that ends at the cutoff has its top-up, and one that's cut short has none" {
  short = resting_day(cutoff_minutes: 29)
  expect short.outcome == :missed_cutoff and top_ups_of(short).is_empty()

  whole = resting_day(cutoff_minutes: 30)
  expect whole.outcome == :missed_cutoff and top_ups_of(whole) == [(30 * 60_000, 350)]
  expect whole.end.water_ml == 2000
}

test "a runner who's stopped in the rest doesn't top up, even on its last step" {
  // This runner loses a millilitre a minute.
  (stops_at, top_ups) = each((29, 0), (30, 0), (31, 1))
  rates = BodyRates {
    max_sweat_ml_per_hour: 0,
    resting_ml_per_hour: 60,
    water_deficit_ml: Tolerance { slows_at: 0, stops_at },
  }

  day = resting_day(drinking: :ml_per_hour(0), rates: rates)
  expect day.outcome == :stopped(:water) and end_ms(day) == stops_at * 60_000
  expect top_ups_of(day).size == top_ups
}

test "a refill and a top-up share one ration" {
  (ration_ml, taken_ml) = each((1500, 0), (2000, 0), (2100, 100), (2350, 350), (2351, 350))
  day = resting_day(ration_ml: ration_ml)
  expect top_ups_of(day) == [(30 * 60_000, taken_ml)]
  expect day.splits[0].top_up?.reading.water_ml == min(ration_ml, 2000) - 350 + taken_ml
}

test "a top-up takes whole millilitres, and spills the odd drops" {
  // A minute's sip is 11⅔ ml.
  day = resting_day(LegPlan { ..rest_and_top_up, rest_minutes: 1 })
  expect top_ups_of(day) == [(60_000, 12)] and day.splits[0].top_up?.reading.water_ml == 2000
}
