// Which limit slows the runner, and how early pace and pack weight catch up with them.

import ../helpers { limits_of, run_race, run_stage, steady, two_leg_stage, with_dinner }
import ../../model/fixtures { noon, sweets }
import ../../model/limits { Limit, Pace }
import ../../model/plan { StagePlan }
import ../../model/rates { BodyRates }
import ../../model/report { StageReport }

test "a limit is blamed only for a speed that it doesn't allow" {
  // With 1.5 kg of water the runner weighs 76.5 kg, so a kilometre costs 72.675 kcal, and full
  // effort is 12,383 metres an hour.
  (planned_speed, limit) = each((12_383, none), (12_384, some(Limit.effort)))
  expect run_stage(two_leg_stage(), steady(planned_speed), gear_grams: 5000).steps[0].activity
    == :running(Pace { planned_speed, speed: 12_383, limit })
}

test "dunes force a slowdown at a speed that the track allows" {
  var stage = two_leg_stage()
  stage.legs[1].segments[0].metres = 500
  stage.legs[1].segments[0].ground_cost_percent = 200
  day = run_stage(stage, steady(7000))
  expect limits_of(day) == [:effort]
  expect day.slowdowns[0].from_metre == 10_000 and day.slowdowns[0].to_metre == 10_500
}

test "each kind of mistake is named for what it is" {
  expect limits_of(run_stage(two_leg_stage(noon), steady(11_000))).first() == :heat
  expect limits_of(run_stage(two_leg_stage(noon, ration_ml: 0), steady(4500))) == [:water]

  underfed = BodyRates { glycogen_kcal: 700 }
  expect limits_of(run_stage(two_leg_stage(), steady(9000), rates: underfed)) == [:fuel]

  gulping = StagePlan { ..steady(9000), drinking: :ml_per_hour(3000) }
  expect limits_of(run_stage(two_leg_stage(), gulping)) == [:stomach, :stomach]
}

fn StageReport.second_leg_ms(self) -> Int { @splits[2].elapsed_ms - @splits[1].elapsed_ms }

test "a fast first leg is paid for in the second" {
  rates = BodyRates { glycogen_kcal: 1200 }
  var eager = steady(8000)
  eager.legs[0].speeds = [11_500]
  even_day = run_stage(two_leg_stage(), steady(8000), rates: rates)
  eager_day = run_stage(two_leg_stage(), eager, rates: rates)

  // Fuel bites as the fast leg ends, lets go when the pace eases, and bites again before the
  // finish.
  expect limits_of(even_day).is_empty() and limits_of(eager_day) == [:fuel, :fuel]
  expect eager_day.second_leg_ms() > even_day.second_leg_ms()
}

test "a fast first day is paid for on the second" {
  race = [two_leg_stage(), two_leg_stage()]
  calm = run_race(race, [with_dinner(steady(6000)), steady(8000)], [sweets])
  eager = run_race(race, [with_dinner(steady(11_500)), steady(8000)], [sweets])
  expect limits_of(calm.stages[1]).is_empty() and limits_of(eager.stages[1]) == [:fuel]
  expect eager.stages[1].second_leg_ms() > calm.stages[1].second_leg_ms()
}

test "a heavy pack that's no trouble on the first day catches up on the second" {
  race = [two_leg_stage(), two_leg_stage()]
  plans = [steady(7000), steady(7000)]
  expect run_race(race, plans, gear_grams: 5000).stages.all(stage => stage.slowdowns.is_empty())

  heavy = run_race(race, plans, gear_grams: 20_000)
  expect limits_of(heavy.stages[0]).is_empty() and limits_of(heavy.stages[1]) == [:fuel]
}
