import ./model/fixtures { dates, flat_stage, noon, steady }
import ./model/limits { Limit }
import ./model/pack { Food }
import ./model/plan { StagePlan }

const typical = BodyRates {}

fn plan_of(stages: [StagePlan]) -> Plan { Plan { gear_grams: 5000, foods: [dates], stages } }

fn with_dinner(plan: StagePlan) -> StagePlan {
  StagePlan { ..plan, camp_meals: ["dates", "dates", "dates"] }
}

fn one_stage(stage: Stage, plan: StagePlan, rates: BodyRates = typical) -> StageReport {
  simulate([stage], rates, plan_of([plan])).stages[0]
}

fn StageReport.limits(self) -> List<Limit> { @slowdowns.map(slowdown => slowdown.limit) }
fn StageReport.second_leg_ms(self) -> Int { @splits[2].elapsed_ms - @splits[1].elapsed_ms }

test "dunes force a slowdown at a speed that the track allows" {
  var stage = flat_stage()
  stage.legs[1].segments[0].metres = 500
  stage.legs[1].segments[0].ground_cost_percent = 200
  day = one_stage(stage, steady(7000))
  expect day.limits() == [:effort]
  expect day.slowdowns[0].from_metre == 10_000 and day.slowdowns[0].to_metre == 10_500
}

test "each kind of mistake is named for what it is" {
  expect one_stage(flat_stage(noon), steady(11_000)).limits().first() == :heat
  expect one_stage(flat_stage(noon, ration_ml: 0), steady(4500)).limits() == [:water]
  expect one_stage(flat_stage(), steady(9000), BodyRates { glycogen_kcal: 700 }).limits() == [:fuel]

  gulping = StagePlan { ..steady(9000), drinking: :ml_per_hour(3000) }
  expect one_stage(flat_stage(), gulping).limits() == [:stomach, :stomach]
}

test "a fast first leg is paid for in the second" {
  rates = BodyRates { glycogen_kcal: 1200 }
  var eager = steady(8000)
  eager.legs[0].speeds = [11_500]
  even_day = one_stage(flat_stage(), steady(8000), rates)
  eager_day = one_stage(flat_stage(), eager, rates)

  // Fuel bites as the fast leg ends, lets go when the pace eases, and bites again before the
  // finish.
  expect even_day.limits().is_empty() and eager_day.limits() == [:fuel, :fuel]
  expect eager_day.second_leg_ms() > even_day.second_leg_ms()
}

test "a fast first day is paid for on the second" {
  race = [flat_stage(), flat_stage()]
  calm = simulate(race, typical, plan_of([with_dinner(steady(6000)), steady(8000)]))
  eager = simulate(race, typical, plan_of([with_dinner(steady(11_500)), steady(8000)]))
  expect calm.stages[1].limits().is_empty() and eager.stages[1].limits() == [:fuel]
  expect eager.stages[1].second_leg_ms() > calm.stages[1].second_leg_ms()
}

test "a heavy pack that's no trouble on the first day catches up on the second" {
  race = [flat_stage(), flat_stage()]
  light = plan_of([steady(7000), steady(7000)])
  expect simulate(race, typical, light).stages.all(stage => stage.slowdowns.is_empty())

  heavy = simulate(race, typical, Plan { ..light, gear_grams: 20_000 })
  expect heavy.stages[0].limits().is_empty() and heavy.stages[1].limits() == [:fuel]
}

test "a dinner refills glycogen by just its carbohydrate" {
  percent = each(0, 10, 50, 100)
  race = [flat_stage(), flat_stage()]
  var plan = plan_of([with_dinner(steady(8000)), steady(8000)])
  plan.foods = [Food { ..dates, kcal: 0 }]
  unfed = simulate(race, typical, plan).stages[1].start

  plan.foods = [Food { ..dates, kcal: 100, carb_percent: percent }]
  fed = simulate(race, typical, plan).stages[1].start
  expect fed.absorbed_kcal == 300
  expect fed.condition.glycogen_kcal - unfed.condition.glycogen_kcal == 3 * percent
}

test "a night with no food or water makes up nothing" {
  var stage = flat_stage(ration_ml: 0)
  stage.finish.ration_ml = 0
  report = simulate([stage, stage], typical, plan_of([steady(8000), steady(8000)]))
  evening = report.stages[0].splits[2].reading.condition
  morning = report.stages[1].start.condition

  // Resting for those 21½ hours costs 1,075 ml, and 322 kcal of glycogen.
  expect morning.water_deficit_ml >= evening.water_deficit_ml + 1074
  expect morning.glycogen_kcal <= evening.glycogen_kcal - 322
}

test "a missed cutoff ends the race" {
  race = [flat_stage(), flat_stage(), flat_stage()]
  report = simulate(race, typical, plan_of([steady(7000), steady(1000), steady(7000)]))
  expect report.outcome == :missed_cutoff
  expect report.stages.map(stage => stage.outcome) == [:reached_finish, :missed_cutoff]
}

test "there's a camp after every stage but the last" {
  report = simulate([flat_stage(), flat_stage()], typical, plan_of([steady(7000), steady(7000)]))
  expect report.stages.map(stage => stage.steps.any(step => step.activity is :in_camp))
    == [true, false]
}

test "a race of no stages is over at once" {
  expect simulate([], typical, plan_of([]))
    == Report { outcome: :reached_finish, stages: [], notice }
}

test "whatever the outcome, the only word on safety is that it can't be judged" {
  (stage, speed, outcome) = each(
    (flat_stage(), 7000, Outcome.reached_finish),
    (flat_stage(), 1000, Outcome.missed_cutoff),
    (flat_stage(noon, ration_ml: 0), 2000, Outcome.stopped(:water)),
  )
  report = simulate([stage], typical, plan_of([steady(speed)]))
  expect report.outcome == outcome

  // This prints every field, including any that's added later.
  words = "{report}".lower_ascii()
  expect words.count("safe") == 1 and words.contains("can't tell you whether any plan is safe")
  expect words.count("medical") == 1 and words.contains("isn't medical advice")
}

test "a plan has to match the route" {
  race = [flat_stage()]
  expect simulate(race, typical, plan_of([])) fails :wrong_stage_count

  var plan = plan_of([steady(7000)])
  plan.stages[0].legs[1].speeds.push(7000)
  expect simulate(race, typical, plan) fails :wrong_speed_count(0, 1)
  plan.stages[0].legs.truncate(1)
  expect simulate(race, typical, plan) fails :wrong_leg_count(0)
}

test "a menu has to name foods that can be told apart and swallowed" {
  race = [flat_stage()]
  var plan = plan_of([
    each(
      StagePlan { ..steady(7000), snacks: ["figs"] },
      StagePlan { ..steady(7000), camp_meals: ["figs"] },
    ),
  ])
  expect simulate(race, typical, plan) fails :unknown_food("figs")
  plan.foods.push(Food { ..dates, name: "figs", grams: 1501 })
  expect simulate(race, typical, plan) fails :portion_too_large("figs")
  plan.foods[1].grams = 1500
  expect simulate(race, typical, plan) succeeds
  plan.foods.push(dates)
  expect simulate(race, typical, plan) fails :repeated_food("dates")
}
