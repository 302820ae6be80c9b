// Worked cases, which are all variations on one short stage.

import ./helpers { easy_day, end_ms, run_race, run_stage, run_with_camp, short_stage, speeds_of }
import ../model/fixtures { track }
import ../model/limits { EffortPercent, Limit, MetresPerHour }
import ../model/rates { BodyRates }
import ../model/report { StageReport }
import ../model/route { Segment }

test "a forecast that stops at the cutoff doesn't take the night away" {
  expect run_with_camp(short_stage(), easy_day()) fails :weather_too_short(0)

  day = run_with_camp(short_stage(weather_hours: 24), easy_day())
  expect day.finish_ms == 60 * 60_000 and end_ms(day) == 1440 * 60_000
}

test "the weather has to reach the next start, to the minute" {
  expect run_with_camp(short_stage(180, weather_hours: 3), easy_day()) succeeds
  expect run_with_camp(short_stage(181, weather_hours: 3), easy_day()) fails :weather_too_short(0)
}

test "the stage with no night is named, even if the runner would never get there" {
  at = each(0..3)
  var race = List.filled(4, short_stage(150, weather_hours: 3))
  race[0].cutoff_minutes = 30
  plans = List.filled(4, easy_day())
  expect run_race(race, plans).outcome == :missed_cutoff

  race[at].next_start_minutes = each(0, race[at].cutoff_minutes)
  expect run_race(race, plans) fails :next_start_too_early(at)
  race[at].next_start_minutes = 181
  expect run_race(race, plans) fails :weather_too_short(at)
}

test "a gentle slope is no harder for being cut up" {
  // Two kilometres at 2%.
  metres = each(2000, 10, 1)
  var stage = short_stage(), plan = easy_day()
  stage.legs[0].segments =
    List.filled(2000 / metres, Segment { ..track(metres), climb_mm: metres * 20 })
  plan.legs[0].speeds = List.filled(2000 / metres, 8000)
  day = run_stage(stage, plan)
  expect day.finish_ms == 15 * 60_000 and day.slowdowns.is_empty() and day.end.burned_kcal == 194
}

fn at_effort(
  effort_percent: EffortPercent?,
  segments: [Segment] = [track(6000)],
  top_speed: MetresPerHour = 12_000,
  rates: BodyRates = BodyRates {},
) -> StageReport {
  var stage = short_stage(), plan = easy_day()
  stage.legs[0].segments = segments
  plan.legs[0].speeds = List.filled(segments.size, top_speed)
  plan.legs[0].effort_percent = effort_percent
  run_stage(stage, plan, rates: rates)
}

fn StageReport.slowed(self) -> List<(Limit, Int, Int?)> {
  @slowdowns.map(slowdown => (slowdown.limit, slowdown.from_ms, some(slowdown.to_ms)))
}

test "at an even effort, the speed rises as the load falls" {
  day = at_effort(50)
  expect speeds_of(day.steps[0]) == (6072, 6072)
    and speeds_of(day.steps[day.steps.size - 1]) == (6126, 6126)

  for each_day in [day, at_effort(50, List.filled(600, track(10)))] {
    expect each_day.slowdowns.is_empty()
    expect each_day.finish_ms is some(ms) and 3_541_000 <= ms <= 3_542_000
  }
}

test "an effort changes nothing while the top speed is within it" {
  expect at_effort(50, top_speed: 5000) == at_effort(none, top_speed: 5000)
}

test "easing off for dunes is the plan, and only what a limit takes beyond that is a slowdown" {
  dunes = [Segment { metres: 2000, climb_mm: 100_000, ground_cost_percent: 160 }]
  easy = at_effort(50, dunes)
  expect speeds_of(easy.steps[0]) == (2928, 2928) and easy.slowdowns.is_empty()

  hard = at_effort(100, dunes)
  expect speeds_of(hard.steps[0]) == (5857, 5857)
  expect hard.slowed() == [(:heat, 9 * 60_000, hard.finish_ms)]
  expect 64_000 <= hard.slowdowns[0].lost_ms <= 65_000

  by_speed = at_effort(none, dunes)
  expect by_speed.finish_ms == hard.finish_ms
  expect by_speed.slowed()[0] == (:effort, 0, some(9 * 60_000))
}

test "lost time is measured from the speed of the effort, and not from the top speed" {
  day = at_effort(80, [track(1000)], rates: BodyRates { glycogen_kcal: 300 })
  expect speeds_of(day.steps[0]) == (9716, 8502)
  expect day.slowed() == [(:fuel, 0, day.finish_ms)]
  expect 66_000 <= day.slowdowns[0].lost_ms <= 67_000
}

test "a wall that's beyond any effort is still planned at a metre an hour" {
  day = at_effort(1, [Segment { ..track(1), climb_mm: 10_000_000 }])
  expect day.steps.all(step => speeds_of(step) == (1, 0))
  expect day.slowed() == [(:effort, 0, some(120 * 60_000))] and day.outcome == :missed_cutoff
}
