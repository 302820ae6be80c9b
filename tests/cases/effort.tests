// Legs that are run at a set effort, where the plan's speeds are top speeds.

import ../helpers { easy_day, run_stage, short_stage, speeds_of }
import ../../model/fixtures { track }
import ../../model/limits { EffortPercent, Limit, MetresPerHour }
import ../../model/rates { BodyRates }
import ../../model/report { StageReport }
import ../../model/route { Segment }

fn at_effort(
  effort_percent: EffortPercent?,
  segments: [Segment] = [track(6000)],
  top_speed: MetresPerHour = 12_000,
  rates: BodyRates = BodyRates {},
) -> StageReport {
  var stage = short_stage(), plan = easy_day()
  stage.legs[0].segments = segments
  plan.legs[0].speeds = List.filled(segments.size, top_speed)
  plan.legs[0].effort_percent = effort_percent
  run_stage(stage, plan, rates: rates)
}

fn StageReport.slowed(self) -> List<(Limit, Int, Int?)> {
  @slowdowns.map(slowdown => (slowdown.limit, slowdown.from_ms, some(slowdown.to_ms)))
}

test "at an even effort, the speed rises as the load falls" {
  day = at_effort(50)
  expect speeds_of(day.steps[0]) == (6072, 6072)
    and speeds_of(day.steps[day.steps.size - 1]) == (6126, 6126)

  for each_day in [day, at_effort(50, List.filled(600, track(10)))] {
    expect each_day.slowdowns.is_empty()
    expect each_day.finish_ms is some(ms) and 3_541_000 <= ms <= 3_542_000
  }
}

test "an effort changes nothing while the top speed is within it" {
  expect at_effort(50, top_speed: 5000) == at_effort(none, top_speed: 5000)
}

test "easing off for dunes is the plan, and only what a limit takes beyond that is a slowdown" {
  dunes = [Segment { metres: 2000, climb_mm: 100_000, ground_cost_percent: 160 }]
  easy = at_effort(50, dunes)
  expect speeds_of(easy.steps[0]) == (2928, 2928) and easy.slowdowns.is_empty()

  hard = at_effort(100, dunes)
  expect speeds_of(hard.steps[0]) == (5857, 5857)
  expect hard.slowed() == [(:heat, 9 * 60_000, hard.finish_ms)]
  expect 64_000 <= hard.slowdowns[0].lost_ms <= 65_000

  by_speed = at_effort(none, dunes)
  expect by_speed.finish_ms == hard.finish_ms
  expect by_speed.slowed()[0] == (:effort, 0, some(9 * 60_000))
}

test "lost time is measured from the speed of the effort, and not from the top speed" {
  day = at_effort(80, [track(1000)], rates: BodyRates { glycogen_kcal: 300 })
  expect speeds_of(day.steps[0]) == (9716, 8502)
  expect day.slowed() == [(:fuel, 0, day.finish_ms)]
  expect 66_000 <= day.slowdowns[0].lost_ms <= 67_000
}

test "a wall that's beyond any effort is still planned at a metre an hour" {
  day = at_effort(1, [Segment { ..track(1), climb_mm: 10_000_000 }])
  expect day.steps.all(step => speeds_of(step) == (1, 0))
  expect day.slowed() == [(:effort, 0, some(120 * 60_000))] and day.outcome == :missed_cutoff
}
