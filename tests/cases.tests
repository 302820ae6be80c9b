// Worked cases, which are all variations on one short stage.

import ./helpers { easy_day, end_ms, run_race, run_stage, run_with_camp, short_stage }
import ../model/fixtures { track }
import ../model/route { Segment }

test "a forecast that stops at the cutoff doesn't take the night away" {
  expect run_with_camp(short_stage(), easy_day()) fails :weather_too_short(0)

  day = run_with_camp(short_stage(weather_hours: 24), easy_day())
  expect day.finish_ms == 60 * 60_000 and end_ms(day) == 1440 * 60_000
}

test "the weather has to reach the next start, to the minute" {
  expect run_with_camp(short_stage(180, weather_hours: 3), easy_day()) succeeds
  expect run_with_camp(short_stage(181, weather_hours: 3), easy_day()) fails :weather_too_short(0)
}

test "the stage with no night is named, even if the runner would never get there" {
  at = each(0..3)
  var race = List.filled(4, short_stage(150, weather_hours: 3))
  race[0].cutoff_minutes = 30
  plans = List.filled(4, easy_day())
  expect run_race(race, plans).outcome == :missed_cutoff

  race[at].next_start_minutes = each(0, race[at].cutoff_minutes)
  expect run_race(race, plans) fails :next_start_too_early(at)
  race[at].next_start_minutes = 181
  expect run_race(race, plans) fails :weather_too_short(at)
}

test "a gentle slope is no harder for being cut up" {
  // Two kilometres at 2%.
  metres = each(2000, 10, 1)
  var stage = short_stage(), plan = easy_day()
  stage.legs[0].segments =
    List.filled(2000 / metres, Segment { ..track(metres), climb_mm: metres * 20 })
  plan.legs[0].speeds = List.filled(2000 / metres, 8000)
  day = run_stage(stage, plan)
  expect day.finish_ms == 15 * 60_000 and day.slowdowns.is_empty() and day.end.burned_kcal == 194
}
