// How a day ends: **Whole nights,** and a true finish.

import ../rates { BodyRates }
import ../report { StageReport, Step }
import ../route { Stage }
import ./timeline { ends_at }

// **Whole nights.** Unless a runner who has finished is stopped in camp, the race goes on, and
// their day ends just as the next stage starts. The last day ends at the finish.
pub spec fn ends_on_time(day: StageReport, stage: Stage, has_camp: Bool) -> Bool {
  finish_ms = day.finish_ms else return true
  if has_camp and day.outcome is :stopped(_) { return true }
  day.outcome is :reached_finish
    and ends_at(day.steps) == if has_camp { stage.next_start_minutes * 60_000 } else { finish_ms }
}

pub spec fn has_nights(race: [Stage]) -> Bool {
  every i in 0..race.size - 1 { has_night(race[i]) }
}

// Even a runner who finishes at the cutoff has a camp, and weather for all of it.
pub spec fn has_night(stage: Stage) -> Bool {
  stage.cutoff_minutes < stage.next_start_minutes <= stage.hourly_weather.size * 60
}

// A runner who's said to have reached the finish came through every checkpoint in time, and never
// reached a level that ends the race.
pub spec fn finishes_truly(day: StageReport, stage: Stage, rates: BodyRates) -> Bool {
  opaque
  if day.outcome is not :reached_finish { return true }
  day.splits.size == stage.legs.size + 1
    and day.finish_ms == day.splits[stage.legs.size].elapsed_ms
    and day.splits[stage.legs.size].elapsed_ms <= stage.cutoff_minutes * 60_000
    and is_short_of_stopping(day.steps, rates)
}

pub spec fn is_short_of_stopping(steps: [Step], rates: BodyRates) -> Bool {
  every step in steps {
    step.reading.condition.core_rise_millidegrees < rates.heat_millidegrees.stops_at
      and step.reading.condition.water_deficit_ml < rates.water_deficit_ml.stops_at
  }
}
