// Worked cases, which are all variations on one short stage.

import ../stagerace { simulate }
import ../model/bottles { Checkpoint }
import ../model/heat { Weather }
import ../model/pack { Food }
import ../model/plan { LegPlan, Plan, StagePlan }
import ../model/rates { BodyRates }
import ../model/report { Report }
import ../model/route { Leg, Segment, Stage }

const warm = Weather { celsius: 25, humidity_percent: 15, sun_watts: 500 }
const well = Checkpoint { name: "Well", ration_ml: 3000 }
const track = Segment { metres: 6000, climb_metres: 0, ground_cost_percent: 100 }

// It takes an hour, at the speed that's planned for it.
fn short_stage(weather_hours: Size = 2) -> Stage {
  Stage {
    name: "Short",
    legs: [Leg { from: well, segments: [track] }],
    finish: well,
    cutoff_minutes: 120,
    next_start_minutes: 1440,
    hourly_weather: List.filled(weather_hours, warm),
  }
}

fn easy_day() -> StagePlan {
  StagePlan {
    legs: [LegPlan { water_ml: 2000, rest_minutes: 0, speeds: [6000] }],
    drink_ml_per_hour: 700,
  }
}

fn run(race: [Stage], stages: [StagePlan], foods: [Food] = []) -> Report {
  simulate(race, BodyRates {}, Plan { gear_grams: 6000, foods, stages })
}

test "a forecast that stops at the cutoff doesn't take the night away" {
  expect run([short_stage(), short_stage()], [easy_day(), easy_day()]) fails _

  day = run([short_stage(weather_hours: 24), short_stage()], [easy_day(), easy_day()]).stages[0]
  expect day.finish_ms == 60 * 60_000 and day.steps.last()?.to_ms == 1440 * 60_000
}
