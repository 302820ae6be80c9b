// What the runner carries from one moment to the next: **No fresh start.**

import ../rates { BodyRates }
import ../report { Reading, StageReport, Step }

// **No fresh start.** Nothing is made up for free within a day. `simulate` claims that the first
// day begins rested, and each other as the one before it ended.
pub spec fn carries_its_deficits(day: StageReport) -> Bool {
  opaque
  follows_from(day.start, day.end)
    and (every split in day.splits { is_between(day.start, split.reading, day.end) })
    and (every split in day.splits {
      if split.top_up is some(top_up) { is_between(day.start, top_up.reading, day.end) }
    })
    and (every step in day.steps { is_between(day.start, step.reading, day.end) })
    and carries_deficits_between(day.steps)
}

spec fn is_between(start: Reading, reading: Reading, end: Reading) -> Bool {
  follows_from(start, reading) and follows_from(reading, end)
}

pub spec fn carries_deficits_between(steps: [Step]) -> Bool {
  every j in 0..steps.size {
    every i in 0..j { follows_from(steps[i].reading, steps[j].reading) }
  }
}

// From any reading to any later one, however long after, what's lost is owed until it's absorbed,
// and nothing else refills glycogen. Each number in a reading is rounded down, which is what the
// slack is for.
pub spec fn follows_from(earlier: Reading, later: Reading) -> Bool {
  lost = later.water_lost_ml - earlier.water_lost_ml
  absorbed = later.water_absorbed_ml - earlier.water_absorbed_ml
  fed = later.absorbed_kcal - earlier.absorbed_kcal
  later.condition.water_deficit_ml >= earlier.condition.water_deficit_ml + lost - absorbed - 2
    and later.condition.glycogen_kcal <= earlier.condition.glycogen_kcal + fed + 1
    and lost >= 0
    and absorbed >= 0
    and fed >= 0
    and later.eaten_kcal >= earlier.eaten_kcal
    and later.water_drunk_ml >= earlier.water_drunk_ml
    and later.burned_kcal >= earlier.burned_kcal
}

// The runner as the race begins.
pub spec fn is_rested(reading: Reading, rates: BodyRates) -> Bool {
  condition = reading.condition
  condition.glycogen_kcal == rates.glycogen_kcal
    and condition.core_rise_millidegrees == 0
    and condition.water_deficit_ml == 0
    and condition.stomach_ml == 0
    and reading.water_ml == 0
    and reading.water_taken_ml == 0
    and reading.water_drunk_ml == 0
    and reading.water_absorbed_ml == 0
    and reading.water_lost_ml == 0
    and reading.eaten_kcal == 0
    and reading.absorbed_kcal == 0
    and reading.burned_kcal == 0
}
