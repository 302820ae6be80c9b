// The rules of NOTES.md that hold of every day. The files in rules/ state each one.

import ./pack { Packing }
import ./plan { StagePlan }
import ./rates { BodyRates }
import ./report { StageReport }
import ./route { Stage }
import ./rules/deficits { carries_its_deficits }
import ./rules/eating { is_accounted_for, is_possible, matches_packing }
import ./rules/endings { is_finished }
import ./rules/pacing { is_all_paced, is_explained }
import ./rules/rations { is_topped_up_as_asked, is_within_rations, misses_no_top_up }
import ./rules/timeline { ends_at }

pub spec fn keeps_the_rules(
  day: StageReport,
  stage: Stage,
  plan: StagePlan,
  rates: BodyRates,
  packing: Packing,
) -> Bool {
  opaque
  is_within_rations(day.splits, stage)
    and day.end.water_taken_ml
      == day.start.water_taken_ml + day.splits.sum(split => split.taken_ml())
    and is_topped_up_as_asked(stage, plan, day.splits, day.steps)
    and misses_no_top_up(stage, plan, day.splits, ends_at(day.steps), day.outcome is :stopped(_))
    and (every split in day.splits {
      if split.top_up is some(top_up) { is_possible(top_up.reading, packing) }
    })
    and (every split in day.splits {
      is_accounted_for(split.reading) and matches_packing(split, packing)
    })
    and carries_its_deficits(day)
    and is_possible(day.start, packing)
    and is_possible(day.end, packing)
    and (every step in day.steps { is_possible(step.reading, packing) })
    and (every step in day.steps { is_explained(step, day.slowdowns) })
    and is_all_paced(day.splits, day.steps, stage, plan, rates)
    and (day.outcome is not :reached_finish or is_finished(day, stage, rates))
}
