// The water that's taken at checkpoints: **Rations.**

import ../plan { StagePlan }
import ../report { Reading, Split, StageReport, Step }
import ../route { Stage }
import ./timeline { brought_ml, ends_at, metres_to_leg }

// **Rations.** All the water that's taken shows as a refill or a top-up, and each is what the plan
// asks for, as far as the ration goes.
pub spec fn keeps_to_rations(day: StageReport, stage: Stage, plan: StagePlan) -> Bool {
  opaque
  day.end.water_taken_ml == day.start.water_taken_ml + day.splits.sum(split => split.taken_ml())
    and is_within_rations(day.splits, stage)
    and is_filled_as_asked(stage, plan, day.start, day.splits, day.steps)
    and is_topped_up_as_asked(stage, plan, day.splits, day.steps)
    and misses_no_top_up(stage, plan, day.splits, ends_at(day.steps), day.outcome is :stopped(_))
}

// Each checkpoint gives water where it stands, and its refill and top-up together are within its
// ration.
pub spec fn is_within_rations(splits: [Split], stage: Stage) -> Bool {
  splits.size <= stage.legs.size + 1 and every i, split in splits {
    checkpoint = if i < stage.legs.size { stage.legs[i].from } else { stage.finish }
    split.checkpoint == checkpoint.name
      and split.metre == metres_to_leg(stage, i)
      and 0 <= split.refill_ml <= split.taken_ml() <= checkpoint.ration_ml
  }
}

// A refill gives whatever the plan asks for, as far as what the runner brought and the ration go.
// They take no more of the ration than that needs.
pub spec fn is_filled_as_asked(
  stage: Stage,
  plan: StagePlan,
  start: Reading,
  splits: [Split],
  steps: [Step],
) -> Bool {
  every k in 0..min(splits.size, min(stage.legs.size, plan.legs.size)) {
    split = splits[k]
    brought = brought_ml(start, steps, split.elapsed_ms)
    split.reading.water_ml == min(plan.legs[k].water_ml, brought + stage.legs[k].from.ration_ml)
      and split.refill_ml == max(split.reading.water_ml - brought, 0)
  }
}

// A top-up comes only as a rest ends, on a leg that asks for it. It fills the bottles back up as
// far as the rest of the ration goes, and never lowers them or takes them past the leg's water.
pub spec fn is_topped_up_as_asked(
  stage: Stage,
  plan: StagePlan,
  splits: [Split],
  steps: [Step],
) -> Bool {
  every k, split in splits {
    if split.top_up is some(top_up) {
      k < min(stage.legs.size, plan.legs.size)
        and plan.legs[k].tops_up
        and plan.legs[k].rest_minutes > 0
        and top_up.elapsed_ms == split.elapsed_ms + plan.legs[k].rest_minutes * 60_000
        and any step in steps {
          had_ml = step.reading.water_ml
          left_ml = stage.legs[k].from.ration_ml - split.refill_ml
          step.to_ms == top_up.elapsed_ms
            and had_ml <= top_up.reading.water_ml <= plan.legs[k].water_ml
            and top_up.reading.water_ml == min(plan.legs[k].water_ml, had_ml + left_ml)
            and top_up.reading.water_ml == had_ml + top_up.taken_ml
        }
    }
  }
}

// A top-up that's asked for is missed only if the day ends before its rest does, or if the runner
// is stopped on the rest's last step.
pub spec fn misses_no_top_up(
  stage: Stage,
  plan: StagePlan,
  splits: [Split],
  end_ms: Int,
  is_stopped: Bool,
) -> Bool {
  every k in 0..min(splits.size, plan.legs.size) {
    due_ms = splits[k].elapsed_ms + plan.legs[k].rest_minutes * 60_000
    if is_owed_a_top_up(stage, plan, splits, k) {
      end_ms < due_ms or (end_ms == due_ms and is_stopped)
    }
  }
}

pub spec fn is_owed_a_top_up(stage: Stage, plan: StagePlan, splits: [Split], leg: Int) -> Bool {
  0 <= leg < min(splits.size, min(stage.legs.size, plan.legs.size))
    and plan.legs[leg].tops_up
    and plan.legs[leg].rest_minutes > 0
    and splits[leg].top_up is none
}
