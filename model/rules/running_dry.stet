// What a report says of empty bottles: **Dry spells.**

import ../plan { StagePlan }
import ../report { DryBecause, DrySpell, Reading, Split, StageReport, Step }
import ../route { Stage }
import ./timeline { brought_ml, ends_at }

// **Dry spells.** Each one is reported, with a true cause and all the water passed up before it.
pub spec fn tells_of_dry_spells(day: StageReport, stage: Stage, plan: StagePlan) -> Bool {
  opaque
  are_dry_steps(day.dry_spells, day.start, day.splits, day.steps)
    and every spell in day.dry_spells {
      is_blamed_truly(spell, stage, plan, day.start, day.splits, day.steps)
        and tells_what_was_passed_up(spell, stage, day.start, day.splits, day.steps)
    }
}

// The spells are in order, and hold just the steps that began with empty bottles.
pub spec fn are_dry_steps(
  spells: [DrySpell],
  start: Reading,
  splits: [Split],
  steps: [Step],
) -> Bool {
  (every j in 0..spells.size {
    every i in 0..j { spells[i].to_ms <= spells[j].from_ms }
  })
    and (every spell in spells { spell.to_ms <= ends_at(steps) })
    and every i, step in steps {
      begins_dry(start, splits, steps, i)
        == any spell in spells { spell.from_ms <= step.from_ms and step.to_ms <= spell.to_ms }
    }
}

// Step `i` began with less than a millilitre in the bottles, after any refill or top-up.
pub spec fn begins_dry(start: Reading, splits: [Split], steps: [Step], i: Int) -> Bool {
  step = steps.get(i) else return false
  (any split in splits {
    split.fills_at(step.from_ms) and split.reading_at(step.from_ms).water_ml < 1
  })
    or ((every split in splits { not split.fills_at(step.from_ms) })
      and brought_ml(start, steps, step.from_ms) < 1)
}

// The spell lies between the checkpoint that it names and the next, and on one side of any top-up.
// It's put down to the plan just if the runner could by then have had a millilitre more there.
pub spec fn is_blamed_truly(
  spell: DrySpell,
  stage: Stage,
  plan: StagePlan,
  start: Reading,
  splits: [Split],
  steps: [Step],
) -> Bool {
  any k, split in splits {
    brought = brought_ml(start, steps, split.elapsed_ms)
    split.checkpoint == spell.checkpoint
      and split.elapsed_ms <= spell.from_ms
      and (k + 1 == splits.size or spell.to_ms <= splits[k + 1].elapsed_ms)
      and if split.top_up is some(top_up) and top_up.elapsed_ms < spell.to_ms {
        top_up.elapsed_ms <= spell.from_ms
          and is_blamed_after_top_up(spell.because, stage, plan, k, split, brought)
      } else {
        (spell.because is :plan) == asks_too_little(stage, plan, k, brought)
      }
  }
}

// A refill `is_filled_as_asked`, so this is just when asking for more would have given more.
spec fn asks_too_little(stage: Stage, plan: StagePlan, leg: Int, brought_ml: Int) -> Bool {
  0 <= leg < min(stage.legs.size, plan.legs.size)
    and plan.legs[leg].water_ml + 1 <= brought_ml + stage.legs[leg].from.ration_ml
}

// If a top-up just fills the bottles with the last of the ration, the blame turns on spilled drops,
// which a report doesn't show. This leaves that one case open.
spec fn is_blamed_after_top_up(
  because: DryBecause,
  stage: Stage,
  plan: StagePlan,
  leg: Int,
  split: Split,
  brought_ml: Int,
) -> Bool {
  top_up = split.top_up else return false
  if not (0 <= leg < min(stage.legs.size, plan.legs.size)) { return false }

  got_ml = split.reading.water_ml + top_up.taken_ml
  if got_ml + 1 <= brought_ml + stage.legs[leg].from.ration_ml { return because is :plan }
  because is :ration or top_up.reading.water_ml == plan.legs[leg].water_ml
}

// The spell gives all that the runner could have had at the checkpoints before the last one that
// they reached, and didn't.
pub spec fn tells_what_was_passed_up(
  spell: DrySpell,
  stage: Stage,
  start: Reading,
  splits: [Split],
  steps: [Step],
) -> Bool {
  opaque
  any k, split in splits {
    split.elapsed_ms <= spell.from_ms
      and (k + 1 == splits.size or spell.from_ms < splits[k + 1].elapsed_ms)
      and spell.passed_up_earlier_ml == passed_up_before(k, stage, start, splits, steps)
  }
}

pub spec fn passed_up_before(
  checkpoint: Int,
  stage: Stage,
  start: Reading,
  splits: [Split],
  steps: [Step],
) -> Int {
  range_list(0, checkpoint).sum(k => passed_up_at(k, stage, start, splits, steps))
}

// What was brought to a leg's checkpoint and its ration, less what went into the bottles there.
// Readings are rounded down, which leaves out the odd drops.
spec fn passed_up_at(
  leg: Int,
  stage: Stage,
  start: Reading,
  splits: [Split],
  steps: [Step],
) -> Int {
  opaque
  if not (0 <= leg < min(splits.size, stage.legs.size)) { return 0 }
  split = splits[leg]
  brought_ml(start, steps, split.elapsed_ms)
    + stage.legs[leg].from.ration_ml
    - (split.reading.water_ml + (split.top_up?.taken_ml else 0))
}
