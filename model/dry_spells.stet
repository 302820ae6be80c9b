// Gathers the steps that began with empty bottles into spells, and says what each is put down to.

import ./plan { StagePlan }
import ./report { DryBecause, DrySpell, Reading, Split, Step }
import ./route { Stage }
import ./rules {
  are_dry_steps, asks_too_little, begins_dry, brought_ml, ends_at, forgone_ml,
  is_blamed_after_top_up, is_blamed_truly, is_filled_as_asked, is_timeline, is_topped_up_as_asked,
  is_wasted, is_within_rations, passed_up_before, tells_what_was_passed_up,
}
import ./units { Micrograms, micro }

// `start` is the runner on coming to the start line, and `wasted` has the water that was poured
// away or spilled at each split's checkpoint.
pub fn find_dry_spells(
  stage: Stage,
  plan: StagePlan,
  start: Reading,
  splits: [Split],
  wasted: [Micrograms],
  steps: [Step],
) -> List<DrySpell> {
  proved require is_timeline(splits, steps) and is_within_rations(splits, stage)
  proved require is_topped_up_as_asked(stage, plan, splits, steps)
  proved require is_filled_as_asked(stage, plan, start, splits, steps)
  proved require plan.legs.size == stage.legs.size
  proved require is_wasted(wasted, stage, plan, start, splits, steps)

  claim are_dry_steps(result, start, splits, steps)
  claim every spell in result { is_blamed_truly(spell, stage, plan, start, splits, steps) }
  claim every spell in result { tells_what_was_passed_up(spell, stage, start, splits, steps) }

  var spells = List<DrySpell>(), reached = 0, because = DryBecause.ration
  var passed_up_earlier_ml = 0, passed_up_here_ml = 0
  for at, step in steps {
    invariant 0 <= reached <= splits.size and (reached == 0) == (at == 0)
    invariant every k, split in splits {
      (k < reached) == (split.elapsed_ms < ends_at(steps[..at]))
    }

    invariant every spell in spells { spell.to_ms <= ends_at(steps[..at]) }

    // So a spell that's added or lengthened keeps them in order.
    invariant every j in 0..spells.size {
      every i in 0..j { spells[i].to_ms <= spells[j].from_ms }
    }

    invariant every i in 0..at {
      begins_dry(start, splits, steps, i) == any spell in spells {
        spell.from_ms <= steps[i].from_ms and steps[i].to_ms <= spell.to_ms
      }
    }

    invariant every spell in spells { is_blamed_truly(spell, stage, plan, start, splits, steps) }
    invariant if at > 0 {
      split = splits[reached - 1]
      brought = brought_ml(start, steps, split.elapsed_ms)
      if split.top_up is some(top_up) and top_up.elapsed_ms < ends_at(steps[..at]) {
        is_blamed_after_top_up(because, stage, plan, reached - 1, split, brought)
      } else {
        (because is :plan) == asks_too_little(stage, plan, reached - 1, brought)
      }
    }

    invariant every spell in spells { tells_what_was_passed_up(spell, stage, start, splits, steps) }
    invariant passed_up_earlier_ml == passed_up_before(reached - 1, stage, start, splits, steps)
    invariant passed_up_here_ml == forgone_ml(reached - 1, stage, start, splits, steps)

    arrival = if at == 0 { start } else { steps[at - 1].reading }
    prove arrival.water_ml == brought_ml(start, steps, step.from_ms)
    is_refilled = reached < splits.size and splits[reached].elapsed_ms == step.from_ms
    if is_refilled {
      because = blame(stage, plan, checkpoint: reached, brought_ml: arrival.water_ml)
      passed_up_earlier_ml += passed_up_here_ml
      passed_up_here_ml = passed_up(stage, reached, splits[reached], brought_ml: arrival.water_ml)
      reached += 1
    }

    split = splits[reached - 1]
    var before = if is_refilled { split.reading } else { arrival }, is_filled = is_refilled
    if split.top_up is some(top_up) and top_up.elapsed_ms == step.from_ms {
      left_ml = stage.legs[reached - 1].from.ration_ml - split.refill_ml - top_up.taken_ml
      because = if left_ml > 0 or wasted[reached - 1] >= micro { :plan } else { :ration }
      before = top_up.reading
      is_filled = true
    }

    if before.water_ml > 0 { continue }

    water_lost_ml = step.reading.water_lost_ml - before.water_lost_ml
    if not is_filled and spells.last()?.to_ms == step.from_ms {
      edit spell = spells[spells.size - 1]
      spell.to_ms = step.to_ms
      spell.to_metre = step.to_metre
      spell.water_lost_ml += water_lost_ml
    } else {
      spells.push(DrySpell {
        checkpoint: split.checkpoint,
        from_ms: step.from_ms,
        to_ms: step.to_ms,
        from_metre: step.from_metre,
        to_metre: step.to_metre,
        water_lost_ml,
        because,
        passed_up_earlier_ml,
      })
    }
  }

  spells
}

// Water that was brought counts as well as the ration, since the plan may have poured it away.
fn blame(stage: Stage, plan: StagePlan, checkpoint: Size, brought_ml: Int) -> DryBecause {
  // At the finish, the runner keeps all that there is.
  leg = stage.legs.get(checkpoint) else return :ration
  if brought_ml + leg.from.ration_ml > plan.legs[checkpoint].water_ml { :plan } else { :ration }
}

// What was left of a checkpoint's ration, and what was poured away there. This goes by whole
// millilitres, and not by `wasted`, where spilled drops could add up to one.
fn passed_up(stage: Stage, checkpoint: Size, split: Split, brought_ml: Int) -> Int {
  leg = stage.legs.get(checkpoint) else return 0
  poured_ml = max(brought_ml - split.reading.water_ml, 0)
  leg.from.ration_ml - split.refill_ml - (split.top_up?.taken_ml else 0) + poured_ml
}
