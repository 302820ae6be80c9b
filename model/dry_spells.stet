// Gathers the steps that began with empty bottles into spells. What each is put down to, and the
// water that was passed up before it, come from the visit to its checkpoint.

import ./plan { StagePlan }
import ./report { DrySpell, Reading, Split, Step }
import ./route { Stage }
import ./rules/rations { is_filled_as_asked, is_topped_up_as_asked, is_within_rations }
import ./rules/running_dry {
  are_dry_steps, begins_dry, is_blamed_truly, passed_up_before, tells_what_was_passed_up,
}
import ./rules/timeline { brought_ml, ends_at, is_timeline }
import ./visit { Visit, are_visits_of }

// There's a visit for each split. Only the claims use `stage`, `plan` and `start`, which is the
// runner on coming to the start line.
pub fn find_dry_spells(
  stage: Stage,
  plan: StagePlan,
  start: Reading,
  splits: [Split],
  visits: [Visit],
  steps: [Step],
) -> List<DrySpell> {
  proved require is_timeline(splits, steps) and is_within_rations(splits, stage)
  proved require is_topped_up_as_asked(stage, plan, splits, steps)
  proved require is_filled_as_asked(stage, plan, start, splits, steps)
  proved require plan.legs.size == stage.legs.size
  proved require are_visits_of(visits, stage, plan, start, splits, steps)

  claim are_dry_steps(result, start, splits, steps)
  claim every spell in result { is_blamed_truly(spell, stage, plan, start, splits, steps) }
  claim every spell in result { tells_what_was_passed_up(spell, stage, start, splits, steps) }

  var spells = List<DrySpell>(), reached = 0
  for at, step in steps {
    invariant 0 <= reached <= splits.size and (reached == 0) == (at == 0)
    invariant every k, split in splits {
      (k < reached) == (split.elapsed_ms < ends_at(steps[..at]))
    }

    invariant every spell in spells { spell.to_ms <= ends_at(steps[..at]) }

    // So a spell that's added or lengthened keeps them in order.
    invariant every j in 0..spells.size {
      every i in 0..j { spells[i].to_ms <= spells[j].from_ms }
    }

    // The spells hold just the dry steps so far.
    invariant every i in 0..at {
      begins_dry(start, splits, steps, i) == any spell in spells {
        spell.from_ms <= steps[i].from_ms and steps[i].to_ms <= spell.to_ms
      }
    }

    invariant every spell in spells { is_blamed_truly(spell, stage, plan, start, splits, steps) }
    invariant every spell in spells { tells_what_was_passed_up(spell, stage, start, splits, steps) }
    invariant if at > 0 {
      visits[reached - 1].passed_up_earlier_ml
        == passed_up_before(reached - 1, stage, start, splits, steps)
    }

    if splits.get(reached)?.elapsed_ms == step.from_ms { reached += 1 }
    split = splits[reached - 1]
    filled = reading_of_filling(split, step.from_ms)
    before = filled else steps[at - 1].reading  // The first step follows the start line's refill.
    prove brought_ml(start, steps, step.from_ms)
      == (if at == 0 { start } else { steps[at - 1].reading }).water_ml
    prove begins_dry(start, splits, steps, at) == (before.water_ml < 1)
    prove visits[reached - 1].passed_up_earlier_ml
      == passed_up_before(reached - 1, stage, start, splits, steps)
    if before.water_ml > 0 { continue }

    water_lost_ml = step.reading.water_lost_ml - before.water_lost_ml
    if filled is none and spells.last()?.to_ms == step.from_ms {
      lengthen(edit spells[spells.size - 1], step, water_lost_ml)
    } else {
      spells.push(new_spell(split, visits[reached - 1], step, water_lost_ml))
    }
  }

  spells
}

// Returns the runner just after a refill or a top-up here, if there's one at this moment.
fn reading_of_filling(split: Split, ms: Int) -> read Reading? {
  if split.elapsed_ms == ms { return split.reading }
  if split.top_up is some(top_up) and top_up.elapsed_ms == ms { top_up.reading } else { none }
}

fn new_spell(split: Split, visit: Visit, step: Step, water_lost_ml: Int) -> DrySpell {
  is_top_up_to_come = split.top_up is some(top_up) and step.from_ms < top_up.elapsed_ms
  DrySpell {
    checkpoint: split.checkpoint,
    from_ms: step.from_ms,
    to_ms: step.to_ms,
    from_metre: step.from_metre,
    to_metre: step.to_metre,
    water_lost_ml,
    because: if is_top_up_to_come { visit.before_top_up().blame() } else { visit.blame() },
    passed_up_earlier_ml: visit.passed_up_earlier_ml,
  }
}

fn lengthen(edit spell: DrySpell, step: Step, water_lost_ml: Int) {
  spell.to_ms = step.to_ms
  spell.to_metre = step.to_metre
  spell.water_lost_ml += water_lost_ml
}
