// Gathers the steps that began with empty bottles into spells, and says what each is put down to.

import ./plan { StagePlan }
import ./report { DryBecause, DrySpell, Reading, Split, Step }
import ./route { Stage }

// `start` is the runner on coming to the start line.
pub fn find_dry_spells(
  stage: Stage,
  plan: StagePlan,
  start: Reading,
  splits: [Split],
  steps: [Step],
) -> List<DrySpell> {
  var spells = List<DrySpell>(), reached = 0, because = DryBecause.ration
  for at, step in steps {
    arrival = if at == 0 { start } else { steps[at - 1].reading }
    is_refilled = reached < splits.size and splits[reached].elapsed_ms == step.from_ms
    if is_refilled {
      because = blame(stage, plan, checkpoint: reached, brought_ml: arrival.water_ml)
      reached += 1
    }

    split = splits[reached - 1]
    before = if is_refilled { split.reading } else { arrival }
    if before.water_ml > 0 { continue }

    water_lost_ml = step.reading.water_lost_ml - before.water_lost_ml
    if not is_refilled and spells.last()?.to_ms == step.from_ms {
      edit spell = spells[spells.size - 1]
      spell.to_ms = step.to_ms
      spell.to_metre = step.to_metre
      spell.water_lost_ml += water_lost_ml
    } else {
      spells.push(DrySpell {
        checkpoint: split.checkpoint,
        from_ms: step.from_ms,
        to_ms: step.to_ms,
        from_metre: step.from_metre,
        to_metre: step.to_metre,
        water_lost_ml,
        because,
      })
    }
  }

  spells
}

// Water that was brought counts as well as the ration, since the plan may have poured it away.
fn blame(stage: Stage, plan: StagePlan, checkpoint: Size, brought_ml: Int) -> DryBecause {
  // At the finish, the runner keeps all that there is.
  leg = stage.legs.get(checkpoint) else return :ration
  if brought_ml + leg.from.ration_ml > plan.legs[checkpoint].water_ml { :plan } else { :ration }
}
