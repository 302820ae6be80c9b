// The account of the water at one checkpoint: what it gave, and what the runner went without.
//
// The runner can go without water in three ways. They can leave some of the ration, pour away what
// they brought, or spill the odd drops of a filling. A dry spell asks two questions about those.
// - `blame` asks whether a plan that wanted more would have got a millilitre more. Such a plan
//   would have kept the drops too, so they count.
// - `passed_up_ml` asks how much the runner chose not to carry. Nobody chooses to spill, and a
//   report's whole millilitres don't show it, so the drops don't count.

import ./bottles { Filling }
import ./plan { StagePlan }
import ./report { DryBecause, Reading, Split, Step }
import ./route { Stage }
import ./rules/timeline { brought_ml }
import ./units { Millilitres, micro }

pub data Visit {
  ration_ml: Millilitres,
  refill: Filling,
  // This is empty unless the runner has topped up. A top-up never pours any water away.
  top_up: Filling = Filling {},
  // What was passed up at the stage's checkpoints before this one.
  passed_up_earlier_ml: Int,
}

// The visit that follows these, just after its refill.
pub fn Visit.after(earlier: [Visit], ration_ml: Millilitres, refill: Filling) -> Visit {
  last = earlier.last() else return Visit { ration_ml, refill, passed_up_earlier_ml: 0 }
  Visit { ration_ml, refill, passed_up_earlier_ml: last.passed_up_earlier_ml + last.passed_up_ml() }
}

// The refill and the top-up share one ration.
pub fn Visit.left_ml(self) -> Int { @ration_ml - @refill.taken_ml - @top_up.taken_ml }

fn Visit.passed_up_ml(self) -> Int { @left_ml() + @refill.poured_away / micro }

// What a dry spell that begins after this visit is put down to.
pub fn Visit.blame(self) -> DryBecause {
  gone_without = @left_ml() * micro + @refill.poured_away + @refill.spilled + @top_up.spilled
  if gone_without >= micro { :plan } else { :ration }
}

// The visit as it stood during the rest.
pub fn Visit.before_top_up(self) -> Visit { Visit { ..self, top_up: Filling {} } }

// There's a visit for each split. It agrees with the split, and adds the drops that readings round
// off.
pub spec fn are_visits_of(
  visits: [Visit],
  stage: Stage,
  plan: StagePlan,
  start: Reading,
  splits: [Split],
  steps: [Step],
) -> Bool {
  visits.size == splits.size and every k, visit in visits {
    split = splits[k]
    poured_ml = max(brought_ml(start, steps, split.elapsed_ms) - split.reading.water_ml, 0)
    visit.ration_ml == (stage.legs.get(k)?.from else stage.finish).ration_ml
      and visit.refill.taken_ml == split.refill_ml
      and visit.top_up.taken_ml == (split.top_up?.taken_ml else 0)
      and visit.refill.poured_away / 1_000_000 == poured_ml
      // A refill spills only if it takes water, and a top-up only if it fills the bottles.
      and visit.refill.spilled < 1_000_000
      and (visit.refill.poured_away == 0 or visit.refill.spilled == 0)
      and (visit.top_up.spilled == 0
        or (k < plan.legs.size and split.top_up?.reading.water_ml == plan.legs[k].water_ml))
      // At the finish, the runner keeps all that there is.
      and (k < stage.legs.size or (visit.refill.taken_ml == visit.ration_ml and poured_ml == 0))
      and visit.passed_up_earlier_ml
        == if k == 0 {
          0
        } else {
          last = visits[k - 1]
          last.passed_up_earlier_ml
            + (last.ration_ml - last.refill.taken_ml - last.top_up.taken_ml)
            + last.refill.poured_away / 1_000_000
        }
  }
}
