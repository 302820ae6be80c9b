// Where and when things happen in a stage. The other rules are stated in these terms.

import ../report { Reading, Split, Step }
import ../route { Stage }

// Each step begins as the one before ends, and checkpoints are reached between them, one at a time.
// A top-up comes between steps too, after its checkpoint is reached and before the next is.
pub spec fn is_timeline(splits: [Split], steps: [Step]) -> Bool {
  (every i, step in steps {
    step.from_ms == if i == 0 { 0 } else { steps[i - 1].to_ms }
  })
    and (every j in 0..steps.size {
      every i in 0..j { steps[i].to_ms <= steps[j].from_ms }
    })
    and (every j in 0..splits.size {
      every i in 0..j { splits[i].filled_ms() < splits[j].elapsed_ms }
    })
    and (every split in splits {
      if split.top_up is some(top_up) {
        split.elapsed_ms < top_up.elapsed_ms and every step in steps {
          top_up.elapsed_ms <= step.from_ms or step.to_ms <= top_up.elapsed_ms
        }
      }
    })
    and every split in splits {
      split.elapsed_ms >= 0 and every step in steps {
        split.elapsed_ms <= step.from_ms or step.to_ms <= split.elapsed_ms
      }
    }
}

// When the last of these steps ends.
pub spec fn ends_at(steps: [Step]) -> Int { steps.last()?.to_ms else 0 }

// What the runner had in the bottles on coming to this moment, before any refill or top-up.
pub spec fn brought_ml(start: Reading, steps: [Step], ms: Int) -> Int {
  opaque
  steps.first_where(step => step.to_ms == ms)?.reading.water_ml else start.water_ml
}

// How far it is to the beginning of a leg.
pub spec fn metres_to_leg(stage: Stage, leg: Int) -> Int {
  if not (0 <= leg <= stage.legs.size) { return 0 }
  stage.legs[..leg].sum(earlier => earlier.segments.sum(segment => segment.metres))
}

// How far it is to the beginning of one of its segments.
pub spec fn metres_to(stage: Stage, leg: Int, part: Int) -> Int {
  if not (0 <= leg < stage.legs.size and 0 <= part <= stage.legs[leg].segments.size) { return 0 }
  metres_to_leg(stage, leg) + stage.legs[leg].segments[..part].sum(segment => segment.metres)
}
