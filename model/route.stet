// The race as the caller lays it out.

import ./heat { Weather }
import ./units { Millilitres, Minutes }

pub type Length = Int where 1 <= it <= 1_000_000
pub type Climb = Int where 0 <= it <= 10_000_000
pub type GroundCost = Int where 1 <= it <= 1000

// A stretch of one kind of ground.
pub data Segment {
  metres: Length,
  // Its total ascent, in millimetres. A descent costs the same as level ground.
  climb_mm: Climb,
  // The cost of this ground, where a firm track is 100 and soft dunes might be 160.
  ground_cost_percent: GroundCost,
}

pub data Checkpoint {
  name: Text,
  // The most water that a runner may take here.
  ration_ml: Millilitres,
}

// The way from one checkpoint to the next.
pub data Leg {
  // Where it begins. For a stage's first leg, that's the start line.
  from: Checkpoint,
  segments: List<Segment>,
} where not segments.is_empty(), "a leg needs a segment"

pub data Stage {
  name: Text,
  legs: List<Leg>,
  // Its ration has to last until the next stage starts.
  finish: Checkpoint,
  // A runner who hasn't finished this long after the start is out of the race.
  cutoff_minutes: Minutes,
  // When the next stage starts, counting from this one's start. It has to be later than the cutoff.
  // The last stage's is ignored.
  next_start_minutes: Minutes,
  // One entry for each hour from the start. They have to reach the next start, or on the last stage
  // the cutoff, and any beyond that change nothing.
  hourly_weather: List<Weather>,
}
  where not legs.is_empty(), "a stage needs a leg",
    cutoff_minutes <= hourly_weather.size * 60, "the weather has to last until the cutoff"
