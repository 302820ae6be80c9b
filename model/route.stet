// The race as the caller lays it out.

pub type Length = Int where 1 <= it <= 1_000_000
pub type Climb = Int where 0 <= it <= 10_000
pub type GroundCost = Int where 1 <= it <= 1000

// A stretch of one kind of ground.
pub data Segment {
  metres: Length,
  // Its total ascent. A descent costs the same as level ground.
  climb_metres: Climb,
  // The cost of this ground, where a firm track is 100 and soft dunes might be 160.
  ground_cost_percent: GroundCost,
}
