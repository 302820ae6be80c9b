// What the runner means to do.

import ./limits { MetresPerHour }
import ./rates { HourlyRate }
import ./units { Millilitres, Minutes }

pub data LegPlan {
  // How much water to have on filling up where the leg begins. Any more is poured away.
  water_ml: Millilitres,
  // How long to rest there after filling up.
  rest_minutes: Minutes,
  // A speed for each of the leg's segments, in metres an hour.
  speeds: List<MetresPerHour>,
}

pub data StagePlan {
  // One for each of the stage's legs.
  legs: List<LegPlan>,
  // Sipped steadily from the start to the finish, while there's water and room for it.
  drink_ml_per_hour: HourlyRate,
  // Names of foods, with a name for each portion. They're eaten on the course in this order, and
  // any that the finish comes before stay in the pack.
  snacks: List<Text> = [],
  // The time to the first snack, and from each to the next.
  snack_every_minutes: Minutes = 45,
  // Names of foods too. The first is due at the finish, and they're spread evenly over the camp.
  camp_meals: List<Text> = [],
}
