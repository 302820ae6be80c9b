// What the caller gets back. Times and distances count from the start of their stage.

import ./limits { Condition, Limit, Pace }
import ./menu { MissedFood }
import ./pack { Pack }
import ./rules/deficits { follows_from }
import ./rules/eating { is_accounted_for, is_after_eating, is_fed_from_pack }
import ./runner { Runner }
import ./units { micro }

// How the imagined race ended. None of these says that a plan is safe.
pub type Outcome =
  | reached_finish
  | missed_cutoff
  // A strain reached its `stops_at`, on the course or in camp.
  | stopped(Limit)

// The runner at one moment. Its totals count from the start of the race, and are rounded down.
pub data Reading {
  condition: Condition,
  // Gear, food and water, including what's in the stomach.
  load_grams: Int,
  // What's in the bottles.
  water_ml: Int,
  water_taken_ml: Int,
  water_drunk_ml: Int,
  water_absorbed_ml: Int,
  water_lost_ml: Int,
  eaten_kcal: Int,
  absorbed_kcal: Int,
  burned_kcal: Int,
}

// Its condition, load and water are this runner's.
pub spec fn Reading.shows(self, runner: Runner) -> Bool {
  runner.is_in(@condition)
    and @load_grams == runner.carried() / 1_000_000
    and @water_ml == runner.bottles.water / 1_000_000
}

// The runner could have come from this reading, with nothing made up for free. It's `follows_from`
// without the later reading's rounding, so that the slack doesn't add up over many steps.
pub spec fn Reading.leads_to(self, runner: Runner) -> Bool {
  body = runner.body
  (@condition.water_deficit_ml + @water_absorbed_ml - @water_lost_ml - 1) * 1_000_000
      < body.water_deficit + body.water_absorbed - body.water_lost
    and (@absorbed_kcal - @condition.glycogen_kcal - 1) * 1_000_000
      < body.energy_absorbed - body.glycogen
    and @water_lost_ml * 1_000_000 <= body.water_lost
    and @water_absorbed_ml * 1_000_000 <= body.water_absorbed
    and @absorbed_kcal * 1_000_000 <= body.energy_absorbed
    and @burned_kcal * 1_000_000 <= body.burned
    and @water_drunk_ml * 1_000_000 <= runner.bottles.drunk
    and @eaten_kcal <= runner.pack.supplies.sum(supply => supply.eaten * supply.food.kcal)
}

pub fn Reading.of(runner: Runner) -> Reading {
  claim result.shows(runner) and result.leads_to(runner)
  claim every earlier: Reading {
    if earlier.leads_to(runner) { follows_from(earlier, result) }
  }

  claim is_accounted_for(result)
  claim is_after_eating(result, runner.pack.eaten(), runner.pack.packing())
  claim is_fed_from_pack(result, runner.pack.packing())

  Reading {
    condition: runner.condition(),
    load_grams: runner.load() / micro,
    water_ml: runner.bottles.water / micro,
    water_taken_ml: runner.bottles.taken_ml,
    water_drunk_ml: runner.bottles.drunk / micro,
    water_absorbed_ml: runner.body.water_absorbed / micro,
    water_lost_ml: runner.body.water_lost / micro,
    eaten_kcal: runner.pack.eaten_kcal(),
    absorbed_kcal: runner.body.energy_absorbed / micro,
    burned_kcal: runner.body.burned / micro,
  }
}

// What has become of one food since the start of the race.
pub data Portions { name: Text, eaten: Int, left: Int }

pub fn pack_contents(runner: Runner) -> List<Portions> {
  runner.pack.supplies.map(supply => Portions {
    name: supply.food.name,
    eaten: supply.eaten,
    left: supply.left(),
  })
}

// The bottles being filled again as a rest ends.
pub data TopUp {
  elapsed_ms: Int,
  // What was taken from the rest of the checkpoint's ration. It may be 0.
  taken_ml: Int,
  // The runner just after it.
  reading: Reading,
}

// An arrival at a checkpoint, with the bottles just refilled.
pub data Split {
  checkpoint: Text,
  metre: Int,
  elapsed_ms: Int,
  // What was taken from this checkpoint's ration on arrival.
  refill_ml: Int,
  // One for each of the plan's foods, in the same order.
  pack: List<Portions>,
  reading: Reading,
  // There's one if the leg's plan tops up, and has a rest that the runner came through.
  top_up: TopUp? = none,
}

pub spec fn Split.taken_ml(self) -> Int { @refill_ml + (@top_up?.taken_ml else 0) }

// The bottles were filled at this moment, on arrival or by the top-up.
pub spec fn Split.fills_at(self, ms: Int) -> Bool {
  @elapsed_ms == ms or (@top_up is some(top_up) and top_up.elapsed_ms == ms)
}

// The reading of the last filling here, as of this moment.
pub spec fn Split.reading_at(self, ms: Int) -> Reading {
  if @top_up is some(top_up) and top_up.elapsed_ms <= ms { top_up.reading } else { @reading }
}

// When the bottles were last filled here.
pub spec fn Split.filled_ms(self) -> Int { @top_up?.elapsed_ms else @elapsed_ms }

pub spec fn Split.has_left(self, name: Str) -> Bool {
  any portions in @pack { portions.name == name and portions.left > 0 }
}

// It was taken at this moment, of a runner with this pack.
pub spec fn Split.is_now(self, now_ms: Int, pack: Pack) -> Bool {
  @elapsed_ms == now_ms and every name: Text { @has_left(name) == pack.has_left(name) }
}

pub type Activity = running(Pace) | at_checkpoint | in_camp

// A minute of the race, or less where a segment or a rest ends partway through one.
pub data Step {
  from_ms: Int,
  to_ms: Int,
  from_metre: Int,
  to_metre: Int,
  activity: Activity,
  // The runner as the step ends.
  reading: Reading,
} where from_ms < to_ms

// An unbroken stretch in which one limit held the runner below the planned speed.
pub data Slowdown {
  limit: Limit,
  from_ms: Int,
  to_ms: Int,
  from_metre: Int,
  to_metre: Int,
  // How much longer the stretch took than it would have at the planned speed.
  lost_ms: Int,
} where from_ms < to_ms

pub type DryBecause =
  // Asking for more at the checkpoint would have given at least a millilitre more before the spell
  // began, counting any that was poured away or spilled.
  | plan
  // There was no more to be had. It's always so in camp.
  | ration

// Steps that began with less than a millilitre in the bottles. It lasts until the next checkpoint
// or top-up, even one that gives no water, or else until the next start or the end of the race.
pub data DrySpell {
  // The one that was last reached.
  checkpoint: Text,
  from_ms: Int,
  to_ms: Int,
  from_metre: Int,
  to_metre: Int,
  // What the body lost meanwhile.
  water_lost_ml: Int,
  // This speaks only of that checkpoint.
  because: DryBecause,
  // The water that was passed up at this stage's checkpoints before that one. It's what was left of
  // their rations after any top-up, and what was poured away there, but not spilled drops.
  passed_up_earlier_ml: Int,
} where from_ms < to_ms

pub data StageReport {
  name: Text,
  outcome: Outcome,
  // The time for the stage, if the runner got to its finish.
  finish_ms: Int?,
  // One for each checkpoint that was reached, beginning with the start line.
  splits: List<Split>,
  slowdowns: List<Slowdown>,
  dry_spells: List<DrySpell>,
  // How long food alone left no room to drink to thirst on the course, with water at hand.
  food_blocked_drinking_ms: Int,
  missed_food: List<MissedFood>,
  // The runner on coming to the start line.
  start: Reading,
  // The runner when the next stage starts, or the race ends.
  end: Reading,
  // All that happened in between, for charts.
  steps: List<Step>,
}

pub data Report {
  outcome: Outcome,
  // One for each stage that the runner started.
  stages: List<StageReport>,
  // Show this wherever the results are shown.
  notice: Text,
}
