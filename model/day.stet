// Steps a runner through one stage, and the camp that follows it.

import ./dry_spells { find_dry_spells }
import ./heat { Weather }
import ./laws { is_planned_speed, is_weather_at, is_within_a_minute }
import ./limits { Limit, MetresPerHour, choose_pace, speed_at_effort, stopping_limit }
import ./menu { Menu, due_by }
import ./plan { LegPlan, StagePlan }
import ./report { Activity, Outcome, Reading, Split, StageReport, Step, TopUp, pack_contents }
import ./route { Checkpoint, Stage }
import ./rules/deficits { carries_deficits_between, carries_its_deficits, follows_from }
import ./rules/drinking { counts_food_in_the_way, drinks_as_planned }
import ./rules/eating {
  eats_only_from_pack, goes_through_the_stomach, has_true_reasons, is_accounted_for,
  is_fed_from_pack, matches_packing, meals_due, portions_due,
}
import ./rules/endings { ends_on_time, finishes_truly, has_night, is_short_of_stopping }
import ./rules/pacing { is_all_paced, is_paced, names_its_slowdowns }
import ./rules/rations {
  is_filled_as_asked, is_owed_a_top_up, is_topped_up_as_asked, is_within_rations, keeps_to_rations,
  misses_no_top_up,
}
import ./rules/running_dry { tells_of_dry_spells }
import ./rules/timeline { brought_ml, ends_at, is_timeline, metres_to, metres_to_leg }
import ./runner { Runner }
import ./slowdowns { find_slowdowns }
import ./units { Millicalories, Millilitres, Minutes, StepMs, hour_ms, in_step, micro, minute_ms }
import ./visit { Visit, are_visits_of }

// Distance is kept in parts this small so that a speed is also the distance gone in a millisecond,
// and no step has to round it.
const parts_per_metre = hour_ms

// A step lasts whole milliseconds, so the one that ends a segment runs a little past its end. The
// next segment is credited with that, or each one would make the runner later than they planned.
type Overrun { parts: Size = 0, planned_speed: MetresPerHour = 1 } where parts < planned_speed

// Returns the distance that's worth as much of the plan's time at another speed. It's rounded up,
// so that a plan that just meets the cutoff never misses it.
fn Overrun.head_start(self, planned_speed: MetresPerHour) -> Int {
  claim 0 <= result <= planned_speed

  (@parts * planned_speed).ceil_div(@planned_speed)
}

type Day {
  stage: Stage,
  plan: StagePlan,
  runner: Runner,
  start: Reading,
  menu: Menu = Menu(),
  now_ms: Size = 0,
  distance: Int = 0,
  overrun: Overrun = Overrun {},
  finish_ms: Int? = none,
  splits: List<Split> = [],
  // For each split, the account of its checkpoint's water.
  visits: List<Visit> = [],
  steps: List<Step> = [],
  food_blocked_drinking_ms: Int = 0,
}
  // What the methods leave alone.
  claim every method {
    @stage == old @stage and @plan == old @plan and @start == old @start
  }
  claim every method {
    @runner.pack.packing() == (old @runner).pack.packing() and @runner.rates == old @runner.rates
  }
  claim every method except [run, check_in, run_leg, top_up] {
    @splits == old @splits and @visits == old @visits
  }
  claim every method except [run] { @finish_ms == old @finish_ms }
  // Time only goes forward, and splits and steps are recorded in order.
  claim every method { @now_ms >= old @now_ms }
  claim @now_ms == ends_at(@steps)
  claim every step in @steps { step.from_ms < @now_ms }
  claim every split in @splits {
    split.elapsed_ms <= @splits[@splits.size - 1].elapsed_ms
      and split.elapsed_ms <= split.filled_ms() <= @now_ms
  }
  claim if @splits.size > 0 { @splits[0].elapsed_ms == 0 } else { @now_ms == 0 }
  // **Stomach first,** and **only what's packed.**
  claim every split in @splits {
    is_accounted_for(split.reading) and matches_packing(split, @runner.pack.packing())
  }
  claim every step in @steps {
    is_accounted_for(step.reading) and is_fed_from_pack(step.reading, @runner.pack.packing())
  }
  claim every split in @splits {
    if split.top_up is some(top_up) {
      is_accounted_for(top_up.reading) and is_fed_from_pack(top_up.reading, @runner.pack.packing())
    }
  }
  // **Rations.**
  claim @runner.bottles.taken_ml == @start.water_taken_ml + @splits.sum(split => split.taken_ml())
  claim is_filled_as_asked(@stage, @plan, @start, @splits, @steps)
  claim is_topped_up_as_asked(@stage, @plan, @splits, @steps)
  // **Dry spells.**
  claim is_timeline(@splits, @steps)
  claim are_visits_of(@visits, @stage, @plan, @start, @splits, @steps)
  // **Food in the way.** It only counts on the course, and is never taken back.
  claim every method { @food_blocked_drinking_ms >= old @food_blocked_drinking_ms }
  claim every method except [run, run_leg, rest, run_segment, step_on_course] {
    @food_blocked_drinking_ms == old @food_blocked_drinking_ms
  }
  // **Named slowdowns.**
  claim is_all_paced(@splits, @steps, @stage, @plan, @runner.rates)
  // **No fresh start.**
  claim @start.leads_to(@runner)
  claim every split in @splits {
    follows_from(@start, split.reading) and split.reading.leads_to(@runner)
  }
  claim every split in @splits {
    if split.top_up is some(top_up) {
      follows_from(@start, top_up.reading) and top_up.reading.leads_to(@runner)
    }
  }
  claim every step in @steps {
    follows_from(@start, step.reading) and step.reading.leads_to(@runner)
  }
  claim carries_deficits_between(@steps)
  // Nobody goes on past a level that ends the race, or stays on the course past the cutoff.
  claim every method {
    if succeeds and is_short_of_stopping(old @steps, @runner.rates) {
      is_short_of_stopping(@steps, @runner.rates)
    }
  }
  claim every method except [run, camp, step] {
    @now_ms <= max(old @now_ms, @stage.cutoff_minutes * minute_ms)
  }
  // No portion goes astray. The two exceptions set a menu, and have claims of their own.
  claim every method except [run, camp] {
    every end_ms: Int {
      if end_ms >= @now_ms { @portions_by(end_ms) == (old self).portions_by(end_ms) }
    }
  }
  // **Missed food.**
  claim every method except [run, camp] {
    if (old self).is_true_on_course() { @is_true_on_course() }
  }

spec fn Day.is_true_on_course(self) -> Bool { @menu.is_true_on_course(@now_ms, @runner.pack) }

// The latest split lists the pack as it is now.
spec fn Day.has_just_checked_in(self) -> Bool {
  @splits.last() is some(split) and split.is_now(@now_ms, @runner.pack)
}

spec fn Day.is_true_in_camp(self) -> Bool {
  @splits.last() is some(finish)
    and @finish_ms == finish.elapsed_ms
    and @menu.is_true_in_camp(finish, @runner.pack)
}

// How many portions are eaten or missed, if the day ends at `end_ms`.
spec fn Day.portions_by(self, end_ms: Int) -> Int {
  @runner.pack.portions_eaten() + @menu.uneaten_by(end_ms)
}

// The reading that the next step follows.
spec fn Day.latest(self) -> Reading {
  if @splits.last() is some(split) and split.fills_at(@now_ms) { return split.reading_at(@now_ms) }
  @steps.last()?.reading else @start
}

// Between steps, the latest reading is still true of the runner.
spec fn Day.is_between_steps(self) -> Bool { @splits.size > 0 and @latest().shows(@runner) }

// No checkpoint has been reached at this moment yet, and the bottles are as the last step left
// them.
spec fn Day.is_arriving(self) -> Bool {
  (every split in @splits { split.filled_ms() < @now_ms })
    and brought_ml(@start, @steps, @now_ms) == @runner.bottles.water / 1_000_000
}

// The runner is at this leg's checkpoint, with no more than its water, and hasn't topped up.
spec fn Day.is_yet_to_top_up(self, leg: Int) -> Bool {
  0 <= leg == @splits.size - 1
    and @splits[leg].top_up is none
    and (leg >= @plan.legs.size or @runner.bottles.water <= @plan.legs[leg].water_ml * 1_000_000)
}

// The next step may be spent in this way.
spec fn Day.may_go(self, activity: Activity) -> Bool {
  @splits.size > 0
    and is_paced(activity, @distance / parts_per_metre, @latest(), @stage, @plan, @runner.rates)
}

// What ends a race early.
type Halt = missed_cutoff | stopped(Limit)

pub fn run_day(edit runner: Runner, stage: Stage, plan: StagePlan, has_camp: Bool) -> StageReport {
  proved require plan.legs.size == stage.legs.size
  proved require if has_camp { has_night(stage) }

  claim runner.pack.packing() == (old runner).pack.packing() and runner.rates == (old runner).rates
  claim result.start == Reading.of(old runner) and result.end == Reading.of(runner)

  // `simulate` passes these on.
  claim is_timeline(result.splits, result.steps)
  claim goes_through_the_stomach(result)
  claim eats_only_from_pack(result, runner.pack.packing())
  claim keeps_to_rations(result, stage, plan)
  claim tells_of_dry_spells(result, stage, plan)
  claim names_its_slowdowns(result, stage, plan, runner.rates)
  claim carries_its_deficits(result)
  claim ends_on_time(result, stage, has_camp)
  claim finishes_truly(result, stage, runner.rates)

  // **Missed food.** Each portion that fell due was eaten, or is reported as missed.
  claim runner.pack.portions_eaten() - (old runner).pack.portions_eaten() + result.missed_food.size
    == portions_due(stage, plan, has_camp, result.finish_ms, ends_at(result.steps))
  claim has_true_reasons(result, runner.pack)

  var day = Day { stage, plan, runner, start: Reading.of(runner) }
  var outcome = Outcome.reached_finish
  day.run(has_camp) catch halt {
    outcome = match halt {
      :missed_cutoff => :missed_cutoff
      :stopped(limit) => :stopped(limit)
    }
  }

  runner = day.runner
  dry_spells = find_dry_spells(stage, plan, day.start, day.splits, day.visits, day.steps)
  StageReport {
    name: stage.name,
    outcome,
    finish_ms: day.finish_ms,
    splits: day.splits,
    slowdowns: find_slowdowns(day.steps),
    dry_spells,
    food_blocked_drinking_ms: day.food_blocked_drinking_ms,
    missed_food: day.menu.missed_by(day.now_ms, runner.pack),
    start: day.start,
    end: Reading.of(runner),
    steps: day.steps,
  }
}

fn Day.run(edit self, has_camp: Bool) {
  require @splits.is_empty()
  proved require @now_ms == 0 and @distance == 0 and @finish_ms is none
  proved require if has_camp { has_night(@stage) }
  proved require @menu.uneaten_by(0) == 0 and @is_arriving()

  claim is_within_rations(@splits, @stage)
  claim misses_no_top_up(@stage, @plan, @splits, @now_ms, is_stopped: fails Halt.stopped(_))
  claim if succeeds {
    @splits.size == @stage.legs.size + 1
      and @finish_ms == @splits[@stage.legs.size].elapsed_ms
      and @splits[@stage.legs.size].elapsed_ms <= @stage.cutoff_minutes * minute_ms
  }

  // **Whole nights.** Only being stopped in camp cuts one short.
  claim if succeeds {
    @now_ms == if has_camp { @stage.next_start_minutes * minute_ms } else { @finish_ms }
  } else {
    @finish_ms is none or (has_camp and fails Halt.stopped(_))
  }

  claim @portions_by(@now_ms)
    == (old self).portions_by(0) + portions_due(@stage, @plan, has_camp, @finish_ms, @now_ms)

  claim if has_camp and @finish_ms is not none {
    @is_true_in_camp()
  } else {
    @is_true_on_course() and (@finish_ms is none or @has_just_checked_in())
  }

  @splits.reserve(@stage.legs.size + 1)
  @visits.reserve(@stage.legs.size + 1)

  snack_ms = @plan.snack_every_minutes * minute_ms
  @menu.schedule(@now_ms, @runner.pack, @plan.snacks, first_ms: snack_ms, every_ms: snack_ms)
  for at in 0..@stage.legs.size {
    invariant @distance == metres_to_leg(@stage, at) * parts_per_metre
    invariant @splits.size == at and is_within_rations(@splits, @stage)
    invariant @is_true_on_course() and @is_arriving()
    invariant @now_ms <= @stage.cutoff_minutes * minute_ms
    invariant every k in 0..at { not is_owed_a_top_up(@stage, @plan, @splits, k) }
    invariant every end_ms: Int {
      if end_ms >= @now_ms {
        @portions_by(end_ms)
          == (old self).portions_by(0) + due_by(end_ms, @plan.snacks.size, snack_ms, snack_ms)
      }
    }

    @check_in(@stage.legs[at].from, @plan.legs[at].water_ml)
    @run_leg(at)
  }

  @check_in(@stage.finish, none)
  @finish_ms = @now_ms
  if has_camp { @camp() }
}

fn Day.check_in(edit self, checkpoint: Checkpoint, wanted_ml: Millilitres?) {
  proved require @is_arriving() and is_within_rations(@splits, @stage)
  proved require @splits.size <= @stage.legs.size
  proved require @distance == metres_to_leg(@stage, @splits.size) * parts_per_metre
  proved require checkpoint == (@stage.legs.get(@splits.size)?.from else @stage.finish)
  proved require if @splits.size < min(@stage.legs.size, @plan.legs.size) {
    wanted_ml == @plan.legs[@splits.size].water_ml
  }

  proved require if @splits.size == @stage.legs.size { wanted_ml is none }

  claim @splits.size == (old @splits).size + 1 and is_within_rations(@splits, @stage)
  claim @is_between_steps() and @distance == old @distance
  claim @has_just_checked_in()

  metre = @metre()
  refill = @runner.fill_bottles(checkpoint.ration_ml, wanted_ml)
  @visits.push(Visit.after(@visits, checkpoint.ration_ml, refill))
  @splits.push(Split {
    checkpoint: checkpoint.name,
    metre,
    elapsed_ms: @now_ms,
    refill_ml: refill.taken_ml,
    pack: pack_contents(@runner),
    reading: Reading.of(@runner),
  })
}

fn Day.run_leg(edit self, leg: Size) {
  proved require leg < @stage.legs.size
  proved require @is_between_steps() and @distance == metres_to_leg(@stage, leg) * parts_per_metre
  proved require @is_yet_to_top_up(leg) and @splits[leg].elapsed_ms == @now_ms
  proved require is_within_rations(@splits, @stage)
  proved require every k in 0..leg { not is_owed_a_top_up(@stage, @plan, @splits, k) }

  claim @splits.size == (old @splits).size and is_within_rations(@splits, @stage)
  claim misses_no_top_up(@stage, @plan, @splits, @now_ms, is_stopped: fails Halt.stopped(_))
  claim if succeeds {
    every k in 0..=leg { not is_owed_a_top_up(@stage, @plan, @splits, k) }
  }

  claim if succeeds {
    @distance == metres_to_leg(@stage, leg + 1) * parts_per_metre and @is_arriving()
  }

  @rest(@plan.legs[leg].rest_minutes)
  if @plan.legs[leg].tops_up and @plan.legs[leg].rest_minutes > 0 { @top_up(leg) }
  for part in 0..@stage.legs[leg].segments.size {
    invariant @is_between_steps() and @distance == metres_to(@stage, leg, part) * parts_per_metre
    invariant part == 0 or @splits[leg].filled_ms() < @now_ms

    @run_segment(leg, part)
  }
}

fn Day.rest(edit self, minutes: Minutes) {
  proved require @is_between_steps()

  claim if succeeds { @is_between_steps() and @distance == old @distance }
  claim if succeeds {
    @now_ms == old @now_ms + minutes * minute_ms
      and @runner.bottles.water <= old @runner.bottles.water
  } else {
    @now_ms < old @now_ms + minutes * minute_ms
      or (@now_ms == old @now_ms + minutes * minute_ms and fails Halt.stopped(_))
  }

  until_ms = @now_ms + minutes * minute_ms
  while @now_ms < until_ms {
    @step_on_course(:at_checkpoint, @step_length(until_ms - @now_ms))
  }
}

// The checkpoint has one ration, so this gets only what the refill left of it.
fn Day.top_up(edit self, leg: Size) {
  proved require @is_between_steps() and @is_yet_to_top_up(leg)
  proved require leg < min(@stage.legs.size, @plan.legs.size)
    and @plan.legs[leg].tops_up
    and @plan.legs[leg].rest_minutes > 0
  proved require @now_ms == @splits[leg].elapsed_ms + @plan.legs[leg].rest_minutes * minute_ms
  proved require is_within_rations(@splits, @stage)

  claim @is_between_steps() and @distance == old @distance
  claim @splits.size == (old @splits).size and is_within_rations(@splits, @stage)
  claim @now_ms == old @now_ms
  claim every k in 0..@splits.size {
    (@splits[k].top_up is not none) == (k == leg or (old @splits)[k].top_up is not none)
  }

  // **Rations,** to the last drop.
  claim old @runner.bottles.water <= @runner.bottles.water <= @plan.legs[leg].water_ml * 1_000_000

  filling = @runner.fill_bottles(@visits[leg].left_ml(), @plan.legs[leg].water_ml)
  @visits[leg].top_up = filling
  @splits[leg].top_up = TopUp {
    elapsed_ms: @now_ms,
    taken_ml: filling.taken_ml,
    reading: Reading.of(@runner),
  }
}

fn Day.run_segment(edit self, leg: Size, part: Size) {
  proved require @is_between_steps() and @distance == metres_to(@stage, leg, part) * parts_per_metre

  claim if succeeds {
    @is_between_steps() and @distance == metres_to(@stage, leg, part + 1) * parts_per_metre
  }

  claim if succeeds { @now_ms > old @now_ms }

  segment = @stage.legs[leg].segments[part]
  head_start = @overrun.head_start(@planned_speed(leg, part))
  @distance += head_start
  var left = segment.metres * parts_per_metre - head_start
  while left > 0 {
    // A runner who's held at a standstill is still caught by the cutoff.
    decreases max(@stage.cutoff_minutes * minute_ms - @now_ms, 0)
    invariant @is_between_steps() and 0 <= left <= segment.metres * parts_per_metre
    invariant @distance + left == old @distance + segment.metres * parts_per_metre

    cost = @runner.cost_of(segment)
    planned_speed = @planned_speed(leg, part)
    pace = choose_pace(@runner.rates, @runner.condition(), cost, planned_speed)
    prove @may_go(:running(pace)) by {
      spec effort = @plan.legs[leg].effort_percent
      prove is_planned_speed(
        planned_speed,
        @plan.legs[leg].speeds[part],
        effort,
        @runner.rates,
        cost,
      )
      prove 0 <= @distance / parts_per_metre - metres_to(@stage, leg, part) < segment.metres
    }

    ms = @step_length(if pace.speed == 0 { minute_ms } else { left.ceil_div(pace.speed) })
    distance = min(pace.speed * ms, left)
    @step_on_course(:running(pace), ms, distance, work: cost * pace.speed)
    left -= distance
    @overrun = Overrun { parts: pace.speed * ms - distance, planned_speed }
  }
}

// With an effort, this changes from step to step as the load falls.
fn Day.planned_speed(self, leg: Size, part: Size) -> MetresPerHour {
  speed = @plan.legs[leg].speeds[part]
  percent = @plan.legs[leg].effort_percent else return speed
  cost = @runner.cost_of(@stage.legs[leg].segments[part])
  speed_at_effort(@runner.rates, percent, cost, top_speed: speed)
}

// The runner lies in the shade, and drinks to thirst as fast as the stomach can pass it on.
fn Day.camp(edit self) {
  proved require @finish_ms == @now_ms and @now_ms < @stage.next_start_minutes * minute_ms
  proved require @has_just_checked_in() and @is_true_on_course()

  claim if succeeds {
    @now_ms == @stage.next_start_minutes * minute_ms
  } else {
    fails Halt.stopped(_)
  }

  claim @portions_by(@now_ms)
    == (old self).portions_by(old @now_ms) + meals_due(@stage, @plan, old @now_ms, @now_ms)
  claim @is_true_in_camp()

  until_ms = @stage.next_start_minutes * minute_ms
  meal_ms = (until_ms - @now_ms) / max(@plan.camp_meals.size, 1)
  @menu.schedule(@now_ms, @runner.pack, @plan.camp_meals, first_ms: @now_ms, every_ms: meal_ms)
  while @now_ms < until_ms {
    invariant old @now_ms <= @now_ms <= until_ms and @is_true_in_camp()
    invariant every end_ms: Int {
      if end_ms >= @now_ms {
        @portions_by(end_ms)
          == (old self).portions_by(old @now_ms) + meals_due(@stage, @plan, old @now_ms, end_ms)
      }
    }

    ms = @step_length(until_ms - @now_ms)
    @menu.serve(edit @runner, @now_ms)
    @runner.drink(min(@runner.thirst(), in_step(@runner.rates.gut_ml_per_hour * micro, ms)))
    @step(:in_camp, ms, Weather { ..@weather(), sun_watts: 0 })
  }
}

// No step crosses a whole minute, so none straddles the cutoff or a change of weather.
fn Day.step_length(self, wanted_ms: Int) -> StepMs {
  min(wanted_ms, minute_ms - @now_ms % minute_ms)
}

fn Day.step_on_course(
  edit self,
  activity: Activity,
  ms: StepMs,
  distance: Int = 0,
  work: Millicalories = 0,
) {
  proved require is_within_a_minute(@now_ms, ms) and activity is not :in_camp
  proved require @may_go(activity)

  claim if succeeds {
    @is_between_steps()
      and @distance == old @distance + distance
      and @now_ms == old @now_ms + ms
      and @now_ms <= @stage.cutoff_minutes * minute_ms
      and @runner.bottles.water <= old @runner.bottles.water
  }

  claim if succeeds { drinks_as_planned(old @runner, @runner, @plan.drinking, ms) }

  // This goes for a step that ends the race too.
  claim counts_food_in_the_way(
    old @runner,
    @runner,
    @plan.drinking,
    passed_ms: @now_ms - old @now_ms,
    counted_ms: @food_blocked_drinking_ms - old @food_blocked_drinking_ms,
  )

  if @now_ms >= @stage.cutoff_minutes * minute_ms { fail Halt.missed_cutoff }

  @menu.serve(edit @runner, @now_ms)
  match @plan.drinking {
    :ml_per_hour(rate) => @runner.drink(in_step(rate * micro, ms))
    :to_thirst => {
      if @runner.is_too_full_of_food_to_drink() { @food_blocked_drinking_ms += ms }
      @runner.drink_to_thirst()
    }
  }

  @step(activity, ms, @weather(), distance, work)
}

fn Day.step(
  edit self,
  activity: Activity,
  ms: StepMs,
  weather: Weather,
  distance: Int = 0,
  work: Millicalories = 0,
) {
  // The whole step is spent in the weather of its own hour.
  proved require is_within_a_minute(@now_ms, ms)
  proved require is_weather_at(weather, @stage, @now_ms, is_shaded: activity is :in_camp)
  proved require @may_go(activity)

  claim @is_between_steps() and @distance == old @distance + distance

  (from_ms, from_metre) = (@now_ms, @metre())
  @runner.pass_time(work, weather, ms)
  @now_ms += ms
  @distance += distance

  to_metre = @distance / parts_per_metre
  reading = Reading.of(@runner)
  @steps.push(Step { from_ms, to_ms: @now_ms, from_metre, to_metre, activity, reading })

  if stopping_limit(@runner.rates, reading.condition) is some(limit) { fail Halt.stopped(limit) }
}

fn Day.metre(self) -> Int { @distance / parts_per_metre }
fn Day.weather(self) -> Weather { @stage.hourly_weather[@now_ms / hour_ms] }
