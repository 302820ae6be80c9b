// The whole race again, written as plainly as it can be, to compare reports with. It takes only the
// library's types. Don't share any code with the model, or one slip would change both.

import ../model/heat { Weather }
import ../model/limits { Condition, Limit, Pace }
import ../model/menu { MissedBecause, MissedFood }
import ../model/plan { LegPlan, Plan, StagePlan }
import ../model/rates { BodyRates, Tolerance }
import ../model/report {
  Activity, DryBecause, DrySpell, Outcome, Portions, Reading, Slowdown, Split, StageReport, Step,
  TopUp,
}
import ../model/route { Checkpoint, Segment, Stage }

const minute = 60_000
const hour = 3_600_000
const million = 1_000_000

// Masses are in millionths of a gram, and energy is in millionths of a kcal.
type Plain {
  rates: BodyRates,
  plan: Plan,
  eaten: List<Int>,
  glycogen: Int,
  heat: Int = 0,
  deficit: Int = 0,
  bottles: Int = 0,
  gut_water: Int = 0,
  gut_solids: Int = 0,
  gut_carbs: Int = 0,
  gut_fat: Int = 0,

  taken_ml: Int = 0,
  drunk: Int = 0,
  water_absorbed: Int = 0,
  lost: Int = 0,
  absorbed: Int = 0,
  burned: Int = 0,
}

// `position` is in 3,600,000ths of a metre, and `menu` has names and the times that they're due.
type Log {
  report: StageReport,
  now: Int = 0,
  position: Int = 0,
  menu: List<(Text, Int)> = [],
  lost_ns: Int = 0,
  // The dry spell that's under way, with the water lost before it, and what the next is put down
  // to.
  dry: (DrySpell, Int)? = none,
  dry_because: DryBecause = :ration,
  // For each checkpoint so far, what's been left of its ration or poured away there.
  passed_up_ml: List<Int> = [],
}

type Over { outcome: Outcome }

pub fn plain_stages(race: [Stage], rates: BodyRates, plan: Plan) -> List<StageReport> {
  eaten = List.filled(plan.foods.size, 0)
  var runner = Plain { rates, plan, eaten, glycogen: rates.glycogen_kcal * million }
  var days = List<StageReport>()
  for at, stage in race {
    start = runner.reading()
    var log = Log {
      report: StageReport {
        name: stage.name,
        outcome: :reached_finish,
        finish_ms: none,
        splits: [],
        slowdowns: [],
        dry_spells: [],
        food_blocked_drinking_ms: 0,
        missed_food: [],
        start,
        end: start,
        steps: [],
      },
    }

    {
      runner.run(edit log, stage, plan.stages[at])
      if at + 1 < race.size { runner.camp(edit log, stage, plan.stages[at]) }
    } catch over {
      log.report.outcome = over.outcome
    }

    runner.clear_menu(edit log)
    runner.end_dry_spell(edit log)
    log.report.end = runner.reading()
    days.push(log.report)
    if log.report.outcome is not :reached_finish { break }
  }

  days
}

fn Plain.run(edit self, edit log: Log, stage: Stage, plan: StagePlan) {
  for at, name in plan.snacks {
    log.menu.push((name, (at + 1) * plan.snack_every_minutes * minute))
  }

  // How far the last step went beyond its segment, and the speed that was planned for it.
  var beyond = 0, beyond_speed = 1
  for at, leg in stage.legs {
    most = @bottles + leg.from.ration_ml * million
    @refill(edit log, leg.from, plan.legs[at].water_ml)
    gone_without = most - @bottles
    leaves_at = log.now + plan.legs[at].rest_minutes * minute
    while log.now < leaves_at {
      ms = min(leaves_at - log.now, minute - log.now % minute)
      weather = @prepare(edit log, stage, plan, ms)
      @live(edit log, :at_checkpoint, weather, ms, work: 0, reached: log.position)
    }

    if plan.legs[at].tops_up and plan.legs[at].rest_minutes != 0 {
      @top_up(edit log, leg.from, plan.legs[at].water_ml, gone_without)
    }

    for part, segment in leg.segments {
      goal = log.position + segment.metres * hour
      log.position += (beyond * @aim(plan.legs[at], part, segment)).ceil_div(beyond_speed)
      while log.position < goal {
        cost = @cost(segment)
        pace = @pace(cost, @aim(plan.legs[at], part, segment))
        var ms = minute - log.now % minute
        if log.position + pace.speed * ms > goal { ms = (goal - log.position).ceil_div(pace.speed) }
        weather = @prepare(edit log, stage, plan, ms)
        reached = min(log.position + pace.speed * ms, goal)
        beyond = log.position + pace.speed * ms - reached
        beyond_speed = pace.planned_speed
        @live(edit log, :running(pace), weather, ms, work: cost * pace.speed, reached)
      }
    }
  }

  @refill(edit log, stage.finish, none)
  log.report.finish_ms = log.now
}

fn Plain.prepare(edit self, edit log: Log, stage: Stage, plan: StagePlan, ms: Int) -> Weather {
  if log.now >= stage.cutoff_minutes * minute { fail Over { outcome: :missed_cutoff } }
  @check_bottles(edit log)
  @eat(edit log)
  if plan.drinking is :ml_per_hour(rate) {
    @drink(rate * million * ms / hour)
  } else {
    is_full = @gut_solids >= max(@rates.stomach_ml.slows_at * million, 1)
    if is_full and min(@bottles, @deficit - @gut_water) >= million {
      log.report.food_blocked_drinking_ms += ms
    }

    below_slowing = @rates.stomach_ml.slows_at * million - @gut_water - @gut_solids
    if @deficit > @gut_water and below_slowing > 0 {
      @drink(min(@deficit - @gut_water, below_slowing))
    }
  }

  stage.hourly_weather[log.now / hour]
}

fn Plain.camp(edit self, edit log: Log, stage: Stage, plan: StagePlan) {
  @clear_menu(edit log)
  morning = stage.next_start_minutes * minute
  for at, name in plan.camp_meals {
    log.menu.push((name, log.now + at * ((morning - log.now) / plan.camp_meals.size)))
  }

  while log.now < morning {
    ms = minute - log.now % minute
    @check_bottles(edit log)
    @eat(edit log)
    @drink(min(max(@deficit - @gut_water, 0), @rates.gut_ml_per_hour * million * ms / hour))
    shade = Weather { ..stage.hourly_weather[log.now / hour], sun_watts: 0 }
    @live(edit log, :in_camp, shade, ms, work: 0, reached: log.position)
  }
}

fn Plain.refill(edit self, edit log: Log, checkpoint: Checkpoint, wanted_ml: Int?) {
  @end_dry_spell(edit log)
  most = @bottles + checkpoint.ration_ml * million

  var refill_ml = checkpoint.ration_ml
  if wanted_ml is some(ml) {
    refill_ml = (ml - @bottles / million).clamp(0, checkpoint.ration_ml)
  }

  @taken_ml += refill_ml
  @bottles += refill_ml * million
  poured = if wanted_ml is some(ml) { max(@bottles - ml * million, 0) } else { 0 }
  @bottles -= poured
  log.passed_up_ml.push(checkpoint.ration_ml - refill_ml + poured / million)
  log.dry_because = if most - @bottles >= million { :plan } else { :ration }

  log.report.splits.push(Split {
    checkpoint: checkpoint.name,
    metre: log.position / hour,
    elapsed_ms: log.now,
    refill_ml,
    pack: List.filled_by(@eaten.size, at => Portions {
      name: @plan.foods[at].name,
      eaten: @eaten[at],
      left: Int(@plan.foods[at].portions) - @eaten[at],
    }),
    reading: @reading(),
  })
}

// `gone_without` is how much more the runner could have had on arrival.
fn Plain.top_up(
  edit self,
  edit log: Log,
  checkpoint: Checkpoint,
  wanted_ml: Int,
  gone_without: Int,
) {
  @end_dry_spell(edit log)
  edit split = log.report.splits[log.report.splits.size - 1]
  taken_ml = min(wanted_ml - @bottles / million, checkpoint.ration_ml - split.refill_ml)
  gained = min(taken_ml * million, wanted_ml * million - @bottles)
  @taken_ml += taken_ml
  @bottles += gained
  log.passed_up_ml[log.passed_up_ml.size - 1] -= taken_ml
  split.top_up = TopUp { elapsed_ms: log.now, taken_ml, reading: @reading() }
  log.dry_because = if gone_without - gained >= million { :plan } else { :ration }
}

fn Plain.check_bottles(self, edit log: Log) {
  if @bottles >= million or log.dry is not none { return }
  spell = DrySpell {
    checkpoint: log.report.splits[log.report.splits.size - 1].checkpoint,
    from_ms: log.now,
    to_ms: log.now + 1,
    from_metre: log.position / hour,
    to_metre: 0,
    water_lost_ml: 0,
    because: log.dry_because,
    passed_up_earlier_ml: log.passed_up_ml[..log.passed_up_ml.size - 1].sum(),
  }

  log.dry = (spell, @lost / million)
}

fn Plain.end_dry_spell(self, edit log: Log) {
  (spell, lost_before_ml) = log.dry.take() else return
  log.report.dry_spells.push(DrySpell {
    ..spell,
    to_ms: log.now,
    to_metre: log.position / hour,
    water_lost_ml: @lost / million - lost_before_ml,
  })
}

fn Plain.room(self) -> Int {
  @rates.stomach_ml.stops_at * million - @gut_water - @gut_solids
}

fn Plain.drink(edit self, wanted: Int) {
  sip = min(wanted, min(@bottles, @room()))
  @bottles -= sip
  @gut_water += sip
  @drunk += sip
}

fn Plain.eat(edit self, edit log: Log) {
  while log.menu.first() is some((name, due_ms)) and due_ms <= log.now {
    at = @plan.foods.find_where(food => food.name == name) else panic("the plan was checked")
    food = @plan.foods[at]
    if @eaten[at] == food.portions {
      log.report.missed_food.push(MissedFood { name, due_ms, because: :none_left })
    } else if food.grams * million <= @room() {
      @eaten[at] += 1
      @gut_solids += food.grams * million
      @gut_carbs += food.kcal * 10_000 * food.carb_percent
      @gut_fat += food.kcal * 10_000 * (100 - food.carb_percent)
    } else {
      return
    }

    _ = log.menu.remove(0)
  }
}

fn Plain.clear_menu(self, edit log: Log) {
  last_served = log.report.steps.last()?.from_ms else 0
  for (name, due_ms) in log.menu {
    if due_ms >= log.now { continue }
    at = @plan.foods.find_where(food => food.name == name) else panic("the plan was checked")
    var because = if due_ms <= last_served { MissedBecause.no_room } else { :no_time }
    if @eaten[at] == @plan.foods[at].portions { because = :none_left }
    log.report.missed_food.push(MissedFood { name, due_ms, because })
  }

  log.menu = []
}

fn Plain.cost(self, segment: Segment) -> Int {
  grams = @rates.grams + @reading().load_grams
  (grams * @rates.running_cost * segment.ground_cost_percent).ceil_div(100_000)
    + grams * @rates.climbing_cost * segment.climb_mm / segment.metres / 1000
}

// Searches for the speed, where the library divides.
fn Plain.aim(self, leg: LegPlan, part: Int, segment: Segment) -> Int {
  percent = leg.effort_percent else return leg.speeds[part]
  cost = @cost(segment)
  var speed = 1
  for stride in [10_000, 1000, 100, 10, 1] {
    while speed + stride <= leg.speeds[part]
        and (speed + stride) * cost <= @rates.max_work_kcal_per_hour * 10_000 * percent {
      speed += stride
    }
  }

  speed
}

fn tapered(work: Int, tolerance: Tolerance, level: Int) -> Int {
  span = tolerance.stops_at - tolerance.slows_at
  work * (tolerance.stops_at - level).clamp(0, span) / span
}

fn Plain.pace(self, cost: Int, planned_speed: Int) -> Pace {
  condition = @reading().condition
  full = @rates.max_work_kcal_per_hour * million
  on_fat = full / 100 * @rates.work_percent_on_fat
  low = @rates.low_glycogen_kcal
  allowances: List<(Limit, Int)> = [
    (:effort, full),
    (:heat, tapered(full, @rates.heat_millidegrees, condition.core_rise_millidegrees)),
    (:water, tapered(full, @rates.water_deficit_ml, condition.water_deficit_ml)),
    (:fuel, on_fat + (full - on_fat) * min(condition.glycogen_kcal, low) / low),
    (:stomach, tapered(full, @rates.stomach_ml, condition.stomach_ml)),
  ]

  (limit, work) = allowances.sorted_by(((_, work)) => work)[0]
  if planned_speed * cost <= work {
    return Pace { planned_speed, speed: planned_speed, limit: none }
  }

  Pace { planned_speed, speed: work / cost, limit }
}

fn Plain.live(
  edit self,
  edit log: Log,
  activity: Activity,
  weather: Weather,
  ms: Int,
  work: Int,
  reached: Int,
) {
  effort = work / 1000 / @rates.max_work_kcal_per_hour
  @burn(weather, ms, work, effort * effort)
  @digest(ms, effort * effort)

  reading = @reading()
  log.record(Step {
    from_ms: log.now,
    to_ms: log.now + ms,
    from_metre: log.position / hour,
    to_metre: reached / hour,
    activity,
    reading,
  })

  log.now += ms
  log.position = reached
  if reading.condition.core_rise_millidegrees >= @rates.heat_millidegrees.stops_at {
    fail Over { outcome: :stopped(:heat) }
  }

  if reading.condition.water_deficit_ml >= @rates.water_deficit_ml.stops_at {
    fail Over { outcome: :stopped(:water) }
  }
}

// `strain` is the square of the effort, in millionths.
fn Plain.burn(edit self, weather: Weather, ms: Int, work: Int, strain: Int) {
  burned = (@rates.resting_kcal_per_hour * million + work) * ms / hour
  easy_carbs = burned * @rates.carb_percent_at_rest / 100
  @glycogen = max(@glycogen - easy_carbs - (burned - easy_carbs) * strain / 1_000_000, 0)
  @burned += burned

  rise = @reading().condition.core_rise_millidegrees
  sweat = @rates.max_sweat_ml_per_hour * million * min(rise, 1500) / 1500 * ms / hour
  lost = sweat + @rates.resting_ml_per_hour * million * ms / hour
  @deficit += lost
  @lost += lost

  air = @rates.air_kcal_per_hour_per_degree * ((weather.celsius - 35) * 1000 - rise)
  sun = @rates.full_sun_kcal_per_hour * weather.sun_watts

  // The humidity of air at 35 °C with as much water in it, in hundredths of a percent.
  at_35 = min(100 * weather.humidity_percent * holds(weather.celsius) / holds(35), 10_000)
  evaporated = sweat - sweat * at_35 * at_35 / 100_000_000
  @heat = max(@heat + burned + (air + sun) * 1000 * ms / hour - evaporated * 580 / 1000, 0)
}

// The water in saturated air, in thousandths of a pascal.
fn holds(celsius: Int) -> Int {
  t = F64(celsius)
  (610_940.0 * (17.625 * t / (243.04 + t)).exp()).round().to_int() else panic("it's finite")
}

fn Plain.digest(edit self, ms: Int, strain: Int) {
  water = min(@gut_passes(@rates.gut_ml_per_hour, ms, strain), @gut_water)
  @gut_water -= water
  @water_absorbed += water
  @deficit = max(@deficit - water, 0)

  energy = @gut_passes(@rates.gut_kcal_per_hour, ms, strain)
  held = @gut_carbs + @gut_fat
  (share, whole) = if energy < held { (i128(energy), held) } else { (i128(1), 1) }
  (carbs, fat) = (Int(@gut_carbs * share / whole), Int(@gut_fat * share / whole))
  @gut_solids -= Int(@gut_solids * share / whole)
  @gut_carbs -= carbs
  @gut_fat -= fat
  @absorbed += carbs + fat
  @glycogen = min(@glycogen + carbs, @rates.glycogen_kcal * million)
}

fn Plain.gut_passes(self, per_hour: Int, ms: Int, strain: Int) -> Int {
  (per_hour * million - per_hour * (100 - @rates.gut_percent_flat_out) * strain / 100) * ms / hour
}

fn Log.record(edit self, step: Step) {
  @report.steps.push(step)
  :running(pace) = step.activity else return
  limit = pace.limit else return
  blamed_ms = @lost_ns / 1_000_000
  shortfall = (step.to_ms - step.from_ms) * (pace.planned_speed - pace.speed)
  @lost_ns += (shortfall * 1_000_000).ceil_div(pace.planned_speed)
  var slowdown = Slowdown {
    limit,
    from_ms: step.from_ms,
    to_ms: step.to_ms,
    from_metre: step.from_metre,
    to_metre: step.to_metre,
    lost_ms: @lost_ns / 1_000_000 - blamed_ms,
  }

  if @report.slowdowns.last() is some(last) and last.to_ms == step.from_ms and last.limit == limit {
    slowdown.from_ms = last.from_ms
    slowdown.from_metre = last.from_metre
    slowdown.lost_ms += last.lost_ms
    _ = @report.slowdowns.pop()
  }

  @report.slowdowns.push(slowdown)
}

fn Plain.reading(self) -> Reading {
  var pack_grams: Int = @plan.gear_grams, eaten_kcal = 0
  for at, food in @plan.foods {
    pack_grams += (Int(food.portions) - @eaten[at]) * food.grams
    eaten_kcal += @eaten[at] * food.kcal
  }

  Reading {
    condition: Condition {
      core_rise_millidegrees: @heat / (@rates.grams * 83 / 100),
      water_deficit_ml: @deficit / million,
      glycogen_kcal: @glycogen / million,
      stomach_ml: (@gut_water + @gut_solids) / million,
    },
    load_grams: pack_grams + (@bottles + @gut_water + @gut_solids) / million,
    water_ml: @bottles / million,
    water_taken_ml: @taken_ml,
    water_drunk_ml: @drunk / million,
    water_absorbed_ml: @water_absorbed / million,
    water_lost_ml: @lost / million,
    eaten_kcal,
    absorbed_kcal: @absorbed / million,
    burned_kcal: @burned / million,
  }
}
