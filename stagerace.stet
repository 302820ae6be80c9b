// Steps an imagined desert runner's heat, stomach, water and fuel through a stage race.

import ./model/day { run_day }
import ./model/pack { Pack, Packing }
import ./model/plan { BadPlan, Plan, validate_nights }
import ./model/rates { BodyRates }
import ./model/report { Outcome, Reading, Report, StageReport }
import ./model/route { Stage }
import ./model/rules/deficits { carries_its_deficits, is_rested }
import ./model/rules/eating { eats_only_from_pack, goes_through_the_stomach }
import ./model/rules/endings { ends_on_time, finishes_truly, has_nights }
import ./model/rules/pacing { names_its_slowdowns }
import ./model/rules/rations { keeps_to_rations }
import ./model/rules/running_dry { tells_of_dry_spells }
import ./model/rules/timeline { is_timeline }
import ./model/runner { Runner }

const notice = "This is an imagined runner with assumed rates. It isn't medical advice, "
  + "and it can't tell you whether any plan is safe."

// Tries one plan on a race. The same arguments always give the same report.
export fn simulate(race: [Stage], rates: BodyRates, plan: Plan) -> Report fails BadPlan {
  claim terminates

  // No plan that fits the race is refused, so long as the race has its nights.
  claim succeeds == (plan.fits(race, rates) and has_nights(race))

  // Each day's steps and splits are in order of time.
  claim if succeeds {
    result.stages.size <= min(race.size, plan.stages.size)
      and every day in result.stages { is_timeline(day.splits, day.steps) }
  }

  // The race goes on until a stage isn't finished, and its outcome is that of the last stage.
  claim if succeeds {
    result.outcome == (result.stages.last()?.outcome else :reached_finish)
      and (result.outcome is not :reached_finish or result.stages.size == race.size)
      and every i in 1..result.stages.size { result.stages[i - 1].outcome is :reached_finish }
  }

  claim if succeeds {
    every i, day in result.stages { finishes_truly(day, race[i], rates) }
  }

  // From here on are the rules of NOTES.md that a report can show, in the same order.

  // **Stomach first.**
  claim if succeeds {
    every day in result.stages { goes_through_the_stomach(day) }
  }

  // **Only what's packed.**
  spec packing = Packing { gear_grams: plan.gear_grams, foods: plan.foods }
  claim if succeeds {
    every day in result.stages { eats_only_from_pack(day, packing) }
  }

  // **Rations.**
  claim if succeeds {
    every i, day in result.stages { keeps_to_rations(day, race[i], plan.stages[i]) }
  }

  // **Dry spells.**
  claim if succeeds {
    every i, day in result.stages { tells_of_dry_spells(day, race[i], plan.stages[i]) }
  }

  // **Named slowdowns,** and **within my effort.**
  claim if succeeds {
    every i, day in result.stages { names_its_slowdowns(day, race[i], plan.stages[i], rates) }
  }

  // **No fresh start,** after the first.
  claim if succeeds and result.stages.first() is some(day) { is_rested(day.start, rates) }
  claim if succeeds {
    (every day in result.stages { carries_its_deficits(day) })
      and every i in 1..result.stages.size { result.stages[i].start == result.stages[i - 1].end }
  }

  // **Whole nights.**
  claim if succeeds {
    every i, day in result.stages { ends_on_time(day, race[i], has_camp: i < race.size - 1) }
  }

  // **No medical verdict.** The words are written out again, so that a slip in `notice` is caught.
  claim if succeeds {
    result.notice
      == "This is an imagined runner with assumed rates. It isn't medical advice, "
        + "and it can't tell you whether any plan is safe."
  }

  plan.validate(race, rates)
  validate_nights(race)

  var runner = Runner(rates, Pack(plan.gear_grams, plan.foods))
  spec fresh = runner
  var stages = List<StageReport>(), outcome = Outcome.reached_finish
  for at, stage in race {
    invariant if stages.last() is some(last) { last.end == Reading.of(runner) }
    invariant if stages.first() is some(first) {
      is_rested(first.start, rates)
    } else {
      runner == fresh
    }

    invariant stages.size == at and runner.pack.packing() == packing and runner.rates == rates

    day = run_day(edit runner, stage, plan.stages[at], has_camp: at < race.size - 1)
    outcome = day.outcome
    stages.push(day)
    if outcome is not :reached_finish { break }
  }

  Report { outcome, stages, notice }
}
