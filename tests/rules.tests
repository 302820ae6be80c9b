// Audits generated races of every kind, and checks that they're varied enough to be worth it.

import ./audits { checkpoint_before }
import ./races { Race, Tactics, cramped_race, plausible_race }
import ../model/report { DryBecause }

const with_top_ups = Tactics.all.filter(tactics => tactics.tops_up)
const without_top_ups = Tactics.all.filter(tactics => not tactics.tops_up)

// A thorough run limits the work of each test, and plausible races are long enough to reach that
// limit. So they're spread over several tests, and joining those would draw fewer of them.

test "plausible races at set speeds keep the rules" (seed: u64) {
  _ = plausible_race(seed, :set_speeds).audit()
}

test "plausible races by effort and thirst keep the rules" (seed: u64) {
  _ = plausible_race(seed, :effort_and_thirst).audit()
}

test "plausible races with top-ups keep the rules" (seed: u64) {
  _ = plausible_race(seed, each(with_top_ups)).audit()
}

test "cramped races keep the rules" (seed: u64) {
  _ = cramped_race(seed, each(Tactics.all)).audit()
}

// That's where odd drops can decide a dry spell's blame.
test "races keep the rules with rations that their top-ups just use up" (seed: u64) {
  var race = plausible_race(seed, each(with_top_ups))
  for at, day in race.run().stages {
    for leg, split in day.splits {
      top_up = split.top_up else continue
      race.stages[at].legs[leg].from.ration_ml = split.refill_ml + top_up.taken_ml
    }
  }

  _ = race.audit()
}

test "without top-ups, a dry spell is the plan's just when asking for more gives more" (seed: u64) {
  _ = audit_by_asking_for_more(plausible_race(seed, each(without_top_ups)))
}

test "with top-ups, a dry spell is the plan's just when asking for more gives more" (seed: u64) {
  _ = audit_by_asking_for_more(plausible_race(seed, each(with_top_ups)))
}

// Runs the race again for each dry spell on the course, asking for more water at its checkpoint.
// Returns what the spells were put down to.
fn audit_by_asking_for_more(race: Race) -> List<DryBecause> {
  report = race.run()
  for at, day in report.stages {
    for spell in day.dry_spells {
      leg = checkpoint_before(spell, day)
      if leg == race.stages[at].legs.size {
        expect spell.because == :ration
        continue
      }

      // Later stages can't change the answer, and would only use up the test's time.
      var greedy = copy race
      greedy.stages.truncate(at + 1)
      greedy.plan.stages.truncate(at + 1)
      greedy.plan.stages[at].legs[leg].water_ml = 1_000_000
      most_ml = greedy.run().stages[at].splits[leg].reading.water_ml
      split = day.splits[leg]
      if split.top_up is some(top_up) and top_up.elapsed_ms <= spell.from_ms {
        // With full bottles and no ration left, it's down to drops that the readings don't show.
        got_ml = split.reading.water_ml + top_up.taken_ml
        is_full = top_up.reading.water_ml == race.plan.stages[at].legs[leg].water_ml
        if is_full and most_ml == got_ml { continue }
        expect (spell.because is :plan) == (most_ml > got_ml)
      } else {
        expect (spell.because is :plan) == (most_ml > split.reading.water_ml)
      }
    }
  }

  report.stages.flat_map(day => day.dry_spells.map(spell => spell.because))
}

// ---- What the generated races reach

test "the plausible races meet every limit, and finish as well as fail" {
  var limits = Set<Text>(), finishes = 0
  for seed in 0..40 {
    report = plausible_race(u64(seed), :set_speeds).audit()
    if report.outcome is :reached_finish { finishes += 1 }
    for slowdown in report.stages.flat_map(day => day.slowdowns) { limits.add(slowdown.limit.name) }
  }

  expect limits.size == 5 and 0 < finishes < 40
}

test "the plausible races run dry for both reasons" {
  var reasons = List<DryBecause>()
  for seed in 0..10 {
    tactics = [Tactics.effort_and_thirst, :set_speeds][seed % 2]
    reasons += audit_by_asking_for_more(plausible_race(u64(seed), tactics))
  }

  expect reasons.has(:plan) and reasons.has(:ration)
}

test "the plausible races run dry before and after a top-up, for both reasons" {
  var seen = Set<Text>()
  for seed in 0..40 {
    tactics = [Tactics.effort_and_thirst_with_top_ups, :set_speeds_with_top_ups][seed % 2]
    for day in plausible_race(u64(seed), tactics).run().stages {
      for spell in day.dry_spells {
        top_up = day.splits[checkpoint_before(spell, day)].top_up else continue
        side = if spell.from_ms < top_up.elapsed_ms { "before" } else { "after" }
        seen.add("{spell.because} {side}")
      }
    }
  }

  expect seen.keys().sorted() == ["plan after", "plan before", "ration after", "ration before"]
}

test "the cramped races end in every way, and miss food for every reason" {
  var seen = Set<Text>()
  for seed in 0..300 {
    for day in cramped_race(u64(seed), :set_speeds).audit().stages {
      seen.add(
        "{day.outcome}, {if day.finish_ms is none { "short of" } else { "past" }} the finish"
      )
      for food in day.missed_food { seen.add(food.because.name) }
    }
  }

  expect seen.keys().sorted() == [
    "missed_cutoff, short of the finish",
    "no_room",
    "no_time",
    "none_left",
    "reached_finish, past the finish",
    "stopped(heat), past the finish",
    "stopped(heat), short of the finish",
    "stopped(water), past the finish",
    "stopped(water), short of the finish",
  ]
}
