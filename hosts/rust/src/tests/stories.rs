//! What becomes of the demo's plans, and of small changes to them.

use super::{plan, report, run};
use crate::route::race;
use stet_stagerace::{DryBecause, Limit, MissedBecause, Outcome, Report};

#[test]
fn an_untroubled_plan_is_still_not_called_safe() {
    let steady = report("steady");
    assert_eq!(steady.outcome, Outcome::ReachedFinish);
    assert!(steady.stages.iter().all(|stage| stage.slowdowns.is_empty()));
    assert!(steady
        .notice
        .contains("can't tell you whether any plan is safe"));
}

#[test]
fn early_pace_and_pack_weight_catch_up_on_the_long_stage() {
    let steady = report("steady");
    for other in [report("eager"), report("heavy")] {
        assert!(other.stages[0].finish_ms.unwrap() <= steady.stages[0].finish_ms.unwrap());
        assert!(other.stages[3].finish_ms.unwrap() > steady.stages[3].finish_ms.unwrap());
        assert_eq!(other.stages[3].slowdowns[0].limit, Limit::Fuel);
    }
}

#[test]
fn half_the_food_runs_out() {
    let last = report("hungry").stages.pop().unwrap();
    assert!(last.splits[0].pack.iter().all(|food| food.left == 0));
    assert_eq!(last.end.eaten_kcal, last.start.eaten_kcal);
    assert_eq!(last.missed_food[0].because, MissedBecause::NoneLeft);
}

fn total_minutes(report: &Report) -> i64 {
    let times = report.stages.iter().map(|stage| stage.finish_ms.unwrap());
    (times.sum::<i64>() + 30_000) / 60_000
}

#[test]
fn the_plans_with_set_speeds_keep_their_times() {
    assert_eq!(
        ["steady", "eager", "heavy", "hungry"].map(|name| total_minutes(&report(name))),
        [46 * 60 + 7, 45 * 60 + 32, 47 * 60 + 33, 49 * 60 + 47]
    );
}

#[test]
fn effort_and_thirst_beat_the_steady_plan_but_empty_the_bottles() {
    let even = report("even");
    assert_eq!(total_minutes(&even), 44 * 60 + 16);
    assert!(total_minutes(&even) < total_minutes(&report("steady")));
    assert!(even.stages.iter().all(|stage| stage.slowdowns.is_empty()));

    let spells = even.stages[0].dry_spells.iter();
    let spells: Vec<_> = spells.map(|dry| (&*dry.checkpoint, dry.because)).collect();
    assert_eq!(
        spells,
        [("CP1", DryBecause::Plan), ("CP2", DryBecause::Ration)]
    );
}

#[test]
fn snacking_too_often_blocks_drinking() {
    let mut plan = plan("even");
    plan.stages[0].snacks = vec!["dates".into(); 50];
    plan.stages[0].snack_every_minutes = 5;
    let first = run(&race(), &plan).unwrap().stages.remove(0);
    assert!(first.food_blocked_drinking_ms > 60 * 60_000);
}

#[test]
fn a_top_up_after_sitting_out_the_heat_refills_as_far_as_the_ration_goes() {
    let sit_out = |ration_ml, tops_up| {
        let (mut race, mut plan) = (race(), plan("even"));
        race[3].legs[2].from.ration_ml = ration_ml;
        let leg = &mut plan.stages[3].legs[2];
        (leg.water_ml, leg.rest_minutes, leg.tops_up) = (3000, 180, tops_up);
        let long = run(&race, &plan).unwrap().stages.remove(3);
        let runs_dry = long.dry_spells.iter().any(|dry| dry.checkpoint == "CP2");
        (long.splits[2].clone(), runs_dry)
    };

    let (split, runs_dry) = sit_out(6000, false);
    assert!(split.top_up.is_none() && runs_dry);

    let (split, runs_dry) = sit_out(6000, true);
    let top_up = split.top_up.unwrap();
    assert_eq!(top_up.elapsed_ms, split.elapsed_ms + 180 * 60_000);
    assert!(top_up.reading.water_ml == 3000 && !runs_dry);

    let (split, runs_dry) = sit_out(3000, true);
    assert_eq!(split.refill_ml + split.top_up.unwrap().taken_ml, 3000);
    assert!(runs_dry);
}
