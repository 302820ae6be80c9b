//! The demo's own words. test/hosts.sh checks what it prints when it's run.

use super::{plan, report, run};
use crate::{print, route::race};

#[test]
fn no_more_to_be_had_stands_alone_only_if_nothing_was_passed_up() {
    let reason = |ration_ml| {
        let (mut race, mut plan) = (race(), plan("even"));
        race[0].legs[0].from.ration_ml = ration_ml;
        race[0].legs[1].from.ration_ml = 0;
        plan.stages[0].legs[0].water_ml = 700;
        let spells = run(&race, &plan).unwrap().stages.remove(0).dry_spells;
        print::why_dry(spells.iter().find(|dry| dry.checkpoint == "CP1").unwrap())
    };
    assert_eq!(reason(700), "no more to be had");
    assert_eq!(
        reason(3000),
        "no more to be had there, with 2300 ml passed up earlier"
    );
}

#[test]
fn a_summary_line_tells_of_food_that_blocked_drinking_unless_there_was_none() {
    let mut first = report("even").stages.remove(0);
    let plain = "  Plains   6:03  began with 2000 kcal";
    assert_eq!(print::stage_line(&first), plain);

    first.food_blocked_drinking_ms = 21 * 60_000;
    assert_eq!(
        print::stage_line(&first),
        format!("{plain}  food blocked drinking for 21.0 min")
    );
}
