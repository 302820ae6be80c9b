use crate::{
    plans::plans,
    print,
    route::{race, track_cm},
};
use stet_stagerace::{
    simulate, stet, BadPlan, BodyRates, DryBecause, Limit, MissedBecause, Outcome, Plan, Report,
    Segment, Stage,
};

fn plan(name: &str) -> Plan {
    plans(&race())
        .into_iter()
        .find(|plan| plan.0 == name)
        .unwrap()
        .1
}

fn run(race: &[Stage], plan: &Plan) -> Result<Report, stet::Error<BadPlan>> {
    simulate(race, &BodyRates::default(), plan)
}

fn report(name: &str) -> Report {
    run(&race(), &plan(name)).unwrap()
}

#[test]
fn an_untroubled_plan_is_still_not_called_safe() {
    let steady = report("steady");
    assert_eq!(steady.outcome, Outcome::ReachedFinish);
    assert!(steady.stages.iter().all(|stage| stage.slowdowns.is_empty()));
    assert!(steady
        .notice
        .contains("can't tell you whether any plan is safe"));
}

#[test]
fn early_pace_and_pack_weight_catch_up_on_the_long_stage() {
    let steady = report("steady");
    for other in [report("eager"), report("heavy")] {
        assert!(other.stages[0].finish_ms.unwrap() <= steady.stages[0].finish_ms.unwrap());
        assert!(other.stages[3].finish_ms.unwrap() > steady.stages[3].finish_ms.unwrap());
        assert_eq!(other.stages[3].slowdowns[0].limit, Limit::Fuel);
    }
}

#[test]
fn half_the_food_runs_out() {
    let last = report("hungry").stages.pop().unwrap();
    assert!(last.splits[0].pack.iter().all(|food| food.left == 0));
    assert_eq!(last.end.eaten_kcal, last.start.eaten_kcal);
    assert_eq!(last.missed_food[0].because, MissedBecause::NoneLeft);
}

fn total_minutes(report: &Report) -> i64 {
    let times = report.stages.iter().map(|stage| stage.finish_ms.unwrap());
    (times.sum::<i64>() + 30_000) / 60_000
}

#[test]
fn the_plans_with_set_speeds_keep_their_times() {
    assert_eq!(
        ["steady", "eager", "heavy", "hungry"].map(|name| total_minutes(&report(name))),
        [46 * 60 + 7, 45 * 60 + 32, 47 * 60 + 33, 49 * 60 + 47]
    );
}

#[test]
fn effort_and_thirst_beat_the_steady_plan_but_empty_the_bottles() {
    let even = report("even");
    assert_eq!(total_minutes(&even), 44 * 60 + 16);
    assert!(total_minutes(&even) < total_minutes(&report("steady")));
    assert!(even.stages.iter().all(|stage| stage.slowdowns.is_empty()));

    let spells = even.stages[0].dry_spells.iter();
    let spells: Vec<_> = spells.map(|dry| (&*dry.checkpoint, dry.because)).collect();
    assert_eq!(
        spells,
        [("CP1", DryBecause::Plan), ("CP2", DryBecause::Ration)]
    );
}

#[test]
fn no_more_to_be_had_stands_alone_only_if_nothing_was_passed_up() {
    let reason = |ration_ml| {
        let (mut race, mut plan) = (race(), plan("even"));
        race[0].legs[0].from.ration_ml = ration_ml;
        race[0].legs[1].from.ration_ml = 0;
        plan.stages[0].legs[0].water_ml = 700;
        let spells = run(&race, &plan).unwrap().stages.remove(0).dry_spells;
        print::why_dry(spells.iter().find(|dry| dry.checkpoint == "CP1").unwrap())
    };
    assert_eq!(reason(700), "no more to be had");
    assert_eq!(
        reason(3000),
        "no more to be had there, with 2300 ml passed up earlier"
    );
}

#[test]
fn a_summary_line_tells_of_food_that_blocked_drinking_unless_there_was_none() {
    let mut first = report("even").stages.remove(0);
    let plain = "  Plains   6:03  began with 2000 kcal";
    assert_eq!(print::stage_line(&first), plain);

    first.food_blocked_drinking_ms = 21 * 60_000;
    assert_eq!(
        print::stage_line(&first),
        format!("{plain}  food blocked drinking for 21.0 min")
    );
}

#[test]
fn snacking_too_often_blocks_drinking() {
    let mut plan = plan("even");
    plan.stages[0].snacks = vec!["dates".into(); 50];
    plan.stages[0].snack_every_minutes = 5;
    let first = run(&race(), &plan).unwrap().stages.remove(0);
    assert!(first.food_blocked_drinking_ms > 60 * 60_000);
}

#[test]
fn a_top_up_after_sitting_out_the_heat_refills_as_far_as_the_ration_goes() {
    let sit_out = |ration_ml, tops_up| {
        let (mut race, mut plan) = (race(), plan("even"));
        race[3].legs[2].from.ration_ml = ration_ml;
        let leg = &mut plan.stages[3].legs[2];
        (leg.water_ml, leg.rest_minutes, leg.tops_up) = (3000, 180, tops_up);
        let long = run(&race, &plan).unwrap().stages.remove(3);
        let runs_dry = long.dry_spells.iter().any(|dry| dry.checkpoint == "CP2");
        (long.splits[2].clone(), runs_dry)
    };

    let (split, runs_dry) = sit_out(6000, false);
    assert!(split.top_up.is_none() && runs_dry);

    let (split, runs_dry) = sit_out(6000, true);
    let top_up = split.top_up.unwrap();
    assert_eq!(top_up.elapsed_ms, split.elapsed_ms + 180 * 60_000);
    assert!(top_up.reading.water_ml == 3000 && !runs_dry);

    let (split, runs_dry) = sit_out(3000, true);
    assert_eq!(split.refill_ml + split.top_up.unwrap().taken_ml, 3000);
    assert!(runs_dry);
}

#[test]
fn editing_the_route_under_a_plan_says_where_they_differ() {
    let mut race = race();
    race[1].legs[2].segments.pop();
    let Err(stet::Error::Failed(problem)) = run(&race, &plan("steady")) else {
        panic!("the plan wasn't refused");
    };
    assert_eq!(problem, BadPlan::WrongSpeedCount { stage: 1, leg: 2 });
    assert_eq!(
        problem.to_string(),
        "leg 3 of stage 2 needs one speed for each segment"
    );
}

#[test]
fn a_race_that_would_lose_a_night_says_where_and_why() {
    let refusal = |edit: fn(&mut Stage)| {
        let mut race = race();
        edit(&mut race[1]);
        let Err(stet::Error::Failed(problem)) = run(&race, &plan("steady")) else {
            panic!("the race wasn't refused");
        };
        problem
    };

    let short = refusal(|stage| stage.hourly_weather.truncate(11));
    assert_eq!(short, BadPlan::WeatherTooShort { stage: 1 });
    assert_eq!(
        short.to_string(),
        "the weather of stage 2 has to last until its next start"
    );

    let early = refusal(|stage| stage.next_start_minutes = stage.cutoff_minutes);
    assert_eq!(early, BadPlan::NextStartTooEarly { stage: 1 });
    assert_eq!(
        early.to_string(),
        "the next start of stage 2 has to be later than its cutoff"
    );
}

#[test]
fn a_route_that_breaks_its_types_is_rejected() {
    let rejection = |edit: fn(&mut Stage)| {
        let mut race = race();
        edit(&mut race[0]);
        let Err(stet::Error::Call(error)) = run(&race, &plan("steady")) else {
            panic!("the route wasn't rejected");
        };
        error.to_string()
    };
    assert!(rejection(|stage| stage.finish.ration_ml = -1).contains("ration_ml"));
    assert!(rejection(|stage| stage.next_start_minutes = 100_001).contains("next_start_minutes"));
    assert!(rejection(|stage| stage.legs.clear()).contains("a stage needs a leg"));
    assert!(rejection(|stage| stage.hourly_weather.truncate(9)).contains("until the cutoff"));
}

#[test]
fn a_climb_is_taken_up_to_ten_kilometres() {
    let with_climb = |climb_mm| {
        let mut race = race();
        race[0].legs[0].segments[0].climb_mm = climb_mm;
        run(&race, &plan("steady"))
    };
    assert!(with_climb(10_000_000).is_ok());
    for climb_mm in [10_000_001, -1] {
        let Err(stet::Error::Call(error)) = with_climb(climb_mm) else {
            panic!("a climb of {climb_mm} mm wasn't rejected");
        };
        assert!(error.to_string().contains("climb_mm"));
    }
}

#[test]
fn an_effort_is_taken_from_one_percent_to_a_hundred() {
    let with_effort = |percent| {
        let mut plan = plan("steady");
        plan.stages[0].legs[0].effort_percent = Some(percent);
        run(&race(), &plan)
    };
    assert!(with_effort(1).is_ok() && with_effort(100).is_ok());
    for percent in [0, 101] {
        let Err(stet::Error::Call(error)) = with_effort(percent) else {
            panic!("an effort of {percent} wasn't rejected");
        };
        assert!(error.to_string().contains("effort_percent"));
    }
}

/// The demo's route in equal segments. A climb can't be shared out evenly among short ones, so it
/// becomes harder ground. A ground's cost in percent is the centimetres of track that a metre of it
/// is worth.
fn level_race(segment_metres: i64) -> Vec<Stage> {
    let mut race = race();
    for leg in race.iter_mut().flat_map(|stage| &mut stage.legs) {
        let cut = |whole: &Segment| {
            vec![
                Segment {
                    metres: segment_metres,
                    climb_mm: 0,
                    ground_cost_percent: track_cm(whole) / whole.metres,
                };
                (whole.metres / segment_metres) as usize
            ]
        };
        leg.segments = leg.segments.iter().flat_map(cut).collect();
    }
    race
}

#[test]
fn a_route_with_a_segment_for_every_metre_is_run_to_its_end() {
    let race = level_race(1);
    let plans = plans(&race);
    for (_, plan) in [&plans[0], &plans[4]] {
        let report = run(&race, plan).unwrap();
        let metres = report
            .stages
            .iter()
            .map(|stage| stage.splits.last().unwrap().metre);
        assert_eq!(metres.sum::<i64>(), 225_000);
    }
}

#[test]
fn the_same_ground_gets_the_same_speed_however_short_its_segments() {
    let speeds = |segment_metres| {
        let (_, steady) = plans(&level_race(segment_metres)).remove(0);
        let legs = steady.stages.into_iter().flat_map(|stage| stage.legs);
        let mut speeds: Vec<_> = legs.flat_map(|leg| leg.speeds).collect();
        speeds.dedup();
        speeds
    };
    assert_eq!(speeds(1), speeds(1000));
}

#[test]
fn a_heavy_pack_costs_as_much_on_a_route_that_is_cut_finely() {
    let long_stage_ms = |segment_metres| {
        let race = level_race(segment_metres);
        let (_, heavy) = &plans(&race)[2];
        let long = &run(&race, heavy).unwrap().stages[3];
        assert_eq!(long.slowdowns[0].limit, Limit::Fuel);
        long.finish_ms.unwrap()
    };
    let (coarse, fine) = (long_stage_ms(1000), long_stage_ms(1));
    assert!((coarse - fine).abs() < 60_000, "{coarse} ms, and {fine} ms");
}

#[test]
fn effort_and_thirst_take_as_long_on_a_route_that_is_cut_finely() {
    let stage_times = |segment_metres| {
        let race = level_race(segment_metres);
        let (_, even) = &plans(&race)[4];
        let stages = run(&race, even).unwrap().stages.into_iter();
        stages.map(|stage| stage.finish_ms.unwrap())
    };
    for (coarse, fine) in stage_times(1000).zip(stage_times(1)) {
        assert!((coarse - fine).abs() < 10_000, "{coarse} ms, and {fine} ms");
    }
}
