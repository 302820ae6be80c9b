//! How the library's refusals reach a caller in Rust.

use super::{plan, run};
use crate::route::race;
use stet_stagerace::{stet, BadPlan, Stage};

#[test]
fn editing_the_route_under_a_plan_says_where_they_differ() {
    let mut race = race();
    race[1].legs[2].segments.pop();
    let Err(stet::Error::Failed(problem)) = run(&race, &plan("steady")) else {
        panic!("the plan wasn't refused");
    };
    assert_eq!(problem, BadPlan::WrongSpeedCount { stage: 1, leg: 2 });
    assert_eq!(
        problem.to_string(),
        "leg 3 of stage 2 needs one speed for each segment"
    );
}

#[test]
fn a_race_that_would_lose_a_night_says_where_and_why() {
    let refusal = |edit: fn(&mut Stage)| {
        let mut race = race();
        edit(&mut race[1]);
        let Err(stet::Error::Failed(problem)) = run(&race, &plan("steady")) else {
            panic!("the race wasn't refused");
        };
        problem
    };

    let short = refusal(|stage| stage.hourly_weather.truncate(11));
    assert_eq!(short, BadPlan::WeatherTooShort { stage: 1 });
    assert_eq!(
        short.to_string(),
        "the weather of stage 2 has to last until its next start"
    );

    let early = refusal(|stage| stage.next_start_minutes = stage.cutoff_minutes);
    assert_eq!(early, BadPlan::NextStartTooEarly { stage: 1 });
    assert_eq!(
        early.to_string(),
        "the next start of stage 2 has to be later than its cutoff"
    );
}

#[test]
fn a_route_that_breaks_its_types_is_rejected() {
    let rejection = |edit: fn(&mut Stage)| {
        let mut race = race();
        edit(&mut race[0]);
        let Err(stet::Error::Call(error)) = run(&race, &plan("steady")) else {
            panic!("the route wasn't rejected");
        };
        error.to_string()
    };
    assert!(rejection(|stage| stage.finish.ration_ml = -1).contains("ration_ml"));
    assert!(rejection(|stage| stage.next_start_minutes = 100_001).contains("next_start_minutes"));
    assert!(rejection(|stage| stage.legs.clear()).contains("a stage needs a leg"));
    assert!(rejection(|stage| stage.hourly_weather.truncate(9)).contains("until the cutoff"));
}

#[test]
fn a_climb_is_taken_up_to_ten_kilometres() {
    let with_climb = |climb_mm| {
        let mut race = race();
        race[0].legs[0].segments[0].climb_mm = climb_mm;
        run(&race, &plan("steady"))
    };
    assert!(with_climb(10_000_000).is_ok());
    for climb_mm in [10_000_001, -1] {
        let Err(stet::Error::Call(error)) = with_climb(climb_mm) else {
            panic!("a climb of {climb_mm} mm wasn't rejected");
        };
        assert!(error.to_string().contains("climb_mm"));
    }
}

#[test]
fn an_effort_is_taken_from_one_percent_to_a_hundred() {
    let with_effort = |percent| {
        let mut plan = plan("steady");
        plan.stages[0].legs[0].effort_percent = Some(percent);
        run(&race(), &plan)
    };
    assert!(with_effort(1).is_ok() && with_effort(100).is_ok());
    for percent in [0, 101] {
        let Err(stet::Error::Call(error)) = with_effort(percent) else {
            panic!("an effort of {percent} wasn't rejected");
        };
        assert!(error.to_string().contains("effort_percent"));
    }
}
