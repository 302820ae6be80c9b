//! The demo's race, cut into very short segments.

use super::{plan_for, run};
use crate::route::{race, track_cm};
use stet_stagerace::{Limit, Segment, Stage};

/// The demo's route in equal segments. A climb can't be shared out evenly among short ones, so it
/// becomes harder ground. A ground's cost in percent is the centimetres of track that a metre of it
/// is worth.
fn level_race(segment_metres: i64) -> Vec<Stage> {
    let mut race = race();
    for leg in race.iter_mut().flat_map(|stage| &mut stage.legs) {
        let cut = |whole: &Segment| {
            vec![
                Segment {
                    metres: segment_metres,
                    climb_mm: 0,
                    ground_cost_percent: track_cm(whole) / whole.metres,
                };
                (whole.metres / segment_metres) as usize
            ]
        };
        leg.segments = leg.segments.iter().flat_map(cut).collect();
    }
    race
}

#[test]
fn a_route_with_a_segment_for_every_metre_is_run_to_its_end() {
    let race = level_race(1);
    for name in ["steady", "even"] {
        let report = run(&race, &plan_for(&race, name)).unwrap();
        let metres = report
            .stages
            .iter()
            .map(|stage| stage.splits.last().unwrap().metre);
        assert_eq!(metres.sum::<i64>(), 225_000);
    }
}

#[test]
fn the_same_ground_gets_the_same_speed_however_short_its_segments() {
    let speeds = |segment_metres| {
        let steady = plan_for(&level_race(segment_metres), "steady");
        let legs = steady.stages.into_iter().flat_map(|stage| stage.legs);
        let mut speeds: Vec<_> = legs.flat_map(|leg| leg.speeds).collect();
        speeds.dedup();
        speeds
    };
    assert_eq!(speeds(1), speeds(1000));
}

#[test]
fn a_heavy_pack_costs_as_much_on_a_route_that_is_cut_finely() {
    let long_stage_ms = |segment_metres| {
        let race = level_race(segment_metres);
        let heavy = plan_for(&race, "heavy");
        let long = &run(&race, &heavy).unwrap().stages[3];
        assert_eq!(long.slowdowns[0].limit, Limit::Fuel);
        long.finish_ms.unwrap()
    };
    let (coarse, fine) = (long_stage_ms(1000), long_stage_ms(1));
    assert!((coarse - fine).abs() < 60_000, "{coarse} ms, and {fine} ms");
}

#[test]
fn effort_and_thirst_take_as_long_on_a_route_that_is_cut_finely() {
    let stage_times = |segment_metres| {
        let race = level_race(segment_metres);
        let even = plan_for(&race, "even");
        let stages = run(&race, &even).unwrap().stages.into_iter();
        stages.map(|stage| stage.finish_ms.unwrap())
    };
    for (coarse, fine) in stage_times(1000).zip(stage_times(1)) {
        assert!((coarse - fine).abs() < 10_000, "{coarse} ms, and {fine} ms");
    }
}
