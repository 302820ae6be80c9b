//! A steady plan, three that each differ from it in one way, and one that goes by effort and thirst.

use crate::route::track_cm;
use stet_stagerace::{Drinking, Food, Leg, LegPlan, Plan, Segment, Stage, StagePlan};

const STEADY_SPEED: i64 = 6500;
const TOP_SPEED: i64 = 9000;
const EVEN_EFFORT_PERCENT: i64 = 55;

pub fn plans(race: &[Stage]) -> Vec<(&'static str, Plan)> {
    let steady = steady(race);

    let mut eager = steady.clone();
    for (plan, stage) in eager.stages.iter_mut().zip(race).take(2) {
        *plan = stage_plan(stage, 10_000);
    }

    let mut heavy = steady.clone();
    heavy.gear_grams += 6000;

    let mut hungry = steady.clone();
    for food in &mut hungry.foods {
        food.portions /= 2;
    }

    let mut even = steady.clone();
    for stage in &mut even.stages {
        stage.drinking = Drinking::ToThirst;
        for leg in &mut stage.legs {
            leg.effort_percent = Some(EVEN_EFFORT_PERCENT);
            leg.speeds.fill(TOP_SPEED);
        }
    }

    vec![
        ("steady", steady),
        ("eager", eager),
        ("heavy", heavy),
        ("hungry", hungry),
        ("even", even),
    ]
}

/// Packs exactly what its menus ask for.
fn steady(race: &[Stage]) -> Plan {
    let stages: Vec<_> = race
        .iter()
        .map(|stage| stage_plan(stage, STEADY_SPEED))
        .collect();
    let food = |name: &str, grams, kcal, carb_percent| {
        let menus = stages
            .iter()
            .flat_map(|plan| plan.snacks.iter().chain(&plan.camp_meals));
        let portions = menus.map(|item| u16::from(item == name)).sum();
        Food {
            name: name.into(),
            grams,
            kcal,
            carb_percent,
            portions,
        }
    };
    Plan {
        gear_grams: 3500,
        foods: vec![
            food("dates", 45, 130, 95),
            food("couscous", 160, 650, 65),
            food("nuts", 60, 380, 15),
        ],
        stages,
    }
}

fn stage_plan(stage: &Stage, track_speed: i64) -> StagePlan {
    let days = stage.next_start_minutes as usize / (24 * 60);
    let meals = ["couscous", "nuts", "couscous"].repeat(days);
    StagePlan {
        legs: stage
            .legs
            .iter()
            .map(|leg| leg_plan(leg, track_speed))
            .collect(),
        drinking: Drinking::MlPerHour(900),
        snacks: vec!["dates".into(); stage.legs.len() * 5 / 2],
        snack_every_minutes: 45,
        camp_meals: meals.into_iter().map(String::from).collect(),
    }
}

/// Aims for an even effort, by giving each segment the time that as hard a stretch of track takes.
fn leg_plan(leg: &Leg, track_speed: i64) -> LegPlan {
    let speed = |segment: &Segment| {
        let length_cm = segment.metres * 100;
        track_speed * length_cm / track_cm(segment)
    };
    LegPlan {
        water_ml: 2000,
        rest_minutes: if leg.from.name == "Start" { 0 } else { 5 },
        speeds: leg.segments.iter().map(speed).collect(),
        effort_percent: None,
        tops_up: false,
    }
}
