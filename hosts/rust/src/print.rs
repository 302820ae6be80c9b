//! Prints reports as text.

use std::collections::BTreeMap;
use stet_stagerace::{DryBecause, DrySpell, Limit, Outcome, Report, StageReport};

/// A line for each stage, with the time that each limit cost, and any that food blocked drinking.
pub fn summary(name: &str, report: &Report) {
    let total_ms = report
        .stages
        .iter()
        .filter_map(|stage| stage.finish_ms)
        .sum();
    match report.outcome {
        Outcome::ReachedFinish => println!("{name}: reached the finish in {}", clock(total_ms)),
        Outcome::MissedCutoff => println!("{name}: missed a cutoff"),
        Outcome::Stopped(limit) => println!("{name}: stopped by {limit:?}"),
    }

    for stage in &report.stages {
        println!("{}", stage_line(stage));
    }
    println!();
}

pub fn stage_line(stage: &StageReport) -> String {
    let time = stage.finish_ms.map_or("out".into(), clock);
    let glycogen = stage.start.condition.glycogen_kcal;
    let mut line = format!(
        "  {:<7}{time:>6}  began with {glycogen:>4} kcal",
        stage.name
    );
    for (limit, ms) in losses(stage) {
        line += &format!("  {limit:?} +{}", loss(ms));
    }
    if stage.food_blocked_drinking_ms > 0 {
        let blocked = loss(stage.food_blocked_drinking_ms);
        line += &format!("  food blocked drinking for {blocked}");
    }
    line
}

/// A stage's splits, pack contents, slowdowns, dry spells and missed food.
pub fn detail(stage: &StageReport) {
    println!("{}", stage.name);
    for split in &stage.splits {
        let food: Vec<_> = split
            .pack
            .iter()
            .map(|food| format!("{} {}", food.left, food.name))
            .collect();
        println!(
            "  {:<7}{:>5.1} km {:>5}  {:>4} ml, {}",
            split.checkpoint,
            km(split.metre),
            clock(split.elapsed_ms),
            split.reading.water_ml,
            food.join(", "),
        );
    }

    for slowdown in &stage.slowdowns {
        println!(
            "  {:?} cost {} between {:.1} and {:.1} km",
            slowdown.limit,
            loss(slowdown.lost_ms),
            km(slowdown.from_metre),
            km(slowdown.to_metre),
        );
    }

    for spell in &stage.dry_spells {
        println!(
            "  Dry after {}, {} to {} and {:.1} to {:.1} km, losing {} ml: {}",
            spell.checkpoint,
            clock(spell.from_ms),
            clock(spell.to_ms),
            km(spell.from_metre),
            km(spell.to_metre),
            spell.water_lost_ml,
            why_dry(spell),
        );
    }

    for food in &stage.missed_food {
        println!(
            "  No {} at {}: {:?}",
            food.name,
            clock(food.due_ms),
            food.because
        );
    }
    println!();
}

pub fn why_dry(spell: &DrySpell) -> String {
    let cause = match spell.because {
        DryBecause::Plan => "could have carried more",
        DryBecause::Ration => "no more to be had",
    };
    match spell.passed_up_earlier_ml {
        0 => cause.into(),
        ml => format!("{cause} there, with {ml} ml passed up earlier"),
    }
}

fn losses(stage: &StageReport) -> BTreeMap<Limit, i64> {
    let mut losses = BTreeMap::new();
    for slowdown in &stage.slowdowns {
        *losses.entry(slowdown.limit).or_default() += slowdown.lost_ms;
    }
    losses
}

/// Hours and minutes, to the nearest minute.
fn clock(ms: i64) -> String {
    let minutes = (ms + 30_000) / 60_000;
    format!("{}:{:02}", minutes / 60, minutes % 60)
}

fn loss(ms: i64) -> String {
    format!("{:.1} min", ms as f64 / 60_000.0)
}

fn km(metres: i64) -> f64 {
    metres as f64 / 1000.0
}
