//! An invented race of five stages, standing in for what a route editor would supply.

use stet_stagerace::{Checkpoint, Leg, Segment, Stage, Weather};

const TRACK: i64 = 100;
const STONES: i64 = 115;
const DUNES: i64 = 160;

const TRACK_CM_PER_MM_CLIMBED: i64 = 1;

/// A segment's kilometres, metres of climb and ground cost.
type Stretch = (i64, i64, i64);

const PLAIN: &[Stretch] = &[(7, 20, TRACK), (4, 30, STONES)];
const ERG: &[Stretch] = &[(3, 10, STONES), (6, 150, DUNES)];
const JEBEL: &[Stretch] = &[(4, 20, TRACK), (2, 280, STONES), (4, 0, STONES)];

/// How far along a firm, level track is as hard as this segment, in centimetres.
///
/// A hundredth of a metre is a centimetre, so metres times a percentage are centimetres. A metre of
/// climb counts as ten along a track, so each millimetre of it is a centimetre too.
pub fn track_cm(segment: &Segment) -> i64 {
    let ground_cm = segment.metres * segment.ground_cost_percent;
    let climb_cm = segment.climb_mm * TRACK_CM_PER_MM_CLIMBED;
    ground_cm + climb_cm
}

pub fn race() -> Vec<Stage> {
    let long = [PLAIN, JEBEL, PLAIN, ERG, PLAIN, ERG, PLAIN, JEBEL];
    vec![
        stage("Plains", &[PLAIN, ERG, PLAIN], 10, 24),
        stage("Dunes", &[PLAIN, ERG, ERG, JEBEL], 11, 24),
        stage("Hills", &[JEBEL, PLAIN, JEBEL], 10, 24),
        stage("Long", &long, 35, 48),
        stage("Last", &[PLAIN, PLAIN, ERG, PLAIN], 12, 24),
    ]
}

fn stage(name: &str, legs: &[&[Stretch]], cutoff_hours: i64, hours: i64) -> Stage {
    Stage {
        name: name.into(),
        legs: legs
            .iter()
            .enumerate()
            .map(|(at, way)| leg(at, way))
            .collect(),
        finish: Checkpoint {
            name: "Finish".into(),
            ration_ml: 5000 * hours / 24,
        },
        cutoff_minutes: cutoff_hours * 60,
        next_start_minutes: hours * 60,
        hourly_weather: (8..8 + hours).map(weather_at).collect(),
    }
}

fn leg(number: usize, stretches: &[Stretch]) -> Leg {
    let name = match number {
        0 => "Start".into(),
        _ => format!("CP{number}"),
    };
    let segment = |&(km, climb_metres, ground_cost_percent): &Stretch| Segment {
        metres: km * 1000,
        climb_mm: climb_metres * 1000,
        ground_cost_percent,
    };
    Leg {
        from: Checkpoint {
            name,
            ration_ml: 2000,
        },
        segments: stretches.iter().map(segment).collect(),
    }
}

/// The sun is highest at 13:00, and the air is hottest two hours later.
fn weather_at(hour: i64) -> Weather {
    let wave = |peak: i64| ((hour - peak) as f64 / 24.0 * std::f64::consts::TAU).cos();
    Weather {
        celsius: (27.0 + 13.0 * wave(15)).round() as i64,
        humidity_percent: 15,
        sun_watts: (1000.0 * wave(13)).max(0.0).round() as i64,
    }
}
