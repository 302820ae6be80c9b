//! The helpers that the tests share.

mod cutting;
mod printing;
mod refusals;
mod stories;

use crate::{plans::plans, route::race};
use stet_stagerace::{simulate, stet, BadPlan, BodyRates, Plan, Report, Stage};

fn plan_for(race: &[Stage], name: &str) -> Plan {
    let found = plans(race).into_iter().find(|(other, _)| *other == name);
    let (_, plan) = found.expect("no plan has that name");
    plan
}

/// The plan with this name, for the demo's race.
fn plan(name: &str) -> Plan {
    plan_for(&race(), name)
}

fn run(race: &[Stage], plan: &Plan) -> Result<Report, stet::Error<BadPlan>> {
    simulate(race, &BodyRates::default(), plan)
}

fn report(name: &str) -> Report {
    run(&race(), &plan(name)).unwrap()
}
