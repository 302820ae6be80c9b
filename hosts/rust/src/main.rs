//! Compares plans for a desert race. Given a plan's name, it shows that one in detail.

mod plans;
mod print;
mod route;
#[cfg(test)]
mod tests;

use std::error::Error;
use stet_stagerace::{simulate, BodyRates};

fn main() -> Result<(), Box<dyn Error>> {
    let race = route::race();
    let chosen = std::env::args().nth(1);
    let mut notice = None;
    for (name, plan) in plans::plans(&race) {
        if chosen.as_ref().is_some_and(|chosen| chosen != name) {
            continue;
        }

        let report = simulate(&race, &BodyRates::default(), &plan)?;
        print::summary(name, &report);
        if chosen.is_some() {
            report.stages.iter().for_each(print::detail);
        }
        notice = Some(report.notice);
    }

    println!("{}", notice.ok_or("no plan has that name")?);
    Ok(())
}
