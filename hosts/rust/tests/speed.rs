//! Times large weeks, each against a yardstick on the same machine. slow/speed.sh runs these.
use planner::{ports::*, rules::Rules, DAY};
use std::time::Instant;
use stet_terminal::*;

fn seconds_a_lift(scenario: &Scenario) -> f64 {
    let start = Instant::now();
    let outcome = Rules::Simple.play(&mut Run::new(scenario).unwrap(), 30 * DAY);
    assert_eq!(outcome.unwrap(), Outcome::Finished);
    let lifts: usize = scenario.ships.iter().map(|ship| ship.unload.len() + ship.load.len()).sum();
    start.elapsed().as_secs_f64() / lifts as f64
}

#[test]
#[ignore = "needs a quiet machine"]
fn a_lift_on_a_large_ship_costs_little_more_than_on_a_small_one() {
    let ratio = seconds_a_lift(&LARGE.week_of(3, 3000, 1)) / seconds_a_lift(&LARGE.week(1));
    println!("{ratio:.1} times as long");
    assert!(ratio < 4.0);
}
