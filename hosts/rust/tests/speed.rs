//! Times large weeks, each against a yardstick on the same machine. slow/speed.sh runs these.
mod common;

use common::finish;
use planner::{ports::*, rules::Rules, DAY};
use std::hint::black_box;
use std::time::{Duration, Instant};
use stet_terminal::*;

/// Returns the seconds that it took to play each lift, and the ships' time in port.
fn time_week(scenario: &Scenario) -> (f64, i64) {
    let start = Instant::now();
    let ships = finish(&mut Run::new(scenario).unwrap(), &Rules::Simple, 30 * DAY);
    let lifts: usize = scenario.ships.iter().map(|ship| ship.unload.len() + ship.load.len()).sum();
    let per_lift = start.elapsed().as_secs_f64() / lifts as f64;
    (per_lift, ships.iter().map(|ship| ship.time_in_port).sum())
}

#[test]
#[ignore = "needs a quiet machine"]
fn a_lift_on_a_large_ship_costs_little_more_than_on_a_small_one() {
    let (large, in_port) = time_week(&LARGE.week_of(3, 3000, 1));
    let (small, _) = time_week(&LARGE.week(1));
    assert_eq!(in_port, 6_592_314);
    println!("{:.1} times as long", large / small);
    assert!(large < 4.0 * small);
}

/// Returns how many times as long the library takes as it takes to copy all that it shows.
fn cost_against_copying(scenario: &Scenario) -> f64 {
    let mut run = Run::new(scenario).unwrap();
    let (mut in_library, mut copying) = (Duration::ZERO, Duration::ZERO);
    let mut since = Instant::now();
    let outcome = run.play_until(30 * DAY, |request| {
        in_library += since.elapsed();
        let start = Instant::now();
        black_box(request.clone());
        copying += start.elapsed();
        let order = Rules::Simple.order(&request);
        since = Instant::now();
        Ok(order)
    });
    assert_eq!(outcome.unwrap(), Outcome::Finished);
    in_library.as_secs_f64() / copying.as_secs_f64()
}

#[test]
#[ignore = "needs a quiet machine"]
fn whichever_list_large_ships_make_long_a_week_costs_a_few_copies_of_its_views() {
    let port = Port { berths: 2, ..LARGE };
    let mut all_imports = port.week_of(1, 6000, 1);
    all_imports.ships.iter_mut().for_each(|ship| ship.load.clear());
    let mut gate_rush = port.week_of(2, 3000, 1);
    gate_rush.gate_arrivals.iter_mut().for_each(|arrival| arrival.arrives = 0);

    let ratios = [
        ("exports", port.week_of(1, 6000, 1)),
        ("imports", all_imports),
        ("cut-offs", Port { is_hub: true, ..port }.week_of(2, 3000, 1)),
        ("gate queue", gate_rush),
    ]
    .map(|(list, scenario)| (list, cost_against_copying(&scenario)));
    println!("{ratios:.1?}");
    assert!(ratios.iter().all(|(_, ratio)| *ratio < 7.0));
}
