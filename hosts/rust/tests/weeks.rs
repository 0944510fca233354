//! Plays whole weeks at the sample ports.
use planner::{ports::*, rules::Rules, DAY};
use stet_terminal::*;

fn play(scenario: &Scenario, rules: &Rules) -> Run {
    let mut run = Run::new(scenario).unwrap();
    assert_eq!(rules.play(&mut run, 30 * DAY).unwrap(), Outcome::Finished);
    run
}

#[test]
fn every_ship_sails_with_its_load_and_a_report_that_adds_up() {
    for (_, port) in SAMPLES {
        let scenario = port.week(1);
        for rules in [Rules::Simple, Rules::careful(&scenario)] {
            let run = play(&scenario, &rules);
            for (ship, report) in run.report().unwrap().iter().enumerate() {
                let mut aboard = run.contents(&Place::Ship(ship)).unwrap();
                aboard.sort();
                assert_eq!(aboard, scenario.ships[ship].load);
                let delay: i64 = report.causes.iter().map(|each| each.seconds).sum();
                assert_eq!(report.departed, Some(report.arrives + report.lifting + delay));
            }
        }
    }
}

fn time_in_port(run: &Run) -> i64 {
    run.report().unwrap().iter().map(|ship| ship.time_in_port).sum()
}

/// Returns the area that's blamed most, and the percent of the ships' time that each purchase saves.
fn blame_and_savings(port: Port) -> (Area, [i64; 3]) {
    let scenario = port.week(1);
    let base = play(&scenario, &Rules::Simple);
    let causes: Vec<Delay> = base.report().unwrap().into_iter().flat_map(|s| s.causes).collect();
    let blamed = |area: &Area| -> i64 {
        causes.iter().filter(|each| each.area == *area).map(|each| each.seconds).sum()
    };
    let worst = causes.iter().map(|each| each.area).max_by_key(blamed).unwrap();

    let cranes = Port { cranes_per_berth: port.cranes_per_berth + 1, ..port };
    let trucks = Port { trucks_per_berth: port.trucks_per_berth + 2, ..port };
    let yard = Port { yard_lift_time: port.yard_lift_time / 2, ..port };
    let savings = [cranes, trucks, yard].map(|better| {
        100 - 100 * time_in_port(&play(&better.week(1), &Rules::Simple)) / time_in_port(&base)
    });
    (worst, savings)
}

#[test]
fn where_trucks_are_blamed_trucks_help_and_cranes_do_not() {
    let (worst, [cranes, trucks, yard]) = blame_and_savings(LONGHAUL);
    assert_eq!(worst, Area::Trucks);
    assert!(trucks > 20 && trucks > yard && cranes < 5, "{cranes} {trucks} {yard}");
}

#[test]
fn where_cranes_are_blamed_only_cranes_help() {
    let (worst, [cranes, trucks, yard]) = blame_and_savings(TWO_CRANES);
    assert_eq!(worst, Area::QuayCranes);
    assert!(cranes > 20 && trucks < 5 && yard < 5, "{cranes} {trucks} {yard}");
}

#[test]
fn where_the_yard_is_blamed_neither_cranes_nor_trucks_help() {
    let (worst, [cranes, trucks, yard]) = blame_and_savings(SLOW_YARD);
    assert_eq!(worst, Area::Yard);
    assert!(yard > 20 && cranes < 5 && trucks < 5, "{cranes} {trucks} {yard}");
}
