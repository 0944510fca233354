//! Plays whole weeks at the sample ports.
mod common;

use common::finish;
use planner::{ports::*, rules::Rules, DAY, HOUR};
use stet_terminal::*;

const HORIZON: i64 = 30 * DAY;

fn play(scenario: &Scenario) -> Vec<ShipReport> {
    finish(&mut Run::new(scenario).unwrap(), &Rules::Simple, HORIZON)
}

fn time_in_port(ships: &[ShipReport]) -> i64 {
    ships.iter().map(|ship| ship.time_in_port).sum()
}

/// Adds up the seconds of those parts of the ships' delays that are picked.
fn blamed(ships: &[ShipReport], pick: impl Fn(&Delay) -> bool) -> i64 {
    let delays = ships.iter().flat_map(|ship| &ship.causes);
    delays.filter(|each| pick(each)).map(|each| each.seconds).sum()
}

#[test]
fn every_ship_sails_with_its_load_and_a_report_that_adds_up() {
    for (_, port) in SAMPLES {
        let scenario = port.week(1);
        for rules in [Rules::Simple, Rules::careful(&scenario)] {
            let mut run = Run::new(&scenario).unwrap();
            for (ship, report) in finish(&mut run, &rules, HORIZON).iter().enumerate() {
                let mut aboard = run.contents(&Place::Ship(ship)).unwrap();
                aboard.sort();
                let mut booked = [&scenario.ships[ship].load[..], &report.rolled_to].concat();
                booked.retain(|&c| report.rolled_from.iter().all(|each| each.container != c));
                booked.sort();
                assert_eq!(aboard, booked);
                assert!(port.is_hub || aboard == scenario.ships[ship].load);
                let delay = blamed(std::slice::from_ref(report), |_| true);
                assert_eq!(report.departed, Some(report.arrives + report.lifting + delay));
            }
        }
    }
}

/// Returns the area that's blamed most, and the percent of the ships' time that each purchase saves.
fn blame_and_savings(port: Port) -> (Area, [i64; 3]) {
    let base = play(&port.week(1));
    let areas = base.iter().flat_map(|ship| &ship.causes).map(|each| each.area);
    let worst = areas.max_by_key(|&area| blamed(&base, |each| each.area == area)).unwrap();

    let cranes = Port { cranes_per_berth: port.cranes_per_berth + 1, ..port };
    let trucks = Port { trucks_per_berth: port.trucks_per_berth + 2, ..port };
    let yard = Port { yard_lift_time: port.yard_lift_time / 2, ..port };
    let savings = [cranes, trucks, yard]
        .map(|better| 100 - 100 * time_in_port(&play(&better.week(1))) / time_in_port(&base));
    (worst, savings)
}

#[test]
fn where_trucks_are_blamed_trucks_help_and_cranes_do_not() {
    let (worst, [cranes, trucks, yard]) = blame_and_savings(LONGHAUL);
    assert_eq!(worst, Area::Trucks);
    assert!(trucks > 20 && trucks > yard && cranes < 5, "{cranes} {trucks} {yard}");
}

#[test]
fn where_cranes_are_blamed_only_cranes_help() {
    let (worst, [cranes, trucks, yard]) = blame_and_savings(TWO_CRANES);
    assert_eq!(worst, Area::QuayCranes);
    assert!(cranes > 20 && trucks < 5 && yard < 5, "{cranes} {trucks} {yard}");
}

#[test]
fn where_the_yard_is_blamed_neither_cranes_nor_trucks_help() {
    let (worst, [cranes, trucks, yard]) = blame_and_savings(SLOW_YARD);
    assert_eq!(worst, Area::Yard);
    assert!(yard > 20 && cranes < 5 && trucks < 5, "{cranes} {trucks} {yard}");
}

#[test]
fn with_one_crane_a_berth_the_blame_follows_what_a_purchase_would_save() {
    // Returns the hours of too few trucks, and of too few quay cranes.
    let shortages = |trucks_per_berth| {
        let scenario = Port { cranes_per_berth: 1, trucks_per_berth, ..LONGHAUL }.week(1);
        let ships = play(&scenario);
        [Cause::TooFewTrucks, Cause::TooFewQuayCranes]
            .map(|cause| (blamed(&ships, |each| each.cause == cause) as f64 / HOUR as f64).round())
    };
    assert_eq!(shortages(2), [412.0, 182.0]);
    assert_eq!(shortages(4), [0.0, 262.0]);
}

#[test]
fn where_every_truck_goes_to_the_earliest_ship_the_line_is_blamed_and_sharing_helps() {
    let scenario = Port { cranes_per_berth: 2, trucks_per_berth: 8, ..LONGHAUL }.week(1);
    let mut run = Run::new(&scenario).unwrap();
    let outcome = run.play_until(30 * DAY, |mut request| {
        if let View::EmptyTruck(truck) = &mut request.view {
            truck.ships.retain(|each| each.to_collect > 0 || !each.to_fetch.is_empty());
            truck.ships.sort_by_key(|each| scenario.ships[each.ship].arrives);
            truck.ships.truncate(1);
        }
        Ok(Rules::Simple.order(&request))
    });
    assert_eq!(outcome.unwrap(), Outcome::Finished);

    let ships = run.report().unwrap();
    let in_line = blamed(&ships, |each| each.cause == Cause::QuayQueue);
    let too_few = blamed(&ships, |each| each.cause == Cause::TooFewTrucks);
    assert!((62 * HOUR..64 * HOUR).contains(&in_line) && too_few < HOUR, "{in_line} {too_few}");
    let saved = time_in_port(&ships) - time_in_port(&play(&scenario));
    assert!(saved > 60 * HOUR, "{saved}");
}

#[test]
fn cut_offs_keep_one_late_export_a_ship_from_hiding_what_trucks_save() {
    // Returns the hours of late cargo, and the hours that three more trucks save.
    let late_and_saved = |scenario: &Scenario| {
        let base = play(scenario);
        let late = blamed(&base, |each| each.cause == Cause::LateCargo);
        let mut better = scenario.clone();
        better.machines.extend(["new truck 1", "new truck 2", "new truck 3"].map(truck));
        let saved = time_in_port(&base) - time_in_port(&play(&better));
        (late / HOUR, saved / HOUR)
    };

    let mut scenario = LONGHAUL.week(1);
    delay_road_exports(&mut scenario, 1);
    let (late, saved) = late_and_saved(&scenario);
    assert!(late > 150 && saved < 15, "{late} {saved}");
    add_cut_offs(&mut scenario, HOUR);
    let (late, saved) = late_and_saved(&scenario);
    assert!(late == 0 && saved > 35, "{late} {saved}");
}
