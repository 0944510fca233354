//! Checks what comes of orders from Rust: impossible ones, and those of the sample rules.
mod common;

use common::finish;
use planner::{rules::Rules, DAY};
use stet_terminal::*;

const FIRST_TRUCK: usize = 3;

/// One ship unloads container 1, and another loads it.
fn connection() -> Scenario {
    let quay = Point { x: 0, y: 0 };
    let block = Block { position: Point { x: 0, y: 500 }, height: 3, stacks: vec![vec![]; 4] };
    let machine = |name: &str, kind| Machine {
        name: name.into(),
        kind,
        breakdowns: Breakdowns::Scheduled(vec![]),
    };
    let ship = |name: &str, berth, unload, load| Ship {
        name: name.into(),
        berth,
        arrives: 0,
        max_cranes: 1,
        unload,
        load,
        cut_off: None,
        next_ship: None,
    };
    Scenario {
        layout: Layout { berths: vec![quay; 2], blocks: vec![block], gate: quay, road_speed: 18 },
        machines: vec![
            machine("quay 0", Kind::QuayCrane { berth: 0, lift_time: 60 }),
            machine("quay 1", Kind::QuayCrane { berth: 1, lift_time: 60 }),
            machine("yard", Kind::YardCrane { block: 0, lift_time: 40 }),
            machine("truck 0", Kind::Truck { speed: 18, start: quay }),
            machine("truck 1", Kind::Truck { speed: 18, start: quay }),
        ],
        ships: vec![ship("A", 0, vec![1], vec![]), ship("B", 1, vec![], vec![1])],
        gate_arrivals: vec![],
        seed: 0,
    }
}

fn park_first_truck(run: &mut Run, time: i64) -> Result<Outcome, stet::Error<Refused>> {
    run.play_until(DAY, |request| match request.machine {
        FIRST_TRUCK => Ok(Order::WaitUntil(time)),
        _ => Ok(Rules::Simple.order(&request)),
    })
}

#[test]
fn an_impossible_waiting_time_is_refused_and_the_run_goes_on() {
    let undisturbed = finish(&mut Run::new(&connection()).unwrap(), &Rules::Simple, DAY);
    assert_eq!(undisturbed[1].departed, Some(400));
    let passed = "that time isn't in the future";
    let too_late = "that time is past the latest that a run can reach, 1,000,000,000";
    for (time, reason) in [(-1, passed), (1_000_000_001, too_late), (i64::MAX, too_late)] {
        let mut run = Run::new(&connection()).unwrap();
        let error = park_first_truck(&mut run, time).unwrap_err();
        let expected = format!("at 0 s, truck 0 refused wait_until({time}): {reason}");
        assert_eq!(error.to_string(), expected);
        assert_eq!(finish(&mut run, &Rules::Simple, DAY), undisturbed);
    }
}

#[test]
fn a_truck_can_be_parked_until_the_latest_time() {
    let mut run = Run::new(&connection()).unwrap();
    assert_eq!(park_first_truck(&mut run, 1_000_000_000).unwrap(), Outcome::Finished);
}

/// The largest ship, block or stack number that README.md allows.
const LARGEST_POSITION: usize = 1 << 56;

/// Lists each kind of order, with every mix of ordinary and extreme numbers.
fn all_orders() -> Vec<Order> {
    use Order::*;
    let mut orders = vec![Wait];
    let numbers = [i64::MIN, -1, 0, 1, 1_000_000_000, 1_000_000_001, 1 << 57, i64::MAX];
    let positions = [0, 1, 4, 1 << 32, LARGEST_POSITION];
    for n in numbers {
        orders.extend([WaitUntil(n), Unload(n), Load(n), Fetch(n), Retrieve(n), AdmitPickUp(n)]);
    }
    for at in positions {
        orders.extend([Collect { ship: at }, Deliver { block: at }]);
        for container in numbers {
            orders.push(Store { container, stack: at });
            orders.push(Shift { container, stack: at });
            orders.push(AdmitDropOff { container, block: at });
        }
    }
    orders
}

/// The same with a gate lane, and room in the yard for a thousand containers.
fn roomy_connection() -> Scenario {
    let mut scenario = connection();
    scenario.layout.blocks[0].height = 5;
    scenario.layout.blocks[0].stacks = vec![vec![]; 200];
    scenario.machines.push(lane());
    scenario
}

fn lane() -> Machine {
    Machine {
        name: "lane".into(),
        kind: Kind::GateLane { check_time: 30 },
        breakdowns: Breakdowns::Scheduled(vec![]),
    }
}

#[test]
fn a_number_past_the_largest_closes_its_own_run_and_no_other() {
    let mut scenario = roomy_connection();
    scenario.ships.truncate(1);
    scenario.machines.remove(FIRST_TRUCK + 1);
    let mut run = Run::new(&scenario).unwrap();
    let mut copy = run.fork().unwrap();
    let result = run.play_until(DAY, |request| match request.machine {
        FIRST_TRUCK => Ok(Order::Collect { ship: LARGEST_POSITION + 1 }),
        _ => Ok(Rules::Simple.order(&request)),
    });
    assert!(matches!(result, Err(stet::Error::Call(_))), "{result:?}");
    assert!(run.report().is_err());
    assert_eq!(finish(&mut copy, &Rules::Simple, DAY)[0].departed, Some(60));
}

#[test]
fn any_order_at_any_turn_is_taken_or_else_refused_with_nothing_changed() {
    let mut scenario = connection();
    scenario.machines.push(lane());
    scenario.gate_arrivals.push(GateArrival { arrives: 0, errand: Errand::DropOff, container: 0 });

    // Gives `odd` at one turn, and sensible orders at the others. It lists what was asked.
    let play = |run: &mut Run, asked: &mut Vec<Request>, odd: Option<(usize, &Order)>| {
        run.play_until(DAY, |request| {
            let order = match odd {
                Some((turn, order)) if turn == asked.len() => order.clone(),
                _ => Rules::Simple.order(&request),
            };
            asked.push(request);
            Ok(order)
        })
    };

    let (mut undisturbed, mut turns) = (Run::new(&scenario).unwrap(), vec![]);
    assert_eq!(play(&mut undisturbed, &mut turns, None).unwrap(), Outcome::Finished);
    for turn in 0..turns.len() {
        for order in all_orders() {
            let (mut run, mut asked) = (Run::new(&scenario).unwrap(), vec![]);
            match play(&mut run, &mut asked, Some((turn, &order))) {
                Ok(_) => assert!(run.report().is_ok()),
                Err(stet::Error::Failed(refused)) => {
                    assert_eq!((refused.machine, &refused.order), (turns[turn].machine, &order));
                    let mut rest = vec![];
                    assert_eq!(play(&mut run, &mut rest, None).unwrap(), Outcome::Finished);
                    assert_eq!(rest, turns[turn..]);
                    assert_eq!(run.report().unwrap(), undisturbed.report().unwrap());
                }
                Err(error) => panic!("{order:?} at turn {turn}: {error}"),
            }
        }
    }
}

#[test]
fn the_sample_rules_lift_a_connection_before_the_other_imports() {
    // There's only time for one lift before the cut-off.
    let mut scenario = connection();
    scenario.ships[0].unload = vec![2, 3, 1];
    scenario.ships[1].cut_off = Some(61);
    let mut run = Run::new(&scenario).unwrap();
    assert_eq!(finish(&mut run, &Rules::Simple, DAY)[1].rolled_from, []);
    assert_eq!(run.place_of(1).unwrap(), Some(Place::Ship(1)));
}

#[test]
fn the_sample_rules_load_a_waiting_export_before_they_lift_a_connection() {
    // By the time that A's crane is repaired, one truck waits for 1 and the other has brought 2.
    let mut scenario = roomy_connection();
    scenario.layout.blocks[0].stacks[0].push(2);
    scenario.machines[0].breakdowns = Breakdowns::Scheduled(vec![Outage { starts: 0, lasts: 500 }]);
    scenario.ships[0].load.push(2);
    scenario.ships[1].cut_off = Some(5000);

    let mut run = Run::new(&scenario).unwrap();
    assert_eq!(Rules::Simple.play(&mut run, 500).unwrap(), Outcome::Paused);
    assert_eq!(run.place_of(2).unwrap(), Some(Place::Machine(0)));
    assert_eq!(run.place_of(1).unwrap(), Some(Place::Ship(0)));
    let ships = finish(&mut run, &Rules::Simple, DAY);
    assert_eq!((ships[0].departed, ships[1].departed), (Some(620), Some(960)));
}
