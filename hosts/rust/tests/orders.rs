//! Checks that an impossible order from Rust never costs the run.
use planner::{rules::Rules, DAY};
use stet_terminal::*;

const FIRST_TRUCK: usize = 3;

/// One ship unloads container 1, and another loads it.
fn connection() -> Scenario {
    let quay = Point { x: 0, y: 0 };
    let block = Block { position: Point { x: 0, y: 500 }, height: 3, stacks: vec![vec![]; 4] };
    let machine = |name: &str, kind| Machine {
        name: name.into(),
        kind,
        breakdowns: Breakdowns::Scheduled(vec![]),
    };
    let ship = |name: &str, berth, unload, load| Ship {
        name: name.into(),
        berth,
        arrives: 0,
        max_cranes: 1,
        unload,
        load,
    };
    Scenario {
        layout: Layout { berths: vec![quay; 2], blocks: vec![block], gate: quay, road_speed: 18 },
        machines: vec![
            machine("quay 0", Kind::QuayCrane { berth: 0, lift_time: 60 }),
            machine("quay 1", Kind::QuayCrane { berth: 1, lift_time: 60 }),
            machine("yard", Kind::YardCrane { block: 0, lift_time: 40 }),
            machine("truck 0", Kind::Truck { speed: 18, start: quay }),
            machine("truck 1", Kind::Truck { speed: 18, start: quay }),
        ],
        ships: vec![ship("A", 0, vec![1], vec![]), ship("B", 1, vec![], vec![1])],
        gate_arrivals: vec![],
        seed: 0,
    }
}

fn finish(run: &mut Run) -> Vec<ShipReport> {
    assert_eq!(Rules::Simple.play(run, DAY).unwrap(), Outcome::Finished);
    run.report().unwrap()
}

fn park_first_truck(run: &mut Run, time: i64) -> Result<Outcome, stet::Error<Refused>> {
    run.play_until(DAY, |request| match request.machine {
        FIRST_TRUCK => Ok(Order::WaitUntil(time)),
        _ => Ok(Rules::Simple.order(&request)),
    })
}

#[test]
fn an_impossible_waiting_time_is_refused_and_the_run_goes_on() {
    let undisturbed = finish(&mut Run::new(&connection()).unwrap());
    assert_eq!(undisturbed[1].departed, Some(400));
    let passed = "that time isn't in the future";
    let too_late = "that time is past the latest that a run can reach, 1,000,000,000";
    for (time, reason) in [(-1, passed), (1_000_000_001, too_late), (i64::MAX, too_late)] {
        let mut run = Run::new(&connection()).unwrap();
        let error = park_first_truck(&mut run, time).unwrap_err();
        let expected = format!("at 0 s, truck 0 refused wait_until({time}): {reason}");
        assert_eq!(error.to_string(), expected);
        assert_eq!(finish(&mut run), undisturbed);
    }
}

#[test]
fn a_truck_can_be_parked_until_the_latest_time() {
    let mut run = Run::new(&connection()).unwrap();
    assert_eq!(park_first_truck(&mut run, 1_000_000_000).unwrap(), Outcome::Finished);
}
