use planner::{rules::Rules, DAY, HOUR};
use stet_terminal::*;

const QUAY: Point = Point { x: 0, y: 0 };

fn machine(name: &str, kind: Kind) -> Machine {
    let breakdowns = Breakdowns::Random { mean_uptime: 20 * HOUR, mean_repair: HOUR / 4 };
    Machine { name: name.into(), kind, breakdowns }
}

fn crane(name: &str) -> Machine {
    machine(name, Kind::QuayCrane { berth: 0, lift_time: 100 })
}

fn truck(name: &str) -> Machine {
    machine(name, Kind::Truck { speed: 18, start: QUAY })
}

/// One ship unloads containers 1 to 100, and loads 101 to 120, which come by road.
fn small_port() -> Scenario {
    let block = Block { position: Point { x: 0, y: 800 }, height: 4, stacks: vec![vec![]; 50] };
    let gate = Point { x: 0, y: 1200 };
    Scenario {
        layout: Layout { berths: vec![QUAY], blocks: vec![block], gate, road_speed: 25 },
        machines: vec![
            crane("crane 1"),
            truck("truck 1"),
            truck("truck 2"),
            machine("yard crane", Kind::YardCrane { block: 0, lift_time: 40 }),
            machine("lane", Kind::GateLane { check_time: 45 }),
        ],
        ships: vec![Ship {
            name: "Ada".into(),
            berth: 0,
            arrives: HOUR,
            max_cranes: 2,
            unload: (1..=100).collect(),
            load: (101..=120).collect(),
            cut_off: None,
            next_ship: None,
        }],
        gate_arrivals: (101..=120)
            .map(|container| GateArrival { arrives: 0, errand: Errand::DropOff, container })
            .collect(),
        seed: 1,
    }
}

fn main() -> Result<(), Box<dyn std::error::Error>> {
    // The library calls this whenever a machine needs its next job. Your own rules go here.
    let dispatch = |request: Request| Ok(Rules::Simple.order(&request));

    let mut run = Run::new(&small_port())?;
    run.play_until(2 * HOUR, dispatch)?;

    for (choice, bought) in [
        ("No change", None),
        ("Another crane", Some(crane("crane 2"))),
        ("Another truck", Some(truck("truck 3"))),
    ] {
        let mut copy = run.fork()?;
        if let Some(machine) = bought {
            copy.add_machine(&machine)?;
        }
        assert_eq!(copy.play_until(7 * DAY, dispatch)?, Outcome::Finished);

        let ship = &copy.report()?[0];
        println!("{choice}: {} min in port, {} of delay", ship.time_in_port / 60, ship.delay / 60);
        for part in ship.causes.iter().take(3) {
            println!("{:>7} min {:?}", part.seconds / 60, part.cause);
        }
    }
    Ok(())
}
