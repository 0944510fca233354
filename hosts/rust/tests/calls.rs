//! Checks that values, refusals and errors cross between Rust and the library.
use stet_terminal::*;

#[test]
fn a_refusal_arrives_with_its_reason() {
    let here = Point { x: 0, y: 0 };
    let scenario = Scenario {
        layout: Layout { berths: vec![here.clone()], blocks: vec![], gate: here, road_speed: 20 },
        machines: vec![Machine {
            name: "QC1".into(),
            kind: Kind::QuayCrane { berth: 0, lift_time: 90 },
            breakdowns: Breakdowns::Scheduled(vec![]),
        }],
        ships: vec![],
        gate_arrivals: vec![],
        seed: 0,
    };
    let mut run = Run::new(&scenario).unwrap();
    let error = run.play_until(60, |_| Ok(Order::Unload(7))).unwrap_err();
    assert_eq!(error.to_string(), "at 0 s, QC1 refused unload(7): there's no such container");
}
