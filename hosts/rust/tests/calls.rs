//! Checks that refusals, errors and copies cross between Rust and the library.
use planner::{ports::*, rules::Rules, DAY, HOUR};
use stet_terminal::*;

#[test]
fn a_refusal_arrives_with_its_reason() {
    let here = Point { x: 0, y: 0 };
    let scenario = Scenario {
        layout: Layout { berths: vec![here], blocks: vec![], gate: here, road_speed: 20 },
        machines: vec![quay_crane("QC1", 0)],
        ships: vec![],
        gate_arrivals: vec![],
        seed: 0,
    };
    let mut run = Run::new(&scenario).unwrap();
    let error = run.play_until(60, |_| Ok(Order::Unload(7))).unwrap_err();
    assert_eq!(error.to_string(), "at 0 s, QC1 refused unload(7): there's no such container");
}

#[test]
fn the_bottom_of_a_stack_is_refused_and_the_run_goes_on() {
    let mut scenario = LONGHAUL.week(1);
    scenario.layout.blocks[0].stacks.push(vec![-1, -2, -3]);
    let mut run = Run::new(&scenario).unwrap();
    let result = run.play_until(HOUR, |request| match &request.view {
        View::YardCrane(yard) if yard.block == 0 => Ok(Order::Retrieve(-1)),
        _ => Ok(Rules::Simple.order(&request)),
    });
    let Err(stet::Error::Failed(refused)) = result else { panic!("{result:?}") };
    assert_eq!(refused.reason, Refusal::Buried { under: 2 });
    assert_eq!(run.place_of(-1).unwrap(), Some(Place::Stack { block: 0, stack: 160 }));
    assert_eq!(Rules::Simple.play(&mut run, HOUR).unwrap(), Outcome::Paused);
}

#[test]
fn a_bad_scenario_is_refused() {
    let mut scenario = LONGHAUL.week(1);
    scenario.ships[0].load.push(-5);
    assert!(matches!(Run::new(&scenario), Err(stet::Error::Failed(SetupError::NeverArrives(-5)))));
    scenario.layout.road_speed = 0;
    assert!(matches!(Run::new(&scenario), Err(stet::Error::Call(_))));
}

#[test]
fn going_back_in_time_is_rejected() {
    let mut run = Run::new(&LONGHAUL.week(1)).unwrap();
    Rules::Simple.play(&mut run, HOUR).unwrap();
    assert!(matches!(Rules::Simple.play(&mut run, 0), Err(stet::Error::Call(_))));
    assert_eq!(run.now().unwrap(), HOUR);
}

#[test]
fn a_dispatcher_error_closes_its_own_run_and_no_other() {
    let mut run = Run::new(&LONGHAUL.week(1)).unwrap();
    let mut copy = run.fork().unwrap();
    assert!(copy.play_until(HOUR, |_| Err("no rules file".into())).is_err());
    assert!(copy.now().is_err());
    assert_eq!(Rules::Simple.play(&mut run, HOUR).unwrap(), Outcome::Paused);
}

#[test]
fn copies_played_on_several_threads_match_the_original() {
    let mut run = Run::new(&LONGHAUL.week(1)).unwrap();
    Rules::Simple.play(&mut run, DAY).unwrap();
    let go_on = |run: &mut Run| {
        Rules::Simple.play(run, 2 * DAY).unwrap();
        (run.report().unwrap(), run.breakdowns().unwrap())
    };
    let results = std::thread::scope(|scope| {
        let threads = [(); 3].map(|_| scope.spawn(|| go_on(&mut run.fork().unwrap())));
        threads.map(|thread| thread.join().unwrap())
    });
    let original = go_on(&mut run);
    assert!(results.iter().all(|result| *result == original));
}
