//! Moves cut-offs midweek, at the sample hub.
mod common;

use common::finish;
use planner::{ports::HUB, rules::Rules, DAY, HOUR};
use stet_terminal::*;

const SHIP_7: usize = 6;
const HORIZON: i64 = 14 * DAY;

#[test]
fn holding_ship_7_in_a_copy_rolls_less_and_takes_longer_as_in_an_edited_scenario() {
    let mut scenario = HUB.week(1);
    let cut_off = scenario.ships[SHIP_7].cut_off.unwrap();
    let mut run = Run::new(&scenario).unwrap();
    Rules::Simple.play(&mut run, cut_off - 1).unwrap();
    let mut copy = run.fork().unwrap();
    copy.move_cut_off(SHIP_7, cut_off + 4 * HOUR).unwrap();

    let (held, unchanged) =
        (finish(&mut copy, &Rules::Simple, HORIZON), finish(&mut run, &Rules::Simple, HORIZON));
    assert_eq!((unchanged[SHIP_7].rolled_from.len(), held[SHIP_7].rolled_from.len()), (202, 18));
    let longer = held[SHIP_7].time_in_port - unchanged[SHIP_7].time_in_port;
    assert_eq!((longer as f64 / HOUR as f64).round(), 5.0);

    assert_eq!(unchanged, finish(&mut Run::new(&scenario).unwrap(), &Rules::Simple, HORIZON));
    scenario.ships[SHIP_7].cut_off = Some(cut_off + 4 * HOUR);
    assert_eq!(held, finish(&mut Run::new(&scenario).unwrap(), &Rules::Simple, HORIZON));
}

#[test]
fn an_impossible_move_is_refused_and_the_run_goes_on() {
    let mut run = Run::new(&HUB.week(1)).unwrap();
    Rules::Simple.play(&mut run, DAY).unwrap();
    let mut undisturbed = run.fork().unwrap();
    for (ship, time, reason) in [
        (SHIP_7, i64::MIN, "the new cut-off of Ship 7 isn't in the future"),
        (SHIP_7, -1, "the new cut-off of Ship 7 isn't in the future"),
        (SHIP_7, 1_000_000_001, "the new cut-off of Ship 7 is after 1,000,000,000"),
        (SHIP_7, i64::MAX, "the new cut-off of Ship 7 is after 1,000,000,000"),
        (12, 2 * DAY, "ship 12 isn't in the scenario"),
        (1 << 56, 2 * DAY, "ship 72057594037927936 isn't in the scenario"),
    ] {
        let result = run.move_cut_off(ship, time);
        let Err(stet::Error::Failed(refused)) = result else { panic!("{result:?}") };
        assert_eq!(refused.to_string(), reason);
    }

    // A larger number can't be passed to the library, so the call is rejected before it begins.
    let result = run.move_cut_off(usize::MAX, 2 * DAY);
    assert!(matches!(result, Err(stet::Error::Call(_))));
    assert_eq!(
        finish(&mut run, &Rules::Simple, HORIZON),
        finish(&mut undisturbed, &Rules::Simple, HORIZON)
    );
}
