//! What the tests share.
use planner::rules::Rules;
use stet_terminal::*;

/// Plays the rest of a run, which has to finish by this time.
pub fn finish(run: &mut Run, rules: &Rules, by: i64) -> Vec<ShipReport> {
    assert_eq!(rules.play(run, by).unwrap(), Outcome::Finished);
    run.report().unwrap()
}
