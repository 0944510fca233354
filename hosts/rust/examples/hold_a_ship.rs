use planner::{ports, rules::Rules, DAY, HOUR};
use std::collections::HashSet;
use stet_terminal::{Outcome, Run};

fn main() -> Result<(), Box<dyn std::error::Error>> {
    let scenario = ports::HUB.week(1);
    let ship = 6; // Ship 7
    let cut_off = scenario.ships[ship].cut_off.unwrap();
    let mut run = Run::new(&scenario)?;
    Rules::Simple.play(&mut run, cut_off - 1)?;

    let mut held = run.fork()?;
    held.move_cut_off(ship, cut_off + 4 * HOUR)?;
    for (choice, run) in [("no change", &mut run), ("held", &mut held)] {
        assert_eq!(Rules::Simple.play(run, 14 * DAY)?, Outcome::Finished);
        let all = run.report()?;
        for (who, ships) in [("Ship 7", &all[ship..=ship]), ("all ships", &all[..])] {
            let hours = ships.iter().map(|s| s.time_in_port).sum::<i64>() as f64 / HOUR as f64;
            let rolled: HashSet<_> =
                ships.iter().flat_map(|s| &s.rolled_from).map(|each| each.container).collect();
            println!("{choice:<11}{who:<10}{hours:>6.1} h in port {:>4} rolled", rolled.len());
        }
    }
    Ok(())
}
