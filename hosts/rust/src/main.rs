//! Plays a sample port until Tuesday noon, and then tries each choice on a copy of that run.
use planner::{ports, rules::Rules, DAY, HOUR};
use std::{collections::HashSet, error::Error, process::ExitCode};
use stet_terminal::{Area, Machine, Outcome, Run, ShipReport};

const TUESDAY_NOON: i64 = DAY + 12 * HOUR;
/// The week's last ships may need a few more days.
const HORIZON: i64 = 14 * DAY;

const AREAS: [(Area, &str, char); 7] = [
    (Area::QuayCranes, "quay cranes", 'Q'),
    (Area::Trucks, "trucks", 't'),
    (Area::Yard, "yard", 'Y'),
    (Area::Berth, "berth", 'b'),
    (Area::Gate, "gate", 'g'),
    (Area::Cargo, "cargo", 'c'),
    (Area::Dispatch, "dispatch", 'd'),
];

fn main() -> Result<ExitCode, Box<dyn Error>> {
    let name = std::env::args().nth(1).unwrap_or("longhaul".into());
    let Some((_, port)) = ports::SAMPLES.iter().find(|(each, _)| *each == name) else {
        eprintln!("usage: planner [{}]", ports::SAMPLES.map(|(name, _)| name).join(" | "));
        return Ok(ExitCode::from(2));
    };

    let scenario = port.week(1);
    let mut tuesday = Run::new(&scenario)?;
    Rules::Simple.play(&mut tuesday, TUESDAY_NOON)?;

    let unchanged = finish(&tuesday, &[], &Rules::Simple)?;
    println!("With no change:");
    unchanged.iter().for_each(print_ship);

    let crane = [ports::quay_crane("new crane", 0)];
    let trucks = ["new truck 1", "new truck 2", "new truck 3"].map(ports::truck);
    println!("\nFrom Tuesday noon   in port    saved  rolled  delay, at 4 hours a letter");
    print_choice("no change", &unchanged, &unchanged);
    print_choice("another crane", &finish(&tuesday, &crane, &Rules::Simple)?, &unchanged);
    print_choice("three more trucks", &finish(&tuesday, &trucks, &Rules::Simple)?, &unchanged);
    let careful = Rules::careful(&scenario);
    print_choice("careful stacking", &finish(&tuesday, &[], &careful)?, &unchanged);
    println!("\n{}", AREAS.map(|(_, name, letter)| format!("{letter} {name}")).join(", "));
    Ok(ExitCode::SUCCESS)
}

/// Plays the rest of the week on a copy of a run.
fn finish(run: &Run, bought: &[Machine], rules: &Rules) -> Result<Vec<ShipReport>, Box<dyn Error>> {
    let mut run = run.fork()?;
    for machine in bought {
        run.add_machine(machine)?;
    }
    // An unfinished run's delays stop short, so it would look better than it is.
    match rules.play(&mut run, HORIZON)? {
        Outcome::Finished => Ok(run.report()?),
        Outcome::Paused => Err("the work wasn't done in two weeks".into()),
        Outcome::Gridlock(stuck) => {
            let waits: Vec<String> = stuck.iter().map(|each| each.to_string()).collect();
            Err(format!("gridlock: {}", waits.join("; ")).into())
        }
    }
}

fn hours(seconds: i64) -> f64 {
    seconds as f64 / HOUR as f64
}

fn print_ship(ship: &ShipReport) {
    let largest = ship.causes.iter().take(3);
    let causes: Vec<_> =
        largest.map(|c| format!("{:?} {:.1}", c.cause, hours(c.seconds))).collect();
    println!("  {:<8}{:>5.1} h delay: {}", ship.name, hours(ship.delay), causes.join(", "));
}

fn print_choice(choice: &str, ships: &[ShipReport], unchanged: &[ShipReport]) {
    let in_port = |ships: &[ShipReport]| hours(ships.iter().map(|ship| ship.time_in_port).sum());
    let bar = AREAS.map(|(area, _, letter)| {
        let causes = ships.iter().flat_map(|ship| &ship.causes).filter(|each| each.area == area);
        let letters = hours(causes.map(|each| each.seconds).sum()) / 4.0;
        letter.to_string().repeat(letters.round() as usize)
    });
    let saved = in_port(unchanged) - in_port(ships);
    let rolled = containers_rolled(ships);
    println!("{choice:<19}{:>6.1} h {saved:>6.1} h {rolled:>7}  {}", in_port(ships), bar.concat());
}

/// A container counts once, however many ships it misses.
fn containers_rolled(ships: &[ShipReport]) -> usize {
    let rolled = ships.iter().flat_map(|ship| &ship.rolled_from);
    rolled.map(|each| each.container).collect::<HashSet<_>>().len()
}
