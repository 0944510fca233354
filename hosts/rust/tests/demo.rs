//! Runs the built demo.
use std::process::Command;

#[test]
fn the_demo_finds_that_trucks_save_more_than_a_crane_at_longhaul() {
    let output = Command::new(env!("CARGO_BIN_EXE_planner")).arg("longhaul").output().unwrap();
    assert!(output.status.success());
    let text = String::from_utf8(output.stdout).unwrap();
    let saved = |choice: &str| -> f64 {
        let row = text.lines().find_map(|line| line.strip_prefix(choice)).unwrap();
        row.split_whitespace().nth(2).unwrap().parse().unwrap()
    };
    assert!(saved("three more trucks") > saved("another crane") + 20.0, "{text}");
}
