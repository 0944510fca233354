//! Runs the built demo.
use std::process::Command;

const SAVED: usize = 2;
const ROLLED: usize = 4;

fn demo(port: &str) -> String {
    let output = Command::new(env!("CARGO_BIN_EXE_planner")).arg(port).output().unwrap();
    assert!(output.status.success());
    String::from_utf8(output.stdout).unwrap()
}

/// Reads a number in a choice's row, by its position among the words after the choice's name.
fn figure(text: &str, choice: &str, word: usize) -> f64 {
    let row = text.lines().find_map(|line| line.strip_prefix(choice)).unwrap();
    row.split_whitespace().nth(word).unwrap().parse().unwrap()
}

#[test]
fn the_demo_finds_that_trucks_save_more_than_a_crane_at_longhaul() {
    let text = demo("longhaul");
    let saved = |choice| figure(&text, choice, SAVED);
    assert!(saved("three more trucks") > saved("another crane") + 20.0, "{text}");
    assert_eq!(figure(&text, "no change", ROLLED), 0.0);
}

#[test]
fn the_demo_finds_that_more_trucks_roll_fewer_containers_at_the_hub() {
    let text = demo("hub");
    let rolled = |choice| figure(&text, choice, ROLLED);
    assert!(rolled("three more trucks") > 0.0, "{text}");
    assert!(rolled("three more trucks") < rolled("no change"), "{text}");
}
