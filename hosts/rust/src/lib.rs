//! The planner's side of the simulator: her ports and her dispatch rules.
pub mod ports;
pub mod rules;

pub const HOUR: i64 = 3600;
pub const DAY: i64 = 24 * HOUR;
