//! The planner's side of the simulator: her ports and her dispatch rules.
