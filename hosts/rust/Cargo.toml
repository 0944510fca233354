[package]
name = "planner"
version = "0.1.0"
edition = "2021"

[dependencies]
stet_terminal = { path = "../../dist/rust" }
