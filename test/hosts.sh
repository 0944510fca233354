#!/bin/sh
# Builds the library as a crate, and runs the Rust caller's tests. It runs in the package's folder.
set -e

stet build --lib rust terminal.stet -o dist/rust
cargo test --offline --quiet --release --manifest-path hosts/rust/Cargo.toml --target-dir dist/target
