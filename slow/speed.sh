#!/bin/sh
# Runs the Rust caller's timing tests, one at a time. Run it from the package's folder.
set -e

stet build --lib rust terminal.stet -o dist/rust
cargo test --offline --quiet --release --manifest-path hosts/rust/Cargo.toml --target-dir dist/target \
  --test speed -- --ignored --test-threads 1 --nocapture
