#!/bin/sh
# Builds the library as a crate, and runs the Rust caller's tests and README.md's examples. It runs
# in the package's folder.
set -e

stet build --lib rust terminal.stet -o dist/rust
cargo test --offline --quiet --release --manifest-path hosts/rust/Cargo.toml --target-dir dist/target

# Prints README.md's fenced block at this position, counting from 1.
block() { awk -v wanted="$1" '/^```/ { fences++; next } fences == 2 * wanted - 1' README.md; }

# README.md shows each example as it is, and then what it prints.
at=1
for example in crane_or_truck hold_a_ship; do
  block $at | diff - hosts/rust/examples/$example.rs
  cargo run --offline --quiet --release --manifest-path hosts/rust/Cargo.toml \
    --target-dir dist/target --example $example > dist/$example.txt
  block $((at + 1)) | diff - dist/$example.txt
  at=$((at + 2))
done
