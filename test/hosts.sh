#!/bin/sh
set -e

# Builds the crate, tests it from Rust, and runs the demo. It starts in the project's folder.
stet build --lib rust stagerace.stet -o dist/rust
cd hosts/rust
cargo test --offline --quiet
cargo run --offline --quiet | grep "isn't medical advice"
cargo run --offline --quiet eager | grep "Fuel cost"
