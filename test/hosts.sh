#!/bin/sh
set -e

# Builds the crate, tests it from Rust, and runs the demo. It starts in the project's folder.
stet build --lib rust stagerace.stet -o dist/rust
cd hosts/rust
cargo test --offline --quiet

# The demo shows the notice, and says nothing of its own about safety.
notice="This is an imagined runner with assumed rates. It isn't medical advice, \
and it can't tell you whether any plan is safe."
for plan in "" steady eager heavy hungry; do
  printed=$(cargo run --offline --quiet $plan)
  test "$(echo "$printed" | grep -i -e safe -e medical)" = "$notice"
done

cargo run --offline --quiet eager | grep "Fuel cost"
