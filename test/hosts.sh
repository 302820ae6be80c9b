#!/bin/sh
set -e

# Builds the crate, tests it from Rust, and runs the demo. It starts in the project's folder.
stet build --lib rust stagerace.stet -o dist/rust
cd hosts/rust
cargo test --offline --quiet

# The demo shows the notice, and says nothing of its own about safety.
notice="This is an imagined runner with assumed rates. It isn't medical advice, \
and it can't tell you whether any plan is safe."
for plan in "" steady eager heavy hungry even; do
  printed=$(cargo run --offline --quiet $plan)
  test "$(echo "$printed" | grep -i -e safe -e medical)" = "$notice"
done

cargo run --offline --quiet eager | grep "Fuel cost"
cargo run --offline --quiet hungry | grep -F "No dates at 3:00: NoneLeft"

details=$(cargo run --offline --quiet even)
echo "$details" | grep -F \
  "Dry after CP1, 3:46 to 4:08 and 18.7 to 20.0 km, losing 435 ml: could have carried more"
echo "$details" | grep -F \
  "Dry after CP2, 5:43 to 6:03 and 29.2 to 31.0 km, losing 430 ml: no more to be had there, \
with 453 ml passed up earlier"
echo "$details" | grep -F \
  "Dry after CP1, 3:45 to 4:06 and 18.7 to 20.0 km, losing 413 ml: could have carried more there, \
with 1983 ml passed up earlier"

# An unknown plan is refused, on standard error alone.
errors=$(mktemp)
trap 'rm "$errors"' EXIT
status=0
printed=$(cargo run --offline --quiet brisk 2>"$errors") || status=$?
test "$status" = 1
test -z "$printed"
grep -F "no plan has that name" "$errors"

# README.md's example runs as it's shown, and prints what it's said to.
cd ../..
block() { sed -n "/^\`\`\`$1\$/,/^\`\`\`\$/p" README.md | sed '1d;$d'; }
mkdir -p tmp/example/src
block rust > tmp/example/src/main.rs
{
  printf '[package]\nname = "example"\nversion = "0.1.0"\nedition = "2021"\n'
  block toml | sed 's|dist/rust|../../dist/rust|'
} > tmp/example/Cargo.toml
printed=$(cargo run --offline --quiet --manifest-path tmp/example/Cargo.toml)
test "$printed" = "$(block text)"
