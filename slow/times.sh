#!/bin/sh
# Checks the times that README.md gives. Run it from the package's folder, on an idle machine.
set -eu

stet build --lib rust shrimp_groups.stet -o dist/rust
cargo test --offline --release --manifest-path hosts/rust/Cargo.toml --test times \
  -- --ignored --nocapture --test-threads 1
