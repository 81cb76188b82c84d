#!/bin/sh
# Builds the library as a crate, and runs the Rust tests. It starts in the package's folder.
set -eu

stet build --lib rust shrimp_groups.stet -o dist/rust
cargo test --offline --quiet --manifest-path hosts/rust/Cargo.toml
