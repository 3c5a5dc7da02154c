#!/bin/sh
# Builds the library for Rust, and runs the Rust caller's tests.
set -e

stet build --lib rust address_label.stet -o dist/rust
cargo test --offline --quiet --manifest-path hosts/rust/Cargo.toml
