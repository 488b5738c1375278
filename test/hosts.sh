#!/bin/sh
# Builds the library as a crate, and runs the Rust caller's tests. It runs in the package's folder.
set -eu

stet build --lib rust ancestors.stet -o dist/rust
cargo test --offline --quiet --manifest-path hosts/rust/Cargo.toml
cargo run --offline --quiet --manifest-path hosts/rust/Cargo.toml

# Laboratories keep their seeds, so a change to what a seed gives shouldn't go unnoticed.
printed=$(cargo run --offline --quiet --manifest-path hosts/rust/Cargo.toml --example quick_start)
echo "$printed"
test "$printed" = "0.492 from group 0
31 people in her tree
11 segments shared"

printed=$(cargo run --offline --quiet --manifest-path hosts/rust/Cargo.toml --example half_siblings)
echo "$printed"
test "$printed" = "160 and 161 share 81, at 1 and 1 generations"

printed=$(cargo run --offline --quiet --manifest-path hosts/rust/Cargo.toml --example open_order)
echo "$printed"
test "$printed" = "80 is a child of 65, with 0.5 from group 1
81 is a child of 79, with 0.5 from group 1"
