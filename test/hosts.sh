#!/bin/sh
# Builds the library as a crate, and runs the Rust caller's tests. It runs in the package's folder.
set -eu

# Runs a cargo command, such as `test` or `run`, on the caller.
harness() {
  cargo "$@" --offline --quiet --manifest-path hosts/rust/Cargo.toml
}

# Runs the example that's named first, and fails unless it prints just the text that's given second.
expect_example() {
  printed=$(harness run --example "$1")
  echo "$printed"
  test "$printed" = "$2"
}

stet build --lib rust ancestors.stet -o dist/rust
harness test
harness run

# README.md shows these answers. Laboratories keep their seeds, so they must never change.
expect_example quick_start "0.492 from group 0
31 people in her tree
11 segments shared"

expect_example half_siblings "160 and 161 share 81, at 1 and 1 generations"

expect_example open_order "80 is a child of 65, with 0.5 from group 1
81 is a child of 79, with 0.5 from group 1"
