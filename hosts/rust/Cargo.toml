[package]
name = "harness"
version = "0.1.0"
edition = "2021"

[dependencies]
stet_ancestors = { path = "../../dist/rust" }

# Checking every segment of a population is slow without this.
[profile.dev]
opt-level = 1
