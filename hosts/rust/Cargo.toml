[package]
name = "compare-plans"
version = "0.1.0"
edition = "2021"

[dependencies]
stet_stagerace = { path = "../../dist/rust" }
