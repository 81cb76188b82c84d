[package]
name = "pond_report"
version = "0.1.0"
edition = "2021"

[dependencies]
stet_shrimp_groups = { path = "../../dist/rust" }
