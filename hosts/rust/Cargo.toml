[package]
name = "mailer"
version = "0.1.0"
edition = "2021"

[dependencies]
stet_address_label = { path = "../../dist/rust" }
