//! Runs the built `mailer` command.

use std::fs::File;
use std::process::Command;

/// Returns the exit code and what was printed.
fn mailer(args: &[&str]) -> (i32, String) {
    let output = Command::new(env!("CARGO_BIN_EXE_mailer"))
        .args(args)
        .stdin(File::open("members.txt").unwrap())
        .output()
        .unwrap();
    let printed = String::from_utf8([output.stdout, output.stderr].concat()).unwrap();
    (output.status.code().unwrap(), printed)
}

#[test]
fn the_demo_prints_what_the_readme_shows() {
    let (code, printed) = mailer(&["DE", "5", "24"]);
    let shown = format!("```text\n{}\n```", printed.trim_end());
    assert!(include_str!("../../../README.md").contains(&shown), "{printed}");
    assert_eq!(code, 1);
}

#[test]
fn bad_arguments_are_explained() {
    assert_eq!(mailer(&["XX", "5", "24"]), (2, "the template for XX is missing\n".into()));

    let (code, printed) = mailer(&["DE", "five", "24"]);
    assert!(code == 2 && printed.starts_with("usage:"));
}
