//! Runs the built `mailer` command.

use std::io::Write;
use std::process::{Command, Stdio};

/// Returns the exit code and what was printed.
fn mailer(args: &[&str], input: &str) -> (i32, String) {
    let mut child = Command::new(env!("CARGO_BIN_EXE_mailer"))
        .args(args)
        .stdin(Stdio::piped())
        .stdout(Stdio::piped())
        .stderr(Stdio::piped())
        .spawn()
        .unwrap();
    child.stdin.take().unwrap().write_all(input.as_bytes()).unwrap();
    let output = child.wait_with_output().unwrap();
    let printed = String::from_utf8([output.stdout, output.stderr].concat()).unwrap();
    (output.status.code().unwrap(), printed)
}

#[test]
fn the_demo_prints_what_the_readme_shows() {
    let (code, printed) = mailer(&["DE", "5", "24"], include_str!("../members.txt"));
    let shown = format!("```text\n{}\n```", printed.trim_end());
    assert!(include_str!("../../../README.md").contains(&shown), "{printed}");
    assert_eq!(code, 1);
}

#[test]
fn a_phone_number_is_shown_under_the_label() {
    let pasted = "John Doe\n123 Main St\nAustin, TX 78701\nPhone: (512) 555-1234\n";
    let printed = "John Doe\n123 Main St\nAustin, TX 78701\nUNITED STATES\n  \
                   - phone: Phone: (512) 555-1234\n  ! check: GuessedCountry\n\n";
    assert_eq!(mailer(&["DE", "6", "32"], pasted), (0, printed.into()));
}

#[test]
fn bad_arguments_are_explained() {
    assert_eq!(mailer(&["XX", "5", "24"], ""), (2, "the template for XX is missing\n".into()));

    let (code, printed) = mailer(&["DE", "five", "24"], "");
    assert!(code == 2 && printed.starts_with("usage:"));
}
