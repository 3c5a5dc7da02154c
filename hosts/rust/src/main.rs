//! Prints a label for each address on standard input. Blank lines separate the addresses.

use std::error::Error;
use std::io::read_to_string;
use std::process::ExitCode;

use stet_address_label::{stet, Field, LabelSize, LabelWriter};

const USAGE: &str = "usage: mailer HOME_COUNTRY MAX_LINES MAX_WIDTH < addresses";

fn main() -> ExitCode {
    match run() {
        Ok(true) => ExitCode::SUCCESS,
        Ok(false) => ExitCode::from(1),
        Err(error) => {
            eprintln!("{error}");
            ExitCode::from(2)
        }
    }
}

/// Returns false if any address was refused.
fn run() -> Result<bool, Box<dyn Error>> {
    let args: Vec<String> = std::env::args().skip(1).collect();
    let [home, max_lines, max_width] = &args[..] else { return Err(USAGE.into()) };
    let size = LabelSize {
        max_lines: max_lines.parse().map_err(|_| USAGE)?,
        max_width: max_width.parse().map_err(|_| USAGE)?,
    };

    let writer = LabelWriter::with_name_only(&mailer::templates(), &mailer::name_only(), home)?;
    let input = read_to_string(std::io::stdin())?;
    let lines: Vec<&str> = input.lines().collect();
    let mut all_written = true;

    for pasted in lines.split(|line| line.trim().is_empty()).filter(|lines| !lines.is_empty()) {
        match writer.write(&pasted.join("\n"), &size) {
            Ok((record, label)) => {
                println!("{}", label.lines.join("\n"));
                for part in &label.abbreviated {
                    println!("  - abbreviated: {}", part.text);
                }
                for part in &label.dropped {
                    println!("  - left off: {}", part.text);
                }
                for part in record.parts.iter().filter(|part| part.field == Field::Phone) {
                    println!("  - phone: {}", part.text);
                }
                for flag in &record.flags {
                    println!("  ! check: {flag:?}");
                }
            }
            Err(stet::Error::Failed(refusal)) => {
                println!("  ! refused {:?}: {refusal}", pasted[0]);
                all_written = false;
            }
            Err(other) => return Err(other.into()),
        }
        println!();
    }

    Ok(all_written)
}
