//! What the test files share. Mail is from Germany, to the club's countries. In a paste or a label,
//! " / " stands for a line break.

// Each test file is a crate of its own, and uses only some of these.
#![allow(dead_code)]

use stet_address_label::{stet, Address, Field, LabelSize, LabelWriter, Refusal};

pub fn writer() -> LabelWriter {
    writer_in("DE")
}

pub fn writer_in(home: &str) -> LabelWriter {
    LabelWriter::with_name_only(&mailer::templates(), &mailer::name_only(), home).unwrap()
}

/// A writer that has no name-only countries.
pub fn templates_only() -> LabelWriter {
    LabelWriter::new(&mailer::templates(), "DE").unwrap()
}

pub fn size(max_lines: usize, max_width: usize) -> LabelSize {
    LabelSize { max_lines, max_width }
}

/// Returns a call's value or its refusal. Any other error fails the test.
pub fn answer<T>(result: Result<T, stet::Error<Refusal>>) -> Result<T, Refusal> {
    result.map_err(|error| match error {
        stet::Error::Failed(refusal) => refusal,
        other => panic!("{other:?}"),
    })
}

pub fn read_with(writer: &LabelWriter, pasted: &str) -> Result<Address, Refusal> {
    answer(writer.read(&pasted.replace(" / ", "\n")))
}

pub fn read(pasted: &str) -> Address {
    read_with(&writer(), pasted).unwrap()
}

pub fn read_as(pasted: &str, code: &str) -> Address {
    writer().read_as(&pasted.replace(" / ", "\n"), code).unwrap()
}

pub fn lay_out(record: &Address, max_lines: usize, max_width: usize) -> String {
    lay_out_with(&writer(), record, max_lines, max_width)
}

/// Returns all that a label has, so that comparing the text checks all of it: its lines, each part
/// that was abbreviated in braces, and each that was given up in brackets. Returns "refused" if the
/// record doesn't fit.
pub fn lay_out_with(
    writer: &LabelWriter,
    record: &Address,
    max_lines: usize,
    max_width: usize,
) -> String {
    let label = match answer(writer.lay_out(record, &size(max_lines, max_width))) {
        Err(Refusal::DoesNotFit) => return "refused".into(),
        other => other.unwrap(),
    };

    let mut text = label.lines.join(" / ");
    text.extend(label.abbreviated.iter().map(|part| format!(" {{{}}}", part.text)));
    text.extend(label.dropped.iter().map(|part| format!(" [{}]", part.text)));
    text
}

/// Returns the text of the field's first part, which the record has to have.
pub fn text_of(record: &Address, field: Field) -> String {
    record.text_of(field).unwrap().unwrap()
}

/// Returns the text of each of the field's parts.
pub fn texts(record: &Address, field: Field) -> Vec<&str> {
    record.parts.iter().filter(|part| part.field == field).map(|part| &part.text[..]).collect()
}
