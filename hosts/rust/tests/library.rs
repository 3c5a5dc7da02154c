//! Calls the library as the membership program would.

mod common;

use common::{answer, size, templates_only, writer};
use stet_address_label::{stet, Field, Flag, Flaw, LabelWriter, Refusal};

#[test]
fn a_paste_becomes_a_record_and_a_label() {
    let pasted = "Kenji Sato, 2-8-1 Nishi-Shinjuku, Shinjuku-ku, Tokyo 163-8001, Japan";
    let (record, label) = templates_only().write(pasted, &size(5, 30)).unwrap();

    assert_eq!(record.country, "JP");
    assert_eq!(record.text_of(Field::HouseNumber).unwrap().as_deref(), Some("2-8-1"));
    assert_eq!(record.flags, []);
    assert_eq!(
        label.lines,
        ["Kenji Sato", "2-8-1 Nishi-Shinjuku", "Shinjuku-ku, Tokyo 163-8001", "JAPAN"]
    );
}

#[test]
fn a_flagged_record_can_be_corrected_and_laid_out_again() {
    let writer = templates_only();
    let mut record = writer.read("Anna Roth\nAm Markt 5\nlinks\n10115 Berlin\nGermany").unwrap();
    assert_eq!(record.flags, [Flag::Unclassified("links".into())]);

    record.parts[3].field = Field::Apartment;
    let label = writer.lay_out(&record, &size(5, 30)).unwrap();
    assert_eq!(label.lines, ["Anna Roth", "Am Markt 5, links", "10115 Berlin"]);
}

#[test]
fn a_refusal_says_why() {
    let refusal = |pasted, size| answer(templates_only().write(pasted, &size)).unwrap_err();

    assert_eq!(refusal("Al, 1 Strand, London WC2N 5HY", size(9, 7)), Refusal::DoesNotFit);
    assert_eq!(
        refusal("Al, Via Roma 5, 00184 Roma, Italy", size(9, 40)),
        Refusal::UnknownCountry("Italy".into())
    );
}

#[test]
fn a_template_that_calls_a_number_optional_is_refused() {
    let mut templates = mailer::templates();
    templates[1].optional.push(Field::HouseNumber);

    let Err(stet::Error::Failed(error)) = LabelWriter::new(&templates, "DE") else { panic!() };
    assert_eq!((&error.code[..], error.flaw), ("FR", Flaw::NeverOptional(Field::HouseNumber)));
}

#[test]
fn threads_can_share_a_writer() {
    let writer = templates_only();
    std::thread::scope(|scope| {
        for thread in 0..4 {
            let writer = &writer;
            scope.spawn(move || {
                for number in thread * 100..(thread + 1) * 100 {
                    let pasted = format!("Al, Am Markt {number}, 10115 Berlin");
                    let (_, label) = writer.write(&pasted, &size(3, 20)).unwrap();
                    assert_eq!(label.lines[1], format!("Am Markt {number}"));
                }
            });
        }
    });
}

#[test]
fn every_name_of_a_name_only_country_finds_it() {
    let name_only = mailer::name_only();
    let writer = writer();

    // The UN has 193 members.
    assert_eq!(mailer::templates().len() + name_only.len(), 193 + 2);
    for country in &name_only {
        assert_eq!(country.name, country.name.to_uppercase());
        for name in country.aliases.iter().chain([&country.name]) {
            let pasted = format!("Al\n12 Long Road\n10115 Town\n{name}");
            let record = writer.read_as(&pasted, &country.code).unwrap();
            let label = writer.lay_out(&record, &size(4, 32)).unwrap();
            assert_eq!(label.lines, ["Al", "12 Long Road", "10115 Town", &country.name]);
            assert_eq!(record.flags, [Flag::AsPasted]);
            if name != "GEORGIA" {
                assert_eq!(writer.read(&pasted).unwrap(), record);
            }
        }
    }
}
