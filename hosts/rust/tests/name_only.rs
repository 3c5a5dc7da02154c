//! Mail from Germany to the club's name-only countries. " / " stands for a line break.

mod common;

use common::{lay_out, lay_out_with, read, read_as, read_with, templates_only, writer};
use stet_address_label::{
    stet, Address, Field, Flag, Flaw, LabelWriter, NameOnlyCountry, Part, Refusal,
};

fn plain_lines(lines: &str) -> Vec<Part> {
    lines.split(" / ").map(|text| Part { field: Field::PlainLine, text: text.into() }).collect()
}

const LUCA: &str = "Luca Bruni / Via Roma 5 / 00184 Roma RM";

#[test]
fn a_paste_is_printed_as_it_is_above_its_country() {
    let phone = "Tel. +39 06 1234567";
    for pasted in [format!("{LUCA} / Italia"), format!("{}, Italia", LUCA.replace(" / ", ", "))] {
        let mut expected =
            Address { country: "IT".into(), parts: plain_lines(LUCA), flags: vec![Flag::AsPasted] };
        assert_eq!(read(&pasted), expected);
        assert_eq!(lay_out(&expected, 6, 32), format!("{LUCA} / ITALY"));

        expected.parts.push(Part { field: Field::Phone, text: phone.into() });
        assert_eq!(read(&format!("{pasted} / {phone}")), expected);
        assert_eq!(lay_out(&expected, 6, 32), format!("{LUCA} / ITALY"));
    }

    assert_eq!(read_with(&writer(), "Italia"), Err(Refusal::Empty));
}

#[test]
fn plain_lines_are_joined_and_may_be_broken_after_a_comma() {
    let record =
        read("Rui Costa / Rua Augusta, 1500 / Consolação / São Paulo - SP / 01304-001 / Brasil");
    let lines = "Rui Costa / Rua Augusta, 1500 / Consolação / São Paulo, SP / 01304-001";
    assert_eq!(record.parts, plain_lines(lines));
    assert_eq!(lay_out(&record, 6, 32), format!("{lines} / BRAZIL"));
    assert_eq!(
        lay_out(&record, 4, 32),
        "Rui Costa, Rua Augusta, 1500 / Consolação, São Paulo, SP / 01304-001 / BRAZIL"
    );
    assert_eq!(
        lay_out(&record, 7, 13),
        "Rui Costa / Rua Augusta, / 1500 / Consolação / São Paulo, SP / 01304-001 / BRAZIL"
    );
}

#[test]
fn a_plain_line_is_not_broken_beside_a_number() {
    let jan = read("Jan de Vries / Keizersgracht 12 / 1015 CS Amsterdam / Nederland");
    assert_eq!(
        lay_out(&jan, 6, 16),
        "Jan de Vries / Keizersgracht 12 / 1015 CS / Amsterdam / NETHERLANDS"
    );
    assert_eq!(lay_out(&jan, 6, 15), "refused");

    let jo = read("Jo Bell / 24 Sussex Drive / Ottawa ON K1M 1M4 / Canada");
    assert_eq!(lay_out(&jo, 6, 15), "Jo Bell / 24 Sussex Drive / Ottawa / ON K1M 1M4 / CANADA");
}

#[test]
fn a_name_that_is_not_alone_at_the_end_is_a_guess() {
    for (pasted, label) in [
        (
            "Luca Bruni / Via Roma 5 / 00184 Roma Italy",
            "Luca Bruni / Via Roma 5 / 00184 Roma Italy / ITALY",
        ),
        (
            "Olena Koval / vul. Khreshchatyk 22 / Kyiv / Ukraine / 01001",
            "Olena Koval / vul. Khreshchatyk 22 / Kyiv / 01001 / UKRAINE",
        ),
        (
            "Wei Tan / 10 Orchard Road / Singapore 238801",
            "Wei Tan / 10 Orchard Road / Singapore 238801 / SINGAPORE",
        ),
    ] {
        let record = read(pasted);
        assert_eq!(record.flags, [Flag::AsPasted, Flag::GuessedCountry]);
        assert_eq!(lay_out(&record, 6, 32), label);
    }
}

#[test]
fn a_city_may_have_its_countrys_name() {
    let record = read("Marc Weber / 5 rue Neuve / Luxembourg / Luxembourg");
    assert_eq!(lay_out(&record, 6, 32), "Marc Weber / 5 rue Neuve / Luxembourg / LUXEMBOURG");
    assert_eq!(record.flags, [Flag::AsPasted]);
}

#[test]
fn a_town_a_state_or_a_person_is_not_a_country() {
    for (pasted, country) in [
        ("John Doe / 12345 Elm St / Mexico, MO 65265", "US"),
        ("John Doe / 12 Peach St / Atlanta, Georgia 30301", "US"),
        ("Anna Roth / Hauptstraße 5 / 10115 Berlin / c/o Michael Jordan", "DE"),
        ("Anna Roth / Hauptstraße 5 / 10115 Berlin / Germany / Jordan", "DE"),
    ] {
        let record = read(pasted);
        assert_eq!(record.country, country);
        assert!(record.flags.contains(&Flag::GuessedCountry));
        assert_eq!(read_with(&templates_only(), pasted), Ok(record));
    }
}

#[test]
fn the_country_of_georgia_is_only_read_if_its_code_is_given() {
    let top = "Nino Beridze / 12 Rustaveli Ave / 0108 Tbilisi";
    let named = format!("{top} / Georgia");
    assert_eq!(read_with(&writer(), &named), Err(Refusal::NoCountry));
    assert_eq!(read_with(&templates_only(), &named), Err(Refusal::NoCountry));

    for pasted in [top, &named] {
        let record = read_as(pasted, "GE");
        assert_eq!(lay_out(&record, 6, 32), format!("{top} / GEORGIA"));
        assert_eq!(record.flags, [Flag::AsPasted]);
    }
}

#[test]
fn a_name_only_country_shares_nothing_with_a_template_and_is_not_home() {
    let rejection = |code: &str, alias: &str, home| {
        let other = NameOnlyCountry {
            code: code.into(),
            name: "ITALY".into(),
            aliases: vec![alias.into()],
        };
        match LabelWriter::with_name_only(&mailer::templates(), &[other], home) {
            Err(stet::Error::Failed(error)) => (error.code, error.flaw),
            _ => panic!("not rejected"),
        }
    };

    assert_eq!(rejection("FR", "Italia", "DE"), ("FR".into(), Flaw::RepeatedCode));
    assert_eq!(rejection("IT", "UK", "DE"), ("IT".into(), Flaw::SharedName("UK".into())));
    assert_eq!(rejection("IT", "Italia", "IT"), ("IT".into(), Flaw::Missing));
    assert_eq!(
        read_with(&templates_only(), &format!("{LUCA} / Italia")),
        Err(Refusal::UnknownCountry("Italia".into()))
    );
}

#[test]
fn a_stored_record_stays_plain_once_its_country_has_a_template() {
    let record = read("Jo Bell / 24 avenue du Général Foch / 1015 CS Amsterdam / Nederland");
    let mut templates = mailer::templates();
    let mut dutch = templates[1].clone();
    (dutch.code, dutch.name, dutch.aliases) = ("NL".into(), "NETHERLANDS".into(), vec![]);
    templates.push(dutch);

    let later = LabelWriter::new(&templates, "DE").unwrap();
    assert_eq!(
        lay_out_with(&later, &record, 6, 14),
        "Jo Bell / 24 avenue du / Général Foch / 1015 CS / Amsterdam / NETHERLANDS"
    );
}

#[test]
fn a_name_at_the_end_outranks_one_before_a_house_number() {
    for title in ["Sales Manager, Germany", "Sales Director, USA"] {
        let top = format!("Jane Doe / {title} / 10230 Jasper Ave / Edmonton, AB T5J 4P6");
        let record = read(&format!("{top} / Canada"));
        assert_eq!(lay_out(&record, 8, 40), format!("{top} / CANADA"));
        assert_eq!(record.flags, [Flag::AsPasted, Flag::GuessedCountry]);
    }

    let record = read("Marie, France, 10230 Jasper Ave, Edmonton, AB, T5J 4P6, Canada");
    assert_eq!(
        lay_out(&record, 8, 40),
        "Marie / France / 10230 Jasper Ave / Edmonton / AB / T5J 4P6 / CANADA"
    );
    assert_eq!(record.flags, [Flag::AsPasted, Flag::GuessedCountry]);
}

#[test]
fn another_countrys_name_alone_on_a_line_makes_the_country_a_guess() {
    for pasted in [
        "Luca Bruni / Via Roma 5 / 00184 Roma / Italia / Milano | Paris | Hong Kong",
        "Luca Bruni / Via Roma 5 / 00184 Roma / Italia / Schweiz - +41 79 123 45 67",
        "Anna Roth / Hauptstraße 5 / 10115 Berlin / Germany / Offices: Germany | France | USA",
    ] {
        assert!(read(pasted).flags.contains(&Flag::GuessedCountry), "{pasted}");
    }

    for pasted in [
        "John Doe / 123 Main St / Atlanta / Georgia / 30301 / USA",
        "John Doe / 12 Elm St / Lebanon, PA 17042 / USA",
    ] {
        assert_eq!(read(pasted).flags, []);
    }
}

#[test]
fn a_given_code_outranks_a_templates_name_and_adds_no_flag() {
    let pasted = "Nino Beridze / 12 Rustaveli Ave / 0108 Tbilisi / Germany";
    let record = read_as(pasted, "GE");
    assert_eq!(lay_out(&record, 8, 40), format!("{pasted} / GEORGIA"));
    assert_eq!(record.flags, [Flag::AsPasted]);
}
