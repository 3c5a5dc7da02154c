//! The limits that README.md lists. If one of these fails because it was mended, take it off that list.

mod common;

use common::{lay_out, read, read_with, text_of, texts, writer};
use stet_address_label::{Field, Flag, Refusal};

#[test]
fn reading_has_the_limits_that_the_readme_gives() {
    assert!(read("Al, 5 Church Street, Wales, UK").flags.contains(&Flag::Missing(Field::City)));

    let record = read("Al, 12 rue Foch, ring twice, 75002, France");
    assert_eq!((text_of(&record, Field::City), record.flags), ("ring twice".into(), vec![]));

    let record = read("Al, 12 rue Foch, 93290 Tremblay en France");
    assert_eq!(text_of(&record, Field::City), "Tremblay en");
    assert_eq!(record.flags, [Flag::GuessedCountry]);
}

#[test]
fn finding_a_name_has_the_limits_that_the_readme_gives() {
    for (pasted, country, is_guess) in [
        ("Al / 12 Elm St / Lebanon 17042", "LB", true),
        ("Al / 12 Elm St / Lebanon, PA 17042", "US", true),
        ("Al / 12 Elm St / 10314 Staten Island", "IS", true),
        ("Al / Am Markt 5 / 10115 Berlin / Jordan", "JO", false),
        ("Al / 12 rue Foch / Paris, France 75002 / Jordan", "JO", true),
        ("Jordan / Am Markt 5 / 10115 Berlin / Germany", "DE", true),
        ("Al / 00184 Roma, Italia / Milano | Paris | Hong Kong", "HK", false),
        ("Jean Dupont / 12 rue de Rivoli / 75001 Paris / RDC", "CD", false),
        ("Al / 12 avenue Lumumba / Kinshasa / Congo", "CG", false),
        ("Al / Via Roma 5 / 00184 Roma / Italy +39 06 1234567", "DE", true),
    ] {
        let record = read(pasted);
        assert_eq!(record.country, country);
        assert_eq!(record.flags.contains(&Flag::GuessedCountry), is_guess, "{pasted}");
    }

    for pasted in ["Al / Via Roma 5 / Roma Italy", "Al / Via Roma 5 / Roma / Italy / ring twice"] {
        assert_eq!(read_with(&writer(), pasted), Err(Refusal::NoCountry));
    }

    let record = read("Al / Santos / Brasil / 11010-000");
    assert_eq!(record.flags, [Flag::Unclassified("11010-000".into()), Flag::AsPasted]);
}

#[test]
fn a_town_before_a_phone_number_is_left_off_under_a_name_only_country() {
    let record = read("Ravi Rao / 12 MG Road / India / Bangalore +91 80 2345 6789");
    assert_eq!(texts(&record, Field::Phone), ["Bangalore +91 80 2345 6789"]);
    assert_eq!(record.flags, [Flag::AsPasted]);
}

#[test]
fn an_email_address_between_a_town_and_its_county_is_taken_for_the_town() {
    let record =
        read("Alice Long / 12 High Street / Guildford / alice@x.uk / Surrey / GU1 2AA / UK");
    assert_eq!(text_of(&record, Field::City), "alice@x.uk");
    assert_eq!(record.flags, [Flag::Guessed(Field::District)]);
    assert!(lay_out(&record, 5, 17).ends_with("[Guildford]"));
}

#[test]
fn a_phone_number_may_be_printed_or_refused_among_dashes_or_after_mobile_366() {
    let record = read("Anna Roth - Hauptstraße 12 - 030 1234567 - 10115 Berlin - Germany");
    assert_eq!(lay_out(&record, 8, 40), "Anna Roth / Hauptstraße 12 - 030 1234567 / 10115 Berlin");

    let pasted = "John Doe - 12345 Main St - Austin - TX - 78701 - 512-555-1234";
    assert_eq!(read_with(&writer(), pasted), Err(Refusal::UnknownCountry("Austin".into())));

    let top = "Luca Bruni / Mobile 366 1234567 / Via Roma 5 / 00184 Roma";
    assert_eq!(lay_out(&read(&format!("{top} / Italia")), 8, 40), format!("{top} / ITALY"));
}

#[test]
fn a_sign_after_a_templates_country_can_get_the_paste_refused() {
    assert_eq!(
        read_with(&writer(), "Anna Roth / Hauptstraße 12 / 10115 Berlin / Germany -"),
        Err(Refusal::UnknownCountry("Germany -".into()))
    );
}

#[test]
fn a_wider_label_may_be_refused_where_a_narrower_one_fits() {
    let record = read("Jean-Baptiste de la Tour / 12 bis rue de Rivoli / 75001 Paris / France");
    assert_ne!(lay_out(&record, 4, 19), "refused");
    assert_eq!(lay_out(&record, 4, 20), "refused");
}
