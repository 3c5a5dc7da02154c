//! Phone numbers in mail from Germany to the club's countries. " / " stands for a line break.

mod common;

use common::{lay_out, read, read_as, read_with, texts, writer};
use stet_address_label::{stet, Field, Flag, Flaw, LabelWriter, Refusal};

const ANNA: &str = "Anna Roth / Hauptstraße 5 / 10115 Berlin";

#[test]
fn a_phone_number_is_in_the_record_and_not_on_the_label() {
    for phone in ["Tel. 030 1234567", "030 1234567", "Mobile: +49 171 1234567"] {
        for pasted in [
            format!("{ANNA} / Germany / {phone}"),
            format!("Anna Roth / {phone} / Hauptstraße 5 / 10115 Berlin / Germany"),
        ] {
            let record = read(&pasted);
            assert_eq!(texts(&record, Field::Phone), [phone]);
            assert_eq!(record.flags, []);
            assert_eq!(lay_out(&record, 6, 32), ANNA);
            assert_eq!(lay_out(&record, 3, 16), ANNA);
            assert_eq!(read_as(&pasted, "DE"), record);
        }
    }
}

#[test]
fn phone_numbers_cost_no_detail_and_are_not_given_up() {
    let record = read(
        "Alice Long / Oak & Ash Ltd / 12 High Street / Guildford / GU1 2AA / United Kingdom / \
         Tel. +44 1483 123456 / Fax +44 1483 654321",
    );
    assert_eq!(texts(&record, Field::Phone), ["Tel. +44 1483 123456", "Fax +44 1483 654321"]);

    let rest = "12 High Street / Guildford, GU1 2AA / UNITED KINGDOM";
    assert_eq!(lay_out(&record, 5, 20), format!("Alice Long / Oak & Ash Ltd / {rest}"));
    assert_eq!(lay_out(&record, 4, 20), format!("Alice Long / {rest} [Oak & Ash Ltd]"));
}

#[test]
fn a_phone_number_is_left_off_above_or_below_a_name_only_countrys_name() {
    for pasted in [
        "Luca Bruni / Via Roma 5 / 00184 Roma / Italia / Tel. +39 06 1234567",
        "Luca Bruni / Tel. 06 1234567 / Via Roma 5 / 00184 Roma / Italia",
        "Luca Bruni, Via Roma 5, 00184 Roma, +39 06 1234567, Italia",
    ] {
        let record = read(pasted);
        assert_eq!(texts(&record, Field::PlainLine), ["Luca Bruni", "Via Roma 5", "00184 Roma"]);
        assert_eq!((texts(&record, Field::Phone).len(), record.parts.len()), (1, 4));
        assert_eq!(record.flags, [Flag::AsPasted]);
        assert_eq!(lay_out(&record, 6, 32), "Luca Bruni / Via Roma 5 / 00184 Roma / ITALY");
        assert_eq!(lay_out(&record, 4, 12), "Luca Bruni / Via Roma 5 / 00184 Roma / ITALY");
    }
}

#[test]
fn a_name_only_country_whose_code_is_given_has_its_phone_number_left_off() {
    let top = "Nino Beridze / 12 Rustaveli Ave / 0108 Tbilisi";
    let record = read_as(&format!("{top} / Tel. +995 32 1234567"), "GE");
    assert_eq!(lay_out(&record, 6, 32), format!("{top} / GEORGIA"));
}

#[test]
fn a_countrys_name_with_only_a_phone_number_is_refused_as_empty() {
    assert_eq!(read_with(&writer(), "Italia / Tel. +39 06 1234567"), Err(Refusal::Empty));
}

#[test]
fn a_note_in_a_paste_with_a_phone_number_is_flagged_and_printed() {
    let top = "Anna Roth / Hauptstraße 5 / bitte zweimal klingeln / 10115 Berlin";
    let record = read(&format!("{top} / Germany / Tel. 030 1234567"));
    assert_eq!(lay_out(&record, 6, 32), top);
    assert_eq!(record.flags, [Flag::Unclassified("bitte zweimal klingeln".into())]);
}

#[test]
fn a_stored_parts_field_decides_whether_its_number_is_printed() {
    let mut record = read(&format!("{ANNA} / Germany / Tel. 030 1234567"));
    record.parts[5].field = Field::Unclassified;
    assert_eq!(lay_out(&record, 6, 32), format!("{ANNA} / Tel. 030 1234567"));

    let mut record = read(&format!("{ANNA} / 030 1234567 (privat) / Germany"));
    assert_eq!(lay_out(&record, 6, 32), format!("{ANNA} / 030 1234567 (privat)"));
    record.parts[5].field = Field::Phone;
    assert_eq!(lay_out(&record, 6, 32), ANNA);
}

#[test]
fn a_template_has_no_place_for_a_phone_number() {
    let mut templates = mailer::templates();
    templates[0].lines.push("{phone}".into());
    let Err(stet::Error::Failed(error)) = LabelWriter::new(&templates, "DE") else { panic!() };
    assert_eq!(error.flaw, Flaw::BadLine("{phone}".into()));
}

#[test]
fn a_name_that_leads_a_phone_number_under_a_complete_address_is_not_the_country() {
    let record = read("Luca Bruni / Via Roma 5 / 00184 Roma / Italy +39 06 1234567");
    assert_eq!(texts(&record, Field::Phone), ["Italy +39 06 1234567"]);
    assert_eq!((&record.country[..], record.flags), ("DE", vec![Flag::GuessedCountry]));
}

#[test]
fn a_long_house_number_is_printed() {
    for (top, country) in [
        ("Ravi Rao / 16-11-477-12, Dilsukhnagar / Hyderabad 500036", "India"),
        ("Nguyen Van An / 220/150/35/12, Xo Viet Nghe Tinh / Ho Chi Minh City 700000", "Vietnam"),
    ] {
        let record = read(&format!("{top} / {country}"));
        assert_eq!(lay_out(&record, 8, 40), format!("{top} / {}", country.to_uppercase()));
        assert_eq!(read_as(&format!("{top} / {country}"), &record.country), record);
    }

    let record = read("Taro Yamada / 4-12-15-1203, Ginza / Chuo-ku, Tokyo 104-0061 / Japan");
    assert_eq!(
        lay_out(&record, 8, 40),
        "Taro Yamada / 4-12-15-1203 Ginza / Chuo-ku, Tokyo 104-0061 / JAPAN"
    );
    assert_eq!(record.flags, []);
}

#[test]
fn a_customer_number_or_a_person_with_a_number_is_printed_above_the_address() {
    for (top, doubtful) in [
        ("Anna Roth / 912 345 678 / Packstation 123 / 10115 Berlin", "912 345 678"),
        ("Müller GmbH / Anna 0171 1234567 / Hauptstraße 5 / 10115 Berlin", "Anna 0171 1234567"),
    ] {
        let record = read(&format!("{top} / Germany"));
        assert_eq!(lay_out(&record, 8, 40), top);
        assert_eq!(record.flags, [Flag::Unclassified(doubtful.into())]);
    }
}

#[test]
fn a_bare_number_is_left_off_below_the_address_or_with_groups_of_3_3_and_4() {
    let record = read("John Doe / 512-555-1234 / 123 Main St / Austin, TX 78701 / USA");
    assert_eq!(texts(&record, Field::Phone), ["512-555-1234"]);

    let record = read("Ana Ruiz / Calle Mayor 5 / 28013 Madrid / España / 612 345 678");
    assert_eq!(texts(&record, Field::Phone), ["612 345 678"]);
}

#[test]
fn a_tab_a_dash_or_a_spaced_colon_keeps_a_phone_word_with_its_number() {
    let luca = "Luca Bruni / Via Roma 5 / 00184 Roma";
    let record = read(&format!("{luca} / Italia / Tel:\t+39 06 1234567"));
    assert_eq!(texts(&record, Field::Phone), ["Tel: +39 06 1234567"]);
    assert_eq!(lay_out(&record, 8, 40), format!("{luca} / ITALY"));

    let john = "John Doe / 123 Main St / Austin, TX 78701";
    let record = read(&format!("{john} / Phone - 512-555-1234"));
    assert_eq!(texts(&record, Field::Phone), ["Phone - 512-555-1234"]);
    assert_eq!(lay_out(&record, 8, 40), format!("{john} / UNITED STATES"));
    assert_eq!(record.flags, [Flag::GuessedCountry]);

    let jean = "Jean Dupont / 12 rue de Rivoli / 75001 Paris";
    let record = read(&format!("{jean} / France / Tél. : 01 23 45 67 89"));
    assert_eq!(texts(&record, Field::Phone), ["Tél. : 01 23 45 67 89"]);
    assert_eq!(lay_out(&record, 8, 40), format!("{jean} / FRANCE"));
    assert_eq!(record.flags, []);
}

#[test]
fn a_phone_word_before_a_tab_is_not_the_town() {
    let top = "Alice Long / 12 High Street";
    let record = read(&format!("{top} / Guildford / Tel:\t01483 123456 / Surrey / GU1 2AA / UK"));
    assert_eq!(texts(&record, Field::Phone), ["Tel: 01483 123456"]);
    assert_eq!(record.flags, []);
    assert_eq!(
        lay_out(&record, 5, 17),
        format!("{top} / Guildford, Surrey / GU1 2AA / UNITED KINGDOM")
    );
    assert_eq!(lay_out(&record, 4, 17), "refused");
}

#[test]
fn a_dash_after_a_phone_word_is_kept_in_a_phone_part_but_not_printed() {
    let record = read(&format!("{ANNA} / Germany / Fax - 030 - 1234567"));
    assert_eq!(texts(&record, Field::Phone), ["Fax - 030 - 1234567"]);
    assert_eq!(record.flags, []);

    let luca = "Luca Bruni / Via Roma 5 / 00184 Roma";
    let record = read(&format!("{luca} / Italia / Tel. - 06 1234567 - 00184"));
    let printed = "Tel. 06 1234567 - 00184";
    assert!(texts(&record, Field::Phone).is_empty());
    assert_eq!(lay_out(&record, 8, 40), format!("{luca} / {printed} / ITALY"));
    assert_eq!(record.flags, [Flag::Unclassified(printed.into()), Flag::AsPasted]);
}

#[test]
fn a_short_number_is_printed_above_the_address_and_left_off_below_it() {
    let record = read(
        "Anna Roth / 2123 4567 / Hauptstraße 5 / Tel. 030 1234567 / 10115 Berlin / 2123 4568 / \
         Germany",
    );
    assert_eq!(lay_out(&record, 8, 40), "Anna Roth / 2123 4567 / Hauptstraße 5 / 10115 Berlin");
    assert_eq!(record.flags, [Flag::Unclassified("2123 4567".into())]);
    assert_eq!(texts(&record, Field::Phone), ["Tel. 030 1234567", "2123 4568"]);

    let all: Vec<&str> = record.parts.iter().map(|part| &part.text[..]).collect();
    assert_eq!(
        all.join("|"),
        "Anna Roth|2123 4567|Hauptstraße|5|Tel. 030 1234567|10115|Berlin|2123 4568"
    );
}

#[test]
fn a_phone_number_may_have_the_digits_of_any_script() {
    let record = read("Ali / 12 Tahrir Street / Cairo / Egypt / +٢٠ ٢ ١٢٣٤٥٦٧٨");
    assert_eq!(lay_out(&record, 8, 40), "Ali / 12 Tahrir Street / Cairo / EGYPT");
    assert_eq!(texts(&record, Field::Phone), ["+٢٠ ٢ ١٢٣٤٥٦٧٨"]);

    let record = read(&format!("{ANNA} / Germany / 📞\t０３０ １２３４５６７"));
    assert_eq!(texts(&record, Field::Phone), ["📞 ０３０ １２３４５６７"]);
    assert_eq!(record.flags, []);
}
