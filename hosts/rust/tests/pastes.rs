//! Everyday pastes, read with the club's countries. " / " stands for a line break.

mod common;

use common::{lay_out, read, read_with, size, text_of, writer, writer_in};
use stet_address_label::{Address, Field, Flag, LabelSize, Refusal};

const ROOMY: LabelSize = LabelSize { max_lines: 6, max_width: 32 };

/// Calls the library's `write`. Nothing may be abbreviated or given up.
fn write(home: &str, pasted: &str, size: LabelSize) -> (Address, String) {
    let (record, label) = writer_in(home).write(&pasted.replace(" / ", "\n"), &size).unwrap();
    assert_eq!((label.abbreviated, label.dropped), (vec![], vec![]));
    (record, label.lines.join(" / "))
}

fn street_and_number(record: &Address) -> [String; 2] {
    [Field::Street, Field::HouseNumber].map(|field| text_of(record, field))
}

#[test]
fn an_alias_above_the_postal_code_names_the_country() {
    for ending in [" / UK", ""] {
        let pasted =
            format!("Alice Long / 10 Princes Street / Edinburgh / Scotland / EH2 2AN{ending}");
        let (record, label) = write("DE", &pasted, size(4, 20));
        assert_eq!(label, "Alice Long / 10 Princes Street / Edinburgh, EH2 2AN / UNITED KINGDOM");
        assert_eq!(text_of(&record, Field::City), "Edinburgh");
        assert_eq!(record.flags, []);
    }
}

#[test]
fn a_name_between_the_city_and_the_postal_code_names_the_country() {
    let (record, label) = write("DE", "Marie Curie / 12 rue Foch / Paris, France 75002", ROOMY);
    assert_eq!(label, "Marie Curie / 12 rue Foch / 75002 Paris / FRANCE");
    assert_eq!(record.flags, []);
}

#[test]
fn a_name_between_the_region_and_the_postal_code_names_the_country() {
    let (record, label) = write("DE", "John Doe / 123 Main St / Austin, TX, USA 78701", ROOMY);
    assert_eq!(label, "John Doe / 123 Main St / Austin, TX 78701 / UNITED STATES");
    assert_eq!(text_of(&record, Field::City), "Austin");
    assert_eq!(text_of(&record, Field::Region), "TX");
    assert_eq!(record.flags, []);
}

#[test]
fn a_paste_may_end_with_two_names_of_its_country() {
    let pasted = "Al Long / 10 Downing Street / London / SW1A 2AA / England / United Kingdom";
    let (record, label) = write("DE", pasted, ROOMY);
    assert_eq!(label, "Al Long / 10 Downing Street / London / SW1A 2AA / UNITED KINGDOM");
    assert_eq!(record.flags, []);
}

#[test]
fn the_village_of_wales_is_a_district() {
    let pasted = "Al Long / 5 Church Street / Wales / Sheffield / S26 5LQ / UK";
    let (record, label) = write("DE", pasted, ROOMY);
    assert_eq!(label, "Al Long / 5 Church Street / Wales / Sheffield / S26 5LQ / UNITED KINGDOM");
    assert_eq!(text_of(&record, Field::District), "Wales");
    assert_eq!(record.flags, [Flag::Guessed(Field::District)]);
}

#[test]
fn a_phone_number_may_come_before_or_after_the_country() {
    for ending in ["Germany / Tel. 06221 123456", "Tel. 06221 123456 / Germany"] {
        let pasted = format!("Anna Roth / Am Markt 5 / 69117 Heidelberg / {ending}");
        let (record, label) = write("FR", &pasted, ROOMY);
        assert_eq!(label, "Anna Roth / Am Markt 5 / 69117 Heidelberg / GERMANY");
        assert_eq!(text_of(&record, Field::Phone), "Tel. 06221 123456");
        assert_eq!(record.flags, []);
    }
}

#[test]
fn a_bare_phone_number_is_neither_the_postal_code_nor_the_city() {
    let pasted = "Anna Roth / Hauptstraße 5 / 69117 Heidelberg / 06221 123456";
    let (record, label) = write("DE", pasted, ROOMY);
    assert_eq!(label, "Anna Roth / Hauptstraße 5 / 69117 Heidelberg");
    assert_eq!(text_of(&record, Field::PostalCode), "69117");
    assert_eq!(text_of(&record, Field::City), "Heidelberg");
    assert_eq!(text_of(&record, Field::Phone), "06221 123456");
    assert_eq!(record.flags, [Flag::GuessedCountry]);
}

#[test]
fn the_north_of_north_yorkshire_is_not_the_town() {
    let pasted = "Al Long / 12 High Street / Harrogate / North Yorkshire / HG1 1AA / UK";
    let (record, _) = write("DE", pasted, ROOMY);
    assert_eq!(text_of(&record, Field::City), "Harrogate");
    assert_eq!(text_of(&record, Field::Region), "North Yorkshire");
    assert_eq!(record.flags, []);
}

#[test]
fn north_way_is_wrapped_rather_than_called_n_way() {
    let pasted = "Al Long / 12345 North Way / Ava, MO 65608 / USA";
    let (_, label) = write("US", pasted, size(4, 14));
    assert_eq!(label, "Al Long / 12345 North / Way / Ava, MO 65608");
}

const BIRMINGHAM: &str = "12 High Street / Birmingham / West Midlands / B1 1AA";

#[test]
fn a_guessed_district_stays_if_there_is_no_region() {
    let record = read(&format!("Alice Long / {BIRMINGHAM} / UK"));
    assert_eq!(text_of(&record, Field::District), "Birmingham");
    assert_eq!(record.flags, [Flag::Guessed(Field::District)]);

    let whole = format!("Alice Long / {BIRMINGHAM} / UNITED KINGDOM");
    assert_eq!(lay_out(&record, 5, 20), "refused");
    assert_eq!(lay_out(&record, 6, 20), whole);

    let with_building = read(&format!("Alice Long / Rose Court / {BIRMINGHAM} / UK"));
    assert_eq!(lay_out(&with_building, 6, 20), whole + " [Rose Court]");
}

#[test]
fn a_district_may_go_once_its_flag_is_taken_off() {
    let mut record = read(&format!("Alice Long / {BIRMINGHAM} / UK"));
    record.flags.clear();
    assert_eq!(
        lay_out(&record, 5, 20),
        "Alice Long / 12 High Street / West Midlands / B1 1AA / UNITED KINGDOM [Birmingham]"
    );
}

#[test]
fn a_guessed_district_may_go_after_its_region() {
    let pasted =
        "Alice Long / 12 High Street / Little Snoring / Fakenham / Norfolk / NR21 0AA / UK";
    assert_eq!(
        lay_out(&read(pasted), 4, 18),
        "Alice Long / 12 High Street / Fakenham, NR21 0AA / UNITED KINGDOM \
         [Norfolk] [Little Snoring]"
    );
}

#[test]
fn a_block_with_a_roman_numeral_stays() {
    let pasted = "Alice Long / Block II / 12 High Street / Guildford / GU1 2AA / UK";
    let rest = "12 High Street / Guildford, GU1 2AA / UNITED KINGDOM";
    assert_eq!(lay_out(&read(pasted), 4, 18), "refused");
    assert_eq!(lay_out(&read(pasted), 4, 20), format!("Alice Long, Block II / {rest}"));

    let unnumbered = read(&pasted.replace("Block II", "Rose Court"));
    assert_eq!(lay_out(&unnumbered, 4, 18), format!("Alice Long / {rest} [Rose Court]"));
}

#[test]
fn text_after_the_name_makes_the_country_a_guess() {
    let record = read("John Doe, Room 5, 12345 Elm St, Germany, Pennsylvania");
    assert_eq!(record.flags, [Flag::Unclassified("Pennsylvania".into()), Flag::GuessedCountry]);

    let flags = |last: &str| {
        read(&format!("Anna Roth / Hauptstraße 5 / 10115 Berlin / Germany / {last}")).flags
    };

    let note = "bitte klingeln";
    assert_eq!(flags(note), [Flag::Unclassified(note.into()), Flag::GuessedCountry]);
    assert_eq!(flags("-"), [Flag::Unclassified("-".into())]);
    assert_eq!(flags("Tel. 030 1234567"), []);
}

#[test]
fn a_phone_number_before_the_city_is_not_the_street() {
    let top = "John Doe / 123 Broadway / 512 555 1234 / Austin, TX 78701";
    let (record, label) = write("DE", &format!("{top} / USA"), ROOMY);
    assert_eq!(label, "John Doe / 123 Broadway / Austin, TX 78701 / UNITED STATES");
    assert_eq!(street_and_number(&record), ["Broadway", "123"]);
    assert_eq!((text_of(&record, Field::Phone), record.flags), ("512 555 1234".into(), vec![]));

    let record = read("Anna Roth / Am Markt 5 / Tel. 030 1234567 / 10115 Berlin / Germany");
    assert_eq!(street_and_number(&record), ["Am Markt", "5"]);
    assert_eq!((text_of(&record, Field::Phone), record.flags), ("Tel. 030 1234567".into(), vec![]));
}

#[test]
fn the_only_street_may_look_like_a_phone_number() {
    let record = read("Anna Roth / Ring 1001-1003 / 10115 Berlin / Germany");
    assert_eq!(street_and_number(&record), ["Ring", "1001-1003"]);
    assert_eq!(record.flags, []);
}

#[test]
fn a_soft_hyphen_in_the_name_is_ignored() {
    let top = "Anna Roth / Hauptstraße 5 / 10115 Berlin";
    let (record, label) = write("DE", &format!("{top} / Deutsch\u{ad}land"), ROOMY);
    assert_eq!(label, top);
    assert_eq!(record.flags, []);
}

#[test]
fn a_firm_or_a_detail_numbered_in_words_may_be_given_up() {
    let rest = "12 High Street / Guildford, GU1 2AA";
    for detail in ["Acme Ltd", "Block Two"] {
        let record = read(&format!("Accounts Dept / {detail} / {rest} / UK"));
        assert_eq!(record.flags, []);
        assert_eq!(
            lay_out(&record, 4, 18),
            format!("Accounts Dept / {rest} / UNITED KINGDOM [{detail}]")
        );
    }
}

#[test]
fn a_zero_width_space_splits_no_word() {
    let record = read("John Doe / 1\u{200b}23 Ma\u{200b}in St / Austin, TX 787\u{200b}01 / USA");
    assert_eq!(text_of(&record, Field::HouseNumber), "123");
    assert_eq!(text_of(&record, Field::PostalCode), "78701");
    assert_eq!(record.flags, []);
    assert_eq!(
        lay_out(&record, 8, 40),
        "John Doe / 123 Main St / Austin, TX 78701 / UNITED STATES"
    );
}

#[test]
fn a_dash_or_a_comma_in_a_number_splits_nothing() {
    for (pasted, label) in [
        (
            "João Silva, Av. Paulista 1000, 01310 - 100 São Paulo, Brasil",
            "João Silva / Av. Paulista 1000 / 01310 - 100 São Paulo / BRAZIL",
        ),
        (
            "Jan de Vries, Keizersgracht 123 - 2, 1015 CS Amsterdam, Nederland",
            "Jan de Vries / Keizersgracht 123 - 2 / 1015 CS Amsterdam / NETHERLANDS",
        ),
        (
            "Ana Ruiz, Ctra. de Burgos km 14,5, 28108 Alcobendas, España",
            "Ana Ruiz / Ctra. de Burgos km 14,5 / 28108 Alcobendas / SPAIN",
        ),
    ] {
        assert_eq!(lay_out(&read(pasted), 8, 40), label);
    }

    let record = read("Anna Roth / Hauptstraße 9 - 11a / 10115 Berlin / Germany");
    assert_eq!((text_of(&record, Field::HouseNumber), record.flags), ("9 - 11a".into(), vec![]));
}

#[test]
fn a_dash_or_a_comma_between_two_parts_still_separates_them() {
    for pasted in [
        "Luca Bruni - Via Roma 12 - 00184 Roma - Italia",
        "Anna Roth,Hauptstraße 5,10115 Berlin,Germany",
        "Anna Roth - Hauptstraße 5 - 030 1234567 - 10115 Berlin - Germany",
        "Anna Roth / Hauptstraße 5 - 2. OG / 10115 Berlin / Germany",
        "Alice Long / Flat 3,12 High Street / Guildford / GU1 2AA / UK",
    ] {
        assert_eq!(read(pasted), read(&pasted.replace(" - ", ",").replace(',', ", ")));
    }
}

#[test]
fn a_firms_name_is_whole_and_in_order() {
    let rest = "Hauptstraße 5 / 10115 Berlin";
    let firm = "Müller, Meier & Partner GmbH";
    for top in [firm, "Schmidt - Bau GmbH", "Anna Roth, Acme GmbH"] {
        let record = read(&format!("{top} / {rest} / Germany"));
        assert_eq!(lay_out(&record, 8, 40), format!("{top} / {rest}"));
        assert_eq!(record.flags, []);
    }

    assert_eq!(lay_out(&read(&format!("{firm} / {rest} / Germany")), 3, 18), "refused");
    assert_eq!(
        lay_out(&read(&format!("Anna Roth / {firm} / {rest} / Germany")), 3, 18),
        format!("Anna Roth / {rest} [{firm}]")
    );
}

#[test]
fn a_line_with_a_digit_still_has_a_recipient_and_a_firm() {
    let record = read("Anna Roth, Acme GmbH, Hauptstraße 5, 10115 Berlin, Germany");
    assert_eq!(text_of(&record, Field::Recipient), "Anna Roth");
    assert_eq!(text_of(&record, Field::Organization), "Acme GmbH");
}

#[test]
fn bullets_and_the_commas_of_other_scripts_separate_parts() {
    for (pasted, label, flags) in [
        (
            "Kenji Sato、2-8-1 Nishi-Shinjuku、Shinjuku-ku、Tokyo 〒163-8001、日本",
            "Kenji Sato / 2-8-1 Nishi-Shinjuku / Shinjuku-ku, Tokyo 〒163-8001 / JAPAN",
            vec![],
        ),
        (
            "Anna Roth • Hauptstraße 5 • 10115 Berlin • Germany",
            "Anna Roth / Hauptstraße 5 / 10115 Berlin",
            vec![],
        ),
        (
            "Ali Hassan، 12 Tahrir Street، Cairo 11511، Egypt",
            "Ali Hassan / 12 Tahrir Street / Cairo 11511 / EGYPT",
            vec![Flag::AsPasted],
        ),
    ] {
        let record = read(pasted);
        assert_eq!(lay_out(&record, 8, 40), label);
        assert_eq!(record.flags, flags);
    }
}

#[test]
fn a_lone_carriage_return_or_a_line_separator_is_a_line_break() {
    let record = read("Luca Bruni\rVia Roma 5, Scala B\u{2028}00184 Roma\rItalia");
    assert_eq!(lay_out(&record, 8, 40), "Luca Bruni / Via Roma 5, Scala B / 00184 Roma / ITALY");
}

#[test]
fn a_paste_of_only_zero_width_spaces_is_refused_as_empty() {
    assert_eq!(read_with(&writer(), "\u{200b}\u{feff}"), Err(Refusal::Empty));
}

#[test]
fn a_zero_width_space_in_a_stored_detail_sets_its_letter_apart() {
    let mut record = read("Alice Long / Rose Court / 12 High Street / Guildford / GU1 2AA / UK");
    assert_eq!(record.parts[1].field, Field::Building);

    record.parts[1].text = "Garden BlockC".into();
    assert_eq!(
        lay_out(&record, 4, 18),
        "Alice Long / 12 High Street / Guildford, GU1 2AA / UNITED KINGDOM [Garden BlockC]"
    );

    record.parts[1].text = "Garden Block\u{200b}C".into();
    assert_eq!(lay_out(&record, 4, 18), "refused");
}

#[test]
fn only_a_latin_letter_is_taken_into_the_house_number_before_it() {
    let record = read("Anna Roth / Hauptstraße 5 B / 10115 Berlin / Germany");
    assert_eq!(text_of(&record, Field::HouseNumber), "5 B");
    assert_eq!(record.flags, []);

    let record = read("Anna Roth / Hauptstraße 5 Б / 10115 Berlin / Germany");
    assert_eq!(text_of(&record, Field::HouseNumber), "5");
    assert_eq!(record.flags, [Flag::Unclassified("Б".into())]);
    assert_eq!(lay_out(&record, 8, 40), "Anna Roth / Hauptstraße 5 / Б / 10115 Berlin");
}
