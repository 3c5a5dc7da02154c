//! Nothing limits a paste's size or the number of templates, so these try far more than a club has.

mod common;

use common::{answer, size, templates_only, writer};
use stet_address_label::{stet, Field, Flag, LabelWriter, Part, Refusal};

#[test]
fn a_huge_paste_keeps_every_digit_or_is_refused() {
    let writer = templates_only();
    let digits = |text: &str| text.bytes().filter(u8::is_ascii_digit).count();

    for scrap in
        ["12345 ", "12345\n", "Apt 4 ", "Elm Street ", "Acme, Inc, ", "France\n", "- ", "7"]
    {
        let filler = scrap.repeat(200_000 / scrap.len());
        let pasted = format!("Al\n1 {filler}\nAva, MO 65608\nUSA");

        let one_wide_line = size(2, 1_000_000);
        let (_, label) = writer.write(&pasted, &one_wide_line).unwrap();
        assert_eq!(digits(&label.lines[0]), digits(&pasted), "{scrap:?}");

        let small = writer.write(&pasted, &size(5, 30));
        if scrap == "Acme, Inc, " {
            // All of those organizations are optional.
            assert_eq!(small.unwrap().1.lines, ["Al", "1 Acme", "Ava, MO 65608", "UNITED STATES"]);
        } else {
            assert!(matches!(answer(small), Err(Refusal::DoesNotFit)), "{scrap:?}");
        }
    }
}

#[test]
fn a_template_for_every_country_still_finds_the_right_one() {
    let mut templates = mailer::templates();
    for number in 0..250 {
        let mut other = templates[1].clone();
        other.code = format!("X{number}");
        other.name = format!("COUNTRY X{number}");
        other.aliases.clear();
        templates.push(other);
    }

    let writer = LabelWriter::new(&templates, "DE").unwrap();
    for number in 0..250 {
        let named = format!("Al, 12 rue Foch, 06000 Nice, Country X{number}");
        assert_eq!(writer.read(&named).unwrap().country, format!("X{number}"));
        assert_eq!(writer.read("Al, 12 Elm St, Ava, MO 65608").unwrap().country, "US");
    }
}

#[test]
fn a_huge_paste_of_phone_numbers_or_names_keeps_its_address() {
    let writer = templates_only();
    let address = "1 Elm St\nAva, MO, USA 65608";

    for number in ["06221 123456", "06221 123 456"] {
        let phones = format!("\n{number}").repeat(20_000);
        let record = writer.read(&format!("Al\n{address}{phones}")).unwrap();
        assert_eq!(
            record.parts[6..],
            vec![Part { field: Field::Phone, text: number.into() }; 20_000]
        );
        assert_eq!(record.flags, []);
    }

    for scrap in ["06221 123456\n", "06221 123 456\n", "1 - 234 - ", "France 75002\n"] {
        let filler = scrap.repeat(200_000 / scrap.len());
        let pasted = format!("Al\n{filler}\n{address}\n06221 123456");
        let record = writer.read(&pasted).unwrap();
        assert_eq!(record.text_of(Field::City).unwrap().as_deref(), Some("Ava"), "{scrap:?}");

        let mut given = writer.read_as(&pasted, "US").unwrap();
        if scrap.starts_with("France") {
            given.flags.push(Flag::GuessedCountry);
        }
        assert!(given == record, "{scrap:?}");
    }
}

#[test]
fn a_label_has_a_largest_size() {
    let writer = templates_only();
    let write = |max_lines, max_width| {
        writer.write("Al, 1 Strand, Ely CB7 4DL, UK", &size(max_lines, max_width))
    };

    let most = 1 << 56;
    assert_eq!(write(most, most).unwrap().1.lines.len(), 5);
    for result in [write(most + 1, most), write(most, most + 1), write(usize::MAX, usize::MAX)] {
        let Err(stet::Error::Call(error)) = result else { panic!("{result:?}") };
        assert_eq!(error.kind, stet::ErrorKind::InvalidArgument);
    }
}

#[test]
fn a_huge_paste_for_a_name_only_country_keeps_every_digit() {
    let writer = writer();
    let digits = |text: &str| text.bytes().filter(u8::is_ascii_digit).count();

    for scrap in
        ["12345 ", "12345\n", "06221 123456\n", "11010-000\n", "Chad 06221 123456, ", "- ", "7"]
    {
        let filler = scrap.repeat(100_000 / scrap.len());
        let pasted = format!("Al\n{filler}\nRoma\nItalia\n{filler}");
        let record = writer.read(&pasted).unwrap();
        assert!(writer.read_as(&pasted, "IT").unwrap() == record, "{scrap:?}");

        let one_wide_line = size(2, 1_000_000);
        let label = writer.lay_out(&record, &one_wide_line).unwrap();
        let phones = record.parts.iter().filter(|part| part.field == Field::Phone);
        let left_off: usize = phones.map(|part| digits(&part.text)).sum();
        assert_eq!(digits(&label.lines[0]) + left_off, digits(&pasted), "{scrap:?}");
        assert_eq!(left_off > 0, scrap.contains("06221"), "{scrap:?}");

        let small = writer.lay_out(&record, &size(5, 30));
        if scrap == "06221 123456\n" {
            assert_eq!(small.unwrap().lines, ["Al", "Roma", "ITALY"]);
        } else {
            assert!(matches!(answer(small), Err(Refusal::DoesNotFit)), "{scrap:?}");
        }
    }
}
