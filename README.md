# International address label writer

A library, written in Stet and called from Rust, that reads a pasted postal address by per-country
templates and lays it out within a label's limits. If the label is too small, it joins lines, then
abbreviates and wraps, then gives up optional details in the template's order, and then refuses.

## Try it

Build the crate, and run the small caller in hosts/rust for mail from Germany, on labels of 5 lines
by 24 columns:

    stet release --lib rust address_label.stet -o dist/rust
    cargo run -q --manifest-path hosts/rust/Cargo.toml -- DE 5 24 < hosts/rust/members.txt

```text
Alice Long
Oak & Ash Limited
Flat 3, 12 High Street
Guildford, GU1 2AA
UNITED KINGDOM
  - left off: Surrey
  - left off: Merrow
  - left off: Rose Court
  ! check: Guessed(District)

Maria Lopez
1600 Pennsylvania Ave NW
Washington, DC 20500
UNITED STATES
  - abbreviated: Pennsylvania Avenue Northwest
  ! check: GuessedCountry

Anna Roth
Hauptstraße 5
bitte zweimal klingeln
10115 Berlin
  ! check: Unclassified("bitte zweimal klingeln")

  ! refused "Luca Bruni, Via Roma 5, 00184 Roma, Italy": "Italy" may be a country that has no template
```

## Use it

Add `stet_address_label = { path = "dist/rust" }` to your dependencies.

```rust
use stet_address_label::{Abbreviation, Field, LabelSize, LabelWriter, Template};

fn main() -> Result<(), Box<dyn std::error::Error>> {
    let germany = Template {
        code: "DE".into(),
        name: "GERMANY".into(),
        aliases: vec!["Deutschland".into()],
        lines: ["{recipient}", "{street} {house_number}", "{postal_code} {city}"]
            .map(String::from)
            .into(),
        postal_codes: vec!["#####".into()],
        keywords: vec![],
        abbreviations: vec![Abbreviation {
            field: Field::Street,
            full: "-straße".into(),
            short: "-str.".into(),
        }],
        optional: vec![],
    };

    let writer = LabelWriter::new(&[germany], "DE")?; // Mail is sent from "DE".
    let pasted = "Anna Roth, Hauptstraße 5, 10115 Berlin, Deutschland";
    let (record, label) = writer.write(pasted, &LabelSize { max_lines: 3, max_width: 12 })?;

    assert!(record.flags.is_empty()); // Have a person look at any flags before you print.
    assert_eq!(label.lines, ["Anna Roth", "Hauptstr. 5", "10115 Berlin"]);
    Ok(())
}
```

`write` is `read` followed by `lay_out`. Call those yourself to store or correct a record, or to keep
it when its label is refused. `read_as` takes the country's code, for a paste that `read` can't place.

A phone number after the postal code and the city is kept as one unclassified part, flagged and printed,
and the rest is read as if it weren't there. It has to stand between separators, and have seven or more
digits, with nothing else but spaces, the signs `+ ( ) / - .` and at most one leading word. It doesn't
count if that word is a template's keyword, or if its digits are just one postal code. Phone numbers of
other forms, or in other places, may be misread.

| In a template | What it says |
|-|-|
| `name`, `aliases` | What's printed last on mail from abroad, and other names that a paste may use, at its end or just before the postal code |
| `lines` | Fields in braces, with separators between them: recipient, care_of, organization, building, street, house_number, apartment, po_box, district, city, region and postal_code |
| `postal_codes` | Shapes, in which `#` is a digit, `@` is a letter, and a space may be left out |
| `keywords` | Words that mark a field, such as "Apt", "Ltd" or "Road". For a region, and for a city with a number such as "Dublin 2", they're names. For a house number, they're suffixes such as "bis". "-straße" matches the end of a word |
| `abbreviations` | Short forms for a street, city, region, district, building or organization |
| `optional` | Which of organization, building, district and region may be given up, and in what order |

hosts/rust/src/lib.rs has five sample templates. NOTES.md has the finer rules.

## What's proved, and what's tested

Proved of every label that's returned, for any record, templates and size:
- It's within the line and width limits. Each attempt is measured on every call, and the proof is
  that only one that passed is returned.
- If the record's country isn't home, the last line is exactly its template's name.
- The text of each part that the record calls a house number, apartment, PO box or postal code appears
  whole on one line. That it appears as its own word, and not just inside another number, is tested.
- Each part that's reported as given up is a detail that the template calls optional, and none is
  given up before those that the template lists earlier. None has a number in it, though spotting a
  number is only tested.

Only tested, by examples and generated pastes:
- All of reading: finding the country wherever it's named, setting phone numbers aside, giving each part
  the right field, keeping every word, and flagging leftovers and guesses. Reading is a set of rules of
  thumb, so an odd address can be misread.
- That every other word is printed or reported, and that abbreviating keeps every digit.
- That lines follow the template, that no more is given up than the order requires, and that an address
  which these steps can fit isn't refused.

The Rust tests also share a writer among threads, and try huge pastes and 255 templates.
