# International address label writer

This library turns a pasted postal address into the lines of a mailing label. It's written in Stet and called
from Rust, for a club that mails its members all over the world.

It finds the country, reads the address into a record by that country's template, and flags anything that a
person should check. If the label is too small, it joins lines, then abbreviates and wraps, then gives up optional
details, and then refuses. Phone numbers stay in the record, and are left off the label.

## Try it

From the project's top, build the crate and run the small caller in hosts/rust. This is mail from Germany, on
labels of 5 lines by 24 columns. The caller exits with 1, because it refuses the last address.

```sh
stet release --lib rust address_label.stet -o dist/rust
cargo run -q --manifest-path hosts/rust/Cargo.toml -- DE 5 24 < hosts/rust/members.txt
```

```text
Alice Long
Oak & Ash Limited
Flat 3, 12 High Street
Guildford, GU1 2AA
UNITED KINGDOM
  - left off: Surrey
  - left off: Merrow
  - left off: Rose Court
  ! check: Guessed(District)

Maria Lopez
1600 Pennsylvania Ave NW
Washington, DC 20500
UNITED STATES
  - abbreviated: Pennsylvania Avenue Northwest
  ! check: GuessedCountry

Anna Roth
Hauptstraße 5
bitte zweimal klingeln
10115 Berlin
  ! check: Unclassified("bitte zweimal klingeln")

Luca Bruni
Via Roma 5
00184 Roma
ITALY
  ! check: AsPasted

  ! refused "Nino Beridze, 12 Rustaveli Ave, 0108 Tbilisi, Georgia": can't tell which country the address is in
```

## Use it

Add `stet_address_label = { path = "dist/rust" }` to your dependencies.

```rust
use stet_address_label::{Abbreviation, Field, LabelSize, LabelWriter, Template};

fn main() -> Result<(), Box<dyn std::error::Error>> {
    let germany = Template {
        code: "DE".into(),
        name: "GERMANY".into(),
        aliases: vec!["Deutschland".into()],
        lines: ["{recipient}", "{street} {house_number}", "{postal_code} {city}"]
            .map(String::from)
            .into(),
        postal_codes: vec!["#####".into()],
        keywords: vec![],
        abbreviations: vec![Abbreviation {
            field: Field::Street,
            full: "-straße".into(),
            short: "-str.".into(),
        }],
        optional: vec![],
    };

    let writer = LabelWriter::new(&[germany], "DE")?; // Mail is sent from "DE".
    let pasted = "Anna Roth, Hauptstraße 5, 10115 Berlin, Deutschland";
    let (record, label) = writer.write(pasted, &LabelSize { max_lines: 3, max_width: 12 })?;

    assert!(record.flags.is_empty()); // Have a person look at any flags before you print.
    assert_eq!(label.lines, ["Anna Roth", "Hauptstr. 5", "10115 Berlin"]);
    Ok(())
}
```

`write` is `read` followed by `lay_out`. Call those yourself to store or correct a record, or to keep it when its
label is refused. A label goes by the record's fields and flags, so you can change those to print a part or let it
go. If `read` can't place a paste, give `read_as` the country's code.

### Countries

A template describes one country's addresses. There are five samples in hosts/rust/src/lib.rs.

| In a template | What it says |
|-|-|
| `name`, `aliases` | What's printed last on mail from abroad, and other names that a paste may use, at its end or just before the postal code |
| `lines` | Fields in braces, with separators between them: recipient, care_of, organization, building, street, house_number, apartment, po_box, district, city, region and postal_code |
| `postal_codes` | Shapes, in which `#` is a digit, `@` is a letter, and a space may be left out |
| `keywords` | Words that mark a field, such as "Apt", "Ltd" or "Road". For a region, and for a city with a number such as "Dublin 2", they're names. For a house number, they're suffixes such as "bis". "-straße" matches the end of a word |
| `abbreviations` | Short forms for a street, city, region, district, building or organization |
| `optional` | Which of organization, building, district and region may be given up, and in what order |

A country with no template can be *name-only*: give `LabelWriter::with_name_only` its code, name and aliases. Its
addresses are flagged `AsPasted`, and their lines are printed as *plain lines*, which may be joined or wrapped but
keep their words. Adding such countries changes nothing for a paste that has none of their names, or for one that
names a template's country and has none of theirs alone. hosts/rust/src/name_only.txt lists every other UN member,
Hong Kong and Taiwan.

### Phone numbers

Text has a phone number's form if it stands between separators and has seven or more digits, with nothing else but
spaces, the signs `+ ( ) / - .` and at most one leading word. Some postal codes and house numbers have that form
too, so only these become `Phone` parts, which aren't flagged or printed:

| The number | Examples | Is left off |
|-|-|-|
| Has a phone word or sign, or begins with "+" | "Tel. 1234567", "Handy: 0171 1234567", "+39 06 1234567" | anywhere |
| Begins with "0" or "(", and has ten or more digits, or nine with at most three in the first group | "06 1234567", "0612345678", "(512) 555-1234" | anywhere |
| Has groups of 3, 3 and 4 digits, with one kind of separator | "416-555-1234" | anywhere |
| Is like the first three, but could also hold a postal code or a house number | "Tel. 06 1234567 - 00184", "00184 06 1234567" | in a whole address |
| Has nine or more digits, in other groups of at most four, the first of at most three, with one kind of separator | "612 345 678" | below the address |
| Begins with "+", "0" or "(" as above, after some other word, which could be a town or a person | "Anna 0171 1234567" | below the address |
| Is like "612 345 678" with a longer group or mixed separators, or is any other digits and spaces | "125 1000-001", "1234567", "2123 4567" | below a whole address |

"Below" means after the postal code and the city, or after a name-only country's name. A whole address was read by
a template, and has nothing flagged as missing. The phone words are listed in src/dialing.stet.

NOTES.md has the finer rules for reading and for layout.

## What's proved, and what's tested

The proofs cover any paste, record, templates and size, for calls that don't panic. They don't say that a paste is
read rightly, and those about labels go by the record's fields and flags. So look at a record's flags and its phone
parts before you print it.

These are proved of reading:
- No word is lost, added or changed: the parts, phone parts included, have each as often as the paste does. Only
  separators, lone dashes, zero-width spaces and up to four names of the record's country are taken out.
- A paste gets the record, or the refusal, that it would get without its zero-width spaces.
- The text of each unclassified part is flagged as unclassified, and no other text is.
- `read` flags the country as a guess unless it took one of that country's names out of the paste. It also does if
  a line is just another country's name, and no template lists that as a city or a region.
- A name-only country's record is flagged as pasted. It has only plain lines, unclassified parts and phone parts,
  and at least one isn't a phone part.

These are proved of labels. A record gets the label, or the refusal, that it would get without its phone parts, and
"part" here means any other part.
- A label is within its line and width limits. Each attempt is measured on every call, and the proof is that only
  one that passed is returned.
- If the record's country isn't home, the last line is exactly that country's name.
- Each part that isn't reported as given up is printed once, with a separator or a line break before the next.
  Nothing else is printed but that name.
- A house number, apartment, PO box or postal code is printed exactly, on one line. Any other part that's printed
  keeps all its words in order, unless it's reported as abbreviated.
- Only a street, city, region, district, building or organization is abbreviated, and it keeps each word that has
  a digit.
- A plain line is never given up. Except after a comma, it's never broken beside a word that has a digit or is a
  lone letter. A record with only plain lines and unclassified parts is printed in its own order.
- Each part that's given up is a detail that the template calls optional, with no digit or lone letter in it. None
  goes before those that the template lists earlier and that may go. A district that's flagged as a guess stays,
  unless the record has a region.

These are proved of when a label fits, if no part is blank or unprintable:
- If the lines fit in full, as they are or with neighbors joined in any way, nothing is abbreviated or given up.
  This leaves out odd text that gets wider by being joined, such as a broken emoji.
- Details are given up a field at a time, and only until the rest fits. A label is refused only if it doesn't fit
  without all those that may go. Here "fits" means joined, or abbreviated and wrapped in the library's own way.

The rest is only tested, by examples and generated input:
- Reading finds the right country, flags any other doubt about it, sets the right numbers aside, and gives each
  part the right field. It keeps the words in order, keeps a number in one part, and accepts a good paste or
  template. tests/audit.tests traces each pasted word to its place in the record.
- Words are compared without case, accents, periods and soft hyphens, and a line's end, a sign and a listed place
  are told rightly. The proofs rely on those to know a name, a dash or a lone letter.
- Lines follow the template, abbreviations are the template's, and a street keeps the word that names it. Wrapping
  saves as much room as NOTES.md says, and plain lines keep their order among other fields. tests/model.tests
  compares whole labels with a separate, plain model.
- A Roman numeral counts as a number, and a joined letter, as in "Flat-B", keeps a detail on the label.
- A template can't bring a line break into a label, and no call panics. The Rust tests also share a writer among
  threads, and try huge pastes and 255 templates.

To run it all, use `stet prove --thorough` and `stet test --thorough --scripts`.

## Limits

Reading is a set of rules of thumb, so an odd address can be misread. In these examples, " / " is a line break.

### These can misdirect mail with no flag to say so

- A person or a note with a country's name can decide the country. "Jordan" alone on the last line goes to Jordan,
  and "RDC" (the ground floor) under "75001 Paris" goes to the Congo. Neither is flagged as a guess.
- A name that shares its line may be overruled, so "00184 Roma, Italia / Milano | Hong Kong" goes to Hong Kong.
- In the sample list, "Congo" is the Republic of the Congo, and "Korea" is South Korea.
- A customer's or a house's number is left off if the table above covers it, as it does "0123456789" and
  "220/150/1234". So is a postal code in "Tel. 06 1234567 00184", where only a space sets it apart.
- A town can go with a phone number. "Bangalore +91 80 2345 6789" under "India" is left off whole.
- Nothing in a name-only address is checked, so a missing street or postal code isn't flagged.
- In a paste with no city, a note is taken for one in "ring twice, 75002, France".
- A department looks like a person, so "Accounts Dept / Acme Ltd" may lose its firm on a small label. A template
  can leave firms out of `optional`. "Tower Two" may be given up too, since its number is a word.
- A firm's name is cut at its commas and dashes if its line has a digit or doesn't end with a firm's keyword, as in
  "Müller, Meier GmbH & Co. KG". "Anna Roth, Acme GmbH" is one firm, which may be given up if there's a recipient.
- A region that the template doesn't list may be read as the city, or give it a word, as in "Scunthorpe North
  Lincolnshire". Two words with only a zero-width space between them are read as one.

### These are misread, but something is flagged

- An e-mail address between a British town and its county is taken for the town, which may then be given up. The
  real town is flagged as a guessed district.
- A town or a person may be taken for a country, as a guess. "Lebanon 17042" goes to Lebanon, "10314 Staten Island"
  to Iceland (Ísland), and "Paris, France 75002 / Jordan" to Jordan. "93290 Tremblay en France" loses its last word.
- "Italy +39 06 1234567" under "00184 Roma" is left off as a phone number, and the country is guessed to be Germany.
- A right country is flagged as a guess if a note follows its name, or if a person called Jordan has a line alone.
- "5 Church Street, Wales, UK" is flagged as having no city, unless the template lists Wales as one.
- With a template, "9 - 11a High Street" and "01310 - 100 São Paulo" are cut at the dash, and the rest is flagged.
  "Flat 3,12,High Street" isn't cut at its first comma, so its house number is flagged as missing.
- A town or a surname that's also a phone word is left off with the number after it, as in "Mobile - 251-555-1234".
  Only a template can flag it as missing.
- The postal code in "Brasil / 11010-000" has a phone number's form, so it's printed as unclassified.

### These print a phone number, or refuse a good address

- A phone number that the table doesn't cover is printed, and may be taken for other parts. That includes
  "030 1234567 (privat)", "Mobile phone 0171 1234567", and "612 345 678" above the address. "Mobile 366 1234567" is
  printed too, since it could be a city in Alabama and its postal code.
- In a paste divided by spaced dashes, a phone number beside another number may be printed, or get it refused.
- A sign on the line of a template's country, as in "Germany -", can get the paste refused.
- A name-only country is missed in "Roma Italy", or with a note under its name. The paste is then refused, or its
  country is guessed from the postal code. Georgia is missed because it's also a state, so use `read_as` for it.
- A wider label may be refused, or lose a detail, where a narrower one fits. A detail that was given up isn't put
  back, even if giving up a later one made room for it.
- A plain line isn't broken beside a number, so "Keizersgracht 12" is refused on fewer than 16 columns.
- `max_lines` and `max_width` can each be at most 2^56. Anything larger, such as `usize::MAX`, is an
  `InvalidArgument` error.
