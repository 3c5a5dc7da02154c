# International address label writer

A library, written in Stet and called from Rust, that reads a pasted postal address by per-country
templates and lays it out within a label's limits. If the label is too small, it joins lines, then
abbreviates and wraps, then gives up optional details in the template's order, and then refuses.
For a country that has a name but no template, it prints the address as it was pasted. Phone numbers
stay in the record, and are left off the label.

## Try it

Build the crate, and run the small caller in hosts/rust for mail from Germany, on labels of 5 lines
by 24 columns:

    stet release --lib rust address_label.stet -o dist/rust
    cargo run -q --manifest-path hosts/rust/Cargo.toml -- DE 5 24 < hosts/rust/members.txt

```text
Alice Long
Oak & Ash Limited
Flat 3, 12 High Street
Guildford, GU1 2AA
UNITED KINGDOM
  - left off: Surrey
  - left off: Merrow
  - left off: Rose Court
  ! check: Guessed(District)

Maria Lopez
1600 Pennsylvania Ave NW
Washington, DC 20500
UNITED STATES
  - abbreviated: Pennsylvania Avenue Northwest
  ! check: GuessedCountry

Anna Roth
Hauptstraße 5
bitte zweimal klingeln
10115 Berlin
  ! check: Unclassified("bitte zweimal klingeln")

Luca Bruni
Via Roma 5
00184 Roma
ITALY
  ! check: AsPasted

  ! refused "Nino Beridze, 12 Rustaveli Ave, 0108 Tbilisi, Georgia": can't tell which country the address is in
```

## Use it

Add `stet_address_label = { path = "dist/rust" }` to your dependencies.

```rust
use stet_address_label::{Abbreviation, Field, LabelSize, LabelWriter, Template};

fn main() -> Result<(), Box<dyn std::error::Error>> {
    let germany = Template {
        code: "DE".into(),
        name: "GERMANY".into(),
        aliases: vec!["Deutschland".into()],
        lines: ["{recipient}", "{street} {house_number}", "{postal_code} {city}"]
            .map(String::from)
            .into(),
        postal_codes: vec!["#####".into()],
        keywords: vec![],
        abbreviations: vec![Abbreviation {
            field: Field::Street,
            full: "-straße".into(),
            short: "-str.".into(),
        }],
        optional: vec![],
    };

    let writer = LabelWriter::new(&[germany], "DE")?; // Mail is sent from "DE".
    let pasted = "Anna Roth, Hauptstraße 5, 10115 Berlin, Deutschland";
    let (record, label) = writer.write(pasted, &LabelSize { max_lines: 3, max_width: 12 })?;

    assert!(record.flags.is_empty()); // Have a person look at any flags before you print.
    assert_eq!(label.lines, ["Anna Roth", "Hauptstr. 5", "10115 Berlin"]);
    Ok(())
}
```

`write` is `read` followed by `lay_out`. Call those yourself to store or correct a record, or to keep
it when its label is refused. `read_as` takes the country's code, for a paste that `read` can't place.

### What to know about reading

Reading can't tell some pastes apart:
- A country's name after the postal code and the city is flagged as a guess if anything but phone numbers
  and signs follows it, since a note looks like the state in "Germany, Pennsylvania".
- Neither of two final names is the town, so "5 Church Street, Wales, UK" is flagged as having no city.
  A template can list such a town as a city.
- Where the postal code belongs before the city, a paste that ends with its country and has no other city
  gets the leftover before the code, with no flag. That's right for "Paris, 75002, France", but in a paste
  with no city, a note in that place is taken for one.
- "93290 Tremblay en France", with no country after it, loses its last word to the country, which is flagged.
- A spaced dash, or a comma with no space, stays between two numbers if the second has three digits at most and
  no number after it, as in "Keizersgracht 123 - 2" and "km 14,5". So it also does in "Flat 3,12,High Street".
  With a template the second has to end its line or have a separator after it, so "9 - 11a High Street" and
  "01310 - 100 São Paulo" are still cut there, and what's left over is flagged.
- Commas and dashes don't divide a line that has no digit and ends with a firm's keyword. So "Anna Roth, Acme GmbH"
  is one firm, which may be given up whole if there's a recipient on another line. A name is still cut if its line
  has a digit or ends otherwise, as in "Müller, Meier GmbH, Hauptstraße 5" and "Müller, Meier GmbH & Co. KG".
- Zero-width spaces (U+200B and U+FEFF) are ignored, so two words with nothing else between them are one.

If a paste names two countries, a name alone at the end outranks one that only stands before a postal code, as in
"Sales Manager, Germany / 10230 Jasper Ave / … / Canada", and is flagged as a guess. So is any country, if
another's name is alone on a line. Listed places such as Georgia don't count, and `read_as` heeds no other name.
The limits:
- A person or a town counts too. "Jordan" alone on a line makes any other country a guess, and as the last line
  under "Paris, France 75002" it sends the mail to Jordan, as a guess.
- A name that shares its line may be overruled with no flag, as in "00184 Roma, Italia / Milano | Hong Kong".

### Which phone numbers are left off

A phone, fax or mobile number becomes a `Phone` part, as pasted and with its leading word. It isn't flagged,
printed or reported as given up, and takes no room. The small caller shows it as "  - phone: " and its text.
A stored record goes by its fields, so change a part's field to print it or leave it off.

To have a phone number's form, text has to stand between separators, and have seven or more digits, with
nothing else but spaces, the signs `+ ( ) / - .` and at most one leading word. Tabs or a dash after a phone
word count as a space, and its colon may be spaced, as in "Tél. : 01 23 45 67 89". A number doesn't count if its
word is a template's keyword, or if its digits are just one of a template's postal codes. But other postal codes
and house numbers have that form too, and are never to be dropped. So just these are left off:

| The number | Examples | Is left off |
|-|-|-|
| Has a phone word or sign, or begins with "+" | "Tel. 1234567", "Handy: 0171 1234567", "+39 06 1234567" | anywhere |
| Begins with "0" or "(", and has ten or more digits, or nine with at most three in the first group | "06 1234567", "0612345678", "(512) 555-1234" | anywhere |
| Has groups of 3, 3 and 4 digits, with one kind of separator | "416-555-1234" | anywhere |
| Is like the first three, but could also hold a postal code or a house number | "Tel. 06 1234567 - 00184", "00184 06 1234567" | in a whole address |
| Has nine or more digits, in other groups of at most four, the first of at most three, with one kind of separator | "612 345 678" | below the address |
| Begins with "+", "0" or "(" as above, after some other word, which could be a town or a person | "Anna 0171 1234567" | below the address |
| Is like "612 345 678" with a longer group or mixed separators, or is any other digits and spaces | "125 1000-001", "1234567", "2123 4567" | below a whole address |

"Below" is after the postal code and the city, or after a name-only country's name. Where a template has the
street after the city, a street and a house number have to be found too. A whole address was read by a template,
and has nothing flagged as missing. src/dialing.stet lists the phone words, and a few such as "Office" and "T"
that count as no word at all.

Everything else is still printed, so look at the label and the flags:
- Numbers that the mail may need, such as "11010-000", "Haifa 3100001", "Ring 1001-1003", "101/102/103" and
  "Kundennummer 12345678". A short phone number such as "2123 4567" can't be told from those. Above the
  address, nor can "612 345 678" or "1-800-555-1234" be told from a house's, such as "16-11-477-12".
- Phone numbers of other forms, such as "030 1234567 (privat)", "Mobile phone 0171 1234567", "10115 Berlin
  Tel. 030 1234567", or one whose leading word is an e-mail address or has a digit. They may be misread.

With a template, a number that has the form but isn't left off is one unclassified part if it's after the
postal code and the city, and the rest is read as if it weren't there. So is one before the city, if the rest
has a street and a house number. If it hasn't, or in another place, the number may be taken for other parts.

The rules can also take too much. A customer's or a house's number is left off if the table has its form and its
place, as it does for "0123456789" and "220/150/1234" anywhere. So is a postal code that only a space divides
from a phone number, as in "Tel. 06 1234567 00184". A town or a surname that's also a phone word goes with the
number after it, as in "Mobile - 251-555-1234". Any other word before a tab or a dash is a part of its own, as in
"Schweiz - +41 79 123 45 67", and "Office" or "T" is too unless it has a colon.

### What to know about small labels

- A district that's flagged as a guess stays unless the record has a region, since it's the town in
  "Birmingham / West Midlands" if the template doesn't list that county. Take the flag off the record to
  let it go.
- A detail with a number stays, as "Block 2", "Block C" and "Block II" do. A number in words doesn't
  count, so "Tower Two" may be given up.
- A department looks like a person, so "Accounts Dept / Acme Ltd" may lose its firm, with no flag.
  A template can leave firms out of `optional`.
- A detail that was given up isn't put back, even if giving up a later one made room for it.
- `max_lines` and `max_width` can each be at most 2^56 (`1 << 56`). Anything larger, such as `usize::MAX`,
  is an `InvalidArgument` error.

### Templates

| In a template | What it says |
|-|-|
| `name`, `aliases` | What's printed last on mail from abroad, and other names that a paste may use, at its end or just before the postal code |
| `lines` | Fields in braces, with separators between them: recipient, care_of, organization, building, street, house_number, apartment, po_box, district, city, region and postal_code |
| `postal_codes` | Shapes, in which `#` is a digit, `@` is a letter, and a space may be left out |
| `keywords` | Words that mark a field, such as "Apt", "Ltd" or "Road". For a region, and for a city with a number such as "Dublin 2", they're names. For a house number, they're suffixes such as "bis". "-straße" matches the end of a word |
| `abbreviations` | Short forms for a street, city, region, district, building or organization |
| `optional` | Which of organization, building, district and region may be given up, and in what order |

hosts/rust/src/lib.rs has five sample templates. NOTES.md has the finer rules.

### Countries with no template

`LabelWriter::with_name_only(&templates, &name_only, "DE")` also takes a list of `NameOnlyCountry`, each
with just a `code`, a `name` and `aliases`. Those are checked as a template's are, with the same errors,
and home still needs a template. hosts/rust/src/name_only.txt has every other UN member, Hong Kong and Taiwan.

If a paste names no template's country, the last name-only name in one of these places decides, before any
guess from a postal code. One that's alone at the end also outranks a template's name before a postal code.
Phone numbers and signs after it are passed over, and the longest name is meant.

| Where the name is | Example | The country is |
|-|-|-|
| Alone at the end | "Roma, Italy" | not flagged, unless another name casts doubt on it |
| After a separator, with only words that have a digit or "@" after it | "India 560001" | flagged as a guess |
| At the end, with a digit between it and the last separator | "00184 Roma Italy" | flagged as a guess |

The record is flagged `AsPasted`, and each pasted line is a `PlainLine` part, but for its phone numbers. If
all else that comes before the name is on one line, the paste is cut at every separator instead. The name is
only taken out if it stands alone, and with nothing but phone numbers it's refused as empty. With `read_as`,
the paste needn't name the country.

Plain lines are joined and wrapped, but never abbreviated, given up or reordered, even once their country
has a template. Except after a comma, one is never broken beside a word that has a digit, or is a lone
letter or a Roman numeral. So "Keizersgracht 12" needs 16 columns, and is refused on fewer.

The limits:
- Nothing is checked, so a missing street or postal code isn't flagged.
- A town or a person in one of those places is taken for a country. "Lebanon 17042" goes to Lebanon and
  "10314 Staten Island" to Iceland (Ísland), as guesses. "Jordan" alone on the last line goes to Jordan, and
  isn't flagged as one. "Lebanon, PA 17042" is safe, and so is a paste that names a template's country after
  its postal code and city.
- A name elsewhere is missed, as in "Roma Italy", or with a note under it. The paste is then refused, or
  its country is guessed from the postal code.
- A name doesn't count where it's a template's listed place, or ends one or a template's name, as in
  "Georgia", "New Mexico" and "Northern Ireland". Use `read_as` for the country of Georgia.
- A postal code after the name may have a phone number's form, as in "Brasil / 11010-000". It's then
  unclassified, flagged and printed.
- A name with seven or more digits after it may be a phone number and its owner. It's taken for that after an
  address whose country is named or can be guessed, so "00184 Roma / Italy +39 06 1234567" gets a guess of
  Germany, and its last line is left off as a phone number.
- In the sample list, "Congo" is the Republic of the Congo, and "Korea" is South Korea.

## What's proved, and what's tested

The proofs cover any paste, record, templates and size, for calls that don't panic. They don't say that a
paste is read rightly, and those about labels go by the record's fields and flags. So a town that was misread
as a building may be given up, and a house number or a postal code that was misread as a phone number is
left off, perhaps with no flag. Look at a record's phone parts as well as its flags.

Proved of every paste:
- It gets the record, or the refusal, that it would get without its zero-width spaces (U+200B and U+FEFF).

Proved of every record that's read:
- No word is lost, added or changed: the parts, phone parts included, have each as often as the paste does.
  Only separators, lone dashes, zero-width spaces and up to four names of the record's country are taken out.
  That the words keep their order, and that "Marie France" keeps her name, is only tested.
- The text of each unclassified part is flagged as unclassified, and no other text is.
- `read` flags the country as a guess unless it took one of that country's names out of the paste.
  Flagging a name that's doubtful is only tested, but for the next rule.
- `read` flags the country as a guess if a line is just another country's name, and isn't a listed place. Telling
  where a line ends, which signs to pass over and what's a listed place is only tested.
- If its country has no template, it's flagged as pasted, and has only plain lines, unclassified parts and
  phone parts, with at least one that isn't a phone part. Where the paste is cut, and that just one name is
  taken out, is only tested.

Proved of every record that's laid out:
- It gets the label, or the refusal, that it would get without its phone parts. Those are never printed, and
  "part" below means any other part.

Proved of every label that's returned:
- It's within the line and width limits. Each attempt is measured on every call, and the proof is
  that only one that passed is returned.
- If the record's country isn't home, the last line is exactly that country's name.
- Each part that isn't reported as given up is printed once, in a place of its own, with a separator or
  a line break before the next. Nothing else is printed but that name.
- A part that was read as a house number, apartment, PO box or postal code is printed exactly, on one line.
  Any other part that's printed keeps all its words in order, unless it's reported as abbreviated.
- A plain line is never abbreviated or given up. Except after a comma, it's never broken beside a word that
  has a digit or is a lone letter. That a Roman numeral counts too is only tested.
- A record with only plain lines and unclassified parts is printed in its own order, whatever template its
  country has. That plain lines keep their order among other fields is only tested.
- Only a street, city, region, district, building or organization is abbreviated, and it keeps each word
  that has a digit. That its other words stay, or become the template's short forms, is only tested. So
  is that a street keeps the word that names it.
- Each part that's given up is a detail that the template calls optional, with no digit or lone letter
  in it. None goes before those that the template lists earlier and that may go. That a Roman numeral, or a
  letter which is joined on as in "Flat-B", keeps a detail too is only tested.
- A district that's flagged as a guess is never given up, unless the record has a region.

Proved of when a label is refused or a detail given up, if no part is blank or unprintable:
- If the address's lines fit in full, as they are or with neighbors joined in any way, it's accepted,
  with nothing abbreviated or given up. This leaves out odd text that gets wider by being joined, such as
  a broken emoji.
- Details are given up a field at a time, and only until the rest fits. It's refused only if it doesn't fit
  without all those that may go (NOTES.md says which). Here "fits" means joined as above, or abbreviated
  and wrapped in the library's own way. That this way saves as much room as NOTES.md says is only tested.

Only tested, by examples and generated input. REVIEWS.md has pastes for which some of these fail:
- Finding the right country, setting phone numbers aside, giving each part the right field, and not
  refusing a good paste or template. Reading is a set of rules of thumb, so an odd address can be misread.
- Ignoring case, accents, periods and soft hyphens, which the proofs rely on to tell a name, a dash or a
  lone letter.
- That lines follow the template. tests/model.tests compares whole labels with a separate, plain model,
  and tests/audit.tests traces each pasted word to its place in the record.
- That a paste's whole house number, apartment or postal code ends up in one part, and that its town or
  only addressee isn't cut in two or taken for an optional detail. tests/harms.tests tries these on labels of
  many sizes.
- That a pasted address for a name-only country keeps its words' order all the way to the label, and that
  such countries change nothing for a paste that names none of theirs, or a template's with none of theirs alone.
  tests/plain.tests tries these.
- That a name alone at the end outranks one before a postal code. tests/countries.tests tries this.
- Which numbers are left off, that a phone part has its words in the pasted order, and that a postal code or
  a house number isn't taken for one. tests/phones.tests tries these on many countries' forms, and on
  digits in any groups above the address. It also tries tabs and dashes after a phone word against a space.
- That a template can't bring a line break into a label, and that no call panics.

The Rust tests also share a writer among threads, and try huge pastes and 255 templates.
