# Reviews

## 2027-01-08, of commit 2d0b012

Inputs use the small caller's countries, with mail from Germany. The label is 8 lines by 40 unless said
otherwise. " / " is a line break, and ⇥ is a tab.

### What was tried

- About 290 pastes written by hand, through a throwaway Rust caller: signatures, house numbers and postal
  codes that resemble phone numbers, places that resemble countries, two addresses in one paste, other
  scripts, and small labels. A few also went through the program as it was before the phone ticket.
- 14,130 pastes built from known answers: 25 addresses, with 18 forms of phone number in every position,
  and five separators. With line breaks, commas, bars or tabs, each number was left off and nothing else
  changed. With spaced dashes, 749 of 2,826 weren't right (bug 3).
- 400,000 random pastes, with no panic. Twelve repetitive pastes of up to about 1 MB took linear time, and
  under half a second each.

### Bugs, worst first

**1. A house number is left off the label as a phone number.**

| Input | The label | Flags |
|-|-|-|
| Nguyen Van An / 220/150/35/12, Xo Viet Nghe Tinh / Ho Chi Minh City 700000 / Vietnam | Nguyen Van An / Xo Viet Nghe Tinh / Ho Chi Minh City 700000 / VIETNAM | only `AsPasted` |
| Ravi Rao / 16-11-477-12, Dilsukhnagar / Hyderabad 500036 / India | Ravi Rao / Dilsukhnagar / Hyderabad 500036 / INDIA | only `AsPasted` |
| Taro Yamada / 4-12-15-1203, Ginza / Chuo-ku, Tokyo 104-0061 / Japan | Taro Yamada / Ginza / Chuo-ku, Tokyo 104-0061 / JAPAN | "Ginza" unclassified, street missing |

Each house number became a phone part. It should be printed: SPEC.md and rule 3 in NOTES.md say that one is
never dropped, and rule 17 that a paste with no phone number gets the answer that it did before. At ca62ca6
all three were printed, the last as "4-12-15-1203 Ginza" with no flag. These are the usual forms for a house
in an alley in Vietnam, a door in Hyderabad and an apartment in Japan. README.md's table does cover their
form, but the spec outranks it. `read_as` with VN does the same.

**2. A phone number changes the address if a tab or a spaced dash follows its leading word.**

| Input | Right answer | What it did |
|-|-|-|
| Luca Bruni / Via Roma 5 / 00184 Roma / Italia / Schweiz - +41 79 123 45 67 | ITALY, as without the dash | The last line is SWITZERLAND, and the only flag is `AsPasted` |
| Anna Roth / Hauptstraße 5 / 10115 Berlin / Germany / USA⇥+1 512 555 1234 | Germany, as with a space | UNITED STATES, with parts flagged but not the country |
| Alice Long / 12 High Street / Guildford / Tel:⇥01483 123456 / Surrey / GU1 2AA / UK, on 4 by 17 | Refused for want of room, as with a space | Alice Long / 12 High Street / Tel:, GU1 2AA / UNITED KINGDOM, with Guildford given up as a guessed district |
| Luca Bruni / Via Roma 5 / 00184 Roma / Italia / Tel:⇥+39 06 1234567 | The label of the ticket's case 4 | Refused: "Italia" may be a country that has no template |
| John Doe / 123 Main St / Austin, TX 78701 / Phone - 512-555-1234 | The label of the ticket's case 3 | Refused: "Phone" may be a country that has no template |
| Anna Roth / Hauptstraße 5 / 10115 Berlin / Germany / Tel:⇥030 1234567 | The label of the ticket's case 1 | "Tel:" is printed as a fourth line, and the country is flagged as a guess |

Rule 8 says that a phone number after a complete address changes neither its country nor any other part,
and the ticket that the leading word goes with its number. Signatures often line numbers up with tabs.

**3. In a paste divided by spaced dashes, a phone number beside another number is printed, or gets it refused.**

| Input | What it did |
|-|-|
| Anna Roth - Hauptstraße 12 - 030 1234567 - 10115 Berlin - Germany | Prints "Hauptstraße 12 - 030 1234567", with the house number flagged as a guess. With house number 5 it's right |
| Luca Bruni - Via Roma 12 - +39 06 1234567 - 00184 Roma - Italia | Prints "Via Roma 12 - +39 06 1234567", flagged only `AsPasted` |
| John Doe - 12345 Main St - Austin - TX - 78701 - 512-555-1234 | Refused: "Austin" may be a country that has no template. With house number 123 it's right |

Each should get the label that it has without the phone number. NOTES.md calls a spaced dash a separator,
README.md says that these forms are left off anywhere, and the last one also breaks rule 8. An owner may
accept the first two as doubtful, since NOTES.md lets such a dash join the halves of a house number.

**4. A mobile number that begins with 366 is printed.** "Luca Bruni / Mobile 366 1234567 / Via Roma 5 /
00184 Roma / Italia" prints the number, flagged only `AsPasted`. It's also printed under a whole German
address. README.md says that a number with a phone word is left off anywhere, and "Mobile 333 1234567" is.
366 is an Italian mobile prefix.

### Known gaps that could hurt, for the owner to decide

README.md or NOTES.md allows each of these, and each was seen.

Something that the mail needs is left off:
- "Anna Roth / 912 345 678 / Packstation 123 / 10115 Berlin / Germany" loses the customer number that a
  Packstation needs, with no flag at all. So does "Postnummer 0123456789" in that place.
- "Jan Novak / Vinohradská 12 / Praha / 120 00 602 123 456 / Czechia" loses its postal code with the phone
  number, flagged only `AsPasted`.
- "Ravi Rao / 12 MG Road / India / Bangalore +91 80 2345 6789" loses its town, flagged only `AsPasted`.
- "Firma / Müller Maschinenbau GmbH / Hauptstraße 5 / 10115 Berlin / Germany" on 3 by 20 is addressed to
  just "Firma", with no flag. The firm is reported as given up.
- "Alice Long / 12 High Street / Guildford / alice@x.uk / Surrey / GU1 2AA / UK" on 5 by 17 gives up Guildford,
  and prints the e-mail address as the town. So does "England" in that place, on 4 by 17. The district is
  flagged as a guess.

The country is wrong:
- "Anna Roth / Hauptstraße 5 / 10115 Berlin / Jordan" goes to Jordan, and isn't flagged as a guess.
- "10314 Staten Island" and "C1A 4K5 Prince Edward Island" go to Iceland, and "BT1 2AA N. Ireland" to Ireland.
  Those are flagged as guesses.
- "Luca Bruni / Via Roma 5 / 00184 Roma / Italy +39 06 1234567" is a guess of Germany, as the owner chose. Now
  that its last line is left off, nothing on the label says Italy.

A phone number is still printed:
- French spacing, as in "Tél. : 01 23 45 67 89". Under a name-only country's name, it gets the paste refused.
- "O: 512-555-1234", "C: 512-555-4321", "(512) 555-1234 x12", "030 1234567 (privat)", and two numbers on a
  line with a space or "·" between them.
- "Tel. 06221-1234" and "Phone: 555-1234", which have the shape of an American and a Japanese postal code.
- "Cell #512-555-1234" under an American address is printed on the street's line, as the apartment.
- "9876543210" under "India", "333 1234567" under "Italia", and "۰۹۱۲ ۱۲۳ ۴۵۶۷" under "Iran".

## 2027-01-08, a second look, of commit d90e93f

The code is the same as above, and so is the notation. This review leaves phone numbers aside.

### What was tried

- About 250 pastes written by hand, through the small caller and a throwaway one: firms' names, signs and
  invisible characters inside numbers, job titles and footers in signatures, spreadsheet rows, and an address
  pasted twice. About 50 of them used 14 new templates, among them some with no postal code, with no city, or
  with the largest place first.
- 3,000 ordinary addresses built from known parts, for three home countries. None was flagged or refused when
  read, and 3,616 moves of the country's name (rule 7) changed no record. Each was laid out at 324 sizes, and
  neighboring widths were compared (bug 4).
- 30,000 pairs of random templates, with 900,000 readings of random pastes, and no panic.
- Ten words in other scripts, or with separate accents, were as wide as the C library says. Five huge pastes,
  wrapped to 14 columns, took about half a second at most, and 80,000 addresses took under two.

### Bugs, worst first

**1. A house number or a postal code is split, often with no flag for it.** ⟨ZWSP⟩ is U+200B, a zero-width
space, which HTML signatures put inside addresses so that they don't become links.

| Input | The label | Flags |
|-|-|-|
| John Doe / 1⟨ZWSP⟩23 Main St / Austin, TX 78701 / USA | John Doe / 1 23 Main St / Austin, TX 78701 / UNITED STATES. The record's house number is "1" | none |
| João Silva, Av. Paulista 1000, 01310 - 100 São Paulo, Brasil | João Silva / Av. Paulista 1000 / 01310 / 100 São Paulo / BRAZIL | only `AsPasted` |
| Jan de Vries, Keizersgracht 123 - 2, 1015 CS Amsterdam, Nederland | Jan de Vries / Keizersgracht 123 / 2 / 1015 CS Amsterdam / NETHERLANDS | only `AsPasted` |
| Ana Gómez / Carrera 7 # 127A - 45 / Bogotá / Colombia | Ana Gómez / Carrera 7 # 127A, 45 / Bogotá / COLOMBIA | only `AsPasted` |
| Ana Ruiz, Ctra. de Burgos km 14,5, 28108 Alcobendas, España | Ana Ruiz / Ctra. de Burgos km 14 / 5 / 28108 Alcobendas / SPAIN | only `AsPasted` |
| Luca Bruni / Via Salaria km 29,300 / 00015 Monterotondo / Italia | Luca Bruni / Via Salaria km 29, 300 / 00015 Monterotondo / ITALY | only `AsPasted` |
| Anna Roth / Hauptstraße 9 - 11a / 10115 Berlin / Germany | Anna Roth / Hauptstraße 9 / 11a / 10115 Berlin | "11a" unclassified |

Each number should be printed whole and on one line, as the member sees it: "123", "01310 - 100", "123 - 2",
"127A - 45", "14,5", "29,300" and "9 - 11a". Rule 3 says that one is never split. NOTES.md's finer rules on
commas and on a dash's sides do describe the last six, but rule 3 must always hold, and a name-only address is
said to be printed as pasted. Even with a template for Brazil and its shape "#####-###", the code in
"São Paulo - SP / 01021 - 000" is printed as "01021, 000" and flagged as missing, though NOTES.md says that a
postal code's hyphen may be spaced.

**2. A firm's name with a comma or a spaced dash is cut in two. Its halves are swapped, or one is given up.**
None of these has a flag.

| Input | The label |
|-|-|
| Müller, Meier & Partner GmbH / Hauptstraße 5 / 10115 Berlin / Germany | Meier & Partner GmbH / Müller / Hauptstraße 5 / 10115 Berlin |
| The same, on 3 by 18 | Müller / Hauptstraße 5 / 10115 Berlin |
| Schmidt - Bau GmbH / Hauptstraße 5 / 10115 Berlin / Germany | Bau GmbH / Schmidt / Hauptstraße 5 / 10115 Berlin |
| Smith, Jones & Partners LLP / 12 High Street / Guildford / GU1 2AA / UK, on 4 by 24 | Smith, 12 High Street / Guildford / GU1 2AA / UNITED KINGDOM |

The firm is the only addressee, so its name should be printed whole and in order, or the label refused. The
last one fits whole without its comma. NOTES.md keeps an organization unless there's a recipient, and README.md
says that an only addressee isn't taken for an optional detail. If "Müller" can't be told from a person, that's
a guess, and should be flagged. The half that's given up is reported.

**3. An address that ends with "Canada" goes to another country, which isn't flagged as a guess.**

| Input | What it did |
|-|-|
| Jane Doe / Sales Manager, Germany / 10230 Jasper Ave / Edmonton, AB T5J 4P6 / Canada | Reads it as mail within Germany, with postal code 10230 and city "Jasper Ave" |
| Jane Doe / Sales Director, USA / 10230 Jasper Ave / Edmonton, AB T5J 4P6 / Canada | Ends with "Canada / UNITED STATES", and has the line "Sales Director 10230" |
| Marie, France, 10230 Jasper Ave, Edmonton, AB, T5J 4P6, Canada | Ends with FRANCE, and Marie France loses her surname |

Each should end with CANADA, as the first does with house number 1023. Five-digit house numbers are usual in
Edmonton. Rule 6 says that a country is never guessed silently, and NOTES.md that a name before a postal code
doesn't count if the city and another postal code follow. Leftovers and a missing street are flagged, but
`GuessedCountry` isn't.

**4. A wider label is refused, or loses a firm, where a narrower one has room.**

| Input | Narrower | Wider |
|-|-|-|
| Anna Roth / 5 Upper Richmond Road West / Kingston upon Thames / KT1 1AA / UK | 5 by 19 gives Anna Roth / 5 Upper Richmond Rd / West, Kingston upon / Thames, KT1 1AA / UNITED KINGDOM | 5 by 20 and 5 by 21 are refused |
| Jean-Baptiste de la Tour / 12 bis rue de Rivoli / 75001 Paris / France | 4 by 19 fits, with nothing abbreviated | 4 by 20 is refused |
| Anna Roth / Oak & Ash Limited / Flat 3 / 5 Upper Richmond Road West / Kingston upon Thames / KT1 1AA / UK | 7 by 19 gives up nothing | 7 by 20 gives up "Oak & Ash Limited" |

The narrower label also fits the wider limits, so the wider should do at least as well. Rule 5 says that a
detail is given up only when needed, and rule 1 gives a refusal when fitting can't be done. README.md's proof
allows this, since its "fits" means wrapped in the library's own way. One more column made the answer worse in
338 of the 972,000 layouts. Name-only addresses do it too.

**5. A sign after a template's country gets the address refused.** "Anna Roth / Hauptstraße 12 / 10115 Berlin /
Germany 🇩🇪" is refused because "Germany 🇩🇪" may be a country that has no template. So are "Germany -" and
"Germany ." in that place. Each should be read as Germany: NOTES.md says that signs are passed over, and
"Italia 🇮🇹" is read as Italy.

### Known gaps that could hurt, for the owner to decide

README.md or NOTES.md allows each of these, and each was seen.

The last name wins, even under a complete address, and the country isn't flagged as a guess:
- A signature's list of offices decides it. "Luca Bruni / Via Roma 5 / 00184 Roma / Italia / Milano | Paris |
  Hong Kong" goes to Hong Kong, flagged only `AsPasted`. "Offices: Germany | France | USA" under a whole German
  address and its "Germany" sends it to the United States, with only parts flagged.
- "Jean Dupont / 12 rue de Rivoli / 75001 Paris / RDC" goes to the Democratic Republic of the Congo, flagged
  only `AsPasted`. In a French address, "RDC" is the ground floor.
- "Kinshasa / DRC - Congo" goes to the other Congo, and "Kowloon / Hong Kong SAR / China" to China, though
  "Hong Kong SAR, China" on one line is a name of Hong Kong's.

A part is misread:
- The later of two postal codes wins. "HRB 12345 B" or "Sitz: 80331 München" under a whole German address
  becomes its postal code and city, at the bottom of the label. That's flagged as a guess.
- "Alice Long / 12 High Street / Scunthorpe North Lincolnshire DN15 6AA / UK" gets the town "Scunthorpe North",
  with no flag.
- With templates for both Singapore and India, an address that ends with "Singapore 238801" goes to India, as a
  guess. Singapore's had no city field.
