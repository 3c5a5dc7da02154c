# Reviews

## 2027-01-08, of commit 2d0b012

Inputs use the small caller's countries, with mail from Germany. The label is 8 lines by 40 unless said
otherwise. " / " is a line break, and ⇥ is a tab.

### What was tried

- About 290 pastes written by hand, through a throwaway Rust caller: signatures, house numbers and postal
  codes that resemble phone numbers, places that resemble countries, two addresses in one paste, other
  scripts, and small labels. A few also went through the program as it was before the phone ticket.
- 14,130 pastes built from known answers: 25 addresses, with 18 forms of phone number in every position,
  and five separators. With line breaks, commas, bars or tabs, each number was left off and nothing else
  changed. With spaced dashes, 749 of 2,826 weren't right (bug 3).
- 400,000 random pastes, with no panic. Twelve repetitive pastes of up to about 1 MB took linear time, and
  under half a second each.

### Bugs, worst first

**1. A house number is left off the label as a phone number.**

| Input | The label | Flags |
|-|-|-|
| Nguyen Van An / 220/150/35/12, Xo Viet Nghe Tinh / Ho Chi Minh City 700000 / Vietnam | Nguyen Van An / Xo Viet Nghe Tinh / Ho Chi Minh City 700000 / VIETNAM | only `AsPasted` |
| Ravi Rao / 16-11-477-12, Dilsukhnagar / Hyderabad 500036 / India | Ravi Rao / Dilsukhnagar / Hyderabad 500036 / INDIA | only `AsPasted` |
| Taro Yamada / 4-12-15-1203, Ginza / Chuo-ku, Tokyo 104-0061 / Japan | Taro Yamada / Ginza / Chuo-ku, Tokyo 104-0061 / JAPAN | "Ginza" unclassified, street missing |

Each house number became a phone part. It should be printed: SPEC.md and rule 3 in NOTES.md say that one is
never dropped, and rule 17 that a paste with no phone number gets the answer that it did before. At ca62ca6
all three were printed, the last as "4-12-15-1203 Ginza" with no flag. These are the usual forms for a house
in an alley in Vietnam, a door in Hyderabad and an apartment in Japan. README.md's table does cover their
form, but the spec outranks it. `read_as` with VN does the same.

**2. A phone number changes the address if a tab or a spaced dash follows its leading word.**

| Input | Right answer | What it did |
|-|-|-|
| Luca Bruni / Via Roma 5 / 00184 Roma / Italia / Schweiz - +41 79 123 45 67 | ITALY, as without the dash | The last line is SWITZERLAND, and the only flag is `AsPasted` |
| Anna Roth / Hauptstraße 5 / 10115 Berlin / Germany / USA⇥+1 512 555 1234 | Germany, as with a space | UNITED STATES, with parts flagged but not the country |
| Alice Long / 12 High Street / Guildford / Tel:⇥01483 123456 / Surrey / GU1 2AA / UK, on 4 by 17 | Refused for want of room, as with a space | Alice Long / 12 High Street / Tel:, GU1 2AA / UNITED KINGDOM, with Guildford given up as a guessed district |
| Luca Bruni / Via Roma 5 / 00184 Roma / Italia / Tel:⇥+39 06 1234567 | The label of the ticket's case 4 | Refused: "Italia" may be a country that has no template |
| John Doe / 123 Main St / Austin, TX 78701 / Phone - 512-555-1234 | The label of the ticket's case 3 | Refused: "Phone" may be a country that has no template |
| Anna Roth / Hauptstraße 5 / 10115 Berlin / Germany / Tel:⇥030 1234567 | The label of the ticket's case 1 | "Tel:" is printed as a fourth line, and the country is flagged as a guess |

Rule 8 says that a phone number after a complete address changes neither its country nor any other part,
and the ticket that the leading word goes with its number. Signatures often line numbers up with tabs.

**3. In a paste divided by spaced dashes, a phone number beside another number is printed, or gets it refused.**

| Input | What it did |
|-|-|
| Anna Roth - Hauptstraße 12 - 030 1234567 - 10115 Berlin - Germany | Prints "Hauptstraße 12 - 030 1234567", with the house number flagged as a guess. With house number 5 it's right |
| Luca Bruni - Via Roma 12 - +39 06 1234567 - 00184 Roma - Italia | Prints "Via Roma 12 - +39 06 1234567", flagged only `AsPasted` |
| John Doe - 12345 Main St - Austin - TX - 78701 - 512-555-1234 | Refused: "Austin" may be a country that has no template. With house number 123 it's right |

Each should get the label that it has without the phone number. NOTES.md calls a spaced dash a separator,
README.md says that these forms are left off anywhere, and the last one also breaks rule 8. An owner may
accept the first two as doubtful, since NOTES.md lets such a dash join the halves of a house number.

**4. A mobile number that begins with 366 is printed.** "Luca Bruni / Mobile 366 1234567 / Via Roma 5 /
00184 Roma / Italia" prints the number, flagged only `AsPasted`. It's also printed under a whole German
address. README.md says that a number with a phone word is left off anywhere, and "Mobile 333 1234567" is.
366 is an Italian mobile prefix.

### Known gaps that could hurt, for the owner to decide

README.md or NOTES.md allows each of these, and each was seen.

Something that the mail needs is left off:
- "Anna Roth / 912 345 678 / Packstation 123 / 10115 Berlin / Germany" loses the customer number that a
  Packstation needs, with no flag at all. So does "Postnummer 0123456789" in that place.
- "Jan Novak / Vinohradská 12 / Praha / 120 00 602 123 456 / Czechia" loses its postal code with the phone
  number, flagged only `AsPasted`.
- "Ravi Rao / 12 MG Road / India / Bangalore +91 80 2345 6789" loses its town, flagged only `AsPasted`.
- "Firma / Müller Maschinenbau GmbH / Hauptstraße 5 / 10115 Berlin / Germany" on 3 by 20 is addressed to
  just "Firma", with no flag. The firm is reported as given up.
- "Alice Long / 12 High Street / Guildford / alice@x.uk / Surrey / GU1 2AA / UK" on 5 by 17 gives up Guildford,
  and prints the e-mail address as the town. So does "England" in that place, on 4 by 17. The district is
  flagged as a guess.

The country is wrong:
- "Anna Roth / Hauptstraße 5 / 10115 Berlin / Jordan" goes to Jordan, and isn't flagged as a guess.
- "10314 Staten Island" and "C1A 4K5 Prince Edward Island" go to Iceland, and "BT1 2AA N. Ireland" to Ireland.
  Those are flagged as guesses.
- "Luca Bruni / Via Roma 5 / 00184 Roma / Italy +39 06 1234567" is a guess of Germany, as the owner chose. Now
  that its last line is left off, nothing on the label says Italy.

A phone number is still printed:
- French spacing, as in "Tél. : 01 23 45 67 89". Under a name-only country's name, it gets the paste refused.
- "O: 512-555-1234", "C: 512-555-4321", "(512) 555-1234 x12", "030 1234567 (privat)", and two numbers on a
  line with a space or "·" between them.
- "Tel. 06221-1234" and "Phone: 555-1234", which have the shape of an American and a Japanese postal code.
- "Cell #512-555-1234" under an American address is printed on the street's line, as the apartment.
- "9876543210" under "India", "333 1234567" under "Italia", and "۰۹۱۲ ۱۲۳ ۴۵۶۷" under "Iran".
