# Notes

## Rules that must always hold
1. No label has more lines, or a wider line, than I asked for. If that can't be done, I get a refusal.
2. Mail going abroad has the country's name, whole and alone, on its last line.
3. A house number, an apartment number or a postal code is never shortened, split or dropped.
4. Nothing that I pasted vanishes from the record. What can't be classified is flagged, and printed. A phone
   number that's left off the label is still in the record, as pasted.
5. Only optional details are given up, in the set order, only when needed, and I'm told which. A district
   that's flagged as a guess is never given up, unless the record has a region.
6. A country is never guessed silently. It's flagged as a guess if its name is after the postal code and the
   city, and anything but phone numbers and signs follows it. Unless I give the code, it's also flagged if
   another country's name is alone on a line. A name alone at the end outranks another's that only stands
   before a postal code, and is then flagged too. A listed place's name doesn't count as another country's.
7. For a country with a template, moving its name from the end to just before a postal code that follows the
   city doesn't change the record. This doesn't cover a name that's also a listed place, or a move that leaves
   another country's name alone at the end.
8. A phone number after a complete address changes neither its country nor any other part. For a country with
   a template, one before the city never takes the place of a street and house number that the rest has.
9. Unless it's below the address, a number is only left off if it has a phone word or sign, begins with
   "+", "0" or "(", or has groups of 3, 3 and 4 digits, and never after a word that could be a person.
10. A record gets the label, or the refusal, that it would get without its phone parts.
11. Tabs or a dash between a phone word and its number give the label that a space does.
12. For a name-only country, every pasted word but its name and phone numbers is printed, unchanged and in
    the pasted order. A plain line is never broken beside a number, except after a comma.
13. A paste gets the answer that it would without its zero-width spaces (U+200B and U+FEFF).

## Other rules

Words and separators:
- Words are compared without case, accents, periods, parentheses or soft hyphens, and are kept as they
  were typed. Zero-width spaces aren't kept, and are ignored in a template's names and keywords too.
- Words are never split, so "Hauptstr.5", or Japanese written without spaces, stays unclassified.
- Signs with no letter or digit, such as "-" for an empty cell, stay unclassified, and are passed over.
- Line breaks, commas (also "，", "、" and "،"), semicolons, tabs, bars and bullets separate parts, and aren't
  kept. Other control characters count as spaces.
- A dash between spaces separates parts too, except in these places, where it's kept:
  - Between a phone number's digits, as in "030 - 1234567", and after its phone word, where only a phone part
    keeps it.
  - In a firm's line, which has no digit and ends with any template's keyword for a firm. Its commas are kept
    too, but no other separator is. Final signs, and phone numbers that are set aside, aren't part of the line.
  - Before a number's short second half, as in "123 - 2" and "C - 123". A comma with no space is kept there too,
    after a digit, as in "14,5". That half begins with a digit, has three at most, and has no word with a digit
    next. A number that's left off anywhere is neither half. With a template, the half has to end its line or have
    a separator after it, seven bare digits can't be the first half, and a whole postal code gets no second half.
  - Between numbers that are about as long, as in "12 - 14", or a number and a letter, as in "Apt 4 - B". Such a
    dash, or a slash, joins the halves of a house number, an apartment or a PO box, and a postal code's hyphen may
    be spaced too. But except in a house number, a second half with digits has to end its line or have a separator
    after it, so "Flat 3 - 12 High Street" is two parts.

Finding the country:
- Two countries can't share a code, a name or an alias, whether or not they have templates. A name-only country's
  names are checked as a template's are, with the same errors, and it can't be home.
- A country's name counts if it stands alone at the end, or follows that country's postal code and a
  city. One that's also a listed region or city, such as Georgia, needs the postal code, and is flagged.
  So is one that's between the postal code and the city.
- A name doesn't count just before another country's region and postal code, so "12345 Elm St, Mexico,
  MO 65265" isn't sent to Mexico. If no street was found, those two may come later, or the region alone.
- Failing those, a name counts between a separator (or the paste's start) and that country's postal
  code, if the rest has a city and the name isn't a listed place. If the city comes after the code, no
  other postal code may follow, so that "Lee, Jordan, 12345 Elm St, Ava, MO 65608" isn't sent to Jordan.
- A name that isn't at the paste's end is also flagged if the city is after the postal code, and is followed
  by another country's postal code, or by text that ends with its region.
- In rule 6, what follows a name goes by the last one that counts, and matters to `read_as` too. Signs at either
  end of a line don't keep a name from being alone on it, but a phone number does. Another's name before a postal
  code casts doubt wherever the winning name is, if it follows a separator and the code has that country's own
  shape. A name-only country has no such shape, so "Lebanon 17042 / USA" isn't flagged.
- The record's country may be named again before its postal code, or alone just before a name that counts.
  None of those names is a part. Another country's name, or a listed place's, is kept.
- `read_as` heeds no name but those of the country that it's given.
- If no country of either kind is named, it's inferred from the postal code and flagged as a guess. The
  paste is refused if countries tie and none is home, or if words that could be a country follow the code.

Phone numbers:
- The rules for reading call anything with a phone number's form a phone number. Only those that README.md
  says are left off become phone parts. Where a number could be something that the mail needs, it's printed.
- A number doesn't have that form if its word is any template's keyword, or if its digits are just one of any
  template's postal codes. So "555-1234" isn't one if there's a template for Japan.
- A number is never left off if its leading word is an e-mail address or has a digit. A few words, such as "Office"
  and "T", count as no word at all. A phone word's colon may be spaced, as in "Tél. : 01 23 45 67 89".
- Where a template has the street after the city, a number is only below the address once a street and a house
  number have been found too.
- A phone word's number is what follows it, if that has only digits and signs up to the next separator, or begins
  with six digits or more. So "Handy - 12 High Street" is two parts. With a colon, "Office", "T" and their like
  count as phone words here. Any other word before a tab or a dash is a part of its own, as in
  "Schweiz - +41 79 123 45 67". A phone part has its leading word, and a space for any tabs after that.
- A number that's left off wherever it stands is taken out first, and the rest is read as if it weren't
  there. So a template's country with nothing but such numbers is refused as empty.
- With a template, a number that isn't left off is one unclassified part if it's after the postal code and the
  city, and the rest is read as if it weren't there. So is one before the city, if the rest has a street and a
  house number.
- A phone number between two commas of a part, as in "Acme, 030 1234567, Ltd", is listed after it.
- A paste is read without its other phone numbers at most four times, each with more of the earlier ones
  put back. If none of those finds the postal code and the city before the rest, it's read as pasted.
  Each of those readings has four tries of its own, in which the later ones are put back, to find a
  street, a house number and a city without the numbers before that city.
- If there's no street without them, those that could be a range of houses are put back first. So
  "Ring 1001-1003" is still the street beside a real phone number. Its halves have to be equally long.
- A number that's too long to hold a postal code, such as "612 345 678", is also set aside after the city,
  even if the postal code comes later or is missing. It's then unclassified.
- Where the postal code follows the city, a number isn't set aside if it holds the only one, as
  "Ava 65608 1234" does.

Finding the other parts:
- A city that follows its postal code can't begin with a number, unless the template lists it, as it
  might "9 de Julio". One with more than two digits in it is flagged as a guess.
- Where the postal code belongs before the city, a paste that ends with its country and has no other city gets
  the leftover before the code, as in "Paris, 75002, France".
- Of the numbers with a postal code's shape, only the eight nearest the city's end are considered.
- Where the house number follows the street, it's the line's last number. If there's another that isn't
  an ordinal such as "17.", it's flagged as a guess.
- A lone letter after a house's or an apartment's number is only taken into it if it's one of a to z, with or
  without an accent. So "5 B" is a house number, but the "Б" of "5 Б" is unclassified.
- A street with its number on the wrong side is kept as pasted, and the number is flagged as missing.
- A district that's known only by its position is flagged as a guess.
  It stays unclassified, and the city is flagged, if only a space is between a city and a region that
  the template puts on different lines, since "North Devon" may be one name.
- A line with a place's keyword, such as "First Floor" or "Gregory House", is the recipient if it's
  first, but not under an organization. Beside one, the recipient is flagged as a guess, unless the
  keyword is a street's.

Reading for a name-only country:
- If a paste names no template's country, the last name-only name that counts decides, before any guess from a
  postal code. Phone numbers and signs after it are passed over.
- A name counts if it's alone at the end, as in "Roma, Italy". It counts as a guess after a separator, if each
  word after it has a digit or "@", as in "India 560001". So it does at the end, with a digit between it and the
  last separator, as in "00184 Roma Italy".
- A name doesn't count where it's a template's listed place, or ends one or a template's name, as in "Georgia",
  "New Mexico" and "Northern Ireland".
- Each pasted line is a plain line, but for its phone numbers. If all else that comes before the name is on one
  line, the paste is cut at every separator instead. The name is only taken out if it stands alone.
- The paste's start counts as a separator. A name stands alone if only signs are between it and the next
  separator. Only the longest name that ends at a word is tried, so "Papua New Guinea" is never Guinea.
- A name that leads a phone number's form, as in "Brasil 01304-001", only counts if nothing before it gives
  a country: neither another name, nor a postal code and a city that the country could be guessed from.
- Signs are kept in plain lines. A name with nothing but phone parts is refused as empty, but not one with
  signs, or with a number that's still printed.
- A line stays one part when the name is taken out of it, so "Kyiv, Ukraine, 01001" is "Kyiv, 01001".
  A phone part, or any phone number after the name, divides its line, so that the words keep their order.
- Phone parts don't count in deciding whether the address was pasted on one line.
- With `read_as`, the paste needn't name the country. A name is flagged if `read` would flag it for its place. It
  counts even if it's a listed place, but not at the end of a longer one, as in "New Mexico".
- If `read_as` finds no name, it cuts the paste as if the name were before any final phone numbers and
  signs. Each of those numbers that isn't left off is a plain line of its own, with no flag, since it may
  be the postal code.

Layout:
- Width is in fixed-width columns: 中 takes two, a soft hyphen one, and a combining accent none.
- The caller names the home country, and any other is foreign.
- Mail within the home country has no country line. A country's name is never abbreviated or joined.
- A stored phone part may be blank, unlike any other part.
- Unclassified text starts its own line, under the part that it followed. It's never abbreviated.
- Lines are joined from the top, with ", ". Abbreviations are applied all at once, or not at all.
- A wide line is wrapped between words. A house number stays with the street's nearest word, and a
  postal code with the region's last word before it, if the two fit on a line.
- In a plain line, a number is a word that has a digit, or is a lone letter or a Roman numeral as those are
  defined for details below. A letter that a sign joins on, as in "c/o", doesn't make one.
- In a record that also has a template's fields, a plain line goes under the part that it followed, but
  never above an earlier plain line. For a name-only country, each part of any field starts its own line.
- An apartment or a PO box is printed whole with its keyword, so "Apartment 4" never becomes "Apt 4".
- People's names and words with digits are never abbreviated, nor is every word of a longer street name.
- The word before a street's last keyword is its name, and stays: "West North Avenue" is "W North Ave".
  So a template has to list each kind of street, or "North Way" may become "N Way".
- A detail with a digit or a lone letter in it, such as "Block C" or "корпус Б", is never given up.
  Nor is one with "#", or a letter that a sign joins on, as in "Block-C" or "Apt.B". Initials such as
  "e.V." don't count, and nor do Indic and East Asian letters. In a stored record, a zero-width space
  sets a letter apart as a space does.
- A detail also stays for a whole word of the capitals I, V and X, whatever periods and parentheses are
  around it, as in "Block (II)". "Block ii", "Block-II" and "I.V." don't count.
- An organization stays unless there's a recipient, and a street or a PO box. A building stays unless
  there's a house number, a district unless there's a street and a city, and a region unless there's a
  postal code and a city.
- The region that lets a guessed district go may itself be given up. A detail that stays doesn't hold back
  those that the template lists after it.
