// Finds the parts that a keyword marks, such as "Apt 4", "PO Box 12" and "Acme Ltd".

import unicode
import ./address { Field }
import ./phrase
import ./reading { Reading, Span }
import ./words { Word }

// Takes the apartments and boxes that have a number, before any is mistaken for a house number.
pub fn find_numbered(edit reading: Reading) {
  for run in reading.runs() {
    var from = run.from
    while from < run.to {
      rest = reading.words[from..run.to]
      if box_size(reading, rest) is some(size) {
        reading.assign(Span { from, to: from + size }, :po_box)
        from += size
      } else if apartment_size(reading, rest, from == run.from) is some(size) {
        reading.assign(Span { from, to: from + size }, :apartment)
        from += size
      } else {
        from += 1
      }
    }
  }
}

// A box's number may be in groups, as in "Postfach 10 20 30".
fn box_size(reading: Reading, rest: [Word]) -> Size? {
  keyword = phrase.match_at_start(reading.country.keywords(:po_box), rest)
  if keyword == 0 { return none }
  size = rest[keyword..].find_where(word => not word.is_number()) else (rest.size - keyword)
  if size > 0 { with_second_half(rest, keyword + size) } else { none }
}

fn apartment_size(reading: Reading, rest: [Word], begins_run: Bool) -> Size? {
  keywords = reading.country.keywords(:apartment)

  // The number may come first, as in "3rd Floor", but "W 3rd Unit 4" is a street and then a unit.
  if is_ordinal(rest[0]) {
    size = 1 + phrase.match_at_start(keywords, rest[1..])
    if size > 1 and (begins_run or number_size(rest[size..]) == 0) { return size }
  }

  keyword = phrase.match_at_start(keywords, rest)
  if keyword > 0 {
    number = number_size(rest[keyword..])
    return if number > 0 { with_second_half(rest, keyword + number) } else { none }
  }

  // Or it may be run together with the keyword, as in "#4".
  (prefix, number) = unicode.split_prefix_where(rest[0].text, c => not unicode.is_digit(c))
  is_joined = not number.is_empty() and phrase.match_at_start(keywords, words.split(prefix)) > 0
  if is_joined { with_second_half(rest, 1) } else { none }
}

// Extends a part of `size` words over the end of "Apt 4 - B" or "Flat 2 / 1". A number that more
// words follow is left, since it's the house's in "Flat 3 - 12 High Street".
fn with_second_half(rest: [Word], first_size: Size) -> Size {
  var size = first_size
  while rest.get(size) is some(word) and word.is_joined_half() { size += 1 }
  [sign, half, ..] = rest[size..] else return size
  is_half = half.is_lone_latin_letter() or (half.is_number() and rest.size == size + 2)
  if sign.is_joiner() and is_half { size + 2 } else { size }
}

// Returns how many words the apartment number at the start has, as in "4B", "# 4" or "4 B".
fn number_size(rest: [Word]) -> Size {
  at = if rest.first()?.key == "#" { 1 } else { 0 }
  if not (rest.get(at) is some(word) and word.is_number()) { return 0 }
  if rest.size == at + 2 and rest[at + 1].is_lone_latin_letter() { at + 2 } else { at + 1 }
}

// "3rd", "3." and "3º" are ordinals, but "3" and "3B" aren't.
fn is_ordinal(word: Word) -> Bool {
  if not word.begins_with_digit() { return false }
  visible = words.without_soft_hyphens(word.text)
  (digits, ending) = unicode.split_prefix_where(visible, c => unicode.is_digit(c))
  not digits.is_empty() and ending.size > 0 and (ending == "." or ending.size > 1)
}

// Takes "Unit East" from "Elm St Unit East", where it could be abbreviated, but leaves "Big Flat
// Road".
pub fn find_apartment_in_street(edit reading: Reading) {
  street = reading.span_of(:street) else return
  keywords = reading.country.keywords(:apartment)
  for from in street.from + 1..street.to {
    rest = Span { from, to: street.to }
    if not (0 < phrase.match_at_start(keywords, reading.words_in(rest)) < rest.size()) { continue }
    if not reading.has_keyword(rest, :street) { reading.assign(rest, :apartment) }
    return
  }
}

// Takes each run that begins with a keyword for the field.
pub fn find_led_by_keyword(edit reading: Reading, field: Field) {
  for run in reading.runs() {
    if phrase.match_at_start(reading.country.keywords(field), reading.words_in(run)) > 0 {
      reading.assign(run, field)
    }
  }
}

// Takes each run that has a keyword for the field anywhere in it.
pub fn find_with_keyword(edit reading: Reading, field: Field) {
  for run in reading.runs() {
    if reading.has_keyword(run, field) { reading.assign(run, field) }
  }
}

// Takes each run that has an organization's keyword. In "Acme, Inc." that's two runs.
pub fn find_organizations(edit reading: Reading) {
  keywords = reading.country.keywords(:organization)
  runs = reading.runs()
  for at, run in runs {
    // An organization can be dropped, so it mustn't take an apartment with it.
    if not reading.has_keyword(run, :organization) or reading.has_keyword(run, :apartment) {
      continue
    }

    var from = run.from
    is_bare = phrase.match_at_start(keywords, reading.words_in(run)) == run.size()
    if is_bare and runs.get(at - 1) is some(name) and name.to == run.from {
      if reading.words[run.from].gap == :comma { from = name.from }
    }

    reading.assign(Span { from, to: run.to }, :organization)
  }
}
