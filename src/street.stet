// Finds the street and its house number.

import unicode
import ./phrase
import ./reading { Reading, Span }
import ./template { Country }
import ./words { Word }

data StreetLine { street: Span, number: Span }

// Takes the numbered street that's nearest to the postal code, and prefers one with a keyword.
pub fn find_numbered(edit reading: Reading) {
  if not (reading.country.has(:street) and reading.country.has(:house_number)) { return }
  side = reading.side_of(:street)
  var runs = reading.runs_on(side)
  if side == :before { runs.reverse() }

  var lines = List<StreetLine>()
  for at in 0..runs.size {
    if street_line(reading, runs, at) is some(line) { lines.push(line) }
  }

  if side == :before { lines.reverse() }
  line = lines.first_where(each => reading.has_keyword(each.street, :street))
    else lines.first()
    else return

  var to = line.street.to
  if not reading.has(:city) and side == :before and reading.reaches_anchor(line.street) {
    if end_by_keyword(reading, line.street) is some(end) {
      to = end
      reading.flag_guess(:city)
    }
  }

  if line.street.from < line.number.from and has_two_numbers(reading, line) {
    reading.flag_guess(:house_number)
  }

  reading.assign(Span { ..line.street, to }, :street)
  reading.assign(line.number, :house_number)
}

// The last number is taken for the house's, but in "Hauptstraße 5 App. 12" it's the apartment's. An
// ordinal, as in "Straße des 17. Juni", is no rival, and nor is a number's second half.
fn has_two_numbers(reading: Reading, line: StreetLine) -> Bool {
  for at in line.street.from..line.number.to {
    word = reading.words[at]
    if not is_house_number(reading.country, word)
        or words.without_soft_hyphens(word.text).ends_with(".") {
      continue
    }

    if at < line.street.to { return true }
    if at > line.number.from
        and not word.is_joined_half()
        and not reading.words[at - 1].is_joiner()
        and not is_number_suffix(reading.country, word) {
      return true
    }
  }

  false
}

// Takes a street that has no number where the country puts one. It needs a keyword.
pub fn find_unnumbered(edit reading: Reading) {
  if reading.has(:street) or not reading.country.has(:street) { return }
  runs = reading.runs_on(reading.side_of(:street))
  if runs.first_where(run => reading.has_keyword(run, :street)) is some(run) {
    reading.assign(run, :street)
  }
}

// Reads runs[at] as a street line, in the country's own order only. Reading it the other way too
// would turn "County Road 12" into "12 County Road".
fn street_line(reading: Reading, runs: [Span], at: Size) -> StreetLine? {
  run = runs[at]
  line = try if reading.country.puts_before(:house_number, :street) {
    number_then_street(reading, run, runs.get(at + 1))
  } else {
    street_then_number(reading, run, runs.get(at - 1))
  }

  // This rules out "RR 2 Box 152", "County Road 12 North" and "3M Ltd".
  is_doubtful = min(line.number.from, line.street.from) > run.from
    or reading.has_keyword(run, :organization)
    or reading.has_keyword(run, :street)
  if is_doubtful and not reading.has_keyword(line.street, :street) { none } else { line }
}

fn number_then_street(reading: Reading, run: Span, next: Span?) -> StreetLine? {
  country = reading.country
  from = run.from + try reading.words_in(run).find_where(word => is_house_number(country, word))
  var to = from + 1
  while to < run.to {
    if reading.words[to].is_joined_half() or is_number_suffix(country, reading.words[to]) {
      to += 1
    } else if begins_with_joiner_and_half(country, reading.words[to..run.to]) {
      to += 2
    } else {
      break
    }
  }

  number = Span { from, to }
  if to + 1 < run.to and reading.words[to].is_inner_dash() { to += 1 }  // As in "100 - 5th Avenue".
  if to < run.to {
    return StreetLine { street: Span { from: to, to: run.to }, number }
  }

  // A comma may follow the number, as in "12, rue de Rivoli".
  street = try next
  if number != run or street.from != run.to { return none }
  if is_house_number(country, reading.words[street.from]) { return none }
  StreetLine { street, number }
}

fn street_then_number(reading: Reading, run: Span, previous: Span?) -> StreetLine? {
  country = reading.country
  var from =
    run.from + try reading.words_in(run).find_last_where(word => is_house_number(country, word))
  var to = from + 1
  while from > run.from {
    step = if reading.words[from - 1].is_joiner() and from - 1 > run.from { 2 } else { 1 }
    is_half = reading.words[from].is_joined_half()
    if not (is_half or is_house_number(country, reading.words[from - step])) { break }
    from -= step
  }

  while to < run.to {
    word = reading.words[to]
    if word.is_joined_half() or word.is_lone_latin_letter() or is_number_suffix(country, word) {
      to += 1
    } else if begins_with_joiner_and_half(country, reading.words[to..run.to]) {
      to += 2
    } else {
      break
    }
  }

  number = Span { from, to }
  if from > run.from {
    return StreetLine { street: Span { from: run.from, to: from }, number }
  }

  // A comma may come before the number, as in "Rua Augusta, 100".
  street = try previous
  if number != run or street.to != run.from { return none }
  if is_house_number(country, reading.words[street.to - 1]) { return none }
  StreetLine { street, number }
}

// Returns true if the words begin with what follows the 12 in "12 - 14" or "12 / A".
fn begins_with_joiner_and_half(country: Country, rest: [Word]) -> Bool {
  [sign, half, ..] = rest else return false
  sign.is_joiner()
    and (half.is_lone_latin_letter()
      or is_house_number(country, half)
      or is_number_suffix(country, half))
}

// "12", "221B", "5/12" and "12bis" are house numbers, but "5th" isn't.
fn is_house_number(country: Country, word: Word) -> Bool {
  if not word.begins_with_digit() { return false }
  (_, letters) = unicode.split_suffix_where(word.key, c => unicode.is_letter(c))
  letters.char_count() <= 1 or words.split(letters).all(suffix => is_number_suffix(country, suffix))
}

fn is_number_suffix(country: Country, word: Word) -> Bool {
  phrase.match_at_start(country.keywords(:house_number), [word]) > 0
}

// In "12 Elm Street Springfield IL", only the keyword shows where the street ends and the city
// begins.
fn end_by_keyword(reading: Reading, street: Span) -> Size? {
  if not reading.country.has(:city) { return none }
  for from in street.from + 1..street.to {
    size = phrase.match_at_start(reading.country.keywords(:street), reading.words[from..street.to])
    if size > 0 {
      return if from + size < street.to { from + size } else { none }
    }
  }

  none
}
