// Works out which country a paste is for: by its name if it has one, and else by its postal code.

import ./address { Address }
import ./as_pasted
import ./dialing
import ./locality
import ./name_only { Directory }
import ./names
import ./phone
import ./reader
import ./reading { Reading, Span }
import ./refusal { Refusal }
import ./rivals
import ./separators
import ./template { Country }
import ./words { Word }

// Words that spell the name of possible[index].
data Mention { index: Size, span: Span }

// What a candidate's country goes by.
type Basis =
  | name
  // Its name only stands before a postal code, which may really be a house number.
  | name_before_code
  // The paste names no template's country.
  | postal_code

// A record that a paste may stand for.
data Candidate {
  address: Address,
  // Where in the paste each part begins.
  starts: List<Size>,
  city_start: Size?,
  locality_end: Size?,
  // The country writes the postal code after the city.
  is_code_last: Bool,
  // The country writes the street after the city.
  is_street_last: Bool,
  basis: Basis = :name,
  // In a paste that names no country, a leftover that could be a country's name.
  stray: Text? = none,
}

// The record has each word as often as the paste does, but for up to four names of its country. If
// no name was taken out, it's flagged as a guess, unless the caller gave the country.
pub spec fn is_faithful(record: Address, pasted: [Word], country: Country, is_given: Bool) -> Bool {
  opaque

  record.country == country.code and record.flags_leftovers() and any taken: List<List<Word>> {
    taken.size <= 4
      and (taken.size > 0 or is_given or record.flags.has(:guessed_country))
      and (every name in taken { country.is_called(name) })
      and every word: Text {
        address.count(record.parts, word) + names.count(taken, word) == words.count(pasted, word)
      }
  }
}

spec fn Candidate.has_words(self, rest: [Word], country: Country) -> Bool {
  @address.country == country.code and @address.flags_leftovers() and every word: Text {
    address.count(@address.parts, word) == words.count(rest, word)
  }
}

fn Candidate.new(found: Reading, is_guess: Bool = false) -> Candidate fails Refusal {
  claim if succeeds { result.has_words(found.words, found.country) }
  claim if succeeds {
    is_faithful(result.address, found.words, found.country, not is_guess)
  }

  var record = found.to_address()
  if is_guess { record.flags.push(:guessed_country) }
  proof is_faithful_without(record, found.words, found.country, not is_guess, [])
  starts = found.part_spans().map(span => found.words[span.from].index)
  Candidate {
    address: record,
    starts,
    city_start: found.city_start(),
    locality_end: found.locality_end(),
    is_code_last: found.country.puts_before(:city, :postal_code),
    is_street_last: found.country.is_largest_first(),
  }
}

pub fn read_any(pasted: [Word], known: [Country], others: Directory, home: Str) -> Address
    fails Refusal {
  claim if succeeds {
    any country in known + others.countries { is_faithful(result, pasted, country, false) }
  }

  claim if succeeds {
    as_pasted.is_plain(result) or any country in known { country.code == result.country }
  }

  claim if succeeds {
    result.flags.has(:guessed_country)
      or rivals.are_absent(pasted, result.country, known + others.countries, known)
  }

  var record = read_likeliest(pasted, known, others, home)
  if not record.flags.has(:guessed_country)
      and (rivals.has_one_alone(pasted, record.country, known, others)
        or rivals.has_one_before_code(pasted, record.country, known)) {
    record.flags.push(:guessed_country)
  }

  record
}

fn read_likeliest(pasted: [Word], known: [Country], others: Directory, home: Str) -> Address
    fails Refusal {
  claim if succeeds {
    any country in known + others.countries { is_faithful(result, pasted, country, false) }
  }

  claim if succeeds {
    as_pasted.is_plain(result) or any country in known { country.code == result.country }
  }

  if pasted.is_empty() { fail Refusal.empty }
  best = with_phones_aside(pasted, known, :home(home))
  if best.all(each => each.basis != :name)
      and others.find(pasted, known) is some(name)
      and outranks(name, pasted, best, home) {
    return as_pasted.read_named(pasted, name, others.countries[name.index], known)
  }

  choose(best, home)
}

// Returns true if a name-only country's name is better evidence than what the candidates go by.
fn outranks(name: name_only.Mention, pasted: [Word], best: [Candidate], home: Str) -> Bool {
  if best.any(each => each.basis == :name_before_code) {
    name.stands_alone(pasted) and not name.is_followed
  } else {
    not (name.leads_phone and is_settled_before(name.span.from, best, home))
  }
}

// Returns true if the words before `end` are an address whose country can be guessed. A phone
// number after those can't change the country, even if it's written as "Jordan 030 1234567".
fn is_settled_before(end: Size, best: [Candidate], home: Str) -> Bool {
  _ = choose(best, home) catch _ { return false }
  best.all(each => each.locality_end is some(own) and own <= end)
}

pub fn read_as(pasted: [Word], country: Country, known: [Country]) -> Address fails Refusal {
  claim if succeeds { is_faithful(result, pasted, country, true) }

  with_phones_aside(pasted, known, :given(country))[0].address
}

// What the caller says of a paste: just the home country's code, or the country that it's for.
type Hint = home(Str) | given(read Country)

spec fn are_faithful(
  candidates: [Candidate],
  pasted: [Word],
  known: [Country],
  hint: Hint,
) -> Bool {
  every each in candidates {
    match hint {
      :home(_) => any country in known { is_faithful(each.address, pasted, country, false) }
      :given(country) => is_faithful(each.address, pasted, country, true)
    }
  }
}

// Reads all of the words, with no phone number set aside.
fn read_whole(pasted: [Word], known: [Country], hint: Hint) -> List<Candidate> fails Refusal {
  claim if succeeds { are_faithful(result, pasted, known, hint) }

  whole = separators.rejoined(pasted, known, has_template: true)
  match hint {
    :home(home) => if read_named(whole, known, known) is some(named) {
      [named]
    } else {
      likeliest(whole, known, home)
    }
    :given(country) => [
      read_named(whole, [country], known) else Candidate.new(reader.read_words(whole, country)),
    ]
  }
}

// Reads the paste without the numbers that can only be phone numbers, and then adds them.
fn with_phones_aside(pasted: [Word], known: [Country], hint: Hint) -> List<Candidate>
    fails Refusal {
  claim if succeeds { are_faithful(result, pasted, known, hint) }

  numbers = phone.find(pasted, 0, known)
  if numbers.is_empty() { return read_whole(pasted, known, hint) }

  sure = numbers.filter(number => dialing.is_sure(number.text))
  with_phones(with_late_phones_aside(phone.without(pasted, sure), known, hint), sure)
}

// One more try for each number would take quadratic time on a paste that's full of them.
const max_phone_tries = 4

// Reads the paste without the phone numbers that follow its postal code and city, and then adds
// them. Only a reading shows which those are, so all are taken out at first, and the earlier ones
// put back.
fn with_late_phones_aside(pasted: [Word], known: [Country], hint: Hint) -> List<Candidate>
    fails Refusal {
  claim if succeeds { are_faithful(result, pasted, known, hint) }

  var start: Size = 0
  for _ in 0..max_phone_tries {
    phones = phone.find(pasted, start, known)
    first = phones.first() else break
    candidates = with_early_phones_aside(phone.without(pasted, phones), known, hint) catch :empty {
      []
    }

    match candidates.filter_map(each => each.locality_end).max() {
      some(end) if end <= first.index => return with_phones(candidates, phones)
      some(end) => start = pasted.partition_point(word => word.index < end)
      // What's missing may be in the first, as in "Ava 65608 1234".
      none => start = first.span.from + 1
    }
  }

  with_early_phones_aside(pasted, known, hint)
}

// Does the same for the numbers that come before the city, if the rest has a street and a house
// number. Here it's the later ones that are put back, if they could be some of the locality.
fn with_early_phones_aside(pasted: [Word], known: [Country], hint: Hint) -> List<Candidate>
    fails Refusal {
  claim if succeeds { are_faithful(result, pasted, known, hint) }

  var phones = phone.find(pasted, 0, known)
  for _ in 0..max_phone_tries {
    last = phones.last() else break
    rest = phone.without(pasted, phones)
    candidates = read_whole(rest, known, hint) catch :empty { [] }

    // What's missing may be in the last, as in "Ava 65608 1234".
    if candidates.all(each => each.locality_end is none)
        and read_whole(pasted, known, hint).any(each => each.ends_in(last)) {
      _ = phones.pop()
      continue
    }

    start = candidates.filter_map(each => each.city_start).max() else break
    if phones.any(each => each.may_be_locality(start)) {
      phones = phone.except(phones, each => each.may_be_locality(start))
    } else if phones[0].index > start or candidates.any(each => each.has_numbered_street()) {
      spec plain = candidates
      whole = with_phones(candidates, phones)
      proof stay_faithful(whole, plain, phones, pasted, rest, known, hint)
      return whole
    } else if phones.any(each => each.may_be_houses()) {
      phones = phone.except(phones, each => each.may_be_houses())
    } else {
      break
    }
  }

  read_whole(pasted, known, hint)
}

// Returns true if the postal code is in this number. Where the city comes after the code, that's
// only a misreading, with "Tel." for the city.
fn Candidate.ends_in(self, number: phone.Phone) -> Bool {
  @is_code_last
    and @locality_end is some(end)
    and number.index < end <= number.index + number.span.size()
}

fn Candidate.has_numbered_street(self) -> Bool {
  @address.text_of(:street) is not none and @address.text_of(:house_number) is not none
}

// Returns where numbers begin to be below the address, or none if a missing house could follow.
fn Candidate.address_end(self) -> Size? {
  if @is_street_last and not @has_numbered_street() { none } else { @locality_end }
}

fn with_phones(take candidates: List<Candidate>, phones: [phone.Phone]) -> List<Candidate> {
  claim every each in result {
    any plain in old candidates { phone.adds_only(each.address, plain.address, phones) }
  }

  for edit each in candidates {
    phone.add_to(edit each.address, each.starts, each.address_end(), phones)
    each.starts = (each.starts + phones.map(added => added.index)).sorted()
  }

  candidates
}

// Returns none unless the paste names one of the `possible` countries as its own.
fn read_named(pasted: [Word], possible: [Country], known: [Country]) -> Candidate? fails Refusal {
  claim if succeeds and result is some(named) {
    any each in possible { is_faithful(named.address, pasted, each, false) }
  }

  for mention in mentions(pasted, possible, before: :a_break) {
    country = possible[mention.index]
    place_size = names.longest_place(possible, pasted[..mention.span.to])
    for span in names.with_any_extra(pasted, mention.span, country, known) {
      if read_mentioned(pasted, span, place_size, country, known) is some(found) { return found }
    }
  }

  for mention in mentions(pasted, possible, before: :postal_code) {
    country = possible[mention.index]
    if names.without_before_code(pasted, mention.span, country, known) is some(rest) {
      found = reader.read_words(rest, country)
      var named = Candidate.new(found, is_guess: names.may_end_elsewhere(found, known))
      named.basis = :name_before_code
      return named
    }
  }

  none
}

// What a name has to be just before.
type Follower = a_break | postal_code

// The last name comes first, and "Northern Ireland" before "Ireland".
fn mentions(pasted: [Word], possible: [Country], before: Follower) -> List<Mention> {
  claim every each in result {
    each.index < possible.size and names.is_name(pasted, each.span, possible[each.index])
  }

  var found = List<Mention>()
  for index, country in possible {
    last = match before {
      :a_break => names.last_before_break(pasted, country)
      :postal_code => names.last_before_code(pasted, country)
    }

    if last is some(span) { found.push(Mention { index, span }) }
  }

  found.sort_by(mention => (0 - mention.span.to, mention.span.from))
  found
}

// Returns none if the name at `span` is likelier to be a person or a place within some other
// country. `place_size` is the size of the longest place's name that ends where it does.
fn read_mentioned(
  pasted: [Word],
  span: Span,
  place_size: Size,
  country: Country,
  known: [Country],
) -> Candidate? fails Refusal {
  proved require names.is_name_or_two(pasted, span, country)
  claim if succeeds and result is some(named) { is_faithful(named.address, pasted, country, false) }

  // This tells "New Mexico" from "Mexico".
  if place_size > span.size() { return none }

  // `at` is where in `rest` the name was.
  var rest = names.without(pasted, span), at = span.from, may_be_place = place_size == span.size()
  proof names.span_is_lacking(rest, pasted, span, country)
  if names.last_before_code(rest[..at], country) is some(extra)
      and names.without_before_code(rest, extra, country, known) is some(shorter) {
    proof names.lacks_add_up(shorter, rest, pasted, country)
    at -= rest.size - shorter.size
    rest = shorter
    may_be_place = false
  }

  prove names.lacks_names(rest, pasted, country, 4)
  is_last = span.to == pasted.size
  var found = reader.read_words(rest, country)
  if is_last and not may_be_place { locality.find_leftover_city(edit found) }

  is_alone = pasted[span.from].gap != :space
  is_at_edge = is_last or (span.from == 0 and country.is_largest_first())
  if is_alone and is_at_edge and not may_be_place { return Candidate.new(found) }

  // In any other case there has to be a city, and the country's own postal code before the name.
  city = try found.span_of(:city)
  if not found.has(:postal_code) or found.anchor.to > at { return none }
  is_after_code = found.anchor.to == at
  if not is_alone and found.has_leftover_before(at) { return none }

  // In "12345 Elm St, Mexico, MO 65265", a street only looks like a code and its city.
  if names.begins_with_other_locality(rest[at..], country, known) { return none }
  if not found.has(:street) and names.has_other_locality(rest[at..], country, known) { return none }

  // In "10115 Berlin Germany", the last word might have been the end of the city's name.
  is_plain = city.from < at and (is_alone or is_after_code)
  Candidate.new(
    found,
    is_guess: may_be_place
      or not is_plain
      or may_go_on(pasted[span.to..], known)
      or names.may_end_elsewhere(found, known),
  )
}

// Returns true if what follows a name could be more of the address. Nothing tells a note from the
// state in "Germany, Pennsylvania".
fn may_go_on(later: [Word], known: [Country]) -> Bool {
  not words.are_signs(phone.without(later, phone.find(later, 0, known)))
}

// For a paste that names no country, returns the readings that are most like their countries' own.
fn likeliest(pasted: [Word], countries: [Country], home: Str) -> List<Candidate> fails Refusal {
  claim if succeeds {
    every each in result {
      any country in countries { is_faithful(each.address, pasted, country, false) }
    }
  }

  scored = countries.filter_map(country => scored_candidate(pasted, country, home))
  top = scored.map(each => each.0).max()
  scored.filter(each => each.0 == top).map(each => each.1)
}

fn choose(best: [Candidate], home: Str) -> Address fails Refusal {
  claim if succeeds {
    any each in best { each.address == result }
  }

  if best.is_empty() { fail Refusal.no_country }

  // Without this, "00184 Roma, Italy" would go to Germany if there were no template for Italy.
  if best.filter_map(each => each.stray).first() is some(name) {
    fail Refusal.unknown_country(name)
  }

  codes = best.map(each => each.address.country)
  at_home = codes.find_where(code => code == home)
  if at_home is none and best.size > 1 { fail Refusal.ambiguous_country(codes) }

  best[at_home else 0].address
}

// A country is a candidate if the paste has its postal code, or if it's home and has no such codes.
fn scored_candidate(pasted: [Word], country: Country, home: Str) -> (Int, Candidate)?
    fails Refusal {
  claim if succeeds and result is some(scored) {
    is_faithful(scored.1.address, pasted, country, false)
  }

  needs_code = country.code != home or country.has(:postal_code)
  if needs_code and reader.postal_code_candidates(pasted, country).is_empty() { return none }

  found = reader.read_words(pasted, country)
  if needs_code and not found.has(:postal_code) { return none }
  if country.has(:city) and not found.has(:city) { return none }

  stray = found.runs_on(:after).first_where(run => could_be_country(found.words_in(run)))
  var guess = Candidate.new(found, is_guess: true)
  guess.basis = :postal_code
  guess.stray = stray.map(run => words.join(found.words_in(run)))
  (reader.likeness(found), guess)
}

// This passes over phone numbers and e-mail addresses.
fn could_be_country(run: [Word]) -> Bool { not run.any(word => word.has_digit_or_at_sign()) }

// This offers the prover a list of the names that were taken out.
pub proof fn is_faithful_without(
  record: Address,
  pasted: [Word],
  country: Country,
  is_given: Bool,
  taken: [List<Word>],
) {
  require record.country == country.code, record.flags_leftovers()
  require taken.size <= 4, every name in taken { country.is_called(name) }
  require taken.size > 0 or is_given or record.flags.has(:guessed_country)
  require every word: Text {
    address.count(record.parts, word) + names.count(taken, word) == words.count(pasted, word)
  }

  claim is_faithful(record, pasted, country, is_given)
}

proof fn stay_faithful(
  whole: [Candidate],
  plain: [Candidate],
  phones: [phone.Phone],
  pasted: [Word],
  rest: [Word],
  known: [Country],
  hint: Hint,
) {
  require are_faithful(plain, rest, known, hint)
  require every each in whole {
    any other in plain { phone.adds_only(each.address, other.address, phones) }
  }

  require every word: Text {
    words.count(rest, word) + phone.count(phones, word) == words.count(pasted, word)
  }

  claim are_faithful(whole, pasted, known, hint)
}
