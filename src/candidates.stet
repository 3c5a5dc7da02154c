// Reads a paste by the templates that it may be for: that of the country which it names, or else
// those whose postal code it has. `known` is every country that has a template.

import ./address { Address }
import ./faithful { is_faithful }
import ./landmarks { Landmarks }
import ./locality
import ./names
import ./phone
import ./reader
import ./reading { Reading, Span }
import ./refusal { Refusal }
import ./separators
import ./template { Country }
import ./words { Word }

// Words that spell the name of possible[index].
data Mention { index: Size, span: Span }

// What a candidate's country goes by.
pub type Basis =
  | name
  // Its name only stands before a postal code, which may really be a house number.
  | name_before_code
  // The paste names no template's country.
  | postal_code

// A record that a paste may stand for.
pub data Candidate {
  address: Address,
  landmarks: Landmarks,
  basis: Basis = :name,
  // In a paste that names no country, a leftover that could be a country's name.
  stray: Text? = none,
}

spec fn Candidate.has_words(self, rest: [Word], country: Country) -> Bool {
  @address.country == country.code and @address.flags_leftovers() and every word: Text {
    address.count(@address.parts, word) == words.count(rest, word)
  }
}

fn Candidate.new(found: Reading, is_guess: Bool = false) -> Candidate fails Refusal {
  claim if succeeds { result.has_words(found.words, found.country) }
  claim if succeeds {
    is_faithful(result.address, found.words, found.country, not is_guess)
  }

  var record = found.to_address()
  if is_guess { record.flags.push(:guessed_country) }
  proof faithful.is_faithful_without(record, found.words, found.country, not is_guess, [])
  Candidate { address: record, landmarks: Landmarks.new(found) }
}

// What the caller says of a paste: just the home country's code, or the country that it's for.
pub type Hint = home(Str) | given(read Country)

pub spec fn are_faithful(
  candidates: [Candidate],
  pasted: [Word],
  known: [Country],
  hint: Hint,
) -> Bool {
  every each in candidates {
    match hint {
      :home(_) => any country in known { is_faithful(each.address, pasted, country, false) }
      :given(country) => is_faithful(each.address, pasted, country, true)
    }
  }
}

// Returns the best candidates, of which there are several if countries tie. It reads every word
// that it's given, so phones_aside.stet takes phone numbers out first.
pub fn find(pasted: [Word], known: [Country], hint: Hint) -> List<Candidate> fails Refusal {
  claim if succeeds { are_faithful(result, pasted, known, hint) }

  whole = separators.rejoined(pasted, known, has_template: true)
  match hint {
    :home(home) => if read_named(whole, known, known) is some(named) {
      [named]
    } else {
      likeliest(whole, known, home)
    }
    :given(country) => [
      read_named(whole, [country], known) else Candidate.new(reader.read_words(whole, country)),
    ]
  }
}

// Returns none unless the paste names one of the `possible` countries as its own.
fn read_named(pasted: [Word], possible: [Country], known: [Country]) -> Candidate? fails Refusal {
  claim if succeeds and result is some(named) {
    any each in possible { is_faithful(named.address, pasted, each, false) }
  }

  for mention in mentions(pasted, possible, before: :a_break) {
    country = possible[mention.index]
    place_size = names.longest_place(possible, pasted[..mention.span.to])
    for span in names.with_any_extra(pasted, mention.span, country, known) {
      // This tells "New Mexico" from "Mexico".
      if place_size > span.size() { continue }
      is_place = place_size == span.size()
      if read_mentioned(pasted, span, is_place, country, known) is some(found) { return found }
    }
  }

  for mention in mentions(pasted, possible, before: :postal_code) {
    country = possible[mention.index]
    if names.without_before_code(pasted, mention.span, country, known) is some(rest) {
      found = reader.read_words(rest, country)
      var named = Candidate.new(found, is_guess: names.may_end_elsewhere(found, known))
      named.basis = :name_before_code
      return named
    }
  }

  none
}

// What a name has to be just before.
type Follower = a_break | postal_code

// The last name comes first, and "Northern Ireland" before "Ireland".
fn mentions(pasted: [Word], possible: [Country], before: Follower) -> List<Mention> {
  claim every each in result {
    each.index < possible.size and names.is_name(pasted, each.span, possible[each.index])
  }

  var found = List<Mention>()
  for index, country in possible {
    last = match before {
      :a_break => names.last_before_break(pasted, country)
      :postal_code => names.last_before_code(pasted, country)
    }

    if last is some(span) { found.push(Mention { index, span }) }
  }

  found.sort_by(mention => (0 - mention.span.to, mention.span.from))
  found
}

// Where a name stood in a paste.
data Site {
  // Its place among the words that are left without it.
  at: Size,
  // It follows a separator.
  is_alone: Bool,
  // It may be the city or the region that has the same name.
  may_be_place: Bool,
}

// Returns none if the name at `span` is likelier to be a person or a place within some other
// country. `is_place` is true if a template also lists it as a city or a region.
fn read_mentioned(
  pasted: [Word],
  span: Span,
  is_place: Bool,
  country: Country,
  known: [Country],
) -> Candidate? fails Refusal {
  proved require names.is_name_or_two(pasted, span, country)
  claim if succeeds and result is some(named) { is_faithful(named.address, pasted, country, false) }

  (rest, at) = names.without_both(pasted, span, country, known)
  is_named_twice = at < span.from
  site = Site {
    at,
    is_alone: pasted[span.from].gap != :space,
    may_be_place: is_place and not is_named_twice,
  }

  is_last = span.to == pasted.size
  var found = reader.read_words(rest, country)
  if is_last and not site.may_be_place { locality.find_leftover_city(edit found) }

  is_at_edge = is_last or (span.from == 0 and country.is_largest_first())
  if is_at_edge and site.is_alone and not site.may_be_place {
    Candidate.new(found)
  } else if site.follows_own_code(found) and not site.precedes_other_locality(found, known) {
    is_guess = site.may_be_in_locality(found)
      or may_go_on(pasted[span.to..], known)
      or names.may_end_elsewhere(found, known)
    Candidate.new(found, is_guess)
  } else {
    none
  }
}

// Returns true if the rest has a city, and has the country's postal code before the name, which
// isn't just the end of a note.
fn Site.follows_own_code(self, found: Reading) -> Bool {
  found.has(:city)
    and found.has(:postal_code)
    and found.anchor.to <= @at
    and (@is_alone or not found.has_leftover_before(@at))
}

// In "12345 Elm St, Mexico, MO 65265", a street only looks like a code and its city.
fn Site.precedes_other_locality(self, found: Reading, known: [Country]) -> Bool {
  later = found.words[@at..]
  names.begins_with_other_locality(later, found.country, known)
    or (not found.has(:street) and names.has_other_locality(later, found.country, known))
}

// Returns true if the name could be a place or some of one. It may be if the city comes after it,
// and in "10115 Berlin Germany" it may be the end of the city's name.
fn Site.may_be_in_locality(self, found: Reading) -> Bool {
  is_after_city = found.span_of(:city) is some(city) and city.from < @at
  @may_be_place or not is_after_city or not (@is_alone or found.anchor.to == @at)
}

// Returns true if what follows a name could be more of the address. Nothing tells a note from the
// state in "Germany, Pennsylvania".
fn may_go_on(later: [Word], known: [Country]) -> Bool {
  not words.are_signs(phone.without(later, phone.find(later, 0, known)))
}

// For a paste that names no country, returns the readings that are most like their countries' own.
fn likeliest(pasted: [Word], known: [Country], home: Str) -> List<Candidate> fails Refusal {
  claim if succeeds {
    every each in result {
      any country in known { is_faithful(each.address, pasted, country, false) }
    }
  }

  scored = known.filter_map(country => scored_candidate(pasted, country, home))
  top = scored.map(each => each.0).max()
  scored.filter(each => each.0 == top).map(each => each.1)
}

// A country is a candidate if the paste has its postal code, or if it's home and has no such codes.
fn scored_candidate(pasted: [Word], country: Country, home: Str) -> (Int, Candidate)?
    fails Refusal {
  claim if succeeds and result is some(scored) {
    is_faithful(scored.1.address, pasted, country, false)
  }

  needs_code = country.code != home or country.has(:postal_code)
  if needs_code and reader.postal_code_candidates(pasted, country).is_empty() { return none }

  found = reader.read_words(pasted, country)
  if needs_code and not found.has(:postal_code) { return none }
  if country.has(:city) and not found.has(:city) { return none }

  stray = found.runs_on(:after).first_where(run => could_be_country(found.words_in(run)))
  var guess = Candidate.new(found, is_guess: true)
  guess.basis = :postal_code
  guess.stray = stray.map(run => words.join(found.words_in(run)))
  (reader.likeness(found), guess)
}

// This passes over phone numbers and e-mail addresses.
fn could_be_country(run: [Word]) -> Bool { not run.any(word => word.has_digit_or_at_sign()) }
