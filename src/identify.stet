// Works out which country a paste is for: by its name if it has one, and else by its postal code.

import ./address { Address, Field }
import ./reader
import ./reading { Span }
import ./refusal { Refusal }
import ./template { Country }
import ./words { Word }

// Words that spell the name of countries[index].
data Mention { index: Size, span: Span }

pub fn read_any(pasted: [Word], countries: [Country], home: Str) -> Address fails Refusal {
  if pasted.is_empty() { fail Refusal.empty }
  read_named(pasted, countries) else infer(pasted, countries, home)
}

// Returns none unless the paste names one of the countries as its own.
pub fn read_named(pasted: [Word], countries: [Country]) -> Address? fails Refusal {
  var mentions = List<Mention>()
  for index, country in countries {
    if last_mention(pasted, country) is some(span) { mentions.push(Mention { index, span }) }
  }

  // The last name is tried first, and "Northern Ireland" before "Ireland".
  mentions.sort_by(mention => (0 - mention.span.to, mention.span.from))
  for mention in mentions {
    if read_mentioned(pasted, countries, mention) is some(found) { return found }
  }

  none
}

// A country's name only counts just before a break, which rules out "Lebanon Road".
fn last_mention(pasted: [Word], country: Country) -> Span? {
  for last in reverse 0..pasted.size {
    to = last + 1
    if pasted.get(to)?.gap == :space { continue }
    size = words.match_at_end(country.names, pasted[..to])
    if size > 0 { return Span { from: to - size, to } }
  }

  none
}

// Returns none if the mention is likelier to be a person or a place within some other country.
fn read_mentioned(pasted: [Word], countries: [Country], mention: Mention) -> Address?
    fails Refusal {
  country = countries[mention.index]
  span = mention.span

  // This tells "New Mexico" from "Mexico".
  place_size = longest_place_name(countries, pasted[..span.to])
  if place_size > span.size() { return none }

  var rest = pasted[..span.from] + pasted[span.to..]
  if span.from < rest.size { rest[span.from].gap = :line }
  found = reader.read_words(rest, country)

  is_alone = pasted[span.from].gap != :space
  is_at_edge = span.to == pasted.size or (span.from == 0 and country.is_largest_first())
  is_also_place = place_size == span.size()
  if is_alone and is_at_edge and not is_also_place { return found.to_address() }

  // In any other case, the country's own postal code and a city have to come before the name.
  if not (found.has(:postal_code) and found.has(:city)) { return none }
  if found.anchor.to > span.from { return none }
  is_after_code = found.anchor.to == span.from
  word_before = Span { from: span.from - 1, to: span.from }
  if not is_alone and found.is_all(word_before, :unclassified) { return none }

  // In "10115 Berlin Germany", the last word might have been the end of the city's name.
  var named = found.to_address()
  if is_also_place or not (is_alone or is_after_code) { named.flags.push(:guessed_country) }
  named
}

// Returns the number of words in the longest name of a city or region that `pasted` ends with.
fn longest_place_name(countries: [Country], pasted: [Word]) -> Size {
  var longest: Size = 0
  for country in countries {
    for field in [Field.city, :region] {
      longest = max(longest, words.match_at_end(country.keywords(field), pasted))
    }
  }

  longest
}

// A reading of a paste that names no country. `stray` is a leftover that could be a country's name.
data Candidate { address: Address, score: Int, stray: Text? }

fn infer(pasted: [Word], countries: [Country], home: Str) -> Address fails Refusal {
  candidates = countries.filter_map(country => candidate(pasted, country, home))
  top = candidates.map(each => each.score).max() else fail Refusal.no_country
  best = candidates.filter(each => each.score == top)

  // Without this, "00184 Roma, Italy" would go to Germany if there were no template for Italy.
  if best.filter_map(each => each.stray).first() is some(name) {
    fail Refusal.unknown_country(name)
  }

  codes = best.map(each => each.address.country)
  at_home = codes.find_where(code => code == home)
  if at_home is none and best.size > 1 { fail Refusal.ambiguous_country(codes) }

  chosen = best[at_home else 0].address
  Address { ..chosen, flags: chosen.flags + [:guessed_country] }
}

// A country is a candidate if the paste has its postal code, or if it's home and has no such codes.
fn candidate(pasted: [Word], country: Country, home: Str) -> Candidate? fails Refusal {
  needs_code = country.code != home or country.has(:postal_code)
  if needs_code and reader.postal_code_candidates(pasted, country).is_empty() { return none }

  found = reader.read_words(pasted, country)
  if needs_code and not found.has(:postal_code) { return none }
  if country.has(:city) and not found.has(:city) { return none }

  stray = found.runs_on(:after).first_where(run => could_be_country(found.words_in(run)))
  Candidate {
    address: found.to_address(),
    score: reader.likeness(found),
    stray: stray.map(run => words.join(found.words_in(run))),
  }
}

// This passes over phone numbers and e-mail addresses.
fn could_be_country(run: [Word]) -> Bool {
  not run.any(word => words.has_digit(word.text) or word.text.has('@'))
}
