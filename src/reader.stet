// Reads a paste as an address of a given country, by anchoring on its postal code.
//
// A house number or a phone number may have a postal code's shape too. So the paste is read once
// for each candidate, and the reading that's most like the country's addresses wins.

import ./address { Field }
import ./locality
import ./marked
import ./phrase
import ./reading { Reading, Span }
import ./street
import ./template { Country }
import ./unmarked
import ./words { Word }

// Trying every candidate would take quadratic time on a paste that's full of numbers.
const max_candidates = 8

pub fn read_words(pasted: [Word], country: read Country) -> Reading {
  claim identical(result.words, pasted) and identical(result.country, country)

  var best = read_around(pasted, country, none), best_score = likeness(best)
  for candidate in postal_code_candidates(pasted, country) {
    var next = read_around(pasted, country, candidate)
    score = likeness(next)
    if score < best_score { continue }
    if score == best_score and best.has(:postal_code) { next.flag_guess(:postal_code) }
    best = next
    best_score = score
  }

  best
}

// Returns the spans with a postal code's shape that are nearest to the city's end of the paste,
// with the nearest one last.
pub fn postal_code_candidates(pasted: [Word], country: Country) -> List<Span> {
  var spans = List<Span>()
  for from in 0..pasted.size {
    size = country.postal_code_size(pasted[from..]) else continue
    if pasted[from].gap == :space and calls_for_number(country, pasted[..from]) { continue }
    spans.push(Span { from, to: from + size })
  }

  if country.is_largest_first() { spans.reverse() }
  spans.last_items(max_candidates)
}

// The number after "PO Box" or "Unit" isn't a postal code, but "FL" is a state as well as a floor.
fn calls_for_number(country: Country, before: [Word]) -> Bool {
  [Field.po_box, :apartment].any(field => phrase.match_at_end(country.keywords(field), before) > 0)
    and phrase.match_at_end(country.keywords(:region), before) == 0
}

// Each rule takes words that the ones before it left, so the surest rules come first.
fn read_around(pasted: [Word], country: read Country, postal_code: Span?) -> Reading {
  claim identical(result.words, pasted) and identical(result.country, country)

  var found = Reading.new(pasted, country, postal_code)
  locality.find_region(edit found)
  marked.find_numbered(edit found)
  marked.find_led_by_keyword(edit found, :care_of)
  locality.find_city(edit found)
  street.find_numbered(edit found)
  locality.find_city(edit found)  // It may have been in the street's run.
  marked.find_organizations(edit found)
  unmarked.find_recipient(edit found)
  street.find_unnumbered(edit found)
  marked.find_apartment_in_street(edit found)
  marked.find_with_keyword(edit found, :apartment)
  marked.find_with_keyword(edit found, :building)
  marked.find_led_by_keyword(edit found, :district)
  unmarked.find_district(edit found)
  found
}

// What finding each field counts for. Other fields are left out, so that a template isn't favored
// just because it has more places to put text.
const evidence: List<(Field, Int)> = [
  (:postal_code, 4),
  (:city, 3),
  (:region, 1),
  (:street, 1),
  (:house_number, 1),
  (:po_box, 3),
]

const out_of_order_penalty = 3

// Scores how much a reading looks like an address of its country.
pub fn likeness(found: Reading) -> Int {
  var score = 0, places = List<(Size, Field)>()
  for (field, weight) in evidence {
    span = found.span_of(field) else continue
    score += weight
    places.push((span.from, field))
  }

  if found.span_of(:street) is some(span) and found.has_keyword(span, :street) { score += 1 }

  places.sort_by(place => place.0)
  for at in 1..places.size {
    if found.country.puts_before(places[at].1, places[at - 1].1) { score -= out_of_order_penalty }
  }

  score
}
