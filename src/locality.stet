// Finds the region and the city, which are next to the postal code.

import ./phrase
import ./reading { Reading, Span }
import ./words

pub fn find_region(edit reading: Reading) {
  if not reading.country.has(:region) { return }
  if region_span(reading) is some(span) { reading.assign(span, :region) }
}

// A region is known by its name, which comes at the end of a run, as in "Springfield IL", or at the
// start where addresses are written largest first.
fn region_span(reading: Reading) -> Span? {
  country = reading.country
  names = country.keywords(:region)
  side = reading.side_of(:region)
  runs = reading.runs_on(side)
  nearest = try runs.first()

  var name = if country.is_largest_first() {
    nearest.first(phrase.match_at_start(names, reading.words_in(nearest)))
  } else {
    nearest.last(phrase.match_at_end(names, reading.words_in(nearest)))
  }

  // In "00184 Roma, RM" the city comes between, and may have a region's name itself.
  is_city_between = reading.anchor.size() > 0
    and country.puts_before(:postal_code, :city) == (side == :after)
    and country.puts_before(:city, :region) == (side == :after)
  if is_city_between and (name.size() == 0 or name == nearest) {
    name = try runs.get(1)
    if phrase.match_at_start(names, reading.words_in(name)) != name.size() { return none }
  }

  if name.size() > 0 { name } else { none }
}

// A city's own number is that of a district or a sorting office.
const max_city_digits = 2

pub fn find_city(edit reading: Reading) {
  if reading.has(:city) or not reading.country.has(:city) { return }
  side = reading.side_of(:city)
  usual = reading.runs_on(side).first()
  if usual is some(run)
      and side == :after
      and reading.touches_anchor(run)
      and not reading.has_digit(run.first(1)) {
    // Here a later number is the city's own, as in "75008 Paris Cedex 08", unless it's a long one.
    digits = reading.words_in(run).sum(word => word.key.bytes.count(byte => byte.is_digit()))
    if digits > max_city_digits { reading.flag_guess(:city) }
    reading.assign(run, :city)
    return
  }

  // People also write "Berlin 10115". That beats a run on the usual side that's set further off
  // than the template would have it.
  var choices = [usual].filter_map(run => run)
  if reading.runs_on(side.opposite()).first() is some(run) and reading.touches_anchor(run) {
    is_usual_far = reading.country.shares_line(:city, :postal_code)
      and not reading.has(:region)
      and not choices.any(other => reading.touches_anchor(other))
    choices.insert(if is_usual_far { 0 } else { choices.size }, run)
  }

  city = choices.first_where(run => reading.reaches_anchor(run) and could_be_city(reading, run))
  if city is some(run) { reading.assign(run, :city) }
}

// Takes Paris from "Paris, 75002" if no other rule wanted it, and there's no city. That's only safe
// once the country is known, since an American address would look French too.
pub fn find_leftover_city(edit reading: Reading) {
  if reading.has(:city) or not reading.country.puts_before(:postal_code, :city) { return }
  if not reading.has(:postal_code) { return }
  run = reading.runs_on(:before).first() else return
  if reading.reaches_anchor(run) and could_be_city(reading, run) { reading.assign(run, :city) }
}

// A run with a number is likelier to be the street, unless it names a known city, as "Dublin 2"
// does.
fn could_be_city(reading: Reading, run: Span) -> Bool {
  not reading.has_digit(run)
    or phrase.match_at_start(reading.country.keywords(:city), reading.words_in(run)) > 0
}
