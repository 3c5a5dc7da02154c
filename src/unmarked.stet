// Finds the parts that are known only by where they are.

import ./address { Field }
import ./reading { Reading, Span }

// The recipient is at the far end of the paste from the city, with at most an organization beyond.
pub fn find_recipient(edit reading: Reading) {
  if not reading.country.has(:recipient) { return }
  runs = reading.runs()
  is_last = reading.country.puts_before(:city, :recipient)
  run = (if is_last { runs.last() } else { runs.first() }) else return
  beyond = if is_last {
    Span { from: run.to, to: reading.words.size }
  } else {
    Span { from: 0, to: run.from }
  }

  if not reading.is_all(beyond, :organization) or reading.has_digit(run) { return }

  // "Lois Lane" is a name on the first line, but under "Acme Ltd" it's likelier to be a place.
  is_premises =
    [Field.apartment, :building, :district].any(field => reading.has_keyword(run, field))

  // Whether "Gregory House" or "First Floor" is a person decides whether it or the firm may go.
  if is_premises and reading.has(:organization) { reading.flag_guess(:recipient) }
  is_under_firm = not reading.has_only_signs(beyond)
  if is_under_firm and (is_premises or reading.has_keyword(run, :street)) { return }
  reading.assign(run, :recipient)
}

// A run is taken for the district if it's all that lies between the street and the city, and the
// country puts a district there. A note for the carrier would look the same, so that's flagged.
pub fn find_district(edit reading: Reading) {
  if reading.has(:district) { return }
  (first, second) = if reading.country.is_largest_first() {
    (Field.city, Field.street)
  } else {
    (Field.street, Field.city)
  }

  if not reading.country.puts_before(first, :district) { return }
  if not reading.country.puts_before(:district, second) { return }

  before = reading.span_of(first) else return
  after = reading.span_of(second) else return
  [run] =
    reading.runs().filter(each => before.to <= each.from and each.to <= after.from) else return
  if reading.has_digit(run) or reading.has_keyword(run, :street) { return }
  if may_be_in_region(reading) {
    reading.flag_guess(:city)
    return
  }

  reading.assign(run, :district)
  reading.flag_guess(:district)
}

// Returns true if the city could be the rest of the region's name, as "North" is in "Harrogate,
// North Yorkshire". Then what looks like a district is the real city, and mustn't be given up.
fn may_be_in_region(reading: Reading) -> Bool {
  city = reading.span_of(:city) else return false
  region = reading.span_of(:region) else return false
  city.to == region.from
    and reading.words[region.from].gap == :space
    and not reading.country.shares_line(:city, :region)
}
