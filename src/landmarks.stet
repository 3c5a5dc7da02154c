// Says where in a paste an address's parts were found, which decides what a number beside them is.

import ./address { Field }
import ./reading { Reading }

// Each place is a word's `index`, so it holds whatever was taken out of the paste.
pub data Landmarks {
  // Where each of the record's parts begins.
  part_starts: List<Size>,
  city_start: Size?,
  // Where the postal code and the city have both ended, if neither is missing.
  locality_end: Size?,
  // Where numbers begin to be below the address. It's none if a missing house could still follow.
  address_end: Size?,
  has_numbered_street: Bool,
  // The country writes the postal code after the city.
  is_code_last: Bool,
}

pub fn Landmarks.new(found: Reading) -> Landmarks {
  end = locality_end(found)
  has_numbered_street = found.has(:street) and found.has(:house_number)
  Landmarks {
    part_starts: found.part_spans().map(span => found.words[span.from].index),
    city_start: found.span_of(:city).map(city => found.words[city.from].index),
    locality_end: end,
    address_end: if found.country.is_largest_first() and not has_numbered_street {
      none
    } else {
      end
    },
    has_numbered_street,
    is_code_last: found.country.puts_before(:city, :postal_code),
  }
}

// A field that the country doesn't have isn't missing.
fn locality_end(found: Reading) -> Size? {
  if [Field.postal_code, :city].any(field => found.country.has(field) and not found.has(field)) {
    return none
  }

  last = try found.words[..max(found.anchor.to, found.span_of(:city)?.to else 0)].last()
  last.index + 1
}
