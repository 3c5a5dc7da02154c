// Fits an address on a label, or refuses to.

import unicode
import ./abbreviate
import ./address { Field, Part }
import ./arrange { Piece, arrange }
import ./lines
import ./refusal { Refusal }
import ./template { Country }
import ./words

// A label's limits. Width is in the columns of a fixed-width font, where a character such as 中
// takes two, and a combining accent takes none.
pub data LabelSize { max_lines: Size, max_width: Size }

pub data Label {
  // The lines to print, from the top.
  lines: List<Text>,
  // The parts that were abbreviated, as they were in full.
  abbreviated: List<Part> = [],
  // The optional details that were left off, in the order in which they were given up.
  dropped: List<Part> = [],
}

pub fn lay_out(parts: [Part], country: Country, is_foreign: Bool, size: LabelSize) -> Label
    fails Refusal {
  if parts.is_empty() { fail Refusal.empty }
  for part in parts {
    if part.text.is_blank() or not words.is_printable(part.text) {
      fail Refusal.bad_part(part.field)
    }
  }

  if squeeze(parts, country, is_foreign, size) is some(whole) { return whole }

  var kept = copy parts, dropped = List<Part>()
  for field in country.optional {
    if not can_do_without(field, parts) { continue }
    going = kept.filter(part => is_spare(part, field))
    if going.is_empty() { continue }
    dropped.append(going)
    kept.retain(part => not is_spare(part, field))
    if squeeze(kept, country, is_foreign, size) is some(smaller) {
      return Label { ..smaller, dropped }
    }
  }

  fail Refusal.does_not_fit
}

// A detail is only optional if something else does its job. "Rose Cottage" may be all that tells a
// house from its neighbors, and a firm's name may be the only addressee.
fn can_do_without(field: Field, parts: [Part]) -> Bool {
  match field {
    :organization => has(parts, :recipient)
    :building => has(parts, :house_number)
    :district => has(parts, :street) and has(parts, :city)
    :region => has(parts, :postal_code) and has(parts, :city)
    else => false
  }
}

fn has(parts: [Part], field: Field) -> Bool { parts.any(part => part.field == field) }

// A number in a detail could be a house or an apartment that wasn't recognized, so that detail
// stays.
fn is_spare(part: Part, field: Field) -> Bool {
  part.field == field and not words.has_number(part.text)
}

// Fits all of the parts if it can: in full, or else abbreviated, with any line that's still too
// wide wrapped.
fn squeeze(parts: [Part], country: Country, is_foreign: Bool, size: LabelSize) -> Label? {
  if finish(arrange(parts, country), country, is_foreign, size) is some(written) {
    return Label { lines: written }
  }

  short = parts.map(part => shortened(part, country))
  written =
    try finish(lines.wrap(arrange(short, country), size.max_width), country, is_foreign, size)
  Label { lines: written, abbreviated: parts.filter(part => shortened(part, country) != part) }
}

fn shortened(part: Part, country: Country) -> Part {
  if not part.field.can_abbreviate() { return part }
  Part { field: part.field, text: abbreviate.shorten(part.text, part.field, country.abbreviations) }
}

// Joins lines as needed and adds the country's name. Returns none if the result doesn't fit.
fn finish(
  take pieces: List<Piece>,
  country: Country,
  is_foreign: Bool,
  size: LabelSize,
) -> List<Text>? {
  lines.join(edit pieces, size.max_lines - if is_foreign { 1 } else { 0 }, size.max_width)
  var written = lines.write(pieces)
  if is_foreign { written.push(country.name) }
  if fits(written, size) { written } else { none }
}

fn fits(written: [Text], size: LabelSize) -> Bool {
  written.size <= size.max_lines
    and written.all(line => unicode.display_width(line) <= size.max_width)
}
