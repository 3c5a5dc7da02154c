// Fits an address on a label, or refuses to.

import unicode
import ./abbreviate
import ./address { Field, Part }
import ./arrange { Piece, are_separated, arrange, parts_in }
import ./lines
import ./refusal { Refusal }
import ./template { Country }
import ./typed
import ./words

// A label's limits. Width is in the columns of a fixed-width font, where a character such as 中
// takes two, and a combining accent takes none.
pub data LabelSize { max_lines: Size, max_width: Size }

pub data Label {
  // The lines to print, from the top.
  lines: List<Text>,
  // The parts that were abbreviated, as they were in full.
  abbreviated: List<Part> = [],
  // The optional details that were left off, in the order in which they were given up.
  dropped: List<Part> = [],
}

pub spec fn is_within(written: [Text], size: LabelSize) -> Bool {
  written.size <= size.max_lines
    and every line in written { unicode.display_width(line) <= size.max_width }
}

pub spec fn shows_numbers(written: [Text], parts: [Part]) -> Bool {
  every part in parts {
    if part.field is :house_number | :apartment | :po_box | :postal_code {
      lines.shows(written, part.text)
    }
  }
}

// The lines are these texts in order, with a line break or a separator between each and the next,
// and nothing else but a last line for a foreign country.
spec fn spells(written: [Text], texts: [[u8]], country: Country, is_foreign: Bool) -> Bool {
  opaque

  ending: [[u8]] = if is_foreign { [country.name.bytes] } else { [] }
  any pieces: List<Piece> {
    lines.texts_in(pieces) == texts
      and are_separated(pieces, country)
      and lines.bytes_of(written) == lines.lines_of(pieces) + ending
  }
}

// Each part is printed once, in a place of its own, so the 5 in 10115 isn't house number 5.
spec fn prints(written: [Text], parts: [Part], country: Country, is_foreign: Bool) -> Bool {
  opaque

  any pieces: List<Piece> {
    is_permutation(parts_in(pieces), parts)
      and (spells(written, lines.texts_in(pieces), country, is_foreign)
        or spells(
          written,
          parts_in(pieces).flat_map(part => lines.unbroken(part)),
          country,
          is_foreign,
        ))
  }
}

// Every part is printed as it is, unless it's reported as given up, or as abbreviated.
pub spec fn accounts_for(label: Label, parts: [Part], country: Country, is_foreign: Bool) -> Bool {
  prints_shortened(
    label.lines,
    parts.filter(part => not label.dropped.has(part)),
    label.abbreviated,
    country,
    is_foreign,
  )
}

spec fn prints_shortened(
  written: [Text],
  parts: [Part],
  abbreviated: [Part],
  country: Country,
  is_foreign: Bool,
) -> Bool {
  opaque

  (every part in abbreviated {
    parts.has(part)
      and part.field is :street | :city | :region | :district | :building | :organization
  })
    and any shown: List<Part> {
      prints(written, shown, country, is_foreign)
        and shown.size == parts.size
        and every at, part in parts {
          shown[at].field == part.field
            and abbreviate.keeps_numbers(shown[at].text, part.text)
            and (shown[at].text != part.text) == abbreviated.has(part)
        }
    }
}

pub spec fn may_give_up(part: Part, parts: [Part], country: Country) -> Bool {
  parts.has(part)
    and country.optional.has(part.field)
    and not typed.has_number(part.text)
    and match part.field {
      :organization => includes(parts, :recipient)
      :building => includes(parts, :house_number)
      :district => includes(parts, :street) and includes(parts, :city)
      :region => includes(parts, :postal_code) and includes(parts, :city)
      else => false
    }
}

spec fn includes(parts: [Part], field: Field) -> Bool {
  any part in parts { part.field == field }
}

// A detail is only given up after all those that the template lists before it.
pub spec fn follows_order(dropped: [Part], parts: [Part], country: Country) -> Bool {
  every turns in 0..country.optional.size {
    if any gone in dropped { not country.optional[..turns].has(gone.field) } {
      is_spent(dropped, parts, country, turns)
    }
  }
}

// Everything that may go from the first `turns` optional fields has gone.
spec fn is_spent(dropped: [Part], parts: [Part], country: Country, turns: Int) -> Bool {
  every part in parts {
    every turn, field in country.optional {
      if turn < turns and field == part.field and may_give_up(part, parts, country) {
        dropped.has(part)
      }
    }
  }
}

// What's left once the details of these fields have been given up.
pub spec fn remaining(parts: [Part], country: Country, fields: [Field]) -> [Part] {
  parts.filter(part => not (fields.has(part.field) and may_give_up(part, parts, country)))
}

// There's something to print, and no part could bring a line break of its own.
pub spec fn are_printable(parts: [Part]) -> Bool {
  not parts.is_empty() and every part in parts {
    not part.text.is_blank() and every c in part.text.chars { not c.is_unsafe_to_print() }
  }
}

// The template's lines fit in full, as they are or joined in some way, above any country's name.
pub spec fn has_room(parts: [Part], country: Country, is_foreign: Bool, size: LabelSize) -> Bool {
  opaque

  parts.size <= 1 << 48
    and arrange(parts, country) returns _
    and has_room_for(arrange(parts, country), country, is_foreign, size)
}

spec fn has_room_for(pieces: [Piece], country: Country, is_foreign: Bool, size: LabelSize) -> Bool {
  if not is_foreign { return lines.can_fit(pieces, size.max_lines, size.max_width) }
  unicode.display_width(country.name) <= size.max_width
    and lines.can_fit(pieces, size.max_lines - 1, size.max_width)
}

pub fn lay_out(parts: [Part], country: Country, is_foreign: Bool, size: LabelSize) -> Label
    fails Refusal {
  claim if succeeds { is_within(result.lines, size) }
  claim if succeeds and is_foreign { result.lines.last() == country.name }
  claim if succeeds {
    every part in result.dropped { may_give_up(part, parts, country) }
  }

  claim if succeeds { accounts_for(result, parts, country, is_foreign) }
  claim if succeeds { shows_numbers(result.lines, parts) }
  claim if succeeds { follows_order(result.dropped, parts, country) }

  // It stops giving up details as soon as the rest can be squeezed in, and then doesn't refuse.
  claim every turns in 0..=country.optional.size {
    if are_printable(parts)
        and squeeze(remaining(parts, country, country.optional[..turns]), country, is_foreign, size)
          is not none {
      succeeds and every part in result.dropped { country.optional[..turns].has(part.field) }
    }
  }

  // The same, in terms of the room that there is, whatever `squeeze` makes of it.
  claim every turns in 0..=country.optional.size {
    if are_printable(parts)
        and has_room(
          remaining(parts, country, country.optional[..turns]),
          country,
          is_foreign,
          size,
        ) {
      succeeds and every part in result.dropped { country.optional[..turns].has(part.field) }
    }
  }

  claim if are_printable(parts) and has_room(parts, country, is_foreign, size) {
    succeeds and result.dropped.is_empty() and result.abbreviated.is_empty()
  }

  claim if are_printable(parts) {
    succeeds or fails :does_not_fit
  } else {
    fails :empty or fails :bad_part(_)
  }

  if parts.is_empty() { fail Refusal.empty }
  for part in parts {
    if part.text.is_blank() or not words.is_printable(part.text) {
      fail Refusal.bad_part(part.field)
    }
  }

  prove remaining(parts, country, country.optional[..0]) == parts
  if squeeze(parts, country, is_foreign, size) is some(whole) { return whole }

  var kept = copy parts, dropped = List<Part>()
  for turn, field in country.optional {
    invariant kept == parts.filter(part => not dropped.has(part))
    invariant kept == remaining(parts, country, country.optional[..turn])
    invariant every turns in 0..=turn {
      squeeze(remaining(parts, country, country.optional[..turns]), country, is_foreign, size)
        is none
    }

    invariant every turns in 0..=turn {
      not has_room(remaining(parts, country, country.optional[..turns]), country, is_foreign, size)
    }

    invariant every part in kept { parts.has(part) }
    invariant every part in parts { kept.has(part) or dropped.has(part) }
    invariant every part in dropped { may_give_up(part, parts, country) }
    invariant every part in dropped { country.optional[..turn].has(part.field) }
    invariant is_spent(dropped, parts, country, turn)

    prove country.optional[..turn + 1] == country.optional[..turn] + [field]
    proof next_remaining(parts, country, country.optional[..turn], field)
    prove every part in kept {
      (part.field == field and may_give_up(part, parts, country))
        == (can_do_without(field, parts)
          and part.field == field
          and not typed.has_number(part.text))
    }

    if not can_do_without(field, parts) {
      proof filter_all(
        kept,
        part => not (part.field == field and may_give_up(part, parts, country)),
      )
      continue
    }

    going = kept.filter(part => is_spare(part, field))
    if going.is_empty() {
      proof filter_all(
        kept,
        part => not (part.field == field and may_give_up(part, parts, country)),
      )
      continue
    }

    spec before = kept
    spec earlier = dropped
    dropped.append(going)
    kept.retain(part => not is_spare(part, field))
    prove kept
      == before.filter(part => not (part.field == field and may_give_up(part, parts, country)))
    proof filter_twice(
      parts,
      part => not earlier.has(part),
      part => not is_spare(part, field),
      part => not dropped.has(part),
    )
    if squeeze(kept, country, is_foreign, size) is some(smaller) {
      return Label { ..smaller, dropped }
    }
  }

  fail Refusal.does_not_fit
}

// A detail is only optional if something else does its job. "Rose Cottage" may be all that tells a
// house from its neighbors, and a firm's name may be the only addressee.
fn can_do_without(field: Field, parts: [Part]) -> Bool {
  match field {
    :organization => has(parts, :recipient)
    :building => has(parts, :house_number)
    :district => has(parts, :street) and has(parts, :city)
    :region => has(parts, :postal_code) and has(parts, :city)
    else => false
  }
}

fn has(parts: [Part], field: Field) -> Bool { parts.any(part => part.field == field) }

// A number in a detail could be a house or an apartment that wasn't recognized, so that detail
// stays.
fn is_spare(part: Part, field: Field) -> Bool {
  claim result == (part.field == field and not typed.has_number(part.text))

  part.field == field and not words.has_number(part.text)
}

// Fits all of the parts if it can: in full, or else abbreviated, with any line that's still too
// wide wrapped.
fn squeeze(parts: [Part], country: Country, is_foreign: Bool, size: LabelSize) -> Label? {
  claim if result is some(fitted) { is_within(fitted.lines, size) and fitted.dropped.is_empty() }
  claim if result is some(fitted) {
    prints_shortened(fitted.lines, parts, fitted.abbreviated, country, is_foreign)
  }

  claim if has_room(parts, country, is_foreign, size) {
    result is some(fitted) and fitted.abbreviated.is_empty()
  }

  claim if result is some(fitted) { shows_numbers(fitted.lines, parts) }
  claim if result is some(fitted) and is_foreign { fitted.lines.last() == country.name }

  if finish(arrange(parts, country), country, is_foreign, size) is some(written) {
    return Label { lines: written }
  }

  short = parts.map(part => shortened(part, country))
  written =
    try finish(lines.wrap(arrange(short, country), size.max_width), country, is_foreign, size)
  abbreviated = parts.filter(part => shortened(part, country) != part)
  prove prints(written, short, country, is_foreign)

  Label { lines: written, abbreviated }
}

fn shortened(part: Part, country: Country) -> Part {
  claim result.field == part.field and (part.field.can_abbreviate() or result == part)
  claim abbreviate.keeps_numbers(result.text, part.text)

  if not part.field.can_abbreviate() { return part }
  Part { field: part.field, text: abbreviate.shorten(part.text, part.field, country.abbreviations) }
}

// Joins lines as needed and adds the country's name. Returns none if the result doesn't fit.
fn finish(
  take pieces: List<Piece>,
  country: Country,
  is_foreign: Bool,
  size: LabelSize,
) -> List<Text>? {
  proved require are_separated(pieces, country)
  claim if has_room_for(old pieces, country, is_foreign, size) { result is not none }
  claim if result is some(all) { is_within(all, size) }
  claim if result is some(all) { spells(all, lines.texts_in(old pieces), country, is_foreign) }
  claim if result is some(all) {
    every piece in old pieces { lines.shows(all, piece.text) }
  }

  claim if result is some(all) and is_foreign { all.last() == country.name }

  lines.join(edit pieces, size.max_lines - if is_foreign { 1 } else { 0 }, size.max_width)
  var written = lines.write(pieces)
  if is_foreign { written.push(country.name) }
  if fits(written, size) { written } else { none }
}

fn fits(written: [Text], size: LabelSize) -> Bool {
  written.size <= size.max_lines
    and written.all(line => unicode.display_width(line) <= size.max_width)
}

proof fn filter_twice(
  parts: [Part],
  first: fn(Part) -> Bool,
  second: fn(Part) -> Bool,
  both: fn(Part) -> Bool,
) {
  require every part in parts { both(part) == (first(part) and second(part)) }
  claim parts.filter(first).filter(second) == parts.filter(both)
}

proof fn next_remaining(parts: [Part], country: Country, done: [Field], field: Field) {
  claim remaining(parts, country, done + [field]) == remaining(parts, country, done)
    .filter(part => not (part.field == field and may_give_up(part, parts, country)))

  filter_twice(
    parts,
    part => not (done.has(part.field) and may_give_up(part, parts, country)),
    part => not (part.field == field and may_give_up(part, parts, country)),
    part => not ((done + [field]).has(part.field) and may_give_up(part, parts, country)),
  )
}
