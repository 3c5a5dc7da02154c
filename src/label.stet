// Fits an address on a label, or refuses to.

part label_rules

import unicode
import ./abbreviate
import ./address { Address, Field, Part }
import ./arrange { Piece, are_separated, arrange, parts_in }
import ./lines
import ./refusal { Refusal }
import ./template { Country }
import ./typed
import ./words

// A label's limits. Width is in the columns of a fixed-width font, where a character such as 中
// takes two, and a combining accent takes none.
pub data LabelSize { max_lines: Size, max_width: Size }

pub data Label {
  // The lines to print, from the top.
  lines: List<Text>,
  // The parts that were abbreviated, as they were in full.
  abbreviated: List<Part> = [],
  // The optional details that were left off, in the order in which they were given up.
  dropped: List<Part> = [],
}

pub fn lay_out(record: Address, country: Country, is_foreign: Bool, size: LabelSize) -> Label
    fails Refusal {
  claim if succeeds { is_within(result.lines, size) }
  claim if succeeds and is_foreign { result.lines.last() == country.name }
  claim if succeeds {
    every part in result.dropped { may_give_up(part, record, country) }
  }

  claim if succeeds { accounts_for(result, record.parts, country, is_foreign) }
  claim if succeeds { shows_numbers(result.lines, record.parts) }
  claim if succeeds { follows_order(result.dropped, record, country) }

  // It stops giving up details as soon as the rest can be squeezed in, and then doesn't refuse.
  claim every turns in 0..=country.optional.size {
    if are_printable(record.parts)
        and squeeze(
          remaining(record, country, country.optional[..turns]),
          country,
          is_foreign,
          size,
        ) is not none {
      succeeds and every part in result.dropped { country.optional[..turns].has(part.field) }
    }
  }

  // The same, in terms of the room that there is, whatever `squeeze` makes of it.
  claim every turns in 0..=country.optional.size {
    if are_printable(record.parts)
        and has_room(
          remaining(record, country, country.optional[..turns]),
          country,
          is_foreign,
          size,
        ) {
      succeeds and every part in result.dropped { country.optional[..turns].has(part.field) }
    }
  }

  claim if are_printable(record.parts) and has_room(record.parts, country, is_foreign, size) {
    succeeds and result.dropped.is_empty() and result.abbreviated.is_empty()
  }

  // Each refusal gives its true reason.
  claim if are_printable(record.parts) {
    succeeds or fails :does_not_fit
  } else if record.parts.is_empty() {
    fails :empty
  } else {
    fails :bad_part(_)
  }

  parts = record.parts
  if parts.is_empty() { fail Refusal.empty }
  for part in parts {
    if part.text.is_blank() or not words.is_printable(part.text) {
      fail Refusal.bad_part(part.field)
    }
  }

  prove remaining(record, country, country.optional[..0]) == parts
  if squeeze(parts, country, is_foreign, size) is some(whole) { return whole }

  var kept = copy parts, dropped = List<Part>()
  for turn, field in country.optional {
    invariant kept == remaining(record, country, country.optional[..turn])
    invariant every turns in 0..=turn {
      squeeze(remaining(record, country, country.optional[..turns]), country, is_foreign, size)
        is none
    }

    invariant every turns in 0..=turn {
      not has_room(remaining(record, country, country.optional[..turns]), country, is_foreign, size)
    }

    invariant every part in kept { parts.has(part) }
    invariant every part in parts { kept.has(part) or dropped.has(part) }
    invariant every part in dropped { may_give_up(part, record, country) }
    invariant every part in dropped { country.optional[..turn].has(part.field) }
    invariant is_spent(dropped, record, country, turn)

    prove country.optional[..turn + 1] == country.optional[..turn] + [field]
    proof next_remaining(record, country, country.optional[..turn], field)
    if not can_do_without(field, record) { continue }
    going = kept.filter(part => is_spare(part, field))
    if going.is_empty() { continue }

    spec before = kept
    dropped.append(going)
    kept.retain(part => not is_spare(part, field))
    prove kept
      == before.filter(part => not (part.field == field and may_give_up(part, record, country)))
    proof remaining_is_undropped(record, country, country.optional[..turn + 1], dropped)
    if squeeze(kept, country, is_foreign, size) is some(smaller) {
      return Label { ..smaller, dropped }
    }
  }

  fail Refusal.does_not_fit
}

// A detail is only optional if something else does its job. "Rose Cottage" may be all that tells a
// house from its neighbors, and a firm's name may be the only addressee, or the only place.
// A guessed district may be the town, if its county wasn't recognized and was taken for the city.
fn can_do_without(field: Field, record: Address) -> Bool {
  parts = record.parts
  match field {
    :organization => has(parts, :recipient) and (has(parts, :street) or has(parts, :po_box))
    :building => has(parts, :house_number)
    :district => has(parts, :street)
      and has(parts, :city)
      and (has(parts, :region) or not record.flags.has(:guessed(:district)))
    :region => has(parts, :postal_code) and has(parts, :city)
    else => false
  }
}

fn has(parts: [Part], field: Field) -> Bool { parts.any(part => part.field == field) }

// A number in a detail could be a house or an apartment that wasn't recognized, so that detail
// stays.
fn is_spare(part: Part, field: Field) -> Bool {
  claim result == (part.field == field and not typed.has_number(part.text))

  part.field == field and not words.has_number(part.text)
}

// Fits all of the parts if it can: in full, or else abbreviated, with any line that's still too
// wide wrapped.
fn squeeze(parts: [Part], country: Country, is_foreign: Bool, size: LabelSize) -> Label? {
  claim if result is some(fitted) { is_within(fitted.lines, size) and fitted.dropped.is_empty() }
  claim if result is some(fitted) {
    prints_shortened(fitted.lines, parts, fitted.abbreviated, country, is_foreign)
  }

  claim if has_room(parts, country, is_foreign, size) {
    result is some(fitted) and fitted.abbreviated.is_empty()
  }

  claim if result is some(fitted) { shows_numbers(fitted.lines, parts) }
  claim if result is some(fitted) and is_foreign { fitted.lines.last() == country.name }

  if finish(arrange(parts, country), country, is_foreign, size) is some(written) {
    return Label { lines: written }
  }

  short = parts.map(part => shortened(part, country))
  written =
    try finish(lines.wrap(arrange(short, country), size.max_width), country, is_foreign, size)
  abbreviated = parts.filter(part => shortened(part, country) != part)
  prove prints(written, short, country, is_foreign)

  Label { lines: written, abbreviated }
}

fn shortened(part: Part, country: Country) -> Part {
  claim result.field == part.field and (part.field.can_abbreviate() or result == part)
  claim abbreviate.keeps_numbers(result.text, part.text)

  if not part.field.can_abbreviate() { return part }
  text = abbreviate.shorten(part.text, part.field, country.abbreviations, country.keywords(:street))
  Part { field: part.field, text }
}

// Joins lines as needed and adds the country's name. Returns none if the result doesn't fit.
fn finish(
  take pieces: List<Piece>,
  country: Country,
  is_foreign: Bool,
  size: LabelSize,
) -> List<Text>? {
  proved require are_separated(pieces, country)
  claim if has_room_for(old pieces, country, is_foreign, size) { result is not none }
  claim if result is some(all) { is_within(all, size) }
  claim if result is some(all) { spells(all, lines.texts_in(old pieces), country, is_foreign) }
  claim if result is some(all) {
    every piece in old pieces { lines.shows(all, piece.text) }
  }

  claim if result is some(all) and is_foreign { all.last() == country.name }

  lines.join(edit pieces, size.max_lines - if is_foreign { 1 } else { 0 }, size.max_width)
  var written = lines.write(pieces)
  if is_foreign { written.push(country.name) }
  if fits(written, size) { written } else { none }
}

fn fits(written: [Text], size: LabelSize) -> Bool {
  written.size <= size.max_lines
    and written.all(line => unicode.display_width(line) <= size.max_width)
}

proof fn filter_twice(
  parts: [Part],
  first: fn(Part) -> Bool,
  second: fn(Part) -> Bool,
  both: fn(Part) -> Bool,
) {
  require every part in parts { both(part) == (first(part) and second(part)) }
  claim parts.filter(first).filter(second) == parts.filter(both)
}

proof fn next_remaining(record: Address, country: Country, done: [Field], field: Field) {
  spec before = remaining(record, country, done)
  spec after = remaining(record, country, done + [field])
  claim after
    == before.filter(part => not (part.field == field and may_give_up(part, record, country)))
  claim after == before
    or any part in before { part.field == field and may_give_up(part, record, country) }

  filter_twice(
    record.parts,
    part => not (done.has(part.field) and may_give_up(part, record, country)),
    part => not (part.field == field and may_give_up(part, record, country)),
    part => not ((done + [field]).has(part.field) and may_give_up(part, record, country)),
  )
}

proof fn remaining_is_undropped(record: Address, country: Country, done: [Field], dropped: [Part]) {
  require every part in record.parts {
    dropped.has(part) == (done.has(part.field) and may_give_up(part, record, country))
  }

  claim remaining(record, country, done) == record.parts.filter(part => not dropped.has(part))
}
