// Puts an address's parts where its country's template has them.

import ./address { Field, Part }
import ./template { Country }

// Text in its place on a label. `separator` goes before it, unless it begins a line.
pub data Piece { field: Field, text: Text, separator: Text, begins_line: Bool }

// `extra` is 0 on one of the template's lines, and otherwise orders the lines added under that one.
data Place { line: Int, extra: Size, slot: Size? }

pub spec fn has_piece(pieces: [Piece], field: Field, text: Str) -> Bool {
  any piece in pieces { piece.field == field and piece.text == text }
}

pub spec fn parts_in(pieces: [Piece]) -> [Part] {
  pieces.map(piece => Part { field: piece.field, text: piece.text })
}

// No piece runs into the one before it.
pub spec fn are_separated(pieces: [Piece], country: Country) -> Bool {
  every piece in pieces { is_separator(piece.separator, country) }
}

pub spec fn is_separator(text: Str, country: Country) -> Bool {
  not text.is_empty()
    and (text == " " or text == ", " or any slot in country.slots { slot.separator == text })
}

pub fn arrange(parts: [Part], country: Country) -> List<Piece> {
  claim is_permutation(parts_in(result), parts) and are_separated(result, country)
  claim if address.are_plain(parts) { parts_in(result) == parts }
  claim result.is_empty() or result[0].begins_line
  claim every part in parts { has_piece(result, part.field, part.text) }

  var placed = places(parts, country)
  spec unsorted = placed
  prove unsorted.map(each => each.0) == parts
  placed.sort_by(((_, place)) => (place.line, place.extra, place.slot else 0))
  prove if address.are_plain(parts) { placed == unsorted }

  var pieces = List<Piece>()
  for at, (part, place) in placed {
    before = placed.get(at - 1)?.1
    begins_line =
      not (before is some(other) and other.line == place.line and other.extra == place.extra)
    separator: Str = if place.slot is some(slot) and before != place {
      country.slots[slot].separator
    } else {
      ", "
    }

    pieces.push(Piece { field: part.field, text: part.text, separator, begins_line })
  }

  prove parts_in(pieces) == placed.map(each => each.0)
  pieces
}

// A part that the template has no slot for gets its own line, under the part that it followed.
// But a plain line never goes above an earlier one, even if the template moves the parts between.
fn places(parts: [Part], country: Country) -> List<(Part, Place)> {
  claim result.size == parts.size
  claim every i in 0..parts.size { result[i].0 == parts[i] }
  claim if address.are_plain(parts) {
    every i in 0..parts.size { result[i].1.line == -1 and result[i].1.extra == i + 1 }
  }

  var placed = List<(Part, Place)>(), line = -1, last_plain = -1
  for at, part in parts {
    slot = country.position(part.field)
    if slot is some(index) { line = country.slots[index].line }
    if part.field == :plain_line {
      line = max(line, last_plain)
      last_plain = line
    }

    placed.push((part, Place { line, extra: if slot is none { at + 1 } else { 0 }, slot }))
  }

  placed
}
