// The terms that a label's claims are stated in. None of this is built.

part of label

pub spec fn is_within(written: [Text], size: LabelSize) -> Bool {
  written.size <= size.max_lines
    and every line in written { unicode.display_width(line) <= size.max_width }
}

// This plain form would let one number hide inside another, which `accounts_for` rules out.
pub spec fn shows_numbers(written: [Text], parts: [Part]) -> Bool {
  every part in parts {
    if part.field is :house_number | :apartment | :po_box | :postal_code {
      lines.shows(written, part.text)
    }
  }
}

// The lines are these texts in order, with a line break or a separator between each and the next,
// and nothing else but a last line for a foreign country.
spec fn spells(written: [Text], texts: [[u8]], country: Country, is_foreign: Bool) -> Bool {
  opaque

  ending: [[u8]] = if is_foreign { [country.name.bytes] } else { [] }
  any pieces: List<Piece> {
    lines.texts_in(pieces) == texts
      and are_separated(pieces, country)
      and lines.bytes_of(written) == lines.lines_of(pieces) + ending
  }
}

// Each part is printed once, in a place of its own, so the 5 in 10115 isn't house number 5. Plain
// parts keep their order too.
spec fn prints(written: [Text], parts: [Part], country: Country, is_foreign: Bool) -> Bool {
  opaque

  any pieces: List<Piece> {
    is_permutation(parts_in(pieces), parts)
      and (parts_in(pieces) == parts or not address.are_plain(parts))
      and (spells(written, lines.texts_in(pieces), country, is_foreign)
        or spells(
          written,
          parts_in(pieces).flat_map(part => lines.unbroken(part)),
          country,
          is_foreign,
        ))
  }
}

// Every part is printed as it is, unless it's reported as given up, or as abbreviated.
pub spec fn accounts_for(label: Label, parts: [Part], country: Country, is_foreign: Bool) -> Bool {
  prints_shortened(
    label.lines,
    parts.filter(part => not label.dropped.has(part)),
    label.abbreviated,
    country,
    is_foreign,
  )
}

// Exactly the parts in `abbreviated` are changed, and none of those is a number, a person or a
// note.
spec fn prints_shortened(
  written: [Text],
  parts: [Part],
  abbreviated: [Part],
  country: Country,
  is_foreign: Bool,
) -> Bool {
  opaque

  (every part in abbreviated {
    parts.has(part)
      and part.field is :street | :city | :region | :district | :building | :organization
  })
    and any shown: List<Part> {
      prints(written, shown, country, is_foreign)
        and shown.size == parts.size
        and every at, part in parts {
          shown[at].field == part.field
            and abbreviate.keeps_numbers(shown[at].text, part.text)
            and (shown[at].text != part.text) == abbreviated.has(part)
        }
    }
}

pub spec fn may_give_up(part: Part, record: Address, country: Country) -> Bool {
  parts = record.parts
  parts.has(part)
    and country.optional.has(part.field)
    and not typed.has_number(part.text)
    and match part.field {
      :organization =>
        includes(parts, :recipient) and (includes(parts, :street) or includes(parts, :po_box))
      :building => includes(parts, :house_number)
      :district => includes(parts, :street)
        and includes(parts, :city)
        and (includes(parts, :region) or not record.flags.has(:guessed(:district)))
      :region => includes(parts, :postal_code) and includes(parts, :city)
      else => false
    }
}

spec fn includes(parts: [Part], field: Field) -> Bool {
  any part in parts { part.field == field }
}

// A detail is only given up after all those that the template lists before it.
pub spec fn follows_order(dropped: [Part], record: Address, country: Country) -> Bool {
  every turns in 0..country.optional.size {
    if any gone in dropped { not country.optional[..turns].has(gone.field) } {
      is_spent(dropped, record, country, turns)
    }
  }
}

// Everything that may go from the first `turns` optional fields has gone.
spec fn is_spent(dropped: [Part], record: Address, country: Country, turns: Int) -> Bool {
  every part in record.parts {
    every turn, field in country.optional {
      if turn < turns and field == part.field and may_give_up(part, record, country) {
        dropped.has(part)
      }
    }
  }
}

// What's left once the details of these fields have been given up.
pub spec fn remaining(record: Address, country: Country, fields: [Field]) -> [Part] {
  record.parts.filter(part => not (fields.has(part.field) and may_give_up(part, record, country)))
}

// There's something to print, and no part could bring a line break of its own.
pub spec fn are_printable(parts: [Part]) -> Bool {
  not parts.is_empty() and every part in parts {
    not part.text.is_blank() and every c in part.text.chars { not c.is_unsafe_to_print() }
  }
}

// The template's lines fit in full, as they are or joined in some way, above any country's name.
pub spec fn has_room(parts: [Part], country: Country, is_foreign: Bool, size: LabelSize) -> Bool {
  opaque

  parts.size <= 1 << 48
    and arrange(parts, country) returns _
    and has_room_for(arrange(parts, country), country, is_foreign, size)
}

spec fn has_room_for(pieces: [Piece], country: Country, is_foreign: Bool, size: LabelSize) -> Bool {
  if not is_foreign { return lines.can_fit(pieces, size.max_lines, size.max_width) }
  unicode.display_width(country.name) <= size.max_width
    and lines.can_fit(pieces, size.max_lines - 1, size.max_width)
}
