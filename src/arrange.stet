// Puts an address's parts where its country's template has them.

import ./address { Field, Part }
import ./template { Country }

// Text in its place on a label. `separator` goes before it, unless it's first on its line.
pub data Piece { field: Field, text: Text, row: Row, separator: Text }

// A row is one of the template's lines if `extra` is 0, and otherwise a line of its own under that.
pub data Row { line: Int, extra: Size }

// A part that the template has no place for gets its own row, under the part that it followed.
pub fn arrange(parts: [Part], country: Country) -> List<Piece> {
  var pieces = List<Piece>(), line = -1
  for at, part in parts {
    var extra = at + 1, separator: Str = ", "
    if country.position(part.field) is some(position) {
      line = country.slots[position].line
      extra = 0
      is_repeat = pieces.last()?.field == part.field
      if not is_repeat { separator = country.slots[position].separator }
    }

    pieces.push(Piece { field: part.field, text: part.text, row: Row { line, extra }, separator })
  }

  pieces.sort_by(piece => (piece.row.line, piece.row.extra, country.position(piece.field) else 0))
  pieces
}
