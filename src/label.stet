// Fits an address on a label, or refuses to.

import unicode
import ./address { Part }
import ./arrange { arrange }
import ./lines
import ./refusal { Refusal }
import ./template { Country }

// A label's limits. Width is in the columns of a fixed-width font, where a character such as 中
// takes two, and a combining accent takes none.
pub data LabelSize { max_lines: Size, max_width: Size }

pub data Label {
  // The lines to print, from the top.
  lines: List<Text>,
}

pub fn lay_out(parts: [Part], country: Country, is_foreign: Bool, size: LabelSize) -> Label
    fails Refusal {
  if parts.is_empty() { fail Refusal.empty }
  for part in parts {
    if part.text.is_blank() or not template.is_printable(part.text) {
      fail Refusal.bad_part(part.field)
    }
  }

  var pieces = lines.wrap(arrange(parts, country), size.max_width)
  lines.join(edit pieces, size.max_lines - if is_foreign { 1 } else { 0 }, size.max_width)
  var written = lines.write(pieces)
  if is_foreign { written.push(country.name) }
  if not fits(written, size) { fail Refusal.does_not_fit }
  Label { lines: written }
}

fn fits(written: [Text], size: LabelSize) -> Bool {
  written.size <= size.max_lines
    and written.all(line => unicode.display_width(line) <= size.max_width)
}
