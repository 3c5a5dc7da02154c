// The harm of a paste that names two countries: its mail goes to the wrong one, and no flag says
// so.

import ../src/samples
import ./pastes { Divider, Pick, paste_of }

// Names that aren't listed places, with their countries' codes.
const names: List<(Text, Text)> = [
  ("Germany", "DE"),
  ("FRANCE", "FR"),
  ("U.S.A.", "US"),
  ("Northern Ireland", "GB"),
  ("Italia", "IT"),
  ("Papua New Guinea", "PG"),
  ("Korea, Republic of", "KR"),
]

// What else an address or a signature may have.
const scraps: List<Text> = [
  "Al", "Sales Manager", "Am Markt 5", "10115 Berlin", "10230 Jasper Ave", "Ely", "CB7 4DL",
  "Ava, MO 65608", "Georgia", "Tel. 030 1234567", "612 345 678", "al@example.com", "-", "Germany",
  "USA", "UK", "Italia", "Brasil", "Jordan 11118", "00184 Roma Italy",
]

type Picks = List<Pick> where it.size <= 5

test "a name alone on a line is never overruled without a flag" (above: Picks, below: Picks) {
  ending = each("", "\nUK", " Brasil", "\nAva, MO, USA 65608", "\n10115 Berlin")
  writer = samples.name_only_writer()
  above_text = paste_of(above, scraps, [:line, :comma, :bar])
  below_text = paste_of(below, scraps, [:line, :comma, :bar])
  for (name, code) in names {
    for line in ["{name}", "* {name}, 🌍"] {
      pasted = "{above_text}\n{line}\n{below_text}{ending}"
      record = writer.read(pasted) catch _ { continue }
      expect (pasted, record.country == code or record.flags.has(:guessed_country))
        == (pasted, true)
    }
  }
}

type FiveDigits = Int where 10_000 <= it <= 99_999

test "a name at the end outranks another's before a postal code's shape, as a guess" (
  number: FiveDigits,
  between: Divider,
) {
  (other, other_code) = names[each(0..3)]
  after = each(" Jasper Ave/Edmonton AB T5J 4P6", " Main St/Ava 65608", "/Edmonton", "")
  top = "Jane Doe/Sales Manager, {other}/{number}{after}/".replace("/", between.typed)
  writer = samples.name_only_writer()
  for (name, code) in names {
    for ending in ["", "\nTel. 030 1234567"] {
      record = writer.read(top + name + ending)
      if code == other_code { continue }
      expect record.country == code and record.flags.has(:guessed_country)
      expect samples.outline(record).contains(other)
    }
  }
}
