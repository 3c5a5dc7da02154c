// The harm of a paste that names two countries: its mail goes to the wrong one, and no flag says
// so.

import ../src/samples

// Names that aren't listed places, with their countries' codes.
const names: List<(Text, Text)> = [
  ("Germany", "DE"),
  ("FRANCE", "FR"),
  ("U.S.A.", "US"),
  ("Northern Ireland", "GB"),
  ("Italia", "IT"),
  ("Papua New Guinea", "PG"),
  ("Korea, Republic of", "KR"),
]

// What else an address or a signature may have.
const scraps: List<Text> = [
  "Al", "Sales Manager", "Am Markt 5", "10115 Berlin", "10230 Jasper Ave", "Ely", "CB7 4DL",
  "Ava, MO 65608", "Georgia", "Tel. 030 1234567", "612 345 678", "al@example.com", "-", "Germany",
  "USA", "UK", "Italia", "Brasil", "Jordan 11118", "00184 Roma Italy",
]

table Break | typed: Str {
  line      | "\n"
  comma     | ", "
  bar       | " | "
}

type Picks = List<(u8, Break)> where it.size <= 5

fn text_of(picks: Picks) -> Text {
  picks.map(((pick, after)) => scraps[Int(pick) % scraps.size] + after.typed).join("")
}

test "a name alone on a line is never overruled without a flag" (above: Picks, below: Picks) {
  ending = each("", "\nUK", " Brasil", "\nAva, MO, USA 65608", "\n10115 Berlin")
  writer = samples.name_only_writer()
  for (name, code) in names {
    for line in ["{name}", "* {name}, 🌍"] {
      pasted = "{text_of(above)}\n{line}\n{text_of(below)}{ending}"
      record = writer.read(pasted) catch _ { continue }
      expect (pasted, record.country == code or record.flags.has(:guessed_country))
        == (pasted, true)
    }
  }
}

type FiveDigits = Int where 10_000 <= it <= 99_999

test "a name at the end outranks another's before a postal code's shape, as a guess" (
  number: FiveDigits,
  between: Break,
) {
  (other, other_code) = names[each(0..3)]
  after = each(" Jasper Ave/Edmonton AB T5J 4P6", " Main St/Ava 65608", "/Edmonton", "")
  top = "Jane Doe/Sales Manager, {other}/{number}{after}/".replace("/", between.typed)
  writer = samples.name_only_writer()
  for (name, code) in names {
    for ending in ["", "\nTel. 030 1234567"] {
      record = writer.read(top + name + ending)
      if code == other_code { continue }
      expect record.country == code and record.flags.has(:guessed_country)
      expect samples.outline(record).contains(other)
    }
  }
}
