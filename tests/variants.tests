// Writes addresses whose parts are known in the many ways that people paste them, and expects the
// same record from each.

import ../src/address { Address, Flag, Part }
import ../src/samples
import ./answers { answer_to, check_only_adds }
import ./pastes { Divider, pick_from }

// An address without its recipient. In `before_code`, "/" stands for a separator.
data Known { country: Text, before_code: Text, code: Text, outline: Text }

// In each of these, the postal code follows the city.
const city_first: List<Known> = [
  Known {
    country: "GB",
    before_code: "10 Princes Street/Edinburgh",
    code: "EH2 2AN",
    outline: "house_number=10|street=Princes Street|city=Edinburgh|postal_code=EH2 2AN",
  },
  Known {
    country: "GB",
    before_code: "Flat 3/1 Strand/Ely/Kent",
    code: "CB7 4DL",
    outline: "apartment=Flat 3|house_number=1|street=Strand|city=Ely|region=Kent|postal_code=CB7 4DL",
  },
  Known {
    country: "US",
    before_code: "12345 Elm St/Ava/MO",
    code: "65608",
    outline: "house_number=12345|street=Elm St|city=Ava|region=MO|postal_code=65608",
  },
  Known {
    country: "US",
    before_code: "PO Box 7/Mexico MO",
    code: "65265-1234",
    outline: "po_box=PO Box 7|city=Mexico|region=MO|postal_code=65265-1234",
  },
  Known {
    country: "FR",
    before_code: "12 rue Foch/Le Havre",
    code: "76600",
    outline: "house_number=12|street=rue Foch|city=Le Havre|postal_code=76600",
  },
  Known {
    country: "DE",
    before_code: "Am Markt 5/Ulm",
    code: "89073",
    outline: "street=Am Markt|house_number=5|city=Ulm|postal_code=89073",
  },
  Known {
    country: "IE",
    before_code: "1 Quay/Dublin 2",
    code: "D02 X285",
    outline: "house_number=1|street=Quay|city=Dublin 2|postal_code=D02 X285",
  },
  Known {
    country: "BR",
    before_code: "Rua Augusta 100/Santos/SP",
    code: "11010-000",
    outline: "street=Rua Augusta|house_number=100|city=Santos|region=SP|postal_code=11010-000",
  },
]

fn name_of(country: Str, pick: u8) -> Text {
  given = samples.template_for(country)
  names = [given.name] + given.aliases
  pick_from(names, pick)
}

test "wherever a country is named, once or twice, the record is just the address" (
  between: Divider,
  before_name: Divider,
  picks: (u8, u8),
) {
  writer = samples.template_writer()
  for known in city_first {
    top = "Al Long/{known.before_code}".replace("/", between.typed)
    name = before_name.typed + name_of(known.country, picks.0)
    extra = between.typed + name_of(known.country, picks.1)
    for code in [" {known.code}", between.typed + known.code] {
      for ending in [
        code + name,
        name + code,
        extra + code + name,
        code + extra + name,
        extra + name + code,
      ] {
        record = writer.read(top + ending)
        expect samples.outline(record) == "recipient=Al Long|{known.outline}"
        expect record.country == known.country and record.flags.is_empty()
        expect writer.read_as(top + ending, known.country) == record
      }
    }
  }
}

// What may follow a country's name, and whether it could be the rest of an address.
const trailers: List<(Text, Bool)> = [
  ("Pennsylvania", true),
  ("bitte klingeln", true),
  ("al@example.com", true),
  ("7", true),
  ("王", true),
  ("Tel. 030 123", true),
  ("030 1234567 (privat)", true),
  ("Tel. 030 1234567", false),
  ("06221 - 123456", false),
  ("-", false),
  ("* * *", false),
]

test "a name is a guess just if more than phone numbers and signs follow it" (
  between: Divider,
  picks: [u8],
  name_pick: u8,
) {
  later = picks.first_items(4).map(pick => pick_from(trailers, pick))
  after = later.map(((text, _)) => between.typed + text).join("")
  writer = samples.template_writer()
  for known in city_first {
    address = "Al Long/{known.before_code} {known.code}".replace("/", between.typed)
    name = between.typed + name_of(known.country, name_pick)
    for pasted in [address + name + after, address + name + name + after] {
      record = writer.read(pasted)
      expect record.country == known.country
      expect samples.outline(record).starts_with("recipient=Al Long|{known.outline}")
      expect record.flags.has(:guessed_country) == later.any(((_, is_text)) => is_text)
      expect writer.read_as(pasted, known.country) == record
    }

    expect not writer.read(address + name + after + name).flags.has(:guessed_country)
  }
}

test "signs in place of an empty cell only add themselves" (between: Divider) {
  signs = each("-", "–", "----", "?", ".", "* * *")
  added = Part { field: :unclassified, text: signs }
  writer = samples.template_writer()
  for known in city_first {
    cells = "Al Long/{known.before_code}".split('/').map(cell => "{cell}")
      + ["{known.code}", name_of(known.country, 0)]
    for at in 0..cells.size {
      pasted = (cells[..at] + ["{signs}"] + cells[at..]).join(between.typed)
      check_only_adds(writer, cells.join(between.typed), pasted, _ => added)
    }
  }
}

type Number = Int where 1 <= it <= 99_999

test "dashes between the parts read as commas do, whatever numbers meet at one" (
  house: Number,
  other: Number,
) {
  writer = samples.template_writer()
  for shorter in [1, 10, 100, 1000, 10_000] {
    (a, b) = (house / shorter + 1, other / shorter + 1)
    for cells in [
      "Al|Am Markt {a}|10115 Berlin|Germany",
      "Al|Am Markt {a}a|3. OG|10115 Berlin|Germany",
      "Al|Postfach {a}|10115 Berlin|Germany",
      "Al|Flat {a}|{b} Strand|Ely|CB7 4DL|UK",
      "Al|{a}|5th Avenue|Suite {b}|3rd Floor|Ava MO 65608|USA",
    ] {
      expect writer.read(cells.replace("|", " - ")) == writer.read(cells.replace("|", ", "))
    }
  }
}

// Between them, these have each kind of word that reading looks for.
const worded: List<Text> = [
  "Al, c/o Jo, Acme GmbH, OT Buch, Straße des 17. Juni 5 a, 3. OG, 10115 Berlin, Deutschland",
  "Al, Hauptstraße 5, Tel. 030 1234567, Postfach 12, D-10115 Berlin",
  "Al, Sears Tower, 12 Elm Street 3rd Floor #4, Santa Fe, New Mexico 87501-1234, United States",
  "Al, 12 Unit Road, 3B Floor, Ava, Illinois 65608, USA",
  "Al, Flat B, Rose Court, 12 High Street, Merrow, Ely, Surrey, CB7 4DL, Northern Ireland",
  "Al, Résidence Foch, 12bis avenue Foch, Paris, France 75002",
]

fn visible(text: Str) -> Text { text.replace("\u{ad}", "") }

fn visible_record(record: Address) -> Address {
  parts = record.parts.map(part => Part { ..part, text: visible(part.text) })
  flags = record.flags.map(flag => if flag is :unclassified(text) {
    Flag.unclassified(visible(text))
  } else {
    flag
  })

  Address { ..record, parts, flags }
}

test "a soft hyphen anywhere in a word changes no reading, and is kept with the word" {
  writer = samples.template_writer()
  plain = worded[each(0..worded.size)]
  expected = writer.read(plain)
  for word in plain.replace(",", "").words() {
    for count in 0..=word.char_count() {
      start = word.first_chars(count)
      typed = "{start}\u{ad}{word[start.size..]}"
      record = writer.read(plain.replace(word, typed))
      expect visible_record(record) == expected
      expect samples.outline(record).contains(typed) == samples.outline(expected).contains(word)
    }
  }
}

test "zero-width spaces anywhere in a paste change no answer" (
  places: List<(u8, Bool)>,
  text: Text,
) {
  writer = samples.name_only_writer()
  for plain in worded + ["Al - Via Po 12 - 14\n00184 Roma\nItalia", text] {
    var pasted = copy plain
    for (place, is_bom) in places {
      at = pasted.first_chars(Int(place) % (pasted.char_count() + 1)).size
      pasted.insert(at, if is_bom { "\u{feff}" } else { "\u{200b}" })
    }

    for code in ["", "US", "IT"] {
      expect answer_to(writer, pasted, code) == answer_to(writer, plain, code)
    }
  }
}
