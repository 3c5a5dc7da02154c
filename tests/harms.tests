// What would send a member's mail astray. Each test builds pastes from parts that it knows, and
// looks for the harm in the record, or on labels of every size.

import ../address_label { LabelWriter }
import ../src/abbreviate { Abbreviation }
import ../src/address { Address, Field, Part }
import ../src/label { LabelSize }
import ../src/samples
import ../src/template { Keywords, Template }
import ./pastes { pick_from }

// Expects each label that the record fits on to have these words, together, and some label to fit.
fn check_always_printed(writer: LabelWriter, record: Address, needed: Str) {
  var is_ever_printed = false
  for max_lines in 2..9 {
    for max_width in 13..32 by 3 {
      written = writer.lay_out(record, LabelSize { max_lines, max_width }) catch :does_not_fit {
        continue
      }

      printed = " {written.lines.join(" ").replace(",", "")} "
      expect printed.contains(" {needed} ")
      is_ever_printed = true
    }
  }

  expect is_ever_printed
}

test "the word that names a street is printed in full, whatever is around it" (picks: [u8; 4]) {
  var given = samples.united_states()
  for (full, short) in [("North", "N"), ("West", "W"), ("South East", "SE")] {
    given.abbreviations.push(Abbreviation { field: :street, full, short })
  }

  name = pick_from(["North", "South East", "Avenue"], picks[0])
  before = pick_from(["", "West", "W"], picks[1])
  kind = pick_from(["Street", "St", "St.", "Lane"], picks[2])
  after = pick_from(["", "West", "NW"], picks[3])

  writer = LabelWriter.new([given], "US")
  record = writer.read("Al\n12345 {before} {name} {kind} {after}\nAva, MO 65608")
  check_always_printed(writer, record, name)
}

test "an apartment's number or letter is printed, however it's joined and whatever it follows" (
  picks: [u8; 5],
) {
  apartment = pick_from(["Flat", "Apt", "No", "Block"], picks[0])
    + pick_from([" ", "-", "–", ".", ". ", "#", " #", ":", "/"], picks[1])
    + pick_from(["B", "b", "É", "Б", "4", "4B", "B.", "B/C"], picks[2])
  line = pick_from(["", "Rose Court ", "Acme Ltd ", "Merrow "], picks[3]) + apartment
  middle = pick_from(["@\n12 High Street", "12 High Street\n@"], picks[4]).replace("@", line)

  writer = LabelWriter.new([samples.britain()], "GB")
  check_always_printed(writer, writer.read("Alice Long\n{middle}\nGuildford\nGU12 2AA"), apartment)
}

type Capitals = List<u8> where 1 <= it.size <= 6

test "a Roman numeral is printed, whatever detail it's in and whatever is around it" (
  capitals: Capitals,
  picks: [u8; 2],
) {
  numeral = pick_from(["@", "@.", "(@)", "(@.)", "(@).", ".@", "@)"], picks[0])
    .replace("@", capitals.map(pick => pick_from(["I", "V", "X"], pick)).join(""))
  detail = pick_from(["Block @", "@ Wing", "Phase @ North", "Acme, @"], picks[1])
  field = each(Field.organization, :building, :district, :region)

  writer = LabelWriter.new([samples.britain()], "GB")
  var record = writer.read("Alice Long\n12 High Street\nGuildford\nGU12 2AA")
  record.parts.push(Part { field, text: detail.replace("@", numeral) })
  check_always_printed(writer, record, numeral)
}

// A place's keyword may be a surname too, so each of these could be a person.
const places: List<(Text, Text)> = [
  ("Acme Inc\nFirst Floor", "12 Elm St\nAva, MO 65608\nUSA"),
  ("Acme Inc\nJoan Tower", "12 Elm St\nAva, MO 65608\nUSA"),
  ("Acme Ltd\nGarden Flat", "12 High Street\nGuildford\nGU12 2AA\nUK"),
  ("Acme Ltd\nGregory House", "12 High Street\nGuildford\nGU12 2AA\nUK"),
  ("Acme Ltd\nSusan Lane", "12 High Street\nGuildford\nGU12 2AA\nUK"),
  ("Acme GmbH\nOT Buchholz", "Am Markt 5\n10115 Berlin\nGermany"),
]

test "a place under a firm doesn't stand in for it, and is flagged in case it's a person" {
  germany = Template { ..samples.germany(), optional: [:district, :organization] }
  writer = LabelWriter.new([samples.united_states(), samples.britain(), germany], "DE")
  for (top, rest) in places {
    record = writer.read("{top}\n{rest}")
    check_always_printed(writer, record, top.cut('\n').0)
    expect not record.flags.is_empty()
  }
}

// Some of these are keywords, or a country's name.
const partners: List<Text> = ["Müller", "Meier & Söhne", "Lane", "Court", "Kent", "France", "J."]

type Partners = List<(u8, u8)> where 1 <= it.size <= 3

test "a firm that's the only addressee is printed whole and in order, whatever is in its name" (
  picks: Partners,
) {
  (keyword, rest) = each(
    ("GmbH", "Am Markt 5\n10115 Berlin\nGermany"),
    ("Ltd.", "12 High Street\nEly CB7 4DL\nUK"),
    ("Inc", "12 Elm St\nAva, MO 65608"),
    ("Ltd", "Am Markt 5\n10115 Berlin\nGermany"),
    ("GmbH", "Via Po 5\n39100 Bozen\nItalia"),
  )

  separators: List<Str> = [", ", ",", " - ", " – ", " "]
  firm = picks
      .map(((name, after)) => pick_from(partners, name) + pick_from(separators, after))
      .join("")
    + each("", "Bau ")
    + keyword
  writer = samples.name_only_writer()
  record = writer.read(firm + each("", " | Tel. 030 1234567") + "\n{rest}")
  expect writer.lay_out(record, LabelSize { max_lines: 8, max_width: 99 }).lines[0] == firm
  expect record.flags.all(flag => flag is :as_pasted | :guessed_country)
  if firm.size <= 30 { check_always_printed(writer, record, firm.replace(",", "")) }
}

test "a room or a building above a firm is flagged, since it's taken for the recipient" {
  top = each("First Floor", "Sears Tower", "Unit East")
  record = samples.template_writer("US").read("{top}\nAcme Inc\n12 Elm St\nAva, MO 65608")
  expect record.flags.has(:guessed(:recipient))
}

test "a town is printed even if the template knows only the end of its county's name" (
  picks: [u8; 4],
) {
  var given = samples.britain()
  given.keywords.push(Keywords { field: :region, phrases: ["-shire"] })
  county = pick_from(["", "North ", "Co. ", "East Riding of "], picks[0])
    + pick_from(["Yorkshire", "Kent"], picks[1])
  between = pick_from(["\n", ", "], picks[2])
  before_code = pick_from(["\n", " "], picks[3])

  writer = LabelWriter.new([given], "GB")
  above = ["Alice Long", "12 High Street", "Harrogate", county].join(between)
  check_always_printed(writer, writer.read("{above}{before_code}HG12 1AA"), "Harrogate")
}

test "a town is printed even if the template doesn't know its county at all" (picks: [u8; 4]) {
  top = pick_from(["", "Rose Court\n", "Acme Ltd\n", "Flat 3\n"], picks[0])
  county = pick_from(["West Midlands", "Powys", "Co. Durham", "Tyne and Wear"], picks[1])
  code = pick_from(["\nB12 1AA", " B12 1AA", ""], picks[2])
  pasted = "Alice Long\n{top}12 High Street\nBirmingham\n{county}{code}\nUK"

  writer = LabelWriter.new([samples.britain()], "GB")
  record = writer.read(pasted.replace("\n", pick_from(["\n", ", "], picks[3])))
  check_always_printed(writer, record, "Birmingham")
}

// In each paste, @ stands for a number of that field, whose halves are given.
const halved: List<(Text, Field, Text, Text)> = [
  ("Al\n@ High Street\nEly CB7 4DL\nUK", :house_number, "12", "14"),
  ("Al\n@ High Street\nEly CB7 4DL\nUK", :house_number, "12", "A"),
  ("Al\nAm Markt @\n10115 Berlin\nGermany", :house_number, "5", "3"),
  ("Al\nAm Markt @ 10115 Berlin\nGermany", :house_number, "5", "a"),
  ("Al\n@\n12 High Street\nEly CB7 4DL\nUK", :apartment, "Flat 2", "1"),
  ("Al\n12 Elm St @\nAva, MO 65608\nUSA", :apartment, "Suite 100", "102"),
  ("Al\n12 Elm St @ Ava MO 65608\nUSA", :apartment, "Apt # 4", "B"),
  ("Al\n@\n10115 Berlin\nGermany", :po_box, "Postfach 12", "34"),
  ("Al\n12 Elm St\nAva, MO @ USA", :postal_code, "65608", "1234"),
  ("Al\n12 Elm St\nAva, MO\n@\nUSA", :postal_code, "65608", "1234"),
]

test "a number is one part, with or without spaces around its sign" {
  sign = each("-", " - ", " – ", "/", " / ")
  writer = samples.template_writer()
  for (pasted, field, first, second) in halved {
    if field == :postal_code and sign.has('/') { continue }
    number = first + sign + second
    record = writer.read(pasted.replace("@", number))
    expect record.text_of(field) == number and record.flags.is_empty()
  }
}

type Number = Int where 1 <= it <= 999

type FirstHalf = Int where 1 <= it <= 9999
type SecondHalf = Int where 0 <= it <= 999

// In each paste, @ stands for the digits of a part of that field.
const numbered: List<(Text, Field)> = [
  ("Al/Am Markt @/10115 Berlin/Germany", :house_number),
  ("Al/@, rue Foch/75002 Paris/France", :house_number),
  ("Al/Flat @/12 High Street/Ely CB7 4DL/UK", :apartment),
  ("Al/12 Elm St #@/Ava MO 65608/USA", :apartment),
  ("Al/Postfach @/10115 Berlin/Germany", :po_box),
  ("Al/Via Po @/00184 Roma/Italia", :plain_line),
  ("Al/Av. Paulista 1000/@ Santos/Brasil", :plain_line),
]

test "a number with a short second half is one part, and is printed as pasted on one line" (
  first: FirstHalf,
  second: SecondHalf,
) {
  number = "{first}" + each(" - ", " – ", ",") + "{second}" + each("", "a")
  between = each("\n", ", ", "\t")
  writer = samples.name_only_writer()
  for (paste, field) in numbered {
    record = writer.read(paste.replace("/", between).replace("@", number))
    expect record.parts.any(part => part.field == field and part.text.contains(number))
    expect record.flags.all(flag => flag == :as_pasted)

    for max_width in [14, 18, 22, 40] {
      written = writer.lay_out(record, LabelSize { max_lines: 8, max_width }) catch :does_not_fit {
        expect max_width < 40
        continue
      }

      expect written.lines.any(line => line.contains(number))
    }
  }
}

test "a postal code with a short second half is one part, wherever its template puts it" (
  first: FirstHalf,
  second: SecondHalf,
) {
  code = "{first.zero_pad(5)} - {second.zero_pad(3)}"
  lines = [`{recipient}`, `{street}, {house_number}`, `{postal_code} {city}`]
  (given, ending) = each(
    (samples.brazil(), "Santos - SP\n{code}"),
    (Template { ..samples.brazil(), lines: lines.map(line => "{line}") }, "{code}, Santos"),
  )

  record = LabelWriter.new([given], "BR").read("Al\nRua Augusta, 15\n{ending}\nBrazil")
  expect record.text_of(:postal_code) == code and record.flags.is_empty()
}

test "whatever follows a house number, it's recorded as it is or something is flagged" (
  house: Number,
  other: Number,
) {
  after = each("App. @", "Haus @", "@ OG", "@. OG", "Whg @", "Top @ links", "+ @", "bis @", "@")
  line = each("Hauptstraße", "Am Markt", "Straße des 17. Juni") + " {house}"
  writer = samples.template_writer()
  expect writer.read("Al\n{line}\n10115 Berlin\nGermany").flags.is_empty()

  record = writer.read("Al\n{line} {after.replace("@", "{other}")}\n10115 Berlin\nGermany")
  expect record.text_of(:house_number) == "{house}" or not record.flags.is_empty()
}

test "soft hyphens hide no detail's number, and no word that can be abbreviated" {
  writer = samples.template_writer()
  number = each("C\u{ad}", "I\u{ad}I", "\u{ad}(IV)\u{ad}", "Wing\u{ad}-B")
  record = writer.read("Alice Long, Block {number}, 12 High Street, Guildford, GU12 2AA")
  check_always_printed(writer, record, number)

  german = writer.read("Al, Haupt\u{ad}stra\u{ad}ße 5, 10115 Berlin")
  expect writer.lay_out(german, LabelSize { max_lines: 3, max_width: 13 }).lines[1]
    == "Haupt\u{ad}str. 5"
}
