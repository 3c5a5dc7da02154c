import ./abbreviate { Abbreviation }
import ./reader
import ./samples
import ./template { Template }
import ./words

fn label_for(each: Template, pasted: Str, max_lines: Size, max_width: Size) -> Label {
  country = Country.new(each)
  record = reader.read_words(words.split(pasted), country).to_address()
  lay_out(record, country, true, LabelSize { max_lines, max_width })
}

test "parts go where the template puts them, and a foreign country's name goes last" {
  expect label_for(
    samples.germany(),
    "Anna Roth, Acme GmbH, Whg 3, Am Markt 5, Berlin 10115",
    9,
    40,
  ).lines == ["Acme GmbH", "Anna Roth", "Am Markt 5, Whg 3", "10115 Berlin", "GERMANY"]
  expect label_for(samples.brazil(), "Rua Augusta 100, São Paulo SP 01305-000", 9, 40).lines
    == ["Rua Augusta, 100", "São Paulo - SP", "01305-000", "BRAZIL"]
}

test "unclassified text is printed under the part that it followed" {
  pasted = "No. 7\n12 Elm St\nrear door\nAva MO 65608\nTel 555"
  expect label_for(samples.united_states(), pasted, 9, 40).lines
    == ["No. 7", "12 Elm St", "rear door", "Ava, MO 65608", "Tel 555", "UNITED STATES"]
}

test "width is counted in columns, and may reach the limit" {
  expect label_for(samples.china(), "518000, 深圳市深圳", 9, 10).lines
    == ["518000", "深圳市深圳", "CHINA"]
  expect label_for(samples.china(), "518000, 深圳市深圳", 9, 9) fails :does_not_fit
  expect label_for(samples.france(), "Cre\u{301}py", 2, 6).lines == ["Cre\u{301}py", "FRANCE"]
}

test "the country's name needs a line that's wide enough" {
  expect label_for(samples.germany(), "Ulm", each(0, 1), 40) fails :does_not_fit
  expect label_for(samples.germany(), "Ulm", 2, each(0, 6)) fails :does_not_fit
}

test "an edited part can't be blank, or bring a line break with it" {
  part = Part { field: :city, text: each("", " ", "A\nB", "A\u{2028}B") }
  size = LabelSize { max_lines: 9, max_width: 40 }
  record = Address { country: "DE", parts: [part] }
  expect lay_out(record, Country.new(samples.germany()), false, size) fails :bad_part(:city)
}

test "lines are joined from the top, and only as many as need be" {
  pasted = "Al Lee\nFlat 3\n12 High Street\nEly\nCB7 4DL"
  expect label_for(samples.britain(), pasted, 5, 40).lines
    == ["Al Lee, Flat 3", "12 High Street", "Ely", "CB7 4DL", "UNITED KINGDOM"]
  expect label_for(samples.britain(), pasted, 4, 14).lines
    == ["Al Lee, Flat 3", "12 High Street", "Ely, CB7 4DL", "UNITED KINGDOM"]
  expect label_for(samples.britain(), pasted, 2, 44).lines
    == ["Al Lee, Flat 3, 12 High Street, Ely, CB7 4DL", "UNITED KINGDOM"]
  expect label_for(samples.britain(), pasted, 2, 43) fails :does_not_fit
}

test "a wide line is broken between words, and a house number stays with its street" {
  expect label_for(
    samples.germany(),
    "Al, Unter den Linden 77, 60311 Frankfurt am Main",
    9,
    18,
  ).lines == ["Al", "Unter den", "Linden 77", "60311 Frankfurt am", "Main", "GERMANY"]
  expect label_for(samples.united_states(), "Saint Charles, MO 63301", 9, 18).lines
    == ["Saint Charles", "MO 63301", "UNITED STATES"]
}

test "a number is never broken across lines" {
  expect label_for(samples.france(), "Appartement 12, 75001 Paris", 9, 14).lines[0]
    == "Appartement 12"
  expect label_for(samples.france(), "Appartement 12, 75001 Paris", 9, 13) fails :does_not_fit
  expect label_for(samples.ireland(), "D02 X285", 9, 7) fails :does_not_fit
}

test "two parts of one field have a comma between them" {
  expect label_for(samples.united_states(), "1 Elm St Floor 3 Apt 4, Ava MO 65608", 9, 40).lines[0]
    == "1 Elm St Floor 3, Apt 4"
}

test "parts are abbreviated only if joining lines isn't enough, and before any is wrapped" {
  pasted = "Al Street\n12 Lincoln Avenue Apartment 4\nUrbana, Illinois 61801"
  joined = label_for(samples.united_states(), pasted, 3, 40)
  expect joined.lines[0] == "Al Street, 12 Lincoln Avenue Apartment 4"
  expect joined.abbreviated.is_empty()

  narrow = label_for(samples.united_states(), pasted, 9, 26)
  expect narrow.lines
    == ["Al Street", "12 Lincoln Ave Apartment 4", "Urbana, IL 61801", "UNITED STATES"]
  expect narrow.abbreviated.map(part => part.text) == ["Lincoln Avenue", "Illinois"]
  expect label_for(samples.united_states(), pasted, 3, 37).lines[0]
    == "Al Street, 12 Lincoln Ave Apartment 4"
}

// The label is too narrow for any two of these lines to be joined.
fn dropped_from(pasted: Str, max_lines: Size) -> List<Text> {
  label_for(samples.britain(), pasted, max_lines, 14).dropped.map(part => part.text)
}

test "details are given up in the template's order, until the rest fits" {
  pasted = "Alice Long, Acme Ltd, Rose Court, 12 High Street, Merrow, Guildford, Surrey, GU12 2AA"
  expect dropped_from(pasted, 9) == []
  expect dropped_from(pasted, 8) == ["Surrey"]
  expect dropped_from(pasted, 7) == ["Surrey", "Merrow"]
  expect dropped_from(pasted, 6) == ["Surrey", "Merrow", "Rose Court"]
  expect dropped_from(pasted, 5) == ["Surrey", "Merrow", "Rose Court", "Acme Ltd"]
  expect dropped_from(pasted, 4) fails :does_not_fit
}

test "a detail stays if it has a number, or nothing else does its job" {
  pasted = each(
    "Alice Long, Block C North, 12 High Street, Guildford, GU12 2AA",
    "Alice Long, 3 Rose Court, 12 High Street, Guildford, GU12 2AA",
    "Alice Long, Rose Cottage, High Street, Guildford, GU12 2AA",
    "Acme Ltd, Flat 123, 12 High Street, Guildford, GU12 2AA",
    "Alice Long, Flat 123, 12 High Street, Guildford, Surrey",
    "Alice Long, 12 High Street, Guildford, GU12 2AA, ring twice",
  )

  expect dropped_from(pasted, 6) == []
  expect dropped_from(pasted, 5) fails :does_not_fit
}

test "a detail that the template doesn't call optional stays" {
  pasted = "Alice Long, 12 High Street, Guildford, Surrey, GU12 2AA"
  expect label_for(
    Template { ..samples.britain(), optional: [] },
    pasted,
    5,
    14,
  ) fails :does_not_fit
}

test "a street that's named North isn't abbreviated to N, however its kind is typed" {
  north = Abbreviation { field: :street, full: "North", short: "N" }
  given = Template { ..samples.united_states(), abbreviations: [north] }
  expect label_for(given, "12345 North St NW, Ava MO 65608", 9, 13).lines[..2]
    == ["12345 North", "St NW"]
}

test "an apartment's letter isn't given up with the building that it follows" {
  pasted = "Alice Long, Sears Tower #B, 12 Elm St, Ava MO 65608"
  expect label_for(samples.united_states(), pasted, 4, 16) fails :does_not_fit
}

test "a line that's read as a firm stays if there's no street, since it may be the street" {
  pasted = "Alice Long, One Corporation Way, Ava MO 65608"
  expect label_for(samples.united_states(), pasted, 3, 18) fails :does_not_fit
}

test "a block isn't given up when its number is Roman" {
  pasted = "Alice Long, Block II, 12 High Street, Guildford, GU1 2AA"
  expect label_for(samples.britain(), pasted, 4, 18) fails :does_not_fit
}

// Returns the American label for one plain line, at the least width that it fits in.
fn narrowest(text: Str) -> Text {
  record = Address { country: "US", parts: [Part { field: :plain_line, text }] }
  country = Country.new(samples.united_states())
  for max_width in 0..40 {
    written = lay_out(record, country, false, LabelSize { max_lines: 9, max_width }) catch _ {
      continue
    }

    return written.lines.join(" / ")
  }

  "refused"
}

test narrowest {
  "Lincoln Avenue"       => "Lincoln / Avenue"
  "1015 CS Amsterdam"    => "1015 CS / Amsterdam"
  "Ottawa ON K1M 1M4"    => "Ottawa / ON K1M 1M4"
  "Via Roma 12 - 14 int" => "Via / Roma 12 - 14 int"
  "Rua Augusta, 1500"    => "Rua / Augusta, / 1500"
  "12, 14"               => "12, / 14"
  "Block C, Sion"        => "Block C, / Sion"
  "корпус Б дом"         => "корпус Б дом"
  "Block (II), Sion"     => "Block (II), / Sion"
  "Block I\u{ad}V"       => "Block I\u{ad}V"
  "شارع ١٢"              => "شارع ١٢"
  "Xi Vi"                => "Xi / Vi"
  "c/o Bob"              => "c/o / Bob"
  "王 伟"                => "王 / 伟"
}

test "plain lines keep their order, even if the template moves the parts between them" {
  parts = [
    Part { field: :city, text: "Ulm" },
    Part { field: :plain_line, text: "first" },
    Part { field: :recipient, text: "Al" },
    Part { field: :plain_line, text: "second" },
  ]

  size = LabelSize { max_lines: 9, max_width: 40 }
  expect lay_out(
    Address { country: "DE", parts },
    Country.new(samples.germany()),
    false,
    size,
  ).lines == ["Al", "Ulm", "first", "second"]
}
