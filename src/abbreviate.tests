fn given() -> List<Abbreviation> {
  [
    Abbreviation { field: :street, full: "Street", short: "St" },
    Abbreviation { field: :street, full: "North", short: "N" },
    Abbreviation { field: :street, full: "North West", short: "NW" },
    Abbreviation { field: :street, full: "-straße", short: "-str." },
    Abbreviation { field: :region, full: "Virginia", short: "VA" },
  ]
}

fn shortened(field: Field, text: Str) -> Text {
  shorten(text, field, given().map(each => Rule.new(each) else panic("a bad rule")), [])
}

test shortened {
  :street, "North Elm Street"      => "N Elm St"
  :street, "Elm Street North West" => "Elm St NW"
  :street, "ELM STREET"            => "ELM ST"
  :street, "Streeter Road (North)" => "Streeter Road (North)"
  :street, "North Street"          => "North St"
  :street, "Hauptstraße"           => "Hauptstr."
  :street, "Königstrasse"          => "Königstr."
  :street, "Karl-Marx-Straße"      => "Karl-Marx-Str."
  :street, "HAUPTSTRASSE"          => "HAUPTSTR."
  :street, "5.Straße"              => "5.Straße"
  :city, "North Street"            => "North Street"
  :region, "virginia"              => "VA"
  :region, "West Virginia"         => "West Virginia"
}

test "the rule for the most words wins, wherever it's listed" {
  rules = given().reversed().filter_map(each => Rule.new(each))
  expect shorten("Elm Street North West", :street, rules, []) == "Elm St NW"
}

test "a word stays if its short form is no shorter as it would be printed" {
  rule =
    Rule.new(Abbreviation { field: :street, full: "Ave..", short: "Av." }) else panic("a bad rule")
  expect shorten("Elm Ave", :street, [rule], []) == "Elm Ave"
}

test "numbers, people and unclassified text have no abbreviations" {
  field =
    each(Field.house_number, :apartment, :po_box, :postal_code, :recipient, :care_of, :unclassified)
  expect Rule.new(Abbreviation { field, full: "North", short: "N" }) is none
}

test "an abbreviation has to be shorter, printable and free of digits" {
  (full, short) = each(
    ("Road", "Road"),
    ("Road", ""),
    ("Road", "R\n"),
    ("Route 66", "Rt"),
    ("Fifth", "5th"),
    ("-weg", "w"),
    ("Road", "-r"),
    ("", "R"),
  )
  expect Rule.new(Abbreviation { field: :street, full, short }) is none
}

// Words of a street's name, and what each should become.
const street_words: List<(Text, Text)> = [
  ("Street", "St"),
  ("North", "N"),
  ("North West", "NW"),
  ("Hofstraße", "Hofstr."),
  ("Elm", "Elm"),
  ("5.Straße", "5.Straße"),
  ("(North)", "(North)"),
]

test "each word is replaced by its own short form, or else stays in its place" (picks: [u8]) {
  chosen = picks.map(pick => street_words[Int(pick) % street_words.size])
  full = chosen.map(pair => pair.0) + ["66"]
  short = chosen.map(pair => pair.1) + ["66"]
  expect shortened(:street, full.join(" ")) == short.join(" ")
}
