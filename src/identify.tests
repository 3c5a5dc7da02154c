import ./samples
import ./template { Template }

pub fn read_among(templates: [Template], home: Str, pasted: Str) -> Address {
  read_any(words.split(pasted), templates.map(each => Country.new(each)), Directory.new([]), home)
}

fn mexico() -> Template {
  Template { ..samples.germany(), code: "MX", name: "MEXICO", aliases: [] }
}

fn georgia() -> Template {
  Template { ..samples.germany(), code: "GE", name: "GEORGIA", aliases: [], postal_codes: ["####"] }
}

// Returns the country's code, with a question mark if it's flagged as a guess.
pub fn country_of(home: Str, pasted: Str) -> Text {
  found = read_among(samples.all() + [mexico(), georgia()], home, pasted)
  found.country + if found.flags.has(:guessed_country) { "?" } else { "" }
}

test country_of {
  "US", "Am Markt 5, 10115 Berlin, deutschland"             => "DE"
  "US", "Am Markt 5, Berlin, Germany"                       => "DE"
  "US", "Am Markt 5\n10115 Berlin\nGermany\nTel. 030 123"   => "DE?"
  "US", "Am Markt 5 10115 Berlin Germany"                   => "DE?"
  "DE", "1 Elm St, Ava, MO 65608 U.S.A."                    => "US"
  "DE", "1 Elm St, Ava, MO 65608, United States of America" => "US"
  "DE", "1 Mall, Belfast BT1 1AA, Northern Ireland"         => "GB"
  "DE", "中国\n518000\n广东省 深圳市\n王伟"                 => "CN"
  "DE", "1 Nathan Road, Kowloon, Hong Kong"                 => "HK"
  "DE", "1 Elm St, Ava, MO 65608"                           => "US?"
  "DE", "1 Strand, London WC2N 5HY"                         => "GB?"
  "DE", "12 rue de Rivoli, 75001 Paris"                     => "FR?"
  "DE", "Via Roma 5, 00184 Roma"                            => "IT?"
  "DE", "Am Markt 5, 10115 Berlin"                          => "DE?"
  "HK", "1 Nathan Road, Kowloon"                            => "HK?"
}

test "a person or a place with a country's name isn't that country" {
  expect country_of("DE", "Georgia\n1 Elm St\nAva, MO 65608") == "US?"
  expect country_of("DE", "Al, 1 Elm St, Mexico, MO 65265") == "US?"
  expect country_of("DE", "Al, 1 Elm St, Santa Fe, New Mexico 87501") == "US?"
  expect country_of("DE", "Al, 12345 Elm St, Santa Fe, New Mexico") fails :unknown_country(
    "Santa Fe"
  )
  expect country_of("DE", "Al, 1 Elm St, Atlanta, Georgia") fails :no_country
  expect country_of("DE", "Al, Rustaveli 1, 0108 Tbilisi, Georgia") == "GE?"
  expect country_of(
    "DE",
    "Hauptstr. 5\n10115 Berlin\njust back from France",
  ) fails :unknown_country(_)
}

test "a house number isn't taken for the postal code of a country that a town is named after" {
  pasted = each("Al, 12345 Elm St, Mexico, MO 65265", "Al, 12345 France, Ava, MO 65608")
  expect country_of("DE", pasted) == "US?" and parts(pasted).contains("house_number=12345")
  expect country_of("DE", "Al, 12345 Elm St, Mexico, MO") fails :unknown_country("Mexico")
  expect country_of("US", "Am Markt 5, 10115 Berlin, Germany, was at Ava MO 65608") == "DE?"
}

test "a name between the postal code and the city is only a guess" {
  expect country_of("US", "Al, Am Markt 5, 10115, Germany, Berlin") == "DE?"
  expect country_of("US", "518000 中国\nAlice Long") == "CN?"
}

test "the country's name isn't left among the parts" {
  found = read_among(samples.all(), "US", "10115 Berlin Germany\nTel. 030")
  expect samples.outline(found) == "postal_code=10115|city=Berlin|unclassified=Tel. 030"
}

pub fn parts(pasted: Str) -> Text {
  samples.outline(read_among(samples.all() + [mexico(), georgia()], "DE", pasted))
}

test "a name before the postal code stays if there's no other city" {
  expect parts(each("5 Church Street, Wales, S26 5LQ, UK", "5 Church Street, Wales, UK S26 5LQ"))
    == "house_number=5|street=Church Street|city=Wales|postal_code=S26 5LQ"

  above = each("Al", "Al\n12 rue Foch", "Al\nrue Foch", "Al\n12 rue Foch\nBâtiment Est")
  expect parts("{above}\nFrance\n75002").ends_with("city=France|postal_code=75002")
  expect parts("Al\n12 rue Foch\nFrance 75002").ends_with("city=France|postal_code=75002")
}

test "moving the name keeps a city that could be a street or a recipient" {
  top = each("Al\nPostfach 12\nNeustadt an der Weinstraße", "Neustadt")
  expect read_among(samples.all(), "FR", "{top}\nGermany 67433")
    == read_among(samples.all(), "FR", "{top} 67433\nGermany")
}

test "a name may come before both the postal code and the city" {
  expect parts("Am Markt 5, links, Germany" + each(" 10115 Berlin", "\t10115\tBerlin"))
    == "street=Am Markt|house_number=5|unclassified=links|postal_code=10115|city=Berlin"
  expect country_of("DE", "中国 518000\n广东省 深圳市\n王伟") == "CN"
}

test "a note under the postal code doesn't take the place of the city before the name" {
  expect parts("12 rue Foch\nParis" + each(", ", "\n") + "France 75002\nring twice")
    == "house_number=12|street=rue Foch|city=Paris|postal_code=75002|unclassified=ring twice"
}

test "a name before a house number, or another country's postal code, isn't the country" {
  expect country_of("DE", "Roy, France, 12345 Elm St, Ava, MO 65608-1234") == "US?"
  expect country_of("DE", "Al, 1 Elm St, Ava, Scotland 65608") == "US?"
}

test "a different country at the end wins, and the other name is kept" {
  (ending, country) = each(
    ("France 65608, USA", "US?"),
    ("France 65608 USA", "US?"),
    ("65608, France, USA", "US"),
    ("65608\nFrance\nUSA", "US?"),
  )

  pasted = "Al, 1 Elm St, Ava, {ending}"
  expect country_of("DE", pasted) == country and parts(pasted).contains("=France")
}

test "another name before a number casts the same doubt wherever the country's own name is" {
  top = "Al\nSales, Germany\n10230 Elm St\nAva, MO"
  expect country_of("DE", top + each(" 65608\nUSA", " 65608 USA", ", USA 65608")) == "US?"
}

test "a listed place casts no doubt, alone on a line or before a number" {
  expect country_of(
    "DE",
    "Al\n" + each("Georgia\n", "Georgia, ") + "1234 Elm St\nAva MO 65608\nUSA",
  ) == "US"
}

test "a listed place's name isn't taken out before a postal code or another name" {
  expect parts("Tbilisi, Georgia 0108").contains("=Georgia")

  templates = samples.all() + [Template { ..georgia(), aliases: ["Sakartvelo"] }]
  found = read_among(templates, "DE", "Al, Rustaveli 1, 0108 Tbilisi, Georgia, Sakartvelo")
  expect found.flags == [:unclassified("Georgia")]
}

test "mail for a country with no template doesn't go to one with the same postal codes" {
  pasted = each("Calle Mayor 5, 28013 Madrid, Spain", "Calle Mayor 5, Madrid 28013, Spain, Tel 1")
  expect country_of("DE", pasted) fails :unknown_country("Spain")
}

test "a tie between foreign countries is refused" {
  expect read_among(samples.all(), "GB", "Am Markt 5, 10115 Berlin") fails :ambiguous_country([
    "DE", "IT",
  ])
}

test "a paste needs an address, and some sign of its country" {
  expect country_of("DE", each("", "Germany")) fails :empty
  expect country_of("DE", each("Anna Roth, Berlin", "12345")) fails :no_country
}

test "an e-mail address isn't taken for an unknown country" {
  expect country_of("DE", "Am Markt 5\n10115 Berlin\nal@example.com") == "DE?"
}

test "an apartment above the street doesn't send the town of Mexico to Mexico" {
  expect country_of("DE", "Al, Apt 5, 12345 Elm St, Mexico, MO 65265") == "US?"
}

test "an American address is never surely foreign, whatever its people and town are called" {
  top = each("", "Al, ", "Al, Apt 5, ", "Al, Route 5, ") + each("", "Mexico, ")
  street = each("12345 Elm St", "12345 Broadway", "12 Elm St")
  town = each("Mexico", "Ava")
  ending = each("MO 65265", "MO", "Missouri 65265", "65265", "MO, 65265-1234")
  found = country_of("DE", "{top}{street}, {town}, {ending}") catch _ { return }
  expect found == "US" or found.ends_with("?")
}

test "a note that ends like an American address casts no doubt if the city is before the code" {
  note = each("call me", "door code 12345")
  expect read_among(samples.all(), "DE", "1 Strand\nEly\nUK CB7 4DL\n{note}")
    == read_among(samples.all(), "DE", "1 Strand\nEly CB7 4DL\n{note}\nUK")
}

test "a town with a country's name is only a guess above a state that isn't listed" {
  expect country_of("DE", "John Doe, Room 5, 12345 Elm St, Germany, Pennsylvania") == "DE?"
}

test "a soft hyphen doesn't hide a country's name" {
  expect country_of("DE", "Anna Roth\nHauptstraße 5\n10115 Berlin\nDeutsch\u{ad}land") == "DE"
}

test "a firm's line takes no apartment with it, since a firm may be given up" {
  rest = "Acme Ltd\n12 High Street\nEly CB7 4DL\nUK"
  expect parts("Al\nFlat B, {rest}").contains("|apartment=Flat B|organization=Acme Ltd|")
  expect parts("Al\nGarden Flat, {rest}").contains("|apartment=Garden Flat, Acme Ltd|")
}
