import ./address { Flag }
import ./samples
import ./template { Template }

fn read_among(templates: [Template], home: Str, pasted: Str) -> Address {
  read_any(words.split(pasted), templates.map(each => Country.new(each)), Directory.new([]), home)
}

fn mexico() -> Template {
  Template { ..samples.germany(), code: "MX", name: "MEXICO", aliases: [] }
}

fn georgia() -> Template {
  Template { ..samples.germany(), code: "GE", name: "GEORGIA", aliases: [], postal_codes: ["####"] }
}

// Returns the country's code, with a question mark if it's flagged as a guess.
fn country_of(home: Str, pasted: Str) -> Text {
  found = read_among(samples.all() + [mexico(), georgia()], home, pasted)
  found.country + if found.flags.has(:guessed_country) { "?" } else { "" }
}

test country_of {
  "US", "Am Markt 5, 10115 Berlin, deutschland"             => "DE"
  "US", "Am Markt 5, Berlin, Germany"                       => "DE"
  "US", "Am Markt 5\n10115 Berlin\nGermany\nTel. 030 123"   => "DE?"
  "US", "Am Markt 5 10115 Berlin Germany"                   => "DE?"
  "DE", "1 Elm St, Ava, MO 65608 U.S.A."                    => "US"
  "DE", "1 Elm St, Ava, MO 65608, United States of America" => "US"
  "DE", "1 Mall, Belfast BT1 1AA, Northern Ireland"         => "GB"
  "DE", "中国\n518000\n广东省 深圳市\n王伟"                 => "CN"
  "DE", "1 Nathan Road, Kowloon, Hong Kong"                 => "HK"
  "DE", "1 Elm St, Ava, MO 65608"                           => "US?"
  "DE", "1 Strand, London WC2N 5HY"                         => "GB?"
  "DE", "12 rue de Rivoli, 75001 Paris"                     => "FR?"
  "DE", "Via Roma 5, 00184 Roma"                            => "IT?"
  "DE", "Am Markt 5, 10115 Berlin"                          => "DE?"
  "HK", "1 Nathan Road, Kowloon"                            => "HK?"
}

test "a person or a place with a country's name isn't that country" {
  expect country_of("DE", "Georgia\n1 Elm St\nAva, MO 65608") == "US?"
  expect country_of("DE", "Al, 1 Elm St, Mexico, MO 65265") == "US?"
  expect country_of("DE", "Al, 1 Elm St, Santa Fe, New Mexico 87501") == "US?"
  expect country_of("DE", "Al, 12345 Elm St, Santa Fe, New Mexico") fails :unknown_country(
    "Santa Fe"
  )
  expect country_of("DE", "Al, 1 Elm St, Atlanta, Georgia") fails :no_country
  expect country_of("DE", "Al, Rustaveli 1, 0108 Tbilisi, Georgia") == "GE?"
  expect country_of(
    "DE",
    "Hauptstr. 5\n10115 Berlin\njust back from France",
  ) fails :unknown_country(_)
}

test "a house number isn't taken for the postal code of a country that a town is named after" {
  pasted = each("Al, 12345 Elm St, Mexico, MO 65265", "Al, 12345 France, Ava, MO 65608")
  expect country_of("DE", pasted) == "US?" and parts(pasted).contains("house_number=12345")
  expect country_of("DE", "Al, 12345 Elm St, Mexico, MO") fails :unknown_country("Mexico")
  expect country_of("US", "Am Markt 5, 10115 Berlin, Germany, was at Ava MO 65608") == "DE?"
}

test "a name between the postal code and the city is only a guess" {
  expect country_of("US", "Al, Am Markt 5, 10115, Germany, Berlin") == "DE?"
  expect country_of("US", "518000 中国\nAlice Long") == "CN?"
}

test "the country's name isn't left among the parts" {
  found = read_among(samples.all(), "US", "10115 Berlin Germany\nTel. 030")
  expect samples.outline(found) == "postal_code=10115|city=Berlin|unclassified=Tel. 030"
}

fn parts(pasted: Str) -> Text {
  samples.outline(read_among(samples.all() + [mexico(), georgia()], "DE", pasted))
}

test "a name before the postal code stays if there's no other city" {
  expect parts(each("5 Church Street, Wales, S26 5LQ, UK", "5 Church Street, Wales, UK S26 5LQ"))
    == "house_number=5|street=Church Street|city=Wales|postal_code=S26 5LQ"

  above = each("Al", "Al\n12 rue Foch", "Al\nrue Foch", "Al\n12 rue Foch\nBâtiment Est")
  expect parts("{above}\nFrance\n75002").ends_with("city=France|postal_code=75002")
  expect parts("Al\n12 rue Foch\nFrance 75002").ends_with("city=France|postal_code=75002")
}

test "moving the name keeps a city that could be a street or a recipient" {
  top = each("Al\nPostfach 12\nNeustadt an der Weinstraße", "Neustadt")
  expect read_among(samples.all(), "FR", "{top}\nGermany 67433")
    == read_among(samples.all(), "FR", "{top} 67433\nGermany")
}

test "a name may come before both the postal code and the city" {
  expect parts("Am Markt 5, links, Germany" + each(" 10115 Berlin", "\t10115\tBerlin"))
    == "street=Am Markt|house_number=5|unclassified=links|postal_code=10115|city=Berlin"
  expect country_of("DE", "中国 518000\n广东省 深圳市\n王伟") == "CN"
}

test "a note under the postal code doesn't take the place of the city before the name" {
  expect parts("12 rue Foch\nParis" + each(", ", "\n") + "France 75002\nring twice")
    == "house_number=12|street=rue Foch|city=Paris|postal_code=75002|unclassified=ring twice"
}

test "a name before a house number, or another country's postal code, isn't the country" {
  expect country_of("DE", "Roy, France, 12345 Elm St, Ava, MO 65608-1234") == "US?"
  expect country_of("DE", "Al, 1 Elm St, Ava, Scotland 65608") == "US?"
}

test "a different country at the end wins, and the other name is kept" {
  (ending, country) = each(
    ("France 65608, USA", "US?"),
    ("France 65608 USA", "US?"),
    ("65608, France, USA", "US"),
    ("65608\nFrance\nUSA", "US?"),
  )

  pasted = "Al, 1 Elm St, Ava, {ending}"
  expect country_of("DE", pasted) == country and parts(pasted).contains("=France")
}

test "another name before a number casts the same doubt wherever the country's own name is" {
  top = "Al\nSales, Germany\n10230 Elm St\nAva, MO"
  expect country_of("DE", top + each(" 65608\nUSA", " 65608 USA", ", USA 65608")) == "US?"
}

test "a listed place casts no doubt, alone on a line or before a number" {
  expect country_of(
    "DE",
    "Al\n" + each("Georgia\n", "Georgia, ") + "1234 Elm St\nAva MO 65608\nUSA",
  ) == "US"
}

test "a listed place's name isn't taken out before a postal code or another name" {
  expect parts("Tbilisi, Georgia 0108").contains("=Georgia")

  templates = samples.all() + [Template { ..georgia(), aliases: ["Sakartvelo"] }]
  found = read_among(templates, "DE", "Al, Rustaveli 1, 0108 Tbilisi, Georgia, Sakartvelo")
  expect found.flags == [:unclassified("Georgia")]
}

test "mail for a country with no template doesn't go to one with the same postal codes" {
  pasted = each("Calle Mayor 5, 28013 Madrid, Spain", "Calle Mayor 5, Madrid 28013, Spain, Tel 1")
  expect country_of("DE", pasted) fails :unknown_country("Spain")
}

test "a tie between foreign countries is refused" {
  expect read_among(samples.all(), "GB", "Am Markt 5, 10115 Berlin") fails :ambiguous_country([
    "DE", "IT",
  ])
}

test "a paste needs an address, and some sign of its country" {
  expect country_of("DE", each("", "Germany")) fails :empty
  expect country_of("DE", each("Anna Roth, Berlin", "12345")) fails :no_country
}

test "an e-mail address isn't taken for an unknown country" {
  expect country_of("DE", "Am Markt 5\n10115 Berlin\nal@example.com") == "DE?"
}

test "each phone number is a part of its own, in the order in which it was pasted" {
  found = read_among(
    samples.all(),
    "FR",
    "69117 Heidelberg\nTel. 06221 123456, links, Germany, Fax 06221 123457\nring twice",
  )

  extras = ["Tel. 06221 123456", "links", "Fax 06221 123457", "ring twice"]
  expect found.parts[2..].map(part => part.text) == extras.map(text => "{text}")
  expect found.flags
    == ["links", "ring twice"].map(text => Flag.unclassified(text))
      + [:missing(:recipient), :missing(:street), :guessed_country]
}

test "a phone number doesn't divide the part that it's in the middle of" {
  expect parts("69117 Heidelberg, Germany, call, 06221 123456, after six")
    == "postal_code=69117|city=Heidelberg|unclassified=call, after six|phone=06221 123456"
}

test "only the numbers after the postal code and the city are set aside" {
  expect parts("Al, Markt 1001-1003, 69117 Heidelberg, 06221 123456")
    == "recipient=Al|street=Markt|house_number=1001-1003|postal_code=69117|city=Heidelberg|"
      + "phone=06221 123456"
  expect parts("1 Elm St, Ava 65608 1234, USA, 06221 123456")
    == "house_number=1|street=Elm St|city=Ava|postal_code=65608|unclassified=1234|"
      + "phone=06221 123456"
}

test "a dash may separate a phone number from the postal code or the country" {
  pasted = each("12 rue Foch - Paris 75002", "Am Markt 5 - 69117 Heidelberg - Germany")
  expect parts("{pasted} - 01 23 45 67 89") == parts(pasted) + "|phone=01 23 45 67 89"
}

test "an apartment above the street doesn't send the town of Mexico to Mexico" {
  expect country_of("DE", "Al, Apt 5, 12345 Elm St, Mexico, MO 65265") == "US?"
}

test "an American address is never surely foreign, whatever its people and town are called" {
  top = each("", "Al, ", "Al, Apt 5, ", "Al, Route 5, ") + each("", "Mexico, ")
  street = each("12345 Elm St", "12345 Broadway", "12 Elm St")
  town = each("Mexico", "Ava")
  ending = each("MO 65265", "MO", "Missouri 65265", "65265", "MO, 65265-1234")
  found = country_of("DE", "{top}{street}, {town}, {ending}") catch _ { return }
  expect found == "US" or found.ends_with("?")
}

test "a phone number with a note after it isn't the postal code and the city" {
  expect parts("Am Markt 5\n69117 Heidelberg\n06221 123456 (privat)\nGermany")
    == "street=Am Markt|house_number=5|postal_code=69117|city=Heidelberg|"
      + "unclassified=06221 123456 (privat)"
}

test "a note that ends like an American address casts no doubt if the city is before the code" {
  note = each("call me", "door code 12345")
  expect read_among(samples.all(), "DE", "1 Strand\nEly\nUK CB7 4DL\n{note}")
    == read_among(samples.all(), "DE", "1 Strand\nEly CB7 4DL\n{note}\nUK")
}

test "a town with a country's name is only a guess above a state that isn't listed" {
  expect country_of("DE", "John Doe, Room 5, 12345 Elm St, Germany, Pennsylvania") == "DE?"
}

test "a phone number after the name casts no doubt, even if it couldn't be set aside" {
  phone = each("512 555 1234", "5125551234")
  top = "{phone}, ".repeat(max_phone_tries)
  expect country_of("DE", "{top}1 Elm St, Ava 65608 1234, USA, {phone}") == "US"
}

test "a phone number under the street isn't taken for it" {
  expect parts("John Doe\n123 Broadway\n512 555 1234\nAva, MO 65608\nUSA")
    == "recipient=John Doe|house_number=123|street=Broadway|phone=512 555 1234|"
      + "city=Ava|region=MO|postal_code=65608"
}

test "a phone number under the street is set aside, however the postal code is written" {
  ending = each("Ava MO, USA", "Ava 65608 1234, USA", "Ava, 65608 1234, USA, 512 555 9999")
  (field, phone) = each(("phone", "512 555 1234"), ("unclassified", "5125551234"))
  expect parts("Al, 123 Broadway, {phone}, {ending}")
    .starts_with("recipient=Al|house_number=123|street=Broadway|{field}={phone}|city=Ava")
}

test "phone numbers on both sides of the city keep their places" {
  expect parts(
    "030 1234561, Al, 030 1234562, Am Markt 5, 030 1234563, 10115 Berlin, 030 1234564, x, Germany"
  )
    == "phone=030 1234561|recipient=Al|phone=030 1234562|street=Am Markt|house_number=5|"
      + "phone=030 1234563|postal_code=10115|city=Berlin|phone=030 1234564|unclassified=x"
}

test "a phone number's form is still a street if there's no other with a house number" {
  expect parts("Al, 1001-1003, rue Foch, 75002 Paris, France")
    == "recipient=Al|house_number=1001-1003|street=rue Foch|postal_code=75002|city=Paris"
  expect parts("Al, Ring 1234567, Markt 12345678, 10115 Berlin").contains("street=Markt|")
}

test "a sure phone number is never the street or the postal code, even if there's no other" {
  expect parts("Al, Tel. 030 1234567, Fax 030 12345678, 10115 Berlin")
    == "recipient=Al|phone=Tel. 030 1234567|phone=Fax 030 12345678|postal_code=10115|city=Berlin"
  expect parts("Al, Am Markt 5, Heidelberg, 06221 123456, Germany")
    == "recipient=Al|street=Am Markt|house_number=5|city=Heidelberg|phone=06221 123456"
  expect parts("Germany, Tel. 030 1234567") fails :empty
}

test "a doubtful number is only a phone part under an address that has every part" {
  expect parts("Al, Am Markt 5, 10115 Berlin, 1234567").ends_with("|phone=1234567")
  expect parts("Al, Am Markt, 10115 Berlin, 1234567").ends_with("|unclassified=1234567")
  expect parts("Al, 1234567, Packstation 123, 10115 Berlin").contains("|unclassified=1234567|")
}

test "a long number after the city is no other part, even if it's printed" {
  top = each("Al, 1 Strand, Ely", "Al, Rose Cottage, Ely")
  for ending in ["612 345 678, CB7 4DL, UK", "612 345 678, UK", "UK, 612 345 678"] {
    found = parts("{top}, {ending}")
    expect found.contains("city=Ely|unclassified=612 345 678")
  }
}

test "sure numbers above the address don't hide where the doubtful ones are" {
  top = "Tel. 030 12 34 56 7, Al, Markt 1001-1003, 69117 Heidelberg"
  expect parts("{top}, 06221 123 456") == parts(top) + "|phone=06221 123 456"
}

test "a postal code with a phone number's form isn't set aside for a note to be the city" {
  ending = each("Ava 65608 1234", "Ava, MO, 65608 1234")
  found = parts("Al, 1 Elm St, {ending}, ring twice, USA")
  expect found.contains("city=Ava|") and found.contains("postal_code=65608|")
}

test "a soft hyphen doesn't hide a country's name" {
  expect country_of("DE", "Anna Roth\nHauptstraße 5\n10115 Berlin\nDeutsch\u{ad}land") == "DE"
}

test "no half of a number is taken from a phone number, or from beyond one" {
  expect parts("Al - Am Markt 5 - 030 - 1234567 - 10115 Berlin").contains("=5|phone=030 - 1234567|")
  expect parts("Al,Am Markt 5,030 1234567,12,10115 Berlin").contains("house_number=5|")
  expect parts("Al,612 345 678,12,rue Foch,75002 Paris,France").contains("|house_number=12|")

  phone = each("Tel. 030 1234567", "512-555-1234", "030 - 1234567", "1234567")
  expect parts("Al - {phone} - 12 - rue Foch - 75002 Paris").contains("|house_number=12|")
}

test "a firm's line takes no apartment with it, since a firm may be given up" {
  rest = "Acme Ltd\n12 High Street\nEly CB7 4DL\nUK"
  expect parts("Al\nFlat B, {rest}").contains("|apartment=Flat B|organization=Acme Ltd|")
  expect parts("Al\nGarden Flat, {rest}").contains("|apartment=Garden Flat, Acme Ltd|")
}
