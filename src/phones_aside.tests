import ./address { Flag }
import ./identify { country_of, parts, read_among }
import ./samples

test "each phone number is a part of its own, in the order in which it was pasted" {
  found = read_among(
    samples.all(),
    "FR",
    "69117 Heidelberg\nTel. 06221 123456, links, Germany, Fax 06221 123457\nring twice",
  )

  extras = ["Tel. 06221 123456", "links", "Fax 06221 123457", "ring twice"]
  expect found.parts[2..].map(part => part.text) == extras.map(text => "{text}")
  expect found.flags
    == ["links", "ring twice"].map(text => Flag.unclassified(text))
      + [:missing(:recipient), :missing(:street), :guessed_country]
}

test "a phone number doesn't divide the part that it's in the middle of" {
  expect parts("69117 Heidelberg, Germany, call, 06221 123456, after six")
    == "postal_code=69117|city=Heidelberg|unclassified=call, after six|phone=06221 123456"
}

test "only the numbers after the postal code and the city are set aside" {
  expect parts("Al, Markt 1001-1003, 69117 Heidelberg, 06221 123456")
    == "recipient=Al|street=Markt|house_number=1001-1003|postal_code=69117|city=Heidelberg|"
      + "phone=06221 123456"
  expect parts("1 Elm St, Ava 65608 1234, USA, 06221 123456")
    == "house_number=1|street=Elm St|city=Ava|postal_code=65608|unclassified=1234|"
      + "phone=06221 123456"
}

test "a dash may separate a phone number from the postal code or the country" {
  pasted = each("12 rue Foch - Paris 75002", "Am Markt 5 - 69117 Heidelberg - Germany")
  expect parts("{pasted} - 01 23 45 67 89") == parts(pasted) + "|phone=01 23 45 67 89"
}

test "a phone number with a note after it isn't the postal code and the city" {
  expect parts("Am Markt 5\n69117 Heidelberg\n06221 123456 (privat)\nGermany")
    == "street=Am Markt|house_number=5|postal_code=69117|city=Heidelberg|"
      + "unclassified=06221 123456 (privat)"
}

test "a phone number after the name casts no doubt, even if it couldn't be set aside" {
  phone = each("512 555 1234", "5125551234")
  top = "{phone}, ".repeat(max_tries)
  expect country_of("DE", "{top}1 Elm St, Ava 65608 1234, USA, {phone}") == "US"
}

test "a phone number under the street isn't taken for it" {
  expect parts("John Doe\n123 Broadway\n512 555 1234\nAva, MO 65608\nUSA")
    == "recipient=John Doe|house_number=123|street=Broadway|phone=512 555 1234|"
      + "city=Ava|region=MO|postal_code=65608"
}

test "a phone number under the street is set aside, however the postal code is written" {
  ending = each("Ava MO, USA", "Ava 65608 1234, USA", "Ava, 65608 1234, USA, 512 555 9999")
  (field, phone) = each(("phone", "512 555 1234"), ("unclassified", "5125551234"))
  expect parts("Al, 123 Broadway, {phone}, {ending}")
    .starts_with("recipient=Al|house_number=123|street=Broadway|{field}={phone}|city=Ava")
}

test "phone numbers on both sides of the city keep their places" {
  expect parts(
    "030 1234561, Al, 030 1234562, Am Markt 5, 030 1234563, 10115 Berlin, 030 1234564, x, Germany"
  )
    == "phone=030 1234561|recipient=Al|phone=030 1234562|street=Am Markt|house_number=5|"
      + "phone=030 1234563|postal_code=10115|city=Berlin|phone=030 1234564|unclassified=x"
}

test "a phone number's form is still a street if there's no other with a house number" {
  expect parts("Al, 1001-1003, rue Foch, 75002 Paris, France")
    == "recipient=Al|house_number=1001-1003|street=rue Foch|postal_code=75002|city=Paris"
  expect parts("Al, Ring 1234567, Markt 12345678, 10115 Berlin").contains("street=Markt|")
}

test "a sure phone number is never the street or the postal code, even if there's no other" {
  expect parts("Al, Tel. 030 1234567, Fax 030 12345678, 10115 Berlin")
    == "recipient=Al|phone=Tel. 030 1234567|phone=Fax 030 12345678|postal_code=10115|city=Berlin"
  expect parts("Al, Am Markt 5, Heidelberg, 06221 123456, Germany")
    == "recipient=Al|street=Am Markt|house_number=5|city=Heidelberg|phone=06221 123456"
  expect parts("Germany, Tel. 030 1234567") fails :empty
}

test "a doubtful number is only a phone part under an address that has every part" {
  expect parts("Al, Am Markt 5, 10115 Berlin, 1234567").ends_with("|phone=1234567")
  expect parts("Al, Am Markt, 10115 Berlin, 1234567").ends_with("|unclassified=1234567")
  expect parts("Al, 1234567, Packstation 123, 10115 Berlin").contains("|unclassified=1234567|")
}

test "a long number after the city is no other part, even if it's printed" {
  top = each("Al, 1 Strand, Ely", "Al, Rose Cottage, Ely")
  for ending in ["612 345 678, CB7 4DL, UK", "612 345 678, UK", "UK, 612 345 678"] {
    found = parts("{top}, {ending}")
    expect found.contains("city=Ely|unclassified=612 345 678")
  }
}

test "sure numbers above the address don't hide where the doubtful ones are" {
  top = "Tel. 030 12 34 56 7, Al, Markt 1001-1003, 69117 Heidelberg"
  expect parts("{top}, 06221 123 456") == parts(top) + "|phone=06221 123 456"
}

test "a postal code with a phone number's form isn't set aside for a note to be the city" {
  ending = each("Ava 65608 1234", "Ava, MO, 65608 1234")
  found = parts("Al, 1 Elm St, {ending}, ring twice, USA")
  expect found.contains("city=Ava|") and found.contains("postal_code=65608|")
}

test "no half of a number is taken from a phone number, or from beyond one" {
  expect parts("Al - Am Markt 5 - 030 - 1234567 - 10115 Berlin").contains("=5|phone=030 - 1234567|")
  expect parts("Al,Am Markt 5,030 1234567,12,10115 Berlin").contains("house_number=5|")
  expect parts("Al,612 345 678,12,rue Foch,75002 Paris,France").contains("|house_number=12|")

  phone = each("Tel. 030 1234567", "512-555-1234", "030 - 1234567", "1234567")
  expect parts("Al - {phone} - 12 - rue Foch - 75002 Paris").contains("|house_number=12|")
}
