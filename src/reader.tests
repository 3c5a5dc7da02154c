import ./address { Address }
import ./samples

fn read_as(code: Str, pasted: Str) -> Address {
  country =
    Country.new(samples.all().first_where(each => each.code == code) else panic("no sample"))
  read_words(words.split(pasted), country).to_address()
}

fn parts(code: Str, pasted: Str) -> Text { samples.outline(read_as(code, pasted)) }

test "the city and the region are found from the postal code" {
  expect parts("DE", "60311 Frankfurt am Main") == "postal_code=60311|city=Frankfurt am Main"
  expect parts("FR", "75008 Paris Cedex 08") == "postal_code=75008|city=Paris Cedex 08"
  expect parts("US", each("New York, NY 10001-1234", "New York NY\n10001-1234"))
    == "city=New York|region=NY|postal_code=10001-1234"
  expect parts("GB", "Guildford\nSurrey\nGU1 3AA")
    == "city=Guildford|region=Surrey|postal_code=GU1 3AA"
  expect parts("IE", "Dublin 2\nD02 X285") == "city=Dublin 2|postal_code=D02 X285"
  expect parts("CN", "518000\n广东省 深圳市") == "postal_code=518000|region=广东省|city=深圳市"
}

test "a region may follow a city that has a region's name" {
  expect parts("IT", each("00184 Roma RM", "00184 Roma, RM"))
    == "postal_code=00184|city=Roma|region=RM"
  expect parts("IT", "00184 Roma") == "postal_code=00184|city=Roma"
}

test "a city is found on the wrong side of the postal code" {
  expect parts("DE", "Berlin 10115") == "city=Berlin|postal_code=10115"
  expect parts("GB", "SW1A 2AA London") == "postal_code=SW1A 2AA|city=London"
}

test "a phone number isn't taken for the postal code, and is kept and flagged" {
  found = read_as("DE", "10115 Berlin\nTel. 030 12345")
  expect samples.outline(found) == "postal_code=10115|city=Berlin|unclassified=Tel. 030 12345"
  expect found.flags.has(:unclassified("Tel. 030 12345"))
}

test "a tie between postal codes is flagged" {
  expect read_as("DE", "10115 Berlin\n20095 Hamburg").flags.has(:guessed(:postal_code))
}

test "a postal code is only missing where the country has them" {
  expect read_as("DE", "Berlin").flags.has(:missing(:postal_code))
  expect read_as("DE", "Berlin").text_of(:city) == "Berlin"
  expect not read_as("HK", "Kowloon").flags.has(:missing(:postal_code))
}

test "a paste with no words is refused" { expect read_as("DE", each("", " ,\n")) fails :empty }
