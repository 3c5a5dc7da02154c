import ./address { Address }
import ./samples
import ./template { Keywords }

fn read_as(code: Str, pasted: Str) -> Address {
  country = Country.new(samples.template_for(code))
  read_words(words.split(pasted), country).to_address()
}

fn parts(code: Str, pasted: Str) -> Text { samples.outline(read_as(code, pasted)) }

test "the city and the region are found from the postal code" {
  expect parts("DE", "60311 Frankfurt am Main") == "postal_code=60311|city=Frankfurt am Main"
  expect parts("FR", "75008 Paris Cedex 08") == "postal_code=75008|city=Paris Cedex 08"
  expect parts("US", each("New York, NY 10001-1234", "New York NY\n10001-1234"))
    == "city=New York|region=NY|postal_code=10001-1234"
  expect parts("GB", "Guildford\nSurrey\nGU1 3AA")
    == "city=Guildford|region=Surrey|postal_code=GU1 3AA"
  expect parts("IE", "Dublin 2\nD02 X285") == "city=Dublin 2|postal_code=D02 X285"
  expect parts("CN", "518000\n广东省 深圳市") == "postal_code=518000|region=广东省|city=深圳市"
}

test "a region may follow a city that has a region's name" {
  expect parts("IT", each("00184 Roma RM", "00184 Roma, RM"))
    == "postal_code=00184|city=Roma|region=RM"
  expect parts("IT", "00184 Roma") == "postal_code=00184|city=Roma"
}

test "a city is found on the wrong side of the postal code" {
  expect parts("DE", "Berlin 10115") == "city=Berlin|postal_code=10115"
  expect parts("GB", "SW1A 2AA London") == "postal_code=SW1A 2AA|city=London"
}

test "a phone number isn't taken for the postal code, and is kept and flagged" {
  found = read_as("DE", "10115 Berlin\nTel. 030 12345")
  expect samples.outline(found) == "postal_code=10115|city=Berlin|unclassified=Tel. 030 12345"
  expect found.flags.has(:unclassified("Tel. 030 12345"))
}

test "a tie between postal codes is flagged" {
  expect read_as("DE", "10115 Berlin\n20095 Hamburg").flags.has(:guessed(:postal_code))
}

test "a postal code is only missing where the country has them" {
  expect read_as("DE", "Berlin").flags.has(:missing(:postal_code))
  expect read_as("DE", "Berlin").text_of(:city) == "Berlin"
  expect not read_as("HK", "Kowloon").flags.has(:missing(:postal_code))
}

test "a paste with no words is refused" { expect read_as("DE", each("", " ,\n")) fails :empty }

fn street_and_number(code: Str, pasted: Str) -> Text {
  found = read_as(code, pasted)
  "{found.text_of(:street) else "?"}|{found.text_of(:house_number) else "?"}"
}

test street_and_number {
  "US", "350 5th Avenue, New York, NY 10118"                   => "5th Avenue|350"
  "US", "12345 Broadway, Springfield, IL 62704"                => "Broadway|12345"
  "US", "12345 Elm St, Springfield, IL"                        => "Elm St|12345"
  "US", "12345 Broadway, Springfield"                          => "Broadway|12345"
  "US", "12 1/2 N Elm St, Springfield, IL 62704"               => "N Elm St|12 1/2"
  "US", "Ann Lee, County Road 12 N, Ava, MO 65608"             => "County Road 12 N|?"
  "GB", "Studio 54 Ltd, 12 - 14 Strand, London WC2N 5HY"       => "Strand|12 - 14"
  "GB", "221B Baker Street, 2 doors down, London NW1 6XE"      => "Baker Street|221B"
  "FR", "12 bis, rue du 8 Mai, 75001 Paris"                    => "rue du 8 Mai|12 bis"
  "FR", "12bis rue de Rivoli 75001 Paris"                      => "rue de Rivoli|12bis"
  "DE", "Straße des 17. Juni 135, 10623 Berlin"                => "Straße des 17. Juni|135"
  "DE", "Am Markt 5 a 10115 Berlin"                            => "Am Markt|5 a"
  "BR", "Rua 25 de Março, 100 - Sé, São Paulo - SP, 01021-000" => "Rua 25 de Março|100"
  "IT", "Via Roma 5, 2 B, 00184 Roma"                          => "Via Roma|5"
  "CN", "518000\n广东省 深圳市\n深南路 12号"                   => "深南路|12号"
  "HK", "12 Nathan Road, Kowloon"                              => "Nathan Road|12"
}

test "with no commas, the city is guessed to begin after the street's keyword" {
  found = read_as("US", "12 St Marks Ave St Louis MO 63101")
  expect samples.outline(found)
    == "house_number=12|street=St Marks Ave|city=St Louis|region=MO|postal_code=63101"
  expect found.flags.has(:guessed(:city))
}

test "neither the street nor what's above it stands in for a missing city" {
  found = read_as("GB", "Ann Lee\n10 Downing Street\nSW1A 2AA")
  expect found.text_of(:street) == "Downing Street" and found.flags.has(:missing(:city))
}

fn apartment(code: Str, pasted: Str) -> Text? { read_as(code, pasted).text_of(:apartment) }

test apartment {
  "US", "12 Elm St Apt. 4B, Ava, MO 65608"             => "Apt. 4B"
  "US", "12 Elm St Apt # 4 B, Ava, MO 65608"           => "Apt # 4 B"
  "US", "12 Elm St #4 Ava MO 65608"                    => "#4"
  "US", "12 Elm St 3rd Floor, Ava, MO 65608"           => "3rd Floor"
  "US", "12 W 3rd Unit 4, Ava, MO 65608"               => "Unit 4"
  "US", "12 Elm St, Unit 12345, Ava 65608"             => "Unit 12345"
  "US", "12 Elm St, Fl 2, Miami FL 33101"              => "Fl 2"
  "GB", "Flat B 12 High Street, Ely CB7 4DL"           => "Flat B"
  "GB", "Al, Garden Flat, 12 High Street, Ely CB7 4DL" => "Garden Flat"
  "GB", "12 Flat Rock Road, Ely CB7 4DL"               => none
  "DE", "Hauptstr. 5, 3. OG, 10115 Berlin"             => "3. OG"
}

test "a box's number is neither a house number nor a postal code" {
  expect parts("DE", "Acme GmbH, Postfach 10 20 30 10115 Berlin")
    == "organization=Acme GmbH|po_box=Postfach 10 20 30|postal_code=10115|city=Berlin"
  expect parts("US", "Al, P.O. Box 12345, Ava, MO")
    == "recipient=Al|po_box=P.O. Box 12345|city=Ava|region=MO"
}

test "a whole address is read, with nothing to flag" {
  found = read_as("US", "Lois Lane\nc/o Jo Kent\nAcme, Inc.\nSears Tower\n12 Elm St\nAva, MO 65608")
  expect samples.outline(found)
    == "recipient=Lois Lane|care_of=c/o Jo Kent|organization=Acme, Inc.|building=Sears Tower|"
      + "house_number=12|street=Elm St|city=Ava|region=MO|postal_code=65608"
  expect found.flags.is_empty()
}

test "the recipient may follow an organization, or come last" {
  expect read_as("DE", "Acme GmbH\nAnna Roth\nAm Markt 5\n10115 Berlin").text_of(:recipient)
    == "Anna Roth"
  expect read_as("CN", "518000\n广东省 深圳市\n深南路 12号\n王伟").text_of(:recipient) == "王伟"
  expect read_as("GB", "Acme Ltd\nAcme House\n1 Strand\nEly\nCB7 4DL").text_of(:recipient) is none
}

test "a district is a guess, unless a keyword marks it" {
  guessed = read_as("GB", "Al\n12 High Street\nHeadington\nOxford\nOX3 9AA")
  expect guessed.text_of(:district) == "Headington" and guessed.flags == [:guessed(:district)]
  certain = read_as("DE", "Al\nOT Buch\nAm Markt 5\n10115 Berlin")
  expect certain.text_of(:district) == "OT Buch" and certain.flags.is_empty()
}

test "text that fits nowhere is kept and flagged" {
  found = read_as("GB", "Al\n12 High Street\nring twice\nHeadington\nOxford\nOX3 9AA")
  expect found.flags == [:unclassified("ring twice"), :unclassified("Headington")]
}

test "an apartment isn't left inside a part that could be shortened, wrapped or dropped" {
  expect apartment("US", "12 Elm St Unit East, Ava, MO 65608") == "Unit East"
  expect apartment("US", "Al, Acme Inc Unit East, 12 Elm St, Ava, MO 65608") == "Acme Inc Unit East"
  expect apartment("US", "c/o Jo Apt 2, 12 Elm St, Ava, MO 65608") == "Apt 2"
  expect apartment("GB", "12 Big Flat Road, Ely CB7 4DL") is none
}

test "a number in the middle of a line is only a house number before a street's keyword" {
  expect read_as("US", "Al\nRR 2 Box 152\nAva MO 65608").flags.has(:unclassified("RR 2 Box 152"))
  expect street_and_number("US", "Al Lee 12 Elm St, Ava MO 65608") == "Elm St|12"
}

test "a firm's floor isn't its recipient" {
  found = read_as("US", "Acme Inc\nFirst Floor\n12 Elm St\nAva, MO 65608")
  expect found.text_of(:recipient) is none and found.text_of(:apartment) == "First Floor"
}

test "a dash that stands for an empty cell isn't the city" {
  expect parts("GB", "Al\t12 High Street\tGuildford\t-\tGU1 2AA")
    == "recipient=Al|house_number=12|street=High Street|city=Guildford|unclassified=-|"
      + "postal_code=GU1 2AA"
}

test "a number with spaces around its sign is one part" {
  expect apartment("US", "12 Elm St Apt 4 - B, Ava, MO 65608") == "Apt 4 - B"
  expect street_and_number("DE", "Hauptstraße 5 / 3, 10115 Berlin") == "Hauptstraße|5 / 3"
}

test "a dash between a house number and the postal code belongs to neither" {
  expect parts("IT", "Via Roma 12/A - 00184 Roma")
    == "street=Via Roma|house_number=12/A|postal_code=00184|city=Roma"
}

test "a house number is a guess if the street's line has another" {
  expect read_as("DE", "Al, Hauptstraße 5 App. 12, 10115 Berlin").flags == [:guessed(:house_number)]
}

test "a city may begin with a number if the template lists it" {
  var given = samples.germany()
  given.keywords.push(Keywords { field: :city, phrases: ["9 de Julio"] })
  country = Country.new(given)
  expect read_words(words.split("65000 9 de Julio"), country).to_address().text_of(:city)
    == "9 de Julio"
  expect read_as("DE", "65000 9 de Julio").flags.has(:missing(:city))
}
