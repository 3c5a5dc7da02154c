import ./samples

fn phones_in(pasted: Str) -> Text {
  known = samples.all().map(each => Country.new(each))
  find(words.split(pasted), 0, known).map(phone => phone.text).join("|")
}

test "a phone number has seven digits, a few signs, and at most one word first" {
  pasted =
    each("123 4567", "+49 (0) 30 / 12.34-56", "Tel.: 1234567", "☎１２３４５６７", "0 65608-1234")
  expect phones_in(pasted) == pasted
}

test "too few digits, or any other word, rules out a phone number" {
  expect phones_in(
    each("Tel. 123 456", "Tel no 1234567", "1234567 home", "1234567 x2", "al1234567@a.de")
  ) == ""
}

test "a keyword's number, or just a postal code, isn't a phone number" {
  expect phones_in(each("Postfach 10 20 30 40", "Hofweg 1001-1003", "#1234567", "MO 65608 1234"))
    == ""
  expect phones_in(each("65608-1234", "USA 65608-1234", "CEP 01021-000")) == ""
}

test phones_in {
  "T : 1234567, Kunde : 1234567"      => "T : 1234567"
  "Tel : 65608-1234"                  => ""
  "030 1234, 567"                     => "030 1234"
  "Tel. 030 - 1234567 – 0"            => "Tel. 030 - 1234567 – 0"
  "Berlin - 030 1234567 - ring twice" => "030 1234567"
  "Tel. 1234567 - Fax 1234568"        => "Tel. 1234567|Fax 1234568"
}
