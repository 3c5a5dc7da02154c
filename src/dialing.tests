// Returns the least that has to be known for the number to be left off.
fn where_left_off(number: Str) -> Str {
  anywhere = is_left_off(number)
  below = is_left_off(number, Setting { is_below: true })
  whole = is_left_off(number, Setting { is_whole: true })
  both = is_left_off(number, Setting { is_below: true, is_whole: true })
  match (anywhere, below, whole, both) {
    (true, true, true, true) => "anywhere"
    (false, true, false, true) => "below"
    (false, false, true, true) => "whole"
    (false, false, false, true) => "below and whole"
    (false, false, false, false) => "never"
    else => "knowing more made it less sure"
  }
}

test "a phone word or a plus makes a number sure" {
  lead =
    each("Tel. ", "TÉL:", "Tel.-Nr. ", "(Fax) ", "Mobile ", "Han\u{ad}dy: ", "☎️ ", "+", "M: +")
  expect where_left_off(lead + each("1234567", "11010-000", "030 - 1234567", "１２３４５６７"))
    == "anywhere"
}

test "a number is sure if it's written as no postal code or house number is" {
  number = each(
    "030 1234567",
    "06 - 1234567",
    "0612345678",
    "0171/1234567",
    "06221 123456",
    "01.23.45.67.89",
    "(11) 98765-4321",
    "416-555-1234",
    "416.555.1234",
  )

  expect where_left_off(each("", "Büro ", "T: ") + number) == "anywhere"
}

test "a postal code's form is only sure once the address has another" {
  number = each("01304001", "1638001", "1234 5678", "021341234", "12345 6789", "1136912345")
  expect where_left_off(number) == "below and whole"
  expect where_left_off(each("CEP ", "Haifa ", "Tel-Aviv ") + number) == "never"
}

test where_left_off {
  "Roma +39 06 1234567"        => "below"
  "Jordan 030 1234567"         => "below"
  "612 345 678"                => "below"
  "Büro 612 345 678"           => "below"
  "T: 612 345 678"             => "below"
  "16-11-477-12"               => "below"
  "Tel. 06 1234567 - 00184"    => "whole"
  "+39 06 1234567 - 12"        => "whole"
  "0108 - 32 1234567"          => "whole"
  "0108 +995 32 1234567"       => "whole"
  "00184 06 1234567"           => "whole"
  "01304-001 125"              => "whole"
  "512 555-1234"               => "whole"
  "125 1000-001"               => "below and whole"
  "125 3100001"                => "below and whole"
  "2-8-1 163-8001"             => "below and whole"
  "4 - 512 555 1234"           => "never"
  "1500 - 01304-001"           => "never"
  "01.304-001"                 => "never"
  "0819-07280"                 => "never"
  "01304-001"                  => "never"
  "CEP 01304-001 - 1500"       => "never"
  "1001 - 1003"                => "never"
  "11369-12345"                => "never"
  "101/102/103"                => "never"
  "Office 1201-1203"           => "never"
  "Vinohradská 2396/184"       => "never"
  "Carrera 100 15-201"         => "never"
  "Kundennummer 123 456 789"   => "never"
  "Mobile 36602 1234"          => "never"
  "12a 030 1234567"            => "never"
  "al@example.com 030 1234567" => "never"
}

test "each listed word is written as it's compared" {
  for word in phone_words + place_words { expect words.key_of(word) == word }
}
