test "a word has the strongest break that comes before it" {
  words = split(" Ann\u{a0}Lee,\r\n\n12 Elm St ,Ely\tUK")
  expect words.map(word => word.text) == ["Ann", "Lee", "12", "Elm", "St", "Ely", "UK"]
  expect words.map(word => word.gap) == [:line, :space, :line, :space, :space, :comma, :comma]
  expect join(words) == "Ann Lee, 12 Elm St, Ely, UK"
}

test "unsafe characters only separate words, and zero-width spaces don't" {
  expect join(split("\u{feff}10\u{200b}1\u{feff}15\u{202e}Berlin\u{1b}")) == "10115 Berlin"
}

test "joining words and splitting them again changes none" (text: Text) {
  words = split(text)
  expect split(join(words)).map(word => word.text) == words.map(word => word.text)
}

test key_of {
  "Straße"          => "strasse"
  "Stra\u{ad}ße"    => "strasse"
  "P.O."            => "po"
  "(Québec)"        => "quebec"
  "１００−０００１" => "100-0001"
}

test has_digit {
  "Elm" => false
  "4B"  => true
  "½"   => true
  "٣"   => true
}

// The claims about numbers and dashes take `key_of` as it is, so these two pin what they need of
// it.
test "every digit and every lone letter is a number, however it's dressed" {
  for c in "0123456789abcdefghijklmnopqrstuvwxyzABCDEFGHIJKLMNOPQRSTUVWXYZÉＣⅣБΒבب".chars {
    expect ["{c}", "Block {c}", "{c}. Wing", "Rose ({c}) Court", "Block,{c}"].all(
      text => has_number(text)
    )
  }

  expect ["Rose Court", "Oak & Ash", "St. Al", "深 圳"].all(text => not has_number(text))
}

test has_joined_letter {
  "A-Wing"         => true
  "(Ste.B.)"       => true
  "#PH"            => true
  "Stoke-on-Trent" => false
  "St.John's"      => false
  "e.V."           => false
  "G.m.b.H."       => false
}

test is_roman_numeral {
  "II"     => true
  "(XIV)." => true
  "VVX"    => true
  "Xi"     => false
  "ii"     => false
  "XL"     => false
  "VIXEN"  => false
  "I.V."   => false
  "(.)"    => false
}

test "no character but a dash has a dash's key" {
  for point in 0..0x2_0000 {
    c = Char.of(u32(point)) else continue
    if key_of("{c}") == "-" {
      expect unicode.category(c) == :dash_punctuation or c is '−' | '⁻' | '₋'
    }
  }
}

test "a dash between spaces separates parts, unless it's inside a number" {
  expect join(split("Via Roma 1 - 00184 Roma – RM")) == "Via Roma 1, 00184 Roma, RM"
  expect join(split("12 - 14 Elm St | 100 - B")) == "12 - 14 Elm St, 100 - B"
}
