// Defines the words of a text, for claims about a paste and about its parts. None of this is built.

import unicode
import ./words

pub spec fn is_separator(point: Int) -> Bool {
  any c: Char {
    Int(c) == point
      and (c.is_space()
        or c.is_unsafe_to_print()
        or c is ',' | '，' | '、' | '،' | ';' | '|' | '•' | '\u{200b}' | '\u{feff}')
  }
}

// A text's code points, without its zero-width spaces.
pub spec fn visible(text: [u8]) -> [Int] {
  utf8_chars(text).filter(point => point != 0x200b and point != 0xfeff)
}

// The runs of code points between a text's separators.
pub spec fn words_of(text: [u8]) -> [[Int]] { words_from([], utf8_chars(text)) }

pub spec fn words_from(begun: [Int], rest: [Int]) -> [[Int]] {
  decreases rest.size

  ended: [[Int]] = if begun.is_empty() { [] } else { [begun] }
  first = rest.first() else return ended
  if is_separator(first) {
    ended + words_from([], rest[1..])
  } else {
    words_from(begun + [first], rest[1..])
  }
}

pub spec fn is_one_word(text: [u8]) -> Bool { words_of(text) == [utf8_chars(text)] }

pub spec fn has_key(word: Str, key: Str) -> Bool {
  words.key_of(word) returns _ and words.key_of(word) == key
}

// How often the text has a word, spelled exactly so. A lone dash may be a separator, so it never
// counts.
pub spec fn count(text: [u8], word: Str) -> Int {
  opaque

  claim result >= 0 and (text.size > 0 or result == 0)

  if has_key(word, "-") { 0 } else { words_of(text).count_of(utf8_chars(word)) }
}

pub spec fn is_wordless(text: [u8]) -> Bool {
  every word: Text { count(text, word) == 0 }
}

pub spec fn is_numeral(c: Char) -> Bool {
  opaque

  unicode.category(c) is :decimal_number | :letter_number | :other_number
}

pub spec fn has_numeral(text: Str) -> Bool {
  any c in text.chars { is_numeral(c) }
}

// Its key is one letter of an alphabet, so "C", "(C)", "É." and "Б" all count.
pub spec fn is_lone_letter(word: Str) -> Bool {
  words.key_of(word) returns _ and is_one_letter(words.key_of(word))
}

pub spec fn is_one_letter(key: Str) -> Bool {
  opaque

  key.chars.remaining() is [c] and Int(c) <= 0x7ff and unicode.is_letter(c)
}

// The last two cases are the code's own answers, so only tests say which words they cover.
pub spec fn is_lettered(word: Str) -> Bool {
  opaque

  is_lone_letter(word)
    or (words.has_joined_letter(word) returns _ and words.has_joined_letter(word))
    or (words.is_roman_numeral(word) returns _ and words.is_roman_numeral(word))
}

pub spec fn has_number(text: Str) -> Bool {
  opaque

  has_numeral(text) or any word: Text { words_of(text).has(utf8_chars(word)) and is_lettered(word) }
}

// It has a digit, or is a lone letter or a Roman numeral but for any separators around it.
pub spec fn may_be_number(text: [u8]) -> Bool {
  opaque

  (is_utf8(text) and has_numeral(text)) or any word: Text {
    words_of(text).has(utf8_chars(word))
      and (is_lone_letter(word)
        or (words.is_roman_numeral(word) returns _ and words.is_roman_numeral(word)))
  }
}

pub proof fn unbroken_word(begun: [Int], rest: [Int]) {
  require begun.size + rest.size > 0, every point in rest { not is_separator(point) }
  decreases rest.size
  claim words_from(begun, rest) == [begun + rest]

  if rest.size > 0 { unbroken_word(begun + [rest[0]], rest[1..]) }
}

proof fn split_at(begun: [Int], first: [Int], separator: Int, second: [Int]) {
  require is_separator(separator)
  decreases first.size
  claim words_from(begun, first + [separator] + second)
    == words_from(begun, first) + words_from([], second)

  if first.size > 0 {
    split_at([], first[1..], separator, second)
    split_at(begun + [first[0]], first[1..], separator, second)
  }
}

pub proof fn words_add_up(first: [u8], separator: u8, second: [u8]) {
  require is_utf8(first), separator is ' ' | ',' | '\n'
  claim words_of(first + [separator] + second) == words_of(first) + words_of(second)
  claim utf8_chars(first + [separator] + second)
    == utf8_chars(first) + [Int(separator)] + utf8_chars(second)

  utf8_chars_join(first, [separator])
  split_at([], utf8_chars(first), separator, utf8_chars(second))
}

pub proof fn dash_is_wordless(dash: Str) {
  require is_one_word(dash), has_key(dash, "-")
  claim is_wordless(dash)

  prove every word: Text { count(dash, word) == 0 } by { utf8_back(dash, word) }
}

pub proof fn counts_add_up(first: Str, second: [u8]) {
  claim every word: Text {
    count(first.bytes + " " + second, word) == count(first, word) + count(second, word)
  }

  claim every word: Text {
    count(first.bytes + ", " + second, word) == count(first, word) + count(second, word)
  }

  claim every word: Text {
    count(first.bytes + "," + second, word) == count(first, word) + count(second, word)
  }

  words_add_up(first, ' ', second)
  words_add_up(first, ',', second)
  words_add_up(first, ',', " " + second)
}

pub proof fn counts_add_up_around(first: Str, dash: Str, second: [u8]) {
  require is_wordless(dash)
  claim every word: Text {
    count(first.bytes + " " + dash + " " + second, word) == count(first, word) + count(second, word)
  }

  counts_add_up(dash, second)
  counts_add_up(first, dash.bytes + " " + second)
}
