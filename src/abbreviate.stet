// Shortens the names of places and organizations by a template's abbreviations.

import unicode
import ./address { Field }
import ./phrase { Phrase }
import ./typed
import ./words { Word }

// In parts of this field, `short` may stand for `full`. If both begin with a hyphen, as "-straße"
// and "-str." do, they're the ends of words.
pub data Abbreviation { field: Field, full: Text, short: Text }

// An abbreviation that has been checked. `short` has no leading hyphen.
pub type Rule { field: Field, full: Phrase, short: Text }

// Returns none for an abbreviation that could change a number or a person's name, or saves no room.
pub fn Rule.new(given: Abbreviation) -> Rule? {
  full = try Phrase.parse(given.full)
  short = given.short.trim_prefix("-")
  is_sound = given.field.can_abbreviate()
    and not words.has_digit(given.full + short)
    and full.is_ending == given.short.starts_with("-")
    and not short.is_blank()
    and words.is_printable(short)
    and unicode.display_width(given.short) < unicode.display_width(given.full)
  if is_sound { Rule { field: given.field, full, short } } else { none }
}

// `text` stands for `word_count` words.
data Replacement { text: Text, word_count: Size }

// Each word with a digit is still there, whole, and at least as often as it was.
pub spec fn keeps_numbers(short: Str, full: Str) -> Bool {
  opaque

  short == full or any kept: List<Text> {
    short == kept.join(" ") and every word: Text {
      if typed.has_numeral(word) { kept.count_of(word) >= full.word_list().count_of(word.bytes) }
    }
  }
}

// `kinds` are the words for a kind of street, such as "Road".
pub fn shorten(text: Str, field: Field, rules: [Rule], kinds: [Phrase]) -> Text {
  claim keeps_numbers(result, text)

  pasted = text.words().map(word => Word.new(word, :space))
  prove pasted.map(each => each.text.bytes) == text.word_list()
  prove every word: Text {
    pasted.count(each => each.text == word) == text.word_list().count_of(word.bytes)
  } by {
    count_by_bytes(pasted, word)
  }

  // The word before a street's kind is its name, so "West North Ave" isn't "W N Ave".
  name_end = if field == :street { start_of_last(kinds, pasted) } else { none }

  var shortened = List<Text>(), replaced = 0, first_size = 1, at = 0
  while at < pasted.size {
    invariant 0 <= replaced <= at <= pasted.size
    invariant if replaced == at {
      every each in pasted[..at] { not typed.has_numeral(each.text) }
    }

    invariant every word: Text {
      if typed.has_numeral(word) {
        shortened.count_of(word) >= pasted[..at].count(each => each.text == word)
      }
    }

    if longest_replacement(pasted[at..], field, rules) is some(found)
        and name_end != at + found.word_count {
      proof no_number_between(pasted, at, at + found.word_count)
      if at == 0 { first_size = found.word_count }
      shortened.push(found.text)
      replaced += found.word_count
      at += found.word_count
    } else {
      shortened.push(pasted[at].text)
      at += 1
    }
  }

  // A region's code stands for its whole name, so "West Virginia" isn't "West VA".
  if replaced == 0 or (field == :region and shortened.size > 1) { return text }

  // Even a street of no known kind keeps some of its name.
  if field == :street and replaced == pasted.size and shortened.size > 1 {
    shortened[0] = words.join(pasted[..first_size])
  }

  shortened.join(" ")
}

fn start_of_last(phrases: [Phrase], pasted: [Word]) -> Int? {
  for from in reverse 0..pasted.size {
    if phrase.match_at_start(phrases, pasted[from..]) > 0 { return from }
  }

  none
}

// Of the rules that match equally many words, the first wins.
fn longest_replacement(rest: [Word], field: Field, rules: [Rule]) -> Replacement? {
  claim if result is some(found) {
    found.word_count <= rest.size
      and every word in rest[..found.word_count] { not typed.has_numeral(word.text) }
  }

  var best: Replacement? = none
  for rule in rules {
    if rule.field != field or not rule.full.begins(rest) { continue }
    word_count = rule.full.word_count()
    if best is some(other) and other.word_count >= word_count { continue }
    if rule.apply(rest[..word_count]) is some(text) { best = Replacement { text, word_count } }
  }

  best
}

fn Rule.apply(self, matched: [Word]) -> Text? {
  claim if result is not none {
    every word in matched { not typed.has_numeral(word.text) }
  }

  // Keys leave out parentheses, so a replacement would lose them.
  if matched.any(word => word.is_number() or word.text.has('(') or word.text.has(')')) {
    return none
  }

  text = words.join(matched)
  stem = if @full.is_ending { try @full.stem_size(text) } else { 0 }
  short = text[..stem] + in_case_of(text[stem..], @short)
  if unicode.display_width(short) < unicode.display_width(text) { short } else { none }
}

// Gives `short` the capitals of the text that it replaces.
fn in_case_of(original: Str, short: Str) -> Text {
  if original == unicode.upper(original) { return unicode.upper(short) }
  initial = original.first_chars(1)
  if initial != unicode.upper(initial) { return short }
  first = short.first_chars(1)
  unicode.upper(first) + short[first.size..]
}

proof fn count_by_bytes(pasted: [Word], word: Str) {
  claim pasted.count(each => each.text == word)
    == pasted.map(each => each.text.bytes).count_of(word.bytes)
}

proof fn no_number_between(pasted: [Word], from: Int, to: Int) {
  require 0 <= from <= to <= pasted.size
  require every each in pasted[from..to] { not typed.has_numeral(each.text) }
  claim every word: Text {
    if typed.has_numeral(word) {
      pasted[..to].count(each => each.text == word)
        == pasted[..from].count(each => each.text == word)
    }
  }
}
