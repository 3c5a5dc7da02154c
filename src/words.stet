// Splits pasted text into words, and compares them without regard to how they were typed.

import unicode
import ./gaps { Gap, Punctuation, Separator, gap_made_by }
import ./typed

pub type Word {
  // The word as it was typed.
  pub readonly text: Text,
  // The form that's compared.
  pub readonly key: Text,
  pub gap: Gap,
  pub readonly separator: Separator = :other,
  // The word's place in the whole paste, which it keeps when other words are taken out.
  pub readonly index: Size = 0,
}
  claim typed.has_key(@text, @key)
  claim if @separator is :dropped(:dash(dash)) | :kept(:dash(dash)) { typed.is_wordless(dash) }
  claim if @separator is :inner_dash { typed.is_wordless(@text) }

pub fn Word.new(take text: Text, gap: Gap) -> Word { Word { key: key_of(text), text, gap } }

// The same word, not divided from the one before it, and with any punctuation between them kept.
pub fn Word.joined(self) -> Word {
  separator: Separator = if @separator is :dropped(punctuation) {
    :kept(punctuation)
  } else {
    @separator
  }

  Word { ..self, gap: :space, separator }
}

// Returns false if something, such as a phone number, was taken out from between them.
pub fn Word.follows(self, other: Word) -> Bool { @index == other.index + 1 }

// The 5 in "14,5", or the 2 in "123 - 2".
pub fn Word.is_joined_half(self) -> Bool { @separator is :kept(_) and @begins_with_digit() }

pub fn Word.is_inner_dash(self) -> Bool { @separator is :inner_dash }

// How often a word is among these.
pub spec fn count(words: [Word], word: Str) -> Int {
  words.sum(each => typed.count(each.text, word))
}

pub fn split(text: Str) -> List<Word> {
  claim every word: Text { count(result, word) == typed.count(visible(text), word) }

  seen = visible(text)
  all = split_at_separators(seen)
  prove every word: Text { count(all, word) == typed.count(seen, word) } by {
    count_of_single_words(all, word)
  }

  without_separating_dashes(all)
}

// Signatures hide zero-width spaces in addresses, so that those don't become links.
pub fn visible(text: Str) -> Text {
  claim utf8_chars(result) == typed.visible(text)

  var seen = ""
  for c in text.chars {
    // The prover doesn't need this, but it shows a reader why the claim holds.
    invariant utf8_chars(seen) + typed.visible(_rest) == typed.visible(text)

    proof utf8_push(seen, Int(c))
    if c is not '\u{200b}' | '\u{feff}' { seen.push_char(c) }
  }

  seen
}

pub proof fn same_if_seen_so(a: Str, b: Str) {
  require typed.visible(a) == typed.visible(b), split(a) returns _, split(b) returns _
  claim identical(split(a), split(b))

  utf8_back(visible(a), visible(b))
}

fn split_at_separators(text: Str) -> List<Word> {
  claim result.map(each => utf8_chars(each.text)) == typed.words_of(text)
  claim every each in result { typed.is_one_word(each.text) }

  proof typed.words_add_up(text, '\n', "")
  var words = List<Word>(), gap = Gap.line, separator = Separator.other, word = ""
  for c in (text + "\n").chars {
    invariant words.map(each => utf8_chars(each.text))
        + typed.words_from(utf8_chars(word), utf8_chars(_rest))
      == typed.words_of(text)
    invariant if _rest.is_empty() { word.is_empty() } else { utf8_chars(_rest).last() == Int('\n') }

    if gap_made_by(c) is some(made) {
      if word.is_empty() {
        separator = separator.followed_by(c, made)
      } else {
        proof typed.unbroken_word([], utf8_chars(word))
        words.push(Word { ..Word.new(replace(edit word, ""), gap), separator })
        gap = :space
        separator = if c == ',' {
          :dropped(:tight_comma)
        } else {
          Separator.space.followed_by(c, made)
        }
      }

      gap = gap.at_least(made)
    } else {
      proof utf8_push(word, Int(c))
      word.push_char(c)
    }
  }

  words
}

proof fn count_of_single_words(all: [Word], word: Str) {
  require every each in all { typed.is_one_word(each.text) }
  claim count(all, word)
    == if typed.has_key(word, "-") {
      0
    } else {
      all.map(each => utf8_chars(each.text)).count_of(utf8_chars(word))
    }

  if all.size > 0 { count_of_single_words(all[..all.size - 1], word) }
}

// A dash between spaces does a comma's job in "Rua Augusta, 100 - Centro", but not in "12 - 14".
// This is the first of the steps that separators.stet lists.
fn without_separating_dashes(words: [Word]) -> List<Word> {
  proved require every each in words { typed.is_one_word(each.text) }
  claim every each: Text { count(result, each) == count(words, each) }

  var kept = List<Word>(), is_after_dash = false
  for at, word in words {
    invariant every each: Text { count(kept, each) == count(words[..at], each) }
    invariant if is_after_dash { at > 0 and typed.is_wordless(words[at - 1].text) }

    var placed = Word { ..word, index: kept.size }
    if word.key == "-"
        and word.gap == :space
        and words.get(at + 1) is some(next)
        and next.gap == :space
        and next.key != "-" {
      proof typed.dash_is_wordless(word.text)
      if not is_one_number(words[at - 1], next) {
        is_after_dash = true
        continue
      }

      placed.separator = :inner_dash
    }

    kept.push(
      if is_after_dash {
        Word { ..placed, gap: :comma, separator: :dropped(:dash(words[at - 1].text)) }
      } else {
        placed
      }
    )
    is_after_dash = false
  }

  kept
}

fn is_one_number(first: Word, second: Word) -> Bool {
  first.is_number()
    and second.is_number()
    and (second.is_lone_latin_letter() or (first.key.size - second.key.size).abs() <= 1)
}

// Writes words on one line, with a comma for any break between them, and any punctuation that's
// kept.
pub fn join(words: [Word]) -> Text {
  claim every each: Text { typed.count(result, each) == count(words, each) }

  join_showing(words, word => word.gap == :space and word.separator is :kept(_))
}

// Like `join`, but `shows` picks the words that have their punctuation written before them.
pub fn join_showing(words: [Word], shows: pure fn(Word) -> Bool) -> Text {
  claim every each: Text { typed.count(result, each) == count(words, each) }

  var text = ""
  for at, word in words {
    invariant every each: Text { typed.count(text, each) == count(words[..at], each) }
    invariant at > 0 or text.is_empty()

    if at == 0 {
      text.add(word.text)
    } else if shows(word) and word.separator is :dropped(punctuation) | :kept(punctuation) {
      add_after(edit text, punctuation, word)
    } else {
      proof typed.counts_add_up(text, word.text)
      text.add(if word.gap == :space { " " } else { ", " })
      text.add(word.text)
    }
  }

  text
}

fn add_after(edit text: Text, punctuation: Punctuation, word: Word) {
  proved require if punctuation is :dash(dash) { typed.is_wordless(dash) }
  claim every each: Text {
    typed.count(text, each) == typed.count(old text, each) + typed.count(word.text, each)
  }

  proof typed.counts_add_up(text, word.text)
  match punctuation {
    :dash(dash) => {
      proof typed.counts_add_up_around(text, dash, word.text)
      text.add(" {dash} ")
    }
    :tight_comma => text.add(",")
    :comma => text.add(", ")
  }

  text.add(word.text)
}

// Leaves out case, accents, periods, parentheses and soft hyphens, and writes every kind of dash as
// a hyphen.
pub fn key_of(word: Str) -> Text {
  var key = ""
  for c in unicode.fold_full(unicode.nfkd(word)).chars {
    match c {
      '.' | '(' | ')' | '\u{ad}' | '\u{300}'..='\u{36f}' => {}
      '\u{2010}'..='\u{2015}' | '\u{2212}' => key.push('-')
      else => key.push_char(c)
    }
  }

  key
}

// The words' keys, with nothing between them.
pub fn keys_of(words: [Word]) -> Text { words.map(word => word.key).join("") }

// For a rule that can't use a word's key, because its case or its periods matter.
pub fn without_soft_hyphens(word: Str) -> Text { word.replace("\u{ad}", "") }

// A line break or a control character would make a label's size differ from what was measured.
pub fn is_printable(text: Str) -> Bool {
  claim result == every c in text.chars { not c.is_unsafe_to_print() }

  for c in text.chars {
    invariant every each in text.chars {
      not each.is_unsafe_to_print() or _rest.chars.remaining().has(each)
    }

    invariant every each in _rest.chars { text.chars.remaining().has(each) }

    if c.is_unsafe_to_print() { return false }
  }

  true
}

// Digits of any script count, and so do characters such as ½.
fn is_digit(c: Char) -> Bool {
  claim result == typed.is_numeral(c)

  unicode.category(c) is :decimal_number | :letter_number | :other_number
}

pub fn has_digit(text: Str) -> Bool {
  claim result == typed.has_numeral(text)

  for c in text.chars {
    if is_digit(c) { return true }
  }

  false
}

pub fn Word.digit_count(self) -> Size { @text.char_list().count(c => is_digit(c)) }

pub fn Word.begins_with_digit(self) -> Bool {
  @text.chars.first_where(c => c != '\u{ad}') is some(first) and is_digit(first)
}

// A lone Latin letter counts, since it does a number's job in "Flat B" or "Block C".
pub fn Word.is_number(self) -> Bool { has_digit(@text) or @is_lone_latin_letter() }

pub fn Word.has_digit_or_at_sign(self) -> Bool { has_digit(@text) or @text.has('@') }

pub fn has_number(text: Str) -> Bool {
  claim result == typed.has_number(text)

  if has_digit(text) { return true }
  all = split_at_separators(text)
  proof each_word_is_found(text, all)
  all.any(word => word.is_lettered())
}

proof fn each_word_is_found(text: Str, all: [Word]) {
  require all.map(each => utf8_chars(each.text)) == typed.words_of(text)
  claim every word: Text {
    if typed.words_of(text).has(utf8_chars(word)) {
      any each in all { each.text == word }
    }
  } by {
    prove every each in all {
      if utf8_chars(each.text) == utf8_chars(word) { each.text == word }
    } by {
      utf8_back(each.text, word)
    }
  }
}

fn Word.is_lettered(self) -> Bool {
  claim result == typed.is_lettered(@text)

  is_one_letter(@key) or has_joined_letter(@text) or is_roman_numeral(@text)
}

// Returns true if a word of a plain line could be some of a postal code or of a house's number.
// It's split again because it may have a comma on it, as "C," has.
pub fn may_be_number(text: Str) -> Bool {
  claim result == typed.may_be_number(text)

  if has_digit(text) { return true }
  all = split_at_separators(text)
  proof each_word_is_found(text, all)
  all.any(word => is_one_letter(word.key) or is_roman_numeral(word.text))
}

// Case matters here, since "Vi" and "Xi" are names.
pub fn is_roman_numeral(word: Str) -> Bool {
  visible = without_soft_hyphens(word)
  numeral = visible.trim_chars(ascii_set(".()"))
  not numeral.is_empty() and numeral.bytes.all(byte => byte is 'I' | 'V' | 'X')
}

const letter_joiners = ascii_set("-/:")

// A sign makes letters a number in "Block-C", "Apt.B" and "#PH", but "e.V." is only initials.
pub fn has_joined_letter(word: Str) -> Bool {
  key = key_of(word)
  if key.has('#') { return true }
  if key.find_in(letter_joiners) is not none {
    return key.split_in(letter_joiners).any(piece => is_one_letter(piece))
  }

  pieces = word.split('.').map(piece => key_of(piece)).filter(piece => not piece.is_empty())
  pieces.last() is some(last)
    and is_one_letter(last)
    and pieces.any(piece => not is_one_letter(piece))
}

// Latin, Greek, Cyrillic, Hebrew and Arabic letters all number buildings, as in "корпус Б". They
// take at most two bytes, unlike a character such as 王, which is a whole word.
fn is_one_letter(key: Str) -> Bool {
  claim result == typed.is_one_letter(key)

  key.char_list() is [c] and c.utf8_size() <= 2 and unicode.is_letter(c)
}

// Its key is one of a to z. Reading only takes those for some of a number, so "5 Б" isn't a house
// number, though `is_one_letter` keeps that "Б" on a label.
pub fn Word.is_lone_latin_letter(self) -> Bool { @key.size == 1 and @key[0].is_letter() }

// A sign that may stand between two halves of a number, as in "12 - 14" or "5 / 3".
pub fn Word.is_joiner(self) -> Bool { @key == "-" or @key == "/" }

// Returns true if the words have no letter or digit, as when "-" stands for an empty cell.
pub fn are_signs(words: [Word]) -> Bool { words.all(word => word.is_sign()) }

fn Word.is_sign(self) -> Bool {
  not @text.chars.any(c => unicode.is_letter(c) or is_digit(c))
}

pub fn trim_signs(words: [Word]) -> [Word] {
  from = words.find_where(word => not word.is_sign()) else words.size
  last = words[from..].find_last_where(word => not word.is_sign()) else -1
  words[from..from + last + 1]
}

// Returns the place of the next word after `from` that follows a break, or the end.
pub fn next_break(words: [Word], from: Size) -> Size {
  claim result > from

  var to = from + 1
  while words.get(to)?.gap == :space { to += 1 }
  to
}

// Returns the words before the next line break.
pub fn first_line(words: [Word]) -> [Word] {
  words[..(words[1..].find_where(word => word.gap == :line) else (words.size - 1)) + 1]
}
