// Looks for a template's names and keywords among pasted words.

import ./words { Word }

// Words to look for, such as "PO Box". One that's written with a hyphen first, as in "-straße",
// matches the end of a word.
pub type Phrase { own: List<Word>, pub readonly is_ending: Bool } where own.size > 0

// Returns none if the text has nothing to look for, or is an ending of several words.
pub fn Phrase.parse(text: Str) -> Phrase? {
  own = words.split(text.trim_prefix("-"))
  is_ending = text.starts_with("-")
  if own.is_empty() or own.any(word => word.key.is_empty()) { return none }
  if is_ending and own.size > 1 { return none }
  Phrase { own, is_ending }
}

pub fn Phrase.word_count(self) -> Size { @own.size }

pub fn Phrase.last_key(self) -> Str { @own[@own.size - 1].key }

// These words are the whole phrase, however they were typed.
pub spec fn Phrase.is_spelled_by(self, pasted: [Word]) -> Bool {
  pasted.size == @own.size and every at, word in @own { pasted[at].key == word.key }
}

pub fn Phrase.is_all_of(self, pasted: [Word]) -> Bool {
  claim result == @is_spelled_by(pasted)

  if pasted.size != @own.size { return false }
  for at, word in @own {
    if pasted[at].key != word.key { return false }
  }

  true
}

// Returns true if `pasted` begins with the phrase. It only continues past a break where it has one
// itself, as "Korea, Republic of" does.
pub fn Phrase.begins(self, pasted: [Word]) -> Bool {
  claim if result {
    @own.size <= pasted.size and (@is_ending or @is_spelled_by(pasted[..@own.size]))
  }

  if pasted.size < @own.size { return false }
  if @is_ending { return pasted[0].key.ends_with(@own[0].key) }
  for at, word in @own {
    if pasted[at].key != word.key or Int(pasted[at].gap) > Int(word.gap) { return false }
  }

  true
}

// Returns how many bytes of a word come before this ending.
pub fn Phrase.stem_size(self, word: Str) -> Size? {
  ending = @own[0].key
  var stem = word, key_size = 0
  while key_size < ending.size { key_size += words.key_of("{try stem.next_back()}").size }
  if words.key_of(word[stem.size..]) == ending { stem.size } else { none }
}

// Returns the number of words in the longest phrase that `pasted` begins with, or 0.
pub fn match_at_start(phrases: [Phrase], pasted: [Word]) -> Size {
  claim result <= pasted.size
    and (result == 0
      or any phrase in phrases { phrase.is_ending or phrase.is_spelled_by(pasted[..result]) })

  var longest: Size = 0
  for phrase in phrases {
    if phrase.begins(pasted) { longest = max(longest, phrase.word_count()) }
  }

  longest
}

// Returns the number of words in the longest phrase that `pasted` ends with, or 0.
pub fn match_at_end(phrases: [Phrase], pasted: [Word]) -> Size {
  claim result <= pasted.size
    and (result == 0 or any phrase in phrases {
      phrase.is_ending or phrase.is_spelled_by(pasted[pasted.size - result..])
    })

  var longest: Size = 0
  for phrase in phrases {
    if phrase.begins(pasted.last_items(phrase.word_count())) {
      longest = max(longest, phrase.word_count())
    }
  }

  longest
}
