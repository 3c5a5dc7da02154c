// What stands between two words. A `Gap` says whether they're divided, and a `Separator` what was
// typed there and whether it's printed. separators.stet has the rules that decide those.

import ./typed

// How strongly a word is divided from the one before it. A later case is a stronger break.
pub type Gap = space | comma | line

pub fn Gap.at_least(self, other: Gap) -> Gap {
  if Int(other) > Int(self) { other } else { self }
}

// Returns the gap that a character makes, or none if it's part of a word.
pub fn gap_made_by(c: Char) -> Gap? {
  claim (result is not none) == typed.is_separator(Int(c))

  match c {
    '\n' | '\r' | '\u{b}' | '\u{c}' | '\u{85}' | '\u{2028}' | '\u{2029}' => :line
    // A tab separates the cells of a row that was copied from a spreadsheet.
    ',' | ';' | '\t' | '|' | '•' | '，' | '、' | '،' => :comma
    // A paste has lost its zero-width spaces by now, but a stored record's text may have one. There
    // it sets the C of "Block C" apart, so that the detail isn't given up.
    '\u{200b}' | '\u{feff}' => :space
    else => if c.is_space() or c.is_unsafe_to_print() { :space } else { none }
  }
}

// A comma or a dash, which may be between two parts or inside one.
pub type Punctuation =
  // A dash between spaces.
  | dash(Text)
  // A comma with no space, as in "14,5".
  | tight_comma
  // Any other single comma.
  | comma

// What was typed between a word and the one before it, where some rule needs to know.
pub type Separator =
  | space
  | tabs
  // Punctuation that isn't printed.
  | dropped(Punctuation)
  // Punctuation that divides nothing after all, and so is printed.
  | kept(Punctuation)
  // Just a space, but the word is itself a dash between two numbers. Those may be halves of one or
  // belong to two parts, which only a reading can tell.
  | inner_dash
  | other

// `made` is the gap that `c` makes.
pub fn Separator.followed_by(self, c: Char, made: Gap) -> Separator {
  match self {
    :space | :tabs if c == '\t' => :tabs
    :space | :tabs if made == :space => self
    :space if c is ',' | '，' | '、' | '،' => :dropped(:comma)
    :dropped(:tight_comma | :comma) if made == :space => :dropped(:comma)
    else => :other
  }
}
