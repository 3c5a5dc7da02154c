// The record that an address is read into.

import ./typed

// What a part of an address is. A template writes one as its name in braces, as in {postal_code}.
pub type Field =
  | recipient
  | care_of
  | organization
  | building
  | street
  | house_number
  | apartment
  | po_box
  | district
  | city
  | region
  | postal_code
  | unclassified
  // A line that's printed as it was pasted, for a country that has no template.
  | plain_line
  // A phone, fax or mobile number, which is kept in the record and never printed.
  | phone

// A template has no place for these, and no keywords.
pub fn Field.is_free_text(self) -> Bool { self is :unclassified | :plain_line | :phone }

// These fields are printed exactly as they are, and on one line.
pub fn Field.is_number(self) -> Bool { self is :house_number | :apartment | :po_box | :postal_code }

pub fn Field.can_abbreviate(self) -> Bool { @is_detail() or self is :street | :city }

// These are the only fields that a template may call optional.
pub fn Field.is_detail(self) -> Bool { self is :organization | :building | :district | :region }

// A part of an address, spelled as it was pasted.
pub data Part { field: Field, text: Text }

// Something in an address that a person should look at.
pub type Flag =
  // This text was kept, but isn't known to be any part of an address.
  | unclassified(Text)
  // The country's addresses usually have this part, and it wasn't found.
  | missing(Field)
  // The paste could be read in another way, which would change this part.
  | guessed(Field)
  // The paste names no country, or what was taken for its name could be part of the address.
  | guessed_country
  // The country has no template, so nothing was checked and the lines are printed as pasted.
  | as_pasted

pub fn unclassified_flags(parts: [Part]) -> List<Flag> {
  claim every text: Text { result.has(:unclassified(text)) == has_leftover(parts, text) }

  parts.filter(part => part.field == :unclassified).map(part => Flag.unclassified(part.text))
}

// `country` is a country's code, and the parts are in the order in which they were pasted.
pub data Address { country: Text, parts: List<Part>, flags: List<Flag> = [] }

pub fn Address.without_phones(self) -> Address {
  Address { country: @country, parts: @parts.filter(part => part.field != :phone), flags: @flags }
}

// How often a word is in these parts.
pub spec fn count(parts: [Part], word: Str) -> Int {
  parts.sum(part => typed.count(part.text, word))
}

// No part has a field that a template could shorten, give up or move.
pub spec fn are_plain(parts: [Part]) -> Bool {
  every part in parts { part.field is :plain_line | :unclassified | :phone }
}

spec fn has_leftover(parts: [Part], text: Str) -> Bool {
  any part in parts { part.field == :unclassified and part.text == text }
}

// The texts that are flagged as unclassified are exactly those of the unclassified parts.
pub spec fn Address.flags_leftovers(self) -> Bool {
  every text: Text {
    @flags.has(:unclassified(text)) == has_leftover(@parts, text)
  }
}

// Returns the text of the first part of that field.
export fn Address.text_of(self, field: Field) -> Text? {
  @parts.first_where(part => part.field == field)?.text
}
