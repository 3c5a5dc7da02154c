// Defines what every record promises about the words that it was read from. None of this is built.

import ./address { Address }
import ./names
import ./template { Country }
import ./words { Word }

// The record has each word as often as the paste does, but for up to four names of its country. If
// no name was taken out, it's flagged as a guess, unless the caller gave the country.
pub spec fn is_faithful(record: Address, pasted: [Word], country: Country, is_given: Bool) -> Bool {
  opaque

  record.country == country.code and record.flags_leftovers() and any taken: List<List<Word>> {
    taken.size <= 4
      and (taken.size > 0 or is_given or record.flags.has(:guessed_country))
      and (every name in taken { country.is_called(name) })
      and every word: Text {
        address.count(record.parts, word) + names.count(taken, word) == words.count(pasted, word)
      }
  }
}

// This offers the prover a list of the names that were taken out.
pub proof fn is_faithful_without(
  record: Address,
  pasted: [Word],
  country: Country,
  is_given: Bool,
  taken: [List<Word>],
) {
  require record.country == country.code, record.flags_leftovers()
  require taken.size <= 4, every name in taken { country.is_called(name) }
  require taken.size > 0 or is_given or record.flags.has(:guessed_country)
  require every word: Text {
    address.count(record.parts, word) + names.count(taken, word) == words.count(pasted, word)
  }

  claim is_faithful(record, pasted, country, is_given)
}
