// Looks for another country's name where it might mean the destination, which is then only a guess.
// `known` is every country that has a template.

import ./name_only { Directory }
import ./names
import ./template { Country }
import ./words { Word }

// No line is just the name of another of these countries, unless that's a listed place's too.
pub spec fn are_absent(pasted: [Word], code: Str, all: [Country], known: [Country]) -> Bool {
  opaque

  every from, word in pasted {
    if word.gap == :line
        and words.trim_signs(words.first_line(pasted[from..])) returns line
        and names.longest_place(known, line) returns place_size
        and place_size < line.size {
      every country in all { country.code == code or not country.is_called(line) }
    }
  }
}

// Returns true if the name of a country other than `code`'s is alone on a line.
pub fn has_one_alone(pasted: [Word], code: Str, known: [Country], name_only: Directory) -> Bool {
  claim result or are_absent(pasted, code, known + name_only.countries, known)

  for from, word in pasted {
    if word.gap != :line { continue }
    line = words.trim_signs(words.first_line(pasted[from..]))
    is_rival = known.any(country => country.code != code and country.has_name(line))
      or name_only.has_other_named(line, code)
    if is_rival and names.longest_place(known, line) < line.size { return true }
  }

  false
}

// Returns true if such a name is just before what could be its own country's postal code.
pub fn has_one_before_code(pasted: [Word], code: Str, known: [Country]) -> Bool {
  known.any(
    country => country.code != code
      and names.last_before_code(pasted, country) is some(name)
      and names.longest_place(known, pasted[..name.to]) < name.size()
  )
}
