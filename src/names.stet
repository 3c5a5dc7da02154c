// Finds a country's names in a paste. `known` is every country that has a template.

import ./address { Field }
import ./gaps { Gap }
import ./phrase
import ./reader
import ./reading { Reading, Span }
import ./template { Country }
import ./words { Word }

pub spec fn is_name(pasted: [Word], span: Span, country: Country) -> Bool {
  span.from <= span.to <= pasted.size and country.is_called(pasted[span.from..span.to])
}

pub spec fn is_name_or_two(pasted: [Word], span: Span, country: Country) -> Bool {
  is_name(pasted, span, country) or any middle: Size {
    is_name(pasted, Span { ..span, to: middle }, country)
      and is_name(pasted, Span { ..span, from: middle }, country)
  }
}

// How often a word is in these names.
pub spec fn count(names: [List<Word>], word: Str) -> Int {
  names.sum(name => words.count(name, word))
}

// `rest` has the paste's words, except for at least one of the country's names, and up to `most`.
pub spec fn lacks_names(rest: [Word], pasted: [Word], country: Country, most: Int) -> Bool {
  opaque

  any names: List<List<Word>> {
    1 <= names.size <= most and lacks(rest, pasted, country, names)
  }
}

pub spec fn lacks(rest: [Word], pasted: [Word], country: Country, names: [List<Word>]) -> Bool {
  (every name in names { country.is_called(name) }) and every word: Text {
    words.count(rest, word) + count(names, word) == words.count(pasted, word)
  }
}

// Returns the last name that's just before a break, which rules out "Lebanon Road".
pub fn last_before_break(pasted: [Word], country: Country) -> Span? {
  claim if result is some(span) { is_name(pasted, span, country) }

  for last in reverse 0..pasted.size {
    to = last + 1
    if pasted.get(to)?.gap == :space { continue }
    size = phrase.match_at_end(country.names, pasted[..to])
    if size > 0 { return Span { from: to - size, to } }
  }

  none
}

// Returns the last name that's between a break and something with the postal code's shape.
pub fn last_before_code(pasted: [Word], country: Country) -> Span? {
  claim if result is some(span) { is_name(pasted, span, country) }

  for from, word in reverse pasted {
    if word.gap == :space { continue }
    to = from + phrase.match_at_start(country.names, pasted[from..])
    if to > from and country.postal_code_size(pasted[to..]) is not none { return Span { from, to } }
  }

  none
}

// Returns the words that may stand for the country: first the name with another that's alone just
// before it, as in "England, UK", and then the name by itself.
pub fn with_any_extra(
  pasted: [Word],
  name: Span,
  country: Country,
  known: [Country],
) -> List<Span> {
  claim if is_name(pasted, name, country) {
    every span in result { is_name_or_two(pasted, span, country) }
  }

  before = pasted[..name.from]
  size = phrase.match_at_end(country.names, before)
  both = Span { ..name, from: name.from - size }
  is_alone = pasted[both.from].gap != :space and pasted[name.from].gap != :space
  if is_alone and size > 0 and size > longest_place(known, before) { [both, name] } else { [name] }
}

// Returns the number of words in the longest name of a city or region that `pasted` ends with.
pub fn longest_place(countries: [Country], pasted: [Word]) -> Size {
  var longest: Size = 0
  for country in countries {
    for field in [Field.city, :region] {
      longest = max(longest, phrase.match_at_end(country.keywords(field), pasted))
    }
  }

  longest
}

// Returns the paste without the name, and with a gap of at least `leaving` in its place.
pub fn without(pasted: [Word], name: Span, leaving: Gap) -> List<Word> {
  claim if name.from <= name.to {
    every word: Text {
      words.count(result, word) + name.count(pasted, word) == words.count(pasted, word)
    }
  }

  var rest = pasted[..name.from] + pasted[name.to..]
  if name.from < rest.size { rest[name.from].gap = rest[name.from].gap.at_least(leaving) }
  rest
}

// Takes out the name, and the country's name before its postal code too, if that's earlier. Returns
// the rest, and where in it `name` was.
pub fn without_both(
  pasted: [Word],
  name: Span,
  country: Country,
  known: [Country],
) -> (List<Word>, Size) {
  proved require is_name_or_two(pasted, name, country)
  claim lacks_names(result.0, pasted, country, 4)

  rest = without(pasted, name, leaving: :line)
  proof span_is_lacking(rest, pasted, name, country)
  if last_before_code(rest[..name.from], country) is some(earlier)
      and without_before_code(rest, earlier, country, known) is some(shorter) {
    proof lacks_add_up(shorter, rest, pasted, country)
    at = name.from - (rest.size - shorter.size)
    return (shorter, at)
  }

  (rest, name.from)
}

// Takes out a name that `last_before_code` found. Returns none if it may be a place's, or unless
// the rest has a city, and has its postal code where the name was.
pub fn without_before_code(
  pasted: [Word],
  name: Span,
  country: Country,
  known: [Country],
) -> List<Word>? {
  proved require is_name(pasted, name, country)
  claim if result is some(shorter) { lacks_names(shorter, pasted, country, 2) }

  if longest_place(known, pasted[..name.to]) >= name.size() { return none }

  for span in with_any_extra(pasted, name, country, known) {
    rest = without(pasted, span, leaving: :line)
    proof span_is_lacking(rest, pasted, span, country)
    found = reader.read_words(rest, country)
    is_whole = has_locality_at(found, span.from, known)

    // "Paris, France 75002" means "Paris 75002", where only the space shows that Paris is the city.
    // A code with a break of its own is only joined to a leftover, and only for want of a city.
    if pasted[span.to].gap == :space or (not is_whole and found.has_leftover_before(span.from)) {
      var joined = rest
      joined[span.from].gap = :space
      if has_locality_at(reader.read_words(joined, country), span.from, known) { return joined }
    }

    if is_whole { return rest }
  }

  none
}

// Returns true if the reading has a city, and a postal code that begins at `at`.
fn has_locality_at(found: Reading, at: Size, known: [Country]) -> Bool {
  city = found.span_of(:city) else return false
  if found.span_of(:postal_code)?.from != at { return false }

  // In "Lee, Jordan, 12345 Elm St, Ava, MO 65608", a street only looks like a code and its city.
  later = found.words[city.to..]
  city.from < at or known.all(other => reader.postal_code_candidates(later, other).is_empty())
}

// Returns true if `later` is just another country's region, or has one before its postal code.
pub fn has_other_locality(later: [Word], country: Country, known: [Country]) -> Bool {
  for other in known {
    if other.code == country.code or not other.has(:region) { continue }
    if 0 < later.size and phrase.match_at_end(other.keywords(:region), later) == later.size {
      return true
    }

    for code in reader.postal_code_candidates(later, other) {
      if phrase.match_at_end(other.keywords(:region), later[..code.from]) > 0 { return true }
    }
  }

  false
}

// Returns true if `later` begins with another country's region and postal code.
pub fn begins_with_other_locality(later: [Word], country: Country, known: [Country]) -> Bool {
  known.any(other => {
    size = phrase.match_at_start(other.keywords(:region), later)
    other.code != country.code and size > 0 and other.postal_code_size(later[size..]) is not none
  })
}

// Returns true if the postal code and the city could be a house number and a street, and what
// follows them could end another country's address.
pub fn may_end_elsewhere(found: Reading, known: [Country]) -> Bool {
  city = found.span_of(:city) else return false
  if city.from < found.anchor.to { return false }
  later = found.words[city.to..]
  known.any(
    other => other.code != found.country.code
      and (phrase.match_at_end(other.keywords(:region), later) > 0
        or not reader.postal_code_candidates(later, other).is_empty())
  )
}

proof fn span_is_lacking(rest: [Word], pasted: [Word], span: Span, country: Country) {
  require is_name_or_two(pasted, span, country), pasted.size <= 1 << 48
  require every word: Text {
    words.count(rest, word) + span.count(pasted, word) == words.count(pasted, word)
  }

  claim lacks_names(rest, pasted, country, 2)

  prove if is_name(pasted, span, country) {
    lacks(rest, pasted, country, [pasted[span.from..span.to]])
  }

  prove every middle: Size {
    if is_name(pasted, Span { ..span, to: middle }, country)
        and is_name(pasted, Span { ..span, from: middle }, country) {
      lacks_names(rest, pasted, country, 2)
    }
  } by {
    prove lacks(rest, pasted, country, [pasted[span.from..middle], pasted[middle..span.to]])
  }
}

proof fn lacks_add_up(shorter: [Word], rest: [Word], pasted: [Word], country: Country) {
  require lacks_names(shorter, rest, country, 2), lacks_names(rest, pasted, country, 2)
  claim lacks_names(shorter, pasted, country, 4)

  prove every first: List<List<Word>> {
    if 1 <= first.size <= 2 and lacks(rest, pasted, country, first) {
      lacks_names(shorter, pasted, country, 4)
    }
  } by {
    prove every second: List<List<Word>> {
      if second.size <= 2 and lacks(shorter, rest, country, second) {
        lacks_names(shorter, pasted, country, 4)
      }
    } by {
      prove lacks(shorter, pasted, country, first + second)
    }
  }
}
