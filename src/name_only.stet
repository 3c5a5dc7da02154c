// Finds the name of a country that has no template. `known` is every country that has one.

import ./names
import ./phone
import ./phrase { Phrase }
import ./reading { Span }
import ./template { Country, Template }
import ./words { Word }

// A country whose addresses are printed as they were pasted. Its fields are like a template's.
pub data NameOnlyCountry { code: Text, name: Text, aliases: List<Text> = [] }

// With no lines, a template gives each part a line of its own, and shortens or gives up nothing.
pub fn NameOnlyCountry.as_template(self) -> Template {
  Template { code: @code, name: @name, aliases: @aliases, lines: [] }
}

// The name-only countries. There may be hundreds, so they're looked up by their names' last words.
pub type Directory { pub readonly countries: List<Country>, by_last_key: Map<Text, List<Size>> }
  claim every index, country in @countries {
    every name in country.names { is_indexed(@by_last_key, name, index) }
  }

spec fn is_indexed(by_last_key: Map<Text, List<Size>>, name: Phrase, index: Int) -> Bool {
  by_last_key.get(name.last_key()) is some(listed) and any each in listed { each == index }
}

pub fn Directory.new(take countries: List<Country>) -> Directory {
  claim identical(result.countries, old countries)

  var by_last_key = Map<Text, List<Size>>()
  for index, country in countries {
    for name in country.names {
      by_last_key.get_or_insert(name.last_key(), []).push_unique(index)
    }
  }

  Directory { countries, by_last_key }
}

// Returns true if the words are the name of one of the countries, other than the one with this
// code.
pub fn Directory.has_other_named(self, name: [Word], code: Str) -> Bool {
  claim result
    or every country in @countries { country.code == code or not country.is_called(name) }

  last = name.last() else return false
  listed = @by_last_key.get(last.key) else return false
  listed.any(index => @countries[index].code != code and @countries[index].has_name(name))
}

// Words at or near a paste's end that spell the name of the directory's countries[index].
pub data FinalName {
  index: Size,
  span: Span,
  // There's more after the name than phone numbers and signs.
  is_followed: Bool,
  // With the digits after it, the name has a phone number's form, as "Brasil 01304-001" has.
  leads_phone: Bool,
}

// Signs after the name are passed over.
pub fn FinalName.stands_alone(self, pasted: [Word]) -> Bool {
  later = pasted[@span.to..]
  size = later.find_where(word => word.gap != :space) else later.size
  pasted[@span.from].gap != :space and words.are_signs(later[..size])
}

pub spec fn Directory.is_named_by(self, name: FinalName, pasted: [Word]) -> Bool {
  name.index < @countries.size and names.is_name(pasted, name.span, @countries[name.index])
}

// Returns the last name that's in a place where one counts. If the caller has `given` the index of
// a country, it has to be one of that country's. A name that leads a phone number gives way to any
// earlier one, since it may just say whose number that is.
pub fn Directory.find(self, pasted: [Word], known: [Country], given: Size? = none) -> FinalName? {
  claim if result is some(found) {
    @is_named_by(found, pasted) and (given is none or given == found.index)
  }

  in_phone = phone.marks(pasted, known)
  var is_followed = false, last_resort: FinalName? = none
  for at, word in reverse pasted {
    if @longest_at_end(pasted[..at + 1], is_followed, in_phone[at]) is some(found)
        and (given is none or given == found.index)
        and is_in_place(pasted, found)
        and not is_listed(pasted, found.span, known, is_given: given is not none) {
      if not found.leads_phone { return found }
      last_resort = found
    }

    if in_phone[at] or words.are_signs(pasted[at..at + 1]) { continue }
    if not word.has_digit_or_at_sign() { break }
    is_followed = true
  }

  last_resort
}

fn Directory.longest_at_end(
  self,
  pasted: [Word],
  is_followed: Bool,
  leads_phone: Bool,
) -> FinalName? {
  claim if result is some(found) { @is_named_by(found, pasted) }

  var longest: FinalName? = none
  for index in try @by_last_key.get((try pasted.last()).key) {
    size = phrase.match_at_end(@countries[index].names, pasted)
    if size > (longest?.span.size() else 0) {
      span = Span { from: pasted.size - size, to: pasted.size }
      longest = FinalName { index, span, is_followed: is_followed or leads_phone, leads_phone }
    }
  }

  longest
}

// A name has to follow a separator, unless it's at the end and there's a digit since the last one.
// That tells "00184 Roma Italy" from "c/o Michael Jordan".
fn is_in_place(pasted: [Word], name: FinalName) -> Bool {
  from = name.span.from
  start = pasted[..from + 1].find_last_where(word => word.gap != :space) else 0
  start == from
    or (not name.is_followed and pasted[start..from].any(word => words.has_digit(word.text)))
}

// Returns true if a template has the name as a place, or at the end of a place or of its own name.
// Giving the country settles what "Georgia" is, but "New Mexico" is still a longer name.
fn is_listed(pasted: [Word], name: Span, known: [Country], is_given: Bool) -> Bool {
  before = pasted[..name.to]
  place_size = names.longest_place(known, before)
  place_size > name.size()
    or (place_size == name.size() and not is_given)
    or known.any(country => phrase.match_at_end(country.names, before) >= name.size())
}
