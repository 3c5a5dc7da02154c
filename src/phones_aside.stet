// Reads a paste with its phone numbers set aside, so that no rule takes one for a postal code or a
// street, and then adds them to each candidate. `known` is every country that has a template.
//
// There are three rounds, and each reads what the one before it left: the sure numbers, those after
// the postal code and the city, and those before the city.

import ./candidates { Candidate, Hint, are_faithful }
import ./landmarks { Landmarks }
import ./phone { PhoneLike }
import ./refusal { Refusal }
import ./template { Country }
import ./words { Word }

// Reads the paste without the numbers that are left off anywhere, and then adds them.
pub fn read(pasted: [Word], known: [Country], hint: Hint) -> List<Candidate> fails Refusal {
  claim if succeeds { are_faithful(result, pasted, known, hint) }

  // Most pastes have none, and then needn't be searched again in each round.
  numbers = phone.find(pasted, 0, known)
  if numbers.is_empty() { return candidates.find(pasted, known, hint) }

  sure = phone.only_sure(numbers)
  with_numbers(read_without_late(phone.without(pasted, sure), known, hint), sure)
}

// One more try for each number would take quadratic time on a paste that's full of them.
const max_tries = 4

// Reads the paste without the phone numbers that follow its postal code and city, and then adds
// them. Only a reading shows which those are, so all are taken out at first, and the earlier ones
// put back.
fn read_without_late(pasted: [Word], known: [Country], hint: Hint) -> List<Candidate>
    fails Refusal {
  claim if succeeds { are_faithful(result, pasted, known, hint) }

  var start: Size = 0
  for _ in 0..max_tries {
    numbers = phone.find(pasted, start, known)
    first = numbers.first() else break
    found = read_without_early(phone.without(pasted, numbers), known, hint) catch :empty { [] }

    match found.filter_map(each => each.landmarks.locality_end).max() {
      some(end) if end <= first.index => return with_numbers(found, numbers)
      some(end) => start = pasted.partition_point(word => word.index < end)
      // What's missing may be in the first, as in "Ava 65608 1234".
      none => start = first.span.from + 1
    }
  }

  read_without_early(pasted, known, hint)
}

// Reads the paste without the phone numbers that come before its city, and then adds them. Each try
// puts back those that the address seems to need, until one needs none of those that are left.
fn read_without_early(pasted: [Word], known: [Country], hint: Hint) -> List<Candidate>
    fails Refusal {
  claim if succeeds { are_faithful(result, pasted, known, hint) }

  var numbers = phone.find(pasted, 0, known)
  for _ in 0..max_tries {
    if numbers.is_empty() { break }
    rest = phone.without(pasted, numbers)
    found = candidates.find(rest, known, hint) catch :empty { [] }
    spare = if is_code_in_last(numbers, found, pasted, known, hint) {
      copy numbers[..numbers.size - 1]
    } else {
      not_needed(numbers, found)
    }

    if spare.size == numbers.size {
      spec plain = found
      whole = with_numbers(found, numbers)
      proof stay_faithful(whole, plain, numbers, pasted, rest, known, hint)
      return whole
    }

    numbers = spare
  }

  candidates.find(pasted, known, hint)
}

// Returns true if what was `found` without the numbers has no locality, and the whole paste has its
// postal code in the last of them, as "Ava 65608 1234" does.
fn is_code_in_last(
  numbers: [PhoneLike],
  found: [Candidate],
  pasted: [Word],
  known: [Country],
  hint: Hint,
) -> Bool fails Refusal {
  last = numbers[numbers.size - 1]
  found.all(each => each.landmarks.locality_end is none)
    and candidates.find(pasted, known, hint).any(each => has_code_in(last, each.landmarks))
}

// Where the city comes after the code, a code in a number is only a misreading, with "Tel." for the
// city.
fn has_code_in(number: PhoneLike, marks: Landmarks) -> Bool {
  marks.is_code_last
    and marks.locality_end is some(end)
    and number.index < end <= number.index + number.span.size()
}

// Returns the numbers that may stay aside, given what was `found` without them all. The address may
// need one for its locality, and failing that, for its street.
fn not_needed(numbers: [PhoneLike], found: [Candidate]) -> List<PhoneLike> {
  claim every pasted: List<Word> {
    if phone.are_from(numbers, pasted) { phone.are_from(result, pasted) }
  }

  city = found.filter_map(each => each.landmarks.city_start).max() else return []
  if numbers.any(each => each.may_be_locality(city)) {
    phone.except(numbers, each => each.may_be_locality(city))
  } else if numbers[0].index > city or found.any(each => each.landmarks.has_numbered_street) {
    copy numbers
  } else if numbers.any(each => each.may_be_houses()) {
    phone.except(numbers, each => each.may_be_houses())
  } else {
    []
  }
}

fn with_numbers(take found: List<Candidate>, numbers: [PhoneLike]) -> List<Candidate> {
  claim every each in result {
    any plain in old found { phone.adds_only(each.address, plain.address, numbers) }
  }

  for edit each in found {
    edit marks = each.landmarks
    phone.add_to(edit each.address, marks.part_starts, marks.address_end, numbers)
    marks.part_starts = (marks.part_starts + numbers.map(added => added.index)).sorted()
  }

  found
}

proof fn stay_faithful(
  whole: [Candidate],
  plain: [Candidate],
  numbers: [PhoneLike],
  pasted: [Word],
  rest: [Word],
  known: [Country],
  hint: Hint,
) {
  require are_faithful(plain, rest, known, hint)
  require every each in whole {
    any other in plain { phone.adds_only(each.address, other.address, numbers) }
  }

  require every word: Text {
    words.count(rest, word) + phone.count(numbers, word) == words.count(pasted, word)
  }

  claim are_faithful(whole, pasted, known, hint)
}
