// Reads a paste with its phone numbers set aside, so that no rule takes one for a postal code or a
// street, and then adds them to each candidate. `known` is every country that has a template.

import ./candidates { Candidate, Hint, are_faithful }
import ./dialing
import ./phone
import ./refusal { Refusal }
import ./template { Country }
import ./words { Word }

// Reads the paste without the numbers that can only be phone numbers, and then adds them.
pub fn read(pasted: [Word], known: [Country], hint: Hint) -> List<Candidate> fails Refusal {
  claim if succeeds { are_faithful(result, pasted, known, hint) }

  numbers = phone.find(pasted, 0, known)
  if numbers.is_empty() { return candidates.find(pasted, known, hint) }

  sure = numbers.filter(number => dialing.is_sure(number.text))
  with_phones(with_late_phones_aside(phone.without(pasted, sure), known, hint), sure)
}

// One more try for each number would take quadratic time on a paste that's full of them.
const max_phone_tries = 4

// Reads the paste without the phone numbers that follow its postal code and city, and then adds
// them. Only a reading shows which those are, so all are taken out at first, and the earlier ones
// put back.
fn with_late_phones_aside(pasted: [Word], known: [Country], hint: Hint) -> List<Candidate>
    fails Refusal {
  claim if succeeds { are_faithful(result, pasted, known, hint) }

  var start: Size = 0
  for _ in 0..max_phone_tries {
    phones = phone.find(pasted, start, known)
    first = phones.first() else break
    found = with_early_phones_aside(phone.without(pasted, phones), known, hint) catch :empty { [] }

    match found.filter_map(each => each.locality_end).max() {
      some(end) if end <= first.index => return with_phones(found, phones)
      some(end) => start = pasted.partition_point(word => word.index < end)
      // What's missing may be in the first, as in "Ava 65608 1234".
      none => start = first.span.from + 1
    }
  }

  with_early_phones_aside(pasted, known, hint)
}

// Does the same for the numbers that come before the city, if the rest has a street and a house
// number. Here it's the later ones that are put back, if they could be some of the locality.
fn with_early_phones_aside(pasted: [Word], known: [Country], hint: Hint) -> List<Candidate>
    fails Refusal {
  claim if succeeds { are_faithful(result, pasted, known, hint) }

  var phones = phone.find(pasted, 0, known)
  for _ in 0..max_phone_tries {
    last = phones.last() else break
    rest = phone.without(pasted, phones)
    found = candidates.find(rest, known, hint) catch :empty { [] }

    // What's missing may be in the last, as in "Ava 65608 1234".
    if found.all(each => each.locality_end is none)
        and candidates.find(pasted, known, hint).any(each => each.ends_in(last)) {
      _ = phones.pop()
      continue
    }

    start = found.filter_map(each => each.city_start).max() else break
    if phones.any(each => each.may_be_locality(start)) {
      phones = phone.except(phones, each => each.may_be_locality(start))
    } else if phones[0].index > start or found.any(each => each.has_numbered_street()) {
      spec plain = found
      whole = with_phones(found, phones)
      proof stay_faithful(whole, plain, phones, pasted, rest, known, hint)
      return whole
    } else if phones.any(each => each.may_be_houses()) {
      phones = phone.except(phones, each => each.may_be_houses())
    } else {
      break
    }
  }

  candidates.find(pasted, known, hint)
}

fn with_phones(take found: List<Candidate>, phones: [phone.Phone]) -> List<Candidate> {
  claim every each in result {
    any plain in old found { phone.adds_only(each.address, plain.address, phones) }
  }

  for edit each in found {
    phone.add_to(edit each.address, each.starts, each.address_end(), phones)
    each.starts = (each.starts + phones.map(added => added.index)).sorted()
  }

  found
}

proof fn stay_faithful(
  whole: [Candidate],
  plain: [Candidate],
  phones: [phone.Phone],
  pasted: [Word],
  rest: [Word],
  known: [Country],
  hint: Hint,
) {
  require are_faithful(plain, rest, known, hint)
  require every each in whole {
    any other in plain { phone.adds_only(each.address, other.address, phones) }
  }

  require every word: Text {
    words.count(rest, word) + phone.count(phones, word) == words.count(pasted, word)
  }

  claim are_faithful(whole, pasted, known, hint)
}
