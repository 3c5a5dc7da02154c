// Reads a paste for a name-only country, whose lines are kept as they were pasted.

import ./address { Address, Field, Part }
import ./dialing { Setting }
import ./faithful { is_faithful }
import ./gaps { Gap }
import ./name_only { Directory, FinalName }
import ./names
import ./phone { PhoneLike }
import ./refusal { Refusal }
import ./separators
import ./template { Country }
import ./words { Word }

pub spec fn is_plain(record: Address) -> Bool {
  record.flags.has(:as_pasted)
    and address.are_plain(record.parts)
    and any part in record.parts { part.field != :phone }
}

// Whether an address ends with its country's name, which decides what becomes of the numbers after
// it. With no name, a doubtful one is as likely to be the postal code, so it's a plain line.
table Ending | is_below: Bool | if_doubtful: Field {
  named      | true           | :unclassified
  unnamed    | false          | :plain_line
}

pub fn read_named(pasted: [Word], name: FinalName, country: Country, known: [Country]) -> Address
    fails Refusal {
  proved require names.is_name(pasted, name.span, country)
  claim if succeeds {
    is_faithful(result, pasted, country, false) and is_plain(result)
  }

  span = name.span
  is_alone = name.stands_alone(pasted)

  // The name's own gap stays in its place, so that its line isn't divided.
  rest = if is_alone {
    names.without(pasted, span, leaving: pasted[span.from].gap)
  } else {
    copy pasted
  }

  start = if is_alone or leads_left_off_number(pasted, name, known) { span.from } else { span.to }
  var record = record_of(rest, span.from, start, :named, country, known)
  if name.is_followed or not is_alone { record.flags.push(:guessed_country) }
  proof if is_alone {
    faithful.is_faithful_without(record, pasted, country, false, [pasted[span.from..span.to]])
  } else {
    faithful.is_faithful_without(record, pasted, country, false, [])
  }

  record
}

// Reads a paste that the caller says is for the directory's countries[index].
pub fn read_as(pasted: [Word], name_only: Directory, index: Size, known: [Country]) -> Address
    fails Refusal {
  claim if succeeds {
    is_faithful(result, pasted, name_only.countries[index], true) and is_plain(result)
  }

  country = name_only.countries[index]
  if name_only.find(pasted, known, given: index) is some(name) {
    return read_named(pasted, name, country, known)
  }

  // A final phone number mustn't change the other parts.
  end = address_end(pasted, known)
  record = record_of(pasted, end, end, :unnamed, country, known)
  proof faithful.is_faithful_without(record, pasted, country, true, [])
  record
}

// The address is the words before `end`, and only its sure numbers are set aside. From `start` on,
// everything with a phone number's form is.
fn record_of(
  pasted: [Word],
  end: Size,
  start: Size,
  ending: Ending,
  country: Country,
  known: [Country],
) -> Address fails Refusal {
  proved require end <= start
  claim if succeeds {
    result.country == country.code and result.flags_leftovers() and is_plain(result)
  }

  claim if succeeds {
    every word: Text {
      address.count(result.parts, word) == words.count(pasted, word)
    }
  }

  above = phone.only_sure(phone.find(pasted[..end], 0, known))
  below = phone.find(pasted, start, known)
  parts = parts_of(pasted, above + below, ending, weakest_cut(pasted[..end], above), known)
  if parts.all(part => part.field == :phone) { fail Refusal.empty }

  var flags = address.unclassified_flags(parts)
  flags.push(:as_pasted)
  Address { country: country.code, parts, flags }
}

// This tells "Italy +39 06 1234567", which is left off, from "Brasil 01304-001".
fn leads_left_off_number(pasted: [Word], name: FinalName, known: [Country]) -> Bool {
  name.leads_phone
    and phone.find(pasted, name.span.from, known).first() is some(number)
    and dialing.is_left_off(number.text, Setting { is_below: true })
}

// Returns where any phone numbers and signs at the paste's end begin.
fn address_end(pasted: [Word], known: [Country]) -> Size {
  in_phone = phone.marks(pasted, known)
  var end = pasted.size
  while end > 0 and (in_phone[end - 1] or words.are_signs(pasted[end - 1..end])) { end -= 1 }
  end
}

// An address that was pasted on one line, but for its phone numbers, is cut at every separator.
fn weakest_cut(before_name: [Word], numbers: [PhoneLike]) -> Gap {
  proved require phone.are_from(numbers, before_name)

  rest = phone.without(before_name, numbers)
  if rest.find_last_where(word => word.gap == :line) is some(at) and at > 0 {
    :line
  } else {
    :comma
  }
}

// A phone number divides its line, since the words have to keep their order.
fn parts_of(
  pasted: [Word],
  numbers: [PhoneLike],
  ending: Ending,
  cut: Gap,
  known: [Country],
) -> List<Part> {
  proved require phone.are_from(numbers, pasted)
  claim every part in result {
    part.field is :plain_line | :phone or part.field == ending.if_doubtful
  }

  claim every word: Text { address.count(result, word) == words.count(pasted, word) }

  rest = separators.rejoined(phone.without(pasted, numbers), known, has_template: false)
  var parts = List<Part>(), from: Size = 0
  for at, number in numbers {
    invariant every part in parts {
      part.field is :plain_line | :phone or part.field == ending.if_doubtful
    }

    invariant every word: Text {
      address.count(parts, word)
        == words.count(rest[..from], word) + phone.count(numbers[..at], word)
    }

    to = from + rest[from..].partition_point(word => word.index < number.index)
    parts.append(plain_lines(rest[from..to], cut))
    parts.push(number.to_part(Setting { is_below: ending.is_below }, ending.if_doubtful))
    from = to
  }

  parts + plain_lines(rest[from..], cut)
}

fn plain_lines(pasted: [Word], cut: Gap) -> List<Part> {
  claim every part in result { part.field == :plain_line }
  claim every word: Text { address.count(result, word) == words.count(pasted, word) }

  var parts = List<Part>(), from = 0
  for to in 1..pasted.size + 1 {
    invariant 0 <= from < to and (to <= pasted.size or from == pasted.size)
    invariant every word: Text {
      address.count(parts, word) == words.count(pasted[..from], word)
    }

    if pasted.get(to) is some(next) and Int(next.gap) < Int(cut) { continue }
    parts.push(Part { field: :plain_line, text: words.join(pasted[from..to]) })
    from = to
  }

  parts
}
