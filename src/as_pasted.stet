// Reads a paste for a name-only country, whose lines are kept as they were pasted.

import ./address { Address, Field, Part }
import ./dialing { Setting }
import ./faithful { is_faithful }
import ./gaps { Gap }
import ./name_only { Directory, FinalName }
import ./names
import ./phone { PhoneLike }
import ./reading { Span }
import ./refusal { Refusal }
import ./separators
import ./template { Country }
import ./words { Word }

pub spec fn is_plain(record: Address) -> Bool {
  record.flags.has(:as_pasted)
    and address.are_plain(record.parts)
    and any part in record.parts { part.field != :phone }
}

const below_name = Setting { is_below: true }

pub fn read_named(pasted: [Word], name: FinalName, country: Country, known: [Country]) -> Address
    fails Refusal {
  proved require names.is_name(pasted, name.span, country)
  claim if succeeds {
    is_faithful(result, pasted, country, false) and is_plain(result)
  }

  span = name.span
  is_alone = name.stands_alone(pasted)
  rest = if is_alone { without(pasted, span) } else { copy pasted }
  above = phone.only_sure(phone.find(rest[..span.from], 0, known))
  start = if is_alone or leads_left_off_number(pasted, name, known) { span.from } else { span.to }
  numbers = above + phone.find(rest, start, known)
  cut = weakest_cut(rest[..span.from], above)
  parts = parts_of(rest, numbers, below_name, :unclassified, cut, known)
  if parts.all(part => part.field == :phone) { fail Refusal.empty }

  var flags = address.unclassified_flags(parts)
  flags.push(:as_pasted)
  if name.is_followed or not is_alone { flags.push(:guessed_country) }
  record = Address { country: country.code, parts, flags }
  proof if is_alone {
    faithful.is_faithful_without(record, pasted, country, false, [pasted[span.from..span.to]])
  } else {
    faithful.is_faithful_without(record, pasted, country, false, [])
  }

  record
}

// Reads a paste that the caller says is for the directory's countries[index].
pub fn read_as(pasted: [Word], name_only: Directory, index: Size, known: [Country]) -> Address
    fails Refusal {
  claim if succeeds {
    is_faithful(result, pasted, name_only.countries[index], true) and is_plain(result)
  }

  country = name_only.countries[index]
  if name_only.find(pasted, known, given: index) is some(name) {
    return read_named(pasted, name, country, known)
  }

  // A final phone number mustn't change the other parts. But with no name before it, a doubtful one
  // is as likely to be a postal code, so it's a plain line.
  end = address_end(pasted, known)
  above = phone.only_sure(phone.find(pasted[..end], 0, known))
  numbers = above + phone.find(pasted, end, known)
  parts =
    parts_of(pasted, numbers, Setting {}, :plain_line, weakest_cut(pasted[..end], above), known)
  if parts.all(part => part.field == :phone) { fail Refusal.empty }

  record = Address { country: country.code, parts, flags: [:as_pasted] }
  proof faithful.is_faithful_without(record, pasted, country, true, [])
  record
}

// This tells "Italy +39 06 1234567", which is left off, from "Brasil 01304-001".
fn leads_left_off_number(pasted: [Word], name: FinalName, known: [Country]) -> Bool {
  name.leads_phone
    and phone.find(pasted, name.span.from, known).first() is some(number)
    and dialing.is_left_off(number.text, below_name)
}

// Returns where any phone numbers and signs at the paste's end begin.
fn address_end(pasted: [Word], known: [Country]) -> Size {
  in_phone = phone.marks(pasted, known)
  var end = pasted.size
  while end > 0 and (in_phone[end - 1] or words.are_signs(pasted[end - 1..end])) { end -= 1 }
  end
}

// The stronger of the breaks around the name stays in its place, so its line isn't divided.
fn without(pasted: [Word], name: Span) -> List<Word> {
  claim if name.from <= name.to {
    every word: Text {
      words.count(result, word) + name.count(pasted, word) == words.count(pasted, word)
    }
  }

  var rest = pasted[..name.from] + pasted[name.to..]
  if name.from < rest.size and rest[name.from].gap != :line {
    rest[name.from].gap = pasted[name.from].gap
  }

  rest
}

// An address that was pasted on one line, but for its phone numbers, is cut at every separator.
fn weakest_cut(before_name: [Word], numbers: [PhoneLike]) -> Gap {
  proved require phone.are_from(numbers, before_name)

  rest = phone.without(before_name, numbers)
  if rest.find_last_where(word => word.gap == :line) is some(at) and at > 0 {
    :line
  } else {
    :comma
  }
}

// A phone number divides its line, since the words have to keep their order.
fn parts_of(
  pasted: [Word],
  numbers: [PhoneLike],
  setting: Setting,
  if_doubtful: Field,
  cut: Gap,
  known: [Country],
) -> List<Part> {
  proved require phone.are_from(numbers, pasted)
  claim every part in result {
    part.field is :plain_line | :phone or part.field == if_doubtful
  }

  claim every word: Text { address.count(result, word) == words.count(pasted, word) }

  rest = separators.rejoined(phone.without(pasted, numbers), known, has_template: false)
  var parts = List<Part>(), from: Size = 0
  for at, number in numbers {
    invariant every part in parts {
      part.field is :plain_line | :phone or part.field == if_doubtful
    }

    invariant every word: Text {
      address.count(parts, word)
        == words.count(rest[..from], word) + phone.count(numbers[..at], word)
    }

    to = from + rest[from..].partition_point(word => word.index < number.index)
    parts.append(plain_lines(rest[from..to], cut))
    parts.push(number.to_part(setting, if_doubtful))
    from = to
  }

  parts + plain_lines(rest[from..], cut)
}

fn plain_lines(pasted: [Word], cut: Gap) -> List<Part> {
  claim every part in result { part.field == :plain_line }
  claim every word: Text { address.count(result, word) == words.count(pasted, word) }

  var parts = List<Part>(), from = 0
  for to in 1..pasted.size + 1 {
    invariant 0 <= from < to and (to <= pasted.size or from == pasted.size)
    invariant every word: Text {
      address.count(parts, word) == words.count(pasted[..from], word)
    }

    if pasted.get(to) is some(next) and Int(next.gap) < Int(cut) { continue }
    parts.push(Part { field: :plain_line, text: words.join(pasted[from..to]) })
    from = to
  }

  parts
}
