// Finds what has a phone number's form, takes it out of a paste so that no rule can misread it, and
// adds it to the record. dialing.stet decides which of those numbers are left off the label.

import unicode
import ./address { Address, Field, Part }
import ./dialing { Setting, digit_count }
import ./gaps { Gap }
import ./phrase
import ./reading { Span }
import ./separators
import ./template { Country }
import ./typed
import ./words { Word }

// Words with a phone number's form, which may yet be a house's number or a postal code, and
// printed. `span` is among the words that were searched, and `index` is the first word's in the
// whole paste.
pub type PhoneLike {
  pub readonly span: Span,
  pub readonly index: Size,
  pub readonly text: Text,
  // What's printed if it isn't left off, which has no dash after a phone word.
  printed: Text,
}
  claim every word: Text { typed.count(@printed, word) == typed.count(@text, word) }

fn PhoneLike.new(pasted: [Word], span: Span) -> PhoneLike {
  claim result.span == span
    and every word: Text { typed.count(result.text, word) == span.count(pasted, word) }

  // The only breaks in a number are its dashes. One after a phone word is already a space.
  run = pasted[span.from..span.to]
  PhoneLike {
    span,
    index: run[0].index,
    text: words.join_showing(run, _ => true),
    printed: words.join_showing(run, word => word.gap != :space),
  }
}

// The numbers are in order and apart, and each has the words of its span.
pub spec fn are_from(numbers: [PhoneLike], pasted: [Word]) -> Bool {
  every at, number in numbers {
    number.span.from < number.span.to <= pasted.size
      and (every earlier in numbers[..at] { earlier.span.to <= number.span.from })
      and every word: Text {
        typed.count(number.text, word) == number.span.count(pasted, word)
      }
  }
}

// How often a word is in these numbers.
pub spec fn count(numbers: [PhoneLike], word: Str) -> Int {
  numbers.sum(number => typed.count(number.text, word))
}

// Returns what has a phone number's form, from the word at `start` on.
pub fn find(pasted: [Word], start: Size, known: [Country]) -> List<PhoneLike> {
  claim are_from(result, pasted)
  claim every number in result { start <= number.span.from }

  var numbers = List<PhoneLike>(), from = start
  while from < pasted.size {
    span = Span { from, to: number_end(pasted, from) }
    if pasted[from].gap != :space and has_phone_form(pasted[from..span.to], known) {
      numbers.push(PhoneLike.new(pasted, span))
      from = span.to
    } else {
      from = words.next_break(pasted, from)
    }
  }

  numbers
}

// Returns the sure numbers, which are left off wherever they stand.
pub fn only_sure(numbers: [PhoneLike]) -> List<PhoneLike> {
  claim every pasted: List<Word> {
    if are_from(numbers, pasted) { are_from(result, pasted) }
  }

  numbers.filter(number => dialing.is_left_off(number.text))
}

// Returns the numbers that are left when those that the address may need are put back.
pub fn except(numbers: [PhoneLike], is_needed: pure fn(PhoneLike) -> Bool) -> List<PhoneLike> {
  claim every pasted: List<Word> {
    if are_from(numbers, pasted) { are_from(result, pasted) }
  }

  numbers.filter(number => not is_needed(number))
}

// Returns whether each word is in something that has a phone number's form.
pub fn marks(pasted: [Word], known: [Country]) -> List<Bool> {
  var marked = List.filled(pasted.size, false)
  for number in find(pasted, 0, known) {
    for at in number.span.from..number.span.to { marked[at] = true }
  }

  marked
}

// Returns the next break, passing over a dash between digits, as in "030 - 1234567".
fn number_end(pasted: [Word], from: Size) -> Size {
  claim result > from

  var to = words.next_break(pasted, from)
  while to < pasted.size
      and pasted[to].separator is :dropped(:dash(_))
      and words.has_digit(pasted[to - 1].text) {
    end = words.next_break(pasted, to)
    if not has_only_number_chars(pasted[to..end]) { break }
    to = end
  }

  to
}

fn has_phone_form(run: [Word], known: [Country]) -> Bool {
  // The French put a space before the colon.
  has_colon = run.get(1)?.key == ":" and dialing.is_phone_word(run[..2])
  start = if has_colon { 2 } else { 1 }
  if not has_only_number_chars(run[start..]) { return false }

  // The leading word may have no space after it, as in "Tel:030".
  (lead, first_group) = unicode.split_suffix_where(run[0].key, c => dialing.is_number_char(c))
  digits = digit_count(first_group) + run[1..].sum(word => digit_count(word.key))
  if digits < dialing.min_digits { return false }

  lead_words = words.split(lead)
  whole = separators.rejoined(run, known, has_template: true)
  not known.any(
    country => is_keyword(run[..1], country)
      or is_keyword(lead_words, country)
      or is_postal_code(whole, country)
      or (digit_count(first_group) == 0 and is_postal_code(whole[start..], country))
  )
}

fn has_only_number_chars(run: [Word]) -> Bool {
  run.all(word => word.key.char_list().all(c => dialing.is_number_char(c)))
}

const range_signs = ascii_set("-/")

// Returns true if the digits are two numbers of the same length, as in "Ring 1001-1003".
pub fn PhoneLike.may_be_houses(self) -> Bool {
  key = words.key_of(@text)
  sizes = key.split_in(range_signs).map(half => digit_count(half)).filter(size => size > 0)
  sizes is [first, second] and first == second
}

// Returns true if it could hold the postal code or the real city, when a city was found at `start`.
pub fn PhoneLike.may_be_locality(self, start: Size) -> Bool {
  @index > start and not dialing.is_no_locality(@text)
}

fn is_keyword(run: [Word], country: Country) -> Bool {
  Field.all.any(field => phrase.match_at_start(country.keywords(field), run) > 0)
}

fn is_postal_code(run: [Word], country: Country) -> Bool {
  country.postal_code_size(run) == run.size
}

// The strongest of the breaks around a number stays in its place.
pub fn without(pasted: [Word], numbers: [PhoneLike]) -> List<Word> {
  proved require are_from(numbers, pasted)
  claim every each: Text {
    words.count(result, each) + count(numbers, each) == words.count(pasted, each)
  }

  var rest = List<Word>(), next = 0, gap = Gap.space
  for at, word in pasted {
    invariant 0 <= next <= numbers.size and (next == numbers.size or at < numbers[next].span.to)

    spec done = if next < numbers.size { min(at, numbers[next].span.from) } else { at }

    invariant every each: Text {
      words.count(rest, each) + count(numbers[..next], each) == words.count(pasted[..done], each)
    }

    gap = gap.at_least(word.gap)
    if numbers.get(next) is some(number) and number.span.from <= at {
      if at + 1 == number.span.to { next += 1 }
    } else {
      var kept = word
      kept.gap = gap
      rest.push(kept)
      gap = :space
    }
  }

  rest
}

// `record` is `plain` with the numbers' words added, and is flagged to match.
pub spec fn adds_only(record: Address, plain: Address, numbers: [PhoneLike]) -> Bool {
  record.country == plain.country
    and record.flags_leftovers()
    and (record.flags.has(:guessed_country) or not plain.flags.has(:guessed_country))
    and every word: Text {
      address.count(record.parts, word) == address.count(plain.parts, word) + count(numbers, word)
    }
}

// A number that isn't left off gets the field `if_doubtful`, and is printed.
pub fn PhoneLike.to_part(self, setting: Setting, if_doubtful: Field) -> Part {
  if dialing.is_left_off(@text, setting) {
    Part { field: :phone, text: @text }
  } else {
    Part { field: if_doubtful, text: @printed }
  }
}

// Adds each number as a part. `starts` says where in the paste the record's parts begin, and
// `address_end` where a number begins to be below the address.
pub fn add_to(edit record: Address, starts: [Size], address_end: Size?, numbers: [PhoneLike]) {
  claim adds_only(record, old record, numbers)

  is_whole = not record.flags.any(flag => flag is :missing(_))
  var placed = numbers.map(number => {
    is_below = address_end is some(end) and end <= number.index
    (number.index, number.to_part(Setting { is_below, is_whole }, :unclassified))
  })

  for at, part in record.parts {
    invariant every word: Text {
      placed.sum(each => typed.count(each.1.text, word))
        == address.count(record.parts[..at], word) + count(numbers, word)
    }

    placed.push((starts[at], part))
  }

  placed.sort_by(each => each.0)

  record.parts = placed.map(each => each.1)
  record.flags.retain(flag => flag is not :unclassified(_))
  record.flags = address.unclassified_flags(record.parts) + record.flags
}
