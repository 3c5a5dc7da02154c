// Decides which commas, tabs and dashes divide a paste. `known` is every country that has a
// template.
//
// There are four steps, in this order, since each needs something that the one before didn't know:
// 1. `words.split` takes a dash between spaces for a break, unless it's between numbers that may be
//    halves of one. Then it stays a word, which is called an inner dash.
// 2. `with_leads_joined` takes the tabs or the dash after a phone word for a space, so that the
//    word is set aside with its number.
// 3. Once phone numbers are set aside, `rejoined` undoes the breaks in a firm's name and before a
//    number's short second half, and keeps their punctuation.
// 4. Once words have fields, `Reading.is_dividing_dash` drops an inner dash that's between two
//    parts.

import unicode
import ./dialing
import ./phrase
import ./template { Country }
import ./words { Word }

// Takes the first two steps, which every reading of a paste begins with.
pub fn split_paste(pasted: Str) -> List<Word> { with_leads_joined(words.split(pasted)) }

// Takes the tabs or the dash between a phone word and its number for a space.
fn with_leads_joined(take pasted: List<Word>) -> List<Word> {
  claim every word: Text { words.count(result, word) == words.count(old pasted, word) }

  for lead in 0..pasted.size {
    start = number_after(pasted, lead) else continue
    for at in lead + 1..start + 1 { pasted[at].gap = :space }
  }

  pasted
}

// Returns where the number begins, if this is a phone word with tabs or a dash before its number.
fn number_after(pasted: [Word], lead: Size) -> Size? {
  if is_colon_or_dash(pasted[lead]) { return none }
  start = lead + 1 + try pasted[lead + 1..].find_where(word => not is_colon_or_dash(word))
  later = pasted[lead + 1..start + 1]
  if later.all(word => word.gap == :space) { return none }
  if later.any(word => word.separator is not :space | :tabs | :inner_dash | :dropped(:dash(_))) {
    return none
  }

  is_led = is_number_first(pasted[start..words.next_break(pasted, start)])
    and dialing.is_phone_word(pasted[lead..start])
  if is_led { start } else { none }
}

fn is_colon_or_dash(word: Word) -> Bool { word.key is ":" | "-" }

// In "Handy - 12 High Street", a surname comes before a house number.
const max_house_digits = 5

fn is_number_first(run: [Word]) -> Bool {
  keys = words.keys_of(run)
  (number, rest) = unicode.split_prefix_where(keys, c => dialing.is_number_char(c))
  dialing.digit_count(number) > if rest.is_empty() { 0 } else { max_house_digits }
}

// The same words, with each firm's name and each number's short second half joined up.
pub fn rejoined(pasted: [Word], known: [Country], has_template: Bool) -> List<Word> {
  claim every word: Text { words.count(result, word) == words.count(pasted, word) }

  var whole = List<Word>(), is_in_firm = false
  for at, word in pasted {
    if word.gap == :line {
      is_in_firm = is_divided_firm(words.first_line(pasted[at..]), known)
    }

    stays = word.gap == :comma
      and pasted.get(at - 1) is some(before)
      and word.follows(before)
      and if is_in_firm {
        word.separator is :dropped(_)
      } else {
        is_short_half(before, word, pasted.get(at + 1), has_template)
          and not ends_with_phone(pasted[..at], has_template)
      }

    whole.push(if stays { word.joined() } else { word })
  }

  whole
}

// A line with a digit may be a whole address, with a person before the firm.
fn is_divided_firm(line: [Word], known: [Country]) -> Bool {
  if not line.any(word => word.gap == :comma) { return false }
  name = words.trim_signs(line)
  known.any(country => phrase.match_at_end(country.keywords(:organization), name) > 0)
    and not line.any(word => words.has_digit(word.text))
}

const max_half_digits = 3

// A template can tell the flat from the house in "Flat 3,12 High Street", so with one, a half has
// to end its run.
fn is_short_half(first: Word, half: Word, after: read Word?, has_template: Bool) -> Bool {
  is_after_number = match half.separator {
    :dropped(:dash(_)) => first.is_number()
    :dropped(:tight_comma) => words.has_digit(first.text)
    else => false
  }

  if not (is_after_number and half.begins_with_digit()) { return false }
  if half.digit_count() > max_half_digits { return false }

  next = after else return true
  next.gap != :space or next.is_inner_dash() or not (has_template or words.has_digit(next.text))
}

// "Tel. 030 1234567 - 12" isn't set aside, since the 12 may be the house's, so it isn't joined
// either. With a template, nor is "1234567 - 12", which would become the house number.
fn ends_with_phone(before: [Word], has_template: Bool) -> Bool {
  run = before[(before.find_last_where(word => word.gap != :space) else 0)..]
  if run.sum(word => word.digit_count()) < dialing.min_digits { return false }

  last = run[run.size - 1].key
  is_bare = last.size >= dialing.min_digits and last.bytes.all(byte => byte.is_digit())
  (has_template and is_bare) or dialing.is_left_off(words.join(run))
}
