// Finds the commas and dashes that don't divide anything, and joins the words around them. `known`
// is every country that has a template.

import ./dialing
import ./phone
import ./phrase
import ./template { Country }
import ./words { Word }

// The same words, with each firm's name and each number's short second half joined up.
pub fn rejoined(pasted: [Word], known: [Country], has_template: Bool) -> List<Word> {
  claim every word: Text { words.count(result, word) == words.count(pasted, word) }

  var whole = List<Word>(), is_in_firm = false
  for at, word in pasted {
    if word.gap == :line {
      is_in_firm = is_divided_firm(words.first_line(pasted[at..]), known)
    }

    stays = word.gap == :comma
      and pasted.get(at - 1) is some(before)
      and word.follows(before)
      and if is_in_firm {
        word.separator is :dropped(_)
      } else {
        is_second_half(before, word, pasted.get(at + 1), has_template)
          and not ends_with_phone(pasted[..at], has_template)
      }

    whole.push(if stays { word.joined() } else { word })
  }

  whole
}

// A line with a digit may be a whole address, with a person before the firm.
fn is_divided_firm(line: [Word], known: [Country]) -> Bool {
  if not line.any(word => word.gap == :comma) { return false }
  name = words.trim_signs(line)
  known.any(country => phrase.match_at_end(country.keywords(:organization), name) > 0)
    and not line.any(word => words.has_digit(word.text))
}

const max_half_digits = 3

// A template can tell the flat from the house in "Flat 3,12 High Street", so with one, a half has
// to end its run.
fn is_second_half(first: Word, half: Word, after: read Word?, has_template: Bool) -> Bool {
  is_after_number = match half.separator {
    :dropped(:dash(_)) => first.is_number()
    :dropped(:tight_comma) => words.has_digit(first.text)
    else => false
  }

  if not (is_after_number and half.begins_with_digit()) { return false }
  if half.digit_count() > max_half_digits { return false }

  next = after else return true
  next.gap != :space or next.is_inner_dash() or not (has_template or words.has_digit(next.text))
}

// "Tel. 030 1234567 - 12" isn't set aside, since the 12 may be the house's, so it isn't joined
// either. With a template, nor is "1234567 - 12", which would become the house number.
fn ends_with_phone(before: [Word], has_template: Bool) -> Bool {
  run = before[(before.find_last_where(word => word.gap != :space) else 0)..]
  if run.sum(word => word.digit_count()) < phone.min_digits { return false }

  last = run[run.size - 1].key
  is_bare = last.size >= phone.min_digits and last.bytes.all(byte => byte.is_digit())
  (has_template and is_bare) or dialing.is_sure(words.join(run))
}
