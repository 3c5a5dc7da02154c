// Finds the commas and dashes that don't divide anything, and joins the words around them.

import ./words { Word }

// The same words, with each short second half joined to its number. A template can tell a flat from
// its house in "Flat 3,12 High Street", so with one, a half has to end its run.
pub fn rejoined(pasted: [Word], has_template: Bool) -> List<Word> {
  claim every word: Text { words.count(result, word) == words.count(pasted, word) }

  var whole = List<Word>()
  for at, word in pasted {
    stays = is_second_half(pasted, at, has_template)
    whole.push(if stays { word.joined() } else { word })
  }

  whole
}

const max_half_digits = 3

fn is_second_half(pasted: [Word], at: Size, has_template: Bool) -> Bool {
  half = pasted[at]
  first = pasted.get(at - 1) else return false
  is_after_number = match half.separator {
    :dash(_) => first.is_number()
    :tight_comma => words.has_digit(first.text)
    :other => false
  }

  if not (is_after_number and half.follows(first) and half.begins_with_digit()) { return false }
  if half.digit_count() > max_half_digits { return false }

  next = pasted.get(at + 1) else return true
  next.gap != :space or next.is_inner_dash or not (has_template or words.has_digit(next.text))
}
