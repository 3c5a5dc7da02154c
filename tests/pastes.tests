// Builds pastes from generated values, and takes text apart again, for the tests in this folder.

import unicode

// What a paste may have between two of its pieces.
pub table Break | typed: Str {
  space         | " "
  comma         | ", "
  line          | "\n"
  tab           | "\t"
  bar           | " | "
}

// The breaks that always divide two parts.
pub type Divider = Break where it != :space

// The breaks that `split_words` and audit.tests know.
const plain_breaks: List<Break> = [:space, :comma, :line]

// Which scrap to write, and which break to put after it.
pub type Pick = (u8, u8)

pub fn pick_from<T>(all: [T], pick: u8) -> read T { all[Int(pick) % all.size] }

pub fn paste_of(picks: [Pick], scraps: [Text], breaks: [Break] = plain_breaks) -> Text {
  picks.map(((scrap, after)) => pick_from(scraps, scrap) + pick_from(breaks, after).typed).join("")
}

// Puts a digit for each #.
pub fn with_digits(form: Str, digits: [u8; 16]) -> Text {
  var text = ""
  for at, piece in form.split('#').list() {
    if at > 0 { text.add("{digits[at] % 10}") }
    text.add(piece)
  }

  text
}

// The words of some text, without its commas.
pub fn split_words(text: Str) -> List<Text> { text.replace(",", " ").words().map(word => "{word}") }

pub fn letters_and_digits(text: Str) -> List<Char> {
  text.char_list().filter(c => unicode.is_letter(c) or unicode.is_digit(c))
}
