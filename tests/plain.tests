// Tries the rules for name-only countries on generated pastes, through the library's exports alone.

import unicode
import ../address_label { LabelWriter }
import ../src/address { Part }
import ../src/label { LabelSize }
import ../src/samples
import ./answers { answer_to }
import ./pastes { Pick, letters_and_digits, paste_of, split_words }

// None of these has a name-only name that could count.
const scraps: List<Text> = [
  "Alice Long", "Acme Corporation", "Lincoln Avenue", "Hauptstraße", "Block C", "Phase II", "Б",
  "12", "221B", "1015 CS", "01304-001", "10115", "Berlin", "Ava", "MO", "GU1 2AA", "深南路", "*",
  "al@example.com", "Tel. 06 1234567", "ring twice", "Jordan Road", "New Mexico", "Georgia",
  "Northern Ireland", "Germany", "USA",
]

// This many of the last scraps name a template's country.
const template_names = 3

pub type Picks = List<Pick> where it.size <= 10

// The top of a paste that names no template's country.
pub fn top_of(picks: Picks) -> Text {
  paste_of(picks, scraps[..scraps.size - template_names]) + "Roma"
}

// What may follow an address, what's printed of it, and whether the country is then a guess.
pub const endings: List<(Text, Text, Bool)> = [
  ("\nItalia", "", false),
  (", Italy, *", "*", false),
  ("\nItalia\nTel. 06 1234567", "", false),
  ("\nItalia\nItalia", "Italia", false),
  (", Italia, 06 1234567, 00184\nal@x.it", "00184 al@x.it", true),
  ("\nItalia 00184", "Italia 00184", true),
  (" 00184 Italy", "00184 Italy", true),
]

fn without_phones(top: Str) -> Text {
  top.replace("\n", ",").split(',').filter(run => not is_phone(run.trim())).join(" ")
}

// Of what the scraps can make between separators, only these are phone numbers.
fn is_phone(run: Str) -> Bool {
  if run.strip_prefix("Tel. 06 1234567") is some(rest) {
    return rest.words().all(word => word is "12" | "01304-001" | "10115")
  }

  run.words().count() >= 5 and run.words().all(word => word == "12")
}

type Width = Int where 0 <= it <= 40

fn may_be_number(word: Str) -> Bool {
  word.bytes.any(byte => byte.is_digit()) or word is "C" | "II" | "Б"
}

test "all but the name and phones is printed in order, and no plain line is broken beside a number" (
  picks: Picks,
  max_width: Width,
) {
  top = top_of(picks)
  (ending, kept, is_guess) = endings[each(0..endings.size)]
  writer = samples.name_only_writer()
  record = writer.read(top + ending)
  expect record.country == "IT" and record.flags.has(:guessed_country) == is_guess
  expect writer.read_as(top + ending, "IT") == record
  expect writer.lay_out(record, LabelSize { max_lines: 2, max_width: 999 }) succeeds

  for max_lines in [2, 4, 6, 99] {
    written = writer.lay_out(record, LabelSize { max_lines, max_width }) catch :does_not_fit {
      continue
    }

    lines = written.lines[..written.lines.size - 1]
    expect written.lines.last() == "ITALY" and written.lines.size <= max_lines
    expect lines.all(line => unicode.display_width(line) <= max_width)
    expect split_words(lines.join(" ")) == split_words("{without_phones(top)} {kept}")
    check_breaks(lines, record.parts.filter(part => part.field != :phone))
  }
}

// The lines have the parts' words, so a count of words says where in the parts each line ends.
fn check_breaks(lines: [Text], parts: [Part]) {
  var line_starts = Set<Int>(), at = 0
  for line in lines {
    line_starts.add(at)
    at += split_words(line).size
  }

  at = 0
  for part in parts {
    own = part.text.words().list()
    for offset in 1..own.size {
      if part.field != :plain_line or not line_starts.has(at + offset) { continue }
      (before, after) = (own[offset - 1], own[offset].trim_suffix(","))
      expect before.ends_with(",") or not (may_be_number(before) or may_be_number(after))
    }

    at += own.size
  }
}

fn check_same_as_without(pasted: Str, is_disputed: Bool = false) {
  (before, writer) = (LabelWriter.new(samples.few(), "DE"), samples.name_only_writer())
  var expected = answer_to(before, pasted)
  if edit expected is :record(record) {
    if is_disputed { record.flags.push_unique(:guessed_country) }
    expect writer.read_as(pasted, record.country) == before.read_as(pasted, record.country)
  }

  expect (pasted, answer_to(writer, pasted)) == (pasted, expected)
}

test "a paste with no name-only name gets the answer that it would with no such countries" (
  picks: Picks,
) {
  check_same_as_without(paste_of(picks, scraps) + each("", "\n10115 Berlin", "\nAva, MO 65608"))
}

test "name-only countries don't change a template's paste, unless one's name is alone" (
  picks: Picks,
) {
  named = each("\n10115 Berlin\nGermany", "\nEly\nUK CB7 4DL", "\nAva, MO 65608 USA")
  other = each("\nItalia", ", Jordan 11118", "\nFlat 2 Italy", "\nBrasil 01304-001")
  pasted = "Al\n12 Elm St" + named + other
  is_alone = other == "\nItalia"
  if is_alone and named.contains("UK CB7") {
    record = samples.name_only_writer().read(pasted)
    expect record.country == "IT" and record.flags == [:as_pasted, :guessed_country]
  } else {
    check_same_as_without(pasted, is_disputed: is_alone)
  }

  check_same_as_without(top_of(picks) + other + "\nFrance", is_disputed: is_alone)
}

test "any text at all is read for a given country, and loses no letter or digit" (pasted: Text) {
  writer = samples.name_only_writer()
  record = writer.read_as("x {pasted} x" + each("", "\nGeorgia"), "GE")
  kept = record.parts.map(part => part.text).join("")
  expect letters_and_digits(kept) == letters_and_digits("x{pasted}x")
  expect writer.lay_out(record, LabelSize { max_lines: 1 << 56, max_width: 1 << 56 }) succeeds
}
