// Tries the rules in NOTES.md on generated pastes, through the library's exports alone.

import unicode
import ../address_label { LabelWriter }
import ../src/address { Address, Field }
import ../src/label { LabelSize }
import ../src/samples
import ../src/template { Template }
import ./audit
import ./pastes { Pick, letters_and_digits, paste_of, pick_from, split_words }

// Scraps that the sample templates give a meaning to, so that random pastes reach every rule.
pub const scraps: List<Text> = [
  "Alice Long", "Acme Corporation", "Ltd", "c/o Jo", "Rose Court", "Block C", "Sears Tower", "12",
  "221B", "1/2", "bis", "Lincoln Avenue", "High Street", "Hauptstraße", "rue", "Apt 4", "Flat B",
  "#9", "3rd Floor", "PO Box 77", "Postfach", "OT Buch", "Merrow", "Guildford", "Dublin 2",
  "Surrey", "Illinois", "RM", "10115", "62704-1234", "GU1 2AA", "D02 X285", "518000", "深南路",
  "广东省", "-", "Germany", "USA", "UK", "中国", "Hong Kong", "ring twice", "France",
  "Marie France", "Wales", "Tel. 10115 12",
]

type LineCount = Int where 0 <= it <= 10
type Width = Int where 0 <= it <= 40

// The words of some text, without its commas and lone dashes, which may only separate them.
fn real_words(text: Str) -> List<Text> { split_words(text).filter(word => word != "-") }

fn words_in(record: Address) -> List<Text> { record.parts.flat_map(part => real_words(part.text)) }

fn phone_words(record: Address) -> List<Text> {
  record.parts.filter(part => part.field == :phone).flat_map(part => real_words(part.text))
}

test "a record has every pasted word in order, and flags what's unclassified or guessed" (
  picks: [Pick],
) {
  ending = each("", "\n10115 Berlin", "\nUSA", "\nUK", "\n中国", "\nFrance")
  check_records(samples.template_writer(), paste_of(picks, scraps) + ending)
}

fn check_records(writer: LabelWriter, pasted: Str) {
  record = writer.read(pasted) catch _ { return }
  expect (pasted, audit.is_faithful(record, pasted)) == (pasted, true)

  told = writer.read_as(pasted, record.country)
  expect (pasted, audit.is_faithful(told, pasted, is_country_given: true)) == (pasted, true)
}

// Random pastes seldom repeat a name or a phone number's words, so these do it in every order.
const clashing: List<Text> = [
  "Marie France", "12 rue de France", "France", "75002", "Paris", "France 75002", "75002 12",
]

test "a word is kept in its place, even if it's spelled like the country or a phone number" {
  writer = LabelWriter.new([samples.france()], "FR")
  top = each("", "75002 Paris\n") + clashing[each(0..clashing.size)]
  for second in clashing {
    for third in clashing {
      for fourth in clashing { check_records(writer, "{top}, {second}, {third}, {fourth}") }
    }
  }
}

test "a phone number in the middle of a part loses none of it" {
  pasted = each(
    "Alice Long\n10115\nAlice Long, 10115 12, Alice Long\nUSA",
    "Ely GU1 2AA, Acme, Tel. 10115 12, Ltd",
  )
  expect audit.is_faithful(samples.template_writer().read(pasted), pasted)
}

test "a dash that doesn't separate anything is kept" {
  pasted = "- GU1 2AA, Wales\n10115 Berlin"
  expect audit.is_faithful(samples.template_writer().read(pasted), pasted)
}

// The claims say nothing of a call that panics, and every sample template has the usual fields.
test "a template with any fields in any order can read a paste and print all but phone numbers" (
  fields: [Field],
  picks: [Pick],
) {
  used = Set.of(fields).keys().filter(field => field is not :unclassified | :plain_line | :phone)
  var given = Template { ..samples.united_states(), lines: used.map(field => "\{{field.name}}") }
  if not used.has(:postal_code) { given.postal_codes = [] }

  writer = LabelWriter.new([given], "US")
  record = writer.read_as("Al\n12 Elm Street Ava\n" + paste_of(picks.first_items(8), scraps), "US")
  written = writer.lay_out(record, LabelSize { max_lines: 99, max_width: 999 })
  expect (real_words(written.lines.join(" ")) + phone_words(record)).sorted()
    == words_in(record).sorted()
}

test "any text at all is read or refused, and loses no letter or digit" (pasted: Text, pick: u8) {
  all = samples.all()
  code = pick_from(all, pick).code
  record = samples.template_writer().read_as("x {pasted} x", code)
  kept = record.parts.map(part => part.text).join("")
  expect letters_and_digits(kept) == letters_and_digits("x{pasted}x")
}

fn has_digit(word: Str) -> Bool { word.bytes.any(byte => byte.is_digit()) }

test "a label fits, keeps every number, and accounts for every other word" (
  picks: [Pick],
  max_lines: LineCount,
  max_width: Width,
) {
  given = each(samples.germany(), samples.united_states(), samples.britain(), samples.china())
  writer = samples.template_writer()
  pasted = "Alice Long\n" + paste_of(picks.first_items(8), scraps)
  record = writer.read_as(pasted, given.code)
  expect writer.lay_out(record, LabelSize { max_lines: 99, max_width: 999 }).dropped.is_empty()

  written = writer.lay_out(record, LabelSize { max_lines, max_width }) catch :does_not_fit {
    return
  }

  expect written.lines.size <= max_lines
  expect written.lines.all(line => 0 < unicode.display_width(line) <= max_width)
  if given.code != "DE" { expect written.lines.last() == given.name }

  printed = real_words(
    written.lines[..written.lines.size - if given.code == "DE" { 0 } else { 1 }].join(" ")
  )
  expect (printed + phone_words(record)).filter(word => has_digit(word)).sorted()
    == real_words(pasted).filter(word => has_digit(word)).sorted()

  // Each of the sample abbreviations replaces one word with one.
  left_off = written.dropped.flat_map(part => real_words(part.text)) + phone_words(record)
  expect printed.size + left_off.size == words_in(record).size
  if written.abbreviated.is_empty() {
    expect (printed + left_off).sorted() == words_in(record).sorted()
  }
}

test "a smaller label never gives up less, and one that had room for everything gives up nothing" (
  max_width: Width,
) {
  writer = samples.template_writer()
  record =
    writer.read("Al Long, Acme Ltd, Rose Court, 12 High Street, Merrow, Ely, Kent, GU1 2AA, UK")
  order = ["Kent", "Merrow", "Rose Court", "Acme Ltd"]
  var given_up = 0
  for max_lines in reverse 0..10 {
    written = writer.lay_out(record, LabelSize { max_lines, max_width }) catch :does_not_fit {
      return
    }

    expect written.dropped.size >= given_up
    given_up = written.dropped.size
    expect written.dropped.map(part => part.text) == order[..given_up].map(text => "{text}")
    if max_lines == 9 { expect given_up == 0 }
  }
}

type HouseNumber = Int where 1 <= it <= 99_999
type Zip = Int where 0 <= it <= 99_999

test "numbers get the right fields, even when they have each other's shapes" (
  house: HouseNumber,
  flat: HouseNumber,
  zip: Zip,
) {
  code = zip.zero_pad(5)
  (lines, apartment) = each(
    (["Al", "{house} Elm St Apt {flat}", "Ava, MO {code}", "USA"], "Apt {flat}"),
    (["Al", "Am Markt {house}", "Whg {flat}", "{code} Ulm", "Germany"], "Whg {flat}"),
    (
      ["Al", "Appartement {flat}", "{house} rue Foch", "{code} Nice", "France"],
      "Appartement {flat}",
    ),
  )

  record = samples.template_writer("GB").read(lines.join(each("\n", ", ")))
  expect record.text_of(:house_number) == "{house}" and record.text_of(:postal_code) == code
  expect record.text_of(:apartment) == apartment and record.flags.is_empty()
}
