// Tries the rules in NOTES.md on generated pastes, through the library's exports alone.

import unicode
import ../address_label { LabelWriter }
import ../src/address { Address }
import ../src/label { LabelSize }
import ../src/samples

// Scraps that the sample templates give a meaning to, so that random pastes reach every rule.
const scraps: List<Text> = [
  "Alice Long", "Acme Corporation", "Ltd", "c/o Jo", "Rose Court", "Block C", "Sears Tower", "12",
  "221B", "1/2", "bis", "Lincoln Avenue", "High Street", "Hauptstraße", "rue", "Apt 4", "Flat B",
  "#9", "3rd Floor", "PO Box 77", "Postfach", "OT Buch", "Merrow", "Guildford", "Dublin 2",
  "Surrey", "Illinois", "RM", "10115", "62704-1234", "GU1 2AA", "D02 X285", "518000", "深南路",
  "广东省", "-", "Germany", "USA", "UK", "中国", "Hong Kong", "ring twice",
]

type Break = space | comma | line
type LineCount = Int where 0 <= it <= 10
type Width = Int where 0 <= it <= 40

fn paste_of(picks: [(u8, Break)]) -> Text {
  var pasted = ""
  for (pick, after) in picks {
    pasted.add(scraps[Int(pick) % scraps.size])
    pasted.add(match after {
      :space => " "
      :comma => ", "
      :line => "\n"
    })
  }

  pasted
}

// The words of some text, without the punctuation that only separates them.
fn words_of(text: Str) -> List<Text> {
  text.replace(",", " ").words().filter(word => word != "-").map(word => "{word}")
}

fn words_in(record: Address) -> List<Text> { record.parts.flat_map(part => words_of(part.text)) }

// Returns true if `kept` is `all` with at most `most` stretches left out, which each spell a name.
fn lacks_only_names(all: [Text], kept: [Text], names: [Text], most: Size) -> Bool {
  if most == 0 or all.size <= kept.size { return all == kept }
  for at in 0..=kept.size {
    if all[..at] != kept[..at] { break }
    for name in names {
      stretch = all[at..].first_items(words_of(name).size)
      if unicode.equals_no_case(name, stretch.join(" "))
          and lacks_only_names(all[at + stretch.size..], kept[at..], names, most - 1) {
        return true
      }
    }
  }

  false
}

// A phone number that was between the commas of an unclassified part is listed after that part.
fn movable_words(record: Address) -> List<Text> {
  var movable = List<Text>(), is_after_commas = false
  for part in record.parts {
    if part.field != :unclassified {
      is_after_commas = false
    } else if part.text.has(',') {
      is_after_commas = true
    } else if is_after_commas and part.text.bytes.count(byte => byte.is_digit()) >= 7 {
      movable.append(words_of(part.text))
    } else {
      is_after_commas = false
    }
  }

  movable
}

fn check_record(pasted: Str, record: Address) {
  given = samples.all().first_where(each => each.code == record.country) else panic("no template")
  names = [given.name] + given.aliases
  var all = words_of(pasted), kept = words_in(record)
  for moved in movable_words(record) {
    expect names.any(name => unicode.equals_no_case(name, moved))
      or all.count(word => word == moved) == kept.count(word => word == moved)
    all.retain(word => word != moved)
    kept.retain(word => word != moved)
  }

  // There may be a pair of names before the postal code, and a pair at the end.
  expect lacks_only_names(all, kept, names, 4)
  for part in record.parts {
    expect (part.field == :unclassified) == record.flags.has(:unclassified(part.text))
      or record.parts.count(other => other.text == part.text) > 1
  }

  is_named = words_of(pasted).size > words_in(record).size
  expect is_named or record.flags.has(:guessed_country)
}

test "a record has every pasted word in order, and flags what's unclassified or guessed" (
  picks: [(u8, Break)],
) {
  pasted = paste_of(picks) + each("", "\n10115 Berlin", "\nUSA", "\nUK", "\n中国")
  record = LabelWriter.new(samples.all(), "DE").read(pasted) catch _ { return }
  check_record(pasted, record)
}

test "a phone number in the middle of unclassified text loses none of it" {
  pasted = "Alice Long\n10115\nAlice Long, 10115 12, Alice Long\nUSA"
  check_record(pasted, LabelWriter.new(samples.all(), "DE").read(pasted))
}

test "any text at all is read or refused, and loses no letter or digit" (pasted: Text, pick: u8) {
  all = samples.all()
  code = all[Int(pick) % all.size].code
  record = LabelWriter.new(all, "DE").read_as("x {pasted} x", code)
  kept = record.parts.map(part => part.text).join("")
  expect letters_and_digits(kept) == letters_and_digits("x{pasted}x")
}

fn letters_and_digits(text: Str) -> List<Char> {
  text.char_list().filter(c => unicode.is_letter(c) or unicode.is_digit(c))
}

fn has_digit(word: Str) -> Bool { word.bytes.any(byte => byte.is_digit()) }

test "a label fits, keeps every number, and accounts for every other word" (
  picks: [(u8, Break)],
  max_lines: LineCount,
  max_width: Width,
) {
  given = each(samples.germany(), samples.united_states(), samples.britain(), samples.china())
  writer = LabelWriter.new(samples.all(), "DE")
  pasted = "Alice Long\n" + paste_of(picks.first_items(8))
  record = writer.read_as(pasted, given.code)
  expect writer.lay_out(record, LabelSize { max_lines: 99, max_width: 999 }).dropped.is_empty()

  written = writer.lay_out(record, LabelSize { max_lines, max_width }) catch :does_not_fit {
    return
  }

  expect written.lines.size <= max_lines
  expect written.lines.all(line => 0 < unicode.display_width(line) <= max_width)
  if given.code != "DE" { expect written.lines.last() == given.name }

  printed =
    words_of(written.lines[..written.lines.size - if given.code == "DE" { 0 } else { 1 }].join(" "))
  expect printed.filter(word => has_digit(word)).sorted()
    == words_of(pasted).filter(word => has_digit(word)).sorted()

  // Each of the sample abbreviations replaces one word with one.
  left_off = written.dropped.flat_map(part => words_of(part.text))
  expect printed.size + left_off.size == words_in(record).size
  if written.abbreviated.is_empty() {
    expect (printed + left_off).sorted() == words_in(record).sorted()
  }
}

test "a smaller label never gives up less, and one that had room for everything gives up nothing" (
  max_width: Width,
) {
  writer = LabelWriter.new(samples.all(), "DE")
  record =
    writer.read("Al Long, Acme Ltd, Rose Court, 12 High Street, Merrow, Ely, Kent, GU1 2AA, UK")
  order = ["Kent", "Merrow", "Rose Court", "Acme Ltd"]
  var given_up = 0
  for max_lines in reverse 0..10 {
    written = writer.lay_out(record, LabelSize { max_lines, max_width }) catch :does_not_fit {
      return
    }

    expect written.dropped.size >= given_up
    given_up = written.dropped.size
    expect written.dropped.map(part => part.text) == order[..given_up].map(text => "{text}")
    if max_lines == 9 { expect given_up == 0 }
  }
}

type HouseNumber = Int where 1 <= it <= 99_999
type Zip = Int where 0 <= it <= 99_999

test "numbers get the right fields, even when they have each other's shapes" (
  house: HouseNumber,
  flat: HouseNumber,
  zip: Zip,
) {
  code = zip.zero_pad(5)
  (lines, apartment) = each(
    (["Al", "{house} Elm St Apt {flat}", "Ava, MO {code}", "USA"], "Apt {flat}"),
    (["Al", "Am Markt {house}", "Whg {flat}", "{code} Ulm", "Germany"], "Whg {flat}"),
    (
      ["Al", "Appartement {flat}", "{house} rue Foch", "{code} Nice", "France"],
      "Appartement {flat}",
    ),
  )

  record = LabelWriter.new(samples.all(), "GB").read(lines.join(each("\n", ", ")))
  expect record.text_of(:house_number) == "{house}" and record.text_of(:postal_code) == code
  expect record.text_of(:apartment) == apartment and record.flags.is_empty()
}
