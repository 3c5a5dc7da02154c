// Tries phone numbers on generated pastes. Leaving them off can do three harms: a number that the
// mail needs goes with them, a phone number is still on the envelope, or it changes the address.
// In a number's form, # stands for a digit.

import ../address_label { LabelWriter }
import ../src/address { Part }
import ../src/dialing { Setting }
import ../src/label { LabelSize }
import ../src/samples
import ./answers { answer_to, check_only_adds }
import ./pastes { Divider, Pick, paste_of, pick_from, with_digits }
import ./plain { Picks, endings, top_of }
import ./rules { scraps }

const roomy = LabelSize { max_lines: 99, max_width: 999 }

fn digits_of(text: Str) -> List<u8> { text.bytes.filter(byte => byte.is_digit()).sorted() }

// How postal codes, houses, rooms and boxes are written somewhere, with seven digits or more.
const needed_forms: List<Text> = [
  "#####-###", "##.###-###", "########", "####-###", "###-####", "#######", "#### ####",
  "#####-####", "#####-#####", "#########", "1#########", "####-#####", "####-####", "####/###",
  "#### - ####", "1##/1##/1##", "1## ##-###", "1# ### ##", "1## ####-###", "1## #####-###",
  "1### - #####-###", "#####-### ###",
]

// In each paste, @ stands for a number that it needs.
const needing: List<Text> = [
  "Al/Rua Augusta 15/Santos/@/Brasil",
  "Al/Rua Augusta 15/Santos/Brasil/@",
  "Al/Rua Augusta 15/Santos/Brasil @",
  "Al/@/Santos/Brasil/Tel. 13 3201 5000",
  "Al/Am Markt 5/@/Berlin/Germany",
  "Al/Am Markt 5/Berlin/@/Germany",
  "Al/@/10115 Berlin/Germany",
  "Al/10115 Berlin/@/Germany",
]

test "a postal code or a house number with a phone number's form is still printed" (
  digits: [u8; 16],
  pick: u8,
) {
  (lead, between) = (each("", "CEP ", "Haifa ", "Ring ", "Office "), each("\n", ", "))
  number = with_digits(pick_from(needed_forms, pick), digits)
  writer = samples.name_only_writer()
  for paste in needing {
    if paste.contains(" @") and not lead.is_empty() { continue }
    pasted = paste.replace("/", between).replace("@", lead + number)
    expected = digits_of(pasted.replace("Tel. 13 3201 5000", ""))
    for record in [writer.read(pasted), writer.read_as(pasted, "GE")] {
      expect (pasted, digits_of(writer.lay_out(record, roomy).lines.join(""))) == (pasted, expected)
    }
  }
}

type GroupSize = Int where 1 <= it <= 4
type Groups = List<GroupSize> where 3 <= it.size <= 4

// In each paste, @ is above the end of the address.
const unfinished: List<Text> = [
  "Al/@, Rua Augusta/Santos/Brasil",
  "Al/@/Am Markt 5/10115 Berlin/Germany",
  "Al/@/Postfach 12/10115 Berlin",
  "Al/@, Broadway/Ava, MO 65608/USA",
  "Al/1 Strand/Ely/@/CB7 4DL/UK",
  "Al/1 Strand/Ely/@/UK",
  "中国/518000/广东省 深圳市/深南路, @/王伟",
]

fn check_printed_above(text: Str) {
  writer = LabelWriter.with_name_only(samples.few() + [samples.china()], samples.name_only(), "DE")
  for paste in unfinished {
    pasted = paste.replace("/", "\n").replace("@", text)
    for record in [writer.read(pasted), writer.read_as(pasted, "GE")] {
      printed = writer.lay_out(record, roomy).lines.join("")
      expect (pasted, digits_of(printed)) == (pasted, digits_of(pasted))
    }
  }
}

test "above the address, digits in any groups but 3, 3 and 4 are printed" (
  groups: Groups,
  digits: [u8; 16],
) {
  if groups == [3, 3, 4] { return }
  form = groups.map(size => "#".repeat(size)).join(each(" ", "-", "/", "."))
  check_printed_above("{1 + digits[0] % 9}" + with_digits(form[1..], digits))
}

test "above the address, any number after a word that could be a person is printed" (
  digits: [u8; 16],
) {
  form = each("0### #######", "+## ### #######", "(###) ###-####", "###-###-####")
  check_printed_above(each("Anna ", "Dr.Roth: ", "王伟 ") + with_digits(form, digits))
}

test "a postal code is still printed if a house number was taken for another country's" {
  writer = samples.name_only_writer()
  record = writer.read("Al\nRua Augusta 15\nCaixa Postal\n12345 Santos\n11010-000")
  expect record.flags
    == [:unclassified("Caixa Postal"), :unclassified("11010-000"), :guessed_country]
  expect writer.lay_out(record, roomy).lines.has("11010-000")
}

// These are left off anywhere.
const sure_forms: List<Text> = [
  "Tel. #######",
  "Fax: ### - #######",
  "Mobile ##### ######",
  "Tél:##.##.##.##.##",
  "Tél. : ## ## ## ## ##",
  "Phone - ###-###-####",
  "+## (0) ### ######",
  "0## #######",
  "0#########",
  "(###) ###-####",
  "Office 1## ### ####",
]

// Some of these lack a part, have only a guessed country, or are refused.
const addresses: List<Text> = [
  "Al/Am Markt 5/10115 Berlin/Germany",
  "Al/Postfach 12/10115 Berlin",
  "Al/Am Markt 5/Berlin/Germany/al@example.com",
  "Al/Rose Cottage/Ely/CB7 4DL/UK",
  "Al/12 Elm St/Ava 65608 1234/USA",
  "Al/Via Roma 5/00184 Roma/Italia",
  "Al/Rua Augusta 15/Santos/Brasil/11010-000",
  "Al/Via Roma 5/00184 Roma Italy",
  "Al/12 Rustaveli Ave/0108 Tbilisi",
]

test "a phone number on any line adds a phone part, as pasted, and changes nothing else" (
  digits: [u8; 16],
  pick: u8,
) {
  phone = Part { field: :phone, text: with_digits(pick_from(sure_forms, pick), digits) }
  (between, code) = (each("\n", ", "), each("", "DE", "GE"))
  writer = samples.name_only_writer()
  for address in addresses {
    lines = address.split('/').map(line => "{line}")
    plain = answer_to(writer, lines.join(between), code)
    for at in 0..=lines.size {
      pasted = (lines[..at] + [phone.text] + lines[at..]).join(between)
      found = answer_to(writer, pasted, code)
      expect (pasted, found.without_phones()) == (pasted, plain)
      if found is :record(record) {
        expect record.parts.filter(part => part.field == :phone) == [phone]
      }
    }
  }
}

const phone_leads: List<Text> = [
  "Tel:", "Phone", "Tél. :", "(Fax)", "☎", "Mobile", "T:", "Home phone",
]

// With a space after their word, only the first five are ever left off.
const led_forms: List<Text> = [
  "#######",
  "+## (0) ### ######",
  "0## - #######",
  "(###) ###-####",
  "0# ####### - #####",
  "### ###",
  "#####-####",
  "366 #######",
  "0## ####### (privat)",
  "###-###-#### x12",
]

test "tabs or a dash between a phone word and its number give the label that a space does" (
  digits: [u8; 16],
  picks: [u8; 3],
) {
  lead = pick_from(phone_leads, picks[0])
  number = with_digits(pick_from(led_forms, picks[1]), digits)
  (gap, code) = (each("\t", " \t\t ", " - ", " – "), each("", "DE", "GE"))
  between = pick_from(["\n", ", ", "\t"], picks[2])
  writer = samples.name_only_writer()
  for address in addresses {
    lines = address.split('/').map(line => "{line}")
    for at in 0..=lines.size {
      pasted = (lines[..at] + ["{lead}@{number}"] + lines[at..]).join(between)
      spaced = answer_to(writer, pasted.replace("{lead}@", "{lead} "), code)
      found = answer_to(writer, pasted.replace("{lead}@", lead + gap), code)

      // Records that differ only in their phone parts are proved to get the same label.
      expect (pasted, found.without_phones()) == (pasted, spaced.without_phones())
    }
  }
}

// Pastes up to the end of their postal code and city, and the lines that may follow.
const complete: List<(Text, List<Text>)> = [
  ("Al/Am Markt 5/69117 Heidelberg", ["Deutschland", "Germany"]),
  ("Al/12 rue Foch/75008 Paris Cedex 08", ["France"]),
  ("Al/12 rue Foch/Paris 75002", ["France"]),
  ("Al/12 rue Foch/Paris/France 75002", []),
  ("Al/12345 Elm St/Ava/MO/65608-1234", ["USA"]),
  ("Al/1 Elm St/Ava/MO/USA 65608-1234", []),
  ("Al/1 Strand/Ely/CB7 4DL", ["UK", "al@example.com"]),
  ("Al/Via Roma 5/00184 Roma", ["RM", "Italy"]),
  ("Al/Calle Mayor 5/28013 Madrid", ["Spain"]),
  ("Al/Postfach 10 20 30 40/10115 Berlin", ["ring twice"]),
  ("Al/1 Nathan Road/Kowloon/Hong Kong", []),
  ("518000/广东省 深圳市", ["深南路 12号", "王伟", "中国"]),
]

// Some of these aren't left off everywhere, and most have a postal code's shape in them.
const unled_forms: List<Text> = [
  "##### ######",
  "##### #####",
  "(#####) ## ## ##",
  "#####/######",
  "+## (#) #### ######",
  "+# ###-###-####",
  "##.##.##.##.##",
  "#######",
  "##### - ## ## ##",
  "### – ####### - #",
  "##### / #####-####",
]

table Lead | typed: Str {
  bare     | ""
  period   | "Tel. "
  colon    | "Mobile: "
  unspaced | "Tél:"
}

fn phone_of(lead: Lead, pick: u8, digits: [u8; 16]) -> Text {
  lead.typed + with_digits(pick_from(unled_forms, pick), digits)
}

// Expects a number to add just its own part, which is a phone part if it's left off where it
// stands.
fn check_adds_number(writer: LabelWriter, plain: Str, pasted: Str, number: Str, is_below: Bool) {
  check_only_adds(writer, plain, pasted, record => {
    is_whole = record.flags.all(flag => flag is not :missing(_))
    is_phone = dialing.is_left_off(number, Setting { is_below, is_whole })
    Part { field: if is_phone { :phone } else { :unclassified }, text: number }
  })
}

test "a phone number after the postal code and the city only adds itself" (
  between: Divider,
  lead: Lead,
  digits: [u8; 16],
  pick: u8,
) {
  phone = phone_of(lead, pick, digits)
  writer = samples.template_writer(each("DE", "GB"))
  for (address, later) in complete {
    for count in 0..=later.size {
      lines = [address.replace("/", between.typed)] + later[..count]
      for at in 1..=lines.size {
        pasted = (lines[..at] + [phone] + lines[at..]).join(between.typed)
        check_adds_number(writer, lines.join(between.typed), pasted, phone, is_below: true)
      }
    }
  }
}

// Pastes with a street and a house number: the lines before the city's, and the rest.
const with_streets: List<(List<Text>, Text)> = [
  (["Al", "123 Broadway"], "Ava MO 65608/USA"),
  (["Al", "Acme Inc", "12345 Broadway", "Apt 4"], "Ava/MO/65608-1234"),
  (["Al", "1 Strand"], "Ely/Kent/UK"),
  (["Al", "Am Markt 5"], "69117 Heidelberg"),
  (["Al", "Am Markt 5"], "69117 Heidelberg/Fax 06221 123457/Germany/ring twice"),
  (["Al", "Hauptstraße 5", "69117"], "Heidelberg/Germany"),
  (["Al", "Am Markt 5"], "Heidelberg/Germany"),
  (["Al", "12 Foch"], "Paris/75002/France"),
  (["Al", "12 rue Foch"], "Paris/France 75002"),
  (["Al", "1 Strand", "Merrow"], "Ely/CB7 4DL/UK"),
  (["Al", "1 Nathan Road"], "Kowloon/Hong Kong"),
  (["518000"], "广东省 深圳市/深南路 12号/王伟/中国"),
]

test "a phone number before the city only adds itself, if the rest has a street" (
  between: Divider,
  lead: Lead,
  digits: [u8; 16],
  pick: u8,
) {
  phone = phone_of(lead, pick, digits)
  writer = samples.template_writer()
  for (above, below) in with_streets {
    lines = above + [below.replace("/", between.typed)]
    plain = writer.read(lines.join(between.typed))
    expect plain.text_of(:street) is not none and plain.text_of(:house_number) is not none
    for at in 0..=above.size {
      pasted = (lines[..at] + [phone] + lines[at..]).join(between.typed)
      check_adds_number(writer, lines.join(between.typed), pasted, phone, is_below: false)
    }
  }
}

test "a phone number only adds itself beside a street that has its form too" (
  lead: Lead,
  digits: [u8; 16],
  pick: u8,
) {
  phone = phone_of(lead, pick, digits)
  houses = "1001" + each("-", " - ", "/") + "1003"
  (street, rest) =
    each(("Ring {houses}", "10115 Berlin\nGermany"), ("{houses}, Broadway", "Ava MO 65608"))
  writer = samples.template_writer()
  plain = "Al\n{street}\n{rest}"
  expect writer.read(plain).text_of(:house_number) == houses
  for middle in ["{street}\n{phone}", "{phone}\n{street}"] {
    check_adds_number(writer, plain, "Al\n{middle}\n{rest}", phone, is_below: false)
  }
}

test "a phone number among any words is never the city, and changes no part silently" (
  digits: [u8; 16],
  pick: u8,
) {
  phone = phone_of(:bare, pick, digits)
  note = each("Mobile phone @", "@ (privat)", "Tel. @ abends", "Tel. @ Fax @").replace("@", phone)
  writer = samples.template_writer()
  address = "Al\nAm Markt 5\n69117 Heidelberg"
  for pasted in [
    "{address}\n{note}\nGermany",
    "{address}\nGermany\n{note}",
    "{address} {note}\nGermany",
  ] {
    record = writer.read(pasted)
    city = record.text_of(:city) else panic("no city")
    expect record.country == "DE" and not city[0].is_digit()

    // "06221 12345 abends" has the very form of a box's number, a postal code and a city.
    if record.flags.has(:guessed(:postal_code)) { continue }
    expect record.text_of(:postal_code) == "69117"
    expect city == "Heidelberg" or record.flags.has(:guessed(:city))
  }
}

test "a phone number changes no paste that has a postal code and a city" (picks: [Pick]) {
  writer = samples.template_writer()
  pasted = paste_of(picks.first_items(8), scraps) + each("", "\n10115 Berlin", "\nEly GU1 2AA\nUK")
  plain = writer.read(pasted) catch _ { return }
  if plain.text_of(:postal_code) is none or plain.text_of(:city) is none { return }

  phone = Part { field: :phone, text: "Tel. 06221 123456" }
  record = writer.read("{pasted}\n{phone.text}")
  expect record.country == plain.country and record.parts == plain.parts + [phone]
  expect record.flags == plain.flags
}

test "a phone number after a name-only address changes neither its country nor any other part" (
  picks: Picks,
) {
  writer = samples.name_only_writer()
  phone = each("Tel. 06221 123456", "+39 06 - 1234567")
  after = each("\n", ", ") + phone
  for (ending, _, _) in endings {
    pasted = top_of(picks) + ending
    (plain, record) = (writer.read(pasted), writer.read(pasted + after))
    expect record.country == plain.country
    expect record.parts == plain.parts + [Part { field: :phone, text: phone }]
    expect record.flags == plain.flags
  }

  expect writer.read_as(top_of(picks) + after, "IT").parts
    == writer.read_as(top_of(picks), "IT").parts + [Part { field: :phone, text: phone }]
}
