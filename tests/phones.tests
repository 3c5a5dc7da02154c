// The two harms of leaving phone numbers off: a number that the mail needs goes with them, or a
// phone number is still on the envelope. Each paste is built from parts that the test knows.

import ../address_label { LabelWriter }
import ../src/address { Part }
import ../src/label { LabelSize }
import ../src/samples
import ./answers { answer_to }
import ./pastes { pick_from, with_digits }

const roomy = LabelSize { max_lines: 99, max_width: 999 }

fn digits_of(text: Str) -> List<u8> { text.bytes.filter(byte => byte.is_digit()).sorted() }

// How postal codes, houses, rooms and boxes are written somewhere, with seven digits or more.
const needed_forms: List<Text> = [
  "#####-###", "##.###-###", "########", "####-###", "###-####", "#######", "#### ####",
  "#####-####", "#####-#####", "#########", "1#########", "####-#####", "####-####", "####/###",
  "#### - ####", "1##/1##/1##", "1## ##-###", "1# ### ##", "1## ####-###", "1## #####-###",
  "1### - #####-###", "#####-### ###",
]

// In each paste, @ stands for a number that it needs.
const needing: List<Text> = [
  "Al/Rua Augusta 15/Santos/@/Brasil",
  "Al/Rua Augusta 15/Santos/Brasil/@",
  "Al/Rua Augusta 15/Santos/Brasil @",
  "Al/@/Santos/Brasil/Tel. 13 3201 5000",
  "Al/Am Markt 5/@/Berlin/Germany",
  "Al/Am Markt 5/Berlin/@/Germany",
  "Al/@/10115 Berlin/Germany",
  "Al/10115 Berlin/@/Germany",
]

test "a postal code or a house number with a phone number's form is still printed" (
  digits: [u8; 16],
  pick: u8,
) {
  (lead, between) = (each("", "CEP ", "Haifa ", "Ring ", "Office "), each("\n", ", "))
  number = with_digits(pick_from(needed_forms, pick), digits)
  writer = samples.name_only_writer()
  for paste in needing {
    if paste.contains(" @") and not lead.is_empty() { continue }
    pasted = paste.replace("/", between).replace("@", lead + number)
    expected = digits_of(pasted.replace("Tel. 13 3201 5000", ""))
    for record in [writer.read(pasted), writer.read_as(pasted, "GE")] {
      expect (pasted, digits_of(writer.lay_out(record, roomy).lines.join(""))) == (pasted, expected)
    }
  }
}

type GroupSize = Int where 1 <= it <= 4
type Groups = List<GroupSize> where 3 <= it.size <= 4

// In each paste, @ is above the end of the address.
const unfinished: List<Text> = [
  "Al/@, Rua Augusta/Santos/Brasil",
  "Al/@/Am Markt 5/10115 Berlin/Germany",
  "Al/@/Postfach 12/10115 Berlin",
  "Al/@, Broadway/Ava, MO 65608/USA",
  "Al/1 Strand/Ely/@/CB7 4DL/UK",
  "Al/1 Strand/Ely/@/UK",
  "中国/518000/广东省 深圳市/深南路, @/王伟",
]

fn check_printed_above(text: Str) {
  writer = LabelWriter.with_name_only(samples.few() + [samples.china()], samples.name_only(), "DE")
  for paste in unfinished {
    pasted = paste.replace("/", "\n").replace("@", text)
    for record in [writer.read(pasted), writer.read_as(pasted, "GE")] {
      printed = writer.lay_out(record, roomy).lines.join("")
      expect (pasted, digits_of(printed)) == (pasted, digits_of(pasted))
    }
  }
}

test "above the address, digits in any groups but 3, 3 and 4 are printed" (
  groups: Groups,
  digits: [u8; 16],
) {
  if groups == [3, 3, 4] { return }
  form = groups.map(size => "#".repeat(size)).join(each(" ", "-", "/", "."))
  check_printed_above("{1 + digits[0] % 9}" + with_digits(form[1..], digits))
}

test "so is any number after a word that could be a person" (digits: [u8; 16]) {
  form = each("0### #######", "+## ### #######", "(###) ###-####", "###-###-####")
  check_printed_above(each("Anna ", "Dr.Roth: ", "王伟 ") + with_digits(form, digits))
}

test "a postal code is still printed if a house number was taken for another country's" {
  writer = samples.name_only_writer()
  record = writer.read("Al\nRua Augusta 15\nCaixa Postal\n12345 Santos\n11010-000")
  expect record.flags
    == [:unclassified("Caixa Postal"), :unclassified("11010-000"), :guessed_country]
  expect writer.lay_out(record, roomy).lines.has("11010-000")
}

const phone_forms: List<Text> = [
  "Tel. #######",
  "Fax: ### - #######",
  "Mobile ##### ######",
  "Tél:##.##.##.##.##",
  "Tél. : ## ## ## ## ##",
  "Phone - ###-###-####",
  "+## (0) ### ######",
  "0## #######",
  "0#########",
  "(###) ###-####",
  "Office 1## ### ####",
]

// Some of these lack a part, have only a guessed country, or are refused.
const addresses: List<Text> = [
  "Al/Am Markt 5/10115 Berlin/Germany",
  "Al/Postfach 12/10115 Berlin",
  "Al/Am Markt 5/Berlin/Germany/al@example.com",
  "Al/Rose Cottage/Ely/CB7 4DL/UK",
  "Al/12 Elm St/Ava 65608 1234/USA",
  "Al/Via Roma 5/00184 Roma/Italia",
  "Al/Rua Augusta 15/Santos/Brasil/11010-000",
  "Al/Via Roma 5/00184 Roma Italy",
  "Al/12 Rustaveli Ave/0108 Tbilisi",
]

test "a phone number on any line adds a phone part, as pasted, and changes nothing else" (
  digits: [u8; 16],
  pick: u8,
) {
  phone = Part { field: :phone, text: with_digits(pick_from(phone_forms, pick), digits) }
  (between, code) = (each("\n", ", "), each("", "DE", "GE"))
  writer = samples.name_only_writer()
  for address in addresses {
    lines = address.split('/').map(line => "{line}")
    plain = answer_to(writer, lines.join(between), code)
    for at in 0..=lines.size {
      pasted = (lines[..at] + [phone.text] + lines[at..]).join(between)
      found = answer_to(writer, pasted, code)
      expect (pasted, found.without_phones()) == (pasted, plain)
      if found is :record(record) {
        expect record.parts.filter(part => part.field == :phone) == [phone]
      }
    }
  }
}

const phone_leads: List<Text> = [
  "Tel:", "Phone", "Tél. :", "(Fax)", "☎", "Mobile", "T:", "Home phone",
]

// With a space after their word, only the first five are ever left off.
const led_forms: List<Text> = [
  "#######",
  "+## (0) ### ######",
  "0## - #######",
  "(###) ###-####",
  "0# ####### - #####",
  "### ###",
  "#####-####",
  "366 #######",
  "0## ####### (privat)",
  "###-###-#### x12",
]

test "tabs or a dash between a phone word and its number give the label that a space does" (
  digits: [u8; 16],
  picks: [u8; 3],
) {
  lead = pick_from(phone_leads, picks[0])
  number = with_digits(pick_from(led_forms, picks[1]), digits)
  (gap, code) = (each("\t", " \t\t ", " - ", " – "), each("", "DE", "GE"))
  between = pick_from(["\n", ", ", "\t"], picks[2])
  writer = samples.name_only_writer()
  for address in addresses {
    lines = address.split('/').map(line => "{line}")
    for at in 0..=lines.size {
      pasted = (lines[..at] + ["{lead}@{number}"] + lines[at..]).join(between)
      spaced = answer_to(writer, pasted.replace("{lead}@", "{lead} "), code)
      found = answer_to(writer, pasted.replace("{lead}@", lead + gap), code)

      // Records that differ only in their phone parts are proved to get the same label.
      expect (pasted, found.without_phones()) == (pasted, spaced.without_phones())
    }
  }
}
