// Decides where something with a phone number's form can be left off a label. "11010-000" and
// "Vinohradská 2396/184" have that form too, and mail needs them.

import unicode
import ./words { Word }

pub const min_digits = 7

// Returns true for what a number's words may have in their keys, which have no periods or
// parentheses.
pub fn is_number_char(c: Char) -> Bool { unicode.is_digit(c) or c is '+' | '/' | '-' }

pub fn digit_count(text: Str) -> Size {
  var count: Size = 0
  for c in text.chars {
    if unicode.is_digit(c) { count += 1 }
  }

  count
}

// What's known of the address around a number.
pub data Setting {
  // The number comes after the postal code and the city, or after a name-only country's name.
  is_below: Bool = false,
  // The address was read by a template, and has every part that it needs without the number.
  is_whole: Bool = false,
}

// Where a number has to stand to be left off.
type Place = anywhere | in_whole_address | below_address | below_whole_address | nowhere

// These are the rows of README.md's table, in its order. Above the address, a number that only
// the lower rows cover could be a person, a house or a locker's customer number.
table place_for(lead: Lead, pattern: Pattern, may_hold_more: Bool) -> Place {
  :phone_word or :bare | :word_or_plus                   | false => :anywhere
  :bare                | :area_code                      | false => :anywhere
  :bare                | :three_three_four               | false => :anywhere

  // "Tel. 06 1234567 - 00184" is like those three, but could also hold a postal code.
  :phone_word or :bare | :word_or_plus                   | true  => :in_whole_address
  :bare                | :area_code or :three_three_four | true  => :in_whole_address

  // "612 345 678" and "Anna 0171 1234567"
  :bare                | :grouped                        | false => :below_address
  :unknown             | :word_or_plus or :area_code     | false => :below_address

  // "125 1000-001" and "2123 4567"
  :bare                | :grouped                        | true  => :below_whole_address
  :bare                | :only_digits                    | _     => :below_whole_address

  _                    | _                               | _     => :nowhere
}

// With no setting, this is true of the sure numbers, which are those that are left off anywhere.
pub fn is_left_off(number: Str, setting: Setting = Setting {}) -> Bool {
  match Form.new(number).place() {
    :anywhere => true
    :in_whole_address => setting.is_whole
    :below_address => setting.is_below
    :below_whole_address => setting.is_below and setting.is_whole
    :nowhere => false
  }
}

// Returns true if the text is one number, too long to be or to hold a postal code, with no word
// that could be a town. It may still be a house's or a customer's, as "16-11-477-12" is.
pub fn is_no_locality(number: Str) -> Bool {
  form = Form.new(number)
  form.lead != :unknown and form.place() is :anywhere | :below_address
}

// Returns true if the words are a phone word or sign. A colon makes one of "Office" or "T" too.
pub fn is_phone_word(run: [Word]) -> Bool {
  key = words.keys_of(run)
  lead = lead_of(key, "")
  lead == :phone_word or (lead == :bare and key.has(':'))
}

// What comes before the digits.
type Lead =
  | phone_word
  // There's nothing, or just a word that says where the phone is.
  | bare
  // It may be a street, a town or a person.
  | unknown
  // It has a number of its own, or is an e-mail address.
  | needed

// How a number is written. None of the first four is how one postal code or short house number is.
type Pattern =
  // It has a phone word or sign, or begins with "+".
  | word_or_plus
  // It begins with "0" or "(", and is too long to be a postal code.
  | area_code
  // "416-555-1234"
  | three_three_four
  // Any other nine or more digits whose first group is short, such as "612 345 678".
  | grouped
  // Any other digits and spaces, such as "2123 4567".
  | only_digits
  // It has a sign, as "11010-000" does, which may be the real postal code of an address that only
  // seems whole.
  | other

// These are written as words are compared, and with no signs.
const phone_words: List<Text> = [
  "tel", "telephone", "telefon", "telefone", "telefono", "telefoon", "telf", "tlf", "tfno", "telnr",
  "telno", "phone", "ph", "fon", "fone", "fax", "telefax", "telfax", "faxnr", "mobile", "mobil",
  "mobiel", "mob", "movil", "cell", "cel", "cellphone", "cellulare", "celular", "handy", "portable",
  "gsm", "whatsapp", "тел", "телефон", "факс", "моб", "τηλ", "電話", "电话", "手机", "携帯",
]

const phone_signs = "☎☏✆📞📱📠"

// These prove nothing, since "Office 1201-1203" and "F 1201-1203" may be rooms.
const place_words: List<Text> = [
  "t", "f", "m", "p", "office", "home", "work", "direct", "buro", "privat", "festnetz",
]

data Form {
  lead: Lead,
  // The digits, with the spaces, hyphens, slashes and pluses among them.
  digits: Text,
  // How many digits there are in each unbroken group.
  groups: List<Int>,
  // The number begins with "0" or "(".
  begins_like_area_code: Bool,
}

const breaks = ascii_set(" -/+")

fn Form.new(number: Str) -> Form {
  // A key has no periods or parentheses, but here they end a group.
  typed = unicode.nfkd(number)
  key = words.key_of(typed.replace(".", "-").replace(")", " "))
  (word, rest) = unicode.split_suffix_where(key, c => c == ' ' or is_number_char(c))
  digits = rest.trim_chars(ascii_set(" -/"))
  (before_digits, _) = unicode.split_prefix_where(typed, c => not unicode.is_digit(c))
  Form {
    lead: lead_of(word, digits),
    digits,
    groups: digits.split_in(breaks).map(group => group.char_count()).filter(size => size > 0),
    begins_like_area_code: digits.starts_with("0") or before_digits.ends_with("("),
  }
}

fn lead_of(word: Str, digits: Str) -> Lead {
  if words.has_digit(word) or word.has('@') { return :needed }
  letters = word.chars.filter(c => unicode.is_letter(c)).map(c => "{c}").join("")
  if word.is_empty() or place_words.has(letters) { return :bare }

  // "Mobile 36602 1234" is a city in Alabama and its postal code.
  if word == "mobile" and digits.starts_with("366") { return :unknown }

  is_sign = letters.is_empty() and word.chars.any(c => phone_signs.chars.has(c))
  if is_sign or phone_words.has(letters) { :phone_word } else { :unknown }
}

fn Form.place(self) -> Place {
  pattern = @pattern()
  place_for(@lead, pattern, @may_hold_more(pattern))
}

fn Form.has_word_or_plus(self) -> Bool { @lead == :phone_word or @digits.starts_with("+") }

// A postal code may have eight digits, or nine or ten if its first group is long, but none of ten
// begins with 0.
fn Form.pattern(self) -> Pattern {
  if @has_word_or_plus() { return :word_or_plus }
  size = @groups.sum()
  is_grouped = size >= 9 and @groups[0] <= 3
  if @begins_like_area_code {
    if is_grouped or size >= 10 { return :area_code }
  } else if is_grouped and not @is_list() and not @is_divided() {
    return if @groups is [3, 3, 4] { :three_three_four } else { :grouped }
  }

  if @has_sign() { :other } else { :only_digits }
}

// Returns true if it could be several houses or rooms, as "1001-1003" and "101/102/103" could.
fn Form.is_list(self) -> Bool { @has_sign() and @groups.all(size => size == @groups[0]) }

fn Form.has_sign(self) -> Bool { @digits.find_in(ascii_set("-/+")) is not none }

// A spaced dash may end an area code, but it's between two things in "00184 - 06 1234567", and in
// "Tel. 06 1234567 - 00184". So is a plus, in "00184 +39 06 1234567".
fn Form.is_divided(self) -> Bool {
  if @digits.has('+') and not @has_word_or_plus() { return true }
  (before, after) = @digits.cut_last_text(" - ")
  longest_area_code = if @has_word_or_plus() { 6 } else if @begins_like_area_code { 3 } else { 0 }
  after is not none and digit_count(before) > longest_area_code
}

// Returns true if a postal code or a house number could be among the digits, beside a phone's.
fn Form.may_hold_more(self, pattern: Pattern) -> Bool {
  match pattern {
    :word_or_plus => @is_divided()
    // "00184 06 1234567" begins with a postal code, but "06221 123456" is too short to.
    :area_code => @is_divided() or (@groups.size > 1 and @groups[0] >= 5 and @groups is not [5, 6])
    // "125 1000-001" is a house and its postal code, unlike "612 345 678" or "416-555-1234".
    :three_three_four | :grouped =>
      @groups.any(size => size > 4) or [" ", "-", "/"].count(sign => @digits.contains(sign)) > 1
    :only_digits | :other => true
  }
}
