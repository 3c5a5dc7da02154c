// Checks a caller's template, and turns it into the form that reading and layout use.

import ./abbreviate { Abbreviation, Rule }
import ./address { Field }
import ./phrase { Phrase }
import ./postal_shape { Shape }
import ./words { Word }

// How one country writes its addresses.
pub data Template {
  // What the caller calls the country, such as "DE". It's never looked for in a paste.
  code: Text,
  // The last line of mail from abroad, such as "GERMANY".
  name: Text,
  // The label's lines from the top, such as "{postal_code} {city}", without the country's name.
  lines: List<Text>,
  // Other names that a paste may use, such as "Deutschland".
  aliases: List<Text> = [],
  // The shapes of its postal codes, where # is a digit and @ is a letter, such as "@# #@@".
  postal_codes: List<Text> = [],
  // The words by which parts are recognized.
  keywords: List<Keywords> = [],
  // How words may be shortened when a label is too small.
  abbreviations: List<Abbreviation> = [],
  // Which of organization, building, district and region the mail can do without, in the order in
  // which to give them up.
  optional: List<Field> = [],
}

// Words that mark a field, such as "Apt" or "PO Box". For a region or a city, they're whole names.
// One that begins with a hyphen, such as "-straße", matches the end of a word.
pub data Keywords { field: Field, phrases: List<Text> }

// What's wrong with a template.
pub type Flaw =
  | bad_name(Text)
  | bad_line(Text)
  | repeated_field(Field)
  | bad_postal_shape(Text)
  | postal_code_mismatch
  | bad_phrase(Text)
  | takes_no_keywords(Field)
  | no_regions
  | bad_abbreviation(Text)
  | never_optional(Field)
  | shared_name(Text)
  | repeated_code
  | missing

// A flaw, and the code of the template or the name-only country that has it.
pub data TemplateError { code: Text, flaw: Flaw }

TemplateError is Shown {
  fn text(self) -> Text {
    why = match @flaw {
      :bad_name(name) => "can't use \"{name}\" as a name"
      :bad_line(line) => "has a line that isn't fields with separators between them: {line}"
      :repeated_field(field) => "has {field.name} twice"
      :bad_postal_shape(shape) => "has a postal code shape with no # or @: {shape}"
      :postal_code_mismatch => "needs both a postal_code field and its shapes, or neither"
      :bad_phrase(phrase) => "can't look for \"{phrase}\""
      :takes_no_keywords(field) => "has keywords for {field.name}, which takes none"
      :no_regions => "has a region field, but no keywords that name its regions"
      :bad_abbreviation(full) => "can't abbreviate \"{full}\" that way"
      :never_optional(field) => "calls {field.name} optional, which it never is"
      :shared_name(name) => "has the name \"{name}\", which another template has too"
      :repeated_code => "is given twice"
      :missing => "is missing"
    }

    "the template for {@code} {why}"
  }
}

// A field's place on a label. `separator` goes before it, unless it's first on its line.
pub data Slot { field: Field, line: Size, separator: Text }

// A template that has been checked.
pub type Country {
  pub readonly code: Text,
  pub readonly name: Text,
  pub readonly names: List<Phrase>,
  pub readonly slots: List<Slot>,
  pub readonly shapes: List<Shape>,
  pub readonly abbreviations: List<Rule>,
  pub readonly optional: List<Field>,
  // There's a list for each field, in the order of `Field.all`.
  keywords_by_field: List<List<Phrase>>,
}
  claim every slot in @slots { not slot.separator.is_empty() }
  claim every slot in @slots { slot.field is not :plain_line | :unclassified | :phone }
  claim every name in @names { not name.is_ending }

pub spec fn Country.is_called(self, name: [Word]) -> Bool {
  opaque

  any own in @names { own.is_spelled_by(name) }
}

// The country has the template's own values for its names and its optional details.
pub spec fn Country.is_from(self, template: Template) -> Bool {
  @code == template.code
    and @name == template.name
    and @optional == template.optional
    and @names.size == 1 + template.aliases.size
    and every at, name in [template.name] + template.aliases { Phrase.parse(name) == @names[at] }
}

pub fn Country.new(template: Template) -> Country fails Flaw {
  claim if succeeds { result.is_from(template) }

  if not words.is_printable(template.name) { fail Flaw.bad_name(template.name) }
  names = ([template.name] + template.aliases).map(name => parse_name(name))
  slots = parse_lines(template.lines)
  shapes =
    template.postal_codes.map(text => Shape.parse(text) else fail Flaw.bad_postal_shape(text))
  keywords_by_field = parse_keywords(template.keywords)
  abbreviations =
    template.abbreviations.map(each => Rule.new(each) else fail Flaw.bad_abbreviation(each.full))

  for at, field in template.optional {
    if not field.is_detail() { fail Flaw.never_optional(field) }
    if template.optional[..at].has(field) { fail Flaw.repeated_field(field) }
  }

  country = Country {
    code: template.code,
    name: template.name,
    names,
    slots,
    shapes,
    abbreviations,
    optional: template.optional,
    keywords_by_field,
  }

  if country.has(:postal_code) == country.shapes.is_empty() { fail Flaw.postal_code_mismatch }

  // Without their names, a region would be read as the city.
  if country.has(:region) and country.keywords(:region).is_empty() { fail Flaw.no_regions }
  country
}

pub fn Country.has_name(self, name: [Word]) -> Bool {
  claim result == @is_called(name)

  @names.any(own => own.is_all_of(name))
}

pub fn Country.keywords(self, field: Field) -> [Phrase] { @keywords_by_field[Int(field)] }

// If `pasted` begins with one of the country's postal codes, returns how many words that takes.
pub fn Country.postal_code_size(self, pasted: [Word]) -> Size? {
  @shapes.filter_map(shape => shape.match_at_start(pasted)).max()
}

pub fn Country.position(self, field: Field) -> Size? {
  @slots.find_where(slot => slot.field == field)
}

pub fn Country.has(self, field: Field) -> Bool { @position(field) is not none }

// Returns true if the country has both fields, and writes `first` before `second`.
pub fn Country.puts_before(self, first: Field, second: Field) -> Bool {
  @position(first) is some(a) and @position(second) is some(b) and a < b
}

// Returns true if addresses go from the city down to the street, as they do in China.
pub fn Country.is_largest_first(self) -> Bool { @puts_before(:city, :street) }

pub fn Country.shares_line(self, first: Field, second: Field) -> Bool {
  @position(first) is some(a) and @position(second) is some(b) and @slots[a].line == @slots[b].line
}

fn parse_name(name: Str) -> Phrase fails Flaw {
  if Phrase.parse(name) is some(phrase) and not phrase.is_ending { return phrase }
  fail Flaw.bad_name(name)
}

fn parse_lines(lines: [Text]) -> List<Slot> fails Flaw {
  claim if succeeds {
    every slot in result {
      not slot.separator.is_empty() and not slot.field.is_free_text()
    }
  }

  var slots = List<Slot>()
  for index, line in lines {
    for slot in parse_line(line, index) else fail Flaw.bad_line(line) {
      if slots.any(other => other.field == slot.field) { fail Flaw.repeated_field(slot.field) }
      slots.push(slot)
    }
  }

  slots
}

fn parse_line(text: Str, line: Size) -> List<Slot>? {
  claim if result is some(all) {
    every slot in all {
      not slot.separator.is_empty() and not slot.field.is_free_text()
    }
  }

  if not words.is_printable(text) { return none }
  var slots = List<Slot>(), separator: Str = " "
  for piece in (try text.strip_prefix("\{")).split('{') {
    (name, after) = piece.cut('}')
    field = try Field.from_name(name)

    // With no separator, a house number could run into an apartment's.
    if field.is_free_text() or separator.is_empty() or separator.has('}') { return none }
    slots.push(Slot { field, line, separator })
    separator = try after
  }

  if separator.is_empty() { slots } else { none }
}

fn parse_keywords(all: [Keywords]) -> List<List<Phrase>> fails Flaw {
  var by_field = List.filled(Field.all.size, List<Phrase>())
  for keywords in all {
    if keywords.field is :recipient | :postal_code or keywords.field.is_free_text() {
      fail Flaw.takes_no_keywords(keywords.field)
    }

    for text in keywords.phrases {
      by_field[Int(keywords.field)].push(Phrase.parse(text) else fail Flaw.bad_phrase(text))
    }
  }

  by_field
}
