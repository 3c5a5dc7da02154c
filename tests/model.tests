// Compares layout with a slow, plain model of README.md and NOTES.md, which shares none of its
// code. So it notices a label that's refused, abbreviated or short of a detail for no reason.

import unicode { display_width }
import ../address_label { LabelWriter }
import ../src/address { Address, Field, Flag, Part }
import ../src/label { Label, LabelSize }
import ../src/samples
import ../src/template { Template }

// A word or a whole part, and what goes before it unless it begins a line.
data Unit { field: Field, text: Text, separator: Text }

fn text_of(line: [Unit]) -> Text {
  line[0].text + line[1..].map(unit => unit.separator + unit.text).join("")
}

fn line_of(field: Field, given: Template) -> Size? {
  given.lines.find_where(line => line.contains("\{{field.name}}"))
}

// A part with no slot goes under the last part before it that has one. A plain line also stays
// under every earlier plain line, and takes along the parts with no slot that follow it.
fn line_above(parts: [Part], given: Template) -> Int {
  last = parts.last() else return -1
  if line_of(last.field, given) is some(own) { return own }
  above = line_above(parts[..parts.size - 1], given)
  if last.field != :plain_line { return above }
  earlier = parts[..parts.size - 1].find_last_where(each => each.field == :plain_line)
  if earlier is some(at) and parts[at..].any(each => line_of(each.field, given) is not none) {
    max(above, line_above(parts[..at + 1], given))
  } else {
    above
  }
}

// Fills in the template, with a line of its own for each part that has no slot.
fn filled(parts: [Part], given: Template) -> List<List<Unit>> {
  var lines = List<List<Unit>>()
  for number in -1..given.lines.size {
    if number >= 0 { lines.push(filled_line(parts, given.lines[number])) }
    for at, part in parts {
      if line_of(part.field, given) is none and line_above(parts[..at + 1], given) == number {
        lines.push([Unit { field: part.field, text: part.text, separator: "" }])
      }
    }
  }

  lines.filter(line => not line.is_empty())
}

fn filled_line(parts: [Part], pattern: Str) -> List<Unit> {
  var line = List<Unit>(), before: Str = ""
  for slot in pattern[1..].split('{') {
    (name, after) = slot.cut('}')
    for at, part in parts.filter(each => each.field.name == name) {
      separator: Str = if at == 0 { before } else { ", " }
      line.push(Unit { field: part.field, text: part.text, separator })
    }

    before = after else ""
  }

  line
}

// Writes ~ for each space at which a plain line can't be broken.
table with_ties(text: Str) -> Text {
  "Rua Augusta, 1500"           => "Rua Augusta, 1500"
  "Ottawa ON K1M 1M4"           => "Ottawa ON~K1M~1M4"
  "Old Block C, Phase II North" => "Old Block~C, Phase~II~North"
  else                          => text
}

fn split_unit(unit: Unit) -> List<Unit> {
  if unit.field is :house_number | :apartment | :po_box | :postal_code { return [unit] }
  marked: Text = if unit.field == :plain_line { with_ties(unit.text) } else { unit.text }
  var all = marked.words()
    .map(word => Unit { field: unit.field, text: word.replace("~", " "), separator: " " })
  all[0].separator = unit.separator
  all
}

const pairs: List<(Field, Field)> = [
  (:street, :house_number),
  (:house_number, :street),
  (:region, :postal_code),
]

// Takes as many words as fit, or one fewer if that keeps a pair together on the next line.
fn wrapped(line: [Unit], width: Size) -> List<Text> {
  if line.is_empty() { return [] }
  var size = line.size
  while size > 1 and display_width(text_of(line[..size])) > width { size -= 1 }
  if 1 < size < line.size and pairs.has((line[size - 1].field, line[size].field)) {
    if display_width(text_of(line[size - 1..size + 1])) <= width { size -= 1 }
  }

  [text_of(line[..size])] + wrapped(line[size..], width)
}

// Joins the top two lines that fit side by side, again and again.
fn joined(lines: [Text], room: Int, width: Size) -> List<Text>? {
  if lines.any(line => display_width(line) > width) { return none }
  if lines.size <= room { return copy lines }
  for at in 1..lines.size {
    both = "{lines[at - 1]}, {lines[at]}"
    if display_width(both) <= width {
      return joined(lines[..at - 1] + [both] + lines[at + 1..], room, width)
    }
  }

  none
}

// The parts that records are made of. Several hide inside others, as 5 does in 10115.
const stock: List<(Field, Text)> = [
  (:recipient, "Alice Long"),
  (:organization, "Acme Corporation"),
  (:building, "Rose Court"),
  (:house_number, "5"),
  (:street, "Lincoln Avenue"),
  (:apartment, "Apt 5"),
  (:district, "Merrow"),
  (:city, "Merrow Bay"),
  (:region, "Illinois"),
  (:postal_code, "10115"),
  (:care_of, "c/o Jo"),
  (:organization, "3M Ltd"),
  (:building, "Block C"),
  (:building, "Sears Tower"),
  (:house_number, "12 bis"),
  (:street, "Hauptstraße"),
  (:street, "深南路"),
  (:po_box, "PO Box 1"),
  (:district, "Zone Ⅳ"),
  (:city, "Cre\u{301}py"),
  (:postal_code, "GU1 2AA"),
  (:unclassified, "ring twice, then wait"),
  (:unclassified, "Illinois"),
  (:recipient, "Lincoln Avenue"),
  (:building, "Block II"),
  (:building, "Tower Two"),
  (:plain_line, "Lincoln Avenue"),
  (:plain_line, "Rua Augusta, 1500"),
  (:plain_line, "Ottawa ON K1M 1M4"),
  (:plain_line, "Old Block C, Phase II North"),
  (:phone, "Tel. 030 1234567"),
  (:phone, "Illinois"),
]

// This many of the first parts in stock make an ordinary address.
const ordinary_size = 10

const numbered_details: List<Text> = ["3M Ltd", "Block C", "Zone Ⅳ", "Block II"]

fn short_form(part: Part, given: Template) -> Text {
  match "{given.code} {part.field.name} {part.text}" {
    "US street Lincoln Avenue" => "Lincoln Ave"
    "US organization Acme Corporation" => "Acme Corp"
    "US region Illinois" => "IL"
    "DE street Hauptstraße" => "Hauptstr."
    else => part.text
  }
}

fn can_go(part: Part, parts: [Part], flags: [Flag]) -> Bool {
  needs: List<Field> = match part.field {
    :organization => [:recipient]
    :building => [:house_number]
    :district if flags.has(:guessed(:district)) => [:street, :city, :region]
    :district => [:street, :city]
    else => [:postal_code, :city]
  }

  if part.field == :organization and parts.all(each => each.field is not :street | :po_box) {
    return false
  }

  not numbered_details.has(part.text) and needs.all(field => parts.any(each => each.field == field))
}

fn model(parts: [Part], flags: [Flag], given: Template, ending: [Text], size: LabelSize) -> Label? {
  (room, width) = (size.max_lines - ending.size, size.max_width)
  for turns in 0..=given.optional.size {
    dropped = given.optional[..turns].flat_map(
      field => parts.filter(part => part.field == field and can_go(part, parts, flags))
    )
    kept = parts.filter(part => part.field != :phone and not dropped.has(part))
    if joined(filled(kept, given).map(line => text_of(line)), room, width) is some(lines) {
      return Label { lines: lines + ending, dropped }
    }

    short = filled(kept.map(part => Part { ..part, text: short_form(part, given) }), given)
    narrow = short.flat_map(line => wrapped(line.flat_map(unit => split_unit(unit)), width))
    if joined(narrow, room, width) is some(lines) {
      abbreviated = kept.filter(part => short_form(part, given) != part.text)
      return Label { lines: lines + ending, abbreviated, dropped }
    }
  }

  none
}

// Compares the two at every height, so that each limit is tried from both sides.
fn compare(chosen: [(Field, Text)], max_width: Size, is_foreign: Bool, flags: [Flag] = []) {
  parts = chosen.map(((field, text)) => Part { field, text })
  for given in [
    samples.germany(),
    samples.united_states(),
    samples.britain(),
    samples.brazil(),
    samples.china(),
  ] {
    writer =
      LabelWriter.new([given, samples.hong_kong()], if is_foreign { "HK" } else { given.code })
    record = Address { country: given.code, parts, flags }
    ending: List<Text> = if is_foreign { [given.name] } else { [] }
    is_wide_enough = ending.all(name => display_width(name) <= max_width)
    for max_lines in 0..=parts.size + 3 {
      size = LabelSize { max_lines, max_width }
      if parts.all(part => part.field == :phone) {
        expect writer.lay_out(record, size) fails :empty
      } else if is_wide_enough and model(parts, flags, given, ending, size) is some(expected) {
        expect writer.lay_out(record, size) == expected
      } else {
        expect writer.lay_out(record, size) fails :does_not_fit
      }
    }
  }
}

type Width = Int where 0 <= it <= 48
type Picks = List<u8> where 1 <= it.size <= 8

test "an ordinary address is laid out as the model says, at every size" {
  set_time_limit(120s)
  compare(stock[..ordinary_size], each(0..49), each(false, true))
}

test "any parts in any order are laid out as the model says" (
  picks: Picks,
  max_width: Width,
  is_foreign: Bool,
) {
  set_time_limit(120s)
  chosen = picks.map(pick => stock[Int(pick) % stock.size])
  compare(chosen + stock[..each(0, ordinary_size)], max_width, is_foreign)
}

test "a guessed district or city is laid out as the model says, with a region or without" (
  max_width: Width,
  is_foreign: Bool,
) {
  set_time_limit(120s)
  has_region = each(false, true)
  chosen = stock[..ordinary_size].filter(((field, _)) => has_region or field != :region)
  compare(chosen, max_width, is_foreign, [:guessed(each(Field.district, :city))])
}

test "plain lines are laid out as the model says, whatever template their country has been given" {
  set_time_limit(120s)
  compare(stock.filter(((field, _)) => field is :plain_line | :unclassified), each(0..49), true)
}
