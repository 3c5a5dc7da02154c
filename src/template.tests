fn plain() -> Template {
  Template {
    code: "XX",
    name: "EXAMPLIA",
    lines: [`{recipient}`, `{city}, {postal_code}`],
    postal_codes: ["####"],
  }
}

test "a line's fields keep their order and separators" {
  country = Country.new(plain())
  expect country.slots.map(slot => (slot.field, Int(slot.line)))
    == [(:recipient, 0), (:city, 1), (:postal_code, 1)]
  expect country.slots[2].separator == ", "
  expect country.puts_before(:city, :postal_code)
  expect not country.puts_before(:postal_code, :city) and not country.puts_before(:city, :region)
}

test "a line is only fields with separators between them" {
  line = each(
    "",
    "city",
    `{town}`,
    `{city`,
    `({city})`,
    `{city}.`,
    `{city}{street}`,
    `{city}} {street}`,
    `{unclassified}`,
    `{plain_line}`,
    `{phone}`,
    "\{city}\n\{street}",
  )
  expect Country.new(Template { ..plain(), lines: [line] }) fails :bad_line(_)
}

test "a name has to be printable, and have words" {
  expect Country.new(Template { ..plain(), name: each("", "A\nB", "-land") }) fails :bad_name(_)
  expect Country.new(Template { ..plain(), aliases: ["."] }) fails :bad_name(_)
}

test "a template has to agree with itself" {
  expect Country.new(Template { ..plain(), lines: [`{city}`, `{city}`] }) fails :repeated_field(
    :city
  )
  expect Country.new(Template { ..plain(), lines: [`{city}`] }) fails :postal_code_mismatch
  expect Country.new(Template { ..plain(), postal_codes: [] }) fails :postal_code_mismatch
  expect Country.new(Template { ..plain(), postal_codes: ["9999"] }) fails :bad_postal_shape(_)
  expect Country.new(Template { ..plain(), lines: [`{region} {postal_code}`] }) fails :no_regions
}

test "keywords that could never match are refused" {
  blank = Keywords { field: :street, phrases: [" "] }
  title = Keywords { field: :recipient, phrases: ["Mr"] }
  expect Country.new(Template { ..plain(), keywords: [blank] }) fails :bad_phrase(_)
  expect Country.new(Template { ..plain(), keywords: [title] }) fails :takes_no_keywords(:recipient)
}

test "only details can be optional" {
  field = each(Field.house_number, :apartment, :postal_code, :po_box, :recipient, :unclassified)
  expect Country.new(Template { ..plain(), optional: [field] }) fails :never_optional(_)
  expect Country.new(Template { ..plain(), optional: [:region, :region] }) fails :repeated_field(_)
}

test "a template can't abbreviate a number" {
  flat = Abbreviation { field: :apartment, full: "Apartment", short: "Apt" }
  expect Country.new(Template { ..plain(), abbreviations: [flat] }) fails :bad_abbreviation(_)
}

test "a template can't use plain lines or phone numbers in any way" {
  field = each(Field.plain_line, :phone)
  marked = Keywords { field, phrases: ["Via"] }
  short = Abbreviation { field, full: "Viale", short: "V.le" }
  expect Country.new(Template { ..plain(), keywords: [marked] }) fails :takes_no_keywords(_)
  expect Country.new(Template { ..plain(), abbreviations: [short] }) fails :bad_abbreviation(_)
  expect Country.new(Template { ..plain(), optional: [field] }) fails :never_optional(_)
}
