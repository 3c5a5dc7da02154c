import ./samples

// Writes the parts and then the flags. An unclassified part is in brackets, and a phone part in
// angle brackets.
fn outline(record: Address) -> Text {
  parts = record.parts.map(part => match part.field {
    :plain_line => part.text
    :phone => "<{part.text}>"
    else => "[{part.text}]"
  })

  leftovers = address.unclassified_flags(record.parts)
  expect record.flags.first_items(leftovers.size + 1) == leftovers + [:as_pasted]
  parts.join("|") + match record.flags[leftovers.size + 1..] {
    [] => ""
    [:guessed_country] => " ?"
    else => " and other flags"
  }
}

fn parts_read(pasted: Str) -> Text { outline(samples.name_only_writer().read(pasted)) }

test parts_read {
  "Al\nVia Po; 5 - int 2\n\n00184 Roma\nItalia"   => "Al|Via Po, 5, int 2|00184 Roma"
  "Al\nVia Po 12 - 14\tRoma\nItalia"              => "Al|Via Po 12 - 14, Roma"
  "Al, Via Po - Roma, Italia"                     => "Al|Via Po|Roma"
  "\nAl, Roma\nItalia\n00184, al@x.it"            => "Al|Roma|00184|al@x.it ?"
  "Al, Via Po\n00184 Roma Italy"                  => "Al, Via Po|00184 Roma Italy ?"
  "Al\nRoma, Italia, 00184"                       => "Al|Roma, 00184 ?"
  "Al\nRoma, Italia\n00184"                       => "Al|Roma|00184 ?"
  "Al\nRoma\nItalia, 00184"                       => "Al|Roma|00184 ?"
  "Al\nRoma\nItalia 00184"                        => "Al|Roma|Italia 00184 ?"
  "Al, Acme GmbH, Tel. 1234567, Via Po 5, Italia" => "Al|Acme GmbH|<Tel. 1234567>|Via Po 5"
  "Al\nItalia\nItalia"                            => "Al|Italia"
  "Al\nRoma\nItalia *\n-"                         => "Al|Roma|*|-"
  "Al\n06 1234567\nRoma\nItalia"                  => "Al|<06 1234567>|Roma"
  "Al, Tel. 1234567, Acme\nRoma\nItalia"          => "Al|<Tel. 1234567>|Acme|Roma"
  "Al, Roma\nTel. 1234567\nItalia"                => "Al|Roma|<Tel. 1234567>"
  "Al\n00184, Roma +39 06 1234567\nItalia"        => "Al|00184, Roma +39 06 1234567"
  "Al\nRoma\nItalia\nLuca 06 1234567"             => "Al|Roma|<Luca 06 1234567>"
  "Al\nRoma\nItalia +39 06 1234567"               => "Al|Roma|<Italia +39 06 1234567> ?"
  "Al\nSantos, 11010-000\nBrasil"                 => "Al|Santos, 11010-000"
  "Al\nSantos\nBrasil\n11010-000"                 => "Al|Santos|[11010-000]"
  "Al\nRoma, Italia, 06 - 1234567"                => "Al|Roma|<06 - 1234567>"
  "Al\nRoma, Italia, Tel. 06 1234567, 00184"      => "Al|Roma|<Tel. 06 1234567>|00184 ?"
  "Al\nSantos\nBrasil 11010-000\n13 3201 5000"    => "Al|Santos|Brasil 11010-000|<13 3201 5000> ?"
}

test "a name with nothing else but phone numbers is refused as empty" {
  expect samples.name_only_writer().read(
    each("", "Fax 1234567\n") + "Italia" + each("\nTel. 1234567", " +39 1234567")
  ) fails :empty
  expect samples.name_only_writer().read(each("Italia", "\nPapua New Guinea,")) fails :empty
}

test "a template's name comes before a name-only one, and that before a postal code" {
  writer = samples.name_only_writer()
  top = "Anna Roth\nHauptstraße 5\n10115 Berlin"
  expect writer.read(top).country == "DE"
  expect writer.read("{top}\nJordan").country == "JO"
  expect writer.read("{top}\nGermany\nJordan").country == "DE"
}

fn parts_given(code: Str, pasted: Str) -> Text {
  record = samples.name_only_writer().read_as(pasted, code)
  expect record.country == code
  outline(record)
}

test parts_given {
  "GE", "Al\nTbilisi"                            => "Al|Tbilisi"
  "GE", "Al\nTbilisi\nGeorgia"                   => "Al|Tbilisi"
  "GE", "Al\nTbilisi\nGeorgia\n0108"             => "Al|Tbilisi|0108 ?"
  "GE", "Al\n0108 Tbilisi Georgia"               => "Al|0108 Tbilisi Georgia ?"
  "GE", "Al\nTbilisi\nGeorgia\nTel. 32 212 3456" => "Al|Tbilisi|<Tel. 32 212 3456>"
  "GE", "Al\nTbilisi\nGeorgia\nring twice"       => "Al|Tbilisi|Georgia|ring twice"
  "GE", "Al\nTbilisi\nItalia"                    => "Al|Tbilisi|Italia"
  "GE", "Al\n10115 Berlin\nGermany"              => "Al|10115 Berlin|Germany"
  "GE", "Al, Tbilisi"                            => "Al|Tbilisi"
  "GE", "Al, Tbilisi\nTel. 32 212 3456\n-"       => "Al|Tbilisi|<Tel. 32 212 3456>|-"
  "GE", "Al\n+995 32 2123456\nTbilisi"           => "Al|<+995 32 2123456>|Tbilisi"
  "GE", "Al\n0108, Tbilisi, 32 - 2123456"        => "Al|0108, Tbilisi|32 - 2123456"
  "BR", "Al\nSantos - SP\n11010-000"             => "Al|Santos, SP|11010-000"
  "GN", "Al\n411 Lae Papua New Guinea"           => "Al|411 Lae Papua New Guinea"
  "MX", "Al\n87501 Santa Fe New Mexico"          => "Al|87501 Santa Fe New Mexico"
}

test "a paste needs more than its country's name, even if the caller gives the country" {
  expect samples.name_only_writer()
    .read_as(each("", " ,", "Georgia", "Tel. 1234567", "Georgia\nTel. 1234567"), "GE") fails :empty
}

test "a phone number that a country's name leads doesn't move a complete address" {
  top = each(
    "Anna Roth\nHauptstraße 5\n10115 Berlin",
    "Al\nRoma\nItalia",
    "Al\n00184 Roma Italy",
    "Al\nSantos\nBrasil 11010-000",
  )

  plain = samples.name_only_writer().read(top)
  phone = Part { field: :phone, text: "Jordan 030 1234567" }
  record = samples.name_only_writer().read("{top}\n{phone.text}")
  expect record.country == plain.country and record.parts == plain.parts + [phone]
}

test "a name that leads a phone number counts if the paste would be refused without it" {
  top = each("Al\nRua Augusta 1500\nSantos", "Al\nRua Augusta 15000\nSantos\nSP")
  expect samples.name_only_writer().read(top) fails
  expect samples.name_only_writer().read("{top}\nBrasil 11010-000").country == "BR"
}
