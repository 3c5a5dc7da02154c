import ./src/address { Part }
import ./src/samples

test "a writer needs one sound template for each code, and one for home" {
  hong_kong = Template { code: "HK", name: "HONG KONG", lines: [`{recipient}`] }
  expect LabelWriter.new([hong_kong], "HK") succeeds
  expect LabelWriter.new([hong_kong], "DE") fails TemplateError { code: "DE", flaw: :missing }
  expect LabelWriter.new([hong_kong, hong_kong], "HK") fails TemplateError {
    code: "HK",
    flaw: :repeated_code,
  }

  expect LabelWriter.new([Template { ..hong_kong, name: "" }], "HK") fails TemplateError {
    code: "HK",
    flaw: :bad_name(_),
  }
}

test "the caller can settle which country a paste is for" {
  writer = samples.template_writer("GB")
  pasted = "Al\nAm Markt 5\n10115 Berlin\nring twice"
  expect writer.read(pasted) fails :unknown_country("ring twice")
  expect writer.read_as(pasted, "DE").flags == [:unclassified("ring twice")]
  expect writer.read_as(pasted + "\nGermany", "DE") == writer.read_as(pasted, "DE")
  expect writer.read_as(pasted, "XX") fails :no_template("XX")
}

test "only mail that goes abroad names its country" {
  pasted = "Anna Roth, Am Markt 5, 10115 Berlin, Deutschland"
  size = LabelSize { max_lines: 5, max_width: 30 }
  (record, at_home) = samples.template_writer("DE").write(pasted, size)
  expect at_home.lines == ["Anna Roth", "Am Markt 5", "10115 Berlin"]
  expect samples.template_writer("GB").lay_out(record, size).lines == at_home.lines + ["GERMANY"]
}

test "two countries can't share a name, though one may repeat its own" {
  first = Template { code: "CG", name: "CONGO", lines: [], aliases: ["Congo"] }
  second = Template { code: "CD", name: "DR CONGO", lines: [], aliases: ["Congo."] }
  expect LabelWriter.new([first], "CG") succeeds
  expect LabelWriter.new([first, second], "CG") fails TemplateError {
    code: "CD",
    flaw: :shared_name("Congo."),
  }
}

test "a stored record needs some parts, and a country that has a template" {
  size = LabelSize { max_lines: 5, max_width: 30 }
  expect samples.template_writer("GB")
    .lay_out(Address { country: "DE", parts: [] }, size) fails :empty
  expect samples.template_writer("GB")
    .lay_out(Address { country: "XX", parts: [] }, size) fails :no_template("XX")
}

test "a town that's taken for a district isn't given up" {
  pasted = "Alice Long\n12 High Street\nBirmingham\nWest Midlands\nB1 1AA\nUK"
  size = LabelSize { max_lines: 5, max_width: 20 }
  expect samples.template_writer("DE").write(pasted, size) fails :does_not_fit
}

fn spain() -> NameOnlyCountry {
  NameOnlyCountry { code: "ES", name: "SPAIN", aliases: ["España"] }
}

fn beside_spain(other: NameOnlyCountry, home: Str = "DE") -> LabelWriter {
  LabelWriter.with_name_only(samples.all(), [spain(), other], home)
}

test "a name-only country is checked as a template is, and can't be home" {
  peru = NameOnlyCountry { code: "PE", name: "PERU", aliases: ["Perú"] }
  expect beside_spain(peru) succeeds
  expect beside_spain(peru, home: "PE") fails TemplateError { code: "PE", flaw: :missing }
  expect beside_spain(NameOnlyCountry { ..peru, code: each("FR", "ES") }) fails TemplateError {
    flaw: :repeated_code,
    ..,
  }

  expect beside_spain(NameOnlyCountry {
    ..peru,
    aliases: [each("U.K.", "espana")],
  }) fails TemplateError { code: "PE", flaw: :shared_name(_) }

  expect beside_spain(NameOnlyCountry {
    ..peru,
    name: each("", "A\nB", "-land"),
  }) fails TemplateError { code: "PE", flaw: :bad_name(_) }
}

test "a stored record can be laid out for a name-only country, whatever its fields" {
  writer = LabelWriter.with_name_only(samples.all(), [spain()], "DE")
  parts = [
    Part { field: each(:plain_line, :organization), text: "Acme" },
    Part { field: :plain_line, text: "28013 Madrid" },
  ]

  record = Address { country: "ES", parts }
  expect writer.lay_out(record, LabelSize { max_lines: 3, max_width: 12 }).lines
    == ["Acme", "28013 Madrid", "SPAIN"]
  expect writer.lay_out(record, LabelSize { max_lines: 2, max_width: 18 }).lines
    == ["Acme, 28013 Madrid", "SPAIN"]
  expect writer.lay_out(record, LabelSize { max_lines: 2, max_width: 17 }) fails :does_not_fit
}

test "a phone part takes no room and isn't given up, wherever it is and whatever it holds" {
  writer = samples.template_writer("GB")
  plain = writer.read("Anna Roth, Am Markt 5, links, 10115 Berlin, Germany")
  var record = copy plain
  phone = Part { field: :phone, text: each("Tel. 030 1234567", "", "030\n1234567") }
  record.parts.insert(each(0..=plain.parts.size), phone)

  size = LabelSize { max_lines: 5, max_width: 12 }
  expect writer.lay_out(record, size) == writer.lay_out(plain, size)
  expect writer.lay_out(record, LabelSize { ..size, max_lines: 4 }) fails :does_not_fit
  expect writer.lay_out(Address { ..plain, parts: [phone] }, size) fails :empty
}
