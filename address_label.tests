test "a writer needs one sound template for each code, and one for home" {
  hong_kong = Template { code: "HK", name: "HONG KONG", lines: [`{recipient}`] }
  expect LabelWriter.new([hong_kong], "HK") succeeds
  expect LabelWriter.new([hong_kong], "DE") fails TemplateError { code: "DE", flaw: :missing }
  expect LabelWriter.new([hong_kong, hong_kong], "HK") fails TemplateError {
    code: "HK",
    flaw: :repeated_code,
  }

  expect LabelWriter.new([Template { ..hong_kong, name: "" }], "HK") fails TemplateError {
    code: "HK",
    flaw: :bad_name(_),
  }
}
