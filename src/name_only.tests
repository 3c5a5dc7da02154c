import ./samples

// Returns the name that's found, after its country's code.
fn name_in(pasted: Str) -> Text {
  directory = Directory.new(samples.name_only().map(each => Country.new(each.as_template())))
  all = words.split(pasted)
  found = directory.find(all, samples.few().map(each => Country.new(each))) else return ""
  "{directory.countries[found.index].code} {words.join(all[found.span.from..found.span.to])}"
}

test name_in {
  ""                                       => ""
  "Italia"                                 => "IT Italia"
  "Roma\nitalia."                          => "IT italia."
  "Roma - Italia -\n*\nTel. 06 1234567\n-" => "IT Italia"
  "Roma, Italia 00184"                     => "IT Italia"
  "Roma, Italia, Fax 06 1234567, al@x.it 00184" => "IT Italia"
  "São Paulo, Brasil 01304-001"            => "BR Brasil"
  "Roma, Italia, ring twice"               => ""
  "Roma, Italia, Tel. 123"                 => ""
  "00184 Roma Italy"                       => "IT Italy"
  "00184 Roma Italy -, Tel. 06 1234567"    => "IT Italy"
  "00184, Roma Italy"                      => ""
  "00184 Roma Italy, al@x.it"              => ""
  "Roma Italy 00184"                       => ""
  "Jordan, Italia"                         => "IT Italia"
  "Italia, Jordan 11118"                   => "JO Jordan"
  "Lae, Papua New Guinea"                  => "PG Papua New Guinea"
  "Lae 411 Papua New Guinea"               => "PG Papua New Guinea"
  "Conakry, Guinea"                        => "GN Guinea"
  "Seoul, South Korea"                     => "KR South Korea"
  "Seoul, Korea, Republic of"              => "KR Korea, Republic of"
  "Atlanta, Georgia"                       => ""
  "Atlanta, Georgia 30301"                 => ""
  "1 Elm St Santa Fe New Mexico"           => ""
  "1 Mall Belfast Northern Ireland"        => ""
  "1 Quay Cork Ireland"                    => "IE Ireland"
}
