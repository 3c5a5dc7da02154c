import ./samples

// Writes the words with a bar for each break, with a template and then without.
fn divided(pasted: Str) -> Text {
  all = words.split(pasted)
  [true, false].map(has_template => runs_of(rejoined(all, [], has_template))).join(" or ")
}

fn runs_of(all: [Word]) -> Text {
  var text = "", from = 0
  for to in 1..=all.size {
    if all.get(to)?.gap == :space { continue }
    text.add((if from > 0 { "|" } else { "" }) + words.join(all[from..to]))
    from = to
  }

  text
}

test divided {
  "km 14,5,28108"        => "km 14,5|28108 or km 14,5|28108"
  "PH 123 - 2"           => "PH 123 - 2 or PH 123 - 2"
  "Ph 1234567 - 2"       => "Ph 1234567|2 or Ph 1234567|2"
  "1,2,3"                => "1,2,3 or 1,2,3"
  "C - 123"              => "C - 123 or C - 123"
  "123 – 2 - 1015 CS"    => "123 – 2|1015 CS or 123 – 2|1015 CS"
  "01310 - 100 Santos"   => "01310|100 Santos or 01310 - 100 Santos"
  "Flat 3,12 Strand"     => "Flat 3|12 Strand or Flat 3,12 Strand"
  "5 - 030 1234567"      => "5|030 1234567 or 5|030 1234567"
  "5,1000"               => "5|1000 or 5|1000"
  "14, 5 ,6;7\t8,,9,\n1" => "14|5|6|7|8|9|1 or 14|5|6|7|8|9|1"
  "B,12,al1@x.it"        => "B|12|al1@x.it or B|12|al1@x.it"
}

fn firms_in(pasted: Str) -> Text {
  runs_of(rejoined(words.split(pasted), [Country.new(samples.germany())], has_template: true))
}

test firms_in {
  "A, B\nC , D – E,F gmbh.,\nG, H" => "A|B|C, D – E,F gmbh.|G|H"
  "Roth，Acme GmbH ®"              => "Roth, Acme GmbH ®"
  "Al | Roth, Acme GmbH"           => "Al|Roth, Acme GmbH"
  "A\tB; C,, D,\tAcme GmbH"        => "A|B|C|D|Acme GmbH"
  "Roth, 3M GmbH"                  => "Roth|3M GmbH"
  "Acme GmbH, Roth"                => "Acme GmbH|Roth"
}

fn led(pasted: Str) -> Text { words.join(split_paste(pasted)) }

test led {
  "Tél.\t:\t01 23"             => "Tél. : 01 23"
  "Fax\t-\t+49 30"             => "Fax - +49 30"
  "Office: - 512 555"          => "Office: 512 555"
  "Office - 1201"              => "Office, 1201"
  "Schweiz - +41 79 123 45 67" => "Schweiz, +41 79 123 45 67"
  "Handy\t12345 High Street"   => "Handy, 12345 High Street"
  "Tel.\t, 030 1234567"        => "Tel., 030 1234567"
  "Tel.\t\n030 1234567"        => "Tel., 030 1234567"
  "Tel.\t-"                    => "Tel., -"
}
