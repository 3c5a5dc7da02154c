fn words_matched(shape: Str, pasted: Str) -> Size? {
  (Shape.parse(shape) else panic("a bad shape")).match_at_start(words.split(pasted))
}

test words_matched {
  "#####", "10115 Berlin"            => 1
  "#####", "1011 Berlin"             => none
  "#####", "101155"                  => none
  "#####", "101 15"                  => none
  "#####", ""                        => none
  "@@#@ #@@", "SW1A 2AA UK"          => 2
  "@@#@ #@@", "sw1a2aa"              => 1
  "@@#@ #@@", "SW1A, 2AA"            => none
  "@@#@ #@@", "SW1A"                 => none
  "@@#@ #@@", "SW11 2AA"             => none
  "LV-####", "lv-1050"               => 1
  "###-####", "163 - 8001, Japan"    => 3
  "###-####", "123 - 1000 Bruxelles" => none
  "LV-####", "LT-1050"               => none
  "〒###-####", "〒１００−０００１"  => 1
}

expect Shape.parse("99999") is none
