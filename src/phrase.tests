import ./words { split }

fn phrases(texts: [Str]) -> List<Phrase> { texts.filter_map(text => Phrase.parse(text)) }

test "the longest phrase wins" {
  states = phrases(["Virginia", "West Virginia", "West"])
  expect match_at_end(states, split("Elkins west VIRGINIA")) == 2
  expect match_at_end(states, split("Key West, Virginia")) == 1
  expect match_at_start(states, split("West Virginia 26241")) == 2
  expect match_at_start(states, split("Ohio")) == 0
  expect match_at_end(states, []) == 0
}

test "an ending matches the end of a word" {
  expect match_at_start(phrases(["-straße"]), split("HAUPTSTRASSE 5")) == 1
  expect match_at_start(phrases(["-straße"]), split("Straßenbahn")) == 0
}

test "a phrase needs something to look for" {
  expect Phrase.parse(each("", " ", ".", "-", "-two words")) is none
}

test "a phrase may have a comma of its own" {
  korea = phrases(["Korea, Republic of"])
  expect match_at_end(korea, split(each("Seoul, Korea, Republic of", "Korea Republic of"))) == 3
  expect match_at_end(korea, split("Korea\nRepublic of")) == 0
}

test "an ending's stem is found however the ending is spelled" {
  [ending] = phrases(["-straße"]) else panic("a bad phrase")
  expect ending.stem_size(each("Hofstraße", "HOFSTRASSE.", "Hofstraße" + ".".repeat(20_000))) == 3
  expect ending.stem_size(each("Hofweg", "Hofstrecke")) is none
}
