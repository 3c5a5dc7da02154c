// Records which field each pasted word belongs to. A rule can't change or remove a word, so one
// that misreads an address can't lose any of it.

import ./address { Address, Field, Flag, Part }
import ./phrase
import ./refusal { Refusal }
import ./template { Country }
import ./words { Word }

// The words from `from` up to, but not including, `to`.
pub data Span { from: Size, to: Size }

pub fn Span.size(self) -> Size { @to - @from }

pub fn Span.first(self, count: Size) -> Span { Span { from: @from, to: @from + count } }

pub fn Span.last(self, count: Size) -> Span { Span { from: @to - count, to: @to } }

// How often a word is in this span of the paste.
pub spec fn Span.count(self, pasted: [Word], word: Str) -> Int {
  if @from <= @to <= pasted.size { words.count(pasted[@from..@to], word) } else { 0 }
}

pub type Side = before | after

pub fn Side.opposite(self) -> Side {
  if self == :before { :after } else { :before }
}

type Mark { field: Field = :unclassified, begins_part: Bool = false }

// One way to read a paste as an address of one country.
pub type Reading {
  pub readonly words: [Word],
  pub readonly country: read Country,
  // Where the postal code is. Without one, it's an empty span at the city's end of the paste.
  pub readonly anchor: Span,
  marks: List<Mark>,
  guesses: List<Field> = [],
}
  claim @marks.size == @words.size

pub fn Reading.new(pasted: [Word], country: read Country, postal_code: Span?) -> Reading {
  edge = if country.is_largest_first() { 0 } else { pasted.size }
  var reading = Reading {
    words: pasted,
    country,
    anchor: postal_code else Span { from: edge, to: edge },
    marks: List.filled(pasted.size, Mark {}),
  }

  reading.assign(reading.anchor, :postal_code)
  reading
}

// Makes the span a part.
pub fn Reading.assign(edit self, span: Span, field: Field) {
  for at in span.from..span.to { @marks[at] = Mark { field, begins_part: at == span.from } }
}

pub fn Reading.flag_guess(edit self, field: Field) { @guesses.push_unique(field) }

pub fn Reading.words_in(self, span: Span) -> [Word] { @words[span.from..span.to] }

// Returns the first stretch of words that belong to the field.
pub fn Reading.span_of(self, field: Field) -> Span? {
  from = try @marks.find_where(mark => mark.field == field)
  size = @marks[from..].find_where(mark => mark.field != field) else (@marks.size - from)
  Span { from, to: from + size }
}

pub fn Reading.has(self, field: Field) -> Bool { @marks.any(mark => mark.field == field) }

// Returns the runs, in order. A run is a stretch of unassigned words with no comma or line break.
// One that's only signs is left out, so that no rule takes it for a part.
pub fn Reading.runs(self) -> List<Span> {
  var runs = List<Span>()
  for at, mark in @marks {
    if mark.field != :unclassified or @is_dividing_dash(at) { continue }
    if edit runs.last() is some(run) and run.to == at and @words[at].gap == :space {
      run.to = at + 1
    } else {
      runs.push(Span { from: at, to: at + 1 })
    }
  }

  runs.filter(run => not @has_only_signs(run))
}

// A dash between two numbers turns out to be a separator once a part has taken just one of them.
// This is the last of the steps that separators.stet lists.
fn Reading.is_dividing_dash(self, at: Size) -> Bool {
  at > 0
    and @words[at].is_inner_dash()
    and @marks[at].field == :unclassified
    and not (@has_leftover_before(at) and @marks.get(at + 1)?.field == :unclassified)
}

pub fn Reading.has_only_signs(self, span: Span) -> Bool { words.are_signs(@words_in(span)) }

// Returns the runs on one side of the anchor, nearest first.
pub fn Reading.runs_on(self, side: Side) -> List<Span> {
  match side {
    :before => @runs().filter(run => run.to <= @anchor.from).reversed()
    :after => @runs().filter(run => run.from >= @anchor.to)
  }
}

// Returns the side of the anchor where the country writes a field.
pub fn Reading.side_of(self, field: Field) -> Side {
  is_after = if @anchor.size() == 0 {
    @country.is_largest_first()
  } else {
    @country.puts_before(:postal_code, field)
  }

  if is_after { :after } else { :before }
}

// Returns true if only a space is between the span and the postal code.
pub fn Reading.touches_anchor(self, span: Span) -> Bool {
  if @anchor.size() == 0 { return false }
  (span.to == @anchor.from and @words[span.to].gap == :space)
    or (span.from == @anchor.to and @words[span.from].gap == :space)
}

// Returns true if nothing but the region is between the span and the anchor.
pub fn Reading.reaches_anchor(self, span: Span) -> Bool {
  between = if span.to <= @anchor.from {
    Span { from: span.to, to: @anchor.from }
  } else {
    Span { from: @anchor.to, to: span.from }
  }

  @is_all(between, :region)
}

// Returns true if the span has nothing but that field and signs.
pub fn Reading.is_all(self, span: Span, field: Field) -> Bool {
  for at in span.from..span.to {
    if @marks[at].field != field and not words.are_signs(@words[at..at + 1]) { return false }
  }

  true
}

// Returns true if the word just before `at` is unassigned.
pub fn Reading.has_leftover_before(self, at: Size) -> Bool {
  @marks.get(at - 1)?.field == :unclassified
}

pub fn Reading.has_digit(self, span: Span) -> Bool {
  @words_in(span).any(word => words.has_digit(word.text))
}

// Returns true if one of the country's keywords for the field is anywhere in the span.
pub fn Reading.has_keyword(self, span: Span, field: Field) -> Bool {
  for from in span.from..span.to {
    if phrase.match_at_start(@country.keywords(field), @words[from..span.to]) > 0 { return true }
  }

  false
}

pub fn Reading.parts(self) -> List<Part> {
  claim every word: Text { address.count(result, word) == words.count(@words, word) }
  claim result.is_empty() == @words.is_empty()

  @part_spans()
    .map(span => Part { field: @marks[span.from].field, text: words.join(@words_in(span)) })
}

// Each line of words that no rule assigned becomes an unclassified part.
pub fn Reading.part_spans(self) -> List<Span> {
  claim every span in result { span.from < span.to <= @words.size }
  claim every word: Text {
    result.sum(span => span.count(@words, word)) == words.count(@words, word)
  }

  claim result.is_empty() == @words.is_empty()

  var spans = List<Span>(), from = 0
  for to in 1..@marks.size + 1 {
    invariant 0 <= from < to
      and (to <= @marks.size or from == @marks.size)
      and spans.is_empty() == (from == 0)
    invariant every word: Text {
      spans.sum(span => span.count(@words, word)) == words.count(@words[..from], word)
    }

    field = @marks[from].field
    if @marks.get(to) is some(next) and next.field == field and not next.begins_part {
      if field != :unclassified or @words[to].gap != :line { continue }
    }

    if not (to == from + 1 and @is_dividing_dash(from)) { spans.push(Span { from, to }) }
    from = to
  }

  spans
}

pub fn Reading.to_address(self) -> Address fails Refusal {
  claim fails == @words.is_empty()
  claim if succeeds { result.country == @country.code and result.flags_leftovers() }
  claim if succeeds {
    every word: Text {
      address.count(result.parts, word) == words.count(@words, word)
    }
  }

  parts = @parts()
  if parts.is_empty() { fail Refusal.empty }

  var flags = address.unclassified_flags(parts)
  for slot in @country.slots {
    if @is_expected(slot.field) and not @has(slot.field) { flags.push(:missing(slot.field)) }
  }

  for field in @guesses { flags.push(:guessed(field)) }

  Address { country: @country.code, parts, flags }
}

// Returns true if mail is unlikely to arrive without the field.
fn Reading.is_expected(self, field: Field) -> Bool {
  match field {
    :city | :postal_code => true
    :region => not @country.optional.has(:region)
    :recipient => not @has(:organization)
    :street => not @has(:po_box)
    :house_number => @has(:street) and not @has(:building)
    else => false
  }
}
