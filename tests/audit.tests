// Judges a record by the rules in NOTES.md, without any of the reader's code. It traces each pasted
// word to its place in a part, or else to a name of the country that stands where a name counts.

import unicode
import ../src/address { Address, Field, Flag, Part }
import ../src/samples

data Typed { text: Text, follows_break: Bool, may_vanish: Bool }

// A dash between spaces may be a break or part of a number. src/words.tests covers which it is.
fn typed_words(text: Str) -> List<Typed> {
  var all = List<Typed>()
  for run in text.replace("\n", ",").split(',') {
    words = run.words().list()
    for at, word in words {
      may_vanish = word == "-" and 0 < at < words.size - 1
      follows_break = at == 0 or may_vanish or all.last()?.may_vanish == true
      all.push(Typed { text: word, follows_break, may_vanish })
    }
  }

  all
}

fn texts(typed: [Typed]) -> List<Text> { typed.map(word => word.text) }

type Role = part(Field) | phone | name

// What a part has between two of its commas.
data Run { words: List<Text>, role: Role, begins_part: Bool }

fn runs_of(part: Part) -> List<Run> {
  role: Role = if is_phone(part) { :phone } else { :part(part.field) }
  var runs = List<Run>()
  for piece in part.text.split(',') {
    words = texts(typed_words(piece))
    if not words.is_empty() { runs.push(Run { words, role, begins_part: runs.is_empty() }) }
  }

  runs
}

fn is_phone(part: Part) -> Bool {
  after_lead = part.text.cut(' ').1 else ""
  part.field is :phone | :unclassified
    and not part.text.has(',')
    and part.text.bytes.count(byte => byte.is_digit()) >= 7
    and after_lead.bytes.all(byte => byte.is_digit() or " +()/-.".bytes.has(byte))
}

// A stretch of the paste, and what it became.
data Traced { role: Role, follows_break: Bool, precedes_break: Bool }

fn Traced.is_alone(self) -> Bool { @follows_break and @precedes_break }

fn traced(rest: [Typed], size: Size, role: Role) -> Traced {
  precedes_break = rest.get(size)?.follows_break else true
  Traced { role, follows_break: rest[0].follows_break, precedes_break }
}

// `is_certain` is true if the record claims to know its country from the paste alone.
data Audit { names: List<Text>, may_begin_with_name: Bool, is_certain: Bool, is_flagged: Bool }

pub fn is_faithful(record: Address, pasted: Str, is_country_given: Bool = false) -> Bool {
  given = samples.template_for(record.country)
  is_flagged = record.flags.has(:guessed_country)
  audit = Audit {
    names: [given.name] + given.aliases,
    may_begin_with_name: record.country == "CN",
    is_certain: not is_flagged and not is_country_given,
    is_flagged,
  }

  leftovers = record.parts.filter(part => part.field == :unclassified)
  record.flags.filter(flag => flag is :unclassified(_))
      == leftovers.map(part => Flag.unclassified(part.text))
    and record.parts.all(part => part.field != :phone or is_phone(part))
    and audit.can_trace(typed_words(pasted), record.parts.flat_map(part => runs_of(part)), [])
}

// A word may be repeated, so this tries each way to match the rest of the paste with the runs.
fn Audit.can_trace(self, rest: [Typed], runs: [Run], done: [Traced]) -> Bool {
  if rest.is_empty() { return runs.is_empty() and @allows(done) }
  if rest[0].may_vanish and @can_trace(rest[1..], runs, done) { return true }

  for at in next_runs(runs) {
    size = runs[at].words.size
    if texts(rest.first_items(size)) != runs[at].words { continue }
    step = traced(rest, size, runs[at].role)
    if at > 0 and not step.is_alone() { continue }
    if @can_trace(rest[size..], runs[..at] + runs[at + 1..], done + [step]) { return true }
  }

  spare = rest.size - runs.sum(run => run.words.size)
  @names.any(name => {
    size = typed_words(name).size
    size <= spare
      and unicode.equals_no_case(name, texts(rest[..size]).join(" "))
      and @can_trace(rest[size..], runs, done + [traced(rest, size, :name)])
  })
}

// Runs are in the paste's order, but a phone number is listed after the part that it interrupts.
fn next_runs(runs: [Run]) -> List<Size> {
  if runs.is_empty() { return [] }
  next_part = runs.find_where(run => run.begins_part) else 0
  if next_part > 0 and runs[next_part].role == :phone { [0, next_part] } else { [0] }
}

// There may be one name before the postal code and one other, each with an extra just before it.
fn Audit.allows(self, whole: [Traced]) -> Bool {
  var steps = whole.filter(step => step.role != :phone)
  if not steps.any(step => step.role == :name) { return not @is_certain }

  code = steps.find_where(step => step.role == :part(:postal_code))
  has_city = steps.any(step => step.role == :part(:city))
  if has_city and code is some(at) and steps.get(at - 1) is some(step) {
    if step.role == :name and step.follows_break { remove_name(edit steps, at - 1) }
  }

  last = steps.find_last_where(step => step.role == :name) else return true
  if not @counts_as_name(steps, last) { return false }
  remove_name(edit steps, last)
  not steps.any(step => step.role == :name)
}

fn remove_name(edit steps: List<Traced>, at: Size) {
  has_extra = steps.get(at - 1) is some(step) and step.role == :name and step.is_alone()
  steps.remove_range(if has_extra { at - 1 } else { at }, at + 1)
}

fn Audit.counts_as_name(self, steps: [Traced], at: Size) -> Bool {
  name = steps[at]
  before = steps[..at].map(step => step.role).filter(role => role != :name)
  is_at_edge = at == steps.size - 1 or (@may_begin_with_name and before.is_empty())
  if name.is_alone() and is_at_edge { return true }

  // Anywhere else, it could be the end of a place's name.
  is_plain =
    before.has(:part(:city)) and (name.follows_break or before.last() == :part(:postal_code))
  name.precedes_break
    and before.has(:part(:postal_code))
    and steps.any(step => step.role == :part(:city))
    and (is_plain or @is_flagged)
}

// Makes a French record from an outline such as "postal_code=75002|city=Paris".
fn record_of(outline: Str) -> Address {
  var record = Address { country: "FR", parts: [] }
  for piece in outline.split('|') {
    (name, text) = piece.cut('=')
    part = Part { field: Field.from_name(name) else panic("no field"), text: text else "" }
    record.parts.push(part)
    if part.field == :unclassified { record.flags.push(:unclassified(part.text)) }
  }

  record
}

fn accepts_top(outline: Str) -> Bool {
  pasted = "Marie France, 12 rue de France, France, Paris 75002, France"
  is_faithful(record_of("{outline}|city=Paris|postal_code=75002"), pasted)
}

test accepts_top {
  "recipient=Marie France|street=12 rue de France|district=France" => true
  "recipient=Marie|street=12 rue de France|district=France"        => false
  "recipient=Marie France|street=12 rue de|district=France"        => false
  "recipient=Marie France|street=12 rue de France"                 => false
  "street=12 rue de France|recipient=Marie France|district=France" => false
}

fn accepts_notes(outline: Str) -> Bool {
  pasted = "75002 Paris, France, door 12, 12 34 56 78, then 34"
  is_faithful(record_of("postal_code=75002|city=Paris|{outline}"), pasted)
}

test accepts_notes {
  "unclassified=door 12, then 34|unclassified=12 34 56 78"             => true
  "unclassified=door 34, then 12|unclassified=12 34 56 78"             => false
  "unclassified=door 12, then 34|unclassified=12 34 78 56"             => false
  "unclassified=12 34 56 78|unclassified=door 12, then 34"             => false
  "unclassified=door 12|unclassified=then 34|unclassified=12 34 56 78" => false
}

test "the audit notices a missing flag" {
  expect not is_faithful(record_of("postal_code=75002|city=Paris"), "75002 Paris")
  expect not is_faithful(record_of("postal_code=95700|city=Roissy en"), "95700 Roissy en France")
  expect not is_faithful(Address { ..record_of("unclassified=x"), flags: [] }, "x, France")
}
