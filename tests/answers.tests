// Compares what two pastes get, whether that's a record or a refusal.

import ../address_label { LabelWriter }
import ../src/address { Address, Part }
import ../src/refusal { Refusal }

pub type Answer = record(Address) | refusal(Refusal)

// This calls `read_as` if it's given a code, and `read` if not.
pub fn answer_to(writer: LabelWriter, pasted: Str, code: Str = "") -> Answer {
  record = (if code.is_empty() {
    writer.read(pasted)
  } else {
    writer.read_as(pasted, code)
  }) catch e {
    return :refusal(e)
  }

  :record(record)
}

pub fn Answer.without_phones(self) -> Answer {
  if self is :record(record) { :record(record.without_phones()) } else { self }
}

// Expects the same refusal for both pastes, or the same record but for one part, which `added`
// works out from the plain paste's record.
pub fn check_only_adds(writer: LabelWriter, plain: Str, pasted: Str, added: fn(Address) -> Part) {
  before = answer_to(writer, plain)
  :record(expected) = before else {
    expect (pasted, answer_to(writer, pasted)) == (pasted, before)
    return
  }

  part = added(expected)
  expect without_part(writer.read(pasted), part) == expected
  expect without_part(writer.read_as(pasted, expected.country), part)
    == writer.read_as(plain, expected.country)
}

fn without_part(take record: Address, part: Part) -> Address {
  expect record.parts.count(each => each == part) == 1
  expect record.flags.has(:unclassified(part.text)) == (part.field == :unclassified)
  record.parts.retain(each => each != part)
  record.flags.retain(flag => flag != :unclassified(part.text))
  record
}
