// Reads pasted postal addresses, and lays them out within a label's limits.

import ./src/address { Address }
import ./src/as_pasted
import ./src/faithful
import ./src/identify
import ./src/label { Label, LabelSize }
import ./src/name_only { Directory, NameOnlyCountry }
import ./src/refusal { Refusal }
import ./src/rivals
import ./src/separators { split_paste }
import ./src/template { Country, Template, TemplateError }
import ./src/typed
import ./src/words { Word }

// Writes labels for the countries that it has templates or just names for.
pub type LabelWriter { countries: List<Country>, name_only: Directory, home: Text }

// Checks the templates. `home` is the code of the country that the mail is sent from.
export fn LabelWriter.new(templates: [Template], home: Str) -> LabelWriter fails TemplateError {
  claim if succeeds {
    result.home == home and result.countries.size == templates.size
  }

  claim if succeeds {
    every at, given in templates { result.countries[at].is_from(given) }
  }

  LabelWriter.with_name_only(templates, [], home)
}

// Like `new`, with more countries whose addresses are printed as pasted. Home can't be one of
// those.
export fn LabelWriter.with_name_only(
  templates: [Template],
  name_only: [NameOnlyCountry],
  home: Str,
) -> LabelWriter fails TemplateError {
  claim if succeeds {
    result.home == home
      and result.countries.size == templates.size
      and result.name_only.countries.size == name_only.size
  }

  claim if succeeds {
    every at, given in templates { result.countries[at].is_from(given) }
  }

  claim if succeeds {
    every at, given in name_only { result.name_only.countries[at].is_from(given.as_template()) }
  }

  var codes = Set<Text>()
  countries = checked(templates, edit codes)
  if not codes.has(home) { fail TemplateError { code: home, flaw: :missing } }

  bare = name_only.map(each => each.as_template())
  directory = Directory.new(checked(bare, edit codes))
  check_names_differ(templates + bare)
  LabelWriter { countries, name_only: directory, home }
}

// `codes` are those that have been given so far.
fn checked(templates: [Template], edit codes: Set<Text>) -> List<Country> fails TemplateError {
  claim if succeeds {
    result.size == templates.size and every at, given in templates { result[at].is_from(given) }
  }

  var countries = List<Country>()
  for each in templates {
    if not codes.add(each.code) { fail TemplateError { code: each.code, flaw: :repeated_code } }
    country = Country.new(each) catch flaw { fail TemplateError { code: each.code, flaw } }
    countries.push(country)
  }

  countries
}

// If two countries were both "Congo", the order of their templates would decide where mail goes.
fn check_names_differ(templates: [Template]) fails TemplateError {
  var owners = Map<List<Text>, Text>()
  for each in templates {
    for name in [each.name] + each.aliases {
      keys = words.split(name).map(word => word.key)
      if owners.get_or_insert(keys, each.code) != each.code {
        fail TemplateError { code: each.code, flaw: :shared_name(name) }
      }
    }
  }
}

// Identifies a pasted address's country, and reads it into parts.
export fn LabelWriter.read(self, pasted: Str) -> Address fails Refusal {
  claim if succeeds { @is_faithful(result, pasted, false) }
  claim if succeeds { @heeds_names(result, split_paste(pasted)) }

  identify.read_any(split_paste(pasted), @countries, @name_only, @home)
}

// Reads a pasted address whose country is already known, such as one that `read` couldn't place.
export fn LabelWriter.read_as(self, pasted: Str, code: Str) -> Address fails Refusal {
  claim if succeeds {
    result.country == code and @is_faithful(result, pasted, true)
  }

  if @name_only.countries.find_where(country => country.code == code) is some(index) {
    return as_pasted.read_as(split_paste(pasted), @name_only, index, @countries)
  }

  identify.read_as(split_paste(pasted), @country(code), @countries)
}

// Lays out a record, which may have been stored or corrected since it was read. Its phone parts are
// left off.
export fn LabelWriter.lay_out(self, record: Address, size: LabelSize) -> Label fails Refusal {
  claim if succeeds {
    @is_sound(result, mailed(record), size) and keeps_town(result, record)
  }

  claim if @has_room(mailed(record), size) { succeeds and is_in_full(result) }

  country = @country(record.country)
  is_foreign = record.country != @home
  if record.parts.any(part => part.field == :phone) {
    label.lay_out(record.without_phones(), country, is_foreign, size)
  } else {
    label.lay_out(record, country, is_foreign, size)  // This saves a copy.
  }
}

// Reads a pasted address and lays it out. Look at the record's flags before you print the label.
export fn LabelWriter.write(self, pasted: Str, size: LabelSize) -> (Address, Label) fails Refusal {
  claim if succeeds {
    @is_faithful(result.0, pasted, false)
      and @is_sound(result.1, mailed(result.0), size)
      and keeps_town(result.1, result.0)
  }

  claim if @read(pasted) returns found {
    if @has_room(mailed(found), size) { succeeds and is_in_full(result.1) }
  }

  record = @read(pasted)
  (record, @lay_out(record, size))
}

// What every record promises about the paste that it was read from. The first half ties the words
// that were read to the pasted text itself.
spec fn LabelWriter.is_faithful(self, record: Address, pasted: Str, is_given: Bool) -> Bool {
  (every word: Text {
    words.count(split_paste(pasted), word) == typed.count(words.visible(pasted), word)
  })
    and any country in @all_countries() {
      faithful.is_faithful(record, split_paste(pasted), country, is_given)
    }
    and (as_pasted.is_plain(record) or any country in @countries { country.code == record.country })
}

// A country's name that's alone on a line is never overruled without a flag.
spec fn LabelWriter.heeds_names(self, record: Address, pasted: [Word]) -> Bool {
  record.flags.has(:guessed_country)
    or rivals.are_absent(pasted, record.country, @all_countries(), @countries)
}

// What a label is written from: every part but the phone numbers.
spec fn mailed(record: Address) -> Address {
  Address { ..record, parts: record.parts.filter(part => part.field is not :phone) }
}

// A record gets the label, or the refusal, that it would get without its phone parts.
pub proof fn phones_change_no_label(writer: LabelWriter, record: Address, size: LabelSize) {
  claim if writer.lay_out(record, size) returns written {
    writer.lay_out(mailed(record), size) returns same and same == written
  }

  claim if writer.lay_out(record, size) fails refusal {
    writer.lay_out(mailed(record), size) fails same and same == refusal
  }
}

// A paste gets the answer that it would without its zero-width spaces.
pub proof fn zero_width_spaces_change_nothing(writer: LabelWriter, a: Str, b: Str, code: Str) {
  require typed.visible(a) == typed.visible(b)
  require split_paste(a) returns _, split_paste(b) returns _

  claim if writer.read(a) returns record { writer.read(b) returns same and same == record }
  claim if writer.read(a) fails refusal { writer.read(b) fails same and same == refusal }
  claim if writer.read_as(a, code) returns record {
    writer.read_as(b, code) returns same and same == record
  }

  claim if writer.read_as(a, code) fails refusal {
    writer.read_as(b, code) fails same and same == refusal
  }

  words.same_if_seen_so(a, b)
}

// What every label promises about the record that it was written from.
spec fn LabelWriter.is_sound(self, written: Label, record: Address, size: LabelSize) -> Bool {
  label.is_within(written.lines, size)
    and label.shows_numbers(written.lines, record.parts)
    and any country in @all_countries() {
      country.code == record.country
        and (record.country == @home or written.lines.last() == country.name)
        and label.accounts_for(written, record.parts, country, record.country != @home)
        and every part in written.dropped { label.may_give_up(part, record, country) }
        and label.follows_order(written.dropped, record, country)
    }
}

// With no region, the "city" may be a county, and the guessed district its town.
spec fn keeps_town(written: Label, record: Address) -> Bool {
  every gone in written.dropped {
    if gone.field == :district and record.flags.has(:guessed(:district)) {
      any part in record.parts { part.field == :region }
    }
  }
}

spec fn LabelWriter.has_room(self, record: Address, size: LabelSize) -> Bool {
  @all_countries().first_where(each => each.code == record.country) is some(country)
    and label.are_printable(record.parts)
    and label.has_room(record.parts, country, record.country != @home, size)
}

spec fn is_in_full(written: Label) -> Bool {
  written.dropped.is_empty() and written.abbreviated.is_empty()
}

spec fn LabelWriter.all_countries(self) -> [Country] { @countries + @name_only.countries }

fn LabelWriter.country(self, code: Str) -> read Country fails Refusal {
  @countries.first_where(country => country.code == code)
    else @name_only.countries.first_where(country => country.code == code)
    else fail Refusal.no_template(code)
}
