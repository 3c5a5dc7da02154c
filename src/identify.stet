// Chooses a paste's country: among the templates' candidates and the name-only countries, by its
// name if it has one, and else by its postal code. `known` is every country that has a template.

import ./address { Address }
import ./as_pasted
import ./candidates { Candidate }
import ./faithful { is_faithful }
import ./name_only { Directory, FinalName }
import ./phones_aside
import ./refusal { Refusal }
import ./rivals
import ./template { Country }
import ./words { Word }

pub fn read_any(pasted: [Word], known: [Country], name_only: Directory, home: Str) -> Address
    fails Refusal {
  claim if succeeds {
    any country in known + name_only.countries { is_faithful(result, pasted, country, false) }
  }

  claim if succeeds {
    as_pasted.is_plain(result) or any country in known { country.code == result.country }
  }

  claim if succeeds {
    result.flags.has(:guessed_country)
      or rivals.are_absent(pasted, result.country, known + name_only.countries, known)
  }

  var record = read_likeliest(pasted, known, name_only, home)
  if not record.flags.has(:guessed_country)
      and (rivals.has_one_alone(pasted, record.country, known, name_only)
        or rivals.has_one_before_code(pasted, record.country, known)) {
    record.flags.push(:guessed_country)
  }

  record
}

fn read_likeliest(pasted: [Word], known: [Country], name_only: Directory, home: Str) -> Address
    fails Refusal {
  claim if succeeds {
    any country in known + name_only.countries { is_faithful(result, pasted, country, false) }
  }

  claim if succeeds {
    as_pasted.is_plain(result) or any country in known { country.code == result.country }
  }

  if pasted.is_empty() { fail Refusal.empty }
  best = phones_aside.read(pasted, known, :home(home))
  if best.all(each => each.basis != :name)
      and name_only.find(pasted, known) is some(name)
      and outranks(name, pasted, best, home) {
    return as_pasted.read_named(pasted, name, name_only.countries[name.index], known)
  }

  choose(best, home)
}

// Returns true if a name-only country's name is better evidence than what the candidates go by.
fn outranks(name: FinalName, pasted: [Word], best: [Candidate], home: Str) -> Bool {
  if best.any(each => each.basis == :name_before_code) {
    name.stands_alone(pasted) and not name.is_followed
  } else {
    not (name.leads_phone and is_settled_before(name.span.from, best, home))
  }
}

// Returns true if the words before `end` are an address whose country can be guessed. A phone
// number after those can't change the country, even if it's written as "Jordan 030 1234567".
fn is_settled_before(end: Size, best: [Candidate], home: Str) -> Bool {
  _ = choose(best, home) catch _ { return false }
  best.all(each => each.landmarks.locality_end is some(own) and own <= end)
}

fn choose(best: [Candidate], home: Str) -> Address fails Refusal {
  claim if succeeds {
    any each in best { each.address == result }
  }

  if best.is_empty() { fail Refusal.no_country }

  // Without this, "00184 Roma, Italy" would go to Germany if there were no template for Italy.
  if best.filter_map(each => each.stray).first() is some(name) {
    fail Refusal.unknown_country(name)
  }

  codes = best.map(each => each.address.country)
  at_home = codes.find_where(code => code == home)
  if at_home is none and best.size > 1 { fail Refusal.ambiguous_country(codes) }

  best[at_home else 0].address
}

pub fn read_as(pasted: [Word], country: Country, known: [Country]) -> Address fails Refusal {
  claim if succeeds { is_faithful(result, pasted, country, true) }

  phones_aside.read(pasted, known, :given(country))[0].address
}
