// Writes addresses whose parts are known in the many ways that people paste them, and expects the
// same record from each.

import ../address_label { LabelWriter }
import ../src/samples

// An address without its recipient. In `before_code`, "/" stands for a separator.
data Known { country: Text, before_code: Text, code: Text, outline: Text }

// In each of these, the postal code follows the city.
const city_first: List<Known> = [
  Known {
    country: "GB",
    before_code: "10 Princes Street/Edinburgh",
    code: "EH2 2AN",
    outline: "house_number=10|street=Princes Street|city=Edinburgh|postal_code=EH2 2AN",
  },
  Known {
    country: "GB",
    before_code: "Flat 3/1 Strand/Ely/Kent",
    code: "CB7 4DL",
    outline: "apartment=Flat 3|house_number=1|street=Strand|city=Ely|region=Kent|postal_code=CB7 4DL",
  },
  Known {
    country: "US",
    before_code: "12345 Elm St/Ava/MO",
    code: "65608",
    outline: "house_number=12345|street=Elm St|city=Ava|region=MO|postal_code=65608",
  },
  Known {
    country: "US",
    before_code: "PO Box 7/Mexico MO",
    code: "65265-1234",
    outline: "po_box=PO Box 7|city=Mexico|region=MO|postal_code=65265-1234",
  },
  Known {
    country: "FR",
    before_code: "12 rue Foch/Le Havre",
    code: "76600",
    outline: "house_number=12|street=rue Foch|city=Le Havre|postal_code=76600",
  },
  Known {
    country: "DE",
    before_code: "Am Markt 5/Ulm",
    code: "89073",
    outline: "street=Am Markt|house_number=5|city=Ulm|postal_code=89073",
  },
  Known {
    country: "IE",
    before_code: "1 Quay/Dublin 2",
    code: "D02 X285",
    outline: "house_number=1|street=Quay|city=Dublin 2|postal_code=D02 X285",
  },
  Known {
    country: "BR",
    before_code: "Rua Augusta 100/Santos/SP",
    code: "11010-000",
    outline: "street=Rua Augusta|house_number=100|city=Santos|region=SP|postal_code=11010-000",
  },
]

table Separator | typed: Str {
  line          | "\n"
  comma         | ", "
  tab           | "\t"
  bar           | " | "
}

fn name_of(country: Str, pick: u8) -> Text {
  given = samples.all().first_where(each => each.code == country) else panic("no template")
  names = [given.name] + given.aliases
  names[Int(pick) % names.size]
}

test "wherever a country is named, once or twice, the record is just the address" (
  between: Separator,
  before_name: Separator,
  picks: (u8, u8),
) {
  writer = LabelWriter.new(samples.all(), "DE")
  for known in city_first {
    top = "Al Long/{known.before_code}".replace("/", between.typed)
    name = before_name.typed + name_of(known.country, picks.0)
    extra = between.typed + name_of(known.country, picks.1)
    for code in [" {known.code}", between.typed + known.code] {
      for ending in [
        code + name,
        name + code,
        extra + code + name,
        code + extra + name,
        extra + name + code,
      ] {
        record = writer.read(top + ending)
        expect samples.outline(record) == "recipient=Al Long|{known.outline}"
        expect record.country == known.country and record.flags.is_empty()
        expect writer.read_as(top + ending, known.country) == record
      }
    }
  }
}
