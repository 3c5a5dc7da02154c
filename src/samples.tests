// Templates and writers that the tests share. Each country is here for a different way of writing
// addresses.

import ../address_label { LabelWriter }
import ./abbreviate { Abbreviation }
import ./address { Address, Field }
import ./name_only { NameOnlyCountry }
import ./template { Keywords, Template }

fn keywords(field: Field, phrases: Str) -> Keywords {
  Keywords { field, phrases: phrases.split('|').map(phrase => "{phrase}") }
}

pub fn germany() -> Template {
  Template {
    code: "DE",
    name: "GERMANY",
    aliases: ["Deutschland"],
    lines: [
      `{organization}`,
      `{recipient}`,
      `{care_of}`,
      `{district}`,
      `{street} {house_number}, {apartment}`,
      `{po_box}`,
      `{postal_code} {city}`,
    ],
    postal_codes: ["#####", "D-#####"],
    keywords: [
      keywords(:street, "-straße|-str|-weg|-platz"),
      keywords(:apartment, "Wohnung|Whg|OG"),
      keywords(:po_box, "Postfach"),
      keywords(:care_of, "c/o"),
      keywords(:organization, "GmbH"),
      keywords(:district, "OT"),
    ],
    abbreviations: [Abbreviation { field: :street, full: "-straße", short: "-str." }],
  }
}

pub fn france() -> Template {
  Template {
    code: "FR",
    name: "FRANCE",
    lines: [
      `{recipient}`,
      `{apartment}`,
      `{building}`,
      `{house_number} {street}`,
      `{postal_code} {city}`,
    ],
    postal_codes: ["#####"],
    keywords: [
      keywords(:street, "rue|avenue"),
      keywords(:house_number, "bis|ter"),
      keywords(:apartment, "Appartement"),
      keywords(:building, "Résidence|Bâtiment"),
    ],
  }
}

pub fn italy() -> Template {
  Template {
    code: "IT",
    name: "ITALY",
    lines: [`{recipient}`, `{street} {house_number}`, `{postal_code} {city} {region}`],
    postal_codes: ["#####"],
    keywords: [keywords(:street, "Via"), keywords(:region, "RM|Roma|MI")],
  }
}

pub fn united_states() -> Template {
  Template {
    code: "US",
    name: "UNITED STATES",
    aliases: ["USA", "United States of America"],
    lines: [
      `{recipient}`,
      `{care_of}`,
      `{organization}`,
      `{building}`,
      `{house_number} {street} {apartment}`,
      `{po_box}`,
      `{city}, {region} {postal_code}`,
    ],
    postal_codes: ["#####", "#####-####"],
    keywords: [
      keywords(:street, "Street|St|Avenue|Ave|Road|Lane"),
      keywords(:house_number, "1/2"),
      keywords(:apartment, "Apartment|Apt|Suite|Unit|Floor|Fl|#"),
      keywords(:po_box, "PO Box"),
      keywords(:care_of, "c/o|Attn:"),
      keywords(:organization, "Inc|Corporation"),
      keywords(:building, "Building|Tower"),
      keywords(:region, "IL|Illinois|NY|New York|FL|MO|New Mexico|Georgia"),
    ],
    abbreviations: [
      Abbreviation { field: :street, full: "Avenue", short: "Ave" },
      Abbreviation { field: :street, full: "Street", short: "St" },
      Abbreviation { field: :organization, full: "Corporation", short: "Corp" },
      Abbreviation { field: :region, full: "Illinois", short: "IL" },
    ],
    optional: [:building, :organization],
  }
}

pub fn britain() -> Template {
  Template {
    code: "GB",
    name: "UNITED KINGDOM",
    aliases: ["UK", "Scotland", "Wales", "Northern Ireland"],
    lines: [
      `{recipient}`,
      `{organization}`,
      `{apartment}, {building}`,
      `{house_number} {street}`,
      `{district}`,
      `{city}`,
      `{region}`,
      `{postal_code}`,
    ],
    postal_codes: ["@# #@@", "@## #@@", "@@# #@@", "@@## #@@", "@#@ #@@", "@@#@ #@@"],
    keywords: [
      keywords(:street, "Street|Road|Lane"),
      keywords(:apartment, "Flat"),
      keywords(:organization, "Ltd|Limited"),
      keywords(:building, "House|Court|Cottage|Block"),
      keywords(:region, "Surrey|Kent"),
    ],
    optional: [:region, :district, :building, :organization],
  }
}

pub fn ireland() -> Template {
  Template {
    code: "IE",
    name: "IRELAND",
    lines: [`{recipient}`, `{house_number} {street}`, `{city}`, `{postal_code}`],
    postal_codes: ["@## @###"],
    keywords: [keywords(:city, "Dublin")],
  }
}

pub fn brazil() -> Template {
  Template {
    code: "BR",
    name: "BRAZIL",
    lines: [
      `{recipient}`,
      `{street}, {house_number}`,
      `{district}`,
      `{city} - {region}`,
      `{postal_code}`,
    ],
    postal_codes: ["#####-###"],
    keywords: [keywords(:street, "Rua"), keywords(:region, "SP|RJ")],
  }
}

pub fn china() -> Template {
  Template {
    code: "CN",
    name: "CHINA",
    aliases: ["中国"],
    lines: [`{postal_code}`, `{region} {city}`, `{street} {house_number}`, `{recipient}`],
    postal_codes: ["######"],
    keywords: [keywords(:street, "-路"), keywords(:region, "广东省")],
  }
}

pub fn hong_kong() -> Template {
  Template {
    code: "HK",
    name: "HONG KONG",
    lines: [`{recipient}`, `{house_number} {street}`, `{city}`],
  }
}

pub fn all() -> List<Template> {
  [
    germany(),
    france(),
    italy(),
    united_states(),
    britain(),
    ireland(),
    brazil(),
    china(),
    hong_kong(),
  ]
}

pub fn template_for(code: Str) -> Template {
  all().first_where(each => each.code == code) else panic("no template")
}

// The templates that name-only countries are tried beside.
pub fn few() -> List<Template> { [germany(), france(), united_states(), britain()] }

pub fn name_only() -> List<NameOnlyCountry> {
  [
    NameOnlyCountry { code: "IT", name: "ITALY", aliases: ["Italia"] },
    NameOnlyCountry { code: "BR", name: "BRAZIL", aliases: ["Brasil"] },
    NameOnlyCountry { code: "GN", name: "GUINEA" },
    NameOnlyCountry { code: "PG", name: "PAPUA NEW GUINEA" },
    NameOnlyCountry { code: "KR", name: "SOUTH KOREA", aliases: ["Korea", "Korea, Republic of"] },
    NameOnlyCountry { code: "GE", name: "GEORGIA" },
    NameOnlyCountry { code: "MX", name: "MEXICO" },
    NameOnlyCountry { code: "IE", name: "IRELAND" },
    NameOnlyCountry { code: "JO", name: "JORDAN" },
  ]
}

// A writer with every template, and no name-only countries.
pub fn template_writer(home: Str = "DE") -> LabelWriter { LabelWriter.new(all(), home) }

// A writer for mail from Germany, with a few templates and the name-only countries.
pub fn name_only_writer() -> LabelWriter { LabelWriter.with_name_only(few(), name_only(), "DE") }

// Writes an address's parts briefly, as in "postal_code=10115|city=Berlin".
pub fn outline(found: Address) -> Text {
  found.parts.map(part => "{part.field.name}={part.text}").join("|")
}
