//! The club's countries. The templates are a starting point, and not a postal authority's full lists.

use stet_address_label::{Abbreviation, Field, Keywords, NameOnlyCountry, Template};

/// This has `cargo test` run README.md's example.
#[cfg(doctest)]
#[doc = include_str!("../../../README.md")]
struct Readme;

pub fn templates() -> Vec<Template> {
    vec![germany(), france(), britain(), united_states(), japan()]
}

/// Every other member of the UN, Hong Kong and Taiwan. Each line of the file has an ISO code, the
/// English name and any aliases. Those needn't repeat a name with other accents, as "México" would.
pub fn name_only() -> Vec<NameOnlyCountry> {
    let country = |line| {
        let [code, name, aliases @ ..] = &list(line)[..] else { panic!("no name in {line}") };
        NameOnlyCountry { code: code.clone(), name: name.clone(), aliases: aliases.to_vec() }
    };

    include_str!("name_only.txt").lines().map(country).collect()
}

/// Splits "a|b" into its items, to keep the lists below short.
fn list(items: &str) -> Vec<String> {
    items.split('|').map(String::from).collect()
}

fn keywords(field: Field, phrases: &str) -> Keywords {
    Keywords { field, phrases: list(phrases) }
}

/// Reads pairs such as "Street=St|Road=Rd" for each field.
fn abbreviations(by_field: &[(Field, &str)]) -> Vec<Abbreviation> {
    let mut all = Vec::new();
    for &(field, pairs) in by_field {
        for pair in pairs.split('|') {
            let (full, short) = pair.split_once('=').expect("a pair has an equals sign");
            all.push(Abbreviation { field, full: full.into(), short: short.into() });
        }
    }
    all
}

fn germany() -> Template {
    Template {
        code: "DE".into(),
        name: "GERMANY".into(),
        aliases: list("Deutschland|Allemagne"),
        lines: list(
            "{organization}|{recipient}|{care_of}|{district}|\
             {street} {house_number}, {apartment}|{po_box}|{postal_code} {city}",
        ),
        postal_codes: list("#####|D-#####"),
        keywords: vec![
            keywords(Field::Street, "-straße|-str|-weg|-platz|-allee|-gasse|-damm"),
            keywords(Field::Apartment, "Wohnung|Whg|OG|Stock|Etage"),
            keywords(Field::PoBox, "Postfach"),
            keywords(Field::CareOf, "c/o|bei|z. Hd."),
            keywords(Field::Organization, "GmbH|AG|e.V."),
            keywords(Field::District, "OT|Ortsteil"),
        ],
        abbreviations: abbreviations(&[
            (Field::Street, "-straße=-str.|-platz=-pl."),
            (Field::City, "am Main=a. M.|Sankt=St."),
        ]),
        optional: vec![Field::District, Field::Organization],
    }
}

fn france() -> Template {
    Template {
        code: "FR".into(),
        name: "FRANCE".into(),
        aliases: list("Frankreich"),
        lines: list(
            "{organization}|{recipient}|{care_of}|{apartment}|{building}|\
             {house_number} {street}|{po_box}|{postal_code} {city}",
        ),
        postal_codes: list("#####|F-#####"),
        keywords: vec![
            keywords(Field::Street, "rue|avenue|av|boulevard|bd|place|chemin|quai|impasse"),
            keywords(Field::HouseNumber, "bis|ter"),
            keywords(Field::Apartment, "Appartement|Appt|Apt|Étage"),
            keywords(Field::PoBox, "BP|CS"),
            keywords(Field::CareOf, "chez"),
            keywords(Field::Organization, "SARL|SAS"),
            keywords(Field::Building, "Résidence|Bâtiment|Bât|Immeuble"),
        ],
        abbreviations: abbreviations(&[
            (Field::Street, "avenue=av|boulevard=bd|place=pl|impasse=imp|Général=Gal"),
            (Field::Building, "Résidence=Rés|Bâtiment=Bât"),
            (Field::City, "Saint=St"),
        ]),
        optional: vec![Field::Building, Field::Organization],
    }
}

fn britain() -> Template {
    Template {
        code: "GB".into(),
        name: "UNITED KINGDOM".into(),
        aliases: list("UK|Great Britain|England|Scotland|Wales|Northern Ireland"),
        lines: list(
            "{recipient}|{care_of}|{organization}|{apartment}, {building}|\
             {house_number} {street}|{po_box}|{district}|{city}|{region}|{postal_code}",
        ),
        postal_codes: list("@# #@@|@## #@@|@@# #@@|@@## #@@|@#@ #@@|@@#@ #@@"),
        keywords: vec![
            keywords(Field::Street, "Street|St|Road|Rd|Lane|Avenue|Close|Drive|Way|Gardens"),
            keywords(Field::Apartment, "Flat|Apartment|Unit|Floor"),
            keywords(Field::PoBox, "PO Box"),
            keywords(Field::CareOf, "c/o"),
            keywords(Field::Organization, "Ltd|Limited|plc|LLP"),
            keywords(Field::Building, "House|Court|Cottage|Mansions|Block"),
            keywords(Field::Region, "-shire|Cornwall|Devon|Essex|Kent|Norfolk|Suffolk|Surrey"),
            keywords(Field::Region, "North Yorkshire|South Yorkshire|West Yorkshire"),
            keywords(Field::Region, "East Yorkshire|East Riding of Yorkshire"),
        ],
        abbreviations: abbreviations(&[
            (Field::Street, "Street=St|Road=Rd|Avenue=Ave|Gardens=Gdns"),
            (Field::Organization, "Limited=Ltd"),
            (Field::Region, "Oxfordshire=Oxon|Hampshire=Hants"),
        ]),
        optional: vec![Field::Region, Field::District, Field::Building, Field::Organization],
    }
}

fn united_states() -> Template {
    Template {
        code: "US".into(),
        name: "UNITED STATES".into(),
        aliases: list("USA|US|United States of America"),
        lines: list(
            "{recipient}|{care_of}|{organization}|{building}|\
             {house_number} {street} {apartment}|{po_box}|{city}, {region} {postal_code}",
        ),
        postal_codes: list("#####|#####-####"),
        keywords: vec![
            keywords(Field::Street, "Street|St|Avenue|Ave|Road|Rd|Boulevard|Blvd|Drive|Dr|Lane|Ln"),
            keywords(Field::Street, "Way|Place|Court|Circle|Terrace|Parkway"),
            keywords(Field::HouseNumber, "1/2"),
            keywords(Field::Apartment, "Apartment|Apt|Suite|Ste|Unit|Floor|#"),
            keywords(Field::PoBox, "PO Box|P. O. Box"),
            keywords(Field::CareOf, "c/o|Attn|Attn:"),
            keywords(Field::Organization, "Inc|LLC|Corporation|Corp"),
            keywords(Field::Building, "Building|Tower"),
            keywords(
                Field::Region,
                "AL|AK|AZ|AR|CA|CO|CT|DE|DC|FL|GA|HI|ID|IL|IN|IA|KS|KY|LA|ME|MD|MA|MI|MN|MS|MO|\
                 MT|NE|NV|NH|NJ|NM|NY|NC|ND|OH|OK|OR|PA|RI|SC|SD|TN|TX|UT|VT|VA|WA|WV|WI|WY|\
                 California|Georgia|Illinois|Massachusetts|New Mexico|New York|Texas",
            ),
        ],
        abbreviations: abbreviations(&[
            (Field::Street, "Street=St|Avenue=Ave|Road=Rd|Boulevard=Blvd|Drive=Dr"),
            (Field::Street, "North=N|South=S|East=E|West=W|Northwest=NW"),
            (Field::Organization, "Corporation=Corp"),
            (Field::Building, "Building=Bldg"),
            (Field::Region, "California=CA|Illinois=IL|Massachusetts=MA|New York=NY"),
        ]),
        optional: vec![Field::Building, Field::Organization],
    }
}

/// Japanese addresses as they're written in the Latin alphabet, where a neighborhood does the
/// street's job.
fn japan() -> Template {
    Template {
        code: "JP".into(),
        name: "JAPAN".into(),
        aliases: list("Nippon|日本"),
        lines: list(
            "{recipient}|{building} {apartment}|{house_number} {street}|\
             {city}, {region} {postal_code}",
        ),
        postal_codes: list("###-####|〒###-####"),
        keywords: vec![
            keywords(Field::Apartment, "Room|#"),
            keywords(Field::Building, "Building|Bldg|Heights|Mansion"),
            keywords(Field::Region, "Tokyo|Osaka|Kyoto|Hokkaido|Kanagawa|Aichi|Fukuoka"),
        ],
        abbreviations: abbreviations(&[(Field::Building, "Building=Bldg")]),
        optional: vec![],
    }
}
