import ./address { Field }

// Why a paste can't be read, or a label can't be written.
pub type Refusal =
  // There's no text, or none but a country's name.
  | empty
  // No template or name-only country has this code.
  | no_template(Text)
  // The paste has neither a known country's name nor a postal code and a city.
  | no_country
  // The paste names no known country, and this text could be the name of another.
  | unknown_country(Text)
  // The paste names no country, and fits the ones with these codes equally well.
  | ambiguous_country(List<Text>)
  // A part of this field is blank, or has a line break or a control character in it.
  | bad_part(Field)
  // The address can't be made small enough for the label.
  | does_not_fit

Refusal is Shown {
  fn text(self) -> Text {
    match self {
      :empty => "there's no address"
      :no_template(code) => "there's no template for {code}"
      :no_country => "can't tell which country the address is in"
      :unknown_country(name) => "\"{name}\" may be a country that has no template"
      :ambiguous_country(codes) => "the address could be in any of {codes.join(", ")}"
      :bad_part(field) => "the {field.name} is blank, or has a character that can't be printed"
      :does_not_fit => "the address doesn't fit on the label"
    }
  }
}
